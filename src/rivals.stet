// Which offers clash with which. An offer is known here by its index, and a pool is a set of them.
import ./names { Names }
import ./offer_set { OfferSet }
import ./offers { Offer }
import ./terms { Voucher }

// by_offer[a] has b exactly when by_offer[b] has a, and no offer is its own rival.
pub type Rivals { by_offer: List<OfferSet> }

pub fn Rivals.new(offers: [Offer], vouchers: [Voucher]) -> Rivals {
  // Even the codes that no offer has are numbered, since a lookup is quickest if it always
  // succeeds.
  var codes = Names.with_room_for(vouchers.size), numbers = List.filled(vouchers.size, 0)
  for position, voucher in vouchers { numbers[position] = codes.add(voucher.code) }
  var with_code = List.filled(vouchers.size, OfferSet.new())
  for a, offer in offers { with_code[numbers[offer.position]].add(a) }

  var by_offer = offers.map(offer => {
    voucher = vouchers[offer.position]
    if voucher.must_be_alone { return OfferSet.below(offers.size) }
    var named = copy with_code[numbers[offer.position]]
    for code in voucher.excluded_codes {
      if codes.find(code) is some(number) { named.add_all(with_code[number]) }
    }

    named
  })

  // Only one of two vouchers has to name the other.
  for a in 0..offers.size {
    by_offer[a].remove(a)
    named = copy by_offer[a]
    for b in named.iter() { by_offer[b].add(a) }
  }

  Rivals { by_offer }
}

pub inline fn Rivals.of_offer(self, offer: Size) -> read OfferSet { @by_offer[offer] }

// Sorts a pool into slots, so that all the offers in a slot clash with one another. A cart can
// then use at most one offer from each slot.
pub fn Rivals.slots(self, pool: OfferSet) -> List<OfferSet> {
  var slots = List<OfferSet>()
  slots.reserve(@by_offer.size)
  for offer in pool.iter() {
    index = slots.find_where(slot => @by_offer[offer].has_all(slot)) else slots.size
    if index == slots.size { slots.push(OfferSet.new()) }
    slots[index].add(offer)
  }

  slots
}

// Says whether a slot's offers clash with nothing in the pool but each other.
pub fn Rivals.is_self_contained(self, slot: OfferSet, pool: OfferSet) -> Bool {
  var outsiders = copy pool
  outsiders.remove_all(slot)
  not slot.iter().any(offer => @by_offer[offer].has_any(outsiders))
}

// Returns one of these offers that clashes with another of them, if any does.
pub fn Rivals.find_disputed(self, used: OfferSet) -> Size? {
  used.iter().first_where(offer => @by_offer[offer].has_any(used))
}

// Returns two smaller pools, neither of which has both the disputed offer and a rival of it. Any
// offers from the pool that can be used together are all in the first, or all in the second.
pub fn Rivals.split(self, pool: OfferSet, disputed: Size) -> (OfferSet, OfferSet) {
  var opponents = copy @by_offer[disputed]
  opponents.retain_all(pool)
  var without_opponents = copy pool
  without_opponents.remove_all(opponents)

  // The second pool is only needed for choices that use some opponent. So along with the disputed
  // offer, it can drop any other that clashes with them all.
  with_opponents = pool.iter().filter(offer => not @by_offer[offer].has_all(opponents))
  (without_opponents, OfferSet.of(with_opponents))
}
