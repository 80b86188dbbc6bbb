// Which offers clash with which. An offer is known here by its index, and a pool is a set of them.
import bitset { BitSet }
import ./names { Names }
import ./offers { Offer }
import ./terms { Voucher }

// by_offer[a] has b exactly when by_offer[b] has a, and no offer is its own rival.
pub type Rivals { by_offer: List<BitSet> }

pub fn Rivals.new(offers: [Offer], vouchers: [Voucher]) -> Rivals {
  // Offers with the same code make a chain, from the latest of them back.
  var codes = Names.with_room_for(offers.size), latest = List<Size?>.filled(offers.size, none)
  earlier = List.filled_by(offers.size, a => {
    replace(edit latest[codes.add(vouchers[offers[a].position].code)], a)
  })

  var rivals = Rivals { by_offer: List.filled(offers.size, BitSet.new()) }
  for a, offer in offers {
    voucher = vouchers[offer.position]
    if voucher.must_be_alone {
      for b in 0..offers.size { rivals.add_clash(a, b) }
      continue
    }

    rivals.add_clashes(a, earlier[a], earlier)
    for code in voucher.excluded_codes {
      if codes.find(code) is some(number) { rivals.add_clashes(a, latest[number], earlier) }
    }
  }

  for a in 0..offers.size { rivals.by_offer[a].remove(a) }
  rivals
}

inline fn Rivals.add_clashes(edit self, a: Size, chain: Size?, earlier: [Size?]) {
  var next = chain
  while next is some(b) {
    @add_clash(a, b)
    next = earlier[b]
  }
}

inline fn Rivals.add_clash(edit self, a: Size, b: Size) {
  @by_offer[a].add(b)
  @by_offer[b].add(a)
}

pub fn Rivals.of_offer(self, offer: Size) -> read BitSet { @by_offer[offer] }

// Sorts a pool into slots, so that all the offers in a slot clash with one another. A cart can
// then use at most one offer from each slot.
pub fn Rivals.slots(self, pool: BitSet) -> List<BitSet> {
  var slots = List<BitSet>()
  for offer in pool.iter() {
    match slots.find_where(slot => @by_offer[offer].has_all(slot)) {
      some(i) => slots[i].add(offer)
      none => slots.push(BitSet.of([offer]))
    }
  }

  slots
}

// Says whether a slot's offers clash with nothing in the pool but each other.
pub fn Rivals.is_self_contained(self, slot: BitSet, pool: BitSet) -> Bool {
  others = slot.count() - 1
  slot.iter().all(offer => @by_offer[offer].count_shared(pool) == others)
}

// Returns one of these offers that clashes with another of them, if any does.
pub fn Rivals.find_disputed(self, used: BitSet) -> Size? {
  used.iter().first_where(offer => @by_offer[offer].has_any(used))
}

// Returns two smaller pools, neither of which has both the disputed offer and a rival of it. Any
// offers from the pool that can be used together are all in the first, or all in the second.
pub fn Rivals.split(self, pool: BitSet, disputed: Size) -> (BitSet, BitSet) {
  var opponents = copy @by_offer[disputed]
  opponents.retain_all(pool)
  var without_opponents = copy pool
  without_opponents.remove_all(opponents)

  // The second pool is only needed for choices that use some opponent. So along with the disputed
  // offer, it can drop any other that clashes with them all.
  with_opponents = pool.iter().filter(offer => not @by_offer[offer].has_all(opponents))
  (without_opponents, BitSet.of(with_opponents))
}
