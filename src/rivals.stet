// Which offers clash with which. An offer is known here by its index, and a pool is a set of them.
import ./names { Names }
import ./offer_set { OfferSet, are_apart, is_in_any }
import ./offers { Offer }
import ./submasks { Mask }
import ./terms { Voucher, can_combine, tolerates }

part proofs/rivals

// `eligible` has each offer's lines, which only guide the choice of slots.
pub type Rivals { by_offer: List<OfferSet>, eligible: List<Mask> }
  claim @eligible.size == @by_offer.size

pub spec fn Rivals.count(self) -> Int { @by_offer.size }

pub spec fn Rivals.has_pair(self, a: Size, b: Size) -> Bool {
  a < @count() and @by_offer[a].holds(b)
}

// Two offers are rivals exactly when their vouchers can't be combined.
pub spec fn Rivals.are_of(self, offers: [Offer], vouchers: [Voucher]) -> Bool {
  @count() == offers.size
    and (every offer in offers { offer.position < vouchers.size })
    and every a: Size {
      every b: Size {
        @has_pair(a, b)
          == (a < offers.size
            and b < offers.size
            and a != b
            and not can_combine(vouchers[offers[a].position], vouchers[offers[b].position]))
      }
    }
}

// All the offers in the slot clash with one another.
pub spec fn Rivals.is_slot(self, slot: OfferSet) -> Bool {
  every a: Size {
    every b: Size {
      if slot.holds(a) and slot.holds(b) and a != b { @has_pair(a, b) or @has_pair(b, a) }
    }
  }
}

// The slot's offers have no rivals in the pool but each other.
pub spec fn Rivals.stays_within(self, slot: OfferSet, pool: OfferSet) -> Bool {
  every a: Size {
    every b: Size {
      if slot.holds(a) and pool.holds(b) and @has_pair(a, b) { slot.holds(b) }
    }
  }
}

pub spec fn Rivals.are_mutual(self) -> Bool {
  every a: Size {
    every b: Size { @has_pair(a, b) == @has_pair(b, a) }
  }
}

// It's one of these offers that clashes with another of them, or else none of them does.
pub spec fn Rivals.is_dispute_in(self, used: OfferSet, found: Size?) -> Bool {
  if found is some(offer) {
    used.holds(offer) and any other: Size { used.holds(other) and @has_pair(offer, other) }
  } else {
    every a: Size {
      every b: Size {
        if used.holds(a) and used.holds(b) { not @has_pair(a, b) }
      }
    }
  }
}

pub fn Rivals.new(offers: [Offer], vouchers: [Voucher]) -> Rivals {
  proved require every offer in offers { offer.position < vouchers.size }
  proved require vouchers.size <= terms.max_count
  claim never panics
  claim terminates
  claim result.are_of(offers, vouchers)

  // Even the codes that no offer has are numbered, since a lookup is quickest if it always
  // succeeds.
  var codes = Names.with_room_for(vouchers.size), numbers = List<Size>.filled(vouchers.size, 0)
  for position, voucher in vouchers {
    invariant numbers.size == vouchers.size
      and codes.all().size <= position
      and codes.room() >= vouchers.size
    invariant every done in 0..position {
      numbers[done] < codes.all().size and codes.all()[numbers[done]] == vouchers[done].code
    }

    numbers[position] = codes.add(voucher.code)
  }

  var with_code = List.filled(vouchers.size, OfferSet.new())
  for a, offer in offers {
    invariant with_code.size == vouchers.size
    invariant every number, set in with_code {
      every b: Size {
        set.holds(b) == (b < a and numbers[offers[b].position] == number)
      }
    }

    with_code[numbers[offer.position]].add(a)
  }

  prove every number, code in codes.all() {
    every b: Size {
      with_code[number].holds(b) == (b < offers.size and vouchers[offers[b].position].code == code)
    }
  }

  var by_offer = List<OfferSet>()
  by_offer.reserve(offers.size)
  for a, offer in offers {
    invariant by_offer.size == a
    invariant every done, set in by_offer {
      every b: Size {
        set.holds(b)
          == (b < offers.size
            and not tolerates(vouchers[offers[done].position], vouchers[offers[b].position]))
      }
    }

    voucher = vouchers[offer.position]
    if voucher.must_be_alone {
      by_offer.push(OfferSet.below(offers.size))
      continue
    }

    var named = copy with_code[numbers[offer.position]]
    for k, code in voucher.excluded_codes {
      invariant every b: Size {
        named.holds(b)
          == (b < offers.size
            and (vouchers[offers[b].position].code == voucher.code
              or voucher.excluded_codes[..k].has(vouchers[offers[b].position].code)))
      }

      if codes.find(code) is some(number) { named.add_all(with_code[number]) }
    }

    by_offer.push(named)
  }

  // Only one of two vouchers has to name the other.
  make_mutual(edit by_offer)
  Rivals { by_offer, eligible: offers.map(offer => offer.eligible) }
}

// Puts each offer in the sets of those that its own set has, and takes it out of its own.
fn make_mutual(edit sets: [OfferSet]) {
  proved require every set in sets {
    every b: Size {
      if set.holds(b) { b < sets.size }
    }
  }

  claim every a, set in sets {
    every b: Size {
      set.holds(b)
        == (b < sets.size and b != a and ((old sets)[a].holds(b) or (old sets)[b].holds(a)))
    }
  }

  for a in 0..sets.size {
    invariant every x, set in sets {
      every y: Size {
        set.holds(y)
          == (y < sets.size
            and not (x == y and x < a)
            and ((old sets)[x].holds(y) or (y < a and (old sets)[y].holds(x))))
      }
    }

    sets[a].remove(a)
    named = copy sets[a]
    spec before = sets
    for b in named.iter() {
      decreases _rest.to_go()
      invariant every y: Size {
        if _rest.holds(y) { named.holds(y) }
      }

      invariant every x, set in sets {
        every y: Size {
          set.holds(y) == (before[x].holds(y) or (y == a and named.holds(x) and not _rest.holds(x)))
        }
      }

      sets[b].add(a)
    }
  }
}

pub inline fn Rivals.of_offer(self, offer: Size) -> read OfferSet {
  claim every other: Size { result.holds(other) == @has_pair(offer, other) }

  @by_offer[offer]
}

// Sorts a pool into slots, so that all the offers in a slot clash with one another. A cart can
// then use at most one offer from each slot.
pub fn Rivals.slots(self, pool: OfferSet) -> List<OfferSet> {
  proved require pool.is_below(@count())
  claim never panics
  claim terminates
  claim every slot in result { @is_slot(slot) }
  claim are_apart(result)
  claim every n: Size { is_in_any(result, n) == pool.holds(n) }

  var slots = List<OfferSet>(), left = copy pool
  slots.reserve(@by_offer.size)
  for founder in pool.iter() {
    decreases _rest.to_go()
    invariant every n: Size {
      if left.holds(n) { _rest.holds(n) and pool.holds(n) }
    }

    invariant every n: Size { is_in_any(slots, n) == (pool.holds(n) and not left.holds(n)) }

    if not left.has(founder) { continue }
    slot = @widest_slot(founder, left)
    left.remove_all(slot)
    slots.push(slot)
  }

  slots
}

// This allows for an offer's shop, its campaign and one stray exclusion.
const slots_tried = 3

// An offer may fit in several slots, such as its shop's and its campaign's. This returns the one
// that rules out the most. A shop with one line could only use one voucher anyway, so its slot
// would rule out nothing, and leave the search to settle every clash within the campaigns.
inline fn Rivals.widest_slot(self, founder: Size, pool: OfferSet) -> OfferSet {
  proved require pool.is_below(@count()), pool.holds(founder)
  claim never panics
  claim @is_slot_of(result, founder, pool)

  var untried = copy pool, widest = OfferSet.new(), to_beat = 0
  untried.retain_all(@by_offer[founder])
  widest.add(founder)
  for _ in 0..slots_tried {
    if untried.is_empty() { break }
    (slot, lines) = @grow_slot(founder, untried)
    untried.remove_all(slot)

    // Up to this many of them could be used together, if they didn't clash.
    width = min(slot.count(), lines.count_ones())

    // An earlier slot has stronger offers, which is worth more than being wider by one.
    if width > to_beat { (widest, to_beat) = (slot, width + 1) }
  }

  widest
}

// Starts a slot with its founder, and adds each candidate that clashes with all that are in it.
// Also returns the lines that are eligible for any of them.
pub inline fn Rivals.grow_slot(self, founder: Size, candidates: OfferSet) -> (OfferSet, Mask) {
  proved require founder < @count(), candidates.is_below(@count())
  claim never panics
  claim @is_slot(result.0) and result.0.holds(founder)
  claim every n: Size {
    if result.0.holds(n) { n == founder or candidates.holds(n) }
  }

  var slot = OfferSet.new(), lines = @eligible[founder]
  slot.add(founder)
  for offer in candidates.iter() {
    decreases _rest.to_go()
    invariant every n: Size {
      if _rest.holds(n) or (slot.holds(n) and n != founder) { candidates.holds(n) }
    }

    if @by_offer[offer].has_all(slot) {
      slot.add(offer)
      lines |= @eligible[offer]
    }
  }

  (slot, lines)
}

spec fn Rivals.is_slot_of(self, slot: OfferSet, founder: Size, pool: OfferSet) -> Bool {
  @is_slot(slot) and slot.holds(founder) and every n: Size {
    if slot.holds(n) { pool.holds(n) }
  }
}

// Says whether a slot's offers clash with nothing in the pool but each other.
pub fn Rivals.is_self_contained(self, slot: OfferSet, pool: OfferSet) -> Bool {
  proved require slot.is_below(@count())
  claim never panics
  claim terminates
  claim if result { @stays_within(slot, pool) }

  var outsiders = copy pool
  outsiders.remove_all(slot)
  for offer in slot.iter() {
    invariant every a: Size {
      every b: Size {
        if slot.holds(a) and not _rest.holds(a) and outsiders.holds(b) { not @has_pair(a, b) }
      }
    }

    decreases _rest.to_go()
    invariant every n: Size {
      if _rest.holds(n) { slot.holds(n) }
    }

    if @by_offer[offer].has_any(outsiders) { return false }
  }

  true
}

// Returns the first of these offers that clashes with another of them, if any does. A cart's offers
// are numbered from the strongest, and in a pool for both carts those for goods come first. So it's
// the strongest such offer, and is for goods if any is. `offer_to_split_on` relies on that.
pub fn Rivals.find_disputed(self, used: OfferSet) -> Size? {
  proved require used.is_below(@count())
  claim never panics
  claim terminates
  claim @is_dispute_in(used, result)

  for offer in used.iter() {
    decreases _rest.to_go()
    invariant every a: Size {
      if _rest.holds(a) { used.holds(a) }
    }

    invariant every a: Size {
      every b: Size {
        if used.holds(a) and not _rest.holds(a) and used.holds(b) { not @has_pair(a, b) }
      }
    }

    if @by_offer[offer].has_any(used) { return offer }
  }

  none
}

// Returns two smaller pools, neither of which has both the disputed offer and a rival of it. Any
// offers from the pool that can be used together are all in the first, or all in the second.
pub fn Rivals.split(self, pool: OfferSet, disputed: Size) -> (OfferSet, OfferSet) {
  proved require pool.is_below(@count()), disputed < @count()
  claim never panics
  claim terminates
  claim every n: Size {
    if result.0.holds(n) or result.1.holds(n) { pool.holds(n) }
  }

  claim every a: Size {
    every b: Size {
      if pool.holds(a) and not result.0.holds(a) and pool.holds(b) and not result.1.holds(b) {
        @has_pair(b, a)
      }
    }
  }

  claim not result.1.holds(disputed)
    and every n: Size { not (result.0.holds(n) and @has_pair(disputed, n)) }

  var opponents = copy @by_offer[disputed]
  opponents.retain_all(pool)
  var without_opponents = copy pool
  without_opponents.remove_all(opponents)

  // The second pool is only needed for choices that use some opponent. So along with the disputed
  // offer, it can drop any other that clashes with them all.
  var with_opponents = copy pool
  for offer in pool.iter() {
    invariant _rest.holds(disputed) or not with_opponents.holds(disputed)
    decreases _rest.to_go()
    invariant every n: Size {
      if _rest.holds(n) { pool.holds(n) }
    }

    // Whatever has been dropped clashes with every opponent.
    invariant every a: Size {
      every b: Size {
        if opponents.holds(a) and pool.holds(b) and not with_opponents.holds(b) { @has_pair(b, a) }
      }
    }

    if @by_offer[offer].has_all(opponents) { with_opponents.remove(offer) }
  }

  (without_opponents, with_opponents)
}
