// Slots of offers, from each of which a division may use at most one.
import ./groups { is_within }
import ./offer_set { OfferSet }
import ./offers { Cart, Offer, points_per_rupiah }
import ./optimum { Slot, gain, is_as_good, slots_of }
import ./submasks { Mask }
import ./terms { max_count }

part proofs/lineup

pub data Contender { slot: Size, offer: Offer }

// The contenders are in the order of their slots, and slot i's begin at starts[i]. An offer is left
// out if another in its slot does at least as well on every group.
pub type Lineup { pub readonly contenders: List<Contender>, starts: List<Size> }
  claim @starts.size > 0 and @starts[@starts.size - 1] == @contenders.size
  claim is_laid_out(@contenders, @starts)

// Each slot's offers.
pub spec fn Lineup.slots(self) -> [Slot] {
  opaque

  claim result.size == @starts.size - 1
  claim every contender in @contenders {
    contender.slot < result.size and result[contender.slot].has(contender.offer)
  }

  claim every i, slot in result {
    every offer in slot {
      any contender in @contenders { contender.slot == i and contender.offer == offer }
    }
  }

  range_list(0, @starts.size - 1).map(slot => offers_in(@contenders, slot))
}

// The most that the lineup can score.
pub spec fn Lineup.best(self, cart: Cart) -> Int { optimum.most(cart, @slots(), cart.all()) }

// A bound adds up a score for every slot, which thousands of slots worth trillions could overflow.
pub fn Lineup.fits_a_bound(self) -> Bool {
  claim never panics
  claim result == @is_modest()

  most = most_per_slot(@slot_count()) / points_per_rupiah
  max(@slot_count(), @contenders.size) <= max_count
    and @contenders.all(each => each.offer.cap <= most)
}

pub spec fn Lineup.is_modest(self) -> Bool {
  max(@slots().size, @contenders.size) <= max_count and every contender in @contenders {
    contender.offer.cap * points_per_rupiah <= most_per_slot(@starts.size - 1)
  }
}

pub inline fn most_per_slot(slot_count: Size) -> Int { (1 << 62) / max(slot_count, 1) }

pub fn Lineup.new(offers: [Offer], slots: [OfferSet]) -> Lineup {
  proved require every slot in slots { slot.is_below(offers.size) }
  claim never panics
  claim terminates
  claim result.slots().size == slots.size
  claim every i, slot in slots_of(offers, slots) {
    is_as_good(result.slots()[i], slot) and is_as_good(slot, result.slots()[i])
  }

  var contenders = List<Contender>(), starts = List<Size>()
  contenders.reserve(offers.size)
  starts.reserve(slots.size + 1)
  for slot, members in slots {
    invariant starts.size == slot and is_laid_out(contenders, starts + [contenders.size])
    invariant are_drawn_from(contenders, offers, slots, slot)
    invariant every done in 0..slot {
      every n, offer in offers {
        if slots[done].holds(n) { is_outdone(contenders, done, offer) }
      }
    }

    start = contenders.size
    starts.push(start)
    for member in members.iter() {
      decreases _rest.to_go()
      invariant start <= contenders.size and is_laid_out(contenders, starts)
      invariant every n: Size {
        if _rest.holds(n) { members.holds(n) }
      }

      invariant every done in 0..=slot {
        every n, offer in offers {
          if slots[done].holds(n) and (done < slot or not _rest.holds(n)) {
            is_outdone(contenders, done, offer)
          }
        }
      }

      offer = offers[member]
      if not contenders[start..].any(other => outdoes(other.offer, offer)) {
        contenders.push(Contender { slot, offer })
      }
    }
  }

  starts.push(contenders.size)
  Lineup { contenders, starts }
}

inline fn outdoes(a: Offer, b: Offer) -> Bool {
  claim result == optimum.outdoes(a, b)

  (b.eligible & ~a.eligible == 0)
    & (a.minimum <= b.minimum)
    & (a.cap >= b.cap)
    & ((a.rate >= b.rate) | (b.minimum * a.rate >= b.cap * offers.whole_rate))
}

pub inline fn Lineup.slot_count(self) -> Size {
  claim result == @slots().size

  @starts.size - 1
}

pub inline fn Lineup.first_member(self, slot: Size) -> Size {
  claim result <= @contenders.size
  claim every i, contender in @contenders { (result <= i) == (slot <= contender.slot) }

  @starts[slot]
}

pub inline fn Lineup.members(self, slot: Size) -> [Contender] {
  claim slot < @slots().size
  claim every member in result { @slots()[slot].has(member.offer) }
  claim every offer in @slots()[slot] {
    any member in result { member.offer == offer }
  }

  @contenders[@starts[slot]..@starts[slot + 1]]
}

// Returns the most that any one of the slot's offers scores on the group.
pub inline fn Lineup.score(self, cart: Cart, slot: Size, group: Mask) -> Int {
  claim slot < @slots().size and result == gain(cart, @slots()[slot], group)

  var best = 0
  members = @members(slot)
  for k, member in members {
    invariant 0 <= best <= gain(cart, @slots()[slot], group)
    invariant every done in members[..k] { cart.worth(done.offer, group) <= best }

    best = max(best, cart.score(member.offer, group))
  }

  best
}

// Returns the lowest submask of the group on which the slot scores as much as on all of it.
pub fn Lineup.lowest_part(self, cart: Cart, slot: Size, group: Mask) -> Mask {
  claim slot < @slots().size and is_within(result, group)
  claim gain(cart, @slots()[slot], result) >= gain(cart, @slots()[slot], group)

  best = @score(cart, slot, group)
  if best == 0 { return 0 }
  var lowest = group
  for member in @members(slot) {
    invariant is_within(lowest, group) and gain(cart, @slots()[slot], lowest) >= best

    if cart.score(member.offer, group) < best { continue }
    var part = group & member.offer.eligible, spend = cart.spends.of_group(part)
    needed = member.offer.least_spend_for(member.offer.saving_on(spend))
    for line in reverse 0..cart.line_count {
      invariant is_within(part, group & member.offer.eligible)
      invariant needed <= spend and spend == cart.spend(part)

      proof groups.sum_without_line(cart.prices, part, line)
      spare = (part >> line) & Int(spend - cart.prices[line] >= needed)
      part ^= spare << line
      spend -= spare * cart.prices[line]
    }

    prove part & member.offer.eligible == part
    prove member.offer.saves(spend) >= member.offer.saves(cart.spend(group & member.offer.eligible))
    prove cart.worth(member.offer, part) >= best
    lowest = min(lowest, part)
  }

  lowest
}

// Returns the same slots with only some of the contenders, which are given with their indexes.
pub fn Lineup.keeping(self, is_kept: fn(Size, Contender) -> Bool) -> Lineup {
  claim never panics
  claim result.slots().size == @slots().size
  claim if @is_modest() { result.is_modest() }
  claim every i, contender in @contenders {
    if is_kept(i, contender) { result.contenders.has(contender) }
  }

  var contenders = List<Contender>(), starts: List<Size> = [0]
  for slot in 0..@slot_count() {
    invariant contenders.size <= @starts[slot]
      and every kept in contenders { @contenders.has(kept) }
    invariant starts.size == slot + 1 and starts[slot] == contenders.size
    invariant is_laid_out(contenders, starts)
    invariant every done in 0..@starts[slot] {
      if is_kept(done, @contenders[done]) { contenders.has(@contenders[done]) }
    }

    for i in @starts[slot]..@starts[slot + 1] {
      invariant contenders.size <= i and every kept in contenders { @contenders.has(kept) }
      invariant every done in 0..i {
        if is_kept(done, @contenders[done]) { contenders.has(@contenders[done]) }
      }

      if is_kept(i, @contenders[i]) { contenders.push(@contenders[i]) }
    }

    starts.push(contenders.size)
  }

  Lineup { contenders, starts }
}
