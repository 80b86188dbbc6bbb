// Slots of offers, from each of which a division may use at most one.
import ./offer_set { OfferSet }
import ./offers { Cart, Offer }
import ./submasks { Mask }

pub data Contender { slot: Size, offer: Offer }

// The contenders are in the order of their slots, and slot i's begin at starts[i]. An offer is left
// out if another in its slot does at least as well on every group.
pub type Lineup { pub readonly contenders: List<Contender>, starts: List<Size> }

pub fn Lineup.new(offers: [Offer], slots: [OfferSet]) -> Lineup {
  var contenders = List<Contender>(), starts = List<Size>()
  contenders.reserve(offers.size)
  starts.reserve(slots.size + 1)
  for slot, members in slots {
    start = contenders.size
    starts.push(start)
    for member in members.iter() {
      offer = offers[member]
      if not contenders[start..].any(other => outdoes(other.offer, offer)) {
        contenders.push(Contender { slot, offer })
      }
    }
  }

  starts.push(contenders.size)
  Lineup { contenders, starts }
}

inline fn outdoes(a: Offer, b: Offer) -> Bool {
  (b.eligible & ~a.eligible == 0)
    & (a.minimum <= b.minimum)
    & (a.cap >= b.cap)
    & ((a.rate >= b.rate) | (b.minimum * a.rate >= b.cap * offers.whole_rate))
}

pub inline fn Lineup.slot_count(self) -> Size { @starts.size - 1 }

pub inline fn Lineup.first_member(self, slot: Size) -> Size { @starts[slot] }

pub inline fn Lineup.members(self, slot: Size) -> [Contender] {
  @contenders[@starts[slot]..@starts[slot + 1]]
}

// Returns the most that any one of the slot's offers scores on the group.
pub inline fn Lineup.score(self, cart: Cart, slot: Size, group: Mask) -> Int {
  var best = 0
  for member in @members(slot) { best = max(best, cart.score(member.offer, group)) }
  best
}

// Returns the lowest submask of the group on which the slot scores as much as on all of it.
pub fn Lineup.lowest_part(self, cart: Cart, slot: Size, group: Mask) -> Mask {
  best = @score(cart, slot, group)
  if best == 0 { return 0 }
  var lowest = group
  for member in @members(slot) {
    if cart.score(member.offer, group) < best { continue }
    var part = group & member.offer.eligible, spend = cart.spends.of_group(part)
    needed = member.offer.least_spend_for(member.offer.saving_on(spend))
    for line in reverse 0..cart.line_count {
      spare = (part >> line) & Int(spend - cart.prices[line] >= needed)
      part ^= spare << line
      spend -= spare * cart.prices[line]
    }

    lowest = min(lowest, part)
  }

  lowest
}

// Returns the same slots with only some of the contenders, which are given with their indexes.
pub fn Lineup.keeping(self, is_kept: fn(Size, Contender) -> Bool) -> Lineup {
  var contenders = List<Contender>(), starts: List<Size> = [0]
  for slot in 0..@slot_count() {
    for i in @starts[slot]..@starts[slot + 1] {
      if is_kept(i, @contenders[i]) { contenders.push(@contenders[i]) }
    }

    starts.push(contenders.size)
  }

  Lineup { contenders, starts }
}
