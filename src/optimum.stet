// What it means for a division among slots to be the best, for the claims on both ways of finding
// one. A slot is a list of offers here. None of this is compiled.
import ./groups { has_line, is_within, sum_of_none, sum_of_part }
import ./offer_set { OfferSet }
import ./offers { Cart, Offer, more_lines_score_no_less, points_per_rupiah }
import ./submasks { LineIndex, Mask }
import ./terms { max_lines }

pub type Slot = List<Offer>

// The most that any one of a slot's offers scores on a group.
pub spec fn gain(cart: Cart, slot: [Offer], group: Mask) -> Int {
  opaque

  claim 0 <= result <= points_per_rupiah * cart.spend(group)
  claim every offer in slot { cart.worth(offer, group) <= result }
  claim result == 0 or any offer in slot { cart.worth(offer, group) == result }

  offer = slot.last() else return 0
  proof sum_of_part(cart.prices, group & offer.eligible, group)
  max(gain(cart, slot[..slot.size - 1], group), cart.worth(offer, group))
}

// Each slot has a group of these lines, and no line is in two groups.
pub spec fn is_division(groups: [Mask], lines: Mask) -> Bool {
  every j, group in groups {
    is_within(group, lines) and every i in 0..j { groups[i] & group == 0 }
  }
}

// What the slots score if each has its own of these groups.
pub spec fn total(cart: Cart, slots: [Slot], groups: [Mask]) -> Int {
  opaque

  range_list(0, slots.size).sum(i => gain(cart, slots.get(i) else [], groups.get(i) else 0))
}

// The most that the slots can score on these lines.
pub spec fn most(cart: Cart, slots: [Slot], lines: Mask) -> Int {
  opaque

  decreases (slots.size, 1 << (max_lines + 1))

  if slots.size == 0 {
    0
  } else {
    split(cart, slots, lines, lowest_best(cart, slots, lines, lines))
  }
}

// The most that they can score if the last slot has this part of the lines.
pub spec fn split(cart: Cart, slots: [Slot], lines: Mask, part: Mask) -> Int {
  require slots.size > 0
  decreases (slots.size, 0)

  most(cart, slots[..slots.size - 1], lines ^ part) + gain(cart, slots[slots.size - 1], part)
}

// Of the parts up to `limit`, the lowest that's best for the last slot to have.
spec fn lowest_best(cart: Cart, slots: [Slot], lines: Mask, limit: Mask) -> Mask {
  opaque

  require slots.size > 0
  decreases (slots.size, limit + 1)

  if limit == 0 { return 0 }
  lower = lowest_best(cart, slots, lines, limit - 1)
  is_better =
    is_within(limit, lines) and split(cart, slots, lines, limit) > split(cart, slots, lines, lower)
  if is_better { limit } else { lower }
}

proof fn lowest_best_is_best(cart: Cart, slots: [Slot], lines: Mask, limit: Mask) {
  require slots.size > 0

  spec best = lowest_best(cart, slots, lines, limit)
  claim is_within(best, lines) and best <= limit
  claim every part: Mask {
    if is_within(part, lines) and part <= limit {
      split(cart, slots, lines, part) + Int(part < best) <= split(cart, slots, lines, best)
    }
  }

  if limit > 0 { lowest_best_is_best(cart, slots, lines, limit - 1) }
}

// The part of the lines that the last slot has in a best division.
pub spec fn best_part(cart: Cart, slots: [Slot], lines: Mask) -> Mask {
  opaque

  require slots.size > 0
  claim is_within(result, lines) and split(cart, slots, lines, result) == most(cart, slots, lines)
  claim every part: Mask {
    if is_within(part, lines) {
      split(cart, slots, lines, part) + Int(part < result) <= most(cart, slots, lines)
    }
  }

  proof lowest_best_is_best(cart, slots, lines, lines)
  proof unfold most(cart, slots, lines)

  lowest_best(cart, slots, lines, lines)
}

pub proof fn no_split_is_better(cart: Cart, slots: [Slot], lines: Mask, part: Mask) {
  require slots.size > 0, is_within(part, lines)
  claim split(cart, slots, lines, part) <= most(cart, slots, lines)

  prove is_within(best_part(cart, slots, lines), lines)
}

pub proof fn gain_rises(cart: Cart, slot: [Offer], part: Mask, group: Mask) {
  require is_within(part, group)
  claim gain(cart, slot, part) <= gain(cart, slot, group)

  prove every offer in slot { cart.worth(offer, part) <= cart.worth(offer, group) } by {
    more_lines_score_no_less(cart, offer, part, group)
  }
}

pub proof fn most_rises(cart: Cart, slots: [Slot], fewer: Mask, lines: Mask) {
  require is_within(fewer, lines)
  claim most(cart, slots, fewer) <= most(cart, slots, lines)

  if slots.size > 0 {
    part = best_part(cart, slots, fewer)
    most_rises(cart, slots[..slots.size - 1], fewer ^ part, lines ^ part)
    no_split_is_better(cart, slots, lines, part)
  }
}

pub proof fn most_is_within_spend(cart: Cart, slots: [Slot], lines: Mask) {
  claim 0 <= most(cart, slots, lines) <= points_per_rupiah * cart.spend(lines)

  if slots.size > 0 {
    part = best_part(cart, slots, lines)
    most_is_within_spend(cart, slots[..slots.size - 1], lines ^ part)
    sum_of_part(cart.prices, part, lines)
  }
}

pub proof fn total_by_last(cart: Cart, slots: [Slot], groups: [Mask]) {
  require slots.size > 0, groups.size == slots.size

  spec last = slots.size - 1
  claim total(cart, slots, groups)
    == total(cart, slots[..last], groups[..last]) + gain(cart, slots[last], groups[last])

  unfold total(cart, slots, groups)
}

pub proof fn no_division_is_better(cart: Cart, slots: [Slot], groups: [Mask], lines: Mask) {
  require groups.size == slots.size, is_division(groups, lines)
  claim total(cart, slots, groups) <= most(cart, slots, lines)

  if slots.size > 0 {
    last = slots.size - 1
    no_division_is_better(cart, slots[..last], groups[..last], lines ^ groups[last])
    no_split_is_better(cart, slots, lines, groups[last])
    total_by_last(cart, slots, groups)
  }
}

// The offers that a set has.
pub spec fn members(offers: [Offer], set: OfferSet) -> Slot {
  opaque

  claim every i, offer in offers {
    if set.holds(i) { result.has(offer) }
  }

  claim every member in result {
    any i, offer in offers { set.holds(i) and offer == member }
  }

  offer = offers.last() else return []
  earlier = members(offers[..offers.size - 1], set)
  if set.holds(offers.size - 1) { earlier + [offer] } else { earlier }
}

pub spec fn slots_of(offers: [Offer], sets: [OfferSet]) -> [Slot] {
  opaque

  claim result.size == sets.size and every i, slot in result { slot == members(offers, sets[i]) }

  sets.map(set => members(offers, set))
}

pub proof fn total_with(cart: Cart, slots: [Slot], groups: [Mask], slot: Int, group: Mask) {
  require groups.size == slots.size, 0 <= slot < slots.size
  claim total(cart, slots, groups.with_item_at(slot, group))
    == total(cart, slots, groups)
      - gain(cart, slots[slot], groups[slot])
      + gain(cart, slots[slot], group)

  changed = groups.with_item_at(slot, group)
  sum_differs_at(
    range_list(0, slots.size),
    slot,
    i => gain(cart, slots.get(i) else [], groups.get(i) else 0),
    i => gain(cart, slots.get(i) else [], changed.get(i) else 0),
  )
}

// The first offer does at least as well as the second on every group.
pub spec fn outdoes(a: Offer, b: Offer) -> Bool {
  is_within(b.eligible, a.eligible)
    and a.minimum <= b.minimum
    and a.cap >= b.cap
    and (a.rate >= b.rate or b.minimum * a.rate >= b.cap * offers.whole_rate)
}

// Each of the other slot's offers is outdone by one of this slot's.
pub spec fn is_as_good(slot: [Offer], other: [Offer]) -> Bool {
  every b in other {
    any a in slot { outdoes(a, b) }
  }
}

proof fn outdoing_scores_no_less(cart: Cart, a: Offer, b: Offer, group: Mask) {
  require outdoes(a, b)
  claim cart.worth(a, group) >= cart.worth(b, group)

  (less, more) = (group & b.eligible, group & a.eligible)
  sum_of_part(cart.prices, less, more)
  prove a.saves(cart.spend(less)) >= b.saves(cart.spend(less))
}

pub proof fn as_good_gains_no_less(cart: Cart, slot: [Offer], other: [Offer], group: Mask) {
  require is_as_good(slot, other)
  claim gain(cart, slot, group) >= gain(cart, other, group)

  prove every b in other { cart.worth(b, group) <= gain(cart, slot, group) } by {
    if slot.first_where(a => outdoes(a, b)) is some(a) {
      outdoing_scores_no_less(cart, a, b, group)
    }
  }
}

pub proof fn as_good_scores_no_less(cart: Cart, slots: [Slot], others: [Slot], lines: Mask) {
  require slots.size == others.size, every i, slot in slots { is_as_good(slot, others[i]) }
  claim most(cart, slots, lines) >= most(cart, others, lines)

  if slots.size > 0 {
    (last, part) = (slots.size - 1, best_part(cart, others, lines))
    as_good_scores_no_less(cart, slots[..last], others[..last], lines ^ part)
    as_good_gains_no_less(cart, slots[last], others[last], part)
    no_split_is_better(cart, slots, lines, part)
  }
}

// A best division of the lines, in which no slot has a line that it could do without.
pub spec fn ideal(cart: Cart, slots: [Slot], lines: Mask) -> [Mask] {
  opaque

  claim result.size == slots.size

  if slots.size == 0 { return [] }
  part = best_part(cart, slots, lines)
  ideal(cart, slots[..slots.size - 1], lines ^ part) + [part]
}

pub spec fn needs_every_line(cart: Cart, slot: [Offer], group: Mask) -> Bool {
  opaque

  every part: Mask {
    if is_within(part, group) and part != group { gain(cart, slot, part) < gain(cart, slot, group) }
  }
}

pub proof fn ideal_is_best(cart: Cart, slots: [Slot], lines: Mask) {
  spec groups = ideal(cart, slots, lines)
  claim is_division(groups, lines) and total(cart, slots, groups) == most(cart, slots, lines)
  claim every i, group in groups { needs_every_line(cart, slots[i], group) }

  if slots.size == 0 { return }
  (last, best) = (slots.size - 1, best_part(cart, slots, lines))
  others = ideal(cart, slots[..last], lines ^ best)
  ideal_is_best(cart, slots[..last], lines ^ best)
  total_by_last(cart, slots, groups)
  prove every group in others { is_within(group, lines) and group & best == 0 }
  prove every part: Mask {
    if is_within(part, best) and part != best {
      gain(cart, slots[last], part) < gain(cart, slots[last], best)
    }
  } by {
    prove part < best and is_within(part, lines)
    most_rises(cart, slots[..last], lines ^ best, lines ^ part)
  }
}

// Other slots score at least as much, if each does on its group of a best division.
pub proof fn matching_the_ideal(cart: Cart, slots: [Slot], others: [Slot], lines: Mask) {
  spec groups = ideal(cart, slots, lines)

  require others.size == slots.size
  require every i, group in groups { gain(cart, slots[i], group) <= gain(cart, others[i], group) }

  claim most(cart, slots, lines) <= most(cart, others, lines)

  ideal_is_best(cart, slots, lines)
  no_division_is_better(cart, others, groups, lines)
}

pub proof fn one_slot_takes_all(cart: Cart, slots: [Slot], lines: Mask) {
  require slots.size == 1
  claim most(cart, slots, lines) <= gain(cart, slots[0], lines)

  gain_rises(cart, slots[0], best_part(cart, slots, lines), lines)
}
