// Why one of the two halves of a split lineup has its best division.
part of uncapped

spec fn has_no_cap(cart: Cart, leader: Offer?) -> Bool {
  leader is some(offer) and offer.cap == cart.spend(offer.eligible) * offer.rate / whole_rate
}

// The first offer covers all of the second's lines, and pays at least as high a rate on them.
spec fn pays_as_much(a: Offer, b: Offer) -> Bool {
  is_within(b.eligible, a.eligible)
    and (b.rate <= a.rate or b.cap <= b.minimum * a.rate / whole_rate)
}

proof fn taking_over_scores_more(cart: Cart, a: Offer, b: Offer, own: Mask, taken: Mask) {
  require has_no_cap(cart, a), pays_as_much(a, b), own & taken == 0
  require cart.worth(a, own) > 0, cart.worth(b, taken) > 0
  claim cart.worth(a, own | taken) > cart.worth(a, own) + cart.worth(b, taken)

  (first, second, both) = (own & a.eligible, taken & b.eligible, (own | taken) & a.eligible)
  prove first & second == 0 and is_within(first | second, both) and is_within(both, a.eligible)
  groups.sum_of_union(cart.prices, first, second)
  groups.sum_of_part(cart.prices, first | second, both)
  rates_add_up(
    a,
    b,
    cart.spend(first),
    cart.spend(second),
    cart.spend(both),
    cart.spend(a.eligible),
  )
}

proof fn rates_add_up(a: Offer, b: Offer, first: Int, second: Int, both: Int, all: Int) {
  require pays_as_much(a, b), a.cap == all * a.rate / whole_rate, first + second <= both <= all
  require a.points(first) > 0, b.points(second) > 0
  claim a.points(both) > a.points(first) + b.points(second)

  prove b.saves(second) <= second * a.rate / whole_rate
}

// In a best division, a slot never scores by an offer that the leader outclasses, if that scores.
proof fn outclassed_offers_are_idle(
  cart: Cart,
  lineup: Lineup,
  leader: Contender,
  other: Contender,
) {
  spec slots = lineup.slots()
  spec ideal = optimum.ideal(cart, slots, cart.all())

  require lineup.contenders.has(leader), lineup.contenders.has(other), other.slot != leader.slot
  require has_no_cap(cart, leader.offer), pays_as_much(leader.offer, other.offer)
  require takes_its_slot(cart, lineup, leader)

  claim not takes_its_slot(cart, lineup, other)

  if takes_its_slot(cart, lineup, other) {
    (own, taken) = (ideal[leader.slot], ideal[other.slot])
    optimum.ideal_is_best(cart, slots, cart.all())
    prove own & taken == 0
    taking_over_scores_more(cart, leader.offer, other.offer, own, taken)
    emptied = ideal.with_item_at(other.slot, 0)
    merged = emptied.with_item_at(leader.slot, own | taken)
    optimum.total_with(cart, slots, ideal, other.slot, 0)
    optimum.total_with(cart, slots, emptied, leader.slot, own | taken)
    merging_leaves_a_division(ideal, cart.all(), leader.slot, other.slot)
    optimum.no_division_is_better(cart, slots, merged, cart.all())
  }
}

proof fn merging_leaves_a_division(ideal: [Mask], lines: Mask, to: Int, from: Int) {
  require optimum.is_division(ideal, lines),
    0 <= to < ideal.size,
    0 <= from < ideal.size,
    to != from
  claim optimum.is_division(
    ideal.with_item_at(from, 0).with_item_at(to, ideal[to] | ideal[from]),
    lines,
  )

  prove every i, group in ideal {
    if i != to and i != from { group & (ideal[to] | ideal[from]) == 0 }
  }
}

// The contender scores all that its slot does in a best division, and that's something.
spec fn takes_its_slot(cart: Cart, lineup: Lineup, contender: Contender) -> Bool {
  group = optimum.ideal(cart, lineup.slots(), cart.all()).get(contender.slot) else 0
  0
    < cart.worth(contender.offer, group)
    == gain(cart, lineup.slots().get(contender.slot) else [], group)
}

// A lineup is as good as the whole if it keeps a contender that takes each slot.
proof fn keeping_the_takers(cart: Cart, whole: Lineup, kept: Lineup) {
  require kept.slots().size == whole.slots().size
  require every contender in whole.contenders {
    if takes_its_slot(cart, whole, contender) {
      any other in kept.contenders {
        other.slot == contender.slot and takes_its_slot(cart, whole, other)
      }
    }
  }

  claim whole.best(cart) <= kept.best(cart)

  optimum.matching_the_ideal(cart, whole.slots(), kept.slots(), cart.all())
}

proof fn split_keeps_the_best(
  cart: Cart,
  whole: Lineup,
  index: Size,
  without: Lineup,
  with_it: Lineup,
) {
  spec leader = whole.contenders[index]

  require index < whole.contenders.size, has_no_cap(cart, leader.offer)
  require without.slots().size == whole.slots().size, with_it.slots().size == whole.slots().size
  require every i, other in whole.contenders { i == index or without.contenders.has(other) }
  require with_it.contenders.has(leader)
  require every other in whole.contenders {
    other.slot == leader.slot
      or pays_as_much(leader.offer, other.offer)
      or with_it.contenders.has(other)
  }

  claim whole.best(cart) <= max(without.best(cart), with_it.best(cart))

  if takes_its_slot(cart, whole, leader) {
    prove every other in whole.contenders {
      if other.slot != leader.slot and pays_as_much(leader.offer, other.offer) {
        not takes_its_slot(cart, whole, other)
      }
    } by {
      outclassed_offers_are_idle(cart, whole, leader, other)
    }

    keeping_the_takers(cart, whole, with_it)
  } else {
    keeping_the_takers(cart, whole, without)
  }
}

spec fn is_part_of(part: Lineup, whole: Lineup) -> Bool {
  part.is_modest() and part.slots().size == whole.slots().size
}
