// Why no picks from some slots beat their best packing.
part of from_slots

proof fn slots_bound_their_picks(
  picks: [Pick],
  cart: Cart,
  offers: [Offer],
  slots: [OfferSet],
  lines: Mask,
) {
  require is_choice(picks, cart, offers, lines), are_one_to_a_slot(picks, slots)

  spec model = slots_of(offers, slots)

  decreases slots.size

  claim points(picks, cart, offers) <= most(cart, model, lines)

  if slots.size == 0 { return }

  last = slots.size - 1
  prove slots_of(offers, slots[..last]) == model[..last]
  if picks.find_where(pick => slots[last].holds(pick.offer)) is some(at) {
    without_a_pick(picks, cart, offers, lines, at)
    prove every pick in picks.without(at) { not slots[last].holds(pick.offer) }
    slots_bound_their_picks(picks.without(at), cart, offers, slots[..last], lines ^ picks[at].group)
    optimum.no_split_is_better(cart, model, lines, picks[at].group)
    prove model[last].has(offers[picks[at].offer])
  } else {
    slots_bound_their_picks(picks, cart, offers, slots[..last], lines)
    optimum.no_split_is_better(cart, model, lines, 0)
  }
}

proof fn lineup_stands_for_slots(cart: Cart, lineup: Lineup, slots: [optimum.Slot]) {
  require lineup.slots().size == slots.size
  require every i, slot in slots {
    optimum.is_as_good(lineup.slots()[i], slot) and optimum.is_as_good(slot, lineup.slots()[i])
  }

  claim most(cart, slots, cart.all()) <= lineup.best(cart)
  claim every chosen: Packing {
    if chosen.is_for(cart, lineup.slots()) { chosen.is_for(cart, slots) }
  }

  optimum.as_good_scores_no_less(cart, lineup.slots(), slots, cart.all())
  prove every i, slot in slots {
    every group: Mask {
      gain(cart, slot, group) == gain(cart, lineup.slots()[i], group)
    }
  } by {
    optimum.as_good_gains_no_less(cart, lineup.slots()[i], slot, group)
  }
}
