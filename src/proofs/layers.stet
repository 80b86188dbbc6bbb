// Why no choice beats the top table, and why the one that's read back scores that much.
part of layers

// What an offer scores on those of a group's parcels that it may have.
spec fn gated_worth(cart: Cart, offer: Offer, gate: Gate, group: Mask) -> Int {
  opaque

  own = group & gate.parcels & offer.eligible
  if sum_over(gate.goods, own) < gate.minimum { 0 } else { cart.worth(offer, own) }
}

proof fn more_parcels_score_no_less(cart: Cart, offer: Offer, gate: Gate, part: Mask, group: Mask) {
  require is_within(part, group)
  claim 0 <= gated_worth(cart, offer, gate, part) <= gated_worth(cart, offer, gate, group)
  claim gated_worth(cart, offer, gate, group) <= points_per_rupiah * cart.spend(group)

  (less, more) = (part & gate.parcels & offer.eligible, group & gate.parcels & offer.eligible)
  more_lines_score_no_less(cart, offer, less, more)
  sum_of_part(cart.prices, more & offer.eligible, group)
}

// All that decides what an offer scores on a group.
spec data Scoring { cart: Cart, offers: List<Offer>, gates: List<Gate> }

spec fn Layers.scoring(self) -> Scoring { Scoring { cart: @cart, offers: @offers, gates: @gates } }

pub spec fn Layers.are_for(self, cart: Cart, offers: [Offer], gates: [Gate]) -> Bool {
  @cart == cart and @offers == offers and @gates == gates
}

pub spec fn Layers.has_tables(self) -> Bool { @tables.size > 0 }

pub spec fn Layers.has_stacked(self, slots: [OfferSet]) -> Bool {
  @has_tables() and are_among(@slots, slots) and are_among(slots, @slots)
}

pub spec fn Layers.most(self, group: Mask) -> Int {
  if @slots.size < @tables.size { @tables[@slots.size].at(group) } else { 0 }
}

// To the proofs, an offer for goods has a gate that admits every group.
const open_gate = Gate { parcels: all_lines(max_lines), goods: [0; lanes_for_lines], minimum: 0 }

spec fn gate_for(offer: Offer, gates: [Gate]) -> Gate { gates.get(offer.position) else open_gate }

spec fn Scoring.worth(self, n: Int, group: Mask) -> Int {
  offer = @offers.get(n) else return 0
  gated_worth(@cart, offer, gate_for(offer, @gates), group)
}

proof fn open_gate_changes_nothing(cart: Cart, offer: Offer) {
  claim every group: Mask {
    gated_worth(cart, offer, open_gate, group) == cart.worth(offer, group)
  } by {
    prove group & open_gate.parcels == group
    only_eligible_lines_score(cart, offer, group)
  }
}

proof fn worth_rises(scoring: Scoring, n: Size) {
  require n < scoring.offers.size

  spec (cart, offer) = (scoring.cart, scoring.offers[n])
  spec gate = gate_for(offer, scoring.gates)
  claim every group: Mask {
    every part: Mask {
      if is_within(part, group) {
        gated_worth(cart, offer, gate, part) <= gated_worth(cart, offer, gate, group)
      }
    }
  } by {
    more_parcels_score_no_less(cart, offer, gate, part, group)
  }
}

// The most that any one of the slot's offers scores on a group, of those below `count`.
spec fn Scoring.gain_below(self, slot: OfferSet, group: Mask, count: Int) -> Int {
  opaque

  claim result >= 0
  claim every n: Size {
    if n < count and slot.holds(n) { @worth(n, group) <= result }
  }

  claim result == 0 or any n: Size { n < count and slot.holds(n) and @worth(n, group) == result }

  if count <= 0 { return 0 }
  earlier = @gain_below(slot, group, count - 1)
  is_member = count - 1 <= 1 << 56 and slot.holds(count - 1)
  if is_member { max(earlier, @worth(count - 1, group)) } else { earlier }
}

spec fn Scoring.gain(self, slot: OfferSet, group: Mask) -> Int {
  @gain_below(slot, group, @offers.size)
}

// With no gates, a slot gains what src/optimum.stet says that it does.
pub proof fn goods_gain_the_same(layers: Layers, slot: OfferSet, group: Mask) {
  require layers.gates.size == 0
  claim layers.scoring().gain(slot, group)
    == optimum.gain(layers.cart, optimum.members(layers.offers, slot), group)

  prove every n, offer in layers.offers {
    layers.scoring().worth(n, group) == layers.cart.worth(offer, group)
  } by {
    open_gate_changes_nothing(layers.cart, offer)
  }
}

proof fn gain_rises(scoring: Scoring, slot: OfferSet, part: Mask, group: Mask) {
  require is_within(part, group)
  claim scoring.gain(slot, part) <= scoring.gain(slot, group)
  claim scoring.gain(slot, group) <= points_per_rupiah * scoring.cart.spend(group)

  prove every n, offer in scoring.offers {
    scoring.worth(n, part)
      <= scoring.worth(n, group)
      <= points_per_rupiah * scoring.cart.spend(group)
  } by {
    more_parcels_score_no_less(scoring.cart, offer, gate_for(offer, scoring.gates), part, group)
  }
}

spec fn has_gains(table: Table, scoring: Scoring, slot: OfferSet) -> Bool {
  table.line_count == scoring.cart.line_count and every group: Mask {
    if group <= scoring.cart.all() { table.at(group) == scoring.gain(slot, group) }
  }
}

// No group scores less than a part of it does, or more than it costs.
spec fn is_sound(table: Table, cart: Cart) -> Bool {
  opaque

  claim if result { table.line_count == cart.line_count }

  table.line_count == cart.line_count
    and table.is_rising()
    and table.at(0) == 0
    and every group: Mask {
      if group <= cart.all() { table.at(group) <= points_per_rupiah * cart.spend(group) }
    }
}

proof fn gains_are_sound(table: Table, scoring: Scoring, slot: OfferSet) {
  require has_gains(table, scoring, slot)
  claim is_sound(table, scoring.cart)

  prove every group: Mask {
    every part: Mask {
      if is_within(part, group) {
        part <= group and scoring.gain(slot, part) <= scoring.gain(slot, group)
      }
    }
  } by {
    gain_rises(scoring, slot, part, group)
  }

  prove every group: Mask {
    scoring.gain(slot, group) <= points_per_rupiah * scoring.cart.spend(group)
  } by {
    gain_rises(scoring, slot, group, group)
  }
}

// Each group's score in `above` is that of its best split between `below` and the slot.
spec fn is_layer(above: Table, below: Table, scoring: Scoring, slot: OfferSet) -> Bool {
  opaque

  above.line_count == scoring.cart.line_count and every group: Mask {
    if group <= scoring.cart.all() { is_best_split(above.at(group), below, scoring, slot, group) }
  }
}

spec fn is_best_split(
  score: Int,
  below: Table,
  scoring: Scoring,
  slot: OfferSet,
  group: Mask,
) -> Bool {
  (every part: Mask {
    if is_within(part, group) { split(below, scoring, slot, group, part) <= score }
  })
    and any part: Mask {
      is_within(part, group) and split(below, scoring, slot, group, part) == score
    }
}

spec fn split(below: Table, scoring: Scoring, slot: OfferSet, group: Mask, part: Mask) -> Int {
  below.at(group ^ part) + scoring.gain(slot, part)
}

proof fn splits_are_the_same(
  below: Table,
  gains: Table,
  scoring: Scoring,
  slot: OfferSet,
  group: Mask,
) {
  require has_gains(gains, scoring, slot), group <= scoring.cart.all()
  claim every part: Mask {
    if is_within(part, group) {
      below.split(gains, group, part) == split(below, scoring, slot, group, part)
    }
  }
}

proof fn layer_rises(
  above: Table,
  below: Table,
  scoring: Scoring,
  slot: OfferSet,
  less: Mask,
  more: Mask,
) {
  require is_layer(above, below, scoring, slot), is_sound(below, scoring.cart)
  require is_within(less, more), more <= scoring.cart.all()
  claim above.at(less) <= above.at(more)
  claim above.at(less) <= points_per_rupiah * scoring.cart.spend(less)

  prove is_best_split(above.at(less), below, scoring, slot, less)
  prove every part: Mask {
    if is_within(part, less) {
      split(below, scoring, slot, less, part) <= above.at(more)
        and split(below, scoring, slot, less, part) <= points_per_rupiah * scoring.cart.spend(less)
    }
  } by {
    prove is_within(part, more) and is_within(less ^ part, more ^ part)
    gain_rises(scoring, slot, part, part)
    sum_of_part(scoring.cart.prices, part, less)
  }
}

proof fn layer_is_sound(above: Table, below: Table, scoring: Scoring, slot: OfferSet) {
  require is_layer(above, below, scoring, slot), is_sound(below, scoring.cart)
  claim is_sound(above, scoring.cart)

  prove every group: Mask {
    if group <= scoring.cart.all() {
      above.at(group) <= points_per_rupiah * scoring.cart.spend(group)
    }
  } by {
    layer_rises(above, below, scoring, slot, group, group)
  }

  prove every group: Mask {
    every part: Mask {
      if group <= scoring.cart.all() and is_within(part, group) {
        above.at(part) <= above.at(group)
      }
    }
  } by {
    layer_rises(above, below, scoring, slot, part, group)
  }
}

spec fn are_layers(tables: [Table], scoring: Scoring, slots: [OfferSet]) -> Bool {
  tables.size == slots.size + 1
    and (every group: Mask { tables[0].at(group) == 0 })
    and (every table in tables { is_sound(table, scoring.cart) })
    and every i, slot in slots { is_layer(tables[i + 1], tables[i], scoring, slot) }
}

spec fn are_same(a: OfferSet, b: OfferSet) -> Bool {
  every n: Size { a.holds(n) == b.holds(n) }
}

// Each of the first slots is also one of the second.
spec fn are_among(slots: [OfferSet], others: [OfferSet]) -> Bool {
  every slot in slots {
    any other in others { are_same(slot, other) }
  }
}

proof fn same_slots_allow_the_same(picks: [Pick], slots: [OfferSet], others: [OfferSet]) {
  require are_among(slots, others), are_among(others, slots), are_one_to_a_slot(picks, slots)
  claim are_one_to_a_slot(picks, others)
}

// The first `count` slots' table allows for any picks from them.
proof fn tables_bound_their_picks(
  picks: [Pick],
  tables: [Table],
  scoring: Scoring,
  slots: [OfferSet],
  count: Int,
  lines: Mask,
) {
  spec (cart, offers) = (scoring.cart, scoring.offers)

  require are_layers(tables, scoring, slots), 0 <= count <= slots.size, lines <= cart.all()
  require is_choice(picks, cart, offers, lines), pass_gates(picks, offers, scoring.gates)
  require are_one_to_a_slot(picks, slots[..count])
  decreases count

  claim points(picks, cart, offers) <= tables[count].at(lines)

  if count == 0 { return }
  (last, slot) = (count - 1, slots[count - 1])
  prove is_best_split(tables[count].at(lines), tables[last], scoring, slot, lines)
  if picks.find_where(pick => slot.holds(pick.offer)) is some(at) {
    (pick, rest) = (picks[at], picks.without(at))
    without_a_pick(picks, cart, offers, lines, at)
    prove every other in rest { not slot.holds(other.offer) }
    prove are_one_to_a_slot(rest, slots[..last])
    tables_bound_their_picks(rest, tables, scoring, slots, last, lines ^ pick.group)
    prove scoring.worth(pick.offer, pick.group) == cart.worth(offers[pick.offer], pick.group)
    prove split(tables[last], scoring, slot, lines, pick.group) <= tables[count].at(lines)
  } else {
    tables_bound_their_picks(picks, tables, scoring, slots, last, lines)
    prove split(tables[last], scoring, slot, lines, 0) <= tables[count].at(lines)
  }
}

pub proof fn stack_bounds_its_picks(layers: Layers, slots: [OfferSet], picks: [Pick], lines: Mask) {
  spec (cart, offers) = (layers.cart, layers.offers)

  require layers.has_stacked(slots), are_one_to_a_slot(picks, slots), lines <= cart.all()
  require is_choice(picks, cart, offers, lines), pass_gates(picks, offers, layers.gates)

  claim points(picks, cart, offers) <= layers.most(lines)

  tables_bound_their_picks(
    picks,
    layers.tables,
    layers.scoring(),
    layers.slots,
    layers.slots.size,
    lines,
  )
}

// The pick is from the slot and makes this score within the group, or there's none and that's 0.
spec fn is_winner(
  winner: Pick?,
  scoring: Scoring,
  slot: OfferSet,
  group: Mask,
  score: Int,
) -> Bool {
  pick = winner else return score == 0
  slot.holds(pick.offer)
    and score > 0
    and is_within(pick.group, group)
    and scoring.offers.get(pick.offer) is some(offer)
    and is_within(pick.group, offer.eligible)
    and gate_for(offer, scoring.gates).admits(pick.group)
    and scoring.cart.worth(offer, pick.group) == score
}

// The picks are from the slots from `next` on, and have none of the lines that are left.
spec fn is_read_back(
  picks: [Pick],
  scoring: Scoring,
  slots: [OfferSet],
  next: Int,
  left: Mask,
) -> Bool {
  0 <= next <= slots.size
    and is_within(left, scoring.cart.all())
    and left <= scoring.cart.all()
    and is_from_slots(picks, scoring.cart, scoring.offers, scoring.gates, slots)
    and every pick in picks {
      pick.group & left == 0 and every i in 0..next { not slots[i].holds(pick.offer) }
    }
}

proof fn reads_a_slot(
  picks: [Pick],
  scoring: Scoring,
  slots: [OfferSet],
  at: Int,
  left: Mask,
  group: Mask,
  winner: Pick?,
) {
  spec more = if winner is some(pick) { picks + [pick] } else { picks }

  require 0 <= at, is_read_back(picks, scoring, slots, at + 1, left), is_within(group, left)
  require are_apart(slots)
  require winner is none
    or is_winner(winner, scoring, slots[at], group, scoring.gain(slots[at], group))

  claim is_read_back(more, scoring, slots, at, left ^ group)

  prove is_within(left ^ group, scoring.cart.all()) and left ^ group <= left
  prove every pick in picks { pick.group & (left ^ group) == 0 }
  if winner is some(newest) {
    prove every pick in picks {
      pick.group & newest.group == 0 and pick.offer != newest.offer
    }
  }
}
