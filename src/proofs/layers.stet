// Why the tables hold the most that their slots can score, and give back a division that does.
part of layers

spec fn has_most(table: Table, cart: Cart, slots: [Slot]) -> Bool {
  table.line_count == cart.line_count and every group: Mask {
    if group <= cart.all() { table.at(group) == most(cart, slots, group) }
  }
}

spec fn has_gains(table: Table, cart: Cart, slot: Slot) -> Bool {
  table.line_count == cart.line_count and every group: Mask {
    if group <= cart.all() { table.at(group) == gain(cart, slot, group) }
  }
}

proof fn layer_is_rising(table: Table, cart: Cart, slots: [Slot]) {
  require has_most(table, cart, slots)
  claim table.is_rising() and table.at(0) == 0

  prove every group: Mask { 0 <= most(cart, slots, group) <= 16 * cart.spend(group) } by {
    optimum.most_is_within_spend(cart, slots, group)
  }

  prove every group: Mask {
    every part: Mask {
      if is_within(part, group) {
        part <= group and most(cart, slots, part) <= most(cart, slots, group)
      }
    }
  } by {
    optimum.most_rises(cart, slots, part, group)
  }
}

proof fn gains_are_rising(table: Table, cart: Cart, slot: Slot) {
  require has_gains(table, cart, slot)
  claim table.is_rising() and table.at(0) == 0

  prove every group: Mask {
    every part: Mask {
      if is_within(part, group) {
        part <= group and gain(cart, slot, part) <= gain(cart, slot, group)
      }
    }
  } by {
    optimum.gain_rises(cart, slot, part, group)
  }
}

proof fn splits_are_the_same(below: Table, scores: Table, cart: Cart, slots: [Slot], group: Mask) {
  require slots.size > 0, group <= cart.all()
  require has_most(below, cart, slots[..slots.size - 1]),
    has_gains(scores, cart, slots[slots.size - 1])
  claim every part: Mask {
    if is_within(part, group) {
      below.split(scores, group, part) == optimum.split(cart, slots, group, part)
    }
  }
}

// The slots from `next` on have their groups, and the rest can make up the best score from `left`.
spec fn is_read_back(cart: Cart, slots: [Slot], chosen: [Mask], next: Int, left: Mask) -> Bool {
  0 <= next <= slots.size
    and chosen.size == slots.size
    and is_within(left, cart.all())
    and is_division(chosen, cart.all() ^ left)
    and (every i in 0..next { chosen[i] == 0 })
    and total(cart, slots, chosen) + most(cart, slots[..next], left)
      == most(cart, slots, cart.all())
}

proof fn nothing_is_read_yet(cart: Cart, slots: [Slot], chosen: [Mask]) {
  require chosen.size == slots.size, every group in chosen { group == 0 }
  claim is_read_back(cart, slots, chosen, slots.size, cart.all())

  groups.sum_of_none(cart.prices)
}

proof fn reads_a_slot(
  cart: Cart,
  slots: [Slot],
  chosen: [Mask],
  slot: Int,
  left: Mask,
  part: Mask,
) {
  require 0 <= slot, is_read_back(cart, slots, chosen, slot + 1, left), is_within(part, left)
  require most(cart, slots[..slot], left ^ part) + gain(cart, slots[slot], part)
    >= most(cart, slots[..slot + 1], left)
  claim is_read_back(cart, slots, chosen.with_item_at(slot, part), slot, left ^ part)

  groups.sum_of_none(cart.prices)
  optimum.no_split_is_better(cart, slots[..slot + 1], left, part)
  optimum.total_with(cart, slots, chosen, slot, part)
  prove every group in chosen {
    group & part == 0 and is_within(group, cart.all() ^ (left ^ part))
  }
}
