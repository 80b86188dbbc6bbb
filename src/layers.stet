// Finds the best division for some slots by filling in a table for each, which takes about as long
// whatever the offers are. A table holds the best score that its slot and those below can make from
// every group of lines, with at most one offer from each slot.
import ./groups { is_within }
import ./offer_set { OfferSet }
import ./offers { Cart, Offer, more_lines_score_no_less }
import ./optimum { Slot, gain, is_division, members, most, slots_of, total }
import ./packing { Packing }
import ./submasks { Mask, Table, all_lines }

part proofs/layers

// tables[i] is the result of the first i slots, so tables[0] is all zeros. There are no tables
// until they're first needed.
pub type Layers {
  pub readonly cart: read Cart,
  pub readonly offers: [Offer],
  slots: List<OfferSet>,
  tables: List<Table>,
}
  claim @tables.size == @slots.size + 1 or (@tables.size == 0 and @slots.size == 0)
  claim every i, table in @tables { has_most(table, @cart, slots_of(@offers, @slots)[..i]) }

pub fn Layers.new(cart: Cart, offers: [Offer]) -> Layers {
  claim result.cart == cart and result.offers == offers

  Layers { cart, offers, slots: [], tables: [] }
}

pub fn Layers.is_unused(self) -> Bool { @tables.is_empty() }

pub fn Layers.best_packing(edit self, slots: [OfferSet]) -> Packing {
  proved require every slot in slots { slot.is_below(@offers.size) }
  claim never panics
  claim terminates
  claim @cart == old @cart and @offers == old @offers
  claim result.is_for(@cart, slots_of(@offers, slots))
  claim result.score == most(@cart, slots_of(@offers, slots), @cart.all())

  @stack(slots)

  // The choices are read back from the top table down.
  var groups = List<Mask>.filled(slots.size, 0), left = all_lines(@cart.line_count)
  score = @tables[slots.size].get(left)
  spec model = slots_of(@offers, slots)
  proof nothing_is_read_yet(@cart, model, groups)
  for i, slot in reverse slots {
    invariant is_read_back(@cart, model, groups, i, left)

    spec before = groups
    if @tables[i].get(left) == @tables[i + 1].get(left) {
      proof reads_a_slot(@cart, model, before, i, left, 0)
      continue
    }

    scores = @scores(slot)
    proof layer_is_rising(@tables[i], @cart, model[..i])
    proof gains_are_rising(scores, @cart, model[i])
    groups[i] = @tables[i].best_part(scores, left)
    proof splits_are_the_same(@tables[i], scores, @cart, model[..i + 1], left)
    prove is_within(optimum.best_part(@cart, model[..i + 1], left), left)
    proof reads_a_slot(@cart, model, before, i, left, groups[i])
    left ^= groups[i]
  }

  Packing { score, groups }
}

// Keeps the tables of the lowest slots, as far as those are the same as last time.
fn Layers.stack(edit self, slots: [OfferSet]) {
  proved require every slot in slots { slot.is_below(@offers.size) }
  claim never panics
  claim @cart == old @cart and @offers == old @offers and @tables.size == slots.size + 1
  claim slots_of(@offers, @slots) == slots_of(@offers, slots)

  if @tables.is_empty() { @tables.push(Table.zeros(@cart.line_count)) }
  var kept = 0
  while kept < min(slots.size, @slots.size) and slots[kept].is_same_as(@slots[kept]) {
    invariant 0 <= kept <= min(slots.size, @slots.size)
    invariant every i in 0..kept { members(@offers, @slots[i]) == members(@offers, slots[i]) }

    proof optimum.same_sets_have_same_members(@offers, slots[kept], @slots[kept])
    kept += 1
  }

  spec model = slots_of(@offers, slots)
  prove every i in 0..=kept { slots_of(@offers, @slots)[..i] == model[..i] }
  @slots.truncate(kept)
  @tables.truncate(kept + 1)
  for i in kept..slots.size {
    invariant @cart == old @cart and @offers == old @offers
    invariant @slots.size == i and @tables.size == i + 1
    invariant every j, slot in @slots { members(@offers, slot) == model[j] }
    invariant every j, table in @tables { has_most(table, @cart, model[..j]) }

    prove every j in 0..=i { slots_of(@offers, @slots)[..j] == model[..j] }
    scores = @scores(slots[i])
    proof layer_is_rising(@tables[i], @cart, model[..i])
    proof gains_are_rising(scores, @cart, model[i])
    table = @tables[i].combine(scores)
    prove every group: Mask {
      if group <= @cart.all() { table.at(group) == most(@cart, model[..i + 1], group) }
    } by {
      splits_are_the_same(@tables[i], scores, @cart, model[..i + 1], group)
      prove is_within(optimum.best_part(@cart, model[..i + 1], group), group)
    }

    @tables.push(table)
    @slots.push(slots[i])
  }

  prove every j in 0..=slots.size { slots_of(@offers, @slots)[..j] == model[..j] }
}

// Returns the most that any one of the slot's offers scores on each group.
fn Layers.scores(self, slot: OfferSet) -> Table {
  proved require slot.is_below(@offers.size)
  claim never panics
  claim has_gains(result, @cart, members(@offers, slot))

  var scores = Table.zeros(@cart.line_count)
  for member in slot.iter() {
    decreases _rest.to_go()
    invariant every n: Size {
      if _rest.holds(n) { slot.holds(n) }
    }

    invariant every group: Mask {
      if group <= @cart.all() {
        0 <= scores.at(group) <= gain(@cart, members(@offers, slot), group)
          and every n, offer in @offers {
            if slot.holds(n) and not _rest.holds(n) {
              @cart.worth(offer, group) <= scores.at(group)
            }
          }
      }
    }

    offer = @offers[member]
    prove every group: Mask {
      every part: Mask {
        if is_within(part, group) { @cart.worth(offer, part) <= @cart.worth(offer, group) }
      }
    } by {
      more_lines_score_no_less(@cart, offer, part, group)
    }

    scores.raise(group => @cart.score(offer, group))
  }

  scores
}
