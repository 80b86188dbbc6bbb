// Finds the best division of the parcels for some slots, by filling in a table for each as
// src/layers.stet does for lines. An offer scores only on the groups that pass its gate, which the
// bound on a cart's lines can't allow for.
import ./choices {
  Choice, Pick, are_one_to_a_slot, is_best_for, is_choice, is_from_slots, pass_gates, points,
  without_a_pick,
}
import ./delivery { Gate }
import ./groups { is_within, sum_of_part, sum_over }
import ./offer_set { OfferSet, are_apart }
import ./offers { Cart, Offer, more_lines_score_no_less, points_per_rupiah }
import ./submasks { Mask, Score, Sums, Table, all_lines, lanes_for_lines }
import ./terms { max_lines }

part proofs/parcel_layers

// The cart has a line for each parcel, and `gates` has one for each voucher in the wallet. A cart
// of goods can use these too, with no gates. tables[i] is the result of the first i slots, so
// tables[0] is all zeros.
pub type ParcelLayers {
  pub readonly cart: read Cart,
  pub readonly offers: [Offer],
  pub readonly gates: [Gate],
  slots: List<OfferSet>,
  tables: List<Table>,
}
  claim are_apart(@slots) and every slot in @slots { slot.is_below(@offers.size) }
  claim are_layers(@tables, @fees(), @slots)

pub fn ParcelLayers.new(cart: Cart, offers: [Offer], gates: [Gate]) -> ParcelLayers {
  claim never panics
  claim result.cart == cart and result.offers == offers and result.gates == gates

  ParcelLayers { cart, offers, gates, slots: [], tables: [Table.zeros(cart.line_count)] }
}

// Returns the best choice that has at most one offer from each slot.
pub fn ParcelLayers.best_choice(edit self, slots: [OfferSet]) -> Choice {
  proved require are_apart(slots), every slot in slots { slot.is_below(@offers.size) }
  claim never panics
  claim terminates
  claim @cart == old @cart and @offers == old @offers and @gates == old @gates
  claim is_best_for(result, @cart, @offers, @gates, slots)

  // Every search has a branch for the offers that must be alone, which make one slot or none.
  // Stacking that here would knock down all the tables that the next search could have kept.
  if slots.size <= 1 {
    var scratch = ParcelLayers.new(@cart, @offers, @gates)
    scratch.stack(slots)
    best = scratch.best_of_all()
    proof same_slots_have_the_same_best(best, @fees(), scratch.slots, slots)
    return best
  }

  @stack(slots)
  best = @best_of_all()
  best
}

fn ParcelLayers.best_of_all(self) -> Choice {
  claim never panics
  claim terminates
  claim is_best_for(result, @cart, @offers, @gates, @slots)

  best = @read_back(all_lines(@cart.line_count))
  prove every other: List<Pick> {
    if is_from_slots(other, @cart, @offers, @gates, @slots) {
      points(other, @cart, @offers) <= best.score
    }
  } by {
    tables_bound_their_picks(other, @tables, @fees(), @slots, @slots.size, @cart.all())
  }

  best
}

// Returns the most that the stacked slots can score on a group.
pub inline fn ParcelLayers.score_on(self, group: Mask) -> Int {
  proved require group <= @cart.all()
  claim never panics
  claim result == @most(group) and 0 <= result <= 1 << 52

  prove is_sound(@tables[@slots.size], @cart)
  @tables[@slots.size].get(group)
}

// Returns picks that make that score, by going from the top table down.
pub fn ParcelLayers.read_back(self, whole: Mask) -> Choice {
  proved require whole <= @cart.all()
  claim never panics
  claim terminates
  claim is_from_slots(result.picks, @cart, @offers, @gates, @slots)
  claim result.score == points(result.picks, @cart, @offers) and result.score == @most(whole)

  var picks = List<Pick>(), left = whole
  score = @score_on(whole)
  for i, slot in reverse @slots {
    invariant is_read_back(picks, @fees(), @slots, i, left)
    invariant points(picks, @cart, @offers) + @tables[i].at(left) == score

    spec before = picks
    proof reads_a_slot(before, @fees(), @slots, i, left, 0, none)
    if @tables[i].get(left) == @tables[i + 1].get(left) { continue }
    scores = @scores(slot)
    prove is_sound(@tables[i], @cart) and is_layer(@tables[i + 1], @tables[i], @fees(), slot)
    group = @tables[i].best_part(scores, left)
    proof splits_are_the_same(@tables[i], scores, @fees(), slot, left)
    prove is_best_split(@tables[i + 1].at(left), @tables[i], @fees(), slot, left)
    prove split(@tables[i], @fees(), slot, left, group) == @tables[i + 1].at(left)
    winner = @best_pick(slot, group)
    proof reads_a_slot(before, @fees(), @slots, i, left, group, winner)
    if winner is some(pick) { picks.push(pick) }
    left ^= group
  }

  Choice { picks, score }
}

// Keeps the lowest tables, as far as their slots are still wanted, and stacks the other slots on
// those. So the slots that come and go rise to the top, where a change costs the fewest tables.
pub fn ParcelLayers.stack(edit self, slots: [OfferSet]) {
  proved require are_apart(slots), every slot in slots { slot.is_below(@offers.size) }
  claim never panics
  claim terminates
  claim @cart == old @cart and @offers == old @offers and @gates == old @gates
  claim @has_stacked(slots)

  kept = @slots.find_where(slot => not has_slot(slots, slot)) else @slots.size
  @slots.truncate(kept)
  @tables.truncate(kept + 1)
  for k, slot in slots {
    invariant are_among(@slots, slots) and are_among(slots[..k], @slots)

    if has_slot(@slots, slot) { continue }
    table = @layer_for(slot)
    @tables.push(table)
    @slots.push(slot)
  }
}

fn has_slot(slots: [OfferSet], slot: OfferSet) -> Bool {
  claim result == any other in slots { are_same(slot, other) }

  slots.any(each => each.is_same_as(slot))
}

// Returns the table that the slot would have on top of the others.
fn ParcelLayers.layer_for(self, slot: OfferSet) -> Table {
  proved require slot.is_below(@offers.size)
  claim never panics
  claim terminates
  claim is_layer(result, @tables[@slots.size], @fees(), slot) and is_sound(result, @cart)

  (below, scores) = (@tables[@slots.size], @scores(slot))
  table = below.combine(scores)
  prove every group: Mask {
    if group <= @cart.all() { is_best_split(table.at(group), below, @fees(), slot, group) }
  } by {
    splits_are_the_same(below, scores, @fees(), slot, group)
  }

  proof layer_is_sound(table, below, @fees(), slot)
  table
}

// Returns the most that any one of the slot's offers scores on each group.
fn ParcelLayers.scores(self, slot: OfferSet) -> Table {
  proved require slot.is_below(@offers.size)
  claim never panics
  claim terminates
  claim has_gains(result, @fees(), slot) and is_sound(result, @cart)

  var scores = Table.zeros(@cart.line_count)
  for member in slot.iter() {
    decreases _rest.to_go()
    invariant every n: Size {
      if _rest.holds(n) { slot.holds(n) }
    }

    invariant every group: Mask {
      if group <= @cart.all() {
        0 <= scores.at(group) <= @fees().gain(slot, group) and every n in 0..@offers.size {
          if slot.holds(n) and not _rest.holds(n) { @fees().worth(n, group) <= scores.at(group) }
        }
      }
    }

    offer = @offers[member]
    gate = gate_of(offer, @gates)
    goods = Sums.of(gate.goods)
    prove every group: Mask {
      every part: Mask {
        if is_within(part, group) {
          gated_worth(@cart, offer, gate, part) <= gated_worth(@cart, offer, gate, group)
        }
      }
    } by {
      more_parcels_score_no_less(@cart, offer, gate, part, group)
    }

    scores.raise(group => gated_score(@cart, offer, gate, goods, group))
  }

  proof gains_are_sound(scores, @fees(), slot)
  scores
}

// The group goes to the first offer in the slot that scores the most on it, if any scores.
fn ParcelLayers.best_pick(self, slot: OfferSet, group: Mask) -> Pick? {
  proved require slot.is_below(@offers.size)
  claim never panics
  claim terminates
  claim is_winner(result, @fees(), slot, group, @fees().gain(slot, group))

  var best: Pick? = none, highest = 0
  for member in slot.iter() {
    decreases _rest.to_go()
    invariant every n: Size {
      if _rest.holds(n) { slot.holds(n) }
    }

    invariant is_winner(best, @fees(), slot, group, highest)
    invariant 0 <= highest <= @fees().gain(slot, group)
    invariant every n in 0..@offers.size {
      if slot.holds(n) and not _rest.holds(n) { @fees().worth(n, group) <= highest }
    }

    offer = @offers[member]
    gate = gate_of(offer, @gates)
    score = gated_score(@cart, offer, gate, Sums.of(gate.goods), group)
    own = group & gate.parcels & offer.eligible
    if score > highest {
      (best, highest) = (Pick { offer: member, group: own }, score)
    }
  }

  best
}

const open_gate = Gate { parcels: all_lines(max_lines), goods: [0; lanes_for_lines], minimum: 0 }

inline fn gate_of(offer: Offer, gates: [Gate]) -> Gate {
  claim result == gate_for(offer, gates)

  gates.get(offer.position) else open_gate
}

// What an offer scores on those of a group's parcels that it may have.
inline fn gated_score(cart: Cart, offer: Offer, gate: Gate, goods: Sums, group: Mask) -> Score {
  claim never panics
  claim terminates
  claim if goods.numbers == gate.goods { result == gated_worth(cart, offer, gate, group) }

  own = group & gate.parcels & offer.eligible
  if goods.of_group(own) < gate.minimum { 0 } else { cart.score(offer, own) }
}
