// Finds the best division of the parcels for some slots, by filling in a table for each as
// src/layers.stet does for lines. An offer scores only on the groups that pass its gate, which the
// bound on a cart's lines can't allow for.
import ./choices { Choice, Pick }
import ./delivery { Gate }
import ./offer_set { OfferSet }
import ./offers { Cart, Offer }
import ./submasks { Mask, Score, Sums, Table, all_lines }

// The cart has a line for each parcel, and `gates` has one for each voucher in the wallet.
// tables[i] is the result of the first i slots, so tables[0] is all zeros.
pub type ParcelLayers {
  pub readonly cart: read Cart,
  pub readonly offers: [Offer],
  pub readonly gates: [Gate],
  slots: List<OfferSet>,
  tables: List<Table>,
}

pub fn ParcelLayers.new(cart: Cart, offers: [Offer], gates: [Gate]) -> ParcelLayers {
  ParcelLayers { cart, offers, gates, slots: [], tables: [Table.zeros(cart.line_count)] }
}

// Returns the best choice that has at most one offer from each slot.
pub fn ParcelLayers.best_choice(edit self, slots: [OfferSet]) -> Choice {
  // Every search has a branch for the offers that must be alone, which make one slot or none.
  // Stacking that here would knock down all the tables that the next search could have kept.
  if slots.size <= 1 {
    var scratch = ParcelLayers.new(@cart, @offers, @gates)
    scratch.stack(slots)
    return scratch.read_back()
  }

  @stack(slots)
  @read_back()
}

// Goes from the top table down.
fn ParcelLayers.read_back(self) -> Choice {
  var picks = List<Pick>(), left = all_lines(@cart.line_count)
  score = @tables[@slots.size].get(left)
  for i, slot in reverse @slots {
    if @tables[i].get(left) == @tables[i + 1].get(left) { continue }
    group = @tables[i].best_part(@scores(slot), left)
    if @best_pick(slot, group) is some(pick) { picks.push(pick) }
    left ^= group
  }

  Choice { picks, score }
}

// Keeps the lowest tables, as far as their slots are still wanted, and stacks the other slots on
// those. So the slots that come and go rise to the top, where a change costs the fewest tables.
fn ParcelLayers.stack(edit self, slots: [OfferSet]) {
  kept = @slots.find_where(slot => not has_slot(slots, slot)) else @slots.size
  @slots.truncate(kept)
  @tables.truncate(kept + 1)
  for slot in slots {
    if has_slot(@slots, slot) { continue }
    @tables.push(@tables[@slots.size].combine(@scores(slot)))
    @slots.push(slot)
  }
}

fn has_slot(slots: [OfferSet], slot: OfferSet) -> Bool { slots.any(each => each.is_same_as(slot)) }

// Returns the most that any one of the slot's offers scores on each group.
fn ParcelLayers.scores(self, slot: OfferSet) -> Table {
  var scores = Table.zeros(@cart.line_count)
  for member in slot.iter() {
    offer = @offers[member]
    gate = @gates[offer.position]
    goods = Sums.of(gate.goods)
    scores.raise(group => gated_score(@cart, offer, gate, goods, group))
  }

  scores
}

// The group goes to the first offer in the slot that scores the most on it, if any scores.
fn ParcelLayers.best_pick(self, slot: OfferSet, group: Mask) -> Pick? {
  var best: Pick? = none, highest = 0
  for member in slot.iter() {
    offer = @offers[member]
    gate = @gates[offer.position]
    score = gated_score(@cart, offer, gate, Sums.of(gate.goods), group)
    if score > highest {
      (best, highest) =
        (Pick { offer: member, group: group & gate.parcels & offer.eligible }, score)
    }
  }

  best
}

// What an offer scores on those of a group's parcels that it may have.
inline fn gated_score(cart: Cart, offer: Offer, gate: Gate, goods: Sums, group: Mask) -> Score {
  own = group & gate.parcels & offer.eligible
  if goods.of_group(own) < gate.minimum { 0 } else { cart.score(offer, own) }
}
