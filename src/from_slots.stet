// Finds the best choice that takes at most one offer from each slot, by the bound or by tables.
import ./choices {
  Choice, Pick, are_one_to_a_slot, is_best_for, is_choice, is_from_slots, points, without_a_pick,
}
import ./groups { is_within }
import ./layers { Layers, goods_gain_the_same }
import ./lineup { Lineup }
import ./offer_set { OfferSet, are_apart }
import ./offers { Cart, Offer }
import ./optimum { gain, most, slots_of, total }
import ./packing { Packing, Patience, Verdict }
import ./submasks { Mask, all_lines }
import ./terms { max_lines }
import ./uncapped

part proofs/from_slots

// Returns none unless the best choice beats `to_beat`.
pub fn best_choice(
  cart: Cart,
  offers: [Offer],
  slots: [OfferSet],
  to_beat: Int,
  edit layers: Layers,
) -> Choice? {
  spec gates = (old layers).gates
  proved require layers.are_for(cart, offers, gates), to_beat >= 0
  proved require are_apart(slots), every slot in slots { slot.is_below(offers.size) }
  claim never panics
  claim terminates
  claim layers.are_for(cart, offers, gates)
  claim is_best_for(result, to_beat, cart, offers, gates, slots)

  // The bound can't allow for gates.
  if not layers.gates.is_empty() { return layers.best_in_any_order(slots, to_beat) }

  prove every other: List<Pick> {
    if is_from_slots(other, cart, offers, gates, slots) {
      points(other, cart, offers) <= most(cart, slots_of(offers, slots), cart.all())
    }
  } by {
    slots_bound_their_picks(other, cart, offers, slots, cart.all())
  }

  match pack(cart, offers, slots, to_beat, has_given_up: not layers.is_unused()) {
    :found(best) => Choice { picks: picks_of(best, layers, slots), score: best.score }
    :nothing_better => none
    :gave_up => layers.best_in_order(slots, to_beat)
  }
}

// Up to this many lines, filling in whole tables is quicker than working out a bound.
const short_cart = 6

// Looks for the best division without tables, and gives up where those would be quicker.
fn pack(
  cart: Cart,
  offers: [Offer],
  slots: [OfferSet],
  to_beat: Int,
  has_given_up: Bool,
) -> Verdict {
  spec model = slots_of(offers, slots)
  proved require to_beat >= 0, every slot in slots { slot.is_below(offers.size) }
  claim never panics
  claim terminates
  claim match result {
    :found(best) => best.is_for(cart, model)
      and best.score >= most(cart, model, cart.all())
      and best.score > to_beat
    :nothing_better => most(cart, model, cart.all()) <= to_beat
    :gave_up => true
  }

  if slots.is_empty() { return :nothing_better }
  if slots.size > 1 and cart.line_count <= short_cart { return :gave_up }

  lineup = Lineup.new(offers, slots)
  proof lineup_stands_for_slots(cart, lineup, model)
  if slots.size == 1 {
    everything = all_lines(cart.line_count)
    score = lineup.score(cart, 0, everything)
    proof optimum.one_slot_takes_all(cart, lineup.slots(), everything)
    if score <= to_beat { return :nothing_better }
    best = Packing { score, groups: [lineup.lowest_part(cart, 0, everything)] }
    proof optimum.gain_rises(cart, lineup.slots()[0], best.groups[0], everything)
    proof optimum.total_by_last(cart, lineup.slots(), best.groups)
    prove best.is_for(cart, lineup.slots())
    return :found(best)
  }

  if lineup.fits_a_bound() {
    // The bound nearly always leaves little to try. If not, it gets about as long as a few tables
    // take, and less once it has failed on this cart.
    full_steps = min(offers.size, 16) << cart.line_count
    patience = Patience { steps_left: if has_given_up { full_steps / 8 } else { full_steps } }
    match take uncapped.best_packing(cart, lineup, to_beat, patience) {
      :found(best) => if best.holds_up(cart, lineup) { return :found(best) }
      :nothing_better => return :nothing_better
      :gave_up => {}
    }
  }

  :gave_up
}

// Each group goes to the first offer in its slot that scores the most on it.
fn picks_of(chosen: Packing, layers: Layers, slots: [OfferSet]) -> List<Pick> {
  spec cart = layers.cart
  spec offers = layers.offers
  spec model = slots_of(offers, slots)
  proved require layers.gates.size == 0, chosen.is_for(cart, model), are_apart(slots)
  proved require every slot in slots { slot.is_below(offers.size) }
  claim never panics
  claim terminates
  claim is_choice(result, cart, offers, cart.all()) and points(result, cart, offers) == chosen.score
  claim are_one_to_a_slot(result, slots)

  var picks = List<Pick>()
  picks.reserve(max_lines)
  proof groups.sum_of_none(cart.prices)
  for slot, group in chosen.groups {
    invariant is_choice(picks, cart, offers, cart.all()) and are_one_to_a_slot(picks, slots)
    invariant points(picks, cart, offers) == total(cart, model[..slot], chosen.groups[..slot])
    invariant every pick in picks {
      any done in 0..slot {
        slots[done].holds(pick.offer) and is_within(pick.group, chosen.groups[done])
      }
    }

    proof optimum.total_by_last(cart, model[..slot + 1], chosen.groups[..slot + 1])
    if group == 0 { continue }
    proof goods_gain_the_same(layers, slots[slot], group)
    winner = layers.best_pick(slots[slot], group) else continue
    prove every pick in picks {
      pick.offer != winner.offer and pick.group & winner.group == 0
    }

    picks.push(winner)
  }

  picks
}
