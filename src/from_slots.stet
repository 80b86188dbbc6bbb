// Finds the best choice that takes at most one offer from each slot, by the bound or by tables.
import ./choices {
  Choice, Pick, are_one_to_a_slot, is_choice, is_from_slots, points, without_a_pick,
}
import ./delivery { Gate }
import ./groups { is_within }
import ./layers { Layers }
import ./lineup { Lineup }
import ./offer_set { OfferSet, are_apart }
import ./offers { Cart, Offer, only_eligible_lines_score }
import ./optimum { gain, most, slots_of, total }
import ./packing { Packing, Patience }
import ./parcel_layers { ParcelLayers }
import ./submasks { Mask, all_lines }
import ./terms { max_lines }
import ./uncapped

part proofs/from_slots

// Which cart is being divided, the goods or the fees, with the tables that are kept for it.
pub type Tables = for_lines(Layers) | for_parcels(ParcelLayers)

// Returns the best choice that takes at most one offer from each slot, if that beats `to_beat`.
pub fn Tables.best_choice(
  edit self,
  cart: Cart,
  offers: [Offer],
  slots: [OfferSet],
  to_beat: Int,
) -> Choice? {
  spec gates = (old self).gates()
  proved require @are_for(cart, offers), to_beat >= 0
  proved require are_apart(slots), every slot in slots { slot.is_below(offers.size) }
  claim never panics
  claim terminates
  claim @are_for(cart, offers) and @gates() == gates
  claim if result is some(best) {
    is_from_slots(best.picks, cart, offers, gates, slots)
      and best.score == points(best.picks, cart, offers)
      and best.score > to_beat
  }

  claim every other: List<Pick> {
    if is_from_slots(other, cart, offers, gates, slots) {
      points(other, cart, offers) <= (result?.score else to_beat)
    }
  }

  match edit self {
    :for_lines(layers) => {
      prove every other: List<Pick> {
        if is_from_slots(other, cart, offers, gates, slots) {
          points(other, cart, offers) <= most(cart, slots_of(offers, slots), cart.all())
        }
      } by {
        slots_bound_their_picks(other, cart, offers, slots, cart.all())
      }

      best = try pack(cart, offers, slots, to_beat, edit layers)
      Choice { picks: picks_of(best, cart, offers, slots), score: best.score }
    }
    :for_parcels(layers) => {
      best = layers.best_choice(slots)
      if best.score > to_beat { best } else { none }
    }
  }
}

// Up to this many lines, filling in whole tables is quicker than working out a bound.
const short_cart = 6

// Returns the best division that takes at most one offer from each slot, if that beats `to_beat`.
fn pack(
  cart: Cart,
  offers: [Offer],
  slots: [OfferSet],
  to_beat: Int,
  edit layers: Layers,
) -> Packing? {
  proved require layers.cart == cart, layers.offers == offers, to_beat >= 0
  spec model = slots_of(offers, slots)
  proved require every slot in slots { slot.is_below(offers.size) }
  claim never panics
  claim terminates
  claim layers.cart == cart and layers.offers == offers
  claim match result {
    some(best) => best.is_for(cart, model)
      and best.score >= most(cart, model, cart.all())
      and best.score > to_beat
    none => most(cart, model, cart.all()) <= to_beat
  }

  if slots.is_empty() { return none }
  if slots.size > 1 and cart.line_count <= short_cart {
    return by_tables(slots, to_beat, edit layers)
  }

  lineup = Lineup.new(offers, slots)
  proof lineup_stands_for_slots(cart, lineup, model)
  if slots.size == 1 {
    everything = all_lines(cart.line_count)
    score = lineup.score(cart, 0, everything)
    proof optimum.one_slot_takes_all(cart, lineup.slots(), everything)
    if score <= to_beat { return none }
    best = Packing { score, groups: [lineup.lowest_part(cart, 0, everything)] }
    proof optimum.gain_rises(cart, lineup.slots()[0], best.groups[0], everything)
    proof optimum.total_by_last(cart, lineup.slots(), best.groups)
    prove best.is_for(cart, lineup.slots())
    return best
  }

  if lineup.fits_a_bound() {
    // The bound nearly always leaves little to try. If not, it gets about as long as a few tables
    // take, and less once it has failed on this cart.
    full_steps = min(offers.size, 16) << cart.line_count
    patience = Patience { steps_left: if layers.is_unused() { full_steps } else { full_steps / 8 } }
    match take uncapped.best_packing(cart, lineup, to_beat, patience) {
      :found(best) => if best.holds_up(cart, lineup) { return best }
      :nothing_better => return none
      :gave_up => {}
    }
  }

  by_tables(slots, to_beat, edit layers)
}

inline fn by_tables(slots: [OfferSet], to_beat: Int, edit layers: Layers) -> Packing? {
  proved require every slot in slots { slot.is_below(layers.offers.size) }

  best = layers.best_packing(slots)
  if best.score > to_beat { best } else { none }
}

// Each group goes to the first offer in its slot that scores the most on it.
fn picks_of(chosen: Packing, cart: Cart, offers: [Offer], slots: [OfferSet]) -> List<Pick> {
  spec model = slots_of(offers, slots)
  proved require chosen.is_for(cart, model), are_apart(slots)
  proved require every slot in slots { slot.is_below(offers.size) }
  claim never panics
  claim terminates
  claim is_choice(result, cart, offers, cart.all()) and points(result, cart, offers) == chosen.score
  claim are_one_to_a_slot(result, slots)

  var picks = List<Pick>()
  picks.reserve(max_lines)
  proof groups.sum_of_none(cart.prices)
  for slot, group in chosen.groups {
    invariant is_choice(picks, cart, offers, cart.all()) and are_one_to_a_slot(picks, slots)
    invariant points(picks, cart, offers) == total(cart, model[..slot], chosen.groups[..slot])
    invariant every pick in picks {
      any done in 0..slot {
        slots[done].holds(pick.offer) and is_within(pick.group, chosen.groups[done])
      }
    }

    proof optimum.total_by_last(cart, model[..slot + 1], chosen.groups[..slot + 1])
    if group == 0 { continue }
    winner = winner_of(slots[slot], cart, offers, group) else continue
    own = group & offers[winner].eligible
    proof only_eligible_lines_score(cart, offers[winner], group)
    prove every pick in picks { pick.offer != winner and pick.group & own == 0 }
    picks.push(Pick { offer: winner, group: own })
  }

  picks
}

// Returns none if none of the slot's offers scores on the group.
inline fn winner_of(slot: OfferSet, cart: Cart, offers: [Offer], group: Mask) -> Size? {
  spec best = gain(cart, optimum.members(offers, slot), group)
  proved require slot.is_below(offers.size)
  claim never panics
  claim if result is some(winner) {
    slot.holds(winner)
      and winner < offers.size
      and cart.worth(offers[winner], group) == best
      and best > 0
  } else {
    best == 0
  }

  var winner: Size? = none, highest = 0
  for member in slot.iter() {
    decreases _rest.to_go()
    invariant every n: Size {
      if _rest.holds(n) { slot.holds(n) }
    }

    invariant if winner is some(n) {
      slot.holds(n) and n < offers.size and cart.worth(offers[n], group) == highest and highest > 0
    } else {
      highest == 0
    }

    invariant every n, offer in offers {
      if slot.holds(n) and not _rest.holds(n) { cart.worth(offer, group) <= highest }
    }

    score = cart.score(offers[member], group)
    if score > highest { (winner, highest) = (member, score) }
  }

  winner
}
