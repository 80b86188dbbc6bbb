// A choice of offers, each with a group of lines, and what the claims say about one.
import ./delivery { Gate }
import ./groups { is_within }
import ./offer_set { OfferSet, is_in_any }
import ./offers { Cart, Offer, points_per_rupiah }
import ./rivals { Rivals }
import ./submasks { Mask }

// An offer, by its index, and the lines that it gets.
pub data Pick { offer: Size, group: Mask }

pub data Choice { picks: List<Pick> = [], score: Int = 0 }

// Each pick has an offer and some of these lines to itself, all eligible, and scores on them.
pub spec fn is_choice(picks: [Pick], cart: Cart, offers: [Offer], lines: Mask) -> Bool {
  every j, pick in picks {
    pick.offer < offers.size
      and is_within(pick.group, lines)
      and is_within(pick.group, offers[pick.offer].eligible)
      and cart.worth(offers[pick.offer], pick.group) > 0
      and every i in 0..j {
        picks[i].offer != pick.offer and picks[i].group & pick.group == 0
      }
  }
}

pub spec fn has_no_rivals(picks: [Pick], rivals: Rivals) -> Bool {
  every a in picks {
    every b in picks { not rivals.has_pair(a.offer, b.offer) }
  }
}

pub spec fn is_allowed(picks: [Pick], cart: Cart, offers: [Offer], rivals: Rivals) -> Bool {
  is_choice(picks, cart, offers, cart.all()) and has_no_rivals(picks, rivals)
}

pub spec fn pass_gates(picks: [Pick], offers: [Offer], gates: [Gate]) -> Bool {
  every pick in picks {
    if offers.get(pick.offer) is some(offer) and gates.get(offer.position) is some(gate) {
      gate.admits(pick.group)
    }
  }
}

pub spec fn points(picks: [Pick], cart: Cart, offers: [Offer]) -> Int {
  picks.sum(pick => if offers.get(pick.offer) is some(offer) {
    cart.worth(offer, pick.group)
  } else {
    0
  })
}

pub spec fn are_one_to_a_slot(picks: [Pick], slots: [OfferSet]) -> Bool {
  every a in picks {
    is_in_any(slots, a.offer) and every b in picks {
      every slot in slots {
        if slot.holds(a.offer) and slot.holds(b.offer) { a.offer == b.offer }
      }
    }
  }
}

// Offers that can be used together are all in different slots.
pub proof fn allowed_picks_are_one_to_a_slot(picks: [Pick], rivals: Rivals, slots: [OfferSet]) {
  require has_no_rivals(picks, rivals), every slot in slots { rivals.is_slot(slot) }
  require every pick in picks { is_in_any(slots, pick.offer) }
  claim are_one_to_a_slot(picks, slots)
}

pub proof fn without_a_pick(picks: [Pick], cart: Cart, offers: [Offer], lines: Mask, at: Int) {
  require is_choice(picks, cart, offers, lines), 0 <= at < picks.size

  spec (gone, rest) = (picks[at], picks.without(at))
  claim is_choice(rest, cart, offers, lines ^ gone.group)
  claim every pick in rest { picks.has(pick) and pick.offer != gone.offer }
  claim points(picks, cart, offers)
    == points(rest, cart, offers) + cart.worth(offers[gone.offer], gone.group)

  prove every i, pick in picks {
    if i != at { is_within(pick.group, lines ^ gone.group) }
  }
}

pub proof fn points_are_within_spend(picks: [Pick], cart: Cart, offers: [Offer], lines: Mask) {
  require is_choice(picks, cart, offers, lines)
  decreases picks.size
  claim points(picks, cart, offers) <= points_per_rupiah * cart.spend(lines)

  if picks.size == 0 { return }
  points_are_within_spend(picks.without(0), cart, offers, lines ^ picks[0].group)
  groups.sum_of_part(cart.prices, picks[0].group, lines)
}

// The picks pass their gates, and have at most one offer from each slot.
pub spec fn is_from_slots(
  picks: [Pick],
  cart: Cart,
  offers: [Offer],
  gates: [Gate],
  slots: [OfferSet],
) -> Bool {
  is_choice(picks, cart, offers, cart.all())
    and pass_gates(picks, offers, gates)
    and are_one_to_a_slot(picks, slots)
}

// It's a choice from the slots that beats `to_beat`, and no other scores more. Or else it's none,
// and no choice from them beats `to_beat`.
pub spec fn is_best_for(
  found: Choice?,
  to_beat: Int,
  cart: Cart,
  offers: [Offer],
  gates: [Gate],
  slots: [OfferSet],
) -> Bool {
  (found is not some(best)
      or (is_from_slots(best.picks, cart, offers, gates, slots)
        and best.score == points(best.picks, cart, offers)
        and best.score > to_beat))
    and every other: List<Pick> {
      if is_from_slots(other, cart, offers, gates, slots) {
        points(other, cart, offers) <= (found?.score else to_beat)
      }
    }
}
