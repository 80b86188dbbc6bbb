// Why no plan ranks above a forecast's ceiling.
part of both_carts

spec fn Dilemmas.are_for(self, markets: Markets) -> Bool {
  opaque

  claim if result { @blocked.size == markets.fees.cart.line_count }

  @blocked.size == markets.fees.cart.line_count
    and every k, lines in @blocked { markets.blocks(k, lines, @linked, markets.fees.offers.size) }
}

// Of the first `count` delivery offers, each that's linked and may have the parcel excludes the
// lines.
spec fn Markets.blocks(self, parcel: Int, lines: Mask, linked: OfferSet, count: Int) -> Bool {
  every i, offer in @fees.offers {
    if i < count
        and linked.holds(@fees.first + i)
        and @fees.gates.get(offer.position) is some(gate)
        and has_line(gate.parcels, parcel) {
      @excludes(@fees.first + i, lines, linked, @goods.offers.size)
    }
  }
}

// Of the first `count` offers for goods, the rival clashes with each linked one for any of the
// lines.
spec fn Markets.excludes(self, rival: Int, lines: Mask, linked: OfferSet, count: Int) -> Bool {
  0 <= rival <= 1 << 56 and every n: Size {
    if n < count and linked.holds(n) and @goods.offers.get(n) is some(offer) {
      offer.eligible & lines == 0 or @rivals.has_pair(rival, n)
    }
  }
}

// The lines or parcels that the linked picks have.
spec fn linked_group(picks: [Pick], first: Size, linked: OfferSet) -> Mask {
  opaque

  claim every pick in picks {
    if linked.holds(first + pick.offer) { is_within(pick.group, result) }
  }

  claim every other: Mask {
    result & other == 0
      or any pick in picks { linked.holds(first + pick.offer) and pick.group & other != 0 }
  }

  claim every whole: Mask {
    is_within(result, whole) or any pick in picks { not is_within(pick.group, whole) }
  }

  last = picks.last() else return 0
  earlier = linked_group(picks[..picks.size - 1], first, linked)
  if linked.holds(first + last.offer) { earlier | last.group } else { earlier }
}

proof fn linked_groups_are_separate(dilemmas: Dilemmas, markets: Markets, plan: Plan) {
  spec (linked, goods, fees) = (dilemmas.linked, markets.goods, markets.fees)
  spec lines = linked_group(plan.goods.picks, 0, linked)
  spec parcels = linked_group(plan.fees.picks, fees.first, linked)

  require dilemmas.are_for(markets), markets.allow(plan)
  require every offer in fees.offers { offer.position < fees.gates.size }

  claim pairing.are_separate(lines, parcels, dilemmas.blocked)

  prove every k, blocked in dilemmas.blocked {
    if has_line(parcels, k) { blocked & lines == 0 }
  } by {
    prove parcels & (1 << k) != 0
    prove every pick in plan.fees.picks {
      if linked.holds(fees.first + pick.offer) and pick.group & (1 << k) != 0 {
        lines & blocked == 0
      }
    } by {
      prove has_line(fees.gates[fees.offers[pick.offer].position].parcels, k)
      prove markets.excludes(fees.first + pick.offer, blocked, linked, goods.offers.size)
      prove every other in plan.goods.picks {
        not markets.rivals.has_pair(fees.first + pick.offer, other.offer)
      }

      prove every other in plan.goods.picks {
        if linked.holds(other.offer) { other.group & blocked == 0 }
      } by {
        prove is_choice(plan.goods.picks, goods.cart, goods.offers, goods.cart.all())
      }
    }
  }
}

// The picks can be used together, on just these lines and with just these offers.
spec fn Market.fits(self, picks: [Pick], lines: Mask, own: OfferSet) -> Bool {
  lines <= @cart.all()
    and is_choice(picks, @cart, @offers, lines)
    and has_no_rivals(picks, @rivals)
    and pass_gates(picks, @offers, @gates)
    and every pick in picks { own.holds(pick.offer) }
}

spec fn Market.is_bounded_by(self, layers: Layers, own: OfferSet) -> Bool {
  opaque

  every picks: List<Pick> {
    every lines: Mask {
      if @fits(picks, lines, own) { points(picks, @cart, @offers) <= layers.most(lines) }
    }
  }
}

proof fn stacked_slots_bound_a_market(
  layers: Layers,
  slots: [OfferSet],
  market: Market,
  own: OfferSet,
) {
  require layers.cart == market.cart, layers.offers == market.offers, layers.gates == market.gates
  require layers.has_stacked(slots), every slot in slots { market.rivals.is_slot(slot) }
  require every n: Size { is_in_any(slots, n) == own.holds(n) }
  claim market.is_bounded_by(layers, own)

  prove every picks: List<Pick> {
    every lines: Mask {
      if market.fits(picks, lines, own) {
        points(picks, market.cart, market.offers) <= layers.most(lines)
      }
    }
  } by {
    choices.allowed_picks_are_one_to_a_slot(picks, market.rivals, slots)
    stack_bounds_its_picks(layers, slots, picks, lines)
  }
}

spec fn Halves.most(self, group: Mask) -> Int {
  @linked.most(group) + @free.most(@linked.cart.all() & ~group)
}

spec fn Halves.allow_for(self, score: Int, group: Mask) -> Bool {
  group <= @linked.cart.all() and score <= @most(group)
}

spec fn half_of(picks: [Pick], first: Size, linked: OfferSet, is_linked: Bool) -> [Pick] {
  picks.filter(pick => linked.holds(first + pick.offer) == is_linked)
}

proof fn half_is_a_choice(
  picks: [Pick],
  market: Market,
  linked: OfferSet,
  is_linked: Bool,
  lines: Mask,
) {
  spec (cart, offers, first) = (market.cart, market.offers, market.first)

  require is_choice(picks, cart, offers, cart.all())
  require every pick in picks {
    if linked.holds(first + pick.offer) == is_linked { is_within(pick.group, lines) }
  }

  decreases picks.size

  claim is_choice(half_of(picks, first, linked, is_linked), cart, offers, lines)

  if picks.size > 0 {
    half_is_a_choice(picks[..picks.size - 1], market, linked, is_linked, lines)
  }
}

// The linked picks fit in their group, and the free ones in the rest of the cart.
//
// Keep this apart from `halves_bound_a_choice`. As one lemma, they passed only with a proof saved
// in proofs/found, which a program that imports the package doesn't get. See slow/release.sh.
proof fn halves_fit(picks: [Pick], market: Market, linked: OfferSet) {
  spec (cart, offers, first) = (market.cart, market.offers, market.first)
  spec group = linked_group(picks, first, linked)

  require is_choice(picks, cart, offers, cart.all())

  claim group <= cart.all()
  claim is_choice(half_of(picks, first, linked, true), cart, offers, group)
  claim is_choice(half_of(picks, first, linked, false), cart, offers, cart.all() & ~group)

  prove is_within(group, cart.all())
  prove every pick in picks {
    if not linked.holds(first + pick.offer) { is_within(pick.group, cart.all() & ~group) }
  } by {
    prove group & pick.group == 0
  }

  half_is_a_choice(picks, market, linked, true, group)
  half_is_a_choice(picks, market, linked, false, cart.all() & ~group)
}

proof fn halves_bound_a_choice(
  halves: Halves,
  market: Market,
  choice: Choice,
  linked: OfferSet,
  own_linked: OfferSet,
  own_free: OfferSet,
) {
  spec (picks, cart, offers, first) = (choice.picks, market.cart, market.offers, market.first)
  spec group = linked_group(picks, first, linked)

  require market.allows(choice), halves.linked.cart == cart
  require market.is_bounded_by(halves.linked, own_linked),
    market.is_bounded_by(halves.free, own_free)
  require every pick in picks {
    if linked.holds(first + pick.offer) {
      own_linked.holds(pick.offer)
    } else {
      own_free.holds(pick.offer)
    }
  }

  claim halves.allow_for(choice.score, group)

  (linked_picks, free_picks) =
    (half_of(picks, first, linked, true), half_of(picks, first, linked, false))
  halves_fit(picks, market, linked)
  prove market.fits(linked_picks, group, own_linked)
  prove market.fits(free_picks, cart.all() & ~group, own_free)
  prove choice.score == points(linked_picks, cart, offers) + points(free_picks, cart, offers)
}
