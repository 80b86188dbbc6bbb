// Why the best plan makes the best division, as src/delivery_rules.stet defines that. Each cart is
// a problem of the kind in proofs/owners.stet, so this adds only the gates and the clashes between
// the two.
part of both_carts

spec data Setting { order: Order, delivery: Delivery, markets: Markets, offers: List<Offer> }

spec fn Setting.goods(self) -> Problem {
  market = @markets.goods
  Problem {
    lines: @order.lines,
    vouchers: @order.vouchers,
    cart: market.cart,
    offers: market.offers,
  }
}

spec fn Setting.fees(self) -> Problem {
  market = @markets.fees
  Problem {
    lines: @delivery.fees,
    vouchers: @delivery.rewritten,
    cart: market.cart,
    offers: market.offers,
  }
}

spec fn Setting.is_appraised(self) -> Bool {
  (goods, fees) = (@markets.goods, @markets.fees)
  @delivery.is_for(@order)
    and @order.vouchers.size <= 1 << 48
    and @markets.are_of(@offers)
    and @markets.rivals.are_of(@offers, @order.vouchers)
    and @goods().is_appraised()
    and goods.rivals.are_of(goods.offers, @order.vouchers)
    and goods.gates.size == 0
    and @fees().is_appraised()
    and fees.rivals.are_of(fees.offers, @delivery.rewritten)
    and fees.gates == @delivery.gates
}

// The rank of a division, by what the caller sees of it.
spec fn rank_by_rules(order: Order, owners: [Size?], parcel_owners: [Size?]) -> Int {
  order.saving(owners, parcel_owners) * 2 * points_per_rupiah
    - order.used_count(owners, parcel_owners)
}

// The voucher at this position has one of the plan's offers.
spec fn Setting.uses(self, plan: Plan, position: Int) -> Bool {
  any n: Size {
    plan.has(@markets.fees.first, n) and @offers.get(n)?.position == position
  }
}

spec fn Setting.are_owners_of(self, plan: Plan, owners: [Size?], parcel_owners: [Size?]) -> Bool {
  owners.size == @order.lines.size
    and parcel_owners.size == @order.parcels.size
    and are_owners_of(owners, plan.goods.picks, @markets.goods.offers)
    and are_owners_of(parcel_owners, plan.fees.picks, @markets.fees.offers)
}

// A voucher has an offer only in the cart of its own kind, and only if it would save something.
proof fn offer_is_of_its_kind(setting: Setting, position: Int) {
  spec (order, voucher) = (setting.order, setting.order.vouchers[position])

  require setting.is_appraised(), 0 <= position < order.vouchers.size

  spec would_save = order.is_reason_alone(voucher, :outbid)
  claim (any offer in setting.markets.goods.offers { offer.position == position })
    == (would_save and not voucher.is_for_delivery)
  claim (any offer in setting.markets.fees.offers { offer.position == position })
    == (would_save and voucher.is_for_delivery)

  rewriting_keeps_hope(setting.delivery, order, position)
  prove not voucher.is_for_delivery or eligible_spend(order.lines, voucher) == 0
}

proof fn offers_are_of_their_kinds(setting: Setting) {
  spec vouchers = setting.order.vouchers

  require setting.is_appraised()

  claim every offer in setting.markets.goods.offers {
    not vouchers[offer.position].is_for_delivery
  } by {
    offer_is_of_its_kind(setting, offer.position)
  }

  claim every offer in setting.markets.fees.offers { vouchers[offer.position].is_for_delivery } by {
    offer_is_of_its_kind(setting, offer.position)
  }
}

proof fn picks_keep_delivery_terms(setting: Setting, choice: Choice, parcel_owners: [Size?]) {
  spec (order, market) = (setting.order, setting.markets.fees)

  require setting.is_appraised(), market.allows(choice), parcel_owners.size == order.parcels.size
  require are_owners_of(parcel_owners, choice.picks, market.offers)

  claim order.keeps_delivery_terms(parcel_owners)

  prove pass_gates(choice.picks, market.offers, market.gates)
  assignment.picks_make_owners(setting.fees(), market.rivals, choice.picks, parcel_owners)
  prove every at, pick in choice.picks {
    qualifies(order, parcel_owners, position_of(pick, market.offers))
  } by {
    position = position_of(pick, market.offers)
    assignment.pick_has_its_owners(setting.fees(), choice.picks, parcel_owners, at)
    gate_admits_what_qualifies(setting.delivery, order, parcel_owners, position, pick.group)
  }

  fees_have_the_same_terms(setting.delivery, order, parcel_owners)
}

// With up to fourteen vouchers, a score's rank is its saving in double points, less their number.
proof fn merits_rank_by_saving(problem: Problem, owners: [Size?]) {
  spec (lines, vouchers) = (problem.lines, problem.vouchers)
  spec rank = rules.saving_of(lines, vouchers, owners) * 2 * points_per_rupiah
    - rules.used_count(vouchers.size, owners)

  require owners.size <= max_lines

  claim ranking(problem.merits(owners, vouchers.size)) >= rank
  claim if wastes_none(lines, vouchers, owners) {
    ranking(problem.merits(owners, vouchers.size)) <= rank
  }

  assignment.merits_are_saving_less_count(problem, owners)
  assignment.one_voucher_to_a_line(vouchers.size, owners)
}

proof fn plan_makes_owners(setting: Setting, plan: Plan, owners: [Size?], parcel_owners: [Size?]) {
  spec (order, delivery) = (setting.order, setting.delivery)
  spec (goods, fees) = (setting.markets.goods, setting.markets.fees)

  require setting.is_appraised(), setting.markets.allow(plan)
  require setting.are_owners_of(plan, owners, parcel_owners)

  claim order.keeps_terms(owners, parcel_owners)
  claim wastes_none(order.lines, order.vouchers, owners)
  claim wastes_none(delivery.fees, delivery.rewritten, parcel_owners)
  claim plan.ranking() <= rank_by_rules(order, owners, parcel_owners)
  claim every position: Size {
    (is_used(owners, position) or is_used(parcel_owners, position)) == setting.uses(plan, position)
  }

  prove is_allowed(plan.goods.picks, goods.cart, goods.offers, goods.rivals)
  prove is_allowed(plan.fees.picks, fees.cart, fees.offers, fees.rivals)
  assignment.picks_make_owners(setting.goods(), goods.rivals, plan.goods.picks, owners)
  assignment.picks_make_owners(setting.fees(), fees.rivals, plan.fees.picks, parcel_owners)
  picks_keep_delivery_terms(setting, plan.fees, parcel_owners)
  picks_keep_their_positions(setting, plan)
  prove every a in plan.goods.picks {
    every b in plan.fees.picks {
      can_combine(
        order.vouchers[position_of(a, goods.offers)],
        order.vouchers[position_of(b, fees.offers)],
      )
    }
  } by {
    prove not setting.markets.rivals.has_pair(a.offer, fees.first + b.offer)
  }

  fees_save_the_same(delivery, order, parcel_owners)
  merits_rank_by_saving(setting.goods(), owners)
  merits_rank_by_saving(setting.fees(), parcel_owners)
  prove plan.goods.score <= setting.goods().merits(owners, order.vouchers.size)
  prove plan.fees.score <= setting.fees().merits(parcel_owners, order.vouchers.size)
}

proof fn picks_keep_their_positions(setting: Setting, plan: Plan) {
  spec (goods, fees) = (setting.markets.goods, setting.markets.fees)

  require setting.markets.are_of(setting.offers), setting.markets.allow_each(plan)

  claim every pick in plan.goods.picks {
    plan.has(fees.first, pick.offer) and setting.offers[pick.offer] == goods.offers[pick.offer]
  }

  claim every pick in plan.fees.picks {
    plan.has(fees.first, fees.first + pick.offer)
      and setting.offers[fees.first + pick.offer] == fees.offers[pick.offer]
  }

  claim every position: Size {
    setting.uses(plan, position)
      == ((any pick in plan.goods.picks { position_of(pick, goods.offers) == position })
        or any pick in plan.fees.picks { position_of(pick, fees.offers) == position })
  }
}

// The picks that some owners make are allowed, apart from any gates.
proof fn owners_make_a_choice(problem: Problem, rivals: Rivals, owners: [Size?]) {
  spec (cart, offers) = (problem.cart, problem.offers)
  spec picks = problem.picks_for(owners, problem.vouchers.size)

  require problem.is_appraised(), rivals.are_of(offers, problem.vouchers), offers.size <= 1 << 48
  require rules.keeps_terms(problem.lines, problem.vouchers, owners)

  claim is_allowed(picks, cart, offers, rivals) and picks.size <= 1 << 48
  claim points(picks, cart, offers) == problem.merits(owners, problem.vouchers.size)
  claim 0 <= points(picks, cart, offers) <= 1 << 52
  claim every pick in picks {
    is_used(owners, position_of(pick, offers))
      and assignment.is_group_of(pick.group, owners, position_of(pick, offers))
  }

  assignment.owners_make_picks(problem, owners, problem.vouchers.size)
  pigeonhole_in_range(picks, pick => pick.offer, 0, offers.size)
  assignment.keeping_terms_leaves_no_rivals(problem, rivals, picks, owners)
  points_are_within_spend(picks, cart, offers, cart.all())
}

proof fn plan_of_owners_has_no_rivals(
  setting: Setting,
  plan: Plan,
  owners: [Size?],
  parcel_owners: [Size?],
) {
  spec (order, markets) = (setting.order, setting.markets)

  require markets.are_of(setting.offers), markets.rivals.are_of(setting.offers, order.vouchers)
  require markets.allow_each(plan), order.keeps_terms(owners, parcel_owners)
  require setting.offers.all_distinct(offer => offer.position)
  require every pick in plan.goods.picks {
    is_used(owners, position_of(pick, markets.goods.offers))
  }

  require every pick in plan.fees.picks {
    is_used(parcel_owners, position_of(pick, markets.fees.offers))
  }

  claim markets.allow(plan)

  prove every n: Size {
    if plan.has(markets.fees.first, n) {
      n < setting.offers.size
        and (is_used(owners, setting.offers[n].position)
          or is_used(parcel_owners, setting.offers[n].position))
    }
  }

  prove every a: Size {
    every b: Size {
      if plan.has(markets.fees.first, a) and plan.has(markets.fees.first, b) {
        not markets.rivals.has_pair(a, b)
      }
    }
  }
}

proof fn each_voucher_has_one_offer(setting: Setting) {
  require setting.is_appraised()
  claim setting.offers.all_distinct(offer => offer.position)

  offers_are_of_their_kinds(setting)
}

proof fn owners_make_a_plan(setting: Setting, owners: [Size?], parcel_owners: [Size?], limit: Int) {
  spec (order, delivery, markets) = (setting.order, setting.delivery, setting.markets)

  require setting.is_appraised(), order.keeps_terms(owners, parcel_owners)
  require every plan: Plan {
    if markets.allow(plan) { plan.ranking() <= limit }
  }

  claim rank_by_rules(order, owners, parcel_owners) <= limit

  (goods, fees, count) = (setting.goods(), setting.fees(), order.vouchers.size)
  fees_have_the_same_terms(delivery, order, parcel_owners)
  owners_make_a_choice(goods, markets.goods.rivals, owners)
  owners_make_a_choice(fees, markets.fees.rivals, parcel_owners)
  plan = Plan {
    goods: Choice { picks: goods.picks_for(owners, count), score: goods.merits(owners, count) },
    fees: Choice {
      picks: fees.picks_for(parcel_owners, count),
      score: fees.merits(parcel_owners, count),
    },
  }

  prove every pick in plan.fees.picks {
    delivery.gates[position_of(pick, fees.offers)].admits(pick.group)
  } by {
    gate_admits_what_qualifies(
      delivery,
      order,
      parcel_owners,
      position_of(pick, fees.offers),
      pick.group,
    )
  }

  prove markets.fees.allows(plan.fees)
  each_voucher_has_one_offer(setting)
  plan_of_owners_has_no_rivals(setting, plan, owners, parcel_owners)
  fees_save_the_same(delivery, order, parcel_owners)
  merits_rank_by_saving(goods, owners)
  merits_rank_by_saving(fees, parcel_owners)
}

proof fn best_rank_is_best(setting: Setting, owners: [Size?], parcel_owners: [Size?], limit: Int) {
  spec order = setting.order

  require setting.is_appraised(), order.keeps_terms(owners, parcel_owners)
  require limit <= rank_by_rules(order, owners, parcel_owners)
  require every plan: Plan {
    if setting.markets.allow(plan) { plan.ranking() <= limit }
  }

  claim order.is_best(owners, parcel_owners)

  prove every others: List<Size?> {
    every parcel_others: List<Size?> {
      if order.keeps_terms(others, parcel_others) {
        order.is_as_good(owners, parcel_owners, others, parcel_others)
      }
    }
  } by {
    owners_make_a_plan(setting, others, parcel_others, limit)
    assignment.one_voucher_to_a_line(order.vouchers.size, others)
  }
}
