// Why the branches between them have every plan that could be the best.
part of both_carts

// A side, without the tables that change as it's searched.
spec data Market { cart: Cart, offers: List<Offer>, rivals: Rivals, gates: List<Gate>, first: Size }

spec fn Side.market(self) -> Market {
  Market { cart: @cart, offers: @offers, rivals: @rivals, gates: @gates, first: @first }
}

spec fn Side.is_ready(self) -> Bool {
  @rivals.are_of(@offers, @vouchers)
    and @layers.are_for(@cart, @offers, @gates)
    and @first <= 1 << 48
}

spec fn Market.allows(self, choice: Choice) -> Bool {
  opaque

  claim if result {
    0 <= choice.score <= 1 << 52 and every pick in choice.picks { pick.offer < @offers.size }
  }

  is_allowed(choice.picks, @cart, @offers, @rivals)
    and pass_gates(choice.picks, @offers, @gates)
    and choice.score == points(choice.picks, @cart, @offers)
    and 0 <= choice.score <= 1 << 52
}

spec fn is_in_pool(choice: Choice, first: Size, pool: OfferSet) -> Bool {
  every pick in choice.picks {
    first + pick.offer <= 1 << 56 and pool.holds(first + pick.offer)
  }
}

spec fn ranking(score: Int) -> Int { score + (score + 15) / 16 * 16 }

spec fn Plan.ranking(self) -> Int { ranking(@goods.score) + ranking(@fees.score) }

// The plan has this offer, as a pool numbers it.
spec fn Plan.has(self, first_fee: Size, n: Int) -> Bool {
  (any pick in @goods.picks { pick.offer == n })
    or any pick in @fees.picks { first_fee + pick.offer == n }
}

spec data Markets { goods: Market, fees: Market, rivals: Rivals }

spec fn markets_of(goods: Side, fees: Side, rivals: Rivals) -> Markets {
  Markets { goods: goods.market(), fees: fees.market(), rivals }
}

spec fn are_ready(goods: Side, fees: Side, rivals: Rivals) -> Bool {
  goods.is_ready()
    and fees.is_ready()
    and goods.first == 0
    and rivals.count() == fees.first + fees.offers.size
    and every offer in fees.offers { offer.position < fees.gates.size }
}

// Searching the two sides has changed only their tables.
spec fn Markets.match_sides(self, goods: Side, fees: Side) -> Bool {
  goods.is_ready()
    and identical(goods.market(), @goods)
    and fees.is_ready()
    and identical(fees.market(), @fees)
}

spec fn Markets.are_of(self, offers: [Offer]) -> Bool {
  @goods.first == 0
    and @fees.first == @goods.offers.size
    and offers == @goods.offers + @fees.offers
    and offers.size <= 1 << 48
    and @rivals.count() == offers.size
}

spec fn Markets.allow_each(self, plan: Plan) -> Bool {
  @goods.allows(plan.goods) and @fees.allows(plan.fees)
}

// All of the plan's offers can be used at once.
spec fn Markets.allow(self, plan: Plan) -> Bool {
  @allow_each(plan) and every a: Size {
    every b: Size {
      if plan.has(@fees.first, a) and plan.has(@fees.first, b) { not @rivals.has_pair(a, b) }
    }
  }
}

spec fn Plan.is_in(self, first_fee: Size, pool: OfferSet) -> Bool {
  is_in_pool(@goods, 0, pool) and is_in_pool(@fees, first_fee, pool)
}

// The plan is in the pool, and neither half of it beats that half of `limit`.
spec fn Plan.is_under(self, limit: Plan, first_fee: Size, pool: OfferSet) -> Bool {
  @is_in(first_fee, pool) and @goods.score <= limit.goods.score and @fees.score <= limit.fees.score
}

spec fn is_ahead(plan: Plan, first_fee: Size, branches: [PlanBranch]) -> Bool {
  any branch in branches { plan.is_under(branch.plan, first_fee, branch.pool) }
}

// No plan in the pool that ranks above `to_beat` beats either half of `limit`.
spec fn Markets.are_limited_by(
  self,
  limit: Plan,
  to_beat: Int,
  parent: Plan,
  pool: OfferSet,
) -> Bool {
  every other: Plan {
    if @allow(other) and other.ranking() > to_beat and other.is_under(parent, @fees.first, pool) {
      other.is_under(limit, @fees.first, pool)
    }
  }
}

spec fn Markets.can_search(self, branch: PlanBranch) -> Bool {
  @allow_each(branch.plan) and branch.pool.is_below(@rivals.count())
}

// No plan in the branch ranks above this.
spec fn Markets.rank_at_most(self, branch: PlanBranch, rank: Int) -> Bool {
  every other: Plan {
    if @allow(other) and other.is_under(branch.plan, @fees.first, branch.pool) {
      other.ranking() <= rank
    }
  }
}

spec fn Markets.have_clash(self, clash: Clash, branch: PlanBranch, to_beat: Int) -> Bool {
  @allow_each(clash.plan)
    and @are_limited_by(clash.plan, to_beat, branch.plan, branch.pool)
    and @rivals.is_dispute_in(clash.offers, clash.disputed)
    and every n: Size {
      if clash.offers.holds(n) { branch.pool.holds(n) }
    }
}

// The finding is true of the branch.
spec fn Markets.bear_out(self, finding: Finding, branch: PlanBranch, to_beat: Int) -> Bool {
  match finding {
    :nothing_better => @rank_at_most(branch, to_beat)
    :best(plan) =>
      @allow(plan) and plan.ranking() > to_beat and @rank_at_most(branch, plan.ranking())
    :clash(clash) => @have_clash(clash, branch, to_beat)
  }
}

spec fn Shortcuts.are_for(self, markets: Markets, offers: [Offer]) -> Bool {
  @top_ranks.size == offers.size
    and (every n, offer in offers { @top_ranks[n] == ranking(offer.top_score()) })
    and (@dilemmas is not some(known) or known.are_for(markets))
}

spec fn Shortcuts.restarts_left(self) -> Int { Int(@dilemmas is none) }

spec fn work_of(branches: [PlanBranch], count: Int) -> Int {
  claim result >= 0

  branches.sum(branch => work_in(branch.pool, count))
}

proof fn split_keeps_every_plan(markets: Markets, pool: OfferSet, one: OfferSet, other: OfferSet) {
  spec first_fee = markets.fees.first

  require every a: Size {
    every b: Size {
      if pool.holds(a) and not one.holds(a) and pool.holds(b) and not other.holds(b) {
        markets.rivals.has_pair(b, a)
      }
    }
  }

  claim every plan: Plan {
    if markets.allow(plan) and plan.is_in(first_fee, pool) {
      plan.is_in(first_fee, one) or plan.is_in(first_fee, other)
    }
  } by {
    has_only_what_is_in(plan, first_fee, pool)
  }
}

proof fn has_only_what_is_in(plan: Plan, first_fee: Size, pool: OfferSet) {
  require every pick in plan.fees.picks { first_fee + pick.offer <= 1 << 56 }
  claim plan.is_in(first_fee, pool) == every n: Size {
    if plan.has(first_fee, n) { pool.holds(n) }
  }
}

// A choice ranks no higher than its offers would if each had its cart to itself.
proof fn tops_bound_a_choice(
  picks: [Pick],
  cart: Cart,
  offers: [Offer],
  first: Int,
  worths: [Int],
) {
  require every pick in picks { pick.offer < offers.size }
  require first >= 0, first + offers.size <= worths.size
  require every n, offer in offers { worths[first + n] == ranking(offer.top_score()) }
  decreases picks.size
  claim 0 <= points(picks, cart, offers)
  claim ranking(points(picks, cart, offers))
    <= picks.sum(pick => worths.get(first + pick.offer) else 0)

  if picks.size == 0 { return }
  tops_bound_a_choice(picks[..picks.size - 1], cart, offers, first, worths)
}

spec fn team_of(choice: Choice, first: Size) -> [Size] {
  choice.picks.map(pick => if first + pick.offer <= 1 << 56 { first + pick.offer } else { 0 })
}

proof fn plan_is_a_team(
  markets: Markets,
  plan: Plan,
  pool: OfferSet,
  offers: [Offer],
  worths: [Int],
) {
  spec (goods, fees) = (markets.goods, markets.fees)
  spec team = team_of(plan.goods, 0) + team_of(plan.fees, fees.first)

  require markets.are_of(offers), markets.allow(plan), plan.is_in(fees.first, pool)
  require worths.size == offers.size,
    every n, offer in offers { worths[n] == ranking(offer.top_score()) }

  claim teams.is_team(team, markets.rivals) and team.size <= 1 << 48
  claim every n in team { pool.holds(n) }
  claim plan.ranking() <= teams.worth(team, worths)

  pigeonhole_in_range(plan.goods.picks, pick => pick.offer, 0, goods.offers.size)
  pigeonhole_in_range(plan.fees.picks, pick => pick.offer, 0, fees.offers.size)
  prove every n in team { plan.has(fees.first, n) }
  tops_bound_a_choice(plan.goods.picks, goods.cart, goods.offers, 0, worths)
  tops_bound_a_choice(plan.fees.picks, fees.cart, fees.offers, fees.first, worths)
  prove teams.worth(team_of(plan.goods, 0), worths)
    == plan.goods.picks.sum(pick => worths.get(0 + pick.offer) else 0)
  prove teams.worth(team_of(plan.fees, fees.first), worths)
    == plan.fees.picks.sum(pick => worths.get(fees.first + pick.offer) else 0)
}
