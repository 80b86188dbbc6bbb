// Divides a cart's lines and its parcels together.
//
// The goods and the fees are two carts, which affect each other only through exclusions. So each is
// divided by itself, and if the two choices can be used together, that's the answer. Otherwise the
// pool is split on the clash, as in src/search.stet. A branch keeps its parent's choice for a cart
// as long as it has all of that choice's offers. That's the whole search, though a long one also
// takes the shortcuts in src/shortcuts.stet.
import ./assignment {
  Assignment, Problem, are_owners_of, blame_rivals, is_blamed, is_excluded, owners_of, position_of,
}
import ./choices {
  Choice, Pick, has_no_rivals, is_allowed, is_choice, pass_gates, points, points_are_within_spend,
}
import ./delivery {
  Delivery, Gate, fees_have_the_same_terms, fees_save_the_same, gate_admits_what_qualifies,
  qualifies, rewriting_keeps_hope,
}
import ./delivery_rules { Order }
import ./groups { has_line, is_within }
import ./layers { Layers, stack_bounds_its_picks }
import ./offer_set { OfferSet, is_in_any }
import ./offers { Cart, Offer, appraise, points_per_rupiah }
import ./pairing
import ./reasons { Reason, eligible_spend }
import ./rivals { Rivals, split_is_less_work, work_in }
import ./rules { is_used, own_spend, wastes_none }
import ./search
import ./submasks { LineCount, LineIndex, Mask, Score, all_lines }
import ./teams { branches_before_teams }
import ./terms { Line, Voucher, can_combine, earned, max_lines }

part shortcuts, dilemmas, proofs/both_carts, proofs/both_owners, proofs/both_blame, proofs/dilemmas

// One of the two carts. A pool has the offers of both, and this one's begin at `first`.
type Side {
  cart: read Cart,
  offers: [Offer],
  vouchers: [Voucher],
  gates: [Gate],
  rivals: Rivals,
  first: Size,
  layers: Layers,
}

// A choice for each cart.
data Plan { goods: Choice = Choice {}, fees: Choice = Choice {} }

// A pool that's still to be searched. It can't beat either half of its parent's plan. Unlike a
// search of one cart, this one stacks no slots, and keeps the whole plan so as to reuse a half.
type PlanBranch { pool: OfferSet, plan: Plan }

// What examining a branch shows: that it can't beat the best plan so far, that this plan does and
// is the branch's best, or that it has to be split.
type Finding = nothing_better | best(Plan) | clash(Clash)

// The disputed offer clashes with another of `offers`. The branch can't beat either half of `plan`.
data Clash { plan: Plan, offers: OfferSet, disputed: Size }

pub fn assign(lines: [Line], vouchers: [Voucher], delivery: Delivery) -> Assignment {
  spec order = Order { lines, parcels: delivery.parcels, vouchers }
  require lines.size <= max_lines
  proved require delivery.is_for(order)
  proved require vouchers.size <= terms.max_count, terms.tag_count(lines) <= terms.max_count
  claim never panics
  claim terminates
  claim order.keeps_terms(result.owners, result.parcel_owners)
  claim order.is_best(result.owners, result.parcel_owners)
  claim wastes_none(lines, vouchers, result.owners)
  claim wastes_none(delivery.fees, delivery.rewritten, result.parcel_owners)
  claim result.reasons.size == vouchers.size
  claim every position, reason in result.reasons {
    is_used(result.owners, position)
      or is_used(result.parcel_owners, position)
      or order.is_true_reason(result.owners, result.parcel_owners, position, reason)
  }

  (cart, fee_cart) = (Cart.new(lines), Cart.new(delivery.fees))
  appraisal = appraise(cart, lines, vouchers)
  fee_offers = appraise(fee_cart, delivery.fees, delivery.rewritten).offers
  var goods = Side.for_goods(cart, appraisal.offers, vouchers)
  var fees = Side.for_fees(fee_cart, fee_offers, delivery, appraisal.offers.size)
  offers = appraisal.offers + fee_offers
  rivals = Rivals.new(offers, vouchers)
  spec markets = Markets { goods: goods.market(), fees: fees.market(), rivals }
  spec setting = Setting { order, delivery, markets, offers }
  plan = best_plan(edit goods, edit fees, delivery.contents, offers, rivals)
  owners = owners_of(plan.goods.picks, cart, appraisal.offers)
  parcel_owners = owners_of(plan.fees.picks, fee_cart, fee_offers)
  proof plan_makes_owners(setting, plan, owners, parcel_owners)
  proof best_rank_is_best(setting, owners, parcel_owners, plan.ranking())
  var reasons = List.filled_by(vouchers.size, i => {
    if vouchers[i].is_for_delivery { delivery.reasons[i] } else { appraisal.reasons[i] }
  })

  spec alone = reasons
  prove every position, reason in reasons { order.is_reason_alone(vouchers[position], reason) } by {
    rewriting_keeps_hope(delivery, order, position)
  }

  picks = plan.picks(appraisal.offers.size)
  blame_rivals(edit reasons, picks, offers, rivals)
  prove every position: Size {
    setting.uses(plan, position) == any pick in picks { position_of(pick, offers) == position }
  }

  prove every position, reason in reasons {
    if not is_used(owners, position) and not is_used(parcel_owners, position) {
      order.is_true_reason(owners, parcel_owners, position, reason)
    }
  } by {
    blame_is_true(setting, picks, owners, parcel_owners, alone, reasons, position)
  }

  Assignment { owners, parcel_owners, reasons }
}

inline fn Side.for_goods(cart: Cart, offers: [Offer], vouchers: [Voucher]) -> Side {
  proved require vouchers.size <= terms.max_count,
    every offer in offers { offer.position < vouchers.size }

  layers = Layers.new(cart, offers, gates: [])
  Side { cart, offers, vouchers, gates: [], rivals: Rivals.new(offers, vouchers), first: 0, layers }
}

inline fn Side.for_fees(cart: Cart, offers: [Offer], delivery: Delivery, first: Size) -> Side {
  proved require delivery.rewritten.size <= terms.max_count
  proved require every offer in offers { offer.position < delivery.rewritten.size }

  Side {
    cart,
    offers,
    vouchers: delivery.rewritten,
    gates: delivery.gates,
    rivals: Rivals.new(offers, delivery.rewritten),
    first,
    layers: Layers.new(cart, offers, delivery.gates),
  }
}

// `contents` has each parcel's lines, and `offers` and `rivals` are those of both sides.
fn best_plan(
  edit goods: Side,
  edit fees: Side,
  contents: [Mask],
  offers: [Offer],
  rivals: Rivals,
) -> Plan {
  spec markets = Markets { goods: (old goods).market(), fees: (old fees).market(), rivals }
  proved require are_ready(goods, fees, rivals), markets.are_of(offers), contents.size <= max_lines
  claim never panics
  claim terminates
  claim markets.allow(result)
  claim every other: Plan {
    if markets.allow(other) { other.ranking() <= result.ranking() }
  }

  everything = OfferSet.below(offers.size)
  root = PlanBranch { pool: everything, plan: plan_apart(edit goods, edit fees, everything) }
  var best = Plan {}, branches: List<PlanBranch> = [root]
  var shortcuts = Shortcuts.new(offers, fees.cart.line_count)
  loop {
    decreases (shortcuts.restarts_left(), work_of(branches, offers.size))
    invariant markets.match_sides(goods, fees) and shortcuts.are_for(markets, offers)
    invariant markets.allow(best) and every each in branches { markets.can_search(each) }
    invariant every other: Plan {
      if markets.allow(other) and other.ranking() > best.ranking() {
        is_ahead(other, markets.fees.first, branches)
      }
    }

    branch = branches.pop() else break
    to_beat = best.rank()
    prove every other: Plan {
      if markets.allow(other) and other.ranking() > to_beat {
        is_ahead(other, markets.fees.first, branches)
          or other.is_under(branch.plan, markets.fees.first, branch.pool)
      }
    }

    if branch.plan.rank() <= to_beat { continue }
    if shortcuts.begin_forecasts_if_due(goods, fees, contents, rivals) {
      // It starts again, since one forecast may settle all the branches that are waiting.
      branches = [root]
      continue
    }

    finding = shortcuts.examine(edit goods, edit fees, rivals, branch, to_beat)
    shortcuts.count_branch()
    match take finding {
      :nothing_better => {}
      :best(plan) => best = plan
      :clash(clash) => {
        (without_opponents, with_opponents) = rivals.split(branch.pool, clash.disputed)
        proof split_keeps_every_plan(markets, branch.pool, without_opponents, with_opponents)
        proof split_is_less_work(branch.pool, without_opponents, with_opponents, offers.size)
        branches.push(PlanBranch { pool: with_opponents, plan: clash.plan })
        branches.push(PlanBranch { pool: without_opponents, plan: clash.plan })
      }
    }
  }

  best
}

// Divides each cart again if it has lost an offer, and sees whether the two choices clash.
fn examine_plainly(
  edit goods: Side,
  edit fees: Side,
  rivals: Rivals,
  branch: PlanBranch,
  to_beat: Int,
) -> Finding {
  spec markets = markets_of(old goods, old fees, rivals)
  proved require are_ready(goods, fees, rivals), markets.can_search(branch), 0 <= to_beat <= 1 << 56
  claim never panics
  claim terminates
  claim markets.match_sides(goods, fees)
  claim markets.bear_out(result, branch, to_beat)

  pool = branch.pool
  parent = branch.plan
  for_goods = goods.best_after(parent.goods, pool, to_beat - rank_of(parent.fees.score))
  fees_to_beat = to_beat - rank_of(for_goods.score)
  prove markets.are_limited_by(Plan { ..parent, goods: for_goods }, to_beat, parent, pool)
  if rank_of(parent.fees.score) <= fees_to_beat { return :nothing_better }

  plan = Plan { goods: for_goods, fees: fees.best_after(parent.fees, pool, fees_to_beat) }

  // Any plan in the branch that beats the best so far does no better than this one in either cart.
  prove markets.are_limited_by(plan, to_beat, parent, pool)
  if plan.rank() <= to_beat { return :nothing_better }

  offers = OfferSet.of(plan.picks(fees.first).map(pick => pick.offer))
  prove every n: Size { offers.holds(n) == plan.has(fees.first, n) }
  disputed = rivals.find_disputed(offers) else return :best(plan)
  :clash(Clash { plan, offers, disputed })
}

// Divides each cart by itself.
inline fn plan_apart(edit goods: Side, edit fees: Side, pool: OfferSet) -> Plan {
  proved require goods.is_ready(), fees.is_ready()

  Plan { goods: goods.best_choice(pool, 0), fees: fees.best_choice(pool, 0) }
}

// Keeps the choice that was best in a larger pool, if this one has all of its offers. Otherwise it
// looks for the best that ranks above `to_beat`.
fn Side.best_after(edit self, earlier: Choice, pool: OfferSet, to_beat: Int) -> Choice {
  spec market = (old self).market()
  proved require @is_ready(), market.allows(earlier), to_beat <= 1 << 56
  claim never panics
  claim terminates
  claim @is_ready() and identical(@market(), market)
  claim market.allows(result) and is_in_pool(result, market.first, pool)
  claim every other: Choice {
    is_contender = other.score <= earlier.score and ranking(other.score) > to_beat
    if market.allows(other) and is_in_pool(other, market.first, pool) and is_contender {
      other.score <= result.score
    }
  }

  if earlier.picks.all(pick => pool.has(@first + pick.offer)) { return earlier }
  @best_choice(pool, top_score_within(to_beat))
}

fn Side.best_choice(edit self, pool: OfferSet, to_beat: Int) -> Choice {
  spec market = (old self).market()
  proved require @is_ready(), to_beat >= 0
  claim never panics
  claim terminates
  claim @is_ready() and identical(@market(), market)
  claim market.allows(result) and is_in_pool(result, market.first, pool)
  claim every other: Choice {
    if market.allows(other) and is_in_pool(other, market.first, pool) {
      other.score <= max(result.score, to_beat)
    }
  }

  own = @own_part(pool)
  best = search.best_choice(@cart, @offers, @vouchers, @rivals, own, to_beat, edit @layers)
  proof points_are_within_spend(best.picks, @cart, @offers, @cart.all())

  best
}

// Returns this side's offers in the pool, as it numbers them.
fn Side.own_part(self, pool: OfferSet) -> OfferSet {
  proved require @is_ready()
  claim never panics
  claim every n: Size {
    result.holds(n) == (n < @offers.size and pool.holds(@first + n))
  }

  var own = OfferSet.new()
  for offer in 0..@offers.size {
    invariant every n: Size { own.holds(n) == (n < offer and pool.holds(@first + n)) }

    if pool.has(@first + offer) { own.add(offer) }
  }

  own
}

// Returns the picks for both carts, with the offers numbered as in a pool.
fn Plan.picks(self, first_fee: Size) -> List<Pick> {
  proved require every pick in @fees.picks { first_fee + pick.offer <= 1 << 56 }
  claim never panics
  claim every n: Size {
    @has(first_fee, n) == any pick in result { pick.offer == n }
  }

  @goods.picks + @fees.picks.map(pick => Pick { ..pick, offer: first_fee + pick.offer })
}

fn Plan.rank(self) -> Int { rank_of(@goods.score) + rank_of(@fees.score) }

// Two carts can use 28 vouchers, whose charges would outweigh a rupiah if their scores were just
// added. A rank has the same charges, and twice the points for a rupiah.
fn rank_of(score: Score) -> Int {
  claim result == ranking(score)

  score + score.round_up(points_per_rupiah)
}

// Returns the highest score whose rank is at most this, or 0 if there's none.
fn top_score_within(rank: Int) -> Int {
  claim result == 0 or (result > 0 and ranking(result) <= rank)

  if rank <= 0 { return 0 }
  saving = rank.ceil_div(2 * points_per_rupiah)
  max(rank - saving * points_per_rupiah, (saving - 1) * points_per_rupiah)
}
