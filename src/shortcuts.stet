// Three shortcuts for a long search of both carts. Each costs more than it saves in a short search,
// so it waits until enough branches have been examined. None changes the saving, but when one
// begins can change which of several equally good plans is found.
part of both_carts

// The branches are numbered from 1, in the order that they're examined.
const first_campaign_split = 16

type Shortcuts {
  branch_number: Int = 1,
  first_forecast: Size,
  // What each offer would rank with its cart to itself.
  top_ranks: List<Int>,
  // This is none until the first forecast is due, and stays so if too few shops have a dilemma.
  dilemmas: Dilemmas? = none,
}

fn Shortcuts.new(offers: [Offer], parcel_count: LineCount) -> Shortcuts {
  Shortcuts {
    first_forecast: branches_per_forecast(parcel_count),
    top_ranks: offers.map(offer => rank_of(offer.top_score())),
  }
}

// Examines a branch as `examine_plainly` does, with whichever shortcuts have begun.
fn Shortcuts.examine(
  self,
  edit goods: Side,
  edit fees: Side,
  rivals: Rivals,
  branch: PlanBranch,
  to_beat: Int,
) -> Finding {
  spec markets = markets_of(old goods, old fees, rivals)
  spec offers = markets.goods.offers + markets.fees.offers
  proved require are_ready(goods, fees, rivals), markets.can_search(branch), 0 <= to_beat <= 1 << 56
  proved require markets.are_of(offers), @are_for(markets, offers)
  claim never panics
  claim terminates
  claim markets.match_sides(goods, fees)
  claim markets.bear_out(result, branch, to_beat)

  // Teams may rule the pool out before either cart is divided.
  if @branch_number > branches_before_teams
      and not teams.might_beat(to_beat, [branch.pool], @top_ranks, rivals) {
    prove every other: Plan {
      if markets.allow(other) and other.is_in(fees.first, branch.pool) {
        other.ranking() <= to_beat
      }
    } by {
      plan_is_a_team(markets, other, branch.pool, offers, @top_ranks)
    }

    return :nothing_better
  }

  var finding = examine_plainly(edit goods, edit fees, rivals, branch, to_beat)

  // A forecast may settle a clash for all the shops at once.
  if @dilemmas is some(shops) and finding is :clash(clash) {
    finding = shops.reconsider(clash, edit goods, edit fees, rivals, branch, to_beat)
  }

  // A clash that's left may be better split on the delivery offer that excludes a whole campaign.
  if @branch_number >= first_campaign_split {
    if edit finding is :clash(clash) {
      clash.disputed = offer_to_split_on(clash.disputed, clash.offers, branch.pool, goods, rivals)
    }
  }

  finding
}

// Returns true if forecasts begin with this branch, which happens at most once in a search.
fn Shortcuts.begin_forecasts_if_due(
  edit self,
  goods: Side,
  fees: Side,
  contents: [Mask],
  rivals: Rivals,
) -> Bool {
  proved require are_ready(goods, fees, rivals), contents.size <= max_lines
  claim never panics
  claim terminates
  claim @top_ranks == old @top_ranks
  claim if result {
    (old @dilemmas) is none
      and @dilemmas is some(found)
      and found.are_for(markets_of(goods, fees, rivals))
  } else {
    identical(@dilemmas, old @dilemmas)
  }

  if @branch_number != @first_forecast or @dilemmas is not none { return false }
  @dilemmas = find_dilemmas(goods, fees, contents, rivals)
  @dilemmas is not none
}

// The count stops once every shortcut has begun, since a search's length has no limit.
fn Shortcuts.count_branch(edit self) {
  last_to_begin = max(@first_forecast, max(first_campaign_split, branches_before_teams + 1))
  if @branch_number <= last_to_begin { @branch_number += 1 }
}

// Returns what a forecast shows of a branch with a clash, or the same clash if it shows nothing.
fn Dilemmas.reconsider(
  self,
  take clash: Clash,
  edit goods: Side,
  edit fees: Side,
  rivals: Rivals,
  branch: PlanBranch,
  to_beat: Int,
) -> Finding {
  spec markets = markets_of(old goods, old fees, rivals)
  proved require are_ready(goods, fees, rivals), markets.can_search(branch), @are_for(markets)
  proved require markets.have_clash(clash, branch, to_beat)
  claim never panics
  claim terminates
  claim markets.match_sides(goods, fees)
  claim markets.bear_out(result, branch, to_beat)

  forecast = @forecast(goods, fees, proof_only(rivals), branch.pool)
  if forecast.ceiling <= to_beat { return :nothing_better }
  if rivals.find_disputed(forecast.offers) is some(disputed) {
    return :clash(Clash { ..clash, offers: forecast.offers, disputed })
  }

  // Those offers are only proposed. If they fell short, the pool would be split as usual.
  found = plan_apart(edit goods, edit fees, forecast.offers)
  if found.rank() >= forecast.ceiling { :best(found) } else { :clash(clash) }
}

// An offer may have this many stand-ins by chance, and is then still the better one to split on.
const few_stand_ins = 1

// Returns an offer in use that clashes with another. That's the strongest for goods, unless it has
// many stand-ins, which are rivals for goods that clash with the same delivery offer as it does. If
// free delivery excludes a whole campaign, one split on it settles that, where a split on one of
// the campaign's offers would only bring on the next.
//
// `strongest` is what `find_disputed` returns. Any other offer with a clash would lead to as good a
// plan, though perhaps slowly, so the proof doesn't ask which it is.
fn offer_to_split_on(
  strongest: Size,
  used: OfferSet,
  pool: OfferSet,
  goods: Side,
  rivals: Rivals,
) -> Size {
  proved require used.is_below(rivals.count()),
    rivals.is_dispute_in(used, strongest),
    goods.is_ready()
  claim never panics
  claim terminates
  claim rivals.is_dispute_in(used, result)

  // One that must be alone clashes with everything, but stands in for nothing.
  var goods_rivals = OfferSet.new()
  for i, offer in goods.offers {
    if not goods.vouchers[offer.position].must_be_alone { goods_rivals.add(i) }
  }

  goods_rivals.retain_all(pool)
  goods_rivals.retain_all(rivals.of_offer(strongest))
  for offer in used.iter() {
    decreases _rest.to_go()
    invariant every n: Size {
      if _rest.holds(n) { used.holds(n) }
    }

    if offer < goods.offers.size or not rivals.of_offer(offer).has(strongest) { continue }
    var stand_ins = copy goods_rivals
    stand_ins.retain_all(rivals.of_offer(offer))
    if stand_ins.count() > few_stand_ins { return offer }
  }

  strongest
}
