// Decides for all the shops at once, where each allows a voucher for goods or one for delivery.
//
// Each cart by itself takes the best of every shop, so a search that splits on one shop at a time
// tries most of the 16,384 ways for fourteen to choose. Here such offers are called linked: if one
// for delivery has a parcel, none for goods has a line in it. So each cart is shared between its
// linked offers and its free ones, and src/pairing.stet finds the best groups for the linked ones.
part of both_carts

// With fewer shops than this, it's quicker to split on each.
const min_dilemmas = 7

// Up to this many parcels are taken to be one shop's. Few shops with more would fit in a cart.
const parcels_per_shop = 3

// If a linked offer has parcel k, no linked offer has any of the lines in blocked[k].
data Dilemmas { linked: OfferSet, blocked: List<Mask> }

// No plan from the pool ranks above `ceiling`. These offers reach it, but may have other clashes.
data Forecast { ceiling: Int, offers: OfferSet }

// A forecast takes about as long as this many branches, which are quicker with fewer parcels.
fn branches_per_forecast(parcel_count: LineCount) -> Int { 16 << ((max_lines - parcel_count) / 2) }

// Returns none if too few shops have to choose between the two kinds.
fn find_dilemmas(goods: Side, fees: Side, contents: [Mask], rivals: Rivals) -> Dilemmas? {
  spec markets = markets_of(goods, fees, rivals)
  proved require are_ready(goods, fees, rivals), contents.size <= max_lines
  claim never panics
  claim terminates
  claim if result is some(found) { found.are_for(markets) }

  linked = try linked_offers(goods, fees, contents, rivals)

  // This is a loop for the prover's sake. With the call in a closure for `List.filled_by`, it loses
  // the proof of `another_voucher_never_costs_more_with_parcels` in proved.stet.
  var blocked = List<Mask>()
  for parcel in 0..fees.cart.line_count {
    invariant blocked.size == parcel
      and every k, lines in blocked { markets.blocks(k, lines, linked, fees.offers.size) }

    blocked.push(blocked_lines(parcel, linked, goods, fees, rivals))
  }

  Dilemmas { linked, blocked }
}

// Links each shop's delivery offers that exclude one for its goods, and the offers for goods that
// exclude all of those on their own parcels. Any others would give the same answer, but slowly.
fn linked_offers(goods: Side, fees: Side, contents: [Mask], rivals: Rivals) -> OfferSet? {
  proved require are_ready(goods, fees, rivals), contents.size <= max_lines
  claim never panics
  claim terminates

  homes = goods.offers.map(offer => pairing.parcels_with(offer.eligible, contents))
  var linked = OfferSet.below(homes.size), shops = Set<Mask>()
  for i, offer in fees.offers {
    (parcels, opponents) = (fees.gates[offer.position].parcels, rivals.of_offer(fees.first + i))
    if parcels.count_ones() > parcels_per_shop { continue }
    has_dilemma = any n, home in homes { home == parcels and opponents.has(n) }
    if not has_dilemma { continue }
    linked.add(fees.first + i)
    shops.add(parcels)
    for n, home in homes {
      if home & parcels != 0 and not opponents.has(n) { linked.remove(n) }
    }
  }

  if shops.size < min_dilemmas { none } else { linked }
}

// A line is blocked unless a linked offer for it can be used along with a linked offer for the
// parcel.
fn blocked_lines(
  parcel: LineIndex,
  linked: OfferSet,
  goods: Side,
  fees: Side,
  rivals: Rivals,
) -> Mask {
  spec markets = markets_of(goods, fees, rivals)
  proved require are_ready(goods, fees, rivals)
  claim never panics
  claim terminates
  claim markets.blocks(parcel, result, linked, fees.offers.size)

  var blocked = all_lines(goods.cart.line_count)
  for i, for_parcel in fees.offers {
    invariant markets.blocks(parcel, blocked, linked, i)

    may_have_it = (fees.gates[for_parcel.position].parcels >> parcel) & 1 == 1
    if not (may_have_it and linked.has(fees.first + i)) { continue }
    spec before = blocked
    for n, offer in goods.offers {
      invariant is_within(blocked, before) and markets.excludes(fees.first + i, blocked, linked, n)

      if linked.has(n) and not rivals.of_offer(fees.first + i).has(n) { blocked &= ~offer.eligible }
    }
  }

  blocked
}

fn Dilemmas.forecast(
  self,
  goods: Side,
  fees: Side,
  rivals: ProofOnly<Rivals>,
  pool: OfferSet,
) -> Forecast {
  spec markets = markets_of(goods, fees, rivals)
  proved require are_ready(goods, fees, rivals), @are_for(markets)
  claim never panics
  claim terminates
  claim every n: Size {
    if result.offers.holds(n) { pool.holds(n) }
  }

  claim every plan: Plan {
    if markets.allow(plan) and plan.is_in(fees.first, pool) { plan.ranking() <= result.ceiling }
  }

  (for_goods, for_fees) = (Halves.new(goods, @linked, pool), Halves.new(fees, @linked, pool))
  (by_lines, by_parcels) = (for_goods.ranks(), for_fees.ranks())
  best = pairing.best_pair(by_lines, by_parcels, @blocked)
  prove every plan: Plan {
    if markets.allow(plan) and plan.is_in(fees.first, pool) { plan.ranking() <= best.worth }
  } by {
    // The plan's linked groups make a pair, and each is worth at least its own cart's rank.
    linked_groups_are_separate(self, markets, plan)
    prove ranking(plan.goods.score) <= by_lines[linked_group(plan.goods.picks, 0, @linked)]
    prove ranking(plan.fees.score) <= by_parcels[linked_group(plan.fees.picks, fees.first, @linked)]
  }

  var offers = for_goods.offers_used(best.lines)
  offers.add_all(for_fees.offers_used(best.parcels))
  offers.retain_all(pool)
  Forecast { ceiling: best.worth, offers }
}

// One cart's tables for its linked offers, and for the rest. In a pool, its offers begin at
// `first`.
type Halves { linked: Layers, free: Layers, first: Size }
  claim @linked.cart == @free.cart and @first <= 1 << 48
  claim @linked.has_tables() and @free.has_tables()

fn Halves.new(side: Side, linked: OfferSet, pool: OfferSet) -> Halves {
  from side
  proved require side.is_ready()
  claim never panics
  claim terminates
  claim result.linked.cart == side.cart
  claim every choice: Choice {
    if side.market().allows(choice) and is_in_pool(choice, side.first, pool) {
      result.allow_for(choice.score, linked_group(choice.picks, side.first, linked))
    }
  }

  var own_linked = side.own_part(linked), own_free = side.own_part(pool)
  own_linked.retain_all(own_free)
  own_free.remove_all(own_linked)
  halves = Halves {
    linked: side.layers_for(own_linked),
    free: side.layers_for(own_free),
    first: side.first,
  }

  prove every choice: Choice {
    if side.market().allows(choice) and is_in_pool(choice, side.first, pool) {
      halves.allow_for(choice.score, linked_group(choice.picks, side.first, linked))
    }
  } by {
    halves_bound_a_choice(halves, side.market(), choice, linked, own_linked, own_free)
  }

  halves
}

fn Side.layers_for(self, own: OfferSet) -> Layers {
  from self
  proved require @is_ready(), own.is_below(@offers.size)
  claim never panics
  claim terminates
  claim result.has_tables() and result.cart == @cart and @market().is_bounded_by(result, own)

  slots = @rivals.slots(own)
  var layers = Layers.new(@cart, @offers, @gates)
  layers.stack(slots)
  proof stacked_slots_bound_a_market(layers, slots, @market(), own)
  layers
}

// For each group, returns the cart's best rank if the linked offers have it, and the others the
// rest.
fn Halves.ranks(self) -> List<Score> {
  claim never panics
  claim terminates
  claim result.size == 1 << @linked.cart.line_count
  claim every group, rank in result { rank == ranking(@most(group)) }

  all = all_lines(@linked.cart.line_count)
  List.filled_by(all + 1, group => rank_of(@linked.score_on(group) + @free.score_on(all & ~group)))
}

fn Halves.offers_used(self, group: Mask) -> OfferSet {
  proved require group <= @linked.cart.all()
  claim never panics
  claim terminates

  rest = all_lines(@linked.cart.line_count) & ~group
  picks = @linked.read_back(group).picks + @free.read_back(rest).picks
  OfferSet.of(picks.map(pick => @first + pick.offer))
}
