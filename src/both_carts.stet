// Divides a cart's lines and its parcels together.
//
// The goods and the fees are two carts, which affect each other only through exclusions. So each is
// divided by itself, and if the two choices can be used together, that's the answer. Otherwise the
// pool is split on the clash, as in src/search.stet. A branch keeps its parent's choice for a cart
// as long as it has all of that choice's offers.
import ./choices { Choice, Pick }
import ./delivery { Delivery }
import ./layers { Layers }
import ./offer_set { OfferSet }
import ./offers { Cart, Offer, appraise, points_per_rupiah }
import ./parcel_layers { ParcelLayers }
import ./reasons { Reason }
import ./rivals { Rivals }
import ./search { Tables, blame_rivals, owners_of, plain_branches }
import ./teams
import ./terms { Line, Voucher }

pub data Assignment {
  // The position of each line's voucher, and of each parcel's.
  owners: List<Size?>,
  parcel_owners: List<Size?>,
  // For each voucher, why it went unused. That of a voucher in use means nothing.
  reasons: List<Reason>,
}

// One of the two carts. A pool has the offers of both, and this one's begin at `first`.
type Side {
  cart: read Cart,
  offers: [Offer],
  vouchers: [Voucher],
  rivals: Rivals,
  first: Size,
  tables: Tables,
}

// A choice for each cart.
data Plan { goods: Choice = Choice {}, fees: Choice = Choice {} }

// A pool that's still to be searched. It can't beat either half of its parent's plan.
type Branch { pool: OfferSet, plan: Plan }

pub fn assign(lines: [Line], vouchers: [Voucher], delivery: Delivery) -> Assignment {
  (cart, fee_cart) = (Cart.new(lines), Cart.new(delivery.fees))
  appraisal = appraise(cart, lines, vouchers)
  fee_offers = appraise(fee_cart, delivery.fees, delivery.vouchers).offers
  var goods = Side {
    cart,
    offers: appraisal.offers,
    vouchers,
    rivals: Rivals.new(appraisal.offers, vouchers),
    first: 0,
    tables: :for_lines(Layers.new(cart, appraisal.offers)),
  }

  var fees = Side {
    cart: fee_cart,
    offers: fee_offers,
    vouchers: delivery.vouchers,
    rivals: Rivals.new(fee_offers, delivery.vouchers),
    first: appraisal.offers.size,
    tables: :for_parcels(ParcelLayers.new(fee_cart, fee_offers, delivery.gates)),
  }

  offers = appraisal.offers + fee_offers
  rivals = Rivals.new(offers, vouchers)
  plan = best_plan(edit goods, edit fees, offers, rivals)
  var reasons = List.filled_by(vouchers.size, i => {
    if vouchers[i].is_for_delivery { delivery.reasons[i] } else { appraisal.reasons[i] }
  })

  blame_rivals(edit reasons, plan.picks(fees.first), offers, rivals)
  Assignment {
    owners: owners_of(plan.goods.picks, cart, appraisal.offers),
    parcel_owners: owners_of(plan.fees.picks, fee_cart, fee_offers),
    reasons,
  }
}

// `offers` and `rivals` are those of both sides.
fn best_plan(edit goods: Side, edit fees: Side, offers: [Offer], rivals: Rivals) -> Plan {
  everything = OfferSet.below(offers.size)
  apart = Plan { goods: goods.best_choice(everything, 0), fees: fees.best_choice(everything, 0) }
  var best = Plan {}, branches: List<Branch> = [Branch { pool: everything, plan: apart }]
  worths = offers.map(offer => rank_of(offer.top_score()))
  var plain_branches_left = plain_branches
  loop {
    Branch { pool, plan: parent } = branches.pop() else break
    var plan = parent
    to_beat = best.rank()
    if plan.rank() <= to_beat { continue }
    if plain_branches_left > 0 {
      plain_branches_left -= 1
    } else if not teams.might_beat(to_beat, [pool], worths, rivals) {
      continue
    }

    if not goods.has_all(pool, plan.goods) {
      plan.goods = goods.best_choice(pool, top_score_within(to_beat - rank_of(plan.fees.score)))
      if plan.rank() <= to_beat { continue }
    }

    if not fees.has_all(pool, plan.fees) {
      plan.fees = fees.best_choice(pool, top_score_within(to_beat - rank_of(plan.goods.score)))
      if plan.rank() <= to_beat { continue }
    }

    match rivals.find_disputed(OfferSet.of(plan.picks(fees.first).map(pick => pick.offer))) {
      none => best = plan
      some(disputed) => {
        (without_opponents, with_opponents) = rivals.split(pool, disputed)
        branches.push(Branch { pool: with_opponents, plan })
        branches.push(Branch { pool: without_opponents, plan })
      }
    }
  }

  best
}

fn Side.best_choice(edit self, pool: OfferSet, to_beat: Int) -> Choice {
  var own = OfferSet.new()
  for offer in 0..@offers.size {
    if pool.has(@first + offer) { own.add(offer) }
  }

  search.best_choice(@cart, @offers, @vouchers, @rivals, own, to_beat, edit @tables)
}

fn Side.has_all(self, pool: OfferSet, choice: Choice) -> Bool {
  choice.picks.all(pick => pool.has(@first + pick.offer))
}

// Returns the picks for both carts, with the offers numbered as in a pool.
fn Plan.picks(self, first_fee: Size) -> List<Pick> {
  @goods.picks + @fees.picks.map(pick => Pick { ..pick, offer: first_fee + pick.offer })
}

fn Plan.rank(self) -> Int { rank_of(@goods.score) + rank_of(@fees.score) }

// Two carts can use 28 vouchers, whose charges would outweigh a rupiah if their scores were just
// added. A rank has the same charges, and twice the points for a rupiah.
fn rank_of(score: Int) -> Int { score + score.round_up(points_per_rupiah) }

// Returns the highest score whose rank is at most this, or 0 if there's none.
fn top_score_within(rank: Int) -> Int {
  if rank <= 0 { return 0 }
  saving = rank.ceil_div(2 * points_per_rupiah)
  max(rank - saving * points_per_rupiah, (saving - 1) * points_per_rupiah)
}
