import random
import ./parcels { Parcel, contents_of }
import ../bench/shops { Arrangement }
import ../tests/checkouts { Checkout }

// Each line costs 100,000, and is in a parcel of its own with a fee of 10,000.
fn assigned(line_count: Size, vouchers: [Voucher]) -> Assignment {
  lines = List.filled(line_count, Line { price: 100_000 })
  parcels = List.filled_by(line_count, i => Parcel { fee: 10_000, lines: [i] })
  assign(lines, vouchers, Delivery.new(lines, parcels, contents_of(parcels, line_count), vouchers))
}

fn off_goods(code: Str, amount: Int) -> Voucher { Voucher { code, discount: :amount(amount) } }

fn off_fees(code: Str, amount: Int) -> Voucher {
  Voucher { code, discount: :amount(amount), is_for_delivery: true }
}

test "a line and its parcel may each have a voucher" {
  both = assigned(1, [off_fees("A", 4_000), off_goods("B", 9_000)])
  expect both.owners == [1] and both.parcel_owners == [0]
}

test "a code that's offered for both kinds is redeemed once" {
  once = assigned(1, [off_fees("A", 4_000), off_goods("A", 9_000)])
  expect once.owners == [1] and once.parcel_owners == [none] and once.reasons[0] == :excluded_by(1)
}

test "a voucher is excluded by the first of its rivals in use, of either kind" {
  weak = Voucher { ..off_goods("C", 100), excluded_codes: ["A", "B"] }
  (a, b) = (off_fees("A", 4_000), off_goods("B", 9_000))
  expect assigned(2, [a, b, weak]).reasons[2] == :excluded_by(0)
  expect assigned(2, [b, a, weak]).reasons[2] == :excluded_by(0)
}

test "one more rupiah is worth twenty-seven more vouchers, and a tie is worth none" {
  small =
    List.filled_by(14, i => off_goods("G{i}", 10)) + List.filled_by(14, i => off_fees("D{i}", 10))
  loner = Voucher {
    ..off_goods("ALONE", 279),
    must_be_alone: true,
    is_for_delivery: each(true, false),
  }

  many = assigned(14, small + [loner])
  expect every position in 0..28 { (many.owners + many.parcel_owners).has(position) }
  one = assigned(14, small + [Voucher { ..loner, discount: :amount(280) }])
  expect (one.owners + one.parcel_owners).filter_map(owner => owner) == [28]
}

test "the top score within a rank is the last one that doesn't pass it" {
  for rank in 0..200 {
    score = top_score_within(rank)
    expect rank_of(score) <= rank < rank_of(score + 1)
  }
}

// Returns the lines that each parcel blocks, and by how much the forecast is over the best plan.
fn forecast_for(checkout: Checkout) -> (List<Mask>, Int)? {
  (lines, wallet, contents) =
    (checkout.lines, checkout.wallet, contents_of(checkout.parcels, checkout.lines.size))
  delivery = Delivery.new(lines, checkout.parcels, contents, wallet)
  (cart, fee_cart) = (Cart.new(lines), Cart.new(delivery.fees))
  for_goods = appraise(cart, lines, wallet).offers
  for_fees = appraise(fee_cart, delivery.fees, delivery.rewritten).offers
  var goods = Side.for_goods(cart, for_goods, wallet)
  var fees = Side.for_fees(fee_cart, for_fees, delivery, for_goods.size)
  offers = for_goods + for_fees
  rivals = Rivals.new(offers, wallet)
  dilemmas = try find_dilemmas(goods, fees, contents, rivals)
  forecast = dilemmas.forecast(goods, fees, proof_only(rivals), OfferSet.below(offers.size))
  best = best_plan(edit goods, edit fees, contents, offers, rivals)
  (dilemmas.blocked, forecast.ceiling - best.rank())
}

fn first_shops(count: Size, take checkout: Checkout) -> Checkout {
  checkout.lines.truncate(count)
  checkout.parcels.truncate(count)
  checkout
}

// A ceiling that was too high would only make the search slow, and would keep the claim.
test "a forecast is exact where the only clashes are within shops" (seed: u32) {
  var rng = random.new(seed), checkout = Arrangement.seven_platform_vouchers.sale().varied(edit rng)
  for edit voucher in checkout.wallet { voucher.minimum = 0 }
  expect forecast_for(first_shops(7, checkout)) == ([1, 2, 4, 8, 16, 32, 64], 0)
}

test "free delivery on either of a shop's two parcels blocks all of its lines" {
  var checkout = first_shops(8, Arrangement.seven_platform_vouchers.sale().checkout)
  checkout.lines[7].tags = checkout.lines[0].tags
  expect forecast_for(checkout) == ([129, 2, 4, 8, 16, 32, 64, 129], 0)
}

test "a few shops get no forecast" {
  expect forecast_for(first_shops(6, Arrangement.one_platform_voucher.sale().checkout)) is none
}
