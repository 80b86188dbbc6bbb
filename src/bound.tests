import random
import ./layers { Layers }
import ./offer_set { OfferSet }
import ./offers { appraise }
import ./rivals { Rivals }
import ./terms { Line, Voucher }
import ../bench/sale
import ../tests/samples

// Returns the bound, and the best score by full tables.
fn bound_and_best(lines: [Line], vouchers: [Voucher]) -> (Int, Int) {
  cart = Cart.new(lines)
  offers = appraise(cart, lines, vouchers).offers
  slots = Rivals.new(offers, vouchers).slots(OfferSet.below(offers.size))
  var layers = Layers.new(cart, offers, gates: [])
  (
    Bound.new(cart, Lineup.new(offers, slots), 0).score,
    layers.best_in_order(slots, 0)?.score else 0,
  )
}

test "no division scores more than the bound" (seed: u32) {
  var rng = random.new(seed)
  (bound, best) =
    bound_and_best(samples.lines(edit rng, rng.below(8)), samples.offers(edit rng, 20))
  expect best <= bound
}

test "that holds for extreme prices and terms too" (lines: [Line; 5], vouchers: [Voucher; 6]) {
  (bound, best) = bound_and_best(lines, vouchers)
  expect best <= bound
}

// A broken auction would only make the search slow, so no test of answers would notice.
test "on a sale's checkouts, the bound is within a hundredth of the best on average" {
  var rng = random.new(1), bounds = 0, bests = 0
  for _ in 0..40 {
    checkout = sale.checkout_of(edit rng, 8, 40)
    (bound, best) = bound_and_best(checkout.lines, checkout.wallet)
    expect best <= bound
    bounds += bound
    bests += best
  }

  expect bounds - bests < bests / 100
}
