import random
import ./layers { Layers }
import ./offer_set { OfferSet }
import ./offers { Offer, appraise }
import ./terms { Line, Voucher }
import ./uncapped
import ../bench/sale
import ../tests/samples

const unlimited = 1 << 60

// Returns none if nothing scores.
fn packing_by_tables(cart: Cart, offers: [Offer], slots: [OfferSet]) -> Packing? {
  var layers = Layers.new(cart, offers, gates: [])
  best = try layers.best_in_order(slots, 0)
  groups: List<Mask> =
    slots.map(slot => best.picks.first_where(pick => slot.has(pick.offer))?.group else 0)
  Packing { score: best.score, groups }
}

// Deals the offers into slots at random, and compares the search with full tables.
fn expect_same_as_tables(edit rng: random.Rng, lines: [Line], vouchers: [Voucher]) {
  cart = Cart.new(lines)
  offers = appraise(cart, lines, vouchers).offers
  var slots = List.filled(rng.between(1, 12), OfferSet.new())
  for i in 0..offers.size { slots[rng.below(slots.size)].add(i) }
  lineup = Lineup.new(offers, slots)
  best = packing_by_tables(cart, offers, slots) else return

  // If this refused a right answer, the tables would take over, and it would only be slow.
  expect best.holds_up(cart, lineup)

  // Only a gap of billions of rupiah is too wide for a shortlist.
  may_give_up = cart.spends.of_group(all_lines(lines.size)) > 1_000_000_000
  for to_beat in [0, rng.below(best.score), best.score - 1, best.score] {
    // The outlook is there from the start, arrives along the way, or never does.
    for long_search in [0, rng.below(30), unlimited] {
      var patience = Patience {
        steps_left: unlimited,
        long_search,
        ties: [0, 2, 1_000][rng.below(3)],
      }

      verdict = best_packing(cart, lineup, Bound.new(cart, lineup, to_beat), to_beat, edit patience)
      if may_give_up and verdict is :gave_up { continue }
      expect verdict == if to_beat < best.score { :found(best) } else { :nothing_better }
    }
  }

  // Running out of steps must never pass for an answer.
  var short = Patience { steps_left: rng.below(200) }
  verdict = best_packing(cart, lineup, Bound.new(cart, lineup, 0), 0, edit short)
  expect verdict is :gave_up or verdict == :found(best)

  // With no steps for a quick search, every uncapped rate that can split the lineup does.
  for quick_steps in [0, rng.below(200)] {
    split = uncapped.best_packing(cart, lineup, 0, Patience { steps_left: unlimited }, quick_steps)
    expect split == :found(best) or (may_give_up and split is :gave_up)
  }
}

test "the search breaks ties as full tables do" (seed: u32) {
  var rng = random.new(seed)
  lines = samples.lines(edit rng, rng.below(9))
  vouchers = samples.offers(edit rng, rng.below(25))
  expect_same_as_tables(edit rng, lines, vouchers)
}

test "it divides a sale's checkout as they do" (seed: u32) {
  var rng = random.new(seed)
  checkout = sale.checkout_of(edit rng, rng.between(6, 10), rng.between(15, 60))
  expect_same_as_tables(edit rng, checkout.lines, checkout.wallet)
}

test "it agrees with them on extreme prices and terms" (
  seed: u32,
  lines: [Line; 5],
  vouchers: [Voucher; 6],
) {
  var rng = random.new(seed)
  expect_same_as_tables(edit rng, lines, vouchers)
}

test "a packing doesn't hold up with a wrong score, a line used twice or one that isn't there" {
  lines = [Line { price: 10_000 }, Line { price: 20_000 }]
  vouchers = ["A", "B"].map(code => Voucher { code, discount: :amount(1_000) })
  cart = Cart.new(lines)
  offers = appraise(cart, lines, vouchers).offers
  lineup = Lineup.new(offers, [OfferSet.of([0]), OfferSet.of([1])])
  score = 2 * cart.score(offers[0], 0b01)
  expect Packing { score, groups: [0b01, 0b10] }.holds_up(cart, lineup)
  expect not Packing { score: score + 1, groups: [0b01, 0b10] }.holds_up(cart, lineup)
  expect not Packing { score, groups: [0b01, 0b11] }.holds_up(cart, lineup)
  expect not Packing { score, groups: [0b01, 0b110] }.holds_up(cart, lineup)
  expect not Packing { score, groups: [0b11] }.holds_up(cart, lineup)
}

// A lineup that's wrongly turned away would only be slow, so no test of answers would notice.
test "a bound is used unless thousands of slots are each worth trillions" {
  lines = List.filled(max_lines, Line { price: 10_000_000_000_000 })
  for (count, fits) in [(2_000, true), (2_100, false)] {
    vouchers = List.filled_by(count, i => Voucher { code: "V{i}", discount: :percent(100) })
    offers = appraise(Cart.new(lines), lines, vouchers).offers
    expect Lineup.new(offers, List.filled_by(count, i => OfferSet.of([i]))).fits_a_bound() == fits
  }
}
