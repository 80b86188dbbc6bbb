import ./layers { Layers }
import ./offers { appraise, points_per_rupiah }
import ../tests/checkouts { lines_of }

// Returns the offers that are picked for three lines of 50,000, in order.
fn picked_from(vouchers: [Voucher], pool: [Size], to_beat: Int) -> List<Size> {
  lines = lines_of([50_000; 3])
  cart = Cart.new(lines)
  offers = appraise(cart, lines, vouchers).offers
  rivals = Rivals.new(offers, vouchers)
  var layers = Layers.new(cart, offers, gates: [])
  best = best_choice(cart, offers, vouchers, rivals, OfferSet.of(pool), to_beat, edit layers)
  best.picks.map(pick => pick.offer).sorted()
}

test "a search keeps to its pool, and picks nothing that doesn't beat the score that it's given" {
  vouchers = [9_000, 8_000, 7_000].map(off => Voucher { code: "V{off}", discount: :amount(off) })
  score = 16_000 * points_per_rupiah - 2
  expect picked_from(vouchers, [0, 2], score - 1) == [0, 2]
  expect picked_from(vouchers, [0, 2], score).is_empty()
}
