import random
import ./offers { Cart, Offer, appraise, points_per_rupiah }
import ./terms { Voucher }
import ../tests/plain
import ../tests/samples

// Tries every set of the offers.
fn best_team_score(offers: [Offer], vouchers: [Voucher]) -> Int {
  var best = 0
  for bits in 0..1 << offers.size {
    team = List.filled_by(offers.size, i => i).filter(i => (bits >> i) & 1 == 1).map(i => offers[i])
    can_combine = team.all(a => team.all(b => {
      a.position == b.position or plain.can_combine(vouchers[a.position], vouchers[b.position])
    }))

    if can_combine {
      best = max(best, team.sum(offer => offer.cap * points_per_rupiah - 1))
    }
  }

  best
}

// Always saying that it might would only make the search slow, and would keep the claim.
test "a small pool might beat a score exactly when some team of it does" (seed: u32) {
  var rng = random.new(seed)
  lines = samples.lines(edit rng, 6)
  vouchers = samples.offers(edit rng, 11)
  offers = appraise(Cart.new(lines), lines, vouchers).offers
  rivals = Rivals.new(offers, vouchers)
  slots = rivals.slots(OfferSet.below(offers.size))
  best = best_team_score(offers, vouchers)
  worths = offers.map(offer => offer.top_score())
  expect not might_beat(best, slots, worths, rivals)
  expect best == 0 or might_beat(best - 1, slots, worths, rivals)
}
