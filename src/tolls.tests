import random
import ./offers { appraise }
import ./terms { Line, Voucher }
import ../tests/samples

// Some are 0, some are a rate of the price, as an uncapped voucher makes them, and some are
// neither.
fn random_tolls(edit rng: random.Rng, cart: Cart) -> Tolls {
  rate = rng.below(whole_rate / 2)
  var by_line: [Addend; lanes_for_lines] = [0; lanes_for_lines], order = copy cart.cheapest_first
  for line in 0..cart.line_count {
    by_line[line] = match rng.below(3) {
      0 => 0
      1 => points_at_most(cart.prices[line], rate)
      else => rng.below(points_per_rupiah * cart.prices[line] + 100)
    }
  }

  // The order only makes the walk quicker, so a wrong one has to work too.
  if rng.chance(0.7) {
    order[..cart.line_count].sort_by(line => F64(by_line[line]) / F64(cart.prices[line] + 1))
  }

  Tolls.new(by_line, order)
}

fn has_no_spare_line(cart: Cart, offer: Offer, group: Mask) -> Bool {
  cart.cheapest_first[..cart.line_count].all(line => {
    (group >> line) & 1 == 0 or cart.score(offer, group ^ (1 << line)) < cart.score(offer, group)
  })
}

fn expect_complete_walks(edit rng: random.Rng, lines: [Line], vouchers: [Voucher]) {
  cart = Cart.new(lines)
  tolls = random_tolls(edit rng, cart)
  for offer in appraise(cart, lines, vouchers).offers {
    tangent = tolls.tangent(cart, offer)
    floor = tangent.ceiling - rng.below(offer.cap * points_per_rupiah)
    var visited = List<Mask>()
    var walk = tolls.walk(cart, offer, tangent)
    while walk.next(floor) is some((group, surplus)) {
      expect floor <= surplus and surplus == cart.score(offer, group) - tolls.of_group(group)
      expect group & offer.eligible == group and not visited.has(group)
      visited.push(group)
    }

    expect walk.passed < floor
    for group in 1..1 << lines.size {
      if not has_no_spare_line(cart, offer, group) { continue }
      surplus = cart.score(offer, group) - tolls.of_group(group)
      expect surplus <= tangent.ceiling and tolls.of_group(group) >= tangent.least_toll(offer)
      expect visited.has(group) or surplus <= walk.passed
    }
  }
}

test "a walk visits every group that reaches the floor and has no line to spare" (seed: u32) {
  var rng = random.new(seed)
  lines = samples.lines(edit rng, rng.below(8))
  vouchers = samples.offers(edit rng, 6)
  expect_complete_walks(edit rng, lines, vouchers)
}

test "so does a walk with extreme prices and terms" (
  seed: u32,
  lines: [Line; 5],
  vouchers: [Voucher; 3],
) {
  var rng = random.new(seed)
  expect_complete_walks(edit rng, lines, vouchers)
}
