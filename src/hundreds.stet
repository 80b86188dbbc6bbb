// Shares a voucher's saving in round hundreds, as far as the shares can be round and still add up.
import ./terms { Rupiah, Spend, max_lines, max_rupiah }

// Gives each price its proportion of the amount, to the nearest hundred. If those don't add up to
// the amount, or one is over its price, some are moved, and stay under a hundred from exact.
pub fn split(amount: Spend, prices: [Int]) -> List<Int> {
  require prices.size <= max_lines, prices.all(price => 0 <= price <= max_rupiah)
  require 0 < amount <= prices.sum()

  spend = prices.sum()
  var parts = prices.map(price => nearest_within(price, amount, spend))
  var left = amount - parts.sum()
  while left != 0 {
    // How far each part is below its exact proportion, times the spend.
    losses = List.filled_by(parts.size, i => i128(amount) * prices[i] - i128(parts[i]) * spend)
    if left > 0 {
      i = next_to_raise(losses, parts, prices)
      step = min(min(left, 100), prices[i] - parts[i])
      parts[i] += step
      left -= step
    } else {
      step = min(-left, 100)
      parts[next_to_lower(losses)] -= step
      left += step
    }
  }

  parts
}

// Returns the hundred that's nearest to a price's proportion, or the one below if that's over the
// price.
fn nearest_within(price: Rupiah, amount: Spend, spend: Spend) -> Int {
  require 0 < amount <= spend

  exact = amount.mul_div(price, spend, :floor) else panic("a proportion is at most its price")
  nearest = (exact + 50) / 100 * 100
  if nearest <= price { nearest } else { nearest - 100 }
}

// Chooses the part that lost most, or the earliest of those. One without room for a whole hundred
// wouldn't stay round, so it comes after the others that lost anything.
fn next_to_raise(losses: [i128], parts: [Int], prices: [Int]) -> Size {
  require losses.size == parts.size, parts.size == prices.size, parts.size > 0

  ranks = List.filled_by(parts.size, i => (losses[i] > 0, parts[i] <= prices[i] - 100, losses[i]))
  ranks.find_max_by(rank => rank) else panic("there's a part")
}

// Chooses the part that gained most, or the latest of those.
fn next_to_lower(losses: [i128]) -> Size {
  require losses.size > 0

  var chosen: Size = 0
  for i, loss in losses {
    if loss <= losses[chosen] { chosen = i }
  }

  chosen
}
