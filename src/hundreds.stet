// Shares a voucher's saving in round hundreds, as far as the shares can be round and still add up.
import ./rules { is_odd, nearest_hundred }
import ./terms { Rupiah, Spend, max_lines, max_rupiah }

// Gives each price its proportion of the amount, to the nearest hundred. If those don't add up to
// the amount, or one is over its price, some are moved, and stay under a hundred from exact.
pub fn split(amount: Spend, prices: [Int]) -> List<Int> {
  spec whole = prices.sum()
  require prices.size <= max_lines
  proved require every price in prices { 0 <= price <= max_rupiah }
  proved require 0 < amount <= whole
  claim never panics
  claim terminates
  claim result.size == prices.size and result.sum() == amount
  claim every i, part in result {
    0 <= part <= prices[i] and -100 * whole < part * whole - amount * prices[i] < 100 * whole
  }

  claim are_round(result, amount, prices)

  prove every count in 0..=prices.size { 0 <= prices[..count].sum() <= count * max_rupiah }
  spend = prices.sum()
  prove every price in prices { price <= spend }
  var parts = prices.map(price => nearest_within(price, amount, spend))
  prove every count in 0..=parts.size { 0 <= parts[..count].sum() <= count * max_rupiah }
  var left = amount - parts.sum()
  spec first = parts
  prove if every price in prices { nearest_hundred(amount, price, whole) <= price } {
    parts == prices.map(price => nearest_hundred(amount, price, whole))
  }

  while left != 0 {
    invariant parts.size == prices.size and parts.sum() + left == amount
    invariant every i, part in parts {
      0 <= part <= prices[i] and -100 * spend < part * spend - amount * prices[i] < 100 * spend
    }

    invariant left == 0 or every i, part in parts { not is_odd(part, prices[i]) }
    invariant left >= 0 or every part in parts { part % 100 == 0 }
    invariant every i, part in parts {
      every j in 0..i {
        not (is_odd(part, prices[i]) and is_odd(parts[j], prices[j]))
      }
    }

    invariant first.sum() != amount or (left == 0 and parts == first)
    decreases left.abs()

    // How far each part is below its exact proportion, times the spend.
    losses = List.filled_by(parts.size, i => i128(amount) * prices[i] - i128(parts[i]) * spend)
    proof losses_add_up(losses, parts, prices, amount)
    if left > 0 {
      i = next_to_raise(losses, parts, prices)
      prove losses[i] > 0 and 0 <= parts[i] < prices[i]
      step = min(min(left, 100), prices[i] - parts[i])
      proof moving_toward(parts[i], step, amount * prices[i], spend)
      parts[i] += step
      left -= step
    } else {
      i = next_to_lower(losses)
      step = min(-left, 100)
      prove losses[i] < 0 and parts[i] > 0
      proof moving_toward(parts[i], -step, amount * prices[i], spend)
      parts[i] -= step
      left += step
    }
  }

  parts
}

// Returns the hundred that's nearest to a price's proportion, or the one below if that's over the
// price.
fn nearest_within(price: Rupiah, amount: Spend, spend: Spend) -> Int {
  spec ideal = nearest_hundred(amount, price, spend)
  require 0 < amount <= spend, price <= spend
  claim never panics
  claim result == if ideal <= price { ideal } else { ideal - 100 }
  claim 0 <= result <= price and result % 100 == 0
  claim -100 * spend < result * spend - amount * price < 100 * spend

  exact = amount.mul_div(price, spend, :floor) else panic("a proportion is at most its price")
  nearest = (exact + 50) / 100 * 100
  if nearest <= price { nearest } else { nearest - 100 }
}

// Chooses the part that lost most, or the earliest of those. One without room for a whole hundred
// wouldn't stay round, so it comes after the others that lost anything.
fn next_to_raise(losses: [i128], parts: [Int], prices: [Int]) -> Size {
  require losses.size == parts.size, parts.size == prices.size, parts.size > 0
  proved require every price in prices { price >= 0 }
  claim never panics
  claim result < losses.size and (losses[result] > 0 or every loss in losses { loss <= 0 })

  priorities =
    List.filled_by(parts.size, i => (losses[i] > 0, parts[i] <= prices[i] - 100, losses[i]))
  priorities.find_max_by(priority => priority) else panic("there's a part")
}

// Chooses the part that gained most, or the latest of those.
fn next_to_lower(losses: [i128]) -> Size {
  require losses.size > 0
  claim result < losses.size and every loss in losses { losses[result] <= loss }

  var chosen: Size = 0
  for i, loss in losses {
    if loss <= losses[chosen] { chosen = i }
  }

  chosen
}

// The parts are the nearest hundreds, if those add up to the amount and none is over its price. In
// any case, at most one of them is odd.
pub spec fn are_round(parts: [Int], amount: Int, prices: [Int]) -> Bool {
  spend = prices.sum()
  nearest_fit = prices.sum(price => nearest_hundred(amount, price, spend)) == amount
    and every price in prices { nearest_hundred(amount, price, spend) <= price }
  parts.size == prices.size and every i, part in parts {
    (not nearest_fit or part == nearest_hundred(amount, prices[i], spend)) and every j in 0..i {
      not (is_odd(part, prices[i]) and is_odd(parts[j], prices[j]))
    }
  }
}

// The losses add up to what's left of the amount. So while some is left, a part is below its
// proportion, and while too much has been given, one is above.
proof fn losses_add_up(losses: [i128], parts: [Int], prices: [Int], amount: Int) {
  spec spend = prices.sum()

  require losses.size == prices.size, parts.size == prices.size
  require every i, loss in losses { loss == amount * prices[i] - parts[i] * spend }

  claim losses.sum() == (amount - parts.sum()) * spend

  prove every count in 0..=prices.size {
    losses[..count].sum() == amount * prices[..count].sum() - parts[..count].sum() * spend
  }
}

// A part that moves at most a hundred toward its proportion stays under a hundred from it.
proof fn moving_toward(part: Int, step: Int, exact: Int, spend: Int) {
  require spend > 0, -100 * spend < part * spend - exact < 100 * spend
  require (0 < step <= 100 and part * spend < exact) or (-100 <= step < 0 and part * spend > exact)

  claim -100 * spend < (part + step) * spend - exact < 100 * spend
}
