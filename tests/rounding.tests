// A line is only rounded up before another if rounding down would cost it more, or as much and it's
// earlier.
pub fn expect_odd_rupiah_by_loss(prices: [Int], shares: [Int]) {
  (spend, saving) = (prices.sum(), i128(shares.sum()))
  losses = prices.map(price => saving * price % spend)
  is_rounded_up = List.filled_by(prices.size, i => shares[i] > saving * prices[i] / spend)
  for up in 0..prices.size {
    for down in 0..prices.size {
      if is_rounded_up[up] and not is_rounded_up[down] {
        expect (losses[up], down) > (losses[down], up)
      }
    }
  }
}

// The round shares of one voucher, as README.md and NOTES.md describe them.
pub fn plain_hundreds(saving: Int, prices: [Int]) -> List<Int> {
  hundred = i128(prices.sum()) * 100
  losses = prices.map(price => i128(saving) * price % hundred)
  var shares = prices.map(price => Int(i128(saving) * price / hundred) * 100)
  positions = List.filled_by(prices.size, i => i)
  nearest = positions.map(i => shares[i] + if 2 * losses[i] >= hundred { 100 } else { 0 })
  if nearest.sum() == saving and positions.all(i => nearest[i] <= prices[i]) { return nearest }

  turns =
    positions.filter(i => losses[i] > 0).sorted_by(i => (shares[i] + 100 > prices[i], -losses[i]))
  for i in turns {
    shares[i] += min(saving - shares.sum(), min(100, prices[i] - shares[i]))
  }

  shares
}
