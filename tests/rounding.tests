// A line is only rounded up before another if rounding down would cost it more, or as much and it's
// earlier.
pub fn expect_odd_rupiah_by_loss(prices: [Int], shares: [Int]) {
  (spend, saving) = (prices.sum(), i128(shares.sum()))
  losses = prices.map(price => saving * price % spend)
  is_rounded_up = List.filled_by(prices.size, i => shares[i] > saving * prices[i] / spend)
  for up in 0..prices.size {
    for down in 0..prices.size {
      if is_rounded_up[up] and not is_rounded_up[down] {
        expect (losses[up], down) > (losses[down], up)
      }
    }
  }
}
