test "an offer scores what its voucher saves on every group" (lines: [Line; 4], voucher: Voucher) {
  cart = Cart.new(lines)
  offers = appraise(cart, lines, [voucher]).offers
  for group in 0..16 {
    var spend = 0
    for i, line in lines {
      is_eligible = voucher.covers(line) and not voucher.is_for_delivery
      if (group >> i) & 1 == 1 and is_eligible { spend += line.price }
    }

    score = if offers is [offer] { cart.score(offer, group) } else { 0 }
    expect score == max(0, voucher.saving_on(spend) * points_per_rupiah - 1)
  }
}

test "an offer has enough exactly when it saves all that it can" (price: Rupiah, voucher: Voucher) {
  lines = [Line { price }]
  for offer in appraise(Cart.new(lines), lines, [voucher]).offers {
    expect voucher.saving_on(offer.enough) == voucher.saving_on(price)
    expect voucher.saving_on(offer.enough - 1) < voucher.saving_on(price)
  }
}
