// A cart and its vouchers in the form that the search needs, with groups of lines as masks.
import ./submasks { LineCount, Mask, Score }
import ./terms { Line, Spend, Voucher, max_lines }

// spends[group] is what that group of lines costs.
pub type Cart { pub readonly line_count: LineCount, spends: List<Spend> }

// A voucher, with its position among those that the caller gave and the lines that it covers.
pub data Offer { position: Size, voucher: Voucher, eligible: Mask }

pub fn Cart.new(lines: [Line]) -> Cart {
  require lines.size <= max_lines

  var spends: List<Spend> = [0]
  for line in lines {
    for group in 0..spends.size { spends.push(spends[group] + line.price) }
  }

  Cart { line_count: lines.size, spends }
}

// Leaves out the vouchers that would save nothing even with the cart to themselves. The strongest
// come first, so that they share slots with each other, where their clashes matter most.
pub fn useful_offers(cart: Cart, lines: [Line], vouchers: [Voucher]) -> List<Offer> {
  require lines.size <= max_lines

  var offers = List<Offer>()
  for position, voucher in vouchers {
    var eligible: Mask = 0
    for i, line in lines {
      if voucher.covers(line) { eligible |= 1 << i }
    }

    offer = Offer { position, voucher, eligible }
    if cart.score(offer, eligible) > 0 { offers.push(offer) }
  }

  offers.sort_by(offer => -cart.score(offer, offer.eligible))
  offers
}

// A score is a saving less a small charge for using a voucher, so that of two divisions that save
// the same, the one with fewer vouchers wins. All the charges together are under one rupiah.
const points_per_rupiah = 16

pub inline fn Cart.score(self, offer: Offer, group: Mask) -> Score {
  saving = offer.voucher.saving_on(@spends[group & offer.eligible])
  if saving == 0 { 0 } else { saving * points_per_rupiah - 1 }
}
