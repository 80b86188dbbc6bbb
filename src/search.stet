// Decides which voucher gets each line.
//
// The vouchers are taken one at a time. After each, a table holds the best score that the vouchers
// so far can make from every group of lines. The choices are then read back from the last table to
// the first.
import ./submasks { LineCount, Mask, Score, Table, all_lines }
import ./terms { Line, Spend, Voucher, max_lines }

// A cart in the form that the search needs: spends[group] is what that group of lines costs.
type Cart { line_count: LineCount, spends: List<Spend> }

// A voucher, with its position among those that the caller gave and the lines that it covers.
type Offer { position: Size, voucher: Voucher, eligible: Mask }

// Returns the position of each line's voucher, or none for a line that gets no voucher.
pub fn assign_lines(lines: [Line], vouchers: [Voucher]) -> List<Size?> {
  require lines.size <= max_lines

  cart = Cart.new(lines)
  offers = useful_offers(cart, lines, vouchers)
  var tables: List<Table> = [Table.of(cart.line_count, _ => 0)]
  for i, offer in offers { tables.push(tables[i].combine(cart.scores(offer))) }

  var owners = List<Size?>.filled(lines.size, none), left = all_lines(cart.line_count)
  for i, offer in reverse offers {
    if tables[i].get(left) == tables[i + 1].get(left) { continue }
    group = tables[i].best_part(cart.scores(offer), left)
    for line in 0..lines.size {
      if (group >> line) & 1 == 1 { owners[line] = offer.position }
    }

    left ^= group
  }

  owners
}

fn Cart.new(lines: [Line]) -> Cart {
  require lines.size <= max_lines

  var spends: List<Spend> = [0]
  for line in lines {
    for group in 0..spends.size { spends.push(spends[group] + line.price) }
  }

  Cart { line_count: lines.size, spends }
}

// Leaves out the vouchers that would save nothing even with the cart to themselves.
fn useful_offers(cart: Cart, lines: [Line], vouchers: [Voucher]) -> List<Offer> {
  require lines.size <= max_lines

  var offers = List<Offer>()
  for position, voucher in vouchers {
    var eligible: Mask = 0
    for i, line in lines {
      if voucher.covers(line) { eligible |= 1 << i }
    }

    offer = Offer { position, voucher, eligible }
    if cart.score(offer, eligible) > 0 { offers.push(offer) }
  }

  offers
}

// A score is a saving less a small charge for using a voucher, so that of two divisions that save
// the same, the one with fewer vouchers wins. All the charges together are under one rupiah.
const points_per_rupiah = 16

inline fn Cart.score(self, offer: Offer, group: Mask) -> Score {
  saving = offer.voucher.saving_on(@spends[group & offer.eligible])
  if saving == 0 { 0 } else { saving * points_per_rupiah - 1 }
}

fn Cart.scores(self, offer: Offer) -> Table { Table.of(@line_count, group => @score(offer, group)) }
