// Turns the choice of each line's voucher into money. Every amount is worked out afresh from the
// vouchers' terms, so a slip in the search can't give a discount that they don't allow.
import decimal
import ./reasons { Reason }
import ./terms { Line, Voucher, max_lines }

pub data Division {
  // What the vouchers take off the cart, in rupiah.
  saving: Int,
  // What's left to pay.
  total: Int,
  // One for each line, in the cart's order.
  shares: List<Share>,
  // One for each voucher, in the order in which they were offered.
  outcomes: List<Outcome>,
}

// The position of a line's voucher among those offered, and how much comes off the line's price.
pub data Share { voucher: Size?, saving: Int }

// A voucher that's used comes with what it saved.
pub type Outcome = used(Int) | unused(Reason)

// owners[i] is the position of line i's voucher. It panics if they break a voucher's terms.
pub fn settle(lines: [Line], vouchers: [Voucher], owners: [Size?]) -> Division {
  require lines.size <= max_lines, owners.size == lines.size

  if not is_allowed(lines, vouchers, owners) { panic("the search broke a voucher's terms") }
  var shares = owners.map(owner => Share { voucher: owner, saving: 0 })
  var outcomes = List<Outcome>(), saving = 0
  for position, voucher in vouchers {
    if not owners.has(position) {
      rival = first_rival(vouchers, owners, position)
      outcomes.push(:unused(reasons.why_unused(lines, voucher, rival)))
      continue
    }

    prices = own_prices(lines, owners, position)
    amount = voucher.saving_on(prices.sum())
    parts = decimal.split_by_weights(amount, prices) else panic("a used voucher has a paid line")
    for i, part in parts { shares[i].saving += part }
    outcomes.push(:used(amount))
    saving += amount
  }

  Division { saving, total: lines.sum(line => line.price) - saving, shares, outcomes }
}

fn is_allowed(lines: [Line], vouchers: [Voucher], owners: [Size?]) -> Bool {
  require lines.size <= max_lines, owners.size == lines.size

  for i, owner in owners {
    position = owner else continue
    voucher = vouchers.get(position) else return false
    if not voucher.covers(lines[i]) { return false }
    if voucher.saving_on(own_prices(lines, owners, position).sum()) == 0 { return false }
    if first_rival(vouchers, owners, position) is not none { return false }
  }

  true
}

// Returns the first voucher in use that clashes with the one at `position`.
fn first_rival(vouchers: [Voucher], owners: [Size?], position: Size) -> Size? {
  require position < vouchers.size

  for other, voucher in vouchers {
    if other != position and owners.has(other) and voucher.clashes_with(vouchers[position]) {
      return other
    }
  }

  none
}

// Returns each line's price if it has this voucher, and 0 if it doesn't.
fn own_prices(lines: [Line], owners: [Size?], position: Size) -> List<Int> {
  require owners.size == lines.size

  List.filled_by(lines.size, i => if owners[i] == position { lines[i].price } else { 0 })
}
