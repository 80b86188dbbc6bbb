// Turns the choice of each line's voucher into money. Every amount is worked out afresh from the
// vouchers' terms, so a slip in the search can't give a discount that they don't allow.
import decimal
import ./reasons { Reason }
import ./terms { Line, Spend, Voucher, max_lines }

pub data Division {
  // What the vouchers take off the cart, in rupiah.
  saving: Int,
  // What's left to pay.
  total: Int,
  // One for each line, in the cart's order.
  shares: List<Share>,
  // One for each voucher, in the order in which they were offered.
  outcomes: List<Outcome>,
}

// The position of a line's voucher among those offered, and how much comes off the line's price.
pub data Share { voucher: Size?, saving: Int }

// A voucher that's used comes with what it saved.
pub type Outcome = used(Int) | unused(Reason)

// owners[i] is the position of line i's voucher. It panics if they break a voucher's terms.
pub fn settle(lines: [Line], vouchers: [Voucher], owners: [Size?]) -> Division {
  require lines.size <= max_lines, owners.size == lines.size
  claim result.shares.map(share => share.voucher) == owners
  claim keeps_terms(lines, vouchers, owners)
  claim reports_each_voucher(lines, vouchers, owners, result.outcomes)
  claim adds_up(lines, result)

  if not is_allowed(lines, vouchers, owners) { panic("the search broke a voucher's terms") }
  var shares = owners.map(owner => Share { voucher: owner, saving: 0 })
  var outcomes = List<Outcome>(), saving = 0
  for position, voucher in vouchers {
    invariant shares.size == lines.size and shares.sum(share => share.saving) == saving
    invariant every i, share in shares {
      share.voucher == owners[i]
        and 0 <= share.saving <= lines[i].price
        and (share.saving == 0 or (share.voucher is some(owner) and owner < position))
    }

    invariant outcomes.sum(outcome => saved_by(outcome)) == saving
    invariant reports_each_voucher(lines, vouchers[..position], owners, outcomes)

    if not owners.has(position) {
      rival = first_rival(vouchers, owners, position)
      outcomes.push(:unused(reasons.why_unused(lines, voucher, rival)))
      continue
    }

    prices = own_prices(lines, owners, position)
    amount = voucher.saving_on(prices.sum())
    add_by_price(edit shares, amount, prices)
    outcomes.push(:used(amount))
    saving += amount
  }

  Division { saving, total: lines.sum(line => line.price) - saving, shares, outcomes }
}

// Spreads an amount over the shares in proportion to the prices, by the largest remainder method.
fn add_by_price(edit shares: [Share], amount: Int, prices: [Int]) {
  require prices.size == shares.size, 0 <= amount <= prices.sum()
  claim shares.sum(share => share.saving) == (old shares).sum(share => share.saving) + amount
  claim every i, share in shares {
    share.voucher == (old shares)[i].voucher
      and 0 <= share.saving - (old shares)[i].saving <= prices[i]
  }

  parts = decimal.split_by_weights(amount, prices) else panic("a used voucher has a paid line")
  prove every i, part in parts { 0 <= part <= prices[i] }
  for i, part in parts { shares[i].saving += part }
}

fn is_allowed(lines: [Line], vouchers: [Voucher], owners: [Size?]) -> Bool {
  require lines.size <= max_lines, owners.size == lines.size
  claim if result { keeps_terms(lines, vouchers, owners) }

  for i, owner in owners {
    position = owner else continue
    voucher = vouchers.get(position) else return false
    if not voucher.covers(lines[i]) { return false }
    if voucher.saving_on(own_prices(lines, owners, position).sum()) == 0 { return false }
    if first_rival(vouchers, owners, position) is not none { return false }
  }

  true
}

// Returns the first voucher in use that clashes with the one at `position`.
fn first_rival(vouchers: [Voucher], owners: [Size?], position: Size) -> Size? {
  require position < vouchers.size
  claim if result is none { has_no_rival(vouchers, owners, position) }

  for other, voucher in vouchers {
    if other != position and owners.has(other) and voucher.clashes_with(vouchers[position]) {
      return other
    }
  }

  none
}

// Returns each line's price if it has this voucher, and 0 if it doesn't.
fn own_prices(lines: [Line], owners: [Size?], position: Size) -> List<Int> {
  require owners.size == lines.size
  claim result.sum() == own_spend(lines, owners, position)

  List.filled_by(lines.size, i => if owners[i] == position { lines[i].price } else { 0 })
}

// The claims are written in terms of these definitions, which are never compiled.

// Every voucher that has a line covers it, meets its minimum from its own lines, and clashes with
// no other voucher that has one.
pub spec fn keeps_terms(lines: [Line], vouchers: [Voucher], owners: [Size?]) -> Bool {
  owners.size == lines.size and every i, owner in owners {
    if owner is some(position) {
      position < vouchers.size
        and vouchers[position].covers(lines[i])
        and own_spend(lines, owners, position) >= vouchers[position].minimum
        and has_no_rival(vouchers, owners, position)
    }
  }
}

// A voucher is reported as used exactly when it has a line, and with what its own lines earn.
pub spec fn reports_each_voucher(
  lines: [Line],
  vouchers: [Voucher],
  owners: [Size?],
  outcomes: [Outcome],
) -> Bool {
  outcomes.size == vouchers.size and every position, outcome in outcomes {
    spend = own_spend(lines, owners, position)
    match outcome {
      :used(amount) => owners.has(position)
        and Spend.of(spend) is some(own)
        and amount == vouchers[position].saving_on(own)
      :unused(_) => not owners.has(position)
    }
  }
}

// The lines and the vouchers each account for the whole saving. No line costs less than nothing or
// more than its price, and only a line with a voucher costs less than its price.
pub spec fn adds_up(lines: [Line], division: Division) -> Bool {
  division.shares.size == lines.size
    and division.shares.sum(share => share.saving) == division.saving
    and division.outcomes.sum(outcome => saved_by(outcome)) == division.saving
    and division.total == lines.sum(line => line.price) - division.saving
    and every i, share in division.shares {
      0 <= share.saving <= lines[i].price and (share.saving == 0 or share.voucher is not none)
    }
}

// What the lines that have this voucher cost.
spec fn own_spend(lines: [Line], owners: [Size?], position: Int) -> Int {
  range_list(0, lines.size).sum(i => own_price(lines, owners, position, i))
}

spec fn own_price(lines: [Line], owners: [Size?], position: Int, i: Int) -> Int {
  if 0 <= i < min(lines.size, owners.size) and owners[i] == position { lines[i].price } else { 0 }
}

spec fn has_no_rival(vouchers: [Voucher], owners: [Size?], position: Size) -> Bool {
  position < vouchers.size and every other, voucher in vouchers {
    if other != position and owners.has(other) { not voucher.clashes_with(vouchers[position]) }
  }
}

spec fn saved_by(outcome: Outcome) -> Int {
  if outcome is :used(amount) { amount } else { 0 }
}
