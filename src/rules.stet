// The rules that `divide` claims to keep, in terms of what a caller passes in and gets back. None
// of this is compiled. owners[i] is the position of line i's voucher.
import ./reasons { Reason, eligible_spend, is_reason_alone }
import ./receipt { Division, Outcome, Rounding, Share }
import ./terms { Line, Voucher, can_combine, earned, is_eligible }

// Every voucher that has a line covers it, meets its minimum from its own lines, and clashes with
// no other voucher that has one.
pub spec fn keeps_terms(lines: [Line], vouchers: [Voucher], owners: [Size?]) -> Bool {
  owners.size == lines.size and every i, owner in owners {
    if owner is some(position) {
      position < vouchers.size
        and is_eligible(vouchers[position], lines[i])
        and own_spend(lines, owners, position) >= vouchers[position].minimum
        and has_no_rival(vouchers, owners, position)
    }
  }
}

// No other way to give out the lines that keeps the terms saves more, or as much with fewer
// vouchers.
pub spec fn is_best(lines: [Line], vouchers: [Voucher], owners: [Size?]) -> Bool {
  every other: List<Size?> {
    if keeps_terms(lines, vouchers, other) { is_as_good(lines, vouchers, owners, other) }
  }
}

pub spec fn is_as_good(
  lines: [Line],
  vouchers: [Voucher],
  owners: [Size?],
  other: [Size?],
) -> Bool {
  lead = saving_of(lines, vouchers, owners) - saving_of(lines, vouchers, other)
  lead > 0 or (lead == 0 and used_count(vouchers.size, owners) <= used_count(vouchers.size, other))
}

// What the vouchers take off in all.
pub spec fn saving_of(lines: [Line], vouchers: [Voucher], owners: [Size?]) -> Int {
  range_list(0, vouchers.size).sum(position => own_saving(lines, vouchers, owners, position))
}

pub spec fn own_saving(lines: [Line], vouchers: [Voucher], owners: [Size?], position: Int) -> Int {
  voucher = vouchers.get(position) else return 0
  earned(voucher, own_spend(lines, owners, position))
}

// How many of the first vouchers have a line.
pub spec fn used_count(count: Int, owners: [Size?]) -> Int {
  range_list(0, count).count(position => is_used(owners, position))
}

pub spec fn is_used(owners: [Size?], position: Int) -> Bool {
  any owner in owners { owner == position }
}

// No voucher is spent for nothing.
pub spec fn wastes_none(lines: [Line], vouchers: [Voucher], owners: [Size?]) -> Bool {
  every owner in owners {
    if owner is some(position) { own_saving(lines, vouchers, owners, position) > 0 }
  }
}

// A voucher is reported as used exactly when it has a line, and with what its own lines earn.
pub spec fn reports_each_voucher(
  lines: [Line],
  vouchers: [Voucher],
  owners: [Size?],
  outcomes: [Outcome],
) -> Bool {
  outcomes.size == vouchers.size and every position, outcome in outcomes {
    spend = own_spend(lines, owners, position)
    match outcome {
      :used(amount) => owners.has(position) and amount == earned(vouchers[position], spend)
      :unused(_) => not owners.has(position)
    }
  }
}

pub spec fn gives_true_reasons(
  lines: [Line],
  vouchers: [Voucher],
  owners: [Size?],
  outcomes: [Outcome],
) -> Bool {
  every position, outcome in outcomes {
    if outcome is :unused(reason) { is_true_reason(lines, vouchers, owners, position, reason) }
  }
}

// No two of these can be true at once, so this also says which reason is given.
pub spec fn is_true_reason(
  lines: [Line],
  vouchers: [Voucher],
  owners: [Size?],
  position: Int,
  reason: Reason,
) -> Bool {
  voucher = vouchers.get(position) else return false
  would_save = earned(voucher, eligible_spend(lines, voucher)) > 0
  match reason {
    :excluded_by(rival) => would_save
      and is_rival_in_use(vouchers, owners, voucher, rival)
      and every other in 0..rival { not is_rival_in_use(vouchers, owners, voucher, other) }
    :outbid => would_save
      and (every other in 0..vouchers.size {
        not is_rival_in_use(vouchers, owners, voucher, other)
      })
      and earned(voucher, unclaimed_spend(lines, owners, voucher)) == 0
    else => is_reason_alone(lines, voucher, reason)
  }
}

pub spec fn is_rival_in_use(
  vouchers: [Voucher],
  owners: [Size?],
  voucher: Voucher,
  other: Int,
) -> Bool {
  is_used(owners, other) and vouchers.get(other) is some(rival) and not can_combine(voucher, rival)
}

// What the voucher's eligible lines cost, of those that have no voucher.
pub spec fn unclaimed_spend(lines: [Line], owners: [Size?], voucher: Voucher) -> Int {
  range_list(0, lines.size)
    .sum(i => if is_unclaimed(lines, owners, voucher, i) { lines.get(i)?.price else 0 } else { 0 })
}

pub spec fn is_unclaimed(lines: [Line], owners: [Size?], voucher: Voucher, i: Int) -> Bool {
  0 <= i < min(lines.size, owners.size) and owners[i] is none and is_eligible(voucher, lines[i])
}

// The lines and the vouchers each account for the whole saving. No line costs less than nothing or
// more than its price, and only a line with a voucher costs less than its price.
pub spec fn adds_up(lines: [Line], division: Division) -> Bool {
  division.shares.size == lines.size
    and division.shares.sum(share => share.saving) == division.saving
    and division.outcomes.sum(outcome => saved_by(outcome)) == division.saving
    and division.total == lines.sum(line => line.price) - division.saving
    and every i, share in division.shares {
      0 <= share.saving <= lines[i].price and (share.saving == 0 or share.voucher is not none)
    }
}

// Each voucher's saving goes to its own lines, in proportion to their prices.
pub spec fn shares_by_price(lines: [Line], division: Division, rounding: Rounding) -> Bool {
  owners = division.shares.map(share => share.voucher)
  every position, outcome in division.outcomes {
    if outcome is :used(amount) {
      is_shared_by_price(lines, owners, division.shares, position, amount, rounding)
    }
  }
}

// The shares of the voucher's lines add up to the amount, and each is under a rupiah away from its
// exact proportion, or under a hundred if round shares were asked for.
pub spec fn is_shared_by_price(
  lines: [Line],
  owners: [Size?],
  shares: [Share],
  position: Int,
  amount: Int,
  rounding: Rounding,
) -> Bool {
  spend = own_spend(lines, owners, position)
  limit = if rounding is :hundreds { 100 * spend } else { spend }
  shares.size == lines.size
    and owners.size == lines.size
    and own_shares(owners, shares, position) == amount
    and (rounding is :rupiah or is_in_hundreds(lines, owners, shares, position, amount))
    and every i, share in shares {
      if owners[i] == position {
        -limit < share.saving * spend - amount * lines[i].price < limit
      }
    }
}

// The voucher's shares are the nearest hundreds, if those add up to the amount and none is over its
// price. In any case, at most one of them is odd.
pub spec fn is_in_hundreds(
  lines: [Line],
  owners: [Size?],
  shares: [Share],
  position: Int,
  amount: Int,
) -> Bool {
  if shares.size != lines.size or owners.size != lines.size { return false }
  spend = own_spend(lines, owners, position)
  nearest_fit = nearest_sum(lines, owners, position, amount, lines.size) == amount
    and every i, line in lines {
      if owners[i] == position { nearest_hundred(amount, line.price, spend) <= line.price }
    }

  every i, share in shares {
    if owners[i] == position {
      (not nearest_fit or share.saving == nearest_hundred(amount, lines[i].price, spend))
        and every j in 0..i {
          owners[j] != position
            or not is_odd(share.saving, lines[i].price)
            or not is_odd(shares[j].saving, lines[j].price)
        }
    }
  }
}

// What the nearest hundreds come to, for the voucher's lines among the first `count`.
pub spec fn nearest_sum(
  lines: [Line],
  owners: [Size?],
  position: Int,
  amount: Int,
  count: Int,
) -> Int {
  spend = own_spend(lines, owners, position)
  range_list(0, count)
    .sum(i => nearest_hundred(amount, own_price(lines, owners, position, i), spend))
}

// A price's exact proportion of the amount, to the nearest hundred. Halfway goes up.
pub spec fn nearest_hundred(amount: Int, price: Int, spend: Int) -> Int {
  opaque

  claim if spend > 0 {
    result % 100 == 0 and -50 * spend < result * spend - amount * price <= 50 * spend
  }

  claim if price == 0 { result == 0 }

  if spend > 0 { 100 * (amount * price + 50 * spend).floor_div(100 * spend) } else { 0 }
}

// The share isn't round, and doesn't make its line free.
pub spec fn is_odd(share: Int, price: Int) -> Bool { share % 100 != 0 and share != price }

pub spec fn own_shares(owners: [Size?], shares: [Share], position: Int) -> Int {
  range_list(0, owners.size).sum(i => {
    if 0 <= i < min(shares.size, owners.size) and owners[i] == position {
      shares[i].saving
    } else {
      0
    }
  })
}

// What the lines that have this voucher cost.
pub spec fn own_spend(lines: [Line], owners: [Size?], position: Int) -> Int {
  range_list(0, lines.size).sum(i => own_price(lines, owners, position, i))
}

pub spec fn own_price(lines: [Line], owners: [Size?], position: Int, i: Int) -> Int {
  if 0 <= i < min(lines.size, owners.size) and owners[i] == position { lines[i].price } else { 0 }
}

pub spec fn has_no_rival(vouchers: [Voucher], owners: [Size?], position: Size) -> Bool {
  position < vouchers.size and every other, voucher in vouchers {
    if other != position and owners.has(other) { can_combine(voucher, vouchers[position]) }
  }
}

pub spec fn saved_by(outcome: Outcome) -> Int {
  if outcome is :used(amount) { amount } else { 0 }
}
