// Turns the choice of each line's voucher into money.
import decimal
import ./delivery { Delivery, fees_have_the_same_terms, fees_save_the_same }
import ./delivery_rules { Order, owners_in }
import ./hundreds
import ./reasons { Reason }
import ./rules {
  adds_up, is_shared_by_price, keeps_terms, nearest_hundred, own_price, own_shares, own_spend,
  reports_each_voucher, saved_by, shares_by_price,
}
import ./terms { Line, Spend, Voucher, earned, max_lines }

pub data Division {
  // What the vouchers take off the cart, in rupiah.
  saving: Int,
  // What's left to pay.
  total: Int,
  // One for each line, in the cart's order.
  shares: List<Share>,
  // One for each voucher, in the order in which they were offered.
  outcomes: List<Outcome>,
}

// It's a type of its own, so that a Division stays as programs without parcels know it.
pub data DivisionWithParcels {
  // What the vouchers take off the goods and the fees together, in rupiah.
  saving: Int,
  // The part of that which comes off the fees.
  delivery_saving: Int,
  // What's left to pay, with the fees.
  total: Int,
  // One for each line, in the cart's order. They hold only savings on goods.
  shares: List<Share>,
  // One for each parcel, in the order in which they were given.
  parcel_shares: List<Share>,
  // One for each voucher, in the order in which they were offered.
  outcomes: List<Outcome>,
}

// The position of a line's or a parcel's voucher among those offered, and how much comes off its
// price or fee.
pub data Share { voucher: Size?, saving: Int }

// A voucher that's used comes with what it saved.
pub type Outcome = used(Int) | unused(Reason)

// Whether shares are in whole rupiah, or in hundreds as far as they can be and still add up.
pub type Rounding = rupiah | hundreds

// owners[i] is the position of line i's voucher, and `reasons` has one for each voucher, in case it
// has no line.
pub fn settle(
  lines: [Line],
  vouchers: [Voucher],
  owners: [Size?],
  reasons: [Reason],
  rounding: Rounding,
) -> Division {
  require lines.size <= max_lines, owners.size == lines.size, reasons.size == vouchers.size
  proved require keeps_terms(lines, vouchers, owners), rules.wastes_none(lines, vouchers, owners)
  claim never panics
  claim result.shares.map(share => share.voucher) == owners
  claim reports_each_voucher(lines, vouchers, owners, result.outcomes)
  claim result.saving == rules.saving_of(lines, vouchers, owners)
  claim every position, outcome in result.outcomes {
    if outcome is :unused(reason) { reason == reasons[position] }
  }

  claim adds_up(lines, result)
  claim shares_by_price(lines, result, rounding)
  claim 0 <= result.saving and 0 <= result.total
  claim result.saving + result.total <= max_lines * terms.max_rupiah

  used = in_use(owners)
  var shares = owners.map(owner => Share { voucher: owner, saving: 0 })
  var outcomes = reasons.map(reason => Outcome.unused(reason)), saving = 0
  for done, position in used {
    invariant shares.size == lines.size and shares.sum(share => share.saving) == saving
    invariant every i, share in shares {
      share.voucher == owners[i]
        and 0 <= share.saving <= lines[i].price
        and (share.saving == 0 or (share.voucher is some(owner) and used[..done].has(owner)))
    }

    invariant outcomes.size == vouchers.size
      and outcomes.sum(outcome => saved_by(outcome)) == saving
    invariant every other, outcome in outcomes {
      match outcome {
        :used(amount) => used[..done].has(other)
          and amount == earned(vouchers[other], own_spend(lines, owners, other))
          and is_shared_by_price(lines, owners, shares, other, amount, rounding)
        :unused(reason) => reason == reasons[other] and not used[..done].has(other)
      }
    }

    amount = vouchers[position].saving_on(spend_of(lines, owners, position))
    spec before = shares
    add_by_price(edit shares, amount, lines, owners, position, rounding)
    prove every other in 0..vouchers.size {
      if other != position {
        own_shares(owners, shares, other) == own_shares(owners, before, other)
      }
    }

    prove shares.sum(share => share.saving) <= max_lines * terms.max_rupiah
    outcomes[position] = :used(amount)
    saving += amount
  }

  prove every position, outcome in outcomes {
    saved_by(outcome) == rules.own_saving(lines, vouchers, owners, position)
  }

  Division { saving, total: lines.sum(line => line.price) - saving, shares, outcomes }
}

// Settles the goods and the fees as two carts, and joins their receipts. parcel_owners[k] is the
// position of parcel k's voucher.
pub fn settle_both(
  lines: [Line],
  vouchers: [Voucher],
  delivery: Delivery,
  owners: [Size?],
  parcel_owners: [Size?],
  reasons: [Reason],
  rounding: Rounding,
) -> DivisionWithParcels {
  spec order = Order { lines, parcels: delivery.parcels, vouchers }
  require lines.size <= max_lines, reasons.size == vouchers.size
  proved require delivery.is_for(order), order.keeps_terms(owners, parcel_owners)
  proved require rules.wastes_none(lines, vouchers, owners)
  proved require rules.wastes_none(delivery.fees, delivery.rewritten, parcel_owners)
  proved require every position, reason in reasons {
    rules.is_used(owners, position)
      or rules.is_used(parcel_owners, position)
      or order.is_true_reason(owners, parcel_owners, position, reason)
  }

  claim never panics
  claim owners_in(result.shares) == owners and owners_in(result.parcel_shares) == parcel_owners
  claim result.saving == order.saving(owners, parcel_owners)
  claim result.delivery_saving == order.delivery_saving(parcel_owners)
  claim every position, outcome in result.outcomes {
    if outcome is :unused(reason) { reason == reasons[position] }
  }

  claim order.reports_each_voucher(result, rounding)
  claim order.adds_up(result)

  proof fees_have_the_same_terms(delivery, order, parcel_owners)
  proof fees_save_the_same(delivery, order, parcel_owners)
  goods = settle(lines, vouchers, owners, reasons, rounding)
  fees = settle(delivery.fees, delivery.rewritten, parcel_owners, reasons, rounding)
  outcomes = List.filled_by(vouchers.size, i => {
    if vouchers[i].is_for_delivery { fees.outcomes[i] } else { goods.outcomes[i] }
  })

  prove every position, voucher in vouchers {
    not rules.is_used(if voucher.is_for_delivery { owners } else { parcel_owners }, position)
  }

  prove every position, outcome in outcomes {
    saved_by(outcome) == saved_by(goods.outcomes[position]) + saved_by(fees.outcomes[position])
  }

  prove outcomes.sum(outcome => saved_by(outcome)) == goods.saving + fees.saving
  DivisionWithParcels {
    saving: goods.saving + fees.saving,
    delivery_saving: fees.saving,
    total: goods.total + fees.total,
    shares: goods.shares,
    parcel_shares: fees.shares,
    outcomes,
  }
}

// Returns the position of each voucher that has a line, once.
fn in_use(owners: [Size?]) -> List<Size> {
  claim every position: Size { result.has(position) == owners.has(position) }
  claim every k, position in result { not result[..k].has(position) }

  var used = List<Size>()
  used.reserve(owners.size)
  for owner in owners {
    if owner is some(position) and not used.has(position) { used.push(position) }
  }

  used
}

// Spreads an amount over a voucher's lines in proportion to their prices. Whole rupiah go by the
// largest remainder method.
fn add_by_price(
  edit shares: [Share],
  amount: Int,
  lines: [Line],
  owners: [Size?],
  position: Size,
  rounding: Rounding,
) {
  require lines.size <= max_lines, shares.size == lines.size, owners.size == lines.size
  proved require 0 < amount <= own_spend(lines, owners, position)
  proved require every i, share in shares {
    if owners[i] == position { share.saving == 0 }
  }

  claim never panics

  claim is_shared_by_price(lines, owners, shares, position, amount, rounding)
  claim shares.sum(share => share.saving) == (old shares).sum(share => share.saving) + amount
  claim every i, share in shares {
    share.voucher == (old shares)[i].voucher
      and 0 <= share.saving - (old shares)[i].saving <= own_price(lines, owners, position, i)
  }

  spec spend = own_spend(lines, owners, position)
  var own = [0; max_lines], prices = [0; max_lines], count = 0
  for i, owner in owners {
    invariant 0 <= count <= i
    invariant prices[..count].sum()
      == range_list(0, i).sum(j => own_price(lines, owners, position, j))
    invariant prices[..count].sum(price => nearest_hundred(amount, price, spend))
      == rules.nearest_sum(lines, owners, position, amount, i)
    invariant every k in 0..count {
      0 <= own[k] < i and owners[own[k]] == position and prices[k] == lines[own[k]].price
    }

    invariant every k in 0..count {
      every earlier in 0..k { own[earlier] < own[k] }
    }

    invariant every j in 0..i {
      if owners[j] == position {
        any k in 0..count { own[k] == j }
      }
    }

    if owner == position {
      (own[count], prices[count]) = (i, lines[i].price)
      count += 1
    }
  }

  if count == 1 {
    shares[own[0]].saving += amount
    proof own_shares_change(owners, old shares, shares, position)
    return
  }

  parts = match rounding {
    :rupiah =>
      decimal.split_by_weights(amount, prices[..count]) else panic("a used voucher has a paid line")
    :hundreds => hundreds.split(amount, prices[..count])
  }

  prove every k, part in parts { 0 <= part <= prices[k] }
  for k, part in parts {
    invariant shares.sum(share => share.saving)
      == (old shares).sum(share => share.saving) + parts[..k].sum()
    invariant every later in k..count { shares[own[later]] == (old shares)[own[later]] }
    invariant every earlier in 0..k { shares[own[earlier]].saving == parts[earlier] }
    invariant every i, share in shares {
      share.voucher == (old shares)[i].voucher
        and 0 <= share.saving - (old shares)[i].saving <= own_price(lines, owners, position, i)
    }

    shares[own[k]].saving += part
  }

  proof own_shares_change(owners, old shares, shares, position)
  proof parts_become_shares(
    lines,
    owners,
    shares,
    position,
    amount,
    rounding,
    own[..count],
    prices[..count],
    parts,
  )
}

// What holds of the parts holds of the voucher's shares. own[k] is the line that got parts[k].
proof fn parts_become_shares(
  lines: [Line],
  owners: [Size?],
  shares: [Share],
  position: Int,
  amount: Int,
  rounding: Rounding,
  own: [Int],
  prices: [Int],
  parts: [Int],
) {
  spec spend = own_spend(lines, owners, position)
  spec limit = if rounding is :hundreds { 100 * spend } else { spend }

  require shares.size == lines.size, owners.size == lines.size
  require prices.size == own.size, parts.size == own.size
  require every k, i in own {
    0 <= i < lines.size
      and owners[i] == position
      and prices[k] == lines[i].price
      and parts[k] == shares[i].saving
  }

  require every i, owner in owners {
    if owner == position {
      any k in 0..own.size { own[k] == i }
    }
  }

  require own_shares(owners, shares, position) == amount, prices.sum() == spend
  require prices.sum(price => nearest_hundred(amount, price, spend))
    == rules.nearest_sum(lines, owners, position, amount, lines.size)
  require every k, part in parts { -limit < part * spend - amount * prices[k] < limit }
  require rounding is :rupiah or hundreds.are_round(parts, amount, prices)

  claim is_shared_by_price(lines, owners, shares, position, amount, rounding)
}

proof fn own_shares_change(owners: [Size?], before: [Share], after: [Share], position: Int) {
  require before.size == owners.size, after.size == owners.size
  require every i, owner in owners {
    if owner == position { before[i].saving == 0 } else { after[i].saving == before[i].saving }
  }

  claim own_shares(owners, after, position)
    == after.sum(share => share.saving) - before.sum(share => share.saving)
}

// Returns what the lines that have this voucher cost.
inline fn spend_of(lines: [Line], owners: [Size?], position: Size) -> Spend {
  require lines.size <= max_lines, owners.size == lines.size
  claim result == own_spend(lines, owners, position)

  var spend = 0
  for i, line in lines { spend += line.price * Int(owners[i] == position) }
  spend
}
