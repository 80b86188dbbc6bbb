// The rules that `divide_with_parcels` claims to keep, in terms of what a caller passes in and gets
// back. None of this is compiled. owners[i] is the position of line i's voucher, and
// parcel_owners[k] is that of parcel k's. src/rules.stet has the rules for goods.
import ./parcels { Parcel }
import ./reasons { Reason, is_reason_alone }
import ./receipt { DivisionWithParcels, Rounding, Share }
import ./rules { has_no_rival, is_shared_by_price, is_used, own_spend, used_count }
import ./terms { Line, Voucher, can_combine, earned, is_covered }

pub spec data Order { lines: List<Line>, parcels: List<Parcel>, vouchers: List<Voucher> }

// Each kind of voucher keeps its terms, and none in use clashes with one of the other kind.
pub spec fn Order.keeps_terms(self, owners: [Size?], parcel_owners: [Size?]) -> Bool {
  rules.keeps_terms(@lines, @vouchers, owners)
    and @keeps_delivery_terms(parcel_owners)
    and every a, for_goods in @vouchers {
      every b, for_fees in @vouchers {
        if is_used(owners, a) and is_used(parcel_owners, b) { can_combine(for_goods, for_fees) }
      }
    }
}

// Every voucher that has a parcel may have it, meets its minimum from the goods in its own parcels,
// and clashes with no other voucher that has one.
pub spec fn Order.keeps_delivery_terms(self, parcel_owners: [Size?]) -> Bool {
  parcel_owners.size == @parcels.size and every k, owner in parcel_owners {
    if owner is some(position) {
      position < @vouchers.size
        and @may_have(@vouchers[position], k)
        and @own_goods(parcel_owners, position, @vouchers[position]) >= @vouchers[position].minimum
        and has_no_rival(@vouchers, parcel_owners, position)
    }
  }
}

// It's a delivery voucher, and parcel k holds a line that it covers.
pub spec fn Order.may_have(self, voucher: Voucher, k: Int) -> Bool {
  voucher.is_for_delivery and any i in 0..@lines.size { @counts(voucher, k, i) }
}

// Line i is in parcel k, and the voucher covers it.
pub spec fn Order.counts(self, voucher: Voucher, k: Int, i: Int) -> Bool {
  @parcels.get(k) is some(parcel)
    and @lines.get(i) is some(line)
    and (any named in parcel.lines { named == i })
    and is_covered(voucher, line)
}

// What the lines that count for the voucher cost in parcel k, before any discount.
pub spec fn Order.goods_in(self, voucher: Voucher, k: Int) -> Int {
  opaque

  claim result >= 0

  range_list(0, @lines.size)
    .sum(i => if @counts(voucher, k, i) { @lines.get(i)?.price else 0 } else { 0 })
}

pub spec fn Order.own_goods(self, parcel_owners: [Size?], position: Int, voucher: Voucher) -> Int {
  range_list(0, @parcels.size).sum(k => {
    if parcel_owners.get(k) is some(owner) and owner == position {
      @goods_in(voucher, k)
    } else {
      0
    }
  })
}

// A line for each parcel, whose price is the fee.
pub spec fn Order.fees(self) -> [Line] {
  opaque

  claim result.size == @parcels.size
    and every k, line in result { line.price == @parcels[k].fee and line.tags.size == 0 }

  @parcels.map(parcel => Line { price: parcel.fee })
}

// What a voucher that has met its minimum takes off these fees.
pub spec fn off_fees(voucher: Voucher, fees: Int) -> Int {
  earned(Voucher { ..voucher, minimum: 0 }, fees)
}

pub spec fn Order.own_delivery_saving(self, parcel_owners: [Size?], position: Int) -> Int {
  voucher = @vouchers.get(position) else return 0
  off_fees(voucher, own_spend(@fees(), parcel_owners, position))
}

pub spec fn Order.delivery_saving(self, parcel_owners: [Size?]) -> Int {
  range_list(0, @vouchers.size).sum(position => @own_delivery_saving(parcel_owners, position))
}

pub spec fn Order.saving(self, owners: [Size?], parcel_owners: [Size?]) -> Int {
  rules.saving_of(@lines, @vouchers, owners) + @delivery_saving(parcel_owners)
}

pub spec fn Order.used_count(self, owners: [Size?], parcel_owners: [Size?]) -> Int {
  used_count(@vouchers.size, owners) + used_count(@vouchers.size, parcel_owners)
}

// No other way to give out the lines and the parcels that keeps the terms saves more, or as much
// with fewer vouchers.
pub spec fn Order.is_best(self, owners: [Size?], parcel_owners: [Size?]) -> Bool {
  every others: List<Size?> {
    every parcel_others: List<Size?> {
      if @keeps_terms(others, parcel_others) {
        @is_as_good(owners, parcel_owners, others, parcel_others)
      }
    }
  }
}

pub spec fn Order.is_as_good(
  self,
  owners: [Size?],
  parcel_owners: [Size?],
  others: [Size?],
  parcel_others: [Size?],
) -> Bool {
  lead = @saving(owners, parcel_owners) - @saving(others, parcel_others)
  lead > 0
    or (lead == 0 and @used_count(owners, parcel_owners) <= @used_count(others, parcel_others))
}

// A voucher is reported as used exactly when it has a line or a parcel. It then saves what those
// earn, which is at least a rupiah, and that's shared among them by price or by fee.
pub spec fn Order.reports_each_voucher(
  self,
  division: DivisionWithParcels,
  rounding: Rounding,
) -> Bool {
  (owners, parcel_owners) = (owners_in(division.shares), owners_in(division.parcel_shares))
  division.outcomes.size == @vouchers.size and every position, outcome in division.outcomes {
    match outcome {
      :used(amount) => amount > 0
        and if @vouchers[position].is_for_delivery {
          is_used(parcel_owners, position)
            and amount == @own_delivery_saving(parcel_owners, position)
            and is_shared_by_price(
              @fees(),
              parcel_owners,
              division.parcel_shares,
              position,
              amount,
              rounding,
            )
        } else {
          is_used(owners, position)
            and amount == rules.own_saving(@lines, @vouchers, owners, position)
            and is_shared_by_price(@lines, owners, division.shares, position, amount, rounding)
        }
      :unused(reason) => not is_used(owners, position)
        and not is_used(parcel_owners, position)
        and @is_true_reason(owners, parcel_owners, position, reason)
    }
  }
}

pub spec fn owners_in(shares: [Share]) -> [Size?] { shares.map(share => share.voucher) }

// No two of these can be true at once, so this also says which reason is given.
pub spec fn Order.is_true_reason(
  self,
  owners: [Size?],
  parcel_owners: [Size?],
  position: Int,
  reason: Reason,
) -> Bool {
  voucher = @vouchers.get(position) else return false
  would_save = @is_reason_alone(voucher, :outbid)
  match reason {
    :excluded_by(rival) => would_save
      and @is_rival_in_use(owners, parcel_owners, voucher, rival)
      and every other in 0..rival { not @is_rival_in_use(owners, parcel_owners, voucher, other) }
    :outbid => would_save
      and (every other in 0..@vouchers.size {
        not @is_rival_in_use(owners, parcel_owners, voucher, other)
      })
      and if voucher.is_for_delivery {
        @open_saving(parcel_owners, voucher) == 0
      } else {
        earned(voucher, rules.unclaimed_spend(@lines, owners, voucher)) == 0
      }
    else => @is_reason_alone(voucher, reason)
  }
}

pub spec fn Order.is_rival_in_use(
  self,
  owners: [Size?],
  parcel_owners: [Size?],
  voucher: Voucher,
  other: Int,
) -> Bool {
  rules.is_rival_in_use(@vouchers, owners, voucher, other)
    or rules.is_rival_in_use(@vouchers, parcel_owners, voucher, other)
}

// The reason is true of the voucher, if it has no rival in use.
pub spec fn Order.is_reason_alone(self, voucher: Voucher, reason: Reason) -> Bool {
  if not voucher.is_for_delivery { return is_reason_alone(@lines, voucher, reason) }
  has_goods = any k in 0..@parcels.size { @may_have(voucher, k) }
  (goods, saving) = (@open_goods([], voucher), @open_saving([], voucher))
  match reason {
    :no_eligible_lines => not has_goods
    :below_minimum(shortfall) =>
      has_goods and shortfall > 0 and goods + shortfall == voucher.minimum
    :saves_nothing => has_goods and goods >= voucher.minimum and saving == 0
    :excluded_by(_) => false
    :outbid => saving > 0
  }
}

// The voucher may have parcel k, and no other has it. With no owners, that's every one it may have.
pub spec fn Order.is_open(self, parcel_owners: [Size?], voucher: Voucher, k: Int) -> Bool {
  @may_have(voucher, k) and not (0 <= k < parcel_owners.size and parcel_owners[k] is not none)
}

pub spec fn Order.open_goods(self, parcel_owners: [Size?], voucher: Voucher) -> Int {
  range_list(0, @parcels.size)
    .sum(k => if @is_open(parcel_owners, voucher, k) { @goods_in(voucher, k) } else { 0 })
}

pub spec fn Order.open_fees(self, parcel_owners: [Size?], voucher: Voucher) -> Int {
  range_list(0, @parcels.size)
    .sum(k => if @is_open(parcel_owners, voucher, k) { @parcels.get(k)?.fee else 0 } else { 0 })
}

// What the voucher would save with all of those parcels.
pub spec fn Order.open_saving(self, parcel_owners: [Size?], voucher: Voucher) -> Int {
  if @open_goods(parcel_owners, voucher) < voucher.minimum { return 0 }
  off_fees(voucher, @open_fees(parcel_owners, voucher))
}

// The shares and the vouchers each account for the whole saving, and the parcels' shares for the
// part that's on delivery.
pub spec fn Order.adds_up(self, division: DivisionWithParcels) -> Bool {
  division.parcel_shares.sum(share => share.saving) == division.delivery_saving
    and division.shares.sum(share => share.saving) + division.delivery_saving == division.saving
    and division.outcomes.sum(outcome => rules.saved_by(outcome)) == division.saving
    and division.total
      == @lines.sum(line => line.price) + @parcels.sum(parcel => parcel.fee) - division.saving
    and are_within_prices(division.shares, @lines)
    and are_within_prices(division.parcel_shares, @fees())
}

// Nothing costs less than nothing or more than its price, and only what has a voucher costs less
// than its price.
pub spec fn are_within_prices(shares: [Share], lines: [Line]) -> Bool {
  shares.size == lines.size and every i, share in shares {
    0 <= share.saving <= lines[i].price and (share.saving == 0 or share.voucher is not none)
  }
}
