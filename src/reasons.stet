// Explains why a voucher went unused.
import ./terms { Line, Spend, Voucher, earned, is_eligible }

// The first of these that applies is the one given.
pub type Reason =
  | no_eligible_lines
  // All of its eligible lines together are this many rupiah short of its minimum.
  | below_minimum(Int)
  // It would take nothing off even with all of its eligible lines, as when a rate rounds to 0.
  | saves_nothing
  // It can't be combined with the voucher at this position, which is the first such one in use.
  | excluded_by(Size)
  // Other vouchers have lines or parcels that it needs, and giving it those wouldn't save any more.
  | outbid

// Returns why a voucher would go unused if it had no rival in use. `spend` is what all of its
// eligible lines cost, or none if it has none.
pub inline fn why_unused(voucher: Voucher, spend: Spend?) -> Reason {
  total = spend else return :no_eligible_lines
  if total < voucher.minimum { return :below_minimum(voucher.minimum - total) }
  if voucher.saving_on(total) == 0 { :saves_nothing } else { :outbid }
}

// The claims are written in terms of these definitions, which are never compiled.

// The reason is true of the voucher, if it has no rival in use.
pub spec fn is_reason_alone(lines: [Line], voucher: Voucher, reason: Reason) -> Bool {
  has_goods = any line in lines { is_eligible(voucher, line) }
  spend = eligible_spend(lines, voucher)
  match reason {
    :no_eligible_lines => not has_goods
    :below_minimum(shortfall) =>
      has_goods and shortfall > 0 and spend + shortfall == voucher.minimum
    :saves_nothing => has_goods and spend >= voucher.minimum and earned(voucher, spend) == 0
    :excluded_by(_) => false
    :outbid => earned(voucher, spend) > 0
  }
}

// What all of a voucher's eligible lines cost.
pub spec fn eligible_spend(lines: [Line], voucher: Voucher) -> Int {
  range_list(0, lines.size).sum(i => {
    if lines.get(i) is some(line) and is_eligible(voucher, line) { line.price } else { 0 }
  })
}
