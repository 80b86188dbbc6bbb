// Explains why a voucher went unused.
import ./terms { Spend, Voucher }

// The first of these that applies is the one given.
pub type Reason =
  | no_eligible_lines
  // All of its eligible lines together are this many rupiah short of its minimum.
  | below_minimum(Int)
  // It would take nothing off even with all of its eligible lines, as when a rate rounds to 0.
  | saves_nothing
  // It can't be combined with the voucher at this position, which is the first such one in use.
  | excluded_by(Size)
  // Other vouchers have lines that it needs, and giving it those wouldn't save any more.
  | outbid

// Returns why a voucher would go unused if it had no rival in use. `spend` is what all of its
// eligible lines cost, or none if it has none.
pub inline fn why_unused(voucher: Voucher, spend: Spend?) -> Reason {
  total = spend else return :no_eligible_lines
  if total < voucher.minimum { return :below_minimum(voucher.minimum - total) }
  if voucher.saving_on(total) == 0 { :saves_nothing } else { :outbid }
}
