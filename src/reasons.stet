// Explains why a voucher went unused.
import ./terms { Line, Voucher, max_lines }

// The first of these that applies is the one given.
pub type Reason =
  | no_eligible_lines
  // All of its eligible lines together are this many rupiah short of its minimum.
  | below_minimum(Int)
  // It would take nothing off even with all of its eligible lines, as when a rate rounds to 0.
  | saves_nothing
  // It can't be combined with the voucher at this position, which is the first such one in use.
  | excluded_by(Size)
  // Other vouchers have lines that it needs, and giving it those wouldn't save any more.
  | outbid

// This is for a voucher that the best division leaves out. `rival` is the position of a voucher in
// use that clashes with it.
pub fn why_unused(lines: [Line], voucher: Voucher, rival: Size? = none) -> Reason {
  require lines.size <= max_lines

  if not lines.any(line => voucher.covers(line)) { return :no_eligible_lines }
  spend = lines.sum(line => if voucher.covers(line) { line.price } else { 0 })
  if spend < voucher.minimum { return :below_minimum(voucher.minimum - spend) }
  if voucher.saving_on(spend) == 0 { return :saves_nothing }
  if rival is some(position) { :excluded_by(position) } else { :outbid }
}
