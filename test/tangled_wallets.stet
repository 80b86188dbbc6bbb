// Checks that a full cart gets its answer in good time, with a hundred vouchers of about the same
// worth whose exclusions overlap. No test of answers would notice a search that had become slow.
import random
import vouchers
import ../bench/tangles
import ../bench/timing { Stopwatch }

const wallet_count = 100

// This is over ten times what the slowest takes.
const time_limit = 3s

fn main() -> u8 {
  var stopwatch = Stopwatch.new(time_limit)
  for seed in 0..wallet_count {
    var rng = random.new(seed)
    checkout = tangles.checkout(edit rng, vouchers.max_lines, 100)
    _ = stopwatch.time(() => vouchers.divide(checkout.lines, checkout.wallet))
  }

  stopwatch.report("{wallet_count} tangled wallets")
  if stopwatch.stopped == 0 { 0 } else { 1 }
}
