// Checks that a full cart gets its answer in good time, with a hundred vouchers of about the same
// worth whose exclusions overlap. No test of answers would notice a search that had become slow.
import random
import tasks
import vouchers
import ../bench/tangles

const wallet_count = 100

// This is over ten times what the slowest takes.
const limits = tasks.Limits { cpu: :total(3s) }

fn main() -> u8 {
  var slowest = 0s, failures = 0
  for seed in 0..wallet_count {
    var rng = random.new(seed)
    checkout = tangles.checkout(edit rng, vouchers.max_lines, 100)
    start = Clock.monotonic()
    _ = tasks.isolated(
      limits: limits,
      () => vouchers.divide(checkout.lines, checkout.wallet),
    ) catch tasks.StopReport(report) {
      Console.print("wallet {seed} got no answer: {report}")
      failures += 1
      continue
    }

    slowest = max(slowest, Clock.monotonic() - start)
  }

  Console.print("{failures} of {wallet_count} got no answer, and the slowest other took {slowest}")
  if failures == 0 { 0 } else { 1 }
}
