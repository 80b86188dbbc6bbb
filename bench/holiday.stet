// Times `divide` on 2,000 checkouts of a holiday sale, one after another. The digest covers every
// field of every answer, so two builds that print the same one have given the same answers.
import random
import vouchers
import ./sale { checkout_count }

fn main() {
  var rng = random.new(sale.seed), times = List<Duration>(), total = 0s, answers = ""
  for _ in 0..checkout_count {
    checkout = sale.checkout(edit rng)
    start = Clock.monotonic()
    division = vouchers.divide(checkout.lines, checkout.wallet)
    time = Clock.monotonic() - start
    times.push(time)
    total += time
    answers = sale.digest_with(answers, division)
  }

  times.sort()
  Console.print("digest {answers.first_bytes(16)}")
  (median, slow) = (times[checkout_count / 2], times[checkout_count * 99 / 100])
  Log.line("{total} in all, median {median}, 99th percentile {slow}")
}
