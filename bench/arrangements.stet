// arrangements CARTS
//
// Times that many full carts for each arrangement in shops.stet, with drawn prices, fees, terms and
// listings. One that's still being divided after a second is stopped, and the exit code is then 1.
import random
import tasks
import vouchers
import ../tests/checkouts { Checkout }
import ./shops { Arrangement }

const limits = tasks.Limits { cpu: :total(1s) }

fn main() -> u8 {
  cart_count = count_argument() else {
    Log.line("usage: arrangements CARTS")
    return 2
  }

  var stopped = 0
  for arrangement in Arrangement.all { stopped += report(arrangement, cart_count) }
  if stopped == 0 { 0 } else { 1 }
}

// Returns how many were stopped.
fn report(arrangement: Arrangement, cart_count: Size) -> Int {
  var times = List<Duration>(), stopped = 0
  for seed in 0..cart_count {
    var rng = random.new(seed)
    checkout = arrangement.sale().varied(edit rng)
    start = Clock.monotonic()
    _ = tasks.isolated(limits: limits, () => saving_on(checkout)) catch tasks.StopReport(_) {
      stopped += 1
    }

    times.push(Clock.monotonic() - start)
  }

  times.sort()
  (median, slowest) = (times[cart_count / 2], times[cart_count - 1])
  title = arrangement.title.pad_end(39)
  Console.print("{title} median {median}  slowest {slowest}  stopped {stopped}")
  stopped
}

fn saving_on(checkout: Checkout) -> Int {
  if checkout.parcels.is_empty() {
    return vouchers.divide(checkout.lines, checkout.wallet).saving
  }

  vouchers.divide_with_parcels(checkout.lines, checkout.parcels, checkout.wallet).saving
}

fn count_argument() -> Size? {
  [argument] = Env.args() else return none
  count = try Size.of(try argument.to_int())
  if count > 0 { count } else { none }
}
