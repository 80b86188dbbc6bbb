// arrangements CARTS
//
// Times that many full carts for each arrangement in shops.stet, with drawn prices, fees, terms and
// listings. One that's still being divided after a second is stopped, and the exit code is then 1.
import random
import vouchers
import ../tests/checkouts { Checkout }
import ./shops { Arrangement }
import ./timing { Stopwatch, count_argument }

fn main() -> u8 {
  cart_count = count_argument(least: 1) else {
    Log.line("usage: arrangements CARTS")
    return 2
  }

  var stopped = 0
  for arrangement in Arrangement.all {
    var stopwatch = Stopwatch.new(limit: 1s)
    for seed in 0..cart_count {
      var rng = random.new(seed)
      checkout = arrangement.sale().varied(edit rng)
      _ = stopwatch.time(() => saving_on(checkout))
    }

    stopwatch.report(arrangement.title)
    stopped += stopwatch.stopped
  }

  if stopped == 0 { 0 } else { 1 }
}

fn saving_on(checkout: Checkout) -> Int {
  if checkout.parcels.is_empty() {
    return vouchers.divide(checkout.lines, checkout.wallet).saving
  }

  vouchers.divide_with_parcels(checkout.lines, checkout.parcels, checkout.wallet).saving
}
