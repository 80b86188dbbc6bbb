// delivery CARTS
//
// Times `divide_with_parcels` on that many full carts for each mix of a hundred vouchers, in six
// parcels and in fourteen. One that's still being divided after ten seconds is stopped.
import random
import vouchers { divide_with_parcels }
import ./mixes { Mix }
import ./timing { Stopwatch, count_argument }

fn main() -> u8 {
  cart_count = count_argument(least: 1) else {
    Log.line("usage: delivery CARTS")
    return 2
  }

  for mix in Mix.all {
    for parcel_count in [6, 14] { time_mix(mix, parcel_count, cart_count) }
  }

  0
}

fn time_mix(mix: Mix, parcel_count: Size, cart_count: Size) {
  var stopwatch = Stopwatch.new(limit: 10s)
  for seed in 0..cart_count {
    var rng = random.new(seed)
    checkout = mix.checkout(edit rng, parcel_count, 100)
    _ = stopwatch.time(() => divide_with_parcels(checkout.lines, checkout.parcels, checkout.wallet))
  }

  stopwatch.report("{mix.title}, {parcel_count} parcels")
}
