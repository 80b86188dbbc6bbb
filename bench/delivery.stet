// Times `divide_with_parcels` on a hundred full carts for each mix of a hundred vouchers, in six
// parcels and in fourteen.
import random
import vouchers
import ./orders { Mix }

const order_count = 100

fn main() {
  for mix in Mix.all {
    for parcel_count in [6, 14] {
      var times = List<Duration>(), saved = 0
      for seed in 0..order_count {
        var rng = random.new(seed)
        order = mix.order(edit rng, parcel_count, 100)
        start = Clock.monotonic()
        saved += vouchers.divide_with_parcels(order.lines, order.parcels, order.wallet).saving
        times.push(Clock.monotonic() - start)
      }

      times.sort()
      title = "{mix.title}, {parcel_count} parcels".pad_end(41)
      (median, ninth) = (times[order_count / 2], times[order_count * 9 / 10])
      slowest = times[order_count - 1]
      Console.print("{title} median {median}  9 in 10 {ninth}  slowest {slowest}  saved {saved}")
    }
  }
}
