// delivery CARTS
//
// Times `divide_with_parcels` on that many full carts for each mix of a hundred vouchers, in six
// parcels and in fourteen. One that's still being divided after ten seconds is stopped.
import random
import tasks
import vouchers
import ./mixes { Mix }

const limits = tasks.Limits { cpu: :total(10s) }

fn main() -> u8 {
  cart_count = count_argument() else {
    Log.line("usage: delivery CARTS")
    return 2
  }

  for mix in Mix.all {
    for parcel_count in [6, 14] { report(mix, parcel_count, cart_count) }
  }

  0
}

fn report(mix: Mix, parcel_count: Size, cart_count: Size) {
  var times = List<Duration>(), stopped = 0
  for seed in 0..cart_count {
    var rng = random.new(seed)
    checkout = mix.checkout(edit rng, parcel_count, 100)
    start = Clock.monotonic()
    _ = tasks.isolated(
      limits: limits,
      () => vouchers.divide_with_parcels(checkout.lines, checkout.parcels, checkout.wallet),
    ) catch tasks.StopReport(_) {
      stopped += 1
    }

    times.push(Clock.monotonic() - start)
  }

  times.sort()
  title = "{mix.title}, {parcel_count} parcels".pad_end(41)
  (median, ninth) = (times[cart_count / 2], times[cart_count * 9 / 10])
  slowest = times[cart_count - 1]
  Console.print("{title} median {median}  9 in 10 {ninth}  slowest {slowest}  stopped {stopped}")
}

fn count_argument() -> Size? {
  [argument] = Env.args() else return none
  count = try Size.of(try argument.to_int())
  if count > 0 { count } else { none }
}
