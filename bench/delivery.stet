// delivery ORDERS
//
// Times `divide_with_parcels` on that many full carts for each mix of a hundred vouchers, in six
// parcels and in fourteen. One that's still being divided after ten seconds is stopped.
import random
import tasks
import vouchers
import ./orders { Mix }

const limits = tasks.Limits { cpu: :total(10s) }

fn main() -> u8 {
  order_count = count_argument() else {
    Log.line("usage: delivery ORDERS")
    return 2
  }

  for mix in Mix.all {
    for parcel_count in [6, 14] { report(mix, parcel_count, order_count) }
  }

  0
}

fn report(mix: Mix, parcel_count: Size, order_count: Size) {
  var times = List<Duration>(), stopped = 0
  for seed in 0..order_count {
    var rng = random.new(seed)
    order = mix.order(edit rng, parcel_count, 100)
    start = Clock.monotonic()
    _ = tasks.isolated(
      limits: limits,
      () => vouchers.divide_with_parcels(order.lines, order.parcels, order.wallet),
    ) catch tasks.StopReport(_) {
      stopped += 1
    }

    times.push(Clock.monotonic() - start)
  }

  times.sort()
  title = "{mix.title}, {parcel_count} parcels".pad_end(41)
  (median, ninth) = (times[order_count / 2], times[order_count * 9 / 10])
  slowest = times[order_count - 1]
  Console.print("{title} median {median}  9 in 10 {ninth}  slowest {slowest}  stopped {stopped}")
}

fn count_argument() -> Size? {
  [argument] = Env.args() else return none
  count = try Size.of(try argument.to_int())
  if count > 0 { count } else { none }
}
