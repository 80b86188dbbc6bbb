// arrangements ORDERS
//
// Times that many full carts for each arrangement in shops.stet, with drawn prices, fees, terms and
// listings. One that's still being divided after a second is stopped, and the exit code is then 1.
import random
import tasks
import vouchers
import ../tests/plain_delivery { Order }
import ./shops { Arrangement }

const limits = tasks.Limits { cpu: :total(1s) }

fn main() -> u8 {
  order_count = count_argument() else {
    Log.line("usage: arrangements ORDERS")
    return 2
  }

  var stopped = 0
  for arrangement in Arrangement.all { stopped += report(arrangement, order_count) }
  if stopped == 0 { 0 } else { 1 }
}

// Returns how many were stopped.
fn report(arrangement: Arrangement, order_count: Size) -> Int {
  var times = List<Duration>(), stopped = 0
  for seed in 0..order_count {
    var rng = random.new(seed)
    order = arrangement.sale().varied(edit rng)
    start = Clock.monotonic()
    _ = tasks.isolated(limits: limits, () => saving_on(order)) catch tasks.StopReport(_) {
      stopped += 1
    }

    times.push(Clock.monotonic() - start)
  }

  times.sort()
  (median, slowest) = (times[order_count / 2], times[order_count - 1])
  title = arrangement.title.pad_end(39)
  Console.print("{title} median {median}  slowest {slowest}  stopped {stopped}")
  stopped
}

fn saving_on(order: Order) -> Int {
  if order.parcels.is_empty() { return vouchers.divide(order.lines, order.wallet).saving }
  vouchers.divide_with_parcels(order.lines, order.parcels, order.wallet).saving
}

fn count_argument() -> Size? {
  [argument] = Env.args() else return none
  count = try Size.of(try argument.to_int())
  if count > 0 { count } else { none }
}
