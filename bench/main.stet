// bench VOUCHERS
//
// Times `divide` on ten full carts for each kind of wallet, with that many vouchers in it.
import random
import vouchers
import ./timing { count_argument }
import ./wallets { Wallet }

const cart_count = 10

fn main() -> u8 {
  voucher_count = count_argument(least: 0) else {
    Log.line("usage: bench VOUCHERS")
    return 2
  }

  for wallet in Wallet.all {
    var rng = random.new(1), times = List<Duration>(), saved = 0
    for _ in 0..cart_count {
      lines = wallets.full_cart(edit rng)
      offered = wallet.fill(edit rng, voucher_count)
      start = Clock.monotonic()
      saved += vouchers.divide(lines, offered).saving
      times.push(Clock.monotonic() - start)
    }

    times.sort()
    median = milliseconds(times[cart_count / 2])
    slowest = milliseconds(times[cart_count - 1])
    Console.print("{wallet.title.pad_end(28)} median {median}  slowest {slowest}  saved {saved}")
  }

  0
}

fn milliseconds(time: Duration) -> Text {
  "{(time.float_seconds() * 1000.0).to_fixed(2)} ms".pad_start(10)
}
