// Divides full carts with parcels in a built program. Each answer for a small wallet is compared
// with the plain version's, and each large wallet has to be divided within a time limit.
import random
import vouchers { DivisionWithParcels }
import ../bench/mixes { Mix }
import ../bench/timing { Stopwatch }
import ../tests/checkouts { Checkout, owners_of }
import ../tests/plain { Best }
import ../tests/plain_delivery

const timed_count = 10

// This is about ten times what the slowest takes in a script's build, which isn't optimized.
const time_limit = 10s

// Two of the mixes can take seconds with a hundred vouchers, as README.md says.
table timed_wallet_size(mix: Mix) -> Size? {
  :tangled     => none
  :overlapping => 60
  else         => 100
}

fn main() -> u8 {
  var failures = 0
  for mix in Mix.all {
    for parcel_count in [6, 14] {
      var rng = random.new(2027), late = 0
      is_best = saves_the_most(mix.checkout(edit rng, parcel_count, 15))
      if timed_wallet_size(mix) is some(size) {
        for _ in 0..timed_count {
          if not is_divided_in_time(mix.checkout(edit rng, parcel_count, size)) { late += 1 }
        }
      }

      Console.print("{mix.title}, {parcel_count} parcels: best is {is_best}, {late} late or wrong")
      if not is_best or late > 0 { failures += 1 }
    }
  }

  if failures == 0 { 0 } else { 1 }
}

fn divide(checkout: Checkout) -> DivisionWithParcels {
  vouchers.divide_with_parcels(checkout.lines, checkout.parcels, checkout.wallet) catch _ {
    panic("a drawn checkout has nothing to refuse")
  }
}

fn judge(checkout: Checkout, division: DivisionWithParcels) -> Best? {
  owners = owners_of(division.shares)
  found = try plain_delivery.judge(checkout, owners, owners_of(division.parcel_shares))
  if found.saving == division.saving { found } else { none }
}

fn saves_the_most(checkout: Checkout) -> Bool {
  judge(checkout, divide(checkout)) == plain_delivery.best_by_groups(checkout)
}

fn is_divided_in_time(checkout: Checkout) -> Bool {
  var stopwatch = Stopwatch.new(time_limit)
  division = stopwatch.time(() => divide(checkout)) else return false
  judge(checkout, division) is not none
}
