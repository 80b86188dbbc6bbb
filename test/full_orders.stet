// Divides full carts with parcels in a built program. Each answer for a small wallet is compared
// with the plain version's, and each large wallet has to be divided within a time limit.
import random
import tasks
import vouchers { DivisionWithParcels }
import ../bench/orders { Mix }
import ../tests/plain { Best }
import ../tests/plain_delivery { Order }

const timed_count = 10

// This is about ten times what the slowest takes in a script's build, which isn't optimized.
const limits = tasks.Limits { cpu: :total(10s) }

// Two of the mixes can take seconds with a hundred vouchers, as README.md says.
table timed_wallet_size(mix: Mix) -> Size? {
  :tangled     => none
  :overlapping => 60
  else         => 100
}

fn main() -> u8 {
  var failures = 0
  for mix in Mix.all {
    for parcel_count in [6, 14] {
      var rng = random.new(2027), late = 0
      is_best = saves_the_most(mix.order(edit rng, parcel_count, 15))
      if timed_wallet_size(mix) is some(size) {
        for _ in 0..timed_count {
          if not is_divided_in_time(mix.order(edit rng, parcel_count, size)) { late += 1 }
        }
      }

      Console.print("{mix.title}, {parcel_count} parcels: best is {is_best}, {late} late or wrong")
      if not is_best or late > 0 { failures += 1 }
    }
  }

  if failures == 0 { 0 } else { 1 }
}

fn divide(order: Order) -> DivisionWithParcels {
  vouchers.divide_with_parcels(order.lines, order.parcels, order.wallet) catch _ {
    panic("a drawn order has nothing to refuse")
  }
}

fn judge(order: Order, division: DivisionWithParcels) -> Best? {
  owners = division.shares.map(share => share.voucher)
  found = try order.judge(owners, division.parcel_shares.map(share => share.voucher))
  if found.saving == division.saving { found } else { none }
}

fn saves_the_most(order: Order) -> Bool { judge(order, divide(order)) == order.best_by_groups() }

fn is_divided_in_time(order: Order) -> Bool {
  division = tasks.isolated(limits: limits, () => divide(order)) catch tasks.StopReport(_) {
    return false
  }

  judge(order, division) is not none
}
