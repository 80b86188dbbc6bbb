// Tests the rules in NOTES.md on random carts with parcels.
import random { Rng }
import vouchers {
  DivisionWithParcels, Line, Parcel, Reason, Rupiah, Share, Voucher, divide, divide_with_parcels,
}
import ./plain { Best }
import ./plain_delivery { Order }
import ./rounding { expect_odd_rupiah_by_loss }
import ./samples

fn order_of(edit rng: Rng, line_count: Size, parcel_count: Size, voucher_count: Size) -> Order {
  Order {
    lines: samples.lines(edit rng, line_count),
    parcels: samples.parcels(edit rng, parcel_count, line_count),
    wallet: samples.mixed_offers(edit rng, voucher_count),
  }
}

fn owners_of(shares: [Share]) -> List<Size?> { shares.map(share => share.voucher) }

// Divides the order, and checks all that can be checked without knowing the best saving.
fn divide_soundly(order: Order) -> Best {
  division = divide_with_parcels(order.lines, order.parcels, order.wallet)
  found = Best {
    saving: division.saving,
    vouchers_used: division.outcomes.count(outcome => outcome is :used(_)),
  }

  expect order.judge(owners_of(division.shares), owners_of(division.parcel_shares)) == found
  (prices, fees) = (order.lines.map(line => line.price), order.parcels.map(parcel => parcel.fee))
  expect division.total == prices.sum() + fees.sum() - division.saving
  expect division.parcel_shares.sum(share => share.saving) == division.delivery_saving
  expect division.shares.sum(share => share.saving) == division.saving - division.delivery_saving
  for position, outcome in division.outcomes {
    match outcome {
      :used(saving) => if order.wallet[position].is_for_delivery {
        expect_shared(saving, position, fees, division.parcel_shares)
        expect_no_spare_parcel(order, division, position, saving)
      } else {
        expect_shared(saving, position, prices, division.shares)
      }
      :unused(reason) => expect reason == plain_reason(order, division, position)
    }
  }

  found
}

fn expect_shared(saving: Int, position: Int, prices: [Rupiah], shares: [Share]) {
  own = List.filled_by(shares.size, i => i).filter(i => shares[i].voucher == position)
  expect saving > 0 and own.sum(i => shares[i].saving) == saving
  expect_odd_rupiah_by_loss(own.map(i => prices[i]), own.map(i => shares[i].saving))
}

fn expect_no_spare_parcel(order: Order, division: DivisionWithParcels, position: Int, saving: Int) {
  own = order.parcels_where(i => division.parcel_shares[i].voucher == position)
  expect order.saving_on(order.wallet[position], own) == saving
  for spare in 0..own.size {
    expect (order.saving_on(order.wallet[position], own[..spare] + own[spare + 1..]) else 0)
      < saving
  }
}

fn plain_reason(order: Order, division: DivisionWithParcels, position: Int) -> Reason {
  voucher = order.wallet[position]
  var count = 0, spend = 0, base = 0
  if voucher.is_for_delivery {
    allowed = order.parcels.filter(parcel => order.may_have(voucher, parcel))
    (count, spend, base) =
      (allowed.size, order.goods_in(allowed, voucher), allowed.sum(parcel => parcel.fee))
  } else {
    eligible = order.lines.filter(line => plain.covers(voucher, line))
    (count, spend) = (eligible.size, eligible.sum(line => line.price))
    base = spend
  }

  if count == 0 { return :no_eligible_lines }
  if spend < voucher.minimum { return :below_minimum(voucher.minimum - spend) }
  if plain.discount_on(voucher, base) == 0 { return :saves_nothing }
  rivals = (division.shares + division.parcel_shares)
    .filter_map(share => share.voucher)
    .filter(used => not plain.can_combine(voucher, order.wallet[used]))
  if rivals.min() is some(rival) { :excluded_by(rival) } else { :outbid }
}

test "no other division saves more on both together, or as much with fewer vouchers" (seed: u32) {
  var rng = random.new(seed)
  for (line_count, parcel_count, voucher_count) in [(1, 1, 8), (2, 2, 5), (3, 2, 4), (3, 3, 3)] {
    order = order_of(edit rng, line_count, parcel_count, voucher_count)
    best = order.best()
    expect divide_soundly(order) == best and order.best_by_groups() == best
  }
}

test "a wallet with many exclusions saves as much as the best vouchers that combine" (seed: u32) {
  var rng = random.new(seed)
  for (line_count, parcel_count) in [(5, 5), (7, 4)] {
    order = order_of(edit rng, line_count, parcel_count, 14)
    expect divide_soundly(order) == order.best_by_groups()
  }
}

test "offering another voucher of either kind never makes the total higher" (seed: u32) {
  var rng = random.new(seed)
  var order = order_of(edit rng, 8, rng.below(9), 0), saving = 0
  for voucher in samples.mixed_offers(edit rng, 14) {
    order.wallet.insert(rng.below(order.wallet.size + 1), voucher)
    found = divide_soundly(order)
    expect found.saving >= saving
    saving = found.saving
  }
}

test "with no parcels, the answer is the one that `divide` gives" (seed: u32) {
  var rng = random.new(seed)
  order = order_of(edit rng, rng.below(10), 0, 20)
  without = divide(order.lines, order.wallet)
  expect divide_with_parcels(order.lines, [], order.wallet) == DivisionWithParcels {
    saving: without.saving,
    delivery_saving: 0,
    total: without.total,
    shares: without.shares,
    parcel_shares: [],
    outcomes: without.outcomes,
  }
}

// These values are generated from the types, so they reach the ends of each range.
test "extreme prices, fees and terms are divided as the plain version would" (
  lines: [Line; 4],
  fees: [Rupiah; 3],
  offered: [Voucher; 5],
) {
  parcels =
    List.filled_by(3, i => Parcel { fee: fees[i], lines: if i == 0 { [3, 0] } else { [i] } })
  order = Order { lines, parcels, wallet: offered }
  expect divide_soundly(order) == order.best_by_groups()
}
