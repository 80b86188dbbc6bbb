// Tests the rules in NOTES.md on random carts with parcels.
import random { Rng }
import vouchers {
  DivisionWithParcels, Line, Parcel, Reason, Rupiah, Share, Voucher, divide, divide_with_parcels,
}
import ./checkouts { Checkout, owners_of, used_count }
import ./plain { Best }
import ./plain_delivery
import ./rounding { expect_odd_rupiah_by_loss }
import ./samples

fn checkout_of(
  edit rng: Rng,
  line_count: Size,
  parcel_count: Size,
  voucher_count: Size,
) -> Checkout {
  Checkout {
    lines: samples.lines(edit rng, line_count),
    parcels: samples.parcels(edit rng, parcel_count, line_count),
    wallet: samples.mixed_offers(edit rng, voucher_count),
  }
}

// Divides the checkout, and checks all that can be checked without knowing the best saving.
fn divide_soundly(checkout: Checkout) -> Best {
  division = divide_with_parcels(checkout.lines, checkout.parcels, checkout.wallet)
  found = Best { saving: division.saving, vouchers_used: used_count(division.outcomes) }

  expect plain_delivery.judge(
    checkout,
    owners_of(division.shares),
    owners_of(division.parcel_shares),
  ) == found
  (prices, fees) =
    (checkout.lines.map(line => line.price), checkout.parcels.map(parcel => parcel.fee))
  expect division.total == prices.sum() + fees.sum() - division.saving
  expect division.parcel_shares.sum(share => share.saving) == division.delivery_saving
  expect division.shares.sum(share => share.saving) == division.saving - division.delivery_saving
  for position, outcome in division.outcomes {
    match outcome {
      :used(saving) => if checkout.wallet[position].is_for_delivery {
        expect_shared(saving, position, fees, division.parcel_shares)
        expect_no_spare_parcel(checkout, division, position, saving)
      } else {
        expect_shared(saving, position, prices, division.shares)
      }
      :unused(reason) => expect reason == plain_reason(checkout, division, position)
    }
  }

  found
}

fn expect_shared(saving: Int, position: Int, prices: [Rupiah], shares: [Share]) {
  own = List.filled_by(shares.size, i => i).filter(i => shares[i].voucher == position)
  expect saving > 0 and own.sum(i => shares[i].saving) == saving
  expect_odd_rupiah_by_loss(own.map(i => prices[i]), own.map(i => shares[i].saving))
}

fn expect_no_spare_parcel(
  checkout: Checkout,
  division: DivisionWithParcels,
  position: Int,
  saving: Int,
) {
  own = plain_delivery.parcels_where(checkout, i => division.parcel_shares[i].voucher == position)
  expect plain_delivery.saving_on(checkout, checkout.wallet[position], own) == saving
  for spare in 0..own.size {
    expect (plain_delivery.saving_on(
      checkout,
      checkout.wallet[position],
      own[..spare] + own[spare + 1..],
    ) else 0) < saving
  }
}

fn plain_reason(checkout: Checkout, division: DivisionWithParcels, position: Int) -> Reason {
  voucher = checkout.wallet[position]
  var count = 0, spend = 0, base = 0
  if voucher.is_for_delivery {
    allowed = checkout.parcels.filter(parcel => plain_delivery.may_have(checkout, voucher, parcel))
    (count, spend, base) = (
      allowed.size,
      plain_delivery.goods_in(checkout, allowed, voucher),
      allowed.sum(parcel => parcel.fee),
    )
  } else {
    eligible = checkout.lines.filter(line => plain.covers(voucher, line))
    (count, spend) = (eligible.size, eligible.sum(line => line.price))
    base = spend
  }

  if count == 0 { return :no_eligible_lines }
  if spend < voucher.minimum { return :below_minimum(voucher.minimum - spend) }
  if plain.discount_on(voucher, base) == 0 { return :saves_nothing }
  rivals = (division.shares + division.parcel_shares)
    .filter_map(share => share.voucher)
    .filter(used => not plain.can_combine(voucher, checkout.wallet[used]))
  if rivals.min() is some(rival) { :excluded_by(rival) } else { :outbid }
}

test "no other division saves more on both together, or as much with fewer vouchers" (seed: u32) {
  var rng = random.new(seed)
  for (line_count, parcel_count, voucher_count) in [(1, 1, 8), (2, 2, 5), (3, 2, 4), (3, 3, 3)] {
    checkout = checkout_of(edit rng, line_count, parcel_count, voucher_count)
    best = plain_delivery.best(checkout)
    expect divide_soundly(checkout) == best and plain_delivery.best_by_groups(checkout) == best
  }
}

test "a wallet with many exclusions saves as much as the best vouchers that combine" (seed: u32) {
  var rng = random.new(seed)
  for (line_count, parcel_count) in [(5, 5), (7, 4)] {
    checkout = checkout_of(edit rng, line_count, parcel_count, 14)
    expect divide_soundly(checkout) == plain_delivery.best_by_groups(checkout)
  }
}

test "offering another voucher of either kind never makes the total higher" (seed: u32) {
  var rng = random.new(seed)
  var checkout = checkout_of(edit rng, 8, rng.below(9), 0), saving = 0
  for voucher in samples.mixed_offers(edit rng, 14) {
    checkout.wallet.insert(rng.below(checkout.wallet.size + 1), voucher)
    found = divide_soundly(checkout)
    expect found.saving >= saving
    saving = found.saving
  }
}

test "with no parcels, the answer is the one that `divide` gives" (seed: u32) {
  var rng = random.new(seed)
  checkout = checkout_of(edit rng, rng.below(10), 0, 20)
  without = divide(checkout.lines, checkout.wallet)
  expect divide_with_parcels(checkout.lines, [], checkout.wallet) == DivisionWithParcels {
    saving: without.saving,
    delivery_saving: 0,
    total: without.total,
    shares: without.shares,
    parcel_shares: [],
    outcomes: without.outcomes,
  }
}

// These values are generated from the types, so they reach the ends of each range.
test "extreme prices, fees and terms are divided as the plain version would" (
  lines: [Line; 4],
  fees: [Rupiah; 3],
  offered: [Voucher; 5],
) {
  parcels =
    List.filled_by(3, i => Parcel { fee: fees[i], lines: if i == 0 { [3, 0] } else { [i] } })
  checkout = Checkout { lines, parcels, wallet: offered }
  expect divide_soundly(checkout) == plain_delivery.best_by_groups(checkout)
}
