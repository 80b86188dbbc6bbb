// Checkouts that ask for round shares, as a user of the package sees them.
import random
import vouchers {
  BadParcel, Division, DivisionWithParcels, Line, Outcome, Parcel, Rupiah, Share, TooManyLines,
  Voucher, divide, divide_with_parcels,
}
import ./checkouts { lines_of }
import ./rounding { plain_hundreds }
import ./samples

const unshared = Share { voucher: none, saving: 0 }

fn savings(shares: [Share]) -> List<Int> { shares.map(share => share.saving) }

test "shares are round only for a checkout that asks" {
  lines = lines_of([90_000, 65_000])
  offered = [Voucher { code: "HEMAT30", discount: :amount(30_000), minimum: 150_000 }]
  division = divide(lines, offered, rounding: :hundreds)
  expect savings(division.shares) == [17_400, 12_600] and division.total == 125_000
  expect savings(divide(lines, offered).shares) == [17_419, 12_581]
}

test "a parcel's share is rounded by fee" {
  lines = [
    Line { price: 250_000, tags: ["fashion"] },
    Line { price: 90_000, tags: ["fashion"] },
    Line { price: 30_000, tags: ["grocery"] },
  ]

  parcels = [Parcel { fee: 18_000, lines: [0, 1] }, Parcel { fee: 9_000, lines: [2] }]
  offered = [
    Voucher { code: "GAYA", discount: :percent(20), cap: 50_000, goods: :tagged(["fashion"]) },
    Voucher {
      code: "ONGKIR",
      discount: :percent(100),
      minimum: 100_000,
      cap: 20_000,
      is_for_delivery: true,
    },
  ]

  expect divide_with_parcels(lines, parcels, offered, rounding: :hundreds) == DivisionWithParcels {
    saving: 70_000,
    delivery_saving: 20_000,
    total: 327_000,
    shares: [Share { voucher: 0, saving: 50_000 }, unshared, unshared],
    parcel_shares: [Share { voucher: 1, saving: 13_300 }, Share { voucher: 1, saving: 6_700 }],
    outcomes: [:used(50_000), :used(20_000)],
  }
}

test "a share that's exactly halfway goes up" {
  offered = [Voucher { code: "A", discount: :amount(10_000), minimum: 100_000 }]
  division = divide(lines_of([33_500, 33_200, 33_300]), offered, rounding: :hundreds)
  expect savings(division.shares) == [3_400, 3_300, 3_300] and division.total == 90_000
}

test "a line keeps its voucher when its share comes to nothing" {
  lines = [
    Line { price: 99_700, tags: ["fashion"] },
    Line { price: 300, tags: ["fashion"] },
    Line { price: 50_000, tags: ["pulsa"] },
  ]

  offered = [
    Voucher { code: "A", discount: :amount(10_000), minimum: 100_000, goods: :tagged(["fashion"]) },
    Voucher { code: "B", discount: :amount(50_000), minimum: 200_000 },
  ]

  expect divide(lines, offered, rounding: :hundreds) == Division {
    saving: 10_000,
    total: 140_000,
    shares: [Share { voucher: 0, saving: 10_000 }, Share { voucher: 0, saving: 0 }, unshared],
    outcomes: [:used(10_000), :unused(:below_minimum(50_000))],
  }
}

test "each voucher's saving is rounded among its own lines" {
  lines = [
    Line { price: 47_000, tags: ["fashion"] },
    Line { price: 76_000, tags: ["fashion"] },
    Line { price: 21_000, tags: ["grocery"] },
    Line { price: 58_000, tags: ["grocery"] },
  ]

  offered = [
    Voucher { code: "A", discount: :percent(10), goods: :tagged(["fashion"]) },
    Voucher { code: "B", discount: :amount(15_000), minimum: 75_000, goods: :tagged(["grocery"]) },
  ]

  division = divide(lines, offered, rounding: :hundreds)
  expect division.outcomes == [:used(12_300), :used(15_000)] and division.total == 174_700
  expect savings(division.shares) == [4_700, 7_600, 4_000, 11_000]
}

test "an empty cart and the refusals are as they are without asking" {
  expect divide([], [], rounding: :hundreds)
    == Division { saving: 0, total: 0, shares: [], outcomes: [] }
  expect divide(lines_of([1_000; 15]), [], rounding: :hundreds) fails TooManyLines { count: 15 }
  parcels = [Parcel { fee: 9_000, lines: [0, 0, 2] }]
  expect divide_with_parcels(
    lines_of([1_000; 2]),
    parcels,
    [],
    rounding: :hundreds,
  ) fails BadParcel { parcel: 0, fault: :outside_cart(2) }
}

// The nearest hundreds would make the right total here, with A's 100 short and B's 100 over.
test "each voucher's shares add up to its own saving, where the nearest hundreds wouldn't" {
  lines = List.filled(3, Line { price: 50_000, tags: ["a"] })
    + List.filled(3, Line { price: 50_000, tags: ["b"] })
  offered = [
    Voucher { code: "A", discount: :amount(10_000), minimum: 150_000, goods: :tagged(["a"]) },
    Voucher { code: "B", discount: :amount(20_000), minimum: 150_000, goods: :tagged(["b"]) },
  ]

  expect savings(divide(lines, offered, rounding: :hundreds).shares)
    == [3_400, 3_300, 3_300, 6_700, 6_700, 6_600]
}

test "a saving that isn't round is shared in full, and no fee is overpaid" {
  parcels = [Parcel { fee: 9_950, lines: [0] }, Parcel { fee: 8_050, lines: [1] }]
  offered = [
    Voucher { code: "A", discount: :percent(10) },
    Voucher { code: "ONGKIR", discount: :percent(100), is_for_delivery: true },
  ]

  division = divide_with_parcels(lines_of([47_000, 76_450]), parcels, offered, rounding: :hundreds)
  expect savings(division.shares) == [4_700, 7_645]
  expect savings(division.parcel_shares) == [9_950, 8_050] and division.total == 111_105
}

// Compares the answers with and without asking, for the cart by itself and then in its parcels.
fn expect_only_shares_rounded(lines: [Line], parcels: [Parcel], offered: [Voucher]) {
  (prices, fees) = (lines.map(line => Int(line.price)), parcels.map(parcel => Int(parcel.fee)))
  goods = divide(lines, offered)
  expect divide(lines, offered, rounding: :hundreds)
    == Division { ..goods, shares: rounded(goods.shares, prices, goods.outcomes) }

  both = divide_with_parcels(lines, parcels, offered)
  expect divide_with_parcels(lines, parcels, offered, rounding: :hundreds) == DivisionWithParcels {
    ..both,
    shares: rounded(both.shares, prices, both.outcomes),
    parcel_shares: rounded(both.parcel_shares, fees, both.outcomes),
  }
}

fn rounded(exact: [Share], prices: [Int], outcomes: [Outcome]) -> List<Share> {
  var shares = copy exact
  for position, outcome in outcomes {
    :used(saving) = outcome else continue
    own = List.filled_by(exact.size, i => i).filter(i => exact[i].voucher == position)
    if own.is_empty() { continue }
    parts = plain_hundreds(saving, own.map(i => prices[i]))
    expect parts.sum() == saving
    for k, i in own {
      expect 0 <= parts[k] <= prices[i]
      shares[i].saving = parts[k]
    }
  }

  shares
}

test "asking changes only the shares, and those as the plain version would" (seed: u32) {
  var rng = random.new(seed)
  lines = samples.lines(edit rng, 8)
  parcels = samples.parcels(edit rng, rng.below(7), lines.size)
  expect_only_shares_rounded(lines, parcels, samples.mixed_offers(edit rng, 10))
}

test "so it does for prices of a few coins, where ties and shares over a price are common" (
  seed: u32,
) {
  var rng = random.new(seed)
  for unit in [1, 10, 50, 100] {
    lines = List.filled_by(rng.between(2, 6), _ => Line { price: unit * rng.below(400 / unit + 1) })
    spend = lines.sum(line => line.price)
    amount = unit * rng.below(spend / unit + 1)
    voucher = Voucher { code: "A", discount: :amount(amount), minimum: spend }
    expect_only_shares_rounded(lines, [], [voucher])
  }
}

// These values are generated from the types, so they reach the ends of each range.
test "and for extreme prices, fees and terms" (
  lines: [Line; 4],
  fees: [Rupiah; 4],
  offered: [Voucher; 4],
) {
  parcels = List.filled_by(4, i => Parcel { fee: fees[i], lines: [i] })
  expect_only_shares_rounded(lines, parcels, offered)
}
