// Checkouts with parcels, as a user of the package sees them.
import vouchers {
  BadParcel, DivisionWithParcels, Line, Parcel, Share, TooManyLines, Voucher, divide_with_parcels,
}
import ./checkouts { lines_of, owners_of, used_count }

const free = Voucher { code: "ONGKIR", discount: :percent(100), is_for_delivery: true }

// Puts each line in a parcel of its own.
fn parcels_of(fees: [Int]) -> List<Parcel> {
  List.filled_by(fees.size, i => Parcel { fee: fees[i], lines: [i] })
}

test "free delivery covers two parcels, and shares its cap between them by fee" {
  lines = [
    Line { price: 250_000, tags: ["fashion"] },
    Line { price: 90_000, tags: ["fashion"] },
    Line { price: 30_000, tags: ["grocery"] },
  ]

  parcels = [Parcel { fee: 18_000, lines: [0, 1] }, Parcel { fee: 9_000, lines: [2] }]
  offered = [
    Voucher { code: "GAYA", discount: :percent(20), cap: 50_000, goods: :tagged(["fashion"]) },
    Voucher { ..free, minimum: 100_000, cap: 20_000 },
  ]

  unshared = Share { voucher: none, saving: 0 }
  expect divide_with_parcels(lines, parcels, offered) == DivisionWithParcels {
    saving: 70_000,
    delivery_saving: 20_000,
    total: 327_000,
    shares: [Share { voucher: 0, saving: 50_000 }, unshared, unshared],
    parcel_shares: [Share { voucher: 1, saving: 13_333 }, Share { voucher: 1, saving: 6_667 }],
    outcomes: [:used(50_000), :used(20_000)],
  }
}

test "a voucher that excludes free delivery is used only if it saves as much as the rest" {
  offered = [
    Voucher { code: "BESAR", discount: :amount(30_000), excluded_codes: ["ONGKIR"] },
    Voucher { code: "KECIL", discount: :amount(10_000) },
    free,
  ]

  dear = divide_with_parcels(lines_of([200_000]), parcels_of([25_000]), offered)
  expect dear.saving == 35_000 and dear.total == 190_000
  expect dear.outcomes == [:unused(:excluded_by(2)), :used(10_000), :used(25_000)]
  tied = divide_with_parcels(lines_of([200_000]), parcels_of([20_000]), offered)
  expect tied.total == 190_000
  expect tied.outcomes == [:used(30_000), :unused(:outbid), :unused(:excluded_by(0))]
}

test "parcels are grouped so that two delivery vouchers meet their minimums" {
  division = divide_with_parcels(
    lines_of([60_000, 50_000, 120_000]),
    parcels_of([10_000, 12_000, 30_000]),
    [
      Voucher { ..free, code: "A", minimum: 100_000, cap: 40_000 },
      Voucher { ..free, code: "B", discount: :amount(25_000), minimum: 100_000 },
      Voucher { ..free, code: "C", discount: :amount(5_000) },
    ],
  )

  expect owners_of(division.parcel_shares) == [1, 1, 0]
  expect division.outcomes == [:used(30_000), :used(22_000), :unused(:outbid)]
  expect division.total == 230_000
}

test "only the eligible lines that are in parcels count for a delivery voucher" {
  lines = [
    Line { price: 95_000, tags: ["fashion"] },
    Line { price: 40_000, tags: ["tobacco"] },
    Line { price: 50_000, tags: ["pulsa"] },
  ]

  division = divide_with_parcels(
    lines,
    [Parcel { fee: 15_000, lines: [0, 1] }],
    [
      Voucher { ..free, code: "A", minimum: 100_000, excluded_tags: ["tobacco"] },
      Voucher { ..free, code: "B", goods: :tagged(["pulsa"]) },
    ],
  )

  expect division.outcomes == [:unused(:below_minimum(5_000)), :unused(:no_eligible_lines)]
  expect division.total == 200_000
}

test "a parcel with no fee can bring a voucher up to its minimum" {
  lines = lines_of([70_000, 40_000])
  half = Voucher { ..free, discount: :percent(50), minimum: 100_000 }
  paid = divide_with_parcels(lines, parcels_of([14_001, 0]), [half])
  expect paid.parcel_shares
    == [Share { voucher: 0, saving: 7_000 }, Share { voucher: 0, saving: 0 }]
  expect paid.total == 117_001
  unpaid = divide_with_parcels(lines, parcels_of([0, 0]), [half])
  expect unpaid.outcomes == [:unused(:saves_nothing)] and unpaid.total == 110_000
}

test "a voucher that must be alone excludes delivery, and takes nothing off the fee" {
  offered = [Voucher { code: "SOLO", discount: :amount(50_000), must_be_alone: true }, free]
  cheap = divide_with_parcels(lines_of([10_000]), parcels_of([9_000]), offered)
  expect cheap.outcomes == [:used(10_000), :unused(:excluded_by(0))] and cheap.total == 9_000
  dear = divide_with_parcels(lines_of([10_000]), parcels_of([11_000]), offered)
  expect dear.outcomes == [:unused(:excluded_by(1)), :used(11_000)] and dear.total == 10_000
}

test "one free delivery covers fourteen parcels, beside a voucher for each line" {
  offered = List.filled_by(14, i => Voucher { code: "HEMAT{i}", discount: :amount(5_000) })
    + List.filled_by(7, i => Voucher { ..free, code: "ONGKIR{i}", minimum: 100_000 })
  division = divide_with_parcels(lines_of([50_000; 14]), parcels_of([10_000; 14]), offered)
  expect division.saving == 210_000 and division.delivery_saving == 140_000
  expect division.total == 630_000
  expect used_count(division.outcomes) == 15
  expect division.outcomes[14..].count(outcome => outcome is :unused(:outbid)) == 6
}

test "a voucher that's below its minimum excludes nothing, and no fee makes up the shortfall" {
  big = Voucher {
    code: "BESAR",
    discount: :amount(50_000),
    minimum: 100_001,
    excluded_codes: ["ONGKIR"],
  }

  offered = [big, Voucher { ..free, discount: :amount(20_000) }]
  division = divide_with_parcels(lines_of([100_000]), parcels_of([9_000]), offered)
  expect division.outcomes == [:unused(:below_minimum(1)), :used(9_000)]
  expect division.shares == [Share { voucher: none, saving: 0 }] and division.total == 100_000
}

test "what's left over goes to the earliest parcel, whichever lines it holds" {
  lines = lines_of([50_000; 3])
  parcels = [2, 1, 0].map(line => Parcel { fee: 10_000, lines: [line] })
  offered = [Voucher { ..free, discount: :amount(10_000), minimum: 150_000 }]
  exact = divide_with_parcels(lines, parcels, offered)
  round = divide_with_parcels(lines, parcels, offered, rounding: :hundreds)
  expect exact.parcel_shares.map(share => share.saving) == [3_334, 3_333, 3_333]
  expect round.parcel_shares.map(share => share.saving) == [3_400, 3_300, 3_300]
  expect exact.total == 170_000 and round.total == 170_000
}

test "of two rivals that save the same, the one for goods is used, listed either way" {
  (lines, parcels) = (lines_of([100_000]), parcels_of([10_000]))
  goods = Voucher { code: "HEMAT", discount: :amount(10_000), excluded_codes: ["ONGKIR"] }
  goods_first = divide_with_parcels(lines, parcels, [goods, free])
  goods_last = divide_with_parcels(lines, parcels, [free, goods])
  expect goods_first.outcomes == [:used(10_000), :unused(:excluded_by(0))]
  expect goods_last.outcomes == [:unused(:excluded_by(1)), :used(10_000)]
  for division in [goods_first, goods_last] {
    expect division.saving == 10_000 and division.total == 100_000
  }
}

fn divide_packed(line_count: Size, contents: [List<Int>]) -> DivisionWithParcels {
  parcels = contents.map(lines => Parcel { fee: 9_000, lines })
  divide_with_parcels(List.filled(line_count, Line { price: 1_000 }), parcels, [])
}

test "the first bad parcel is refused, unless the cart has too many lines" {
  expect divide_packed(2, [[0], []]) fails BadParcel { parcel: 1, fault: :empty }
  expect divide_packed(2, [[0], [2]]) fails BadParcel { parcel: 1, fault: :outside_cart(2) }
  expect divide_packed(2, [[0, 1], [1]]) fails BadParcel { parcel: 1, fault: :named_twice(1) }
  expect divide_packed(2, [[0, 0], []]) fails BadParcel { parcel: 0, fault: :named_twice(0) }
  expect divide_packed(3, [[0, 1], [2, 1, 0]]) fails BadParcel { parcel: 1, fault: :named_twice(1) }
  expect divide_packed(15, [[]]) fails TooManyLines { count: 15 }
}

test "the largest prices and fees are exact to the rupiah" {
  dearest = 10_000_000_000_000
  division = divide_with_parcels(lines_of([dearest; 14]), parcels_of([dearest; 14]), [
    Voucher { code: "A", discount: :percent(100) },
    Voucher { ..free, discount: :percent(99.99), minimum: dearest },
  ])

  expect division.outcomes == [:used(14 * dearest), :used(139_986_000_000_000)]
  expect division.total == 14_000_000_000
}
