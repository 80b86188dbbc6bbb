import ../tests/checkouts { lines_of, owners_of }

fn settled(lines: [Line], vouchers: [Voucher], owners: [Size?]) -> Division {
  settle(lines, vouchers, owners, List<Reason>.filled(vouchers.size, :outbid), :rupiah)
}

fn savings(division: Division) -> List<Int> { division.shares.map(share => share.saving) }

test "a voucher's saving is shared among its own lines by price" {
  vouchers = [
    Voucher { code: "A", discount: :amount(10_000) },
    Voucher { code: "B", discount: :percent(1) },
    Voucher { code: "C", discount: :percent(10) },
  ]

  division = settled(lines_of([30_000, 45_000, 10_000, 7_000]), vouchers, [0, 2, 0, none])
  expect savings(division) == [7_500, 4_500, 2_500, 0]
  expect owners_of(division.shares) == [0, 2, 0, none]
  expect division.outcomes == [:used(10_000), :unused(:outbid), :used(4_500)]
  expect division.saving == 14_500 and division.total == 77_500
}

test "an odd rupiah goes to the line that rounding cost most, or else the earliest" {
  vouchers = [Voucher { code: "A", discount: :amount(100) }]
  expect savings(settled(lines_of([500, 500, 500]), vouchers, [0, 0, 0])) == [34, 33, 33]
  expect savings(settled(lines_of([100, 200]), vouchers, [0, 0])) == [33, 67]
}

test "the terms rule out a missed minimum, a line that isn't eligible and an unknown voucher" {
  lines = [Line { price: 60_000 }, Line { price: 40_000 }, Line { price: 90_000, tags: ["gold"] }]
  vouchers = [
    Voucher { code: "A", discount: :amount(5_000), minimum: 100_000, excluded_tags: ["gold"] },
  ]

  claim keeps_terms(lines, vouchers, [0, 0, none])
  claim not keeps_terms(lines, vouchers, [0, none, none])
  claim not keeps_terms(lines, vouchers, [0, 0, 0])
  claim not keeps_terms(lines, vouchers, [0, 0, 1])
}

test "the terms rule out two vouchers that clash" {
  vouchers = [
    Voucher { code: "A", discount: :amount(5_000), excluded_codes: ["B"] },
    Voucher { code: "B", discount: :amount(5_000) },
  ]

  claim keeps_terms(lines_of([9_000, 9_000]), vouchers, [0, 0])
  claim not keeps_terms(lines_of([9_000, 9_000]), vouchers, [0, 1])
}
