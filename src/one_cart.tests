import ../tests/checkouts { lines_of }

fn owners_for(lines: [Line], vouchers: [Voucher]) -> List<Size?> { assign(lines, vouchers).owners }

fn fixed(code: Str, amount: Int, minimum: Int) -> Voucher {
  Voucher { code, discount: :amount(amount), minimum }
}

test "two smaller vouchers beat the one that's best alone" {
  vouchers = [
    fixed("BIG", 50_000, 200_000),
    fixed("A", 30_000, 120_000),
    fixed("B", 25_000, 80_000),
  ]
  expect owners_for(lines_of([120_000, 80_000]), vouchers) == [1, 2]
}

test "lines are grouped so that both minimums are met exactly" {
  lines = lines_of([70_000, 50_000, 30_000, 40_000, 20_000])
  vouchers = [fixed("A", 10_000, 100_000), fixed("B", 10_000, 110_000)]
  expect owners_for(lines, vouchers) == [1, 0, 0, 1, 0]
}

test "a capped voucher leaves the lines beyond its cap to a lower rate" {
  capped = Voucher { code: "A", discount: :percent(50), cap: 20_000 }
  uncapped = Voucher { code: "B", discount: :percent(5) }
  expect owners_for(lines_of([300_000, 40_000, 90_000]), [capped, uncapped]) == [1, 0, 1]
}

test "a line that isn't eligible doesn't count toward a minimum" {
  lines = [Line { price: 90_000 }, Line { price: 50_000, tags: ["pulsa"] }]
  voucher = Voucher { ..fixed("A", 10_000, 100_000), excluded_tags: ["pulsa"] }
  expect owners_for(lines, [voucher]) == [none, none]
}

test "a voucher gets no line that it can do without" {
  lines = lines_of([0, 100_000, 5_000])
  expect owners_for(lines, [fixed("A", 10_000, 100_000)]) == [none, 0, none]
}

test "of two divisions that save the same, the one with fewer vouchers wins" {
  vouchers = [fixed("A", 5_000, 50_000), fixed("B", 5_000, 50_000), fixed("C", 10_000, 100_000)]
  expect owners_for(lines_of([50_000, 50_000]), vouchers) == [2, 2]
}

test "one more rupiah is worth thirteen more vouchers" {
  var vouchers = List.filled_by(max_lines, i => fixed("SMALL{i}", 10, 100))
  vouchers.push(fixed("BIG", 139, 1_400))
  owners = owners_for(lines_of([100; max_lines]), vouchers)
  expect every i in 0..max_lines { owners.has(i) }
}

test "there may be no lines, or no vouchers" {
  expect owners_for([], [fixed("A", 10_000, 0)]).is_empty()
  expect owners_for(lines_of([5_000]), []) == [none]
}

test "a voucher is dropped if the two that it excludes save more" {
  lines = lines_of([50_000; 3])
  big = Voucher { ..fixed("BIG", 15_000, 0), excluded_codes: ["A", "B"] }
  expect owners_for(lines, [big, fixed("A", 9_000, 0)]) == [0, none, none]
  owners = owners_for(lines, [big, fixed("A", 9_000, 0), fixed("B", 8_000, 0)])
  expect not owners.has(0) and owners.has(1) and owners.has(2)
}

test "a voucher that must be alone is used only if it beats all the others together" {
  lines = lines_of([50_000; 3])
  others = [fixed("A", 9_000, 0), fixed("B", 8_000, 0)]
  weak = Voucher { ..fixed("ALONE", 16_999, 0), must_be_alone: true }
  strong = Voucher { ..weak, discount: :amount(17_001) }
  expect not owners_for(lines, [others[0], weak, others[1]]).has(1)
  expect owners_for(lines, [others[0], strong, others[1]]) == [1, none, none]
}

test "a code that's offered twice is redeemed once" {
  twice = [fixed("A", 9_000, 0), fixed("A", 9_000, 0)]
  expect owners_for(lines_of([50_000; 2]), twice).count(owner => owner is not none) == 1
}

test "a voucher's own code, or one that isn't offered, excludes nothing" {
  voucher = Voucher { ..fixed("A", 9_000, 0), excluded_codes: ["A", "GONE"] }
  owners = owners_for(lines_of([50_000; 2]), [voucher, fixed("B", 8_000, 0)])
  expect owners.has(0) and owners.has(1)
}
