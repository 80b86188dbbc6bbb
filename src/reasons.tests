const cart: List<Line> = [
  Line { price: 60_000, tags: ["fashion"] },
  Line { price: 25_000, tags: ["fashion", "sale"] },
  Line { price: 0, tags: ["gift"] },
]

const ten_percent = Voucher { code: "A", discount: :percent(10) }

test "a voucher for other goods has no eligible lines, whatever its minimum" {
  voucher = Voucher { ..ten_percent, goods: :tagged(["books"]), minimum: 500_000 }
  expect why_unused(cart, voucher) == :no_eligible_lines
  expect why_unused([], ten_percent) == :no_eligible_lines
}

test "a shortfall counts only the eligible lines" {
  voucher = Voucher { ..ten_percent, minimum: 100_000 }
  expect why_unused(cart, voucher) == :below_minimum(15_000)
  expect why_unused(cart, Voucher { ..voucher, excluded_tags: ["sale"] }) == :below_minimum(40_000)
}

test "a voucher saves nothing on a free gift, or with a cap of 0" {
  expect why_unused(cart, Voucher { ..ten_percent, goods: :tagged(["gift"]) }) == :saves_nothing
  expect why_unused(cart, Voucher { ..ten_percent, cap: 0 }) == :saves_nothing
}

test "a voucher that would have worked alone was outbid" {
  expect why_unused(cart, Voucher { ..ten_percent, minimum: 85_000 }) == :outbid
}

test "a rival is blamed only if the voucher would have worked alone" {
  expect why_unused(cart, ten_percent, 3) == :excluded_by(3)
  expect why_unused(cart, Voucher { ..ten_percent, minimum: 85_001 }, 3) == :below_minimum(1)
}
