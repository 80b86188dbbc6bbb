import ./one_cart
import ./terms { Line }

const cart: List<Line> = [
  Line { price: 60_000, tags: ["fashion"] },
  Line { price: 25_000, tags: ["fashion", "sale"] },
  Line { price: 0, tags: ["gift"] },
]

const ten_percent = Voucher { code: "A", discount: :percent(10) }

fn reason_for(lines: [Line], voucher: Voucher) -> Reason {
  one_cart.assign(lines, [voucher]).reasons[0]
}

test "a voucher for other goods has no eligible lines, whatever its minimum" {
  voucher = Voucher { ..ten_percent, goods: :tagged(["books"]), minimum: 500_000 }
  expect reason_for(cart, voucher) == :no_eligible_lines
  expect reason_for([], ten_percent) == :no_eligible_lines
}

test "a shortfall counts only the eligible lines" {
  voucher = Voucher { ..ten_percent, minimum: 100_000 }
  expect reason_for(cart, voucher) == :below_minimum(15_000)
  expect reason_for(cart, Voucher { ..voucher, excluded_tags: ["sale"] }) == :below_minimum(40_000)
}

test "a voucher saves nothing on a free gift, or with a cap of 0" {
  expect reason_for(cart, Voucher { ..ten_percent, goods: :tagged(["gift"]) }) == :saves_nothing
  expect reason_for(cart, Voucher { ..ten_percent, cap: 0 }) == :saves_nothing
}

test "a voucher that would have worked alone was outbid" {
  expect reason_for(cart, Voucher { ..ten_percent, minimum: 85_000 }) == :outbid
}

test "a rival is blamed only if the voucher would have worked alone" {
  rival = Voucher { code: "B", discount: :percent(50), must_be_alone: true }
  offered = [ten_percent, Voucher { ..ten_percent, minimum: 85_001 }, ten_percent, rival]
  expect one_cart.assign(cart, offered).reasons[..2] == [:excluded_by(3), :below_minimum(1)]
}
