test "a cart is divided between a capped rate and a fixed amount" {
  lines = [
    Line { price: 250_000, tags: ["fashion"] },
    Line { price: 90_000, tags: ["fashion"] },
    Line { price: 30_000, tags: ["grocery"] },
  ]

  vouchers = [
    Voucher { code: "GAYA", discount: :percent(20), cap: 50_000, goods: :tagged(["fashion"]) },
    Voucher { code: "HEMAT", discount: :amount(20_000), minimum: 120_000 },
  ]

  expect divide(lines, vouchers) == Division {
    saving: 70_000,
    total: 300_000,
    shares: [
      Share { voucher: 0, saving: 50_000 },
      Share { voucher: 1, saving: 15_000 },
      Share { voucher: 1, saving: 5_000 },
    ],
    outcomes: [:used(50_000), :used(20_000)],
  }
}

test "a repeated code is redeemed once whatever its terms, and one in lower case is another code" {
  lines = [Line { price: 100_000, tags: ["fashion"] }, Line { price: 100_000, tags: ["grocery"] }]
  division = divide(lines, [
    Voucher { code: "A", discount: :amount(20_000), goods: :tagged(["fashion"]) },
    Voucher { code: "A", discount: :amount(15_000), goods: :tagged(["grocery"]) },
    Voucher { code: "a", discount: :amount(18_000), goods: :tagged(["fashion"]) },
  ])

  expect division.outcomes == [:unused(:excluded_by(1)), :used(15_000), :used(18_000)]
  expect division.saving == 33_000 and division.total == 167_000
}

test "with no parcels, a delivery voucher has no eligible lines and excludes nothing" {
  vouchers = [
    Voucher { code: "ONGKIR", discount: :percent(100), must_be_alone: true, is_for_delivery: true },
    Voucher { code: "HEMAT", discount: :amount(20_000) },
  ]

  expect divide([Line { price: 250_000 }], vouchers).outcomes
    == [:unused(:no_eligible_lines), :used(20_000)]
}

test "an empty cart costs nothing" {
  expect divide([], []) == Division { saving: 0, total: 0, shares: [], outcomes: [] }
}

test "a fifteenth line is refused" {
  expect divide(List.filled(14, Line { price: 1_000 }), []).total == 14_000
  expect divide(List.filled(15, Line { price: 1_000 }), []) fails TooManyLines { count: 15 }
  expect "{TooManyLines { count: 15 }}" == "the cart has 15 lines, and the most allowed is 14"
}

test "the largest amounts are exact to the rupiah" {
  dearest = 10_000_000_000_000
  vouchers = [
    Voucher { code: "A", discount: :percent(99.99) },
    Voucher { code: "B", discount: :amount(dearest), minimum: dearest, cap: dearest },
  ]

  division = divide(List.filled(14, Line { price: dearest }), vouchers)
  expect division.outcomes == [:used(129_987_000_000_000), :used(dearest)]
  expect division.total == 13_000_000_000
  expect Rupiah.of(dearest + 1) is none and Rupiah.of(-1) is none
}

test "a rate is read from text" {
  expect read_percent("0") == 0 and read_percent("0.01") == 0.01
  expect read_percent("12.5") == 12.5 and read_percent("100") == 100
  rate = read_percent("12.5") else panic("that's a rate")
  voucher = Voucher { code: "A", discount: :percent(rate) }
  expect divide([Line { price: 80_000 }], [voucher]).saving == 10_000
}

test "a mistyped rate gives nothing" {
  expect read_percent(each("100.01", "-1", "12.345", "12,5", "x", "")) is none
  expect read_percent("9".repeat(30)) is none
}

test "a rate may be spelled in any exact way, but has nothing around it" {
  expect read_percent(each("12.500", "+012.5", "1.25e1")) == 12.5
  expect read_percent(each(" 12.5", "12.5%", "12.500000000000000000000001")) is none
}

test "a rate's point needs a digit on one side, and its exponent has one to three digits" {
  expect read_percent(".5") == 0.5 and read_percent("5.") == 5
  expect read_percent("1e2") == 100 and read_percent("1e-2") == 0.01
  expect read_percent("1e001") == 10
  expect read_percent(each(".", "1e", "1e3", "1e-3", "1e0001")) is none
}
