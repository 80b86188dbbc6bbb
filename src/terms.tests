test "a percentage is rounded down to a whole rupiah" {
  voucher = Voucher { code: "A", discount: :percent(12.5) }
  expect voucher.saving_on(80_000) == 10_000
  expect voucher.saving_on(79_999) == 9_999
  expect voucher.saving_on(7) == 0
}

test "a minimum is met by exactly that much" {
  voucher = Voucher { code: "A", discount: :amount(20_000), minimum: 100_000 }
  expect voucher.saving_on(99_999) == 0
  expect voucher.saving_on(100_000) == 20_000
}

test "a cap limits either kind of discount" (discount: Discount) {
  uncapped = Voucher { code: "A", discount }
  capped = Voucher { ..uncapped, cap: 15_000 }
  expect capped.saving_on(200_000) == min(uncapped.saving_on(200_000), 15_000)
}

test "a fixed amount takes off no more than the goods cost" {
  expect Voucher { code: "A", discount: :amount(20_000) }.saving_on(12_000) == 12_000
}

test "the dearest possible cart can be free" {
  spend = max_lines * max_rupiah
  expect Voucher { code: "A", discount: :percent(100) }.saving_on(spend) == spend
}

test "a line needs one of the goods' tags, and none of the excluded ones" {
  voucher = Voucher {
    code: "A",
    discount: :percent(10),
    goods: :tagged(["fashion", "beauty"]),
    excluded_tags: ["gold"],
  }

  expect voucher.covers(Line { price: 1, tags: ["batik", "beauty"] })
  expect not voucher.covers(Line { price: 1, tags: ["fashion", "gold"] })
  expect not voucher.covers(Line { price: 1, tags: ["Fashion"] })
  expect not voucher.covers(Line { price: 1 })
}

test "a voucher covers everything by default, and an empty list of tags covers nothing" {
  voucher = Voucher { code: "A", discount: :percent(10) }
  expect voucher.covers(Line { price: 1 })
  expect not Voucher { ..voucher, goods: :tagged([]) }.covers(Line { price: 1, tags: ["rice"] })
}
