import ./parcels { contents_of }

const cart: List<Line> = [
  Line { price: 95_000, tags: ["fashion"] },
  Line { price: 40_000, tags: ["tobacco"] },
  Line { price: 50_000, tags: ["pulsa"] },
  Line { price: 0, tags: ["gift"] },
]

const packed: List<Parcel> = [Parcel { fee: 15_000, lines: [0, 1] }, Parcel { fee: 0, lines: [3] }]

const free = Voucher { code: "A", discount: :percent(100), is_for_delivery: true }

fn delivery_for(voucher: Voucher) -> Delivery {
  Delivery.new(cart, packed, contents_of(packed, cart.size), [voucher])
}

fn reason_for(voucher: Voucher) -> Reason { delivery_for(voucher).reasons[0] }

test "a voucher may have a parcel with one line that it covers, and counts only those lines" {
  gate = delivery_for(Voucher { ..free, goods: :tagged(["tobacco", "pulsa"]) }).gates[0]
  expect gate.parcels == 0b01 and gate.goods[..2] == [40_000, 0]
  expect delivery_for(Voucher { ..free, goods: :tagged(["gift"]) }).gates[0].parcels == 0b10
}

test "a line in no parcel isn't eligible, and neither it nor a fee counts toward a minimum" {
  expect reason_for(Voucher { ..free, goods: :tagged(["pulsa"]) }) == :no_eligible_lines
  expect reason_for(Voucher { ..free, minimum: 135_001 }) == :below_minimum(1)
  expect reason_for(Voucher { ..free, minimum: 135_000 }) == :outbid
}

test "a voucher saves nothing if the parcels that it may have are delivered free" {
  expect reason_for(Voucher { ..free, goods: :tagged(["gift"]) }) == :saves_nothing
}

test "only a delivery voucher that can meet its minimum takes anything off the fees" {
  expect delivery_for(Voucher { ..free, minimum: 100_000 }).rewritten[0].saving_on(9_000) == 9_000
  expect delivery_for(Voucher { ..free, minimum: 200_000 }).rewritten[0].saving_on(9_000) == 0
  expect delivery_for(Voucher { ..free, is_for_delivery: false }).rewritten[0].saving_on(9_000) == 0
}
