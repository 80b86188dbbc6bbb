// Sales in which many shops each allow one voucher. A search that tried their choices one by one
// would run past a test's time limit.
import vouchers { DivisionWithParcels, Parcel, Voucher, divide, divide_with_parcels }
import ../bench/shops { Sale }
import ./checkouts { owners_of, used_count }
import ./plain { Best }
import ./plain_delivery

// Divides the sale listed each way, and checks that the division keeps the vouchers' terms.
fn divided(sale: Sale, saving: Int, vouchers_used: Int) -> DivisionWithParcels {
  checkout = if each(true, false) { sale.checkout } else { sale.by_campaign() }
  division = divide_with_parcels(checkout.lines, checkout.parcels, checkout.wallet)
  owners = owners_of(division.shares)
  parcel_owners = owners_of(division.parcel_shares)
  expect plain_delivery.judge(checkout, owners, parcel_owners) == Best { saving, vouchers_used }
  expect division.saving == saving
  division
}

test "every shop gives free delivery, when a platform voucher can have its goods" {
  sale = shops.goods_or_delivery([shops.tenth_off(0, none)])
  division = divided(sale, saving: 350_000, vouchers_used: 15)
  expect division.delivery_saving == 210_000 and division.total == 1_260_000
}

test "only the dearer shops do, when prices and fees differ" {
  var sale = shops.goods_or_delivery([shops.tenth_off(0, none)])
  for i in 0..14 {
    sale.checkout.lines[i].price = 60_000 + 5_000 * i
    sale.checkout.parcels[i].fee = 9_000 + 1_000 * i
  }

  division = divided(sale, saving: 357_500, vouchers_used: 15)
  expect division.delivery_saving == 175_000 and division.total == 1_154_500
}

test "a shop may have two lines in one parcel, or in two" {
  var sale = shops.goods_or_delivery([shops.tenth_off(0, none)])

  // The last two shops' lines go to the first two, and line 12 joins line 0 in a cheap parcel.
  sale.shop_count = 12
  edit checkout = sale.checkout
  checkout.wallet.remove_range(12 * 4, 14 * 4)
  for shop in 0..2 { checkout.lines[12 + shop].tags = checkout.lines[shop].tags }
  checkout.parcels[0] = Parcel { fee: 5_000, lines: [0, 12] }
  _ = checkout.parcels.remove(12)

  division = divided(sale, saving: 330_000, vouchers_used: 13)
  expect division.delivery_saving == 180_000 and division.total == 1_255_000
}

test "three of five capped platform vouchers are enough for the shops' goods" {
  sale = shops.goods_or_delivery(shops.seven_platform_vouchers()[..5])
  expect divided(sale, saving: 350_000, vouchers_used: 17).total == 1_260_000
}

test "the platform's free delivery lets some shops take money off their goods" {
  sale = shops.goods_or_delivery(shops.seven_platform_vouchers())
  expect divided(sale, saving: 385_000, vouchers_used: 18).total == 1_225_000
}

test "the shops are still decided together when platform vouchers clash too" {
  var platform = shops.seven_platform_vouchers()
  for edit voucher in platform[5..] { voucher.excluded_codes = List.filled_by(5, i => "HEMAT-{i}") }

  // The platform's free delivery now leads to only 340,000, and this one to 336,000.
  platform.push(Voucher { code: "SENDIRI", discount: :percent(24), must_be_alone: true })
  division = divided(shops.goods_or_delivery(platform), saving: 350_000, vouchers_used: 17)
  expect division.delivery_saving == 210_000
}

test "three of five campaigns give free delivery in place of their discount" {
  division = divided(shops.campaigns_with_delivery(), saving: 260_000, vouchers_used: 8)
  expect division.delivery_saving == 60_000 and division.total == 1_560_000
}

test "twelve shops in eight campaigns get the same answer, listed either way" {
  sale = shops.campaigns(12, 8)
  for checkout in [sale.checkout, sale.by_campaign()] {
    division = divide(checkout.lines, checkout.wallet)
    expect division.saving == 293_000 and division.total == 1_317_000
    expect used_count(division.outcomes) == 10
  }
}
