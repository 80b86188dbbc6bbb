// Full carts from many shops, each of which has the same few vouchers and allows only one of them.
import random { Rng }
import vouchers { Line, Parcel, Percent, Voucher, max_lines }
import ../tests/checkouts { Checkout }

// The wallet has the shops' vouchers first, shop by shop, and then the platform's.
pub data Sale { checkout: Checkout, shop_count: Size, per_shop: Size }

// Each of fourteen shops has three vouchers for goods and one for delivery.
pub fn goods_or_delivery(platform: [Voucher]) -> Sale {
  var wallet = List<Voucher>()
  for shop in 0..max_lines {
    codes = List.filled_by(4, tier => code_of(shop, tier))
    own = Voucher { ..off_shop(shop, codes[0], 10_000), excluded_codes: codes }
    wallet.push(own)
    wallet.push(Voucher { ..own, code: codes[1], discount: :amount(15_000), minimum: 30_000 })
    wallet.push(Voucher { ..own, code: codes[2], discount: :amount(20_000), minimum: 60_000 })
    wallet.push(Voucher { ..own, code: codes[3], discount: :percent(100), is_for_delivery: true })
  }

  lines = List.filled_by(max_lines, shop => Line { price: 100_000, tags: [tag_of(shop)] })
  checkout = Checkout { lines, parcels: parcel_for_each_line(), wallet: wallet + platform }
  Sale { checkout, shop_count: max_lines, per_shop: 4 }
}

// Five are for goods, and the last two for delivery.
pub fn seven_platform_vouchers() -> List<Voucher> {
  List.filled_by(5, i => tenth_off(i, 20_000 + 10_000 * i))
    + List.filled_by(2, i => free_delivery(i, 20_000 + 20_000 * i))
}

pub fn tenth_off(number: Size, cap: Int?) -> Voucher {
  Voucher { code: "HEMAT-{number}", discount: :percent(10), cap }
}

// Each shop has a voucher in each campaign, and a campaign too allows only one. There are no
// parcels.
pub fn campaigns(shop_count: Size, campaign_count: Size) -> Sale {
  var wallet = List<Voucher>()
  for shop in 0..shop_count {
    for campaign in 0..campaign_count {
      excluded_codes = List.filled_by(campaign_count, other => code_of(shop, other))
        + List.filled_by(shop_count, other => code_of(other, campaign))
      wallet.push(Voucher { ..off_shop(shop, code_of(shop, campaign), 25_000), excluded_codes })
    }
  }

  wallet += List.filled_by(3, i => tenth_off(i, 50_000))
  lines = List.filled_by(max_lines, i => {
    Line { price: 50_000 + 10_000 * i, tags: [tag_of(i % shop_count)] }
  })

  Sale { checkout: Checkout { lines, parcels: [], wallet }, shop_count, per_shop: campaign_count }
}

// Fourteen shops are in five campaigns, each of which offers free delivery in place of its
// discount.
pub fn campaigns_with_delivery() -> Sale {
  var sale = campaigns(max_lines, 5)
  sale.checkout.parcels = parcel_for_each_line()
  for campaign in 0..5 {
    excluded_codes = List.filled_by(max_lines, shop => code_of(shop, campaign))
    sale.checkout.wallet.push(Voucher { ..free_delivery(campaign, 20_000), excluded_codes })
  }

  sale
}

// Lists every shop's first voucher, then every shop's second, and so on.
pub fn Sale.by_campaign(self) -> Checkout {
  var checkout = copy @checkout
  for i in 0..@shop_count * @per_shop {
    checkout.wallet[i] = @checkout.wallet[i % @shop_count * @per_shop + i / @shop_count]
  }

  checkout
}

pub table Arrangement     | title: Str {
  one_platform_voucher    | "goods or delivery, 1 platform voucher"
  five_platform_vouchers  | "goods or delivery, 5 platform vouchers"
  seven_platform_vouchers | "goods or delivery, 7 platform vouchers"
  campaign_delivery       | "14 shops in 5 campaigns, with delivery"
  eight_campaigns         | "12 shops in 8 campaigns"
}

pub fn Arrangement.sale(self) -> Sale {
  match self {
    :one_platform_voucher => goods_or_delivery([tenth_off(0, none)])
    :five_platform_vouchers => goods_or_delivery(seven_platform_vouchers()[..5])
    :seven_platform_vouchers => goods_or_delivery(seven_platform_vouchers())
    :campaign_delivery => campaigns_with_delivery()
    :eight_campaigns => campaigns(12, 8)
  }
}

// Returns the same arrangement with other prices, fees and terms, in one of three listings. Each
// kind of number has a spread of its own, which may be none, since ties are what slow a search.
pub fn Sale.varied(take self, edit rng: Rng) -> Checkout {
  var sale = self
  (prices, fees) = (Spread.new(edit rng), Spread.new(edit rng))
  for edit line in sale.checkout.lines { line.price = prices.vary(edit rng, line.price) }
  for edit parcel in sale.checkout.parcels { parcel.fee = fees.vary(edit rng, parcel.fee) }

  (shops, campaigns, each_own) = (Spread.new(edit rng), Spread.new(edit rng), Spread.new(edit rng))
  by_shop = List.filled_by(sale.shop_count, _ => shops.stray(edit rng, 100))
  by_campaign = List.filled_by(sale.per_shop, _ => campaigns.stray(edit rng, 100))
  (rates, caps, minimums) = (Spread.new(edit rng), Spread.new(edit rng), Spread.new(edit rng))
  for i, edit voucher in sale.checkout.wallet {
    voucher.discount = match voucher.discount {
      :amount(amount) => {
        usual = amount * by_shop[i / sale.per_shop] * by_campaign[i % sale.per_shop] / 10_000
        :amount(each_own.vary(edit rng, usual))
      }
      :percent(rate) => :percent(Percent.units(min(rates.vary(edit rng, rate.units), 10_000)))
    }

    voucher.minimum = minimums.vary(edit rng, voucher.minimum)
    if voucher.cap is some(cap) { voucher.cap = caps.vary(edit rng, cap) }
  }

  // Now and then, many of the shops' vouchers are out of the cart's reach.
  if rng.chance(0.2) {
    for i in 0..rng.below(sale.shop_count) * sale.per_shop {
      sale.checkout.wallet[i].minimum = 10_000_000
    }
  }

  listing = rng.below(3)
  var checkout = if listing == 0 { sale.by_campaign() } else { sale.checkout }
  if listing == 1 { rng.shuffle(edit checkout.wallet) }
  checkout
}

// All the numbers are scaled by one percentage, and then each strays by up to another.
data Spread { scale: Int, width: Int }

fn Spread.new(edit rng: Rng) -> Spread {
  Spread {
    scale: if rng.chance(0.5) { 100 } else { 10 * rng.between(4, 25) },
    width: [0, 0, 2, 20, 80][rng.below(5)],
  }
}

fn Spread.vary(self, edit rng: Rng, usual: Int) -> Int { @stray(edit rng, usual * @scale / 100) }

fn Spread.stray(self, edit rng: Rng, usual: Int) -> Int {
  most = usual * @width / 100
  usual + rng.between(-most, most)
}

fn off_shop(shop: Size, code: Str, amount: Int) -> Voucher {
  Voucher { code, discount: :amount(amount), goods: :tagged([tag_of(shop)]) }
}

fn free_delivery(number: Size, cap: Int) -> Voucher {
  Voucher { code: "ONGKIR-{number}", discount: :percent(100), cap, is_for_delivery: true }
}

fn parcel_for_each_line() -> List<Parcel> {
  List.filled_by(max_lines, line => Parcel { fee: 15_000, lines: [line] })
}

fn tag_of(shop: Size) -> Text { "toko-{shop}" }

fn code_of(shop: Size, campaign: Size) -> Text { "TOKO-{shop}-{campaign}" }
