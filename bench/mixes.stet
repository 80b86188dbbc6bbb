// Full carts in parcels, with wallets of which a fifth is for delivery.
import random { Rng }
import vouchers { Line, Parcel, Voucher, max_lines }
import ../tests/checkouts { Checkout }
import ./sale
import ./tangles
import ./wallets { Wallet }

// The first adds parcels and delivery vouchers to a checkout from sale.stet.
pub table Mix   | title: Str {
  holiday_sale  | "the holiday sale"
  one_per_order | "one delivery voucher at most"
  all_exclusive | "all exclude goods vouchers"
  all_contested | "all want every line"
  tangled       | "a tenth of pairs clash"
  one_per_shop  | "one per shop, of either kind"
  overlapping   | "exclusions overlap"
}

pub fn Mix.checkout(self, edit rng: Rng, parcel_count: Size, voucher_count: Size) -> Checkout {
  parcels = parcels_of(edit rng, parcel_count)
  if self is :one_per_shop { return by_shop(edit rng, parcels, voucher_count) }
  if self is :overlapping {
    var checkout = tangles.checkout(edit rng, max_lines, voucher_count)
    for edit voucher in checkout.wallet { voucher.is_for_delivery = rng.chance(0.2) }
    return Checkout { ..checkout, parcels }
  }

  goods_count = voucher_count - voucher_count / 5
  var checkout = sale.checkout_of(edit rng, max_lines, goods_count)
  if self is :all_contested {
    checkout.wallet = Wallet.all_contested.fill(edit rng, goods_count)
  }

  if self is :tangled { checkout.wallet = Wallet.tangled.fill(edit rng, goods_count) }
  for number in goods_count..voucher_count {
    var voucher = delivery_voucher(edit rng, number, checkout.lines)
    is_exclusive = self is :all_exclusive | :tangled or rng.chance(0.33)
    for other in checkout.wallet {
      is_excluded = if other.is_for_delivery {
        self is :one_per_order or (self is :tangled and rng.chance(0.1))
      } else {
        is_exclusive and rng.chance(0.1)
      }

      if is_excluded { voucher.excluded_codes.push(other.code) }
    }

    checkout.wallet.push(voucher)
  }

  Checkout { ..checkout, parcels }
}

// Each parcel comes from a shop of its own. Two thirds of the vouchers of each kind are the shops',
// and all of one shop's exclude each other.
fn by_shop(edit rng: Rng, parcels: [Parcel], voucher_count: Size) -> Checkout {
  shops = List.filled_by(parcels.size, i => "toko-{i}")
  var lines = List.filled_by(max_lines, _ => Line { price: 100 * rng.between(100, 6_000) })
  for i, parcel in parcels {
    for line in parcel.lines { lines[line].tags.push(shops[i]) }
  }

  var wallet = List<Voucher>()
  for number in 0..voucher_count {
    var voucher = if number % 5 == 0 {
      delivery_voucher(edit rng, number, lines)
    } else {
      sale.voucher(edit rng, "PROMO-{number}", :everything)
    }

    voucher.goods = :everything
    if number < voucher_count * 2 / 3 {
      voucher.goods = :tagged([shops[number % shops.size]])
      voucher.minimum = 10_000 * rng.below(6)
      voucher.excluded_codes =
        wallet.filter(other => other.goods == voucher.goods).map(other => other.code)
    }

    wallet.push(voucher)
  }

  Checkout { lines, parcels, wallet }
}

fn parcels_of(edit rng: Rng, count: Size) -> List<Parcel> {
  var parcels = List.filled_by(count, i => Parcel { fee: 500 * rng.between(16, 80), lines: [i] })
  for line in count..max_lines { parcels[rng.below(count)].lines.push(line) }
  parcels
}

// A third are for one shop's or one category's goods.
fn delivery_voucher(edit rng: Rng, number: Size, lines: [Line]) -> Voucher {
  tags = lines[rng.below(lines.size)].tags
  is_fixed = rng.chance(0.3)
  Voucher {
    code: "ONGKIR-{number}",
    discount: if is_fixed {
      :amount(5_000 * rng.between(1, 5))
    } else {
      :percent(if rng.chance(0.7) { 100 } else { 50 })
    },
    minimum: 30_000 * rng.between(0, 15),
    cap: if not is_fixed and rng.chance(0.9) { 5_000 * rng.between(2, 10) } else { none },
    goods: if rng.chance(0.33) { :tagged([tags[rng.below(tags.size)]]) } else { :everything },
    is_for_delivery: true,
  }
}
