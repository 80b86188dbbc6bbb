// The checkouts of a holiday sale, as a marketplace's server would pass them to `divide`.
import codec
import random { Rng }
import sha256
import vouchers { Division, Goods, Line, Percent, Voucher, max_lines }
import ../tests/checkouts { Checkout }

pub const checkout_count = 2_000
pub const seed = 1212

const categories: List<Text> = ["fashion", "beauty", "grocery", "gadgets", "home"]
const campaigns: List<Text> = ["HARBOLNAS", "GAJIAN"]

// Adds every field of an answer to a digest of those before it.
pub fn digest_with(digest: Str, division: Division) -> Text {
  codec.hex(sha256.sha256("{digest}{division}"))
}

// Half of the carts are full, and one in ten comes with a hundred vouchers.
pub fn checkout(edit rng: Rng) -> Checkout {
  line_count = if rng.chance(0.5) { max_lines } else { rng.between(6, 13) }
  voucher_count = if rng.chance(0.1) { 100 } else { rng.between(15, 60) }
  checkout_of(edit rng, line_count, voucher_count)
}

pub fn checkout_of(edit rng: Rng, line_count: Size, voucher_count: Size) -> Checkout {
  shops = List.filled_by(rng.between(2, 6), i => "toko-{1_000 * (i + 1) + rng.below(1_000)}")
  lines = List.filled_by(line_count, i => Line {
    price: 100 * rng.between(100, 6_000),
    tags: [
      if i < shops.size { shops[i] } else { one_of(edit rng, shops) },
      one_of(edit rng, categories),
    ],
  })

  Checkout { lines, wallet: wallet(edit rng, shops, voucher_count) }
}

fn wallet(edit rng: Rng, shops: [Text], count: Size) -> List<Voucher> {
  // An issuer is a shop or a campaign, whose vouchers all exclude each other.
  var offered = List<Voucher>(), issuers = List<Text?>()
  for number in 0..count {
    var goods: Goods = :everything, issuer: Text? = none
    if rng.chance(0.5) {
      shop = one_of(edit rng, shops)
      (goods, issuer) = (:tagged([shop]), shop)
    } else {
      if rng.chance(0.5) { goods = :tagged([one_of(edit rng, categories)]) }

      // Of the platform's vouchers, a third are in each campaign and a third are in neither.
      issuer = campaigns.get(rng.below(3))
    }

    offered.push(voucher(edit rng, "{issuer else "PROMO"}-{number}", goods))
    issuers.push(issuer)
  }

  codes = offered.map(offer => offer.code)
  for i, issuer in issuers {
    for other, code in codes {
      if issuer is not none and issuers[other] == issuer { offered[i].excluded_codes.push(code) }
    }

    if count > 1 and rng.chance(0.1) {
      offered[i].excluded_codes.push(codes[(i + rng.between(1, count - 1)) % count])
    }
  }

  offered
}

pub fn voucher(edit rng: Rng, take code: Text, take goods: Goods) -> Voucher {
  is_fixed = rng.chance(0.5)
  Voucher {
    code,
    discount: if is_fixed {
      :amount(5_000 * rng.between(1, 20))
    } else {
      :percent(Percent.units(100 * rng.between(3, 30)))
    },
    minimum: 25_000 * rng.between(0, 40),
    cap: if not is_fixed and rng.chance(0.8) { 5_000 * rng.between(2, 30) } else { none },
    goods,
    must_be_alone: rng.chance(0.05),
  }
}

fn one_of(edit rng: Rng, names: [Text]) -> Text { names[rng.below(names.size)] }
