// Full carts whose vouchers are worth about the same, and whose exclusions overlap.
import random { Rng }
import vouchers { Line, Voucher, max_lines }
import ../tests/checkouts { Checkout }

// Either only one may be used from each shop and only one from each campaign, or else pairs exclude
// each other at random.
type Exclusions = shops_and_campaigns | at_random
type Worth = equal | nearly_equal | in_steps | capped_rate

pub fn checkout(edit rng: Rng, line_count: Size, voucher_count: Size) -> Checkout {
  (shop_count, clash_chance) = (rng.between(5, 20), 0.1 * F64(rng.between(1, 7)))
  (exclusions, worth) = (Exclusions.all[rng.below(2)], Worth.all[rng.below(4)])
  top_minimum = [0, 100_000, 400_000][rng.below(3)]
  is_by_shop = rng.chance(0.5)
  lines = List.filled_by(line_count, i => Line {
    price: 100 * rng.between(150, 4_000),
    tags: ["toko-{i % shop_count}"],
  })

  var wallet = List<Voucher>()
  for i in 0..voucher_count {
    var voucher = voucher_worth(edit rng, worth, "V{i}")
    voucher.minimum = 25_000 * rng.below(top_minimum / 25_000 + 1)
    if is_by_shop { voucher.goods = :tagged(["toko-{i % shop_count}"]) }
    for other in 0..i {
      is_excluded = match exclusions {
        :shops_and_campaigns =>
          i % shop_count == other % shop_count or i / shop_count == other / shop_count
        :at_random => rng.chance(clash_chance)
      }

      if is_excluded { voucher.excluded_codes.push("V{other}") }
    }

    wallet.push(voucher)
  }

  Checkout { lines, wallet }
}

fn voucher_worth(edit rng: Rng, worth: Worth, take code: Text) -> Voucher {
  match worth {
    :equal => Voucher { code, discount: :amount(10_000) }
    :nearly_equal => Voucher { code, discount: :amount(10_000 + rng.below(500)) }
    :in_steps => Voucher { code, discount: :amount(5_000 * rng.between(1, 4)) }
    :capped_rate => Voucher { code, discount: :percent(10), cap: 10_000 * rng.between(1, 5) }
  }
}
