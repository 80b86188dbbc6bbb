// Full carts, and wallets of vouchers that range from ordinary to the hardest for the search.
import random { Rng }
import vouchers { Line, Percent, Voucher, max_lines }

const categories: List<Text> = ["fashion", "beauty", "grocery", "gadgets"]

pub table Wallet | title: Str {
  ordinary       | "ordinary vouchers"
  all_contested  | "all want every line"
  one_per_kind   | "one from each of five kinds"
  rival_pairs    | "each has one rival"
  rival_camps    | "two camps that don't mix"
  half_alone     | "half must be alone"
  tangled        | "a tenth of pairs clash"
}

pub fn full_cart(edit rng: Rng) -> List<Line> {
  List.filled_by(max_lines, i => Line {
    price: rng.between(15_000, 400_000),
    tags: [categories[rng.below(categories.size)], "shop{i % 3}"],
  })
}

pub fn Wallet.fill(self, edit rng: Rng, count: Size) -> List<Voucher> {
  var offered = List<Voucher>()
  for i in 0..count {
    var voucher = if self is :ordinary { ordinary(edit rng, i) } else { contested(edit rng, i) }
    voucher.must_be_alone = match self {
      :ordinary => i % 10 == 9
      :half_alone => i % 2 == 0
      else => false
    }

    for other in 0..i {
      if @has_clash(edit rng, i, other) { voucher.excluded_codes.push(offered[other].code) }
    }

    offered.push(voucher)
  }

  offered
}

fn Wallet.has_clash(self, edit rng: Rng, a: Size, b: Size) -> Bool {
  match self {
    :ordinary => (a % 4 == 0 and b % 4 == 0) or rng.chance(0.02)
    :all_contested | :half_alone => false
    :one_per_kind => a % 5 == b % 5
    :rival_pairs => a / 2 == b / 2
    :rival_camps => a % 2 != b % 2
    :tangled => rng.chance(0.1)
  }
}

fn ordinary(edit rng: Rng, number: Size) -> Voucher {
  Voucher {
    code: "V{number}",
    discount: if rng.chance(0.5) {
      :amount(5_000 * rng.between(1, 10))
    } else {
      :percent(Percent.units(500 * rng.between(1, 6)))
    },
    minimum: 50_000 * rng.below(10),
    cap: 10_000 * rng.between(2, 10),
    goods: match rng.below(3) {
      0 => :everything
      1 => :tagged([categories[rng.below(categories.size)]])
      else => :tagged(["shop{rng.below(3)}"])
    },
  }
}

// These all cover the whole cart and are worth about the same, so little can be ruled out early.
// Every third has no cap, so it can always use another line.
fn contested(edit rng: Rng, number: Size) -> Voucher {
  is_capped = number % 3 != 2
  Voucher {
    code: "V{number}",
    discount: :percent(Percent.units(rng.below(300) + if is_capped { 2_000 } else { 500 })),
    minimum: rng.between(100_000, 300_000),
    cap: if is_capped { rng.between(50_000, 70_000) } else { none },
  }
}
