// Random carts and vouchers. They draw on few values, so that ties, exact minimums and contested
// lines are common.
import random { Rng }
import vouchers { Line, Percent, Voucher }

const tags: List<Text> = ["fashion", "grocery", "gold"]

pub fn lines(edit rng: Rng, count: Size) -> List<Line> {
  List.filled_by(count, _ => Line { price: money(edit rng, 8), tags: some_tags(edit rng, 0.4) })
}

pub fn offers(edit rng: Rng, count: Size) -> List<Voucher> {
  List.filled_by(count, i => Voucher {
    code: "V{i}",
    discount: if rng.chance(0.5) { :amount(money(edit rng, 4)) } else { :percent(rate(edit rng)) },
    minimum: if rng.chance(0.7) { money(edit rng, 14) } else { 0 },
    cap: if rng.chance(0.4) { money(edit rng, 4) } else { none },
    goods: if rng.chance(0.4) { :tagged(some_tags(edit rng, 0.6)) } else { :everything },
    excluded_tags: some_tags(edit rng, 0.1),
  })
}

// Returns up to that many ten thousands, and now and then a few odd rupiah more.
fn money(edit rng: Rng, most: Int) -> Int {
  10_000 * rng.below(most + 1) + if rng.chance(0.2) { rng.below(10) } else { 0 }
}

fn rate(edit rng: Rng) -> Percent {
  Percent.units(if rng.chance(0.7) { 2_500 * rng.below(5) } else { rng.below(10_001) })
}

fn some_tags(edit rng: Rng, chance: F64) -> List<Text> {
  var chosen = List<Text>()
  for tag in tags {
    if rng.chance(chance) { chosen.push(tag) }
  }

  chosen
}
