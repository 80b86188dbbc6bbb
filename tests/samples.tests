// Random carts and vouchers. They draw on few values, so that ties, exact minimums and contested
// lines are common.
import random { Rng }
import vouchers { Line, Parcel, Percent, Voucher }

const tags: List<Text> = ["fashion", "grocery", "gold"]

pub fn lines(edit rng: Rng, count: Size) -> List<Line> {
  List.filled_by(count, _ => Line { price: money(edit rng, 8), tags: some_of(edit rng, tags, 0.4) })
}

pub fn offers(edit rng: Rng, count: Size) -> List<Voucher> {
  codes = List.filled_by(count, i => "V{i}")
  exclusion_chance = 0.15 * F64(rng.below(4))
  List.filled_by(count, i => Voucher {
    code: codes[if rng.chance(0.05) { 0 } else { i }],
    discount: if rng.chance(0.5) { :amount(money(edit rng, 4)) } else { :percent(rate(edit rng)) },
    minimum: if rng.chance(0.7) { money(edit rng, 14) } else { 0 },
    cap: if rng.chance(0.4) { money(edit rng, 4) } else { none },
    goods: if rng.chance(0.4) { :tagged(some_of(edit rng, tags, 0.6)) } else { :everything },
    excluded_tags: some_of(edit rng, tags, 0.1),
    excluded_codes: some_of(edit rng, codes, exclusion_chance),
    must_be_alone: rng.chance(0.08),
  })
}

// About half are for delivery.
pub fn mixed_offers(edit rng: Rng, count: Size) -> List<Voucher> {
  var offered = offers(edit rng, count)
  for edit voucher in offered { voucher.is_for_delivery = rng.chance(0.5) }
  offered
}

// Each parcel has a line, and each other line is in any one of them or in none.
pub fn parcels(edit rng: Rng, count: Size, line_count: Size) -> List<Parcel> {
  var positions = List.filled_by(line_count, i => i)
  rng.shuffle(edit positions)
  var packed = List.filled_by(count, i => Parcel { fee: money(edit rng, 3), lines: [positions[i]] })
  for line in positions[count..] {
    parcel = rng.below(count + 1)
    if parcel < count { packed[parcel].lines.push(line) }
  }

  packed
}

// Returns up to that many ten thousands, and now and then a few odd rupiah more.
fn money(edit rng: Rng, most: Int) -> Int {
  10_000 * rng.below(most + 1) + if rng.chance(0.2) { rng.below(10) } else { 0 }
}

fn rate(edit rng: Rng) -> Percent {
  Percent.units(if rng.chance(0.7) { 2_500 * rng.below(5) } else { rng.below(10_001) })
}

fn some_of(edit rng: Rng, names: [Text], chance: F64) -> List<Text> {
  var chosen = List<Text>()
  for name in names {
    if rng.chance(chance) { chosen.push(name) }
  }

  chosen
}
