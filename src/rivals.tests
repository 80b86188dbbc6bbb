import random
import ./offers { Cart, appraise }
import ../bench/shops
import ../tests/samples

const offer_count = 7

fn random_rivals(edit rng: random.Rng) -> Rivals {
  clash_chance = rng.float()
  var by_offer = List.filled(offer_count, OfferSet.new())
  for a in 0..offer_count {
    for b in 0..a {
      if rng.chance(clash_chance) {
        by_offer[a].add(b)
        by_offer[b].add(a)
      }
    }
  }

  Rivals { by_offer, eligible: List.filled_by(offer_count, _ => rng.between(1, 63)) }
}

fn set_of(bits: Int) -> OfferSet {
  OfferSet.of(List<Size>.filled_by(offer_count, i => i).filter(i => (bits >> i) & 1 == 1))
}

fn Rivals.clash(self, a: Size, b: Size) -> Bool { @by_offer[a].has(b) }

test "each offer is in one slot, and clashes with the rest of it" (seed: u32) {
  var rng = random.new(seed)
  rivals = random_rivals(edit rng)
  pool = set_of(rng.below(1 << offer_count))
  slots = rivals.slots(pool)
  expect slots.flat_map(slot => slot.iter().list()).sorted() == pool.iter().list()
  for slot in slots {
    members = slot.iter().list()
    outsiders = pool.iter().list().filter(offer => not slot.has(offer))
    expect members.all(a => members.all(b => a == b or rivals.clash(a, b)))
    expect rivals.is_self_contained(slot, pool)
      == members.all(a => outsiders.all(b => not rivals.clash(a, b)))
  }
}

test "each campaign gets a slot, however its shops' vouchers are listed" (seed: u32) {
  var rng = random.new(seed), checkout = shops.campaigns(12, 8).checkout
  rng.shuffle(edit checkout.wallet)
  offers = appraise(Cart.new(checkout.lines), checkout.lines, checkout.wallet).offers
  slots = Rivals.new(offers, checkout.wallet).slots(OfferSet.below(offers.size))
  expect slots.map(slot => slot.count()) == [1, 1, 1, 12, 12, 12, 12, 12, 12, 12, 12]
}

test "the disputed offer is the first that clashes with another" (seed: u32) {
  var rng = random.new(seed)
  rivals = random_rivals(edit rng)
  used = set_of(rng.below(1 << offer_count))
  members = used.iter().list()
  expect rivals.find_disputed(used)
    == members.filter(a => members.any(b => rivals.clash(a, b))).min()
}

test "a split shrinks the pool, and loses no offers that can be used together" (seed: u32) {
  var rng = random.new(seed)
  rivals = random_rivals(edit rng)
  pool = set_of(rng.below(1 << offer_count))
  disputed = rivals.find_disputed(pool) else return
  (first, second) = rivals.split(pool, disputed)
  for smaller in [first, second] { expect pool.has_all(smaller) and not smaller.has_all(pool) }
  for bits in 0..1 << offer_count {
    choice = set_of(bits)
    members = choice.iter().list()
    if pool.has_all(choice) and members.all(a => members.all(b => not rivals.clash(a, b))) {
      expect first.has_all(choice) or second.has_all(choice)
    }
  }
}

test "two offers are rivals exactly when their vouchers clash" (seed: u32, count: u8) {
  var rng = random.new(seed)
  lines = samples.lines(edit rng, 6)
  vouchers = samples.offers(edit rng, count % 150)
  offers = appraise(Cart.new(lines), lines, vouchers).offers
  rivals = Rivals.new(offers, vouchers)
  for a, offer in offers {
    for b, other in offers {
      expect rivals.clash(a, b)
        == (a != b and vouchers[offer.position].clashes_with(vouchers[other.position]))
    }
  }
}
