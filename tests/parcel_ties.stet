// Checks which of several equally good divisions comes back for carts with parcels, which no plain
// version says. The digest is that of the package's own answers, so it shows only that they haven't
// changed. Between them, these carts reach every shortcut of the search.
import codec
import random { Rng }
import sha256
import vouchers
import ../bench/mixes { Mix }
import ../bench/shops { Arrangement }
import ./checkouts { Checkout }

const expected_digest = "cbd8f034bf17165c"

fn main() -> u8 {
  var answers = ""
  for seed in 0..24 {
    var rng = random.new(seed)
    for checkout in one_of_each(edit rng, parcel_count: 7 + seed % 8) {
      division = vouchers.divide_with_parcels(checkout.lines, checkout.parcels, checkout.wallet)
      answers.add("{division}\n")
    }
  }

  digest = codec.hex(sha256.sha256(answers))
  Console.print("digest {digest}, expected to begin with {expected_digest}")
  if digest.starts_with(expected_digest) { 0 } else { 1 }
}

fn one_of_each(edit rng: Rng, parcel_count: Size) -> List<Checkout> {
  var drawn = List<Checkout>()
  for mix in Mix.all { drawn.push(mix.checkout(edit rng, parcel_count, 40)) }
  for arrangement in Arrangement.all {
    var checkout = arrangement.sale().varied(edit rng)
    checkout.parcels.truncate(parcel_count)
    drawn.push(checkout)
  }

  drawn
}
