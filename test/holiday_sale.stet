// Checks that the sale's 2,000 checkouts get the very answers that they do when the search fills in
// a whole table for every slot, as it does if `short_cart` in src/from_slots.stet is 14.
import codec
import random
import sha256
import vouchers
import ../bench/sale
import ../tests/checkouts { used_count }

const digest_by_tables = "3003d683b5e7f67d"

// This covers just each saving and the number of vouchers used, so no way of breaking ties can
// change it.
const digest_of_savings = "3730f5d93e02980d"

fn main() -> u8 {
  var rng = random.new(sale.seed), digest = "", savings = ""
  for _ in 0..sale.checkout_count {
    checkout = sale.checkout(edit rng)
    division = vouchers.divide(checkout.lines, checkout.wallet)
    digest = sale.digest_with(digest, division)
    savings.add("{division.saving} {used_count(division.outcomes)}\n")
  }

  has_same_answers = is_expected(digest, digest_by_tables)
  has_same_savings = is_expected(codec.hex(sha256.sha256(savings)), digest_of_savings)
  if has_same_answers and has_same_savings { 0 } else { 1 }
}

fn is_expected(digest: Str, start: Str) -> Bool {
  Console.print("digest {digest}, expected to begin with {start}")
  digest.starts_with(start)
}
