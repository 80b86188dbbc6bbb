// Checks that the sale's 2,000 checkouts get the very answers that they did when the search filled
// in a whole table for every slot.
import random
import vouchers
import ../bench/sale

const digest_by_tables = "2dc0cb64f9d50fdb"

fn main() -> u8 {
  var rng = random.new(sale.seed), digest = ""
  for _ in 0..sale.checkout_count {
    checkout = sale.checkout(edit rng)
    digest = sale.digest_with(digest, vouchers.divide(checkout.lines, checkout.wallet))
  }

  Console.print("digest {digest}, expected to begin with {digest_by_tables}")
  if digest.starts_with(digest_by_tables) { 0 } else { 1 }
}
