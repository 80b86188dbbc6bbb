// Divides carts of the largest size in a built program, and compares each answer with the plain
// versions'.
import random
import vouchers { Line, Voucher }
import ../bench/sale
import ../bench/wallets { Wallet }
import ../tests/checkouts { owners_of }
import ../tests/plain
import ../tests/ties

fn main() -> u8 {
  var rng = random.new(2027), failures = 0
  for wallet in Wallet.all {
    if not agrees(wallet.title, wallets.full_cart(edit rng), wallet.fill(edit rng, 14)) {
      failures += 1
    }
  }

  crowd = Wallet.all_contested.fill(edit rng, 300)
  if not agrees("300 vouchers", wallets.full_cart(edit rng), crowd) { failures += 1 }
  for voucher_count in [15, 30, 45, 60, 100, 100] {
    checkout = sale.checkout_of(edit rng, vouchers.max_lines, voucher_count)
    if not breaks_ties_plainly(checkout.lines, checkout.wallet) { failures += 1 }
  }

  if failures == 0 { 0 } else { 1 }
}

fn agrees(title: Str, lines: [Line], offered: [Voucher]) -> Bool {
  division = vouchers.divide(lines, offered) catch _ { panic("a full cart isn't too long") }
  expected = plain.best_saving_by_groups(lines, offered)
  allowed = plain.judge(lines, offered, owners_of(division.shares))?.saving
  shared_out = division.shares.sum(share => share.saving)
  Console.print("{title}: saved {division.saving}, shared {shared_out}, expected {expected}")
  division.saving == expected and allowed == expected and shared_out == expected
}

fn breaks_ties_plainly(lines: [Line], offered: [Voucher]) -> Bool {
  division = vouchers.divide(lines, offered) catch _ { panic("a full cart isn't too long") }
  is_same = owners_of(division.shares) == ties.owners(lines, offered)
  Console.print("a checkout with {offered.size} vouchers: same owners is {is_same}")
  is_same
}
