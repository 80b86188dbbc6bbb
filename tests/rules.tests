// Tests the rules in NOTES.md on random carts, as a user of the package sees them.
import random
import vouchers { Division, Line, Reason, Voucher, divide }
import ../bench/sale
import ../bench/tangles
import ./checkouts { owners_of, used_count }
import ./plain
import ./rounding { expect_odd_rupiah_by_loss }
import ./samples
import ./ties

// Checks all that can be checked without knowing the best saving.
fn expect_sound(lines: [Line], offered: [Voucher], division: Division) {
  owners = owners_of(division.shares)
  expect owners.size == lines.size and division.outcomes.size == offered.size
  expect plain.judge(lines, offered, owners)
    == plain.Best { saving: division.saving, vouchers_used: used_count(division.outcomes) }

  expect division.shares.sum(share => share.saving) == division.saving
  expect division.total == lines.sum(line => line.price) - division.saving
  for i, share in division.shares {
    expect 0 <= share.saving <= lines[i].price
    expect share.voucher is not none or share.saving == 0
  }

  for position, outcome in division.outcomes {
    own = List.filled_by(lines.size, i => i).filter(i => owners[i] == position)
    match outcome {
      :used(saving) => {
        spend = own.sum(i => lines[i].price)
        expect saving > 0 and saving == plain.discount_on(offered[position], spend)
        expect saving == own.sum(i => division.shares[i].saving)

        // Each share is under a rupiah away from its exact proportion.
        for i in own {
          error = i128(division.shares[i].saving) * spend - i128(saving) * lines[i].price
          expect error.abs() < spend
        }

        expect_odd_rupiah_by_loss(
          own.map(i => lines[i].price),
          own.map(i => division.shares[i].saving),
        )

        // The voucher would save less without any one of its lines.
        for i in own {
          less = spend - lines[i].price
          expect less < offered[position].minimum
            or plain.discount_on(offered[position], less) < saving
        }
      }
      :unused(reason) => {
        expect own.is_empty()
        expect_true_reason(lines, offered, division, position, reason)
      }
    }
  }
}

fn expect_true_reason(
  lines: [Line],
  offered: [Voucher],
  division: Division,
  position: Int,
  reason: Reason,
) {
  voucher = offered[position]
  rivals = division.shares
    .filter_map(share => share.voucher)
    .filter(used => not plain.can_combine(voucher, offered[used]))
  var eligible_count = 0, spend = 0, unclaimed_spend = 0
  for i, line in lines {
    if not plain.is_eligible(voucher, line) { continue }
    eligible_count += 1
    spend += line.price
    if division.shares[i].voucher is none { unclaimed_spend += line.price }
  }

  expect (reason is :no_eligible_lines) == (eligible_count == 0)
  match reason {
    :no_eligible_lines => {}
    :below_minimum(shortfall) => expect shortfall > 0 and spend + shortfall == voucher.minimum
    :saves_nothing => expect spend >= voucher.minimum and plain.discount_on(voucher, spend) == 0
    :excluded_by(rival) => {
      expect spend >= voucher.minimum and plain.discount_on(voucher, spend) > 0
      expect rivals.min() == rival
    }
    :outbid => {
      expect rivals.is_empty()
      expect spend >= voucher.minimum and plain.discount_on(voucher, spend) > 0
      expect unclaimed_spend < voucher.minimum or plain.discount_on(voucher, unclaimed_spend) == 0
    }
  }
}

test "no other division saves more, or as much with fewer vouchers" (seed: u32) {
  var rng = random.new(seed)
  for (line_count, voucher_count) in [(1, 6), (2, 8), (3, 7), (4, 5), (5, 4), (7, 2)] {
    lines = samples.lines(edit rng, line_count)
    offered = samples.offers(edit rng, voucher_count)
    division = divide(lines, offered)
    expect_sound(lines, offered, division)
    expect plain.best(lines, offered)
      == plain.Best { saving: division.saving, vouchers_used: used_count(division.outcomes) }

    expect plain.best_saving_by_groups(lines, offered) == division.saving
  }
}

test "a wallet with many exclusions saves as much as the best vouchers that combine" (seed: u32) {
  var rng = random.new(seed)

  // A short cart is divided by whole tables, and a longer one under a bound.
  for line_count in [5, 7] {
    lines = samples.lines(edit rng, line_count)
    offered = samples.offers(edit rng, 16)
    division = divide(lines, offered)
    expect_sound(lines, offered, division)
    expect division.saving == plain.best_saving_by_groups(lines, offered)
  }
}

test "offering another voucher never makes the total higher" (seed: u32) {
  var rng = random.new(seed)
  lines = samples.lines(edit rng, rng.below(9))
  var offered = List<Voucher>(), total = lines.sum(line => line.price)
  for voucher in samples.offers(edit rng, 10) {
    offered.insert(rng.below(offered.size + 1), voucher)
    division = divide(lines, offered)
    expect_sound(lines, offered, division)
    expect division.total <= total
    total = division.total
  }
}

test "the order of the lines and the vouchers doesn't change the saving" (seed: u32) {
  var rng = random.new(seed)
  var lines = samples.lines(edit rng, 9), offered = samples.offers(edit rng, 10)
  saving = divide(lines, offered).saving
  rng.shuffle(edit lines)
  rng.shuffle(edit offered)
  expect divide(lines, offered).saving == saving
}

fn expect_plain_owners(lines: [Line], offered: [Voucher]) {
  division = divide(lines, offered)
  expect_sound(lines, offered, division)
  expect owners_of(division.shares) == ties.owners(lines, offered)
}

test "a tie goes to the same lines and vouchers as in the plain search" (seed: u32) {
  var rng = random.new(seed)
  expect_plain_owners(samples.lines(edit rng, rng.below(9)), samples.offers(edit rng, 12))
}

test "a sale's checkout is divided as the plain search would" (seed: u32) {
  var rng = random.new(seed)
  checkout = sale.checkout_of(edit rng, rng.between(5, 9), rng.between(15, 40))
  expect_plain_owners(checkout.lines, checkout.wallet)
}

test "so is a wallet whose exclusions overlap" (seed: u32) {
  var rng = random.new(seed)
  checkout = tangles.checkout(edit rng, rng.between(6, 7), 45)
  expect_plain_owners(checkout.lines, checkout.wallet)
}

// These values are generated from the types, so they reach the ends of each range.
test "extreme prices and terms are divided as the plain version would" (
  lines: [Line; 4],
  offered: [Voucher; 3],
) {
  division = divide(lines, offered)
  expect_sound(lines, offered, division)
  expect division.saving == plain.best(lines, offered).saving
  expect_plain_owners(lines, offered)
}

test "a longer cart with extreme prices and terms is too" (
  lines: [Line; 7],
  offered: [Voucher; 5],
) {
  expect_plain_owners(lines, offered)
}

test "identical vouchers, which defeat the bound, are divided as the plain search would" {
  lines = List.filled_by(9, i => Line { price: 40_000 + 17_000 * i })
  expect_plain_owners(lines, List.filled_by(20, i => {
    Voucher {
      code: "V{i}",
      discount: :amount(20_000),
      minimum: 210_000,
      excluded_codes: ["V{i / 2}"],
    }
  }))
}

test "so is a wallet of more vouchers than a set keeps inline" {
  var rng = random.new(1)
  checkout = sale.checkout_of(edit rng, 7, 400)
  expect_plain_owners(checkout.lines, checkout.wallet)
}

test "thousands of vouchers that are each worth the dearest cart don't overflow" {
  lines = List.filled(7, Line { price: 10_000_000_000_000 })
  offered = List.filled_by(4_200, i => Voucher { code: "V{i}", discount: :percent(100) })
  division = divide(lines, offered)
  expect division.total == 0 and division.shares.all(share => share.voucher == 0)
}

test "fourteen shops in thirteen campaigns get an answer, with one voucher for each campaign" {
  set_time_limit(30s)
  lines = List.filled_by(14, shop => Line { price: 100_000, tags: ["toko-{shop}"] })
  var offered = List<Voucher>()
  for shop in 0..14 {
    for campaign in 0..13 {
      offered.push(Voucher {
        code: "{shop}-{campaign}",
        discount: :amount(10_000),
        goods: :tagged(["toko-{shop}"]),
        excluded_codes: List.filled_by(13, other => "{shop}-{other}")
          + List.filled_by(14, other => "{other}-{campaign}"),
      })
    }
  }

  division = divide(lines, offered)
  expect_sound(lines, offered, division)
  expect division.saving == 130_000
}
