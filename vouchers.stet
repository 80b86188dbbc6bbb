// Divides a cart among competing vouchers, for the greatest saving.
//
// DESIGN.md says how src/ fits together, and defines offer, pool, slot, pick, score and rank.

pub module

import ./src/both_carts
import ./src/delivery { Delivery }
import ./src/delivery_rules { Order, owners_in }
import ./src/one_cart
import ./src/parcels as shipping
import ./src/reasons
import ./src/receipt
import ./src/rules
import ./src/terms

// What a caller passes in. src/terms.stet, src/parcels.stet and src/receipt.stet describe each.
pub type Rupiah = terms.Rupiah
pub type Spend = terms.Spend
pub type Percent = terms.Percent
pub type Line = terms.Line
pub type Discount = terms.Discount
pub type Goods = terms.Goods
pub type Voucher = terms.Voucher
pub type Parcel = shipping.Parcel
pub type Rounding = receipt.Rounding

// What it gets back. src/receipt.stet and src/reasons.stet describe each field and case.
pub type Division = receipt.Division
pub type DivisionWithParcels = receipt.DivisionWithParcels
pub type Share = receipt.Share
pub type Outcome = receipt.Outcome
pub type Reason = reasons.Reason
pub type BadParcel = shipping.BadParcel
pub type ParcelFault = shipping.ParcelFault

pub const max_lines = terms.max_lines

pub data TooManyLines { count: Size }

TooManyLines is Shown {
  fn text(self) -> Text {
    "the cart has {@count} lines, and the most allowed is {max_lines}"
  }
}

// Reads a rate such as "12.5". Returns none unless the text is a number from 0 to 100 that two
// decimal places hold exactly.
pub fn read_percent(text: Str) -> Percent? {
  claim never panics
  claim if Hundredths.read(text) is some(number) and 0 <= number.units <= 10_000 {
    result is some(rate) and rate.units == number.units
  } else {
    result is none
  }

  number = try Hundredths.read(text)
  if 0 <= number <= 100 { Percent.units(number.units) } else { none }
}

// A Percent can't be read directly, since it has a range.
type Hundredths = Decimal(2)

// Gives each line at most one voucher, so that the cart costs as little as the vouchers allow. Of
// the divisions that do that, it returns one with the fewest vouchers. There are no parcels here,
// so a delivery voucher has no eligible lines. `rounding` affects only the amounts of the shares.
pub fn divide(lines: [Line], vouchers: [Voucher], rounding: Rounding = :rupiah) -> Division
    fails TooManyLines {
  spec size = max(vouchers.size, terms.tag_count(lines))

  // Every cart of up to fourteen lines gets an answer, unless it's too large to number.
  claim fails == (lines.size > 14)
  claim terminates
  claim never panics except [too_large]
  claim before too_large() { size > 2_000_000_000 }

  // src/rules.stet says what each of these means.
  claim if succeeds {
    owners = result.shares.map(share => share.voucher)
    rules.keeps_terms(lines, vouchers, owners)
      and rules.is_best(lines, vouchers, owners)
      and rules.wastes_none(lines, vouchers, owners)
      and result.saving == rules.saving_of(lines, vouchers, owners)
      and rules.reports_each_voucher(lines, vouchers, owners, result.outcomes)
      and rules.gives_true_reasons(lines, vouchers, owners, result.outcomes)
      and rules.adds_up(lines, result)
      and rules.shares_by_price(lines, result, rounding)
  }

  if lines.size > max_lines { fail TooManyLines { count: lines.size } }
  if max(vouchers.size, lines.sum(line => line.tags.size)) > terms.max_count { too_large() }
  assignment = one_cart.assign(lines, vouchers)
  receipt.settle(lines, vouchers, assignment.owners, assignment.reasons, rounding)
}

// Also gives each parcel at most one delivery voucher, so that the goods and the fees together cost
// as little as the vouchers allow, and then with the fewest vouchers.
pub fn divide_with_parcels(
  lines: [Line],
  parcels: [Parcel],
  vouchers: [Voucher],
  rounding: Rounding = :rupiah,
) -> DivisionWithParcels fails TooManyLines | BadParcel {
  spec size = max(vouchers.size, terms.tag_count(lines))
  spec order = Order { lines, parcels, vouchers }

  // Every cart of up to fourteen lines with sound parcels gets an answer, unless it's too large to
  // number. src/parcels.stet says what's sound.
  claim (fails TooManyLines) == (lines.size > 14)
  claim succeeds == (lines.size <= 14 and shipping.are_sound(parcels, parcels.size, lines.size))
  claim if fails BadParcel(bad) { shipping.is_true_refusal(bad, parcels, lines.size) }
  claim terminates
  claim never panics except [too_large]
  claim before too_large() { size > 2_000_000_000 }

  // src/delivery_rules.stet says what each of these means.
  claim if succeeds {
    (owners, parcel_owners) = (owners_in(result.shares), owners_in(result.parcel_shares))
    order.keeps_terms(owners, parcel_owners)
      and order.is_best(owners, parcel_owners)
      and result.saving == order.saving(owners, parcel_owners)
      and result.delivery_saving == order.delivery_saving(parcel_owners)
      and order.reports_each_voucher(result, rounding)
      and order.adds_up(result)
  }

  if lines.size > max_lines { fail TooManyLines { count: lines.size } }
  contents = shipping.contents_of(parcels, lines.size)
  if max(vouchers.size, lines.sum(line => line.tags.size)) > terms.max_count { too_large() }
  delivery = Delivery.new(lines, parcels, contents, vouchers)
  chosen = both_carts.assign(lines, vouchers, delivery)
  receipt.settle_both(
    lines, vouchers, delivery, chosen.owners, chosen.parcel_owners, chosen.reasons, rounding,
  )
}

fn too_large() -> never { panic("there are over two billion vouchers or tags") }
