// A cart's delivery in the form that the search needs. The fees make a second cart, with a line for
// each parcel, and each voucher is rewritten for that cart. That leaves out which parcels it may
// have, and its minimum, since those depend on the goods. Its gate has them.
import ./groups { is_within, sum_over }
import ./offers { Cart }
import ./parcels { Parcel }
import ./reasons { Reason }
import ./submasks { Addend, Mask, Sums, lanes_for_lines }
import ./tags { Tags }
import ./terms { Line, Rupiah, Spend, Voucher, max_lines }

// A group passes if it has only these parcels, and their goods meet the minimum.
pub data Gate {
  parcels: Mask,
  // What the lines that the voucher covers cost, in each parcel.
  goods: [Addend; lanes_for_lines],
  minimum: Rupiah,
}

pub spec fn Gate.admits(self, group: Mask) -> Bool {
  is_within(group, @parcels) and sum_over(@goods, group) >= @minimum
}

// All but `fees` have one item for each voucher, of either kind.
pub data Delivery {
  fees: List<Line>,
  vouchers: List<Voucher>,
  gates: List<Gate>,
  // Why it would have no parcel, if it had no rival in use.
  reasons: List<Reason>,
}

// contents[i] is the lines that parcel i holds.
pub fn Delivery.new(
  lines: [Line],
  parcels: [Parcel],
  contents: [Mask],
  offered: [Voucher],
) -> Delivery {
  fees = parcels.map(parcel => Line { price: parcel.fee })
  (cart, fee_cart, tags) = (Cart.new(lines), Cart.new(fees), Tags.of(lines))
  var vouchers = List<Voucher>(), gates = List<Gate>(), reasons = List<Reason>()
  for voucher in offered {
    covered = if voucher.is_for_delivery { tags.covered_by(voucher) } else { 0 }
    gate = Gate.new(cart, contents, covered, voucher.minimum)
    goods = Sums.of(gate.goods).of_group(gate.parcels)
    most = if goods < voucher.minimum {
      0
    } else {
      voucher.discount_on(fee_cart.spends.of_group(gate.parcels))
    }

    reasons.push(why_unused(gate, goods, most))
    vouchers.push(for_fees(voucher, most))
    gates.push(gate)
  }

  Delivery { fees, vouchers, gates, reasons }
}

fn Gate.new(cart: Cart, contents: [Mask], covered: Mask, minimum: Rupiah) -> Gate {
  var gate = Gate { parcels: 0, goods: [0; lanes_for_lines], minimum }
  for parcel, group in contents {
    if group & covered != 0 { gate.parcels |= 1 << parcel }
    gate.goods[parcel] = cart.spends.of_group(group & covered)
  }

  gate
}

// `goods` and `most` are what the voucher would count and save with every parcel that it may have.
fn why_unused(gate: Gate, goods: Int, most: Int) -> Reason {
  if gate.parcels == 0 { return :no_eligible_lines }
  if goods < gate.minimum { return :below_minimum(gate.minimum - goods) }
  if most == 0 { :saves_nothing } else { :outbid }
}

// Capping it at the most that it can save changes nothing on a group that passes its gate, and
// keeps the search from hoping for more. Above the range of a cap, it has its own.
fn for_fees(voucher: Voucher, most: Spend) -> Voucher {
  Voucher {
    ..voucher,
    minimum: 0,
    cap: Rupiah.of(most) else voucher.cap,
    goods: :everything,
    excluded_tags: [],
    is_for_delivery: false,
  }
}
