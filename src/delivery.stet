// A cart's delivery in the form that the search needs. The fees make a second cart, with a line for
// each parcel, and each voucher is rewritten for that cart. That leaves out which parcels it may
// have, and its minimum, since those depend on the goods. Its gate has them.
import ./delivery_rules { Order, off_fees }
import ./groups { has_line, is_within, sum_over }
import ./offers { Cart, spend_is_of_lines }
import ./parcels { Parcel, are_contents_of, holds }
import ./reasons { Reason, eligible_spend }
import ./rules { keeps_terms, own_saving, own_spend, saving_of }
import ./submasks { Addend, Mask, Sums, lanes_for_lines }
import ./tags { Tags }
import ./terms { Line, Rupiah, Spend, Voucher, earned, is_covered, max_lines }

part proofs/delivery

// A group passes if it has only these parcels, and their goods meet the minimum.
pub data Gate {
  parcels: Mask,
  // What the lines that the voucher covers cost, in each parcel.
  goods: [Addend; lanes_for_lines],
  minimum: Rupiah,
}

pub spec fn Gate.admits(self, group: Mask) -> Bool {
  is_within(group, @parcels) and sum_over(@goods, group) >= @minimum
}

pub data Delivery {
  parcels: ProofOnly<List<Parcel>>,
  // The lines that each parcel holds.
  contents: List<Mask>,
  fees: List<Line>,
  // These three have an item for each of the caller's vouchers, of either kind.
  rewritten: List<Voucher>,
  gates: List<Gate>,
  // Why it would have no parcel, if it had no rival in use.
  reasons: List<Reason>,
}

pub fn Delivery.new(
  lines: [Line],
  parcels: [Parcel],
  contents: [Mask],
  vouchers: [Voucher],
) -> Delivery {
  spec order = Order { lines, parcels, vouchers }
  require lines.size <= max_lines
  proved require are_contents_of(contents, parcels), terms.tag_count(lines) <= terms.max_count
  claim never panics
  claim terminates
  claim result.is_for(order) and result.parcels == parcels

  fees = parcels.map(parcel => Line { price: parcel.fee })
  (cart, fee_cart, tags) = (Cart.new(lines), Cart.new(fees), Tags.of(lines))
  var rewritten = List<Voucher>(), gates = List<Gate>(), reasons = List<Reason>()
  for position, voucher in vouchers {
    invariant rewritten.size == position and gates.size == position and reasons.size == position
    invariant every done in 0..position {
      is_entry(order, vouchers[done], rewritten[done], gates[done], reasons[done])
    }

    covered = if voucher.is_for_delivery { tags.covered_by(voucher) } else { 0 }
    gate = Gate.new(cart, contents, covered, voucher.minimum)
    prove every k, held in contents {
      (held & covered != 0) == order.may_have(voucher, k)
        and cart.spend(held & covered)
          == if voucher.is_for_delivery { order.goods_in(voucher, k) } else { 0 }
    } by {
      parcel_has_its_goods(order, cart, voucher, k, held, covered)
    }

    prove every k in parcels.size..max_lines { order.goods_in(voucher, k) == 0 } by {
      unfold order.goods_in(voucher, k)
    }

    proof gate_has_all_that_is_open(order, fee_cart, voucher, gate)
    goods = Sums.of(gate.goods).of_group(gate.parcels)
    most = if goods < voucher.minimum {
      0
    } else {
      voucher.discount_on(fee_cart.spends.of_group(gate.parcels))
    }

    reasons.push(why_unused(gate, goods, most))
    rewritten.push(for_fees(voucher, most))
    gates.push(gate)
  }

  Delivery { parcels: proof_only(parcels), contents, fees, rewritten, gates, reasons }
}

fn Gate.new(cart: Cart, contents: [Mask], covered: Mask, minimum: Rupiah) -> Gate {
  require contents.size <= max_lines
  claim never panics
  claim result.minimum == minimum and every k in 0..max_lines {
    if k < contents.size {
      has_line(result.parcels, k) == (contents[k] & covered != 0)
        and result.goods[k] == cart.spend(contents[k] & covered)
    } else {
      not has_line(result.parcels, k) and result.goods[k] == 0
    }
  }

  var gate = Gate { parcels: 0, goods: [0; lanes_for_lines], minimum }
  for parcel, group in contents {
    if group & covered != 0 { gate.parcels |= 1 << parcel }
    gate.goods[parcel] = cart.spends.of_group(group & covered)
  }

  gate
}

// `goods` and `most` are what the voucher would count and save with every parcel that it may have.
fn why_unused(gate: Gate, goods: Int, most: Int) -> Reason {
  if gate.parcels == 0 { return :no_eligible_lines }
  if goods < gate.minimum { return :below_minimum(gate.minimum - goods) }
  if most == 0 { :saves_nothing } else { :outbid }
}

// Capping it at the most that it can save changes nothing on a group that passes its gate, and
// keeps the search from hoping for more. Above the range of a cap, it has its own.
fn for_fees(voucher: Voucher, most: Spend) -> Voucher {
  claim is_rewritten(result, voucher, most)

  Voucher {
    ..voucher,
    minimum: 0,
    cap: Rupiah.of(most) else voucher.cap,
    goods: :everything,
    excluded_tags: [],
    is_for_delivery: false,
  }
}
