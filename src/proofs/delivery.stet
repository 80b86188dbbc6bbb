// Why the cart of fees, with its gates, has the same divisions and savings as the parcels do.
part of delivery

// The voucher's gate, for this order.
spec fn Gate.is_for(self, order: Order, voucher: Voucher) -> Bool {
  @minimum == voucher.minimum and every k in 0..max_lines {
    has_line(@parcels, k) == order.may_have(voucher, k)
      and @goods[k] == if voucher.is_for_delivery { order.goods_in(voucher, k) } else { 0 }
  }
}

// It's the same voucher, with no minimum, for every line, and capped at `most` if a cap can be.
spec fn is_rewritten(rewritten: Voucher, voucher: Voucher, most: Int) -> Bool {
  rewritten.code == voucher.code
    and rewritten.excluded_codes == voucher.excluded_codes
    and rewritten.must_be_alone == voucher.must_be_alone
    and rewritten.discount == voucher.discount
    and rewritten.minimum == 0
    and rewritten.goods is :everything
    and rewritten.excluded_tags.size == 0
    and not rewritten.is_for_delivery
    and if most <= terms.max_rupiah {
      rewritten.cap is some(cap) and cap == most
    } else {
      rewritten.cap == voucher.cap
    }
}

spec fn is_entry(
  order: Order,
  voucher: Voucher,
  rewritten: Voucher,
  gate: Gate,
  reason: Reason,
) -> Bool {
  opaque

  gate.is_for(order, voucher)
    and is_rewritten(rewritten, voucher, order.open_saving([], voucher))
    and (not voucher.is_for_delivery or order.is_reason_alone(voucher, reason))
}

pub spec fn Delivery.is_for(self, order: Order) -> Bool {
  order.parcels.size <= max_lines
    and @contents.size == order.parcels.size
    and @fees == order.fees()
    and @rewritten.size == order.vouchers.size
    and @gates.size == order.vouchers.size
    and @reasons.size == order.vouchers.size
    and every position, voucher in order.vouchers {
      is_entry(order, voucher, @rewritten[position], @gates[position], @reasons[position])
    }
}

// A sum over a group has nothing from the lanes past the last parcel.
proof fn sum_over_first(numbers: [Addend; lanes_for_lines], group: Mask, count: Int) {
  require 0 <= count <= max_lines, every k in count..max_lines { not has_line(group, k) }
  claim sum_over(numbers, group)
    == range_list(0, count).sum(k => if has_line(group, k) { numbers[k] } else { 0 })

  prove range_list(0, max_lines) == range_list(0, count) + range_list(count, max_lines)
}

proof fn parcel_has_its_goods(
  order: Order,
  cart: Cart,
  voucher: Voucher,
  k: Int,
  held: Mask,
  covered: Mask,
) {
  require cart.is_of(order.lines), 0 <= k < order.parcels.size, holds(held, order.parcels[k])
  require every i in 0..max_lines {
    has_line(covered, i)
      == (voucher.is_for_delivery and i < order.lines.size and is_covered(voucher, order.lines[i]))
  }

  claim (held & covered != 0) == order.may_have(voucher, k)
  claim cart.spend(held & covered)
    == if voucher.is_for_delivery { order.goods_in(voucher, k) } else { 0 }

  prove every i in 0..max_lines {
    has_line(held & covered, i) == (voucher.is_for_delivery and order.counts(voucher, k, i))
  }

  spend_is_of_lines(cart, held & covered)
}

proof fn gate_has_all_that_is_open(order: Order, fee_cart: Cart, voucher: Voucher, gate: Gate) {
  require fee_cart.is_of(order.fees()), gate.is_for(order, voucher)
  claim sum_over(gate.goods, gate.parcels) == order.open_goods([], voucher)
  claim fee_cart.spend(gate.parcels) == order.open_fees([], voucher)
  claim (gate.parcels != 0) == any k in 0..order.parcels.size { order.may_have(voucher, k) }
  claim gate.parcels != 0 or order.open_fees([], voucher) == 0

  sum_over_first(gate.goods, gate.parcels, order.parcels.size)
  spend_is_of_lines(fee_cart, gate.parcels)
}

proof fn tighter_cap_changes_nothing(
  rewritten: Voucher,
  voucher: Voucher,
  all: Int,
  some_fees: Int,
) {
  require is_rewritten(rewritten, voucher, off_fees(voucher, all)), 0 <= some_fees <= all
  claim earned(rewritten, some_fees) == off_fees(voucher, some_fees)
}

// A rewritten voucher would save on the cart of fees exactly when it's a delivery voucher that
// would on its parcels.
pub proof fn rewriting_keeps_hope(delivery: Delivery, order: Order, position: Int) {
  spec (voucher, rewritten) = (order.vouchers[position], delivery.rewritten[position])

  require delivery.is_for(order), 0 <= position < order.vouchers.size

  claim (earned(rewritten, eligible_spend(delivery.fees, rewritten)) > 0)
    == (order.open_saving([], voucher) > 0)
  claim voucher.is_for_delivery or order.open_saving([], voucher) == 0
  claim not voucher.is_for_delivery or order.is_reason_alone(voucher, delivery.reasons[position])

  prove is_rewritten(rewritten, voucher, order.open_saving([], voucher))
  prove voucher.is_for_delivery or order.open_fees([], voucher) == 0
}

// The voucher's own parcels are ones that it may have, and their goods meet its minimum.
pub spec fn qualifies(order: Order, parcel_owners: [Size?], position: Int) -> Bool {
  order.vouchers.get(position) is some(voucher)
    and order.own_goods(parcel_owners, position, voucher) >= voucher.minimum
    and every k, owner in parcel_owners {
      if owner == position { order.may_have(voucher, k) }
    }
}

pub proof fn gate_admits_what_qualifies(
  delivery: Delivery,
  order: Order,
  parcel_owners: [Size?],
  position: Int,
  group: Mask,
) {
  require delivery.is_for(order), 0 <= position < order.vouchers.size
  require parcel_owners.size == order.parcels.size, rules.is_used(parcel_owners, position)
  require every k in 0..max_lines {
    has_line(group, k) == (k < parcel_owners.size and parcel_owners[k] == position)
  }

  claim delivery.gates[position].admits(group) == qualifies(order, parcel_owners, position)

  (voucher, gate) = (order.vouchers[position], delivery.gates[position])
  prove gate.is_for(order, voucher)
  groups.lines_of_part(group, gate.parcels)
  sum_over_first(gate.goods, group, order.parcels.size)

  if is_within(group, gate.parcels) {
    prove sum_over(gate.goods, group) == order.own_goods(parcel_owners, position, voucher)
  }
}

proof fn voucher_saves_the_same(
  delivery: Delivery,
  order: Order,
  parcel_owners: [Size?],
  position: Int,
) {
  require delivery.is_for(order), 0 <= position < order.vouchers.size
  require order.keeps_delivery_terms(parcel_owners)
  claim own_saving(delivery.fees, delivery.rewritten, parcel_owners, position)
    == order.own_delivery_saving(parcel_owners, position)

  (voucher, rewritten) = (order.vouchers[position], delivery.rewritten[position])
  own = own_spend(order.fees(), parcel_owners, position)
  if not rules.is_used(parcel_owners, position) {
    prove own == 0
    return
  }

  prove is_rewritten(rewritten, voucher, order.open_saving([], voucher))
  prove qualifies(order, parcel_owners, position)
  tighter_cap_changes_nothing(rewritten, voucher, order.open_fees([], voucher), own)
}

pub proof fn fees_save_the_same(delivery: Delivery, order: Order, parcel_owners: [Size?]) {
  require delivery.is_for(order), order.keeps_delivery_terms(parcel_owners)
  claim every position in 0..order.vouchers.size {
    own_saving(delivery.fees, delivery.rewritten, parcel_owners, position)
      == order.own_delivery_saving(parcel_owners, position)
  } by {
    voucher_saves_the_same(delivery, order, parcel_owners, position)
  }

  claim saving_of(delivery.fees, delivery.rewritten, parcel_owners)
    == order.delivery_saving(parcel_owners)
}

pub proof fn fees_have_the_same_terms(delivery: Delivery, order: Order, parcel_owners: [Size?]) {
  require delivery.is_for(order)
  claim order.keeps_delivery_terms(parcel_owners)
    == (keeps_terms(delivery.fees, delivery.rewritten, parcel_owners)
      and every owner in parcel_owners {
        if owner is some(position) { qualifies(order, parcel_owners, position) }
      })
}
