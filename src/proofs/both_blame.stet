// Why the reason for each unused voucher is true, whichever its kind.
part of both_carts

proof fn blame_is_true(
  setting: Setting,
  picks: [Pick],
  owners: [Size?],
  parcel_owners: [Size?],
  alone: [Reason],
  given: [Reason],
  position: Size,
) {
  spec (order, offers, rivals) = (setting.order, setting.offers, setting.markets.rivals)
  spec vouchers = order.vouchers

  require setting.is_appraised(), order.lines.size <= max_lines
  require order.keeps_terms(owners, parcel_owners), order.is_best(owners, parcel_owners)
  require every other: Size {
    (is_used(owners, other) or is_used(parcel_owners, other))
      == any pick in picks { position_of(pick, offers) == other }
  }

  require position < vouchers.size, alone.size == vouchers.size
  require not is_used(owners, position), not is_used(parcel_owners, position)
  require order.is_reason_alone(vouchers[position], alone[position])
  require is_blamed(given, alone, picks, offers, rivals)
  require every pick in picks {
    every rival: Size {
      if rivals.has_pair(pick.offer, rival) { is_excluded(given, offers, rival, pick) }
    }
  }

  claim order.is_true_reason(owners, parcel_owners, position, given[position])

  voucher = vouchers[position]
  offer_is_of_its_kind(setting, position)
  prove order.is_reason_alone(voucher, :outbid)
    == any offer in offers { offer.position == position }
  each_voucher_has_one_offer(setting)
  if offers.find_where(offer => offer.position == position) is some(own) {
    prove every other in 0..vouchers.size {
      if order.is_rival_in_use(owners, parcel_owners, voucher, other) {
        given[position] is :excluded_by(blamed) and blamed <= other
      }
    } by {
      if picks.first_where(pick => position_of(pick, offers) == other) is some(pick) {
        prove rivals.has_pair(pick.offer, own)
      }
    }

    if given[position] is :excluded_by(_) { return }
    if voucher.is_for_delivery {
      open_parcels_save_nothing(order, owners, parcel_owners, position)
    } else {
      unclaimed_lines_save_nothing(order, owners, parcel_owners, position)
    }
  }
}

// The voucher has no line or parcel in a best division, and no rival there.
spec fn is_outbid(order: Order, owners: [Size?], parcel_owners: [Size?], position: Size) -> Bool {
  order.vouchers.get(position) is some(voucher)
    and order.lines.size <= max_lines
    and order.parcels.size <= max_lines
    and order.keeps_terms(owners, parcel_owners)
    and order.is_best(owners, parcel_owners)
    and not is_used(owners, position)
    and not is_used(parcel_owners, position)
    and every other in 0..order.vouchers.size {
      not order.is_rival_in_use(owners, parcel_owners, voucher, other)
    }
}

// If they did, the voucher could have them, and the division wouldn't be the best.
proof fn unclaimed_lines_save_nothing(
  order: Order,
  owners: [Size?],
  parcel_owners: [Size?],
  position: Size,
) {
  spec (lines, vouchers, voucher) = (order.lines, order.vouchers, order.vouchers[position])

  require is_outbid(order, owners, parcel_owners, position)

  claim earned(voucher, rules.unclaimed_spend(lines, owners, voucher)) == 0

  if earned(voucher, rules.unclaimed_spend(lines, owners, voucher)) == 0 { return }
  better = assignment.with_unclaimed(lines, vouchers, owners, position)
  assignment.unclaimed_lines_save_more(lines, vouchers, owners, position)
  prove order.keeps_terms(better, parcel_owners)
  prove not order.is_as_good(owners, parcel_owners, better, parcel_owners)
}

proof fn open_parcels_save_nothing(
  order: Order,
  owners: [Size?],
  parcel_owners: [Size?],
  position: Size,
) {
  spec (vouchers, voucher) = (order.vouchers, order.vouchers[position])

  require is_outbid(order, owners, parcel_owners, position)

  claim order.open_saving(parcel_owners, voucher) == 0

  if order.open_saving(parcel_owners, voucher) == 0 { return }
  better: List<Size?> = range_list(0, order.parcels.size).map(k => {
    if order.is_open(parcel_owners, voucher, k) { position } else { parcel_owners.get(k) else none }
  })

  fees = order.fees()
  prove own_spend(fees, better, position) == order.open_fees(parcel_owners, voucher)
  prove own_spend(fees, parcel_owners, position) == 0
  prove order.own_goods(better, position, voucher) == order.open_goods(parcel_owners, voucher)
  prove every other in 0..vouchers.size {
    other == position or own_spend(fees, better, other) == own_spend(fees, parcel_owners, other)
  }

  prove every other, each in vouchers {
    other == position
      or order.own_goods(better, other, each) == order.own_goods(parcel_owners, other, each)
  }

  prove every other in 0..vouchers.size {
    if is_used(better, other) { other == position or is_used(parcel_owners, other) }
  }

  prove order.keeps_delivery_terms(better)
  prove order.keeps_terms(owners, better)
  sum_differs_at(
    range_list(0, vouchers.size),
    position,
    each => order.own_delivery_saving(parcel_owners, each),
    each => order.own_delivery_saving(better, each),
  )

  prove not order.is_as_good(owners, parcel_owners, owners, better)
}
