// The rules that aren't claims on `divide` or `divide_with_parcels`, since they compare two calls.
import ./vouchers { Line, Parcel, Voucher, divide, divide_with_parcels }
import ./src/delivery_rules { Order, owners_in }
import ./src/rules { is_used, keeps_terms, own_saving, own_spend, saving_of }

// Offering another voucher, anywhere in the wallet, never makes the total higher.
pub proof fn another_voucher_never_costs_more(lines: [Line], wallet: [Voucher], added: Size) {
  require added < wallet.size
  claim if divide(lines, wallet.without(added)) returns before
      and divide(lines, wallet) returns after {
    after.total <= before.total
  }

  if divide(lines, wallet.without(added)) returns before {
    owners = before.shares.map(share => share.voucher)
    old_division_still_works(lines, wallet, added, owners)
  }
}

// Nor does it with parcels, whichever its kind.
pub proof fn another_voucher_never_costs_more_with_parcels(
  lines: [Line],
  parcels: [Parcel],
  wallet: [Voucher],
  added: Size,
) {
  require added < wallet.size
  claim if divide_with_parcels(lines, parcels, wallet.without(added)) returns before
      and divide_with_parcels(lines, parcels, wallet) returns after {
    after.total <= before.total
  }

  if divide_with_parcels(lines, parcels, wallet.without(added)) returns before {
    order = Order { lines, parcels, vouchers: wallet }
    old_order_still_works(order, added, owners_in(before.shares), owners_in(before.parcel_shares))
  }
}

// Asking for round shares changes nothing but the shares' amounts.
pub proof fn rounding_changes_only_shares(lines: [Line], wallet: [Voucher]) {
  claim if divide(lines, wallet) returns exact and divide(lines, wallet, :hundreds) returns round {
    owners_in(round.shares) == owners_in(exact.shares)
      and round.outcomes == exact.outcomes
      and round.saving == exact.saving
      and round.total == exact.total
  }
}

// Nor does it with parcels.
pub proof fn rounding_changes_only_shares_with_parcels(
  lines: [Line],
  parcels: [Parcel],
  wallet: [Voucher],
) {
  claim if divide_with_parcels(lines, parcels, wallet) returns exact
      and divide_with_parcels(lines, parcels, wallet, :hundreds) returns round {
    owners_in(round.shares) == owners_in(exact.shares)
      and owners_in(round.parcel_shares) == owners_in(exact.parcel_shares)
      and round.outcomes == exact.outcomes
      and round.saving == exact.saving
      and round.delivery_saving == exact.delivery_saving
      and round.total == exact.total
  }
}

// The same owners, at their positions in the wallet that has one more voucher.
spec fn moved_up(owners: [Size?], added: Size) -> List<Size?> {
  opaque

  require every owner in owners { owner is not some(position) or position < 1 << 48 }
  claim result.size == owners.size and every i, owner in owners {
    if owner is some(position) {
      result[i] == position + Int(position >= added)
    } else {
      result[i] is none
    }
  }

  owners.map(owner => if owner is some(position) {
    Size.of(position + Int(position >= added))
  } else {
    none
  })
}

proof fn old_division_still_works(lines: [Line], wallet: [Voucher], added: Size, owners: [Size?]) {
  spec (fewer, moved) = (wallet.without(added), moved_up(owners, added))

  require added < wallet.size <= 1 << 48, keeps_terms(lines, fewer, owners)

  claim keeps_terms(lines, wallet, moved)
  claim saving_of(lines, wallet, moved) >= saving_of(lines, fewer, owners)

  prove every position in 0..fewer.size {
    own_spend(lines, moved, position + Int(position >= added)) == own_spend(lines, owners, position)
  }

  prove every count in 0..=fewer.size {
    range_list(0, count + Int(count >= added))
        .sum(position => own_saving(lines, wallet, moved, position))
      >= range_list(0, count).sum(position => own_saving(lines, fewer, owners, position))
  }
}

proof fn old_order_still_works(order: Order, added: Size, owners: [Size?], parcel_owners: [Size?]) {
  spec fewer = Order { ..order, vouchers: order.vouchers.without(added) }
  spec (moved, parcels_moved) = (moved_up(owners, added), moved_up(parcel_owners, added))

  require added < order.vouchers.size <= 1 << 48, fewer.keeps_terms(owners, parcel_owners)

  claim order.keeps_terms(moved, parcels_moved)
  claim order.saving(moved, parcels_moved) >= fewer.saving(owners, parcel_owners)

  old_division_still_works(order.lines, order.vouchers, added, owners)
  old_delivery_still_works(order, added, parcel_owners)
  prove every position in 0..order.vouchers.size {
    earlier = position - Int(position > added)
    (not is_used(moved, position) or (position != added and is_used(owners, earlier)))
      and (not is_used(parcels_moved, position)
        or (position != added and is_used(parcel_owners, earlier)))
  }
}

proof fn old_delivery_still_works(order: Order, added: Size, parcel_owners: [Size?]) {
  spec fewer = Order { ..order, vouchers: order.vouchers.without(added) }
  spec moved = moved_up(parcel_owners, added)

  require added < order.vouchers.size <= 1 << 48, fewer.keeps_delivery_terms(parcel_owners)

  claim order.keeps_delivery_terms(moved)
  claim order.delivery_saving(moved) >= fewer.delivery_saving(parcel_owners)

  prove order.fees() == fewer.fees() by {
    unfold order.fees()
    unfold fewer.fees()
  }

  prove every voucher in fewer.vouchers {
    every k in 0..order.parcels.size { order.goods_in(voucher, k) == fewer.goods_in(voucher, k) }
  } by {
    unfold order.goods_in(voucher, k)
    unfold fewer.goods_in(voucher, k)
  }

  prove every position, voucher in fewer.vouchers {
    order.own_goods(moved, position + Int(position >= added), voucher)
      == fewer.own_goods(parcel_owners, position, voucher)
  }

  prove every position in 0..fewer.vouchers.size {
    own_spend(order.fees(), moved, position + Int(position >= added))
      == own_spend(order.fees(), parcel_owners, position)
  }

  prove every count in 0..=fewer.vouchers.size {
    range_list(0, count + Int(count >= added))
        .sum(position => order.own_delivery_saving(moved, position))
      >= range_list(0, count).sum(position => fewer.own_delivery_saving(parcel_owners, position))
  }
}
