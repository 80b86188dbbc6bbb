// The rules that aren't claims on `divide` itself, since they compare two calls of it.
import ./vouchers { Line, Voucher, divide }
import ./src/rules { keeps_terms, own_saving, own_spend, saving_of }

// Offering another voucher, anywhere in the wallet, never makes the total higher.
pub proof fn another_voucher_never_costs_more(lines: [Line], wallet: [Voucher], added: Size) {
  require added < wallet.size
  claim if divide(lines, wallet.without(added)) returns before
      and divide(lines, wallet) returns after {
    after.total <= before.total
  }

  if divide(lines, wallet.without(added)) returns before {
    owners = before.shares.map(share => share.voucher)
    old_division_still_works(lines, wallet, added, owners)
  }
}

// The same owners, at their positions in the wallet that has one more voucher.
spec fn moved_up(owners: [Size?], added: Size) -> List<Size?> {
  opaque

  require every owner in owners { owner is not some(position) or position < 1 << 48 }
  claim result.size == owners.size and every i, owner in owners {
    if owner is some(position) {
      result[i] == position + Int(position >= added)
    } else {
      result[i] is none
    }
  }

  owners.map(owner => if owner is some(position) {
    Size.of(position + Int(position >= added))
  } else {
    none
  })
}

proof fn old_division_still_works(lines: [Line], wallet: [Voucher], added: Size, owners: [Size?]) {
  spec (fewer, moved) = (wallet.without(added), moved_up(owners, added))

  require added < wallet.size <= 1 << 48, keeps_terms(lines, fewer, owners)

  claim keeps_terms(lines, wallet, moved)
  claim saving_of(lines, wallet, moved) >= saving_of(lines, fewer, owners)

  prove every position in 0..fewer.size {
    own_spend(lines, moved, position + Int(position >= added)) == own_spend(lines, owners, position)
  }

  prove every count in 0..=fewer.size {
    range_list(0, count + Int(count >= added))
        .sum(position => own_saving(lines, wallet, moved, position))
      >= range_list(0, count).sum(position => own_saving(lines, fewer, owners, position))
  }
}
