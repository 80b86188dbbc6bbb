// What both calls need, to show that an unused voucher's reason is true.
part of assignment

// A reason is as it was, or else it names a pick that clashes with the voucher's offer.
pub spec fn is_blamed(
  reasons: [Reason],
  before: [Reason],
  picks: [Pick],
  offers: [Offer],
  rivals: Rivals,
) -> Bool {
  reasons.size == before.size and every position, reason in reasons {
    if reason is :excluded_by(blamed) {
      any pick in picks {
        position_of(pick, offers) == blamed and any rival: Size {
          rivals.has_pair(pick.offer, rival) and offers.get(rival)?.position == position
        }
      }
    } else {
      reason == before[position]
    }
  }
}

// The offer's reason names this pick, or an earlier voucher.
pub spec fn is_excluded(reasons: [Reason], offers: [Offer], offer: Size, pick: Pick) -> Bool {
  offers.get(offer) is some(known)
    and reasons.get(known.position) is some(:excluded_by(blamed))
    and blamed <= position_of(pick, offers)
}

// The same owners, once the voucher has been given its eligible lines that had none.
pub spec fn with_unclaimed(
  lines: [Line],
  vouchers: [Voucher],
  owners: [Size?],
  position: Size,
) -> List<Size?> {
  require position < vouchers.size

  range_list(0, lines.size).map(i => {
    if rules.is_unclaimed(lines, owners, vouchers[position], i) {
      position
    } else {
      owners.get(i) else none
    }
  })
}

pub proof fn unclaimed_lines_save_more(
  lines: [Line],
  vouchers: [Voucher],
  owners: [Size?],
  position: Size,
) {
  spec (voucher, better) = (vouchers[position], with_unclaimed(lines, vouchers, owners, position))
  spec spend = rules.unclaimed_spend(lines, owners, voucher)

  require position < vouchers.size, lines.size <= max_lines, earned(voucher, spend) > 0
  require keeps_terms(lines, vouchers, owners), not rules.is_used(owners, position)
  require every other in 0..vouchers.size {
    not rules.is_rival_in_use(vouchers, owners, voucher, other)
  }

  claim keeps_terms(lines, vouchers, better)
  claim rules.saving_of(lines, vouchers, better) > rules.saving_of(lines, vouchers, owners)
  claim every other in 0..vouchers.size {
    if rules.is_used(better, other) { other == position or rules.is_used(owners, other) }
  }

  prove own_spend(lines, better, position) == spend and own_spend(lines, owners, position) == 0
  prove every other in 0..vouchers.size {
    other == position or own_spend(lines, better, other) == own_spend(lines, owners, other)
  }

  sum_differs_at(
    range_list(0, vouchers.size),
    position,
    each => own_saving(lines, vouchers, owners, each),
    each => own_saving(lines, vouchers, better, each),
  )
}
