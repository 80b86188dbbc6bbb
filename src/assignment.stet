// Turns a search's picks into owners and reasons, for both `divide` and `divide_with_parcels`.
import ./choices { Pick, has_no_rivals, is_allowed, is_choice, points }
import ./groups { has_line, is_within }
import ./offers { Cart, Offer, are_offers_of, points_per_rupiah, spend_is_of_lines }
import ./reasons { Reason }
import ./rivals { Rivals }
import ./rules { keeps_terms, own_saving, own_spend, wastes_none }
import ./submasks { Mask }
import ./terms { Line, Voucher, can_combine, earned, is_eligible, max_lines }

part proofs/owners, proofs/blame

pub data Assignment {
  // The position of each line's voucher, and of each parcel's, or none for one that gets none.
  owners: List<Size?>,
  parcel_owners: List<Size?> = [],
  // For each voucher, why it went unused. That of a voucher in use means nothing.
  reasons: List<Reason>,
}

pub fn owners_of(picks: [Pick], cart: Cart, offers: [Offer]) -> List<Size?> {
  proved require is_choice(picks, cart, offers, cart.all())
  claim never panics
  claim result.size == cart.line_count and are_owners_of(result, picks, offers)

  var owners = List<Size?>.filled(cart.line_count, none)
  for pick in picks {
    position = offers[pick.offer].position
    for line in 0..cart.line_count {
      if (pick.group >> line) & 1 == 1 { owners[line] = position }
    }
  }

  owners
}

// Each voucher that clashes with some of the picks is excluded by the first of them in the wallet.
pub fn blame_rivals(edit reasons: [Reason], picks: [Pick], offers: [Offer], rivals: Rivals) {
  proved require every reason in reasons { reason is not :excluded_by(_) }
  proved require rivals.count() == offers.size,
    every offer in offers { offer.position < reasons.size }
  proved require every pick in picks { pick.offer < offers.size }
  proved require every a: Size {
    every b: Size {
      if rivals.has_pair(a, b) { b < offers.size }
    }
  }

  claim never panics
  claim terminates
  claim is_blamed(reasons, old reasons, picks, offers, rivals)
  claim every pick in picks {
    every rival: Size {
      if rivals.has_pair(pick.offer, rival) { is_excluded(reasons, offers, rival, pick) }
    }
  }

  for k, pick in picks {
    // No reason ever names a voucher that isn't a rival in use.
    invariant is_blamed(reasons, old reasons, picks, offers, rivals)

    position = offers[pick.offer].position
    for rival in rivals.of_offer(pick.offer).iter() {
      decreases _rest.to_go()
      invariant every done in picks[..k] {
        every other: Size {
          if rivals.has_pair(done.offer, other) { is_excluded(reasons, offers, other, done) }
        }
      }

      invariant every other: Size {
        if _rest.holds(other) { rivals.has_pair(pick.offer, other) }
      }

      invariant every other: Size {
        if rivals.has_pair(pick.offer, other) and not _rest.holds(other) {
          is_excluded(reasons, offers, other, pick)
        }
      }

      edit reason = reasons[offers[rival].position]
      reason =
        :excluded_by(if reason is :excluded_by(other) { min(other, position) } else { position })
    }
  }
}
