// Decides which voucher gets each line, for `divide`. With no parcels, one search settles that.
import ./assignment {
  Assignment, Problem, are_owners_of, blame_rivals, is_blamed, is_excluded, owners_of, position_of,
}
import ./choices { Pick, is_allowed, points }
import ./layers { Layers }
import ./offer_set { OfferSet }
import ./offers { Cart, appraise }
import ./reasons { Reason, is_reason_alone }
import ./rivals { Rivals }
import ./rules { is_best, keeps_terms, wastes_none }
import ./search
import ./terms { Line, Voucher, earned, max_lines }

part proofs/one_cart

pub fn assign(lines: [Line], vouchers: [Voucher]) -> Assignment {
  require lines.size <= max_lines
  proved require vouchers.size <= terms.max_count, terms.tag_count(lines) <= terms.max_count
  claim never panics
  claim terminates
  claim keeps_terms(lines, vouchers, result.owners) and wastes_none(lines, vouchers, result.owners)
  claim is_best(lines, vouchers, result.owners)
  claim result.reasons.size == vouchers.size
  claim every position, reason in result.reasons {
    rules.is_used(result.owners, position)
      or rules.is_true_reason(lines, vouchers, result.owners, position, reason)
  }

  cart = Cart.new(lines)
  var appraisal = appraise(cart, lines, vouchers)
  offers = take appraisal.offers
  rivals = Rivals.new(offers, vouchers)
  var layers = Layers.new(cart, offers, gates: [])
  pool = OfferSet.below(offers.size)
  picks = search.best_choice(cart, offers, vouchers, rivals, pool, 0, edit layers).picks
  owners = owners_of(picks, cart, offers)
  spec problem = Problem { lines, vouchers, cart, offers }
  proof best_picks_are_the_best_owners(problem, rivals, picks, owners)
  var reasons = take appraisal.reasons
  spec alone = reasons
  blame_rivals(edit reasons, picks, offers, rivals)
  prove every position, reason in reasons {
    rules.is_used(owners, position)
      or rules.is_true_reason(lines, vouchers, owners, position, reason)
  } by {
    blame_is_true(problem, rivals, picks, owners, alone, reasons, position)
  }

  Assignment { owners, reasons }
}
