// Decides which voucher gets each line, by branch and bound over the vouchers' exclusions.
//
// A pool of offers is sorted into slots, and a walk over submasks finds the best division that
// takes at most one offer from each slot. With no exclusions, or only ones such as "one per shop",
// that's the answer. Otherwise two offers from different slots may clash, and the score is only an
// upper bound. The pool is then split in two, one for each side of the clash, and both are
// searched, unless their bound is no better than a division that's already been found.
import ./layers { Layers }
import ./lineup { Lineup }
import ./offer_set { OfferSet }
import ./offers { Cart, Offer, appraise, points_per_rupiah }
import ./packing { Packing, Patience }
import ./reasons { Reason }
import ./rivals { Rivals }
import ./submasks { Mask, all_lines }
import ./terms { Line, Voucher, max_lines }
import ./uncapped

// An offer, by its index, and the lines that it gets.
data Pick { offer: Size, group: Mask }

// A pool that's still to be searched, on top of the first `depth` slots. It can't beat `bound`.
type Branch { pool: OfferSet, depth: Size, bound: Int }

pub data Assignment {
  // The position of each line's voucher, or none for a line that gets no voucher.
  owners: List<Size?>,
  // For each voucher, why it went unused. That of a voucher in use means nothing.
  reasons: List<Reason>,
}

pub fn assign_lines(lines: [Line], vouchers: [Voucher]) -> Assignment {
  require lines.size <= max_lines

  cart = Cart.new(lines)
  var appraisal = appraise(cart, lines, vouchers)
  offers = take appraisal.offers
  rivals = Rivals.new(offers, vouchers)
  var owners = List<Size?>.filled(lines.size, none), reasons = take appraisal.reasons
  for pick in best_picks(cart, offers, vouchers, rivals) {
    position = offers[pick.offer].position
    for line in 0..lines.size {
      if (pick.group >> line) & 1 == 1 { owners[line] = position }
    }

    for rival in rivals.of_offer(pick.offer).iter() {
      edit reason = reasons[offers[rival].position]
      reason =
        :excluded_by(if reason is :excluded_by(other) { min(other, position) } else { position })
    }
  }

  Assignment { owners, reasons }
}

fn best_picks(cart: Cart, offers: [Offer], vouchers: [Voucher], rivals: Rivals) -> List<Pick> {
  var layers = Layers.new(cart, offers), slots = List<OfferSet>()
  var best = List<Pick>(), best_score = 0

  // The newest branch is always taken first, so the slots that a branch builds on are still there.
  var branches = first_branches(offers, vouchers)
  while branches.pop() is some(branch) {
    if branch.bound <= best_score { continue }
    slots.truncate(branch.depth)
    (open_pool, depth) = stack_pool(edit slots, rivals, branch.pool)
    best_packing = pack(cart, offers, slots, best_score, edit layers) else continue
    score = best_packing.score
    picks = picks_of(best_packing, cart, offers, slots)
    match rivals.find_disputed(OfferSet.of(picks.map(pick => pick.offer))) {
      none => (best, best_score) = (picks, score)
      some(disputed) => {
        (without_opponents, with_opponents) = rivals.split(open_pool, disputed)
        branches.push(Branch { pool: with_opponents, depth, bound: score })
        branches.push(Branch { pool: without_opponents, depth, bound: score })
      }
    }
  }

  best
}

// Up to this many lines, filling in whole tables is quicker than working out a bound.
const short_cart = 6

// Returns the best division that takes at most one offer from each slot, if that beats `to_beat`.
fn pack(
  cart: Cart,
  offers: [Offer],
  slots: [OfferSet],
  to_beat: Int,
  edit layers: Layers,
) -> Packing? {
  if slots.is_empty() { return none }
  if slots.size == 1 {
    (lineup, everything) = (Lineup.new(offers, slots), all_lines(cart.line_count))
    score = lineup.score(cart, 0, everything)
    if score <= to_beat { return none }
    return Packing { score, groups: [lineup.lowest_part(cart, 0, everything)] }
  }

  // The bound adds up a score for every slot, which thousands of slots worth trillions could
  // overflow. The first offer is the strongest.
  bound_fits = slots.size <= (1 << 62) / (offers[0].cap * points_per_rupiah)
  if cart.line_count > short_cart and bound_fits {
    // The bound nearly always leaves little to try. If not, it gets about as long as a few tables
    // take, and less once it has failed on this cart.
    full_steps = min(offers.size, 16) << cart.line_count
    patience = Patience { steps_left: if layers.is_unused() { full_steps } else { full_steps / 8 } }
    match uncapped.best_packing(cart, Lineup.new(offers, slots), to_beat, patience) {
      :found(best) => return best
      :nothing_better => return none
      :gave_up => {}
    }
  }

  best = layers.best_packing(slots)
  if best.score > to_beat { best } else { none }
}

// Each group goes to the first offer in its slot that scores the most on it.
fn picks_of(chosen: Packing, cart: Cart, offers: [Offer], slots: [OfferSet]) -> List<Pick> {
  var picks = List<Pick>()
  picks.reserve(max_lines)
  for slot, group in chosen.groups {
    if group == 0 { continue }
    var winner = 0, most = 0
    for member in slots[slot].iter() {
      score = cart.score(offers[member], group)
      if score > most { (winner, most) = (member, score) }
    }

    picks.push(Pick { offer: winner, group })
  }

  picks
}

// The offers that must be alone are searched apart from the rest, where they make a single slot.
fn first_branches(offers: [Offer], vouchers: [Voucher]) -> List<Branch> {
  var loners = OfferSet.new(), others = OfferSet.new()
  for i, offer in offers {
    if vouchers[offer.position].must_be_alone { loners.add(i) } else { others.add(i) }
  }

  [others, loners].map(pool => Branch { pool, depth: 0, bound: Int.max_value() })
}

// Adds the pool's slots to the stack. Those that clash with no other slot go first, since they're
// the same however the pool is split. Returns the offers of the other slots, and the depth at which
// those begin. The slots' order decides ties.
fn stack_pool(edit slots: List<OfferSet>, rivals: Rivals, pool: OfferSet) -> (OfferSet, Size) {
  var fresh = rivals.slots(pool), open_pool = OfferSet.new()
  slots.reserve(fresh.size)
  fresh.retain(slot => {
    is_open = not rivals.is_self_contained(slot, pool)
    if is_open { open_pool.add_all(slot) } else { slots.push(slot) }
    is_open
  })

  depth = slots.size
  slots.append(fresh)
  (open_pool, depth)
}
