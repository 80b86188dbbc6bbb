// Finds one cart's best choice from a pool, by branch and bound over the offers' exclusions.
//
// A pool of offers is sorted into slots, and a walk over submasks finds the best division that
// takes at most one offer from each slot. With no exclusions, or only ones such as "one per shop",
// that's the answer. Otherwise two offers from different slots may clash, and the score is only an
// upper bound. The pool is then split in two, one for each side of the clash, and both are
// searched, unless their bound is no better than a division that's already been found. If that goes
// on for long, src/teams.stet is asked first whether a pool's exclusions alone rule it out.
import ./choices {
  Choice, Pick, are_one_to_a_slot, is_allowed, is_from_slots, pass_gates, points,
  points_are_within_spend,
}
import ./delivery { Gate }
import ./from_slots
import ./layers { Layers }
import ./offer_set { OfferSet, are_apart, is_in_any }
import ./offers { Cart, Offer }
import ./rivals { Rivals, split_is_less_work, work_in }
import ./teams { branches_before_teams }
import ./terms { Voucher }

part proofs/search

// A pool that's still to be searched, on top of the first `depth` slots. It can't beat `bound`.
type Branch { pool: OfferSet, depth: Size, bound: Int }

// Returns the offers from the pool that score the most together, of those that can all be used at
// once. If that's no more than `to_beat`, it returns no picks.
pub fn best_choice(
  cart: Cart,
  offers: [Offer],
  vouchers: [Voucher],
  rivals: Rivals,
  pool: OfferSet,
  to_beat: Int,
  edit layers: Layers,
) -> Choice {
  spec gates = (old layers).gates
  proved require rivals.are_of(offers, vouchers), layers.are_for(cart, offers, gates), to_beat >= 0
  claim never panics
  claim terminates
  claim layers.are_for(cart, offers, gates)
  claim is_option(result.picks, cart, offers, rivals, gates, pool)
  claim result.score == points(result.picks, cart, offers)
  claim every other: List<Pick> {
    if is_option(other, cart, offers, rivals, gates, pool) {
      points(other, cart, offers) <= max(result.score, to_beat)
    }
  }

  var slots = List<OfferSet>(), best = Choice {}, plain_branches_left = branches_before_teams

  // The newest branch is always taken first, so the slots that a branch builds on are still there.
  var branches = first_branches(offers, vouchers, pool)
  prove every other: List<Pick> {
    if is_option(other, cart, offers, rivals, gates, pool) {
      is_ahead(other, points(other, cart, offers), branches, slots)
    }
  } by {
    first_branches_have_all(other, cart, offers, vouchers, rivals, pool, branches)
  }

  loop {
    decreases work_of(branches, offers.size)
    invariant layers.are_for(cart, offers, gates)
    invariant are_slots(slots, rivals, offers.size) and build_on(branches, slots, offers.size)
    invariant every each in branches { are_settled(slots[..each.depth], each.pool, rivals) }
    invariant are_within(branches, slots, pool)
    invariant is_option(best.picks, cart, offers, rivals, gates, pool)
      and best.score == points(best.picks, cart, offers)
    invariant every other: List<Pick> {
      if is_option(other, cart, offers, rivals, gates, pool)
          and points(other, cart, offers) > max(best.score, to_beat) {
        is_ahead(other, points(other, cart, offers), branches, slots)
      }
    }

    best_score = max(best.score, to_beat)
    spec stacked = slots
    spec waiting = branches
    branch = branches.pop() else break
    if branch.bound <= best_score { continue }
    slots.truncate(branch.depth)
    (open_pool, depth) = stack_pool(edit slots, rivals, branch.pool)
    proof restacking(waiting, stacked, slots, open_pool, depth, offers.size)
    prove every n: Size {
      if branch.pool.holds(n) or is_in_any(stacked[..branch.depth], n) { pool.holds(n) }
    }

    prove every n: Size {
      if is_in_any(slots, n) { pool.holds(n) }
    }

    prove every other: List<Pick> {
      if is_option(other, cart, offers, rivals, gates, pool)
          and is_drawn_from(other, slots[..depth], open_pool) {
        is_from_slots(other, cart, offers, gates, slots)
      }
    } by {
      choices.allowed_picks_are_one_to_a_slot(other, rivals, slots)
    }

    if plain_branches_left > 0 {
      plain_branches_left -= 1
    } else if not teams.might_beat(
      best_score,
      slots,
      offers.map(offer => offer.top_score()),
      rivals,
    ) {
      prove every other: List<Pick> {
        if is_allowed(other, cart, offers, rivals)
            and is_drawn_from(other, slots[..depth], open_pool) {
          points(other, cart, offers) <= best_score
        }
      } by {
        picks_are_a_team(other, cart, offers, rivals)
      }

      continue
    }

    choice = from_slots.best_choice(cart, offers, slots, best_score, edit layers) else continue
    match rivals.find_disputed(OfferSet.of(choice.picks.map(pick => pick.offer))) {
      none => best = choice
      some(disputed) => {
        (without_opponents, with_opponents) = rivals.split(open_pool, disputed)
        prove every other: List<Pick> {
          if is_allowed(other, cart, offers, rivals)
              and is_drawn_from(other, slots[..depth], open_pool) {
            is_drawn_from(other, slots[..depth], without_opponents)
              or is_drawn_from(other, slots[..depth], with_opponents)
          }
        }

        proof disputes_are_open(choice.picks, slots, depth, open_pool, rivals)
        proof split_is_less_work(branch.pool, without_opponents, with_opponents, offers.size)
        branches.push(Branch { pool: with_opponents, depth, bound: choice.score })
        branches.push(Branch { pool: without_opponents, depth, bound: choice.score })
      }
    }
  }

  best
}

// The offers that must be alone are searched apart from the rest, where they make a single slot.
fn first_branches(offers: [Offer], vouchers: [Voucher], pool: OfferSet) -> List<Branch> {
  proved require every offer in offers { offer.position < vouchers.size }
  claim never panics
  claim are_first(result, offers, vouchers, pool)

  var loners = OfferSet.new(), others = OfferSet.new()
  for i, offer in offers {
    invariant every n: Size {
      loners.holds(n) == (n < i and is_loner(offers, vouchers, n))
        and others.holds(n) == (n < i and not is_loner(offers, vouchers, n))
    }

    if vouchers[offer.position].must_be_alone { loners.add(i) } else { others.add(i) }
  }

  loners.retain_all(pool)
  others.retain_all(pool)
  [others, loners].map(part => Branch { pool: part, depth: 0, bound: Int.max_value() })
}

// Adds the pool's slots to the stack. Those that clash with no other slot go first, since they're
// the same however the pool is split. Returns the offers of the other slots, and the depth at which
// those begin. The slots' order decides ties.
fn stack_pool(edit slots: List<OfferSet>, rivals: Rivals, pool: OfferSet) -> (OfferSet, Size) {
  spec kept = old slots
  proved require rivals.are_mutual(), are_settled(slots, pool, rivals)
  proved require are_slots(slots, rivals, rivals.count()), can_stack(pool, slots, rivals.count())
  claim never panics
  claim terminates
  claim are_slots(slots, rivals, rivals.count())
  claim is_stacked(slots, kept, pool, result.0, result.1, rivals.count())
  claim are_settled(slots[..result.1], result.0, rivals)
  claim every n: Size {
    if result.0.holds(n) { pool.holds(n) }
  }

  claim every n: Size {
    if is_in_any(slots, n) { result.0.holds(n) or is_in_any(slots[..result.1], n) }
  }

  claim every n: Size {
    if is_in_any(slots, n) { pool.holds(n) or is_in_any(kept, n) }
  }

  var open_slots = List<OfferSet>(), open_pool = OfferSet.new()
  fresh = rivals.slots(pool)
  slots.reserve(fresh.size)
  for k, slot in fresh {
    invariant are_settled(slots, pool, rivals)
    invariant every n: Size { open_pool.holds(n) == is_in_any(open_slots, n) }
    invariant every n: Size {
      (open_pool.holds(n) or is_in_any(slots, n))
        == (is_in_any(kept, n) or is_in_any(fresh[..k], n))
    }

    if rivals.is_self_contained(slot, pool) {
      slots.push(slot)
    } else {
      open_pool.add_all(slot)
      open_slots.push(slot)
    }
  }

  depth = slots.size
  slots.append(open_slots)
  (open_pool, depth)
}
