// Finds one cart's best choice from a pool, by branch and bound over the offers' exclusions.
//
// A pool of offers is sorted into slots, and a walk over submasks finds the best division that
// takes at most one offer from each slot. With no exclusions, or only ones such as "one per shop",
// that's the answer. Otherwise two offers from different slots may clash, and the score is only an
// upper bound. The pool is then split in two, one for each side of the clash, and both are
// searched, unless their bound is no better than a division that's already been found. If that goes
// on for long, src/teams.stet is asked first whether a pool's exclusions alone rule it out.
import ./choices {
  Choice, Pick, are_one_to_a_slot, has_no_rivals, is_allowed, is_choice, is_from_slots, pass_gates,
  points, points_are_within_spend, without_a_pick,
}
import ./delivery { Gate }
import ./groups { is_within }
import ./layers { Layers }
import ./lineup { Lineup }
import ./offer_set { OfferSet, are_apart, is_in_any }
import ./offers { Cart, Offer, only_eligible_lines_score }
import ./optimum { gain, most, slots_of, total }
import ./packing { Packing, Patience }
import ./parcel_layers { ParcelLayers }
import ./rivals { Rivals }
import ./submasks { Mask, all_lines }
import ./teams
import ./terms { Voucher, max_lines }
import ./uncapped

part proofs/search

// A pool that's still to be searched, on top of the first `depth` slots. It can't beat `bound`.
type Branch { pool: OfferSet, depth: Size, bound: Int }

// Which cart is being divided, the goods or the fees, with the tables that are kept for it.
pub type Tables = for_lines(Layers) | for_parcels(ParcelLayers)

// Most searches end within this many branches, and would only be slowed by trying teams first.
pub const plain_branches = 16

// Returns the offers from the pool that score the most together, of those that can all be used at
// once. If that's no more than `to_beat`, it returns no picks.
pub fn best_choice(
  cart: Cart,
  offers: [Offer],
  vouchers: [Voucher],
  rivals: Rivals,
  pool: OfferSet,
  to_beat: Int,
  edit tables: Tables,
) -> Choice {
  spec gates = (old tables).gates()
  proved require rivals.are_of(offers, vouchers), tables.are_for(cart, offers), to_beat >= 0
  claim never panics
  claim terminates
  claim tables.are_for(cart, offers) and tables.gates() == gates
  claim is_option(result.picks, cart, offers, rivals, gates, pool)
  claim result.score == points(result.picks, cart, offers)
  claim every other: List<Pick> {
    if is_option(other, cart, offers, rivals, gates, pool) {
      points(other, cart, offers) <= max(result.score, to_beat)
    }
  }

  var slots = List<OfferSet>(), best = Choice {}, plain_branches_left = plain_branches

  // The newest branch is always taken first, so the slots that a branch builds on are still there.
  var branches = first_branches(offers, vouchers, pool)
  prove every other: List<Pick> {
    if is_option(other, cart, offers, rivals, gates, pool) {
      is_ahead(other, points(other, cart, offers), branches, slots)
    }
  } by {
    first_branches_have_all(other, cart, offers, vouchers, rivals, pool, branches)
  }

  loop {
    decreases work_of(branches, offers.size)
    invariant tables.are_for(cart, offers) and tables.gates() == gates
    invariant are_slots(slots, rivals, offers.size) and build_on(branches, slots, offers.size)
    invariant every each in branches { are_settled(slots[..each.depth], each.pool, rivals) }
    invariant are_within(branches, slots, pool)
    invariant is_option(best.picks, cart, offers, rivals, gates, pool)
      and best.score == points(best.picks, cart, offers)
    invariant every other: List<Pick> {
      if is_option(other, cart, offers, rivals, gates, pool)
          and points(other, cart, offers) > max(best.score, to_beat) {
        is_ahead(other, points(other, cart, offers), branches, slots)
      }
    }

    best_score = max(best.score, to_beat)
    spec stacked = slots
    spec waiting = branches
    branch = branches.pop() else break
    if branch.bound <= best_score { continue }
    slots.truncate(branch.depth)
    (open_pool, depth) = stack_pool(edit slots, rivals, branch.pool)
    proof restacking(waiting, stacked, slots, open_pool, depth, offers.size)
    prove every n: Size {
      if branch.pool.holds(n) or is_in_any(stacked[..branch.depth], n) { pool.holds(n) }
    }

    prove every n: Size {
      if is_in_any(slots, n) { pool.holds(n) }
    }

    prove every other: List<Pick> {
      if is_option(other, cart, offers, rivals, gates, pool)
          and is_drawn_from(other, slots[..depth], open_pool) {
        is_from_slots(other, cart, offers, gates, slots)
      }
    } by {
      allowed_picks_are_one_to_a_slot(other, rivals, slots)
    }

    if plain_branches_left > 0 {
      plain_branches_left -= 1
    } else if not teams.might_beat(
      best_score,
      slots,
      offers.map(offer => offer.top_score()),
      rivals,
    ) {
      prove every other: List<Pick> {
        if is_allowed(other, cart, offers, rivals)
            and is_drawn_from(other, slots[..depth], open_pool) {
          points(other, cart, offers) <= best_score
        }
      } by {
        picks_are_a_team(other, cart, offers, rivals)
      }

      continue
    }

    choice = tables.best_choice(cart, offers, slots, best_score) else continue
    match rivals.find_disputed(OfferSet.of(choice.picks.map(pick => pick.offer))) {
      none => best = choice
      some(disputed) => {
        (without_opponents, with_opponents) = rivals.split(open_pool, disputed)
        prove every other: List<Pick> {
          if is_allowed(other, cart, offers, rivals)
              and is_drawn_from(other, slots[..depth], open_pool) {
            is_drawn_from(other, slots[..depth], without_opponents)
              or is_drawn_from(other, slots[..depth], with_opponents)
          }
        }

        proof disputes_are_open(choice.picks, slots, depth, open_pool, rivals)
        proof halves_are_less_work(branch.pool, without_opponents, with_opponents, offers.size)
        branches.push(Branch { pool: with_opponents, depth, bound: choice.score })
        branches.push(Branch { pool: without_opponents, depth, bound: choice.score })
      }
    }
  }

  best
}

// Returns the best choice that takes at most one offer from each slot, if that beats `to_beat`.
fn Tables.best_choice(
  edit self,
  cart: Cart,
  offers: [Offer],
  slots: [OfferSet],
  to_beat: Int,
) -> Choice? {
  spec gates = (old self).gates()
  proved require @are_for(cart, offers), to_beat >= 0
  proved require are_apart(slots), every slot in slots { slot.is_below(offers.size) }
  claim never panics
  claim terminates
  claim @are_for(cart, offers) and @gates() == gates
  claim if result is some(best) {
    is_from_slots(best.picks, cart, offers, gates, slots)
      and best.score == points(best.picks, cart, offers)
      and best.score > to_beat
  }

  claim every other: List<Pick> {
    if is_from_slots(other, cart, offers, gates, slots) {
      points(other, cart, offers) <= (result?.score else to_beat)
    }
  }

  match edit self {
    :for_lines(layers) => {
      prove every other: List<Pick> {
        if is_from_slots(other, cart, offers, gates, slots) {
          points(other, cart, offers) <= most(cart, slots_of(offers, slots), cart.all())
        }
      } by {
        slots_bound_their_picks(other, cart, offers, slots, cart.all())
      }

      best = try pack(cart, offers, slots, to_beat, edit layers)
      Choice { picks: picks_of(best, cart, offers, slots), score: best.score }
    }
    :for_parcels(layers) => {
      best = layers.best_choice(slots)
      if best.score > to_beat { best } else { none }
    }
  }
}

// Up to this many lines, filling in whole tables is quicker than working out a bound.
const short_cart = 6

// Returns the best division that takes at most one offer from each slot, if that beats `to_beat`.
fn pack(
  cart: Cart,
  offers: [Offer],
  slots: [OfferSet],
  to_beat: Int,
  edit layers: Layers,
) -> Packing? {
  proved require layers.cart == cart, layers.offers == offers, to_beat >= 0
  spec model = slots_of(offers, slots)
  proved require every slot in slots { slot.is_below(offers.size) }
  claim never panics
  claim terminates
  claim layers.cart == cart and layers.offers == offers
  claim match result {
    some(best) => best.is_for(cart, model)
      and best.score >= most(cart, model, cart.all())
      and best.score > to_beat
    none => most(cart, model, cart.all()) <= to_beat
  }

  if slots.is_empty() { return none }
  if slots.size > 1 and cart.line_count <= short_cart {
    return by_tables(slots, to_beat, edit layers)
  }

  lineup = Lineup.new(offers, slots)
  proof lineup_stands_for_slots(cart, lineup, model)
  if slots.size == 1 {
    everything = all_lines(cart.line_count)
    score = lineup.score(cart, 0, everything)
    proof optimum.one_slot_takes_all(cart, lineup.slots(), everything)
    if score <= to_beat { return none }
    best = Packing { score, groups: [lineup.lowest_part(cart, 0, everything)] }
    proof optimum.gain_rises(cart, lineup.slots()[0], best.groups[0], everything)
    proof optimum.total_by_last(cart, lineup.slots(), best.groups)
    prove best.is_for(cart, lineup.slots())
    return best
  }

  if lineup.fits_a_bound() {
    // The bound nearly always leaves little to try. If not, it gets about as long as a few tables
    // take, and less once it has failed on this cart.
    full_steps = min(offers.size, 16) << cart.line_count
    patience = Patience { steps_left: if layers.is_unused() { full_steps } else { full_steps / 8 } }
    match take uncapped.best_packing(cart, lineup, to_beat, patience) {
      :found(best) => if best.holds_up(cart, lineup) { return best }
      :nothing_better => return none
      :gave_up => {}
    }
  }

  by_tables(slots, to_beat, edit layers)
}

inline fn by_tables(slots: [OfferSet], to_beat: Int, edit layers: Layers) -> Packing? {
  proved require every slot in slots { slot.is_below(layers.offers.size) }

  best = layers.best_packing(slots)
  if best.score > to_beat { best } else { none }
}

// Each group goes to the first offer in its slot that scores the most on it.
fn picks_of(chosen: Packing, cart: Cart, offers: [Offer], slots: [OfferSet]) -> List<Pick> {
  spec model = slots_of(offers, slots)
  proved require chosen.is_for(cart, model), are_apart(slots)
  proved require every slot in slots { slot.is_below(offers.size) }
  claim never panics
  claim terminates
  claim is_choice(result, cart, offers, cart.all()) and points(result, cart, offers) == chosen.score
  claim are_one_to_a_slot(result, slots)

  var picks = List<Pick>()
  picks.reserve(max_lines)
  proof groups.sum_of_none(cart.prices)
  for slot, group in chosen.groups {
    invariant is_choice(picks, cart, offers, cart.all()) and are_one_to_a_slot(picks, slots)
    invariant points(picks, cart, offers) == total(cart, model[..slot], chosen.groups[..slot])
    invariant every pick in picks {
      any done in 0..slot {
        slots[done].holds(pick.offer) and is_within(pick.group, chosen.groups[done])
      }
    }

    proof optimum.total_by_last(cart, model[..slot + 1], chosen.groups[..slot + 1])
    if group == 0 { continue }
    winner = winner_of(slots[slot], cart, offers, group) else continue
    own = group & offers[winner].eligible
    proof only_eligible_lines_score(cart, offers[winner], group)
    prove every pick in picks { pick.offer != winner and pick.group & own == 0 }
    picks.push(Pick { offer: winner, group: own })
  }

  picks
}

// Returns none if none of the slot's offers scores on the group.
inline fn winner_of(slot: OfferSet, cart: Cart, offers: [Offer], group: Mask) -> Size? {
  spec best = gain(cart, optimum.members(offers, slot), group)
  proved require slot.is_below(offers.size)
  claim never panics
  claim if result is some(winner) {
    slot.holds(winner)
      and winner < offers.size
      and cart.worth(offers[winner], group) == best
      and best > 0
  } else {
    best == 0
  }

  var winner: Size? = none, highest = 0
  for member in slot.iter() {
    decreases _rest.to_go()
    invariant every n: Size {
      if _rest.holds(n) { slot.holds(n) }
    }

    invariant if winner is some(n) {
      slot.holds(n) and n < offers.size and cart.worth(offers[n], group) == highest and highest > 0
    } else {
      highest == 0
    }

    invariant every n, offer in offers {
      if slot.holds(n) and not _rest.holds(n) { cart.worth(offer, group) <= highest }
    }

    score = cart.score(offers[member], group)
    if score > highest { (winner, highest) = (member, score) }
  }

  winner
}

// The offers that must be alone are searched apart from the rest, where they make a single slot.
fn first_branches(offers: [Offer], vouchers: [Voucher], pool: OfferSet) -> List<Branch> {
  proved require every offer in offers { offer.position < vouchers.size }
  claim never panics
  claim are_first(result, offers, vouchers, pool)

  var loners = OfferSet.new(), others = OfferSet.new()
  for i, offer in offers {
    invariant every n: Size {
      loners.holds(n) == (n < i and is_loner(offers, vouchers, n))
        and others.holds(n) == (n < i and not is_loner(offers, vouchers, n))
    }

    if vouchers[offer.position].must_be_alone { loners.add(i) } else { others.add(i) }
  }

  loners.retain_all(pool)
  others.retain_all(pool)
  [others, loners].map(part => Branch { pool: part, depth: 0, bound: Int.max_value() })
}

// Adds the pool's slots to the stack. Those that clash with no other slot go first, since they're
// the same however the pool is split. Returns the offers of the other slots, and the depth at which
// those begin. The slots' order decides ties.
fn stack_pool(edit slots: List<OfferSet>, rivals: Rivals, pool: OfferSet) -> (OfferSet, Size) {
  spec kept = old slots
  proved require rivals.are_mutual(), are_settled(slots, pool, rivals)
  proved require are_slots(slots, rivals, rivals.count()), can_stack(pool, slots, rivals.count())
  claim never panics
  claim terminates
  claim are_slots(slots, rivals, rivals.count())
  claim is_stacked(slots, kept, pool, result.0, result.1, rivals.count())
  claim are_settled(slots[..result.1], result.0, rivals)
  claim every n: Size {
    if result.0.holds(n) { pool.holds(n) }
  }

  claim every n: Size {
    if is_in_any(slots, n) { result.0.holds(n) or is_in_any(slots[..result.1], n) }
  }

  claim every n: Size {
    if is_in_any(slots, n) { pool.holds(n) or is_in_any(kept, n) }
  }

  var open_slots = List<OfferSet>(), open_pool = OfferSet.new()
  fresh = rivals.slots(pool)
  slots.reserve(fresh.size)
  for k, slot in fresh {
    invariant are_settled(slots, pool, rivals)
    invariant every n: Size { open_pool.holds(n) == is_in_any(open_slots, n) }
    invariant every n: Size {
      (open_pool.holds(n) or is_in_any(slots, n))
        == (is_in_any(kept, n) or is_in_any(fresh[..k], n))
    }

    if rivals.is_self_contained(slot, pool) {
      slots.push(slot)
    } else {
      open_pool.add_all(slot)
      open_slots.push(slot)
    }
  }

  depth = slots.size
  slots.append(open_slots)
  (open_pool, depth)
}
