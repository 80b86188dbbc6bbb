// Why the branches between them have every choice of offers that can be used together.
part of search

// The search of this pool could return these picks.
pub spec fn is_option(
  picks: [Pick],
  cart: Cart,
  offers: [Offer],
  rivals: Rivals,
  gates: [Gate],
  pool: OfferSet,
) -> Bool {
  is_allowed(picks, cart, offers, rivals)
    and pass_gates(picks, offers, gates)
    and every pick in picks { pool.holds(pick.offer) }
}

spec fn are_within(branches: [Branch], slots: [OfferSet], pool: OfferSet) -> Bool {
  (every n: Size {
    if is_in_any(slots, n) { pool.holds(n) }
  })
    and every branch in branches {
      every n: Size {
        if branch.pool.holds(n) { pool.holds(n) }
      }
    }
}

spec fn is_drawn_from(picks: [Pick], slots: [OfferSet], pool: OfferSet) -> Bool {
  every pick in picks { pool.holds(pick.offer) or is_in_any(slots, pick.offer) }
}

// Some branch has these picks, and a bound that allows for their score.
spec fn is_ahead(picks: [Pick], score: Int, branches: [Branch], slots: [OfferSet]) -> Bool {
  any branch in branches {
    score <= branch.bound
      and branch.depth <= slots.size
      and is_drawn_from(picks, slots[..branch.depth], branch.pool)
  }
}

spec fn are_slots(slots: [OfferSet], rivals: Rivals, count: Int) -> Bool {
  are_apart(slots) and (every slot in slots { rivals.is_slot(slot) }) and every n: Size {
    if is_in_any(slots, n) { n < count }
  }
}

spec fn can_stack(pool: OfferSet, slots: [OfferSet], count: Int) -> Bool {
  every n: Size {
    if pool.holds(n) { n < count and not is_in_any(slots, n) }
  }
}

// A newer branch builds on at least as many slots, and no pool has an offer of those below it.
spec fn build_on(branches: [Branch], slots: [OfferSet], count: Int) -> Bool {
  every j, branch in branches {
    branch.depth <= slots.size
      and can_stack(branch.pool, slots[..branch.depth], count)
      and every i in 0..j { branches[i].depth <= branch.depth }
  }
}

// The slots are those that were kept and then the pool's, and from `depth` on they're
// `open_pool`'s.
spec fn is_stacked(
  slots: [OfferSet],
  kept: [OfferSet],
  pool: OfferSet,
  open_pool: OfferSet,
  depth: Int,
  count: Int,
) -> Bool {
  kept.size <= depth <= slots.size
    and slots[..kept.size] == kept
    and can_stack(open_pool, slots[..depth], count)
    and (every n: Size {
      if open_pool.holds(n) { is_in_any(slots, n) }
    })
    and every n: Size {
      if pool.holds(n) or is_in_any(kept, n) { open_pool.holds(n) or is_in_any(slots[..depth], n) }
    }
}

// Stacking the newest branch's pool leaves the slots that the others build on.
proof fn restacking(
  branches: [Branch],
  before: [OfferSet],
  slots: [OfferSet],
  open_pool: OfferSet,
  depth: Int,
  count: Int,
) {
  spec (newest, others) = (branches[branches.size - 1], branches[..branches.size - 1])

  require branches.size > 0, build_on(branches, before, count)
  require is_stacked(slots, before[..newest.depth], newest.pool, open_pool, depth, count)

  claim build_on(others, slots, count) and every branch in others { branch.depth <= depth }
  claim every picks: List<Pick> {
    every score: Int {
      if is_ahead(picks, score, branches, before) {
        is_ahead(picks, score, others, slots) or is_drawn_from(picks, slots[..depth], open_pool)
      }
    }
  }

  prove every branch in others { slots[..branch.depth] == before[..branch.depth] }
}

spec fn is_loner(offers: [Offer], vouchers: [Voucher], offer: Int) -> Bool {
  offers.get(offer) is some(known)
    and vouchers.get(known.position) is some(voucher)
    and voucher.must_be_alone
}

spec fn are_first(
  branches: [Branch],
  offers: [Offer],
  vouchers: [Voucher],
  pool: OfferSet,
) -> Bool {
  branches.size == 2
    and (every branch in branches { branch.depth == 0 and branch.bound == Int.max_value() })
    and every n: Size {
      branches[0].pool.holds(n)
          == (n < offers.size and pool.holds(n) and not is_loner(offers, vouchers, n))
        and branches[1].pool.holds(n)
          == (n < offers.size and pool.holds(n) and is_loner(offers, vouchers, n))
    }
}

proof fn first_branches_have_all(
  picks: [Pick],
  cart: Cart,
  offers: [Offer],
  vouchers: [Voucher],
  rivals: Rivals,
  pool: OfferSet,
  branches: [Branch],
) {
  require rivals.are_of(offers, vouchers),
    is_allowed(picks, cart, offers, rivals),
    are_first(branches, offers, vouchers, pool)
  require every pick in picks { pool.holds(pick.offer) }
  claim is_ahead(picks, points(picks, cart, offers), branches, [])

  points_are_within_spend(picks, cart, offers, cart.all())
  if picks.first_where(pick => is_loner(offers, vouchers, pick.offer)) is some(loner) {
    prove is_drawn_from(picks, [], branches[1].pool)
  }
}

proof fn picks_are_a_team(picks: [Pick], cart: Cart, offers: [Offer], rivals: Rivals) {
  require is_allowed(picks, cart, offers, rivals)

  spec team = picks.map(pick => pick.offer)
  claim teams.is_team(team, rivals)
    and points(picks, cart, offers) <= teams.worth(team, offers.map(offer => offer.top_score()))
}

// No offer in one of these slots has a rival in another of them, or in the pool.
spec fn are_settled(slots: [OfferSet], pool: OfferSet, rivals: Rivals) -> Bool {
  every slot in slots {
    every a: Size {
      every b: Size {
        if slot.holds(a) and rivals.has_pair(a, b) and (pool.holds(b) or is_in_any(slots, b)) {
          slot.holds(b)
        }
      }
    }
  }
}

// Two picks that clash are both in the open pool, so splitting that takes one out of each half.
proof fn disputes_are_open(
  picks: [Pick],
  slots: [OfferSet],
  depth: Int,
  open_pool: OfferSet,
  rivals: Rivals,
) {
  require 0 <= depth <= slots.size, are_one_to_a_slot(picks, slots), rivals.are_mutual()
  require are_settled(slots[..depth], open_pool, rivals)
  require every n: Size {
    if is_in_any(slots, n) { open_pool.holds(n) or is_in_any(slots[..depth], n) }
  }

  claim every a in picks {
    every b in picks {
      if a.offer != b.offer and rivals.has_pair(a.offer, b.offer) {
        open_pool.holds(a.offer) and open_pool.holds(b.offer)
      }
    }
  }
}

spec fn work_of(branches: [Branch], count: Int) -> Int {
  claim result >= 0

  branches.sum(branch => work_in(branch.pool, count))
}
