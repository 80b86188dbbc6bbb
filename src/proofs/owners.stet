// Why picks can stand for owners. Any owners that keep the terms come from some allowed picks, and
// the other way round, and the two score the same.
part of assignment

pub spec data Problem {
  lines: List<Line>,
  vouchers: List<Voucher>,
  cart: Cart,
  offers: List<Offer>,
}

pub spec fn Problem.is_appraised(self) -> Bool {
  @cart.is_of(@lines) and are_offers_of(@offers, @vouchers, @cart, @lines)
}

// What the voucher at this position scores.
spec fn Problem.merit(self, owners: [Size?], position: Int) -> Int {
  max(own_saving(@lines, @vouchers, owners, position) * points_per_rupiah - 1, 0)
}

// What the first vouchers score.
pub spec fn Problem.merits(self, owners: [Size?], count: Int) -> Int {
  range_list(0, count).sum(position => @merit(owners, position))
}

pub spec fn position_of(pick: Pick, offers: [Offer]) -> Int {
  offers.get(pick.offer)?.position else -1
}

pub spec fn are_owners_of(owners: [Size?], picks: [Pick], offers: [Offer]) -> Bool {
  every i, owner in owners {
    (every pick in picks {
      if has_line(pick.group, i) { owner == position_of(pick, offers) }
    }) and (owner is none or any pick in picks { has_line(pick.group, i) })
  }
}

// The group is the lines that have this voucher.
pub spec fn is_group_of(group: Mask, owners: [Size?], position: Int) -> Bool {
  every i in 0..max_lines {
    has_line(group, i) == (i < owners.size and owners[i] == position)
  }
}

proof fn group_scores_its_merit(problem: Problem, owners: [Size?], pick: Pick) {
  spec (cart, offer) = (problem.cart, problem.offers[pick.offer])

  require problem.is_appraised(),
    owners.size == problem.lines.size,
    pick.offer < problem.offers.size
  require is_group_of(pick.group, owners, offer.position), is_within(pick.group, offer.eligible)

  claim cart.worth(offer, pick.group) == problem.merit(owners, offer.position)

  spend_is_of_lines(cart, pick.group)
  prove cart.spend(pick.group) == own_spend(problem.lines, owners, offer.position)
  groups.sum_of_part(cart.prices, pick.group, offer.eligible)
  prove offer.stands_for(problem.vouchers[offer.position], cart, problem.lines)
  prove pick.group & offer.eligible == pick.group
  unfold offer.points(cart.spend(pick.group))
}

pub proof fn pick_has_its_owners(problem: Problem, picks: [Pick], owners: [Size?], at: Int) {
  spec (cart, offers) = (problem.cart, problem.offers)

  require problem.is_appraised(), is_choice(picks, cart, offers, cart.all()), 0 <= at < picks.size
  require owners.size == problem.lines.size, are_owners_of(owners, picks, offers)

  spec (pick, position) = (picks[at], position_of(picks[at], offers))
  claim cart.worth(offers[pick.offer], pick.group) == problem.merit(owners, position)
  claim rules.is_used(owners, position) and is_group_of(pick.group, owners, position)

  groups.lines_of_part(pick.group, cart.all())
  prove every other in picks {
    if position_of(other, offers) == position { other == pick }
  }

  prove is_group_of(pick.group, owners, position)
  group_scores_its_merit(problem, owners, pick)
  prove pick.group != 0
}

// Each pick is for a different one of the first vouchers, and scores that one's merit.
proof fn picks_score_at_most_merits(problem: Problem, picks: [Pick], owners: [Size?], count: Int) {
  spec (cart, offers) = (problem.cart, problem.offers)

  require count >= 0, picks.all_distinct(pick => position_of(pick, offers))
  require every pick in picks {
    0 <= position_of(pick, offers) < count
      and cart.worth(offers[pick.offer], pick.group)
        == problem.merit(owners, position_of(pick, offers))
  }

  decreases count

  claim points(picks, cart, offers) <= problem.merits(owners, count)

  if count == 0 { return }
  if picks.find_where(pick => position_of(pick, offers) == count - 1) is some(at) {
    picks_score_at_most_merits(problem, picks.without(at), owners, count - 1)
  } else {
    picks_score_at_most_merits(problem, picks, owners, count - 1)
  }
}

pub proof fn picks_make_owners(problem: Problem, rivals: Rivals, picks: [Pick], owners: [Size?]) {
  spec (lines, vouchers, cart, offers) =
    (problem.lines, problem.vouchers, problem.cart, problem.offers)

  require problem.is_appraised(),
    rivals.are_of(offers, vouchers),
    is_allowed(picks, cart, offers, rivals)
  require owners.size == lines.size, are_owners_of(owners, picks, offers)

  claim keeps_terms(lines, vouchers, owners) and wastes_none(lines, vouchers, owners)
  claim points(picks, cart, offers) <= problem.merits(owners, vouchers.size)
  claim every position: Size {
    rules.is_used(owners, position) == any pick in picks { position_of(pick, offers) == position }
  }

  prove every at, pick in picks {
    cart.worth(offers[pick.offer], pick.group) == problem.merit(owners, position_of(pick, offers))
      and rules.is_used(owners, position_of(pick, offers))
  } by {
    pick_has_its_owners(problem, picks, owners, at)
  }

  picks_score_at_most_merits(problem, picks, owners, vouchers.size)
  prove wastes_none(lines, vouchers, owners)
  prove every pick in picks {
    every i, line in lines {
      if has_line(pick.group, i) { is_eligible(vouchers[position_of(pick, offers)], line) }
    }
  }

  prove every a in picks {
    every b in picks {
      a.offer == b.offer
        or can_combine(vouchers[position_of(a, offers)], vouchers[position_of(b, offers)])
    }
  }
}

// Of the first lines, those that have this voucher.
spec fn group_with(owners: [Size?], position: Int, count: Int) -> Mask {
  opaque

  require 0 <= count <= max_lines
  claim every i in 0..max_lines {
    has_line(result, i) == (i < min(count, owners.size) and owners[i] == position)
  }

  if count == 0 { return 0 }
  (line, earlier) = (count - 1, group_with(owners, position, count - 1))
  proof groups.adding_a_line(earlier, line)
  if line < owners.size and owners[line] == position { earlier | (1 << line) } else { earlier }
}

// The voucher's offer, with the voucher's lines.
spec fn Problem.pick_for(self, owners: [Size?], position: Int) -> Pick {
  offer = @offers.find_where(each => each.position == position) else 0
  Pick {
    offer: if offer < 1 << 56 { offer } else { 0 },
    group: group_with(owners, position, max_lines),
  }
}

// A pick for each of the first vouchers that saves something.
pub spec fn Problem.picks_for(self, owners: [Size?], count: Int) -> [Pick] {
  opaque

  if count <= 0 { return [] }
  earlier = @picks_for(owners, count - 1)
  if @merit(owners, count - 1) > 0 { earlier + [@pick_for(owners, count - 1)] } else { earlier }
}

proof fn voucher_has_a_pick(problem: Problem, owners: [Size?], position: Int) {
  spec (lines, vouchers, cart, offers) =
    (problem.lines, problem.vouchers, problem.cart, problem.offers)
  spec pick = problem.pick_for(owners, position)

  require problem.is_appraised(), keeps_terms(lines, vouchers, owners), offers.size <= 1 << 48
  require 0 <= position < vouchers.size, problem.merit(owners, position) > 0

  claim position_of(pick, offers) == position and rules.is_used(owners, position)
  claim is_within(pick.group, cart.all()) and is_within(pick.group, offers[pick.offer].eligible)
  claim cart.worth(offers[pick.offer], pick.group) == problem.merit(owners, position)

  voucher = vouchers[position]
  terms.spending_more_never_saves_less(
    voucher,
    own_spend(lines, owners, position),
    reasons.eligible_spend(lines, voucher),
  )
  prove position_of(pick, offers) == position
  prove offers[pick.offer].stands_for(voucher, cart, lines)
  groups.lines_of_part(pick.group, offers[pick.offer].eligible)
  group_scores_its_merit(problem, owners, pick)
}

pub proof fn owners_make_picks(problem: Problem, owners: [Size?], count: Int) {
  spec (lines, vouchers, cart, offers) =
    (problem.lines, problem.vouchers, problem.cart, problem.offers)
  spec picks = problem.picks_for(owners, count)

  require problem.is_appraised(), keeps_terms(lines, vouchers, owners), offers.size <= 1 << 48
  require 0 <= count <= vouchers.size

  claim is_choice(picks, cart, offers, cart.all())
  claim points(picks, cart, offers) == problem.merits(owners, count)
  claim every pick in picks {
    position = position_of(pick, offers)
    position < count
      and rules.is_used(owners, position)
      and is_group_of(pick.group, owners, position)
  }

  unfold problem.picks_for(owners, count)
  if count == 0 { return }
  owners_make_picks(problem, owners, count - 1)
  if problem.merit(owners, count - 1) > 0 {
    voucher_has_a_pick(problem, owners, count - 1)
    newest = problem.pick_for(owners, count - 1)
    prove every pick in problem.picks_for(owners, count - 1) { pick.group & newest.group == 0 } by {
      groups.lines_apart(pick.group, newest.group)
    }
  }
}

pub proof fn keeping_terms_leaves_no_rivals(
  problem: Problem,
  rivals: Rivals,
  picks: [Pick],
  owners: [Size?],
) {
  spec (vouchers, offers) = (problem.vouchers, problem.offers)

  require problem.is_appraised(),
    rivals.are_of(offers, vouchers),
    keeps_terms(problem.lines, vouchers, owners)
  require every pick in picks {
    pick.offer < offers.size and rules.is_used(owners, position_of(pick, offers))
  }

  claim has_no_rivals(picks, rivals)

  prove every a in picks {
    every b in picks { not rivals.has_pair(a.offer, b.offer) }
  }
}

pub proof fn one_voucher_to_a_line(count: Int, owners: [Size?]) {
  claim rules.used_count(count, owners) <= owners.size

  if owners.size == 0 { return }
  (last, earlier) = (owners[owners.size - 1], owners[..owners.size - 1])
  one_voucher_to_a_line(count, earlier)
}

// A score is the saving less a point for each voucher that saves something.
pub proof fn merits_are_saving_less_count(problem: Problem, owners: [Size?]) {
  spec (lines, vouchers) = (problem.lines, problem.vouchers)
  spec (full, used) = (
    rules.saving_of(lines, vouchers, owners) * points_per_rupiah,
    rules.used_count(vouchers.size, owners),
  )
  claim problem.merits(owners, vouchers.size) >= full - used
  claim if wastes_none(lines, vouchers, owners) {
    problem.merits(owners, vouchers.size) <= full - used
  }

  prove every position in 0..vouchers.size {
    if not rules.is_used(owners, position) { own_saving(lines, vouchers, owners, position) == 0 }
  }
}
