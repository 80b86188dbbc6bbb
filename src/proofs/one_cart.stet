// Why the best picks make the best division, as src/rules.stet defines that, and why the reason for
// each unused voucher is true.
part of one_cart

proof fn best_picks_are_the_best_owners(
  problem: Problem,
  rivals: Rivals,
  picks: [Pick],
  owners: [Size?],
) {
  spec (lines, vouchers, cart, offers) =
    (problem.lines, problem.vouchers, problem.cart, problem.offers)

  require problem.is_appraised(), rivals.are_of(offers, vouchers), offers.size <= 1 << 48
  require is_allowed(picks, cart, offers, rivals),
    owners.size == lines.size,
    are_owners_of(owners, picks, offers)
  require every other: List<Pick> {
    if is_allowed(other, cart, offers, rivals) {
      points(other, cart, offers) <= points(picks, cart, offers)
    }
  }

  claim keeps_terms(lines, vouchers, owners) and wastes_none(lines, vouchers, owners)
  claim is_best(lines, vouchers, owners)
  claim every position: Size {
    rules.is_used(owners, position) == any pick in picks { position_of(pick, offers) == position }
  }

  assignment.picks_make_owners(problem, rivals, picks, owners)
  assignment.merits_are_saving_less_count(problem, owners)
  prove every other: List<Size?> {
    if keeps_terms(lines, vouchers, other) { rules.is_as_good(lines, vouchers, owners, other) }
  } by {
    theirs = problem.picks_for(other, vouchers.size)
    assignment.owners_make_picks(problem, other, vouchers.size)
    pigeonhole_in_range(theirs, pick => pick.offer, 0, offers.size)
    assignment.keeping_terms_leaves_no_rivals(problem, rivals, theirs, other)
    assignment.merits_are_saving_less_count(problem, other)
    assignment.one_voucher_to_a_line(vouchers.size, other)
  }
}

proof fn blame_is_true(
  problem: Problem,
  rivals: Rivals,
  picks: [Pick],
  owners: [Size?],
  alone: [Reason],
  given: [Reason],
  position: Size,
) {
  spec (lines, vouchers, offers) = (problem.lines, problem.vouchers, problem.offers)

  require problem.is_appraised(), rivals.are_of(offers, vouchers), offers.size <= 1 << 48
  require keeps_terms(lines, vouchers, owners),
    is_best(lines, vouchers, owners),
    lines.size <= max_lines
  require every other: Size {
    rules.is_used(owners, other) == any pick in picks { position_of(pick, offers) == other }
  }

  require position < vouchers.size, vouchers.size <= 1 << 48, alone.size == vouchers.size
  require is_reason_alone(lines, vouchers[position], alone[position])
  require is_blamed(given, alone, picks, offers, rivals)
  require every pick in picks {
    every rival: Size {
      if rivals.has_pair(pick.offer, rival) { is_excluded(given, offers, rival, pick) }
    }
  }

  claim rules.is_used(owners, position)
    or rules.is_true_reason(lines, vouchers, owners, position, given[position])

  voucher = vouchers[position]
  if rules.is_used(owners, position) { return }
  if offers.find_where(offer => offer.position == position) is some(own) {
    prove every other in 0..vouchers.size {
      if rules.is_rival_in_use(vouchers, owners, voucher, other) {
        given[position] is :excluded_by(blamed) and blamed <= other
      }
    } by {
      if picks.first_where(pick => position_of(pick, offers) == other) is some(pick) {
        prove rivals.has_pair(pick.offer, own)
      }
    }

    if given[position] is not :excluded_by(_) {
      unclaimed_lines_save_nothing(lines, vouchers, owners, position)
    }
  }
}

// If they did, the voucher could have them, and the division wouldn't be the best.
proof fn unclaimed_lines_save_nothing(
  lines: [Line],
  vouchers: [Voucher],
  owners: [Size?],
  position: Size,
) {
  spec voucher = vouchers[position]

  require position < vouchers.size, lines.size <= max_lines
  require keeps_terms(lines, vouchers, owners),
    is_best(lines, vouchers, owners),
    not rules.is_used(owners, position)
  require every other in 0..vouchers.size {
    not rules.is_rival_in_use(vouchers, owners, voucher, other)
  }

  claim earned(voucher, rules.unclaimed_spend(lines, owners, voucher)) == 0

  if earned(voucher, rules.unclaimed_spend(lines, owners, voucher)) == 0 { return }
  assignment.unclaimed_lines_save_more(lines, vouchers, owners, position)

  // This is the contradiction.
  better = assignment.with_unclaimed(lines, vouchers, owners, position)
  prove not rules.is_as_good(lines, vouchers, owners, better)
}
