// Why no team is missed.
part of teams

// No offer is in it twice, and none is another's rival.
pub spec fn is_team(team: [Size], rivals: Rivals) -> Bool {
  every j, b in team {
    every i, a in team { i == j or (a != b and not rivals.has_pair(a, b)) }
  }
}

pub spec fn worth(team: [Size], worths: [Int]) -> Int { team.sum(n => worth_of(n, worths)) }

pub spec fn worth_of(n: Size, worths: [Int]) -> Int { worths.get(n) else 0 }

spec fn is_covered(pool: OfferSet, slots: [OfferSet]) -> Bool {
  every n: Size {
    if pool.holds(n) { is_in_any(slots, n) }
  }
}

spec fn Question.is_won_by(self, team: [Size], worths: [Int], rivals: Rivals) -> Bool {
  is_team(team, rivals) and (every n in team { @pool.holds(n) }) and worth(team, worths) > @to_beat
}

spec fn Question.has_winner(self, worths: [Int], rivals: Rivals) -> Bool {
  opaque

  any team: List<Size> { @is_won_by(team, worths, rivals) }
}

proof fn no_winner_means(question: Question, worths: [Int], rivals: Rivals) {
  claim question.has_winner(worths, rivals)
    or every team: List<Size> { not question.is_won_by(team, worths, rivals) }
}

proof fn without_a_member(team: [Size], at: Int, worths: [Int], rivals: Rivals) {
  require is_team(team, rivals), 0 <= at < team.size

  spec (gone, rest) = (team[at], team.without(at))
  claim is_team(rest, rivals)
    and worth(team, worths) == worth(rest, worths) + worth_of(gone, worths)
  claim every n in rest {
    team.has(n) and n != gone and not rivals.has_pair(gone, n) and not rivals.has_pair(n, gone)
  }
}

proof fn winner_is_with_or_without(
  asked: Question,
  offer: Size,
  with_it: Question,
  without: Question,
  worths: [Int],
  rivals: Rivals,
) {
  require without.to_beat == asked.to_beat,
    with_it.to_beat == asked.to_beat - worth_of(offer, worths)
  require every n: Size {
    without.pool.holds(n) == (asked.pool.holds(n) and n != offer)
      and with_it.pool.holds(n) == (without.pool.holds(n) and not rivals.has_pair(offer, n))
  }

  claim if asked.has_winner(worths, rivals) {
    with_it.has_winner(worths, rivals) or without.has_winner(worths, rivals)
  }

  prove every team: List<Size> {
    if asked.is_won_by(team, worths, rivals) {
      with_it.has_winner(worths, rivals) or without.has_winner(worths, rivals)
    }
  } by {
    if team.find(offer) is some(at) { without_a_member(team, at, worths, rivals) }
  }
}

// tops[k] is at least the worth of every offer that's in both slot k and the pool.
spec fn are_tops(tops: [Int], slots: [OfferSet], pool: OfferSet, worths: [Int]) -> Bool {
  tops.size == slots.size and every k, slot in slots {
    tops[k] >= 0 and every n: Size {
      if slot.holds(n) and pool.holds(n) { worth_of(n, worths) <= tops[k] }
    }
  }
}

// A team has at most one offer from each slot.
proof fn tops_bound_a_team(
  team: [Size],
  tops: [Int],
  slots: [OfferSet],
  pool: OfferSet,
  worths: [Int],
  rivals: Rivals,
) {
  require are_tops(tops, slots, pool, worths), every slot in slots { rivals.is_slot(slot) }
  require is_team(team, rivals), every n in team { pool.holds(n) and is_in_any(slots, n) }
  decreases slots.size
  claim worth(team, worths) <= tops.sum()

  if slots.size == 0 { return }

  last = slots.size - 1
  if team.find_where(n => slots[last].holds(n)) is some(at) {
    tops_bound_a_team(team.without(at), tops[..last], slots[..last], pool, worths, rivals)
  } else {
    tops_bound_a_team(team, tops[..last], slots[..last], pool, worths, rivals)
  }
}

proof fn tops_leave_no_winner(
  question: Question,
  tops: [Int],
  slots: [OfferSet],
  worths: [Int],
  rivals: Rivals,
) {
  require are_tops(tops, slots, question.pool, worths), tops.sum() <= question.to_beat
  require is_covered(question.pool, slots), every slot in slots { rivals.is_slot(slot) }
  claim not question.has_winner(worths, rivals)

  prove every team: List<Size> {
    if is_team(team, rivals) and (every n in team { question.pool.holds(n) }) {
      worth(team, worths) <= tops.sum()
    }
  } by {
    tops_bound_a_team(team, tops, slots, question.pool, worths, rivals)
  }
}
