// Rules out a pool by its exclusions alone. A team is some offers that can be used together, and it
// can't score more than it would if each of them had the cart to itself.
//
// Slots hide the clashes between one slot and another, so where those are many, the search would
// divide the cart again and again for offers that can't be combined. Trying a team here is
// thousands of times cheaper than that.
import ./offer_set { OfferSet, is_in_any }
import ./rivals { Rivals }
import ./terms { max_lines }

part proofs/teams

// Most searches end within this many branches, and would only be slowed by trying teams first.
pub const branches_before_teams = 16

// This many tries take about as long as filling in a full cart's tables.
const max_tries = 20_000

// Asks whether some team from the pool scores more than `to_beat`.
data Question { pool: OfferSet, to_beat: Int }

// Returns false only if no team of these sets' offers is worth more than `to_beat`. `worths` has
// the most that each offer could score.
pub fn might_beat(to_beat: Int, sets: [OfferSet], worths: [Int], rivals: Rivals) -> Bool {
  proved require to_beat >= 0, rivals.count() == worths.size, every each in worths { each >= 0 }
  proved require every set in sets { set.is_below(worths.size) }
  claim never panics
  claim terminates
  claim result or every team: List<Size> {
    if is_team(team, rivals) and (every n in team { is_in_any(sets, n) }) {
      worth(team, worths) <= to_beat
    }
  }

  var pool = OfferSet.new()
  for k, set in sets {
    invariant every n: Size { pool.holds(n) == is_in_any(sets[..k], n) }

    pool.add_all(set)
  }

  slots = large_slots(pool, rivals)
  spec root = Question { pool, to_beat }
  var questions: List<Question> = [Question { pool, to_beat }]
  for _ in 0..max_tries {
    invariant every each in questions { each.to_beat >= 0 and is_covered(each.pool, slots) }
    invariant if root.has_winner(worths, rivals) {
      any each in questions { each.has_winner(worths, rivals) }
    }

    var without = questions.pop() else {
      proof no_winner_means(root, worths, rivals)
      return false
    }

    spec asked = without
    decisive = without.decisive_offer(slots, worths, rivals) else continue
    still_to_beat = without.to_beat - worths[decisive]
    if still_to_beat < 0 { return true }

    without.pool.remove(decisive)
    var partners = copy without.pool
    partners.remove_all(rivals.of_offer(decisive))
    with_it = Question { pool: partners, to_beat: still_to_beat }
    proof winner_is_with_or_without(asked, decisive, with_it, without, worths, rivals)
    questions.push(without)
    questions.push(with_it)
  }

  true
}

// Adds up each slot's strongest offer in the pool, and returns the one that takes the sum over
// `to_beat`. If none does, no team can.
fn Question.decisive_offer(self, slots: [OfferSet], worths: [Int], rivals: Rivals) -> Size? {
  proved require @to_beat >= 0, is_covered(@pool, slots)
  proved require every slot in slots { rivals.is_slot(slot) and slot.is_below(worths.size) }

  claim never panics
  claim terminates
  claim if result is some(offer) { offer < worths.size } else { not @has_winner(worths, rivals) }

  var short_by = @to_beat
  spec var tops = List<Int>()
  for k, slot in slots {
    // `tops` has the score of the strongest offer in each slot so far.
    invariant are_tops(tops, slots[..k], @pool, worths)
    invariant 0 <= short_by and short_by + tops.sum() == @to_beat

    var members = copy slot
    members.retain_all(@pool)
    (strongest, top) = strongest_of(members, worths)
    if top > short_by { return strongest }
    short_by -= top
    spec tops = tops + [top]
  }

  proof tops_leave_no_winner(self, tops, slots, worths, rivals)
  none
}

// Returns the offer with the highest worth, and that worth, which is 0 if the set is empty.
inline fn strongest_of(members: OfferSet, worths: [Int]) -> (Size, Int) {
  proved require members.is_below(worths.size)
  claim never panics
  claim result.1 >= 0 and (result.1 == 0 or result.0 < worths.size)
  claim every n: Size {
    if members.holds(n) { worth_of(n, worths) <= result.1 }
  }

  var strongest: Size = 0, top = 0
  for member in members.iter() {
    decreases _rest.to_go()
    invariant every n: Size {
      if _rest.holds(n) {
        members.holds(n)
      } else {
        not members.holds(n) or worth_of(n, worths) <= top
      }
    }

    score = worths[member]
    if score > top { (strongest, top) = (member, score) }
  }

  (strongest, top)
}

// Sorts the pool into slots. Unlike `Rivals.slots`, this takes the largest first, since that tends
// to leave the fewest: with fourteen shops in five campaigns, it finds the five campaigns. That's
// slow, so it stops at as many as a cart could use.
fn large_slots(pool: OfferSet, rivals: Rivals) -> List<OfferSet> {
  proved require pool.is_below(rivals.count())
  claim never panics
  claim terminates
  claim is_covered(pool, result)
  claim every slot in result { rivals.is_slot(slot) and slot.is_below(rivals.count()) }

  var slots = List<OfferSet>(), left = copy pool
  for _ in 0..max_lines {
    invariant left.is_below(rivals.count()) and every n: Size {
      if pool.holds(n) { left.holds(n) or is_in_any(slots, n) }
    }

    if left.is_empty() { break }
    slot = largest_slot(left, rivals)
    left.remove_all(slot)
    slots.push(slot)
  }

  slots + rivals.slots(left)
}

// Grows a slot from each offer in the pool, and returns the largest.
fn largest_slot(pool: OfferSet, rivals: Rivals) -> OfferSet {
  proved require pool.is_below(rivals.count())
  claim never panics
  claim terminates
  claim rivals.is_slot(result) and result.is_below(rivals.count())

  var largest = OfferSet.new(), most = 0
  for founder in pool.iter() {
    decreases _rest.to_go()
    invariant rivals.is_slot(largest) and largest.is_below(rivals.count())
    invariant every n: Size {
      if _rest.holds(n) { pool.holds(n) }
    }

    var candidates = copy pool
    candidates.retain_all(rivals.of_offer(founder))
    (slot, _) = rivals.grow_slot(founder, candidates)
    size = slot.count()
    if size > most { (largest, most) = (slot, size) }
  }

  largest
}
