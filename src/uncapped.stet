// Splits a lineup that has an uncapped rate into two easier ones, when a quick search fails.
//
// Rates that are nearly equal make thousands of groups look about as good as each other. But an
// offer never shares a best division with an uncapped one that pays at least as high a rate on all
// of its lines, since that one would save as much on them, with one voucher fewer. So the best
// division either does without the uncapped offer, or does without all that it outclasses.
import ./bound { Bound }
import ./groups { is_within }
import ./lineup { Contender, Lineup }
import ./offers { Cart, Offer, whole_rate }
import ./optimum { gain, total }
import ./packing { Packing, Patience, Verdict, is_upper_limit }
import ./submasks { Mask }

part proofs/uncapped

// A search that takes longer than this would cost more than two fresh bounds.
pub const quick_search = 4_000

// Gives the same verdict as `packing.best_packing`, unless one of them gives up.
pub fn best_packing(
  cart: Cart,
  lineup: Lineup,
  to_beat: Int,
  patience: Patience,
  quick_steps: Int = quick_search,
) -> Verdict {
  spec goal = lineup.best(cart)
  proved require lineup.is_modest(), to_beat >= 0, quick_steps >= 0
  proved require patience.is_in_range(), patience.steps_left >= 0
  claim never panics
  claim terminates
  claim is_upper_limit(result, goal, to_beat)

  var best: Packing? = none, pending = List<Lineup>(), next = lineup
  var steps_left = patience.steps_left
  loop {
    decreases (steps_left, pending.size)
    invariant 0 <= steps_left <= patience.steps_left
    invariant is_part_of(next, lineup) and every part in pending { is_part_of(part, lineup) }
    invariant best is not some(found) or found.groups.size == lineup.slots().size
    invariant best is not some(found) or found.score > to_beat
    invariant goal <= (best?.score else to_beat)
      or goal <= next.best(cart)
      or any part in pending { goal <= part.best(cart) }

    // A tie with the best so far may still win on its masks.
    floor = if best is some(found) { found.score - 1 } else { to_beat }
    bound = Bound.new(cart, next, floor)
    leader = find_leader(cart, next, bound)
    allowed = if leader is none { steps_left } else { min(steps_left, quick_steps) }
    var attempt = Patience { ..patience, steps_left: allowed }
    verdict = packing.best_packing(cart, next, bound, floor, edit attempt)
    steps_left -= allowed - attempt.steps_left
    match take verdict {
      :found(found) => if best is not some(other) or found.beats(other) { best = found }
      :nothing_better => {}
      :gave_up => {
        index = leader else return :gave_up
        if steps_left < 0 { return :gave_up }
        chosen = next.contenders[index]
        without_leader = next.keeping((i, _) => i != index)
        with_leader = next.keeping((i, other) => {
          i == index or not (other.slot == chosen.slot or outclasses(chosen, other))
        })

        proof split_keeps_the_best(cart, next, index, without_leader, with_leader)
        pending.push(without_leader)
        pending.push(with_leader)
      }
    }

    next = pending.pop() else break
  }

  if take best is some(found) { :found(found) } else { :nothing_better }
}

// Of the uncapped contenders that the bound favors, returns the index of the one that would save
// the most, if it outclasses another. Splitting on one that's out of the running would gain
// nothing.
fn find_leader(cart: Cart, lineup: Lineup, bound: Bound) -> Size? {
  proved require bound.is_for(cart, lineup)
  claim never panics
  claim if result is some(i) { has_no_cap(cart, lineup.contenders.get(i)?.offer) }

  var leader: Size? = none, most = 0
  for i, contender in lineup.contenders {
    invariant if leader is some(k) { has_no_cap(cart, lineup.contenders.get(k)?.offer) }

    offer = contender.offer
    is_uncapped = offer.cap == cart.spends.of_group(offer.eligible) * offer.rate / whole_rate
    is_favored = bound.tangents[i].ceiling >= bound.surpluses[contender.slot] - bound.rounding()
    if is_uncapped & is_favored & (offer.cap > most) { (leader, most) = (i, offer.cap) }
  }

  chosen = lineup.contenders[try leader]
  has_outclassed =
    lineup.contenders.any(other => other.slot != chosen.slot and outclasses(chosen, other))
  if has_outclassed { leader } else { none }
}

fn outclasses(leader: Contender, other: Contender) -> Bool {
  claim result == pays_as_much(leader.offer, other.offer)

  (a, b) = (leader.offer, other.offer)
  b.eligible & ~a.eligible == 0 and (b.rate <= a.rate or b.cap <= b.minimum * a.rate / whole_rate)
}
