// An upper bound on what a lineup can score. The auction's tolls are only estimates, so each slot's
// best surplus is worked out again here in whole numbers, which makes the bound certain.
import ./auction { Auction }
import ./groups { is_within, sum_of_part }
import ./lineup { Lineup, most_per_slot }
import ./offers { Cart, Offer, points_per_rupiah }
import ./optimum { Slot, gain, most }
import ./submasks { Mask, all_lines }
import ./tolls { Tangent, Tolls, is_lean, lean_groups_are_best, tangent_bounds }

pub data Bound {
  tolls: Tolls,
  // One for each contender.
  tangents: List<Tangent>,
  // No offer in slot i has a surplus above surpluses[i], which is never negative.
  surpluses: List<Int>,
  // All the tolls and all the surpluses.
  score: Int,
}

// What the comments on the fields say is true of this lineup.
pub spec fn Bound.is_for(self, cart: Cart, lineup: Lineup) -> Bool {
  @tangents.size == lineup.contenders.size
    and (every i, contender in lineup.contenders {
      @tangents[i].is_for(@tolls, cart, contender.offer)
    })
    and are_surpluses(@surpluses, @tolls, cart, lineup.slots())
    and @score == @tolls.on(cart.all()) + @surpluses.sum()
    and 0 <= @surpluses.sum() <= 1 << 62
}

pub spec fn are_surpluses(surpluses: [Int], tolls: Tolls, cart: Cart, slots: [Slot]) -> Bool {
  surpluses.size == slots.size and every i, surplus in surpluses {
    0 <= surplus <= 1 << 52
      and every offer in slots[i] { never_exceeds(tolls, cart, offer, surplus) }
  }
}

pub spec fn never_exceeds(tolls: Tolls, cart: Cart, offer: Offer, surplus: Int) -> Bool {
  every group: Mask { tolls.surplus(cart, offer, group) <= surplus }
}

// A gap that's wide enough to cover what rounding has added to the bound.
pub inline fn Bound.rounding(self) -> Int { @score / 4_096 }

const max_auctions = 3

// Rounding a percentage down makes many groups' surpluses differ by a few rupiah. Finding the very
// best of them isn't worth the walk.
const near_enough = 256

// It stops improving the bound once that's no higher than `to_beat`.
pub fn Bound.new(cart: Cart, lineup: Lineup, to_beat: Int) -> Bound {
  proved require lineup.is_modest()
  claim never panics
  claim terminates
  claim result.is_for(cart, lineup)

  // No division scores more than the bound, whatever the auction does.
  claim lineup.best(cart) <= result.score

  var auction = Auction.new(cart, lineup), auctions = 0
  loop {
    invariant auction.is_for(lineup) and 0 <= auctions < max_auctions

    auction.run()
    auctions += 1
    (bound, missed) = audit(cart, lineup, edit auction)
    if bound.score <= to_beat or missed <= bound.score / 1_024 or auctions == max_auctions {
      proof tolls_bound_any_division(bound.tolls, cart, lineup.slots(), bound.surpluses, cart.all())
      return bound
    }
  }
}

// Returns the bound at the auction's tolls, and how much surplus its bids missed. It's told of the
// groups that have that surplus.
fn audit(cart: Cart, lineup: Lineup, edit auction: Auction) -> (Bound, Int) {
  proved require lineup.is_modest(), auction.is_for(lineup)
  claim never panics
  claim terminates
  claim result.0.is_for(cart, lineup) and auction.is_for(lineup)

  tolls = auction.current_tolls()
  tangents = lineup.contenders.map(contender => tolls.tangent(cart, contender.offer))
  var surpluses = List.filled_by(lineup.slot_count(), slot => {
    key = auction.key(slot)
    max(0, lineup.score(cart, slot, key) - tolls.of_group(key))
  })

  spec limit = min(most_per_slot(lineup.slot_count()), 1 << 52)
  prove every surplus in surpluses { 0 <= surplus <= limit }
  proof sum_fits(surpluses)
  known = surpluses.sum()
  for i, contender in lineup.contenders {
    invariant surpluses.size == lineup.slots().size
      and every surplus in surpluses { 0 <= surplus <= limit }
    invariant auction.is_for(lineup)
    invariant every done in lineup.contenders[..i] {
      never_exceeds(tolls, cart, done.offer, surpluses[done.slot])
    }

    offer = contender.offer
    var best = surpluses[contender.slot]
    if tangents[i].ceiling < best + near_enough {
      best = max(best, min(tangents[i].ceiling, offer.cap * points_per_rupiah))
      prove every group: Mask {
        if is_lean(cart, offer, group) { tolls.surplus(cart, offer, group) <= best }
      } by {
        tangent_bounds(tangents[i], tolls, cart, offer, group)
      }
    } else {
      var walk = tolls.walk(cart, offer, tangents[i])
      spec terms = walk.terms
      loop {
        decreases walk.to_go()
        invariant walk.terms == terms and surpluses[contender.slot] <= best <= limit
        invariant auction.is_for(lineup) and walk.passed <= limit
        invariant every group: Mask {
          if is_lean(cart, offer, group) {
            walk.accounts_for(group) or tolls.surplus(cart, offer, group) <= best
          }
        }

        (group, surplus) = walk.next(best + near_enough) else break
        auction.suggest(i, group, surplus + tolls.of_group(group))
        best = surplus
      }

      best = max(best, walk.passed)
    }

    prove every group: Mask { tolls.surplus(cart, offer, group) <= best } by {
      lean_groups_are_best(tolls, cart, offer, best, group)
    }

    surpluses[contender.slot] = best
  }

  proof sum_fits(surpluses)
  total = surpluses.sum()
  score = tolls.of_group(all_lines(cart.line_count)) + total
  (Bound { tolls, tangents, surpluses, score }, total - known)
}

// A division uses each line at most once, so it can't score more than the lines' tolls and the
// slots' surpluses.
proof fn tolls_bound_any_division(
  tolls: Tolls,
  cart: Cart,
  slots: [Slot],
  surpluses: [Int],
  lines: Mask,
) {
  require are_surpluses(surpluses, tolls, cart, slots)
  claim most(cart, slots, lines) <= tolls.on(lines) + surpluses.sum()

  if slots.size > 0 {
    (last, part) = (slots.size - 1, optimum.best_part(cart, slots, lines))
    tolls_bound_any_division(tolls, cart, slots[..last], surpluses[..last], lines ^ part)
    sum_of_part(tolls.by_line, part, lines)
    prove gain(cart, slots[last], part) <= tolls.on(part) + surpluses[last]
  }
}

proof fn sum_fits(surpluses: [Int]) {
  require surpluses.size <= 1 << 48,
    every surplus in surpluses { 0 <= surplus <= most_per_slot(surpluses.size) }
  claim 0 <= surpluses.sum() <= 1 << 62

  prove surpluses.sum() <= surpluses.size * most_per_slot(surpluses.size)
}
