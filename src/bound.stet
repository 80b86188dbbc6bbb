// An upper bound on what a lineup can score. The auction's tolls are only estimates, so each slot's
// best surplus is worked out again here in whole numbers, which makes the bound certain.
import ./auction { Auction }
import ./lineup { Lineup }
import ./offers { Cart }
import ./submasks { all_lines }
import ./tolls { Tangent, Tolls }

pub data Bound {
  tolls: Tolls,
  // One for each contender.
  tangents: List<Tangent>,
  // No offer in slot i has a surplus above surpluses[i], which is never negative.
  surpluses: List<Int>,
  // All the tolls and all the surpluses.
  score: Int,
}

// A gap that's wide enough to cover what rounding has added to the bound.
pub inline fn Bound.rounding(self) -> Int { @score / 4_096 }

const max_auctions = 3

// Rounding a percentage down makes many groups' surpluses differ by a few rupiah. Finding the very
// best of them isn't worth the walk.
const near_enough = 256

// It stops improving the bound once that's no higher than `to_beat`.
pub fn Bound.new(cart: Cart, lineup: Lineup, to_beat: Int) -> Bound {
  var auction = Auction.new(cart, lineup), auctions = 0
  loop {
    auction.run()
    auctions += 1
    (bound, missed) = audit(cart, lineup, edit auction)
    if bound.score <= to_beat or missed <= bound.score / 1_024 or auctions == max_auctions {
      return bound
    }
  }
}

// Returns the bound at the auction's tolls, and how much surplus its bids missed. It's told of the
// groups that have that surplus.
fn audit(cart: Cart, lineup: Lineup, edit auction: Auction) -> (Bound, Int) {
  tolls = auction.current_tolls()
  tangents = lineup.contenders.map(contender => tolls.tangent(cart, contender.offer))
  var surpluses = List.filled_by(lineup.slot_count(), slot => {
    key = auction.key(slot)
    max(0, lineup.score(cart, slot, key) - tolls.of_group(key))
  })

  known = surpluses.sum()
  for i, contender in lineup.contenders {
    var best = surpluses[contender.slot]
    passed = if tangents[i].ceiling < best + near_enough {
      tangents[i].ceiling
    } else {
      tolls.walk(cart, contender.offer, tangents[i], best + near_enough, (group, surplus) => {
        auction.suggest(i, group, surplus + tolls.of_group(group))
        best = surplus
        surplus + near_enough
      })
    }

    surpluses[contender.slot] = max(best, passed)
  }

  total = surpluses.sum()
  score = tolls.of_group(all_lines(cart.line_count)) + total
  (Bound { tolls, tangents, surpluses, score }, total - known)
}
