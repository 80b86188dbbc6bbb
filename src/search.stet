// Decides which voucher gets each line, by branch and bound over the vouchers' exclusions.
//
// A pool of offers is sorted into slots, and the submask walk finds the best division that takes at
// most one offer from each slot. With no exclusions, or only ones such as "one per shop", that's
// the answer. Otherwise two offers from different slots may clash, and the score is only an upper
// bound. The pool is then split in two, one for each side of the clash, and both are searched,
// unless their bound is no better than a division that's already been found.
import bitset { BitSet }
import ./layers { Layers, Pick }
import ./offers { Cart, Offer, useful_offers }
import ./rivals { Rivals }
import ./terms { Line, Voucher, max_lines }

// A pool that's still to be searched, on top of the first `depth` layers. It can't beat `bound`.
type Branch { pool: BitSet, depth: Size, bound: Int }

// Returns the position of each line's voucher, or none for a line that gets no voucher.
pub fn assign_lines(lines: [Line], vouchers: [Voucher]) -> List<Size?> {
  require lines.size <= max_lines

  cart = Cart.new(lines)
  offers = useful_offers(cart, lines, vouchers)
  var owners = List<Size?>.filled(lines.size, none)
  for pick in best_picks(cart, offers, vouchers) {
    for line in 0..lines.size {
      if (pick.group >> line) & 1 == 1 { owners[line] = offers[pick.offer].position }
    }
  }

  owners
}

fn best_picks(cart: Cart, offers: [Offer], vouchers: [Voucher]) -> List<Pick> {
  rivals = Rivals.new(offers, vouchers)
  var layers = Layers.new(cart, offers), best = List<Pick>(), best_score = 0

  // The newest branch is always taken first, so the layers that a branch builds on are still there.
  var branches = first_branches(offers, vouchers)
  while branches.pop() is some(branch) {
    if branch.bound <= best_score { continue }
    layers.truncate(branch.depth)
    (open_pool, depth) = stack_pool(edit layers, rivals, branch.pool)
    score = layers.best_score()
    if score <= best_score { continue }

    picks = layers.best_picks()
    match rivals.find_disputed(BitSet.of(picks.map(pick => pick.offer))) {
      none => (best, best_score) = (picks, score)
      some(disputed) => {
        (without_opponents, with_opponents) = rivals.split(open_pool, disputed)
        branches.push(Branch { pool: with_opponents, depth, bound: score })
        branches.push(Branch { pool: without_opponents, depth, bound: score })
      }
    }
  }

  best
}

// The offers that must be alone are searched apart from the rest, where they make a single slot.
fn first_branches(offers: [Offer], vouchers: [Voucher]) -> List<Branch> {
  var loners = BitSet.new()
  for i, offer in offers {
    if vouchers[offer.position].must_be_alone { loners.add(i) }
  }

  [loners.complement(offers.size), loners].map(pool => Branch {
    pool,
    depth: 0,
    bound: Int.max_value(),
  })
}

// Adds a layer for each of the pool's slots. Those that clash with no other slot go first, since
// they're the same however the pool is split, and needn't be worked out again. Returns the offers
// of the other slots, and the depth at which those begin.
fn stack_pool(edit layers: Layers, rivals: Rivals, pool: BitSet) -> (BitSet, Size) {
  var open_slots = List<BitSet>(), open_pool = BitSet.new()
  for slot in rivals.slots(pool) {
    if rivals.is_self_contained(slot, pool) {
      layers.push(slot)
    } else {
      open_pool.add_all(slot)
      open_slots.push(slot)
    }
  }

  depth = layers.depth()
  for slot in take open_slots { layers.push(slot) }
  (open_pool, depth)
}
