// Decides which voucher gets each line.
//
// The vouchers are taken one at a time. After each, a table holds the best score that the vouchers
// so far can make from every group of lines. The choices are then read back from the last table to
// the first.
//
// The tables know nothing of exclusions, so their best score is only an upper bound. If its
// vouchers clash, the search tries again without one side of the clash, and then without the other.
// It gives up on any try whose bound is no better than an answer that it already has.
import bitset { BitSet }
import ./offers { Cart, Offer, useful_offers }
import ./submasks { Mask, Table, all_lines }
import ./terms { Line, Voucher, max_lines }

// An offer, by its index, and the lines that it gets.
type Pick { offer: Size, group: Mask }

type Plan { score: Int, picks: List<Pick> }

// Returns the position of each line's voucher, or none for a line that gets no voucher.
pub fn assign_lines(lines: [Line], vouchers: [Voucher]) -> List<Size?> {
  require lines.size <= max_lines

  cart = Cart.new(lines)
  offers = useful_offers(cart, lines, vouchers)
  var owners = List<Size?>.filled(lines.size, none)
  for pick in best_plan(cart, offers).picks {
    for line in 0..lines.size {
      if (pick.group >> line) & 1 == 1 { owners[line] = offers[pick.offer].position }
    }
  }

  owners
}

fn best_plan(cart: Cart, offers: [Offer]) -> Plan {
  rivals = find_rivals(offers)
  var best = Plan { score: 0, picks: [] }
  var pools: List<BitSet> = [BitSet.new().complement(offers.size)]
  while pools.pop() is some(pool) {
    plan = plan_ignoring_clashes(cart, offers, pool.list())
    if plan.score <= best.score { continue }
    used = BitSet.of(plan.picks.map(pick => pick.offer))
    disputed = used.iter().first_where(offer => rivals[offer].has_any(used)) else {
      best = plan
      continue
    }

    pools.push(without(pool, BitSet.of([disputed])))
    pools.push(without(pool, rivals[disputed]))
  }

  best
}

// Returns, for each offer, the others that it clashes with.
fn find_rivals(offers: [Offer]) -> List<BitSet> {
  var rivals = List.filled(offers.size, BitSet.new())
  for a, offer in offers {
    for b in 0..a {
      if offer.voucher.clashes_with(offers[b].voucher) {
        rivals[a].add(b)
        rivals[b].add(a)
      }
    }
  }

  rivals
}

fn without(pool: BitSet, dropped: BitSet) -> BitSet {
  var rest = copy pool
  rest.remove_all(dropped)
  rest
}

fn plan_ignoring_clashes(cart: Cart, offers: [Offer], pool: [Size]) -> Plan {
  var tables: List<Table> = [Table.of(cart.line_count, _ => 0)]
  for i, offer in pool { tables.push(tables[i].combine(cart.scores(offers[offer]))) }

  var picks = List<Pick>(), left = all_lines(cart.line_count)
  score = tables[pool.size].get(left)
  for i, offer in reverse pool {
    if tables[i].get(left) == tables[i + 1].get(left) { continue }
    group = tables[i].best_part(cart.scores(offers[offer]), left)
    picks.push(Pick { offer, group })
    left ^= group
  }

  Plan { score, picks }
}
