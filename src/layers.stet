// Finds the best choice from some slots by filling in a table for each, which takes about as long
// whatever the offers are. A table holds the best score that its slot and those below can make from
// every group of lines, with at most one offer from each slot.
//
// The goods and the fees both use these. They differ only in that the fees have gates, and may have
// their slots stacked in any order.
import ./choices {
  Choice, Pick, are_one_to_a_slot, is_best_for, is_choice, is_from_slots, pass_gates, points,
  without_a_pick,
}
import ./delivery { Gate }
import ./groups { is_within, sum_of_part, sum_over }
import ./offer_set { OfferSet, are_apart, is_in_any }
import ./offers {
  Cart, Offer, more_lines_score_no_less, only_eligible_lines_score, points_per_rupiah,
}
import ./optimum
import ./submasks { Mask, Score, Sums, Table, all_lines, lanes_for_lines }
import ./terms { max_lines }

part proofs/layers

// A cart of fees has a gate for each voucher in the wallet, and a cart of goods has none.
// tables[i] is the result of the first i slots, so tables[0] is all zeros. Even that one waits
// until it's needed, since the bound settles most carts of goods.
pub type Layers {
  pub readonly cart: read Cart,
  pub readonly offers: [Offer],
  pub readonly gates: [Gate],
  slots: List<OfferSet>,
  tables: List<Table>,
}
  claim are_apart(@slots) and every slot in @slots { slot.is_below(@offers.size) }
  claim if @tables.size > 0 { are_layers(@tables, @scoring(), @slots) } else { @slots.size == 0 }

pub fn Layers.new(cart: Cart, offers: [Offer], gates: [Gate]) -> Layers {
  claim never panics
  claim result.are_for(cart, offers, gates)

  Layers { cart, offers, gates, slots: [], tables: [] }
}

pub fn Layers.is_unused(self) -> Bool { @tables.is_empty() }

// Returns the best choice that has at most one offer from each slot, if that beats `to_beat`. The
// slots' order breaks ties just as it does for the bound, so either may divide the goods.
pub fn Layers.best_in_order(edit self, slots: [OfferSet], to_beat: Int) -> Choice? {
  proved require are_apart(slots), every slot in slots { slot.is_below(@offers.size) }
  claim never panics
  claim terminates
  claim @are_for(old @cart, old @offers, old @gates)
  claim is_best_for(result, to_beat, @cart, @offers, @gates, slots)

  @stack(slots)
  @best_of_stack(proof_only(slots), to_beat)
}

// Finds as good a choice with fewer new tables, but a tie may depend on earlier calls. That suits
// the fees, which are divided by tables at every branch, and have no bound to agree with.
pub fn Layers.best_in_any_order(edit self, slots: [OfferSet], to_beat: Int) -> Choice? {
  proved require are_apart(slots), every slot in slots { slot.is_below(@offers.size) }
  claim never panics
  claim terminates
  claim @are_for(old @cart, old @offers, old @gates)
  claim is_best_for(result, to_beat, @cart, @offers, @gates, slots)

  // Every search has a branch for the offers that must be alone, which make one slot or none.
  // Stacking that here would knock down all the tables that the next search could have kept.
  if slots.size <= 1 {
    var scratch = Layers.new(@cart, @offers, @gates)
    return scratch.best_in_order(slots, to_beat)
  }

  @stack_in_any_order(slots)
  @best_of_stack(proof_only(slots), to_beat)
}

fn Layers.best_of_stack(self, slots: ProofOnly<List<OfferSet>>, to_beat: Int) -> Choice? {
  proved require @has_stacked(slots)
  claim never panics
  claim terminates
  claim is_best_for(result, to_beat, @cart, @offers, @gates, slots)

  everything = all_lines(@cart.line_count)
  prove every other: List<Pick> {
    if is_from_slots(other, @cart, @offers, @gates, slots) {
      points(other, @cart, @offers) <= @most(everything)
    }
  } by {
    stack_bounds_its_picks(self, slots, other, everything)
  }

  if @score_on(everything) <= to_beat { return none }
  best = @read_back(everything)
  proof same_slots_allow_the_same(best.picks, @slots, slots)
  best
}

// Returns the most that the stacked slots can score on a group.
pub inline fn Layers.score_on(self, group: Mask) -> Int {
  proved require @has_tables(), group <= @cart.all()
  claim never panics
  claim result == @most(group) and 0 <= result <= 1 << 52

  prove is_sound(@tables[@slots.size], @cart)
  @tables[@slots.size].get(group)
}

// Returns picks that make that score, by going from the top table down.
pub fn Layers.read_back(self, whole: Mask) -> Choice {
  proved require @has_tables(), whole <= @cart.all()
  claim never panics
  claim terminates
  claim is_from_slots(result.picks, @cart, @offers, @gates, @slots)
  claim result.score == points(result.picks, @cart, @offers) and result.score == @most(whole)

  var picks = List<Pick>(), left = whole
  score = @score_on(whole)
  for i, slot in reverse @slots {
    invariant is_read_back(picks, @scoring(), @slots, i, left)
    invariant points(picks, @cart, @offers) + @tables[i].at(left) == score

    spec before = picks
    proof reads_a_slot(before, @scoring(), @slots, i, left, 0, none)
    if @tables[i].get(left) == @tables[i + 1].get(left) { continue }
    scores = @scores(slot)
    prove is_sound(@tables[i], @cart) and is_layer(@tables[i + 1], @tables[i], @scoring(), slot)
    group = @tables[i].best_part(scores, left)
    proof splits_are_the_same(@tables[i], scores, @scoring(), slot, left)
    prove is_best_split(@tables[i + 1].at(left), @tables[i], @scoring(), slot, left)
    prove split(@tables[i], @scoring(), slot, left, group) == @tables[i + 1].at(left)
    winner = @best_pick(slot, group)
    proof reads_a_slot(before, @scoring(), @slots, i, left, group, winner)
    if winner is some(pick) { picks.push(pick) }
    left ^= group
  }

  Choice { picks, score }
}

// Keeps the lowest tables, as far as their slots are the same as last time, and stacks the rest.
pub fn Layers.stack(edit self, slots: [OfferSet]) {
  proved require are_apart(slots), every slot in slots { slot.is_below(@offers.size) }
  claim never panics
  claim terminates
  claim @are_for(old @cart, old @offers, old @gates)
  claim @has_stacked(slots)

  var kept = 0
  while kept < min(slots.size, @slots.size) and slots[kept].is_same_as(@slots[kept]) {
    invariant every i in 0..kept { are_same(@slots[i], slots[i]) }

    kept += 1
  }

  @keep_lowest(kept)
  for i in kept..slots.size {
    invariant @has_tables() and @slots.size == i
    invariant every j, slot in @slots { are_same(slot, slots[j]) }

    @push(slots[i])
  }
}

// Keeps the lowest tables, as far as their slots are still wanted, and stacks the other slots on
// those. So the slots that come and go rise to the top, where a change costs the fewest tables.
fn Layers.stack_in_any_order(edit self, slots: [OfferSet]) {
  proved require are_apart(slots), every slot in slots { slot.is_below(@offers.size) }
  claim never panics
  claim terminates
  claim @are_for(old @cart, old @offers, old @gates)
  claim @has_stacked(slots)

  @keep_lowest(@slots.find_where(slot => not has_slot(slots, slot)) else @slots.size)
  for k, slot in slots {
    invariant @has_tables() and are_among(@slots, slots) and are_among(slots[..k], @slots)

    if not has_slot(@slots, slot) { @push(slot) }
  }
}

inline fn Layers.keep_lowest(edit self, count: Size) {
  proved require count <= @slots.size
  claim @are_for(old @cart, old @offers, old @gates)
  claim @has_tables() and identical(@slots, (old @slots)[..count])

  if @is_unused() { @tables.push(Table.zeros(@cart.line_count)) }
  @slots.truncate(count)
  @tables.truncate(count + 1)
}

inline fn Layers.push(edit self, slot: OfferSet) {
  proved require @has_tables(), slot.is_below(@offers.size)
  proved require every n: Size { not (slot.holds(n) and is_in_any(@slots, n)) }
  claim @are_for(old @cart, old @offers, old @gates)
  claim @has_tables() and identical(@slots, old @slots + [slot])

  table = @layer_for(slot)
  @tables.push(table)
  @slots.push(slot)
}

fn has_slot(slots: [OfferSet], slot: OfferSet) -> Bool {
  claim result == any other in slots { are_same(slot, other) }

  slots.any(each => each.is_same_as(slot))
}

// Returns the table that the slot would have on top of the others.
fn Layers.layer_for(self, slot: OfferSet) -> Table {
  proved require @has_tables(), slot.is_below(@offers.size)
  claim never panics
  claim terminates
  claim is_layer(result, @tables[@slots.size], @scoring(), slot) and is_sound(result, @cart)

  (below, scores) = (@tables[@slots.size], @scores(slot))
  table = below.combine(scores)
  prove every group: Mask {
    if group <= @cart.all() {
      is_best_split(table.at(group), below, @scoring(), slot, group)
    }
  } by {
    splits_are_the_same(below, scores, @scoring(), slot, group)
  }

  proof layer_is_sound(table, below, @scoring(), slot)
  table
}

// Returns the most that any one of the slot's offers scores on each group.
fn Layers.scores(self, slot: OfferSet) -> Table {
  proved require slot.is_below(@offers.size)
  claim never panics
  claim terminates
  claim has_gains(result, @scoring(), slot) and is_sound(result, @cart)

  var scores = Table.zeros(@cart.line_count)
  for member in slot.iter() {
    decreases _rest.to_go()
    invariant every n: Size {
      if _rest.holds(n) { slot.holds(n) }
    }

    invariant every group: Mask {
      if group <= @cart.all() {
        0 <= scores.at(group) <= @scoring().gain(slot, group) and every n in 0..@offers.size {
          if slot.holds(n) and not _rest.holds(n) { @scoring().worth(n, group) <= scores.at(group) }
        }
      }
    }

    @raise_to_offer(edit scores, member)
  }

  proof gains_are_sound(scores, @scoring(), slot)
  scores
}

// Raises each group's score to what this offer makes on it.
inline fn Layers.raise_to_offer(self, edit scores: Table, member: Size) {
  proved require member < @offers.size, scores.line_count == @cart.line_count
  claim scores.line_count == @cart.line_count
  claim every group: Mask {
    if group <= @cart.all() {
      scores.at(group) == max((old scores).at(group), @scoring().worth(member, group))
    }
  }

  offer = @offers[member]
  proof worth_rises(@scoring(), member)

  // The goods have their own pass over the groups, so that they pay nothing for gates.
  if @gates.get(offer.position) is some(gate) {
    goods = Sums.of(gate.goods)
    scores.raise(group => gated_score(@cart, offer, gate, goods, group))
  } else {
    proof open_gate_changes_nothing(@cart, offer)
    scores.raise(group => @cart.score(offer, group))
  }
}

// The group goes to the first offer in the slot that scores the most on it, if any scores.
pub inline fn Layers.best_pick(self, slot: OfferSet, group: Mask) -> Pick? {
  proved require slot.is_below(@offers.size)
  claim never panics
  claim terminates
  claim is_winner(result, @scoring(), slot, group, @scoring().gain(slot, group))

  var best: Pick? = none, highest = 0
  for member in slot.iter() {
    decreases _rest.to_go()
    invariant every n: Size {
      if _rest.holds(n) { slot.holds(n) }
    }

    invariant is_winner(best, @scoring(), slot, group, highest)
    invariant 0 <= highest <= @scoring().gain(slot, group)
    invariant every n in 0..@offers.size {
      if slot.holds(n) and not _rest.holds(n) { @scoring().worth(n, group) <= highest }
    }

    offer = @offers[member]
    (own, score) = if @gates.get(offer.position) is some(gate) {
      goods = Sums.of(gate.goods)
      (group & gate.parcels & offer.eligible, gated_score(@cart, offer, gate, goods, group))
    } else {
      proof open_gate_changes_nothing(@cart, offer)
      (group & offer.eligible, @cart.score(offer, group))
    }

    if score > highest {
      (best, highest) = (Pick { offer: member, group: own }, score)
    }
  }

  best
}

// What an offer scores on those of a group's parcels that it may have.
inline fn gated_score(cart: Cart, offer: Offer, gate: Gate, goods: Sums, group: Mask) -> Score {
  claim never panics
  claim terminates
  claim if goods.numbers == gate.goods { result == gated_worth(cart, offer, gate, group) }

  own = group & gate.parcels & offer.eligible
  if goods.of_group(own) < gate.minimum { 0 } else { cart.score(offer, own) }
}
