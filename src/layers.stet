// Finds the best division for some slots by filling in a table for each, which takes about as long
// whatever the offers are. A table holds the best score that its slot and those below can make from
// every group of lines, with at most one offer from each slot.
import ./offer_set { OfferSet }
import ./offers { Cart, Offer }
import ./packing { Packing }
import ./submasks { Mask, Table, all_lines }

// tables[i] is the result of the first i slots, so tables[0] is all zeros. There are no tables
// until they're first needed.
pub type Layers { cart: read Cart, offers: [Offer], slots: List<OfferSet>, tables: List<Table> }

pub fn Layers.new(cart: Cart, offers: [Offer]) -> Layers {
  Layers { cart, offers, slots: [], tables: [] }
}

pub fn Layers.is_unused(self) -> Bool { @tables.is_empty() }

pub fn Layers.best_packing(edit self, slots: [OfferSet]) -> Packing {
  @stack(slots)

  // The choices are read back from the top table down.
  var groups = List<Mask>.filled(slots.size, 0), left = all_lines(@cart.line_count)
  score = @tables[slots.size].get(left)
  for i, slot in reverse slots {
    if @tables[i].get(left) == @tables[i + 1].get(left) { continue }
    groups[i] = @tables[i].best_part(@scores(slot), left)
    left ^= groups[i]
  }

  Packing { score, groups }
}

// Keeps the tables of the lowest slots, as far as those are the same as last time.
fn Layers.stack(edit self, slots: [OfferSet]) {
  if @tables.is_empty() { @tables.push(Table.zeros(@cart.line_count)) }
  var kept = 0
  while kept < min(slots.size, @slots.size) and slots[kept] == @slots[kept] { kept += 1 }
  @slots.truncate(kept)
  @tables.truncate(kept + 1)
  for slot in slots[kept..] {
    @tables.push(@tables[@slots.size].combine(@scores(slot)))
    @slots.push(slot)
  }
}

// Returns the most that any one of the slot's offers scores on each group.
fn Layers.scores(self, slot: OfferSet) -> Table {
  var scores = Table.zeros(@cart.line_count)
  for member in slot.iter() {
    offer = @offers[member]
    scores.raise(group => @cart.score(offer, group))
  }

  scores
}
