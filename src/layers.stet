// A stack of tables, each of which adds one slot of offers to the table below it. A table holds the
// best score that its slot and those below can make from every group of lines, with at most one
// offer from each slot.
import bitset { BitSet }
import ./offers { Cart, Offer }
import ./submasks { Mask, Table, all_lines }

// An offer, by its index, and the lines that it gets.
pub data Pick { offer: Size, group: Mask }

// tables[i] is the result of the first i slots, so tables[0] is all zeros.
pub type Layers { cart: read Cart, offers: [Offer], slots: List<BitSet>, tables: List<Table> }

pub fn Layers.new(cart: Cart, offers: [Offer]) -> Layers {
  Layers { cart, offers, slots: [], tables: [Table.zeros(cart.line_count)] }
}

pub fn Layers.depth(self) -> Size { @slots.size }

pub fn Layers.push(edit self, take slot: BitSet) {
  @tables.push(@tables[@depth()].combine(@scores(slot)))
  @slots.push(slot)
}

pub fn Layers.truncate(edit self, depth: Size) {
  @slots.truncate(depth)
  @tables.truncate(depth + 1)
}

pub fn Layers.best_score(self) -> Int { @tables[@depth()].get(all_lines(@cart.line_count)) }

// Reads back the choices that make the best score, from the top table down.
pub fn Layers.best_picks(self) -> List<Pick> {
  var picks = List<Pick>(), left = all_lines(@cart.line_count)
  for i, slot in reverse @slots {
    if @tables[i].get(left) == @tables[i + 1].get(left) { continue }
    group = @tables[i].best_part(@scores(slot), left)
    offer = slot.list().max_by(member => @cart.score(@offers[member], group))
      else panic("a slot is never empty")

    picks.push(Pick { offer, group })
    left ^= group
  }

  picks
}

// Returns the most that any one of the slot's offers scores on each group.
fn Layers.scores(self, slot: BitSet) -> Table {
  var scores = Table.zeros(@cart.line_count)
  for member in slot.iter() {
    offer = @offers[member]
    scores.raise(group => @cart.score(offer, group))
  }

  scores
}
