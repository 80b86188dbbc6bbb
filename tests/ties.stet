// A plain version of the search, which says which of several equally good divisions a caller gets.
// It fills in every table, and shares only its types with the real one.
import vouchers { Line, Voucher }
import ./plain

type Problem { lines: [Line], offered: [Voucher] }

// A slot is a list of positions, as a pool is.
type Slot = List<Size>

type Choice { score: Int, owners: List<Size?> }

// Returns the position of each line's voucher.
pub fn owners(lines: [Line], offered: [Voucher]) -> List<Size?> {
  problem = Problem { lines, offered }
  cart = (1 << lines.size) - 1
  useful = List<Size>
    .filled_by(offered.size, position => position)
    .filter(position => problem.score(position, cart) > 0)
    .sorted_by(position => -problem.score(position, cart))

  var best = Choice { score: 0, owners: List.filled(lines.size, none) }
  problem.search([], useful.filter(position => offered[position].must_be_alone), edit best)
  problem.search([], useful.filter(position => not offered[position].must_be_alone), edit best)
  best.owners
}

// allow(may-not-terminate): the pool shrinks at each level, and only tests call it.
fn Problem.search(self, settled: [Slot], pool: [Size], edit best: Choice) {
  var closed = copy settled, open = List<Slot>()
  for slot in @slots_of(pool) {
    is_open = slot.any(member => pool.any(other => not slot.has(other) and @clash(member, other)))
    if is_open { open.push(slot) } else { closed.push(slot) }
  }

  choice = @fill(closed + open)
  if choice.score <= best.score { return }
  used = pool.filter(position => choice.owners.has(position))
  disputed = used.first_where(a => used.any(b => @clash(a, b))) else {
    best = choice
    return
  }

  rest = pool.filter(position => open.any(slot => slot.has(position)))
  opponents = rest.filter(other => @clash(disputed, other))
  @search(closed, rest.filter(other => not opponents.has(other)), edit best)
  @search(closed, rest.filter(other => not opponents.all(a => @clash(a, other))), edit best)
}

// The strongest voucher that's left has up to three slots to choose from. It takes the first,
// unless a later one is wider by two.
fn Problem.slots_of(self, pool: [Size]) -> List<Slot> {
  var slots = List<Slot>()
  for founder in pool {
    if slots.any(slot => slot.has(founder)) { continue }
    var choices = List<Slot>.filled(3, [founder]), chosen = 0
    for other in pool {
      if slots.any(slot => slot.has(other)) { continue }
      fit = choices.find_where(slot => slot.all(member => @clash(member, other))) else continue
      choices[fit].push(other)
    }

    for i, choice in choices {
      if @width(choice) >= @width(choices[chosen]) + 2 { chosen = i }
    }

    slots.push(choices[chosen])
  }

  slots
}

fn Problem.width(self, slot: Slot) -> Int {
  wanted = @lines.count(line => slot.any(position => plain.is_eligible(@offered[position], line)))
  min(slot.size, wanted)
}

// Of the best ways to use at most one voucher from each slot, returns the one in which the last
// slot has the lowest mask, then the slot before it, and so on.
fn Problem.fill(self, slots: [Slot]) -> Choice {
  group_count = 1 << @lines.size
  gains = slots.map(slot => List.filled_by(group_count, group => {
    slot.map(position => @score(position, group)).max() else 0
  }))

  var tables: List<List<Int>> = [List.filled(group_count, 0)]
  for i, gain in gains {
    tables.push(List.filled_by(group_count, group => best_split(tables[i], gain, group).0))
  }

  var chosen = List<Size?>.filled(@lines.size, none), left = group_count - 1
  for i, slot in reverse slots {
    (_, part) = best_split(tables[i], gains[i], left)
    winner = slot.first_where(position => @score(position, part) == gains[i][part])
    for line in 0..@lines.size {
      if (part >> line) & 1 == 1 { chosen[line] = winner }
    }

    left -= part
  }

  Choice { score: tables[slots.size][group_count - 1], owners: chosen }
}

// Returns the best score, and the lowest part of the group that gets it by going to `gain`.
fn best_split(kept: [Int], gain: [Int], group: Int) -> (Int, Int) {
  var best = (gain[group], group), part = group
  while part > 0 {
    part = (part - 1) & group
    score = kept[group - part] + gain[part]
    if score >= best.0 { best = (score, part) }
  }

  best
}

// A rupiah outweighs any number of vouchers that a cart can use.
fn Problem.score(self, position: Size, group: Int) -> Int {
  voucher = @offered[position]
  var spend = 0
  for i, line in @lines {
    if (group >> i) & 1 == 1 and plain.is_eligible(voucher, line) { spend += line.price }
  }

  if spend < voucher.minimum { 0 } else { max(0, 100 * plain.discount_on(voucher, spend) - 1) }
}

fn Problem.clash(self, a: Size, b: Size) -> Bool {
  a != b and not plain.can_combine(@offered[a], @offered[b])
}
