import random

fn Table.of(line_count: LineCount, score: fn(Mask) -> Score) -> Table {
  var scores = Table.zeros(line_count)
  scores.raise(score)
  scores
}

// The steps are often 0, so that there are ties, and rows that `combine` skips.
fn random_table(edit rng: random.Rng, line_count: LineCount) -> Table {
  flat_chance = rng.float()
  var scores: List<Int> = [0]
  for group in 1..1 << line_count {
    var score = 0
    for line in 0..line_count {
      if (group >> line) & 1 == 1 { score = max(score, scores[group ^ (1 << line)]) }
    }

    scores.push(if rng.chance(flat_chance) { score } else { score + rng.below(20) })
  }

  Table.of(line_count, group => scores[group])
}

// Tries every mask, with no rows and no tricks with bits.
fn plain_best_part(kept: Table, gains: Table, group: Mask) -> (Mask, Int) {
  var best: (Mask, Int) = (0, -1)
  for part in 0..=group {
    if part & group != part { continue }
    score = kept.get(group - part) + gains.get(part)
    if score > best.1 { best = (part, score) }
  }

  best
}

test "the walk finds every group's best split" (seed: u32) {
  var rng = random.new(seed)
  for line_count in 0..=7 {
    kept = random_table(edit rng, line_count)
    gains = random_table(edit rng, line_count)
    combined = kept.combine(gains)
    for group in 0..=all_lines(line_count) {
      (part, score) = plain_best_part(kept, gains, group)
      expect combined.get(group) == score
      expect kept.best_part(gains, group) == part
    }
  }
}

test "in a full cart, each line goes to the table that values it more" {
  even_lines = 0b01_0101_0101_0101
  kept = Table.of(max_lines, group => 2 * group.count_ones())
  gains = Table.of(max_lines, group => group.count_ones() + 2 * (group & even_lines).count_ones())
  cart = all_lines(max_lines)
  expect kept.combine(gains).get(cart) == 7 * 2 + 7 * 3
  expect kept.best_part(gains, cart) == even_lines
}

test "a group's sum is that of its lines" (numbers: [Addend; lanes_for_lines], group: Mask) {
  expected = List.filled_by(max_lines, line => ((group >> line) & 1) * numbers[line]).sum()
  expect Sums.of(numbers).of_group(group) == expected
}
