// Tables that hold a score for each group of a cart's lines, and the walk over submasks that finds
// the best way to split every group between two tables.
//
// A cart of 14 lines has 3^14, or 4.8 million, pairs of groups that share no line. To get through
// them quickly, a table is stored in rows of eight groups that differ only in the first three
// lines. The walk is over the other lines' bits, and each of its steps handles a row as a vector.
import ./groups { half_sum, is_within, skips_no_submask, sum_in_full, sum_over }
import ./terms { max_lines }

part proofs/submasks

// A group of lines, in which line i is bit i.
pub type Mask = Int where 0 <= it < 1 << max_lines

pub type LineCount = Int where 0 <= it <= max_lines
pub type LineIndex = Int where 0 <= it < max_lines

// A combined table's entry is the sum of at most one of these for each line, so it fits in an Int.
pub type Score = Int where 0 <= it <= 1 << 56

// A vector has room for a number for each line, and two to spare.
pub const lanes_for_lines = 16

const half = max_lines / 2

// The sum of a number for each line, over any group. It's kept as a table for each half of the
// cart, which takes 2 KB where one for every group would take 128.
pub type Sums { pub readonly numbers: ProofOnly<[Addend; lanes_for_lines]>, low: Half, high: Half }
  claim has_half_sums(@low, @numbers, 0) and has_half_sums(@high, @numbers, half)

spec fn has_half_sums(sums: Half, numbers: [Addend; lanes_for_lines], first: Int) -> Bool {
  opaque

  0 <= first <= half
    and every group in 0..1 << half { sums[group] == half_sum(numbers, first, group) }
}

type Half = [Sum; 1 << half]
type Sum = Int where 0 <= it <= 1 << 56
pub type Addend = Int where 0 <= it <= 1 << 52

pub simd fn Sums.of(numbers: [Addend; lanes_for_lines]) -> Sums {
  claim result.numbers == numbers

  Sums { numbers: proof_only(numbers), low: half_sums(numbers, 0), high: half_sums(numbers, half) }
}

inline fn half_sums(numbers: [Addend; lanes_for_lines], first: Int) -> Half {
  require 0 <= first <= half
  claim has_half_sums(result, numbers, first)

  var row: [Int; lanes] = [0; lanes], sums: Half = [0; 1 << half]
  for lane in 0..lanes {
    invariant every k in 0..lane { row[k] == half_sum(numbers, first, k) }

    row[lane] = counted(numbers[first], lane, 0)
      + counted(numbers[first + 1], lane, 1)
      + counted(numbers[first + 2], lane, 2)
  }

  for i in 0..(1 << half) / lanes {
    invariant every k in 0..i * lanes { sums[k] == half_sum(numbers, first, k) }

    rest = counted(numbers[first + 3], i, 0)
      + counted(numbers[first + 4], i, 1)
      + counted(numbers[first + 5], i, 2)
      + counted(numbers[first + 6], i, 3)

    for lane in 0..lanes {
      invariant every k in 0..i * lanes + lane { sums[k] == half_sum(numbers, first, k) }

      prove half_sum(numbers, first, i * lanes + lane) == half_sum(numbers, first, lane) + rest
      sums[i * lanes + lane] = row[lane] + rest
    }
  }

  sums
}

inline fn counted(number: Addend, group: Int, line: Int) -> Addend {
  if (group >> line) & 1 == 1 { number } else { 0 }
}

pub inline fn Sums.of_group(self, group: Mask) -> Int {
  claim result == sum_over(@numbers, group)

  proof sum_in_full(@numbers, group)
  @low[group % (1 << half)] + @high[group >> half]
}

const lanes = 8
type Row = [Int; lanes]

pub type Table { rows: List<Row>, pub readonly line_count: LineCount }
  claim @rows.size == ((1 << @line_count) - 1) / lanes + 1
  claim every row in @rows {
    every score in row { score >= 0 }
  }

// A group's score.
pub spec fn Table.at(self, group: Mask) -> Int { entry(@rows, group) }

spec fn entry(rows: [Row], group: Mask) -> Int {
  if group / lanes < rows.size { rows[group / lanes][group % lanes] } else { 0 }
}

pub spec fn Table.all(self) -> Mask { (1 << @line_count) - 1 }

// No group scores less than a part of it does, or more than a Score can.
pub spec fn Table.is_rising(self) -> Bool {
  every group: Mask {
    if group <= @all() {
      @at(group) <= 1 << 56 and every part: Mask {
        if is_within(part, group) { @at(part) <= @at(group) }
      }
    }
  }
}

// What a group scores if this part of it goes to `gains`, and the rest stays with this table.
pub spec fn Table.split(self, gains: Table, group: Mask, part: Mask) -> Int {
  @at(group ^ part) + gains.at(part)
}

pub fn all_lines(line_count: LineCount) -> Mask { (1 << line_count) - 1 }

pub fn Table.zeros(line_count: LineCount) -> Table {
  claim result.line_count == line_count and every group: Mask { result.at(group) == 0 }

  Table { rows: List.filled(all_lines(line_count) / lanes + 1, [0; lanes]), line_count }
}

// Raises each group's score to `score(group)`, if that's higher.
pub inline fn Table.raise(edit self, score: fn(Mask) -> Score) {
  claim @line_count == old @line_count
  claim if rises(score) {
    every group: Mask {
      if group <= @all() { @at(group) == max((old self).at(group), score(group)) }
    }
  }

  for i in 0..@rows.size { raise_row(edit @rows[i], i * lanes, @line_count, score) }
}

inline fn raise_row(edit row: Row, first: Mask, line_count: LineCount, score: fn(Mask) -> Score) {
  require first % lanes == 0
  claim every lane in 0..lanes { row[lane] >= (old row)[lane] }
  claim if rises(score) {
    every lane in 0..lanes {
      if first + lane < 1 << line_count { row[lane] == max((old row)[lane], score(first + lane)) }
    }
  }

  // A cart of under three lines still has a whole row, which repeats its groups.
  cart = all_lines(line_count)
  proof row_lies_between_its_ends(line_count, first)

  // Most rows are below a minimum or beyond a cap, and then their two ends settle the rest.
  lowest = score(first)
  if lowest == score((first + lanes - 1) & cart) {
    for lane in 0..lanes { row[lane] = max(row[lane], lowest) }
  } else {
    for lane in 0..lanes { row[lane] = max(row[lane], score((first + lane) & cart)) }
  }
}

// No group scores less than a part of it does.
pub spec fn rises(score: fn(Mask) -> Score) -> Bool {
  every group: Mask {
    every part: Mask {
      if is_within(part, group) { score(part) <= score(group) }
    }
  }
}

pub inline fn Table.get(self, group: Mask) -> Int {
  claim result == @at(group)

  @rows[group / lanes][group % lanes]
}

// Returns a table with each group's best score when some of its lines go to `gains`, and the rest
// stay with this table.
pub simd fn Table.combine(self, gains: Table) -> Table {
  require gains.line_count == @line_count
  proved require @is_rising() and gains.is_rising() and gains.at(0) == 0
  claim never panics
  claim result.line_count == @line_count
  claim every group: Mask {
    every part: Mask {
      if group <= @all() and is_within(part, group) {
        @split(gains, group, part) <= result.at(group)
      }
    }
  }

  claim every group: Mask {
    if group <= @all() { is_some_split(self, gains, group, result.at(group)) }
  }

  var best = copy @rows
  prove every group: Mask {
    if group <= @all() { @split(gains, group, 0) == entry(best, group) }
  }

  for given in 0..best.size {
    invariant holds_splits(self, gains, best)
    invariant has_tried(self, gains, best, given, max_mask)

    if has_idle_line(gains.rows, given) {
      proof idle_row_adds_nothing(self, gains, best, given)
      continue
    }

    gain_by_kept_lane = spread(gains.rows[given])
    others = (best.size - 1) ^ given
    var kept = others
    proof no_submask_is_above(self, gains, best, given)
    loop {
      // Every score is some real split's, and no split that's been passed is better.
      invariant holds_splits(self, gains, best) and has_tried(self, gains, best, given, kept)
      decreases kept

      spec before = best
      improve(edit best[kept | given], @rows[kept], gain_by_kept_lane)
      proof step_tries_its_row(self, gains, before, best, given, kept, gain_by_kept_lane)
      if kept == 0 { break }
      kept = (kept - 1) & others
    }
  }

  Table { rows: best, line_count: @line_count }
}

// Says whether one of the row's lines adds nothing to any of its groups. The row without that line
// then does at least as well, so this one can be skipped. That's most rows for most vouchers, since
// it covers lines that aren't eligible and lines beyond a cap.
inline fn has_idle_line(rows: [Row], row: Size) -> Bool {
  require row < min(rows.size, 1 << max_lines)
  claim if result {
    any less in 0..row { less & row == less and rows[less] == rows[row] }
  }

  var untried = row
  while untried != 0 {
    invariant 0 <= untried <= row and untried & row == untried
    decreases untried

    rest = untried & (untried - 1)
    line = untried - rest
    if rows[row] == rows[row - line] { return true }
    untried = rest
  }

  false
}

// Lays out a row of gains so that result[kept][lane] is the gain from the lines of `lane` that
// aren't in `kept`. If `lane` doesn't have all of `kept`, it's so low that it's never chosen.
inline fn spread(gains: Row) -> [[Int; lanes]; lanes] {
  claim is_spread(result, gains)

  var spread_out = [[Int.min_value(); lanes]; lanes]
  for kept in 0..lanes {
    for lane in 0..lanes {
      invariant every k in 0..lanes {
        every l in 0..lanes {
          spread_out[k][l]
            == if (k < kept or (k == kept and l < lane)) and l & k == k {
              gains[l ^ k]
            } else {
              Int.min_value()
            }
        }
      }

      if lane & kept == kept { spread_out[kept][lane] = gains[lane ^ kept] }
    }
  }

  spread_out
}

inline fn improve(edit best: Row, kept_scores: Row, gain_by_kept_lane: [[Int; lanes]; lanes]) {
  claim every lane in 0..lanes {
    best[lane] == improved((old best)[lane], kept_scores, gain_by_kept_lane, lanes, lane)
  }

  var scores = best
  for kept in 0..lanes {
    invariant every l in 0..lanes {
      scores[l] == improved(best[l], kept_scores, gain_by_kept_lane, kept, l)
    }

    for lane in 0..lanes {
      // Score's range keeps this from wrapping, and a test here would take half as long again.
      scores[lane] = max(scores[lane], kept_scores[kept] +% gain_by_kept_lane[kept][lane])
    }
  }

  best = scores
}

// Returns the part of `group` that goes to `gains` in the best split that `combine` finds. Of parts
// that tie, it's the lowest mask, so it has no line that it could do without.
pub fn Table.best_part(self, gains: Table, group: Mask) -> Mask {
  proved require @at(0) == 0
  proved require gains.line_count == @line_count, group <= @all(), @is_rising(), gains.is_rising()
  claim never panics
  claim is_within(result, group)
  claim every part: Mask {
    if is_within(part, group) { @split(gains, group, part) <= @split(gains, group, result) }
  }

  var best = group, best_score = gains.get(group), part = group
  while part != 0 {
    invariant best_score == @split(gains, group, best)
    invariant every tried: Mask {
      if is_within(tried, group) and tried >= part { @split(gains, group, tried) <= best_score }
    }

    decreases part

    proof skips_no_submask(part, group)
    part = (part - 1) & group
    score = @get(group ^ part) + gains.get(part)
    if score >= best_score { (best, best_score) = (part, score) }
  }

  best
}
