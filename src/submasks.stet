// Tables that hold a score for each group of a cart's lines, and the walk over submasks that finds
// the best way to split every group between two tables.
//
// A cart of 14 lines has 3^14, or 4.8 million, pairs of groups that share no line. To get through
// them quickly, a table is stored in rows of eight groups that differ only in the first three
// lines. The walk is over the other lines' bits, and each of its steps handles a row as a vector.
import ./groups { half_sum, is_within, sum_in_full, sum_over }
import ./terms { max_lines }

// A group of lines, in which line i is bit i.
pub type Mask = Int where 0 <= it < 1 << max_lines

pub type LineCount = Int where 0 <= it <= max_lines
pub type LineIndex = Int where 0 <= it < max_lines

// A combined table's entry is the sum of at most one of these for each line, so it fits in an Int.
pub type Score = Int where 0 <= it <= 1 << 56

// A vector has room for a number for each line, and two to spare.
pub const lanes_for_lines = 16

const half = max_lines / 2

// The sum of a number for each line, over any group. It's kept as a table for each half of the
// cart, which takes 2 KB where one for every group would take 128.
pub type Sums { pub readonly numbers: ProofOnly<[Addend; lanes_for_lines]>, low: Half, high: Half }
  claim has_half_sums(@low, @numbers, 0) and has_half_sums(@high, @numbers, half)

spec fn has_half_sums(sums: Half, numbers: [Addend; lanes_for_lines], first: Int) -> Bool {
  opaque

  0 <= first <= half
    and every group in 0..1 << half { sums[group] == half_sum(numbers, first, group) }
}

type Half = [Sum; 1 << half]
type Sum = Int where 0 <= it <= 1 << 56
pub type Addend = Int where 0 <= it <= 1 << 52

pub simd fn Sums.of(numbers: [Addend; lanes_for_lines]) -> Sums {
  claim result.numbers == numbers

  Sums { numbers: proof_only(numbers), low: half_sums(numbers, 0), high: half_sums(numbers, half) }
}

inline fn half_sums(numbers: [Addend; lanes_for_lines], first: Int) -> Half {
  require 0 <= first <= half
  claim has_half_sums(result, numbers, first)

  var row: [Int; lanes] = [0; lanes], sums: Half = [0; 1 << half]
  for lane in 0..lanes {
    invariant every k in 0..lane { row[k] == half_sum(numbers, first, k) }

    row[lane] = counted(numbers[first], lane, 0)
      + counted(numbers[first + 1], lane, 1)
      + counted(numbers[first + 2], lane, 2)
  }

  for i in 0..(1 << half) / lanes {
    invariant every k in 0..i * lanes { sums[k] == half_sum(numbers, first, k) }

    rest = counted(numbers[first + 3], i, 0)
      + counted(numbers[first + 4], i, 1)
      + counted(numbers[first + 5], i, 2)
      + counted(numbers[first + 6], i, 3)

    for lane in 0..lanes {
      invariant every k in 0..i * lanes + lane { sums[k] == half_sum(numbers, first, k) }

      prove half_sum(numbers, first, i * lanes + lane) == half_sum(numbers, first, lane) + rest
      sums[i * lanes + lane] = row[lane] + rest
    }
  }

  sums
}

inline fn counted(number: Addend, group: Int, line: Int) -> Addend {
  if (group >> line) & 1 == 1 { number } else { 0 }
}

pub inline fn Sums.of_group(self, group: Mask) -> Int {
  claim result == sum_over(@numbers, group)

  proof sum_in_full(@numbers, group)
  @low[group % (1 << half)] + @high[group >> half]
}

const lanes = 8
type Row = [Int; lanes]

// In every table the empty group scores 0, and no group scores less than a part of it does.
pub type Table { rows: List<Row>, line_count: LineCount }

pub fn all_lines(line_count: LineCount) -> Mask { (1 << line_count) - 1 }

pub fn Table.zeros(line_count: LineCount) -> Table {
  Table { rows: List.filled(all_lines(line_count) / lanes + 1, [0; lanes]), line_count }
}

// Raises each group's score to `score(group)`, if that's higher.
pub inline fn Table.raise(edit self, score: fn(Mask) -> Score) {
  // A cart of under three lines still has a whole row, which repeats its groups.
  cart = all_lines(@line_count)
  for i in 0..@rows.size {
    edit row = @rows[i]

    // Most rows are below a minimum or beyond a cap, and then their two ends settle the rest.
    lowest = score(i * lanes)
    if lowest == score((i * lanes + lanes - 1) & cart) {
      for lane in 0..lanes { row[lane] = max(row[lane], lowest) }
    } else {
      for lane in 0..lanes { row[lane] = max(row[lane], score((i * lanes + lane) & cart)) }
    }
  }
}

pub inline fn Table.get(self, group: Mask) -> Int { @rows[group / lanes][group % lanes] }

// Returns a table with each group's best score when some of its lines go to `gains`, and the rest
// stay with this table.
pub simd fn Table.combine(self, gains: Table) -> Table {
  require gains.rows.size == @rows.size

  var best = copy @rows
  for given in 0..best.size {
    if has_idle_line(gains.rows, given) { continue }
    gain_by_kept_lane = spread(gains.rows[given])
    others = (best.size - 1) ^ given
    var kept = others
    loop {
      improve(edit best[kept | given], @rows[kept], gain_by_kept_lane)
      if kept == 0 { break }
      kept = (kept - 1) & others
    }
  }

  Table { rows: best, line_count: @line_count }
}

// Says whether one of the row's lines adds nothing to any of its groups. The row without that line
// then does at least as well, so this one can be skipped. That's most rows for most vouchers, since
// it covers lines that aren't eligible and lines beyond a cap.
inline fn has_idle_line(rows: [Row], row: Size) -> Bool {
  var untried = row
  while untried != 0 {
    decreases untried

    rest = untried & (untried - 1)
    line = untried - rest
    if rows[row] == rows[row - line] { return true }
    untried = rest
  }

  false
}

// Lays out a row of gains so that result[kept][lane] is the gain from the lines of `lane` that
// aren't in `kept`. If `lane` doesn't have all of `kept`, it's so low that it's never chosen.
inline fn spread(gains: Row) -> [[Int; lanes]; lanes] {
  var spread_out = [[Int.min_value(); lanes]; lanes]
  for kept in 0..lanes {
    for lane in 0..lanes {
      if lane & kept == kept { spread_out[kept][lane] = gains[lane ^ kept] }
    }
  }

  spread_out
}

inline fn improve(edit best: Row, kept_scores: Row, gain_by_kept_lane: [[Int; lanes]; lanes]) {
  var scores = best
  for kept in 0..lanes {
    for lane in 0..lanes {
      // Score's range keeps this from wrapping, and a test here would take half as long again.
      scores[lane] = max(scores[lane], kept_scores[kept] +% gain_by_kept_lane[kept][lane])
    }
  }

  best = scores
}

// Returns the part of `group` that goes to `gains` in the best split that `combine` finds. Of parts
// that tie, it's the lowest mask, so it has no line that it could do without.
pub fn Table.best_part(self, gains: Table, group: Mask) -> Mask {
  var best = group, best_score = gains.get(group), part = group
  while part != 0 {
    part = (part - 1) & group
    score = @get(group ^ part) + gains.get(part)
    if score >= best_score { (best, best_score) = (part, score) }
  }

  best
}
