// What the claims say about groups of lines, and about sums over them. None of this is compiled.
import ./submasks { Addend, LineCount, LineIndex, Mask, lanes_for_lines }
import ./terms { max_lines }

pub spec fn has_line(group: Mask, line: Int) -> Bool {
  0 <= line < max_lines and (group >> line) & 1 == 1
}

pub spec fn is_within(part: Mask, group: Mask) -> Bool { part & group == part }

// The sum of the numbers of a group's lines.
pub spec fn sum_over(numbers: [Addend; lanes_for_lines], group: Mask) -> Int {
  opaque

  claim 0 <= result <= max_lines << 52

  range_list(0, max_lines).sum(line => if has_line(group, line) { numbers[line] } else { 0 })
}

pub proof fn sum_of_none(numbers: [Addend; lanes_for_lines]) { claim sum_over(numbers, 0) == 0 }

pub proof fn sum_of_one(numbers: [Addend; lanes_for_lines], line: LineIndex) {
  claim sum_over(numbers, 1 << line) == numbers[line]
}

pub proof fn sum_of_union(numbers: [Addend; lanes_for_lines], a: Mask, b: Mask) {
  require a & b == 0
  claim sum_over(numbers, a | b) == sum_over(numbers, a) + sum_over(numbers, b)

  prove every line in 0..max_lines {
    has_line(a | b, line) == (has_line(a, line) or has_line(b, line))
      and not (has_line(a, line) and has_line(b, line))
  }
}

pub proof fn sum_of_part(numbers: [Addend; lanes_for_lines], part: Mask, group: Mask) {
  require is_within(part, group)
  claim sum_over(numbers, group) == sum_over(numbers, part) + sum_over(numbers, group ^ part)

  sum_of_union(numbers, part, group ^ part)
}

// The same sum, a line at a time.
pub proof fn sum_in_full(numbers: [Addend; lanes_for_lines], group: Mask) {
  claim sum_over(numbers, group)
    == half_sum(numbers, 0, group % 128) + half_sum(numbers, 7, group >> 7)
}

pub spec fn half_sum(numbers: [Addend; lanes_for_lines], first: Int, group: Int) -> Int {
  require 0 <= first <= 7

  (if group & 1 != 0 { numbers[first] } else { 0 })
    + (if group & 2 != 0 { numbers[first + 1] } else { 0 })
    + (if group & 4 != 0 { numbers[first + 2] } else { 0 })
    + (if group & 8 != 0 { numbers[first + 3] } else { 0 })
    + (if group & 16 != 0 { numbers[first + 4] } else { 0 })
    + (if group & 32 != 0 { numbers[first + 5] } else { 0 })
    + (if group & 64 != 0 { numbers[first + 6] } else { 0 })
}

pub proof fn adding_a_line(group: Mask, line: LineIndex) {
  require not has_line(group, line)
  claim group + (1 << line) == group | (1 << line)
  claim every other in 0..max_lines {
    has_line(group | (1 << line), other) == (has_line(group, other) or other == line)
  }
}

// The step of a walk over submasks.
pub proof fn skips_no_submask(part: Mask, group: Mask) {
  require part != 0, is_within(part, group)
  claim 0 <= (part - 1) & group < part and is_within((part - 1) & group, group)
  claim every lower: Mask {
    if is_within(lower, group) and lower < part { lower <= (part - 1) & group }
  }
}

pub proof fn sum_without_line(numbers: [Addend; lanes_for_lines], group: Mask, line: LineIndex) {
  claim if has_line(group, line) {
    is_within(group ^ (1 << line), group)
      and sum_over(numbers, group ^ (1 << line)) == sum_over(numbers, group) - numbers[line]
  }

  if has_line(group, line) {
    sum_of_part(numbers, 1 << line, group)
    sum_of_one(numbers, line)
  }
}

pub proof fn lines_of_cart(count: LineCount) {
  claim every line in 0..max_lines { has_line((1 << count) - 1, line) == (line < count) }
}

pub proof fn lines_of_part(part: Mask, group: Mask) {
  claim is_within(part, group) == every line in 0..max_lines {
    if has_line(part, line) { has_line(group, line) }
  }
}

pub proof fn lines_apart(a: Mask, b: Mask) {
  claim (a & b == 0) == every line in 0..max_lines { not (has_line(a, line) and has_line(b, line)) }
}
