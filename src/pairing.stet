// Chooses a group of lines and a group of parcels, so that none of those parcels blocks any of
// those lines. Throughout, blocked[k] is the lines that parcel k blocks, such as those it holds.
import ./groups { has_line, is_within }
import ./submasks { Mask, Score, all_lines }
import ./terms { max_lines }

pub data Pair { lines: Mask, parcels: Mask, worth: Int }

pub spec fn are_separate(lines: Mask, parcels: Mask, blocked: [Mask]) -> Bool {
  every k, each in blocked { not has_line(parcels, k) or each & lines == 0 }
}

// Returns the pair that's worth the most, given what each group of either kind is worth.
pub fn best_pair(by_lines: [Score], by_parcels: [Score], blocked: [Mask]) -> Pair {
  require blocked.size <= max_lines
  proved require 0 < by_lines.size <= 1 << max_lines, by_parcels.size == 1 << blocked.size
  claim never panics
  claim terminates
  claim result.lines < by_lines.size and result.parcels < by_parcels.size
  claim every lines in 0..by_lines.size {
    every parcels in 0..by_parcels.size {
      if are_separate(lines, parcels, blocked) {
        by_lines[lines] + by_parcels[parcels] <= result.worth
      }
    }
  }

  (best_within, all) = (best_parts(by_parcels), all_lines(blocked.size))
  var best = Pair { lines: 0, parcels: 0, worth: 0 }
  for lines in 0..by_lines.size {
    invariant every done in 0..lines {
      every other in 0..by_parcels.size {
        if are_separate(done, other, blocked) { by_lines[done] + by_parcels[other] <= best.worth }
      }
    }

    open = all & ~parcels_with(lines, blocked)
    prove every other in 0..by_parcels.size {
      if are_separate(lines, other, blocked) { is_within(other, open) }
    }

    parcels = best_within[open]
    worth = by_lines[lines] + by_parcels[parcels]
    if worth > best.worth { best = Pair { lines, parcels, worth } }
  }

  best
}

// Returns the parcels that block any of the lines.
pub fn parcels_with(lines: Mask, blocked: [Mask]) -> Mask {
  require blocked.size <= max_lines
  claim never panics
  claim every others: Mask {
    are_separate(lines, others, blocked) == (others & result == 0)
  }

  var parcels: Mask = 0
  for parcel, each in blocked {
    if each & lines != 0 { parcels |= 1 << parcel }
  }

  parcels
}

// For each group, returns the part of it that's worth the most.
fn best_parts(worths: [Score]) -> List<Mask> {
  proved require worths.size <= 1 << max_lines
  claim never panics
  claim terminates
  claim result.size == worths.size
  claim every group, best in result { best <= group and is_best_within(best, group, worths) }

  var parts = List<Mask>()
  for group in 0..worths.size {
    invariant parts.size == group
    invariant every done, part in parts { part <= done and is_best_within(part, done, worths) }

    var best: Mask = group
    for line in 0..max_lines {
      invariant best <= group and worths[group] <= worths[best]
      invariant every part: Mask {
        if is_within(part, group) and (part ^ group) & ((1 << line) - 1) != 0 {
          part <= group and worths[part] <= worths[best]
        }
      }

      smaller = group & ~(1 << line)
      if smaller < group and worths[parts[smaller]] > worths[best] { best = parts[smaller] }
    }

    parts.push(best)
  }

  parts
}

spec fn is_best_within(best: Mask, group: Mask, worths: [Score]) -> Bool {
  best < worths.size and every part: Mask {
    if is_within(part, group) { part < worths.size and worths[part] <= worths[best] }
  }
}
