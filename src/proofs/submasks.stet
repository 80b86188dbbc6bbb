// Why `combine`, which works a row at a time and skips many, finds each group's best split.
part of submasks

const max_mask = (1 << max_lines) - 1
type Spread = [[Int; lanes]; lanes]

pub spec fn is_some_split(table: Table, gains: Table, group: Mask, score: Int) -> Bool {
  any part: Mask {
    is_within(part, group) and table.split(gains, group, part) == score
  }
}

spec fn holds_splits(table: Table, gains: Table, best: [Row]) -> Bool {
  opaque

  best.size == table.rows.size
    and (every row in best {
      every score in row { score >= 0 }
    })
    and every group: Mask {
      if group <= table.all() { is_some_split(table, gains, group, entry(best, group)) }
    }
}

// No split is better than `best` has, if its part is in a row before `given`, or is in that row
// and leaves a row above `kept`.
spec fn has_tried(table: Table, gains: Table, best: [Row], given: Int, kept: Int) -> Bool {
  opaque

  every group: Mask {
    every part: Mask {
      is_tried = part / lanes < given or (part / lanes == given and (group ^ part) / lanes > kept)
      if group <= table.all() and is_within(part, group) and is_tried {
        table.split(gains, group, part) <= entry(best, group)
      }
    }
  }
}

spec fn is_spread(spread_out: Spread, gains: Row) -> Bool {
  every kept in 0..lanes {
    every lane in 0..lanes {
      spread_out[kept][lane]
        == if lane & kept == kept { gains[lane ^ kept] } else { Int.min_value() }
    }
  }
}

// A lane's score once the first `count` of the kept row's lanes have been tried.
spec fn improved(score: Int, kept_scores: Row, spread_out: Spread, count: Int, lane: Int) -> Int {
  require 0 <= count <= lanes, 0 <= lane < lanes
  claim result >= score
  claim every kept in 0..count { kept_scores[kept] +% spread_out[kept][lane] <= result }
  claim result == score
    or any kept in 0..count { kept_scores[kept] +% spread_out[kept][lane] == result }

  if count == 0 { return score }
  tried = kept_scores[count - 1] +% spread_out[count - 1][lane]
  max(improved(score, kept_scores, spread_out, count - 1, lane), tried)
}

proof fn row_lies_between_its_ends(line_count: LineCount, first: Mask) {
  require first % lanes == 0

  spec cart = (1 << line_count) - 1
  claim every lane in 0..lanes {
    group = first + lane
    if group <= cart {
      group & cart == group
        and is_within(first, group)
        and is_within(group, (first + lanes - 1) & cart)
    }
  }
}

proof fn no_submask_is_above(table: Table, gains: Table, best: [Row], given: Int) {
  require 0 <= given < table.rows.size, has_tried(table, gains, best, given, max_mask)
  claim 0 <= (table.rows.size - 1) ^ given < table.rows.size
  claim has_tried(table, gains, best, given, (table.rows.size - 1) ^ given)

  prove every group: Mask {
    every part: Mask {
      if group <= table.all() and is_within(part, group) and part / lanes == given {
        (group ^ part) / lanes <= (table.rows.size - 1) ^ given
      }
    }
  }
}

// A split of a group is a split of its row and a split of its lane.
proof fn rows_of_split(line_count: LineCount, group: Mask, part: Mask) {
  spec others = (((1 << line_count) - 1) / lanes) ^ (part / lanes)
  spec (kept, lane) = ((group ^ part) / lanes, (group ^ part) % lanes)
  claim if group < 1 << line_count and is_within(part, group) {
    kept & others == kept
      and kept <= others
      and kept | (part / lanes) == group / lanes
      and (group % lanes) & lane == lane
      and (group % lanes) ^ lane == part % lanes
      and part <= group
      and group ^ part <= group
  }
}

proof fn idle_row_adds_nothing(table: Table, gains: Table, best: [Row], given: Int) {
  require gains.line_count == table.line_count, table.is_rising(), 0 <= given < gains.rows.size
  require any less in 0..given {
    less & given == less and gains.rows[less] == gains.rows[given]
  }

  require has_tried(table, gains, best, given, max_mask)
  claim has_tried(table, gains, best, given + 1, max_mask)

  is_same = range_list(0, given)
    .first_where(less => less & given == less and gains.rows.get(less) == gains.rows[given])
  if is_same is some(less) {
    prove every group: Mask {
      every part: Mask {
        if group <= table.all() and is_within(part, group) and part / lanes == given {
          table.split(gains, group, part) <= entry(best, group)
        }
      }
    } by {
      smaller = less * lanes + part % lanes
      smaller_row(group, part, less)
      prove table.split(gains, group, smaller) <= entry(best, group)
    }
  }
}

proof fn smaller_row(group: Mask, part: Mask, row: Mask) {
  require is_within(part, group), is_within(row, part / lanes)

  spec smaller = row * lanes + part % lanes
  claim smaller <= part and is_within(smaller, group) and is_within(group ^ part, group ^ smaller)
  claim group ^ smaller <= group
}

proof fn step_tries_its_row(
  table: Table,
  gains: Table,
  before: [Row],
  best: [Row],
  given: Mask,
  kept: Mask,
  spread_out: Spread,
) {
  spec others = (table.rows.size - 1) ^ given
  spec row = kept | given

  require gains.line_count == table.line_count, table.is_rising(), gains.is_rising()
  require given < gains.rows.size,
    kept & others == kept,
    kept < table.rows.size,
    row < table.rows.size
  require is_spread(spread_out, gains.rows[given])
  require holds_splits(table, gains, before), has_tried(table, gains, before, given, kept)
  require best.size == table.rows.size, before.size == best.size
  require every other in 0..best.size { other == row or best[other] == before[other] }
  require every lane in 0..lanes {
    best[row][lane] == improved(before[row][lane], table.rows[kept], spread_out, lanes, lane)
  }

  claim holds_splits(table, gains, best)
  claim if kept == 0 {
    has_tried(table, gains, best, given + 1, max_mask)
  } else {
    has_tried(table, gains, best, given, (kept - 1) & others)
  }

  prove every group: Mask { entry(before, group) <= entry(best, group) }
  prove every group: Mask {
    if group <= table.all() and entry(best, group) != entry(before, group) {
      is_some_split(table, gains, group, entry(best, group))
    }
  } by {
    lane = group % lanes
    prove every kept_lane in 0..lanes {
      score = table.rows[kept][kept_lane] +% spread_out[kept_lane][lane]
      if score >= 0 { is_some_split(table, gains, group, score) }
    } by {
      split_of_rows(table.line_count, group, given, kept, kept_lane)
    }
  }

  if kept != 0 { skips_no_submask(kept, others) }
  prove every group: Mask {
    every part: Mask {
      is_new = part / lanes == given and (kept == 0 or (group ^ part) / lanes > (kept - 1) & others)
      if group <= table.all() and is_within(part, group) and is_new {
        table.split(gains, group, part) <= entry(best, group)
      }
    }
  } by {
    rows_of_split(table.line_count, group, part)
    if (group ^ part) / lanes == kept {
      kept_lane = (group ^ part) % lanes
      prove spread_out[kept_lane][group % lanes] == gains.at(part)
      prove table.split(gains, group, part)
        == table.rows[kept][kept_lane] +% spread_out[kept_lane][group % lanes]
    } else {
      prove table.split(gains, group, part) <= entry(before, group)
    }
  }
}

proof fn split_of_rows(
  line_count: LineCount,
  group: Mask,
  given: Mask,
  kept: Mask,
  kept_lane: Mask,
) {
  require kept & ((((1 << line_count) - 1) / lanes) ^ given) == kept,
    given <= ((1 << line_count) - 1) / lanes
  require group / lanes == kept | given, (group % lanes) & kept_lane == kept_lane

  spec part = given * lanes + ((group % lanes) ^ kept_lane)
  claim 0 <= (group % lanes) ^ kept_lane < lanes
  claim part <= group and is_within(part, group) and group ^ part == kept * lanes + kept_lane
  claim group ^ part <= group
}
