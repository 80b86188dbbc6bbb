// Which of a cart's lines have each tag.
import ./groups { has_line }
import ./names { Names }
import ./submasks { Mask, all_lines }
import ./terms { Line, Voucher, is_covered, max_count, max_lines, tag_count }

// groups[i] is the lines that have the tag whose number is i.
pub type Tags {
  pub readonly lines: ProofOnly<List<Line>>,
  names: Names,
  groups: List<Mask>,
  cart: Mask,
}
  claim @lines.size <= max_lines and @cart == (1 << @lines.size) - 1
  claim is_index(@names.all(), @groups, @lines, @lines.size, 0)

// The names are all the tags before the next one of this line, and each one's group is the lines
// that have had it so far.
spec fn is_index(names: [Str], groups: [Mask], lines: [Line], line: Int, next: Int) -> Bool {
  0 <= line <= lines.size
    and names.size <= groups.size
    and (every number in names.size..groups.size { groups[number] == 0 })
    and (every i, each in lines {
      every k, tag in each.tags {
        if i < line or (i == line and k < next) { names.has(tag) }
      }
    })
    and every number, name in names {
      every i in 0..max_lines {
        has_line(groups[number], i)
          == (i < lines.size and any k, tag in lines[i].tags {
            tag == name and (i < line or (i == line and k < next))
          })
      }
    }
}

pub fn Tags.of(lines: [Line]) -> Tags {
  require lines.size <= max_lines
  proved require tag_count(lines) <= max_count
  claim never panics
  claim result.lines == lines

  count = lines.sum(line => line.tags.size)
  var names = Names.with_room_for(count), groups = List<Mask>.filled(count, 0)
  for i, line in lines {
    invariant groups.size == count and is_index(names.all(), groups, lines, i, 0)

    for k, tag in line.tags {
      invariant groups.size == count and is_index(names.all(), groups, lines, i, k)
      invariant names.all().size <= tag_count(lines[..i]) + k and names.room() >= count

      prove tag_count(lines[..i]) + line.tags.size <= count
      groups[names.add(tag)] |= 1 << i
    }
  }

  Tags { lines: proof_only(lines), names, groups, cart: all_lines(lines.size) }
}

// Returns the lines that the voucher covers.
pub inline fn Tags.covered_by(self, voucher: Voucher) -> Mask {
  claim every i in 0..max_lines {
    has_line(result, i) == (i < @lines.size and is_covered(voucher, @lines[i]))
  }

  goods = match voucher.goods {
    :everything => @cart
    :tagged(tags) => @with_any(tags)
  }

  goods & ~@with_any(voucher.excluded_tags)
}

inline fn Tags.with_any(self, tags: [Text]) -> Mask {
  claim has_any_of(result, @lines, tags)

  var group: Mask = 0
  for tag in tags {
    if @names.find(tag) is some(number) { group |= @groups[number] }
  }

  group
}

// The group is the lines that have any of the tags.
spec fn has_any_of(group: Mask, lines: [Line], tags: [Text]) -> Bool {
  every i in 0..max_lines {
    has_line(group, i) == (i < lines.size and any tag in tags { lines[i].tags.has(tag) })
  }
}
