// Which of a cart's lines have each tag.
import ./names { Names }
import ./submasks { Mask, all_lines }
import ./terms { Line, Voucher, max_lines }

// groups[i] is the lines that have the tag whose number is i.
pub type Tags { names: Names, groups: List<Mask>, cart: Mask }

pub fn Tags.of(lines: [Line]) -> Tags {
  require lines.size <= max_lines

  count = lines.sum(line => line.tags.size)
  var names = Names.with_room_for(count), groups = List<Mask>.filled(count, 0)
  for i, line in lines {
    for tag in line.tags { groups[names.add(tag)] |= 1 << i }
  }

  Tags { names, groups, cart: all_lines(lines.size) }
}

// Returns the lines that the voucher covers.
pub inline fn Tags.eligible_for(self, voucher: Voucher) -> Mask {
  goods = match voucher.goods {
    :everything => @cart
    :tagged(tags) => @with_any(tags)
  }

  goods & ~@with_any(voucher.excluded_tags)
}

inline fn Tags.with_any(self, tags: [Text]) -> Mask {
  var group: Mask = 0
  for tag in tags {
    if @names.find(tag) is some(number) { group |= @groups[number] }
  }

  group
}
