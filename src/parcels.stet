// A cart's parcels, and why one may be refused.
import ./groups { has_line }
import ./submasks { LineCount, Mask }
import ./terms { Rupiah, max_lines }

// `lines` has the positions in the cart of the lines that it holds.
pub data Parcel { fee: Rupiah, lines: List<Int> }

// The first of these that applies is the one given, with the parcel's first such position.
pub type ParcelFault = empty | outside_cart(Int) | named_twice(Int)

// The first parcel that has a fault, by its position among the parcels.
pub data BadParcel { parcel: Size, fault: ParcelFault }

pub BadParcel is Shown {
  fn text(self) -> Text {
    match @fault {
      :empty => "parcel {@parcel} has no lines"
      :outside_cart(line) => "parcel {@parcel} names line {line}, which isn't in the cart"
      :named_twice(line) => "parcel {@parcel} names line {line}, which is already in a parcel"
    }
  }
}

// Returns the group of lines that each parcel holds.
pub fn contents_of(parcels: [Parcel], line_count: LineCount) -> List<Mask> fails BadParcel {
  claim never panics
  claim terminates
  claim succeeds == are_sound(parcels, parcels.size, line_count)
  claim if fails BadParcel(bad) { is_true_refusal(bad, parcels, line_count) }
  claim if succeeds { are_contents_of(result, parcels) }

  var contents = List<Mask>(), named: Mask = 0
  for at, parcel in parcels {
    invariant are_sound(parcels, at, line_count) and are_contents_of(contents, parcels[..at])
    invariant at <= named.count_ones()

    if parcel.lines.is_empty() { fail BadParcel { parcel: at, fault: :empty } }
    if parcel.lines.first_where(line => not 0 <= line < line_count) is some(line) {
      fail BadParcel { parcel: at, fault: :outside_cart(line) }
    }

    var group: Mask = 0
    for k, line in parcel.lines {
      invariant at + k <= named.count_ones()
      invariant every i in 0..max_lines {
        has_line(named, i) == is_named(parcels, at, k, i)
          and has_line(group, i) == any j in 0..k { parcel.lines[j] == i }
      }

      invariant every j in 0..k { not is_named(parcels, at, j, parcel.lines[j]) }

      if (named >> line) & 1 == 1 { fail BadParcel { parcel: at, fault: :named_twice(line) } }
      proof groups.adding_a_line(named, line)
      prove (named | (1 << line)).count_ones() == named.count_ones() + 1
      named |= 1 << line
      group |= 1 << line
    }

    contents.push(group)
  }

  contents
}

// The claims are written in terms of these definitions, which are never compiled.

// The first `count` parcels each have a line, and name only lines of the cart, each for the first
// time.
pub spec fn are_sound(parcels: [Parcel], count: Int, line_count: Int) -> Bool {
  every at, parcel in parcels {
    at >= count
      or (parcel.lines.size > 0 and every k, line in parcel.lines {
        0 <= line < line_count and not is_named(parcels, at, k, line)
      })
  }
}

// The line is in a parcel before the one at `at`, or among that one's first `count` lines.
pub spec fn is_named(parcels: [Parcel], at: Int, count: Int, line: Int) -> Bool {
  any earlier, parcel in parcels {
    any k, named in parcel.lines {
      named == line and (earlier < at or (earlier == at and k < count))
    }
  }
}

// The parcel has that fault, and those before it have none.
pub spec fn is_true_refusal(bad: BadParcel, parcels: [Parcel], line_count: Int) -> Bool {
  parcel = parcels.get(bad.parcel) else return false
  are_sound(parcels, bad.parcel, line_count) and match bad.fault {
    :empty => parcel.lines.size == 0
    :outside_cart(line) => parcel.lines.has(line) and not 0 <= line < line_count
    :named_twice(line) => (every named in parcel.lines { 0 <= named < line_count })
      and any k, named in parcel.lines { named == line and is_named(parcels, bad.parcel, k, line) }
  }
}

pub spec fn are_contents_of(contents: [Mask], parcels: [Parcel]) -> Bool {
  contents.size == parcels.size
    and parcels.size <= max_lines
    and every at, parcel in parcels { holds(contents[at], parcel) }
}

pub spec fn holds(group: Mask, parcel: Parcel) -> Bool {
  every i in 0..max_lines {
    has_line(group, i) == any named in parcel.lines { named == i }
  }
}
