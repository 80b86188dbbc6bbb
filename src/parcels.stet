// A cart's parcels, and why one may be refused.
import ./submasks { LineCount, Mask }
import ./terms { Rupiah }

// `lines` has the positions in the cart of the lines that it holds.
pub data Parcel { fee: Rupiah, lines: List<Int> }

// The first of these that applies is the one given, with the parcel's first such position.
pub type ParcelFault = empty | outside_cart(Int) | named_twice(Int)

// The first parcel that has a fault, by its position among the parcels.
pub data BadParcel { parcel: Size, fault: ParcelFault }

pub BadParcel is Shown {
  fn text(self) -> Text {
    match @fault {
      :empty => "parcel {@parcel} has no lines"
      :outside_cart(line) => "parcel {@parcel} names line {line}, which isn't in the cart"
      :named_twice(line) => "parcel {@parcel} names line {line}, which is already in a parcel"
    }
  }
}

// Returns the group of lines that each parcel holds.
pub fn contents_of(parcels: [Parcel], line_count: LineCount) -> List<Mask> fails BadParcel {
  var contents = List<Mask>(), named: Mask = 0
  for at, parcel in parcels {
    if parcel.lines.is_empty() { fail BadParcel { parcel: at, fault: :empty } }
    if parcel.lines.first_where(line => not 0 <= line < line_count) is some(line) {
      fail BadParcel { parcel: at, fault: :outside_cart(line) }
    }

    var group: Mask = 0
    for line in parcel.lines {
      if (named >> line) & 1 == 1 { fail BadParcel { parcel: at, fault: :named_twice(line) } }
      named |= 1 << line
      group |= 1 << line
    }

    contents.push(group)
  }

  contents
}
