fn parcels_of(contents: [List<Int>]) -> List<Parcel> {
  contents.map(lines => Parcel { fee: 9_000, lines })
}

test "a parcel holds the lines that it names, in any order, and a line may be in none" {
  expect contents_of(parcels_of([[3, 0], [1]]), 5) == [0b1001, 0b10]
  expect contents_of([], 0).is_empty()
}

test "a position before the cart or far beyond it is outside it" {
  line = each(-1, 2, 64, Int.min_value(), Int.max_value())
  expect contents_of(parcels_of([[0, line]]), 2) fails BadParcel {
    parcel: 0,
    fault: :outside_cart(line),
  }
}

test "a position outside the cart is reported before a line that's named twice" {
  expect contents_of(parcels_of([[0, 0, 7, 5]]), 2) fails BadParcel {
    parcel: 0,
    fault: :outside_cart(7),
  }
}

test "a fifteenth parcel has no line left to hold" {
  contents = List<List<Int>>.filled_by(15, i => [i % 14])
  expect contents_of(parcels_of(contents[..14]), 14).size == 14
  expect contents_of(parcels_of(contents), 14) fails BadParcel {
    parcel: 14,
    fault: :named_twice(0),
  }
}

test "a refusal says which parcel, and why" {
  faults: List<ParcelFault> = [:empty, :outside_cart(2), :named_twice(0)]
  expect faults.map(fault => "{BadParcel { parcel: 1, fault }}") == [
    "parcel 1 has no lines",
    "parcel 1 names line 2, which isn't in the cart",
    "parcel 1 names line 0, which is already in a parcel",
  ]
}
