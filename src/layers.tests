import ./delivery { Delivery }
import ./offers { appraise }
import ./parcels { Parcel, contents_of }
import ./terms { Voucher }
import ../tests/checkouts { lines_of }

// Each line is in a parcel of its own. The vouchers are in order of strength, as their offers are.
fn three_parcels() -> Delivery {
  lines = lines_of([60_000, 50_000, 120_000])
  parcels = List.filled_by(3, i => Parcel { fee: [10_000, 12_000, 30_000][i], lines: [i] })
  free = Voucher { code: "A", discount: :percent(100), is_for_delivery: true }
  Delivery.new(lines, parcels, contents_of(parcels, 3), [
    Voucher { ..free, minimum: 100_000, cap: 40_000 },
    Voucher { ..free, code: "B", discount: :amount(25_000), minimum: 100_000 },
    Voucher { ..free, code: "C", discount: :amount(11_000) },
  ])
}

// Returns each offer's group after asking for each list of slots in turn.
fn groups_after(requests: [List<List<Size>>]) -> List<Int> {
  delivery = three_parcels()
  cart = Cart.new(delivery.fees)
  offers = appraise(cart, delivery.fees, delivery.rewritten).offers
  var layers = Layers.new(cart, offers, delivery.gates), picks = List<Pick>()
  for slots in requests {
    picks = layers.best_in_any_order(slots.map(slot => OfferSet.of(slot)), 0)?.picks else []
  }

  List.filled_by(3, offer => picks.first_where(pick => pick.offer == offer)?.group else 0)
}

test "parcels are grouped so that each voucher's goods meet its minimum" {
  expect groups_after([[[0], [1], [2]]]) == [0b100, 0b011, 0]
}

test "one offer is used from each slot, and gets no parcel that it can do without" {
  expect groups_after([[[0, 1], [2]]]) == [0b101, 0, 0b010]
  expect groups_after([[[1]]]) == [0, 0b100, 0]
  expect groups_after([[]]) == [0, 0, 0]
}

test "the tables that are kept from earlier slots don't change the answer" {
  expect groups_after([[[2], [1], [0]], [[0], [2]]]) == [0b101, 0, 0b010]
  expect groups_after([[[0], [1, 2]], [[1]], [[0], [1], [2]]]) == [0b100, 0b011, 0]
}

test "any group of a cart of goods can be read back, with no gates" {
  lines = lines_of([60_000, 50_000, 120_000])
  cart = Cart.new(lines)
  offers = appraise(cart, lines, [
    Voucher { code: "A", discount: :amount(30_000), minimum: 100_000 },
    Voucher { code: "B", discount: :percent(10) },
  ]).offers

  var layers = Layers.new(cart, offers, [])
  layers.stack([OfferSet.of([0]), OfferSet.of([1])])
  expect layers.read_back(0b001).picks == [Pick { offer: 1, group: 0b001 }]
  expect layers.read_back(0b011).picks == [Pick { offer: 0, group: 0b011 }]
  expect layers.score_on(0b110) == 35_000 * points_per_rupiah - 2
}
