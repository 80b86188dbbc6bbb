fn sorted_once(offers: [Size]) -> List<Size> { Set.of(offers).keys().sorted() }

test "a set does what a list of its offers would" (
  firsts: List<u8>,
  seconds: List<u8>,
  scale: Bool,
) {
  (xs, ys) = (widened(firsts, scale), widened(seconds, scale))
  (a, b) = (OfferSet.of(xs), OfferSet.of(ys))
  expect a.iter().list() == sorted_once(xs) and a.is_empty() == xs.is_empty()
  expect a.count() == sorted_once(xs).size
  expect ys.all(y => a.has(y) == xs.has(y))
  expect a.has_all(b) == ys.all(y => xs.has(y)) and a.has_any(b) == ys.any(y => xs.has(y))
  expect a.is_same_as(b) == (sorted_once(xs) == sorted_once(ys))
  expect a.is_same_as(OfferSet.of(xs.reversed()))

  var union = copy a, common = copy a, rest = copy a, plucked = copy a
  union.add_all(b)
  common.retain_all(b)
  rest.remove_all(b)
  for y in ys { plucked.remove(y) }
  expect union.iter().list() == sorted_once(xs + ys) and union.has_all(b)
  expect common == OfferSet.of(xs.filter(x => ys.has(x)))
  expect rest == OfferSet.of(xs.filter(x => not ys.has(x))) and plucked == rest
}

fn widened(bytes: [u8], is_doubled: Bool) -> List<Size> {
  bytes.map(byte => Int(byte) * (1 + Int(is_doubled)))
}

expect OfferSet.below(200).iter().list() == List.filled_by(200, i => i)
