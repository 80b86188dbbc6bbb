// Why a search that keeps splitting its pools comes to an end.
part of rivals

spec fn size_of(pool: OfferSet, count: Int) -> Int {
  range_list(0, count).count(n => pool.holds(n))
}

pub spec fn work_in(pool: OfferSet, count: Int) -> Int {
  opaque

  claim result > 0

  3.power(size_of(pool, count))
}

spec fn is_smaller(part: OfferSet, pool: OfferSet, count: Int) -> Bool {
  (every n: Size {
    if part.holds(n) { pool.holds(n) }
  }) and any n: Size { n < count and pool.holds(n) and not part.holds(n) }
}

pub proof fn split_is_less_work(pool: OfferSet, first: OfferSet, second: OfferSet, count: Size) {
  require is_smaller(first, pool, count), is_smaller(second, pool, count)
  claim work_in(first, count) + work_in(second, count) < work_in(pool, count)

  prove size_of(first, count) < size_of(pool, count)
    and size_of(second, count) < size_of(pool, count)
  prove 3 * 3.power(size_of(first, count)) <= 3.power(size_of(pool, count))
  prove 3 * 3.power(size_of(second, count)) <= 3.power(size_of(pool, count))
}
