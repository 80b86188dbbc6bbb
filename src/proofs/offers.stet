// Why a cart's masks stand for its lines, in either order.
part of offers

type Prices = [Addend; lanes_for_lines]

// How many of the first lines are cheaper than this one, or as cheap and before it.
spec fn place_among(prices: Prices, count: Int, line: Int) -> Int {
  require 0 <= count <= max_lines, 0 <= line < max_lines
  claim 0 <= result <= count - Int(line < count)

  if count == 0 { return 0 }
  other = count - 1
  place_among(prices, other, line) + Int(comes_before(prices, other, line))
}

spec fn comes_before(prices: Prices, a: LineIndex, b: LineIndex) -> Bool {
  prices[a] < prices[b] or (prices[a] == prices[b] and a < b)
}

proof fn places_differ(prices: Prices, count: LineCount, a: LineIndex, b: LineIndex) {
  require a < b < count
  claim place_among(prices, count, a) != place_among(prices, count, b)
}

// The first `done` lines each have their place in the order, and that place's bit.
spec fn is_price_order(
  prices: Prices,
  count: LineCount,
  order: [LineIndex; lanes_for_lines],
  bits: [Addend; lanes_for_lines],
  done: Int,
) -> Bool {
  opaque

  every line in 0..max_lines {
    place = place_among(prices, count, line)
    if line < min(done, count) {
      order[place] == line and bits[line] == 1 << place
    } else {
      bits[line] == 0
    }
  }
}

pub spec fn Cart.reordered(self, group: Mask) -> Int { sum_over(@place_bits.numbers, group) }

proof fn reordering_keeps_the_lines(cart: Cart, group: Mask) {
  decreases group
  claim 0 <= cart.reordered(group) < 1 << max_lines
  claim every place in 0..max_lines {
    line = cart.cheapest_first[place]
    has_line(cart.reordered(group), place)
      == (has_line(group, line)
        and line < cart.line_count
        and place_among(cart.prices, cart.line_count, line) == place)
  }

  if group == 0 { return }

  line = group.trailing_zeros()
  rest = group ^ (1 << line)

  reordering_keeps_the_lines(cart, rest)
  sum_of_part(cart.place_bits.numbers, 1 << line, group)
  sum_of_one(cart.place_bits.numbers, line)
  if line < cart.line_count {
    place = place_among(cart.prices, cart.line_count, line)
    prove cart.cheapest_first[place] == line and cart.place_bits.numbers[line] == 1 << place
    groups.adding_a_line(cart.reordered(rest), place)
  }
}

// A walk over the bits of `by_price(group)` meets each of the group's lines once. `rest` is the
// lines that it hasn't met.
pub proof fn walks_by_price(cart: Cart, rest: Mask) {
  claim 0 <= cart.reordered(rest) < 1 << max_lines
  claim if cart.reordered(rest) == 0 {
    rest & cart.all() == 0
  } else {
    bits = cart.reordered(rest)
    line = cart.cheapest_first[bits.trailing_zeros()]
    has_line(rest, line)
      and line < cart.line_count
      and cart.reordered(rest ^ (1 << line)) == bits & (bits - 1)
  }

  reordering_keeps_the_lines(cart, rest)
  bits = cart.reordered(rest)
  if bits == 0 {
    prove every line in 0..cart.line_count { not has_line(rest, line) }
  } else {
    place = bits.trailing_zeros()
    line = cart.cheapest_first[place]
    prove has_line(bits, place) and bits & (bits - 1) == bits - (1 << place)
    sum_of_part(cart.place_bits.numbers, 1 << line, rest)
    sum_of_one(cart.place_bits.numbers, line)
  }
}

pub proof fn spend_is_of_lines(cart: Cart, group: Mask) {
  claim cart.spend(group)
    == range_list(0, cart.line_count).sum(i => if has_line(group, i) { cart.prices[i] } else { 0 })

  prove range_list(0, max_lines)
    == range_list(0, cart.line_count) + range_list(cart.line_count, max_lines)
}

proof fn spend_of_eligible(cart: Cart, lines: [Line], voucher: Voucher, eligible: Mask) {
  require cart.is_of(lines)
  require every i in 0..max_lines {
    has_line(eligible, i) == (i < lines.size and is_eligible(voucher, lines[i]))
  }

  claim cart.spend(eligible) == eligible_spend(lines, voucher)
  claim (eligible != 0) == any line in lines { is_eligible(voucher, line) }

  spend_is_of_lines(cart, eligible)
}

pub proof fn only_the_cart_costs(cart: Cart, group: Mask) {
  claim cart.spend(group & cart.all()) == cart.spend(group)

  groups.lines_of_cart(cart.line_count)
}
