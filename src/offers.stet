// A cart and its vouchers in the form that the search needs, with groups of lines as masks.
import ./groups { has_line, is_within, sum_of_none, sum_of_one, sum_of_part, sum_over }
import ./reasons { Reason, eligible_spend, is_reason_alone, why_unused }
import ./submasks { Addend, LineCount, LineIndex, Mask, Score, Sums, all_lines, lanes_for_lines }
import ./tags { Tags }
import ./terms { Line, Rupiah, Spend, Voucher, earned, is_eligible, max_lines, max_rupiah }

part proofs/offers

pub type Cart {
  pub readonly line_count: LineCount,
  // The lanes past the last line hold 0.
  pub readonly prices: [Addend; lanes_for_lines],
  pub readonly spends: Sums,
  pub readonly cheapest_first: [LineIndex; lanes_for_lines],
  // Each line's bit, when the lines are numbered from the cheapest.
  place_bits: Sums,
}
  claim @spends.numbers == @prices
  claim every line, price in @prices {
    price <= if line < @line_count { max_rupiah } else { 0 }
  }
  claim is_price_order(@prices, @line_count, @cheapest_first, @place_bits.numbers, @line_count)

pub spec fn Cart.is_of(self, lines: [Line]) -> Bool {
  @line_count == lines.size and every i, line in lines { @prices[i] == line.price }
}

pub spec fn Cart.all(self) -> Mask { (1 << @line_count) - 1 }

// What a group's lines cost.
pub spec fn Cart.spend(self, group: Mask) -> Int {
  claim 0 <= result <= max_lines * max_rupiah by { unfold sum_over(@prices, group) }

  sum_over(@prices, group)
}

pub fn Cart.new(lines: [Line]) -> Cart {
  require lines.size <= max_lines
  claim never panics
  claim result.is_of(lines)

  var prices: [Addend; lanes_for_lines] = [0; lanes_for_lines]
  for i, line in lines { prices[i] = line.price }
  var cheapest_first: [LineIndex; lanes_for_lines] = [0; lanes_for_lines]
  var place_bits: [Addend; lanes_for_lines] = [0; lanes_for_lines]
  for i, line in lines {
    invariant is_price_order(prices, lines.size, cheapest_first, place_bits, i)

    var place = 0
    for j, other in lines {
      invariant place == place_among(prices, j, i)

      place += Int(other.price < line.price + Int(j < i))
    }

    prove every done in 0..i { place_among(prices, lines.size, done) != place } by {
      places_differ(prices, lines.size, done, i)
    }

    cheapest_first[place] = i
    place_bits[i] = 1 << place
  }

  Cart {
    line_count: lines.size,
    prices,
    spends: Sums.of(prices),
    cheapest_first,
    place_bits: Sums.of(place_bits),
  }
}

// Returns the same lines as a mask in which bit i stands for cheapest_first[i].
pub inline fn Cart.by_price(self, group: Mask) -> Mask {
  claim never panics
  claim result == @reordered(group)

  proof reordering_keeps_the_lines(self, group)
  @place_bits.of_group(group)
}

// Rates are in hundredths of a percent.
pub const whole_rate = 10_000
pub type Rate = Int where 0 < it <= whole_rate

// A voucher that would save something if it had the cart to itself. A fixed amount is treated as a
// rate of 100% that's capped at the amount.
pub type Offer {
  // Its position among the vouchers that the caller gave.
  pub readonly position: Size,
  pub readonly eligible: Mask,
  pub readonly minimum: Rupiah,
  pub readonly rate: Rate,
  // The most that it can save in this cart.
  pub readonly cap: Spend,
  // The least spend that saves that much.
  pub readonly enough: Spend,
}
  claim @cap > 0 and is_least_spend(@minimum, @rate, @cap, @enough)

// The offer has the voucher's lines, and saves what the voucher would on any of them.
pub spec fn Offer.stands_for(self, voucher: Voucher, cart: Cart, lines: [Line]) -> Bool {
  (every i in 0..max_lines {
    has_line(@eligible, i) == (i < lines.size and is_eligible(voucher, lines[i]))
  }) and every spend in 0..=cart.spend(@eligible) { @saves(spend) == earned(voucher, spend) }
}

// Each voucher that would save something by itself has one offer, and no other has any.
pub spec fn are_offers_of(offers: [Offer], vouchers: [Voucher], cart: Cart, lines: [Line]) -> Bool {
  offers.all_distinct(offer => offer.position)
    and (every offer in offers {
      offer.position < vouchers.size and offer.stands_for(vouchers[offer.position], cart, lines)
    })
    and every position, voucher in vouchers {
      (earned(voucher, eligible_spend(lines, voucher)) > 0)
        == any offer in offers { offer.position == position }
    }
}

// The vouchers that would save something if they had the cart to themselves.
pub data Appraisal {
  // The strongest come first, so that they share slots with each other, where their clashes matter
  // most.
  offers: List<Offer>,
  // For each voucher, why it would go unused if it had no rival in use.
  reasons: List<Reason>,
}

pub fn appraise(cart: Cart, lines: [Line], vouchers: [Voucher]) -> Appraisal {
  require lines.size <= max_lines
  proved require cart.is_of(lines)
  proved require terms.tag_count(lines) <= terms.max_count
  claim never panics
  claim terminates
  claim are_offers_of(result.offers, vouchers, cart, lines)
  claim result.reasons.size == vouchers.size
  claim every position, reason in result.reasons {
    is_reason_alone(lines, vouchers[position], reason)
  }

  tags = Tags.of(lines)
  var offers = List<Offer>(), reasons = List<Reason>()
  offers.reserve(vouchers.size)
  reasons.reserve(vouchers.size)
  for position, voucher in vouchers {
    invariant are_offers_of(offers, vouchers[..position], cart, lines)
    invariant reasons.size == position

    eligible = if voucher.is_for_delivery { 0 } else { tags.covered_by(voucher) }
    spend = cart.spends.of_group(eligible)
    proof spend_of_eligible(cart, lines, voucher, eligible)
    reason = why_unused(voucher, if eligible == 0 { none } else { spend })
    reasons.push(reason)
    if reason is :outbid { offers.push(Offer.new(position, voucher, eligible, spend)) }
  }

  offers.sort_by(offer => -offer.cap)
  Appraisal { offers, reasons }
}

// `spend` is what all of the eligible lines cost.
inline fn Offer.new(position: Size, voucher: Voucher, eligible: Mask, spend: Spend) -> Offer {
  proved require earned(voucher, spend) > 0
  claim result.position == position and result.eligible == eligible
  claim every less in 0..=spend { result.saves(less) == earned(voucher, less) }

  rate = if voucher.discount is :percent(percent) { percent.units } else { whole_rate }
  (minimum, cap) = (voucher.minimum, voucher.saving_on(spend))
  Offer { position, eligible, minimum, rate, cap, enough: least_spend(minimum, rate, cap) }
}

pub spec fn Offer.saves(self, spend: Int) -> Int {
  claim 0 <= result <= @cap

  if spend < @minimum { 0 } else { min(spend * @rate / whole_rate, @cap) }
}

pub inline fn Offer.saving_on(self, spend: Spend) -> Spend {
  claim result == @saves(spend)

  saving = min(spend * @rate / whole_rate, @cap)
  if spend < @minimum { 0 } else { saving }
}

pub inline fn Offer.least_spend_for(self, saving: Spend) -> Spend {
  proved require saving <= @cap
  claim is_least_spend(@minimum, @rate, saving, result)

  least_spend(@minimum, @rate, saving)
}

inline fn least_spend(minimum: Rupiah, rate: Rate, saving: Spend) -> Spend {
  claim is_least_spend(minimum, rate, saving, result)

  max(minimum, (saving * whole_rate).ceil_div(rate))
}

pub spec fn is_least_spend(minimum: Int, rate: Int, saving: Int, spend: Int) -> Bool {
  spend >= minimum
    and spend * rate >= saving * whole_rate
    and (spend == minimum or (spend - 1) * rate < saving * whole_rate)
}

// A score is a saving less a small charge for using a voucher, so that of two divisions that save
// the same, the one with fewer vouchers wins. All the charges together are under one rupiah.
pub const points_per_rupiah = 16

pub spec fn Offer.points(self, spend: Int) -> Int {
  opaque

  claim 0 <= result < @cap * points_per_rupiah
  claim result <= max(spend, 0) * points_per_rupiah
  claim if spend < max(@minimum, 1) { result == 0 }
  claim if spend >= @enough { result == @cap * points_per_rupiah - 1 }

  max(@saves(spend) * points_per_rupiah - 1, 0)
}

pub inline fn Offer.score_on(self, spend: Spend) -> Score {
  claim result == @points(spend)

  max(@saving_on(spend) * points_per_rupiah - 1, 0)
}

// What it scores with the cart to itself.
pub inline fn Offer.top_score(self) -> Int { @cap * points_per_rupiah - 1 }

// What an offer scores on those of a group's lines that are eligible for it.
pub spec fn Cart.worth(self, offer: Offer, group: Mask) -> Int {
  offer.points(@spend(group & offer.eligible))
}

pub inline fn Cart.score(self, offer: Offer, group: Mask) -> Score {
  claim result == @worth(offer, group)

  offer.score_on(@spends.of_group(group & offer.eligible))
}

pub proof fn more_lines_score_no_less(cart: Cart, offer: Offer, part: Mask, group: Mask) {
  require is_within(part, group)
  claim cart.worth(offer, part) <= cart.worth(offer, group)

  (less, more) = (part & offer.eligible, group & offer.eligible)
  sum_of_part(cart.prices, less, more)
}

pub proof fn no_lines_score_nothing(cart: Cart, offer: Offer) { claim cart.worth(offer, 0) == 0 }

pub proof fn only_eligible_lines_score(cart: Cart, offer: Offer, group: Mask) {
  claim is_within(group & offer.eligible, group)
    and is_within(group & offer.eligible, offer.eligible)
  claim cart.worth(offer, group & offer.eligible) == cart.worth(offer, group)
}
