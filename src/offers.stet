// A cart and its vouchers in the form that the search needs, with groups of lines as masks.
import ./reasons { Reason, why_unused }
import ./submasks { Addend, LineCount, LineIndex, Mask, Score, Sums, lanes_for_lines }
import ./tags { Tags }
import ./terms { Line, Rupiah, Spend, Voucher, max_lines }

pub type Cart {
  pub readonly line_count: LineCount,
  // The lanes past the last line hold 0.
  pub readonly prices: [Addend; lanes_for_lines],
  pub readonly spends: Sums,
  pub readonly cheapest_first: [LineIndex; lanes_for_lines],
  // Each line's bit, when the lines are numbered from the cheapest.
  ranks: Sums,
}

pub fn Cart.new(lines: [Line]) -> Cart {
  require lines.size <= max_lines

  var prices: [Addend; lanes_for_lines] = [0; lanes_for_lines]
  for i, line in lines { prices[i] = line.price }
  var cheapest_first: [LineIndex; lanes_for_lines] = [0; lanes_for_lines]
  var ranks: [Addend; lanes_for_lines] = [0; lanes_for_lines]
  for i, line in lines {
    var rank = 0
    for j, other in lines { rank += Int(other.price < line.price + Int(j < i)) }
    cheapest_first[rank] = i
    ranks[i] = 1 << rank
  }

  Cart {
    line_count: lines.size,
    prices,
    spends: Sums.of(prices),
    cheapest_first,
    ranks: Sums.of(ranks),
  }
}

// Returns the same lines as a mask in which bit i stands for cheapest_first[i].
pub inline fn Cart.by_price(self, group: Mask) -> Mask { @ranks.of_group(group) }

// Rates are in hundredths of a percent.
pub const whole_rate = 10_000
pub type Rate = Int where 0 < it <= whole_rate

// A voucher that would save something if it had the cart to itself. A fixed amount is treated as a
// rate of 100% that's capped at the amount.
pub data Offer {
  // Its position among the vouchers that the caller gave.
  position: Size,
  eligible: Mask,
  minimum: Rupiah,
  rate: Rate,
  // The most that it can save in this cart.
  cap: Spend,
  // The least spend that saves that much.
  enough: Spend,
}

// The vouchers that would save something if they had the cart to themselves.
pub data Appraisal {
  // The strongest come first, so that they share slots with each other, where their clashes matter
  // most.
  offers: List<Offer>,
  // For each voucher, why it would go unused if it had no rival in use.
  reasons: List<Reason>,
}

pub fn appraise(cart: Cart, lines: [Line], vouchers: [Voucher]) -> Appraisal {
  require lines.size <= max_lines

  tags = Tags.of(lines)
  var offers = List<Offer>(), reasons = List<Reason>()
  offers.reserve(vouchers.size)
  reasons.reserve(vouchers.size)
  for position, voucher in vouchers {
    eligible = tags.eligible_for(voucher)
    spend = cart.spends.of_group(eligible)
    reason = why_unused(voucher, if eligible == 0 { none } else { spend })
    reasons.push(reason)
    if reason is not :outbid { continue }

    rate = if voucher.discount is :percent(percent) { percent.units } else { whole_rate }
    cap = voucher.saving_on(spend)
    var offer = Offer { position, eligible, minimum: voucher.minimum, rate, cap, enough: 0 }
    offer.enough = offer.least_spend_for(cap)
    offers.push(offer)
  }

  offers.sort_by(offer => -offer.cap)
  Appraisal { offers, reasons }
}

pub inline fn Offer.saving_on(self, spend: Spend) -> Spend {
  saving = min(spend * @rate / whole_rate, @cap)
  if spend < @minimum { 0 } else { saving }
}

pub inline fn Offer.least_spend_for(self, saving: Spend) -> Spend {
  max(@minimum, (saving * whole_rate).ceil_div(@rate))
}

// A score is a saving less a small charge for using a voucher, so that of two divisions that save
// the same, the one with fewer vouchers wins. All the charges together are under one rupiah.
pub const points_per_rupiah = 16

pub inline fn Offer.score_on(self, spend: Spend) -> Score {
  max(@saving_on(spend) * points_per_rupiah - 1, 0)
}

pub inline fn Cart.score(self, offer: Offer, group: Mask) -> Score {
  offer.score_on(@spends.of_group(group & offer.eligible))
}
