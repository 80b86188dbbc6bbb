// Tolls put a price in points on each line, so that every slot can be judged by itself.
//
// An offer's surplus on a group is its score less the group's tolls. A division uses each line at
// most once, so it can't score more than all the tolls plus each slot's best surplus. That holds
// for any tolls at all. Well chosen ones make the bound tight, and then only the few groups that
// come near their slot's best surplus can be in the best division.
import ./offers { Cart, Offer, points_per_rupiah, whole_rate }
import ./submasks { Addend, LineCount, LineIndex, Mask, Sums, lanes_for_lines }
import ./terms { Rupiah, Spend, max_lines }

// No line is worth more than the highest possible score.
pub const max_toll = 1 << 52

pub type Tolls {
  by_line: [Addend; lanes_for_lines],
  sums: Sums,
  // The cart's lines, starting with the one whose toll is least for its price.
  best_value_first: [LineIndex; lanes_for_lines],
}

pub fn Tolls.new(
  by_line: [Addend; lanes_for_lines],
  best_value_first: [LineIndex; lanes_for_lines],
) -> Tolls {
  Tolls { by_line, sums: Sums.of(by_line), best_value_first }
}

pub inline fn Tolls.of_group(self, group: Mask) -> Int { @sums.of_group(group) }

// A straight line that's never below an offer's score. On any spend that meets the minimum, the
// score is at most `base` plus `slope` of the spend, where the slope is a rate like the offer's.
pub data Tangent {
  base: Int,
  slope: Slope,
  // No group gives the offer a higher surplus than this.
  ceiling: Int,
}

type Slope = Int where 0 <= it <= whole_rate

// A spend times a rate is this many times the points that it comes to.
const per_point = whole_rate / points_per_rupiah

inline fn points_at_most(spend: Spend, slope: Slope) -> Int { spend * slope / per_point }

inline fn points_at_least(spend: Spend, slope: Slope) -> Int {
  (spend * slope + per_point - 1) / per_point
}

// Any slope would be right. The lowest ceiling comes from the toll per rupiah of the last line that
// the offer would buy, if it took the best value first and could buy part of a line.
pub fn Tolls.tangent(self, cart: Cart, offer: Offer) -> Tangent {
  var spend = 0, last: LineIndex = 0, is_beyond_minimum = false
  for line in @best_value_first[..cart.line_count] {
    if (offer.eligible >> line) & 1 == 0 { continue }
    is_beyond_minimum =
      spend >= offer.minimum and @by_line[line] > points_at_most(cart.prices[line], offer.rate)

    if is_beyond_minimum { break }
    spend += cart.prices[line]
    last = line
    if spend >= offer.enough { break }
  }

  value = F64(@by_line[last]) * F64(per_point) / F64(max(cart.prices[last], 1))
  var slope: Slope = (value + 0.5).to_int_clamped(0, whole_rate)
  if is_beyond_minimum {
    slope = if spend == 0 { offer.rate } else { max(slope, offer.rate) }
  }

  // The score leads the slope by most at the minimum, or else just where it reaches the cap.
  top = offer.cap * points_per_rupiah
  base = if slope >= offer.rate {
    min(top, points_at_least(offer.minimum, offer.rate)) - points_at_most(offer.minimum, slope) - 1
  } else {
    top - points_at_most(max(offer.minimum, offer.enough - 1), slope) - 1
  }

  var ceiling = base, lines = offer.eligible
  while lines != 0 {
    line = lines.trailing_zeros()
    ceiling += max(0, points_at_least(cart.prices[line], slope) - @by_line[line])
    lines &= lines - 1
  }

  Tangent { base, slope, ceiling }
}

// No group that meets the offer's minimum has lower tolls than this.
pub fn Tangent.least_toll(self, offer: Offer) -> Int {
  points_at_most(offer.minimum, @slope) - (@ceiling - @base)
}

// Any sum of a cart's tolls or scores is well inside this.
type Points = Int where -(1 << 60) <= it <= 1 << 60

// One of an offer's eligible lines. `margin` is the tangent's slope of its price, less its toll.
// The last two fields are sums over this line and those after it.
data Step {
  line: Mask = 0,
  price: Rupiah = 0,
  toll: Points = 0,
  margin: Points = 0,
  price_left: Points = 0,
  margin_left: Points = 0,
}

// A group that could grow, from step `next` on. `reach` is the tangent's base plus its margins.
data Stem { next: LineCount, group: Mask, spend: Spend, toll: Points, reach: Points }

// Walks the submasks of an offer's eligible lines, and visits every group whose surplus is at least
// `floor` and that has no line to spare. It may visit others that reach the floor too. Each visit
// returns the floor from then on. Returns a surplus that no group passed over is above.
//
// Lines are added dearest first, so a group that has enough needs all of its lines.
pub inline fn Tolls.walk(
  self,
  cart: Cart,
  offer: Offer,
  tangent: Tangent,
  floor: Int,
  visit: fn(Mask, Int) -> Int,
) -> Int {
  var steps = [Step {}; max_lines + 1], first = max_lines, lines = cart.by_price(offer.eligible)
  var price_left = 0, margin_left = 0
  while lines != 0 {
    line = cart.cheapest_first[lines.trailing_zeros()]
    (price, toll) = (cart.prices[line], @by_line[line])
    margin = points_at_least(price, tangent.slope) - toll
    price_left += price
    margin_left += max(margin, 0)
    first -= 1
    steps[first] = Step { line: 1 << line, price, toll, margin, price_left, margin_left }
    lines &= lines - 1
  }

  (top, needed) = (offer.cap * points_per_rupiah - 1, max(offer.minimum, 1))
  var stem = Stem { next: first, group: 0, spend: 0, toll: 0, reach: tangent.base }
  var stems = [stem; max_lines], depth = 0, least = floor, passed = Int.min_value()
  loop {
    while stem.next < max_lines {
      step = steps[stem.next]
      if stem.spend + step.price_left < needed { break }
      bound = min(stem.reach + step.margin_left, top - stem.toll)
      if bound < least {
        passed = max(passed, bound)
        break
      }

      stem.next += 1
      (group, spend, toll) =
        (stem.group | step.line, stem.spend + step.price, stem.toll + step.toll)
      var score = top
      if spend < offer.enough {
        stems[depth] = stem
        depth += 1
        stem = Stem { next: stem.next, group, spend, toll, reach: stem.reach + step.margin }
        if spend < needed { continue }
        score = offer.score_on(spend)
        if score == 0 { continue }
      }

      if score - toll >= least {
        least = visit(group, score - toll)
      } else {
        passed = max(passed, score - toll)
      }
    }

    if depth == 0 { return passed }
    depth -= 1
    stem = stems[depth]
  }
}
