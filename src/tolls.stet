// Tolls put a price in points on each line, so that every slot can be judged by itself.
//
// An offer's surplus on a group is its score less the group's tolls. A division uses each line at
// most once, so it can't score more than all the tolls plus each slot's best surplus. That holds
// for any tolls at all. Well chosen ones make the bound tight, and then only the few groups that
// come near their slot's best surplus can be in the best division.
import ./groups { is_within, sum_of_none, sum_of_one, sum_of_part, sum_of_union, sum_over }
import ./offers { Cart, Offer, points_per_rupiah, whole_rate }
import ./submasks { Addend, LineCount, LineIndex, Mask, Sums, lanes_for_lines }
import ./terms { Rupiah, Spend, max_lines }

part proofs/tolls

// No line is worth more than the highest possible score.
pub const max_toll = 1 << 52

pub type Tolls {
  pub readonly by_line: [Addend; lanes_for_lines],
  sums: Sums,
  // The cart's lines, starting with the one whose toll is least for its price.
  best_value_first: [LineIndex; lanes_for_lines],
}
  claim @sums.numbers == @by_line

// A group's tolls.
pub spec fn Tolls.on(self, group: Mask) -> Int { sum_over(@by_line, group) }

pub spec fn Tolls.surplus(self, cart: Cart, offer: Offer, group: Mask) -> Int {
  cart.worth(offer, group) - @on(group)
}

pub fn Tolls.new(
  by_line: [Addend; lanes_for_lines],
  best_value_first: [LineIndex; lanes_for_lines],
) -> Tolls {
  Tolls { by_line, sums: Sums.of(by_line), best_value_first }
}

pub inline fn Tolls.of_group(self, group: Mask) -> Int {
  claim result == @on(group)

  @sums.of_group(group)
}

// A straight line that's never below an offer's score. On any spend that meets the minimum, the
// score is at most `base` plus `slope` of the spend, where the slope is a rate like the offer's.
pub data Tangent {
  base: Int,
  slope: Slope,
  // No group gives the offer a higher surplus than this.
  ceiling: Int,
}

// The line is above the offer's score, and the ceiling is above what the line makes of any group.
pub spec fn Tangent.is_for(self, tolls: Tolls, cart: Cart, offer: Offer) -> Bool {
  opaque

  claim if result {
    -(1 << 52) <= @base <= 1 << 52 and @base <= @ceiling <= 1 << 57
  }

  -(1 << 52) <= @base <= 1 << 52
    and @base <= @ceiling <= 1 << 57
    and is_above_score(offer, @base, @slope)
    and every group: Mask {
      if is_within(group, offer.eligible) {
        excess(tolls, cart, @slope, group) <= per_point * (@ceiling - @base)
      }
    }
}

type Slope = Int where 0 <= it <= whole_rate

// A spend times a rate is this many times the points that it comes to.
const per_point = whole_rate / points_per_rupiah

inline fn points_at_most(spend: Spend, slope: Slope) -> Int { spend * slope / per_point }

inline fn points_at_least(spend: Spend, slope: Slope) -> Int {
  (spend * slope + per_point - 1) / per_point
}

// Any slope would be right. The lowest ceiling comes from the toll per rupiah of the last line that
// the offer would buy, if it took the best value first and could buy part of a line.
pub fn Tolls.tangent(self, cart: Cart, offer: Offer) -> Tangent {
  claim never panics
  claim terminates
  claim result.is_for(self, cart, offer)

  var spend = 0, last: LineIndex = 0, is_beyond_minimum = false
  for line in @best_value_first[..cart.line_count] {
    if (offer.eligible >> line) & 1 == 0 { continue }
    is_beyond_minimum =
      spend >= offer.minimum and @by_line[line] > points_at_most(cart.prices[line], offer.rate)

    if is_beyond_minimum { break }
    spend += cart.prices[line]
    last = line
    if spend >= offer.enough { break }
  }

  value = F64(@by_line[last]) * F64(per_point) / F64(max(cart.prices[last], 1))
  var slope: Slope = (value + 0.5).to_int_clamped(0, whole_rate)
  if is_beyond_minimum {
    slope = if spend == 0 { offer.rate } else { max(slope, offer.rate) }
  }

  base = base_for(offer, slope)
  var ceiling = base, lines = offer.eligible
  proof excess_of_none(self, cart, slope)
  while lines != 0 {
    invariant is_within(lines, offer.eligible)
    invariant base <= ceiling <= base + ((max_lines - lines.count_ones()) << 52)
    invariant is_most_excess(self, cart, slope, offer.eligible ^ lines, ceiling - base)

    line = lines.trailing_zeros()
    margin = points_at_least(cart.prices[line], slope) - @by_line[line]
    prove offer.eligible ^ (lines & (lines - 1)) == (offer.eligible ^ lines) | (1 << line)
    proof excess_with_line(self, cart, slope, offer.eligible ^ lines, ceiling - base, line, margin)
    prove margin <= 1 << 52 and (lines & (lines - 1)).count_ones() == lines.count_ones() - 1
    ceiling += max(0, margin)
    lines &= lines - 1
  }

  Tangent { base, slope, ceiling }
}

// The score leads the slope by most at the minimum, or else just where it reaches the cap.
inline fn base_for(offer: Offer, slope: Slope) -> Int {
  claim never panics
  claim is_above_score(offer, result, slope) and -(1 << 52) <= result <= 1 << 52

  top = offer.cap * points_per_rupiah
  if slope >= offer.rate {
    min(top, points_at_least(offer.minimum, offer.rate)) - points_at_most(offer.minimum, slope) - 1
  } else {
    top - points_at_most(max(offer.minimum, offer.enough - 1), slope) - 1
  }
}

// No group that meets the offer's minimum has lower tolls than this.
pub fn Tangent.least_toll(self, offer: Offer) -> Int {
  claim result == @toll_floor(offer)

  points_at_most(offer.minimum, @slope) - (@ceiling - @base)
}

// Any sum of a cart's tolls or scores is well inside this.
type Points = Int where -(1 << 60) <= it <= 1 << 60

// One of an offer's eligible lines. `margin` is the tangent's slope of its price, less its toll.
// The last three fields are for this line and those after it.
data Step {
  line: Mask = 0,
  price: Rupiah = 0,
  toll: Points = 0,
  margin: Points = 0,
  price_left: Points = 0,
  margin_left: Points = 0,
  lines_left: ProofOnly<Mask> = proof_only(0),
}

// The last is a step with no line.
type Steps = [Step; max_lines + 1]

// A group that could grow, from step `next` on. `reach` is the tangent's base plus its margins.
data Stem {
  next: LineCount = 0,
  group: Mask = 0,
  spend: Spend = 0,
  toll: Points = 0,
  reach: Points = 0,
}

// A walk over the submasks of an offer's eligible lines. Lines are added dearest first, so a group
// that has enough needs all of its lines.
pub type Walk {
  pub readonly terms: ProofOnly<WalkTerms>,
  offer: read Offer,
  steps: Steps,
  stem: Stem,
  // The first `depth` of these are still to be grown.
  stems: [Stem; max_lines],
  depth: LineCount = 0,
  // No group that it has passed over has a surplus above this.
  pub readonly passed: Int = Int.min_value(),
}
  claim @terms.offer == @offer and is_under_way(@terms, @steps, @stem, @stems, @depth)

pub spec data WalkTerms { tolls: Tolls, cart: Cart, offer: Offer, tangent: Tangent }

// The offer scores on the group, which has no line that's ineligible or beyond the cap.
pub spec fn is_lean(cart: Cart, offer: Offer, group: Mask) -> Bool {
  opaque

  is_within(group, offer.eligible & cart.all())
    and cart.worth(offer, group) > 0
    and every part: Mask {
      if is_within(part, group) and part != group { cart.spend(part) < offer.enough }
    }
}

// The walk has yet to reach this group, or passed over it with a surplus of at most `passed`.
pub spec fn Walk.accounts_for(self, group: Mask) -> Bool {
  is_ahead(@steps, @stem, @stems, @depth, group)
    or @terms.tolls.surplus(@terms.cart, @offer, group) <= @passed
}

// This falls with each group that's found, so a loop over them ends.
pub spec fn Walk.to_go(self) -> Int {
  claim result >= 0

  branches(@stem) + branches_of(@stems[..@depth])
}

pub inline fn Tolls.walk(self, cart: Cart, offer: Offer, tangent: Tangent) -> Walk {
  from offer
  proved require tangent.is_for(self, cart, offer)
  claim result.terms == WalkTerms { tolls: self, cart, offer, tangent }
  claim never panics
  claim terminates
  claim result.passed == Int.min_value()
  claim every group: Mask {
    if is_lean(cart, offer, group) { result.accounts_for(group) }
  }

  spec terms = WalkTerms { tolls: self, cart, offer, tangent }
  var steps = [Step {}; max_lines + 1], first = max_lines, lines = cart.by_price(offer.eligible)
  var price_left = 0, margin_left = 0
  spec var rest: Mask = offer.eligible
  proof excess_of_none(self, cart, tangent.slope)
  while lines != 0 {
    invariant lines == cart.reordered(rest) and is_within(rest, offer.eligible)
    invariant 0 <= margin_left <= (max_lines - first) << 52
    invariant lines.count_ones() <= first <= max_lines and are_steps(terms, steps, first)
    invariant steps[first].lines_left == offer.eligible ^ rest
    invariant price_left == steps[first].price_left and margin_left == steps[first].margin_left

    proof offers.walks_by_price(cart, rest)
    line = cart.cheapest_first[lines.trailing_zeros()]
    (price, toll) = (cart.prices[line], @by_line[line])
    margin = points_at_least(price, tangent.slope) - toll
    price_left += price
    margin_left += max(margin, 0)
    spec before = steps
    spec rest = rest ^ (1 << line)
    first -= 1
    steps[first] = Step {
      line: 1 << line,
      price,
      toll,
      margin,
      price_left,
      margin_left,
      lines_left: proof_only(offer.eligible ^ rest),
    }

    proof adds_a_step(terms, before, steps, first, line)
    lines &= lines - 1
  }

  stem = Stem { next: first, reach: tangent.base }
  proof offers.walks_by_price(cart, rest)
  prove every group: Mask {
    if is_lean(cart, offer, group) { grows_into(steps, stem, group) }
  } by {
    offers.no_lines_score_nothing(cart, offer)
    prove group != 0 and is_within(group, offer.eligible & cart.all())
  }

  Walk { terms: proof_only(terms), offer, steps, stem, stems: [Stem {}; max_lines] }
}

// Returns the next group whose surplus is at least `floor`, and that surplus. It misses no lean
// group that reaches the floor, and may return others too.
pub inline fn Walk.next(edit self, floor: Int) -> (Mask, Int)? {
  spec tolls = (old @terms).tolls
  spec cart = (old @terms).cart
  spec offer = (old @terms).offer
  claim never panics
  claim terminates
  claim result is none or @to_go() < (old self).to_go()
  claim @terms == old @terms
  claim @passed == old @passed or old @passed < @passed < min(floor, offer.cap * points_per_rupiah)
  claim if result is some((group, surplus)) {
    surplus == tolls.surplus(cart, offer, group) and surplus >= floor
  }

  claim every group: Mask {
    if is_lean(cart, offer, group) and (old self).accounts_for(group) {
      match result {
        some((found, _)) => found == group or @accounts_for(group)
        none => tolls.surplus(cart, offer, group) <= @passed
      }
    }
  }

  (top, needed) = (@offer.cap * points_per_rupiah - 1, max(@offer.minimum, 1))
  var stem = @stem, depth = @depth, passed = @passed, found: (Mask, Int)? = none
  loop {
    invariant @terms == old @terms and @offer == offer and @steps == old @steps
    decreases branches(stem) + branches_of(@stems[..depth])
    invariant branches(stem) + branches_of(@stems[..depth]) <= (old self).to_go()
    invariant found is none and is_under_way(@terms, @steps, stem, @stems, depth)
    invariant passed == old @passed
      or old @passed < passed < min(floor, offer.cap * points_per_rupiah)
    invariant every lean: Mask {
      if is_lean(cart, offer, lean) and (old self).accounts_for(lean) {
        is_ahead(@steps, stem, @stems, depth, lean) or tolls.surplus(cart, offer, lean) <= passed
      }
    }

    step = @steps[stem.next]
    proof bounds_its_groups(@terms, @steps, stem)
    if stem.next < max_lines and stem.spend + step.price_left >= needed {
      bound = min(stem.reach + step.margin_left, top - stem.toll)
      if bound >= floor {
        spec before = stem
        stem.next += 1
        (group, spend, toll) =
          (stem.group | step.line, stem.spend + step.price, stem.toll + step.toll)
        proof forks(@terms, @steps, before, stem)
        var score = top
        if spend < @offer.enough {
          @stems[depth] = stem
          depth += 1
          stem = Stem { next: stem.next, group, spend, toll, reach: stem.reach + step.margin }
          prove is_stem(@terms, @steps, stem)
          if spend < needed { continue }
          score = @offer.score_on(spend)
          if score == 0 { continue }
        }

        if score - toll >= floor {
          found = (group, score - toll)
          break
        }

        passed = max(passed, score - toll)
        continue
      }

      passed = max(passed, bound)
    }

    if depth == 0 { break }
    depth -= 1
    stem = @stems[depth]
  }

  (@stem, @depth, @passed) = (stem, depth, passed)
  found
}
