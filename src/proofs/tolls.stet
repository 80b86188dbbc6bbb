// Why a tangent bounds an offer's surplus, and why a walk misses no group that it should find.
part of tolls

spec fn is_above_score(offer: Offer, base: Int, slope: Int) -> Bool {
  every spend: Spend {
    if offer.points(spend) > 0 {
      per_point * offer.points(spend) <= per_point * base + slope * spend
    }
  }
}

// The slope of a group's spend, less its tolls. It's `per_point` times that, so nothing is rounded.
spec fn excess(tolls: Tolls, cart: Cart, slope: Int, group: Mask) -> Int {
  opaque

  slope * cart.spend(group) - per_point * tolls.on(group)
}

// No part of these lines has an excess of more than this many points.
spec fn is_most_excess(tolls: Tolls, cart: Cart, slope: Int, lines: Mask, points: Int) -> Bool {
  every part: Mask {
    if is_within(part, lines) { excess(tolls, cart, slope, part) <= per_point * points }
  }
}

proof fn excess_of_none(tolls: Tolls, cart: Cart, slope: Int) {
  claim cart.spend(0) == 0 and tolls.on(0) == 0 and excess(tolls, cart, slope, 0) == 0
  claim is_most_excess(tolls, cart, slope, 0, 0)

  sum_of_none(cart.prices)
}

proof fn excess_of_part(tolls: Tolls, cart: Cart, slope: Int, part: Mask, group: Mask) {
  require is_within(part, group)
  claim cart.spend(group) == cart.spend(part) + cart.spend(group ^ part)
  claim tolls.on(group) == tolls.on(part) + tolls.on(group ^ part)
  claim excess(tolls, cart, slope, group)
    == excess(tolls, cart, slope, part) + excess(tolls, cart, slope, group ^ part)

  sum_of_part(cart.prices, part, group)
}

proof fn excess_with_line(
  tolls: Tolls,
  cart: Cart,
  slope: Slope,
  lines: Mask,
  points: Int,
  line: LineIndex,
  margin: Int,
) {
  require is_most_excess(tolls, cart, slope, lines, points)
  require cart.prices[line] * slope <= per_point * (margin + tolls.by_line[line])
  claim excess(tolls, cart, slope, 1 << line) <= per_point * margin
  claim is_most_excess(tolls, cart, slope, lines | (1 << line), points + max(margin, 0))

  sum_of_one(cart.prices, line)
  sum_of_one(tolls.by_line, line)
  prove every part: Mask {
    if is_within(part, lines | (1 << line)) {
      excess(tolls, cart, slope, part) <= per_point * (points + max(margin, 0))
    }
  } by {
    if is_within(1 << line, part) { excess_of_part(tolls, cart, slope, 1 << line, part) }
  }
}

pub spec fn Tangent.toll_floor(self, offer: Offer) -> Int {
  offer.minimum * @slope / per_point - (@ceiling - @base)
}

pub proof fn tangent_bounds(tangent: Tangent, tolls: Tolls, cart: Cart, offer: Offer, group: Mask) {
  require tangent.is_for(tolls, cart, offer), is_lean(cart, offer, group)
  claim tolls.surplus(cart, offer, group) <= tangent.ceiling
  claim tolls.on(group) >= tangent.toll_floor(offer)

  prove group & offer.eligible == group
  prove excess(tolls, cart, tangent.slope, group) <= per_point * (tangent.ceiling - tangent.base)
}

// Any other group has a lean part that's as good, or else scores nothing.
pub proof fn lean_groups_are_best(tolls: Tolls, cart: Cart, offer: Offer, limit: Int, group: Mask) {
  require limit >= 0
  require every lean: Mask {
    if is_lean(cart, offer, lean) { tolls.surplus(cart, offer, lean) <= limit }
  }

  decreases group
  claim tolls.surplus(cart, offer, group) <= limit

  if cart.worth(offer, group) == 0 or is_lean(cart, offer, group) { return }
  if not is_within(group, offer.eligible & cart.all()) {
    usable = group & (offer.eligible & cart.all())
    offers.only_the_cart_costs(cart, group & offer.eligible)
    prove usable & offer.eligible == (group & offer.eligible) & cart.all()
    sum_of_part(tolls.by_line, usable, group)
    lean_groups_are_best(tolls, cart, offer, limit, usable)
    return
  }

  prove every part: Mask {
    if is_within(part, group) and part != group and cart.spend(part) >= offer.enough {
      tolls.surplus(cart, offer, group) <= limit
    }
  } by {
    lean_groups_are_best(tolls, cart, offer, limit, part)
  }
}

// The steps from `first` on each have a line of their own, with its numbers and the running totals.
spec fn are_steps(terms: WalkTerms, steps: Steps, first: Int) -> Bool {
  0 <= first
    and steps[max_lines] == Step {}
    and every k in first..max_lines { is_step(terms, steps[k], steps[k + 1].lines_left) }
}

spec fn is_step(terms: WalkTerms, step: Step, later: Mask) -> Bool {
  opaque

  WalkTerms { tolls, cart, offer, tangent } = terms
  step.line != 0
    and step.line & (step.line - 1) == 0
    and step.line & later == 0
    and step.lines_left == step.line | later
    and is_within(step.lines_left, offer.eligible)
    and step.price == cart.spend(step.line)
    and step.toll == tolls.on(step.line)
    and step.margin.abs() <= 1 << 52
    and excess(tolls, cart, tangent.slope, step.line) <= per_point * step.margin
    and step.price_left == cart.spend(step.lines_left)
    and is_most_excess(tolls, cart, tangent.slope, step.lines_left, step.margin_left)
}

proof fn adds_a_step(terms: WalkTerms, before: Steps, steps: Steps, first: Int, line: LineIndex) {
  spec (step, later) = (steps[first], before[first + 1])

  require 0 <= first < max_lines, are_steps(terms, before, first + 1)
  require every k in first + 1..=max_lines { steps[k] == before[k] }
  require step.line == 1 << line, step.line & later.lines_left == 0
  require step.lines_left == step.line | later.lines_left,
    is_within(step.lines_left, terms.offer.eligible)
  require step.price == terms.cart.prices[line], step.toll == terms.tolls.by_line[line]
  require step.price * terms.tangent.slope <= per_point * (step.margin + step.toll)
  require step.margin.abs() <= 1 << 52
  require step.price_left == later.price_left + step.price
  require step.margin_left == later.margin_left + max(step.margin, 0)

  claim are_steps(terms, steps, first)

  WalkTerms { tolls, cart, tangent, .. } = terms
  excess_of_none(tolls, cart, tangent.slope)
  excess_with_line(
    tolls, cart, tangent.slope, later.lines_left, later.margin_left, line, step.margin,
  )
  sum_of_one(cart.prices, line)
  sum_of_one(tolls.by_line, line)
  sum_of_union(cart.prices, step.line, later.lines_left)
  prove is_step(terms, step, later.lines_left)
}

spec fn is_stem(terms: WalkTerms, steps: Steps, stem: Stem) -> Bool {
  opaque

  WalkTerms { tolls, cart, offer, tangent } = terms
  are_steps(terms, steps, stem.next)
    and tangent.is_for(tolls, cart, offer)
    and stem.group & steps[stem.next].lines_left == 0
    and is_within(stem.group, offer.eligible)
    and stem.spend == cart.spend(stem.group)
    and stem.toll == tolls.on(stem.group)
    and stem.reach.abs() <= (stem.next + 1) << 52
    and excess(tolls, cart, tangent.slope, stem.group) <= per_point * (stem.reach - tangent.base)
}

spec fn is_under_way(
  terms: WalkTerms,
  steps: Steps,
  stem: Stem,
  stems: [Stem; max_lines],
  depth: LineCount,
) -> Bool {
  is_stem(terms, steps, stem)
    and stem.next >= depth
    and every k in 0..depth { is_stem(terms, steps, stems[k]) and stems[k].next > k }
}

// The group is the stem's, with some of the lines that are left.
spec fn grows_into(steps: Steps, stem: Stem, group: Mask) -> Bool {
  adds_to(stem.group, steps[stem.next].lines_left, group)
}

spec fn adds_to(held: Mask, left: Mask, group: Mask) -> Bool {
  opaque

  group != held and group & ~left == held
}

spec fn is_ahead(
  steps: Steps,
  stem: Stem,
  stems: [Stem; max_lines],
  depth: LineCount,
  group: Mask,
) -> Bool {
  grows_into(steps, stem, group) or any k in 0..depth { grows_into(steps, stems[k], group) }
}

proof fn bounds_its_groups(terms: WalkTerms, steps: Steps, stem: Stem) {
  spec (tolls, cart, offer, step) = (terms.tolls, terms.cart, terms.offer, steps[stem.next])

  require is_stem(terms, steps, stem)

  claim every group: Mask {
    if is_lean(cart, offer, group) and grows_into(steps, stem, group) {
      stem.next < max_lines
        and stem.spend + step.price_left >= max(offer.minimum, 1)
        and tolls.surplus(cart, offer, group) <= stem.reach + step.margin_left
        and tolls.surplus(cart, offer, group) <= offer.cap * points_per_rupiah - 1 - stem.toll
    }
  } by {
    slope = terms.tangent.slope
    added = group ^ stem.group
    prove is_within(stem.group, group) and is_within(added, step.lines_left) and added != 0
    prove is_step(terms, step, steps[stem.next + 1].lines_left)
    prove group & offer.eligible == group
    excess_of_part(tolls, cart, slope, stem.group, group)
    sum_of_part(cart.prices, added, step.lines_left)
    prove per_point * cart.worth(offer, group)
      <= per_point * terms.tangent.base + slope * cart.spend(group)
  }
}

// A stem's groups either do without its next line, or have it.
proof fn forks(terms: WalkTerms, steps: Steps, stem: Stem, without: Stem) {
  spec (tolls, cart, offer, step) = (terms.tolls, terms.cart, terms.offer, steps[stem.next])
  spec (with_line, spend) = (stem.group | step.line, stem.spend + step.price)

  require is_stem(terms, steps, stem), stem.next < max_lines
  require without == Stem { ..stem, next: stem.next + 1 }

  claim is_stem(terms, steps, without)
  claim spend == cart.spend(with_line) and (stem.reach + step.margin).abs() <= 1 << 56
  claim cart.worth(offer, with_line) == offer.points(spend)
    and tolls.on(with_line) == stem.toll + step.toll
  claim every grown: Stem {
    is_sum = grown.spend == spend
      and grown.toll == stem.toll + step.toll
      and grown.reach == stem.reach + step.margin
    if grown.next == without.next and grown.group == with_line and is_sum {
      is_stem(terms, steps, grown)
    }
  }

  claim every group: Mask {
    if is_lean(cart, offer, group) and grows_into(steps, stem, group) {
      grows_into(steps, without, group)
        or (group == with_line and offer.points(spend) > 0)
        or (adds_to(with_line, steps[without.next].lines_left, group) and spend < offer.enough)
    }
  }

  later = steps[without.next].lines_left
  prove is_step(terms, step, later)
  prove is_within(stem.group, with_line) and with_line ^ stem.group == step.line
  prove with_line & offer.eligible == with_line and with_line & later == 0
  excess_of_part(tolls, cart, terms.tangent.slope, stem.group, with_line)
  prove every group: Mask {
    if grows_into(steps, stem, group) {
      grows_into(steps, without, group)
        or group == with_line
        or (adds_to(with_line, later, group) and is_within(with_line, group) and group != with_line)
    }
  } by {
    has_the_line_or_not(stem.group, step.line, later, group)
  }
}

proof fn has_the_line_or_not(stem: Mask, line: Mask, later: Mask, group: Mask) {
  require line & (line - 1) == 0, line & later == 0
  claim if group & ~(line | later) == stem {
    group & ~later == stem or (group & ~later == stem | line and is_within(stem | line, group))
  }
}

// The size of the whole tree of choices from a stem.
spec fn branches(stem: Stem) -> Int {
  claim result >= 1

  (2 << (max_lines - stem.next)) - 1
}

spec fn branches_of(stems: [Stem]) -> Int {
  claim result >= 0

  stems.sum(stem => branches(stem))
}
