// Why a best division is on the shortlist, if its regret is within the gap.
//
// The proofs follow one such division. A slot's debt is its best surplus less its score in that
// division, so its regret is its debt plus its group's tolls.
part of shortlist

// A way through the levels. At each depth it takes the option that `picks` says. From there on, the
// levels and the last slot need the lines in `needs`, and their debts come to `dues`.
pub spec data Trail { picks: List<Int>, needs: List<Mask>, dues: List<Int>, regret: Int }

pub spec fn Shortlist.has_trail(self, cart: Cart, lineup: Lineup, bound: Bound) -> Bool {
  opaque

  (trail, end) = (@trail, @levels.size)
  trail.picks.size == end
    and trail.needs.size == end + 1
    and trail.dues.size == end + 1
    and is_within(trail.needs[0], cart.all())
    and @fixed_regret >= 0
    and @fixed_regret + bound.tolls.on(cart.all()) + trail.dues[0] <= trail.regret
    and (every depth in 0..=end {
      0 <= trail.dues[depth] + bound.tolls.on(trail.needs[depth]) <= trail.regret - @fixed_regret
    })
    and (every depth in 0..end { @has_step(bound.tolls, depth) })
    and is_last_share(@last, trail.needs[end], trail.dues[end], cart, lineup, bound)
}

// The trail's option is in the level, after those with less regret, and leads on to the next.
pub spec fn Shortlist.has_step(self, tolls: Tolls, depth: Int) -> Bool {
  opaque

  trail = @trail
  if not 0
      <= depth
      < min(min(@levels.size, trail.picks.size), min(trail.needs.size, trail.dues.size) - 1) {
    return false
  }

  (level, pick) = (@levels[depth], trail.picks[depth])
  if not level.start <= pick < level.end <= min(@options.size, @groups.size) { return false }
  (group, regret) = (group_of(@options[pick]), regret_of(@options[pick]))
  @groups[pick] == group
    and (every earlier in level.start..pick { @options[earlier] <= @options[pick] })
    and group & trail.needs[depth + 1] == 0
    and trail.needs[depth] == group | trail.needs[depth + 1]
    and regret >= 0
    and trail.dues[depth] == regret - tolls.on(group) + trail.dues[depth + 1]
}

// The last slot has this group, and this debt.
pub spec fn is_last_share(
  last: LastSlot?,
  group: Mask,
  debt: Int,
  cart: Cart,
  lineup: Lineup,
  bound: Bound,
) -> Bool {
  opaque

  kept = last else return group == 0 and debt == 0
  best = bound.surpluses.get(kept.slot) else return false
  is_within(group, kept.eligible)
    and (debt == best or any contender in lineup.contenders {
      contender.slot == kept.slot
        and kept.offers.has(contender.offer)
        and is_lean(cart, contender.offer, group)
        and debt == best - cart.worth(contender.offer, group)
    })
}

spec data Ideal { groups: List<Mask>, debts: List<Int> }

spec fn ideal_of(cart: Cart, lineup: Lineup, bound: Bound) -> Ideal {
  opaque

  groups = optimum.ideal(cart, lineup.slots(), cart.all())
  debts = range_list(0, groups.size).map(slot => {
    (bound.surpluses.get(slot) else 0)
      - gain(cart, lineup.slots().get(slot) else [], groups.get(slot) else 0)
  })

  Ideal { groups, debts }
}

spec fn Ideal.group(self, slot: Int?) -> Mask {
  if slot is some(i) { @groups.get(i) else 0 } else { 0 }
}

spec fn Ideal.debt(self, slot: Int?) -> Int {
  if slot is some(i) { @debts.get(i) else 0 } else { 0 }
}

// The option that the slot needs.
spec fn Ideal.wish(self, tolls: Tolls, slot: Int) -> Int {
  (@debt(slot) + tolls.on(@group(slot))) * (1 << max_lines) + @group(slot)
}

spec fn Ideal.is_sound(self, cart: Cart, lineup: Lineup, bound: Bound) -> Bool {
  least = bound.score - lineup.best(cart)
  @groups.size == bound.surpluses.size
    and @debts.size == @groups.size
    and is_division(@groups, cart.all())
    and bound.tolls.on(cart.all()) + @debts.sum() == least
    and every slot, group in @groups {
      0 <= @debts[slot] + bound.tolls.on(group) <= least
        and has_taker(cart, lineup, slot, group, bound.surpluses[slot] - @debts[slot])
    }
}

// One of the slot's offers makes this score on the group, and needs all of it.
spec fn has_taker(cart: Cart, lineup: Lineup, slot: Int, group: Mask, score: Int) -> Bool {
  opaque

  if group == 0 { return score == 0 }
  any contender in lineup.contenders {
    contender.slot == slot
      and is_lean(cart, contender.offer, group)
      and cart.worth(contender.offer, group) == score
  }
}

proof fn needed_groups_are_lean(cart: Cart, lineup: Lineup, slot: Int, group: Mask) {
  require 0 <= slot < lineup.slots().size, is_within(group, cart.all())
  require needs_every_line(cart, lineup.slots()[slot], group)

  spec score = gain(cart, lineup.slots()[slot], group)
  claim has_taker(cart, lineup, slot, group, score)

  sum_of_none(cart.prices)
  if group == 0 { return }
  members = lineup.slots()[slot]
  prove gain(cart, members, 0) < score
  if members.first_where(offer => cart.worth(offer, group) == score) is some(offer) {
    offers.only_eligible_lines_score(cart, offer, group)
    prove is_within(group, offer.eligible)
    prove every part: Mask {
      if is_within(part, group) and part != group { cart.spend(part) < offer.enough }
    } by {
      prove part & offer.eligible == part
      prove cart.worth(offer, part) <= gain(cart, members, part) < score
    }

    prove is_lean(cart, offer, group)
  }
}

proof fn division_pays_at_most_all_tolls(tolls: Tolls, groups: [Mask], lines: Mask) {
  require is_division(groups, lines)
  claim groups.sum(group => tolls.on(group)) <= tolls.on(lines)

  if groups.size == 0 { return }
  last = groups.size - 1
  division_pays_at_most_all_tolls(tolls, groups[..last], lines ^ groups[last])
  sum_of_part(tolls.by_line, groups[last], lines)
}

proof fn no_regret_is_above_all(tolls: Tolls, groups: [Mask], debts: [Int]) {
  require groups.size == debts.size, every i, debt in debts { debt + tolls.on(groups[i]) >= 0 }

  spec all = debts.sum() + groups.sum(group => tolls.on(group))
  claim all >= 0 and every i, debt in debts { debt + tolls.on(groups[i]) <= all }

  if groups.size > 0 {
    no_regret_is_above_all(tolls, groups[..groups.size - 1], debts[..groups.size - 1])
  }
}

proof fn debts_add_up(
  cart: Cart,
  slots: [optimum.Slot],
  groups: [Mask],
  surpluses: [Int],
  debts: [Int],
) {
  require groups.size == slots.size, surpluses.size == slots.size, debts.size == slots.size
  require every i, debt in debts { debt == surpluses[i] - gain(cart, slots[i], groups[i]) }
  claim debts.sum() == surpluses.sum() - optimum.total(cart, slots, groups)

  if slots.size == 0 { return }
  last = slots.size - 1
  debts_add_up(cart, slots[..last], groups[..last], surpluses[..last], debts[..last])
}

proof fn ideal_is_sound(cart: Cart, lineup: Lineup, bound: Bound) {
  require bound.is_for(cart, lineup)
  claim ideal_of(cart, lineup, bound).is_sound(cart, lineup, bound)

  (slots, ideal) = (lineup.slots(), ideal_of(cart, lineup, bound))
  unfold ideal_of(cart, lineup, bound)
  optimum.ideal_is_best(cart, slots, cart.all())
  prove every i, debt in ideal.debts {
    debt == bound.surpluses[i] - gain(cart, slots[i], ideal.groups[i])
  }

  debts_add_up(cart, slots, ideal.groups, bound.surpluses, ideal.debts)
  prove every i, debt in ideal.debts { debt + bound.tolls.on(ideal.groups[i]) >= 0 }
  no_regret_is_above_all(bound.tolls, ideal.groups, ideal.debts)
  division_pays_at_most_all_tolls(bound.tolls, ideal.groups, cart.all())
  prove every slot, group in ideal.groups {
    has_taker(cart, lineup, slot, group, bound.surpluses[slot] - ideal.debts[slot])
  } by {
    needed_groups_are_lean(cart, lineup, slot, group)
  }
}

spec fn has_option(options: [Option], group: Mask, regret: Int) -> Bool {
  any listed in options { listed == regret * (1 << max_lines) + group }
}

// Each of the contender's lean groups that's within the gap is among the options.
spec fn has_options(
  options: [Option],
  contender: lineup.Contender,
  gap: Int,
  cart: Cart,
  bound: Bound,
) -> Bool {
  every lean: Mask {
    regret = (bound.surpluses.get(contender.slot) else 0)
      - bound.tolls.surplus(cart, contender.offer, lean)
    if is_lean(cart, contender.offer, lean) and regret <= gap { has_option(options, lean, regret) }
  }
}

proof fn slot_is_listed(
  cart: Cart,
  lineup: Lineup,
  bound: Bound,
  ideal: Ideal,
  slot: Int,
  gap: Int,
  options: [Option],
) {
  require ideal.is_sound(cart, lineup, bound), 0 <= slot < ideal.groups.size
  require every contender in lineup.contenders {
    if contender.slot == slot { has_options(options, contender, gap, cart, bound) }
  }

  spec (wish, best) = (ideal.wish(bound.tolls, slot), bound.surpluses[slot])
  claim if bound.score - lineup.best(cart) <= gap {
    (any listed in options { listed == wish })
      or (ideal.debts[slot] == best and best <= gap and wish == best * (1 << max_lines))
  }

  unfold has_taker(cart, lineup, slot, ideal.groups[slot], best - ideal.debts[slot])
}

// The levels are for different slots, which are below `count` and aren't the last slot.
spec fn are_levels(levels: [Level], options: [Option], count: Int, last: Size?) -> Bool {
  levels.all_distinct(level => level.slot) and every level in levels {
    level.slot < count and level.slot != last and level.start <= level.end <= options.size
  }
}

spec fn lists(options: [Option], level: Level, wish: Int) -> Bool {
  level.start <= level.end <= options.size and is_sorted_with(options[level.start..level.end], wish)
}

spec fn is_sorted_with(options: [Option], wish: Int) -> Bool {
  opaque

  (any listed in options { listed == wish }) and every j, listed in options {
    every i in 0..j { options[i] <= listed }
  }
}

spec fn debt_of_levels(ideal: Ideal, levels: [Level]) -> Int {
  levels.sum(level => ideal.debt(level.slot))
}

spec fn debt_before(ideal: Ideal, last: Size?, count: Int) -> Int {
  if last is some(slot) and slot < count { ideal.debt(slot) } else { 0 }
}

// Of the first `count` contenders, the last slot keeps each of its own that could be within the
// gap.
spec fn LastSlot.keeps_all_within(
  self,
  gap: Int,
  lineup: Lineup,
  bound: Bound,
  count: Int,
) -> Bool {
  @slot < bound.surpluses.size and every i, contender in lineup.contenders {
    if i < min(count, bound.tangents.size)
        and contender.slot == @slot
        and bound.tangents[i].ceiling >= bound.surpluses[@slot] - gap {
      @offers.has(contender.offer) and is_within(contender.offer.eligible, @eligible)
    }
  }
}

spec fn need_from(ideal: Ideal, levels: [Level], last: Size?, depth: Int) -> Mask {
  opaque

  decreases levels.size - depth

  if not 0 <= depth < levels.size { return ideal.group(last) }
  ideal.group(levels[depth].slot) | need_from(ideal, levels, last, depth + 1)
}

spec fn due_from(ideal: Ideal, levels: [Level], last: Size?, depth: Int) -> Int {
  opaque

  decreases levels.size - depth

  if not 0 <= depth < levels.size { return ideal.debt(last) }
  ideal.debt(levels[depth].slot) + due_from(ideal, levels, last, depth + 1)
}

spec fn pick_in(options: [Option], level: Level, wish: Int) -> Int {
  opaque

  claim if lists(options, level, wish) {
    level.start <= result < level.end
      and options[result] == wish
      and every earlier in level.start..result { options[earlier] <= wish }
  }

  if not level.start <= level.end <= options.size { return 0 }
  level.start + (options[level.start..level.end].find_where(listed => listed == wish) else 0)
}

spec fn trail_of(
  ideal: Ideal,
  tolls: Tolls,
  options: [Option],
  levels: [Level],
  last: Size?,
  regret: Int,
) -> Trail {
  opaque

  claim result.regret == regret and result.picks.size == levels.size
  claim result.needs.size == levels.size + 1 and result.dues.size == levels.size + 1
  claim every depth, level in levels {
    result.picks[depth] == pick_in(options, level, ideal.wish(tolls, level.slot))
  }

  claim every depth, need in result.needs { need == need_from(ideal, levels, last, depth) }
  claim every depth, due in result.dues { due == due_from(ideal, levels, last, depth) }

  depths = range_list(0, levels.size + 1)
  Trail {
    picks: levels.map(level => pick_in(options, level, ideal.wish(tolls, level.slot))),
    needs: depths.map(depth => need_from(ideal, levels, last, depth)),
    dues: depths.map(depth => due_from(ideal, levels, last, depth)),
    regret,
  }
}

// What's needed from some depth on shares no line with any other slot's group.
proof fn needs_are_apart(
  ideal: Ideal,
  lines: Mask,
  levels: [Level],
  last: Size?,
  depth: Int,
  slot: Int,
) {
  require is_division(ideal.groups, lines), 0 <= depth <= levels.size
  require last is not some(other) or other != slot
  require every later in depth..levels.size { levels[later].slot != slot }
  decreases levels.size - depth
  claim is_within(need_from(ideal, levels, last, depth), lines)
  claim ideal.group(slot) & need_from(ideal, levels, last, depth) == 0

  if depth < levels.size {
    needs_are_apart(ideal, lines, levels, last, depth + 1, slot)
    prove ideal.group(slot) & ideal.group(levels[depth].slot) == 0
  }
}

// The regret that's still to come only falls along the way.
proof fn dues_fall(
  ideal: Ideal,
  tolls: Tolls,
  lines: Mask,
  levels: [Level],
  last: Size?,
  depth: Int,
) {
  require is_division(ideal.groups, lines), 0 <= depth <= levels.size
  require ideal.debts.size == ideal.groups.size
  require every slot, group in ideal.groups { ideal.debts[slot] + tolls.on(group) >= 0 }
  require levels.all_distinct(level => level.slot), every level in levels { level.slot != last }
  decreases levels.size - depth
  claim due_from(ideal, levels, last, depth)
    == debt_of_levels(ideal, levels[depth..]) + ideal.debt(last)
  claim every later in depth..=levels.size {
    0
      <= due_from(ideal, levels, last, later) + tolls.on(need_from(ideal, levels, last, later))
      <= due_from(ideal, levels, last, depth) + tolls.on(need_from(ideal, levels, last, depth))
  }

  if depth < levels.size {
    slot = levels[depth].slot
    dues_fall(ideal, tolls, lines, levels, last, depth + 1)
    needs_are_apart(ideal, lines, levels, last, depth + 1, slot)
    sum_of_union(tolls.by_line, ideal.group(slot), need_from(ideal, levels, last, depth + 1))
  }
}

proof fn ideal_makes_a_trail(
  listed: Shortlist,
  cart: Cart,
  lineup: Lineup,
  bound: Bound,
  ideal: Ideal,
  gap: Int,
) {
  spec (levels, options, last) = (listed.levels, listed.options, listed.last?.slot)
  spec least = bound.score - lineup.best(cart)

  require bound.is_for(cart, lineup), ideal.is_sound(cart, lineup, bound), least <= gap
  require listed.trail == trail_of(ideal, bound.tolls, options, levels, last, least)
  require are_levels(levels, options, ideal.groups.size, last)
  require every level in levels { lists(options, level, ideal.wish(bound.tolls, level.slot)) }
  require listed.groups.size >= options.size,
    every i, each in options { listed.groups[i] == group_of(each) }
  require listed.last is not some(kept)
    or kept.keeps_all_within(gap, lineup, bound, lineup.contenders.size)
  require listed.fixed_regret >= 0
  require listed.fixed_regret + debt_of_levels(ideal, levels) + ideal.debt(last)
    == ideal.debts.sum()

  claim listed.has_trail(cart, lineup, bound)

  (trail, end) = (listed.trail, levels.size)
  dues_fall(ideal, bound.tolls, cart.all(), levels, last, 0)
  needs_are_apart(ideal, cart.all(), levels, last, 0, -1)
  sum_of_part(bound.tolls.by_line, trail.needs[0], cart.all())
  prove every depth in 0..end { listed.has_step(bound.tolls, depth) } by {
    (slot, pick) = (levels[depth].slot, trail.picks[depth])
    needs_are_apart(ideal, cart.all(), levels, last, depth + 1, slot)
    unfold need_from(ideal, levels, last, depth)
    prove group_of(options[pick]) == ideal.group(slot)
  }

  last_slot_is_kept(listed.last, cart, lineup, bound, ideal, gap)
}

proof fn last_slot_is_kept(
  last: LastSlot?,
  cart: Cart,
  lineup: Lineup,
  bound: Bound,
  ideal: Ideal,
  gap: Int,
) {
  require bound.is_for(cart, lineup), ideal.is_sound(cart, lineup, bound)
  require bound.score - lineup.best(cart) <= gap
  require last is not some(kept)
    or kept.keeps_all_within(gap, lineup, bound, lineup.contenders.size)
  claim is_last_share(last, ideal.group(last?.slot), ideal.debt(last?.slot), cart, lineup, bound)

  if last is some(kept) {
    (group, score) = (ideal.groups[kept.slot], bound.surpluses[kept.slot] - ideal.debts[kept.slot])
    unfold has_taker(cart, lineup, kept.slot, group, score)
    prove every i, contender in lineup.contenders {
      if contender.slot == kept.slot
          and is_lean(cart, contender.offer, group)
          and cart.worth(contender.offer, group) == score {
        kept.offers.has(contender.offer) and is_within(group, kept.eligible)
      }
    } by {
      tolls.tangent_bounds(bound.tangents[i], bound.tolls, cart, contender.offer, group)
    }
  }
}

// What the trail's option at one depth is like.
pub proof fn Shortlist.step_facts(self, cart: Cart, lineup: Lineup, bound: Bound, depth: Int) {
  require @has_trail(cart, lineup, bound), 0 <= depth < @levels.size

  spec (trail, tolls) = (@trail, bound.tolls)

  decreases depth

  claim @has_step(tolls, depth)
    and depth < trail.picks.size
    and depth + 1 < min(trail.needs.size, trail.dues.size)
  claim @levels[depth].start
    <= trail.picks[depth]
    < @levels[depth].end
    <= min(@options.size, @groups.size)
  claim {
    (group, regret) =
      (group_of(@options[trail.picks[depth]]), regret_of(@options[trail.picks[depth]]))
    is_within(trail.needs[depth], cart.all())
      and is_within(group, cart.all())
      and 0 <= regret <= trail.regret - @fixed_regret
      and regret <= trail.regret
      and tolls.on(trail.needs[depth]) == tolls.on(group) + tolls.on(trail.needs[depth + 1])
      and trail.dues[depth] == regret - tolls.on(group) + trail.dues[depth + 1]
  }

  if depth > 0 { @step_facts(cart, lineup, bound, depth - 1) }

  sum_of_union(tolls.by_line, group_of(@options[trail.picks[depth]]), trail.needs[depth + 1])
}
