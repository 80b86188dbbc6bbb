// Why a search that doesn't run out of steps finds a best division, if that's on its shortlist.
//
// A search is "on track" when it could follow the rest of the shortlist's trail, and end with no
// more regret than the trail has. Until it has found a division that good, the deepest level at
// which it's been on track has yet to try the trail's option, and nothing will rule that one out.
part of packing

spec fn Packer.can_find_best(self, allowance: Int) -> Bool {
  allowance <= max_gap and can_follow(@shortlist, @unsettled, allowance, @cart, @lineup, @bound)
}

spec fn is_as_low(found: Int?, regret: Int) -> Bool { found is some(least) and least <= regret }

// `most` is the most regret that's still of interest.
spec fn is_allowance(most: Int, found: Int?, allowance: Int) -> Bool {
  if found is some(least) { least - 1 <= most <= least <= allowance } else { most == allowance }
}

spec fn is_on_track(trail: Trail, tolls: Tolls, depth: Int, left: Mask, regret: Int) -> Bool {
  0 <= depth < min(trail.needs.size, trail.dues.size)
    and is_within(trail.needs[depth], left)
    and regret + tolls.on(left) + trail.dues[depth] <= trail.regret
}

spec fn is_pending(frame: Frame, trail: Trail, tolls: Tolls, depth: Int) -> Bool {
  is_on_track(trail, tolls, depth, frame.left, frame.regret)
    and is_untried(frame.start, frame.window, frame.fits, trail.picks.get(depth) else 0)
}

spec fn is_untried(start: Int, window: Int, fits: u32, pick: Int) -> Bool {
  start <= window <= pick and (pick >= window + window_size or has_bit32(fits, pick - window))
}

// The memory has no visit to this depth that was on track.
spec fn is_unvisited(outlook: Outlook, trail: Trail, tolls: Tolls, depth: Size) -> Bool {
  opaque

  every left: Mask {
    every regret: Int {
      if is_on_track(trail, tolls, depth, left, regret) {
        not outlook.remembers(depth, left, regret)
      }
    }
  }
}

// The frames and the outlook will let the search follow the trail down from this depth.
spec fn Packer.is_ready(self, reached: Int) -> Bool {
  (trail, tolls) = (@shortlist.trail, @bound.tolls)
  are_laid_out(@frames, @shortlist.levels, trail, 0)
    and if @has_outlook {
      @frames.size <= outlook.max_depth
        and @outlook.is_right_about(trail, tolls)
        and every depth in 1..=outlook.max_depth {
          if depth > reached { is_unvisited(@outlook, trail, tolls, depth) }
        }
    }
}

spec fn are_laid_out(frames: [Frame], levels: [Level], trail: Trail, first: Int) -> Bool {
  frames.size == levels.size and every depth, frame in frames {
    if depth >= first {
      frame.start == levels[depth].start
        and frame.end == levels[depth].end
        and frame.limit == no_limit
        and is_within(trail.needs.get(depth + 1) else 0, frame.wanted_later)
    }
  }
}

// Only this depth's frame differs, and only in where it stands.
spec fn are_alike_but_for(frames: [Frame], before: [Frame], depth: Int) -> Bool {
  frames.size == before.size and 0 <= depth < frames.size and every i, frame in frames {
    was = before[i]
    if i == depth {
      frame.start == was.start
        and frame.end == was.end
        and frame.limit == was.limit
        and frame.wanted_later == was.wanted_later
    } else {
      frame == was
    }
  }
}

spec fn fits_in(group: u16, left: Mask, limit: u16) -> Bool {
  group & ~u16(left) == 0 and group < limit
}

proof fn tries_in_order(fits: u32, k: Int) {
  require fits != 0
  claim fits.trailing_zeros() < window_size
  claim if 0 <= k < window_size and has_bit32(fits, k) {
    fits.trailing_zeros() == k or (fits.trailing_zeros() < k and has_bit32(fits & (fits - 1), k))
  }
}

proof fn starts_on_track(
  listed: Shortlist,
  cart: Cart,
  lineup: Lineup,
  bound: Bound,
  wanted: Mask,
  left: Mask,
  regret: Int,
) {
  require listed.has_trail(cart, lineup, bound), is_within(listed.trail.needs.get(0) else 0, wanted)
  require left == cart.all() & wanted,
    regret == listed.fixed_regret + bound.tolls.on(cart.all() ^ left)
  claim is_on_track(listed.trail, bound.tolls, 0, left, regret) and regret <= listed.trail.regret

  sum_of_part(bound.tolls.by_line, left, cart.all())
  sum_of_part(bound.tolls.by_line, listed.trail.needs[0], left)
}

proof fn option_is_in_reach(
  listed: Shortlist,
  cart: Cart,
  lineup: Lineup,
  bound: Bound,
  depth: Int,
  too_much: Int,
) {
  spec (trail, level) = (listed.trail, listed.levels[depth])
  spec pick = trail.picks.get(depth) else 0
  spec group = group_of(listed.options.get(pick) else 0)

  require listed.has_trail(cart, lineup, bound), 0 <= depth < listed.levels.size
  require too_much >= (trail.regret - listed.fixed_regret + 1) * (1 << max_lines)

  claim level.start <= pick < level.end <= listed.options.size
  claim every at in level.start..=pick { listed.options[at] < too_much }
  claim group & ~cart.all() == 0
  claim (trail.needs.get(depth) else 0) == group | (trail.needs.get(depth + 1) else 0)

  listed.step_facts(cart, lineup, bound, depth)
}

proof fn option_fits(
  listed: Shortlist,
  cart: Cart,
  lineup: Lineup,
  bound: Bound,
  depth: Int,
  left: Mask,
  regret: Int,
) {
  spec (trail, level) = (listed.trail, listed.levels[depth])
  spec pick = trail.picks.get(depth) else 0

  require listed.has_trail(cart, lineup, bound), 0 <= depth < listed.levels.size
  require is_on_track(trail, bound.tolls, depth, left, regret)

  claim level.start <= pick < level.end <= min(listed.options.size, listed.groups.size)
  claim fits_in(listed.groups[pick], left, no_limit)
  claim every at in level.start..=pick {
    listed.options[at] < (trail.regret - regret + 1) * (1 << max_lines)
  }

  listed.step_facts(cart, lineup, bound, depth)
  sum_of_part(bound.tolls.by_line, trail.needs[depth], left)
}

proof fn option_stays_on_track(
  listed: Shortlist,
  cart: Cart,
  lineup: Lineup,
  bound: Bound,
  depth: Int,
  frame: Frame,
) {
  spec (trail, tolls) = (listed.trail, bound.tolls)
  spec taken = listed.options.get(trail.picks.get(depth) else 0) else 0
  spec rest = frame.left ^ group_of(taken)
  spec left = rest & frame.wanted_later
  spec regret = frame.regret + regret_of(taken) + tolls.on(rest) - tolls.on(left)

  require listed.has_trail(cart, lineup, bound), 0 <= depth < listed.levels.size
  require is_on_track(trail, tolls, depth, frame.left, frame.regret)
  require is_within(trail.needs.get(depth + 1) else 0, frame.wanted_later)

  claim is_on_track(trail, tolls, depth + 1, left, regret) and regret <= trail.regret
  claim tolls.on(left) >= tolls.on(trail.needs[depth + 1])

  listed.step_facts(cart, lineup, bound, depth)
  prove is_within(group_of(taken), frame.left) and is_within(trail.needs[depth + 1], left)
  sum_of_part(tolls.by_line, group_of(taken), frame.left)
}

// On any lines that have what the last slot needs, it can do as well as it does on the trail.
proof fn trail_ends(listed: Shortlist, cart: Cart, lineup: Lineup, bound: Bound, left: Mask) {
  spec end = listed.levels.size
  spec (need, due) = (listed.trail.needs.get(end) else 0, listed.trail.dues.get(end) else 0)

  require listed.has_trail(cart, lineup, bound), is_within(need, left)

  claim if listed.last is some(last) {
    best = bound.surpluses.get(last.slot) else 0
    due == best or any offer in last.offers { cart.worth(offer, left) >= best - due }
  } else {
    due == 0
  }

  prove every contender in lineup.contenders {
    cart.worth(contender.offer, need) <= cart.worth(contender.offer, left)
  } by {
    offers.more_lines_score_no_less(cart, contender.offer, need, left)
  }
}
