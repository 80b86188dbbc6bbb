// Why a floor never overstates the regret that's to come, for all its rounding.
part of outlook

pub spec fn can_follow(
  shortlist: Shortlist,
  lines: Mask,
  allowance: Int,
  cart: Cart,
  lineup: Lineup,
  bound: Bound,
) -> Bool {
  bound.is_for(cart, lineup)
    and shortlist.has_trail(cart, lineup, bound)
    and lines == cart.all()
    and shortlist.trail.regret <= allowance
}

// With any purse that can pay this toll, the floor is at most the purse and what's due.
spec fn foresees(least: Regrets, scale: Scale, toll: Int, due: Int) -> Bool {
  every purse: Int {
    rounded = purse >> scale.purse_shift
    if purse >= toll and 0 <= rounded < purses {
      least[rounded] <= (purse + due) >> scale.regret_shift
    }
  }
}

spec fn is_right_from(
  regrets: [Regrets],
  scale: Scale,
  trail: Trail,
  tolls: Tolls,
  depth: Int,
) -> Bool {
  trail.needs.size == trail.dues.size
    and trail.needs.size <= regrets.size
    and every later, need in trail.needs {
      if later >= depth {
        foresees(regrets[later], scale, tolls.on(need), trail.dues[later])
      }
    }
}

spec fn is_after(after: After, later: Regrets, count: Int) -> Bool {
  every purse in 0..min(count, purses) {
    after[purses + purse] <= later[purse]
      and (purse == 0 or after[purses + purse] <= later[purse - 1])
  }
}

spec fn is_at_most(least: Regrets, rest: [u16], regret: Int) -> Bool {
  rest.size == purses and every purse in 0..purses { least[purse] <= rest[purse] + regret }
}

// The least regrets are no more than taking this option would make them.
spec fn allows_for(
  least: Regrets,
  scale: Scale,
  taken: Option,
  tolls: Tolls,
  later: Regrets,
  after: After,
) -> Bool {
  group = group_of(taken)
  (cost, regret) = (tolls.on(group) >> scale.purse_shift, regret_of(taken) >> scale.regret_shift)
  if group == 0 { return is_at_most(least, later, regret) }
  0 <= cost < purses and is_at_most(least, after[purses - cost..][..purses], regret)
}

proof fn shifting_keeps_order(a: Int, b: Int, shift: Shift) {
  claim if a <= b { a >> shift <= b >> shift }
}

proof fn shifting_a_sum(a: Int, b: Int, shift: Shift) {
  claim 0 <= ((a + b) >> shift) - (a >> shift) - (b >> shift) <= 1
}

proof fn step_is_foreseen(
  scale: Scale,
  shortlist: Shortlist,
  depth: Int,
  lines: Mask,
  allowance: Int,
  cart: Cart,
  lineup: Lineup,
  bound: Bound,
  least: Regrets,
  later: Regrets,
  after: After,
) {
  spec (trail, tolls) = (shortlist.trail, bound.tolls)
  spec taken = shortlist.options.get(trail.picks.get(depth) else 0) else 0

  require can_follow(shortlist, lines, allowance, cart, lineup, bound),
    0 <= depth < shortlist.levels.size
  require depth + 1 < min(trail.needs.size, trail.dues.size), is_after(after, later, purses)
  require foresees(later, scale, tolls.on(trail.needs[depth + 1]), trail.dues[depth + 1])
  require if shortlist.has_step(tolls, depth)
      and regret_of(taken) <= allowance
      and is_within(group_of(taken), lines) {
    allows_for(least, scale, taken, tolls, later, after)
  }

  claim foresees(least, scale, tolls.on(trail.needs[depth]), trail.dues[depth])

  shortlist.step_facts(cart, lineup, bound, depth)
  (group, regret) = (group_of(taken), regret_of(taken))
  toll = tolls.on(group)
  prove allows_for(least, scale, taken, tolls, later, after)
  groups.sum_of_none(tolls.by_line)
  prove every purse: Int {
    rounded = purse >> scale.purse_shift
    if purse >= tolls.on(trail.needs[depth]) and 0 <= rounded < purses {
      least[rounded] <= (purse + trail.dues[depth]) >> scale.regret_shift
    }
  } by {
    rest = purse - toll
    shifting_a_sum(rest, toll, scale.purse_shift)
    shifting_a_sum(rest + trail.dues[depth + 1], regret, scale.regret_shift)
  }
}

spec fn Scale.lowered(self, purse: Int, floor: Int, start: Int) -> Int {
  opaque

  max(floor, start + (purse << @purse_shift)) >> @regret_shift
}

proof fn lowering_foresees(
  least: Regrets,
  scale: Scale,
  least_toll: Int,
  floor: Int,
  start: Int,
  toll: Int,
  due: Int,
) {
  require 0 <= least_toll <= toll, floor <= toll + due, start <= due
  require every purse in 0..purses {
    if purse >= least_toll >> scale.purse_shift {
      least[purse] <= scale.lowered(purse, floor, start)
    }
  }

  claim foresees(least, scale, toll, due)
}

spec fn is_in_memory(memory: [Int], depth: Size, left: Mask, regret: Int) -> Bool {
  if depth > max_depth { return false }
  place = depth * (1 << max_lines) + left
  entry = memory.get(bucket_of(place)) else return false
  entry >> regret_room == place and entry - (place << regret_room) <= regret
}

proof fn entry_has_both(place: Int, regret: Int) {
  require 0 <= place < 1 << (63 - regret_room), -(1 << 63) <= regret <= max_gap

  spec entry = (place << regret_room) | regret
  claim if regret < 0 { entry < 0 } else { entry == (place << regret_room) + regret }
}

proof fn keeping_top_bits(number: Int, bits: Int, shift: Shift) {
  require 0 <= number < 1 << 56, 0 < bits <= regret_bits, shift == max(0, number.bit_width() - bits)
  claim number >> shift < 1 << bits and shift <= 56 - bits
}
