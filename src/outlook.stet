// Two more ways to cut a search short, which are only worth setting up once it has proved long.
//
// One is a memory of where the search has been. The other is a floor on the regret that's still
// to come. The bound is loose when a slot wants more lines than the others leave it, and so the
// floor treats the lines that are left as a purse of tolls, which the later slots have to share.
import ./bound { Bound }
import ./groups { is_within }
import ./lineup { Lineup }
import ./offers { Cart, points_per_rupiah }
import ./shortlist { Option, Shortlist, Trail, group_of, is_last_share, max_gap, regret_of }
import ./submasks { Mask }
import ./terms { max_lines }
import ./tolls { Tolls, is_lean }

part proofs/outlook

// Purses are rounded down to this many sizes, and regrets to 15 bits, so that a floor is a few
// vectors. Two regrets can then be added in a u16.
const purse_bits = 8
const purses = 1 << purse_bits
const regret_bits = 15
const hopeless = (1 << regret_bits) - 1
type Regrets = [u16; purses]
type After = [u16; 2 * purses]

const memory_bits = 12

pub type Outlook {
  // least_regrets[depth][purse] is for the levels from that depth on, and the last slot.
  least_regrets: List<Regrets> = [],
  scale: Scale = Scale {},
  // Each entry has a depth, the lines that were left and the regret, from the highest bits down.
  // A new entry pushes out whichever was in its place.
  memory: List<Int> = [],
}

// How many low bits are dropped from a purse, and from a regret.
data Scale { purse_shift: Shift = 0, regret_shift: Shift = 0 }
type Shift = Int where 0 <= it < 63

// The depth has to fit in an entry, above the other two parts.
const regret_room = 37
pub const max_depth = (1 << (63 - max_lines - regret_room)) - 1

pub fn Outlook.new() -> Outlook { Outlook {} }

// No floor is above the regret that's really to come on the trail.
pub spec fn Outlook.is_right_about(self, trail: Trail, tolls: Tolls) -> Bool {
  is_right_from(@least_regrets, @scale, trail, tolls, 0)
}

// The search has been at this depth with these lines, and no more regret than this.
pub spec fn Outlook.remembers(self, depth: Size, left: Mask, regret: Int) -> Bool {
  is_in_memory(@memory, depth, left, regret)
}

// It has a floor for each of this many levels and the last slot, with any purse up to this.
pub spec fn Outlook.covers(self, level_count: Int, purse: Int) -> Bool {
  level_count <= max_depth
    and level_count < @least_regrets.size
    and @memory.size == 1 << memory_bits
    and purse >> @scale.purse_shift < purses
    and @scale.regret_shift <= regret_room
}

// Prepares for a search of these lines that allows no more regret than this.
pub simd fn Outlook.prepare(
  edit self,
  shortlist: Shortlist,
  lines: Mask,
  allowance: Int,
  cart: Cart,
  lineup: Lineup,
  bound: Bound,
) {
  require 0 <= allowance <= max_gap, shortlist.levels.size <= max_depth
  proved require bound.is_for(cart, lineup), shortlist.is_in_range(lineup)
  spec is_on_trail = can_follow(shortlist, lines, allowance, cart, lineup, bound)
  claim never panics
  claim @covers(shortlist.levels.size, bound.tolls.on(lines))
  claim if is_on_trail { @is_right_about(shortlist.trail, bound.tolls) }
  claim every depth in 1..=max_depth {
    every left: Mask {
      every regret: Int { not @remembers(depth, left, regret) }
    }
  }

  @memory.clear()
  @memory.grow_to(1 << memory_bits, 0)
  scale = Scale {
    purse_shift: max(0, bound.tolls.of_group(lines).bit_width() - purse_bits),
    regret_shift: max(0, allowance.bit_width() + 1 - regret_bits),
  }

  @scale = scale
  proof keeping_top_bits(bound.tolls.on(lines), purse_bits, scale.purse_shift)
  end = shortlist.levels.size
  @least_regrets.grow_to(end + 1, [0; purses])
  @least_regrets[end] = scale.last_regrets(shortlist, allowance, cart, lineup, bound)

  // This is what comes after a group, with a purse that's too small in front. Rounding down the
  // group's toll and the purse can leave either of two purses.
  var after = [u16(hopeless); 2 * purses]
  for depth in reverse 0..end {
    invariant if is_on_trail {
      is_right_from(@least_regrets, scale, shortlist.trail, bound.tolls, depth)
    }

    later = @least_regrets[depth + 1]
    after[purses] = later[0]
    for purse in 1..purses { after[purses + purse] = min(later[purse - 1], later[purse]) }

    least = scale.level_regrets(shortlist, depth, lines, allowance, bound.tolls, later, after)
    proof if is_on_trail {
      step_is_foreseen(
        scale, shortlist, depth, lines, allowance, cart, lineup, bound, least, later, after,
      )
    }

    @least_regrets[depth] = least
  }
}

// Returns the least regret for each purse at one level, given those at the next.
inline fn Scale.level_regrets(
  self,
  shortlist: Shortlist,
  depth: Size,
  lines: Mask,
  allowance: Int,
  tolls: Tolls,
  later: Regrets,
  after: After,
) -> Regrets {
  proved require any lineup: Lineup { shortlist.is_in_range(lineup) }
  proved require depth < shortlist.levels.size
  proved require tolls.on(lines) >> @purse_shift < purses, allowance >> @regret_shift <= hopeless
  spec pick = shortlist.trail.picks.get(depth) else 0
  spec taken = shortlist.options.get(pick) else 0
  spec is_open = shortlist.has_step(tolls, depth)
    and regret_of(taken) <= allowance
    and is_within(group_of(taken), lines)
  claim never panics
  claim if is_open { allows_for(result, self, taken, tolls, later, after) }

  level = shortlist.levels[depth]
  var least = [u16(hopeless); purses], is_covered = [false; purses]
  for k, option in shortlist.options[level.start..level.end] {
    invariant if is_open and level.start + k > pick {
      allows_for(least, self, taken, tolls, later, after)
    }

    invariant if is_open and level.start + k <= pick {
      every cost in 0..purses {
        if is_covered[cost] {
          is_at_most(least, after[purses - cost..][..purses], regret_of(taken) >> @regret_shift)
        }
      }
    }

    spec is_taken = is_open and level.start + k == pick
    prove if is_taken { option == taken and group_of(option) & ~lines == 0 }
    if regret_of(option) > allowance { break }
    if group_of(option) & ~lines != 0 { continue }
    regret = u16(regret_of(option) >> @regret_shift)
    toll = tolls.of_group(group_of(option))
    if group_of(option) == 0 {
      lower_to(edit least, later, regret)
      continue
    }

    // Options are in order of regret, so only the first at each cost matters.
    proof groups.sum_of_part(tolls.by_line, group_of(option), lines)
    proof shifting_keeps_order(toll, tolls.on(lines), @purse_shift)
    cost = Int(u8(toll >> @purse_shift))
    if not is_covered[cost] {
      is_covered[cost] = true
      lower_to(edit least, after[purses - cost..][..purses], regret)
    }
  }

  least
}

inline fn lower_to(edit least: Regrets, rest: [u16], regret: u16) {
  require rest.size == purses
  claim is_at_most(least, rest, regret)
    and every purse in 0..purses { least[purse] <= (old least)[purse] }

  for purse in 0..purses { least[purse] = min(least[purse], rest[purse] +% regret) }
}

// The last slot pays for the whole purse, and scores at most an offer's cap in return.
inline fn Scale.last_regrets(
  self,
  shortlist: Shortlist,
  allowance: Int,
  cart: Cart,
  lineup: Lineup,
  bound: Bound,
) -> Regrets {
  proved require bound.is_for(cart, lineup), shortlist.is_in_range(lineup)
  proved require @purse_shift <= 48
  spec need = shortlist.trail.needs.get(shortlist.levels.size) else 0
  spec due = shortlist.trail.dues.get(shortlist.levels.size) else 0
  spec toll = bound.tolls.on(need)
  spec is_open =
    0 <= due + toll <= allowance and is_last_share(shortlist.last, need, due, cart, lineup, bound)
  claim never panics
  claim if is_open { foresees(result, self, toll, due) }

  var least = [u16(hopeless); purses]
  last = shortlist.last else {
    @lower(edit least, 0, 0, 0)
    proof if is_open { lowering_foresees(least, self, 0, 0, 0, toll, due) }
    return least
  }

  best = bound.surpluses[last.slot]
  @lower(edit least, 0, 0, best)
  proof if is_open and due == best { lowering_foresees(least, self, 0, 0, best, toll, due) }
  for i in lineup.first_member(last.slot)..lineup.first_member(last.slot + 1) {
    invariant if is_open and due == best { foresees(least, self, toll, due) }
    invariant every j, done in lineup.contenders {
      is_taker = done.slot == last.slot
        and is_lean(cart, done.offer, need)
        and due == best - cart.worth(done.offer, need)
      if is_open and j < i and is_taker { foresees(least, self, toll, due) }
    }

    (offer, tangent) = (lineup.contenders[i].offer, bound.tangents[i])
    spec is_taker = is_open and is_lean(cart, offer, need) and due == best - cart.worth(offer, need)
    proof if is_taker {
      tolls.tangent_bounds(tangent, bound.tolls, cart, offer, need)
    }

    if best - tangent.ceiling > allowance { continue }
    least_toll = max(0, tangent.least_toll(offer))
    (floor, start) = (max(0, best - tangent.ceiling), best - offer.cap * points_per_rupiah)
    @lower(edit least, least_toll >> @purse_shift, floor, start)
    proof if is_taker {
      lowering_foresees(least, self, least_toll, floor, start, toll, due)
    }
  }

  least
}

// From the first purse on, allows for a regret of `start` plus the purse, but at least `floor`.
inline fn Scale.lower(self, edit least: Regrets, first_purse: Int, floor: Int, start: Int) {
  proved require first_purse >= 0, every each in least { each <= hopeless }
  proved require floor >= 0, start.abs() <= 1 << 52, @purse_shift <= 48
  claim never panics
  claim every purse in 0..purses { least[purse] <= (old least)[purse] }
  claim every purse in first_purse..purses { least[purse] <= @lowered(purse, floor, start) }

  for purse in first_purse..purses {
    regret = max(floor, start + (purse << @purse_shift)) >> @regret_shift
    if regret >= hopeless { break }

    least[purse] = min(least[purse], u16(regret))
  }
}

// Returns a regret that the levels from `depth` on can't avoid, on lines whose tolls are `purse`.
pub inline fn Outlook.regret_floor(
  self,
  depth: Size,
  purse: Int,
  trail: ProofOnly<Trail>,
  tolls: ProofOnly<Tolls>,
) -> Int {
  proved require any most: Int { 0 <= purse <= most and @covers(depth, most) }
  claim never panics
  claim 0 <= result <= 1 << 53
  claim if @is_right_about(trail, tolls)
      and depth < trail.needs.size
      and purse >= tolls.on(trail.needs[depth]) {
    result <= purse + trail.dues[depth]
  }

  least = Int(@least_regrets[depth][purse >> @scale.purse_shift])
  least << @scale.regret_shift
}

// Records a visit. Returns false if the search has been there already, with no more regret.
pub inline fn Outlook.is_news(edit self, depth: Size, left: Mask, regret: Int) -> Bool {
  spec fits = depth <= max_depth and regret <= max_gap
  claim if not result {
    self == old self and (not fits or @remembers(depth, left, regret))
  }

  claim every other in 1..=max_depth {
    every lines: Mask {
      every more: Int {
        if fits and @remembers(other, lines, more) {
          (old self).remembers(other, lines, more)
            or (other == depth and lines == left and more >= regret)
        }
      }
    }
  }

  place = place_of(depth, left)
  edit entry = @memory[bucket_of(place)]
  proof if fits { entry_has_both(place, regret) }
  if entry >> regret_room == place and entry <= (place << regret_room) | regret { return false }
  entry = (place << regret_room) | regret
  true
}

pub inline fn Outlook.forget(edit self, depth: Size, left: Mask) {
  claim every other in 1..=max_depth {
    every lines: Mask {
      every regret: Int {
        if @remembers(other, lines, regret) { (old self).remembers(other, lines, regret) }
      }
    }
  }

  @memory[bucket_of(place_of(depth, left))] = 0
}

inline fn place_of(depth: Size, left: Mask) -> Int {
  claim result == depth * (1 << max_lines) + left

  (depth << max_lines) | left
}

inline fn bucket_of(place: Int) -> Size { Int((u32(place) *% 0x9E37_79B1) >> (32 - memory_bits)) }
