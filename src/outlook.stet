// Two more ways to cut a search short, which are only worth setting up once it has proved long.
//
// One is a memory of where the search has been. The other is a forecast of the regret that's still
// to come. The bound is loose when a slot wants more lines than the others leave it, and so the
// forecast treats the lines that are left as a purse of tolls, which the later slots have to share.
import ./bound { Bound }
import ./lineup { Lineup }
import ./offers { points_per_rupiah }
import ./shortlist { Shortlist, group_of, max_gap, regret_of }
import ./submasks { Mask }
import ./terms { max_lines }

// Purses are rounded down to this many sizes, and regrets to 15 bits, so that a forecast is a few
// vectors. Two regrets can then be added in a u16.
const purse_bits = 8
const purses = 1 << purse_bits
const regret_bits = 15
const hopeless = (1 << regret_bits) - 1
type Regrets = [u16; purses]

const memory_bits = 12

pub type Outlook {
  // least_regrets[depth][purse] is for the levels from that depth on, and the last slot.
  least_regrets: List<Regrets> = [],
  purse_shift: Int where 0 <= it < 63 = 0,
  regret_shift: Int where 0 <= it < 63 = 0,
  // Each entry has a depth, the lines that were left and the regret, from the highest bits down.
  // A new entry pushes out whichever was in its place.
  memory: List<Int> = [],
}

// The depth has to fit in an entry, above the other two parts.
const regret_room = 37
pub const max_depth = (1 << (63 - max_lines - regret_room)) - 1

pub fn Outlook.new() -> Outlook { Outlook {} }

// Prepares for a search of these lines that allows no more regret than this.
pub simd fn Outlook.prepare(
  edit self,
  shortlist: Shortlist,
  lines: Mask,
  allowance: Int,
  lineup: Lineup,
  bound: Bound,
) {
  require 0 <= allowance <= max_gap, shortlist.levels.size <= max_depth

  @memory.clear()
  @memory.grow_to(1 << memory_bits, 0)
  @purse_shift = max(0, bound.tolls.of_group(lines).bit_width() - purse_bits)
  @regret_shift = max(0, allowance.bit_width() + 1 - regret_bits)
  @least_regrets.grow_to(shortlist.levels.size + 1, [0; purses])
  @least_regrets[shortlist.levels.size] = @last_regrets(shortlist, allowance, lineup, bound)

  // This is what comes after a group, with a purse that's too small in front. Rounding down the
  // group's toll and the purse can leave either of two purses.
  var after = [u16(hopeless); 2 * purses]
  for depth, level in reverse shortlist.levels {
    later = @least_regrets[depth + 1]
    after[purses] = later[0]
    for purse in 1..purses { after[purses + purse] = min(later[purse - 1], later[purse]) }

    var least = [u16(hopeless); purses], is_covered = [false; purses]
    for option in shortlist.options[level.start..level.end] {
      if regret_of(option) > allowance { break }
      if group_of(option) & ~lines != 0 { continue }
      regret = u16(regret_of(option) >> @regret_shift)
      toll = bound.tolls.of_group(group_of(option))
      if group_of(option) == 0 {
        for purse in 0..purses { least[purse] = min(least[purse], later[purse] +% regret) }
        continue
      }

      // Options are in order of regret, so only the first at each cost matters.
      cost = Int(u8(toll >> @purse_shift))
      if is_covered[cost] { continue }
      is_covered[cost] = true
      rest = after[purses - cost..][..purses]
      for purse in 0..purses { least[purse] = min(least[purse], rest[purse] +% regret) }
    }

    @least_regrets[depth] = least
  }
}

// The last slot pays for the whole purse, and scores at most an offer's cap in return.
inline fn Outlook.last_regrets(
  self,
  shortlist: Shortlist,
  allowance: Int,
  lineup: Lineup,
  bound: Bound,
) -> Regrets {
  var least = [u16(hopeless); purses]
  last = shortlist.last else {
    @lower(edit least, 0, 0, 0)
    return least
  }

  best = bound.surpluses[last.slot]
  @lower(edit least, 0, 0, best)
  for i in lineup.first_member(last.slot)..lineup.first_member(last.slot + 1) {
    (offer, tangent) = (lineup.contenders[i].offer, bound.tangents[i])
    if best - tangent.ceiling > allowance { continue }
    first_purse = max(0, tangent.least_toll(offer)) >> @purse_shift
    @lower(
      edit least,
      first_purse,
      max(0, best - tangent.ceiling),
      best - offer.cap * points_per_rupiah,
    )
  }

  least
}

// From the first purse on, allows for a regret of `start` plus the purse, but at least `floor`.
inline fn Outlook.lower(self, edit least: Regrets, first_purse: Int, floor: Int, start: Int) {
  for purse in first_purse..purses {
    regret = max(floor, start + (purse << @purse_shift)) >> @regret_shift
    if regret >= hopeless { break }
    least[purse] = min(least[purse], u16(regret))
  }
}

// Returns a regret that the levels from `depth` on can't avoid, on lines whose tolls are `purse`.
pub inline fn Outlook.forecast(self, depth: Size, purse: Int) -> Int {
  Int(@least_regrets[depth][purse >> @purse_shift]) << @regret_shift
}

// Records a visit. Returns false if the search has been there already, with no more regret.
pub inline fn Outlook.is_news(edit self, depth: Size, left: Mask, regret: Int) -> Bool {
  place = place_of(depth, left)
  edit entry = @memory[bucket_of(place)]
  if entry >> regret_room == place and entry <= (place << regret_room) | regret { return false }
  entry = (place << regret_room) | regret
  true
}

pub inline fn Outlook.forget(edit self, depth: Size, left: Mask) {
  @memory[bucket_of(place_of(depth, left))] = 0
}

inline fn place_of(depth: Size, left: Mask) -> Int { (depth << max_lines) | left }

inline fn bucket_of(place: Int) -> Size { Int((u32(place) *% 0x9E37_79B1) >> (32 - memory_bits)) }
