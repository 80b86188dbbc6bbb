// The groups that each slot could take in a division that's within some gap of the bound.
//
// A group's regret is how far its surplus falls short of its slot's best. A division scores exactly
// the bound, less its groups' regrets and the tolls of the lines that it leaves unsold.
import ./bound { Bound }
import ./lineup { Lineup }
import ./offers { Cart, Offer }
import ./submasks { Mask, all_lines }
import ./terms { max_lines }

// A group with its regret in the bits above it, so that options sort by regret.
pub type Option = Int

pub inline fn option(group: Mask, regret: Int) -> Option { (regret << max_lines) | group }
pub inline fn group_of(option: Option) -> Mask { option & all_lines(max_lines) }
pub inline fn regret_of(option: Option) -> Int { option >> max_lines }

// A wider gap than this, which is over four billion rupiah, is left to full tables.
pub const max_gap = 1 << 36

// A slot, and where its options are.
pub data Level { slot: Size, start: Size, end: Size }

// The slot that would have the most options isn't listed. It goes last, and takes what's left.
// Only its offers that could come within the gap are kept, along with all the lines that they
// cover.
pub data LastSlot { slot: Size, offers: List<Offer>, eligible: Mask }

pub const window_size = 32

pub data Shortlist {
  // Each level's are in order of regret. Taking no lines is an option like any other.
  options: List<Option>,
  // The options' groups again, packed for vectors, and then a window of padding.
  groups: List<u16>,
  // Those with the fewest options come first.
  levels: List<Level>,
  last: LastSlot?,
  // The regret of the slots that have no level, since they can only take nothing.
  fixed_regret: Int,
}

// Returns none if it would have more options than there's room for.
pub fn Shortlist.within(
  gap: Int,
  room: Int,
  cart: Cart,
  lineup: Lineup,
  bound: Bound,
) -> Shortlist? {
  proved require bound.is_for(cart, lineup)

  if gap > max_gap { return none }
  last = widest_slot(gap, cart, lineup, bound)
  var options = List<Option>(), levels = List<Level>(), fixed_regret = 0
  options.reserve(128)
  levels.reserve(lineup.slot_count())
  for slot, best in bound.surpluses {
    if slot == last?.slot { continue }
    start = options.size
    floor = best - gap
    for i in lineup.first_member(slot)..lineup.first_member(slot + 1) {
      if bound.tangents[i].ceiling < floor { continue }
      var walk = bound.tolls.walk(cart, lineup.contenders[i].offer, bound.tangents[i])
      while walk.next(floor) is some((group, surplus)) {
        options.push(option(group, best - surplus))
        if options.size > room { break }
      }

      if options.size > room { return none }
    }

    if options.size == start {
      fixed_regret += best
      continue
    }

    if best <= gap { options.push(option(0, best)) }
    options[start..].sort()
    levels.push(Level { slot, start, end: options.size })
  }

  levels.sort_by(level => level.end - level.start)
  var groups = List.filled(options.size + window_size, u16(0))
  for i, listed in options { groups[i] = u16(group_of(listed)) }
  Shortlist { options, groups, levels, last, fixed_regret }
}

fn widest_slot(gap: Int, cart: Cart, lineup: Lineup, bound: Bound) -> LastSlot? {
  var widest: Size? = none, most = -1.0
  for i, contender in lineup.contenders {
    if bound.tangents[i].ceiling < bound.surpluses[contender.slot] - gap { continue }
    width = width_of(cart, contender.offer)
    if width > most { (widest, most) = (contender.slot, width) }
  }

  slot = try widest
  var last = LastSlot { slot, offers: [], eligible: 0 }
  for i in lineup.first_member(slot)..lineup.first_member(slot + 1) {
    if bound.tangents[i].ceiling < bound.surpluses[slot] - gap { continue }
    last.offers.push(lineup.contenders[i].offer)
    last.eligible |= lineup.contenders[i].offer.eligible
  }

  last
}

// An offer has more groups the more lines it can choose from, and the more of them it can use.
inline fn width_of(cart: Cart, offer: Offer) -> F64 {
  choices = F64(offer.eligible.count_ones())
  choices * choices * F64(offer.enough) / F64(cart.spends.of_group(offer.eligible))
}
