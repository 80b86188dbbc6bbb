// The groups that each slot could take in a division that's within some gap of the bound.
//
// A group's regret is how far its surplus falls short of its slot's best. A division scores exactly
// the bound, less its groups' regrets and the tolls of the lines that it leaves unsold.
import ./bound { Bound }
import ./groups { is_within, sum_of_none, sum_of_part, sum_of_union }
import ./lineup { Lineup }
import ./offers { Cart, Offer }
import ./optimum { gain, is_division, needs_every_line }
import ./submasks { Mask, all_lines }
import ./terms { max_lines }
import ./tolls { Tangent, Tolls, is_lean }

part proofs/shortlist

// A group with its regret in the bits above it, so that options sort by regret.
pub type Option = Int

pub inline fn option(group: Mask, regret: Int) -> Option {
  claim result == regret * (1 << max_lines) + group

  (regret << max_lines) | group
}

pub inline fn group_of(option: Option) -> Mask { option & all_lines(max_lines) }
pub inline fn regret_of(option: Option) -> Int { option >> max_lines }

// A wider gap than this, which is over four billion rupiah, is left to full tables.
pub const max_gap = 1 << 36

// A slot, and where its options are.
pub data Level { slot: Size, start: Size, end: Size }

// The slot that would have the most options isn't listed. It goes last, and takes what's left.
// Only its offers that could come within the gap are kept, along with all the lines that they
// cover.
pub data LastSlot { slot: Size, offers: List<Offer>, eligible: Mask }

pub const window_size = 32

pub data Shortlist {
  // Each level's are in order of regret. Taking no lines is an option like any other.
  options: List<Option>,
  // The options' groups again, packed for vectors, and then a window of padding.
  groups: List<u16>,
  // Those with the fewest options come first.
  levels: List<Level>,
  last: LastSlot?,
  // The regret of the slots that have no level, since they can only take nothing.
  fixed_regret: Int,
  // How a best division goes through the levels, if it's within the gap.
  trail: ProofOnly<Trail>,
}

// Every index in it is in range, and no option's regret is negative or too wide.
pub spec fn Shortlist.is_in_range(self, lineup: Lineup) -> Bool {
  @groups.size == @options.size + window_size
    and (every i, listed in @options { is_option(listed) and @groups[i] == group_of(listed) })
    and (every level in @levels {
      level.slot < lineup.slots().size and level.start <= level.end <= @options.size
    })
    and (@last is not some(last) or last.is_in(lineup))
    and 0 <= @fixed_regret <= 1 << 62
}

pub spec fn LastSlot.is_in(self, lineup: Lineup) -> Bool {
  @slot < lineup.slots().size and every offer in @offers { lineup.slots()[@slot].has(offer) }
}

spec fn is_option(option: Int) -> Bool { 0 <= option < (max_gap + 1) << max_lines }

// Returns none if it would have more options than there's room for.
pub fn Shortlist.within(
  gap: Int,
  room: Int,
  cart: Cart,
  lineup: Lineup,
  bound: Bound,
) -> Shortlist? {
  proved require bound.is_for(cart, lineup)
  proved require gap >= 0
  spec least = bound.score - lineup.best(cart)
  claim never panics
  claim terminates
  claim if result is some(listed) { gap <= max_gap and listed.is_in_range(lineup) }

  // The gap is all that can keep a best division off the shortlist.
  claim if result is some(listed) and least <= gap {
    listed.trail.regret == least and listed.has_trail(cart, lineup, bound)
  }

  if gap > max_gap { return none }
  last = choose_last_slot(gap, cart, lineup, bound)
  var options = List<Option>(), levels = List<Level>(), fixed_regret = 0
  options.reserve(128)
  levels.reserve(lineup.slot_count())
  spec ideal = ideal_of(cart, lineup, bound)
  proof ideal_is_sound(cart, lineup, bound)
  for slot, best in bound.surpluses {
    invariant every listed in options { is_option(listed) }
    invariant 0 <= fixed_regret <= bound.surpluses[..slot].sum()
      and are_levels(levels, options, slot, last?.slot)
    invariant if least <= gap {
      fixed_regret + debt_of_levels(ideal, levels) + debt_before(ideal, last?.slot, slot)
          == ideal.debts[..slot].sum()
        and every level in levels { lists(options, level, ideal.wish(bound.tolls, level.slot)) }
    }

    if slot == last?.slot { continue }
    start = options.size
    if not list_slot(edit options, slot, gap, room, cart, lineup, bound) { return none }
    proof slot_is_listed(cart, lineup, bound, ideal, slot, gap, options[start..])
    if options.size == start {
      fixed_regret += best
      continue
    }

    if best <= gap { options.push(option(0, best)) }
    options[start..].sort()
    level = Level { slot, start, end: options.size }

    prove if least <= gap { lists(options, level, ideal.wish(bound.tolls, slot)) }
    levels.push(level)
  }

  spec unsorted = levels
  levels.sort_by(level => level.end - level.start)
  prove debt_of_levels(ideal, levels) == debt_of_levels(ideal, unsorted)
  prove are_levels(levels, options, bound.surpluses.size, last?.slot)
  var groups = List.filled(options.size + window_size, u16(0))
  for i, listed in options {
    invariant every done in 0..i { groups[done] == group_of(options[done]) }

    groups[i] = u16(group_of(listed))
  }

  spec trail = trail_of(ideal, bound.tolls, options, levels, last?.slot, least)
  shortlist = Shortlist { options, groups, levels, last, fixed_regret, trail: proof_only(trail) }
  proof if least <= gap {
    ideal_makes_a_trail(shortlist, cart, lineup, bound, ideal, gap)
  }

  shortlist
}

// Adds an option for each of the slot's groups that's within the gap. Returns false if there isn't
// room.
inline fn list_slot(
  edit options: List<Option>,
  slot: Size,
  gap: Int,
  room: Int,
  cart: Cart,
  lineup: Lineup,
  bound: Bound,
) -> Bool {
  proved require bound.is_for(cart, lineup), slot < bound.surpluses.size, 0 <= gap <= max_gap
  spec start = (old options).size
  claim never panics
  claim terminates
  claim start <= options.size and options[..start] == old options
  claim every listed in options[start..] { is_option(listed) }
  claim if result {
    every contender in lineup.contenders {
      if contender.slot == slot { has_options(options[start..], contender, gap, cart, bound) }
    }
  }

  best = bound.surpluses[slot]
  floor = best - gap
  for i in lineup.first_member(slot)..lineup.first_member(slot + 1) {
    invariant start <= options.size and options[..start] == old options
    invariant every listed in options[start..] { is_option(listed) }
    invariant every j, done in lineup.contenders {
      if j < i and done.slot == slot { has_options(options[start..], done, gap, cart, bound) }
    }

    (offer, tangent) = (lineup.contenders[i].offer, bound.tangents[i])
    if tangent.ceiling < floor {
      prove every lean: Mask {
        if is_lean(cart, offer, lean) { bound.tolls.surplus(cart, offer, lean) < floor }
      } by {
        tolls.tangent_bounds(tangent, bound.tolls, cart, offer, lean)
      }

      continue
    }

    var walk = bound.tolls.walk(cart, offer, tangent)
    spec terms = walk.terms
    spec before = options
    loop {
      decreases walk.to_go()
      invariant walk.terms == terms and (walk.passed < floor or walk.passed == Int.min_value())
      invariant before.size <= options.size and options[..before.size] == before
      invariant every listed in options[start..] { is_option(listed) }
      invariant every lean: Mask {
        if is_lean(cart, offer, lean) {
          walk.accounts_for(lean)
            or has_option(options[start..], lean, best - bound.tolls.surplus(cart, offer, lean))
        }
      }

      (group, surplus) = walk.next(floor) else break
      prove surplus <= best
      options.push(option(group, best - surplus))
      if options.size > room { return false }
    }

    prove has_options(options[start..], lineup.contenders[i], gap, cart, bound)
    prove every listed in before[start..] { options[start..].has(listed) }
  }

  true
}

// Returns the slot of the offer that seems to have the most groups to choose from.
fn choose_last_slot(gap: Int, cart: Cart, lineup: Lineup, bound: Bound) -> LastSlot? {
  proved require bound.is_for(cart, lineup), 0 <= gap <= max_gap
  claim never panics
  claim if result is some(last) {
    last.is_in(lineup) and last.keeps_all_within(gap, lineup, bound, lineup.contenders.size)
  }

  var freest: Size? = none, most = -1.0
  for i, contender in lineup.contenders {
    if bound.tangents[i].ceiling < bound.surpluses[contender.slot] - gap { continue }
    freedom = freedom_of(cart, contender.offer)
    if freedom > most { (freest, most) = (contender.slot, freedom) }
  }

  slot = try freest
  var last = LastSlot { slot, offers: [], eligible: 0 }
  for i in lineup.first_member(slot)..lineup.first_member(slot + 1) {
    invariant last.slot == slot
      and last.is_in(lineup)
      and last.keeps_all_within(gap, lineup, bound, i)

    if bound.tangents[i].ceiling < bound.surpluses[slot] - gap { continue }
    last.offers.push(lineup.contenders[i].offer)
    last.eligible |= lineup.contenders[i].offer.eligible
  }

  last
}

// An offer has more groups the more lines it can choose from, and the more of them it can use.
inline fn freedom_of(cart: Cart, offer: Offer) -> F64 {
  choices = F64(offer.eligible.count_ones())
  choices * choices * F64(offer.enough) / F64(cart.spends.of_group(offer.eligible))
}
