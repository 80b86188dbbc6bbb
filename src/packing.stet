// Finds a lineup's best division by trying shortlisted submasks of the lines that are left, one
// slot after another. The shortlist starts very short, and is widened until it holds a division.
import masks
import ./bound { Bound }
import ./groups { is_within, sum_of_part }
import ./lineup { Lineup }
import ./offers { Cart }
import ./optimum { Slot, is_division }
import ./outlook { Outlook, can_follow }
import ./shortlist {
  Level, Option, Shortlist, Trail, group_of, max_gap, option, regret_of, window_size,
}
import ./submasks { Mask, all_lines }
import ./terms { max_lines }
import ./tolls { Tolls }

part proofs/packing, proofs/packing_ranges

// groups[i] is what slot i takes. Of the best divisions, it's the one in which the last slot has
// the lowest mask, then the slot before it, and so on.
pub data Packing { score: Int, groups: List<Mask> }

// The groups are a division of the cart, on which the slots make the score.
pub spec fn Packing.is_for(self, cart: Cart, slots: [Slot]) -> Bool {
  @groups.size == slots.size
    and is_division(@groups, cart.all())
    and optimum.total(cart, slots, @groups) == @score
}

// The search is proved to leave no higher score untried, but not to have kept the right groups for
// the one that it reports. This says whether it has.
pub fn Packing.holds_up(self, cart: Cart, lineup: Lineup) -> Bool {
  claim never panics
  claim if result { @is_for(cart, lineup.slots()) }

  if @groups.size != lineup.slot_count() { return false }
  var left = all_lines(cart.line_count), score = 0
  proof groups.sum_of_none(cart.prices)
  for slot, group in @groups {
    invariant is_within(left, cart.all()) and is_division(@groups[..slot], cart.all() ^ left)
    invariant score == optimum.total(cart, lineup.slots()[..slot], @groups[..slot])

    proof optimum.total_by_last(cart, lineup.slots()[..slot + 1], @groups[..slot + 1])
    if group & left != group { return false }
    prove every earlier in @groups[..slot] {
      earlier & group == 0 and is_within(earlier, cart.all() ^ (left ^ group))
    }

    left ^= group
    proof optimum.no_division_is_better(
      cart,
      lineup.slots()[..slot + 1],
      @groups[..slot + 1],
      cart.all(),
    )
    proof optimum.most_is_within_spend(cart, lineup.slots()[..slot + 1], cart.all())
    if group != 0 { score += lineup.score(cart, slot, group) }
  }

  score == @score
}

pub fn Packing.beats(self, other: Packing) -> Bool {
  if @score != other.score { @score > other.score } else { has_lower_masks(@groups, other.groups) }
}

fn has_lower_masks(groups: [Mask], others: [Mask]) -> Bool {
  for slot, group in reverse groups {
    if group != others[slot] { return group < others[slot] }
  }

  false
}

pub type Verdict = found(Packing) | nothing_better | gave_up

// No division scores more than the verdict allows, given that only a score above `to_beat` counts.
pub spec fn is_upper_limit(verdict: Verdict, best: Int, to_beat: Int) -> Bool {
  match verdict {
    :found(packing) => packing.score >= best and packing.score > to_beat
    :nothing_better => best <= to_beat
    :gave_up => true
  }
}

// A step is a try of one option that fits, or a look at a window of them.
pub data Patience {
  steps_left: Int,
  // A search gets an outlook after this many, which take about as long as preparing one.
  long_search: Int = 150,
  // It compares this many divisions of one score. If there are more, challenges settle the tie.
  ties: Size = 8,
}

pub spec fn Patience.is_in_range(self) -> Bool {
  0 <= @long_search <= 1 << 60 and -(1 << 52) <= @steps_left <= 1 << 60
}

// Listing and sorting an option takes about this long.
const steps_per_option = 4

// Looks for a score above `to_beat`, and gives up if it runs out of steps.
pub fn best_packing(
  cart: Cart,
  lineup: Lineup,
  bound: Bound,
  to_beat: Int,
  edit patience: Patience,
) -> Verdict {
  proved require bound.is_for(cart, lineup), lineup.best(cart) <= bound.score
  proved require to_beat >= 0, patience.is_in_range(), patience.steps_left >= 0
  claim never panics
  claim terminates
  claim patience.is_in_range() and patience.steps_left <= old patience.steps_left
  claim (result is :gave_up) == (patience.steps_left < 0)
  claim if result is :found(best) { best.groups.size == lineup.slots().size }
  claim is_upper_limit(result, lineup.best(cart), to_beat)

  widest_gap = bound.score - to_beat - 1
  if widest_gap < 0 { return :nothing_better }

  // About half of all lineups meet their bound, but for rounding.
  var gap = min(bound.rounding(), widest_gap)
  loop {
    decreases widest_gap - gap
    invariant 0 <= gap <= widest_gap
    invariant patience.is_in_range() and 0 <= patience.steps_left <= old patience.steps_left

    room = patience.steps_left / steps_per_option
    shortlist = Shortlist.within(gap, room, cart, lineup, bound) else {
      patience.steps_left = -1
      return :gave_up
    }

    patience.steps_left -= shortlist.options.size * steps_per_option
    var packer = Packer.new(cart, lineup, bound, shortlist, patience)
    regret = packer.search(gap, none)
    was_cut_short = packer.patience.steps_left < 0
    if regret is some(least) and packer.ties_left == 0 and not was_cut_short {
      packer.break_ties(least)
    }

    patience = packer.patience
    if was_cut_short or patience.steps_left < 0 { return :gave_up }
    if regret is some(least) {
      return :found(Packing { score: bound.score - least, groups: take packer.best })
    }

    if gap == widest_gap { return :nothing_better }
    gap = min(max(3 * gap + 1, bound.score / 128), widest_gap)
  }
}

// Asks for a division in which this slot's mask is below `group`.
data Challenge { slot: Size, group: Mask }

// Where the search stands at one level.
data Frame {
  start: Size,
  end: Size,
  // Its group has to be below this.
  limit: u16,
  // The lines that later levels or the last slot could use.
  wanted_later: Mask,
  // Options are tested a window at a time. These are the ones in it that fit, and are untried.
  window: Size = 0,
  fits: u32 = 0,
  group: Mask = 0,
  left: Mask = 0,
  regret: Int = 0,
}

const no_limit = 1 << max_lines

type Packer {
  cart: read Cart,
  lineup: read Lineup,
  bound: read Bound,
  // As ties are broken, slots are taken off this, and their lines off `unsettled`.
  shortlist: Shortlist,
  unsettled: Mask,
  // One for each of the shortlist's levels.
  frames: List<Frame>,
  best: List<Mask>,
  // The division that's being compared with the best.
  trial: List<Mask>,
  patience: Patience,
  ties_left: Size = 0,
  outlook: Outlook = Outlook.new(),
  // Whether the outlook has been prepared for this search.
  has_outlook: Bool = false,
}

fn Packer.new(
  cart: Cart,
  lineup: Lineup,
  bound: Bound,
  take shortlist: Shortlist,
  patience: Patience,
) -> Packer {
  Packer {
    cart,
    lineup,
    bound,
    shortlist,
    unsettled: all_lines(cart.line_count),
    frames: [],
    best: List.filled(lineup.slot_count(), 0),
    trial: List.filled(lineup.slot_count(), 0),
    patience,
  }
}

// Lowers each slot's mask as far as it goes without more regret, and then settles it.
fn Packer.break_ties(edit self, regret: Int) {
  proved require @is_in_range(), 0 <= regret <= max_gap
  claim never panics
  claim terminates
  claim @follows(old self)

  for slot in reverse 0..@best.size {
    invariant @follows(old self)

    // Only wrong groups could have more regret than this, and `holds_up` would refuse them.
    if @shortlist.fixed_regret > regret { return }
    level = @shortlist.levels.find_where(level => level.slot == slot)
    is_last = slot == @shortlist.last?.slot
    if level is none and not is_last { continue }
    while @best[slot] != 0 and (is_last or @has_lower_option(level else 0, regret)) {
      decreases (@patience.steps_left + (1 << 52), @best[slot])

      if @search(regret, Challenge { slot, group: @best[slot] }) is none { break }
    }

    group = @best[slot]
    @trial[slot] = group
    @unsettled ^= group
    @shortlist.fixed_regret += @regret_on(slot, group)
    if level is some(i) { _ = @shortlist.levels.remove(i) } else { @shortlist.last = none }
  }
}

fn Packer.has_lower_option(self, index: Size, allowance: Int) -> Bool {
  proved require @is_in_range(), index < @shortlist.levels.size, allowance >= 0
  claim never panics

  level = @shortlist.levels[index]
  group = @best[level.slot]
  for candidate in @shortlist.options[level.start..level.end] {
    if regret_of(candidate) > allowance - @shortlist.fixed_regret { break }
    if (group_of(candidate) < group) & (group_of(candidate) & ~@unsettled == 0) { return true }
  }

  false
}

inline fn Packer.regret_on(self, slot: Size, group: Mask) -> Int {
  proved require @is_in_range(), slot < @best.size
  claim never panics
  claim 0 <= result <= 1 << 57

  @bound.surpluses[slot] + @bound.tolls.of_group(group) - @lineup.score(@cart, slot, group)
}

// Looks for a division whose regret is at most `allowance`, puts it in `best` and returns its
// regret. With a challenge it stops at the first, and without one it finds the least.
simd fn Packer.search(edit self, allowance: Int, challenge: Challenge?) -> Int? {
  proved require @is_in_range(), 0 <= allowance <= max_gap
  spec trail = old @shortlist.trail
  spec tolls = old @bound.tolls
  spec is_on_trail = challenge is none and (old self).can_find_best(allowance)
  claim never panics
  claim terminates
  claim @follows(old self)
  claim if result is some(regret) { 0 <= regret <= allowance }
  claim if result is not none and challenge is some(asked) {
    if @shortlist.levels.size > 0 {
      @patience.steps_left < old @patience.steps_left
    } else {
      @shortlist.last?.slot != asked.slot or @best[asked.slot] < asked.group
    }
  }

  // Unless it runs out of steps, it does as well as the best division that's on the shortlist.
  claim if is_on_trail and @patience.steps_left >= 0 { is_as_low(result, trail.regret) }

  if @shortlist.fixed_regret > allowance { return none }
  wanted = @lay_out_frames(allowance, challenge)
  var most = allowance, found: Int? = none, depth: Size = 0, left = @unsettled & wanted
  var regret = @shortlist.fixed_regret + @bound.tolls.of_group(@unsettled ^ left)
  proof if is_on_trail {
    starts_on_track(@shortlist, @cart, @lineup, @bound, wanted, left, regret)
  }

  if regret > most { return none }
  @has_outlook = false
  steps_when_long = @patience.steps_left - @patience.long_search

  // The deepest that the search has been on track.
  spec var reached: Size = 0
  loop {
    invariant @follows(old self) and @has_frames_in_range(depth)
    decreases @patience.steps_left + (1 << 52)
    invariant (depth == 0 or @patience.steps_left < old @patience.steps_left)
      and (challenge is none or found is none)
    invariant is_allowance(most, found, allowance)
      and 0 <= regret <= most
      and is_within(left, @unsettled)
    invariant found is not some(least) or (least >= 0 and (most < least or @ties_left > 0))
    invariant if is_on_trail and not is_as_low(found, trail.regret) {
      @is_ready(reached)
        and reached <= depth <= @frames.size
        and if reached == depth {
          is_on_track(trail, tolls, depth, left, regret)
        } else {
          is_pending(@frames[reached], trail, tolls, reached)
        }
    }

    spec is_seeking = is_on_trail and not is_as_low(found, trail.regret)
    if not @has_outlook
        and @patience.steps_left <= steps_when_long
        and @frames.size <= outlook.max_depth {
      @outlook.prepare(@shortlist, @unsettled, most, @cart, @lineup, @bound)
      @has_outlook = true
    }

    prove if is_seeking { @is_ready(reached) }
    if depth < @frames.size {
      @enter(depth, left, regret, proof_only(allowance))
      depth += 1
    } else if @finish(left, regret, most, challenge) is some(total) {
      if challenge is not none {
        @adopt_trial()
        return total
      }

      if total != found or has_lower_masks(@trial, @best) { @adopt_trial() }
      @ties_left = if total == found { @ties_left - 1 } else { @patience.ties }
      (found, most) = (total, if @ties_left == 0 { total - 1 } else { total })
      if most < 0 { return total }
    }

    // Moves on to the next option that fits, at the deepest level that has one.
    spec steps = @patience.steps_left
    loop {
      decreases depth
      invariant @patience.steps_left <= steps
      invariant if is_on_trail and not is_as_low(found, trail.regret) {
        @is_ready(reached)
          and reached < depth <= @frames.size
          and is_pending(@frames[reached], trail, tolls, reached)
      }

      if depth == 0 or @patience.steps_left < 0 { return found }
      if @advance(depth - 1, most) is some(state) {
        (left, regret) = state
        spec reached = if is_on_track(trail, tolls, depth, left, regret) { depth } else { reached }
        break
      }

      depth -= 1
    }
  }
}

// Returns the lines that anything could use.
fn Packer.lay_out_frames(edit self, allowance: Int, challenge: Challenge?) -> Mask {
  proved require @is_in_range(), @shortlist.fixed_regret <= allowance <= max_gap
  spec trail = old @shortlist.trail
  spec is_on_trail = challenge is none and (old self).can_find_best(allowance)
  claim never panics
  claim @frames.size == @shortlist.levels.size
    and every frame in @frames { frame.start <= frame.end <= @shortlist.options.size }
  claim if is_on_trail {
    are_laid_out(@frames, @shortlist.levels, trail, 0)
      and is_within(trail.needs.get(0) else 0, result)
  }

  var wanted: Mask = @shortlist.last?.eligible else 0
  @frames.clear()
  @frames.grow_to(@shortlist.levels.size, Frame { start: 0, end: 0, limit: 0, wanted_later: 0 })
  too_much = option(0, allowance - @shortlist.fixed_regret + 1)
  for depth, level in reverse @shortlist.levels {
    invariant if is_on_trail {
      are_laid_out(@frames, @shortlist.levels, trail, depth)
        and is_within(trail.needs.get(depth) else 0, wanted)
    }

    limit = if challenge is some(asked) and asked.slot == level.slot {
      u16(asked.group)
    } else {
      no_limit
    }

    @frames[depth] = Frame { start: level.start, end: level.end, limit, wanted_later: wanted }
    spec pick = trail.picks.get(depth) else 0
    spec later = trail.needs.get(depth + 1) else 0
    spec needed = group_of(@shortlist.options.get(pick) else 0)
    proof if is_on_trail {
      option_is_in_reach(@shortlist, @cart, @lineup, @bound, depth, too_much)
    }

    for k, candidate in @shortlist.options[level.start..level.end] {
      invariant if is_on_trail {
        is_within(later, wanted) and (level.start + k <= pick or is_within(needed, wanted))
      }

      if candidate >= too_much { break }
      group = group_of(candidate)
      wanted |= if (group & ~@unsettled == 0) & (group < limit) { group } else { 0 }
    }

    prove if is_on_trail { is_within(needed | later, wanted) }
  }

  wanted
}

// Starts on a level's options.
inline fn Packer.enter(edit self, depth: Size, left: Mask, regret: Int, allowance: ProofOnly<Int>) {
  proved require @is_in_range(), @has_frames_in_range(depth), depth < @frames.size
  proved require is_within(left, @unsettled), 0 <= regret <= max_gap
  spec trail = old @shortlist.trail
  claim never panics
  claim @has_frames_in_range(depth + 1)
  claim are_alike_but_for(@frames, old @frames, depth)
  claim if (old self).can_find_best(allowance)
      and are_laid_out(old @frames, @shortlist.levels, trail, 0)
      and is_on_track(trail, @bound.tolls, depth, left, regret) {
    is_pending(@frames[depth], trail, @bound.tolls, depth)
  }

  proof if @can_find_best(allowance)
      and depth < @shortlist.levels.size
      and is_on_track(trail, @bound.tolls, depth, left, regret) {
    option_fits(@shortlist, @cart, @lineup, @bound, depth, left, regret)
  }

  edit frame = @frames[depth]
  (frame.window, frame.left, frame.regret) = (frame.start, left, regret)
  frame.fits = frame.fitting(@shortlist.groups)
}

// Takes a level's next option that could keep the regret within `most`. Returns the lines that are
// then left, and the regret so far.
inline fn Packer.advance(edit self, depth: Size, most: Int) -> (Mask, Int)? {
  proved require @is_in_range(), @has_frames_in_range(depth + 1), 0 <= most <= max_gap
  proved require @patience.steps_left >= 0
  spec trail = old @shortlist.trail
  spec tolls = old @bound.tolls
  spec is_due = (old self).can_find_best(most)
    and (old self).is_ready(depth)
    and depth < (old @frames).size
    and is_pending((old @frames)[depth], trail, tolls, depth)
  claim are_alike_but_for(@frames, old @frames, depth)
  claim @outlook.is_right_about(trail, tolls) == (old @outlook).is_right_about(trail, tolls)
  claim never panics
  claim terminates
  claim result is none or @patience.steps_left < old @patience.steps_left
  claim @follows(old self) and @has_frames_in_range(depth + Int(result is not none))
  claim if result is some((left, regret)) { is_within(left, @unsettled) and 0 <= regret <= most }

  // The trail's option is never passed over.
  claim if is_due {
    result is some((left, regret))
      and (is_on_track(trail, tolls, depth + 1, left, regret)
        or is_pending(@frames[depth], trail, tolls, depth))
  }

  claim every other in 1..=outlook.max_depth {
    if most <= max_gap
        and depth < outlook.max_depth
        and is_unvisited(old @outlook, trail, tolls, other) {
      is_unvisited(@outlook, trail, tolls, other)
        or (other == depth + 1
          and result is some((left, regret))
          and is_on_track(trail, tolls, other, left, regret))
    }
  }

  edit frame = @frames[depth]
  spec start = frame
  spec pick = trail.picks.get(depth) else 0
  proof if is_due {
    option_fits(@shortlist, @cart, @lineup, @bound, depth, start.left, start.regret)
    option_stays_on_track(@shortlist, @cart, @lineup, @bound, depth, start)
  }

  too_much = option(0, most - frame.regret + 1)
  var fits = frame.fits
  loop {
    invariant @outlook == old @outlook and frame == Frame { ..start, window: frame.window }
    decreases frame.end - frame.window
    invariant frame.window <= frame.end and all_fit(frame, fits, @shortlist.groups)
    invariant has_steps_for(@patience, old @patience, frame, fits)
    invariant if is_due { is_untried(frame.start, frame.window, fits, pick) }

    while fits != 0 {
      invariant @outlook == old @outlook and all_fit(frame, fits, @shortlist.groups)
      invariant has_steps_for(@patience, old @patience, frame, fits)
      invariant if is_due { is_untried(frame.start, frame.window, fits, pick) }

      proof takes_the_lowest_bit(fits)
      at = frame.window + fits.trailing_zeros()
      candidate = @shortlist.options[at]
      proof tries_in_order(fits, pick - frame.window)
      prove if is_due { frame.start <= at <= pick and candidate < too_much }
      if candidate >= too_much { return none }
      fits &= fits - 1
      prove if is_due and at != pick { is_untried(frame.start, frame.window, fits, pick) }
      @patience.steps_left -= 1
      rest = frame.left ^ group_of(candidate)
      left = rest & frame.wanted_later
      prove is_within(group_of(candidate), frame.left)
      prove is_within(left, @unsettled)
      proof sum_of_part(tolls.by_line, left, rest)
      proof sum_of_part(tolls.by_line, left, @unsettled)
      purse = @bound.tolls.of_group(left)
      regret = frame.regret + regret_of(candidate) + @bound.tolls.of_group(rest) - purse
      prove if is_due and at == pick {
        is_on_track(trail, tolls, depth + 1, left, regret) and regret <= most
      }

      if @has_outlook {
        if regret + @outlook.regret_floor(depth + 1, purse, @shortlist.trail, proof_only(tolls))
            > most {
          continue
        }

        if not @outlook.is_news(depth + 1, left, regret) { continue }
      } else if regret > most {
        continue
      }

      (frame.fits, frame.group) = (fits, group_of(candidate))
      return (left, regret)
    }

    frame.window += window_size
    if frame.window >= frame.end or @shortlist.options[frame.window] >= too_much { return none }
    fits = frame.fitting(@shortlist.groups)
    @patience.steps_left -= 1
  }
}

// Returns a bit for each option in the window that only needs lines that are left.
inline fn Frame.fitting(self, groups: [u16]) -> u32 {
  claim every k in 0..window_size {
    has_bit32(result, k) == (@window + k < @end and fits_in(groups[@window + k], @left, @limit))
  }

  (window, taken) = (groups[@window..][..window_size], ~u16(@left))
  fits = masks.bitmask_x32(k => (window[k] & taken == 0) & (window[k] < @limit))
  fits & first_bits((@end - @window).clamp(0, window_size))
}

inline fn first_bits(count: Int) -> u32 {
  require 0 <= count <= window_size
  claim every k in 0..window_size { has_bit32(result, k) == (k < count) }

  u32.wrap((1 << count) - 1)
}

// Gives what's left to the last slot. If the division is good enough, it's put in `trial`, and its
// regret is returned.
inline fn Packer.finish(
  edit self,
  left: Mask,
  regret: Int,
  most: Int,
  challenge: Challenge?,
) -> Int? {
  proved require @is_in_range(), @has_frames_in_range(@frames.size), 0 <= regret <= most <= max_gap
  spec trail = old @shortlist.trail
  spec tolls = old @bound.tolls
  spec is_due = challenge is none
    and (old self).can_find_best(most)
    and is_on_track(trail, tolls, (old @shortlist).levels.size, left, regret)
  claim never panics
  claim @follows(old self) and @has_frames_in_range(@frames.size)
  claim if result is some(total) { 0 <= total <= most }
  claim if result is not none and challenge is some(asked) and @frames.size == 0 {
    @shortlist.last?.slot != asked.slot or @trial[asked.slot] < asked.group
  }

  claim if is_due { is_as_low(result, trail.regret) }
  claim @outlook.is_right_about(trail, tolls) == (old @outlook).is_right_about(trail, tolls)
  claim every other in 1..=outlook.max_depth {
    if is_unvisited(old @outlook, trail, tolls, other) {
      is_unvisited(@outlook, trail, tolls, other)
    }
  }

  var total = regret
  proof if is_due { trail_ends(@shortlist, @cart, @lineup, @bound, left) }
  if @shortlist.last is some(last) {
    var score = 0
    for k, offer in last.offers {
      invariant score <= @bound.surpluses[last.slot] + tolls.on(left)
      invariant score >= 0 and every done in last.offers[..k] { @cart.worth(done, left) <= score }

      score = max(score, @cart.score(offer, left))
    }

    total += @bound.surpluses[last.slot] + @bound.tolls.of_group(left) - score
    if total > most { return none }
    group = @lineup.lowest_part(@cart, last.slot, left)
    if challenge is some(asked) and asked.slot == last.slot and group >= asked.group { return none }
    @trial[last.slot] = group
  }

  for depth, frame in @frames {
    invariant @follows(old self) and @has_frames_in_range(@frames.size)
    invariant @outlook.is_right_about(trail, tolls) == (old @outlook).is_right_about(trail, tolls)
    invariant every other in 1..=outlook.max_depth {
      if is_unvisited(old @outlook, trail, tolls, other) {
        is_unvisited(@outlook, trail, tolls, other)
      }
    }

    @trial[@shortlist.levels[depth].slot] = frame.group

    // Another way to the same place would lead to a tie, which mustn't be missed.
    if @has_outlook {
      @outlook.forget(depth + 1, (frame.left ^ frame.group) & frame.wanted_later)
    }
  }

  total
}

fn Packer.adopt_trial(edit self) { @best[..].copy_from(@trial) }
