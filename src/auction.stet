// Chooses tolls that make a tight bound, by the simplex method.
//
// If a slot could take fractions of several groups, dividing the cart would be a linear program,
// and the best tolls are its dual prices. Each offer bids for the group that it likes at the
// current tolls, and the best bids enter the basis. Each slot's own limit is kept out of the basis
// as a "key" group (generalized upper bounding), so the basis is one vector for each line.
//
// Everything here is an estimate in F32. A poor one slows the search, but can't change its answer.
import masks
import ./lineup { Lineup }
import ./offers { Cart, points_per_rupiah, whole_rate }
import ./submasks { Addend, LineCount, LineIndex, Mask, lanes_for_lines }
import ./terms { max_count, max_lines }
import ./tolls { Tolls, max_toll }

const lanes = lanes_for_lines
type Floats = [F32; lanes]
type Words = [i32; lanes]

// The basis has a row for each line. This spare lane stands for the slot whose bid is entering.
const entering_row = lanes - 1

// It owns the rows in which a line is left unsold, and the lanes that have no bidder.
const no_slot = -1

// Rounding could make the method go round in circles. Ordinary carts take under a tenth of this.
const max_pivots = 1_000

// Fresh bids cost about as much as a pivot, and old ones stay useful for a few.
const pivots_per_round = 5

// Sixteen contenders side by side, with the groups that they last bid for and their slots' keys.
type Bidders {
  slot: Words = [no_slot; lanes],
  eligible: Words = [0; lanes],
  minimum: Floats = [0.0; lanes],
  enough: Floats = [0.0; lanes],
  points_per_spend: Floats = [0.0; lanes],
  top_score: Floats = [0.0; lanes],
  group: Words = [0; lanes],
  score: Floats = [0.0; lanes],
  // Small groups disturb the basis least, so a bid's gain is scaled by this.
  priority: Floats = [0.0; lanes],
  key_group: Words = [0; lanes],
  key_score: Floats = [0.0; lanes],
}

data Bid { slot: i32, group: i32, score: F32 }

pub type Auction {
  line_count: LineCount,
  prices: Floats,
  tolls: Floats,
  // A gain this small isn't worth a pivot, and may be only rounding.
  tolerance: F32,
  pivots_left: Int = max_pivots,
  bidders: List<Bidders>,
  // A slot takes its key to whatever extent its rows of the basis leave.
  keys: List<Bid>,
  // The basis's inverse, as a vector of rows for each line.
  inverse: [Floats; max_lines],
  row_amount: Floats,
  row_slot: Words = [no_slot; lanes],
  row_group: Words = [0; lanes],
  row_score: Floats = [0.0; lanes],
}

// Whatever rounding does to the floats, every slot that it names exists and every group is a mask.
pub spec fn Auction.is_for(self, lineup: Lineup) -> Bool {
  @is_in_range()
    and @keys.size == lineup.slots().size
    and @bidders.size * lanes >= lineup.contenders.size
}

spec fn Auction.is_in_range(self) -> Bool {
  @pivots_left >= 0
    and @bidders.size <= max_count
    and (every key in @keys { is_mask(key.group) })
    and are_in_range(@row_slot, @row_group, @keys.size)
    and every block in @bidders { are_in_range(block.slot, block.group, @keys.size) }
}

spec fn are_in_range(slots: Words, groups: Words, slot_count: Int) -> Bool {
  every k in 0..lanes { no_slot <= slots[k] < slot_count and is_mask(groups[k]) }
}

spec fn is_mask(group: i32) -> Bool { 0 <= group < 1 << max_lines }

// The auction is still in range, and has as many slots and bidders as before, and no more pivots.
spec fn Auction.follows(self, before: Auction) -> Bool {
  @is_in_range()
    and @pivots_left <= before.pivots_left
    and @keys.size == before.keys.size
    and @bidders.size == before.bidders.size
}

pub simd fn Auction.new(cart: Cart, lineup: Lineup) -> Auction {
  proved require lineup.is_modest()
  claim never panics
  claim result.is_for(lineup)

  var bidders = List.filled(lineup.contenders.size.ceil_div(lanes), Bidders {}), highest = F32(0)
  for i, contender in lineup.contenders {
    invariant every each in bidders { are_in_range(each.slot, each.group, lineup.slots().size) }

    edit block = bidders[i / lanes]
    (lane, offer) = (i % lanes, contender.offer)
    block.slot[lane] = i32(contender.slot)
    block.eligible[lane] = i32(offer.eligible)
    block.minimum[lane] = F32(offer.minimum)
    block.enough[lane] = F32(offer.enough)
    block.points_per_spend[lane] = F32(offer.rate) * (F32(points_per_rupiah) / F32(whole_rate))
    block.top_score[lane] = F32(offer.cap * points_per_rupiah)
    highest = max(highest, block.top_score[lane])
  }

  var prices: Floats = [0.0; lanes]
  for line in 0..max_lines { prices[line] = F32(cart.prices[line]) }
  var auction = Auction {
    line_count: cart.line_count,
    prices,
    tolls: [0.0; lanes],
    tolerance: highest / 8_192.0,
    bidders,
    keys: List.filled_by(lineup.slot_count(), slot => Bid {
      slot: i32(slot),
      group: 0,
      score: 0.0,
    }),
    inverse: identity,
    row_amount: supplies,
  }

  auction.take_bids([0.0; lanes])
  auction
}

const identity = identity_matrix()

fn identity_matrix() -> [Floats; max_lines] {
  var matrix = [[F32(0); lanes]; max_lines]
  for line in 0..max_lines { matrix[line][line] = 1.0 }
  matrix
}

// There's slightly more than one of each line, and by uneven amounts, so that pivots don't stall.
const supplies: Floats = [
  1.00010, 1.00015, 1.00022, 1.00023, 1.00027, 1.00033, 1.00034, 1.00036,
  1.00041, 1.00048, 1.00049, 1.00053, 1.00059, 1.00061, 0.0, 0.0,
]

// Takes bids until none gains anything at the current tolls.
pub simd fn Auction.run(edit self) {
  proved require @is_in_range()
  claim never panics
  claim terminates
  claim @follows(old self)

  // In the first run, bids are made at tolls that lag behind the basis's, which swing too widely.
  var asking = copy @tolls, is_lagging = @pivots_left == max_pivots
  loop {
    decreases (@pivots_left, Int(is_lagging))

    var pivots = 0
    while pivots < pivots_per_round and @accept_best_bid() { pivots += 1 }

    if pivots == 0 {
      if not is_lagging { return }
      is_lagging = false
    }

    lag: F32 = if is_lagging { 0.6 } else { 0.0 }
    for k in 0..lanes { asking[k] = lag * asking[k] + (1.0 - lag) * @tolls[k] }
    @take_bids(asking)
  }
}

// The bids of `run` are greedy. This lets a contender, by its index, make one that they missed.
pub fn Auction.suggest(edit self, contender: Size, group: Mask, score: Int) {
  claim every lineup: Lineup {
    if (old self).is_for(lineup) { @is_for(lineup) }
  }

  edit block = @bidders[contender / lanes]
  block.group[contender % lanes] = i32(group)
  block.score[contender % lanes] = F32(score)
  block.priority[contender % lanes] = 1.0
}

pub fn Auction.key(self, slot: Size) -> Mask { Int(@keys[slot].group) }

pub simd fn Auction.current_tolls(self) -> Tolls {
  claim never panics

  var by_line: [Addend; lanes] = [0; lanes]
  for line, toll in @tolls[..@line_count] {
    if toll > @tolerance { by_line[line] = (toll + 0.5).to_int_clamped(0, max_toll) }
  }

  Tolls.new(by_line, @best_value_first(@tolls))
}

inline fn Auction.best_value_first(self, tolls: Floats) -> [LineIndex; lanes] {
  var keys: Words = [0; lanes], places: Words = [0; lanes]
  for k in 0..lanes {
    value = if tolls[k] > 0.0 { tolls[k] / (@prices[k] + 1.0) } else { 0.0 }
    keys[k] = if k < @line_count { tagged(value, k) } else { i32.max_value() }
  }

  for line in 0..max_lines {
    for k in 0..lanes {
      places[k] += if keys[line] < keys[k] { 1 } else { 0 }
    }
  }

  var order: [LineIndex; lanes] = [0; lanes]
  for line in 0..max_lines { order[Int(places[line])] = line }
  order
}

// Floats that aren't negative sort as their bits do. With its lane in the lowest bits, the least or
// greatest of them also says where it came from.
inline fn tagged(value: F32, lane: Int) -> i32 {
  (i32.wrap(value.bits()) & ~i32(lanes - 1)) | i32(lane)
}

inline fn lane_of(tag: i32) -> Int { Int(tag & (lanes - 1)) }

// Each contender goes through the lines by value. It keeps those that leave it short of enough, and
// bids for the best group that it sees on the way, which may also be one line by itself.
simd fn Auction.take_bids(edit self, asking: Floats) {
  proved require @is_in_range()
  claim never panics
  claim @follows(old self)

  order = @best_value_first(asking)
  for edit block in @bidders {
    var held: Words = [0; lanes], spend: Floats = [0.0; lanes], paid: Floats = [0.0; lanes]
    var group: Words = [0; lanes], score: Floats = [0.0; lanes], surplus: Floats = [0.0; lanes]
    for line in order[..@line_count] {
      invariant every lane in 0..lanes { is_mask(held[lane]) and is_mask(group[lane]) }

      (bit, price, toll) = (i32(1) << line, @prices[line], asking[line])
      for k in 0..lanes {
        is_eligible = block.eligible[k] & bit != 0
        new_spend = spend[k] + price
        new_paid = paid[k] + toll
        new_score = lesser(new_spend * block.points_per_spend[k], block.top_score[k]) - 1.0
        new_surplus = new_score - new_paid
        is_best = is_eligible & (new_spend >= block.minimum[k]) & (new_surplus > surplus[k])
        group[k] = if is_best { held[k] | bit } else { group[k] }
        score[k] = if is_best { new_score } else { score[k] }
        surplus[k] = if is_best { new_surplus } else { surplus[k] }

        alone = lesser(price * block.points_per_spend[k], block.top_score[k]) - 1.0
        is_best_alone = is_eligible & (price >= block.minimum[k]) & (alone - toll > surplus[k])
        group[k] = if is_best_alone { bit } else { group[k] }
        score[k] = if is_best_alone { alone } else { score[k] }
        surplus[k] = if is_best_alone { alone - toll } else { surplus[k] }

        is_kept = is_eligible & (new_spend < block.enough[k])
        held[k] = if is_kept { held[k] | bit } else { held[k] }
        spend[k] = if is_kept { new_spend } else { spend[k] }
        paid[k] = if is_kept { new_paid } else { paid[k] }
      }
    }

    (block.group, block.score) = (group, score)
    for k in 0..lanes {
      block.priority[k] = 1.0 / F32(1 + i32(group[k].count_ones()))
    }
  }
}

inline fn lesser(a: F32, b: F32) -> F32 {
  if a < b { a } else { b }
}

// Returns false if no bid would gain anything.
simd fn Auction.accept_best_bid(edit self) -> Bool {
  proved require @is_in_range()
  claim never panics
  claim terminates
  claim @follows(old self)
  claim not result or @pivots_left < old @pivots_left

  if @pivots_left == 0 { return false }
  @pivots_left -= 1
  (bid, key_group, gain) = @best_bid() else return false
  @pivot(bid, key_group, gain)
}

// Returns the bid, its slot's key and its gain.
inline fn Auction.best_bid(self) -> (Bid, i32, F32)? {
  proved require @is_in_range()
  claim never panics
  claim if result is some((bid, _, _)) { no_slot <= bid.slot < @keys.size and is_mask(bid.group) }

  // A line whose toll is negative is better left unsold.
  if masks.bitmask_x16(k => @tolls[k] < -@tolerance) != 0 {
    var lowest: i32 = 0
    for k in 0..lanes {
      lowest = max(lowest, if @tolls[k] < 0.0 { tagged(-@tolls[k], k) } else { 0 })
    }

    line = lane_of(lowest)
    return (Bid { slot: no_slot, group: line_bits[line], score: 0.0 }, 0, -@tolls[line])
  }

  // Each lane keeps the best bid that it has seen, and the best lane is found once.
  var priority: Floats = [0.0; lanes], gain: Floats = [0.0; lanes], source: Words = [0; lanes]
  for i, block in @bidders {
    invariant every k in 0..lanes {
      if i == 0 { source[k] == 0 and identical(priority[k], 0.0) } else { 0 <= source[k] < i }
    }

    (gains, index) = (@gains(block), i32(i))
    for k in 0..lanes {
      scaled = gains[k] * block.priority[k]
      is_better = (gains[k] > @tolerance) & (scaled > priority[k])
      priority[k] = if is_better { scaled } else { priority[k] }
      gain[k] = if is_better { gains[k] } else { gain[k] }
      source[k] = if is_better { index } else { source[k] }
    }
  }

  var best: i32 = 0
  for k in 0..lanes { best = max(best, tagged(priority[k], k)) }
  if best < lanes { return none }
  k = lane_of(best)
  block = @bidders[Int(source[k])]
  bid = Bid { slot: block.slot[k], group: block.group[k], score: block.score[k] }
  (bid, block.key_group[k], gain[k])
}

const line_bits: Words = [1, 2, 4, 8, 16, 32, 64, 128, 256, 512, 1_024, 2_048, 4_096, 8_192, 0, 0]

// A pivot's time goes on waiting for sums, so each is split into several that run side by side.
type Parts = [Floats; 4]

inline fn total(parts: Parts) -> Floats {
  var sums: Floats = [0.0; lanes]
  for k in 0..lanes {
    sums[k] = (parts[0][k] + parts[1][k]) + (parts[2][k] + parts[3][k])
  }

  sums
}

// Returns how much more surplus each bid has than its slot's key.
inline fn Auction.gains(self, block: Bidders) -> Floats {
  var parts: Parts = [[0.0; lanes]; 4]
  for k in 0..lanes { parts[0][k] = block.score[k] - block.key_score[k] }
  for line in 0..max_lines {
    (bit, toll, own, key) = (line_bits[line], @tolls[line], line % 2, 2 + line % 2)
    for k in 0..lanes {
      parts[own][k] = if block.group[k] & bit != 0 { parts[own][k] - toll } else { parts[own][k] }
      parts[key][k] = if block.key_group[k] & bit != 0 {
        parts[key][k] + toll
      } else {
        parts[key][k]
      }
    }
  }

  total(parts)
}

// Takes as much of the bid as there's room for. Returns false if rounding has spoiled the basis.
inline fn Auction.pivot(edit self, bid: Bid, key_group: i32, gain: F32) -> Bool {
  proved require @is_in_range(), no_slot <= bid.slot < @keys.size, is_mask(bid.group)
  claim never panics
  claim terminates
  claim @follows(old self)

  // Each unit of the bid takes `drain` from each row, and `key_drain` from the key of its slot.
  var wanted: Floats = [0.0; lanes], drains: Parts = [[0.0; lanes]; 4]
  for k in 0..lanes {
    dropped: F32 = if key_group & line_bits[k] != 0 { -1.0 } else { 0.0 }
    wanted[k] = if bid.group & line_bits[k] != 0 { dropped + 1.0 } else { dropped }
  }

  for line in 0..max_lines {
    for k in 0..lanes {
      drains[line % 4][k] = @inverse[line][k].mul_add(wanted[line], drains[line % 4][k])
    }
  }

  drain = total(drains)
  var slots: Words = [0; lanes]
  var key_amount: Floats = [1.0; lanes]
  var key_drains: Parts = [[0.0; lanes]; 4]
  for k in 0..lanes {
    slots[k] = if k == entering_row { bid.slot } else { @row_slot[k] }
    key_drains[3][k] = if slots[k] == bid.slot { 1.0 } else { 0.0 }
  }

  for row in 0..max_lines {
    for k in 0..lanes {
      (is_shared, part) = (slots[k] == @row_slot[row], key_drains[row % 4][k])
      key_amount[k] = if is_shared { key_amount[k] - @row_amount[row] } else { key_amount[k] }
      key_drains[row % 4][k] = if is_shared { part - drain[row] } else { part }
    }
  }

  key_drain = total(key_drains)
  var row_limits: Words = [0; lanes], tightest = unlimited
  for k in 0..lanes {
    invariant tightest == unlimited
      or (lane_of(tightest) < k
        and (row_limits[lane_of(tightest)] == tightest or slots[lane_of(tightest)] != no_slot))

    row_limits[k] = limit(@row_amount[k], drain[k], true, k)
    key_limit = limit(key_amount[k], key_drain[k], slots[k] != no_slot, k)
    tightest = min(tightest, min(row_limits[k], key_limit))
  }

  if tightest == unlimited { return false }
  row = lane_of(tightest)
  var leaving: Floats = [0.0; lanes], amount = @row_amount[row], rate = drain[row]
  if row_limits[row] == tightest {
    for line in 0..max_lines { leaving[line] = @inverse[line][row] }
  } else {
    // A key runs out first. The bid replaces it, or else one of its slot's rows does.
    (amount, rate) = (key_amount[row], key_drain[row])
    if row == entering_row {
      for k in 0..lanes { @row_amount[k] -= amount / rate * drain[k] }
      @set_key(bid)
      return true
    }

    var others = masks.bitmask_x16(k => @row_slot[k] == slots[row])
    while others != 0 {
      other = others.trailing_zeros()
      for line in 0..max_lines { leaving[line] -= @inverse[line][other] }
      others &= others - 1
    }

    @set_key(Bid { slot: slots[row], group: @row_group[row], score: @row_score[row] })
  }

  // The bid takes over the row.
  var change: Floats = [0.0; lanes]
  scale = 1.0 / rate
  for k in 0..lanes {
    change[k] = (if k == row { 1.0 } else { -drain[k] }) * scale
  }

  for k in 0..lanes {
    @tolls[k] = leaving[k].mul_add(gain * scale, @tolls[k])
    @row_amount[k] = change[k].mul_add(amount, if k == row { 0.0 } else { @row_amount[k] })
    @row_slot[k] = if k == row { bid.slot } else { @row_slot[k] }
  }

  for line in 0..max_lines {
    for k in 0..lanes {
      kept = if k == row { 0.0 } else { @inverse[line][k] }
      @inverse[line][k] = change[k].mul_add(leaving[line], kept)
    }
  }

  (@row_group[row], @row_score[row]) = (bid.group, bid.score)
  true
}

const unlimited = i32.max_value()

// Returns how many units can be taken before `amount` runs out, tagged with its lane.
inline fn limit(amount: F32, drain: F32, counts: Bool, lane: Int) -> i32 {
  require 0 <= lane < lanes
  claim result == unlimited or (counts and lane_of(result) == lane)

  units = (if amount > 0.0 { amount } else { 0.0 }) / drain
  if counts & (drain > 0.001) { tagged(units, lane) } else { unlimited }
}

inline fn Auction.set_key(edit self, key: Bid) {
  proved require @is_in_range(), 0 <= key.slot < @keys.size, is_mask(key.group)
  claim @follows(old self)

  @keys[Int(key.slot)] = key
  for edit block in @bidders {
    for k in 0..lanes {
      block.key_group[k] = if block.slot[k] == key.slot { key.group } else { block.key_group[k] }
      block.key_score[k] = if block.slot[k] == key.slot { key.score } else { block.key_score[k] }
    }
  }
}
