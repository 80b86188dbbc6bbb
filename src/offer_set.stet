// A set of offers, by their indexes. The first 128 are kept in the value itself, so that the sets
// of all but the largest wallets never allocate.
import bitset { BitSet }

const near_count = 128

pub type OfferSet { low: u64 = 0, high: u64 = 0, far: BitSet = BitSet.new() }

// The claims say what a set holds in terms of this.
pub spec fn OfferSet.holds(self, offer: Int) -> Bool {
  opaque

  claim if result { offer >= 0 }

  // A proof's numbers have no limit, and `has` is ordinary code. Without this test, each use has to
  // show that its number fits, and a program that imports the package can't be released.
  if offer > Int.max_value() { return false }
  if offer >= near_count { return @far.has(offer - near_count) }
  if offer >= 64 { has_bit(@high, offer - 64) } else { has_bit(@low, offer) }
}

pub inline fn OfferSet.new() -> OfferSet {
  claim every n: Size { not result.holds(n) }

  OfferSet {}
}

pub fn OfferSet.of(offers: [Size]) -> OfferSet {
  claim every n: Size { result.holds(n) == offers.has(n) }

  var set = OfferSet.new()
  for offer in offers { set.add(offer) }

  set
}

// Returns the offers from 0 to `count` - 1.
pub fn OfferSet.below(count: Size) -> OfferSet {
  claim every n: Size { result.holds(n) == (n < count) }

  var set = OfferSet.new()
  for offer in 0..count { set.add(offer) }

  set
}

inline fn bit_in_word(offer: Size, word: Int) -> u64 {
  claim every k in 0..64 { has_bit(result, k) == (offer == 64 * word + k) }

  u64(offer / 64 == word) << (offer % 64)
}

pub inline fn OfferSet.add(edit self, offer: Size) {
  claim every n: Size { @holds(n) == ((old self).holds(n) or n == offer) }

  @low |= bit_in_word(offer, 0)
  @high |= bit_in_word(offer, 1)
  if offer >= near_count { @far.add(offer - near_count) }
}

pub inline fn OfferSet.remove(edit self, offer: Size) {
  claim every n: Size { @holds(n) == ((old self).holds(n) and n != offer) }

  @low &= ~bit_in_word(offer, 0)
  @high &= ~bit_in_word(offer, 1)
  if offer >= near_count { @far.remove(offer - near_count) }
}

pub inline fn OfferSet.has(self, offer: Size) -> Bool {
  claim result == @holds(offer)

  if offer >= near_count { return @far.has(offer - near_count) }
  (@low & bit_in_word(offer, 0)) | (@high & bit_in_word(offer, 1)) != 0
}

inline fn OfferSet.is_near(self) -> Bool {
  claim if result {
    every n: Int { not @far.has(n) }
  }

  @far.key().is_empty()
}

pub inline fn OfferSet.add_all(edit self, other: OfferSet) {
  claim every n: Size { @holds(n) == ((old self).holds(n) or other.holds(n)) }

  @low |= other.low
  @high |= other.high
  if not other.is_near() { @far.add_all(other.far) }
}

pub inline fn OfferSet.retain_all(edit self, other: OfferSet) {
  claim every n: Size { @holds(n) == ((old self).holds(n) and other.holds(n)) }

  @low &= other.low
  @high &= other.high
  if not @is_near() { @far.retain_all(other.far) }
}

pub inline fn OfferSet.remove_all(edit self, other: OfferSet) {
  claim every n: Size { @holds(n) == ((old self).holds(n) and not other.holds(n)) }

  @low &= ~other.low
  @high &= ~other.high
  if not @is_near() { @far.remove_all(other.far) }
}

pub inline fn OfferSet.has_all(self, other: OfferSet) -> Bool {
  claim result == every n: Size {
    if other.holds(n) { @holds(n) }
  }

  (other.low & ~@low) | (other.high & ~@high) == 0 and (other.is_near() or @far.has_all(other.far))
}

pub fn OfferSet.is_same_as(self, other: OfferSet) -> Bool {
  claim result == every n: Size { @holds(n) == other.holds(n) }

  @has_all(other) and other.has_all(self)
}

pub inline fn OfferSet.has_any(self, other: OfferSet) -> Bool {
  claim result == any n: Size { other.holds(n) and @holds(n) }

  (other.low & @low) | (other.high & @high) != 0 or (not @is_near() and @far.has_any(other.far))
}

pub fn OfferSet.count(self) -> Int { @low.count_ones() + @high.count_ones() + @far.count() }

pub fn OfferSet.is_empty(self) -> Bool { @low | @high == 0 and @far.is_empty() }

pub spec fn OfferSet.is_below(self, count: Int) -> Bool {
  every n: Size {
    if @holds(n) { n < count }
  }
}

pub spec fn is_in_any(sets: [OfferSet], offer: Size) -> Bool {
  any set in sets { set.holds(offer) }
}

// No offer is in two of the sets.
pub spec fn are_apart(sets: [OfferSet]) -> Bool {
  every j, set in sets {
    every i in 0..j {
      every n: Size { not (sets[i].holds(n) and set.holds(n)) }
    }
  }
}

// Goes through a set in ascending order. It holds the members that are still to come, and
// `far` has none below `least`.
pub type Members { low: u64, high: u64, far: bitset.Iter, least: ProofOnly<Size> = proof_only(0) }
  claim every n: Int {
    if @far.has(n) { n >= @least }
  }

// Says whether an offer is still to come.
pub spec fn Members.holds(self, offer: Int) -> Bool {
  opaque

  // An importer's release needs this test, for the reason that `OfferSet.holds` gives.
  if offer > Int.max_value() { return false }
  if offer >= near_count { return @far.has(offer - near_count) }
  if offer >= 64 { has_bit(@high, offer - 64) } else { has_bit(@low, offer) }
}

// This falls with each member that's met, so a loop over them ends.
pub spec fn Members.to_go(self) -> Int {
  claim result >= 0

  @low.count_ones() + @high.count_ones() + (1 << 56) - @least
}

pub inline fn OfferSet.iter(self) -> Members {
  claim every n: Size { result.holds(n) == @holds(n) }

  Members { low: @low, high: @high, far: @far.iter() }
}

pub Members is Iterator {
  inline fn next(edit self) -> Size? {
    claim result is none or @to_go() < (old self).to_go()
    claim every n: Size { (old self).holds(n) == (@holds(n) or result == n) }
    claim if result is some(offer) {
      not @holds(offer)
    } else {
      every n: Size { not @holds(n) }
    }

    if @low != 0 { return take_lowest(edit @low) }
    if @high != 0 { return 64 + take_lowest(edit @high) }
    far = try @far.next()
    @least = proof_only(far + 1)
    near_count + far
  }
}

inline fn take_lowest(edit word: u64) -> Size {
  require word != 0
  claim result < 64 and has_bit(old word, result) and word.count_ones() < (old word).count_ones()
  claim every k in 0..64 { has_bit(word, k) == (has_bit(old word, k) and k != result) }

  lowest = word.trailing_zeros()
  word &= word - 1
  lowest
}
