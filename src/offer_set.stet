// A set of offers, by their indexes. The first 128 are kept in the value itself, so that the sets
// of all but the largest wallets never allocate.
import bitset { BitSet }

const near_count = 128

pub type OfferSet { low: u64 = 0, high: u64 = 0, far: BitSet = BitSet.new() }

pub inline fn OfferSet.new() -> OfferSet { OfferSet {} }

pub fn OfferSet.of(offers: [Size]) -> OfferSet {
  var set = OfferSet {}
  for offer in offers { set.add(offer) }
  set
}

// Returns the offers from 0 to `count` - 1.
pub fn OfferSet.below(count: Size) -> OfferSet {
  var set = OfferSet {}
  for offer in 0..count { set.add(offer) }
  set
}

inline fn bit_in_word(offer: Size, word: Int) -> u64 { u64(offer / 64 == word) << (offer % 64) }

pub inline fn OfferSet.add(edit self, offer: Size) {
  @low |= bit_in_word(offer, 0)
  @high |= bit_in_word(offer, 1)
  if offer >= near_count { @far.add(offer - near_count) }
}

pub inline fn OfferSet.remove(edit self, offer: Size) {
  @low &= ~bit_in_word(offer, 0)
  @high &= ~bit_in_word(offer, 1)
  if offer >= near_count { @far.remove(offer - near_count) }
}

pub inline fn OfferSet.has(self, offer: Size) -> Bool {
  if offer >= near_count { return @far.has(offer - near_count) }
  (@low & bit_in_word(offer, 0)) | (@high & bit_in_word(offer, 1)) != 0
}

inline fn OfferSet.is_near(self) -> Bool { @far.key().is_empty() }

pub inline fn OfferSet.add_all(edit self, other: OfferSet) {
  @low |= other.low
  @high |= other.high
  if not other.is_near() { @far.add_all(other.far) }
}

pub inline fn OfferSet.retain_all(edit self, other: OfferSet) {
  @low &= other.low
  @high &= other.high
  if not @is_near() { @far.retain_all(other.far) }
}

pub inline fn OfferSet.remove_all(edit self, other: OfferSet) {
  @low &= ~other.low
  @high &= ~other.high
  if not @is_near() { @far.remove_all(other.far) }
}

pub inline fn OfferSet.has_all(self, other: OfferSet) -> Bool {
  (other.low & ~@low) | (other.high & ~@high) == 0 and (other.is_near() or @far.has_all(other.far))
}

pub inline fn OfferSet.has_any(self, other: OfferSet) -> Bool {
  (other.low & @low) | (other.high & @high) != 0 or (not @is_near() and @far.has_any(other.far))
}

pub fn OfferSet.is_empty(self) -> Bool { @low | @high == 0 and @far.is_empty() }

// Goes through a set in ascending order.
pub type Members { word: u64, first: Size, set: read OfferSet }

pub inline fn OfferSet.iter(self) -> Members { Members { word: @low, first: 0, set: self } }

pub Members is Iterator {
  inline fn next(edit self) -> Size? {
    while @word == 0 {
      @first += 64
      @word = if @first < near_count {
        @set.high
      } else {
        try @set.far.key().get((@first - near_count) / 64)
      }
    }

    offer = @first + @word.trailing_zeros()
    @word &= @word - 1
    offer
  }
}
