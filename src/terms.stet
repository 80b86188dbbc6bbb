// A cart's lines, a voucher's terms, and what one voucher saves by itself.

pub const max_lines = 14

// The search numbers vouchers and tags in 32 bits. This many would fill hundreds of gigabytes.
pub const max_count = 2_000_000_000

// Ten trillion is the largest power of ten at which a percentage of a full cart can be worked out
// in 64 bits.
pub const max_rupiah = 10_000_000_000_000

pub type Rupiah = Int where 0 <= it <= max_rupiah

// The sum of some lines' prices.
pub type Spend = Int where 0 <= it <= max_lines * max_rupiah

// A rate with up to two decimal places, such as 12.5.
pub type Percent = Decimal(2) where 0 <= it <= 100

// The price is for the whole line, whatever its quantity. The tags are whatever vouchers choose
// goods by, such as a category, a shop or a product's id.
pub data Line { price: Rupiah, tags: List<Text> = [] }

pub type Discount = percent(Percent) | amount(Rupiah)

// A line is among the `tagged` goods if it has any one of the tags.
pub type Goods = everything | tagged(List<Text>)

pub data Voucher {
  // Of several vouchers with the same code, at most one is used.
  code: Text,
  discount: Discount,
  // The least that the voucher's own lines have to cost, before any discount.
  minimum: Rupiah = 0,
  // The most that it saves on all of its lines together.
  cap: Rupiah? = none,
  goods: Goods = :everything,
  // A line with any of these tags isn't eligible, even if it's among the goods.
  excluded_tags: List<Text> = [],
  // It isn't used together with a voucher that has one of these codes. Only one of the two has to
  // name the other.
  excluded_codes: List<Text> = [],
  // It isn't used together with any other voucher.
  must_be_alone: Bool = false,
  // It's given parcels and never lines, and its discount comes off their fees. Its minimum is met
  // by the lines in them that it covers.
  is_for_delivery: Bool = false,
}

pub fn Voucher.covers(self, line: Line) -> Bool {
  claim result == is_covered(self, line)

  is_among_goods = match @goods {
    :everything => true
    :tagged(tags) => tags.any(tag => line.tags.has(tag))
  }

  is_among_goods and not @excluded_tags.any(tag => line.tags.has(tag))
}

// Says whether two vouchers can't be used in the same cart.
pub fn Voucher.clashes_with(self, other: Voucher) -> Bool {
  claim result == not can_combine(self, other)

  @code == other.code
    or @must_be_alone
    or other.must_be_alone
    or @excluded_codes.has(other.code)
    or other.excluded_codes.has(@code)
}

// Returns what the voucher takes off eligible lines that cost `spend` in all.
pub inline fn Voucher.saving_on(self, spend: Spend) -> Spend {
  claim result == earned(self, spend)
  claim if spend < @minimum { result == 0 }
  claim if @cap is some(cap) { result <= cap }

  // The shop never pays anyone to take its goods.
  claim result <= spend

  if spend < @minimum { 0 } else { @discount_on(spend) }
}

// Returns what it takes off goods or fees that cost `spend`, supposing that its minimum is met.
pub inline fn Voucher.discount_on(self, spend: Spend) -> Spend {
  claim result == earned(Voucher { ..self, minimum: 0 }, spend)

  uncapped = match @discount {
    :percent(rate) => spend * rate.units / 10_000
    :amount(amount) => min(amount, spend)
  }

  if @cap is some(cap) { min(uncapped, cap) } else { uncapped }
}

// The claims are written in terms of these definitions, which are never compiled.

// The voucher may be given the line.
pub spec fn is_eligible(voucher: Voucher, line: Line) -> Bool {
  not voucher.is_for_delivery and is_covered(voucher, line)
}

// A line is covered if none of its tags is excluded, and the voucher is for everything or for one
// of its tags.
pub spec fn is_covered(voucher: Voucher, line: Line) -> Bool {
  (every tag in line.tags { not voucher.excluded_tags.has(tag) })
    and (voucher.goods is not :tagged(wanted) or any tag in line.tags { wanted.has(tag) })
}

pub spec fn tag_count(lines: [Line]) -> Int { lines.sum(line => line.tags.size) }

pub spec fn can_combine(a: Voucher, b: Voucher) -> Bool { tolerates(a, b) and tolerates(b, a) }

pub spec fn tolerates(voucher: Voucher, other: Voucher) -> Bool {
  not voucher.must_be_alone
    and other.code != voucher.code
    and every code in voucher.excluded_codes { other.code != code }
}

// What a voucher takes off lines that cost `spend`. Once its minimum is met, that's every whole
// rupiah that its terms allow.
pub spec fn earned(voucher: Voucher, spend: Int) -> Int {
  opaque

  claim result >= 0
  claim if spend < voucher.minimum {
    result == 0
  } else {
    is_within_terms(voucher, spend, result) and not is_within_terms(voucher, spend, result + 1)
  }

  if spend < voucher.minimum { return 0 }
  face_value = match voucher.discount {
    :percent(rate) => spend * rate.units / 10_000
    :amount(amount) => amount
  }

  min(min(face_value, spend), voucher.cap else spend)
}

spec fn is_within_terms(voucher: Voucher, spend: Int, saving: Int) -> Bool {
  saving <= spend and (voucher.cap is not some(cap) or saving <= cap) and match voucher.discount {
    // A rate's units are hundredths of a percent.
    :percent(rate) => saving * 100 * 100 <= spend * rate.units
    :amount(amount) => saving <= amount
  }
}

// The search relies on this, since it assumes that an extra line never hurts a voucher.
pub proof fn spending_more_never_saves_less(voucher: Voucher, less: Int, more: Int) {
  require less <= more

  claim earned(voucher, less) <= earned(voucher, more)
}
