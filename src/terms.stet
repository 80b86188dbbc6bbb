// A cart's lines, a voucher's terms, and what one voucher saves by itself.

pub const max_lines = 14

// Ten trillion is the largest power of ten at which a percentage of a full cart can be worked out
// in 64 bits.
const max_rupiah = 10_000_000_000_000

pub type Rupiah = Int where 0 <= it <= max_rupiah

// The sum of some lines' prices.
pub type Spend = Int where 0 <= it <= max_lines * max_rupiah

// A rate with up to two decimal places, such as 12.5.
pub type Percent = Decimal(2) where 0 <= it <= 100

// The price is for the whole line, whatever its quantity. The tags are whatever vouchers choose
// goods by, such as a category, a shop or a product's id.
pub data Line { price: Rupiah, tags: List<Text> = [] }

pub type Discount = percent(Percent) | amount(Rupiah)

// A line is among the `tagged` goods if it has any one of the tags.
pub type Goods = everything | tagged(List<Text>)

pub data Voucher {
  // Of several vouchers with the same code, at most one is used.
  code: Text,
  discount: Discount,
  // The least that the voucher's own lines have to cost, before any discount.
  minimum: Rupiah = 0,
  // The most that it saves on all of its lines together.
  cap: Rupiah? = none,
  goods: Goods = :everything,
  // A line with any of these tags isn't eligible, even if it's among the goods.
  excluded_tags: List<Text> = [],
  // It isn't used together with a voucher that has one of these codes. Only one of the two has to
  // name the other.
  excluded_codes: List<Text> = [],
  // It isn't used together with any other voucher.
  must_be_alone: Bool = false,
}

pub fn Voucher.covers(self, line: Line) -> Bool {
  is_among_goods = match @goods {
    :everything => true
    :tagged(tags) => tags.any(tag => line.tags.has(tag))
  }

  is_among_goods and not @excluded_tags.any(tag => line.tags.has(tag))
}

// Says whether two vouchers can't be used in the same cart.
pub fn Voucher.clashes_with(self, other: Voucher) -> Bool {
  @code == other.code
    or @must_be_alone
    or other.must_be_alone
    or @excluded_codes.has(other.code)
    or other.excluded_codes.has(@code)
}

// Returns what the voucher takes off eligible lines that cost `spend` in all.
pub inline fn Voucher.saving_on(self, spend: Spend) -> Spend {
  claim if spend < @minimum { result == 0 }
  claim if @cap is some(cap) { result <= cap }

  // The shop never pays anyone to take its goods.
  claim result <= spend

  if spend < @minimum { return 0 }
  uncapped = match @discount {
    :percent(rate) => spend * rate.units / 10_000
    :amount(amount) => min(amount, spend)
  }

  if @cap is some(cap) { min(uncapped, cap) } else { uncapped }
}

// The search relies on this, since it assumes that an extra line never hurts a voucher.
pub proof fn spending_more_never_saves_less(voucher: Voucher, less: Spend, more: Spend) {
  require less <= more

  claim voucher.saving_on(less) <= voucher.saving_on(more)
}
