// A slow and obvious version of `divide_with_parcels`, written from the ticket. Like
// tests/plain.stet, it shares only its types with the real one.
import vouchers { Line, Parcel, Voucher }
import ./plain { Best }

pub data Order { lines: List<Line>, parcels: List<Parcel>, wallet: List<Voucher> }

// Tries every way to give each line and each parcel one voucher or none.
pub fn Order.best(self) -> Best {
  var found = Best { saving: 0, vouchers_used: 0 }
  (choices, places) = (@wallet.size + 1, @lines.size + @parcels.size)
  for way in 0..choices.pow(places) {
    owners = List.filled_by(places, i => Size.of(way / choices.pow(i) % choices - 1))
    tried = @judge(owners[..@lines.size], owners[@lines.size..]) else continue
    if (tried.saving, -tried.vouchers_used) > (found.saving, -found.vouchers_used) { found = tried }
  }

  found
}

// Returns what a division saves, or none if it breaks a voucher's terms.
pub fn Order.judge(self, owners: [Size?], parcel_owners: [Size?]) -> Best? {
  var found = try plain.judge(@lines, @wallet, owners)
  for position, voucher in @wallet {
    if not parcel_owners.has(position) { continue }
    for other, rival in @wallet {
      is_used = owners.has(other) or parcel_owners.has(other)
      if other != position and is_used and not plain.can_combine(voucher, rival) { return none }
    }

    found.saving += try @saving_on(voucher, @parcels_where(i => parcel_owners[i] == position))
    found.vouchers_used += 1
  }

  found
}

pub fn Order.parcels_where(self, is_wanted: fn(Int) -> Bool) -> List<Parcel> {
  List.filled_by(@parcels.size, i => i).filter(i => is_wanted(i)).map(i => @parcels[i])
}

// Returns none if the voucher can't be given these parcels.
pub fn Order.saving_on(self, voucher: Voucher, given: [Parcel]) -> Int? {
  if not given.all(parcel => @may_have(voucher, parcel)) { return none }
  if @goods_in(given, voucher) < voucher.minimum { return none }
  plain.discount_on(voucher, given.sum(parcel => parcel.fee))
}

pub fn Order.may_have(self, voucher: Voucher, parcel: Parcel) -> Bool {
  voucher.is_for_delivery and parcel.lines.any(line => plain.covers(voucher, @lines[line]))
}

pub fn Order.goods_in(self, given: [Parcel], voucher: Voucher) -> Int {
  given
    .flat_map(parcel => parcel.lines)
    .sum(line => if plain.covers(voucher, @lines[line]) { @lines[line].price } else { 0 })
}

// Returns the same as `best`, and is quick enough for a full cart. It goes through the sets of
// vouchers that can be combined, and walks every submask for each voucher in them.
pub fn Order.best_by_groups(self) -> Best {
  goods = List.filled(1 << @lines.size, 0)
  score = @best_with_more(goods, List.filled(1 << @parcels.size, 0), @wallet)
  saving = score.ceil_div(100)
  Best { saving, vouchers_used: 100 * saving - score }
}

// The tables have the best score so far on each group of lines, and on each group of parcels. A
// rupiah scores 100, and using a voucher costs 1.
// allow(deep-input): it goes one level deeper for each voucher, and only tests call it.
fn Order.best_with_more(self, goods: [Int], fees: [Int], offered: [Voucher]) -> Int {
  decreases offered.size

  voucher = offered.first() else return goods[goods.size - 1] + fees[fees.size - 1]
  others = offered[1..]
  compatible = others.filter(other => plain.can_combine(voucher, other))
  with_it = if voucher.is_for_delivery {
    gains = List.filled_by(fees.size, group => {
      100 * (@saving_on(voucher, @parcels_where(i => (group >> i) & 1 == 1)) else 0) - 1
    })

    @best_with_more(goods, plain.add_gains(fees, gains), compatible)
  } else {
    gains = List.filled_by(goods.size, group => {
      100 * plain.saving_on_group(@lines, voucher, group) - 1
    })

    @best_with_more(plain.add_gains(goods, gains), fees, compatible)
  }

  if compatible.size == others.size { return with_it }
  max(with_it, @best_with_more(goods, fees, others))
}
