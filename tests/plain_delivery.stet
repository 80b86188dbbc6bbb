// A slow and obvious version of `divide_with_parcels`, written from the rules in README.md and
// NOTES.md. Like tests/plain.stet, it shares only its types with the real one.
import vouchers { Parcel, Voucher }
import ./checkouts { Checkout }
import ./plain { Best }

// Tries every way to give each line and each parcel one voucher or none.
pub fn best(checkout: Checkout) -> Best {
  var found = Best { saving: 0, vouchers_used: 0 }
  (choices, places) = (checkout.wallet.size + 1, checkout.lines.size + checkout.parcels.size)
  for way in 0..choices.pow(places) {
    owners = List.filled_by(places, i => Size.of(way / choices.pow(i) % choices - 1))
    tried =
      judge(checkout, owners[..checkout.lines.size], owners[checkout.lines.size..]) else continue
    if (tried.saving, -tried.vouchers_used) > (found.saving, -found.vouchers_used) { found = tried }
  }

  found
}

// Returns what a division saves, or none if it breaks a voucher's terms.
pub fn judge(checkout: Checkout, owners: [Size?], parcel_owners: [Size?]) -> Best? {
  var found = try plain.judge(checkout.lines, checkout.wallet, owners)
  for position, voucher in checkout.wallet {
    if not parcel_owners.has(position) { continue }
    for other, rival in checkout.wallet {
      is_used = owners.has(other) or parcel_owners.has(other)
      if other != position and is_used and not plain.can_combine(voucher, rival) { return none }
    }

    found.saving += try saving_on(
      checkout,
      voucher,
      parcels_where(checkout, i => parcel_owners[i] == position),
    )
    found.vouchers_used += 1
  }

  found
}

pub fn parcels_where(checkout: Checkout, is_wanted: fn(Int) -> Bool) -> List<Parcel> {
  List
    .filled_by(checkout.parcels.size, i => i)
    .filter(i => is_wanted(i))
    .map(i => checkout.parcels[i])
}

// Returns none if the voucher can't be given these parcels.
pub fn saving_on(checkout: Checkout, voucher: Voucher, given: [Parcel]) -> Int? {
  if not given.all(parcel => may_have(checkout, voucher, parcel)) { return none }
  if goods_in(checkout, given, voucher) < voucher.minimum { return none }
  plain.discount_on(voucher, given.sum(parcel => parcel.fee))
}

pub fn may_have(checkout: Checkout, voucher: Voucher, parcel: Parcel) -> Bool {
  voucher.is_for_delivery and parcel.lines.any(line => plain.covers(voucher, checkout.lines[line]))
}

pub fn goods_in(checkout: Checkout, given: [Parcel], voucher: Voucher) -> Int {
  given
    .flat_map(parcel => parcel.lines)
    .sum(line => if plain.covers(voucher, checkout.lines[line]) {
      checkout.lines[line].price
    } else {
      0
    })
}

// Returns the same as `best`, and is quick enough for a full cart. It goes through the sets of
// vouchers that can be combined, and walks every submask for each voucher in them.
pub fn best_by_groups(checkout: Checkout) -> Best {
  goods = List.filled(1 << checkout.lines.size, 0)
  score =
    best_with_more(checkout, goods, List.filled(1 << checkout.parcels.size, 0), checkout.wallet)
  saving = score.ceil_div(100)
  Best { saving, vouchers_used: 100 * saving - score }
}

// The tables have the best score so far on each group of lines, and on each group of parcels. A
// rupiah scores 100, and using a voucher costs 1.
// allow(deep-input): it goes one level deeper for each voucher, and only tests call it.
fn best_with_more(checkout: Checkout, goods: [Int], fees: [Int], offered: [Voucher]) -> Int {
  decreases offered.size

  voucher = offered.first() else return goods[goods.size - 1] + fees[fees.size - 1]
  others = offered[1..]
  compatible = others.filter(other => plain.can_combine(voucher, other))
  with_it = if voucher.is_for_delivery {
    gains = List.filled_by(fees.size, group => {
      100
          * (saving_on(checkout, voucher, parcels_where(checkout, i => (group >> i) & 1 == 1))
            else 0)
        - 1
    })

    best_with_more(checkout, goods, plain.add_gains(fees, gains), compatible)
  } else {
    gains = List.filled_by(goods.size, group => {
      100 * plain.saving_on_group(checkout.lines, voucher, group) - 1
    })

    best_with_more(checkout, plain.add_gains(goods, gains), fees, compatible)
  }

  if compatible.size == others.size { return with_it }
  max(with_it, best_with_more(checkout, goods, fees, others))
}
