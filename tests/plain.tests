// A slow and obvious version of the package, written from the spec. It shares only its types with
// the real one, and has to stay that way, or one slip could change both.
import vouchers { Line, Voucher }

pub data Best { saving: Int, vouchers_used: Int }

// Tries every way to give each line one voucher or none.
pub fn best(lines: [Line], offered: [Voucher]) -> Best {
  var found = Best { saving: 0, vouchers_used: 0 }
  choices = offered.size + 1
  for way in 0..choices.pow(lines.size) {
    var owners = List<Size?>(), digits = way
    for _ in lines {
      owners.push(Size.of(digits % choices - 1))
      digits /= choices
    }

    tried = judge(lines, offered, owners) else continue
    if (tried.saving, -tried.vouchers_used) > (found.saving, -found.vouchers_used) { found = tried }
  }

  found
}

// Returns what a division saves, or none if it breaks a voucher's terms.
pub fn judge(lines: [Line], offered: [Voucher], owners: [Size?]) -> Best? {
  var saving = 0, vouchers_used = 0
  for position, voucher in offered {
    if not owners.has(position) { continue }
    for other in 0..position {
      if owners.has(other) and not can_combine(voucher, offered[other]) { return none }
    }

    var spend = 0
    for i, line in lines {
      if owners[i] != position { continue }
      if not is_eligible(voucher, line) { return none }
      spend += line.price
    }

    if spend < voucher.minimum { return none }
    saving += discount_on(voucher, spend)
    vouchers_used += 1
  }

  Best { saving, vouchers_used }
}

pub fn can_combine(a: Voucher, b: Voucher) -> Bool { tolerates(a, b) and tolerates(b, a) }

fn tolerates(voucher: Voucher, other: Voucher) -> Bool {
  not voucher.must_be_alone
    and (voucher.excluded_codes + [voucher.code]).all(code => code != other.code)
}

pub fn is_eligible(voucher: Voucher, line: Line) -> Bool {
  var is_wanted = voucher.goods is :everything
  for tag in line.tags {
    if voucher.excluded_tags.has(tag) { return false }
    if voucher.goods is :tagged(wanted) and wanted.has(tag) { is_wanted = true }
  }

  is_wanted
}

// This leaves the minimum to its caller.
pub fn discount_on(voucher: Voucher, spend: Int) -> Int {
  var off = match voucher.discount {
    :percent(rate) => Int(i128(spend) * rate.units / 100 / 100)
    :amount(amount) => Int(amount)
  }

  if voucher.cap is some(cap) and off > cap { off = cap }
  if off > spend { spend } else { off }
}
