// A slow and obvious version of the package, written from the spec. It shares only its types with
// the real one, and has to stay that way, or one slip could change both.
import vouchers { Line, Voucher }

pub data Best { saving: Int, vouchers_used: Int }

// Tries every way to give each line one voucher or none.
pub fn best(lines: [Line], offered: [Voucher]) -> Best {
  var found = Best { saving: 0, vouchers_used: 0 }
  choices = offered.size + 1
  for way in 0..choices.pow(lines.size) {
    var owners = List<Size?>(), digits = way
    for _ in lines {
      owners.push(Size.of(digits % choices - 1))
      digits /= choices
    }

    tried = judge(lines, offered, owners) else continue
    if (tried.saving, -tried.vouchers_used) > (found.saving, -found.vouchers_used) { found = tried }
  }

  found
}

// Returns the same saving as `best`, and is quick enough for a full cart. It goes through the sets
// of vouchers that can be combined, and walks every submask for each voucher in them.
pub fn best_saving_by_groups(lines: [Line], offered: [Voucher]) -> Int {
  best_with_more(lines, List.filled(1 << lines.size, 0), offered)
}

// savings[group] is the most that the vouchers chosen so far save on that group of lines.
// allow(deep-input): it goes one level deeper for each voucher, and only tests call it.
fn best_with_more(lines: [Line], savings: [Int], offered: [Voucher]) -> Int {
  decreases offered.size

  voucher = offered.first() else return savings[savings.size - 1]
  others = offered[1..]
  compatible = others.filter(other => can_combine(voucher, other))
  with_it = best_with_more(lines, add_voucher(lines, savings, voucher), compatible)
  if compatible.size == others.size { return with_it }
  max(with_it, best_with_more(lines, savings, others))
}

fn add_voucher(lines: [Line], savings: [Int], voucher: Voucher) -> List<Int> {
  add_gains(savings, List.filled_by(savings.size, group => saving_on_group(lines, voucher, group)))
}

// Returns the most that each group saves if any part of it may go to `gains`.
pub fn add_gains(savings: [Int], gains: [Int]) -> List<Int> {
  List.filled_by(savings.size, group => {
    var most = savings[group], part = group
    while part > 0 {
      most = max(most, savings[group - part] + gains[part])
      part = (part - 1) & group
    }

    most
  })
}

pub fn saving_on_group(lines: [Line], voucher: Voucher, group: Int) -> Int {
  var spend = 0
  for i, line in lines {
    if (group >> i) & 1 == 0 { continue }
    if not is_eligible(voucher, line) { return 0 }
    spend += line.price
  }

  if spend < voucher.minimum { 0 } else { discount_on(voucher, spend) }
}

// Returns what a division saves, or none if it breaks a voucher's terms.
pub fn judge(lines: [Line], offered: [Voucher], owners: [Size?]) -> Best? {
  var saving = 0, vouchers_used = 0
  for position, voucher in offered {
    if not owners.has(position) { continue }
    for other in 0..position {
      if owners.has(other) and not can_combine(voucher, offered[other]) { return none }
    }

    var spend = 0
    for i, line in lines {
      if owners[i] != position { continue }
      if not is_eligible(voucher, line) { return none }
      spend += line.price
    }

    if spend < voucher.minimum { return none }
    saving += discount_on(voucher, spend)
    vouchers_used += 1
  }

  Best { saving, vouchers_used }
}

pub fn can_combine(a: Voucher, b: Voucher) -> Bool { tolerates(a, b) and tolerates(b, a) }

fn tolerates(voucher: Voucher, other: Voucher) -> Bool {
  not voucher.must_be_alone
    and (voucher.excluded_codes + [voucher.code]).all(code => code != other.code)
}

// A delivery voucher is never given a line.
pub fn is_eligible(voucher: Voucher, line: Line) -> Bool {
  not voucher.is_for_delivery and covers(voucher, line)
}

pub fn covers(voucher: Voucher, line: Line) -> Bool {
  var is_wanted = voucher.goods is :everything
  for tag in line.tags {
    if voucher.excluded_tags.has(tag) { return false }
    if voucher.goods is :tagged(wanted) and wanted.has(tag) { is_wanted = true }
  }

  is_wanted
}

// This leaves the minimum to its caller.
pub fn discount_on(voucher: Voucher, spend: Int) -> Int {
  var off = match voucher.discount {
    :percent(rate) => Int(i128(spend) * rate.units / 100 / 100)
    :amount(amount) => Int(amount)
  }

  if voucher.cap is some(cap) and off > cap { off = cap }
  if off > spend { spend } else { off }
}
