// Prints the checkout page for a cart during a holiday sale.
import vouchers { Line, Parcel, Reason, Share, Voucher }

data Item { name: Text, line: Line }

const cart: List<Item> = [
  Item { name: "Batik shirt", line: Line { price: 250_000, tags: ["fashion"] } },
  Item { name: "Sandals", line: Line { price: 90_000, tags: ["fashion"] } },
  Item { name: "Rice, 5 kg", line: Line { price: 78_000, tags: ["grocery"] } },
  Item { name: "Gayo coffee", line: Line { price: 65_000, tags: ["grocery"] } },
  Item { name: "Phone credit", line: Line { price: 100_000, tags: ["pulsa"] } },
]

// Phone credit isn't delivered, so it's in no parcel.
const parcels: List<Parcel> = [
  Parcel { fee: 18_000, lines: [0, 1] },
  Parcel { fee: 24_000, lines: [2, 3] },
]

const wallet: List<Voucher> = [
  Voucher { code: "GAYA20", discount: :percent(20), cap: 50_000, goods: :tagged(["fashion"]) },
  Voucher {
    code: "HEMAT30",
    discount: :amount(30_000),
    minimum: 150_000,
    excluded_tags: ["pulsa"],
  },
  Voucher { code: "DAPUR15", discount: :percent(15), goods: :tagged(["grocery"]) },
  Voucher { code: "HARBOLNAS", discount: :percent(15), cap: 85_000, must_be_alone: true },
  Voucher {
    code: "MODIS10",
    discount: :amount(10_000),
    minimum: 300_000,
    goods: :tagged(["fashion"]),
  },
  Voucher { code: "SULTAN", discount: :amount(100_000), minimum: 750_000 },
  Voucher { code: "BACA", discount: :percent(25), goods: :tagged(["books"]) },
  Voucher {
    code: "ONGKIR",
    discount: :percent(100),
    minimum: 120_000,
    cap: 20_000,
    is_for_delivery: true,
  },
  Voucher { code: "KIRIM50", discount: :percent(50), minimum: 200_000, is_for_delivery: true },
  Voucher {
    code: "XTRA",
    discount: :percent(100),
    excluded_codes: ["HEMAT30"],
    is_for_delivery: true,
  },
]

fn main() {
  lines = cart.map(item => item.line)
  division = vouchers.divide_with_parcels(lines, parcels, wallet, rounding: :hundreds)
  for i, item in cart {
    print_row(item.name, item.line.price, describe(division.shares[i]))
  }

  for i, parcel in parcels {
    print_row("Delivery {i + 1}", parcel.fee, describe(division.parcel_shares[i]))
  }

  print_row(
    "You save",
    division.saving,
    "  of which {rupiah(division.delivery_saving)} on delivery",
  )
  print_row("To pay", division.total)
  Console.print("")
  for position, outcome in division.outcomes {
    if outcome is :unused(reason) { Console.print("{wallet[position].code}: {explain(reason)}") }
  }
}

fn describe(share: Share) -> Text {
  position = share.voucher else return ""
  "  {wallet[position].code} takes off {rupiah(share.saving)}"
}

fn explain(reason: Reason) -> Text {
  match reason {
    :no_eligible_lines => "nothing in your cart is eligible"
    :below_minimum(shortfall) => "spend {rupiah(shortfall)} more to reach its minimum"
    :saves_nothing => "it takes nothing off this order"
    :excluded_by(position) => "it can't be combined with {wallet[position].code}"
    :outbid => "you save as much or more with your other vouchers"
  }
}

fn print_row(title: Str, amount: Int, note: Str = "") {
  Console.print("{title.pad_end(13)}{rupiah(amount).pad_start(10)}{note}")
}

fn rupiah(amount: Int) -> Text { "Rp{amount.with_commas().replace(",", ".")}" }
