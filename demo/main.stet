// Prints the checkout page for a cart during a holiday sale.
import vouchers { Line, Reason, Voucher }

data Item { name: Text, line: Line }

const cart: List<Item> = [
  Item { name: "Batik shirt", line: Line { price: 250_000, tags: ["fashion"] } },
  Item { name: "Sandals", line: Line { price: 90_000, tags: ["fashion"] } },
  Item { name: "Rice, 5 kg", line: Line { price: 78_000, tags: ["grocery"] } },
  Item { name: "Gayo coffee", line: Line { price: 65_000, tags: ["grocery"] } },
  Item { name: "Phone credit", line: Line { price: 100_000, tags: ["pulsa"] } },
]

const wallet: List<Voucher> = [
  Voucher { code: "GAYA20", discount: :percent(20), cap: 50_000, goods: :tagged(["fashion"]) },
  Voucher {
    code: "HEMAT30",
    discount: :amount(30_000),
    minimum: 150_000,
    excluded_tags: ["pulsa"],
  },
  Voucher { code: "DAPUR15", discount: :percent(15), goods: :tagged(["grocery"]) },
  Voucher { code: "HARBOLNAS", discount: :percent(15), cap: 85_000, must_be_alone: true },
  Voucher {
    code: "MODIS10",
    discount: :amount(10_000),
    minimum: 300_000,
    goods: :tagged(["fashion"]),
  },
  Voucher { code: "SULTAN", discount: :amount(100_000), minimum: 750_000 },
  Voucher { code: "BACA", discount: :percent(25), goods: :tagged(["books"]) },
]

fn main() {
  division = vouchers.divide(cart.map(item => item.line), wallet)
  for i, item in cart {
    share = division.shares[i]
    discount = match share.voucher {
      some(position) => "  {wallet[position].code} takes off {rupiah(share.saving)}"
      none => ""
    }

    print_row(item.name, item.line.price, discount)
  }

  print_row("You save", division.saving)
  print_row("To pay", division.total)
  Console.print("")
  for position, outcome in division.outcomes {
    if outcome is :unused(reason) { Console.print("{wallet[position].code}: {explain(reason)}") }
  }
}

fn explain(reason: Reason) -> Text {
  match reason {
    :no_eligible_lines => "nothing in your cart is eligible"
    :below_minimum(shortfall) => "spend {rupiah(shortfall)} more to reach its minimum"
    :saves_nothing => "it takes nothing off these goods"
    :excluded_by(position) => "it can't be combined with {wallet[position].code}"
    :outbid => "its goods save as much or more with your other vouchers"
  }
}

fn print_row(title: Str, amount: Int, note: Str = "") {
  Console.print("{title.pad_end(13)}{rupiah(amount).pad_start(10)}{note}")
}

fn rupiah(amount: Int) -> Text { "Rp{amount.with_commas().replace(",", ".")}" }
