# vouchers
A Stet package that divides a cart of up to fourteen lines among competing vouchers, for the
greatest saving. It returns the saving, each line's share in whole rupiah, and why the other
vouchers went unused.

Add it to your project with `stet add PATH/TO/THIS/FOLDER shop/vouchers`, and call `divide`:

```stet
import shop/vouchers { Line, Voucher, divide }

fn main() {
  lines = [
    Line { price: 250_000, tags: ["fashion"] },
    Line { price: 90_000, tags: ["fashion"] },
    Line { price: 30_000, tags: ["grocery"] },
  ]

  offered = [
    Voucher { code: "GAYA", discount: :percent(20), cap: 50_000, goods: :tagged(["fashion"]) },
    Voucher { code: "HEMAT", discount: :amount(20_000), minimum: 120_000 },
    Voucher { code: "SULTAN", discount: :amount(100_000), minimum: 500_000 },
  ]

  division = divide(lines, offered)
  Console.print("{division.saving} off, {division.total} to pay")  // 70000 off, 300000 to pay
  Console.print("{division.shares.map(share => share.saving)}")  // [50000, 15000, 5000]
  Console.print("{division.outcomes[2]}")  // unused(below_minimum(130000))
}
```

demo/main.stet prints a whole checkout page. Try it with
`stet build demo/main.stet -o tmp/demo && tmp/demo`.

## What you pass in
A `Line` has a `price` for the whole line, whatever its quantity, and any `tags` that vouchers
choose goods by, such as a category, a shop or a product's id. A fifteenth line makes `divide` fail
with `TooManyLines`. There may be any number of vouchers.

| A `Voucher`'s field | What it means | Default |
|-|-|-|
| `code` | Its name. A code that's offered twice is redeemed at most once. | |
| `discount` | `:percent(12.5)`, rounded down, or `:amount(20_000)`, up to what its lines cost | |
| `minimum` | The least that its own lines have to cost, before any discount | 0 |
| `cap` | The most that it saves in all | none |
| `goods` | `:everything`, or `:tagged([…])` for the lines that have any of those tags | `:everything` |
| `excluded_tags` | Lines with any of these tags aren't eligible | `[]` |
| `excluded_codes` | Vouchers that it can't be used with. Either one may name the other. For "one per shop", give all of a shop's vouchers the list of their codes. | `[]` |
| `must_be_alone` | It can't be used with any other voucher | false |

Tags and codes have to match exactly. An amount is a `Rupiah`, from 0 to ten trillion, and a rate is
a `Percent`, from 0 to 100 with two decimal places. Check a number from outside with `Rupiah.of(n)`,
which returns none if it's out of range.

## What you get back
A `Division` has the `saving`, the `total` that's left to pay, and two lists in the order that you
gave. `shares` has each line's `voucher`, as a position in your list, and its `saving`. `outcomes`
has `:used(saving)` or `:unused(reason)` for each voucher, with the first reason that applies:

| Reason | What it means |
|-|-|
| `:no_eligible_lines` | It covers nothing in the cart |
| `:below_minimum(shortfall)` | All of its eligible lines together are that many rupiah short |
| `:saves_nothing` | It would take nothing off even with all of them |
| `:excluded_by(position)` | It can't be combined with that voucher, which is in use |
| `:outbid` | Other vouchers have lines that it needs, and giving it those wouldn't save any more |

Of the divisions that save the most, you get one with the fewest vouchers, so the shopper keeps the
rest. A voucher gets only lines that it needs, so an eligible line may be left with no voucher. Its
saving is shared among its lines by price, and odd rupiah go to the lines that rounding cost most.

## How it works, and how fast
A group of lines is a bit mask, and a table holds the best saving for every group. Adding a voucher
walks each group's submasks, eight groups at a time in vector registers (src/submasks.stet).
Vouchers that all exclude each other share one walk, and any other exclusions are settled by branch
and bound (src/search.stet). The answer is always exact.

These are median times for a cart of 14 lines, on one core of a 2 GHz Xeon with AVX-512. With only
AVX2 they're two to three times as long. `stet build bench/main.stet -o tmp/bench && tmp/bench 14`
measures them on your machine.

| The wallet | 14 vouchers | 30 | 100 |
|-|-:|-:|-:|
| A holiday sale's mix | 4 ms | 8 ms | 23 ms |
| Every voucher wants every line | 7 ms | 22 ms | 40 ms |
| The same, and a random tenth of all pairs exclude each other | 17 ms | 83 ms | 520 ms |

Each voucher takes up to 128 KB during the call. There's no time limit, and the last row's case is
exponential at worst: dozens of vouchers of nearly equal worth, with exclusions that follow no
pattern, can take seconds or more.

## What's proved
For every call of `divide` that returns:
- It fails exactly when the cart has more than fourteen lines.
- The lines' shares add up to the saving, and so do the used vouchers' savings. The total is the
  cart's price less the saving.
- No line's share is negative or more than its price, and a line with no voucher has a share of 0.
- A voucher is reported as used exactly when it has a line. Its saving is worked out from its own
  lines, and is never more than its cap or than they cost.

No line can receive two vouchers, since a `Share` has room for only one.

**Checked on every call:** each voucher in use meets its minimum from its own lines, all of those
are eligible, and no two vouchers in use exclude each other. It's proved that no answer skips this
check. If the search ever broke one of these rules, `divide` would panic.

**Only tested:** that no division saves more, and so that another voucher never makes the total
higher; how ties are broken; the reasons; that shares follow prices; a discount's exact amount; and
how tags and exclusions are matched. Random small carts are compared with a plain version that
tries every division (tests/), and full carts with a plain submask walk (test/full_carts.stet).
