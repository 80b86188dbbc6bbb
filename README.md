# vouchers
This Stet package divides a cart of up to fourteen lines among competing vouchers, for the greatest
saving. It returns the saving, each line's share of it, and why the other vouchers went unused. If
you give it the cart's parcels, it chooses delivery vouchers too.

Add it to your project with `stet add PATH/TO/THIS/FOLDER shop/vouchers`, and call `divide`:

```stet
import shop/vouchers { Line, Voucher, divide }

fn main() {
  lines = [
    Line { price: 250_000, tags: ["fashion"] },
    Line { price: 90_000, tags: ["fashion"] },
    Line { price: 30_000, tags: ["grocery"] },
  ]

  offered = [
    Voucher { code: "GAYA", discount: :percent(20), cap: 50_000, goods: :tagged(["fashion"]) },
    Voucher { code: "HEMAT", discount: :amount(20_000), minimum: 120_000 },
    Voucher { code: "SULTAN", discount: :amount(100_000), minimum: 500_000 },
  ]

  division = divide(lines, offered)
  Console.print("{division.saving} off, {division.total} to pay")  // 70000 off, 300000 to pay
  Console.print("{division.shares.map(share => share.saving)}")  // [50000, 15000, 5000]
  Console.print("{division.outcomes[2]}")  // unused(below_minimum(130000))
}
```

You ship your program with `stet prove` and `stet release`, as usual. The first proof takes about a
minute, since it proves some of the package's claims again. To see a whole checkout page, run
`stet run demo/main.stet` in this folder. To change the package, start with DESIGN.md.

## What you pass in
A `Line` has one `price` for all of its units, and is never split between vouchers. Vouchers choose
goods by a line's `tags`, such as its category or its shop. A fifteenth line makes the call fail
with `TooManyLines`. You may offer up to two billion vouchers.

| A `Voucher`'s field | What it means | Default |
|-|-|-|
| `code` | Its name. A code that's offered twice is redeemed at most once. | |
| `discount` | `:percent(12.5)`, rounded down, or `:amount(20_000)`, up to what its lines cost | |
| `minimum` | The least that its own lines have to cost, before any discount | 0 |
| `cap` | The most that it saves in all | none |
| `goods` | `:everything`, or `:tagged([…])` for the lines that have any of those tags | `:everything` |
| `excluded_tags` | Lines with any of these tags aren't eligible | `[]` |
| `excluded_codes` | Vouchers that it can't be used with. Either one may name the other. For "one per shop", give all of a shop's vouchers the list of their codes. | `[]` |
| `must_be_alone` | It can't be used with any other voucher | false |
| `is_for_delivery` | It's given parcels and never lines. See "Delivery" below. | false |

Tags and codes have to match exactly. An amount is a `Rupiah`, from 0 to ten trillion, and
`Rupiah.of(n)` returns none for any other number. A rate is a `Percent`, from 0 to 100 with two
decimal places. `read_percent` reads one from text, with a point as its decimal mark, and never
rounds it.

```stet
import shop/vouchers { Line, Voucher, divide, read_percent }

fn saving_at(typed_rate: Str) -> Text {
  rate = read_percent(typed_rate) else return "not a rate"
  voucher = Voucher { code: "GAYA", discount: :percent(rate) }
  "{divide([Line { price: 80_000 }], [voucher]).saving} off"
}

fn main() {
  Console.print(saving_at("12.5"))  // 10000 off
  Console.print(saving_at("12.345"))  // not a rate
}
```

## What you get back
A `Division` has the `saving`, the `total` that's left to pay, and two lists in the order that you
gave. `shares` has each line's `voucher`, as a position in your list, and its `saving`. `outcomes`
has `:used(saving)` or `:unused(reason)` for each voucher, with the first reason that applies:

| Reason | What it means |
|-|-|
| `:no_eligible_lines` | It covers nothing in the cart |
| `:below_minimum(shortfall)` | All of its eligible lines together are that many rupiah short |
| `:saves_nothing` | It would take nothing off even with all of them |
| `:excluded_by(position)` | It can't be combined with that voucher, which is in use |
| `:outbid` | Other vouchers have lines or parcels that it needs, and giving it those wouldn't save any more |

Of the divisions that save the most, you get one with the fewest vouchers, so the shopper keeps the
rest. A voucher gets only lines that it needs, so an eligible line may be left with no voucher. Its
saving is shared among its lines by price, and odd rupiah go to the lines that rounding cost most.

## Delivery
To use delivery vouchers (gratis ongkir), call `divide_with_parcels`. `divide` has no parcels, so it
reports them all as `:no_eligible_lines`.

```stet
import shop/vouchers { Line, Parcel, Voucher, divide_with_parcels }

fn main() {
  lines = [Line { price: 250_000 }, Line { price: 90_000 }, Line { price: 30_000 }]
  parcels = [Parcel { fee: 18_000, lines: [0, 1] }, Parcel { fee: 9_000, lines: [2] }]
  offered = [
    Voucher { code: "GAYA", discount: :percent(20), cap: 50_000 },
    Voucher { code: "ONGKIR", discount: :percent(100), cap: 20_000, is_for_delivery: true },
  ]

  division = divide_with_parcels(lines, parcels, offered)
  Console.print("{division.saving} off in all")  // 70000 off in all
  Console.print("{division.delivery_saving} off delivery")  // 20000 off delivery
  Console.print("{division.parcel_shares.map(share => share.saving)}")  // [13333, 6667]
}
```

A `Parcel` has a `fee` in `Rupiah`, and the positions of its `lines`. A line may be in no parcel,
and parcels don't count toward the fourteen lines. Unless there are too many lines, the first bad
parcel makes the call fail with a `BadParcel`. That has the position of the `parcel`, and the first
`fault` that applies of `:empty`, `:outside_cart(line)` and `:named_twice(line)`.

A delivery voucher has all the usual terms:
- It's given whole parcels, each with at least one line that's eligible for it, and only those that
  it needs.
- It meets its minimum from the eligible lines in its own parcels, priced before any discount. Those
  lines may also have a voucher for goods. Fees count toward no minimum.
- Its discount comes off the sum of its parcels' fees, and is shared among them by fee.
- Excluded codes, repeated codes and `must_be_alone` hold across both kinds.
- If it's unused, only lines that are in parcels count for its reason. It `:saves_nothing` if it
  would take nothing off with every parcel that it may have.

A `DivisionWithParcels` has the fields of a `Division`. Its `saving` and `total` include delivery,
while its `shares` hold only savings on goods. It also has the `delivery_saving`, and
`parcel_shares`, with each parcel's `voucher` and `saving` in the order that you gave.

## Round shares
Pass `rounding: :hundreds` to either call to get shares in round hundreds. The default is `:rupiah`,
which would give 17,419 and 12,581 here.

```stet
import shop/vouchers { Line, Voucher, divide }

fn main() {
  lines = [Line { price: 90_000 }, Line { price: 65_000 }]
  offered = [Voucher { code: "HEMAT30", discount: :amount(30_000), minimum: 150_000 }]

  division = divide(lines, offered, rounding: :hundreds)
  Console.print("{division.shares.map(share => share.saving)}")  // [17400, 12600]
}
```

Each share is then its exact proportion taken to the nearest hundred, and halfway goes up. A line or
parcel keeps its voucher even if its share comes to 0. If those hundreds don't add up to the
voucher's saving, or one is over its price or fee, they're adjusted as NOTES.md describes. So a
share isn't always round. A saving of 12,345 on 47,000 and 76,450 is shared as 4,700 and 7,645.

## How long it takes
In an optimized build, a full cart with a hundred ordinary vouchers takes about 0.1 ms, or a few
milliseconds in fourteen parcels. If every shop has the same few vouchers, it usually takes under
10 ms. The answer is always exact, so there's no limit on time or memory, and three kinds of wallet
are still slow:
- Vouchers of about the same worth can take seconds or more if their exclusions overlap, as "one per
  shop" and "one per campaign" do. For seven shops of two lines each in fourteen campaigns, about
  one cart in twelve takes over 10 s. The order of such a wallet can change its time tenfold.
- A hundred vouchers can take 10 s if they have many exclusions between goods and delivery, on top
  of many within each kind.
- Thousands of vouchers that all apply to the cart take seconds, and up to 260 MB for each thousand.

If you can't rule those out, make the call inside `tasks.isolated` with a limit. A call that's
stopped gives no division.

## What's proved
These hold for both calls, with every cart and every wallet. The claims are in vouchers.stet and
proved.stet.

- **You get an answer,** unless the cart has over fourteen lines or a bad parcel. The parcel that's
  reported is the first bad one, and has the fault that's given. A call always ends, and never
  panics unless there are over two billion vouchers, or over two billion tags on the cart's lines.
- **The terms are kept.** Each voucher in use has only lines or parcels that it may have, and meets
  its minimum from those. No two vouchers in use exclude each other. No line or parcel has two,
  since a `Share` has room for only one.
- **No division that keeps the terms saves more,** on goods and delivery together, or saves as much
  with fewer vouchers.
- **Offering another voucher never makes the total higher,** wherever it goes in the list.
- **Each saving is exact.** A voucher is reported as used exactly when it has a line or a parcel. It
  then saves at least a rupiah, and every whole rupiah that its terms allow on those.
- **The shares add up** to each voucher's saving, and to the `saving`. The parcels' shares add up to
  the `delivery_saving`, and the `total` is the prices and fees less the `saving`. No share is
  negative or over its price or fee, and one with no voucher is 0. Each is under a rupiah from its
  exact proportion, or under a hundred if you ask for round shares.
- **The reasons are true,** and each is the first in the table that applies. `:excluded_by` names
  the first such voucher in your list. An `:outbid` voucher would save something by itself, but
  nothing on the lines or parcels that no other voucher has.
- **Asking for round shares changes only the shares' amounts.** A voucher's shares are the nearest
  hundreds whenever those add up and none is over its price or fee. At most one of them isn't round,
  apart from any that make a line or parcel free.

`read_percent` never panics. It returns a rate exactly when Stet's own reader of two-place decimals
finds a number from 0 to 100 in the text, and the rate is that number.

The proofs suppose that time and memory don't run out, and take the claims of Stet's own libraries
as given. Two of the search's faster methods have their proposals checked on every call, and a
slower method takes over if one falls short.

## What's only tested
- You get whole-rupiah shares if you leave `rounding` out.
- A voucher has no line or parcel to spare.
- The odd rupiah, and the adjustments to round shares, go where this page and NOTES.md say.
- A refusal names the parcel's first position with that fault.
- Which of several equally good divisions you get is fixed, though it may change if you list the
  vouchers in another order. That can move some of the saving between goods and delivery.
- The examples on this page run, and a program that adds the package can be released.
- Calls are quick, for the kinds of wallet in bench/.
