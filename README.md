# vouchers
A Stet package that divides a cart of up to fourteen lines among competing vouchers, for the
greatest saving. It returns the saving, each line's share in whole rupiah or round hundreds, and why
the other vouchers went unused. Given the cart's parcels, it chooses free-delivery vouchers along
with the rest.

Add it to your project with `stet add PATH/TO/THIS/FOLDER shop/vouchers`, and call `divide`:

```stet
import shop/vouchers { Line, Voucher, divide }

fn main() {
  lines = [
    Line { price: 250_000, tags: ["fashion"] },
    Line { price: 90_000, tags: ["fashion"] },
    Line { price: 30_000, tags: ["grocery"] },
  ]

  offered = [
    Voucher { code: "GAYA", discount: :percent(20), cap: 50_000, goods: :tagged(["fashion"]) },
    Voucher { code: "HEMAT", discount: :amount(20_000), minimum: 120_000 },
    Voucher { code: "SULTAN", discount: :amount(100_000), minimum: 500_000 },
  ]

  division = divide(lines, offered)
  Console.print("{division.saving} off, {division.total} to pay")  // 70000 off, 300000 to pay
  Console.print("{division.shares.map(share => share.saving)}")  // [50000, 15000, 5000]
  Console.print("{division.outcomes[2]}")  // unused(below_minimum(130000))
}
```

Your program ships by the usual `stet prove` and `stet release`. The first of those takes a minute
or so, since it proves some of the package's claims again.

demo/main.stet prints a whole checkout page, with delivery and round shares. Try it with
`stet build demo/main.stet -o tmp/demo && tmp/demo`.

## What you pass in
A `Line` has a `price` for the whole line, whatever its quantity, and any `tags` that vouchers
choose goods by, such as a category, a shop or a product's id. A fifteenth line makes `divide` fail
with `TooManyLines`. The number of vouchers isn't limited, short of two billion, but over a hundred
can be slow, and thousands can take gigabytes. See "Where it's slow" below.

| A `Voucher`'s field | What it means | Default |
|-|-|-|
| `code` | Its name. A code that's offered twice is redeemed at most once. | |
| `discount` | `:percent(12.5)`, rounded down, or `:amount(20_000)`, up to what its lines cost | |
| `minimum` | The least that its own lines have to cost, before any discount | 0 |
| `cap` | The most that it saves in all | none |
| `goods` | `:everything`, or `:tagged([…])` for the lines that have any of those tags | `:everything` |
| `excluded_tags` | Lines with any of these tags aren't eligible | `[]` |
| `excluded_codes` | Vouchers that it can't be used with. Either one may name the other. For "one per shop", give all of a shop's vouchers the list of their codes. | `[]` |
| `must_be_alone` | It can't be used with any other voucher | false |
| `is_for_delivery` | It's given parcels and never lines. See "Delivery" below. | false |

Tags and codes have to match exactly. An amount is a `Rupiah`, from 0 to ten trillion, and a rate is
a `Percent`, from 0 to 100 with two decimal places. Check an amount from outside with
`Rupiah.of(n)`, which returns none if it's out of range. Read a rate from text with `read_percent`,
which returns none unless it's a number from 0 to 100 that two decimal places hold exactly. The
decimal mark is a point, and nothing is rounded.

```stet
import shop/vouchers { Voucher, read_percent }

// "12.5" gives a voucher, and "100.01", "12.345" and "12,5" each give none.
fn voucher_with(code: Str, typed_rate: Str) -> Voucher? {
  rate = read_percent(typed_rate) else return none
  Voucher { code, discount: :percent(rate) }
}
```

## What you get back
A `Division` has the `saving`, the `total` that's left to pay, and two lists in the order that you
gave. `shares` has each line's `voucher`, as a position in your list, and its `saving`. `outcomes`
has `:used(saving)` or `:unused(reason)` for each voucher, with the first reason that applies:

| Reason | What it means |
|-|-|
| `:no_eligible_lines` | It covers nothing in the cart |
| `:below_minimum(shortfall)` | All of its eligible lines together are that many rupiah short |
| `:saves_nothing` | It would take nothing off even with all of them |
| `:excluded_by(position)` | It can't be combined with that voucher, which is in use |
| `:outbid` | Other vouchers have lines or parcels that it needs, and giving it those wouldn't save any more |

Of the divisions that save the most, you get one with the fewest vouchers, so the shopper keeps the
rest. A voucher gets only lines that it needs, so an eligible line may be left with no voucher. Its
saving is shared among its lines by price, and odd rupiah go to the lines that rounding cost most.

## Delivery
To use delivery vouchers (gratis ongkir), call `divide_with_parcels`. `divide` has no parcels, so it
reports them all as `:no_eligible_lines`. With the lines above, and `Parcel` imported too:

```stet
parcels = [Parcel { fee: 18_000, lines: [0, 1] }, Parcel { fee: 9_000, lines: [2] }]
offered = [
  Voucher { code: "GAYA", discount: :percent(20), cap: 50_000, goods: :tagged(["fashion"]) },
  Voucher {
    code: "ONGKIR",
    discount: :percent(100),
    minimum: 100_000,
    cap: 20_000,
    is_for_delivery: true,
  },
]

division = divide_with_parcels(lines, parcels, offered)
Console.print("{division.saving} off, {division.delivery_saving} on delivery")  // 70000 and 20000
Console.print("{division.parcel_shares.map(share => share.saving)}")  // [13333, 6667]
```

A `Parcel` has a `fee`, which is a `Rupiah`, and the positions of its `lines`. A line may be in no
parcel, and parcels don't count toward the fourteen lines. Too many lines are reported first, and
then the first bad parcel, as a `BadParcel` with the position of the `parcel` and its `fault`:
`:empty`, `:outside_cart(line)` or `:named_twice(line)`.

A delivery voucher has all the usual terms:
- It's given whole parcels, each with at least one line that's eligible for it, and only those that
  it needs.
- It meets its minimum from the eligible lines in its own parcels, priced before any discount. Those
  lines may also have a voucher for goods. Fees count toward no minimum.
- Its discount comes off the sum of its parcels' fees, and is shared among them by fee.
- Excluded codes, repeated codes and `must_be_alone` hold across both kinds.
- If it's unused, only lines that are in parcels count for its reason. It `:saves_nothing` if it
  would take nothing off with every parcel that it may have.

You get the greatest saving on goods and delivery together, and then the fewest vouchers. A
`DivisionWithParcels` has the fields of a `Division`, whose `saving` and `total` include delivery
and whose `shares` hold only savings on goods. It also has the `delivery_saving` by itself, and
`parcel_shares`, with each parcel's `voucher` and `saving` in the order that you gave.

## Round shares
Pass `rounding: :hundreds` to `divide` or `divide_with_parcels`. The default is `:rupiah`.

```stet
lines = [Line { price: 90_000 }, Line { price: 65_000 }]
offered = [Voucher { code: "HEMAT30", discount: :amount(30_000), minimum: 150_000 }]

division = divide(lines, offered, rounding: :hundreds)
Console.print("{division.shares.map(share => share.saving)}")  // [17400, 12600], not [17419, 12581]
```

Each line's or parcel's share is then its exact proportion of its voucher's saving, taken to the
nearest hundred, and halfway goes up. It keeps its voucher even if that comes to 0. Nothing else in
the answer changes.

A voucher's shares always add up to its saving, and none is over its price or fee. Where the nearest
hundreds would break that, the voucher's shares are adjusted, and each stays under a hundred from
its exact proportion. **So a share isn't always round,** most often because a percentage saves an
odd amount. NOTES.md says which shares move.

| Prices | Saving | Nearest hundreds | Shares |
|-|-|-|-|
| 50,000 three times | 10,000 | 3,300 three times, which is 100 short | 3,400, 3,300 and 3,300 |
| 47,000 and 76,450 | 12,345 | 4,700 and 7,600, which is 45 short | 4,700 and 7,645 |
| 9,950 and 8,050 | 18,000 | 10,000 and 8,100, which are over the prices | 9,950 and 8,050 |

## How it works, and how fast
A group of lines is a bit mask, and the search walks submasks to choose each voucher's group. Most
of the work goes into ruling submasks out:
1. Vouchers that all exclude each other share a slot, and one that fits several takes the slot that
   rules out the most (src/rivals.stet). Any other exclusions are settled by branch and bound
   (src/search.stet). A long search first drops any branch whose vouchers couldn't win even if each
   had the cart to itself (src/teams.stet).
2. A small linear program puts a toll on each line (src/auction.stet). The tolls give a bound on the
   saving, which is then worked out in whole numbers (src/bound.stet).
3. A walk over each voucher's submasks lists the few that could come near the bound
   (src/tolls.stet, src/shortlist.stet), and a search fits those together (src/packing.stet).
4. If that takes too long, or the cart has at most six lines, a table of every group is filled in
   for each slot instead, eight groups at a time (src/layers.stet, src/submasks.stet).

The answer is always exact, and the same whichever way it's found. The linear program uses floats,
but they only affect the time.

The times here are for an optimized build, on one core of a 2.6 GHz EPYC with AVX-512. A holiday
sale's 2,000 checkouts, with 6 to 14 lines and 15 to 100 vouchers each, take about 0.08 s, and the
median is 0.03 ms. `stet build bench/holiday.stet -o tmp/holiday && tmp/holiday` times them on your
machine.

These are median times for a cart of 14 lines, from
`stet build bench/main.stet -o tmp/bench && tmp/bench 14`.

| The wallet | 14 vouchers | 30 | 100 |
|-|-:|-:|-:|
| A holiday sale's mix | 0.05 ms | 0.07 ms | 0.11 ms |
| Every voucher wants every line | 0.09 ms | 0.17 ms | 0.23 ms |
| The same, and a random tenth of all pairs exclude each other | 0.6 ms | 1.6 ms | 4 ms |
| The same, but only one from each of five kinds may be used | 0.9 ms | 4 ms | 7 ms |

Many vouchers that are the same or nearly so can defeat the bound, as in the last row. The tables
then take 128 KB for each slot during the call, after a few milliseconds spent on the bound.

### With parcels
The fees make a second cart, with a line for each parcel (src/delivery.stet), which is always
divided by tables (src/parcel_layers.stet). Each cart is divided by itself, and clashes between the
two are settled by a second branch and bound (src/both_carts.stet). Where many shops each allow a
voucher for goods or one for delivery, tables decide for all of them at once (src/dilemmas.stet).

These are times for 14 lines and 100 vouchers, a fifth of them for delivery. Each is the median of
100 carts, and then the slowest. In the first row, a third of the delivery vouchers each exclude a
tenth of the goods vouchers. `stet build bench/delivery.stet -o tmp/delivery && tmp/delivery 100`
takes about three minutes, nearly all for two more mixes, which are under "Where it's slow".

| The wallet | 6 parcels | Slowest | 14 parcels | Slowest |
|-|-:|-:|-:|-:|
| A holiday sale's mix | 0.09 ms | 0.3 ms | 2.4 ms | 8 ms |
| The same, but only one delivery voucher may be used | 0.09 ms | 0.3 ms | 1.1 ms | 3 ms |
| The first, but every delivery voucher excludes some for goods | 0.14 ms | 1.2 ms | 6.5 ms | 120 ms |
| The first, but every goods voucher wants every line | 0.19 ms | 27 ms | 3.4 ms | 340 ms |
| A shop for each parcel, and one voucher per shop, of either kind | 0.19 ms | 4 ms | 3.7 ms | 73 ms |

### When every shop has the same vouchers
Each of these is timed on 1,000 carts of 14 lines, with drawn prices, fees and terms, and listed
shop by shop, campaign by campaign or at random. Run them with
`stet build bench/arrangements.stet -o tmp/arrangements && tmp/arrangements 1000`.

| The wallet | Vouchers | Median | Slowest |
|-|-:|-:|-:|
| Fourteen shops each allow one voucher, for goods or delivery, and the platform has one | 57 | 7 ms | 10 ms |
| The same, but the platform has five | 61 | 8 ms | 60 ms |
| The same, and it has two more for delivery | 63 | 9 ms | 60 ms |
| Fourteen shops are in five campaigns, which each offer free delivery in place of a discount | 78 | 7 ms | 70 ms |
| Twelve shops are in eight campaigns | 99 | 0.1 ms | 100 ms |

### Where it's slow
There's no limit on time or memory, and three kinds of wallet take a lot. Each "slowest" on this
page is just that of the carts that were drawn.

**Vouchers of about the same worth, whose exclusions overlap.** That may be "one per shop" together
with "one per campaign", if many of the shops have several lines, or pairs that follow no pattern.
The time is exponential at worst. Of 300 such wallets of a hundred vouchers (bench/tangles.stet),
the median took 5 ms, one in ten took over 65 ms, and the slowest took 1.6 s. With 200 vouchers, the
slowest of a hundred took 3.4 s. For seven shops of two lines each in fourteen campaigns, the median
is 15 ms, but about one in twelve takes over 10 s.

**Many exclusions between the two kinds, on top of many within each.** With a fifth of those hundred
vouchers for delivery, the median is 6 ms in six parcels and 24 ms in fourteen, and the slowest of a
hundred took 8 s. If a random tenth of all pairs exclude each other, the median is 22 ms in six
parcels, and the slowest 1 s. In fourteen it's 0.4 s, and the slowest 9 s.

**Thousands of vouchers that all apply to the cart.** A thousand take up to 0.25 s, 4,000 take 0.7 s
and 16,000 take 3 s. In fourteen parcels, a thousand delivery vouchers take 0.35 s, and 16,000 take
22 s. Each thousand can take 130 MB, or twice that if many shops also allow only goods or delivery.

**The wallet's order** never changes the saving or the number of vouchers used, and the wallets in
the last table are quick however they're listed. It can change which of several equally good
divisions you get. It also matters to the time where many vouchers are worth exactly the same and
their exclusions overlap: one of those 300 wallets took from 13 to 130 ms in six orders.

If you can't rule those out, make the call inside `tasks.isolated` with a limit, as
test/tangled_wallets.stet does.

## What's proved
These hold for `divide`, with every cart and every wallet. The claims are in vouchers.stet and
proved.stet, and the words that they use are defined in src/rules.stet, src/terms.stet and
src/reasons.stet.

- **You get an answer.** `divide` always comes to an end, and fails exactly when the cart has more
  than fourteen lines. It never panics, unless there are over two billion vouchers, or over two
  billion tags on the cart's lines.
- **The terms are kept.** Each voucher in use meets its minimum from its own lines, all of those are
  eligible for it, and no two vouchers in use exclude each other.
- **No division saves more,** of all those that keep the terms, and none saves as much with fewer
  vouchers.
- **Offering another voucher never makes the total higher,** wherever it goes in the list.
- **Each saving is exact.** A voucher is reported as used exactly when it has a line. It then saves
  at least a rupiah, and every whole rupiah that its rate or amount, its cap and its own lines'
  prices allow.
- **The shares add up.** The shares of a voucher's own lines add up to its saving, and each is under
  a rupiah from its exact proportion by price, or under a hundred if you ask for round shares. All
  the shares add up to the `saving`, and the `total` is the cart's price less that. No share is
  negative or more than its line's price, and a line with no voucher has a share of 0.
- **The reasons are true,** and each is the first in the table that applies. `:excluded_by` names
  the first such voucher in your list. An `:outbid` voucher would save something by itself, but
  nothing on the lines that no other voucher has.

These hold for `divide_with_parcels`, whose words are defined in src/delivery_rules.stet and at the
end of src/parcels.stet.

- **You get an answer,** unless the cart has over fourteen lines, which is reported first, or a
  parcel is bad. The parcel that's reported is the first bad one, and has the fault that's given.
  The call always comes to an end, and can panic only where `divide` can.
- **The terms are kept.** Goods vouchers keep theirs as above, and a delivery voucher has no line.
  Each parcel's voucher is for delivery, covers one of its lines, and meets its minimum from the
  eligible goods in its own parcels. No two vouchers in use exclude each other, of either kind.
- **No division saves more on goods and delivery together,** and none saves as much with fewer
  vouchers. **Offering another voucher of either kind never makes the total higher.**
- **Each saving is exact.** A delivery voucher that's used saves at least a rupiah, and every whole
  rupiah that its rate or amount, its cap and its own parcels' fees allow, so never more than those.
- **The shares add up.** A voucher's shares add up to its saving, and each is under a rupiah from
  its proportion by price or by fee, or under a hundred if you ask for round shares. The parcels'
  shares add up to the `delivery_saving`, and with the lines' to the `saving`. The `total` is the
  prices and the fees less that. No share is negative or more than its price or fee.
- **The reasons are true,** as above, and count rivals of both kinds. An `:outbid` delivery voucher
  would save nothing on the parcels that no other voucher has.

These hold for round shares, in both calls.

- **Asking changes only the shares' amounts.** Each line's and parcel's voucher, each voucher's
  saving or reason, the savings and the total are the same. So is whether a cart is refused.
- **A voucher's shares are the nearest hundreds,** with halfway going up, whenever those add up to
  its saving and none is over its price or fee.
- **At most one of a voucher's shares isn't round,** apart from any that make a line or parcel free.

`read_percent` never panics. It returns a rate exactly when Stet's own reader of two-place decimals
finds a number from 0 to 100 in the text, and the rate is that number.

No line or parcel can receive two vouchers, since a `Share` has room for only one.

**Where the proofs stop.** They say nothing about time or memory, and suppose that neither runs out.
So "you get an answer" doesn't mean that you get it soon, as "Where it's slow" shows. They also take
the claims of Stet's own libraries as given.

**Checked as it runs:** the fast search (step 3 above) is proved to miss no better division. That
the lines it picks really save what it says is checked each time. If they didn't, the tables of
step 4 would give the answer instead, so the call would only be slower. The vouchers that
src/dilemmas.stet proposes are checked in the same way, and the search goes on if they fall short.

**Only tested:**
- that you get whole-rupiah shares if you leave `rounding` out
- which of several equally good divisions you get
- that a voucher has no line or parcel to spare
- which lines and parcels get the odd rupiah, and which round shares are adjusted
- which position a refusal names, if several have the same fault
- that a program which adds the package can be released (slow/release.sh, which the gate doesn't
  run, so run it after you change any code or proof)
- the speed, and only for the kinds of wallet in bench/

Random small carts are compared with plain versions that try every division (tests/plain.stet and
tests/plain_delivery.stet), say who wins each tie (tests/ties.stet) and round the shares
(tests/rounding.tests). In a built program, full carts are compared with plain versions too
(test/full_carts.stet), and the sale's answers with those that tables alone gave
(test/holiday_sale.stet). Full carts with parcels, and a hundred wallets whose exclusions overlap,
have to be divided within a time limit (test/full_orders.stet and test/tangled_wallets.stet), and
500 in which every shop has the same vouchers within a second each (test/arrangements.sh).

To follow the proof of the search, start with src/optimum.stet, which says what's best for a list of
slots. The larger modules keep their lemmas in src/proofs/. With an empty cache,
`stet prove --thorough` takes about three minutes on four cores.
