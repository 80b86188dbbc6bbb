# How the package works
This page is for programmers who change the package. README.md says how to call it and what's
proved, and NOTES.md has its rules.

## Words
- A **group** is some of a cart's lines, held as a bit mask.
- An **offer** is a voucher that would save something if it had the cart to itself. A cart's offers
  are numbered from the strongest, and each keeps its voucher's **position** in the caller's list.
- Two offers are **rivals**, and **clash**, if their vouchers can't be used together.
- A **pool** is the set of offers that a branch of a search may still use.
- A **slot** is a set of offers that all clash with each other, so at most one of them is used.
- A **pick** is an offer with the group that it gets. A **choice** is the picks for one cart, and a
  **plan** is a choice for the goods with one for the fees.
- A **score** compares the choices for one cart. It's 16 points for each rupiah saved, less one for
  each voucher used, so fewer vouchers win a tie and fourteen never outweigh a rupiah.
- A **rank** compares plans. It's like a score, but has 32 points for a rupiah, since a plan can use
  28 vouchers.
- A **gate** says which parcels a delivery voucher may have, and whether their goods meet its
  minimum.
- A shop has a **dilemma** if it allows a voucher for goods or one for delivery, but not both. Those
  offers are **linked**. A **forecast** decides all the dilemmas at once, and gives a ceiling on a
  pool's rank.

## What the two calls share
`divide` goes to src/one_cart.stet, and `divide_with_parcels` goes to src/both_carts.stet. Both are
built from these steps.

| Step | Where |
|-|-|
| Turn vouchers into offers, and find their rivals | src/offers.stet, src/rivals.stet |
| Find one cart's best choice, by a search over exclusions | src/search.stet |
| At each branch of that search, find the best choice from its slots | src/from_slots.stet |
| Turn picks into owners and reasons | src/assignment.stet |
| Turn owners into money | src/receipt.stet |

## Dividing one cart
The search walks submasks to choose each offer's group. Most of the work goes into ruling submasks
out.
1. A pool is sorted into slots, and an offer that fits several takes the one that rules out the most
   (src/rivals.stet). Any other exclusions are settled by branch and bound (src/search.stet). A long
   search first drops any branch whose offers couldn't win even if each had the cart to itself
   (src/teams.stet).
2. A small linear program puts a toll on each line (src/auction.stet). The tolls give a bound on the
   saving, which is then worked out in whole numbers (src/bound.stet).
3. A walk over each voucher's submasks lists the few that could come near the bound
   (src/tolls.stet, src/shortlist.stet), and a search fits those together (src/packing.stet).
4. If that takes too long, or the cart has at most six lines, a table of every group is filled in
   for each slot instead, eight groups at a time (src/layers.stet, src/submasks.stet).

The answer is always exact, and the same whichever way it's found. The linear program uses floats,
but they only affect the time.

## Dividing goods and fees
The fees make a second cart, with a line for each parcel (src/delivery.stet). It's always divided by
tables, since the bound can't allow for gates. Each cart is divided by itself, and clashes between
the two are settled by a second branch and bound, which is `best_plan` in src/both_carts.stet.

As that search grows longer, it takes up the three shortcuts in src/shortcuts.stet.

| Shortcut | It begins at | What it does |
|-|-|-|
| The split on a campaign | Branch 16 | It splits on a delivery offer that excludes many for goods |
| Teams | Branch 17 | It rules out a pool by its exclusions alone |
| Forecasts | Branch 16, or later with under 13 parcels | If seven or more shops have a dilemma, it starts the search again, and decides them together (src/dilemmas.stet) |

## Checking a change
The gate is `stet prove --thorough`, and then `stet test --thorough --scripts`. With an empty cache,
the proof takes three to five minutes on four cores.

**Also run slow/release.sh after you change any code or proof.** The gate doesn't run it, and it
takes about a minute. It adds the package to a new project and releases that. An importer proves
some 150 of the package's claims again, without proofs/found, so a step can pass here and fail
there.

The public claims use the words of src/rules.stet, src/delivery_rules.stet, src/terms.stet,
src/reasons.stet and the end of src/parcels.stet. To follow the proof of the search, start with
src/choices.stet and src/optimum.stet, which say what's best for a list of slots. The larger modules
keep their lemmas in src/proofs/.

The plain versions in tests/ share no code with the package, and have to stay that way. They try
every division (tests/plain.stet and tests/plain_delivery.stet), say who wins each tie without
parcels (tests/ties.stet) and round the shares (tests/rounding.tests). Random small carts are
compared with them. The tests and benchmarks share tests/checkouts.stet and bench/timing.stet.

| Script in test/ | What it checks |
|-|-|
| full_carts.stet | Full carts get the plain versions' answers |
| full_orders.stet | So do full carts with parcels, and large wallets keep to a time limit |
| holiday_sale.stet | The holiday sale gets the answers that tables alone give |
| parcel_ties.sh | Ties in carts with parcels go the way that they did |
| tangled_wallets.stet | A hundred wallets whose exclusions overlap keep to a time limit |
| arrangements.sh | 500 carts in which every shop has the same vouchers take under a second each |
| examples.sh | Each example in README.md prints what its comments say |

## Times
The times here are for an optimized build, on one core of a 2.6 GHz EPYC with AVX-512. The holiday
sale's 2,000 checkouts, with 6 to 14 lines and 15 to 100 vouchers each, take about 0.08 s, and the
median is 0.03 ms. `stet build bench/holiday.stet -o tmp/holiday && tmp/holiday` times them on your
machine.

These are median times for a cart of 14 lines, from
`stet build bench/main.stet -o tmp/bench && tmp/bench 14`.

| The wallet | 14 vouchers | 30 | 100 |
|-|-:|-:|-:|
| Ordinary vouchers | 0.05 ms | 0.07 ms | 0.11 ms |
| Every voucher wants every line | 0.09 ms | 0.17 ms | 0.23 ms |
| The same, and a random tenth of all pairs exclude each other | 0.6 ms | 1.6 ms | 4 ms |
| The same, but only one from each of five kinds may be used | 0.9 ms | 4 ms | 7 ms |

Many vouchers that are the same or nearly so can defeat the bound, as in the last row. The tables
then take 128 KB for each slot during the call, after a few milliseconds spent on the bound.

### With parcels
These are times for 14 lines and 100 vouchers, a fifth of them for delivery. Each is the median of
100 carts, and then the slowest. In the first row, a third of the delivery vouchers each exclude a
tenth of the goods vouchers. `stet build bench/delivery.stet -o tmp/delivery && tmp/delivery 100`
takes about three minutes, nearly all for two more mixes, which are under "Where it's slow".

| The wallet | 6 parcels | Slowest | 14 parcels | Slowest |
|-|-:|-:|-:|-:|
| The holiday sale, with delivery vouchers | 0.09 ms | 0.3 ms | 2.4 ms | 8 ms |
| The same, but only one delivery voucher may be used | 0.09 ms | 0.3 ms | 1.1 ms | 3 ms |
| The first, but every delivery voucher excludes some for goods | 0.14 ms | 1.2 ms | 6.5 ms | 120 ms |
| The first, but every goods voucher wants every line | 0.19 ms | 27 ms | 3.4 ms | 340 ms |
| A shop for each parcel, and one voucher per shop, of either kind | 0.19 ms | 4 ms | 3.7 ms | 73 ms |

### When every shop has the same vouchers
Each of these is timed on 1,000 carts of 14 lines, with drawn prices, fees and terms, and listed
shop by shop, campaign by campaign or at random. Run them with
`stet build bench/arrangements.stet -o tmp/arrangements && tmp/arrangements 1000`.

| The wallet | Vouchers | Median | Slowest |
|-|-:|-:|-:|
| Fourteen shops each allow one voucher, for goods or delivery, and the platform has one | 57 | 7 ms | 10 ms |
| The same, but the platform has five | 61 | 8 ms | 60 ms |
| The same, and it has two more for delivery | 63 | 9 ms | 60 ms |
| Fourteen shops are in five campaigns, which each offer free delivery in place of a discount | 78 | 7 ms | 70 ms |
| Twelve shops are in eight campaigns | 99 | 0.1 ms | 100 ms |

### Where it's slow
There's no limit on time or memory, and three kinds of wallet take a lot. Each "slowest" on this
page is just that of the carts that were drawn.

**Vouchers of about the same worth, whose exclusions overlap.** That may be "one per shop" together
with "one per campaign", if many of the shops have several lines, or pairs that follow no pattern.
The time is exponential at worst. Of 300 such wallets of a hundred vouchers (bench/tangles.stet),
the median took 5 ms, one in ten took over 65 ms, and the slowest took 1.6 s. With 200 vouchers, the
slowest of a hundred took 3.4 s. For seven shops of two lines each in fourteen campaigns, the median
is 15 ms, but about one in twelve takes over 10 s.

**Many exclusions between the two kinds, on top of many within each.** With a fifth of those hundred
vouchers for delivery, the median is 6 ms in six parcels and 24 ms in fourteen, and the slowest of a
hundred took 8 s. If a random tenth of all pairs exclude each other, the median is 22 ms in six
parcels, and the slowest 1 s. In fourteen it's 0.4 s, and the slowest 9 s.

**Thousands of vouchers that all apply to the cart.** A thousand take up to 0.25 s, 4,000 take 0.7 s
and 16,000 take 3 s. In fourteen parcels, a thousand delivery vouchers take 0.35 s, and 16,000 take
22 s. Each thousand can take 130 MB, or twice that if many shops also allow only goods or delivery.

**The wallet's order** never changes the saving or the number of vouchers used, and the wallets in
the last table are quick however they're listed. It can change which of several equally good
divisions you get. It also matters to the time where many vouchers are worth exactly the same and
their exclusions overlap: one of those 300 wallets took from 13 to 130 ms in six orders.
