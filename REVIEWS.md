# Reviews

## 2027-01-07, at b8afdcf
One bug, which is about time. No wrong answer or panic was found.

### What was tried
Everything went through a built caller, and was compared with a separate model of the README and
NOTES.md.
- 160,000 random carts, with and without parcels and round shares. They had many ties, prices from 0
  to ten trillion, repeated codes, bad parcels, and tags and codes that were empty, long, non-ASCII
  or nearly the same. The terms, reasons, refusals and exact shares all matched, and no voucher had
  a line or parcel to spare. Half had up to 7 lines, and matched a full search for the best saving
  and the fewest vouchers. The others had 7 to 14.
- Times for about 80 shapes of wallet on full carts, including the same wallet twice, one code for
  both kinds, vouchers that must be alone, near ties and 8,000 vouchers.
- The demo, and adding the package to another project.

### Bug: "one voucher per shop, of either kind" can take minutes once there's a platform voucher
**Input.** Fourteen shops each have one line of 100,000, in its own parcel with a fee of 15,000.
Each shop has three vouchers for goods and one for free delivery, of which only one may be used.
There's also one voucher for 10% off everything, which excludes nothing.

```stet
var lines = List<Line>(), parcels = List<Parcel>(), wallet = List<Voucher>()
for i in 0..14 {
  shop = "toko-{i}"
  lines.push(Line { price: 100_000, tags: [shop] })
  parcels.push(Parcel { fee: 15_000, lines: [i] })
  codes: List<Text> = ["A{i}", "B{i}", "C{i}", "D{i}"]
  terms = Voucher { code: "", discount: :percent(100), goods: :tagged([shop]), excluded_codes: codes }
  wallet.push(Voucher { ..terms, code: codes[0], discount: :amount(10_000) })
  wallet.push(Voucher { ..terms, code: codes[1], discount: :amount(15_000), minimum: 30_000 })
  wallet.push(Voucher { ..terms, code: codes[2], discount: :amount(20_000), minimum: 60_000 })
  wallet.push(Voucher { ..terms, code: codes[3], is_for_delivery: true })
}

wallet.push(Voucher { code: "HEMAT10", discount: :percent(10) })
division = divide_with_parcels(lines, parcels, wallet)
```

**The right answer** is a saving of 350,000, "quickly enough for a checkout page" (SPEC.md). Each
shop can be decided by itself: free delivery and 10% save 25,000, and its best other voucher saves
20,000. For a shop per parcel and one voucher per shop, of either kind, the README gives 5 ms, and
260 ms at the slowest, with a hundred vouchers. This wallet has 57.

**What it did.** It gave 350,000 after **68 s**, in an optimized build on an idle machine. The same
program took 12 ms without HEMAT10. These variations were timed three or four at once on four cores:

| In place of HEMAT10 | Vouchers | Time |
|-|-:|-:|
| Five of 10% off everything, capped at 20,000, 30,000, 40,000, 50,000 and 60,000 | 61 | 108 s |
| Those five, and two for free delivery on everything, capped at 20,000 and 40,000 | 63 | 389 s |
| Those five, where a shop's delivery voucher may be used with its others | 61 | 2 ms |

It doesn't need equal prices. Of eight such carts with random prices of 30,000 to 300,000, fees of
9,000 to 25,000 and seven platform vouchers, five took 14 to 30 s. With ten shops the slowest took
2.8 s, and with seven 0.7 s.

NOTES.md sets no limit on time, and "Where it's slow" warns of many exclusions between the kinds.
This still counts, since the README lists this very arrangement as fast, no two shops' exclusions
overlap, and the delivery ticket asks for fourteen parcels to be quick enough for a checkout page.

### For the owner to decide
The README names both of these, and each behaved as it says.
- **A slow wallet leaves the shopper with no price.** Fourteen shops in thirteen campaigns (182
  vouchers) had no answer after 90 s. A limit set by `tasks.isolated` does stop the call, but there's
  then no division to show, not even a worse one. And 4,000 vouchers of each kind took 7 s and 1 GB.
  The owner has chosen the best saving over any limit. Should a checkout that runs out of time have
  something to fall back on?
- **A round share often can't be refunded in coins.** 15% off 89,900, 45,500 and 129,000 gives
  13,500, 6,800 and 19,360, where the ticket's nearest hundred is 19,400. The money adds up. This is
  the open question in NOTES.md.

## 2027-01-07, a second review, at abf4ef9
One new bug, which stops a caller from shipping. No wrong answer or panic was found in the package.
The code hasn't changed since the review above, so its bug and its questions stand.

### What was tried
- Building, proving and releasing another project that imports the package, and passing it amounts,
  rates and positions from outside.
- 30,000 carts of 7 to 14 lines, with minimums and caps on the edge of some lines' sum, and up to 200
  vouchers. A third had parcels. Each got the very same answer from tables alone, from the code
  before round shares (ad8417c) and, if it had no parcels, from that before delivery (e0d9f8a).
  Reversing the lists changed neither the saving nor the number of vouchers used. Round shares
  followed NOTES.md, and no voucher had a line or parcel to spare.
- 3,000 of those in a development build, and on four cores at once among 330 calls that ran out of
  time or memory in `tasks.isolated`. The answers were the same, and a 50 ms limit held to 57 ms.
- Times for 23,000 wallets in which every shop has the same offers, and 30,000 of a sale's, up to
  1,000 vouchers. None took 0.2 s. A search for slow wallets of up to 30 vouchers found none that
  took a second. Nor did 300,000 vouchers for other shops, or 280,000 tags.
- Shops in campaigns, with platform and delivery vouchers on top. Those can be slow, as below.

### Bug: a program that adds the package and calls it can't be released
**Input.** With stet 20270105-b000e3838, in an empty folder:
1. Run `stet new . tool`, and remove the starter's files from src/ and test/.
2. Run `stet add PATH/TO/THIS/FOLDER shop/vouchers`, as the README says.
3. Save the README's first example as src/main.stet, and run `stet release`.

**The right answer** is a program in out/. SPEC.md asks for "a package that other programs import",
and a release is how a Stet program ships. The example has no claim or `must` line of its own.

**What it did.** It built nothing:

```
The release wasn't built.
release: FAILED: 4 claims aren't proved (deps/shop.vouchers/src/auction.stet:98, deps/shop.vouchers/src/offers.stet:132, deps/shop.vouchers/src/proofs/search.stet:110 and 1 more).
```

The fourth is at src/proofs/search.stet:111. `stet prove` fails in the same way, and so does
`stet release --thorough --fresh`. A program that also calls `divide_with_parcels` is refused too.

In the same project, `stet build` works and the example prints the right answer. `stet prove deps`
passes with all 630 claims, though the release still fails afterward, and a `main` that doesn't
import the package is released. In this repository, `stet release` and `stet release demo/main.stet`
both pass. So it shows only from another project, and the fault may be the toolchain's.

### For the owner to decide
"Where it's slow" names the first two kinds of wallet, and the owner has accepted that some are slow,
so they aren't counted as bugs. Each has fourteen lines, in which line i costs 50,000 + 10,000 × i.
Each shop has a voucher for 25,000 off its goods in every campaign, and only one may be used per shop
and one per campaign. Three more vouchers give 10% off everything, capped at 50,000, and exclude
nothing. The times are for an optimized build on an idle machine.

- **Five delivery vouchers can turn 32 ms into 93 s.** Take fourteen shops in five campaigns, with
  each line in its own parcel at a fee of 15,000. Give each campaign one voucher for free delivery,
  capped at 20,000, that excludes its vouchers for goods. That's 78 vouchers, and the saving of
  260,000 is right. A caller that tried all 32 choices of delivery vouchers itself, leaving out the
  campaigns that they exclude, got the same saving in 0.17 s. The README says only that a few such
  wallets take "over 10 s". Is a minute and a half acceptable?
- **The order of the wallet can turn 0.4 ms into 8 s.** Call `divide` with twelve shops in eight
  campaigns, with line i in shop i % 12. That's 99 vouchers. Listed campaign by campaign they take
  0.4 ms, and shop by shop 8.4 s, for the same 293,000. The README's slowest for a hundred such
  vouchers is 3 s, and it doesn't say that the order matters. Should it?
- **A rate with decimals is awkward to check.** `Percent.of(n)` checks a whole number, but
  `Percent.read("12.5")` doesn't compile, and nor does `Percent.of` on a caller's own `Decimal(2)`.
  `Percent.units(1_250)` works, and panics in the caller if it's out of range, even inside
  `Percent.of`. The README shows only how to check an amount. Should there be a way for rates?
