# Reviews

## 2027-01-07, at b8afdcf
One bug, which is about time. No wrong answer or panic was found.

### What was tried
Everything went through a built caller, and was compared with a separate model of the README and
NOTES.md.
- 160,000 random carts, with and without parcels and round shares. They had many ties, prices from 0
  to ten trillion, repeated codes, bad parcels, and tags and codes that were empty, long, non-ASCII
  or nearly the same. The terms, reasons, refusals and exact shares all matched, and no voucher had
  a line or parcel to spare. Half had up to 7 lines, and matched a full search for the best saving
  and the fewest vouchers. The others had 7 to 14.
- Times for about 80 shapes of wallet on full carts, including the same wallet twice, one code for
  both kinds, vouchers that must be alone, near ties and 8,000 vouchers.
- The demo, and adding the package to another project.

### Bug: "one voucher per shop, of either kind" can take minutes once there's a platform voucher
**Input.** Fourteen shops each have one line of 100,000, in its own parcel with a fee of 15,000.
Each shop has three vouchers for goods and one for free delivery, of which only one may be used.
There's also one voucher for 10% off everything, which excludes nothing.

```stet
var lines = List<Line>(), parcels = List<Parcel>(), wallet = List<Voucher>()
for i in 0..14 {
  shop = "toko-{i}"
  lines.push(Line { price: 100_000, tags: [shop] })
  parcels.push(Parcel { fee: 15_000, lines: [i] })
  codes: List<Text> = ["A{i}", "B{i}", "C{i}", "D{i}"]
  terms = Voucher { code: "", discount: :percent(100), goods: :tagged([shop]), excluded_codes: codes }
  wallet.push(Voucher { ..terms, code: codes[0], discount: :amount(10_000) })
  wallet.push(Voucher { ..terms, code: codes[1], discount: :amount(15_000), minimum: 30_000 })
  wallet.push(Voucher { ..terms, code: codes[2], discount: :amount(20_000), minimum: 60_000 })
  wallet.push(Voucher { ..terms, code: codes[3], is_for_delivery: true })
}

wallet.push(Voucher { code: "HEMAT10", discount: :percent(10) })
division = divide_with_parcels(lines, parcels, wallet)
```

**The right answer** is a saving of 350,000, "quickly enough for a checkout page" (SPEC.md). Each
shop can be decided by itself: free delivery and 10% save 25,000, and its best other voucher saves
20,000. For a shop per parcel and one voucher per shop, of either kind, the README gives 5 ms, and
260 ms at the slowest, with a hundred vouchers. This wallet has 57.

**What it did.** It gave 350,000 after **68 s**, in an optimized build on an idle machine. The same
program took 12 ms without HEMAT10. These variations were timed three or four at once on four cores:

| In place of HEMAT10 | Vouchers | Time |
|-|-:|-:|
| Five of 10% off everything, capped at 20,000, 30,000, 40,000, 50,000 and 60,000 | 61 | 108 s |
| Those five, and two for free delivery on everything, capped at 20,000 and 40,000 | 63 | 389 s |
| Those five, where a shop's delivery voucher may be used with its others | 61 | 2 ms |

It doesn't need equal prices. Of eight such carts with random prices of 30,000 to 300,000, fees of
9,000 to 25,000 and seven platform vouchers, five took 14 to 30 s. With ten shops the slowest took
2.8 s, and with seven 0.7 s.

NOTES.md sets no limit on time, and "Where it's slow" warns of many exclusions between the kinds.
This still counts, since the README lists this very arrangement as fast, no two shops' exclusions
overlap, and the delivery ticket asks for fourteen parcels to be quick enough for a checkout page.

### For the owner to decide
The README names both of these, and each behaved as it says.
- **A slow wallet leaves the shopper with no price.** Fourteen shops in thirteen campaigns (182
  vouchers) had no answer after 90 s. A limit set by `tasks.isolated` does stop the call, but there's
  then no division to show, not even a worse one. And 4,000 vouchers of each kind took 7 s and 1 GB.
  The owner has chosen the best saving over any limit. Should a checkout that runs out of time have
  something to fall back on?
- **A round share often can't be refunded in coins.** 15% off 89,900, 45,500 and 129,000 gives
  13,500, 6,800 and 19,360, where the ticket's nearest hundred is 19,400. The money adds up. This is
  the open question in NOTES.md.
