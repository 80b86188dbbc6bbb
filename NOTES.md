# Notes

## Rules that must always hold
1. No line of my cart receives two vouchers, and no parcel does.
2. Every voucher for goods that I use meets its minimum from its own lines, which are all eligible
   for it, and stays within its cap. It takes nothing off a fee.
3. Every delivery voucher that I use has whole parcels, each with a line that's eligible for it, and
   no lines. It meets its minimum from the eligible goods in its own parcels, priced before any
   discount, and takes off no more than its cap or those parcels' fees.
4. I never use two vouchers that exclude each other, whatever their kinds.
5. The lines' and parcels' shares add up to my saving in whole rupiah, and no line or parcel costs
   less than nothing. Each voucher's saving goes to its own lines by price, or its own parcels by
   fee. Each share is under a rupiah from its exact proportion, unless I ask for round shares.
6. No other division saves more on goods and delivery together, or as much with fewer vouchers,
   however long my answer takes. So offering another voucher of either kind never makes my total
   higher.
7. The reason that I'm given for an unused voucher is true.
8. A cart of up to fourteen lines always gets an answer, unless one of its parcels is empty, names a
   position outside the cart or names a line again. There's no limit on time or on a wallet's size.
9. Asking for round shares never changes which vouchers I use, what each saves, or what I pay. Only
   the shares' amounts differ.
10. A program that adds the package as README.md says can be proved and released.

## Other rules
- The same input always gets the same answer.
- A percentage is rounded down once, on the sum of the voucher's lines or fees.
- "Walking submasks" is how groups are chosen, and the walk may skip those that a bound rules out.
  The answers are those that the full walk gives.
- Where a voucher's round shares have to be adjusted, each is rounded down, and what's left goes
  back a hundred at a time to those that lost most, the earliest first on a tie. The next in turn
  takes any odd rupiah. A line or parcel with no room for a hundred comes last, and takes at most
  what makes it free.
- Each arrangement of shops in bench/shops.stet takes under a second in an optimized build, whatever
  its prices, fees, amounts and listing.
- A rate's text may have a sign, extra zeros or an exponent of at most three digits, as in "+5",
  "12.500" and "1e1", and ".5" and "5." are numbers too. One with a space or a "%" gives nothing.
