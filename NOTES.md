# Notes

## Open questions
- **Which fault is reported for a parcel that has two?** The ticket doesn't say. A position outside
  the cart is reported before a line that's named twice, as the ticket lists them, wherever each
  comes in the parcel.

## Rules that must always hold
1. No line of my cart receives two vouchers, and no parcel does.
2. Every voucher for goods that I use meets its minimum from its own lines, which are all eligible
   for it, and stays within its cap. It takes nothing off a fee.
3. Every delivery voucher that I use has whole parcels, each with a line that's eligible for it, and
   no lines. It meets its minimum from the eligible goods in its own parcels, priced before any
   discount, and takes off no more than its cap or those parcels' fees.
4. I never use two vouchers that exclude each other, whatever their kinds.
5. The lines' and parcels' shares add up to my saving in whole rupiah, and no line or parcel costs
   less than nothing. Each voucher's saving goes to its own lines by price, or its own parcels by
   fee.
6. No other division saves more on goods and delivery together, even where finding that is slow. So
   offering another voucher of either kind never makes my total higher.
7. The reason that I'm given for an unused voucher is true.
8. A cart of up to fourteen lines always gets an answer, unless one of its parcels is empty, names a
   position outside the cart or names a line again. There's no limit on time or on a wallet's size.

## Other rules
- A line of several units is never split between vouchers.
- A percentage is rounded down once, on the sum of the voucher's lines or fees.
- "Walking submasks" is how groups are chosen, and the walk may skip those that a bound rules out.
  The answers are those that the full walk gives.
