# Notes

## Open questions
- **When the greatest saving can't be found quickly, which gives way?** The spec asks for both, and
  no known method has both for every set of exclusions. Today the saving is always the greatest, so
  a rare wallet takes seconds or minutes (README.md, "Where it's slow"). With a limit on the work,
  `divide` could instead fail, which breaks rule 7, or return the best so far, which breaks rule 5.
- **What is an "exclusion"?** It could be goods that a voucher leaves out, or vouchers that it can't
  be used with. Both are supported.
- **Does "up to fourteen" limit the vouchers too?** It's read as limiting only the cart's lines, so
  any number of vouchers may be offered, up to the two billion that the search can number. Memory
  runs out long before that, at up to 128 KB a voucher. The alternative is to refuse a wallet above
  some size, which the owner would have to choose.
- **What if the same code is offered twice?** It's redeemed at most once, and the other copy is
  reported as excluded. Two copies that may both be used need different codes.
- **May a line of several units be split between vouchers?** No. "No line receives two vouchers" is
  taken to cover the whole line, whatever its quantity.
- **Which way does a percentage round?** Down, once, on the sum of the voucher's lines, so a voucher
  never gives more than its printed rate.
- **Does "walking submasks" mean all of them?** It's read as the way that groups are chosen, so the
  walk may skip submasks that a bound rules out. The answers are those that the full walk gives.

## Rules that must always hold
1. No line of my cart receives two vouchers.
2. Every voucher that I use meets its minimum from its own lines, which are all eligible for it, and
   stays within its cap.
3. I never use two vouchers that exclude each other.
4. The lines' shares add up to my saving in whole rupiah, and no line costs less than nothing. Each
   voucher's saving goes to its own lines, by price.
5. No other division of my cart saves more, so offering another voucher never makes my total higher.
6. The reason that I'm given for an unused voucher is true.
7. A cart of up to fourteen lines always gets an answer.
