// The carts that tests and benchmarks pass in, and what they read from an answer.
import vouchers { Line, Outcome, Parcel, Share, Voucher }

pub data Checkout { lines: List<Line>, parcels: List<Parcel> = [], wallet: List<Voucher> }

pub fn lines_of(prices: [Int]) -> List<Line> { prices.map(price => Line { price }) }

// Returns the position of each line's or parcel's voucher.
pub fn owners_of(shares: [Share]) -> List<Size?> { shares.map(share => share.voucher) }

pub fn used_count(outcomes: [Outcome]) -> Int { outcomes.count(outcome => outcome is :used(_)) }
