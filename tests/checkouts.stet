// The carts that tests and benchmarks pass in.
import vouchers { Line, Parcel, Voucher }

pub data Checkout { lines: List<Line>, parcels: List<Parcel> = [], wallet: List<Voucher> }
