// A checkout that makes every call that the package offers, for slow/release.sh to release.
import vouchers { Line, Parcel, Voucher }

fn main() {
  lines = [Line { price: 90_000 }, Line { price: 65_000 }]
  parcels = [Parcel { fee: 18_000, lines: [0, 1] }]
  rate = vouchers.read_percent("100") else panic("that's a rate")
  offered = [
    Voucher { code: "HEMAT30", discount: :amount(30_000), minimum: 150_000 },
    Voucher { code: "ONGKIR", discount: :percent(rate), is_for_delivery: true },
  ]

  amounts = [
    vouchers.divide(lines, offered).saving,
    vouchers.divide(lines, offered, rounding: :hundreds).shares[0].saving,
    vouchers.divide_with_parcels(lines, parcels, offered).saving,
    vouchers.divide_with_parcels(lines, parcels, offered, rounding: :hundreds).shares[0].saving,
  ]

  Console.print(amounts.map(amount => "{amount}").join(" "))
}
