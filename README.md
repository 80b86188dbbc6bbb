# vouchers
A Stet package that divides a cart of up to fourteen lines among competing vouchers, for the
greatest saving.
