// Divides a cart among competing vouchers, for the greatest saving.

pub module
