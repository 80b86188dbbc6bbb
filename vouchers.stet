// Divides a cart among competing vouchers, for the greatest saving.

pub module

import ./src/terms

pub type Spend = terms.Spend

// What a caller passes in. src/terms.stet describes each field.
pub type Rupiah = terms.Rupiah
pub type Percent = terms.Percent
pub type Line = terms.Line
pub type Discount = terms.Discount
pub type Goods = terms.Goods
pub type Voucher = terms.Voucher

pub const max_lines = terms.max_lines
