pub type Usd = Decimal(2)

// No one line, or one price, is over this. It keeps an estimate's total within 15 digits, which a
// client that reads JSON's numbers as floats still gets exactly.
pub const max_line_amount: Usd = 100_000_000

pub type LineAmount = Usd where 0 <= it <= max_line_amount

// This is enough for a group that has all the lines of two full estimates.
pub const max_group_amount: Usd = 400_000_000_000

pub type GroupAmount = Usd where 0 <= it <= max_group_amount
