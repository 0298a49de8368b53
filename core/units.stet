// The units that usage, plans and bills share.

// Data is counted in kilobytes of 1,000 bytes. Like minutes and texts, it has to fit a vector lane.
pub type Kilobytes = u32

pub const megabyte: Kilobytes = 1000
pub const gigabyte: Kilobytes = 1_000_000

pub type Money = Decimal(2)
pub type Price = Money where it >= 0

// The number of phones in a household. They all share one plan's allowances.
pub type LineCount = u32 where it >= 1

// Tells a household's lines apart. It may be more than the household's count of lines.
pub type LineNumber = u8 where 1 <= it <= 32

// Returns how far `amount` is over `limit`, or 0 if it isn't.
pub inline fn excess(amount: u32, limit: u32) -> u32 { max(amount, limit) - limit }
