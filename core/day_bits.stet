// Sets of a cycle's busy days, with bit n for busy day n. The earliest days have the highest bits.

// Returns the lowest busy day from which no more than `count` of the days are left. So the earliest
// `count` of them are the ones that have that number or a higher one.
pub inline fn start_of_earliest(days: u32, count: u32) -> u32 {
  claim result < 32
  claim if not has_bit32(days, 31) { is_start_of_earliest(result, days, count) }

  var start: u32 = 0
  for step in [u32(16), 8, 4, 2, 1] {
    start += if u32((days >> (start + step - 1)).count_ones()) > count { step } else { 0 }
  }

  start
}

pub spec fn is_start_of_earliest(start: Int, days: u32, count: Int) -> Bool {
  opaque

  every day in 0..32 { (day >= start) == ((days >> day).count_ones() <= count) }
}

// Returns the busy days whose numbers are lower than `end`.
pub inline fn below(end: u32) -> u32 {
  require end < 32
  claim every day in 0..32 { has_bit32(result, day) == (day < end) }

  (u32(1) << end) - 1
}

// Returns how many days there are. No day has the last bit, and leaving it out spares callers a
// guard.
pub inline fn count(days: u32) -> u32 {
  claim result < 32
  claim has_bit32(days, 31) or result == days.count_ones()

  u32((days & below(31)).count_ones())
}

// Removes the latest day, and returns it.
pub inline fn take_latest(edit days: u32) -> Size {
  require days != 0
  claim result < 32 and has_bit32(old days, result)
  claim every day in 0..32 {
    if day < result { not has_bit32(old days, day) }
  }

  claim every day in 0..32 {
    has_bit32(days, day) == (day > result and has_bit32(old days, day))
  }

  latest = days.trailing_zeros()
  days &= days - 1
  latest
}

// Whether `rest` has those of the days whose numbers are `from` or higher.
pub spec fn are_from(rest: u32, days: u32, from: Int) -> Bool {
  every day in 0..32 {
    has_bit32(rest, day) == (day >= from and has_bit32(days, day))
  }
}
