// Sets of a cycle's busy days, with bit n for busy day n. The earliest days have the highest bits.

// Returns the lowest busy day from which no more than `count` of the days are left. So the earliest
// `count` of them are the ones that have that number or a higher one.
pub inline fn start_of_earliest(days: u32, count: u32) -> u32 {
  var start: u32 = 0
  for step in [u32(16), 8, 4, 2, 1] {
    start += if u32((days >> (start + step - 1)).count_ones()) > count { step } else { 0 }
  }

  start
}

// Returns the busy days whose numbers are lower than `end`.
pub inline fn below(end: u32) -> u32 {
  require end < 32

  (u32(1) << end) - 1
}

// Returns how many days there are. The last bit stands for none.
pub inline fn count(days: u32) -> u32 { u32((days & below(31)).count_ones()) }
