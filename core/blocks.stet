// A history as the lanes read it, four cycles at a time. Each step of a cycle waits for the one
// before it, so it takes several cycles to keep the processor busy.

import ./history { Cycle, max_cycle_days }
import ./model { cycle_at }
import ./rows { LaneRow, Row, width, zeros }

pub const block_size = 4
pub const block_days = block_size * max_cycle_days

// A row for each of a block's cycles.
pub type Rows = [Row; block_size]

pub const no_rows: Rows = [zeros; block_size]

type DayCount = u32 where it <= max_cycle_days
pub type DayRow = [DayCount; width]

// The last block is filled up with cycles that used no data.
pub data Block { data: [u32; block_size], days: [Days; block_size] }

// A cycle's `data_after`, and the parts of it that each step of a search reads.
pub data Days {
  data_after: [u32; 32],
  // Days 1, 3 and 5 of each run of eight.
  in_eights: [[u32; 4]; 3],
  in_twos: [u32; 16],
}

pub spec fn count_for(cycles: [Cycle]) -> Int { (cycles.size + block_size - 1) / block_size }

pub spec fn are_of(all: [Block], cycles: [Cycle]) -> Bool {
  all.size == count_for(cycles) and every at, block in all { block.is_at(at, cycles) }
}

pub spec fn Block.is_at(self, at: Int, cycles: [Cycle]) -> Bool {
  every j in 0..block_size { @has_cycle(j, cycle_at(cycles, at * block_size + j)) }
}

pub spec fn Block.has_cycle(self, j: Int, cycle: Cycle) -> Bool {
  require 0 <= j < block_size

  @data[j] == cycle.data and @days[j].data_after == cycle.data_after and @days[j].is_searchable()
}

pub spec fn Days.is_searchable(self) -> Bool {
  (every k in 0..16 { @in_twos[k] == @data_after[2 * k] }) and every k in 0..4 {
    @in_eights[0][k] == @data_after[8 * k + 1]
      and @in_eights[1][k] == @data_after[8 * k + 3]
      and @in_eights[2][k] == @data_after[8 * k + 5]
  }
}

pub inline fn of(cycles: [Cycle]) -> List<Block> {
  claim are_of(result, cycles)

  no_days = Days { data_after: [0; 32], in_eights: [[0; 4]; 3], in_twos: [0; 16] }
  empty = Block { data: [0; block_size], days: [no_days; block_size] }
  var all = List.filled(cycles.size.ceil_div(block_size), empty)
  for at, cycle in cycles {
    invariant every i, filled in all {
      every j in 0..block_size {
        n = i * block_size + j
        filled.has_cycle(j, cycle_at(cycles, if n < at { n } else { -1 }))
      }
    }

    edit block = all[at / block_size]
    block.data[at % block_size] = cycle.data

    after = cycle.data_after
    edit days = block.days[at % block_size]
    days.data_after = after
    for k in 0..16 { days.in_twos[k] = after[2 * k] }
    for k in 0..4 { days.in_eights[0][k] = after[8 * k + 1] }
    for k in 0..4 { days.in_eights[1][k] = after[8 * k + 3] }
    for k in 0..4 { days.in_eights[2][k] = after[8 * k + 5] }
  }

  all
}

pub spec fn Days.is_rising(self) -> Bool {
  every high in 0..32 {
    every low in 0..high { @data_after[low] <= @data_after[high] }
  }
}

// Whether the first `count` days have less data after them than `short`, and not all of the next
// `step` do, unless those are the last.
pub spec fn Days.is_count(self, count: Int, step: Int, short: Int) -> Bool {
  require step > 0

  0 <= count <= 32 - step
    and (count == 0 or @data_after[count - 1] < short)
    and (count + step == 32 or short <= @data_after[count + step - 1])
}

// Counts the busy days that had some of each lane's shortfall. Those are the ones with less data
// after them than that, so this counts whole runs of eight of them, then of two, and then the rest.
pub inline fn Block.count_short_days(self, short: Rows) -> [DayRow; block_size] {
  proved require every j in 0..block_size { @days[j].is_searchable() and @days[j].is_rising() }
  claim every j in 0..block_size {
    every k in 0..width { @days[j].is_count(result[j][k], 1, short[j][k]) }
  }

  var eights: [[Quarter; width]; block_size] = [[0; width]; block_size]
  for j in 0..block_size {
    invariant every i in 0..j {
      every k in 0..width { @days[i].is_count(8 * eights[i][k], 8, short[i][k]) }
    }

    after = @days[j].data_after
    for k in 0..width {
      by_one: u32 = if after[7] < short[j][k] { 1 } else { 0 }
      by_two = if after[15] < short[j][k] { 2 } else { by_one }
      eights[j][k] = if after[23] < short[j][k] { 3 } else { by_two }
    }
  }

  var twos: [LaneRow; block_size] = [[0; width]; block_size]
  for j in 0..block_size {
    invariant every i in 0..j {
      every k in 0..width { @days[i].is_count(2 * twos[i][k], 2, short[i][k]) }
    }

    first = @days[j].in_eights[0]
    second = @days[j].in_eights[1]
    third = @days[j].in_eights[2]
    for k in 0..width {
      run = eights[j][k]
      by_one = if first[run] < short[j][k] { 4 * run + 1 } else { 4 * run }
      by_two = if second[run] < short[j][k] { by_one + 1 } else { by_one }
      twos[j][k] = if third[run] < short[j][k] { by_two + 1 } else { by_two }
    }
  }

  var counts: [DayRow; block_size] = [[0; width]; block_size]
  for j in 0..block_size {
    after = @days[j].in_twos
    for k in 0..width {
      run = twos[j][k]
      counts[j][k] = if after[run] < short[j][k] { 2 * run + 1 } else { 2 * run }
    }
  }

  counts
}

type Quarter = u32 where it < 4
