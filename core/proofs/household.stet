// What it means for a Household to stand for a history.

part of lanes

spec fn Household.is_of(self, cycles: [Cycle]) -> Bool {
  are_in_order(cycles)
    and @cycle_count == cycles.size <= max_cycles
    and blocks.are_of(@blocks, cycles)
    and (every cycle in cycles { cycle.data <= @heaviest_cycle })
    and @all_data == cycles.sum(cycle => cycle.data)
    and if @travel is some(travel) { travel.is_of(cycles) } else { stayed_home(cycles) }
}

// Whether it has an answer for each value in the lanes' palettes.
spec fn Household.has_answers(self, lanes: Lanes, cycles: [Cycle]) -> Bool {
  is_extra_use(@extra_minutes, lanes.included_minutes, cycles, cycle => cycle.minutes)
    and is_extra_use(@extra_texts, lanes.included_texts, cycles, cycle => cycle.texts)
    and are_heavy_days(@heavy_days, lanes.pass_sizes, cycles)
    and (@travel is not some(travel) or travel.has_answers(lanes, cycles))
}

spec fn is_extra_use(
  rows: [Row],
  palettes: Palettes,
  cycles: [Cycle],
  used_in: fn(Cycle) -> u32,
) -> Bool {
  rows.size == palettes.all.size
    and every at, palette in palettes.all { is_extra_row(rows[at], palette, cycles, used_in) }
}

spec fn is_extra_row(row: Row, palette: [u32], cycles: [Cycle], used_in: fn(Cycle) -> u32) -> Bool {
  every place in 0..min(palette.size, width) {
    row[place] == cycles.sum(cycle => over(used_in(cycle), palette[place]))
  }
}

// Whether these are the bits of the busy days that used more than `size`.
spec fn are_days_over(bits: u32, size: Int, cycle: Cycle) -> Bool {
  opaque

  every day in 0..32 {
    has_bit32(bits, day) == (cycle.share_of(cycle.data, day) > size)
  }
}

spec fn is_heavy_row(row: Row, sizes: [u32], cycle: Cycle) -> Bool {
  every place in 0..min(sizes.size, width) { are_days_over(row[place], sizes[place], cycle) }
}

// Where a palette's blocks start in `heavy_days`.
spec fn start_of(palette: Int, cycles: [Cycle]) -> Int {
  opaque

  palette * blocks.count_for(cycles)
}

spec fn has_heavy_row(
  all: [Rows],
  palettes: Palettes,
  palette: Int,
  cycles: [Cycle],
  n: Int,
) -> Bool {
  require 0 <= palette < palettes.all.size, 0 <= n < cycles.size

  at = start_of(palette, cycles) + n / block_size
  0 <= at < all.size and is_heavy_row(all[at][n % block_size], palettes.all[palette], cycles[n])
}

spec fn are_heavy_days(all: [Rows], palettes: Palettes, cycles: [Cycle]) -> Bool {
  all.size == start_of(palettes.all.size, cycles) and every palette in 0..palettes.all.size {
    every n in 0..cycles.size { has_heavy_row(all, palettes, palette, cycles, n) }
  }
}

// Whether it has the rows of the cycles before `at`, and that one's for the palettes before `next`.
spec fn has_heavy_rows(
  all: [Rows],
  palettes: Palettes,
  cycles: [Cycle],
  at: Int,
  next: Int,
) -> Bool {
  every palette in 0..palettes.all.size {
    every n in 0..cycles.size {
      if n < at or n == at and palette < next { has_heavy_row(all, palettes, palette, cycles, n) }
    }
  }
}

proof fn one_more_heavy_row(
  before: [Rows],
  after: [Rows],
  palettes: Palettes,
  cycles: [Cycle],
  at: Int,
  next: Int,
) {
  require 0 <= at < cycles.size, 0 <= next < palettes.all.size, after.size == before.size
  require has_heavy_rows(before, palettes, cycles, at, next),
    has_heavy_row(after, palettes, next, cycles, at)
  require every i in 0..after.size {
    every j in 0..block_size {
      i == start_of(next, cycles) + at / block_size and j == at % block_size
        or after[i][j] == before[i][j]
    }
  }

  claim has_heavy_rows(after, palettes, cycles, at, next + 1)
}

proof fn palettes_are_apart(palette: Int, other: Int, cycles: [Cycle]) {
  claim start_of(palette, cycles) == palette * blocks.count_for(cycles)
  claim if palette >= 0 { start_of(palette, cycles) >= 0 }
  claim if palette < other {
    start_of(palette, cycles) + blocks.count_for(cycles) <= start_of(other, cycles)
  }

  claim if other < palette {
    start_of(other, cycles) + blocks.count_for(cycles) <= start_of(palette, cycles)
  }
}
