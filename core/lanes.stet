// The vector code. Each lane runs one plan through the history, and keeps only its totals.
//
// It takes the same steps as billing.stet, which explains them, but in 32 bits. A group whose
// numbers might not fit is left to that module.

part packing, pricing, steps
part proofs/packed

import masks
import ./blocks { Block, DayRow, Rows, block_days, block_size, no_rows }
import ./history { Cycle, max_cycles }
import ./outcome { Counts, Outcome }
import ./palette { Palettes, Picks }
import ./rows { Row, width, zeros }
import ./terms { Terms, plenty }
import ./units { LineCount, Money, Price, excess }

// A catalog's plans, in groups that need the same steps and run out at similar times.
pub type Lanes {
  groups: List<Group> = [],
  pass_sizes: Palettes = Palettes.new(),
  included_minutes: Palettes = Palettes.new(),
  included_texts: Palettes = Palettes.new(),
}

type Group {
  // Each lane's position in the catalog. Spare lanes repeat a plan.
  plans: [Size; width],
  plan_count: Size,

  allowance: Row,
  before_saved: Row,
  saved_cap: Row,
  lifetime: Row,
  top_up_room: Row,
  top_up_size: Row,
  top_up_reciprocal: Row,
  pass_size: Row,
  pass_limit: Row,
  pass_size_picks: Picks,
  minute_picks: Picks,
  text_picks: Picks,

  // This is none if any of them is too large for a lane.
  prices: Prices?,

  // The steps that some lane needs.
  steps: Steps,
  // The different lifetimes that are too long for a DelayLine.
  long_lifetimes: List<u32>,
  smallest_allowance: u32,
  smallest_top_up: u32,
  // With more cycles than this, some lane's saved data could outgrow it.
  most_cycles: Int,

  // Each lane's plan, which only claims read.
  terms: ProofOnly<List<Terms>>,
}

// Whether each of the catalog's plans is in a lane, with its own terms.
pub spec fn Lanes.are_of(self, catalog: [Terms]) -> Bool {
  opaque

  @can_run_all(catalog) and every plan in 0..catalog.size {
    any group in @groups { group.has_plan(plan) }
  }
}

type Steps { saves: Bool, tops_up: Bool, runs_out: Bool, has_passes: Bool }

// What all groups need to know about a household.
type Household {
  cycle_count: u32,
  blocks: List<Block>,
  extra_line_months: u32,
  heaviest_cycle: u32,
  all_data: Int,
  // For each palette of included minutes or texts, how many more were used in all of the cycles.
  extra_minutes: List<Row>,
  extra_texts: List<Row>,
  // For each palette of pass sizes and then each block, the busy days that used more than a pass.
  heavy_days: List<Rows>,
}

// What a group's plans did in all of the cycles.
type Totals {
  top_ups: Row = zeros,
  day_passes: Row = zeros,
  extra_minutes: Row = zeros,
  extra_texts: Row = zeros,
  slow_days: Row = zeros,
  most_slow_days: Row = zeros,
}

// A plan whose numbers are too large for a lane to price, or if `counts` is none, even to count.
pub data Unpriced { plan: Size, counts: Counts? = none }

// Sets each plan's outcome, and returns the plans for which it couldn't.
pub simd fn Lanes.replay(
  self,
  cycles: [Cycle],
  lines: LineCount,
  edit outcomes: [Outcome],
) -> List<Unpriced> {
  require cycles.size <= max_cycles

  household =
    @household(cycles, lines) else return List.filled_by(outcomes.size, plan => Unpriced { plan })

  var unpriced = List<Unpriced>()
  for group in @groups {
    var totals = Totals {}
    if household.heaviest_cycle > group.smallest_allowance {
      if not group.can_count(household) {
        for plan in group.plans[..group.plan_count] { unpriced.push(Unpriced { plan }) }
        continue
      }

      totals = group.replay(household)
    }

    totals.extra_minutes =
      group.minute_picks.look_up(household.extra_minutes[group.minute_picks.palette])
    totals.extra_texts = group.text_picks.look_up(household.extra_texts[group.text_picks.palette])
    if group.prices is some(prices) {
      group.put_outcomes(prices.cents_for(totals, household), totals, edit outcomes)
    } else {
      group.put_counts(totals, edit unpriced)
    }
  }

  unpriced
}

// Returns none if its minutes, texts or lines add up to more than a lane holds.
inline fn Lanes.household(self, cycles: [Cycle], lines: LineCount) -> Household? {
  var heaviest_cycle: u32 = 0, all_data = 0, all_minutes = 0, all_texts = 0
  for cycle in cycles {
    heaviest_cycle = max(heaviest_cycle, cycle.data)
    all_data += cycle.data
    all_minutes += cycle.minutes
    all_texts += cycle.texts
  }

  if max(all_minutes, all_texts) > plenty { return none }
  Household {
    cycle_count: u32(cycles.size),
    blocks: blocks.of(cycles),
    extra_line_months: try u32.of(cycles.size * (lines - 1)),
    heaviest_cycle,
    all_data,
    extra_minutes: extra_use(@included_minutes, cycles, cycle => cycle.minutes),
    extra_texts: extra_use(@included_texts, cycles, cycle => cycle.texts),
    heavy_days: heavy_days(@pass_sizes, cycles),
  }
}

inline fn extra_use(palettes: Palettes, cycles: [Cycle], used_in: fn(Cycle) -> u32) -> List<Row> {
  var all = List<Row>()
  all.reserve_exact(palettes.all.size)
  for palette in palettes.all {
    var included = zeros, extra = zeros
    included[..palette.size].copy_from(palette)
    for cycle in cycles {
      used = used_in(cycle)
      for k in 0..width { extra[k] += excess(used, included[k]) }
    }

    all.push(extra)
  }

  all
}

inline fn heavy_days(palettes: Palettes, cycles: [Cycle]) -> List<Rows> {
  block_count = cycles.size.ceil_div(block_size)
  var all = List.filled(palettes.all.size * block_count, no_rows)
  for at, cycle in cycles {
    used = cycle.spread(cycle.data)
    for palette, sizes in palettes.all {
      edit days = all[palette * block_count + at / block_size][at % block_size]
      for place, size in sizes { days[place] = masks.bitmask_x32(day => used[day] > size) }
    }
  }

  all
}

// Whether each lane is sure to hold its saved data and its count of top-ups.
inline fn Group.can_count(self, household: Household) -> Bool {
  count = household.blocks.size * block_size

  // A cycle's top-ups are rounded up by less than one.
  count <= @most_cycles and i128(household.all_data) <= i128(plenty - count) * @smallest_top_up
}
