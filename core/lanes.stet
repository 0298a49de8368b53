// The vector code. Each lane runs one plan through the history, and keeps only its totals.
//
// It takes the same steps as billing.stet, which explains them, but in 32 bits. A group whose
// numbers might not fit is left to that module.

import masks
import ./blocks { Block, DayRow, Rows, block_days, block_size, no_rows }
import ./history { Cycle, max_cycles }
import ./outcome { Counts, Outcome }
import ./palette { Palettes, Picks }
import ./rows { Row, width, zeros }
import ./terms { Terms, plenty }
import ./units { LineCount, Money, Price, excess }

// Six charges at such prices add up to less than Money holds, whatever their counts.
const max_lane_price = (1 << 28) - 1

type LanePrice = u32 where it <= max_lane_price
type PriceRow = [LanePrice; width]
type Cents = u64 where it < 1 << 63

// A catalog's plans, in groups that need the same steps and run out at similar times.
pub type Lanes {
  groups: List<Group> = [],
  pass_sizes: Palettes = Palettes.new(),
  included_minutes: Palettes = Palettes.new(),
  included_texts: Palettes = Palettes.new(),
}

type Group {
  // Each lane's position in the catalog. Spare lanes repeat a plan.
  plans: [Size; width],
  plan_count: Size,

  allowance: Row,
  before_saved: Row,
  saved_cap: Row,
  lifetime: Row,
  top_up_room: Row,
  top_up_size: Row,
  top_up_reciprocal: Row,
  pass_size: Row,
  pass_limit: Row,
  pass_size_picks: Picks,
  minute_picks: Picks,
  text_picks: Picks,

  // This is none if any of them is too large for a lane.
  prices: Prices?,

  // The steps that some lane needs.
  steps: Steps,
  // The different lifetimes that are too long for a DelayLine.
  long_lifetimes: List<u32>,
  smallest_allowance: u32,
  smallest_top_up: u32,
  // With more cycles than this, some lane's saved data could outgrow it.
  most_cycles: Int,
}

type Prices {
  monthly_fee: PriceRow,
  extra_line_fee: PriceRow,
  top_up: PriceRow,
  day_pass: PriceRow,
  minute: PriceRow,
  text: PriceRow,
}

type Steps { saves: Bool, tops_up: Bool, runs_out: Bool, has_passes: Bool }

// What all groups need to know about a household.
type Household {
  cycle_count: u32,
  blocks: List<Block>,
  extra_line_months: u32,
  heaviest_cycle: u32,
  all_data: Int,
  // For each palette of included minutes or texts, how many more were used in all of the cycles.
  extra_minutes: List<Row>,
  extra_texts: List<Row>,
  // For each palette of pass sizes and then each block, the busy days that used more than a pass.
  heavy_days: List<Rows>,
}

// What a group's plans did in all of the cycles.
type Totals {
  top_ups: Row = zeros,
  day_passes: Row = zeros,
  extra_minutes: Row = zeros,
  extra_texts: Row = zeros,
  slow_days: Row = zeros,
  most_slow_days: Row = zeros,
}

// A plan whose numbers are too large for a lane to price, or if `counts` is none, even to count.
pub data Unpriced { plan: Size, counts: Counts? = none }

pub fn Lanes.new(catalog: [Terms]) -> Lanes {
  var lanes = Lanes {}, order = List<Size>.filled_by(catalog.size, at => at)
  order.sort_by_int(at => grouping_key(catalog[at]))
  lanes.groups.reserve_exact(order.size.ceil_div(width))
  for plans in order.chunks(width) { lanes.add_group(catalog, plans) }
  lanes
}

fn steps_for(plan: Terms) -> Steps {
  runs_out = plan.can_run_out()
  Steps {
    saves: plan.lifetime > 0,
    tops_up: plan.top_up_room > 0,
    runs_out,
    has_passes: runs_out and plan.pass_limit > 0,
  }
}

// Sorts plans by the steps that they need, and then by their allowances. The kinds are in the order
// of a Gray code, so a group that straddles two of them takes few steps that it needn't.
fn grouping_key(plan: Terms) -> Int {
  steps = steps_for(plan)
  var kind = 0
  for step in [steps.saves, steps.has_passes, steps.runs_out, steps.tops_up] {
    kind = kind * 2 + (Int(step) ^ (kind & 1))
  }

  (kind << 32) + plan.allowance
}

fn Lanes.add_group(edit self, catalog: [Terms], positions: [Size]) {
  var lane_plans: [Size; width] = [positions[0]; width]
  lane_plans[..positions.size].copy_from(positions)
  plans = lane_plans.map(at => catalog[at])
  steps = plans.map(steps_for)

  var long_lifetimes = List<u32>()
  for plan in plans {
    if plan.lifetime > longest_delay { long_lifetimes.push_unique(plan.lifetime) }
  }

  pass_size = row(plans, plan => plan.pass_size)
  @groups.push(Group {
    plans: lane_plans,
    plan_count: positions.size,
    allowance: row(plans, plan => plan.allowance),
    before_saved: row(plans, plan => plan.before_saved),
    saved_cap: row(plans, plan => u32.of(plan.saved_cap) else plenty),
    lifetime: row(plans, plan => plan.lifetime),
    top_up_room: row(plans, plan => plan.top_up_room),
    top_up_size: row(plans, plan => plan.top_up_size),
    top_up_reciprocal: row(plans, plan => reciprocal_of(plan.top_up_size)),
    pass_size,
    pass_limit: row(plans, plan => plan.pass_limit),
    pass_size_picks: @pass_sizes.add(pass_size),
    minute_picks: @included_minutes.add(row(plans, plan => plan.included_minutes)),
    text_picks: @included_texts.add(row(plans, plan => plan.included_texts)),
    prices: prices_of(plans),
    steps: Steps {
      saves: steps.any(needed => needed.saves),
      tops_up: steps.any(needed => needed.tops_up),
      runs_out: steps.any(needed => needed.runs_out),
      has_passes: steps.any(needed => needed.has_passes),
    },
    long_lifetimes,
    smallest_allowance: smallest(plans, plan => plan.allowance),
    smallest_top_up: smallest(plans, plan => {
      if plan.top_up_room > 0 { plan.top_up_size } else { plenty }
    }),
    most_cycles: smallest(plans, most_cycles_for),
  })
}

fn row(plans: [Terms], term: fn(Terms) -> u32) -> Row {
  var values = zeros
  for k in 0..width { values[k] = term(plans[k]) }
  values
}

fn prices_of(plans: [Terms]) -> Prices? {
  Prices {
    monthly_fee: try price_row(plans, plan => plan.monthly_fee),
    extra_line_fee: try price_row(plans, plan => plan.extra_line_fee),
    top_up: try price_row(plans, plan => plan.top_up_price),
    day_pass: try price_row(plans, plan => plan.pass_price),
    minute: try price_row(plans, plan => plan.minute_price),
    text: try price_row(plans, plan => plan.text_price),
  }
}

fn price_row(plans: [Terms], price: fn(Terms) -> Price) -> PriceRow? {
  var cents: PriceRow = [0; width]
  for k in 0..width {
    cents[k] = try LanePrice.of(try u32.of(price(plans[k]).units))
  }

  cents
}

fn smallest(plans: [Terms], term: fn(Terms) -> u32) -> u32 {
  var least = plenty
  for plan in plans { least = min(least, term(plan)) }
  least
}

// A bank never counts more than an allowance for each cycle, or for each cycle of the lifetime.
fn most_cycles_for(plan: Terms) -> u32 {
  if u64(plan.lifetime) * u64(plan.allowance) <= plenty { plenty } else { plenty / plan.allowance }
}

// Sets each plan's outcome, and returns the plans for which it couldn't.
pub simd fn Lanes.replay(
  self,
  cycles: [Cycle],
  lines: LineCount,
  edit outcomes: [Outcome],
) -> List<Unpriced> {
  require cycles.size <= max_cycles

  household =
    @household(cycles, lines) else return List.filled_by(outcomes.size, plan => Unpriced { plan })

  var unpriced = List<Unpriced>()
  for group in @groups {
    var totals = Totals {}
    if household.heaviest_cycle > group.smallest_allowance {
      if not group.can_count(household) {
        for plan in group.plans[..group.plan_count] { unpriced.push(Unpriced { plan }) }
        continue
      }

      totals = group.replay(household)
    }

    totals.extra_minutes =
      group.minute_picks.look_up(household.extra_minutes[group.minute_picks.palette])
    totals.extra_texts = group.text_picks.look_up(household.extra_texts[group.text_picks.palette])
    if group.prices is some(prices) {
      group.put_outcomes(prices.cents_for(totals, household), totals, edit outcomes)
    } else {
      group.put_counts(totals, edit unpriced)
    }
  }

  unpriced
}

// Returns none if its minutes, texts or lines add up to more than a lane holds.
inline fn Lanes.household(self, cycles: [Cycle], lines: LineCount) -> Household? {
  var heaviest_cycle: u32 = 0, all_data = 0, all_minutes = 0, all_texts = 0
  for cycle in cycles {
    heaviest_cycle = max(heaviest_cycle, cycle.data)
    all_data += cycle.data
    all_minutes += cycle.minutes
    all_texts += cycle.texts
  }

  if max(all_minutes, all_texts) > plenty { return none }
  Household {
    cycle_count: u32(cycles.size),
    blocks: blocks.of(cycles),
    extra_line_months: try u32.of(cycles.size * (lines - 1)),
    heaviest_cycle,
    all_data,
    extra_minutes: extra_use(@included_minutes, cycles, cycle => cycle.minutes),
    extra_texts: extra_use(@included_texts, cycles, cycle => cycle.texts),
    heavy_days: heavy_days(@pass_sizes, cycles),
  }
}

inline fn extra_use(palettes: Palettes, cycles: [Cycle], used_in: fn(Cycle) -> u32) -> List<Row> {
  var all = List<Row>()
  all.reserve_exact(palettes.all.size)
  for palette in palettes.all {
    var included = zeros, extra = zeros
    included[..palette.size].copy_from(palette)
    for cycle in cycles {
      used = used_in(cycle)
      for k in 0..width { extra[k] += excess(used, included[k]) }
    }

    all.push(extra)
  }

  all
}

inline fn heavy_days(palettes: Palettes, cycles: [Cycle]) -> List<Rows> {
  block_count = cycles.size.ceil_div(block_size)
  var all = List.filled(palettes.all.size * block_count, no_rows)
  for at, cycle in cycles {
    used = cycle.spread(cycle.data)
    for palette, sizes in palettes.all {
      edit days = all[palette * block_count + at / block_size][at % block_size]
      for place, size in sizes { days[place] = masks.bitmask_x32(day => used[day] > size) }
    }
  }

  all
}

// Whether each lane is sure to hold its saved data and its count of top-ups.
inline fn Group.can_count(self, household: Household) -> Bool {
  count = household.blocks.size * block_size

  // A cycle's top-ups are rounded up by less than one.
  count <= @most_cycles and i128(household.all_data) <= i128(plenty - count) * @smallest_top_up
}

inline fn Group.replay(self, household: Household) -> Totals {
  require household.blocks.size <= max_cycles

  heavy_days = household.heavy_days.chunk(@pass_size_picks.palette, household.blocks.size)
  var top_ups = zeros, day_passes = zeros, slow_days = zeros, most_slow_days = zeros
  var bank = Bank {}, readings = List<Row>()
  if not @long_lifetimes.is_empty() { readings.grow_to(household.blocks.size * block_size, zeros) }
  for at, block in household.blocks {
    invariant every k in 0..width { day_passes[k] <= block_days * at }
    invariant every k in 0..width { slow_days[k] <= block_days * at }

    // This is the data that nothing has covered yet.
    var short = no_rows
    if @steps.saves {
      for j in 0..block_size {
        short[j] = @draw_down(block.data[j], at, j, edit bank, edit readings)
      }
    } else {
      for j in 0..block_size {
        for k in 0..width { short[j][k] = excess(block.data[j], @allowance[k]) }
      }
    }

    if @steps.tops_up {
      for j in 0..block_size { @buy_top_ups(edit short[j], edit top_ups) }
    }

    if not @steps.runs_out { continue }

    var slow = block.count_short_days(short)
    if @steps.has_passes {
      var passes: [DayRow; block_size] = [[0; width]; block_size]
      for j in 0..block_size {
        heavy = @pass_size_picks.look_up(heavy_days[at][j])
        passes[j] = @start_passes(block.days[j].data_after, heavy, short[j], edit slow[j])
      }

      for k in 0..width {
        day_passes[k] += passes[0][k] + passes[1][k] + passes[2][k] + passes[3][k]
      }
    }

    for k in 0..width {
      slow_days[k] += slow[0][k] + slow[1][k] + slow[2][k] + slow[3][k]
      most = max(max(slow[0][k], slow[1][k]), max(slow[2][k], slow[3][k]))
      most_slow_days[k] = max(most_slow_days[k], most)
    }
  }

  Totals { top_ups, day_passes, slow_days, most_slow_days }
}

// Saved data. As in billing.stet, what's kept at the end of a cycle is no more than the deposits
// that are still in date.
type Bank {
  balance: Row = zeros,
  // All of the deposits so far, and those that are out of date by the end of the next cycle. These
  // roll over in a long history, like two meter readings, and only their difference is used.
  deposited: Row = zeros,
  out_of_date: Row = zeros,
  delay_line: DelayLine = DelayLine {},
}

// Draws the data of a block's cycle `j` from the bank and the allowance, and saves what's unused.
// Returns the data that they didn't cover.
inline fn Group.draw_down(
  self,
  used: u32,
  block: Size,
  j: Size,
  edit bank: Bank,
  edit readings: [Row],
) -> Row {
  var short = zeros
  for k in 0..width {
    from_saved = min(excess(used, @before_saved[k]), bank.balance[k])
    from_allowance = min(used - from_saved, @allowance[k])
    short[k] = used - from_saved - from_allowance

    kept = min(bank.balance[k] - from_saved, bank.deposited[k] -% bank.out_of_date[k])
    deposit = min(@allowance[k] - from_allowance, excess(@saved_cap[k], kept))
    bank.balance[k] = kept + deposit
    bank.deposited[k] = bank.deposited[k] +% deposit
  }

  bank.out_of_date = bank.delay_line.pass(block, j, bank.deposited, @lifetime)
  if not @long_lifetimes.is_empty() {
    cycle = block * block_size + j
    readings[cycle] = bank.deposited
    for lifetime in @long_lifetimes {
      reading = readings.get(cycle + 1 - lifetime) else zeros
      for k in 0..width {
        bank.out_of_date[k] = if @lifetime[k] == lifetime {
          reading[k]
        } else {
          bank.out_of_date[k]
        }
      }
    }
  }

  short
}

const longest_delay = 16

// Hands each lane's number back after its own delay. Lanes can't read different rows, so a number
// goes through queues that hold it for 1, 2, 4 and 8 cycles, and each lane skips those that it
// doesn't need.
type DelayLine {
  one: Row = zeros,
  two: [Row; 2] = [zeros; 2],
  four: Rows = no_rows,
  eight: [Rows; 2] = [no_rows; 2],
}

// Takes the reading of a block's cycle `j`, and returns the one from `lifetime - 1` cycles before.
inline fn DelayLine.pass(edit self, block: Size, j: Size, reading: Row, lifetime: Row) -> Row {
  var moving = reading
  wait(edit moving, edit @one, 1, lifetime)
  wait(edit moving, edit @two[j % 2], 2, lifetime)
  wait(edit moving, edit @four[j], 4, lifetime)
  wait(edit moving, edit @eight[block % 2][j], 8, lifetime)
  moving
}

inline fn wait(edit moving: Row, edit waiting: Row, cycles: u32, lifetime: Row) {
  oldest = replace(edit waiting, moving)
  for k in 0..width {
    moving[k] = if (excess(lifetime[k], 1) & cycles) != 0 { oldest[k] } else { moving[k] }
  }
}

inline fn Group.buy_top_ups(self, edit short: Row, edit top_ups: Row) {
  for k in 0..width {
    bought = min(short[k], @top_up_room[k])
    top_ups[k] += blocks_in(bought, @top_up_size[k], @top_up_reciprocal[k])
    short[k] -= bought
  }
}

// Gives passes to the earliest of a cycle's short days, and returns how many. `days` counts the
// short days before, and the slow ones after. `heavy` has the days that used more than a pass.
inline fn Group.start_passes(
  self,
  data_after: [u32; 32],
  heavy: Row,
  short: Row,
  edit days: DayRow,
) -> DayRow {
  after = data_after
  var passes: DayRow = [0; width]
  for k in 0..width {
    passes[k] = min(days[k], @pass_limit[k])
    without_pass = days[k] - passes[k]

    // The earliest short day only needs a pass for what it used after the plan ran out.
    earliest = max(days[k], 1) - 1
    earliest_bit = u32(1) << earliest
    later_bits = heavy[k] & (earliest_bit - 1)
    outruns_pass = after[earliest] < excess(short[k], @pass_size[k])
    bits = if outruns_pass { later_bits | earliest_bit } else { later_bits }

    // A day is only slow in spite of a pass if it had one.
    days[k] = without_pass + min(passes[k], u32((bits >> without_pass).count_ones()))
  }

  passes
}

inline fn Prices.cents_for(self, totals: Totals, household: Household) -> [Cents; width] {
  var cents: [Cents; width] = [0; width]
  for k in 0..width {
    cents[k] = cost(household.cycle_count, @monthly_fee[k])
      + cost(household.extra_line_months, @extra_line_fee[k])
      + cost(totals.top_ups[k], @top_up[k])
      + cost(totals.day_passes[k], @day_pass[k])
      + cost(totals.extra_minutes[k], @minute[k])
      + cost(totals.extra_texts[k], @text[k])
  }

  cents
}

inline fn cost(count: u32, price: LanePrice) -> u64 { u64(count) * u64(price) }

inline fn Group.put_outcomes(
  self,
  cents: [Cents; width],
  totals: Totals,
  edit outcomes: [Outcome],
) {
  // Loops this short are unrolled.
  for quarter in 0..width / 4 {
    for offset in 0..4 {
      k = 4 * quarter + offset
      outcomes[@plans[k]] = Outcome {
        total: Money.units(Int(cents[k])),
        slow_days: totals.slow_days[k],
        most_slow_days_in_a_cycle: totals.most_slow_days[k],
      }
    }
  }
}

fn Group.put_counts(self, totals: Totals, edit unpriced: List<Unpriced>) {
  for k in 0..@plan_count {
    counts = Counts {
      top_ups: totals.top_ups[k],
      day_passes: totals.day_passes[k],
      extra_minutes: totals.extra_minutes[k],
      extra_texts: totals.extra_texts[k],
      slow_days: totals.slow_days[k],
      most_slow_days: totals.most_slow_days[k],
    }

    unpriced.push(Unpriced { plan: @plans[k], counts })
  }
}

fn reciprocal_of(size: u32) -> u32 {
  require size > 0

  u32.max_value() / size
}

// Returns `amount / size`, rounded up. Vectors can't divide integers, so this multiplies by the
// reciprocal. That gives a quotient that's at most 1 too small, and the remainder corrects it.
inline fn blocks_in(amount: u32, size: u32, reciprocal: u32) -> u32 {
  claim if size > 0 and reciprocal == reciprocal_of(size) { result == amount.ceil_div(size) }

  estimate = u32((u64(amount) * u64(reciprocal)) >> 32)
  remainder = amount -% estimate *% size
  prove if size > 0 and reciprocal == reciprocal_of(size) {
    0 <= amount - Int(estimate) * size < 2 * Int(size)
      and remainder == amount - Int(estimate) * size
  } by {
    estimate_is_close(amount, size, reciprocal, estimate)
  }

  estimate +% u32(remainder > 0) +% u32(remainder > size)
}

// The estimate in `blocks_in` leaves a remainder of less than two blocks.
proof fn estimate_is_close(amount: Int, size: Int, reciprocal: Int, estimate: Int) {
  require 0 <= amount <= plenty, size > 0
  require reciprocal == plenty / size, estimate == amount * reciprocal / (1 << 32)
  claim 0 <= amount - estimate * size < 2 * size

  prove estimate * size * (1 << 32) <= amount * reciprocal * size <= amount * (1 << 32)
}
