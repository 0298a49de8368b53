// The vector code. Each lane runs one plan through the history, and keeps only its totals.
//
// It takes the same steps as billing.stet, which explains them, but in 32 bits. A group whose
// numbers might not fit is left to that module.

import masks
import ./history { Cycle, max_cycle_days, max_cycles }
import ./outcome { Outcome }
import ./palette { Palettes, Picks }
import ./rows { Row, width, zeros }
import ./terms { Terms, plenty }
import ./units { LineCount, Money, Price, excess }

// Six charges at such prices add up to less than Money holds, whatever their counts.
const max_lane_price = (1 << 28) - 1

type LanePrice = u32 where it <= max_lane_price
type PriceRow = [LanePrice; width]

type DayCount = u32 where it <= max_cycle_days

// A catalog's plans, in groups that need the same steps and run out at similar times.
pub type Lanes {
  groups: List<Group> = [],
  // The plans whose prices are too large for a lane.
  left_out: List<Size> = [],
  pass_sizes: Palettes = Palettes.new(),
  included_minutes: Palettes = Palettes.new(),
  included_texts: Palettes = Palettes.new(),
}

type Group {
  // Each lane's position in the catalog. Spare lanes repeat a plan.
  plans: [Size; width],

  allowance: Row,
  before_saved: Row,
  saved_cap: Row,
  lifetime: Row,
  top_up_room: Row,
  top_up_size: Row,
  top_up_reciprocal: Row,
  pass_size: Row,
  pass_limit: Row,
  pass_size_picks: Picks,
  minute_picks: Picks,
  text_picks: Picks,

  monthly_fee: PriceRow,
  extra_line_fee: PriceRow,
  top_up_price: PriceRow,
  pass_price: PriceRow,
  minute_price: PriceRow,
  text_price: PriceRow,

  // The steps that some lane needs.
  steps: Steps,
  // The different lifetimes that are too long for a DelayLine.
  long_lifetimes: List<u32>,
  smallest_allowance: u32,
  smallest_top_up: u32,
  // With more cycles than this, some lane's saved data could outgrow it.
  most_cycles: Int,
}

type Steps { saves: Bool, tops_up: Bool, runs_out: Bool, has_passes: Bool }

// What all groups need to know about a household.
type Household {
  cycles: [Cycle],
  extra_line_months: u32,
  heaviest_cycle: u32,
  all_data: Int,
  // For each palette of included minutes or texts, how many more were used in all of the cycles.
  extra_minutes: List<Row>,
  extra_texts: List<Row>,
  // For each palette of pass sizes and then each cycle, the busy days that used more than a pass.
  heavy_days: List<Row>,
}

// What a group's plans did with data in all of the cycles.
type Totals {
  top_ups: Row = zeros,
  day_passes: Row = zeros,
  slow_days: Row = zeros,
  most_slow_days: Row = zeros,
}

pub fn Lanes.new(catalog: [Terms]) -> Lanes {
  var lanes = Lanes {}, order = List<Size>()
  for at, plan in catalog {
    if has_lane_prices(plan) { order.push(at) } else { lanes.left_out.push(at) }
  }

  order.sort_by_int(at => grouping_key(catalog[at]))
  lanes.groups.reserve_exact(order.size.ceil_div(width))
  for plans in order.chunks(width) { lanes.add_group(catalog, plans) }
  lanes
}

fn has_lane_prices(plan: Terms) -> Bool {
  [
    plan.monthly_fee,
    plan.extra_line_fee,
    plan.top_up_price,
    plan.pass_price,
    plan.minute_price,
    plan.text_price,
  ].all(price => price.units <= max_lane_price)
}

fn steps_for(plan: Terms) -> Steps {
  runs_out = plan.can_run_out()
  Steps {
    saves: plan.lifetime > 0,
    tops_up: plan.top_up_room > 0,
    runs_out,
    has_passes: runs_out and plan.pass_limit > 0,
  }
}

// Sorts plans by the steps that they need, and then by their allowances.
fn grouping_key(plan: Terms) -> Int {
  steps = steps_for(plan)
  var kind = 0
  for step in [steps.saves, steps.has_passes, steps.runs_out, steps.tops_up] {
    kind = kind * 2 + Int(step)
  }

  (kind << 32) + plan.allowance
}

fn Lanes.add_group(edit self, catalog: [Terms], positions: [Size]) {
  var lane_plans: [Size; width] = [positions[0]; width]
  lane_plans[..positions.size].copy_from(positions)
  plans = lane_plans.map(at => catalog[at])
  steps = plans.map(steps_for)

  var long_lifetimes = List<u32>()
  for plan in plans {
    if plan.lifetime > longest_delay { long_lifetimes.push_unique(plan.lifetime) }
  }

  pass_size = row(plans, plan => plan.pass_size)
  @groups.push(Group {
    plans: lane_plans,
    allowance: row(plans, plan => plan.allowance),
    before_saved: row(plans, plan => plan.before_saved),
    saved_cap: row(plans, plan => u32.of(plan.saved_cap) else plenty),
    lifetime: row(plans, plan => plan.lifetime),
    top_up_room: row(plans, plan => plan.top_up_room),
    top_up_size: row(plans, plan => plan.top_up_size),
    top_up_reciprocal: row(plans, plan => reciprocal_of(plan.top_up_size)),
    pass_size,
    pass_limit: row(plans, plan => plan.pass_limit),
    pass_size_picks: @pass_sizes.add(pass_size),
    minute_picks: @included_minutes.add(row(plans, plan => plan.included_minutes)),
    text_picks: @included_texts.add(row(plans, plan => plan.included_texts)),
    monthly_fee: price_row(plans, plan => plan.monthly_fee),
    extra_line_fee: price_row(plans, plan => plan.extra_line_fee),
    top_up_price: price_row(plans, plan => plan.top_up_price),
    pass_price: price_row(plans, plan => plan.pass_price),
    minute_price: price_row(plans, plan => plan.minute_price),
    text_price: price_row(plans, plan => plan.text_price),
    steps: Steps {
      saves: steps.any(needed => needed.saves),
      tops_up: steps.any(needed => needed.tops_up),
      runs_out: steps.any(needed => needed.runs_out),
      has_passes: steps.any(needed => needed.has_passes),
    },
    long_lifetimes,
    smallest_allowance: smallest(plans, plan => plan.allowance),
    smallest_top_up: smallest(plans, plan => {
      if plan.top_up_room > 0 { plan.top_up_size } else { plenty }
    }),
    most_cycles: smallest(plans, most_cycles_for),
  })
}

fn row(plans: [Terms], term: fn(Terms) -> u32) -> Row {
  var values = zeros
  for k in 0..width { values[k] = term(plans[k]) }
  values
}

fn price_row(plans: [Terms], price: fn(Terms) -> Price) -> PriceRow {
  var cents: PriceRow = [0; width]
  for k in 0..width { cents[k] = u32(price(plans[k]).units) }
  cents
}

fn smallest(plans: [Terms], term: fn(Terms) -> u32) -> u32 {
  var least = plenty
  for plan in plans { least = min(least, term(plan)) }
  least
}

// A bank never counts more than an allowance for each cycle, or for each cycle of the lifetime.
fn most_cycles_for(plan: Terms) -> u32 {
  if u64(plan.lifetime) * u64(plan.allowance) <= plenty { plenty } else { plenty / plan.allowance }
}

// Sets each plan's outcome. Returns the plans that it couldn't, since their numbers are too large.
pub simd fn Lanes.replay(
  self,
  cycles: [Cycle],
  lines: LineCount,
  edit outcomes: [Outcome],
) -> List<Size> {
  require cycles.size <= max_cycles

  household = @household(cycles, lines) else return List.filled_by(outcomes.size, plan => plan)

  var left_out = copy @left_out, deposits = List<Row>()
  for group in @groups {
    var totals = Totals {}
    if household.heaviest_cycle > group.smallest_allowance {
      if not group.can_count(household) {
        left_out.extend(group.plans)
        continue
      }

      totals = group.replay(household, edit deposits)
    }

    group.price(household, totals, edit outcomes)
  }

  left_out
}

// Returns none if its minutes, texts or lines add up to more than a lane holds.
inline fn Lanes.household(self, cycles: [Cycle], lines: LineCount) -> Household? {
  var heaviest_cycle: u32 = 0, all_data = 0, all_minutes = 0, all_texts = 0
  for cycle in cycles {
    heaviest_cycle = max(heaviest_cycle, cycle.data)
    all_data += cycle.data
    all_minutes += cycle.minutes
    all_texts += cycle.texts
  }

  if max(all_minutes, all_texts) > plenty { return none }
  Household {
    cycles,
    extra_line_months: try u32.of(cycles.size * (lines - 1)),
    heaviest_cycle,
    all_data,
    extra_minutes: extra_use(@included_minutes, cycles, cycle => cycle.minutes),
    extra_texts: extra_use(@included_texts, cycles, cycle => cycle.texts),
    heavy_days: heavy_days(@pass_sizes, cycles),
  }
}

inline fn extra_use(palettes: Palettes, cycles: [Cycle], used_in: fn(Cycle) -> u32) -> List<Row> {
  var all = List<Row>()
  all.reserve_exact(palettes.all.size)
  for palette in palettes.all {
    var included = zeros, extra = zeros
    included[..palette.size].copy_from(palette)
    for cycle in cycles {
      used = used_in(cycle)
      for k in 0..width { extra[k] += excess(used, included[k]) }
    }

    all.push(extra)
  }

  all
}

inline fn heavy_days(palettes: Palettes, cycles: [Cycle]) -> List<Row> {
  var all = List.filled(palettes.all.size * cycles.size, zeros)
  for at, cycle in cycles {
    used = cycle.spread(cycle.data)
    for palette, sizes in palettes.all {
      edit days = all[palette * cycles.size + at]
      for place, size in sizes { days[place] = masks.bitmask_x32(day => used[day] > size) }
    }
  }

  all
}

// Whether each lane is sure to hold its saved data and its count of top-ups.
inline fn Group.can_count(self, household: Household) -> Bool {
  count = household.cycles.size

  // A cycle's top-ups are rounded up by less than one.
  count <= @most_cycles and i128(household.all_data) <= i128(plenty - count) * @smallest_top_up
}

// `deposits` is scratch space.
inline fn Group.replay(self, household: Household, edit deposits: List<Row>) -> Totals {
  require household.cycles.size <= max_cycles

  cycles = household.cycles
  heavy = household.heavy_days.chunk(@pass_size_picks.palette, cycles.size)
  deposits.clear()

  var top_ups = zeros, day_passes = zeros, slow_days = zeros, most_slow_days = zeros
  var balance = zeros, in_date = zeros, due = zeros, delay_line = DelayLine {}
  for at, cycle in cycles {
    invariant every k in 0..width { day_passes[k] <= max_cycle_days * at }
    invariant every k in 0..width { slow_days[k] <= max_cycle_days * at }
    invariant every k in 0..width { balance[k] <= @saved_cap[k] }

    var short = zeros
    if @steps.saves {
      var deposit = zeros
      for k in 0..width {
        from_saved = min(excess(cycle.data, @before_saved[k]), balance[k])
        from_allowance = min(cycle.data - from_saved, @allowance[k])
        short[k] = cycle.data - from_saved - from_allowance

        in_date[k] -= due[k]
        kept = min(balance[k] - from_saved, in_date[k])
        deposit[k] = min(@allowance[k] - from_allowance, @saved_cap[k] - kept)
        balance[k] = kept + deposit[k]
        in_date[k] += deposit[k]
      }

      due = delay_line.pass(at, deposit, @lifetime)
      if not @long_lifetimes.is_empty() { @find_old_deposits(deposit, edit deposits, edit due) }
    } else {
      for k in 0..width { short[k] = excess(cycle.data, @allowance[k]) }
    }

    if @steps.tops_up {
      for k in 0..width {
        bought = min(short[k], @top_up_room[k])
        top_ups[k] += blocks_in(bought, @top_up_size[k], @top_up_reciprocal[k])
        short[k] -= bought
      }
    }

    if not @steps.runs_out { continue }

    short_days = count_short_days(cycle, short)
    var slow: [DayCount; width] = copy short_days
    if @steps.has_passes {
      after = cycle.data_after
      heavy_days = @pass_size_picks.look_up(heavy[at])
      for k in 0..width {
        passes = min(short_days[k], @pass_limit[k])
        day_passes[k] += passes
        without_pass = short_days[k] - passes

        first = max(short_days[k], 1) - 1
        first_bit = u32(1) << first
        outruns_pass = after[first] < excess(short[k], @pass_size[k])
        heavy_bits = heavy_days[k] & (first_bit - 1)
        bits = if outruns_pass { heavy_bits | first_bit } else { heavy_bits }
        slow[k] = without_pass + min(passes, u32((bits >> without_pass).count_ones()))
      }
    }

    for k in 0..width {
      slow_days[k] += slow[k]
      most_slow_days[k] = max(most_slow_days[k], slow[k])
    }
  }

  Totals { top_ups, day_passes, slow_days, most_slow_days }
}

// Counts the busy days that had some of each lane's shortfall, by a binary search.
inline fn count_short_days(cycle: Cycle, short: Row) -> [DayCount; width] {
  after = cycle.data_after
  var counts: [DayCount; width] = [0; width]
  for k in 0..width {
    by_16: u32 = if after[15] < short[k] { 16 } else { 0 }
    by_8 = if after[by_16 + 7] < short[k] { by_16 + 8 } else { by_16 }
    by_4 = if after[by_8 + 3] < short[k] { by_8 + 4 } else { by_8 }
    by_2 = if after[by_4 + 1] < short[k] { by_4 + 2 } else { by_4 }
    counts[k] = if after[by_2] < short[k] { by_2 + 1 } else { by_2 }
  }

  counts
}

const longest_delay = 16

// Hands each lane's deposit back in its last cycle. Lanes can't read different rows, so a deposit
// goes through queues that hold it for 1, 2, 4 and 8 cycles, and each lane skips those that it
// doesn't need.
type DelayLine {
  one: Row = zeros,
  two: [Row; 2] = [zeros; 2],
  four: [Row; 4] = [zeros; 4],
  eight: [Row; 8] = [zeros; 8],
}

// Takes this cycle's deposits, and returns those that are due in the next.
inline fn DelayLine.pass(edit self, cycle: Size, deposit: Row, lifetime: Row) -> Row {
  var moving = deposit
  wait(edit moving, edit @one, 1, lifetime)
  wait(edit moving, edit @two[cycle % 2], 2, lifetime)
  wait(edit moving, edit @four[cycle % 4], 4, lifetime)
  wait(edit moving, edit @eight[cycle % 8], 8, lifetime)
  moving
}

inline fn wait(edit moving: Row, edit waiting: Row, cycles: u32, lifetime: Row) {
  oldest = replace(edit waiting, moving)
  for k in 0..width {
    moving[k] = if (excess(lifetime[k], 1) & cycles) != 0 { oldest[k] } else { moving[k] }
  }
}

// Does the same for the lanes with long lifetimes, from a list of all the deposits.
inline fn Group.find_old_deposits(self, deposit: Row, edit deposits: List<Row>, edit due: Row) {
  deposits.push(deposit)
  for lifetime in @long_lifetimes {
    old_deposit = deposits.get(deposits.size - lifetime) else zeros
    for k in 0..width {
      due[k] = if @lifetime[k] == lifetime { old_deposit[k] } else { due[k] }
    }
  }
}

// Nothing on a bill is rounded, so pricing the totals gives the sum of the bills.
inline fn Group.price(self, household: Household, totals: Totals, edit outcomes: [Outcome]) {
  months = u32(household.cycles.size)
  minutes = @minute_picks.look_up(household.extra_minutes[@minute_picks.palette])
  texts = @text_picks.look_up(household.extra_texts[@text_picks.palette])

  var cents = [u64(0); width]
  for k in 0..width {
    cents[k] = cost(months, @monthly_fee[k])
      + cost(household.extra_line_months, @extra_line_fee[k])
      + cost(totals.top_ups[k], @top_up_price[k])
      + cost(totals.day_passes[k], @pass_price[k])
      + cost(minutes[k], @minute_price[k])
      + cost(texts[k], @text_price[k])
  }

  for k, plan in @plans {
    outcomes[plan] = Outcome {
      total: Money.units(Int(cents[k])),
      slow_days: totals.slow_days[k],
      most_slow_days_in_a_cycle: totals.most_slow_days[k],
    }
  }
}

inline fn cost(count: u32, price: LanePrice) -> u64 { u64(count) * u64(price) }

fn reciprocal_of(size: u32) -> u32 {
  require size > 0

  u32.max_value() / size
}

// Returns `amount / size`, rounded up. Vectors can't divide integers, so this multiplies by the
// reciprocal. That gives a quotient that's at most 1 too small, and the remainder corrects it.
inline fn blocks_in(amount: u32, size: u32, reciprocal: u32) -> u32 {
  claim if size > 0 and reciprocal == reciprocal_of(size) { result == amount.ceil_div(size) }

  estimate = u32((u64(amount) * u64(reciprocal)) >> 32)
  remainder = amount -% estimate *% size
  prove if size > 0 and reciprocal == reciprocal_of(size) {
    0 <= amount - Int(estimate) * size < 2 * Int(size)
      and remainder == amount - Int(estimate) * size
  } by {
    estimate_is_close(amount, size, reciprocal, estimate)
  }

  estimate +% u32(remainder > 0) +% u32(remainder > size)
}

// The estimate in `blocks_in` leaves a remainder of less than two blocks.
proof fn estimate_is_close(amount: Int, size: Int, reciprocal: Int, estimate: Int) {
  require 0 <= amount <= plenty, size > 0
  require reciprocal == plenty / size, estimate == amount * reciprocal / (1 << 32)
  claim 0 <= amount - estimate * size < 2 * size

  prove estimate * size * (1 << 32) <= amount * reciprocal * size <= amount * (1 << 32)
}
