// The vector code. Each lane runs one plan through the history.
//
// A cycle's data is drawn from its sources in a fixed order, so the cycle's total is enough to say
// how much each one gave. Single days only matter once some lane has run out.
//
// The wrapping operators and conversions here never wrap. They stand where a guard would slow the
// vectors down.

import ./history { Cycle }
import ./terms { Terms, excess, plenty }

// That's one vector with AVX-512, and two with AVX2.
pub const width = 16

pub type Lane = Int where 0 <= it < width

type Row = [u32; width]

// For totals over several cycles, which can outgrow a Row.
type WideRow = [Int; width]

const zeros: Row = [0; width]
const wide_zeros: WideRow = [0; width]

// The terms of up to `width` plans. A lane with no plan has plenty of everything.
pub type Group {
  allowance: Row = [plenty; width],
  // How much of the allowance is used before any saved data.
  before_saved: Row = zeros,
  saved_cap: WideRow = wide_zeros,
  // How many cycles saved data lasts in each lane, and the distinct values among those.
  lifetime: Row = zeros,
  lifetimes: List<u32> = [],
  // The data in all of the top-ups that a cycle may buy, and in one of them.
  top_up_room: Row = zeros,
  top_up_size: Row = [1; width],
  top_up_reciprocal: Row = [reciprocal_of(1); width],
  pass_size: Row = zeros,
  pass_limit: Row = zeros,
  included_minutes: Row = [plenty; width],
  included_texts: Row = [plenty; width],
}

// What a group's plans did in one cycle.
type Tally {
  from_saved: Row = zeros,
  from_allowance: Row = zeros,
  from_top_ups: Row = zeros,
  top_ups: Row = zeros,
  from_day_passes: Row = zeros,
  day_passes: Row = zeros,
  slowed: Row = zeros,
  // Bit n is set if busy day n of the cycle was slow.
  slow_days: Row = zeros,
  extra_minutes: Row = zeros,
  extra_texts: Row = zeros,
  expired: Row = zeros,
  newly_saved: Row = zeros,
}

// Saved data isn't kept as a queue of dated deposits. It's used oldest first, so what's left is
// always the newest part of what was saved. Whatever exceeds the deposits that are still in date
// must therefore be older than they are, and has expired.
type Bank {
  balance: WideRow = wide_zeros,
  // The sum of the deposits that are still in date, whether or not they've been used.
  in_date: WideRow = wide_zeros,
}

// What a group's plans did in all of the cycles.
pub data Totals {
  top_ups: WideRow = wide_zeros,
  day_passes: Row = zeros,
  extra_minutes: WideRow = wide_zeros,
  extra_texts: WideRow = wide_zeros,
  slow_days: Row = zeros,
  most_slow_days: Row = zeros,
}

pub fn Group.new() -> Group { Group {} }

pub fn Group.set(edit self, lane: Lane, terms: Terms) {
  @allowance[lane] = terms.allowance
  @before_saved[lane] = terms.before_saved
  @saved_cap[lane] = terms.saved_cap
  @lifetime[lane] = terms.lifetime
  if terms.lifetime > 0 { _ = @lifetimes.push_unique(terms.lifetime) }
  @top_up_room[lane] = terms.top_up_room
  @top_up_size[lane] = terms.top_up_size
  @top_up_reciprocal[lane] = reciprocal_of(terms.top_up_size)
  @pass_size[lane] = terms.pass_size
  @pass_limit[lane] = terms.pass_limit
  @included_minutes[lane] = terms.included_minutes
  @included_texts[lane] = terms.included_texts
}

// Plans with similar keys run out at similar times, so a group of them skips more days.
pub fn grouping_key(terms: Terms) -> Int { Int(terms.allowance) + terms.top_up_room }

// Runs the group's plans through the cycles.
pub simd fn Group.replay(self, cycles: [Cycle]) -> Totals {
  var totals = Totals {}, bank = Bank {}, deposits = List<Row>()
  deposits.reserve_exact(cycles.size)
  for cycle in cycles {
    var tally = Tally {}
    @draw_down(cycle, bank, edit tally)
    @walk_short_days(cycle, edit tally)
    @roll_over(@deposits_due(deposits), edit bank, edit tally)
    totals.add(tally)
    deposits.push(tally.newly_saved)
  }

  totals
}

// Shares out the cycle's totals. The data that's left over is counted as slowed, for now.
inline fn Group.draw_down(self, cycle: Cycle, bank: Bank, edit tally: Tally) {
  // Each kilobyte is assigned exactly once.
  claim every k in 0..width {
    if bank.balance[k] >= 0 {
      Int(tally.from_saved[k]) + tally.from_allowance[k] + tally.from_top_ups[k] + tally.slowed[k]
        == cycle.data
    }
  }

  for k in 0..width {
    tally.from_saved[k] = u32.wrap(min(Int(excess(cycle.data, @before_saved[k])), bank.balance[k]))
    tally.from_allowance[k] = min(cycle.data -% tally.from_saved[k], @allowance[k])
    rest = cycle.data -% tally.from_saved[k] -% tally.from_allowance[k]
    tally.from_top_ups[k] = min(rest, @top_up_room[k])
    tally.top_ups[k] = blocks_in(tally.from_top_ups[k], @top_up_size[k], @top_up_reciprocal[k])
    tally.slowed[k] = rest - tally.from_top_ups[k]
    tally.extra_minutes[k] = excess(cycle.minutes, @included_minutes[k])
    tally.extra_texts[k] = excess(cycle.texts, @included_texts[k])
  }
}

// The data that a lane is short of is the last that was used in the cycle. On each day that had
// some of it, this starts a day pass if it can, and marks the day as slow if that isn't enough.
inline fn Group.walk_short_days(self, cycle: Cycle, edit tally: Tally) {
  shortfall = tally.slowed
  var largest: u32 = 0
  for k in 0..width { largest = max(largest, shortfall[k]) }

  // Go back to the day on which the first lane ran out.
  var short_days = 0
  while cycle.data_after[short_days] < largest { short_days += 1 }

  // These are locals so that they stay in registers.
  var passes = zeros, from_passes = zeros, slow_days = zeros
  for day in reverse 0..short_days {
    later = cycle.data_after[day]
    used = cycle.data_after[day + 1] - later
    day_bit = u32(1) << day
    for k in 0..width {
      short = min(used, excess(shortfall[k], later))
      starts_pass = (short > 0) & (passes[k] < @pass_limit[k])
      from_pass = if starts_pass { min(short, @pass_size[k]) } else { 0 }
      passes[k] = passes[k] +% u32(starts_pass)
      from_passes[k] = from_passes[k] +% from_pass
      slow_days[k] |= if from_pass != short { day_bit } else { 0 }
    }
  }

  tally.day_passes = passes
  tally.from_day_passes = from_passes
  tally.slow_days = slow_days
  for k in 0..width { tally.slowed[k] = shortfall[k] -% from_passes[k] }
}

// Returns the deposit in each lane whose last cycle is the one after `earlier`.
inline fn Group.deposits_due(self, earlier: [Row]) -> Row {
  var due = zeros
  for lifetime in @lifetimes {
    if lifetime > earlier.size { continue }
    deposits = earlier[earlier.size - lifetime]
    for k in 0..width {
      due[k] = if @lifetime[k] == lifetime { deposits[k] } else { due[k] }
    }
  }

  due
}

// Ends a cycle. Old data expires first, which may make room under the cap for the new.
inline fn Group.roll_over(self, due: Row, edit bank: Bank, edit tally: Tally) {
  for k in 0..width {
    unused = bank.balance[k] -% Int(tally.from_saved[k])
    in_date = bank.in_date[k] -% Int(due[k])
    kept = min(unused, in_date)
    deposit = min(Int(@allowance[k] -% tally.from_allowance[k]), @saved_cap[k] -% kept)

    tally.expired[k] = u32.wrap(unused -% kept)
    tally.newly_saved[k] = u32.wrap(deposit)
    bank.balance[k] = kept +% deposit
    bank.in_date[k] = in_date +% deposit
  }
}

inline fn Totals.add(edit self, tally: Tally) {
  for k in 0..width {
    @top_ups[k] = @top_ups[k] +% Int(tally.top_ups[k])
    @day_passes[k] = @day_passes[k] +% tally.day_passes[k]
    @extra_minutes[k] = @extra_minutes[k] +% Int(tally.extra_minutes[k])
    @extra_texts[k] = @extra_texts[k] +% Int(tally.extra_texts[k])

    slow_days = u32(tally.slow_days[k].count_ones())
    @slow_days[k] = @slow_days[k] +% slow_days
    @most_slow_days[k] = max(@most_slow_days[k], slow_days)
  }
}

fn reciprocal_of(size: u32) -> u32 {
  require size > 0

  u32.max_value() / size
}

// Returns `amount / size`, rounded up. Vectors can't divide integers, so this multiplies by the
// reciprocal. That gives a quotient that's at most 1 too small, and the remainder corrects it.
inline fn blocks_in(amount: u32, size: u32, reciprocal: u32) -> u32 {
  claim if size > 0 and reciprocal == reciprocal_of(size) { result == amount.ceil_div(size) }

  estimate = u32((u64(amount) * u64(reciprocal)) >> 32)
  remainder = amount -% estimate *% size
  prove if size > 0 and reciprocal == reciprocal_of(size) {
    0 <= amount - Int(estimate) * size < 2 * Int(size)
      and remainder == amount - Int(estimate) * size
  } by {
    estimate_is_close(amount, size, reciprocal, estimate)
  }

  estimate +% u32(remainder > 0) +% u32(remainder > size)
}

// The estimate in `blocks_in` leaves a remainder of less than two blocks.
proof fn estimate_is_close(amount: Int, size: Int, reciprocal: Int, estimate: Int) {
  require 0 <= amount <= plenty, size > 0
  require reciprocal == plenty / size, estimate == amount * reciprocal / (1 << 32)
  claim 0 <= amount - estimate * size < 2 * size

  prove estimate * size * (1 << 32) <= amount * reciprocal * size <= amount * (1 << 32)
}
