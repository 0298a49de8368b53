// Runs one group of lanes through a household's data.

part of lanes

inline fn Group.replay(self, household: Household, was_abroad: Bool, cycles: Cycles) -> Totals {
  require household.blocks.size <= max_cycles

  spec count = household.blocks.size * block_size
  proved require @is_packed(), household.is_of(cycles), @holds_counts(cycles, count)
  proved require @has_heavy_days(household.heavy_days, cycles),
    was_abroad or household.travel is none
  claim every k in 0..width {
    tally = @run(k, cycles).tally(count)
    result.has_tally(k, if @steps.runs_out { tally } else { Tally { top_ups: tally.top_ups } })
      and result.charged(k) == Charged {}
  }

  proof palettes_are_apart(@pass_size_picks.palette, 0, cycles)
  heavy_days = household.heavy_days.chunk(@pass_size_picks.palette, household.blocks.size)
  var top_ups = zeros, days = DayTotals {}
  var bank = Bank {}, readings = List<Row>()
  if not @long_lifetimes.is_empty() { readings.grow_to(household.blocks.size * block_size, zeros) }
  for at, block in household.blocks {
    spec first = at * block_size

    // Each lane has the model's bank and totals for the blocks so far.
    invariant @has_top_ups(top_ups, cycles, first)
    invariant if @steps.runs_out { @has_days(days, cycles, first) } else { days == DayTotals {} }
    invariant if @steps.saves { @has_bank(bank, readings, cycles, first) }

    var used = no_rows
    for j in 0..block_size { used[j] = [block.data[j]; width] }
    if was_abroad and household.travel is some(travel) { @set_aside(travel.blocks[at], edit used) }

    prove every j in 0..block_size {
      cycle = cycle_at(cycles, first + j)
      if household.travel is some(travel) {
        is_trip(travel.blocks[at][j], cycle)
      } else {
        cycle.abroad.data == 0
      }
    }

    prove every j in 0..block_size { @is_used(used[j], cycles, first + j) }

    // This is the data that nothing has covered yet.
    var short = @draw_block(used, at, edit bank, edit readings, cycles)
    @top_up_block(edit short, edit top_ups, cycles, proof_only(at))
    if @steps.runs_out {
      if was_abroad and household.travel is some(travel) and has_data(travel.blocks[at]) {
        @count_days_abroad(
          block,
          travel.blocks[at],
          heavy_days[at],
          short,
          edit days,
          cycles,
          proof_only(at),
        )
      } else {
        @count_days(block, heavy_days[at], short, edit days, cycles, proof_only(at))
      }
    }
  }

  Totals { top_ups, day_passes: days.passes, slow_days: days.slow, most_slow_days: days.most_slow }
}

type DayTotals { passes: Row = zeros, slow: Row = zeros, most_slow: Row = zeros }

// Returns the data of a block's cycles that the banks and the allowances didn't cover.
inline fn Group.draw_block(
  self,
  used: Rows,
  at: Size,
  edit bank: Bank,
  edit readings: [Row],
  cycles: Cycles,
) -> Rows {
  spec first = at * block_size
  proved require @is_on_block(at, cycles),
    every j in 0..block_size { @is_used(used[j], cycles, first + j) }
  proved require @long_lifetimes.is_empty()
    or readings.size == blocks.count_for(cycles) * block_size
  proved require if @steps.saves { @has_bank(bank, readings, cycles, first) }
  claim if @steps.saves { @has_bank(bank, readings, cycles, first + block_size) }
  claim every j in 0..block_size { @is_short(result[j], cycles, first + j) }

  var short = no_rows
  if @steps.saves {
    for j in 0..block_size {
      short[j] = @draw_down(used[j], at, j, edit bank, edit readings, cycles)
    }
  } else {
    for j in 0..block_size {
      for k in 0..width { short[j][k] = excess(used[j][k], @allowance[k]) }
      proof allowances_are_all(self, short[j], cycles, first + j)
    }
  }

  short
}

inline fn Group.top_up_block(
  self,
  edit short: Rows,
  edit top_ups: Row,
  cycles: Cycles,
  at: ProofOnly<Int>,
) {
  spec first = at * block_size
  proved require @is_on_block(at, cycles), @has_top_ups(top_ups, cycles, first)
  proved require every j in 0..block_size { @is_short(short[j], cycles, first + j) }
  claim every j in 0..block_size { @is_shortfall(short[j], cycles, first + j) }
  claim every k in 0..width {
    top_ups[k] == @run(k, cycles).tally(first + block_size).top_ups
  } by {
    top_ups_only_grow(@run(k, cycles), first, first + block_size)
  }

  if not @steps.tops_up { return }
  for j in 0..block_size {
    @buy_top_ups(edit short[j], edit top_ups, cycles, proof_only(first + j))
  }
}

// Adds a block's passes and slow days to the totals.
inline fn Group.count_days(
  self,
  block: Block,
  heavy_days: Rows,
  short: Rows,
  edit days: DayTotals,
  cycles: Cycles,
  at: ProofOnly<Int>,
) {
  spec first = at * block_size
  proved require @is_on_block(at, cycles), block.is_at(at, cycles), @has_days(days, cycles, first)
  proved require every j in 0..block_size {
    @is_shortfall(short[j], cycles, first + j)
      and @picks_heavy_days(heavy_days[j], cycles, first + j)
      and cycle_at(cycles, first + j).abroad.data == 0
  }

  claim every k in 0..width { days.are_in(k, @run(k, cycles).tally(first + block_size)) } by {
    block_is_tallied(@run(k, cycles), first)
  }

  var slow = block.count_short_days(short)
  prove every j in 0..block_size { @are_short_days(slow[j], cycles, first + j) }
  if @steps.has_passes {
    var passes: [DayRow; block_size] = [[0; width]; block_size]
    for j in 0..block_size {
      invariant every i in 0..j {
        @are_passes(passes[i], cycles, first + i) and @are_slow_days(slow[i], cycles, first + i)
      }

      heavy = @pass_size_picks.look_up(heavy_days[j])
      after = block.days[j].data_after
      passes[j] = @start_passes(after, heavy, short[j], edit slow[j], cycles, proof_only(first + j))
    }

    days.add_passes(passes)
  }

  prove every j in 0..block_size {
    every k in 0..width {
      shortfall = @run(k, cycles).shortfall(first + j)
      slow[j][k] == shortfall.slow_days() and (@steps.has_passes or shortfall.passes() == 0)
    }
  } by {
    days_without_passes(@run(k, cycles), first + j)
  }

  days.add_slow_days(slow)
}

inline fn DayTotals.add_passes(edit self, passes: [DayRow; block_size]) {
  proved require every k in 0..width { @passes[k] <= 32 * 2 * max_cycles }
  claim self == DayTotals { ..old self, passes: @passes }
  claim every k in 0..width {
    @passes[k] == (old @passes)[k] + passes[0][k] + passes[1][k] + passes[2][k] + passes[3][k]
  }

  for k in 0..width {
    @passes[k] += passes[0][k] + passes[1][k] + passes[2][k] + passes[3][k]
  }
}

inline fn DayTotals.add_slow_days(edit self, slow: [DayRow; block_size]) {
  proved require every k in 0..width { @slow[k] <= 32 * 2 * max_cycles }
  claim @passes == old @passes
  claim every k in 0..width {
    most = max(max(slow[0][k], slow[1][k]), max(slow[2][k], slow[3][k]))
    @slow[k] == (old @slow)[k] + slow[0][k] + slow[1][k] + slow[2][k] + slow[3][k]
      and @most_slow[k] == max((old @most_slow)[k], most)
  }

  for k in 0..width {
    @slow[k] += slow[0][k] + slow[1][k] + slow[2][k] + slow[3][k]
    most = max(max(slow[0][k], slow[1][k]), max(slow[2][k], slow[3][k]))
    @most_slow[k] = max(@most_slow[k], most)
  }
}

// Saved data. As in billing.stet, what's kept at the end of a cycle is no more than the deposits
// that are still in date.
type Bank {
  balance: Row = zeros,
  // All of the deposits so far, and those that are out of date by the end of the next cycle. These
  // roll over in a long history, like two meter readings, and only their difference is used.
  deposited: Row = zeros,
  out_of_date: Row = zeros,
  delay_line: DelayLine = DelayLine {},
}

// Draws the data of a block's cycle `j` from the bank and the allowance, and saves what's unused.
// Returns the data that they didn't cover. `readings` keeps `deposited` for the long lifetimes.
inline fn Group.draw_down(
  self,
  used: Row,
  block: Size,
  j: Size,
  edit bank: Bank,
  edit readings: [Row],
  cycles: Cycles,
) -> Row {
  spec n = block * block_size + j
  spec count = blocks.count_for(cycles) * block_size
  proved require @is_packed(), j < block_size, n < count, cycles.size <= max_cycles
  proved require @is_used(used, cycles, n), @long_lifetimes.is_empty() or readings.size == count
  proved require @holds_counts(cycles, count), @has_bank(bank, readings, cycles, n)
  claim @has_bank(bank, readings, cycles, n + 1) and @is_short(result, cycles, n)

  // Each kilobyte is assigned exactly once, and neither source gives more than it has.
  claim every k in 0..width {
    draw = @run(k, cycles).draw(n)
    draw.from_saved + draw.from_allowance + result[k] == used[k]
      and draw.from_saved <= (old bank).balance[k]
      and draw.from_allowance <= @allowance[k]
  }

  var short = zeros
  for k in 0..width {
    invariant every i in k..width { bank.is_before(i, @run(i, cycles), n) }
    invariant every i in 0..k {
      run = @run(i, cycles)
      short[i] == run.draw(n).short
        and bank.balance[i] == run.draw(n).balance
        and bank.deposited[i] == reading_after(run, n)
    }

    proof model.bank_steps(@run(k, cycles), n)
    proof readings_are_enough(@run(k, cycles), n, count)
    from_saved = min(excess(used[k], @before_saved[k]), bank.balance[k])
    from_allowance = min(used[k] - from_saved, @allowance[k])
    short[k] = used[k] - from_saved - from_allowance

    kept = min(bank.balance[k] - from_saved, bank.deposited[k] -% bank.out_of_date[k])
    deposit = min(@allowance[k] - from_allowance, excess(@saved_cap[k], kept))
    bank.balance[k] = kept + deposit
    bank.deposited[k] = bank.deposited[k] +% deposit
  }

  bank.out_of_date =
    bank.delay_line.pass(block, j, bank.deposited, @lifetime, proof_only(@terms), cycles)
  if not @long_lifetimes.is_empty() {
    cycle = block * block_size + j
    readings[cycle] = bank.deposited
    for at, lifetime in @long_lifetimes {
      invariant every k in 0..width {
        if 0 < @lifetime[k] <= longest_delay
            or @lifetime[k] > 0 and @long_lifetimes[..at].has(@lifetime[k]) {
          bank.out_of_date[k] == reading_after(@run(k, cycles), n + 1 - @lifetime[k])
        }
      }

      reading = readings.get(cycle + 1 - lifetime) else zeros
      for k in 0..width {
        if @lifetime[k] == lifetime { bank.out_of_date[k] = reading[k] }
      }
    }
  }

  short
}

const longest_delay = 16

// Hands each lane's number back after its own delay. Lanes can't read different rows, so a number
// goes through queues that hold it for 1, 2, 4 and 8 cycles, and each lane skips those that it
// doesn't need.
type DelayLine {
  one: Row = zeros,
  two: [Row; 2] = [zeros; 2],
  four: Rows = no_rows,
  eight: [Rows; 2] = [no_rows; 2],
}

// Takes the reading of a block's cycle `j`, and returns the one from `lifetime - 1` cycles before.
inline fn DelayLine.pass(
  edit self,
  block: Size,
  j: Size,
  reading: Row,
  lifetime: Row,
  plans: ProofOnly<List<Terms>>,
  cycles: Cycles,
) -> Row {
  spec n = block * block_size + j
  proved require j < block_size,
    plans.size == width,
    every k in 0..width {
      run = Run { terms: plans[k], cycles }
      lifetime[k] == plans[k].lifetime
        and reading[k] == reading_after(run, n)
        and @is_before(k, run, n)
    }

  claim every k in 0..width {
    run = Run { terms: plans[k], cycles }
    @is_before(k, run, n + 1)
      and result[k] == reading_after(run, n - over(lifetime[k], 1) % longest_delay)
  }

  var moving = reading
  wait(edit moving, edit @one, 1, lifetime)
  wait(edit moving, edit @two[j % 2], 2, lifetime)
  wait(edit moving, edit @four[j], 4, lifetime)
  wait(edit moving, edit @eight[block % 2][j], 8, lifetime)
  moving
}

inline fn wait(edit moving: Row, edit waiting: Row, cycles: u32, lifetime: Row) {
  require cycles is 1 | 2 | 4 | 8
  claim waiting == old moving
  claim every k in 0..width {
    waits = over(lifetime[k], 1) % (2 * cycles) >= cycles
    moving[k] == if waits { (old waiting)[k] } else { (old moving)[k] }
  }

  oldest = replace(edit waiting, moving)
  for k in 0..width {
    moving[k] = if (excess(lifetime[k], 1) & cycles) != 0 { oldest[k] } else { moving[k] }
  }
}

inline fn Group.buy_top_ups(
  self,
  edit short: Row,
  edit top_ups: Row,
  cycles: Cycles,
  n: ProofOnly<Int>,
) {
  spec count = blocks.count_for(cycles) * block_size
  proved require @is_packed(), 0 <= n < count, @holds_counts(cycles, count)
  proved require @is_short(short, cycles, n), @has_top_ups(top_ups, cycles, n)
  claim @is_shortfall(short, cycles, n) and @has_top_ups(top_ups, cycles, n + 1)

  // Each kilobyte is assigned exactly once, and top-ups give no more than was bought.
  claim every k in 0..width {
    run = @run(k, cycles)
    run.draw(n).from_saved + run.draw(n).from_allowance + run.from_top_ups(n) + short[k]
        == run.used(n)
      and run.from_top_ups(n) <= (top_ups[k] - (old top_ups)[k]) * @top_up_size[k]
  } by {
    model.tally_steps(@run(k, cycles), n)
  }

  for k in 0..width {
    invariant every i in k..width {
      short[i] == (old short)[i] and top_ups[i] == (old top_ups)[i]
    }

    invariant every i in 0..k {
      run = @run(i, cycles)
      short[i] == run.shortfall(n).amount and top_ups[i] == run.tally(n + 1).top_ups
    }

    proof model.tally_steps(@run(k, cycles), n)
    proof top_ups_only_grow(@run(k, cycles), n + 1, count)
    bought = min(short[k], @top_up_room[k])
    top_ups[k] += blocks_in(bought, @top_up_size[k], @top_up_reciprocal[k])
    short[k] -= bought
  }
}

// Gives passes to the earliest of a cycle's short days, and returns how many. `days` counts the
// short days before, and the slow ones after. `heavy` has the days that used more than a pass.
inline fn Group.start_passes(
  self,
  data_after: [u32; 32],
  heavy: Row,
  short: Row,
  edit days: DayRow,
  cycles: Cycles,
  n: ProofOnly<Int>,
) -> DayRow {
  proved require @is_packed(), are_in_order(cycles), data_after == cycle_at(cycles, n).data_after
  proved require @is_shortfall(short, cycles, n), @are_short_days(days, cycles, n)
  proved require cycle_at(cycles, n).abroad.data == 0
  proved require if 0 <= n < cycles.size {
    every k in 0..width { are_days_over(heavy[k], @pass_size[k], cycles[n]) }
  }

  claim @are_passes(result, cycles, n) and @are_slow_days(days, cycles, n)

  after = data_after
  var passes: DayRow = [0; width]
  for k in 0..width {
    invariant every i in k..width { days[i] == (old days)[i] }
    invariant every i in 0..k {
      done = @run(i, cycles).shortfall(n)
      passes[i] == done.passes() and days[i] == done.slow_days()
    }

    spec wanted = @run(k, cycles).shortfall(n)
    proof model.shortfall_is_sound(@run(k, cycles), n)
    proof model.as_at_home(wanted)
    passes[k] = min(days[k], @pass_limit[k])
    without_pass = days[k] - passes[k]

    bits = days_over_pass(after, heavy[k], short[k], days[k], @pass_size[k])

    proof {
      shares_are_heavy(wanted, heavy[k])
      slow_days_are_bits(wanted, bits)
    }

    // A day is only slow in spite of a pass if it had one.
    days[k] = without_pass + min(passes[k], u32((bits >> without_pass).count_ones()))
  }

  passes
}

// Returns the short days whose part of the shortfall is more than a pass.
inline fn days_over_pass(
  data_after: [u32; 32],
  heavy: u32,
  short: u32,
  short_days: u32,
  pass_size: u32,
) -> u32 {
  require short_days <= max_cycle_days
  claim every day in 0..32 {
    first = max(short_days, 1) - 1
    has_bit32(result, day)
      == (day < first and has_bit32(heavy, day)
        or day == first and data_after[day] + pass_size < short)
  }

  // The earliest short day only needs a pass for what it used after the plan ran out.
  earliest = max(short_days, 1) - 1
  earliest_bit = u32(1) << earliest
  later_bits = heavy & (earliest_bit - 1)
  if data_after[earliest] < excess(short, pass_size) {
    later_bits | earliest_bit
  } else {
    later_bits
  }
}

fn reciprocal_of(size: u32) -> u32 {
  require size > 0

  u32.max_value() / size
}

// Returns `amount / size`, rounded up. Vectors can't divide integers, so this multiplies by the
// reciprocal. That gives a quotient that's at most 1 too small, and the remainder corrects it.
inline fn blocks_in(amount: u32, size: u32, reciprocal: u32) -> u32 {
  claim if size > 0 and reciprocal == reciprocal_of(size) { result == amount.ceil_div(size) }

  estimate = u32((u64(amount) * u64(reciprocal)) >> 32)
  remainder = amount -% estimate *% size
  prove if size > 0 and reciprocal == reciprocal_of(size) {
    0 <= amount - Int(estimate) * size < 2 * Int(size)
      and remainder == amount - Int(estimate) * size
  } by {
    estimate_is_close(amount, size, reciprocal, estimate)
  }

  estimate +% u32(remainder > 0) +% u32(remainder > size)
}

// The estimate in `blocks_in` leaves a remainder of less than two blocks.
proof fn estimate_is_close(amount: Int, size: Int, reciprocal: Int, estimate: Int) {
  require 0 <= amount <= plenty, size > 0
  require reciprocal == plenty / size, estimate == amount * reciprocal / (1 << 32)
  claim 0 <= amount - estimate * size < 2 * size

  prove estimate * size * (1 << 32) <= amount * reciprocal * size <= amount * (1 << 32)
}
