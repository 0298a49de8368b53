// Why the lanes' counts of top-ups, passes and slow days are the model's.

part of lanes

spec fn Group.has_top_ups(self, top_ups: Row, cycles: [Cycle], count: Int) -> Bool {
  require @terms.size == width

  every k in 0..width { top_ups[k] == @run(k, cycles).tally(count).top_ups }
}

spec fn DayTotals.are_in(self, k: Int, tally: Tally) -> Bool {
  require 0 <= k < width

  @passes[k] == tally.day_passes
    and @slow[k] == tally.slow_days
    and @most_slow[k] == tally.most_slow_days
}

spec fn Group.has_days(self, days: DayTotals, cycles: [Cycle], count: Int) -> Bool {
  require @terms.size == width

  every k in 0..width { days.are_in(k, @run(k, cycles).tally(count)) }
}

spec fn Totals.has_tally(self, k: Int, tally: Tally) -> Bool {
  require 0 <= k < width

  @top_ups[k] == tally.top_ups
    and @day_passes[k] == tally.day_passes
    and @slow_days[k] == tally.slow_days
    and @most_slow_days[k] == tally.most_slow_days
}

// Whether this is the data of cycle `n` that only day passes can cover.
spec fn Group.is_shortfall(self, short: Row, cycles: [Cycle], n: Int) -> Bool {
  require @terms.size == width

  every k in 0..width { short[k] == @run(k, cycles).shortfall(n).amount }
}

spec fn Group.are_short_days(self, days: DayRow, cycles: [Cycle], n: Int) -> Bool {
  require @terms.size == width

  every k in 0..width { days[k] == @run(k, cycles).shortfall(n).days() }
}

spec fn Group.are_slow_days(self, slow: DayRow, cycles: [Cycle], n: Int) -> Bool {
  require @terms.size == width

  every k in 0..width { slow[k] == @run(k, cycles).shortfall(n).slow_days() }
}

spec fn Group.are_passes(self, passes: DayRow, cycles: [Cycle], n: Int) -> Bool {
  require @terms.size == width

  every k in 0..width { passes[k] == @run(k, cycles).shortfall(n).passes() }
}

// Whether each lane picks the days of cycle `n` that used more than its pass.
spec fn Group.picks_heavy_days(self, row: Row, cycles: [Cycle], n: Int) -> Bool {
  if 0 <= n < cycles.size {
    every k in 0..width {
      are_days_over(row[@pass_size_picks.places[k]], @pass_size[k], cycles[n])
    }
  }
}

spec fn Group.has_heavy_days(self, all: [Rows], cycles: [Cycle]) -> Bool {
  start = start_of(@pass_size_picks.palette, cycles)
  0 <= start and start + blocks.count_for(cycles) <= all.size and every n in 0..cycles.size {
    @picks_heavy_days(all[start + n / block_size][n % block_size], cycles, n)
  }
}

proof fn block_is_tallied(run: Run, first: Int) {
  require first >= 0

  spec before = run.tally(first)
  spec after = run.tally(first + block_size)
  spec (a, b) = (run.shortfall(first), run.shortfall(first + 1))
  spec (c, d) = (run.shortfall(first + 2), run.shortfall(first + 3))
  claim after.day_passes == before.day_passes + a.passes() + b.passes() + c.passes() + d.passes()
  claim after.slow_days
    == before.slow_days + a.slow_days() + b.slow_days() + c.slow_days() + d.slow_days()
  claim after.most_slow_days == max(
    before.most_slow_days,
    max(max(a.slow_days(), b.slow_days()), max(c.slow_days(), d.slow_days())),
  )

  model.tally_steps(run, first)
  model.tally_steps(run, first + 2)
}

// With no passes, each short day is slow.
proof fn days_without_passes(run: Run, n: Int) {
  require are_in_order(run.cycles), cycle_at(run.cycles, n).abroad.data == 0

  spec short = run.shortfall(n)
  spec never_runs_out = run.terms.allowance + run.terms.top_up_room >= plenty
  claim if never_runs_out { short.days() == 0 }
  claim if never_runs_out or run.terms.pass_limit == 0 {
    short.passes() == 0 and short.slow_days() == short.days()
  }

  model.as_at_home(short)
  model.slow_days_are_short(short, 0)
}

proof fn top_ups_only_grow(run: Run, earlier: Int, count: Int) {
  require 0 <= earlier <= count
  claim run.tally(earlier).top_ups <= run.tally(count).top_ups
  claim if run.terms.top_up_room == 0 { run.tally(earlier).top_ups == run.tally(count).top_ups }
  decreases count

  if earlier < count { top_ups_only_grow(run, earlier, count - 1) }
}

// The days without a pass are slow, and so are those whose share is more than a pass.
proof fn slow_days_are_bits(short: Shortfall, bits: u32) {
  require short.is_sound(), short.past == 0
  require every day in 0..32 {
    has_bit32(bits, day) == (short.cycle.share_of(short.amount, day) > short.pass_size)
  }

  spec without_pass = short.days() - short.passes()
  claim short.slow_days() == without_pass + (bits >> without_pass).count_ones() <= short.days()

  model.as_at_home(short)
  model.slow_bits_are_counted(short, bits, without_pass)
  model.slow_days_are_short(short, 0)
  days_are_slow_without_pass(short, without_pass)
}

// All of a short day's data is short, unless it's the earliest.
proof fn shares_are_heavy(short: Shortfall, heavy: u32) {
  require short.is_sound(), short.amount == 0 or are_days_over(heavy, short.pass_size, short.cycle)

  spec earliest = max(short.days(), 1) - 1
  claim every day in 0..32 {
    (short.cycle.share_of(short.amount, day) > short.pass_size)
      == (day < earliest and has_bit32(heavy, day)
        or day == earliest and short.cycle.data_after[day] + short.pass_size < short.amount)
  }
}

proof fn days_are_slow_without_pass(short: Shortfall, end: Int) {
  require short.is_sound(), short.past == 0, 0 <= end <= short.days() - short.passes()
  claim short.slow_days() == end + short.slow_days_from(end)

  model.as_at_home(short)
  if end > 0 { days_are_slow_without_pass(short, end - 1) }
}

proof fn heavy_days_are_there(
  lanes: Lanes,
  group: Group,
  household: Household,
  cycles: [Cycle],
  catalog: [Terms],
) {
  require lanes.can_run(group, catalog), household.has_answers(lanes, cycles)
  claim group.has_heavy_days(household.heavy_days, cycles)
}
