// Lemmas about a run's totals.

part of model

pub spec fn Run.cents_in_cycle(self, n: Int, lines: Int) -> Int {
  cycle = cycle_at(@cycles, n)
  @terms.monthly_fee.units
    + (lines - 1) * @terms.extra_line_fee.units
    + @top_ups(n) * @terms.top_up_price.units
    + @shortfall(n).passes() * @terms.pass_price.units
    + over(cycle.minutes, @terms.included_minutes) * @terms.minute_price.units
    + over(cycle.texts, @terms.included_texts) * @terms.text_price.units
}

// Nothing on a bill is rounded, so pricing the counts gives the sum of the cycles' prices.
pub proof fn cents_add_up(run: Run, n: Int, lines: Int) {
  require 0 <= n < run.cycles.size
  claim run.cents_until(n + 1, lines) == run.cents_until(n, lines) + run.cents_in_cycle(n, lines)

  unfold run.tally(n + 1)
  prove run.extra_minutes(n + 1)
    == run.extra_minutes(n) + over(run.cycles[n].minutes, run.terms.included_minutes)
  prove run.extra_texts(n + 1)
    == run.extra_texts(n) + over(run.cycles[n].texts, run.terms.included_texts)
}

pub proof fn cycle_is_part_of_total(run: Run, n: Int, count: Int, lines: Int) {
  require 0 <= n < count <= run.cycles.size, lines >= 1
  claim run.cents_in_cycle(n, lines) <= run.cents_until(count, lines)

  cents_add_up(run, count - 1, lines)
  prove run.cents_in_cycle(count - 1, lines) >= 0 and run.cents_until(count - 1, lines) >= 0
  if n < count - 1 { cycle_is_part_of_total(run, n, count - 1, lines) }
}

pub proof fn tally_steps(run: Run, n: Int) {
  require n >= 0

  spec before = run.tally(n)
  spec after = run.tally(n + 1)
  spec short = run.shortfall(n)
  claim after.top_ups == before.top_ups + run.top_ups(n), 0 <= run.top_ups(n) <= plenty
  claim after.day_passes == before.day_passes + short.passes()
  claim after.slow_days == before.slow_days + short.slow_days()
  claim after.most_slow_days == max(before.most_slow_days, short.slow_days())
}
