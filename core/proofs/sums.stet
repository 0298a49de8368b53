// Lemmas about a run's totals.

part of model

pub spec fn Run.cents_in_cycle(self, n: Int, lines: Int) -> Int {
  cycle = cycle_at(@cycles, n)
  monthly_fee_in(@terms, n).units
    + (lines - 1) * @terms.extra_line_fee.units
    + @top_ups(n) * @terms.top_up_price.units
    + @shortfall(n).passes() * @terms.pass_price.units
    + extra_minutes_on(@terms, cycle) * @terms.minute_price.units
    + extra_texts_on(@terms, cycle) * @terms.text_price.units
    + Charged {}.plus(@trip(n)).cents(@terms.roaming)
}

// Nothing on a bill is rounded, so pricing the counts gives the sum of the cycles' prices.
pub proof fn cents_add_up(run: Run, n: Int, lines: Int) {
  require 0 <= n < run.cycles.size
  claim run.cents_until(n + 1, lines) == run.cents_until(n, lines) + run.cents_in_cycle(n, lines)

  unfold run.tally(n + 1)
  prove run.extra_minutes(n + 1)
    == run.extra_minutes(n) + extra_minutes_on(run.terms, run.cycles[n])
  prove run.extra_texts(n + 1) == run.extra_texts(n) + extra_texts_on(run.terms, run.cycles[n])
  prove run.charged(n + 1).cents(run.terms.roaming)
    == run.charged(n).cents(run.terms.roaming)
      + Charged {}.plus(run.trip(n)).cents(run.terms.roaming)
}

pub proof fn cycle_is_part_of_total(run: Run, n: Int, count: Int, lines: Int) {
  require 0 <= n < count <= run.cycles.size, lines >= 1
  claim run.cents_in_cycle(n, lines) <= run.cents_until(count, lines)

  cents_add_up(run, count - 1, lines)
  prove run.cents_in_cycle(count - 1, lines) >= 0 and run.cents_until(count - 1, lines) >= 0
  if n < count - 1 { cycle_is_part_of_total(run, n, count - 1, lines) }
}

pub proof fn tally_steps(run: Run, n: Int) {
  require n >= 0

  spec before = run.tally(n)
  spec after = run.tally(n + 1)
  spec short = run.shortfall(n)
  claim after.top_ups == before.top_ups + run.top_ups(n), 0 <= run.top_ups(n) <= plenty
  claim after.day_passes == before.day_passes + short.passes()
  claim after.slow_days == before.slow_days + short.slow_days()
  claim after.most_slow_days == max(before.most_slow_days, short.slow_days())
}

// No charge is negative, so none is more than its bill's total.
pub proof fn charges_are_part_of_cycle(run: Run, n: Int, lines: Int) {
  require lines >= 1

  spec terms = run.terms
  spec trip = run.trip(n)
  claim (lines - 1) * terms.extra_line_fee.units >= 0
  claim run.top_ups(n) * terms.top_up_price.units >= 0
  claim run.shortfall(n).passes() * terms.pass_price.units >= 0
  claim extra_minutes_on(terms, cycle_at(run.cycles, n)) * terms.minute_price.units >= 0
  claim extra_texts_on(terms, cycle_at(run.cycles, n)) * terms.text_price.units >= 0
  claim trip.daily_fees * terms.roaming.daily_fee.units >= 0
  claim trip.top_ups * terms.roaming.top_up_price.units >= 0
  claim trip.minutes * terms.roaming.minute_price.units >= 0
  claim trip.texts * terms.roaming.text_price.units >= 0
}
