// What a plan would have come to over the whole history.

import ./model { Charged, Run, monthly_cents }
import ./schedule { max_cycles }
import ./terms { Terms }
import ./units { LineCount, Money, Price }

pub data Outcome { total: Price, slow_days: Size, most_slow_days_in_a_cycle: Size }

// What one plan did in all of the cycles.
pub data Counts {
  top_ups: Size = 0,
  day_passes: Size = 0,
  extra_minutes: Size = 0,
  extra_texts: Size = 0,
  daily_fees: Size = 0,
  travel_top_ups: Size = 0,
  // The minutes and texts abroad that didn't count as at home. If they weren't served, they're
  // free.
  minutes_abroad: Size = 0,
  texts_abroad: Size = 0,
  slow_days: Size = 0,
  most_slow_days: Size = 0,
}

// Whether this is what the model gives.
pub spec fn is_outcome_of(outcome: Outcome, run: Run, lines: Int) -> Bool {
  opaque

  tally = run.tally(run.cycles.size)
  outcome.total.units == run.cents(lines)
    and outcome.slow_days == tally.slow_days
    and outcome.most_slow_days_in_a_cycle == tally.most_slow_days
}

pub spec fn Counts.charged(self) -> Charged {
  Charged {
    daily_fees: @daily_fees,
    top_ups: @travel_top_ups,
    minutes: @minutes_abroad,
    texts: @texts_abroad,
  }
}

pub spec fn Counts.are_of(self, run: Run) -> Bool {
  count = run.cycles.size
  tally = run.tally(count)
  @top_ups == tally.top_ups
    and @day_passes == tally.day_passes
    and @extra_minutes == run.extra_minutes(count)
    and @extra_texts == run.extra_texts(count)
    and @charged() == run.charged(count)
    and @slow_days == tally.slow_days
    and @most_slow_days == tally.most_slow_days
}

// Returns none if the total is too large. Nothing on a bill is rounded, so pricing the counts gives
// the sum of the bills.
pub fn Counts.price(self, terms: Terms, cycle_count: Size, lines: LineCount) -> Outcome? {
  require cycle_count <= max_cycles

  spec exact = monthly_cents(terms, cycle_count)
    + cycle_count * (lines - 1) * terms.extra_line_fee.units
    + @top_ups * terms.top_up_price.units
    + @day_passes * terms.pass_price.units
    + @extra_minutes * terms.minute_price.units
    + @extra_texts * terms.text_price.units
    + @charged().cents(terms.roaming)
  claim match result {
    some(outcome) => outcome.total.units == exact
      and outcome.slow_days == @slow_days
      and outcome.most_slow_days_in_a_cycle == @most_slow_days
    none => exact > Int.max_value()
  }

  intro_count = min(cycle_count, terms.intro_cycles)
  cents = cents_for(intro_count, terms.intro_fee)
    + cents_for(cycle_count - intro_count, terms.monthly_fee)
    + cents_for(cycle_count * (lines - 1), terms.extra_line_fee)
    + cents_for(@top_ups, terms.top_up_price)
    + cents_for(@day_passes, terms.pass_price)
    + cents_for(@extra_minutes, terms.minute_price)
    + cents_for(@extra_texts, terms.text_price)
    + cents_for(@daily_fees, terms.roaming.daily_fee)
    + cents_for(@travel_top_ups, terms.roaming.top_up_price)
    + cents_for(@minutes_abroad, terms.roaming.minute_price)
    + cents_for(@texts_abroad, terms.roaming.text_price)
  total = Money.units(try Int.of(cents))
  Outcome { total, slow_days: @slow_days, most_slow_days_in_a_cycle: @most_slow_days }
}

// Turns a newcomer's outcome into that of a household with this many cycles of the offer left.
// Returns none if that total is too large.
pub fn repriced(newcomer: Outcome, terms: Terms, cycle_count: Size, left: u32) -> Outcome? {
  proved require newcomer.total.units >= monthly_cents(terms, cycle_count),
    left <= terms.intro_cycles

  spec exact = newcomer.total.units
    - monthly_cents(terms, cycle_count)
    + monthly_cents(terms.with_offer_left(left), cycle_count)
  claim match result {
    some(outcome) => outcome.total.units == exact
      and outcome.slow_days == newcomer.slow_days
      and outcome.most_slow_days_in_a_cycle == newcomer.most_slow_days_in_a_cycle
    none => exact > Int.max_value()
  }

  cents = repriced_cents(newcomer, terms, cycle_count, left)
  Outcome { ..newcomer, total: Money.units(try Int.of(cents)) }
}

// Returns what an outcome on these terms would come to with only `left` cycles at the introductory
// fee, which may be more than Money holds.
pub fn repriced_cents(outcome: Outcome, terms: Terms, cycle_count: Size, left: u32) -> i128 {
  proved require left <= terms.intro_cycles

  lost_count = min(cycle_count, terms.intro_cycles) - min(cycle_count, left)
  i128(outcome.total.units)
    - cents_for(lost_count, terms.intro_fee)
    + cents_for(lost_count, terms.monthly_fee)
}

fn cents_for(count: Size, price: Price) -> i128 { i128(count) * i128(price.units) }
