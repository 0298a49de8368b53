// What a plan would have come to over the whole history.

import ./terms { Terms }
import ./units { LineCount, Money, Price }

pub data Outcome { total: Price, slow_days: Size, most_slow_days_in_a_cycle: Size }

// What one plan did in all of the cycles.
pub data Counts {
  top_ups: Size = 0,
  day_passes: Size = 0,
  extra_minutes: Size = 0,
  extra_texts: Size = 0,
  slow_days: Size = 0,
  most_slow_days: Size = 0,
}

// Returns none if the total is too large. Nothing on a bill is rounded, so pricing the counts gives
// the sum of the bills.
pub fn Counts.price(self, terms: Terms, cycle_count: Size, lines: LineCount) -> Outcome? {
  cents = cents_for(cycle_count, terms.monthly_fee)
    + cents_for(cycle_count * (lines - 1), terms.extra_line_fee)
    + cents_for(@top_ups, terms.top_up_price)
    + cents_for(@day_passes, terms.pass_price)
    + cents_for(@extra_minutes, terms.minute_price)
    + cents_for(@extra_texts, terms.text_price)
  total = Money.units(try Int.of(cents))
  Outcome { total, slow_days: @slow_days, most_slow_days_in_a_cycle: @most_slow_days }
}

fn cents_for(count: Size, price: Price) -> i128 { i128(count) * i128(price.units) }
