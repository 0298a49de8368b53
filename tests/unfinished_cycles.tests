// Histories whose records stop before their last cycle does.

import planfit { Catalog, History, Plan, TopUp, Usage, gigabyte }
import time
import ./helpers { advice_for, data_on, date, history_from }

// A gigabyte on each day from April 1 to this one.
fn daily_until(last_day: Str) -> List<Usage> {
  date("2026-04-01").through(date(last_day)).map(day => Usage { date: day, data: gigabyte })
}

fn april(usage: [Usage], covered_through: Str) -> History {
  history_from(date("2026-04-01"), months: 1, usage, covered_through: date(covered_through))
}

fn from_january_31(
  covered_through: Str,
  months: Int = 1,
  usage: [Usage] = [],
  billing_day: time.Day = 31,
) -> History {
  history_from(date("2026-01-31"), months, usage, billing_day, date(covered_through))
}

test "records that stop on April 10 aren't billed as all of April" {
  expect april(daily_until("2026-04-10"), covered_through: "2026-04-10") fails :unfinished_cycle
}

test "nor are those that stop before April, or a day before its end" {
  expect april(daily_until("2026-04-10"), each("2026-03-01", "2026-04-29")) fails :unfinished_cycle
}

test "records that cover April are billed the same, however far past it they go" {
  top_up = TopUp { data: gigabyte, price: 10 }
  catalog = Catalog.new([
    Plan { name: "Unlimited", monthly_fee: 45, data: :unlimited },
    Plan { name: "Ten", monthly_fee: 20, data: :up_to(10 * gigabyte), top_up },
  ])

  covered_through = each("2026-04-30", "2026-12-31")
  light = catalog.replay(april(daily_until("2026-04-10"), covered_through), lines: 1)
  expect advice_for(light, current: 0) == :switch(plan: 1, savings: 25, is_temporary: false)

  heavy = catalog.replay(april(daily_until("2026-04-30"), covered_through), lines: 1)
  expect heavy.outcomes[1].total == 220
  expect advice_for(heavy, current: 0) == :stay
}

test "a cycle that's billed on the 31st is over on February 27" {
  expect from_january_31(covered_through: "2026-02-26") fails :unfinished_cycle
  expect from_january_31(covered_through: "2026-02-27") succeeds
}

test "every other refusal comes first" {
  early = "2026-02-26"
  stray = [data_on("2026-01-30", 1)]
  heavy = [data_on("2026-02-01", u32.max_value()), data_on("2026-02-01", 1)]
  expect from_january_31(early, usage: stray) fails :outside_cycles(0)
  expect from_january_31(early, usage: heavy) fails :too_much_use(1)
  expect from_january_31(early, billing_day: 30) fails :not_a_billing_day
  expect from_january_31(early, months: 0) fails :no_cycles
  expect from_january_31(early, months: 120_000) fails :past_year_9999
}
