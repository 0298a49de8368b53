// Histories whose records stop before their last cycle does.

import planfit { Catalog, History, Plan, TopUp, Usage, gigabyte }
import ./dates { date }
import ./helpers { data_on }

// A gigabyte on each day from April 1 to this one.
fn daily_until(last_day: Str) -> List<Usage> {
  date("2026-04-01").through(date(last_day)).map(day => Usage { date: day, data: gigabyte })
}

fn april(usage: [Usage], covered_through: Str) -> History {
  History.new(date("2026-04-01"), 1, usage, 1, date(covered_through))
}

test "records that stop on April 10 aren't billed as all of April" {
  expect april(daily_until("2026-04-10"), covered_through: "2026-04-10") fails :unfinished_cycle
}

test "nor are those that stop before April, or a day before its end" {
  expect april(daily_until("2026-04-10"), each("2026-03-01", "2026-04-29")) fails :unfinished_cycle
}

test "records that cover April are billed the same, however far past it they go" {
  top_up = TopUp { data: gigabyte, price: 10 }
  catalog = Catalog.new([
    Plan { name: "Unlimited", monthly_fee: 45, data: :unlimited },
    Plan { name: "Ten", monthly_fee: 20, data: :up_to(10 * gigabyte), top_up },
  ])

  covered_through = each("2026-04-30", "2026-12-31")
  light = catalog.replay(april(daily_until("2026-04-10"), covered_through), 1)
  expect light.advise(0, 0, :in_total(0), [], 0) == :switch(1, 25, false)

  heavy = catalog.replay(april(daily_until("2026-04-30"), covered_through), 1)
  expect heavy.outcomes[1].total == 220
  expect heavy.advise(0, 0, :in_total(0), [], 0) == :stay
}

test "a cycle that's billed on the 31st is over on February 27" {
  first_day = date("2026-01-31")
  expect History.new(first_day, 1, [], 31, date("2026-02-26")) fails :unfinished_cycle
  expect History.new(first_day, 1, [], 31, date("2026-02-27")) succeeds
}

test "every other refusal comes first" {
  first_day = date("2026-01-31")
  early = date("2026-02-26")
  stray = [data_on("2026-01-30", 1)]
  heavy = [data_on("2026-02-01", u32.max_value()), data_on("2026-02-01", 1)]
  expect History.new(first_day, 1, stray, 31, early) fails :outside_cycles(0)
  expect History.new(first_day, 1, heavy, 31, early) fails :too_much_use(1)
  expect History.new(first_day, 1, [], 30, early) fails :not_a_billing_day
  expect History.new(first_day, 0, [], 31, early) fails :no_cycles
  expect History.new(first_day, 120_000, [], 31, early) fails :past_year_9999
}
