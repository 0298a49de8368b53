// Checks the built vector code against the plain version, at real sizes and far beyond them.

import planfit { Catalog, History, LineCount, Plan, Usage }
import time { Date }
import ../bench/sample
import ../tests/plain

fn main() {
  check_sample(plan_count: 500, cycle_count: 24)
  check_sample(plan_count: 20_000, cycle_count: 60)
  check_households()

  // The first has too many minutes for the lanes, which can run the second.
  check_longest_history(most_minutes: u32.max_value())
  check_longest_history(most_minutes: 2000)
}

fn check_sample(plan_count: Size, cycle_count: Int) {
  usage = sample.usage(cycle_count, 3)
  plans = sample.plans(plan_count, 2)
  check(plans, sample.first_day, cycle_count, usage, sample.billing_day, sample.lines)
}

// These are like the ones in a carrier's review, with their own billing days and orders of records.
fn check_households() {
  plans = sample.plans(500, 5)
  for seed in 0..300 {
    household = sample.household(plans.size, u64(seed))
    check(
      plans, household.first_day, household.cycle_count, household.usage, household.billing_day,
      household.lines,
    )
  }
}

// Every cycle that the calendar has room for. Two in three use all the data that a lane holds.
fn check_longest_history(most_minutes: u32) {
  first_day = Date { year: 0, month: 1, day: 1 }
  cycle_count = 119_999
  var usage = List<Usage>()
  for cycle in 0..cycle_count {
    date = first_day.plus_months(cycle)?.with_day(1 + cycle % 31) else panic("it's before 10000")
    amount = if cycle % 3 == 0 { 0 } else { u32.max_value() }
    minutes = min(amount, most_minutes)
    usage.push(Usage { date, data: amount, minutes, texts: minutes })
  }

  check(sample.plans(40, 4), first_day, cycle_count, usage, billing_day: 1, lines: sample.lines)
}

fn check(
  plans: [Plan],
  first_day: Date,
  cycle_count: Int,
  usage: [Usage],
  billing_day: time.Day,
  lines: LineCount,
) {
  comparison =
    Catalog.new(plans).replay(History.new(first_day, cycle_count, usage, billing_day), lines)
  cycles = plain.calendar(first_day, cycle_count, usage, billing_day)
  for at, plan in plans {
    bills = plain.bills(plan, lines, cycles)
    if comparison.bills(at) != bills or comparison.outcomes[at] != plain.outcome(bills) {
      panic("{plan.name} differs from the plain version")
    }
  }
}
