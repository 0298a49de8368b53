// Checks the built vector code against the plain version, at real sizes and far beyond them.

import planfit { Catalog, History, Plan, Usage }
import time { Date }
import ../bench/sample { lines }
import ../tests/plain

fn main() {
  check_sample(plan_count: 500, cycle_count: 24)
  check_sample(plan_count: 20_000, cycle_count: 60)
  check_longest_history()
}

fn check_sample(plan_count: Size, cycle_count: Int) {
  check(sample.plans(plan_count, 2), sample.first_day, cycle_count, sample.usage(cycle_count, 3))
}

// Every cycle that the calendar has room for. Two in three use all that a lane holds.
fn check_longest_history() {
  first_day = Date { year: 0, month: 1, day: 1 }
  cycle_count = 119_999
  var usage = List<Usage>()
  for cycle in 0..cycle_count {
    date = first_day.plus_months(cycle)?.with_day(1 + cycle % 31) else panic("it's before 10000")
    amount = if cycle % 3 == 0 { 0 } else { u32.max_value() }
    usage.push(Usage { date, data: amount, minutes: amount, texts: amount })
  }

  check(sample.plans(40, 4), first_day, cycle_count, usage)
}

fn check(plans: [Plan], first_day: Date, cycle_count: Int, usage: [Usage]) {
  start = Clock.monotonic()
  comparison = Catalog.new(plans).replay(History.new(first_day, cycle_count, usage), lines)
  Console.print("{plans.size} plans over {cycle_count} cycles took {Clock.monotonic() - start}")

  cycles = plain.calendar(first_day, cycle_count, usage)
  for at, plan in plans {
    bills = plain.bills(plan, lines, cycles)
    if comparison.bills(at) != bills or comparison.outcomes[at] != plain.outcome(bills) {
      panic("{plan.name} differs from the plain version")
    }
  }
}
