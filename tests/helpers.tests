// What the tests that are worked out by hand share. Their histories start on January 1, 2026.

import planfit {
  Bill, Catalog, Comparison, History, Kilobytes, LineCount, Plan, SavedAmount, Usage,
}
import ./dates { all_time, date }
import ./plain

pub fn data_on(day: Str, data: Kilobytes) -> Usage { Usage { date: date(day), data } }

pub fn saved_until(last_day: Str, data: Kilobytes) -> SavedAmount {
  SavedAmount { data, last_day: date(last_day) }
}

pub fn compare(
  plans: [Plan],
  months: Int,
  usage: [Usage] = [],
  lines: LineCount = 1,
) -> Comparison {
  history = History.new(date("2026-01-01"), months, usage, billing_day: 1, all_time)
  Catalog.new(plans).replay(history, lines)
}

// Returns a newcomer's bills, once the package and the plain version have agreed on them.
pub fn bills_for(plan: Plan, months: Int, usage: [Usage], lines: LineCount = 1) -> List<Bill> {
  comparison = compare([plan], months, usage, lines)
  bills = comparison.bills(0)
  cycles = plain.calendar(date("2026-01-01"), months, usage, billing_day: 1)
  expect bills == plain.bills(plan, lines, cycles)
  expect comparison.outcomes == [plain.outcome(bills)]
  bills
}
