import planfit { Bill, Catalog, History, LineCount, Plan, Usage }
import ./dates { all_time, date }
import ./plain

pub fn data_on(day: Str, data: u32) -> Usage { Usage { date: date(day), data } }

// Returns a plan's bills for the first months of 2026, once both versions have agreed on them.
pub fn bills_for(plan: Plan, months: Int, usage: [Usage], lines: LineCount = 1) -> List<Bill> {
  first_day = date("2026-01-01")
  comparison = Catalog.new([plan]).replay(History.new(first_day, months, usage, 1, all_time), lines)
  bills = comparison.bills(0)
  expect bills == plain.bills(plan, lines, plain.calendar(first_day, months, usage, 1))
  expect comparison.outcomes == [plain.outcome(bills)]
  bills
}
