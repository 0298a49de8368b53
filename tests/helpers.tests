import planfit { Bill, LineCount, Plan, Usage }
import time { Date }
import ./plain

pub fn date(text: Str) -> Date { Date.parse(text) else panic("not a date: {text}") }

pub fn data_on(day: Str, data: u32) -> Usage { Usage { date: date(day), data } }

// Returns a plan's bills for the first months of 2026.
pub fn bills_for(plan: Plan, months: Int, usage: [Usage], lines: LineCount = 1) -> List<Bill> {
  plain.bills(plan, lines, plain.calendar(date("2026-01-01"), months, usage))
}
