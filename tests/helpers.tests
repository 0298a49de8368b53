// What the tests share.
//
// The package has no default for any fact about a household, since a wrong guess would cost it
// money. These helpers do, so that a test names just the facts that it's about.

import planfit {
  Advice, Bill, Catalog, Comparison, History, Kilobytes, LineCount, Plan, Price, SavedAmount,
  SlowLimit, Staying, Usage,
}
import time { Date }
import ./dates { all_time }
import ./plain

pub fn date(text: Str) -> Date { Date.parse(text) else panic("not a date: {text}") }

pub fn data_on(day: Str, data: Kilobytes) -> Usage { Usage { date: date(day), data } }

pub fn saved_until(last_day: Str, data: Kilobytes) -> SavedAmount {
  SavedAmount { data, last_day: date(last_day) }
}

pub fn history_from(
  first_day: Date,
  months: Int,
  usage: [Usage] = [],
  billing_day: time.Day = 1,
  covered_through: Date = all_time,
) -> History {
  History.new(first_day, months, usage, billing_day, covered_through)
}

// Replays the first months of 2026.
pub fn compare(
  plans: [Plan],
  months: Int,
  usage: [Usage] = [],
  lines: LineCount = 1,
) -> Comparison {
  history = history_from(date("2026-01-01"), months: months, usage)
  Catalog.new(plans).replay(history, lines)
}

// Returns a newcomer's bills, once the package and the plain version have agreed on them.
pub fn bills_for(plan: Plan, months: Int, usage: [Usage], lines: LineCount = 1) -> List<Bill> {
  comparison = compare([plan], months, usage, lines)
  bills = comparison.bills(0)
  cycles = plain.calendar(date("2026-01-01"), months, usage, billing_day: 1)
  expect bills == plain.bills(plan, lines, cycles)
  expect comparison.outcomes == [plain.outcome(bills)]
  bills
}

pub fn advice_for(
  comparison: Comparison,
  current: Size,
  leaving_fee: Price = 0,
  limit: SlowLimit = :in_total(0),
  saved: [SavedAmount] = [],
  offer_cycles_left: u32 = 0,
) -> Advice {
  comparison.advise(current, leaving_fee, limit, saved, offer_cycles_left)
}

pub fn staying_on(
  comparison: Comparison,
  current: Size,
  saved: [SavedAmount] = [],
  offer_cycles_left: u32 = 0,
) -> Staying {
  comparison.staying(current, saved, offer_cycles_left)
}
