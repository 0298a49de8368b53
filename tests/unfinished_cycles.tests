// Histories whose records stop before their last cycle does.

import planfit { History, HistoryError, Usage, gigabyte }
import ./helpers { date }

// A gigabyte on each day from April 1 to this one.
fn daily_until(last_day: Str) -> List<Usage> {
  date("2026-04-01").through(date(last_day)).map(day => Usage { date: day, data: gigabyte })
}

test "records that stop on April 10 aren't billed as all of April" {
  expect History.new(date("2026-04-01"), 1, daily_until("2026-04-10"), 1) fails HistoryError
}
