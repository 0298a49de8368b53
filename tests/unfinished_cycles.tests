// Histories whose records stop before their last cycle does.

import planfit { History, Usage, gigabyte }
import ./helpers { date }

// A gigabyte on each day from April 1 to this one.
fn daily_until(last_day: Str) -> List<Usage> {
  date("2026-04-01").through(date(last_day)).map(day => Usage { date: day, data: gigabyte })
}

fn april(usage: [Usage], covered_through: Str) -> History {
  History.new(date("2026-04-01"), 1, usage, 1, date(covered_through))
}

test "records that stop on April 10 aren't billed as all of April" {
  expect april(daily_until("2026-04-10"), covered_through: "2026-04-10") fails :unfinished_cycle
}
