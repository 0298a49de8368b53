// The arithmetic of billing days.

import time { Date }

// That's every month that a Date can be in.
pub const max_cycles = 120_000

// When a household's cycles start. The first day doesn't always tell the billing day, since a cycle
// starts on the last day of a month that's too short for it.
pub data Schedule { first_day: Date, billing_day: time.Day }

// Returns the cycle whose last day is `date`, counted from 0. Cycles go on past a history's end.
pub fn Schedule.cycle_ending_on(self, date: Date) -> Size? {
  spec n = cycle_of(self, date)
  claim (result is not none) == (n >= 0 and ends_cycle(self, n, date))
  claim if result is some(cycle) { cycle == n < max_cycles }

  months = (date.year - @first_day.year) * 12 + date.month - @first_day.month
  if @billing_day == 1 {
    if date.day == time.days_in_month(date.year, date.month) { Size.of(months) } else { none }
  } else {
    if date.day + 1 == date.with_day(@billing_day).day { Size.of(months - 1) } else { none }
  }
}

// The rest is only for claims.

pub spec fn month_number(date: Date) -> Int { date.year * 12 + date.month }

// The day of `date`'s month on which a cycle starts.
pub spec fn start_day(schedule: Schedule, date: Date) -> Int {
  min(schedule.billing_day, time.month_length(date.year, date.month))
}

// Which of a schedule's cycles a date is in, counted from 0.
pub spec fn cycle_of(schedule: Schedule, date: Date) -> Int {
  months = month_number(date) - month_number(schedule.first_day)
  if date.day < start_day(schedule, date) { months - 1 } else { months }
}

// Whether cycle `n` of a schedule runs from `first` to `last`.
pub spec fn is_span(schedule: Schedule, n: Int, first: Date, last: Date) -> Bool {
  month_number(first) == month_number(schedule.first_day) + n
    and first.day == start_day(schedule, first)
    and ends_cycle(schedule, n, last)
}

pub spec fn ends_cycle(schedule: Schedule, n: Int, last: Date) -> Bool {
  months = month_number(last) - month_number(schedule.first_day)
  if schedule.billing_day == 1 {
    months == n and last.day == time.month_length(last.year, last.month)
  } else {
    months == n + 1 and last.day == start_day(schedule, last) - 1
  }
}
