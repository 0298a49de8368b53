// How cycles, days and slots line up.

part of history

// The days that a cycle has in the month that it starts in. The slots after those have no dates.
spec fn days_before_gap(first: Date) -> Int {
  time.month_length(first.year, first.month) - first.day + 1
}

spec fn gap_size(first: Date) -> Int {
  slots_per_month - time.month_length(first.year, first.month)
}

// For a cycle that starts on `first`, these go from a day to its slot and back, both counted
// from 0.
spec fn slot_for_day(first: Date, day: Int) -> Int {
  if day < days_before_gap(first) { day } else { day + gap_size(first) }
}

spec fn days_before_slot(first: Date, slot: Int) -> Int {
  if slot < days_before_gap(first) {
    slot
  } else {
    max(slot - gap_size(first), days_before_gap(first))
  }
}

spec fn Cycle.slot_count(self) -> Int { slot_of(@last_day) - slot_of(@first_day) + 1 }

spec fn Cycle.day_count(self) -> Int { days_before_slot(@first_day, @slot_count()) }

spec fn are_months(schedule: Schedule, cycles: [Cycle]) -> Bool {
  every n, cycle in cycles { is_span(schedule, n, cycle.first_day, cycle.last_day) }
}

spec fn Cycle.has_dates_of(self, other: Cycle) -> Bool {
  @first_day == other.first_day and @last_day == other.last_day and @start == other.start
}

// Whether a cycle's days are in `dates`, from its start on.
spec fn Cycle.is_listed_in(self, dates: [Date]) -> Bool {
  @start + @day_count() <= dates.size and every at in @start..@start + @day_count() {
    slot_of(dates[at]) == slot_of(@first_day) + slot_for_day(@first_day, at - @start)
  }
}
