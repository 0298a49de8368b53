// Why a calendar whose cycles were filled from slots is the one that `History.new` promises.

part of history

spec fn are_filled(cycles: [Cycle], schedule: Schedule, usage: [Usage]) -> Bool {
  (every n, cycle in cycles { cycle.is_filled(schedule, n, usage) })
    and every n, cycle in cycles { cycle.is_filled_abroad(schedule, n, from_abroad(usage)) }
}

// Whether each cycle has its dates and its slots' usage, and none of that was cut short.
spec fn Calendar.is_filled(self, usage: [Usage]) -> Bool {
  are_months(@schedule, @cycles)
    and (every cycle in @cycles { cycle.is_listed_in(@dates) })
    and fits(usage, @schedule, @cycles.size)
    and are_filled(@cycles, @schedule, usage)
    and @was_abroad == any cycle in @cycles { cycle.abroad.line_days > 0 }
}

proof fn calendar_is_of_usage(calendar: Calendar, usage: [Usage]) {
  require calendar.is_filled(usage)
  claim calendar.adds_up_to(usage), calendar.has_each_month_of(usage)
  claim calendar.has_each_day_of(usage), calendar.has_use_abroad_of(usage)

  prove every n, cycle in calendar.cycles { calendar.has_days_of(cycle, usage) } by {
    slots_are_days(calendar, usage, calendar.schedule, n, cycle)
  }

  no_use_is_lost(calendar, usage)
  use_abroad_is_kept(calendar, usage)
}

proof fn no_use_is_lost(calendar: Calendar, usage: [Usage]) {
  require calendar.has_each_month_of(usage), fits(usage, calendar.schedule, calendar.cycles.size)
  claim calendar.adds_up_to(usage)

  cycles_add_up(calendar.cycles, calendar.schedule, usage, data_kind)
  cycles_add_up(calendar.cycles, calendar.schedule, usage, minute_kind)
  cycles_add_up(calendar.cycles, calendar.schedule, usage, text_kind)
}

proof fn use_abroad_is_kept(calendar: Calendar, usage: [Usage]) {
  require calendar.is_filled(usage), calendar.has_each_day_of(usage)
  claim calendar.has_use_abroad_of(usage)

  schedule = calendar.schedule
  prove every n, cycle in calendar.cycles {
    (every kind in 0..kinds {
      cycle.abroad.amount(kind) == used_in_cycle(from_abroad(usage), kind, schedule, n)
    }) and calendar.has_days_abroad_of(cycle, from_abroad(usage))
  } by {
    slots_abroad_are_days(calendar, usage, schedule, n, cycle)
  }

  prove every cycle in calendar.cycles {
    cycle.abroad.line_days == line_days_between(usage, cycle.first_day, cycle.last_day)
  } by {
    only_marked_records_count(usage, cycle.first_day, cycle.last_day)
  }

  prove every n, cycle in calendar.cycles {
    (cycle.abroad.line_days > 0) == any record in usage {
      record.is_use_abroad() and cycle_of(schedule, record.date) == n
    }
  } by {
    any_use_is_a_line_day(usage, schedule, n, cycle.first_day, cycle.last_day)
  }

  prove every record in usage {
    if record.is_use_abroad() {
      calendar.cycles[cycle_of(schedule, record.date)].abroad.line_days > 0
    }
  }
}
