// The terms that claims about a history are written in. No code calls these, so that a slip in the
// code can't change what it's checked against.

part of history

// The most of each kind of use that a cycle can have.
const most = u32.max_value()

// What `History.new` promises about a history that it accepts.
spec fn History.is_of(self, usage: [Usage], schedule: Schedule, cycle_count: Int) -> Bool {
  calendar = @calendar.value
  calendar.cycles.size == cycle_count
    and calendar.schedule == schedule
    and calendar.adds_up_to(usage)
    and calendar.has_each_month_of(usage)
    and calendar.has_each_day_of(usage)
    and calendar.has_use_abroad_of(usage)
}

// No use is lost, or counted twice.
spec fn Calendar.adds_up_to(self, usage: [Usage]) -> Bool {
  @cycles.sum(cycle => cycle.data) == usage.sum(record => record.data)
    and @cycles.sum(cycle => cycle.minutes) == usage.sum(record => record.minutes)
    and @cycles.sum(cycle => cycle.texts) == usage.sum(record => record.texts)
}

// Each cycle is a billing month, and has the use that's dated in it.
spec fn Calendar.has_each_month_of(self, usage: [Usage]) -> Bool {
  are_months(@schedule, @cycles) and every n, cycle in @cycles {
    every kind in 0..kinds {
      cycle.amount(kind) == used_in_cycle(usage, kind, @schedule, n)
    }
  }
}

// Each kilobyte is on its own day.
spec fn Calendar.has_each_day_of(self, usage: [Usage]) -> Bool {
  every cycle in @cycles { @has_days_of(cycle, usage) }
}

// The same goes for the part that was abroad, where each line counts once for each day.
spec fn Calendar.has_use_abroad_of(self, usage: [Usage]) -> Bool {
  marked = from_abroad(usage)
  @was_abroad == (any record in usage { record.is_use_abroad() }) and every n, cycle in @cycles {
    (every kind in 0..kinds {
      cycle.abroad.amount(kind) == used_in_cycle(marked, kind, @schedule, n)
    })
      and cycle.abroad.line_days == line_days_between(usage, cycle.first_day, cycle.last_day)
      and @has_days_abroad_of(cycle, marked)
  }
}

// Whether these make a history, given that its last cycle is over.
spec fn is_well_formed(usage: [Usage], schedule: Schedule, cycle_count: Int) -> Bool {
  cycle_count > 0
    and schedule.first_day.day == start_day(schedule, schedule.first_day)
    and schedule.first_day.plus_months(cycle_count) is not none
    and fits(usage, schedule, cycle_count)
}

// Whether the first `cycle_count` cycles have all ended by the end of `day`.
spec fn are_over(schedule: Schedule, cycle_count: Int, day: Date) -> Bool {
  cycle_of(schedule, day) >= cycle_count or ends_cycle(schedule, cycle_count - 1, day)
}

pub spec fn History.was_abroad(self) -> Bool { @calendar.value.was_abroad }

pub spec fn Cycle.is_busy(self, day: Int) -> Bool {
  0 <= day <= max_cycle_days and @data_after[day] < @data
}

// The data that was used on a busy day. Past the busy days, it's 0.
pub spec fn Cycle.used_on(self, day: Int) -> Int {
  if 0 <= day < max_cycle_days { @data_after[day + 1] - @data_after[day] } else { 0 }
}

// Whether `data_after` rises from 0 with each busy day, until it has all of the cycle's data.
pub spec fn Cycle.is_in_order(self) -> Bool {
  @data_after[0] == 0
    and @data_after[max_cycle_days] == @data
    and every high in 0..max_cycle_days + 1 {
      every low in 0..high {
        @data_after[low] < @data_after[high] or @data_after[low] == @data_after[high] == @data
      }
    }
}

pub spec fn Calendar.has_dates_for(self, cycle: Cycle) -> Bool {
  every day in 0..max_cycle_days + 1 {
    if cycle.is_busy(day) { cycle.start + cycle.busy_days[day] < @dates.size }
  }
}

// The other modules rely only on this and the next.
pub spec fn Calendar.is_sound(self) -> Bool {
  1 <= @cycles.size <= max_cycles
    and every cycle in @cycles {
      cycle.is_in_order() and cycle.holds_abroad() and @has_dates_for(cycle)
    }
    and (@was_abroad or every cycle in @cycles { cycle.abroad.line_days == 0 })
}

pub spec fn Calendar.keeps_its_schedule(self) -> Bool {
  every n, cycle in @cycles { ends_cycle(@schedule, n, cycle.last_day) }
}

spec fn Calendar.date_of(self, cycle: Cycle, day: Int) -> Date {
  require @has_dates_for(cycle), cycle.is_busy(day)

  @dates[cycle.start + cycle.busy_days[day]]
}

// Whether a cycle's busy days are dates in it, latest first, and each has that date's data.
spec fn Calendar.has_days_of(self, cycle: Cycle, usage: [Usage]) -> Bool {
  @has_dates_for(cycle) and every day in 0..max_cycle_days {
    if cycle.is_busy(day) {
      date = @date_of(cycle, day)
      cycle.first_day <= date <= cycle.last_day
        and (day == 0 or cycle.is_busy(day - 1) and date < @date_of(cycle, day - 1))
        and cycle.used_on(day) == data_on(usage, date)
    }
  }
}

spec fn data_on(usage: [Usage], date: Date) -> Int {
  usage.sum(record => if record.date == date { record.data } else { 0 })
}

spec fn Usage.amount(self, kind: Int) -> Int {
  if kind == data_kind { @data } else if kind == minute_kind { @minutes } else { @texts }
}

spec fn Cycle.amount(self, kind: Int) -> Int {
  if kind == data_kind { @data } else if kind == minute_kind { @minutes } else { @texts }
}

spec fn used_in_cycle(usage: [Usage], kind: Int, schedule: Schedule, n: Int) -> Int {
  usage.sum(record => if cycle_of(schedule, record.date) == n { record.amount(kind) } else { 0 })
}

// Whether each record is in one of the cycles, and none of those has too much.
spec fn fits(usage: [Usage], schedule: Schedule, cycle_count: Int) -> Bool {
  (every record in usage { 0 <= cycle_of(schedule, record.date) < cycle_count })
    and every n in 0..cycle_count {
      every kind in 0..kinds { used_in_cycle(usage, kind, schedule, n) <= most }
    }
}

// How much of the cycle's last `amount` kilobytes was used on a busy day.
pub spec fn Cycle.share_of(self, amount: Int, day: Int) -> Int {
  if day < 0 or day > max_cycle_days { return 0 }
  max(min(@used_on(day), amount - @data_after[day]), 0)
}

spec fn from_abroad(usage: [Usage]) -> [Usage] {
  usage.filter(record => record.line_abroad is not none)
}

pub spec fn Usage.is_use_abroad(self) -> Bool {
  @line_abroad is not none and @data + @minutes + @texts > 0
}

// Whether one of the records is use abroad by this line, on this date.
spec fn is_line_day(usage: [Usage], line: LineNumber?, date: Date) -> Bool {
  any record in usage {
    record.is_use_abroad() and record.line_abroad == line and record.date == date
  }
}

// How many records from `first` to `last` are the first use abroad of their line and date.
pub spec fn line_days_between(usage: [Usage], first: Date, last: Date) -> Int {
  claim result >= 0

  record = usage.last() else return 0
  earlier = usage[..usage.size - 1]
  is_first = record.is_use_abroad() and not is_line_day(earlier, record.line_abroad, record.date)
  line_days_between(earlier, first, last) + Int(is_first and first <= record.date <= last)
}

spec fn Abroad.amount(self, kind: Int) -> Int {
  if kind == data_kind { @data } else if kind == minute_kind { @minutes } else { @texts }
}

// The data that was used abroad on a busy day. Past the busy days, it's 0.
pub spec fn Abroad.used_on(self, day: Int) -> Int {
  if 0 <= day < max_cycle_days { @data_after[day + 1] - @data_after[day] } else { 0 }
}

// Whether each of a cycle's busy days has the data abroad that's dated on it.
spec fn Calendar.has_days_abroad_of(self, cycle: Cycle, marked: [Usage]) -> Bool {
  @has_dates_for(cycle) and every day in 0..max_cycle_days {
    if cycle.is_busy(day) {
      cycle.abroad.used_on(day) == data_on(marked, @date_of(cycle, day))
    }
  }
}

// Whether a cycle's use abroad is part of its use, in all and in any run of its days.
pub spec fn Cycle.holds_abroad(self) -> Bool {
  @abroad.data <= @data
    and @abroad.minutes <= @minutes
    and @abroad.texts <= @texts
    and @abroad.line_days <= max_line_days
    and (@abroad.line_days > 0 or @abroad.data + @abroad.minutes + @abroad.texts == 0)
    and (@abroad.days == 0) == (@abroad.data == 0)
    and @holds_days_abroad()
}

pub spec fn Cycle.holds_days_abroad(self) -> Bool {
  opaque

  after = @abroad.data_after
  after[0] == 0
    and after[max_cycle_days] == @abroad.data
    and (every high in 0..max_cycle_days + 1 {
      every low in 0..high {
        0 <= after[high] - after[low] <= @data_after[high] - @data_after[low]
      }
    })
    and every day in 0..32 { has_bit32(@abroad.days, day) == (@abroad.used_on(day) > 0) }
}
