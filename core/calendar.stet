// A history's cycles and their dates, as the bills and the lanes read them.

part of history

pub const max_cycle_days = 31

// One month between two bills. Its amounts count use at home and abroad together.
//
// Its busy days are those on which any data was used. They're numbered from the last one back, so a
// plan that runs out is short on busy days 0 to n, for some n.
pub data Cycle {
  first_day: Date,
  last_day: Date,
  // Where its days start in the history's `dates`.
  start: Size,
  data: Kilobytes = 0,
  minutes: u32 = 0,
  texts: u32 = 0,
  // The data that was used after each busy day. Past the busy days, it's all of the cycle's.
  data_after: [Kilobytes; max_cycle_days + 1] = [0; max_cycle_days + 1],
  // Which day of the cycle each busy day is, counted from 0.
  busy_days: [u8; max_cycle_days + 1] = [0; max_cycle_days + 1],
  abroad: Abroad = Abroad {},
}

pub data Calendar {
  schedule: Schedule,
  cycles: List<Cycle>,
  // Every day of every cycle. Copying a run of them is much quicker than making it.
  dates: List<Date>,
  // Whether any data, minute or text was used abroad.
  was_abroad: Bool = false,
}

// Lays out the cycles, with no use in them yet. The first records of `usage` are fetched from
// memory meanwhile, a few with each cycle.
fn empty_calendar(schedule: Schedule, count: Int, usage: [Usage]) -> Calendar {
  proved require schedule.first_day.day == start_day(schedule, schedule.first_day)
  claim succeeds == (count > 0 and schedule.first_day.plus_months(count) is not none)
  claim if succeeds {
    result.schedule == schedule
      and result.cycles.size == count
      and are_months(schedule, result.cycles)
  }

  claim if succeeds {
    every cycle in result.cycles {
      cycle.is_listed_in(result.dates) and cycle.abroad == Abroad {}
    }
  }

  first_day = schedule.first_day
  if count < 1 { fail HistoryError.no_cycles }
  end = first_day.plus_months(count) else fail HistoryError.past_year_9999

  var cycles = List<Cycle>(), dates = List<Date>(), first = first_day
  cycles.reserve_exact(count)
  dates.reserve_exact(time.days_between(first_day, end.with_day(schedule.billing_day)))
  for at in 0..count {
    invariant month_number(first) == month_number(first_day) + at
    invariant first.day == start_day(schedule, first)
    invariant cycles.size == at and are_months(schedule, cycles)
    invariant every cycle in cycles { cycle.is_listed_in(dates) and cycle.abroad == Abroad {} }

    for fetch in 0..4 { usage.prefetch((4 * at + fetch) * records_per_fetch) }

    (year, month) = if first.month == 12 {
      (first.year + 1, 1)
    } else {
      (first.year, first.month + 1)
    }

    // A cycle goes back to the billing day after a month that's too short for it.
    next = Date { year, month, day: min(schedule.billing_day, time.days_in_month(year, month)) }
    start = dates.size
    spec earlier = dates
    for day in first.day..=time.days_in_month(first.year, first.month) {
      invariant dates.size == start + day - first.day and dates[..start] == earlier

      dates.push(Date { ..first, day })
    }

    for day in 1..next.day {
      invariant every i in start..dates.size {
        slot_of(dates[i]) == slot_of(first) + slot_for_day(first, i - start)
      }

      dates.push(Date { ..next, day })
    }

    cycles.push(Cycle { first_day: first, last_day: dates[dates.size - 1], start })
    first = next
  }

  Calendar { schedule, cycles, dates }
}
