// A household's dated usage, added up by billing cycle and by day.

import time { Date }
import ./units { Kilobytes }

pub const max_cycle_days = 31

// One record of use, such as a call, a data session or a line's total for a day.
pub data Usage { date: Date, data: Kilobytes = 0, minutes: u32 = 0, texts: u32 = 0 }

// One month between two bills.
pub data Cycle {
  first_day: Date,
  last_day: Date,
  // How many of its days are in the month that it starts in. Any others are in the next.
  first_month_days: Int,
  // The days past the end of a short cycle stay at 0.
  data_by_day: [Kilobytes; max_cycle_days] = [0; max_cycle_days],
  data: Kilobytes = 0,
  minutes: u32 = 0,
  texts: u32 = 0,
}

// `record` is a position in the usage that was passed in.
pub type HistoryError =
  | no_cycles
  | past_year_9999
  | outside_cycles(record: Size)
  | too_much_use(record: Size)

HistoryError is Shown {
  fn text(self) -> Text {
    match self {
      :no_cycles => "a history needs at least one billing cycle"
      :past_year_9999 => "the day after the last billing cycle is past the year 9999"
      :outside_cycles(record) => "usage record {record} isn't in any of the billing cycles"
      :too_much_use(record) =>
        "usage record {record} takes its cycle past {u32.max_value()} kilobytes, minutes or texts"
    }
  }
}

pub type History { internal cycles: List<Cycle> }

// Sorts usage into `cycle_count` monthly billing cycles, the first of which starts on `first_day`.
// The records may come in any order, and any number of them may share a date.
pub fn History.new(first_day: Date, cycle_count: Int, usage: [Usage]) -> History
    fails HistoryError {
  // No use is lost, or counted twice.
  claim if succeeds {
    result.cycles.sum(cycle => cycle.data) == usage.sum(record => record.data)
      and result.cycles.sum(cycle => cycle.minutes) == usage.sum(record => record.minutes)
      and result.cycles.sum(cycle => cycle.texts) == usage.sum(record => record.texts)
  }

  var cycles = empty_cycles(first_day, cycle_count)
  for at, record in usage {
    invariant cycles.sum(cycle => cycle.data) == usage[..at].sum(done => done.data)
    invariant cycles.sum(cycle => cycle.minutes) == usage[..at].sum(done => done.minutes)

    // The prover can find this one by itself, but it belongs with the other two.
    invariant cycles.sum(cycle => cycle.texts) == usage[..at].sum(done => done.texts)

    (index, day) = locate(cycles, record.date) else fail HistoryError.outside_cycles(at)
    if not cycles[index].add(day, record) { fail HistoryError.too_much_use(at) }
  }

  History { cycles }
}

fn empty_cycles(first_day: Date, count: Int) -> List<Cycle> {
  claim if succeeds {
    every cycle in result { cycle.data == 0 and cycle.minutes == 0 and cycle.texts == 0 }
  }

  if count < 1 { fail HistoryError.no_cycles }

  var cycles = List<Cycle>(), start = first_day
  for months in 1..=count {
    // Counting from the first day brings a cycle back to the 31st after a short month.
    next = first_day.plus_months(months) else fail HistoryError.past_year_9999
    last_day = next.plus_days(-1) else panic("a cycle starts before the next one does")
    first_month_days = time.days_in_month(start.year, start.month) - start.day + 1
    cycles.push(Cycle { first_day: start, last_day, first_month_days })
    start = next
  }

  cycles
}

// Returns the cycle that a date is in, and the day of that cycle, both counted from 0.
fn locate(cycles: [Cycle], date: Date) -> (Int, Int)? {
  first_day = cycles[0].first_day

  // One cycle starts in each month, so the date is in its own month's cycle or in the one before.
  month = (date.year - first_day.year) * 12 + date.month - first_day.month
  if cycles.get(month) is some(cycle) and date.day >= cycle.first_day.day {
    return (month, date.day - cycle.first_day.day)
  }

  before = try cycles.get(month - 1)
  if date > before.last_day { return none }
  (month - 1, before.first_month_days + date.day - 1)
}

// Returns the date of one of the cycle's days, counted from 0. It's much quicker than `plus_days`.
pub fn Cycle.date_of(self, day: Int) -> Date {
  if day < @first_month_days { return Date { ..@first_day, day: @first_day.day + day } }
  Date { ..@last_day, day: day - @first_month_days + 1 }
}

// Returns false if a total would be too large.
fn Cycle.add(edit self, day: Int, record: Usage) -> Bool {
  @data = @data.checked_add(record.data) else return false
  @minutes = @minutes.checked_add(record.minutes) else return false
  @texts = @texts.checked_add(record.texts) else return false
  @data_by_day[day] += record.data
  true
}
