// A household's dated usage, added up by billing cycle and by day. This file has what a caller
// passes in and gets back, and why a history is refused.

part abroad, calendar, history_specs, lookups, slots
part proofs/abroad, proofs/calendar, proofs/days, proofs/filled, proofs/totals

import masks
import time { Date }
import ./schedule { Schedule, cycle_of, ends_cycle, is_span, max_cycles, month_number, start_day }
import ./units { Kilobytes, LineNumber, excess }

// One record of use, such as a call, a data session or a line's total for a day. It holds at most
// one day's use, since a longer total would hide slow days and day passes.
pub data Usage {
  date: Date,
  data: Kilobytes = 0,
  minutes: u32 = 0,
  texts: u32 = 0,
  // For use abroad, this is the line that used it. It's none for use at home.
  line_abroad: LineNumber? = none,
}

// `record` is a position in the usage that was passed in.
pub type HistoryError =
  | not_a_billing_day
  | no_cycles
  | past_year_9999
  | outside_cycles(record: Size)
  | too_much_use(record: Size)
  | unfinished_cycle

HistoryError is Shown {
  fn text(self) -> Text {
    match self {
      :not_a_billing_day => "the history's first day isn't the billing day of its month"
      :no_cycles => "a history needs at least one billing cycle"
      :past_year_9999 => "the day after the last billing cycle is past the year 9999"
      :outside_cycles(record) => "usage record {record} isn't in any of the billing cycles"
      :too_much_use(record) =>
        "usage record {record} takes its cycle past {u32.max_value()} kilobytes, minutes or texts"
      :unfinished_cycle => "the last billing cycle ends after the last day that the records cover"
    }
  }
}

pub type History { internal readonly calendar: Frozen<Calendar> }
  claim @calendar.value.is_sound() and @calendar.value.keeps_its_schedule()

// Sorts usage into `cycle_count` monthly billing cycles, the first of which starts on `first_day`.
// The records may come in any order, and any number of them may share a date.
//
// `billing_day` is the household's own, which `first_day` doesn't always tell. One that's billed on
// the 31st has a cycle that starts on April 30.
//
// `covered_through` is the last day that the records cover in full. The days after it would look
// like days with no use, so the last cycle has to end by then.
pub fn History.new(
  first_day: Date,
  cycle_count: Int,
  usage: [Usage],
  billing_day: time.Day,
  covered_through: Date,
) -> History fails HistoryError {
  spec billed = Schedule { first_day, billing_day }
  claim if succeeds { result.is_of(usage, billed, cycle_count) }
  claim if succeeds {
    every cycle in result.calendar.cycles { cycle.last_day <= covered_through }
  }

  // No history is refused without cause, and an unfinished cycle is the last reason that's given.
  spec is_valid = is_well_formed(usage, billed, cycle_count)
  spec is_over = are_over(billed, cycle_count, covered_through)
  claim succeeds == (is_valid and is_over)
  claim (fails HistoryError.unfinished_cycle) == (is_valid and not is_over)

  schedule = Schedule { first_day, billing_day }
  if first_day != first_day.with_day(billing_day) { fail HistoryError.not_a_billing_day }

  var calendar = empty_calendar(schedule, cycle_count, usage)
  fill_or_refuse(edit calendar.cycles, usage, proof_only(schedule))
  if calendar.cycles[cycle_count - 1].last_day > covered_through {
    fail HistoryError.unfinished_cycle
  }

  calendar.was_abroad = calendar.cycles.any(cycle => cycle.abroad.line_days > 0)
  proof calendar_is_of_usage(calendar, usage)
  History { calendar: Frozen.of(calendar) }
}

// Puts the usage in the cycles, or fails for the first record that doesn't go in.
inline fn fill_or_refuse(edit cycles: [Cycle], usage: [Usage], schedule: ProofOnly<Schedule>)
    fails HistoryError {
  require cycles.size > 0
  proved require are_months(schedule, cycles), every cycle in cycles { cycle.abroad == Abroad {} }
  claim cycles.size == old cycles.size
  claim every n, cycle in cycles { cycle.has_dates_of((old cycles)[n]) }
  claim succeeds == fits(usage, schedule, cycles.size), not (fails HistoryError.unfinished_cycle)
  claim if succeeds { are_filled(cycles, schedule, usage) }

  if not fill(edit cycles, usage, schedule) {
    fail first_fault(cycles, usage, schedule) else panic("only a record can be at fault")
  }

  // A slot that overflowed looks like one that's exactly full, so only the records can tell.
  if cycles.any(Cycle.is_full) and first_fault(cycles, usage, schedule) is some(fault) {
    fail fault
  }
}

fn Cycle.is_full(self) -> Bool { max(@data, max(@minutes, @texts)) == u32.max_value() }

// Returns what's wrong with the first record that can't be added, if there is one.
fn first_fault(cycles: [Cycle], usage: [Usage], schedule: ProofOnly<Schedule>) -> HistoryError? {
  require cycles.size > 0
  proved require are_months(schedule, cycles)
  claim (result is none) == fits(usage, schedule, cycles.size)
  claim result is not some(:unfinished_cycle)

  var totals = List.filled(cycles.size, [0; 3])
  for at, record in usage {
    invariant every done in 0..at { 0 <= cycle_of(schedule, usage[done].date) < cycles.size }
    invariant every n in 0..cycles.size {
      every kind in 0..kinds {
        totals[n][kind] == used_in_cycle(usage[..at], kind, schedule, n) <= most
      }
    }

    // Cycles are in date order, so the search finds the record's own.
    prove every n, cycle in cycles {
      (cycle.last_day < record.date) == (n < cycle_of(schedule, record.date))
    }

    index = cycles.partition_point(cycle => cycle.last_day < record.date)
    if index == cycles.size or record.date < cycles[0].first_day { return :outside_cycles(at) }

    prove index == cycle_of(schedule, record.date)
    amounts = [record.data, record.minutes, record.texts]
    for k, amount in amounts { totals[index][k] += amount }
    prove every kind in 0..kinds {
      totals[index][kind]
        == used_in_cycle(usage[..at + 1], kind, schedule, index)
        <= used_in_cycle(usage, kind, schedule, index)
    }

    if totals[index].any(total => total > u32.max_value()) { return :too_much_use(at) }
  }

  none
}
