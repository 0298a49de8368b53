// A household's dated usage, added up by billing cycle and by day.

part proofs/calendar

import time { Date }
import ./units { Kilobytes, excess }

pub const max_cycle_days = 31

// That's every month that a Date can be in.
pub const max_cycles = 120_000

// One record of use, such as a call, a data session or a line's total for a day.
pub data Usage { date: Date, data: Kilobytes = 0, minutes: u32 = 0, texts: u32 = 0 }

// One month between two bills.
//
// Its busy days are those on which any data was used. They're numbered from the last one back, so a
// plan that runs out is short on busy days 0 to n, for some n.
pub data Cycle {
  first_day: Date,
  last_day: Date,
  // Where its days start in the history's `dates`.
  start: Size,
  data: Kilobytes = 0,
  minutes: u32 = 0,
  texts: u32 = 0,
  // The data that was used after each busy day. Past the busy days, it's all of the cycle's.
  data_after: [Kilobytes; max_cycle_days + 1] = [0; max_cycle_days + 1],
  // Which day of the cycle each busy day is, counted from 0.
  busy_days: [u8; max_cycle_days + 1] = [0; max_cycle_days + 1],
}

// `record` is a position in the usage that was passed in.
pub type HistoryError =
  | no_cycles
  | past_year_9999
  | outside_cycles(record: Size)
  | too_much_use(record: Size)

HistoryError is Shown {
  fn text(self) -> Text {
    match self {
      :no_cycles => "a history needs at least one billing cycle"
      :past_year_9999 => "the day after the last billing cycle is past the year 9999"
      :outside_cycles(record) => "usage record {record} isn't in any of the billing cycles"
      :too_much_use(record) =>
        "usage record {record} takes its cycle past {u32.max_value()} kilobytes, minutes or texts"
    }
  }
}

pub data Calendar {
  cycles: List<Cycle>,
  // Every day of every cycle. Copying a run of them is much quicker than making it.
  dates: List<Date>,
}

pub type History { internal calendar: Frozen<Calendar> }

// The day of `date`'s month on which a cycle starts, in a history that begins on `origin`.
spec fn billing_day(origin: Date, date: Date) -> Int {
  min(origin.day, time.month_length(date.year, date.month))
}

// Which of that history's cycles a date is in, counted from 0.
spec fn cycle_of(origin: Date, date: Date) -> Int {
  months = (date.year - origin.year) * 12 + date.month - origin.month
  if date.day < billing_day(origin, date) { months - 1 } else { months }
}

// Records are added up in a slot for each date. Every month has the same number of slots, so that
// finding one needs no calendar, and the slots of dates that don't exist stay empty.
const slots_per_month = 32

// A cycle has the most slots when it runs from February 28 to March 30.
const max_cycle_slots = 35

// A date's data, minutes and texts. The fourth number only pads it to the size of a vector.
type Slot = [u32; 4]

// How many records ahead to ask for, since a household's are seldom in the cache.
const lookahead = 144

// Three records are about two cache lines, which is what one prefetch asks for.
const records_per_fetch = 3

// Sorts usage into `cycle_count` monthly billing cycles, the first of which starts on `first_day`.
// The records may come in any order, and any number of them may share a date.
pub fn History.new(first_day: Date, cycle_count: Int, usage: [Usage]) -> History
    fails HistoryError {
  // No use is lost, or counted twice.
  tested claim if succeeds {
    result.calendar.cycles.sum(cycle => cycle.data) == usage.sum(record => record.data)
      and result.calendar.cycles.sum(cycle => cycle.minutes) == usage.sum(record => record.minutes)
      and result.calendar.cycles.sum(cycle => cycle.texts) == usage.sum(record => record.texts)
  }

  var calendar = empty_calendar(first_day, cycle_count, usage)
  if not fill(edit calendar.cycles, usage) {
    fail first_fault(calendar.cycles, usage) else panic("only a record can be at fault")
  }

  // A slot that overflowed looks like one that's exactly full, so only the records can tell.
  if calendar.cycles.any(Cycle.is_full) and first_fault(calendar.cycles, usage) is some(fault) {
    fail fault
  }

  History { calendar: Frozen.of(calendar) }
}

// The first records of `usage` are fetched from memory meanwhile, a few with each cycle.
fn empty_calendar(first_day: Date, count: Int, usage: [Usage]) -> Calendar {
  claim succeeds == (count > 0 and first_day.plus_months(count) is not none)
  claim if succeeds {
    result.cycles.size == count and are_months(first_day, result.cycles)
  }

  claim if succeeds {
    every cycle in result.cycles { cycle.is_listed_in(result.dates) }
  }

  if count < 1 { fail HistoryError.no_cycles }
  end = first_day.plus_months(count) else fail HistoryError.past_year_9999

  var cycles = List<Cycle>(), dates = List<Date>(), first = first_day
  cycles.reserve_exact(count)
  dates.reserve_exact(time.days_between(first_day, end))
  for at in 0..count {
    invariant month_number(first) == month_number(first_day) + at
    invariant first.day == billing_day(first_day, first)
    invariant cycles.size == at and are_months(first_day, cycles)
    invariant every cycle in cycles { cycle.is_listed_in(dates) }

    for fetch in 0..4 { usage.prefetch((4 * at + fetch) * records_per_fetch) }

    (year, month) = if first.month == 12 {
      (first.year + 1, 1)
    } else {
      (first.year, first.month + 1)
    }

    // Counting from the first day brings a cycle back to the 31st after a short month.
    next = Date { year, month, day: min(first_day.day, time.days_in_month(year, month)) }
    start = dates.size
    spec earlier = dates
    for day in first.day..=time.days_in_month(first.year, first.month) {
      invariant dates.size == start + day - first.day and dates[..start] == earlier
      invariant every i in start..dates.size { slot_of(dates[i]) == slot_of(first) + i - start }

      dates.push(Date { ..first, day })
    }

    for day in 1..next.day {
      invariant dates.size == start + days_before_gap(first) + day - 1 and dates[..start] == earlier
      invariant every i in start..dates.size {
        slot_of(dates[i]) == slot_of(first) + slot_for_day(first, i - start)
      }

      dates.push(Date { ..next, day })
    }

    cycles.push(Cycle { first_day: first, last_day: dates[dates.size - 1], start })
    first = next
  }

  Calendar { cycles, dates }
}

inline fn slot_of(date: Date) -> Int { (date.year * 12 + date.month) * slots_per_month + date.day }

// Puts the usage in the cycles. Returns false if a record is outside them, or a total is too large.
simd fn fill(edit cycles: [Cycle], usage: [Usage]) -> Bool {
  require cycles.size > 0

  first_slot = slot_of(cycles[0].first_day)
  slot_count = slot_of(cycles[cycles.size - 1].last_day) - first_slot + 1
  var slots = List<Slot>.filled(slot_count, [0; 4])
  if not add_up(usage, first_slot, edit slots) { return false }

  for edit cycle in cycles {
    start = slot_of(cycle.first_day) - first_slot
    end = slot_of(cycle.last_day) - first_slot + 1
    if not cycle.fill(slots[start..end]) { return false }
  }

  true
}

// Returns false if a record has no slot.
inline fn add_up(usage: [Usage], first_slot: Int, edit slots: [Slot]) -> Bool {
  var at: Size = 0
  while at + records_per_fetch <= usage.size {
    usage.prefetch(at + lookahead)
    for k in 0..records_per_fetch {
      if not add(usage[at + k], first_slot, edit slots) { return false }
    }

    at += records_per_fetch
  }

  usage[at..].all(record => add(record, first_slot, edit slots))
}

inline fn add(record: Usage, first_slot: Int, edit slots: [Slot]) -> Bool {
  edit slot = slots.get(slot_of(record.date) - first_slot) else return false
  amounts = [record.data, record.minutes, record.texts, 0]
  for k in 0..4 { slot[k] = slot[k].saturating_add(amounts[k]) }
  true
}

// Returns false if a total is too large.
inline fn Cycle.fill(edit self, slots: [Slot]) -> Bool {
  require slots.size <= max_cycle_slots

  var totals = [u64(0); 4]
  for slot in slots {
    for k in 0..4 { totals[k] += slot[k] }
  }

  @data = u32.of(totals[0]) else return false
  @minutes = u32.of(totals[1]) else return false
  @texts = u32.of(totals[2]) else return false

  // An idle day is written too, and then written over, which saves a branch.
  @data_after.fill(@data)
  var busy: Size = 0, after: u32 = 0
  for slot in reverse slots {
    @data_after[busy] = after
    after += slot[0]
    busy += Int(slot[0] > 0)
  }

  @number_busy_days(slots, busy)
  true
}

inline fn Cycle.number_busy_days(edit self, slots: [Slot], count: Size) {
  days_in_month = time.days_in_month(@first_day.year, @first_day.month)
  first_month_days = days_in_month - @first_day.day + 1

  // These slots lie between the cycle's two months, and have no dates.
  gap = if slots.size > first_month_days { slots_per_month - days_in_month } else { 0 }

  // Most households use some data every day.
  if count == slots.size - gap {
    last = u8(count - 1)
    for day in 0..max_cycle_days + 1 { @busy_days[day] = max(last, u8(day)) - u8(day) }
    return
  }

  var busy: Size = 0
  for at, slot in reverse slots {
    @busy_days[busy] = u8(if at < first_month_days + gap { at } else { at - gap })
    busy += Int(slot[0] > 0)
  }
}

fn Cycle.is_full(self) -> Bool { max(@data, max(@minutes, @texts)) == u32.max_value() }

// Returns what's wrong with the first record that can't be added, if there is one.
fn first_fault(cycles: [Cycle], usage: [Usage]) -> HistoryError? {
  var totals = List.filled(cycles.size, [0; 3])
  for at, record in usage {
    index = cycles.partition_point(cycle => cycle.last_day < record.date)
    if index == cycles.size or record.date < cycles[0].first_day { return :outside_cycles(at) }

    amounts = [record.data, record.minutes, record.texts]
    for k, amount in amounts { totals[index][k] += amount }
    if totals[index].any(total => total > u32.max_value()) { return :too_much_use(at) }
  }

  none
}

// Returns how much of the cycle's last `amount` kilobytes was used on each busy day.
pub inline fn Cycle.spread(self, amount: Kilobytes) -> [Kilobytes; max_cycle_days + 1] {
  after = @data_after
  var parts = [u32(0); max_cycle_days + 1]
  for day in 0..max_cycle_days + 1 {
    parts[day] = excess(min(after[min(day + 1, max_cycle_days)], amount), after[day])
  }

  parts
}

// Returns the dates of a cycle's busy days whose bits are set, in order.
pub inline fn Calendar.dates_of(self, cycle: Cycle, day_bits: u32) -> List<Date> {
  if day_bits == 0 { return [] }

  count = day_bits.count_ones()
  first = cycle.start + cycle.busy_days[day_bits.bit_width() - 1]
  last = cycle.start + cycle.busy_days[day_bits.trailing_zeros()]
  if last == first + count - 1 { return copy @dates[first..first + count] }

  var rest = day_bits
  List.filled_by(count, _ => {
    busy_day = rest.bit_width() - 1
    rest ^= u32(1) << busy_day
    @dates[cycle.start + cycle.busy_days[busy_day]]
  })
}
