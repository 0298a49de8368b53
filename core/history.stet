// A household's dated usage, added up by billing cycle and by day.

part abroad
part proofs/abroad, proofs/calendar, proofs/days, proofs/totals

import masks
import time { Date }
import ./schedule { Schedule, cycle_of, ends_cycle, is_span, max_cycles, month_number, start_day }
import ./units { Kilobytes, LineNumber, excess }

pub const max_cycle_days = 31

// One record of use, such as a call, a data session or a line's total for a day. It holds at most
// one day's use, since a longer total would hide slow days and day passes.
pub data Usage {
  date: Date,
  data: Kilobytes = 0,
  minutes: u32 = 0,
  texts: u32 = 0,
  // For use abroad, this is the line that used it. It's none for use at home.
  line_abroad: LineNumber? = none,
}

// One month between two bills. Its amounts count use at home and abroad together.
//
// Its busy days are those on which any data was used. They're numbered from the last one back, so a
// plan that runs out is short on busy days 0 to n, for some n.
pub data Cycle {
  first_day: Date,
  last_day: Date,
  // Where its days start in the history's `dates`.
  start: Size,
  data: Kilobytes = 0,
  minutes: u32 = 0,
  texts: u32 = 0,
  // The data that was used after each busy day. Past the busy days, it's all of the cycle's.
  data_after: [Kilobytes; max_cycle_days + 1] = [0; max_cycle_days + 1],
  // Which day of the cycle each busy day is, counted from 0.
  busy_days: [u8; max_cycle_days + 1] = [0; max_cycle_days + 1],
  abroad: Abroad = Abroad {},
}

// `record` is a position in the usage that was passed in.
pub type HistoryError =
  | not_a_billing_day
  | no_cycles
  | past_year_9999
  | outside_cycles(record: Size)
  | too_much_use(record: Size)
  | unfinished_cycle

HistoryError is Shown {
  fn text(self) -> Text {
    match self {
      :not_a_billing_day => "the history's first day isn't the billing day of its month"
      :no_cycles => "a history needs at least one billing cycle"
      :past_year_9999 => "the day after the last billing cycle is past the year 9999"
      :outside_cycles(record) => "usage record {record} isn't in any of the billing cycles"
      :too_much_use(record) =>
        "usage record {record} takes its cycle past {u32.max_value()} kilobytes, minutes or texts"
      :unfinished_cycle => "the last billing cycle ends after the last day that the records cover"
    }
  }
}

pub data Calendar {
  schedule: Schedule,
  cycles: List<Cycle>,
  // Every day of every cycle. Copying a run of them is much quicker than making it.
  dates: List<Date>,
  // Whether any data, minute or text was used abroad.
  was_abroad: Bool = false,
}

pub type History { internal readonly calendar: Frozen<Calendar> }
  claim @calendar.value.is_sound() and @calendar.value.keeps_its_schedule()

pub spec fn History.was_abroad(self) -> Bool { @calendar.value.was_abroad }

pub spec fn Cycle.is_busy(self, day: Int) -> Bool {
  0 <= day <= max_cycle_days and @data_after[day] < @data
}

// The data that was used on a busy day. Past the busy days, it's 0.
pub spec fn Cycle.used_on(self, day: Int) -> Int {
  if 0 <= day < max_cycle_days { @data_after[day + 1] - @data_after[day] } else { 0 }
}

// Whether `data_after` rises from 0 with each busy day, until it has all of the cycle's data.
pub spec fn Cycle.is_in_order(self) -> Bool {
  @data_after[0] == 0
    and @data_after[max_cycle_days] == @data
    and every high in 0..max_cycle_days + 1 {
      every low in 0..high {
        @data_after[low] < @data_after[high] or @data_after[low] == @data_after[high] == @data
      }
    }
}

pub spec fn Calendar.has_dates_for(self, cycle: Cycle) -> Bool {
  every day in 0..max_cycle_days + 1 {
    if cycle.is_busy(day) { cycle.start + cycle.busy_days[day] < @dates.size }
  }
}

// The other modules rely only on this and the next.
pub spec fn Calendar.is_sound(self) -> Bool {
  1 <= @cycles.size <= max_cycles
    and every cycle in @cycles {
      cycle.is_in_order() and cycle.holds_abroad() and @has_dates_for(cycle)
    }
    and (@was_abroad or every cycle in @cycles { cycle.abroad.line_days == 0 })
}

pub spec fn Calendar.keeps_its_schedule(self) -> Bool {
  every n, cycle in @cycles { ends_cycle(@schedule, n, cycle.last_day) }
}

spec fn Calendar.date_of(self, cycle: Cycle, day: Int) -> Date {
  require @has_dates_for(cycle), cycle.is_busy(day)

  @dates[cycle.start + cycle.busy_days[day]]
}

// Whether a cycle's busy days are dates in it, latest first, and each has that date's data.
spec fn Calendar.has_days_of(self, cycle: Cycle, usage: [Usage]) -> Bool {
  @has_dates_for(cycle) and every day in 0..max_cycle_days {
    if cycle.is_busy(day) {
      date = @date_of(cycle, day)
      cycle.first_day <= date <= cycle.last_day
        and (day == 0 or cycle.is_busy(day - 1) and date < @date_of(cycle, day - 1))
        and cycle.used_on(day) == data_on(usage, date)
    }
  }
}

spec fn data_on(usage: [Usage], date: Date) -> Int {
  usage.sum(record => if record.date == date { record.data } else { 0 })
}

// Claims number the three kinds of use as slots do: data, minutes and then texts.
const kinds = 3

// The most of each that a cycle can have.
const most = u32.max_value()

spec fn Usage.amount(self, kind: Int) -> Int {
  if kind == 0 { @data } else if kind == 1 { @minutes } else { @texts }
}

spec fn Cycle.amount(self, kind: Int) -> Int {
  if kind == 0 { @data } else if kind == 1 { @minutes } else { @texts }
}

spec fn used_in_cycle(usage: [Usage], kind: Int, schedule: Schedule, n: Int) -> Int {
  usage.sum(record => if cycle_of(schedule, record.date) == n { record.amount(kind) } else { 0 })
}

// Whether each record is in one of the cycles, and none of those has too much.
spec fn fits(usage: [Usage], schedule: Schedule, cycle_count: Int) -> Bool {
  (every record in usage { 0 <= cycle_of(schedule, record.date) < cycle_count })
    and every n in 0..cycle_count {
      every kind in 0..kinds { used_in_cycle(usage, kind, schedule, n) <= most }
    }
}

// Records are added up in a slot for each date. Every month has the same number of slots, so that
// finding one needs no calendar, and the slots of dates that don't exist stay empty.
const slots_per_month = 32

// A cycle has the most slots when it runs from February 28 to March 30.
const max_cycle_slots = 35

// A date's data, minutes and texts. The fourth number only pads it to the size of a vector.
type Slot = [u32; 4]

// How many records ahead to ask for, since a household's are seldom in the cache.
const lookahead = 144

// Three records are about two cache lines, which is what one prefetch asks for.
const records_per_fetch = 3

// Sorts usage into `cycle_count` monthly billing cycles, the first of which starts on `first_day`.
// The records may come in any order, and any number of them may share a date.
//
// `billing_day` is the household's own, which `first_day` doesn't always tell. One that's billed on
// the 31st has a cycle that starts on April 30.
//
// `covered_through` is the last day that the records cover in full. The days after it would look
// like days with no use, so the last cycle has to end by then.
pub fn History.new(
  first_day: Date,
  cycle_count: Int,
  usage: [Usage],
  billing_day: time.Day,
  covered_through: Date,
) -> History fails HistoryError {
  spec billed = Schedule { first_day, billing_day }

  // No use is lost, or counted twice.
  claim if succeeds {
    result.calendar.cycles.sum(cycle => cycle.data) == usage.sum(record => record.data)
      and result.calendar.cycles.sum(cycle => cycle.minutes) == usage.sum(record => record.minutes)
      and result.calendar.cycles.sum(cycle => cycle.texts) == usage.sum(record => record.texts)
  }

  // Each cycle is a billing month, and has the use that's dated in it.
  claim if succeeds {
    result.calendar.cycles.size == cycle_count
      and result.calendar.schedule == billed
      and are_months(billed, result.calendar.cycles)
      and every n, cycle in result.calendar.cycles {
        every kind in 0..kinds { cycle.amount(kind) == used_in_cycle(usage, kind, billed, n) }
      }
  }

  // Each kilobyte is on its own day.
  claim if succeeds {
    every cycle in result.calendar.cycles { result.calendar.value.has_days_of(cycle, usage) }
  }

  // The same goes for the part that was abroad, where each line counts once for each day.
  claim if succeeds {
    marked = from_abroad(usage)
    every n, cycle in result.calendar.cycles {
      (every kind in 0..kinds {
        cycle.abroad.amount(kind) == used_in_cycle(marked, kind, billed, n)
      })
        and cycle.abroad.line_days == line_days_between(usage, cycle.first_day, cycle.last_day)
        and result.calendar.value.has_days_abroad_of(cycle, marked)
    }
  }

  claim if succeeds {
    result.was_abroad() == any record in usage { record.is_use_abroad() }
  }

  // No cycle ends after the records do.
  claim if succeeds {
    every cycle in result.calendar.cycles { cycle.last_day <= covered_through }
  }

  // No history is refused without cause, and an unfinished cycle is the last reason that's given.
  spec is_well_formed = cycle_count > 0
    and first_day.day == start_day(billed, first_day)
    and first_day.plus_months(cycle_count) is not none
    and fits(usage, billed, cycle_count)
  spec is_over = cycle_of(billed, covered_through) >= cycle_count
    or ends_cycle(billed, cycle_count - 1, covered_through)
  claim succeeds == (is_well_formed and is_over)
  claim (fails HistoryError.unfinished_cycle) == (is_well_formed and not is_over)

  schedule = Schedule { first_day, billing_day }
  if first_day != first_day.with_day(schedule.billing_day) { fail HistoryError.not_a_billing_day }

  var calendar = empty_calendar(schedule, cycle_count, usage)
  if not fill(edit calendar.cycles, usage, proof_only(schedule)) {
    fail first_fault(calendar.cycles, usage, proof_only(schedule))
      else panic("only a record can be at fault")
  }

  // A slot that overflowed looks like one that's exactly full, so only the records can tell.
  if calendar.cycles.any(Cycle.is_full)
      and first_fault(calendar.cycles, usage, proof_only(schedule)) is some(fault) {
    fail fault
  }

  if calendar.cycles[cycle_count - 1].last_day > covered_through {
    fail HistoryError.unfinished_cycle
  }

  calendar.was_abroad = calendar.cycles.any(cycle => cycle.abroad.line_days > 0)
  proof {
    prove fits(usage, schedule, cycle_count)
    prove every n, cycle in calendar.cycles { cycle.is_listed_in(calendar.dates) }
    prove every n, cycle in calendar.cycles { calendar.has_days_of(cycle, usage) } by {
      slots_are_days(calendar, usage, schedule, n, cycle)
    }

    prove every kind in 0..kinds {
      calendar.cycles.sum(cycle => cycle.amount(kind)) == usage.sum(record => record.amount(kind))
    } by {
      cycles_add_up(calendar.cycles, schedule, usage, kind)
    }

    prove every n, cycle in calendar.cycles {
      (every kind in 0..kinds {
        cycle.abroad.amount(kind) == used_in_cycle(from_abroad(usage), kind, schedule, n)
      }) and calendar.has_days_abroad_of(cycle, from_abroad(usage))
    } by {
      slots_abroad_are_days(calendar, usage, schedule, n, cycle)
    }

    prove every n, cycle in calendar.cycles {
      cycle.abroad.line_days == line_days_between(usage, cycle.first_day, cycle.last_day)
    } by {
      only_marked_records_count(usage, cycle.first_day, cycle.last_day)
    }

    prove every n, cycle in calendar.cycles {
      (cycle.abroad.line_days > 0) == any record in usage {
        record.is_use_abroad() and cycle_of(schedule, record.date) == n
      }
    } by {
      any_use_is_a_line_day(usage, schedule, n, cycle.first_day, cycle.last_day)
    }

    prove every record in usage {
      if record.is_use_abroad() {
        calendar.cycles[cycle_of(schedule, record.date)].abroad.line_days > 0
      }
    }

    prove calendar.cycles.sum(cycle => cycle.amount(0)) == usage.sum(record => record.amount(0))
    prove calendar.cycles.sum(cycle => cycle.amount(1)) == usage.sum(record => record.amount(1))
    prove calendar.cycles.sum(cycle => cycle.amount(2)) == usage.sum(record => record.amount(2))
  }

  History { calendar: Frozen.of(calendar) }
}

// The first records of `usage` are fetched from memory meanwhile, a few with each cycle.
fn empty_calendar(schedule: Schedule, count: Int, usage: [Usage]) -> Calendar {
  proved require schedule.first_day.day == start_day(schedule, schedule.first_day)
  claim succeeds == (count > 0 and schedule.first_day.plus_months(count) is not none)
  claim if succeeds {
    result.schedule == schedule
      and result.cycles.size == count
      and are_months(schedule, result.cycles)
  }

  claim if succeeds {
    every cycle in result.cycles {
      cycle.is_listed_in(result.dates) and cycle.abroad == Abroad {}
    }
  }

  first_day = schedule.first_day
  if count < 1 { fail HistoryError.no_cycles }
  end = first_day.plus_months(count) else fail HistoryError.past_year_9999

  var cycles = List<Cycle>(), dates = List<Date>(), first = first_day
  cycles.reserve_exact(count)
  dates.reserve_exact(time.days_between(first_day, end.with_day(schedule.billing_day)))
  for at in 0..count {
    invariant month_number(first) == month_number(first_day) + at
    invariant first.day == start_day(schedule, first)
    invariant cycles.size == at and are_months(schedule, cycles)
    invariant every cycle in cycles { cycle.is_listed_in(dates) and cycle.abroad == Abroad {} }

    for fetch in 0..4 { usage.prefetch((4 * at + fetch) * records_per_fetch) }

    (year, month) = if first.month == 12 {
      (first.year + 1, 1)
    } else {
      (first.year, first.month + 1)
    }

    // A cycle goes back to the billing day after a month that's too short for it.
    next = Date { year, month, day: min(schedule.billing_day, time.days_in_month(year, month)) }
    start = dates.size
    spec earlier = dates
    for day in first.day..=time.days_in_month(first.year, first.month) {
      invariant dates.size == start + day - first.day and dates[..start] == earlier

      dates.push(Date { ..first, day })
    }

    for day in 1..next.day {
      invariant every i in start..dates.size {
        slot_of(dates[i]) == slot_of(first) + slot_for_day(first, i - start)
      }

      dates.push(Date { ..next, day })
    }

    cycles.push(Cycle { first_day: first, last_day: dates[dates.size - 1], start })
    first = next
  }

  Calendar { schedule, cycles, dates }
}

inline fn slot_of(date: Date) -> Int { (date.year * 12 + date.month) * slots_per_month + date.day }

// Puts the usage in the cycles. Returns false if a record is outside them, or a total is too large.
simd fn fill(edit cycles: [Cycle], usage: [Usage], schedule: ProofOnly<Schedule>) -> Bool {
  require cycles.size > 0
  proved require are_months(schedule, cycles), every cycle in cycles { cycle.abroad == Abroad {} }
  claim cycles.size == old cycles.size
  claim every n, cycle in cycles { cycle.has_dates_of((old cycles)[n]) }
  claim if result {
    (every record in usage { 0 <= cycle_of(schedule, record.date) < cycles.size })
      and every n, cycle in cycles { cycle.is_filled(schedule, n, usage) }
      and every n, cycle in cycles { cycle.is_filled_abroad(schedule, n, from_abroad(usage)) }
  }

  claim result or not fits(usage, schedule, cycles.size)

  first_slot = slot_of(cycles[0].first_day)
  slot_count = slot_of(cycles[cycles.size - 1].last_day) - first_slot + 1
  var slots = List<Slot>.filled(slot_count, [0; 4])
  var marked = List<Size>()
  if not add_up(usage, first_slot, edit slots, edit marked) { return false }
  abroad = if marked.is_empty() {
    none
  } else {
    add_up_abroad(marked.map(at => usage[at]), first_slot, slot_count)
  }

  for n, edit cycle in cycles {
    // Each cycle so far has its own usage.
    invariant every i in 0..n { cycles[i].is_filled(schedule, i, usage) }
    invariant every i in 0..n { cycles[i].is_filled_abroad(schedule, i, from_abroad(usage)) }
    invariant every i in n..cycles.size { cycles[i].abroad == Abroad {} }

    start = slot_of(cycle.first_day) - first_slot
    end = slot_of(cycle.last_day) - first_slot + 1
    proof cycle_adds_up(slots[start..end], usage, schedule, n, cycle)
    proof gap_is_empty(slots[start..end], usage, schedule, n, cycle)
    if not cycle.fill(slots[start..end]) { return false }

    // The slots hold the usage, so the busy days that were just taken from them do too.
    proof busy_slots_are_usage(slots[start..end], usage, cycle)
    if abroad is some(away) {
      proof slots_abroad_fit(
        slots[start..end],
        away.slots[start..end],
        away.lines[start..end],
        slot_of(cycle.first_day),
        usage,
      )
      cycle.fill_abroad(slots[start..end], away.slots[start..end], away.lines[start..end])
      proof cycle_abroad_adds_up(
        slots[start..end],
        away.slots[start..end],
        away.lines[start..end],
        from_abroad(usage),
        schedule,
        n,
        cycle,
      )
    }
  }

  true
}

// Returns false if a record has no slot. `marked` gets the positions of those from abroad, since
// one branch here costs less than a second pass.
inline fn add_up(
  usage: [Usage],
  first_slot: Int,
  edit slots: [Slot],
  edit marked: List<Size>,
) -> Bool {
  proved require holds_usage(slots, first_slot, usage[..0]), marked.is_empty()
  claim result == all_have_slots(usage, first_slot, first_slot + slots.size)
  claim if result {
    holds_usage(slots, first_slot, usage) and are_from_abroad(marked, usage, usage.size)
  }

  var at: Size = 0
  while at + records_per_fetch <= usage.size {
    invariant at <= usage.size and holds_usage(slots, first_slot, usage[..at])

    usage.prefetch(at + lookahead)
    for k in 0..records_per_fetch {
      if not add(usage[at + k], first_slot, edit slots) { return false }
      if usage[at + k].line_abroad is not none { marked.push(at + k) }
    }

    at += records_per_fetch
  }

  for last in at..usage.size {
    if not add(usage[last], first_slot, edit slots) { return false }
    if usage[last].line_abroad is not none { marked.push(last) }
  }

  true
}

inline fn add(record: Usage, first_slot: Int, edit slots: [Slot]) -> Bool {
  spec place = slot_of(record.date) - first_slot
  claim result == (0 <= place < slots.size)
  claim every at in 0..slots.size {
    every kind in 0..kinds {
      slots[at][kind]
        == min((old slots)[at][kind] + if at == place { record.amount(kind) } else { 0 }, most)
    }
  }

  edit slot = slots.get(slot_of(record.date) - first_slot) else return false
  amounts = [record.data, record.minutes, record.texts, 0]
  for k in 0..4 { slot[k] = slot[k].saturating_add(amounts[k]) }
  true
}

// Returns false if a total is too large.
inline fn Cycle.fill(edit self, slots: [Slot]) -> Bool {
  require slots.size <= max_cycle_slots
  proved require fit_a_cycle(slots, @first_day)
  claim @has_dates_of(old self) and @abroad == old @abroad
  claim if result { @is_in_order() and @has_busy_slots(slots) }
  claim result == every kind in 0..kinds { slot_total(slots, kind) <= most }
  claim if result {
    every kind in 0..kinds { @amount(kind) == slot_total(slots, kind) }
  }

  var totals = [u64(0); 4]
  for at, slot in slots {
    invariant every kind in 0..4 { totals[kind] == slot_total(slots[..at], kind) }

    for k in 0..4 { totals[k] += slot[k] }
  }

  @data = u32.of(totals[0]) else return false
  @minutes = u32.of(totals[1]) else return false
  @texts = u32.of(totals[2]) else return false

  // An idle day is written too, and then written over, which saves a branch.
  @data_after.fill(@data)
  var busy: Size = 0, after: u32 = 0
  for at, slot in reverse slots {
    spec later = busy_slots(slots, at)

    invariant busy == later.size <= max_cycle_days
    invariant after == slot_total(slots[at..], 0) <= @data
    invariant if busy == 0 { after == 0 } else { @data_after[0] == 0 }
    invariant every day in 0..busy {
      next = if day + 1 == busy { after } else { @data_after[day + 1] }
      next == @data_after[day] + slots[later[day]][0]
    }

    invariant @data_after[busy] == after or @data_after[busy] == @data
    invariant every day in busy + 1..max_cycle_days + 1 { @data_after[day] == @data }

    proof busy_slots_have_dates(slots, @first_day, at)
    @data_after[busy] = after
    after += slot[0]
    busy += Int(slot[0] > 0)
  }

  @number_busy_days(slots, busy)
  true
}

inline fn Cycle.number_busy_days(edit self, slots: [Slot], count: Size) {
  spec found = busy_slots(slots, 0)
  proved require fit_a_cycle(slots, @first_day), count == found.size <= max_cycle_days
  claim self == Cycle { ..old self, busy_days: @busy_days }
  claim every day in 0..count { @busy_days[day] == days_before_slot(@first_day, found[day]) }

  proof busy_slots_have_dates(slots, @first_day, 0)
  days_in_month = time.days_in_month(@first_day.year, @first_day.month)
  first_month_days = days_in_month - @first_day.day + 1

  // These slots lie between the cycle's two months, and have no dates.
  gap = if slots.size > first_month_days { slots_per_month - days_in_month } else { 0 }

  // Most households use some data every day.
  if count == slots.size - gap {
    last = u8(count - 1)
    for day in 0..max_cycle_days + 1 { @busy_days[day] = max(last, u8(day)) - u8(day) }
    return
  }

  var busy: Size = 0
  for at, slot in reverse slots {
    spec later = busy_slots(slots, at)

    invariant busy == later.size <= max_cycle_days
    invariant every day in 0..busy { @busy_days[day] == days_before_slot(@first_day, later[day]) }

    @busy_days[busy] = u8(if at < first_month_days + gap { at } else { at - gap })
    busy += Int(slot[0] > 0)
  }
}

fn Cycle.is_full(self) -> Bool { max(@data, max(@minutes, @texts)) == u32.max_value() }

// Returns what's wrong with the first record that can't be added, if there is one.
fn first_fault(cycles: [Cycle], usage: [Usage], schedule: ProofOnly<Schedule>) -> HistoryError? {
  require cycles.size > 0
  proved require are_months(schedule, cycles)
  claim (result is none) == fits(usage, schedule, cycles.size)
  claim result is not some(:unfinished_cycle)

  var totals = List.filled(cycles.size, [0; 3])
  for at, record in usage {
    invariant every done in 0..at { 0 <= cycle_of(schedule, usage[done].date) < cycles.size }
    invariant every n in 0..cycles.size {
      every kind in 0..kinds {
        totals[n][kind] == used_in_cycle(usage[..at], kind, schedule, n) <= most
      }
    }

    // Cycles are in date order, so the search finds the record's own.
    prove every n, cycle in cycles {
      (cycle.last_day < record.date) == (n < cycle_of(schedule, record.date))
    }

    index = cycles.partition_point(cycle => cycle.last_day < record.date)
    if index == cycles.size or record.date < cycles[0].first_day { return :outside_cycles(at) }

    prove index == cycle_of(schedule, record.date)
    amounts = [record.data, record.minutes, record.texts]
    for k, amount in amounts { totals[index][k] += amount }
    prove every kind in 0..kinds {
      totals[index][kind]
        == used_in_cycle(usage[..at + 1], kind, schedule, index)
        <= used_in_cycle(usage, kind, schedule, index)
    }

    if totals[index].any(total => total > u32.max_value()) { return :too_much_use(at) }
  }

  none
}

// How much of the cycle's last `amount` kilobytes was used on a busy day.
pub spec fn Cycle.share_of(self, amount: Int, day: Int) -> Int {
  if day < 0 or day > max_cycle_days { return 0 }
  max(min(@used_on(day), amount - @data_after[day]), 0)
}

// Returns that for each busy day.
pub inline fn Cycle.spread(self, amount: Kilobytes) -> [Kilobytes; max_cycle_days + 1] {
  claim every day in 0..max_cycle_days + 1 { result[day] == @share_of(amount, day) }

  after = @data_after
  var parts = [u32(0); max_cycle_days + 1]
  for day in 0..max_cycle_days + 1 {
    parts[day] = excess(min(after[min(day + 1, max_cycle_days)], amount), after[day])
  }

  parts
}

// Returns the dates of a cycle's busy days whose bits are set, in order.
pub inline fn Calendar.dates_of(self, cycle: Cycle, day_bits: u32) -> List<Date> {
  proved require @has_dates_for(cycle)
  proved require every day in 0..32 {
    if has_bit32(day_bits, day) { cycle.is_busy(day) }
  }

  claim result.size == day_bits.count_ones()

  if day_bits == 0 { return [] }

  count = day_bits.count_ones()
  first = cycle.start + cycle.busy_days[day_bits.bit_width() - 1]
  last = cycle.start + cycle.busy_days[day_bits.trailing_zeros()]
  if last == first + count - 1 { return copy @dates[first..first + count] }

  var rest = day_bits
  List.filled_by(count, taken => {
    invariant rest.count_ones() == count - taken
    invariant every day in 0..32 {
      if has_bit32(rest, day) { cycle.is_busy(day) }
    }

    proof highest_bit_is_taken(rest)
    busy_day = rest.bit_width() - 1
    rest ^= u32(1) << busy_day
    @dates[cycle.start + cycle.busy_days[busy_day]]
  })
}
