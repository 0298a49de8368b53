// Why adding use abroad up by slot gives each cycle its own, and counts a line once for each day.

part of history

// Whether these are the positions of the records from abroad, among the first `count`.
spec fn are_from_abroad(marked: [Size], usage: [Usage], count: Int) -> Bool {
  require 0 <= count <= usage.size

  wanted = from_abroad(usage[..count])
  marked.size == wanted.size and every i, at in marked { at < count and usage[at] == wanted[i] }
}

// The same as `line_days_between`, for the slots from `from` up to `to`.
spec fn line_days_in_slots(usage: [Usage], from: Int, to: Int) -> Int {
  claim result >= 0

  record = usage.last() else return 0
  earlier = usage[..usage.size - 1]
  is_first = record.is_use_abroad() and not is_line_day(earlier, record.line_abroad, record.date)
  line_days_in_slots(earlier, from, to) + Int(is_first and from <= slot_of(record.date) < to)
}

spec fn holds_lines(lines: [u32], first_slot: Int, usage: [Usage]) -> Bool {
  every at, bits in lines {
    bits.count_ones() == line_days_in_slots(usage, first_slot + at, first_slot + at + 1)
  }
}

spec fn has_line(usage: [Usage], slot: Int, bit: Int) -> Bool {
  any record in usage {
    record.is_use_abroad()
      and slot_of(record.date) == slot
      and record.line_abroad is some(line)
      and line == bit + 1
  }
}

spec fn has_line_bits(lines: [u32], first_slot: Int, usage: [Usage]) -> Bool {
  every at, bits in lines {
    every bit in 0..32 {
      has_bit32(bits, bit) == has_line(usage, first_slot + at, bit)
    }
  }
}

spec fn line_total(lines: [u32]) -> Int { lines.sum(bits => bits.count_ones()) }

// Whether each slot's use abroad is part of all of its use, and is by some line.
spec fn are_part_of(slots: [Slot], lines: [u32], all: [Slot]) -> Bool {
  slots.size == lines.size == all.size and every at in 0..slots.size {
    every kind in 0..kinds {
      slots[at][kind] <= all[at][kind] and (slots[at][kind] == 0 or lines[at].count_ones() > 0)
    }
  }
}

spec fn Cycle.has_slots_abroad(self, all: [Slot], slots: [Slot], lines: [u32]) -> Bool {
  busy = busy_slots(all, 0)
  slots.size == all.size
    and @abroad.line_days == line_total(lines)
    and (every kind in 0..kinds { @abroad.amount(kind) == slot_total(slots, kind) })
    and every day in 0..busy.size { @abroad.used_on(day) == slots[busy[day]][data_kind] }
}

// Whether a cycle and its days have their use abroad, or else are full.
spec fn Cycle.is_filled_abroad(self, schedule: Schedule, n: Int, marked: [Usage]) -> Bool {
  opaque

  @holds_abroad()
    and @abroad.line_days == line_days_between(marked, @first_day, @last_day)
    and (every kind in 0..kinds {
      @abroad.amount(kind) == min(used_in_cycle(marked, kind, schedule, n), most)
    })
    and every day in 0..max_cycle_days {
      slot = slot_of(@first_day) + slot_for_day(@first_day, @busy_days[day])
      if @is_busy(day) {
        @abroad.used_on(day) == min(used_in_slots(marked, data_kind, slot, slot + 1), most)
      }
    }
}

proof fn one_more_bit(bits: u32, bit: Int) {
  require 0 <= bit < 32

  spec after = bits | (u32(1) << bit)
  claim after.count_ones() == bits.count_ones() + Int(not has_bit32(bits, bit))
  claim every other in 0..32 {
    has_bit32(after, other) == (other == bit or has_bit32(bits, other))
  }
}

proof fn one_more_record(before: [u32], after: [u32], first_slot: Int, usage: [Usage]) {
  require usage.size > 0, after.size == before.size

  spec earlier = usage[..usage.size - 1]
  spec record = usage[usage.size - 1]
  spec place = slot_of(record.date) - first_slot

  require holds_lines(before, first_slot, earlier), has_line_bits(before, first_slot, earlier)
  require 0 <= place < before.size,
    every at in 0..after.size {
      after[at]
        == if at == place and record.is_use_abroad() and record.line_abroad is some(line) {
          before[at] | (u32(1) << (line - 1))
        } else {
          before[at]
        }
    }

  claim holds_lines(after, first_slot, usage), has_line_bits(after, first_slot, usage)

  if record.line_abroad is some(line) {
    one_more_bit(before[place], line - 1)
    prove is_line_day(earlier, record.line_abroad, record.date)
      == has_line(earlier, first_slot + place, line - 1)
  }
}

proof fn abroad_is_part_of_slots(usage: [Usage], kind: Int, from: Int, to: Int) {
  claim used_in_slots(from_abroad(usage), kind, from, to) <= used_in_slots(usage, kind, from, to)

  if usage.size > 0 {
    abroad_is_part_of_slots(usage[..usage.size - 1], kind, from, to)
  }
}

proof fn any_use_in_slots_is_a_line_day(marked: [Usage], kind: Int, from: Int, to: Int) {
  require every record in marked { record.line_abroad is not none }

  spec has_use = any record in marked {
    record.is_use_abroad() and from <= slot_of(record.date) < to
  }

  claim has_use or used_in_slots(marked, kind, from, to) == 0
  claim if has_use { line_days_in_slots(marked, from, to) > 0 }

  if marked.size > 0 {
    any_use_in_slots_is_a_line_day(marked[..marked.size - 1], kind, from, to)
  }
}

proof fn any_use_is_a_line_day(
  usage: [Usage],
  schedule: Schedule,
  n: Int,
  first: Date,
  last: Date,
) {
  require is_span(schedule, n, first, last)
  claim (line_days_between(usage, first, last) > 0) == any record in usage {
    record.is_use_abroad() and cycle_of(schedule, record.date) == n
  }

  if usage.size > 0 {
    any_use_is_a_line_day(usage[..usage.size - 1], schedule, n, first, last)
  }
}

proof fn only_marked_records_count(usage: [Usage], first: Date, last: Date) {
  claim line_days_between(from_abroad(usage), first, last) == line_days_between(usage, first, last)

  if usage.last() is some(record) {
    earlier = usage[..usage.size - 1]
    only_marked_records_count(earlier, first, last)
    prove is_line_day(from_abroad(earlier), record.line_abroad, record.date)
      == is_line_day(earlier, record.line_abroad, record.date)
  }
}

proof fn slots_abroad_fit(
  all: [Slot],
  slots: [Slot],
  lines: [u32],
  first_slot: Int,
  usage: [Usage],
) {
  spec marked = from_abroad(usage)

  require slots.size == lines.size == all.size, holds_usage(all, first_slot, usage)
  require holds_usage(slots, first_slot, marked), holds_lines(lines, first_slot, marked)

  claim are_part_of(slots, lines, all)

  prove every at in 0..slots.size {
    every kind in 0..kinds {
      slots[at][kind] <= all[at][kind] and (slots[at][kind] == 0 or lines[at].count_ones() > 0)
    }
  } by {
    abroad_is_part_of_slots(usage, kind, first_slot + at, first_slot + at + 1)
    any_use_in_slots_is_a_line_day(marked, kind, first_slot + at, first_slot + at + 1)
  }
}

proof fn totals_are_parts(slots: [Slot], lines: [u32], all: [Slot]) {
  require are_part_of(slots, lines, all)
  claim every kind in 0..kinds { slot_total(slots, kind) <= slot_total(all, kind) }
  claim 0 <= line_total(lines) <= 32 * lines.size
  claim if line_total(lines) == 0 {
    every kind in 0..kinds {
      slot_total(slots, kind) == 0 and every slot in slots { slot[kind] == 0 }
    }
  }

  decreases slots.size

  end = slots.size - 1
  if end >= 0 { totals_are_parts(slots[..end], lines[..end], all[..end]) }
}

proof fn busy_slots_only_grow(slots: [Slot], from: Int) {
  require 0 <= from <= slots.size
  claim busy_slots(slots, from).size <= busy_slots(slots, 0).size

  if from > 0 { busy_slots_only_grow(slots, from - 1) }
}

proof fn runs_abroad_are_held(cycle: Cycle, low: Int, high: Int) {
  require 0 <= low <= high <= max_cycle_days
  require every day in 0..max_cycle_days { 0 <= cycle.abroad.used_on(day) <= cycle.used_on(day) }

  spec after = cycle.abroad.data_after
  claim 0 <= after[high] - after[low] <= cycle.data_after[high] - cycle.data_after[low]

  decreases high

  if low < high { runs_abroad_are_held(cycle, low, high - 1) }
}

proof fn days_abroad_are_held(cycle: Cycle) {
  spec abroad = cycle.abroad

  require abroad.data_after[0] == 0, abroad.data_after[max_cycle_days] == abroad.data
  require every day in 0..max_cycle_days { 0 <= abroad.used_on(day) <= cycle.used_on(day) }
  require every day in 0..32 { has_bit32(abroad.days, day) == (abroad.used_on(day) > 0) }

  claim cycle.holds_days_abroad(), (abroad.days == 0) == (abroad.data == 0)

  prove every high in 0..max_cycle_days + 1 {
    every low in 0..high {
      0
        <= abroad.data_after[high] - abroad.data_after[low]
        <= cycle.data_after[high] - cycle.data_after[low]
    }
  } by {
    runs_abroad_are_held(cycle, low, high)
  }
}

proof fn none_abroad_is_held(cycle: Cycle) {
  require cycle.is_in_order(), cycle.abroad == Abroad {}
  claim cycle.holds_abroad()
}

proof fn line_days_join(usage: [Usage], from: Int, middle: Int, to: Int) {
  require from <= middle <= to
  claim line_days_in_slots(usage, from, to)
    == line_days_in_slots(usage, from, middle) + line_days_in_slots(usage, middle, to)
}

proof fn lines_add_up(lines: [u32], first_slot: Int, usage: [Usage]) {
  require holds_lines(lines, first_slot, usage)
  claim line_total(lines) == line_days_in_slots(usage, first_slot, first_slot + lines.size)
  decreases lines.size

  if lines.size > 0 {
    lines_add_up(lines[..lines.size - 1], first_slot, usage)
    line_days_join(usage, first_slot, first_slot + lines.size - 1, first_slot + lines.size)
  }
}

proof fn slots_are_the_dates(usage: [Usage], first: Date, last: Date) {
  claim line_days_in_slots(usage, slot_of(first), slot_of(last) + 1)
    == line_days_between(usage, first, last)

  if usage.last() is some(record) { slots_are_the_dates(usage[..usage.size - 1], first, last) }
}

proof fn cycle_abroad_adds_up(
  all: [Slot],
  slots: [Slot],
  lines: [u32],
  marked: [Usage],
  schedule: Schedule,
  n: Int,
  cycle: Cycle,
) {
  spec first_slot = slot_of(cycle.first_day)

  require is_span(schedule, n, cycle.first_day, cycle.last_day), fit_a_cycle(all, cycle.first_day)
  require all.size == slots.size == lines.size == cycle.slot_count()
  require holds_usage(slots, first_slot, marked), holds_lines(lines, first_slot, marked)
  require cycle.is_in_order(), cycle.has_busy_slots(all)
  require cycle.holds_abroad(), cycle.has_slots_abroad(all, slots, lines)

  claim cycle.is_filled_abroad(schedule, n, marked)

  cycle_adds_up(slots, marked, schedule, n, cycle)
  lines_add_up(lines, first_slot, marked)
  slots_are_the_dates(marked, cycle.first_day, cycle.last_day)
}

proof fn slot_is_its_date(usage: [Usage], date: Date, schedule: Schedule) {
  claim used_in_slots(usage, data_kind, slot_of(date), slot_of(date) + 1) == data_on(usage, date)
  claim data_on(usage, date) <= used_in_cycle(usage, data_kind, schedule, cycle_of(schedule, date))

  if usage.size > 0 { slot_is_its_date(usage[..usage.size - 1], date, schedule) }
}

proof fn slots_abroad_are_days(
  calendar: Calendar,
  usage: [Usage],
  schedule: Schedule,
  n: Int,
  cycle: Cycle,
) {
  spec marked = from_abroad(usage)

  require is_span(schedule, n, cycle.first_day, cycle.last_day), cycle.is_listed_in(calendar.dates)
  require calendar.has_days_of(cycle, usage), cycle.has_slots_of(usage), cycle.is_in_order()
  require cycle.is_filled_abroad(schedule, n, marked)
  require every kind in 0..kinds { used_in_cycle(usage, kind, schedule, n) <= most }

  claim every kind in 0..kinds {
    cycle.abroad.amount(kind) == used_in_cycle(marked, kind, schedule, n)
  }

  claim calendar.has_days_abroad_of(cycle, marked)

  prove every kind in 0..kinds { used_in_cycle(marked, kind, schedule, n) <= most }
  prove every day in 0..max_cycle_days {
    if cycle.is_busy(day) {
      cycle.abroad.used_on(day) == data_on(marked, calendar.date_of(cycle, day))
    }
  } by {
    date = calendar.date_of(cycle, day)
    slot_is_its_date(marked, date, schedule)
  }
}
