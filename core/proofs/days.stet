// Why a cycle's busy days are the dates on which data was used.

part of history

// The slots from `from` on that have any data, the last one first.
spec fn busy_slots(slots: [Slot], from: Int) -> [Int] {
  require 0 <= from <= slots.size
  decreases slots.size - from
  claim every slot in result { from <= slot < slots.size and slots[slot][data_kind] > 0 }
  claim every day in 1..result.size { result[day] < result[day - 1] }

  if from == slots.size { return [] }
  later = busy_slots(slots, from + 1)
  if slots[from][data_kind] > 0 { later + [from] } else { later }
}

// Whether these could be the slots of a cycle that starts on `first`.
spec fn fit_a_cycle(slots: [Slot], first: Date) -> Bool {
  1 <= days_before_slot(first, slots.size) <= max_cycle_days
    and (slots.size <= days_before_gap(first)
      or slots.size > days_before_gap(first) + gap_size(first))
    and every at in 0..slots.size {
      if days_before_gap(first) <= at < days_before_gap(first) + gap_size(first) {
        slots[at][data_kind] == 0
      }
    }
}

// Whether a cycle's busy days are the slots that have data.
spec fn Cycle.has_busy_slots(self, slots: [Slot]) -> Bool {
  busy = busy_slots(slots, 0)
  busy.size <= max_cycle_days and @data_after[busy.size] == @data and every day in 0..busy.size {
    @used_on(day) == slots[busy[day]][data_kind]
      and @busy_days[day] == days_before_slot(@first_day, busy[day])
  }
}

// The same as `has_days_of`, by slot and not by date.
spec fn Cycle.has_slots_of(self, usage: [Usage]) -> Bool {
  every day in 0..max_cycle_days {
    slot = slot_of(@first_day) + slot_for_day(@first_day, @busy_days[day])
    if @is_busy(day) {
      @busy_days[day] < @day_count()
        and (day == 0 or @busy_days[day] < @busy_days[day - 1])
        and @used_on(day) == min(used_in_slots(usage, data_kind, slot, slot + 1), most)
    }
  }
}

// No more slots are busy than have dates, and if as many are, then those are the ones.
proof fn busy_slots_have_dates(slots: [Slot], first: Date, from: Int) {
  require fit_a_cycle(slots, first), 0 <= from <= slots.size

  spec busy = busy_slots(slots, from)
  spec day_count = days_before_slot(first, slots.size)
  claim busy.size <= day_count - days_before_slot(first, from)
  claim if busy.size == day_count - days_before_slot(first, from) {
    every day in 0..busy.size { days_before_slot(first, busy[day]) == day_count - 1 - day }
  }

  decreases slots.size - from

  if from < slots.size { busy_slots_have_dates(slots, first, from + 1) }
}

proof fn gap_is_empty(slots: [Slot], usage: [Usage], schedule: Schedule, n: Int, cycle: Cycle) {
  require is_span(schedule, n, cycle.first_day, cycle.last_day), slots.size == cycle.slot_count()
  require holds_usage(slots, slot_of(cycle.first_day), usage)
  claim fit_a_cycle(slots, cycle.first_day)

  first = cycle.first_day
  prove every at in days_before_gap(first)..days_before_gap(first) + gap_size(first) {
    used_in_slots(usage, data_kind, slot_of(first) + at, slot_of(first) + at + 1) == 0
  } by {
    nothing_is_dated_in_gap(usage, first, at)
  }
}

proof fn nothing_is_dated_in_gap(usage: [Usage], first: Date, at: Int) {
  require days_before_gap(first) <= at < days_before_gap(first) + gap_size(first)
  claim used_in_slots(usage, data_kind, slot_of(first) + at, slot_of(first) + at + 1) == 0

  if usage.last() is some(record) { nothing_is_dated_in_gap(usage[..usage.size - 1], first, at) }
}

proof fn busy_slots_are_usage(slots: [Slot], usage: [Usage], cycle: Cycle) {
  require slots.size == cycle.slot_count(), fit_a_cycle(slots, cycle.first_day)
  require holds_usage(slots, slot_of(cycle.first_day), usage)
  require cycle.is_in_order(), cycle.has_busy_slots(slots)
  claim cycle.has_slots_of(usage)
}

proof fn slots_are_days(
  calendar: Calendar,
  usage: [Usage],
  schedule: Schedule,
  n: Int,
  cycle: Cycle,
) {
  require is_span(schedule, n, cycle.first_day, cycle.last_day), cycle.is_listed_in(calendar.dates)
  require cycle.is_in_order(),
    cycle.has_slots_of(usage),
    used_in_cycle(usage, data_kind, schedule, n) <= most
  claim calendar.has_dates_for(cycle), calendar.has_days_of(cycle, usage)

  prove calendar.has_dates_for(cycle)
  prove every day in 0..max_cycle_days {
    if cycle.is_busy(day) {
      date = calendar.date_of(cycle, day)
      cycle_of(schedule, date) == n
        and cycle.first_day <= date <= cycle.last_day
        and (day == 0 or date < calendar.date_of(cycle, day - 1))
        and cycle.used_on(day) == data_on(usage, date)
    }
  } by {
    date = calendar.date_of(cycle, day)
    prove slot_of(cycle.first_day) <= slot_of(date) <= slot_of(cycle.last_day)
  }
}

proof fn highest_bit_is_taken(bits: u32) {
  require bits != 0

  spec highest = bits.bit_width() - 1
  spec rest = bits ^ (u32(1) <<% highest)
  claim has_bit32(bits, highest), has_bit32(bits, bits.trailing_zeros())
  claim rest.count_ones() == bits.count_ones() - 1
  claim every day in 0..32 {
    if has_bit32(rest, day) { has_bit32(bits, day) }
  }
}
