// Adds up a history's records by date, and fills its cycles from those sums.

part of history

// Records are added up in a slot for each date. Every month has the same number of slots, so that
// finding one needs no calendar, and the slots of dates that don't exist stay empty.
const slots_per_month = 32

// A cycle has the most slots when it runs from February 28 to March 30.
const max_cycle_slots = 35

// A date's data, minutes and texts. The fourth number only pads it to the size of a vector.
type Slot = [u32; 4]

// The three kinds of use, numbered by their places in a slot.
const data_kind = 0
const minute_kind = 1
const text_kind = 2
const kinds = 3

// How many records ahead to ask for, since a household's are seldom in the cache.
const lookahead = 144

// Three records are about two cache lines, which is what one prefetch asks for.
const records_per_fetch = 3

inline fn slot_of(date: Date) -> Int { (date.year * 12 + date.month) * slots_per_month + date.day }

// Puts the usage in the cycles. Returns false if a record is outside them, or a total is too large.
simd fn fill(edit cycles: [Cycle], usage: [Usage], schedule: ProofOnly<Schedule>) -> Bool {
  require cycles.size > 0
  proved require are_months(schedule, cycles), every cycle in cycles { cycle.abroad == Abroad {} }
  claim cycles.size == old cycles.size
  claim every n, cycle in cycles { cycle.has_dates_of((old cycles)[n]) }
  claim if result {
    (every record in usage { 0 <= cycle_of(schedule, record.date) < cycles.size })
      and every n, cycle in cycles { cycle.is_filled(schedule, n, usage) }
      and every n, cycle in cycles { cycle.is_filled_abroad(schedule, n, from_abroad(usage)) }
  }

  claim result or not fits(usage, schedule, cycles.size)

  first_slot = slot_of(cycles[0].first_day)
  slot_count = slot_of(cycles[cycles.size - 1].last_day) - first_slot + 1
  var slots = List<Slot>.filled(slot_count, [0; 4])
  var marked = List<Size>()
  if not add_up(usage, first_slot, edit slots, edit marked) { return false }
  abroad = if marked.is_empty() {
    none
  } else {
    add_up_abroad(marked.map(at => usage[at]), first_slot, slot_count)
  }

  for n, edit cycle in cycles {
    // Each cycle so far has its own usage.
    invariant every i in 0..n { cycles[i].is_filled(schedule, i, usage) }
    invariant every i in 0..n { cycles[i].is_filled_abroad(schedule, i, from_abroad(usage)) }

    start = slot_of(cycle.first_day) - first_slot
    end = slot_of(cycle.last_day) - first_slot + 1
    proof cycle_adds_up(slots[start..end], usage, schedule, n, cycle)
    proof gap_is_empty(slots[start..end], usage, schedule, n, cycle)
    if not cycle.fill(slots[start..end]) { return false }

    // The slots hold the usage, so the busy days that were just taken from them do too.
    proof busy_slots_are_usage(slots[start..end], usage, cycle)
    if abroad is some(away) {
      proof slots_abroad_fit(
        slots[start..end],
        away.slots[start..end],
        away.lines[start..end],
        slot_of(cycle.first_day),
        usage,
      )
      cycle.fill_abroad(slots[start..end], away.slots[start..end], away.lines[start..end])
      proof cycle_abroad_adds_up(
        slots[start..end],
        away.slots[start..end],
        away.lines[start..end],
        from_abroad(usage),
        schedule,
        n,
        cycle,
      )
    }
  }

  true
}

// Returns false if a record has no slot. `marked` gets the positions of those from abroad, since
// one branch here costs less than a second pass.
inline fn add_up(
  usage: [Usage],
  first_slot: Int,
  edit slots: [Slot],
  edit marked: List<Size>,
) -> Bool {
  proved require holds_usage(slots, first_slot, usage[..0]), marked.is_empty()
  claim result == all_have_slots(usage, first_slot, first_slot + slots.size)
  claim if result {
    holds_usage(slots, first_slot, usage) and are_from_abroad(marked, usage, usage.size)
  }

  var at: Size = 0
  while at + records_per_fetch <= usage.size {
    invariant at <= usage.size and holds_usage(slots, first_slot, usage[..at])

    usage.prefetch(at + lookahead)
    for k in 0..records_per_fetch {
      if not add(usage[at + k], first_slot, edit slots) { return false }
      if usage[at + k].line_abroad is not none { marked.push(at + k) }
    }

    at += records_per_fetch
  }

  for last in at..usage.size {
    if not add(usage[last], first_slot, edit slots) { return false }
    if usage[last].line_abroad is not none { marked.push(last) }
  }

  true
}

inline fn add(record: Usage, first_slot: Int, edit slots: [Slot]) -> Bool {
  spec place = slot_of(record.date) - first_slot
  claim result == (0 <= place < slots.size)
  claim every at in 0..slots.size {
    every kind in 0..kinds {
      slots[at][kind]
        == min((old slots)[at][kind] + if at == place { record.amount(kind) } else { 0 }, most)
    }
  }

  edit slot = slots.get(slot_of(record.date) - first_slot) else return false
  amounts = [record.data, record.minutes, record.texts, 0]
  for k in 0..4 { slot[k] = slot[k].saturating_add(amounts[k]) }
  true
}

// Returns false if a total is too large.
inline fn Cycle.fill(edit self, slots: [Slot]) -> Bool {
  require slots.size <= max_cycle_slots
  proved require fit_a_cycle(slots, @first_day)
  claim @has_dates_of(old self) and @abroad == old @abroad
  claim if result { @is_in_order() and @has_busy_slots(slots) }
  claim result == every kind in 0..kinds { slot_total(slots, kind) <= most }
  claim if result {
    every kind in 0..kinds { @amount(kind) == slot_total(slots, kind) }
  }

  var totals = [u64(0); 4]
  for at, slot in slots {
    invariant every kind in 0..4 { totals[kind] == slot_total(slots[..at], kind) }

    for k in 0..4 { totals[k] += slot[k] }
  }

  @data = u32.of(totals[data_kind]) else return false
  @minutes = u32.of(totals[minute_kind]) else return false
  @texts = u32.of(totals[text_kind]) else return false

  // An idle day is written too, and then written over, which saves a branch.
  @data_after.fill(@data)
  var busy: Size = 0, after: u32 = 0
  for at, slot in reverse slots {
    spec later = busy_slots(slots, at)

    invariant busy == later.size <= max_cycle_days
    invariant after == slot_total(slots[at..], data_kind) <= @data
    invariant if busy == 0 { after == 0 } else { @data_after[0] == 0 }
    invariant every day in 0..busy {
      next = if day + 1 == busy { after } else { @data_after[day + 1] }
      next == @data_after[day] + slots[later[day]][data_kind]
    }

    invariant @data_after[busy] == after or @data_after[busy] == @data
    invariant every day in busy + 1..max_cycle_days + 1 { @data_after[day] == @data }

    proof busy_slots_have_dates(slots, @first_day, at)
    @data_after[busy] = after
    after += slot[data_kind]
    busy += Int(slot[data_kind] > 0)
  }

  @number_busy_days(slots, busy)
  true
}

inline fn Cycle.number_busy_days(edit self, slots: [Slot], count: Size) {
  spec found = busy_slots(slots, 0)
  proved require fit_a_cycle(slots, @first_day), count == found.size <= max_cycle_days
  claim self == Cycle { ..old self, busy_days: @busy_days }
  claim every day in 0..count { @busy_days[day] == days_before_slot(@first_day, found[day]) }

  proof busy_slots_have_dates(slots, @first_day, 0)
  days_in_month = time.days_in_month(@first_day.year, @first_day.month)
  first_month_days = days_in_month - @first_day.day + 1

  // These slots lie between the cycle's two months, and have no dates.
  gap = if slots.size > first_month_days { slots_per_month - days_in_month } else { 0 }

  // Most households use some data every day.
  if count == slots.size - gap {
    last = u8(count - 1)
    for day in 0..max_cycle_days + 1 { @busy_days[day] = max(last, u8(day)) - u8(day) }
    return
  }

  var busy: Size = 0
  for at, slot in reverse slots {
    spec later = busy_slots(slots, at)

    invariant busy == later.size <= max_cycle_days
    invariant every day in 0..busy { @busy_days[day] == days_before_slot(@first_day, later[day]) }

    @busy_days[busy] = u8(if at < first_month_days + gap { at } else { at - gap })
    busy += Int(slot[data_kind] > 0)
  }
}
