// Why adding usage up by slot gives each cycle its own.

part of history

// What was used in the slots from `from` up to `to`.
spec fn used_in_slots(usage: [Usage], kind: Int, from: Int, to: Int) -> Int {
  claim result >= 0

  record = usage.last() else return 0
  is_inside = from <= slot_of(record.date) < to
  used_in_slots(usage[..usage.size - 1], kind, from, to)
    + if is_inside { record.amount(kind) } else { 0 }
}

// Whether each slot has the usage of its date, or else is full.
spec fn holds_usage(slots: [Slot], first_slot: Int, usage: [Usage]) -> Bool {
  every at in 0..slots.size {
    every kind in 0..kinds {
      slots[at][kind] == min(used_in_slots(usage, kind, first_slot + at, first_slot + at + 1), most)
    }
  }
}

spec fn all_have_slots(usage: [Usage], from: Int, to: Int) -> Bool {
  every record in usage { from <= slot_of(record.date) < to }
}

spec fn slot_total(slots: [Slot], kind: Int) -> Int {
  require 0 <= kind < 4

  slots.sum(slot => Int(slot[kind]))
}

// Whether a cycle and its days have their usage, or else are full.
spec fn Cycle.is_filled(self, schedule: Schedule, n: Int, usage: [Usage]) -> Bool {
  @is_in_order() and @has_slots_of(usage) and every kind in 0..kinds {
    @amount(kind) == min(used_in_cycle(usage, kind, schedule, n), most)
  }
}

proof fn slots_join(usage: [Usage], kind: Int, from: Int, middle: Int, to: Int) {
  require from <= middle <= to
  claim used_in_slots(usage, kind, from, to)
    == used_in_slots(usage, kind, from, middle) + used_in_slots(usage, kind, middle, to)
}

// Slots that are full can only make a total too small, and then it's full too.
proof fn slots_add_up(slots: [Slot], first_slot: Int, usage: [Usage], kind: Int) {
  require holds_usage(slots, first_slot, usage), 0 <= kind < kinds

  spec used = used_in_slots(usage, kind, first_slot, first_slot + slots.size)
  claim min(used, most) <= slot_total(slots, kind) <= used

  decreases slots.size

  if slots.size > 0 {
    slots_add_up(slots[..slots.size - 1], first_slot, usage, kind)
    slots_join(usage, kind, first_slot, first_slot + slots.size - 1, first_slot + slots.size)
  }
}

proof fn slots_are_the_cycle(
  usage: [Usage],
  kind: Int,
  schedule: Schedule,
  n: Int,
  first: Date,
  last: Date,
) {
  require is_span(schedule, n, first, last)
  claim used_in_slots(usage, kind, slot_of(first), slot_of(last) + 1)
    == used_in_cycle(usage, kind, schedule, n)

  if usage.last() is some(record) {
    slots_are_the_cycle(usage[..usage.size - 1], kind, schedule, n, first, last)
  }
}

// A cycle's slots add up to its usage, unless that's too much.
proof fn cycle_adds_up(slots: [Slot], usage: [Usage], schedule: Schedule, n: Int, cycle: Cycle) {
  require is_span(schedule, n, cycle.first_day, cycle.last_day), slots.size == cycle.slot_count()
  require holds_usage(slots, slot_of(cycle.first_day), usage)
  claim every kind in 0..kinds {
    min(used_in_cycle(usage, kind, schedule, n), most)
      <= slot_total(slots, kind)
      <= used_in_cycle(usage, kind, schedule, n)
  } by {
    slots_add_up(slots, slot_of(cycle.first_day), usage, kind)
    slots_are_the_cycle(usage, kind, schedule, n, cycle.first_day, cycle.last_day)
  }
}

// Each record is in one cycle, so the cycles add up to the records.
proof fn cycles_add_up(cycles: [Cycle], schedule: Schedule, usage: [Usage], kind: Int) {
  require every n, cycle in cycles {
    cycle.amount(kind) == used_in_cycle(usage, kind, schedule, n)
  }

  claim cycles.sum(cycle => cycle.amount(kind))
    == used_before_cycle(usage, kind, schedule, cycles.size)
  decreases cycles.size

  if cycles.size > 0 {
    cycles_add_up(cycles[..cycles.size - 1], schedule, usage, kind)
  }
}

spec fn used_before_cycle(usage: [Usage], kind: Int, schedule: Schedule, n: Int) -> Int {
  usage.sum(record => if 0 <= cycle_of(schedule, record.date) < n {
    record.amount(kind)
  } else {
    0
  })
}
