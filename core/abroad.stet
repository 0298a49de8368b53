// Adds up the part of a history's use that was abroad.

part of history

// The part of a cycle's use that was abroad.
pub data Abroad {
  data: Kilobytes = 0,
  minutes: u32 = 0,
  texts: u32 = 0,
  // Each line counts once for each day on which it used anything abroad.
  line_days: u32 = 0,
  // The data that was used abroad after each of the cycle's busy days.
  data_after: [Kilobytes; max_cycle_days + 1] = [0; max_cycle_days + 1],
  // Bit n is set if busy day n used data abroad.
  days: u32 = 0,
}

// A record of nothing isn't use, wherever it was made.
fn Usage.is_use_abroad(self) -> Bool {
  @line_abroad is not none and (@data > 0 or @minutes > 0 or @texts > 0)
}

// `all` has the slots of all of the usage, which has already been put in the cycles.
simd fn fill_abroad(edit cycles: [Cycle], all: [Slot], usage: [Usage]) {
  require cycles.size > 0

  first_slot = slot_of(cycles[0].first_day)
  var slots = List<Slot>.filled(all.size, [0; 4]), lines = List.filled(all.size, u32(0))
  for record in usage {
    if record.line_abroad is some(line) and record.is_use_abroad() {
      _ = add(record, first_slot, edit slots)
      lines[slot_of(record.date) - first_slot] |= u32(1) << (line - 1)
    }
  }

  for edit cycle in cycles {
    start = slot_of(cycle.first_day) - first_slot
    end = slot_of(cycle.last_day) - first_slot + 1
    line_days = lines[start..end].sum(bits => bits.count_ones())
    if line_days > 0 {
      cycle.abroad = Abroad.of(slots[start..end], all[start..end], u32(line_days))
    }
  }
}

// `slots` has a cycle's use abroad, and `all` has all of its use, which tells its busy days.
inline fn Abroad.of(slots: [Slot], all: [Slot], line_days: u32) -> Abroad {
  require slots.size == all.size

  var abroad = Abroad { line_days }, busy: Size = 0
  for at, slot in reverse slots {
    abroad.data_after[busy] = abroad.data
    abroad.data += slot[0]
    abroad.minutes += slot[1]
    abroad.texts += slot[2]
    busy += Int(all[at][0] > 0)
  }

  abroad.data_after[busy..].fill(abroad.data)
  after = abroad.data_after
  abroad.days = masks.bitmask_x32(day => after[day] < after[min(day + 1, max_cycle_days)])
  abroad
}

// The data that was used after a busy day, leaving out the last `past` kilobytes abroad.
pub inline fn Cycle.as_home_after(self, day: Size, past: Kilobytes) -> Kilobytes {
  require day <= max_cycle_days

  @data_after[day] - min(@abroad.data_after[day], past)
}
