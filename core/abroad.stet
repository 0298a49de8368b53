// Adds up the part of a history's use that was abroad.

part of history

// The part of a cycle's use that was abroad.
pub data Abroad {
  data: Kilobytes = 0,
  minutes: u32 = 0,
  texts: u32 = 0,
  // Each line counts once for each day on which it used anything abroad.
  line_days: u32 = 0,
  // The data that was used abroad after each of the cycle's busy days.
  data_after: [Kilobytes; max_cycle_days + 1] = [0; max_cycle_days + 1],
  // Bit n is set if busy day n used data abroad.
  days: u32 = 0,
}

// Each date's use abroad, and the lines that had any, with bit n for line n + 1.
type SlotsAbroad { slots: List<Slot>, lines: List<u32> }

fn add_up_abroad(marked: [Usage], first_slot: Int, slot_count: Size) -> SlotsAbroad {
  var slots = List<Slot>.filled(slot_count, [0; 4]), lines = List.filled(slot_count, u32(0))
  for record in marked {
    _ = add(record, first_slot, edit slots)

    // A record of nothing isn't use, wherever it was made.
    if record.line_abroad is some(line)
        and (record.data > 0 or record.minutes > 0 or record.texts > 0) {
      lines[slot_of(record.date) - first_slot] |= u32(1) << (line - 1)
    }
  }

  SlotsAbroad { slots, lines }
}

// `all` has the slots that the cycle was filled from, and the others have just its use abroad.
simd fn Cycle.fill_abroad(edit self, all: [Slot], slots: [Slot], lines: [u32]) {
  require all.size == slots.size == lines.size, all.size <= max_cycle_slots

  line_days = lines.sum(bits => bits.count_ones())
  if line_days == 0 { return }

  var abroad = Abroad { line_days: u32(line_days) }, busy: Size = 0
  for at, slot in reverse slots {
    abroad.data_after[busy] = abroad.data
    abroad.data += slot[0]
    abroad.minutes += slot[1]
    abroad.texts += slot[2]
    busy += Int(all[at][0] > 0)
  }

  abroad.data_after[busy..].fill(abroad.data)
  after = abroad.data_after
  abroad.days = masks.bitmask_x32(day => after[day] < after[min(day + 1, max_cycle_days)])
  @abroad = abroad
}

// The data that was used after a busy day, leaving out the last `past` kilobytes abroad.
pub inline fn Cycle.as_home_after(self, day: Size, past: Kilobytes) -> Kilobytes {
  require day <= max_cycle_days

  @data_after[day] - min(@abroad.data_after[day], past)
}
