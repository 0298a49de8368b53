// Adds up the part of a history's use that was abroad.

part of history

// The part of a cycle's use that was abroad.
pub data Abroad {
  data: Kilobytes = 0,
  minutes: u32 = 0,
  texts: u32 = 0,
  // Each line counts once for each day on which it used anything abroad.
  line_days: u32 = 0,
  // The data that was used abroad after each of the cycle's busy days.
  data_after: [Kilobytes; max_cycle_days + 1] = [0; max_cycle_days + 1],
  // Bit n is set if busy day n used data abroad.
  days: u32 = 0,
}

// That's every line on each of a cycle's slots.
pub const max_line_days = 32 * max_cycle_slots

// Each date's use abroad, and the lines that had any, with bit n for line n + 1.
type SlotsAbroad { slots: List<Slot>, lines: List<u32> }

fn add_up_abroad(marked: [Usage], first_slot: Size, slot_count: Size) -> SlotsAbroad {
  proved require all_have_slots(marked, first_slot, first_slot + slot_count)
  claim result.slots.size == result.lines.size == slot_count
  claim holds_usage(result.slots, first_slot, marked), holds_lines(result.lines, first_slot, marked)

  var slots = List<Slot>.filled(slot_count, [0; 4]), lines = List.filled(slot_count, u32(0))
  for at, record in marked {
    // A date has a line's bit just if that line has used something there, so none counts twice.
    invariant holds_lines(lines, first_slot, marked[..at])
      and has_line_bits(lines, first_slot, marked[..at])

    spec before = lines
    _ = add(record, first_slot, edit slots)

    // A record of nothing isn't use, wherever it was made.
    if record.line_abroad is some(line)
        and (record.data > 0 or record.minutes > 0 or record.texts > 0) {
      lines[slot_of(record.date) - first_slot] |= u32(1) << (line - 1)
    }

    proof one_more_record(before, lines, first_slot, marked[..at + 1])
  }

  SlotsAbroad { slots, lines }
}

// `all` has the slots that the cycle was filled from, and the others have just its use abroad.
simd fn Cycle.fill_abroad(edit self, all: [Slot], slots: [Slot], lines: [u32]) {
  require all.size == slots.size == lines.size, all.size <= max_cycle_slots
  proved require @is_in_order(), @has_busy_slots(all), @abroad == Abroad {}
  proved require are_part_of(slots, lines, all),
    every kind in 0..kinds { @amount(kind) == slot_total(all, kind) }
  claim self == Cycle { ..old self, abroad: @abroad }
  claim @holds_abroad() and @has_slots_abroad(all, slots, lines)

  line_days = lines.sum(bits => bits.count_ones())
  proof totals_are_parts(slots, lines, all)
  proof if line_days == 0 { none_abroad_is_held(self) }
  if line_days == 0 { return }

  var abroad = Abroad { line_days: u32(line_days) }, busy: Size = 0
  for at, slot in reverse slots {
    spec later = busy_slots(all, at)

    invariant busy == later.size <= max_cycle_days and abroad.line_days == line_days
    invariant every kind in 0..kinds { abroad.amount(kind) == slot_total(slots[at..], kind) }
    invariant if busy == 0 { abroad.data == 0 } else { abroad.data_after[0] == 0 }
    invariant every day in 0..busy {
      next = if day + 1 == busy { abroad.data } else { abroad.data_after[day + 1] }
      next == abroad.data_after[day] + slots[later[day]][data_kind]
    }

    proof busy_slots_only_grow(all, at)
    prove every kind in 0..kinds { slot_total(slots[at..], kind) <= slot_total(slots, kind) }
    abroad.data_after[busy] = abroad.data
    abroad.data += slot[data_kind]
    abroad.minutes += slot[minute_kind]
    abroad.texts += slot[text_kind]
    busy += Int(all[at][data_kind] > 0)
  }

  abroad.data_after[busy..].fill(abroad.data)
  after = abroad.data_after
  abroad.days = masks.bitmask_x32(day => after[day] < after[min(day + 1, max_cycle_days)])
  @abroad = abroad
  prove every day in 0..max_cycle_days { 0 <= @abroad.used_on(day) <= @used_on(day) }
  proof days_abroad_are_held(self)
}
