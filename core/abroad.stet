// Adds up the part of a history's use that was abroad.

part of history

// The part of a cycle's use that was abroad.
pub data Abroad {
  data: Kilobytes = 0,
  minutes: u32 = 0,
  texts: u32 = 0,
  // Each line counts once for each day on which it used anything abroad.
  line_days: u32 = 0,
  // The data that was used abroad after each of the cycle's busy days.
  data_after: [Kilobytes; max_cycle_days + 1] = [0; max_cycle_days + 1],
  // Bit n is set if busy day n used data abroad.
  days: u32 = 0,
}

spec fn from_abroad(usage: [Usage]) -> [Usage] {
  usage.filter(record => record.line_abroad is not none)
}

pub spec fn Usage.is_use_abroad(self) -> Bool {
  @line_abroad is not none and @data + @minutes + @texts > 0
}

// Whether one of the records is use abroad by this line, on this date.
spec fn is_line_day(usage: [Usage], line: LineNumber?, date: Date) -> Bool {
  any record in usage {
    record.is_use_abroad() and record.line_abroad == line and record.date == date
  }
}

// How many records from `first` to `last` are the first use abroad of their line and date.
pub spec fn line_days_between(usage: [Usage], first: Date, last: Date) -> Int {
  claim result >= 0

  record = usage.last() else return 0
  earlier = usage[..usage.size - 1]
  is_first = record.is_use_abroad() and not is_line_day(earlier, record.line_abroad, record.date)
  line_days_between(earlier, first, last) + Int(is_first and first <= record.date <= last)
}

spec fn Abroad.amount(self, kind: Int) -> Int {
  if kind == 0 { @data } else if kind == 1 { @minutes } else { @texts }
}

// The data that was used abroad on a busy day. Past the busy days, it's 0.
pub spec fn Abroad.used_on(self, day: Int) -> Int {
  if 0 <= day < max_cycle_days { @data_after[day + 1] - @data_after[day] } else { 0 }
}

// Whether each of a cycle's busy days has the data abroad that's dated on it.
spec fn Calendar.has_days_abroad_of(self, cycle: Cycle, marked: [Usage]) -> Bool {
  @has_dates_for(cycle) and every day in 0..max_cycle_days {
    if cycle.is_busy(day) {
      cycle.abroad.used_on(day) == data_on(marked, @date_of(cycle, day))
    }
  }
}

// That's every line on each of a cycle's slots.
pub const max_line_days = 32 * max_cycle_slots

// Whether a cycle's use abroad is part of its use, in all and in any run of its days.
pub spec fn Cycle.holds_abroad(self) -> Bool {
  @abroad.data <= @data
    and @abroad.minutes <= @minutes
    and @abroad.texts <= @texts
    and @abroad.line_days <= max_line_days
    and (@abroad.line_days > 0 or @abroad.data + @abroad.minutes + @abroad.texts == 0)
    and (@abroad.days == 0) == (@abroad.data == 0)
    and @holds_days_abroad()
}

pub spec fn Cycle.holds_days_abroad(self) -> Bool {
  opaque

  after = @abroad.data_after
  after[0] == 0
    and after[max_cycle_days] == @abroad.data
    and (every high in 0..max_cycle_days + 1 {
      every low in 0..high {
        0 <= after[high] - after[low] <= @data_after[high] - @data_after[low]
      }
    })
    and every day in 0..32 { has_bit32(@abroad.days, day) == (@abroad.used_on(day) > 0) }
}

// Each date's use abroad, and the lines that had any, with bit n for line n + 1.
type SlotsAbroad { slots: List<Slot>, lines: List<u32> }

fn add_up_abroad(marked: [Usage], first_slot: Size, slot_count: Size) -> SlotsAbroad {
  proved require all_have_slots(marked, first_slot, first_slot + slot_count)
  claim result.slots.size == result.lines.size == slot_count
  claim holds_usage(result.slots, first_slot, marked), holds_lines(result.lines, first_slot, marked)

  var slots = List<Slot>.filled(slot_count, [0; 4]), lines = List.filled(slot_count, u32(0))
  for at, record in marked {
    // A date has a line's bit just if that line has used something there, so none counts twice.
    invariant holds_lines(lines, first_slot, marked[..at])
      and has_line_bits(lines, first_slot, marked[..at])

    spec before = lines
    _ = add(record, first_slot, edit slots)

    // A record of nothing isn't use, wherever it was made.
    if record.line_abroad is some(line)
        and (record.data > 0 or record.minutes > 0 or record.texts > 0) {
      lines[slot_of(record.date) - first_slot] |= u32(1) << (line - 1)
    }

    proof one_more_record(before, lines, first_slot, marked[..at + 1])
  }

  SlotsAbroad { slots, lines }
}

// `all` has the slots that the cycle was filled from, and the others have just its use abroad.
simd fn Cycle.fill_abroad(edit self, all: [Slot], slots: [Slot], lines: [u32]) {
  require all.size == slots.size == lines.size, all.size <= max_cycle_slots
  proved require @is_in_order(), @has_busy_slots(all), @abroad == Abroad {}
  proved require are_part_of(slots, lines, all),
    every kind in 0..kinds { @amount(kind) == slot_total(all, kind) }
  claim self == Cycle { ..old self, abroad: @abroad }
  claim @holds_abroad() and @has_slots_abroad(all, slots, lines)

  line_days = lines.sum(bits => bits.count_ones())
  proof totals_are_parts(slots, lines, all)
  proof if line_days == 0 { none_abroad_is_held(self) }
  if line_days == 0 { return }

  var abroad = Abroad { line_days: u32(line_days) }, busy: Size = 0
  for at, slot in reverse slots {
    spec later = busy_slots(all, at)

    invariant busy == later.size <= max_cycle_days and abroad.line_days == line_days
    invariant every kind in 0..kinds { abroad.amount(kind) == slot_total(slots[at..], kind) }
    invariant if busy == 0 { abroad.data == 0 } else { abroad.data_after[0] == 0 }
    invariant every day in 0..busy {
      next = if day + 1 == busy { abroad.data } else { abroad.data_after[day + 1] }
      next == abroad.data_after[day] + slots[later[day]][0]
    }

    proof busy_slots_only_grow(all, at)
    prove every kind in 0..kinds { slot_total(slots[at..], kind) <= slot_total(slots, kind) }
    abroad.data_after[busy] = abroad.data
    abroad.data += slot[0]
    abroad.minutes += slot[1]
    abroad.texts += slot[2]
    busy += Int(all[at][0] > 0)
  }

  abroad.data_after[busy..].fill(abroad.data)
  after = abroad.data_after
  abroad.days = masks.bitmask_x32(day => after[day] < after[min(day + 1, max_cycle_days)])
  @abroad = abroad
  prove every day in 0..max_cycle_days { 0 <= @abroad.used_on(day) <= @used_on(day) }
  proof days_abroad_are_held(self)
}

// The data that was used after a busy day, leaving out the last `past` kilobytes abroad.
pub inline fn Cycle.as_home_after(self, day: Size, past: Kilobytes) -> Kilobytes {
  require day <= max_cycle_days
  proved require @holds_abroad()

  @data_after[day] - min(@abroad.data_after[day], past)
}
