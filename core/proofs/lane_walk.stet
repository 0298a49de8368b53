// Why taking the days abroad one at a time, and searching for the rest, finds the model's slow
// days.

part of lanes

// What one lane has found so far.
spec data Walk { short: u32 = 0, slow: u32 = 0, set_aside: Int = 0 }

spec fn walk_in(k: Int, days: DaysAbroad, set_aside: Row) -> Walk {
  require 0 <= k < width

  Walk { short: days.short[k], slow: days.slow[k], set_aside: set_aside[k] }
}

spec fn is_abroad(wanted: Shortfall, day: Int) -> Bool { wanted.cycle.abroad.used_on(day) > 0 }

// The data past the fair-use limit that was used after a busy day.
spec fn past_after(wanted: Shortfall, day: Int) -> Int {
  min(Int(wanted.cycle.abroad.data_after[day.clamp(0, max_cycle_days)]), wanted.past)
}

// Whether these are the bits of the days abroad before `end`.
spec fn are_bits_abroad(
  wanted: Shortfall,
  short: u32,
  slow: u32,
  has_passes: Bool,
  end: Int,
) -> Bool {
  every day in 0..32 {
    is_taken = day < end and is_abroad(wanted, day)
    outruns_pass = has_passes and wanted.share_on(day) > wanted.pass_size
    has_bit32(short, day) == (is_taken and wanted.share_on(day) > 0)
      and has_bit32(slow, day)
        == (is_taken
          and (outruns_pass or model.is_limited(wanted.cycle.abroad, wanted.slowed, day)))
  }
}

// What's set aside takes in each day abroad so far that the shortfall reaches, and no day that it
// doesn't.
spec fn is_walked(wanted: Shortfall, walk: Walk, has_passes: Bool, end: Int) -> Bool {
  opaque

  are_bits_abroad(wanted, walk.short, walk.slow, has_passes, end)
    and 0 <= walk.set_aside <= wanted.past
    and every day in 0..32 {
      if wanted.used_after(day) >= wanted.amount {
        walk.set_aside <= past_after(wanted, day)
      } else if day < end and is_abroad(wanted, day) {
        walk.set_aside >= past_after(wanted, day + 1)
      }
    }
}

// Whether each day at home has the same part of the cycle's last `reach` kilobytes as of the
// shortfall, and the bits are those of the days abroad.
spec fn has_walked(wanted: Shortfall, short: u32, slow: u32, reach: Int, has_passes: Bool) -> Bool {
  opaque

  are_bits_abroad(wanted, short, slow, has_passes, 32)
    and 0 <= reach <= wanted.cycle.data
    and every day in 0..32 {
      is_abroad(wanted, day) or wanted.share_on(day) == wanted.cycle.share_of(reach, day)
    }
}

spec fn Group.has_walked(self, days: DaysAbroad, reach: Row, cycles: [Cycle], n: Int) -> Bool {
  require @terms.size == width

  every k in 0..width {
    has_walked(
      @run(k, cycles).shortfall(n),
      days.short[k],
      days.slow[k],
      reach[k],
      @steps.has_passes,
    )
  }
}

spec fn are_short_bits(wanted: Shortfall, bits: u32) -> Bool {
  opaque

  every day in 0..32 { has_bit32(bits, day) == (wanted.share_on(day) > 0) }
}

spec fn are_slow_bits(wanted: Shortfall, bits: u32) -> Bool {
  opaque

  every day in 0..32 { has_bit32(bits, day) == wanted.is_slow(day) }
}

proof fn walk_steps(
  wanted: Shortfall,
  before: Walk,
  after: Walk,
  has_passes: Bool,
  from: Int,
  day: Int,
) {
  require wanted.is_sound(),
    0 <= from <= day < max_cycle_days,
    is_walked(wanted, before, has_passes, from)
  require is_abroad(wanted, day), every home in from..day { not is_abroad(wanted, home) }

  spec bit = u32(1) << day
  spec is_slow = has_passes and wanted.share_on(day) > wanted.pass_size
    or wanted.cycle.abroad.data_after[day] < wanted.slowed

  require after.short == if wanted.share_on(day) > 0 { before.short | bit } else { before.short }
  require after.slow == if is_slow { before.slow | bit } else { before.slow }
  require after.set_aside
    == if wanted.used_after(day) < wanted.amount {
      past_after(wanted, day + 1)
    } else {
      before.set_aside
    }

  claim is_walked(wanted, after, has_passes, day + 1)
}

// A day at home sets nothing aside.
proof fn all_reached_is_set_aside(wanted: Shortfall, set_aside: Int, end: Int) {
  require wanted.is_sound(),
    0 <= end <= max_cycle_days,
    set_aside >= 0,
    wanted.used_after(end) < wanted.amount
  require every day in 0..end {
    if is_abroad(wanted, day) and wanted.used_after(day) < wanted.amount {
      set_aside >= past_after(wanted, day + 1)
    }
  }

  claim set_aside >= past_after(wanted, end)

  if end > 0 { all_reached_is_set_aside(wanted, set_aside, end - 1) }
}

proof fn walk_ends(wanted: Shortfall, walk: Walk, has_passes: Bool, from: Int) {
  require wanted.is_sound(), 0 <= from <= 32, is_walked(wanted, walk, has_passes, from)
  require every home in from..32 { not is_abroad(wanted, home) }

  spec reach = wanted.amount + walk.set_aside
  claim has_walked(wanted, walk.short, walk.slow, reach, has_passes), 0 <= reach <= plenty

  prove every day in 0..32 {
    is_abroad(wanted, day) or wanted.share_on(day) == wanted.cycle.share_of(reach, day)
  } by {
    if wanted.used_after(day) < wanted.amount {
      all_reached_is_set_aside(wanted, walk.set_aside, day)
    }
  }
}

proof fn search_finds_short_days(
  group: Group,
  searched: Days,
  days: DayRow,
  short: Row,
  cycles: [Cycle],
  n: Int,
) {
  require group.is_packed(), are_in_order(cycles), group.is_shortfall(short, cycles, n)
  require searched.data_after == cycle_at(cycles, n).data_after,
    cycle_at(cycles, n).abroad.data == 0
  require every k in 0..width { searched.is_count(days[k], 1, short[k]) }
  claim every k in 0..width {
    wanted = group.run(k, cycles).shortfall(n)
    days[k] == wanted.days()
      and (group.steps.has_passes or wanted.passes() == 0 and wanted.slow_days() == days[k])
  } by {
    days_without_passes(group.run(k, cycles), n)
  }
}

proof fn short_bits_are_found(
  wanted: Shortfall,
  short: u32,
  slow: u32,
  reach: Int,
  has_passes: Bool,
  searched: Days,
  count: Int,
  reached: u32,
) {
  require wanted.is_sound(), has_walked(wanted, short, slow, reach, has_passes)
  require searched.data_after == wanted.cycle.data_after, searched.is_count(count, 1, reach)
  require every day in 0..32 { has_bit32(reached, day) == (day < count) }
  claim are_short_bits(wanted, reached & ~wanted.cycle.abroad.days | short)
}

proof fn home_days_over_pass(
  wanted: Shortfall,
  short: u32,
  slow: u32,
  reach: Int,
  searched: Days,
  count: Int,
  heavy: u32,
  bits: u32,
) {
  require wanted.is_sound(), has_walked(wanted, short, slow, reach, true)
  require searched.data_after == wanted.cycle.data_after, searched.is_count(count, 1, reach)
  require are_days_over(heavy, wanted.pass_size, wanted.cycle),
    every day in 0..32 {
      first = max(count, 1) - 1
      has_bit32(bits, day)
        == (day < first and has_bit32(heavy, day)
          or day == first and searched.data_after[day] + wanted.pass_size < reach)
    }

  claim every day in 0..32 {
    is_abroad(wanted, day) or has_bit32(bits, day) == (wanted.share_on(day) > wanted.pass_size)
  }
}

proof fn slow_bits_with_passes(
  wanted: Shortfall,
  short: u32,
  slow: u32,
  reach: Int,
  all_short: u32,
  over_pass: u32,
  last_pass: Int,
  without_pass: u32,
) {
  require wanted.is_sound(),
    has_walked(wanted, short, slow, reach, true),
    are_short_bits(wanted, all_short)
  require has_bit32(all_short, 31)
    or day_bits.is_start_of_earliest(last_pass, all_short, wanted.pass_limit)
  require every day in 0..32 { has_bit32(without_pass, day) == (day < last_pass) }
  require every day in 0..32 {
    is_abroad(wanted, day) or has_bit32(over_pass, day) == (wanted.share_on(day) > wanted.pass_size)
  }

  spec abroad = wanted.cycle.abroad.days
  spec bits = all_short & without_pass | over_pass & ~abroad | slow
  claim not has_bit32(all_short, 31),
    wanted.passes() == min(all_short.count_ones(), wanted.pass_limit)
  claim are_slow_bits(wanted, bits)

  model.passes_go_by_bits(wanted, all_short, last_pass)
  cycle_has_day_bits(wanted.cycle)
}

proof fn slow_bits_without_passes(
  wanted: Shortfall,
  short: u32,
  slow: u32,
  reach: Int,
  all_short: u32,
) {
  require wanted.is_sound(),
    has_walked(wanted, short, slow, reach, false),
    are_short_bits(wanted, all_short)
  require wanted.pass_limit == 0 or wanted.amount == 0
  claim wanted.passes() == 0, are_slow_bits(wanted, all_short | slow)

  if wanted.amount == 0 { model.no_shortfall_no_days(wanted) }
}

proof fn slow_bits_are_days(wanted: Shortfall, bits: u32) {
  require wanted.is_sound(), are_slow_bits(wanted, bits)
  claim not has_bit32(bits, 31), bits.count_ones() == wanted.slow_days()

  model.slow_days_are_busy(wanted)
  model.slow_bits_are_counted(wanted, bits, 0)
}
