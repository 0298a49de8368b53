// Lemmas about the days on which a plan has run out.

part of model

pub proof fn shortfall_is_sound(run: Run, n: Int) {
  require are_in_order(run.cycles)
  claim run.shortfall(n).is_sound()
}

// The data that's treated as at home rises with each busy day, and so does that abroad.
pub proof fn use_only_rises(short: Shortfall, low: Int, high: Int) {
  require short.is_sound(), 0 <= low <= high <= max_cycle_days

  spec abroad = short.cycle.abroad
  claim 0 == short.used_after(0) <= short.used_after(low) <= short.used_after(high)
  claim short.used_after(high) <= short.used_after(max_cycle_days) == short.cycle.data - short.past
  claim 0
    == abroad.data_after[0]
    <= abroad.data_after[low]
    <= abroad.data_after[high]
    <= abroad.data
  claim abroad.data_after[max_cycle_days] == abroad.data
}

pub proof fn short_days_step(short: Shortfall, day: Int) {
  claim short.short_days_from(day)
    == if day >= 32 {
      0
    } else {
      Int(short.share_on(day) > 0) + short.short_days_from(day + 1)
    }
}

proof fn short_days_are_the_first(short: Shortfall, from: Int) {
  require short.is_sound(), short.past == 0, 0 <= from <= 32
  claim short.short_days_from(from) == over(short.days(), from)
  decreases 32 - from

  if from < 32 { short_days_are_the_first(short, from + 1) }
}

// With nothing past the fair-use limit, the short days come in one run, so passes go by its length.
pub proof fn as_at_home(short: Shortfall) {
  require short.is_sound(), short.past == 0

  spec without_pass = short.days() - short.passes()
  claim short.passes() == min(short.days(), short.pass_limit)
  claim every day in 0..32 {
    share = short.cycle.share_of(short.amount, day)
    short.covered_on(day) == (if day >= without_pass { min(share, short.pass_size) } else { 0 })
      and short.is_slow(day) == (short.covered_on(day) < share)
  } by {
    short_days_are_the_first(short, day)
  }
}

pub proof fn short_days_have_shares(short: Shortfall) {
  require short.is_sound()
  claim every day in 0..32 {
    (short.cycle.share_of(short.amount, day) > 0) == (day < short.days())
  }

  claim if short.past == 0 {
    every day in 0..32 {
      short.share_on(day) == short.cycle.share_of(short.amount, day)
    }
  }
}

// Passes cover no more than was short, and just as much unless a day was slow. A day is also slow
// if it had some of what was slowed abroad.
pub proof fn covers_all_but_slow_days(short: Shortfall, end: Int) {
  require short.is_sound(), 0 <= end <= 32

  spec wanted = min(short.amount, short.used_after(end))
  spec slowed = min(short.slowed, short.cycle.abroad.data_after[min(end, max_cycle_days)])
  claim 0 <= short.covered_before(end) <= wanted
  claim short.slow_days_from(0) >= short.slow_days_from(end)
  claim (short.covered_before(end) == wanted and slowed == 0)
    == (short.slow_days_from(0) == short.slow_days_from(end))

  claim if end == 32 { wanted == short.amount and slowed == short.slowed }

  use_only_rises(short, max(end - 1, 0), min(end, max_cycle_days))
  if end > 0 { covers_all_but_slow_days(short, end - 1) }
}

// Each pass covers something, and no more than its size.
pub proof fn passes_are_used(short: Shortfall, end: Int) {
  require short.is_sound(), 0 <= end <= 32

  spec passes = short.passes() - min(short.short_days_from(end), short.pass_limit)
  claim 0 <= short.covered_before(end) <= passes * short.pass_size
  claim if short.pass_size > 0 { passes <= short.covered_before(end) }

  if end > 0 {
    passes_are_used(short, end - 1)
    short_days_step(short, end - 1)
  }
}

// With nothing past the fair-use limit, only a short day can be slow, and it is if it has no pass.
pub proof fn slow_days_are_short(short: Shortfall, from: Int) {
  require short.is_sound(), short.past == 0, 0 <= from <= 32
  claim short.days() - short.passes() - from
    <= short.slow_days_from(from)
    <= over(short.days(), from)
  decreases 32 - from

  as_at_home(short)
  short_days_have_shares(short)
  if from < 32 { slow_days_are_short(short, from + 1) }
}

pub proof fn no_shortfall_no_days(short: Shortfall) {
  require short.is_sound(), short.amount == 0
  claim short.passes() == 0, short.covered() == 0
  claim short.slow_days() == limited_days_from(short.cycle.abroad, short.slowed, 0)
  claim short.slowed > 0 or short.slow_days() == 0
  claim every day in 0..32 { short.share_on(day) == 0 }

  covers_all_but_slow_days(short, 32)
  only_limited_days_are_slow(short, 0)
}

proof fn only_limited_days_are_slow(short: Shortfall, from: Int) {
  require short.is_sound(), short.amount == 0, 0 <= from <= 32
  claim short.short_days_from(from) == 0
  claim short.slow_days_from(from) == limited_days_from(short.cycle.abroad, short.slowed, from)
  decreases 32 - from

  if from < 32 { only_limited_days_are_slow(short, from + 1) }
}

pub proof fn short_bits_are_counted(short: Shortfall, bits: u32, from: Int) {
  require 0 <= from < 32,
    every day in from..32 { has_bit32(bits, day) == (short.share_on(day) > 0) }
  claim (bits >> from).count_ones() == short.short_days_from(from)
  decreases 32 - from

  if from < 31 { short_bits_are_counted(short, bits, from + 1) }
}

// A mask of the short days tells how many passes there are, and which days have them.
pub proof fn passes_go_by_bits(short: Shortfall, bits: u32, last_pass: Int) {
  require short.is_sound(), every day in 0..32 { has_bit32(bits, day) == (short.share_on(day) > 0) }
  require day_bits.is_start_of_earliest(last_pass, bits, short.pass_limit)
  claim short.passes() == min(bits.count_ones(), short.pass_limit)
  claim every day in 0..32 {
    short.covered_on(day)
      == if day >= last_pass { min(short.share_on(day), short.pass_size) } else { 0 }
  } by {
    short_bits_are_counted(short, bits, day)
  }

  short_bits_are_counted(short, bits, 0)
}

pub proof fn no_passes_cover_nothing(short: Shortfall) {
  require short.is_sound(), short.pass_limit == 0
  claim short.passes() == 0, short.covered() == 0
  claim every day in 0..32 { short.covered_on(day) == 0 }

  passes_are_used(short, 32)
}

// A mask of the slow days has as many bits as there are of them.
pub proof fn slow_bits_are_counted(short: Shortfall, bits: u32, from: Int) {
  require 0 <= from < 32, every day in from..32 { has_bit32(bits, day) == short.is_slow(day) }
  claim (bits >> from).count_ones() == short.slow_days_from(from)
  decreases 32 - from

  if from < 31 { slow_bits_are_counted(short, bits, from + 1) }
}

pub proof fn low_bits_are_counted(bits: u32, count: Int, from: Int) {
  require 0 <= from < 32,
    0 <= count < 32,
    every day in 0..32 { has_bit32(bits, day) == (day < count) }
  claim (bits >> from).count_ones() == max(count - from, 0)
  decreases 32 - from

  if from < 31 { low_bits_are_counted(bits, count, from + 1) }
}

pub proof fn slow_days_are_busy(short: Shortfall) {
  require short.is_sound()
  claim every day in 0..32 {
    if short.is_slow(day) { short.cycle.is_busy(day) }
  }
}
