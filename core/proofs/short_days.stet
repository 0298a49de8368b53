// Lemmas about the days on which a plan has run out.

part of model

pub proof fn shortfall_is_sound(run: Run, n: Int) {
  require are_in_order(run.cycles)
  claim run.shortfall(n).is_sound()
}

pub proof fn short_days_have_shares(short: Shortfall) {
  require short.is_sound()
  claim every day in 0..32 {
    (short.cycle.share_of(short.amount, day) > 0) == (day < short.days())
  }
}

// Passes cover no more than was short, and just as much unless a day was slow.
pub proof fn covers_all_but_slow_days(short: Shortfall, end: Int) {
  require short.is_sound(), 0 <= end <= 32

  spec wanted = min(short.amount, short.cycle.data_after[min(end, max_cycle_days)])
  claim 0 <= short.covered_before(end) <= wanted
  claim short.slow_days_from(0) >= short.slow_days_from(end)
  claim (short.covered_before(end) == wanted)
    == (short.slow_days_from(0) == short.slow_days_from(end))

  if end > 0 {
    covers_all_but_slow_days(short, end - 1)
    prove short.cycle.share_of(short.amount, end - 1)
      == wanted - min(short.amount, short.cycle.data_after[end - 1])
  }
}

// Each pass covers something, and no more than its size.
pub proof fn passes_are_used(short: Shortfall, end: Int) {
  require short.is_sound(), 0 <= end <= 32

  spec passes = max(min(end, short.days()) - (short.days() - short.passes()), 0)
  claim 0 <= short.covered_before(end) <= passes * short.pass_size
  claim if short.pass_size > 0 { passes <= short.covered_before(end) }

  if end > 0 { passes_are_used(short, end - 1) }
}

pub proof fn short_days_are_counted(short: Shortfall, end: Int) {
  require short.is_sound(), 0 <= end <= 32
  claim short.cycle.data_after[..end].count(after => after < short.amount) == min(end, short.days())

  if end > 0 { short_days_are_counted(short, end - 1) }
}

// Only a short day can be slow, and it is if it has no pass.
pub proof fn slow_days_are_short(short: Shortfall, from: Int) {
  require short.is_sound(), 0 <= from <= 32
  claim short.days() - short.passes() - from
    <= short.slow_days_from(from)
    <= over(short.days(), from)
  decreases 32 - from

  if from < 32 { slow_days_are_short(short, from + 1) }
}

pub proof fn no_shortfall_no_days(short: Shortfall) {
  require short.is_sound(), short.amount == 0
  claim short.days() == 0, short.covered() == 0, short.slow_days() == 0

  covers_all_but_slow_days(short, 32)
}

// A mask of the slow days has as many bits as there are of them.
pub proof fn slow_bits_are_counted(short: Shortfall, bits: u32, from: Int) {
  require 0 <= from < 32, every day in from..32 { has_bit32(bits, day) == short.is_slow(day) }
  claim (bits >> from).count_ones() == short.slow_days_from(from)
  decreases 32 - from

  if from < 31 { slow_bits_are_counted(short, bits, from + 1) }
}

pub proof fn low_bits_are_counted(bits: u32, count: Int, from: Int) {
  require 0 <= from < 32,
    0 <= count < 32,
    every day in 0..32 { has_bit32(bits, day) == (day < count) }
  claim (bits >> from).count_ones() == max(count - from, 0)
  decreases 32 - from

  if from < 31 { low_bits_are_counted(bits, count, from + 1) }
}
