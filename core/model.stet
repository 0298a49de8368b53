// What one plan does with a history, in exact numbers. Only claims use this.
//
// The bills and the lanes are each proved to give these answers, and the answers are proved to keep
// the rules in rules.stet.

part proofs/bank, proofs/offers, proofs/short_days, proofs/sums

import time { Date }
import ./day_bits
import ./history { Abroad, Cycle, max_cycle_days }
import ./schedule { max_cycles }
import ./terms { BlockSize, RoamingTerms, Terms, plenty }
import ./units { Kilobytes, Price }

// `brought[n]` is the saved data that was there from the start, and whose last cycle is `n`.
pub spec data Run { terms: Terms, cycles: List<Cycle>, brought: List<Kilobytes> = [] }
  where can_bring(terms, brought)

pub spec fn can_bring(terms: Terms, brought: [Kilobytes]) -> Bool {
  brought.size <= min(terms.lifetime, max_cycles) and brought.sum() <= terms.saved_cap
}

// How much of that is still in date after cycle `n`, whether or not it's been used.
pub spec fn Run.brought_after(self, n: Int) -> Int {
  opaque

  claim result >= 0 and (n + 1 < @brought.size or result == 0)
  claim if n < 0 { result == @brought.sum() }

  @brought[min(max(n + 1, 0), @brought.size)..].sum()
}

// The lanes run a few cycles past the end of a history, in which nothing is used.
pub spec fn cycle_at(cycles: [Cycle], n: Int) -> Cycle {
  if 0 <= n < cycles.size { return cycles[n] }
  never_billed = Date { year: 0, month: 1, day: 1 }
  Cycle { first_day: never_billed, last_day: never_billed, start: 0 }
}

pub spec fn are_in_order(cycles: [Cycle]) -> Bool {
  every cycle in cycles { cycle.is_in_order() and cycle.holds_abroad() }
}

// What a plan does with a cycle's use abroad.
pub spec data Trip {
  // The use that isn't treated as at home. Without roaming, that's all of it, and it isn't served.
  data: Int = 0,
  minutes: Int = 0,
  texts: Int = 0,
  from_top_ups: Int = 0,
  slowed: Int = 0,
  top_ups: Int = 0,
  daily_fees: Int = 0,
}

pub spec fn trip_on(terms: RoamingTerms, abroad: Abroad) -> Trip {
  data = over(abroad.data, terms.fair_use)
  from_top_ups = min(data, Int(terms.top_up_room))
  Trip {
    data,
    minutes: if terms.counts_minutes { 0 } else { abroad.minutes },
    texts: if terms.counts_texts { 0 } else { abroad.texts },
    from_top_ups,
    slowed: if terms.is_served { data - from_top_ups } else { 0 },
    top_ups: blocks_for(from_top_ups, terms.top_up_size),
    daily_fees: min(abroad.line_days, terms.daily_fee_limit),
  }
}

pub spec fn blocks_for(amount: Int, size: BlockSize) -> Int {
  opaque

  claim if amount >= 0 { 0 <= result <= amount }

  (amount + size - 1) / size
}

pub spec fn Run.trip(self, n: Int) -> Trip { trip_on(@terms.roaming, cycle_at(@cycles, n).abroad) }

// The data of cycle `n` that's treated as at home.
pub spec fn Run.used(self, n: Int) -> Int { over(cycle_at(@cycles, n).data, @trip(n).data) }

// What a cycle does with the bank and the allowance.
pub spec data Draw {
  from_saved: Int = 0,
  from_allowance: Int = 0,
  // The data that those didn't cover.
  short: Int = 0,
  expired: Int = 0,
  added: Int = 0,
  balance: Int = 0,
  // All that this cycle and the earlier ones added.
  deposited: Int = 0,
}

pub spec fn Run.draw(self, n: Int) -> Draw {
  opaque

  decreases n + 1
  claim result.from_saved >= 0, result.from_allowance >= 0, result.short >= 0, result.expired >= 0
  claim 0 <= result.added <= @terms.allowance, 0 <= result.balance <= @terms.saved_cap
  claim result.from_saved + result.from_allowance + result.short == @used(n)
  claim result.short <= max(@used(n) - @terms.allowance, 0)

  if n < 0 { return Draw { balance: @brought_after(n) } }
  before = @draw(n - 1)
  used = @used(n)
  from_saved = min(max(used - @terms.before_saved, 0), before.balance)
  from_allowance = min(used - from_saved, Int(@terms.allowance))

  // Saved data is used oldest first, so what's left is the newest.
  in_date = before.deposited - @draw(n - max(Int(@terms.lifetime), 1)).deposited + @brought_after(n)
  kept = min(before.balance - from_saved, max(in_date, 0))
  added = min(@terms.allowance - from_allowance, @terms.saved_cap - kept)
  Draw {
    from_saved,
    from_allowance,
    short: used - from_saved - from_allowance,
    expired: before.balance - from_saved - kept,
    added,
    balance: kept + added,
    deposited: before.deposited + added,
  }
}

pub spec fn Run.from_top_ups(self, n: Int) -> Int { min(@draw(n).short, Int(@terms.top_up_room)) }

pub spec fn Run.top_ups(self, n: Int) -> Int {
  (@from_top_ups(n) + @terms.top_up_size - 1) / @terms.top_up_size
}

// The last `amount` kilobytes of a cycle that are treated as at home, which only day passes can
// cover. Its last `past` kilobytes abroad aren't treated so, and the last `slowed` of those are
// slowed.
pub spec data Shortfall {
  cycle: Cycle,
  amount: Int,
  pass_size: Int,
  pass_limit: Int,
  past: Int = 0,
  slowed: Int = 0,
}

pub spec fn shortfall_on(terms: Terms, cycle: Cycle, amount: Int) -> Shortfall {
  trip = trip_on(terms.roaming, cycle.abroad)
  Shortfall {
    cycle,
    amount,
    pass_size: terms.pass_size,
    pass_limit: terms.pass_limit,
    past: trip.data,
    slowed: trip.slowed,
  }
}

pub spec fn Run.shortfall(self, n: Int) -> Shortfall {
  shortfall_on(@terms, cycle_at(@cycles, n), @draw(n).short - @from_top_ups(n))
}

pub spec fn Shortfall.is_sound(self) -> Bool {
  @cycle.is_in_order()
    and @cycle.holds_abroad()
    and 0 <= @slowed <= @past <= @cycle.abroad.data
    and 0 <= @amount <= @cycle.data - @past
    and @pass_size >= 0
    and @pass_limit >= 0
}

// The data that's treated as at home, and that was used after a busy day.
pub spec fn Shortfall.used_after(self, day: Int) -> Int {
  at = day.clamp(0, max_cycle_days)
  @cycle.data_after[at] - min(Int(@cycle.abroad.data_after[at]), @past)
}

// How much of the shortfall was used on a busy day. The day is short if any was.
pub spec fn Shortfall.share_on(self, day: Int) -> Int {
  over(min(@used_after(day + 1), @amount), @used_after(day))
}

// How many busy days from `from` on were short.
pub spec fn Shortfall.short_days_from(self, from: Int) -> Int {
  opaque

  decreases 32 - from
  claim 0 <= result <= max(max_cycle_days - from, 0)

  if from >= 32 { 0 } else { Int(@share_on(from) > 0) + @short_days_from(from + 1) }
}

// With nothing past the fair-use limit, the short days are the first this many.
pub spec fn Shortfall.days(self) -> Int {
  opaque

  claim 0 <= result <= max_cycle_days
  claim if @is_sound() {
    every day in 0..max_cycle_days + 1 { (@cycle.data_after[day] < @amount) == (day < result) }
  }

  @cycle.data_after.find_where(after => after >= @amount) else max_cycle_days
}

pub spec fn Shortfall.passes(self) -> Int { min(@short_days_from(0), @pass_limit) }

// Passes go to the earliest short days, which have the highest numbers.
pub spec fn Shortfall.covered_on(self, day: Int) -> Int {
  if @short_days_from(day) <= @pass_limit { min(@share_on(day), @pass_size) } else { 0 }
}

// Whether a busy day had some of the last `slowed` kilobytes abroad.
pub spec fn is_limited(abroad: Abroad, slowed: Int, day: Int) -> Bool {
  abroad.used_on(day) > 0 and 0 <= day < max_cycle_days and abroad.data_after[day] < slowed
}

// How many busy days from `from` on had some.
pub spec fn limited_days_from(abroad: Abroad, slowed: Int, from: Int) -> Int {
  decreases 32 - from
  claim 0 <= result <= max(32 - from, 0)

  if from >= 32 {
    0
  } else {
    Int(is_limited(abroad, slowed, from)) + limited_days_from(abroad, slowed, from + 1)
  }
}

pub spec fn Shortfall.is_slow(self, day: Int) -> Bool {
  @covered_on(day) < @share_on(day) or is_limited(@cycle.abroad, @slowed, day)
}

pub spec fn Shortfall.covered(self) -> Int { @covered_before(32) }

pub spec fn Shortfall.slow_days(self) -> Int { @slow_days_from(0) }

// What passes covered on the busy days up to `end`.
pub spec fn Shortfall.covered_before(self, end: Int) -> Int {
  if end <= 0 { 0 } else { @covered_before(end - 1) + @covered_on(end - 1) }
}

// How many busy days from `from` on were slow.
pub spec fn Shortfall.slow_days_from(self, from: Int) -> Int {
  decreases 32 - from
  claim 0 <= result <= max(32 - from, 0)

  if from >= 32 { 0 } else { Int(@is_slow(from)) + @slow_days_from(from + 1) }
}

pub spec data Tally {
  top_ups: Int = 0,
  day_passes: Int = 0,
  slow_days: Int = 0,
  most_slow_days: Int = 0,
}

// What the plan did in the first `count` cycles.
pub spec fn Run.tally(self, count: Int) -> Tally {
  opaque

  claim 0 <= result.top_ups <= max(count, 0) * plenty, 0 <= result.day_passes <= max(count, 0) * 32
  claim 0 <= result.most_slow_days <= result.slow_days <= max(count, 0) * 32

  if count <= 0 { return Tally {} }
  before = @tally(count - 1)
  short = @shortfall(count - 1)
  Tally {
    top_ups: before.top_ups + @top_ups(count - 1),
    day_passes: before.day_passes + short.passes(),
    slow_days: before.slow_days + short.slow_days(),
    most_slow_days: max(before.most_slow_days, short.slow_days()),
  }
}

pub spec fn Run.extra_minutes(self, count: Int) -> Int {
  require 0 <= count <= @cycles.size

  @cycles[..count].sum(cycle => extra_minutes_on(@terms, cycle))
}

pub spec fn Run.extra_texts(self, count: Int) -> Int {
  require 0 <= count <= @cycles.size

  @cycles[..count].sum(cycle => extra_texts_on(@terms, cycle))
}

pub spec fn extra_minutes_on(terms: Terms, cycle: Cycle) -> Int {
  over(cycle.minutes - trip_on(terms.roaming, cycle.abroad).minutes, terms.included_minutes)
}

pub spec fn extra_texts_on(terms: Terms, cycle: Cycle) -> Int {
  over(cycle.texts - trip_on(terms.roaming, cycle.abroad).texts, terms.included_texts)
}

// How many of each thing were charged abroad.
pub spec data Charged { daily_fees: Int = 0, top_ups: Int = 0, minutes: Int = 0, texts: Int = 0 }

pub spec fn Charged.plus(self, trip: Trip) -> Charged {
  Charged {
    daily_fees: @daily_fees + trip.daily_fees,
    top_ups: @top_ups + trip.top_ups,
    minutes: @minutes + trip.minutes,
    texts: @texts + trip.texts,
  }
}

pub spec fn Charged.cents(self, terms: RoamingTerms) -> Int {
  @daily_fees * terms.daily_fee.units
    + @top_ups * terms.top_up_price.units
    + @minutes * terms.minute_price.units
    + @texts * terms.text_price.units
}

// What was charged abroad in the first `count` cycles.
pub spec fn Run.charged(self, count: Int) -> Charged {
  opaque

  spec most = max(count, 0) * plenty
  claim 0 <= result.daily_fees <= most, 0 <= result.top_ups <= most
  claim 0 <= result.minutes <= most, 0 <= result.texts <= most

  if count <= 0 { Charged {} } else { @charged(count - 1).plus(@trip(count - 1)) }
}

// The monthly fee of cycle `n`, and those of the first `count` cycles.
pub spec fn monthly_fee_in(terms: Terms, n: Int) -> Price {
  if n < terms.intro_cycles { terms.intro_fee } else { terms.monthly_fee }
}

pub spec fn monthly_cents(terms: Terms, count: Int) -> Int {
  min(count, terms.intro_cycles) * terms.intro_fee.units
    + over(count, terms.intro_cycles) * terms.monthly_fee.units
}

// What the first `count` cycles cost.
pub spec fn Run.cents_until(self, count: Int, lines: Int) -> Int {
  require 0 <= count <= @cycles.size

  monthly_cents(@terms, count)
    + count * (lines - 1) * @terms.extra_line_fee.units
    + @tally(count).top_ups * @terms.top_up_price.units
    + @tally(count).day_passes * @terms.pass_price.units
    + @extra_minutes(count) * @terms.minute_price.units
    + @extra_texts(count) * @terms.text_price.units
    + @charged(count).cents(@terms.roaming)
}

pub spec fn Run.cents(self, lines: Int) -> Int { @cents_until(@cycles.size, lines) }

// How far `amount` is over `limit`.
pub spec fn over(amount: Int, limit: Int) -> Int { max(amount - limit, 0) }
