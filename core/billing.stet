// Itemizes one plan's bills. The lanes only keep totals, since few plans' bills are asked for.
//
// A cycle's data is drawn from its sources in a fixed order, so the cycle's total is enough to say
// how much each one gave. Single days only matter once the plan has run out.
//
// Use abroad that the plan doesn't treat as at home is set aside first, and the other steps take
// what's left.

part proofs/rules_kept, proofs/stages

import masks
import ./bill { Bill, Charge, DataUse, SavedData }
import ./brought { SavedAmount }
import ./day_bits
import ./history { Abroad, Calendar, Cycle, max_cycle_days }
import ./model { Draw, Run, Shortfall, Trip, are_in_order, cycle_at, over }
import ./outcome { Counts, Outcome, is_outcome_of }
import ./plan { Plan }
import ./rules
import ./schedule { max_cycles }
import ./terms { RoamingTerms, Terms, plenty }
import ./units { Kilobytes, LineCount, Price, excess }

// Saved data isn't kept as a queue of dated deposits. It's used oldest first, so what's left is
// always the newest part of what was saved. Whatever exceeds the deposits that are still in date
// must therefore be older than they are, and has expired.
//
// The data that a household brought counts as deposits from before the history. `brought[n]` is the
// one whose last cycle is `n`, so they all end before the first of the history's own does.
type Bank {
  balance: Size = 0,
  // The sum of the deposits that are still in date, whether or not they've been used.
  in_date: Size = 0,
}

inline fn Bank.holding(brought: [Kilobytes]) -> Bank {
  proved require brought.size <= max_cycles

  balance = brought.sum(amount => Int(amount))
  Bank { balance, in_date: balance }
}

type Aside { data: Kilobytes, minutes: u32, texts: u32 }

// How many travel top-ups a cycle bought, and how much of their data it used.
type TravelTopUps { count: u32, data: Kilobytes }

// What happened on the days when a plan had run out.
type ShortDays {
  passes: u32 = 0,
  from_passes: Kilobytes = 0,
  // Bit n is set if busy day n was slow.
  slow: u32 = 0,
}

// No charge can overflow, as long as the plan's total has been found to fit.
//
// Each step is a loop of its own, so that it fits in registers, and a plan that doesn't need it can
// skip it. Until the last step, the data that nothing has covered yet is counted as slowed.
pub simd fn bills(
  terms: Terms,
  calendar: Calendar,
  lines: LineCount,
  brought: [Kilobytes],
) -> List<Bill> {
  proved require model.can_bring(terms, brought)

  spec run = Run { terms, cycles: calendar.cycles, brought }
  proved require calendar.is_sound(), run.cents(lines) <= Int.max_value()
  claim are_itemized(result, run, lines)
  claim never panics

  prove every n in 0..run.cycles.size { run.cents_in_cycle(n, lines) <= Int.max_value() } by {
    model.cycle_is_part_of_total(run, n, run.cycles.size, lines)
  }

  job: Job = proof_only(Billing { run, lines })
  var all = basic_bills(terms, calendar.cycles, lines, job)
  if calendar.was_abroad { roam(terms, calendar.cycles, edit all, job) }

  // The bills of a household that stayed at home already count as roamed.
  proof if not calendar.was_abroad { step_is_needless(all, roamed, run, lines) }
  if terms.included_minutes < plenty or terms.included_texts < plenty {
    meter(terms, edit all, job)
  }

  // Nothing is extra if both are unlimited, so the bills already count as metered.
  proof if terms.included_minutes == plenty and terms.included_texts == plenty {
    step_is_needless(all, metered, run, lines)
  }

  if terms.lifetime > 0 { use_saved_data(terms, brought, edit all, job) }
  if terms.top_up_room > 0 { buy_top_ups(terms, edit all, job) }
  proof if terms.top_up_room == 0 { step_is_needless(all, topped_up, run, lines) }
  if terms.can_run_out() or calendar.was_abroad { run_out(terms, calendar, edit all, job) }

  all
}

// Whether these are the model's bills.
pub spec fn are_itemized(all: [Bill], run: Run, lines: Int) -> Bool {
  are_at_stage(all, finished, run, lines)
}

inline fn basic_bills(terms: Terms, cycles: [Cycle], lines: LineCount, job: Job) -> List<Bill> {
  proved require cycles.size > 0, job.is_for(terms), job.run.cycles == cycles, job.lines == lines
  claim are_at_stage(result, basic, job.run, lines)

  extra_lines = charge(lines - 1, terms.extra_line_fee)
  List.filled_by(cycles.size, at => {
    cycle = cycles[at]
    is_introductory = at < terms.intro_cycles
    monthly_fee = if is_introductory { terms.intro_fee } else { terms.monthly_fee }
    from_allowance = min(cycle.data, terms.allowance)
    Bill {
      first_day: cycle.first_day,
      last_day: cycle.last_day,
      monthly_fee,
      is_introductory,
      extra_lines,
      top_ups: Charge {},
      day_passes: Charge {},
      extra_minutes: Charge {},
      extra_texts: Charge {},
      total: monthly_fee + extra_lines.cost,
      included_minutes: cycle.minutes,
      included_texts: cycle.texts,
      data: DataUse { from_allowance, slowed: cycle.data - from_allowance },
      saved: SavedData {},
      slow_days: [],
    }
  })
}

inline fn roam(terms: Terms, cycles: [Cycle], edit all: [Bill], job: Job) {
  require all.size == cycles.size
  proved require job.is_for(terms),
    job.run.cycles == cycles,
    are_at_stage(all, basic, job.run, job.lines)
  claim are_at_stage(all, roamed, job.run, job.lines)

  roaming = terms.roaming
  for at, cycle in cycles {
    invariant are_reaching(all, roamed, at, job.run, job.lines)

    if cycle.abroad.line_days == 0 { continue }

    proof model.charges_are_part_of_cycle(job.run, at, job.lines)
    edit bill = all[at]
    aside = set_aside(roaming, cycle.abroad)
    from_allowance = min(cycle.data - aside.data, terms.allowance)
    bill.data = DataUse { from_allowance, slowed: cycle.data - aside.data - from_allowance }
    bill.included_minutes -= aside.minutes
    bill.included_texts -= aside.texts
    if not roaming.is_served {
      bill.data.not_served = aside.data
      bill.minutes_not_served = aside.minutes
      bill.texts_not_served = aside.texts
      continue
    }

    top_ups = travel_top_ups_for(roaming, aside)
    bill.data.from_travel_top_ups = top_ups.data
    bill.data.slowed_past_fair_use = aside.data - top_ups.data
    bill.daily_fees = charge(daily_fees_for(roaming, cycle.abroad), roaming.daily_fee)
    bill.travel_top_ups = charge(top_ups.count, roaming.top_up_price)
    bill.minutes_abroad = charge(aside.minutes, roaming.minute_price)
    bill.texts_abroad = charge(aside.texts, roaming.text_price)
    prove bill.total.units
        + bill.daily_fees.cost.units
        + bill.travel_top_ups.cost.units
        + bill.minutes_abroad.cost.units
        + bill.texts_abroad.cost.units
      <= job.run.cents_in_cycle(at, job.lines)
    bill.total += bill.daily_fees.cost
      + bill.travel_top_ups.cost
      + bill.minutes_abroad.cost
      + bill.texts_abroad.cost
  }
}

// Returns the use abroad that a plan doesn't treat as at home.
inline fn set_aside(roaming: RoamingTerms, abroad: Abroad) -> Aside {
  Aside {
    data: excess(abroad.data, roaming.fair_use),
    minutes: if roaming.counts_minutes { 0 } else { abroad.minutes },
    texts: if roaming.counts_texts { 0 } else { abroad.texts },
  }
}

inline fn daily_fees_for(roaming: RoamingTerms, abroad: Abroad) -> u32 {
  min(abroad.line_days, roaming.daily_fee_limit)
}

inline fn travel_top_ups_for(roaming: RoamingTerms, aside: Aside) -> TravelTopUps {
  data = min(aside.data, roaming.top_up_room)
  TravelTopUps { count: data.ceil_div(roaming.top_up_size), data }
}

inline fn meter(terms: Terms, edit all: [Bill], job: Job) {
  proved require job.is_for(terms), are_at_stage(all, roamed, job.run, job.lines)
  claim are_at_stage(all, metered, job.run, job.lines)

  for at, edit bill in all {
    invariant are_reaching(all, metered, at, job.run, job.lines)

    proof model.charges_are_part_of_cycle(job.run, at, job.lines)
    bill.extra_minutes =
      charge(excess(bill.included_minutes, terms.included_minutes), terms.minute_price)
    bill.extra_texts = charge(excess(bill.included_texts, terms.included_texts), terms.text_price)
    bill.included_minutes -= bill.extra_minutes.count
    bill.included_texts -= bill.extra_texts.count
    bill.total += bill.extra_minutes.cost + bill.extra_texts.cost
  }
}

inline fn use_saved_data(terms: Terms, brought: [Kilobytes], edit all: [Bill], job: Job) {
  proved require job.is_for(terms), are_at_stage(all, metered, job.run, job.lines)
  proved require job.run.brought == brought
  claim are_at_stage(all, drawn, job.run, job.lines)

  var bank = Bank.holding(brought)
  for at in 0..all.size {
    invariant are_reaching(all, drawn, at, job.run, job.lines) and bank.is_before(job.run, at)

    proof model.bank_steps(job.run, at)
    proof model.brought_steps(job.run, at)
    proof model.deposit_is_added(job.run, at - terms.lifetime)
    due = deposit_due(terms, brought, at, earlier => all[earlier].saved.added)
    edit bill = all[at]
    data = draw_down(terms, bill.data.from_allowance + bill.data.slowed, bank.balance)
    bill.data.from_saved = data.from_saved
    bill.data.from_allowance = data.from_allowance
    bill.data.slowed = data.slowed
    bill.saved = bank.roll_over(terms, bill.data, due)
  }
}

inline fn buy_top_ups(terms: Terms, edit all: [Bill], job: Job) {
  proved require job.is_for(terms), are_at_stage(all, drawn, job.run, job.lines)
  claim are_at_stage(all, topped_up, job.run, job.lines)

  for at, edit bill in all {
    invariant are_reaching(all, topped_up, at, job.run, job.lines)

    proof model.charges_are_part_of_cycle(job.run, at, job.lines)
    bought = min(bill.data.slowed, terms.top_up_room)
    bill.data.from_top_ups = bought
    bill.data.slowed -= bought
    bill.top_ups = charge(bought.ceil_div(terms.top_up_size), terms.top_up_price)
    bill.total += bill.top_ups.cost
  }
}

inline fn run_out(terms: Terms, calendar: Calendar, edit all: [Bill], job: Job) {
  require all.size == calendar.cycles.size
  proved require calendar.is_sound(), job.run.cycles == calendar.cycles
  proved require job.is_for(terms), are_at_stage(all, topped_up, job.run, job.lines)
  claim are_at_stage(all, finished, job.run, job.lines)

  for at, cycle in calendar.cycles {
    invariant are_reaching(all, finished, at, job.run, job.lines)

    proof model.shortfall_is_sound(job.run, at)
    proof model.charges_are_part_of_cycle(job.run, at, job.lines)
    proof model.passes_are_used(job.run.shortfall(at), 32)
    proof if job.run.shortfall(at).amount == 0 { model.no_shortfall_no_days(job.run.shortfall(at)) }
    proof model.covers_all_but_slow_days(job.run.shortfall(at), 32)
    edit bill = all[at]
    if bill.data.slowed == 0 and bill.data.slowed_past_fair_use == 0 { continue }

    short = walk_short_days(terms, cycle, bill.data.slowed)
    proof model.slow_bits_are_counted(job.run.shortfall(at), short.slow, 0)
    if short.passes > 0 {
      bill.data.from_day_passes = short.from_passes
      bill.data.slowed -= short.from_passes
      bill.day_passes = charge(short.passes, terms.pass_price)
      bill.total += bill.day_passes.cost
    }

    proof model.slow_days_are_busy(job.run.shortfall(at))
    bill.slow_days = calendar.dates_of(cycle, short.slow)
  }
}

fn charge(count: u32, price: Price) -> Charge {
  proved require count * price.units <= Int.max_value()

  Charge { count, cost: price * count }
}

// Takes the same steps without itemizing, for what a lane can't run: a plan whose numbers are too
// large, or one that starts with saved data. Adding up `bills` would be slower, and would need the
// total to be known to fit.
pub simd fn count(terms: Terms, cycles: [Cycle], brought: [Kilobytes]) -> Counts {
  proved require model.can_bring(terms, brought)

  spec run = Run { terms, cycles, brought }
  proved require are_in_order(cycles), cycles.size <= max_cycles
  claim result.are_of(run)
  claim never panics

  var counts = Counts {}, bank = Bank.holding(brought), deposits = List.filled(cycles.size, u32(0))
  for at, cycle in cycles {
    invariant bank.is_before(run, at) and deposits.size == cycles.size
    invariant every n in 0..at { deposits[n] == run.draw(n).added }
    invariant run.tally(at) == model.Tally {
      top_ups: counts.top_ups,
      day_passes: counts.day_passes,
      slow_days: counts.slow_days,
      most_slow_days: counts.most_slow_days,
    }

    invariant counts.charged() == run.charged(at)
    invariant counts.extra_minutes == run.extra_minutes(at) <= at * plenty
    invariant counts.extra_texts == run.extra_texts(at) <= at * plenty

    proof {
      model.shortfall_is_sound(run, at)
      model.bank_steps(run, at)
      model.brought_steps(run, at)
      model.deposit_is_added(run, at - terms.lifetime)
      model.tally_steps(run, at)
      if run.draw(at).short == 0 { model.no_shortfall_no_days(run.shortfall(at)) }
    }

    aside = set_aside(terms.roaming, cycle.abroad)
    if cycle.abroad.line_days > 0 { count_abroad(terms.roaming, cycle.abroad, edit counts) }

    data = draw_down(terms, cycle.data - aside.data, bank.balance)
    due = deposit_due(terms, brought, at, earlier => deposits[earlier])
    deposits[at] = bank.roll_over(terms, data, due).added
    counts.extra_minutes += excess(cycle.minutes - aside.minutes, terms.included_minutes)
    counts.extra_texts += excess(cycle.texts - aside.texts, terms.included_texts)
    if data.slowed == 0 and aside.data == 0 { continue }

    bought = min(data.slowed, terms.top_up_room)
    short = walk_short_days(terms, cycle, data.slowed - bought)
    proof model.slow_bits_are_counted(run.shortfall(at), short.slow, 0)
    counts.top_ups += bought.ceil_div(terms.top_up_size)
    counts.day_passes += short.passes
    counts.slow_days += short.slow.count_ones()
    counts.most_slow_days = max(counts.most_slow_days, short.slow.count_ones())
  }

  counts
}

inline fn count_abroad(roaming: RoamingTerms, abroad: Abroad, edit counts: Counts) {
  spec before = old counts
  proved require max(
    max(counts.daily_fees, counts.travel_top_ups),
    max(counts.minutes_abroad, counts.texts_abroad),
  ) <= max_cycles * plenty
  claim counts.charged() == before.charged().plus(model.trip_on(roaming, abroad))

  aside = set_aside(roaming, abroad)
  counts.daily_fees += daily_fees_for(roaming, abroad)
  counts.travel_top_ups += travel_top_ups_for(roaming, aside).count
  counts.minutes_abroad += aside.minutes
  counts.texts_abroad += aside.texts
}

// Draws a cycle's data from the bank and the allowance. What's left over is counted as slowed, for
// now.
inline fn draw_down(terms: Terms, used: Kilobytes, balance: Size) -> DataUse {
  // Each kilobyte is assigned exactly once, and neither source gives more than it has.
  claim Int(result.from_saved) + result.from_allowance + result.slowed == used
  claim result.from_saved <= balance and result.from_allowance <= terms.allowance

  from_saved = u32(min(Int(excess(used, terms.before_saved)), balance))
  from_allowance = min(used - from_saved, terms.allowance)
  DataUse { from_saved, from_allowance, slowed: used - from_saved - from_allowance }
}

// The data that a plan is short of is the last that was used in the cycle. Passes go to the
// earliest days that had some of it, and each of those days is slow unless its pass was enough.
inline fn walk_short_days(terms: Terms, cycle: Cycle, shortfall: Kilobytes) -> ShortDays {
  spec wanted = model.shortfall_on(terms, cycle, shortfall)
  proved require wanted.is_sound()
  claim result.are_of(wanted)

  // The first walk would serve any cycle. The second stays for speed, since most can take it.
  if cycle.abroad.data > terms.roaming.fair_use {
    return walk_past_fair_use(terms, cycle, shortfall)
  }

  walk_within_fair_use(terms, cycle, shortfall)
}

// With nothing past the fair-use limit, every busy day is short from the one when the plan ran out.
inline fn walk_within_fair_use(terms: Terms, cycle: Cycle, shortfall: Kilobytes) -> ShortDays {
  spec wanted = model.shortfall_on(terms, cycle, shortfall)
  proved require wanted.is_sound(), cycle.abroad.data <= terms.roaming.fair_use
  claim result.are_of(wanted)

  proof model.passes_are_used(wanted, 32)
  proof model.covers_all_but_slow_days(wanted, 32)
  proof model.short_days_have_shares(wanted)
  proof model.as_at_home(wanted)
  if shortfall == 0 { return ShortDays {} }

  short_days = masks.bitmask_x32(day => cycle.data_after[day] < shortfall)
  proof model.low_bits_are_counted(short_days, wanted.days(), 0)
  if terms.pass_limit == 0 { return ShortDays { slow: short_days } }

  day_count = u32(short_days.count_ones())
  passes = min(day_count, terms.pass_limit)
  short = cycle.spread(shortfall)
  hand_out_passes(short, passes, day_count - passes, terms.pass_size, proof_only(wanted))
}

// The data past the fair-use limit is the last that was used abroad, and is no part of the
// shortfall. So a busy day may not be short, though an earlier one is.
inline fn walk_past_fair_use(terms: Terms, cycle: Cycle, shortfall: Kilobytes) -> ShortDays {
  spec wanted = model.shortfall_on(terms, cycle, shortfall)
  proved require wanted.is_sound()
  claim result.are_of(wanted)

  proof if shortfall == 0 { model.no_shortfall_no_days(wanted) }
  proof if terms.pass_limit == 0 { model.no_passes_cover_nothing(wanted) }
  abroad = cycle.abroad
  past = excess(abroad.data, terms.roaming.fair_use)
  slowed = excess(abroad.data, terms.roaming.slowed_after())
  limited_days = abroad.days & masks.bitmask_x32(day => abroad.data_after[day] < slowed)
  prove every day in 0..32 {
    has_bit32(limited_days, day) == model.is_limited(abroad, wanted.slowed, day)
  }

  if shortfall == 0 { return ShortDays { slow: limited_days } }

  var after = [u32(0); 32], short = [u32(0); 32]
  for day in 0..32 { after[day] = min(cycle.as_home_after(day, past), shortfall) }
  prove every day in 0..32 { after[day] <= after[min(day + 1, max_cycle_days)] } by {
    model.use_only_rises(wanted, day, min(day + 1, max_cycle_days))
  }

  for day in 0..32 {
    short[day] = after[min(day + 1, max_cycle_days)] - after[day]
  }

  prove every day in 0..32 { short[day] == wanted.share_on(day) }

  short_days = masks.bitmask_x32(day => short[day] > 0)
  if terms.pass_limit == 0 { return ShortDays { slow: short_days | limited_days } }

  passes = min(u32(short_days.count_ones()), terms.pass_limit)
  last_pass = day_bits.start_of_earliest(short_days, terms.pass_limit)
  proof model.passes_go_by_bits(wanted, short_days, last_pass)
  days = hand_out_passes(short, passes, last_pass, terms.pass_size, proof_only(wanted))
  ShortDays { ..days, slow: days.slow | limited_days }
}

// `short` has each busy day's part of the shortfall, and the passes go to the short days whose
// numbers are `last_pass` or higher. A day is slow if no pass covers all of its part.
inline fn hand_out_passes(
  short: [Kilobytes; 32],
  passes: u32,
  last_pass: u32,
  pass_size: Kilobytes,
  wanted: ProofOnly<Shortfall>,
) -> ShortDays {
  proved require wanted.is_sound(),
    every day in 0..32 {
      short[day] == wanted.share_on(day)
        and wanted.covered_on(day) == if day >= last_pass { min(short[day], pass_size) } else { 0 }
    }

  claim result.passes == passes and result.from_passes == wanted.covered()
  claim every day in 0..32 {
    has_bit32(result.slow, day) == (wanted.covered_on(day) < wanted.share_on(day))
  }

  proof model.covers_all_but_slow_days(wanted, 32)
  var covered = [u32(0); 32], from_passes: u64 = 0
  for day in 0..32 {
    covered[day] = if u32(day) >= last_pass { min(short[day], pass_size) } else { 0 }
  }

  for day in 0..32 {
    invariant from_passes == wanted.covered_before(day)

    from_passes += covered[day]
  }

  slow = masks.bitmask_x32(day => covered[day] < short[day])
  ShortDays { passes, from_passes: u32(from_passes), slow }
}

// Returns the deposit whose last cycle is `at`. `added_in` gives what an earlier cycle saved.
inline fn deposit_due(
  terms: Terms,
  brought: [Kilobytes],
  at: Size,
  added_in: fn(Size) -> Kilobytes,
) -> Kilobytes {
  if 0 < terms.lifetime <= at { added_in(at - terms.lifetime) } else { brought.get(at) else 0 }
}

// Ends a cycle, which is the last for the deposit that's `due`. Old data expires first, which may
// make room under the cap for the new.
inline fn Bank.roll_over(edit self, terms: Terms, data: DataUse, due: Kilobytes) -> SavedData {
  unused = @balance - data.from_saved
  kept = min(unused, @in_date - due)
  added = min(Int(terms.allowance - data.from_allowance), terms.saved_cap - kept)
  @balance = kept + added
  @in_date += added - due
  SavedData { expired: u32(unused - kept), added: u32(added), balance: @balance }
}
