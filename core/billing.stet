// Itemizes one plan's bills. The lanes only keep totals, since few plans' bills are asked for.
//
// A cycle's data is drawn from its sources in a fixed order, so the cycle's total is enough to say
// how much each one gave. Single days only matter once the plan has run out.

import masks
import ./bill { Bill, Charge, DataUse, SavedData }
import ./history { Calendar, Cycle }
import ./outcome { Counts }
import ./terms { Terms, plenty }
import ./units { Kilobytes, LineCount, Price, excess }

// Saved data isn't kept as a queue of dated deposits. It's used oldest first, so what's left is
// always the newest part of what was saved. Whatever exceeds the deposits that are still in date
// must therefore be older than they are, and has expired.
type Bank {
  balance: Size = 0,
  // The sum of the deposits that are still in date, whether or not they've been used.
  in_date: Size = 0,
}

// What happened on the days when a plan had run out.
type ShortDays {
  passes: u32 = 0,
  from_passes: Kilobytes = 0,
  // Bit n is set if busy day n was slow.
  slow: u32 = 0,
}

// No charge can overflow, as long as the plan's total has been found to fit.
//
// Each step is a loop of its own, so that it fits in registers, and a plan that doesn't need it can
// skip it. Until the last step, the data that nothing has covered yet is counted as slowed.
pub simd fn bills(terms: Terms, calendar: Calendar, lines: LineCount) -> List<Bill> {
  var all = basic_bills(terms, calendar.cycles, lines)
  if terms.included_minutes < plenty or terms.included_texts < plenty { meter(terms, edit all) }
  if terms.lifetime > 0 { use_saved_data(terms, edit all) }
  if terms.top_up_room > 0 { buy_top_ups(terms, edit all) }
  if terms.can_run_out() { run_out(terms, calendar, edit all) }
  all
}

inline fn basic_bills(terms: Terms, cycles: [Cycle], lines: LineCount) -> List<Bill> {
  extra_lines = charge(lines - 1, terms.extra_line_fee)
  total = terms.monthly_fee + extra_lines.cost
  List.filled_by(cycles.size, at => {
    cycle = cycles[at]
    from_allowance = min(cycle.data, terms.allowance)
    Bill {
      first_day: cycle.first_day,
      last_day: cycle.last_day,
      monthly_fee: terms.monthly_fee,
      extra_lines,
      top_ups: Charge {},
      day_passes: Charge {},
      extra_minutes: Charge {},
      extra_texts: Charge {},
      total,
      included_minutes: cycle.minutes,
      included_texts: cycle.texts,
      data: DataUse { from_allowance, slowed: cycle.data - from_allowance },
      saved: SavedData {},
      slow_days: [],
    }
  })
}

inline fn meter(terms: Terms, edit all: [Bill]) {
  for edit bill in all {
    bill.extra_minutes =
      charge(excess(bill.included_minutes, terms.included_minutes), terms.minute_price)
    bill.extra_texts = charge(excess(bill.included_texts, terms.included_texts), terms.text_price)
    bill.included_minutes -= bill.extra_minutes.count
    bill.included_texts -= bill.extra_texts.count
    bill.total += bill.extra_minutes.cost + bill.extra_texts.cost
  }
}

inline fn use_saved_data(terms: Terms, edit all: [Bill]) {
  var bank = Bank {}
  for at in 0..all.size {
    due = if 0 < terms.lifetime <= at { all[at - terms.lifetime].saved.added } else { 0 }
    edit bill = all[at]
    bill.data = draw_down(terms, bill.data.from_allowance + bill.data.slowed, bank.balance)
    bill.saved = bank.roll_over(terms, bill.data, due)
  }
}

inline fn buy_top_ups(terms: Terms, edit all: [Bill]) {
  for edit bill in all {
    bought = min(bill.data.slowed, terms.top_up_room)
    bill.data.from_top_ups = bought
    bill.data.slowed -= bought
    bill.top_ups = charge(bought.ceil_div(terms.top_up_size), terms.top_up_price)
    bill.total += bill.top_ups.cost
  }
}

inline fn run_out(terms: Terms, calendar: Calendar, edit all: [Bill]) {
  require all.size == calendar.cycles.size

  for at, cycle in calendar.cycles {
    edit bill = all[at]
    if bill.data.slowed == 0 { continue }

    short = walk_short_days(terms, cycle, bill.data.slowed)
    if short.passes > 0 {
      bill.data.from_day_passes = short.from_passes
      bill.data.slowed -= short.from_passes
      bill.day_passes = charge(short.passes, terms.pass_price)
      bill.total += bill.day_passes.cost
    }

    bill.slow_days = calendar.dates_of(cycle, short.slow)
  }
}

fn charge(count: u32, price: Price) -> Charge { Charge { count, cost: price * count } }

// Takes the same steps without itemizing, for a plan whose numbers are too large for a lane.
pub simd fn count(terms: Terms, cycles: [Cycle]) -> Counts {
  var counts = Counts {}, bank = Bank {}, deposits = List.filled(cycles.size, u32(0))
  for at, cycle in cycles {
    data = draw_down(terms, cycle.data, bank.balance)
    due = if 0 < terms.lifetime <= at { deposits[at - terms.lifetime] } else { 0 }
    deposits[at] = bank.roll_over(terms, data, due).added
    counts.extra_minutes += excess(cycle.minutes, terms.included_minutes)
    counts.extra_texts += excess(cycle.texts, terms.included_texts)
    if data.slowed == 0 { continue }

    bought = min(data.slowed, terms.top_up_room)
    short = walk_short_days(terms, cycle, data.slowed - bought)
    counts.top_ups += bought.ceil_div(terms.top_up_size)
    counts.day_passes += short.passes
    counts.slow_days += short.slow.count_ones()
    counts.most_slow_days = max(counts.most_slow_days, short.slow.count_ones())
  }

  counts
}

// Draws a cycle's data from the bank and the allowance. What's left over is counted as slowed, for
// now.
inline fn draw_down(terms: Terms, used: Kilobytes, balance: Size) -> DataUse {
  // Each kilobyte is assigned exactly once.
  claim Int(result.from_saved) + result.from_allowance + result.slowed == used

  from_saved = u32(min(Int(excess(used, terms.before_saved)), balance))
  from_allowance = min(used - from_saved, terms.allowance)
  DataUse { from_saved, from_allowance, slowed: used - from_saved - from_allowance }
}

// The data that a plan is short of is the last that was used in the cycle. Passes go to the
// earliest days that had some of it, and each of those days is slow unless its pass was enough.
inline fn walk_short_days(terms: Terms, cycle: Cycle, shortfall: Kilobytes) -> ShortDays {
  if shortfall == 0 { return ShortDays {} }

  short_days = masks.bitmask_x32(day => cycle.data_after[day] < shortfall)
  if terms.pass_limit == 0 { return ShortDays { slow: short_days } }

  day_count = u32(short_days.count_ones())
  passes = min(day_count, terms.pass_limit)
  short = cycle.spread(shortfall)
  var covered = [u32(0); 32], from_passes: u64 = 0
  for day in 0..32 {
    covered[day] = if u32(day) >= day_count - passes { min(short[day], terms.pass_size) } else { 0 }
  }

  for day in 0..32 { from_passes += covered[day] }
  slow = masks.bitmask_x32(day => covered[day] < short[day])
  ShortDays { passes, from_passes: u32(from_passes), slow }
}

// Ends a cycle, which is the last for the deposit that's `due`. Old data expires first, which may
// make room under the cap for the new.
inline fn Bank.roll_over(edit self, terms: Terms, data: DataUse, due: Kilobytes) -> SavedData {
  unused = @balance - data.from_saved
  kept = min(unused, @in_date - due)
  added = min(Int(terms.allowance - data.from_allowance), terms.saved_cap - kept)
  @balance = kept + added
  @in_date += added - due
  SavedData { expired: u32(unused - kept), added: u32(added), balance: @balance }
}
