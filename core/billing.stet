// Itemizes one plan's bills. The lanes only keep totals, since few plans' bills are asked for.
//
// A cycle's data is drawn from its sources in a fixed order, so the cycle's total is enough to say
// how much each one gave. Single days only matter once the plan has run out.

import masks
import ./bill { Bill, Charge, DataUse, SavedData }
import ./history { Cycle }
import ./outcome { Outcome }
import ./terms { Terms, excess }
import ./units { Kilobytes, LineCount, Money, Price }

// Saved data isn't kept as a queue of dated deposits. It's used oldest first, so what's left is
// always the newest part of what was saved. Whatever exceeds the deposits that are still in date
// must therefore be older than they are, and has expired.
type Bank {
  balance: Size = 0,
  // The sum of the deposits that are still in date, whether or not they've been used.
  in_date: Size = 0,
}

// What happened on the days when a plan had run out.
type ShortDays {
  passes: u32 = 0,
  from_passes: Kilobytes = 0,
  // Bit n is set if busy day n was slow.
  slow: u32 = 0,
}

// No charge can overflow, as long as the plan's total has been found to fit.
pub simd fn bills(terms: Terms, cycles: [Cycle], lines: LineCount) -> List<Bill> {
  extra_lines = charge(lines - 1, terms.extra_line_fee)
  fees = terms.monthly_fee + extra_lines.cost

  var all = List<Bill>(), bank = Bank {}
  all.reserve_exact(cycles.size)
  for at, cycle in cycles {
    data = draw_down(terms, cycle.data, bank.balance)
    short = walk_short_days(terms, cycle, data.slowed)
    due = if 0 < terms.lifetime <= at { all[at - terms.lifetime].saved.added } else { 0 }
    saved = bank.roll_over(terms, data, due)

    top_ups = charge(data.from_top_ups.ceil_div(terms.top_up_size), terms.top_up_price)
    day_passes = charge(short.passes, terms.pass_price)
    extra_minutes = charge(excess(cycle.minutes, terms.included_minutes), terms.minute_price)
    extra_texts = charge(excess(cycle.texts, terms.included_texts), terms.text_price)
    all.push(Bill {
      first_day: cycle.first_day,
      last_day: cycle.last_day,
      monthly_fee: terms.monthly_fee,
      extra_lines,
      top_ups,
      day_passes,
      extra_minutes,
      extra_texts,
      total: fees + top_ups.cost + day_passes.cost + extra_minutes.cost + extra_texts.cost,
      included_minutes: cycle.minutes - extra_minutes.count,
      included_texts: cycle.texts - extra_texts.count,
      data: DataUse {
        ..data,
        from_day_passes: short.from_passes,
        slowed: data.slowed - short.from_passes,
      },
      saved,
      slow_days: cycle.dates_of(short.slow),
    })
  }

  all
}

fn charge(count: u32, price: Price) -> Charge { Charge { count, cost: price * count } }

// Adds up a plan that has numbers too large for a lane. Returns none if its total is too large too.
pub simd fn add_up(terms: Terms, cycles: [Cycle], lines: LineCount) -> Outcome? {
  var top_ups = 0, passes = 0, minutes = 0, texts = 0, slow_days = 0, most_slow_days = 0
  var bank = Bank {}, deposits = List<Kilobytes>()
  deposits.reserve_exact(cycles.size)
  for at, cycle in cycles {
    data = draw_down(terms, cycle.data, bank.balance)
    short = walk_short_days(terms, cycle, data.slowed)
    due = if 0 < terms.lifetime <= at { deposits[at - terms.lifetime] } else { 0 }
    deposits.push(bank.roll_over(terms, data, due).added)

    top_ups += data.from_top_ups.ceil_div(terms.top_up_size)
    passes += short.passes
    minutes += excess(cycle.minutes, terms.included_minutes)
    texts += excess(cycle.texts, terms.included_texts)
    slow_days += short.slow.count_ones()
    most_slow_days = max(most_slow_days, short.slow.count_ones())
  }

  cents = cents_for(cycles.size, terms.monthly_fee)
    + cents_for(cycles.size * (lines - 1), terms.extra_line_fee)
    + cents_for(top_ups, terms.top_up_price)
    + cents_for(passes, terms.pass_price)
    + cents_for(minutes, terms.minute_price)
    + cents_for(texts, terms.text_price)
  total = Money.units(try Int.of(cents))
  Outcome { total, slow_days, most_slow_days_in_a_cycle: most_slow_days }
}

fn cents_for(count: Size, price: Price) -> i128 { i128(count) * i128(price.units) }

// Shares out a cycle's data. What's left over is counted as slowed, for now.
inline fn draw_down(terms: Terms, used: Kilobytes, balance: Size) -> DataUse {
  // Each kilobyte is assigned exactly once.
  claim Int(result.from_saved) + result.from_allowance + result.from_top_ups + result.slowed == used

  from_saved = u32(min(Int(excess(used, terms.before_saved)), balance))
  from_allowance = min(used - from_saved, terms.allowance)
  rest = used - from_saved - from_allowance
  from_top_ups = min(rest, terms.top_up_room)
  DataUse { from_saved, from_allowance, from_top_ups, slowed: rest - from_top_ups }
}

// The data that a plan is short of is the last that was used in the cycle. Passes go to the
// earliest days that had some of it, and each of those days is slow unless its pass was enough.
inline fn walk_short_days(terms: Terms, cycle: Cycle, shortfall: Kilobytes) -> ShortDays {
  if shortfall == 0 { return ShortDays {} }

  short_days = masks.bitmask_x32(day => cycle.data_after[day] < shortfall)
  if terms.pass_limit == 0 { return ShortDays { slow: short_days } }

  count = short_days.count_ones()
  passes = min(count, Int(terms.pass_limit))
  var from_passes: Kilobytes = 0, slow = short_days >> passes
  for day in count - passes..count {
    short = min(cycle.data_after[day + 1], shortfall) - cycle.data_after[day]
    from_passes += min(short, terms.pass_size)
    slow |= u32(short > terms.pass_size) << day
  }

  ShortDays { passes: u32(passes), from_passes, slow }
}

// Ends a cycle, which is the last for the deposit that's `due`. Old data expires first, which may
// make room under the cap for the new.
inline fn Bank.roll_over(edit self, terms: Terms, data: DataUse, due: Kilobytes) -> SavedData {
  unused = @balance - data.from_saved
  kept = min(unused, @in_date - due)
  added = min(Int(terms.allowance - data.from_allowance), terms.saved_cap - kept)
  @balance = kept + added
  @in_date += added - due
  SavedData { expired: u32(unused - kept), added: u32(added), balance: @balance }
}
