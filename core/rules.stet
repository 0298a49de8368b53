// The rules that finished bills have to keep. They're written in the plan's own terms, and share
// nothing with the code or with the model. `Comparison.bills` and `Staying.bills` claim them all.
//
// `saved` is the data that the household started with, as the caller listed it.

import time { Date }
import ./bill { Bill, Charge }
import ./brought { SavedAmount }
import ./history { Cycle, max_cycle_days }
import ./outcome { Outcome }
import ./plan { Limit, Metering, MeteringAbroad, Plan }

// The rules for each bill.
pub spec fn hold_for_bill(
  plan: Plan,
  saved: [SavedAmount],
  bills: [Bill],
  n: Int,
  cycle: Cycle,
  lines: Int,
) -> Bool {
  require 0 <= n < bills.size

  bill = bills[n]
  opening = opening_balance(saved, bills, n)
  assigns_each_unit_once(bill, cycle)
    and draws_what_it_has(plan, bill, opening)
    and expires_on_time(plan, saved, bills, n)
    and uses_its_own_data_first(plan, bill, opening)
    and needs_each_top_up(plan, bill)
    and needs_each_day_pass(plan, bill, cycle)
    and has_the_fee_that_is_due(plan, bill, n)
    and is_at_list_price(plan, bill, lines)
    and serves_abroad_by_its_terms(plan, bill, cycle)
    and needs_each_travel_top_up(plan, bill)
    and owes_each_daily_fee(plan, bill, cycle)
}

// Every kilobyte, minute and text of a cycle is on its bill, under exactly one heading.
pub spec fn assigns_each_unit_once(bill: Bill, cycle: Cycle) -> Bool {
  data = bill.data
  bill.first_day == cycle.first_day
    and bill.last_day == cycle.last_day
    and data_on(bill) == cycle.data
    and minutes_on(bill) == cycle.minutes
    and texts_on(bill) == cycle.texts
    and bill.slow_days.is_empty() == (data.slowed + data.slowed_past_fair_use == 0)
}

// So the bills together have all of the cycles' use.
pub spec fn have_all_use(bills: [Bill], cycles: [Cycle]) -> Bool {
  cycles.sum(cycle => cycle.data) == bills.sum(data_on)
    and cycles.sum(cycle => cycle.minutes) == bills.sum(minutes_on)
    and cycles.sum(cycle => cycle.texts) == bills.sum(texts_on)
}

// These add up all of a bill's headings.
pub spec fn data_on(bill: Bill) -> Int {
  data = bill.data
  data.from_saved
    + data.from_allowance
    + data.from_top_ups
    + data.from_day_passes
    + data.slowed
    + data.from_travel_top_ups
    + data.slowed_past_fair_use
    + data.not_served
}

pub spec fn minutes_on(bill: Bill) -> Int {
  bill.included_minutes
    + bill.extra_minutes.count
    + bill.minutes_abroad.count
    + bill.minutes_not_served
}

pub spec fn texts_on(bill: Bill) -> Int {
  bill.included_texts + bill.extra_texts.count + bill.texts_abroad.count + bill.texts_not_served
}

// A bill draws no more than the bank and the allowance have, in the plan's order. It saves the rest
// of the allowance, up to the cap.
pub spec fn draws_what_it_has(plan: Plan, bill: Bill, opening_balance: Int) -> Bool {
  data = bill.data
  saved = bill.saved
  data.from_saved + saved.expired <= opening_balance
    and is_within(data.from_allowance + saved.added, plan.data)
    and saved.balance == opening_balance - data.from_saved - saved.expired + saved.added
    and if plan.rollover is some(rollover) and plan.data is :up_to(allowance) {
      is_within(saved.balance, rollover.cap)
        and (data.from_allowance + saved.added == allowance or is_at(saved.balance, rollover.cap))
        and match rollover.order {
          :saved_first => data.from_allowance == 0 or data.from_saved == opening_balance
          :allowance_first => data.from_saved == 0 or data.from_allowance == allowance
        }
    } else {
      saved.balance == 0
    }
}

// No run of cycles uses more saved data than was saved recently enough to reach it. That holds for
// every run exactly when each kilobyte that's used can be traced to its own one that was in date.
pub spec fn never_uses_expired_data(plan: Plan, saved: [SavedAmount], bills: [Bill]) -> Bool {
  every last in 0..bills.size {
    every first in 0..last + 1 {
      bills[first..last + 1].sum(bill => bill.data.from_saved)
        <= saved_by(bills[max(0, first - lifetime(plan))..last])
          + usable_on(saved, bills[first].last_day)
    }
  }
}

// What a bill keeps of its older data is in date, and it loses none that is.
pub spec fn expires_on_time(plan: Plan, saved: [SavedAmount], bills: [Bill], n: Int) -> Bool {
  require 0 <= n < bills.size

  bank = bills[n].saved
  in_date = saved_by(bills[(n + 1 - lifetime(plan)).clamp(0, n)..n])
    + usable_after(saved, bills[n].last_day)
  bank.balance - bank.added
    == min(opening_balance(saved, bills, n) - bills[n].data.from_saved, in_date)
}

// Nothing is bought or slowed while the plan has data of its own.
pub spec fn uses_its_own_data_first(plan: Plan, bill: Bill, opening_balance: Int) -> Bool {
  data = bill.data
  if data.from_top_ups + data.from_day_passes + data.slowed > 0 {
    is_at(data.from_allowance, plan.data) and data.from_saved == opening_balance
  }
}

// One top-up fewer wouldn't have been enough. They're within the limit, and used up before any day
// pass or slowing.
pub spec fn needs_each_top_up(plan: Plan, bill: Bill) -> Bool {
  data = bill.data
  count = bill.top_ups.count
  top_up = plan.top_up else return count == 0 and data.from_top_ups == 0
  (count - 1) * top_up.data < data.from_top_ups <= count * top_up.data
    and is_within(count, top_up.per_cycle)
    and if data.from_day_passes + data.slowed > 0 {
      is_at(count, top_up.per_cycle) and data.from_top_ups == count * top_up.data
    }
}

// There's one pass for each day that used data after the top-ups had run out, up to the limit. Each
// of those days is slow unless it had a pass. So is each that had data slowed past the fair-use
// limit, pass or no pass, and a day that's both counts once.
pub spec fn needs_each_day_pass(plan: Plan, bill: Bill, cycle: Cycle) -> Bool {
  data = bill.data
  count = bill.day_passes.count
  days = range_list(0, max_cycle_days)
  short_days = days.count(day => is_short(bill, cycle, day))
  limited_days = days.count(day => is_limited(bill, cycle, day))
  either_days = days.count(day => is_short(bill, cycle, day) or is_limited(bill, cycle, day))
  max(either_days - count, limited_days) <= bill.slow_days.size <= either_days
    and match plan.day_pass {
      none => count == 0 and data.from_day_passes == 0
      some(pass) => count <= short_days
        and count <= data.from_day_passes
        and is_within(count, pass.per_cycle)
        and (count == short_days or is_at(count, pass.per_cycle))
        and (pass.data is not :up_to(size) or data.from_day_passes <= count * size)
        and (count > 0 or data.from_day_passes == 0)
    }
}

// Whether a busy day had some of the data that only a pass could cover. That's the last that was
// used, leaving out the data abroad that was past the fair-use limit or wasn't served.
pub spec fn is_short(bill: Bill, cycle: Cycle, day: Int) -> Bool {
  if day < 0 or day >= max_cycle_days { return false }
  data = bill.data
  past = data.from_travel_top_ups + data.slowed_past_fair_use + data.not_served
  after = cycle.data_after[day] - min(Int(cycle.abroad.data_after[day]), past)
  from = cycle.data_after[day + 1] - min(Int(cycle.abroad.data_after[day + 1]), past)
  after < min(from, data.from_day_passes + data.slowed)
}

// Whether it had some of the data that was slowed past the fair-use limit, which is the last
// abroad.
pub spec fn is_limited(bill: Bill, cycle: Cycle, day: Int) -> Bool {
  after = cycle.abroad.data_after
  0 <= day < max_cycle_days and after[day] < min(after[day + 1], bill.data.slowed_past_fair_use)
}

// Without roaming, all use abroad is unserved, and with it none is. Just the data past the fair-use
// limit is set apart, and just the minutes and texts that have a price abroad.
pub spec fn serves_abroad_by_its_terms(plan: Plan, bill: Bill, cycle: Cycle) -> Bool {
  abroad = cycle.abroad
  past = bill.data.from_travel_top_ups + bill.data.slowed_past_fair_use
  unserved = (bill.data.not_served, bill.minutes_not_served, bill.texts_not_served)
  match plan.roaming {
    none => unserved == (abroad.data, abroad.minutes, abroad.texts)
      and past == 0
      and bill.minutes_abroad == Charge {}
      and bill.texts_abroad == Charge {}
    some(roaming) => unserved == (0, 0, 0)
      and past == (if roaming.fair_use is :up_to(most) { max(abroad.data - most, 0) } else { 0 })
      and is_metered_abroad(roaming.minutes, abroad.minutes, bill.minutes_abroad)
      and is_metered_abroad(roaming.texts, abroad.texts, bill.texts_abroad)
  }
}

// One travel top-up fewer wouldn't have been enough. They're within the limit, at the plan's price,
// and used up before anything is slowed past the fair-use limit.
pub spec fn needs_each_travel_top_up(plan: Plan, bill: Bill) -> Bool {
  used = bill.data.from_travel_top_ups
  count = bill.travel_top_ups.count
  top_up = plan.roaming?.travel_top_up else return bill.travel_top_ups == Charge {} and used == 0
  (count - 1) * top_up.data < used <= count * top_up.data
    and is_within(count, top_up.per_cycle)
    and costs(bill.travel_top_ups, top_up.price.units)
    and if bill.data.slowed_past_fair_use > 0 {
      is_at(count, top_up.per_cycle) and used == count * top_up.data
    }
}

// There's one fee for each line and day with use abroad, up to the limit, at the plan's price.
pub spec fn owes_each_daily_fee(plan: Plan, bill: Bill, cycle: Cycle) -> Bool {
  count = bill.daily_fees.count
  roaming = plan.roaming else return bill.daily_fees == Charge {}
  count <= cycle.abroad.line_days
    and is_within(count, roaming.max_daily_fees)
    and (count == cycle.abroad.line_days or is_at(count, roaming.max_daily_fees))
    and costs(bill.daily_fees, roaming.daily_fee.units)
}

// Just the bills of an offer's cycles have its fee, and are marked. The rest have the usual fee.
pub spec fn has_the_fee_that_is_due(plan: Plan, bill: Bill, n: Int) -> Bool {
  if plan.intro_offer is some(offer) and n < offer.cycles {
    bill.is_introductory and bill.monthly_fee == offer.monthly_fee
  } else {
    not bill.is_introductory and bill.monthly_fee == plan.monthly_fee
  }
}

// What a plan's offer takes off its first `count` bills. That's negative if it's the dearer fee.
pub spec fn discount_cents(plan: Plan, count: Int) -> Int {
  offer = plan.intro_offer else return 0
  min(count, offer.cycles) * (plan.monthly_fee.units - offer.monthly_fee.units)
}

// Each other charge is at the plan's price, and the total is their sum with that one monthly fee.
pub spec fn is_at_list_price(plan: Plan, bill: Bill, lines: Int) -> Bool {
  bill.extra_lines.count == lines - 1
    and costs(bill.extra_lines, plan.extra_line_fee.units)
    and costs(bill.top_ups, if plan.top_up is some(top_up) { top_up.price.units } else { 0 })
    and costs(bill.day_passes, if plan.day_pass is some(pass) { pass.price.units } else { 0 })
    and is_metered(plan.minutes, bill.included_minutes, bill.extra_minutes)
    and is_metered(plan.texts, bill.included_texts, bill.extra_texts)
    and bill.total.units
      == bill.monthly_fee.units
        + bill.extra_lines.cost.units
        + bill.top_ups.cost.units
        + bill.day_passes.cost.units
        + bill.extra_minutes.cost.units
        + bill.extra_texts.cost.units
        + bill.daily_fees.cost.units
        + bill.travel_top_ups.cost.units
        + bill.minutes_abroad.cost.units
        + bill.texts_abroad.cost.units
}

// An outcome is the sum of its bills.
pub spec fn add_up_to(bills: [Bill], outcome: Outcome) -> Bool {
  most = outcome.most_slow_days_in_a_cycle
  outcome.total.units == bills.sum(bill => bill.total.units)
    and outcome.slow_days == bills.sum(bill => bill.slow_days.size)
    and (every bill in bills { bill.slow_days.size <= most })
    and (most == 0 or any bill in bills { bill.slow_days.size == most })
}

pub spec fn opening_balance(saved: [SavedAmount], bills: [Bill], n: Int) -> Int {
  if 0 < n <= bills.size { bills[n - 1].saved.balance } else { saved.sum(amount => amount.data) }
}

// How much of the caller's list can be used on `day`, and how much can be used after it.
pub spec fn usable_on(saved: [SavedAmount], day: Date) -> Int {
  saved.sum(amount => if amount.last_day >= day { amount.data } else { 0 })
}

pub spec fn usable_after(saved: [SavedAmount], day: Date) -> Int {
  saved.sum(amount => if amount.last_day > day { amount.data } else { 0 })
}

pub spec fn saved_by(bills: [Bill]) -> Int { bills.sum(bill => bill.saved.added) }

pub spec fn lifetime(plan: Plan) -> Int {
  if plan.rollover is some(rollover) and plan.data != :unlimited { rollover.cycles } else { 0 }
}

spec fn is_metered(metering: Metering, included: Int, extra: Charge) -> Bool {
  match metering {
    :unlimited => extra.count == 0 and costs(extra, 0)
    :metered(most, price) =>
      included <= most and (extra.count == 0 or included == most) and costs(extra, price.units)
  }
}

spec fn is_metered_abroad(metering: MeteringAbroad, used: Int, charged: Charge) -> Bool {
  match metering {
    :as_at_home => charged == Charge {}
    :charged(price) => charged.count == used and costs(charged, price.units)
  }
}

spec fn costs(charge: Charge, cents_each: Int) -> Bool {
  charge.cost.units == charge.count * cents_each
}

spec fn is_within(amount: Int, limit: Limit) -> Bool { limit is not :up_to(most) or amount <= most }

spec fn is_at(amount: Int, limit: Limit) -> Bool { limit is :up_to(most) and amount == most }
