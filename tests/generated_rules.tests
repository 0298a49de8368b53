// Checks generated cases against the rules themselves, and not against the plain version.

import planfit { Bill, Catalog, History, Plan, Usage }
import sim
import ./generators {
  Case, Scale, any_case, any_cycles_left, any_long_case, any_price, any_saved, any_slow_limit,
}

test "no bill breaks a rule" (scale: Scale, _run: u32) { expect_no_broken_rule(any_case(scale)) }

test "no bill breaks a rule in a history of up to five years" (scale: Scale, _run: u32) {
  expect_no_broken_rule(any_long_case(scale))
}

test "no bill breaks a rule for a household that goes abroad" (scale: Scale, _run: u32) {
  expect_no_broken_rule(any_case(scale).abroad())
}

// This judges the bills by the usage and the plan's terms alone, without the plain version.
fn expect_no_broken_rule(case: Case) {
  comparison = case.replay()
  billed = comparison.bills(0).map(bill => {
    case.usage.filter(record => bill.first_day <= record.date <= bill.last_day)
  })

  expect billed.sum(records => records.size) == case.usage.size

  for at, plan in case.plans {
    bills = comparison.bills(at)
    expect_saved_data_in_date(plan, bills)
    for cycle, bill in bills {
      expect_each_unit_once(bill, billed[cycle])
      expect_only_needed_extras(plan, bill)
      expect_only_due_fees(plan, bill, billed[cycle])
    }
  }
}

fn expect_each_unit_once(bill: Bill, records: [Usage]) {
  data = bill.data
  parts = [
    data.from_saved,
    data.from_allowance,
    data.from_top_ups,
    data.from_day_passes,
    data.slowed,
    data.from_travel_top_ups,
    data.slowed_past_fair_use,
    data.not_served,
  ]
  expect parts.sum(part => Int(part)) == records.sum(record => Int(record.data))
  expect bill.included_minutes
      + bill.extra_minutes.count
      + bill.minutes_abroad.count
      + bill.minutes_not_served
    == records.sum(record => record.minutes)
  expect bill.included_texts
      + bill.extra_texts.count
      + bill.texts_abroad.count
      + bill.texts_not_served
    == records.sum(record => record.texts)

  expect bill.slow_days.is_empty() == (data.slowed == 0 and data.slowed_past_fair_use == 0)
  expect Set.of(bill.slow_days).size == bill.slow_days.size
  expect bill.slow_days.all(day => records.any(record => record.date == day and record.data > 0))
}

fn expect_only_due_fees(plan: Plan, bill: Bill, records: [Usage]) {
  used = records.filter(record => record.data > 0 or record.minutes > 0 or record.texts > 0)
  line_days = Set.of(used.filter_map(record => record.line_abroad.map(line => (record.date, line))))
  expect bill.daily_fees.count <= line_days.size
  if (plan.roaming?.max_daily_fees else :up_to(0)) is :up_to(limit) {
    expect bill.daily_fees.count <= limit
  }
}

// No run of cycles uses more saved data than was left unused recently enough to reach it. That
// holds for every run exactly when each kilobyte can be traced to its own one that was in date.
fn expect_saved_data_in_date(plan: Plan, bills: [Bill]) {
  lifetime = plan.rollover?.cycles else 0
  allowance = if plan.data is :up_to(amount) and lifetime > 0 { Int(amount) } else { 0 }
  used = running_totals(bills, bill => bill.data.from_saved)
  unused = running_totals(bills, bill => max(0, allowance - bill.data.from_allowance))
  for last in 0..bills.size {
    for first in 0..=last {
      expect used[last + 1] - used[first] <= unused[last] - unused[max(0, first - lifetime)]
    }

    if plan.rollover?.cap is some(:up_to(cap)) { expect bills[last].saved.balance <= cap }
  }
}

// Returns the total before each bill, and then the total of them all.
fn running_totals(bills: [Bill], amount: fn(Bill) -> Int) -> List<Int> {
  var totals: List<Int> = [0]
  for at, bill in bills { totals.push(totals[at] + amount(bill)) }
  totals
}

fn expect_only_needed_extras(plan: Plan, bill: Bill) {
  data = bill.data
  needed_more_than_top_ups = data.from_day_passes > 0 or data.slowed > 0
  if data.from_top_ups > 0 or needed_more_than_top_ups {
    expect plan.data == :up_to(data.from_allowance)
    expect bill.saved == planfit.SavedData {}
  }

  if plan.top_up is some(top_up) {
    bought = Int(bill.top_ups.count) * top_up.data
    expect bought - top_up.data < data.from_top_ups <= bought
    if top_up.per_cycle is :up_to(limit) { expect bill.top_ups.count <= limit }
    if needed_more_than_top_ups {
      expect data.from_top_ups == bought and top_up.per_cycle == :up_to(bill.top_ups.count)
    }
  } else {
    expect bill.top_ups.count == 0 and data.from_top_ups == 0
  }

  passes = bill.day_passes.count
  if plan.day_pass is some(pass) {
    expect passes <= data.from_day_passes
    if pass.data is :up_to(size) { expect data.from_day_passes <= Int(passes) * size }
    if pass.per_cycle is :up_to(limit) { expect passes <= limit }
  } else {
    expect passes == 0 and data.from_day_passes == 0
  }
}

test "records have to cover the last cycle, and more changes no bill" (scale: Scale, _run: u32) {
  case = any_case(scale)
  last_day = case.last_days()[case.cycle_count - 1]
  days_past = sim.one_of([-1, 0, 1, Sim.below(800) - 400])
  covered_through = last_day.plus_days(days_past) else panic("it's far from the calendar's ends")
  history = History.new(
    case.first_day, case.cycle_count, case.usage, case.billing_day, covered_through,
  ) catch fault {
    expect days_past < 0 and fault == :unfinished_cycle
    return
  }

  expect days_past >= 0
  expect Catalog.new(case.plans).replay(history, case.lines).bills(0) == case.replay().bills(0)
}

test "an offer changes nothing on a bill but its monthly fee" (scale: Scale, _run: u32) {
  case = any_case(scale).abroad()
  offered = case.replay()
  usual =
    Case { ..case, plans: case.plans.map(plan => Plan { ..plan, intro_offer: none }) }.replay()
  for at, plan in case.plans {
    expect usual.bills(at) == offered.bills(at).map(bill => Bill {
      ..bill,
      monthly_fee: plan.monthly_fee,
      is_introductory: false,
      total: bill.total - bill.monthly_fee + plan.monthly_fee,
    })
  }
}

test "a switch pays by the bills" (scale: Scale, _run: u32) {
  expect_switches_to_pay(any_case(scale, most_cycles: 4).with_ties(scale), scale)
}

test "a switch pays for a household that goes abroad" (scale: Scale, _run: u32) {
  expect_switches_to_pay(any_case(scale, most_cycles: 4).abroad().with_ties(scale), scale)
}

fn expect_switches_to_pay(case: Case, scale: Scale) {
  comparison = case.replay()
  last_days = case.last_days()
  for current, own in case.plans {
    saved = any_saved(own, last_days, scale.most)
    cycles_left = any_cycles_left(own)
    staying = comparison.staying(current, saved, cycles_left)
    limit = any_slow_limit(sim.one_of([sim.one_of(comparison.outcomes), staying.outcome]))
    leaving_fee = sim.one_of([any_price(), 0])
    advice = comparison.advise(current, leaving_fee, limit, saved, cycles_left)
    :switch(plan, savings, _) = advice else continue

    paid = staying.bills().sum(bill => bill.total)
    fees = leaving_fee + case.plans[plan].joining_fee
    expect 0 < savings == paid - fees - comparison.bills(plan).sum(bill => bill.total)
    expect comparison.advise(current, leaving_fee + savings, limit, saved, cycles_left)
      is not :switch(_, _, _)
  }
}
