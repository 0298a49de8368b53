// The promises that span several calls, from the records and plans that a carrier passes in to the
// bills that it gets back. They use only what a caller can see, and don't rely on the outcomes.

import time { Date }
import ./planfit { Bill, Catalog, History, LineCount, Plan, Price, SavedAmount, SlowLimit, Usage }

// Whatever the plan, its bills have all of the household's use, and no more.
pub proof fn every_unit_is_billed_once(
  first_day: Date,
  cycle_count: Int,
  usage: [Usage],
  billing_day: time.Day,
  plans: [Plan],
  lines: LineCount,
  plan: Size,
) {
  require plan < plans.size
  claim if History.new(first_day, cycle_count, usage, billing_day) returns history
      and Catalog.new(plans).replay(history, lines) returns comparison {
    bills = comparison.bills(plan)
    usage.sum(record => record.data) == bills.sum(bill => {
      bill.data.from_saved
        + bill.data.from_allowance
        + bill.data.from_top_ups
        + bill.data.from_day_passes
        + bill.data.slowed
    })
      and usage.sum(record => record.minutes)
        == bills.sum(bill => bill.included_minutes + bill.extra_minutes.count)
      and usage.sum(record => record.texts)
        == bills.sum(bill => bill.included_texts + bill.extra_texts.count)
  }
}

spec fn cents_of(bills: [Bill]) -> Int { bills.sum(bill => bill.total.units) }

// Whether a newcomer with this many lines could have the plan, and would put up with its bills.
spec fn suits(plan: Plan, bills: [Bill], lines: Int, limit: SlowLimit) -> Bool {
  not plan.is_closed and (plan.max_lines is not :up_to(most) or lines <= most) and match limit {
    :per_cycle(days) => every bill in bills { bill.slow_days.size <= days }
    :in_total(days) => bills.sum(bill => bill.slow_days.size) <= days
  }
}

pub proof fn advice_is_borne_out_by_the_bills(
  plans: [Plan],
  history: History,
  lines: LineCount,
  current: Size,
  saved: [SavedAmount],
  other: Size,
  leaving_fee: Price,
  limit: SlowLimit,
) {
  require current < plans.size, other < plans.size

  // A switch is to another plan that suits, and saves just what it says after both fees, against
  // the bills of staying with the data that was saved.
  claim if Catalog.new(plans).replay(history, lines) returns comparison
      and comparison.staying(current, saved) returns staying
      and comparison.advise(current, leaving_fee, limit, saved) returns :switch(plan, savings) {
    bills = comparison.bills(plan)
    cost = leaving_fee.units + plans[plan].joining_fee.units + cents_of(bills)
    plan != current
      and suits(plans[plan], bills, lines, limit)
      and savings > 0
      and savings.units == cents_of(staying.bills()) - cost
  }

  // If a switch to any other plan that suits would pay, one is advised that saves at least as much.
  claim if Catalog.new(plans).replay(history, lines) returns comparison
      and comparison.staying(current, saved) returns staying {
    bills = comparison.bills(other)
    cost = leaving_fee.units + plans[other].joining_fee.units + cents_of(bills)
    gain = cents_of(staying.bills()) - cost
    if other != current and suits(plans[other], bills, lines, limit) and gain > 0 {
      comparison.advise(current, leaving_fee, limit, saved) returns :switch(_, savings)
        and savings.units >= gain
    }
  }
}

// If any plan suits, the one that's named suits too, and costs no more with its joining fee.
pub proof fn no_plan_beats_the_cheapest(
  plans: [Plan],
  history: History,
  lines: LineCount,
  other: Size,
  limit: SlowLimit,
) {
  require other < plans.size
  claim if Catalog.new(plans).replay(history, lines) returns comparison {
    bills = comparison.bills(other)
    match comparison.cheapest(limit) {
      none => not suits(plans[other], bills, lines, limit)
      some(plan) => suits(plans[plan], comparison.bills(plan), lines, limit)
        and if suits(plans[other], bills, lines, limit) {
          plans[plan].joining_fee.units + cents_of(comparison.bills(plan))
            <= plans[other].joining_fee.units + cents_of(bills)
        }
    }
  }
}
