// The promises that span several calls, from the records and plans that a carrier passes in to the
// bills that it gets back. They use only what a caller can see, and don't rely on the outcomes.

import time { Date }
import ./core/billing { discount_is_added_back }
import ./core/history { line_days_between }
import ./planfit { Bill, Catalog, History, LineCount, Plan, Price, SavedAmount, SlowLimit, Usage }

// Whatever the plan, its bills have all of the household's use, at home or abroad, and no more.
pub proof fn every_unit_is_billed_once(
  first_day: Date,
  cycle_count: Int,
  usage: [Usage],
  billing_day: time.Day,
  covered_through: Date,
  plans: [Plan],
  lines: LineCount,
  plan: Size,
) {
  require plan < plans.size
  claim if History.new(first_day, cycle_count, usage, billing_day, covered_through) returns history
      and Catalog.new(plans).replay(history, lines) returns comparison {
    bills = comparison.bills(plan)
    usage.sum(record => record.data) == bills.sum(bill => {
      bill.data.from_saved
        + bill.data.from_allowance
        + bill.data.from_top_ups
        + bill.data.from_day_passes
        + bill.data.slowed
        + bill.data.from_travel_top_ups
        + bill.data.slowed_past_fair_use
        + bill.data.not_served
    })
      and usage.sum(record => record.minutes) == bills.sum(bill => {
        bill.included_minutes
          + bill.extra_minutes.count
          + bill.minutes_abroad.count
          + bill.minutes_not_served
      })
      and usage.sum(record => record.texts) == bills.sum(bill => {
        bill.included_texts
          + bill.extra_texts.count
          + bill.texts_abroad.count
          + bill.texts_not_served
      })
  }
}

// No bill, and so no advice, comes from a cycle that ends after the household's records do.
pub proof fn records_cover_every_bill(
  first_day: Date,
  cycle_count: Int,
  usage: [Usage],
  billing_day: time.Day,
  covered_through: Date,
  plans: [Plan],
  lines: LineCount,
  plan: Size,
  saved: [SavedAmount],
  offer_cycles_left: u32,
) {
  require plan < plans.size
  claim if History.new(first_day, cycle_count, usage, billing_day, covered_through) returns history
      and Catalog.new(plans).replay(history, lines) returns comparison {
    every bill in comparison.bills(plan) { bill.last_day <= covered_through }
  }

  claim if History.new(first_day, cycle_count, usage, billing_day, covered_through) returns history
      and Catalog.new(plans).replay(history, lines) returns comparison
      and comparison.staying(plan, saved, offer_cycles_left) returns staying {
    every bill in staying.bills() { bill.last_day <= covered_through }
  }
}

spec fn cents_of(bills: [Bill]) -> Int { bills.sum(bill => bill.total.units) }

// A plan's total is the sum of its bills, whether the household joins it or stays on it.
pub proof fn totals_are_the_bills(
  plans: [Plan],
  history: History,
  lines: LineCount,
  plan: Size,
  saved: [SavedAmount],
  offer_cycles_left: u32,
) {
  require plan < plans.size
  claim if Catalog.new(plans).replay(history, lines) returns comparison {
    comparison.outcomes[plan].total.units == cents_of(comparison.bills(plan))
  }

  claim if Catalog.new(plans).replay(history, lines) returns comparison
      and comparison.staying(plan, saved, offer_cycles_left) returns staying {
    staying.outcome.total.units == cents_of(staying.bills())
  }
}

// What a bill's total leaves once its lines and its use are paid for.
spec fn cents_for_the_month(bill: Bill) -> Int {
  bill.total.units
    - bill.extra_lines.cost.units
    - bill.top_ups.cost.units
    - bill.day_passes.cost.units
    - bill.extra_minutes.cost.units
    - bill.extra_texts.cost.units
    - bill.daily_fees.cost.units
    - bill.travel_top_ups.cost.units
    - bill.minutes_abroad.cost.units
    - bill.texts_abroad.cost.units
}

pub proof fn one_monthly_fee_is_paid(
  plans: [Plan],
  history: History,
  lines: LineCount,
  plan: Size,
  saved: [SavedAmount],
  offer_cycles_left: u32,
) {
  require plan < plans.size

  // A newcomer pays the introductory fee for just the offer's cycles, and never on top of the usual
  // one.
  claim if Catalog.new(plans).replay(history, lines) returns comparison {
    every n, bill in comparison.bills(plan) {
      if plans[plan].intro_offer is some(offer) and n < offer.cycles {
        cents_for_the_month(bill) == offer.monthly_fee.units
      } else {
        cents_for_the_month(bill) == plans[plan].monthly_fee.units
      }
    }
  }

  // Staying gets all that's left of the offer. It's never made to look cheaper, or dearer, by a
  // cycle of one that the household doesn't have.
  claim if Catalog.new(plans).replay(history, lines) returns comparison
      and comparison.staying(plan, saved, offer_cycles_left) returns staying {
    every n, bill in staying.bills() {
      if n < offer_cycles_left {
        plans[plan].intro_offer is some(offer)
          and n < offer.cycles
          and cents_for_the_month(bill) == offer.monthly_fee.units
          and bill.is_introductory
      } else {
        cents_for_the_month(bill) == plans[plan].monthly_fee.units and not bill.is_introductory
      }
    }
  }
}

// Whether a newcomer with this history and this many lines could have the plan, and would put up
// with its bills.
spec fn suits(plan: Plan, bills: [Bill], history: History, lines: Int, limit: SlowLimit) -> Bool {
  is_served = plan.roaming is not none or not history.was_abroad()
  is_served
    and not plan.is_closed
    and (plan.max_lines is not :up_to(most) or lines <= most)
    and match limit {
      :per_cycle(days) => every bill in bills { bill.slow_days.size <= days }
      :in_total(days) => bills.sum(bill => bill.slow_days.size) <= days
    }
}

pub proof fn advice_is_borne_out_by_the_bills(
  plans: [Plan],
  history: History,
  lines: LineCount,
  current: Size,
  saved: [SavedAmount],
  offer_cycles_left: u32,
  other: Size,
  leaving_fee: Price,
  limit: SlowLimit,
) {
  require current < plans.size, other < plans.size

  // A switch is to another plan that suits, and saves just what it says after both fees, against
  // the bills of staying with the data that was saved and what's left of the offer.
  claim if Catalog.new(plans).replay(history, lines) returns comparison
      and comparison.staying(current, saved, offer_cycles_left) returns staying
      and comparison.advise(current, leaving_fee, limit, saved, offer_cycles_left) returns :switch(
        plan, savings, _,
      ) {
    bills = comparison.bills(plan)
    cost = leaving_fee.units + plans[plan].joining_fee.units + cents_of(bills)
    plan != current
      and suits(plans[plan], bills, history, lines, limit)
      and savings > 0
      and savings.units == cents_of(staying.bills()) - cost
  }

  // If a switch to any other plan that suits would pay, one is advised that saves at least as much.
  claim if Catalog.new(plans).replay(history, lines) returns comparison
      and comparison.staying(current, saved, offer_cycles_left) returns staying {
    bills = comparison.bills(other)
    cost = leaving_fee.units + plans[other].joining_fee.units + cents_of(bills)
    gain = cents_of(staying.bills()) - cost
    if other != current and suits(plans[other], bills, history, lines, limit) and gain > 0 {
      comparison.advise(current, leaving_fee, limit, saved, offer_cycles_left) returns :switch(
        _, savings, _,
      ) and savings.units >= gain
    }
  }
}

// What these bills would come to with the plan's usual monthly fee on each.
spec fn cents_of_bills_at_usual_fee(plan: Plan, bills: [Bill]) -> Int {
  bills.sum(bill => bill.total.units - bill.monthly_fee.units + plan.monthly_fee.units)
}

// A household is told that its savings are temporary just when the switch is to a plan that costs
// more than its own at their usual fees.
pub proof fn dearer_plans_come_with_a_warning(
  plans: [Plan],
  history: History,
  lines: LineCount,
  current: Size,
  saved: [SavedAmount],
  offer_cycles_left: u32,
  leaving_fee: Price,
  limit: SlowLimit,
) {
  require current < plans.size
  claim if Catalog.new(plans).replay(history, lines) returns comparison
      and comparison.staying(current, saved, offer_cycles_left) returns staying
      and comparison.advise(current, leaving_fee, limit, saved, offer_cycles_left) returns :switch(
        plan, _, is_temporary,
      ) {
    is_temporary
      == (cents_of_bills_at_usual_fee(plans[plan], comparison.bills(plan))
        > cents_of_bills_at_usual_fee(plans[current], staying.bills()))
  }

  if Catalog.new(plans).replay(history, lines) returns comparison
      and comparison.staying(current, saved, offer_cycles_left) returns staying
      and comparison.advise(current, leaving_fee, limit, saved, offer_cycles_left) returns :switch(
        plan, _, _,
      ) {
    discount_is_added_back(plans[plan], comparison.bills(plan))
    discount_is_added_back(plans[current].with_offer_left(offer_cycles_left), staying.bills())
  }
}

// If any plan suits, the one that's named suits too, and costs no more with its joining fee.
pub proof fn no_plan_beats_the_cheapest(
  plans: [Plan],
  history: History,
  lines: LineCount,
  other: Size,
  limit: SlowLimit,
) {
  require other < plans.size
  claim if Catalog.new(plans).replay(history, lines) returns comparison {
    bills = comparison.bills(other)
    match comparison.cheapest(limit) {
      none => not suits(plans[other], bills, history, lines, limit)
      some(plan) => suits(plans[plan], comparison.bills(plan), history, lines, limit)
        and if suits(plans[other], bills, history, lines, limit) {
          plans[plan].joining_fee.units + cents_of(comparison.bills(plan))
            <= plans[other].joining_fee.units + cents_of(bills)
        }
    }
  }
}

// A household that used anything abroad is never pointed to a plan with no roaming, even its own.
pub proof fn travelers_get_roaming(
  first_day: Date,
  cycle_count: Int,
  usage: [Usage],
  billing_day: time.Day,
  covered_through: Date,
  plans: [Plan],
  lines: LineCount,
  current: Size,
  saved: [SavedAmount],
  offer_cycles_left: u32,
  leaving_fee: Price,
  limit: SlowLimit,
) {
  require current < plans.size,
    any record in usage {
      record.line_abroad is not none and (record.data > 0 or record.minutes > 0 or record.texts > 0)
    }

  claim if History.new(first_day, cycle_count, usage, billing_day, covered_through) returns history
      and Catalog.new(plans).replay(history, lines) returns comparison
      and comparison.cheapest(limit) is some(plan) {
    plans[plan].roaming is not none
  }

  claim if History.new(first_day, cycle_count, usage, billing_day, covered_through) returns history
      and Catalog.new(plans).replay(history, lines) returns comparison
      and comparison.advise(current, leaving_fee, limit, saved, offer_cycles_left) returns advice {
    match advice {
      :switch(plan, _, _) | :no_saving(plan) => plans[plan].roaming is not none
      :stay => plans[current].roaming is not none
      :nothing_fits => true
    }
  }
}

// A bill has no more daily fees than there were lines and days with use abroad in its cycle, or
// than the plan's limit. It has fewer only at that limit.
pub proof fn daily_fees_are_owed(
  first_day: Date,
  cycle_count: Int,
  usage: [Usage],
  billing_day: time.Day,
  covered_through: Date,
  plans: [Plan],
  lines: LineCount,
  plan: Size,
) {
  require plan < plans.size
  claim if History.new(first_day, cycle_count, usage, billing_day, covered_through) returns history
      and Catalog.new(plans).replay(history, lines) returns comparison {
    every bill in comparison.bills(plan) {
      owed = line_days_between(usage, bill.first_day, bill.last_day)
      bill.daily_fees.count == match plans[plan].roaming?.max_daily_fees {
        none => 0
        some(:unlimited) => owed
        some(:up_to(most)) => min(owed, most)
      }
    }
  }
}
