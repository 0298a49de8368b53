// Households that stay on a plan with an introductory offer, worked out by hand.

import planfit { Plan, Rollover, TooManyOfferCycles, TopUp, TotalTooLarge, gigabyte }
import ./helpers { advice_for, compare, data_on, saved_until, staying_on }
import ./offer_plans { flat, marks, most, totals, welcome }

test "staying pays the introductory fee for the cycles that are left, and marks their bills" {
  comparison = compare([welcome(), flat()], months: 6)
  bills = staying_on(comparison, current: 0, offer_cycles_left: 3).bills()
  expect bills.map(bill => bill.total) == [10, 10, 10, 30, 30, 30]
  expect marks(bills) == [true, true, true, false, false, false]
  expect staying_on(comparison, current: 0, offer_cycles_left: 3).outcome.total == 120
  expect staying_on(comparison, current: 0, offer_cycles_left: 2).outcome.total == 140
  expect staying_on(comparison, current: 0, offer_cycles_left: 0).outcome.total == 180
  expect advice_for(comparison, current: 0, offer_cycles_left: 2)
    == :switch(plan: 1, savings: 8, is_temporary: false)
  expect advice_for(comparison, current: 0, offer_cycles_left: 0)
    == :switch(plan: 1, savings: 48, is_temporary: false)
  expect totals(comparison) == [120, 132]
}

test "a household with no offer left pays the usual fee, with or without saved data" {
  plan = Plan { ..welcome(), rollover: Rollover { cycles: 1, order: :saved_first } }
  amounts = [saved_until("2026-01-31", gigabyte)]
  saved = amounts.first_items(each(0, 1))
  comparison = compare([plan, flat()], months: 6)
  staying = staying_on(comparison, current: 0, saved)
  expect staying.outcome.total == 180
  expect staying.bills().all(bill => bill.monthly_fee == 30 and not bill.is_introductory)

  // Its own plan is the cheapest to join, but it can't join that.
  expect comparison.cheapest(:in_total(0)) == 0
  expect advice_for(comparison, current: 0, leaving_fee: 5, saved: saved)
    == :switch(plan: 1, savings: 43, is_temporary: false)
}

test "staying has both its saved data and the rest of its offer" {
  plan = Plan {
    ..welcome(),
    rollover: Rollover { cycles: 3, order: :saved_first },
    top_up: TopUp { data: gigabyte, price: 10 },
  }

  comparison = compare([plan, flat()], months: 6, usage: [data_on("2026-01-10", 15 * gigabyte)])
  saved = [saved_until("2026-01-31", 3 * gigabyte)]
  staying = staying_on(comparison, current: 0, saved, offer_cycles_left: 2)
  expect staying.bills().map(bill => bill.total) == [30, 10, 30, 30, 30, 30]
  expect marks(staying.bills()) == [true, true, false, false, false, false]
  expect staying.outcome.total == 160
}

test "more cycles may be left than the history has" {
  short = compare([welcome(), flat()], months: 2)
  expect staying_on(short, current: 0, offer_cycles_left: 3).outcome.total == 20

  endless = u32.max_value()
  long = compare([welcome(cycles: endless)], months: 6)
  expect staying_on(long, current: 0, offer_cycles_left: endless).outcome.total == 60
}

test "a household that has just joined isn't told to give up its offer for a dearer plan" {
  comparison = compare([welcome(), flat()], months: 6)
  expect advice_for(comparison, current: 0, offer_cycles_left: 3) == :stay
}

test "an introductory fee that's above the usual one is no reason to leave" {
  comparison = compare([welcome(40), flat(32)], months: 6)
  expect totals(comparison) == [210, 192]
  expect advice_for(comparison, current: 0) == :stay
}

test "more cycles than the plan's offer has are refused, after any fault in the saved data" {
  comparison = compare([welcome(), flat()], months: 6)
  expect staying_on(comparison, current: 0, offer_cycles_left: 4) fails TooManyOfferCycles {
    most: 3,
  }

  expect advice_for(comparison, current: 0, offer_cycles_left: 4) fails TooManyOfferCycles {
    most: 3,
  }

  expect staying_on(comparison, current: 1, offer_cycles_left: 1) fails TooManyOfferCycles {
    most: 0,
  }

  expect advice_for(comparison, current: 1, offer_cycles_left: 1) fails TooManyOfferCycles {
    most: 0,
  }

  expect staying_on(comparison, current: 1).outcome.total == 132

  saved = [saved_until("2026-01-31", gigabyte)]
  expect staying_on(comparison, current: 0, saved, offer_cycles_left: 4) fails :plan_saves_nothing(
    0
  )
  expect advice_for(
    comparison,
    current: 0,
    saved: saved,
    offer_cycles_left: 4,
  ) fails :plan_saves_nothing(0)
}

expect "{TooManyOfferCycles { most: 3 }}".ends_with("only 3 cycles")
expect "{TooManyOfferCycles { most: 0 }}".contains("no introductory offer")

test "staying can be too large where joining isn't" {
  plans = [Plan { ..welcome(), monthly_fee: most }, flat()]
  expect staying_on(compare(plans, months: 1), current: 0).outcome.total == most

  comparison = compare(plans, months: 3)
  expect staying_on(comparison, current: 0) fails TotalTooLarge { plan: 0 }
  expect advice_for(comparison, current: 0) fails TotalTooLarge { plan: 0 }
  expect advice_for(comparison, current: 1) == :switch(plan: 0, savings: 36, is_temporary: true)
}

test "staying is too large only if the fees that it's charged are" {
  plan = Plan {
    ..welcome(),
    monthly_fee: most,
    rollover: Rollover { cycles: 1, order: :saved_first },
  }

  amounts = [saved_until("2026-01-31", gigabyte)]
  saved = amounts.first_items(each(0, 1))
  comparison = compare([plan, flat()], months: 3)
  expect staying_on(comparison, current: 0, saved, offer_cycles_left: 3).outcome.total == 30
  expect advice_for(comparison, current: 0, saved: saved, offer_cycles_left: 3) == :stay
  expect staying_on(comparison, current: 0, saved, offer_cycles_left: 2) fails TotalTooLarge {
    plan: 0,
  }
}
