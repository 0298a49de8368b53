// Plans with an introductory monthly fee, worked out by hand.

import planfit {
  Bill, Catalog, Comparison, IntroOffer, Money, Plan, Price, Roaming, Rollover, TooManyOfferCycles,
  TopUp, TotalTooLarge, Usage, gigabyte,
}
import sim
import tasks
import ./dates { date }
import ./helpers { advice_for, bills_for, compare, data_on, history_from, saved_until, staying_on }

const most = Money.units(Int.max_value())

fn welcome(intro_fee: Price = 10, cycles: u32 = 3) -> Plan {
  intro_offer = IntroOffer { monthly_fee: intro_fee, cycles }
  Plan { name: "Welcome", monthly_fee: 30, intro_offer, data: :up_to(10 * gigabyte) }
}

fn flat(monthly_fee: Price = 22) -> Plan {
  Plan { name: "Flat", monthly_fee, data: :up_to(10 * gigabyte) }
}

fn totals(comparison: Comparison) -> List<Money> {
  comparison.outcomes.map(outcome => outcome.total)
}

fn marks(bills: [Bill]) -> List<Bool> { bills.map(bill => bill.is_introductory) }

test "a household that joins pays the introductory fee, and then the usual one" {
  bills = bills_for(welcome(), months: 6, [])
  expect bills.map(bill => bill.monthly_fee) == [10, 10, 10, 30, 30, 30]
  expect bills.map(bill => bill.total) == [10, 10, 10, 30, 30, 30]
  expect marks(bills) == [true, true, true, false, false, false]
  expect not marks(bills_for(flat(), months: 6, [])).has(true)
}

test "the cheapest plan depends on how much of the history the offer covers" {
  half_year = compare([welcome(), flat()], months: 6)
  expect totals(half_year) == [120, 132] and half_year.cheapest(:in_total(0)) == 0

  year = compare([welcome(), flat()], months: 12)
  expect totals(year) == [300, 264] and year.cheapest(:in_total(0)) == 1
}

test "an offer that outlasts the history is billed only for the history's cycles" {
  expect totals(compare([welcome(), flat()], months: 2)) == [20, 44]
  expect totals(compare([welcome(cycles: 4_294_967_295), flat()], months: 6)) == [60, 132]
}

test "an introductory fee may be zero, the usual fee or more, and its bills are still marked" {
  expect totals(compare([welcome(0, cycles: 1), welcome(30), welcome(40)], months: 6))
    == [150, 180, 210]
  expect marks(bills_for(welcome(each(0, 30, 40)), months: 6, []))
    == [true, true, true, false, false, false]
}

test "an offer of no cycles is the caller's mistake" {
  sim.allow_panics(1)
  expect tasks.isolated(() => welcome(cycles: 0)) fails tasks.StopReport { .. }
}

test "extra lines and use cost the same during an offer" {
  plan = Plan {
    ..welcome(),
    extra_line_fee: 5,
    top_up: TopUp { data: gigabyte, price: 4 },
    roaming: Roaming { daily_fee: 2, fair_use: :unlimited },
  }

  usage = [
    data_on("2026-03-31", 12 * gigabyte),
    Usage { ..data_on("2026-04-01", gigabyte), line_abroad: 1 },
  ]
  expect bills_for(plan, months: 6, usage, lines: 3).map(bill => bill.total)
    == [20, 20, 28, 42, 40, 40]
  expect compare([plan, flat()], months: 6, usage, lines: 3).outcomes[0].total == 190
}

test "a switch has to pay with the offer, after both fees" {
  low_fee = compare([Plan { ..welcome(), joining_fee: 4 }, flat()], months: 6)
  expect advice_for(low_fee, current: 1, leaving_fee: 5)
    == :switch(plan: 0, savings: 3, is_temporary: true)

  high_fee = compare([Plan { ..welcome(), joining_fee: 7 }, flat()], months: 6)
  expect advice_for(high_fee, current: 1, leaving_fee: 5) == :stay
}

test "an offer counts billing cycles, even from a short month" {
  history = history_from(date("2026-02-28"), months: 3, billing_day: 31)
  bills = Catalog.new([welcome(cycles: 2), flat()]).replay(history, lines: 1).bills(0)
  expect bills.map(bill => bill.first_day) == ["2026-02-28", "2026-03-31", "2026-04-30"].map(date)
  expect bills.map(bill => bill.total) == [10, 10, 30]
}

test "a tie with an offer goes to fewer slow days, and then to the earliest" {
  tied = compare([welcome(), flat(20)], months: 6)
  expect totals(tied) == [120, 120] and tied.cheapest(:in_total(0)) == 0

  larger = Plan { ..flat(20), data: :up_to(20 * gigabyte) }
  slowed = compare([welcome(), larger], months: 6, usage: [data_on("2026-01-10", 11 * gigabyte)])
  expect totals(slowed) == [120, 120] and slowed.cheapest(:in_total(1)) == 1
}

test "a usual fee only makes a total too large once it's charged" {
  plan = Plan { ..welcome(), monthly_fee: most }
  expect totals(compare([plan, flat()], months: 3)) == [30, 66]
  expect compare([plan, flat()], months: 4) fails TotalTooLarge { plan: 0 }

  // Nor is it added to the fee for an extra line.
  bills = bills_for(Plan { ..plan, extra_line_fee: 5 }, months: 3, [], lines: 2)
  expect bills.map(bill => bill.total) == [15, 15, 15]
}

test "an introductory fee can make a total too large, and only for the cycles that are billed" {
  plan = welcome(most, cycles: 4_294_967_295)
  expect bills_for(plan, months: 1, [])[0].total == most
  expect compare([flat(), plan], months: 2) fails TotalTooLarge { plan: 1 }
}

test "a household with no offer left pays the usual fee, with or without saved data" {
  plan = Plan { ..welcome(), rollover: Rollover { cycles: 1, order: :saved_first } }
  amounts = [saved_until("2026-01-31", gigabyte)]
  saved = amounts.first_items(each(0, 1))
  comparison = compare([plan, flat()], months: 6)
  staying = staying_on(comparison, current: 0, saved)
  expect staying.outcome.total == 180
  expect staying.bills().all(bill => bill.monthly_fee == 30 and not bill.is_introductory)

  // Its own plan is the cheapest to join, but it can't join that.
  expect comparison.cheapest(:in_total(0)) == 0
  expect advice_for(comparison, current: 0, leaving_fee: 5, saved: saved)
    == :switch(plan: 1, savings: 43, is_temporary: false)
}

test "an introductory fee that's above the usual one is no reason to leave" {
  comparison = compare([welcome(40), flat(32)], months: 6)
  expect totals(comparison) == [210, 192]
  expect advice_for(comparison, current: 0) == :stay
}

test "a copy of the current plan is another plan, whose offer can be had by switching" {
  comparison = compare([welcome(), welcome()], months: 6)
  expect advice_for(comparison, current: 0, leaving_fee: 5)
    == :switch(plan: 1, savings: 55, is_temporary: false)
}

test "staying can be too large where joining isn't" {
  plans = [Plan { ..welcome(), monthly_fee: most }, flat()]
  expect staying_on(compare(plans, months: 1), current: 0).outcome.total == most

  comparison = compare(plans, months: 3)
  expect staying_on(comparison, current: 0) fails TotalTooLarge { plan: 0 }
  expect advice_for(comparison, current: 0) fails TotalTooLarge { plan: 0 }
  expect advice_for(comparison, current: 1) == :switch(plan: 0, savings: 36, is_temporary: true)
}

test "a household that has just joined isn't told to give up its offer for a dearer plan" {
  comparison = compare([welcome(), flat()], months: 6)
  expect advice_for(comparison, current: 0, offer_cycles_left: 3) == :stay
}

test "staying pays the introductory fee for the cycles that are left, and marks their bills" {
  comparison = compare([welcome(), flat()], months: 6)
  bills = staying_on(comparison, current: 0, offer_cycles_left: 3).bills()
  expect bills.map(bill => bill.total) == [10, 10, 10, 30, 30, 30]
  expect marks(bills) == [true, true, true, false, false, false]
  expect staying_on(comparison, current: 0, offer_cycles_left: 3).outcome.total == 120
  expect staying_on(comparison, current: 0, offer_cycles_left: 2).outcome.total == 140
  expect staying_on(comparison, current: 0, offer_cycles_left: 0).outcome.total == 180
  expect advice_for(comparison, current: 0, offer_cycles_left: 2)
    == :switch(plan: 1, savings: 8, is_temporary: false)
  expect advice_for(comparison, current: 0, offer_cycles_left: 0)
    == :switch(plan: 1, savings: 48, is_temporary: false)
  expect totals(comparison) == [120, 132]
}

test "more cycles may be left than the history has" {
  short = compare([welcome(), flat()], months: 2)
  expect staying_on(short, current: 0, offer_cycles_left: 3).outcome.total == 20

  endless = u32.max_value()
  long = compare([welcome(cycles: endless)], months: 6)
  expect staying_on(long, current: 0, offer_cycles_left: endless).outcome.total == 60
}

test "more cycles than the plan's offer has are refused, after any fault in the saved data" {
  comparison = compare([welcome(), flat()], months: 6)
  expect staying_on(comparison, current: 0, offer_cycles_left: 4) fails TooManyOfferCycles {
    most: 3,
  }

  expect advice_for(comparison, current: 0, offer_cycles_left: 4) fails TooManyOfferCycles {
    most: 3,
  }

  expect staying_on(comparison, current: 1, offer_cycles_left: 1) fails TooManyOfferCycles {
    most: 0,
  }

  expect advice_for(comparison, current: 1, offer_cycles_left: 1) fails TooManyOfferCycles {
    most: 0,
  }

  expect staying_on(comparison, current: 1).outcome.total == 132

  saved = [saved_until("2026-01-31", gigabyte)]
  expect staying_on(comparison, current: 0, saved, offer_cycles_left: 4) fails :plan_saves_nothing(
    0
  )
  expect advice_for(
    comparison,
    current: 0,
    saved: saved,
    offer_cycles_left: 4,
  ) fails :plan_saves_nothing(0)
}

expect "{TooManyOfferCycles { most: 3 }}".ends_with("only 3 cycles")
expect "{TooManyOfferCycles { most: 0 }}".contains("no introductory offer")

test "staying has both its saved data and the rest of its offer" {
  plan = Plan {
    ..welcome(),
    rollover: Rollover { cycles: 3, order: :saved_first },
    top_up: TopUp { data: gigabyte, price: 10 },
  }

  comparison = compare([plan, flat()], months: 6, usage: [data_on("2026-01-10", 15 * gigabyte)])
  saved = [saved_until("2026-01-31", 3 * gigabyte)]
  staying = staying_on(comparison, current: 0, saved, offer_cycles_left: 2)
  expect staying.bills().map(bill => bill.total) == [30, 10, 30, 30, 30, 30]
  expect marks(staying.bills()) == [true, true, false, false, false, false]
  expect staying.outcome.total == 160
}

test "staying is too large only if the fees that it's charged are" {
  plan = Plan {
    ..welcome(),
    monthly_fee: most,
    rollover: Rollover { cycles: 1, order: :saved_first },
  }

  amounts = [saved_until("2026-01-31", gigabyte)]
  saved = amounts.first_items(each(0, 1))
  comparison = compare([plan, flat()], months: 3)
  expect staying_on(comparison, current: 0, saved, offer_cycles_left: 3).outcome.total == 30
  expect advice_for(comparison, current: 0, saved: saved, offer_cycles_left: 3) == :stay
  expect staying_on(comparison, current: 0, saved, offer_cycles_left: 2) fails TotalTooLarge {
    plan: 0,
  }
}

test "savings that stop with the offer aren't advised just like savings that last" {
  stopping = compare([welcome(), flat()], months: 3)
  lasting = compare([Plan { ..welcome(), monthly_fee: 22 }, flat()], months: 3)
  expect advice_for(stopping, current: 1) != advice_for(lasting, current: 1)
}

test "savings are temporary if the new plan's usual fee is even a cent more, however large" {
  plan = Plan { ..welcome(), monthly_fee: each(30, 22.01, most) }
  expect advice_for(compare([plan, flat()], months: 3), current: 1)
    == :switch(plan: 0, savings: 36, is_temporary: true)
}

test "savings aren't temporary at the same usual fee, or for a joining or leaving fee" {
  same = compare([Plan { ..welcome(), monthly_fee: 22 }, flat()], months: 3)
  expect advice_for(same, current: 1) == :switch(plan: 0, savings: 36, is_temporary: false)
  expect advice_for(same, current: 1, leaving_fee: 10)
    == :switch(plan: 0, savings: 26, is_temporary: false)

  lower = compare([Plan { ..welcome(), monthly_fee: 20, joining_fee: 10 }, flat()], months: 3)
  expect advice_for(lower, current: 1) == :switch(plan: 0, savings: 26, is_temporary: false)
}

test "the current plan counts at its usual fee too, even one that's too large to bill" {
  dear_start = compare([welcome(40), flat(32)], months: 6)
  expect advice_for(dear_start, current: 0, offer_cycles_left: 3)
    == :switch(plan: 1, savings: 18, is_temporary: true)

  dear_end = compare([Plan { ..welcome(), monthly_fee: most }, flat(9)], months: 3)
  expect advice_for(dear_end, current: 0, offer_cycles_left: 3)
    == :switch(plan: 1, savings: 3, is_temporary: false)
}

test "saved data counts for staying in whether savings are temporary" {
  own = Plan {
    ..flat(20),
    rollover: Rollover { cycles: 3, order: :saved_first },
    top_up: TopUp { data: gigabyte, price: 10 },
  }

  other = Plan { ..welcome(), monthly_fee: 25, data: :up_to(20 * gigabyte) }
  comparison = compare([own, other], months: 6, usage: [data_on("2026-01-10", 15 * gigabyte)])
  saved = [saved_until("2026-01-31", 5 * gigabyte)]
  expect advice_for(comparison, current: 0, saved: saved)
    == :switch(plan: 1, savings: 15, is_temporary: true)
  expect advice_for(comparison, current: 0) == :switch(plan: 1, savings: 65, is_temporary: false)
}
