// Households that join a plan with an introductory offer, worked out by hand.

import planfit { Catalog, Plan, Roaming, TopUp, TotalTooLarge, Usage, gigabyte }
import sim
import tasks
import ./helpers { advice_for, bills_for, compare, data_on, date, history_from }
import ./offer_plans { flat, marks, most, totals, welcome }

test "a household that joins pays the introductory fee, and then the usual one" {
  bills = bills_for(welcome(), months: 6, [])
  expect bills.map(bill => bill.monthly_fee) == [10, 10, 10, 30, 30, 30]
  expect bills.map(bill => bill.total) == [10, 10, 10, 30, 30, 30]
  expect marks(bills) == [true, true, true, false, false, false]
  expect not marks(bills_for(flat(), months: 6, [])).has(true)
}

test "an introductory fee may be zero, the usual fee or more, and its bills are still marked" {
  expect totals(compare([welcome(0, cycles: 1), welcome(30), welcome(40)], months: 6))
    == [150, 180, 210]
  expect marks(bills_for(welcome(each(0, 30, 40)), months: 6, []))
    == [true, true, true, false, false, false]
}

test "extra lines and use cost the same during an offer" {
  plan = Plan {
    ..welcome(),
    extra_line_fee: 5,
    top_up: TopUp { data: gigabyte, price: 4 },
    roaming: Roaming { daily_fee: 2, fair_use: :unlimited },
  }

  usage = [
    data_on("2026-03-31", 12 * gigabyte),
    Usage { ..data_on("2026-04-01", gigabyte), line_abroad: 1 },
  ]
  expect bills_for(plan, months: 6, usage, lines: 3).map(bill => bill.total)
    == [20, 20, 28, 42, 40, 40]
  expect compare([plan, flat()], months: 6, usage, lines: 3).outcomes[0].total == 190
}

test "an offer counts billing cycles, even from a short month" {
  history = history_from(date("2026-02-28"), months: 3, billing_day: 31)
  bills = Catalog.new([welcome(cycles: 2), flat()]).replay(history, lines: 1).bills(0)
  expect bills.map(bill => bill.first_day) == ["2026-02-28", "2026-03-31", "2026-04-30"].map(date)
  expect bills.map(bill => bill.total) == [10, 10, 30]
}

test "an offer that outlasts the history is billed only for the history's cycles" {
  expect totals(compare([welcome(), flat()], months: 2)) == [20, 44]
  expect totals(compare([welcome(cycles: 4_294_967_295), flat()], months: 6)) == [60, 132]
}

test "an offer of no cycles is the caller's mistake" {
  sim.allow_panics(1)
  expect tasks.isolated(() => welcome(cycles: 0)) fails tasks.StopReport { .. }
}

test "the cheapest plan depends on how much of the history the offer covers" {
  half_year = compare([welcome(), flat()], months: 6)
  expect totals(half_year) == [120, 132] and half_year.cheapest(:in_total(0)) == 0

  year = compare([welcome(), flat()], months: 12)
  expect totals(year) == [300, 264] and year.cheapest(:in_total(0)) == 1
}

test "a tie with an offer goes to fewer slow days, and then to the earliest" {
  tied = compare([welcome(), flat(20)], months: 6)
  expect totals(tied) == [120, 120] and tied.cheapest(:in_total(0)) == 0

  larger = Plan { ..flat(20), data: :up_to(20 * gigabyte) }
  slowed = compare([welcome(), larger], months: 6, usage: [data_on("2026-01-10", 11 * gigabyte)])
  expect totals(slowed) == [120, 120] and slowed.cheapest(:in_total(1)) == 1
}

test "a switch has to pay with the offer, after both fees" {
  low_fee = compare([Plan { ..welcome(), joining_fee: 4 }, flat()], months: 6)
  expect advice_for(low_fee, current: 1, leaving_fee: 5)
    == :switch(plan: 0, savings: 3, is_temporary: true)

  high_fee = compare([Plan { ..welcome(), joining_fee: 7 }, flat()], months: 6)
  expect advice_for(high_fee, current: 1, leaving_fee: 5) == :stay
}

test "a copy of the current plan is another plan, whose offer can be had by switching" {
  comparison = compare([welcome(), welcome()], months: 6)
  expect advice_for(comparison, current: 0, leaving_fee: 5)
    == :switch(plan: 1, savings: 55, is_temporary: false)
}

test "a usual fee only makes a total too large once it's charged" {
  plan = Plan { ..welcome(), monthly_fee: most }
  expect totals(compare([plan, flat()], months: 3)) == [30, 66]
  expect compare([plan, flat()], months: 4) fails TotalTooLarge { plan: 0 }

  // Nor is it added to the fee for an extra line.
  bills = bills_for(Plan { ..plan, extra_line_fee: 5 }, months: 3, [], lines: 2)
  expect bills.map(bill => bill.total) == [15, 15, 15]
}

test "an introductory fee can make a total too large, and only for the cycles that are billed" {
  plan = welcome(most, cycles: 4_294_967_295)
  expect bills_for(plan, months: 1, [])[0].total == most
  expect compare([flat(), plan], months: 2) fails TotalTooLarge { plan: 1 }
}
