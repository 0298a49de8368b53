// Bills that were worked out by hand, for households that go abroad.

import planfit {
  Bill, Charge, Comparison, DataUse, DayPass, Limit, LineNumber, Plan, Roaming, Rollover, SavedData,
  TopUp, Usage, gigabyte, megabyte,
}
import ./helpers {
  advice_for, bills_for, compare, data_on, date, history_from, saved_until, staying_on,
}

const four_gigabytes = Roaming { fair_use: :up_to(4 * gigabyte) }

fn travel(roaming: Roaming? = four_gigabytes) -> Plan {
  Plan { name: "Travel", monthly_fee: 30, data: :up_to(10 * gigabyte), roaming }
}

fn home(day: Str, megabytes: u32) -> Usage { data_on("2026-{day}", megabytes * megabyte) }

fn abroad(day: Str, megabytes: u32, line: LineNumber = 1) -> Usage {
  Usage { ..home(day, megabytes), line_abroad: line }
}

test "data past the fair-use limit draws on travel top-ups, and the rest is slowed" {
  usage = [home("01-05", 3000), abroad("01-10", 3000), abroad("01-11", 2500), abroad("01-12", 1000)]
  top_up = TopUp { data: gigabyte, price: 6, per_cycle: :up_to(2) }
  var plan = travel(Roaming { ..four_gigabytes, travel_top_up: top_up })
  plan.rollover = Rollover { cycles: 1, order: :saved_first }
  bill = bills_for(plan, months: 1, usage)[0]
  expect bill.data == DataUse {
    from_allowance: 7 * gigabyte,
    from_travel_top_ups: 2 * gigabyte,
    slowed_past_fair_use: 500 * megabyte,
  }

  expect bill.travel_top_ups == Charge { count: 2, cost: 12 }
  expect (bill.slow_days, bill.saved.added, bill.total) == ([date("2026-01-12")], 3 * gigabyte, 42)

  plan.roaming = Roaming {
    ..four_gigabytes,
    travel_top_up: TopUp { ..top_up, per_cycle: :unlimited },
  }

  unlimited = bills_for(plan, months: 1, usage)[0]
  expect (unlimited.travel_top_ups.count, unlimited.data.from_travel_top_ups)
    == (3, 2500 * megabyte)
  expect unlimited.slow_days.is_empty() and unlimited.total == 48
}

test "a day is slow for either reason, and data past the limit starts no pass" {
  usage = [home("01-05", 8000), abroad("01-10", 5000), home("01-11", 1000), abroad("01-12", 1000)]
  bill = bills_for(travel(), months: 1, usage)[0]
  expect bill.data == DataUse {
    from_allowance: 10 * gigabyte,
    slowed: 3 * gigabyte,
    slowed_past_fair_use: 2 * gigabyte,
  }

  expect bill.slow_days == [date("2026-01-10"), date("2026-01-11"), date("2026-01-12")]

  plan = Plan { ..travel(), day_pass: DayPass { data: :unlimited, price: 3 } }
  with_passes = bills_for(plan, months: 1, usage)[0]
  expect (with_passes.day_passes.count, with_passes.data.from_day_passes) == (2, 3 * gigabyte)
  expect with_passes.slow_days == [date("2026-01-10"), date("2026-01-12")]
  expect with_passes.total == 36
}

test "a day that's all past the limit leaves its pass for a later one" {
  usage = [
    abroad("01-04", 4000),
    home("01-05", 7000),
    abroad("01-06", 1),
    home("01-07", 1),
    home("01-08", 1),
  ]

  plan = Plan { ..travel(), day_pass: DayPass { data: :unlimited, price: 3, per_cycle: :up_to(2) } }
  expect bills_for(plan, months: 1, usage)[0].slow_days == [date("2026-01-06"), date("2026-01-08")]
}

test "one pass serves a day's data at home and abroad, in either order" {
  plan = Plan { ..travel(), day_pass: DayPass { data: :up_to(3 * gigabyte), price: 3 } }
  usage: List<Usage> = [home("01-05", 10_000), home("01-10", 2000), abroad("01-10", 1500)]
  bill = bills_for(plan, months: 1, each(usage, usage.reversed()))[0]
  expect (bill.day_passes.count, bill.data.slowed) == (1, 500 * megabyte)
}

test "data abroad isn't served without roaming, and draws on nothing" {
  usage = [home("01-05", 10_000), abroad("01-10", 3000)]
  bill =
    bills_for(Plan { ..travel(none), top_up: TopUp { data: 1, price: 1 } }, months: 1, usage)[0]
  expect bill.data == DataUse { from_allowance: 10 * gigabyte, not_served: 3 * gigabyte }
  expect bill.slow_days.is_empty() and bill.total == 30
}

test "saved data serves abroad only up to the fair-use limit" {
  plan = Plan { ..travel(), rollover: Rollover { cycles: 3, order: :saved_first } }
  comparison = compare([plan], months: 1, usage: [abroad("01-10", 5000)])
  saved = [saved_until("2026-01-31", 6 * gigabyte)]
  bill = staying_on(comparison, current: 0, saved).bills()[0]
  expect bill.data == DataUse { from_saved: 4 * gigabyte, slowed_past_fair_use: gigabyte }
  expect bill.saved
    == SavedData { expired: 2 * gigabyte, added: 10 * gigabyte, balance: 10 * gigabyte }
  expect advice_for(comparison, current: 0, saved: saved) == :nothing_fits
  expect advice_for(comparison, current: 0, limit: :in_total(1), saved: saved) == :stay
}

test "each line pays one fee for each day that it's used abroad, up to the limit" {
  usage = [
    abroad("01-10", 1000),
    abroad("01-10", 1000),
    Usage { ..abroad("01-11", 0), texts: 1 },
    abroad("01-10", 1000, line: 2),
    abroad("01-12", 0, line: 2),
    home("01-13", 1000),
  ]

  (max_daily_fees, fees, total) =
    each((Limit.unlimited, 3, 45), (:up_to(2), 2, 40), (:up_to(0), 0, 30))
  plan = travel(Roaming { ..four_gigabytes, daily_fee: 5, max_daily_fees })
  bill = bills_for(plan, months: 1, usage, lines: 2)[0]
  expect bill.daily_fees.count == fees and bill.total.units == 100 * total
  expect bill.data == DataUse { from_allowance: 4 * gigabyte } and bill.slow_days.is_empty()
}

test "a daily fee is due even if all of that day's data was slowed" {
  bill = bills_for(travel(Roaming { fair_use: :up_to(0), daily_fee: 5 }), months: 1, [
    abroad("01-10", 1),
  ])[0]
  expect (bill.data.slowed_past_fair_use, bill.total) == (megabyte, 35)
}

fn with_calls(roaming: Roaming?) -> Bill {
  usage = [
    Usage { ..home("01-05", 0), minutes: 80 },
    Usage { ..abroad("01-10", 0), minutes: 50, texts: 10 },
  ]

  bills_for(Plan { ..travel(roaming), minutes: :metered(100, 0.10) }, months: 1, usage)[0]
}

test "minutes and texts abroad count as at home, or are each charged" {
  as_at_home = with_calls(four_gigabytes)
  expect (as_at_home.extra_minutes.count, as_at_home.total) == (30, 33)

  roaming = Roaming { ..four_gigabytes, minutes: :charged(0.50) }
  charged = with_calls(roaming)
  expect (charged.included_minutes, charged.extra_minutes.count, charged.total) == (80, 0, 55)
  expect charged.minutes_abroad == Charge { count: 50, cost: 25 }

  both = with_calls(Roaming { ..roaming, texts: :charged(0.20) })
  expect (both.texts_abroad, both.included_texts, both.total)
    == (Charge { count: 10, cost: 2 }, 0, 57)
}

test "minutes and texts abroad aren't served without roaming" {
  bill = with_calls(none)
  expect (bill.minutes_not_served, bill.texts_not_served) == (50, 10)
  expect (bill.included_minutes, bill.included_texts, bill.total) == (80, 0, 30)
}

test "each cycle has its own limits abroad, even with unlimited data" {
  travel_top_up = TopUp { data: 2 * gigabyte, price: 6 }
  roaming = Roaming { ..four_gigabytes, daily_fee: 5, max_daily_fees: :up_to(1), travel_top_up }
  usage = [abroad("01-30", 1000), abroad("01-31", 4000), abroad("02-01", 5000)]
  for bill in bills_for(Plan { ..travel(roaming), data: :unlimited }, months: 2, usage) {
    expect bill.data == DataUse { from_allowance: 4 * gigabyte, from_travel_top_ups: gigabyte }
    expect (bill.travel_top_ups.count, bill.daily_fees.count, bill.total) == (1, 1, 41)
  }
}

fn on_three_plans(usage: [Usage]) -> Comparison {
  plans = [
    Plan { ..travel(none), name: "Home", monthly_fee: 20 },
    Plan {
      ..travel(Roaming { daily_fee: 10, fair_use: :unlimited }),
      name: "Daily",
      monthly_fee: 25,
    },
    travel(),
  ]

  compare(plans, months: 1, usage)
}

test "advice counts daily fees, and never names a plan with no roaming" {
  comparison = on_three_plans([abroad("01-10", 1000), abroad("01-11", 1000), abroad("01-12", 1000)])
  expect comparison.outcomes.map(outcome => outcome.total) == [20, 55, 30]
  expect comparison.bills(0)[0].data == DataUse { not_served: 3 * gigabyte }
  expect comparison.outcomes[0].slow_days == 0
  expect comparison.cheapest(:in_total(0)) == 2
  expect advice_for(comparison, current: 1) == :switch(plan: 2, savings: 25, is_temporary: false)
  expect advice_for(comparison, current: 0) == :no_saving(plan: 2)
}

test "a record of nothing abroad rules out no plan, but one text does" {
  usage: List<Usage> = [home("01-10", 1000), home("01-11", 1000), home("01-12", 1000)]
  nothing = abroad("01-13", 0)
  expect on_three_plans(usage + [nothing]).cheapest(:in_total(0)) == 0
  expect on_three_plans(usage + [Usage { ..nothing, texts: 1 }]).cheapest(:in_total(0)) == 2
}

test "a history is refused at the record abroad that takes its cycle past the limit" {
  usage = [data_on("2026-01-05", 4_294_967_295), Usage { ..abroad("01-10", 0), data: 1 }]
  expect history_from(date("2026-01-01"), months: 1, usage) fails :too_much_use(1)
}
