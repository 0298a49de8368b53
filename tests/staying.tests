// Households that start a history with saved data, worked out by hand.

import planfit {
  Comparison, DataUse, Money, Plan, Rollover, SavedAmount, SavedData, TopUp, TotalTooLarge,
  gigabyte,
}
import ./helpers { advice_for, compare, data_on, date, saved_until, staying_on }

const keeps_three = Rollover { cycles: 3, order: :saved_first }

fn rollover() -> Plan {
  Plan {
    name: "Rollover",
    monthly_fee: 30,
    data: :up_to(10 * gigabyte),
    rollover: keeps_three,
    top_up: TopUp { data: gigabyte, price: 10 },
  }
}

fn unlimited(monthly_fee: Money = 45) -> Plan {
  Plan { name: "Unlimited", monthly_fee, data: :unlimited }
}

fn capped() -> Plan {
  Plan {
    ..rollover(),
    rollover: Rollover { cycles: 3, order: :allowance_first, cap: :up_to(10 * gigabyte) },
  }
}

fn heavy_january(plans: [Plan]) -> Comparison {
  compare(plans, months: 2, usage: [
    data_on("2026-01-20", 16 * gigabyte),
    data_on("2026-02-10", 10 * gigabyte),
  ])
}

fn heavy_march(plans: [Plan]) -> Comparison {
  compare(plans, months: 3, usage: [
    data_on("2026-02-10", 10 * gigabyte),
    data_on("2026-03-10", 14 * gigabyte),
  ])
}

test "saved data spares top-ups, but only for a household that stays" {
  comparison = heavy_january([rollover(), unlimited()])
  staying = staying_on(comparison, current: 0, saved: [saved_until("2026-01-31", 6 * gigabyte)])
  expect staying.bills().map(bill => bill.total) == [30, 30]
  expect staying.bills()[0].data.from_saved == 6 * gigabyte
  expect staying.outcome.total == 60
  expect staying_on(comparison, current: 0).outcome.total == 120
  expect comparison.cheapest(:in_total(0)) == 1
}

test "saved data is used soonest to expire first, whatever order it's given in" {
  usage = [
    data_on("2026-01-20", 3 * gigabyte),
    data_on("2026-02-10", 21 * gigabyte),
    data_on("2026-03-10", 12 * gigabyte),
  ]
  comparison = compare([rollover(), unlimited()], months: 3, usage)
  saved = [saved_until("2026-02-28", 2 * gigabyte), saved_until("2026-01-31", 6 * gigabyte)]
  bills = staying_on(comparison, current: 0, saved).bills()
  expect bills.map(bill => bill.data) == [
    DataUse { from_saved: 3 * gigabyte },
    DataUse { from_saved: 12 * gigabyte, from_allowance: 9 * gigabyte },
    DataUse { from_saved: gigabyte, from_allowance: 10 * gigabyte, from_top_ups: gigabyte },
  ]

  expect bills.map(bill => bill.saved) == [
    SavedData { expired: 3 * gigabyte, added: 10 * gigabyte, balance: 12 * gigabyte },
    SavedData { added: gigabyte, balance: gigabyte },
    SavedData {},
  ]

  expect bills.map(bill => bill.total) == [30, 30, 40]
  expect advice_for(comparison, current: 0, saved: saved) == :stay
}

test "saved data that outlasts the history spares a slow day" {
  usage = [data_on("2026-01-10", 10 * gigabyte), data_on("2026-01-20", 4 * gigabyte)]
  comparison = compare([Plan { ..rollover(), top_up: none }, unlimited()], months: 1, usage)
  saved = [saved_until("2026-03-31", 4 * gigabyte)]
  outcome = staying_on(comparison, current: 0, saved).outcome
  expect (outcome.total, outcome.slow_days) == (30, 0)
  expect staying_on(comparison, current: 0).bills()[0].slow_days == [date("2026-01-20")]
  expect advice_for(comparison, current: 0, saved: saved) == :stay
  expect advice_for(comparison, current: 0) == :no_saving(plan: 1)
}

test "saved data that fills the cap can make staying dearer than joining" {
  comparison = heavy_march([capped(), unlimited(40)])
  saved = [saved_until("2026-02-28", 10 * gigabyte)]
  staying = staying_on(comparison, current: 0, saved)
  [january, february, march] = staying.bills() else panic("there are three cycles")
  expect january.saved == SavedData { balance: 10 * gigabyte }
  expect february.saved == SavedData { expired: 10 * gigabyte }
  expect (march.top_ups.count, staying.outcome.total) == (4, 130)
  expect comparison.cheapest(:in_total(0)) == 0 and comparison.outcomes[0].total == 90
  expect advice_for(comparison, current: 0, saved: saved)
    == :switch(plan: 1, savings: 10, is_temporary: false)
}

test "the current plan isn't named, even if only a newcomer would find it fast enough" {
  plan = Plan { ..capped(), top_up: none }
  saved = [saved_until("2026-02-28", 10 * gigabyte)]
  expect heavy_march([plan]).cheapest(:in_total(0)) == 0
  expect advice_for(heavy_march([plan]), current: 0, saved: saved) == :nothing_fits
  expect advice_for(heavy_march([plan, unlimited()]), current: 0, saved: saved)
    == :no_saving(plan: 1)
}

test "saved data doesn't move to another plan, even one with the same terms" {
  comparison = heavy_january([Plan { ..rollover(), monthly_fee: 31 }, rollover()])
  expect advice_for(comparison, current: 0, saved: [saved_until("2026-01-31", 6 * gigabyte)])
    == :stay
}

test "a last day has to end one of the first three cycles" {
  comparison = heavy_january([rollover(), unlimited()])
  _ = staying_on(comparison, current: 0, saved: [saved_until("2026-03-31", gigabyte)])
  saved = [saved_until(each("2025-12-31", "2026-01-30", "2026-04-30"), gigabyte)]
  expect staying_on(comparison, current: 0, saved) fails :wrong_last_day(0)
  expect advice_for(comparison, current: 0, saved: saved) fails :wrong_last_day(0)
}

test "a plan with unlimited data has none saved, even if it has rollover" {
  comparison =
    heavy_january([rollover(), unlimited(), Plan { ..unlimited(), rollover: keeps_three }])
  current = each(1, 2)
  expect staying_on(comparison, current, saved: [
    saved_until("2026-01-31", gigabyte),
  ]) fails :plan_saves_nothing(0)
  expect staying_on(comparison, current).outcome.total == 90
}

test "saved data can reach the cap, and is refused at the entry that passes it" {
  comparison = heavy_march([capped(), unlimited(40)])
  saved: List<SavedAmount> = [
    saved_until("2026-01-31", 6 * gigabyte),
    saved_until("2026-02-28", 4 * gigabyte),
  ]
  _ = staying_on(comparison, current: 0, saved)
  one_more = saved_until("2026-01-31", 1)
  expect staying_on(comparison, current: 0, saved: saved + [one_more]) fails :over_cap(2)
}

test "a household can bring more than its allowance, and more than 32 bits in all" {
  most = u32.max_value()
  saved = ["2026-01-31", "2026-02-28", "2026-03-31"].map(day => saved_until(day, most))
  expect staying_on(compare([rollover()], months: 1), current: 0, saved).bills()[0].saved
    == SavedData { expired: most, added: 10 * gigabyte, balance: 2 * Int(most) + 10 * gigabyte }
}

test "staying is refused if its total is too large, though a newcomer's isn't" {
  top_up = TopUp { data: gigabyte, price: Money.units(Int.max_value()) }
  comparison = heavy_march([unlimited(), Plan { ..capped(), top_up }])
  saved = [saved_until("2026-02-28", 10 * gigabyte)]
  expect staying_on(comparison, current: 1, saved) fails TotalTooLarge { plan: 1 }
  expect advice_for(comparison, current: 1, saved: saved) fails TotalTooLarge { plan: 1 }
}

test "a household isn't told to leave a plan that its saved data made the cheaper one" {
  comparison = heavy_january([rollover(), unlimited()])
  saved = [saved_until("2026-01-31", 6 * gigabyte)]
  expect staying_on(comparison, current: 0, saved).outcome.total < comparison.outcomes[1].total
  expect advice_for(comparison, current: 0, saved: saved) == :stay
  expect advice_for(comparison, current: 0) == :switch(plan: 1, savings: 30, is_temporary: false)
}

test "a switch that would pay without the saved data doesn't with it" {
  larger = Plan { name: "Twenty", monthly_fee: 25, data: :up_to(20 * gigabyte) }
  comparison = compare([Plan { ..rollover(), monthly_fee: 20 }, larger], months: 6, usage: [
    data_on("2026-01-10", 15 * gigabyte),
  ])
  saved = [saved_until("2026-01-31", 5 * gigabyte)]
  expect staying_on(comparison, current: 0, saved).outcome.total == 120
  expect advice_for(comparison, current: 0, saved: saved) == :stay
  expect advice_for(comparison, current: 0) == :switch(plan: 1, savings: 20, is_temporary: false)
}
