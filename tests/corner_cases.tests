// The owner's cases, where several rules meet or one has a corner that's easy to lose.

import planfit {
  Catalog, Charge, Comparison, DataUse, DayPass, IntroOffer, Money, Plan, Price, Roaming, Rollover,
  SavedAmount, TopUp, TotalTooLarge, Usage, gigabyte,
}
import ./helpers {
  advice_for, bills_for, compare, data_on, date, history_from, saved_until, staying_on,
}

const most = Money.units(Int.max_value())

fn unlimited(monthly_fee: Price) -> Plan {
  Plan { name: "Unlimited", monthly_fee, data: :unlimited }
}

fn ten_gigabytes(monthly_fee: Price) -> Plan {
  Plan { name: "Ten", monthly_fee, data: :up_to(10 * gigabyte) }
}

test "advice puts no price on the saved data that a switch gives up" {
  top_up = TopUp { data: gigabyte, price: 10 }
  plans = [
    Plan { ..ten_gigabytes(30), rollover: Rollover { cycles: 12, order: :saved_first }, top_up },
    Plan { ..ten_gigabytes(29), top_up },
  ]

  usage = List.filled_by(6, at => data_on("2026-0{at + 1}-10", 5 * gigabyte))
  to_june = compare(plans, months: 6, usage)
  expect advice_for(to_june, current: 0) == :switch(plan: 1, savings: 6, is_temporary: false)
  expect staying_on(to_june, current: 0).bills()[5].saved.balance == 30 * gigabyte

  to_july = compare(plans, months: 7, usage: usage + [data_on("2026-07-10", 20 * gigabyte)])
  expect staying_on(to_july, current: 0).outcome.total == 210
  expect to_july.outcomes[1].total == 303
  expect advice_for(to_july, current: 0) == :stay
}

test "one bill can have an offer, saved data, a top-up, passes and data past the fair-use limit" {
  plan = Plan {
    ..ten_gigabytes(30),
    intro_offer: IntroOffer { monthly_fee: 10, cycles: 3 },
    rollover: Rollover { cycles: 2, order: :allowance_first },
    top_up: TopUp { data: gigabyte, price: 4, per_cycle: :up_to(1) },
    day_pass: DayPass { data: :up_to(2 * gigabyte), price: 3, per_cycle: :up_to(2) },
    roaming: Roaming { daily_fee: 5, fair_use: :up_to(2 * gigabyte) },
  }

  usage = [
    data_on("2026-01-05", 12 * gigabyte),
    Usage { ..data_on("2026-01-10", 3 * gigabyte), line_abroad: 1 },
    data_on("2026-01-11", 3 * gigabyte),
    data_on("2026-01-12", gigabyte),
    data_on("2026-01-13", gigabyte),
  ]

  saved = [saved_until("2026-01-31", 3 * gigabyte)]
  comparison = compare([plan], months: 2, usage)
  staying = staying_on(comparison, current: 0, saved, offer_cycles_left: 1).bills()
  expect staying.map(bill => bill.total) == [25, 30]
  expect staying.map(bill => bill.is_introductory) == [true, false]
  expect staying[0].day_passes.count == 2 and staying[0].top_ups.count == 1
  expect staying[0].slow_days == ["2026-01-10", "2026-01-11", "2026-01-13"].map(date)
  expect staying[0].data == DataUse {
    from_allowance: 10 * gigabyte,
    from_saved: 3 * gigabyte,
    from_top_ups: gigabyte,
    from_day_passes: 3 * gigabyte,
    slowed: 2 * gigabyte,
    slowed_past_fair_use: gigabyte,
  }

  joining = bills_for(plan, months: 2, usage)
  expect joining.map(bill => bill.total) == [25, 10]
  expect (joining[0].data.slowed, joining[0].data.slowed_past_fair_use) == (5 * gigabyte, gigabyte)
  expect joining[0].slow_days == ["2026-01-10", "2026-01-11", "2026-01-12", "2026-01-13"].map(date)
}

// The household has three lines, and its plan holds two.
fn outgrown(other: Plan) -> Comparison {
  own = Plan { ..unlimited(40), extra_line_fee: 5, max_lines: :up_to(2) }
  compare([own, other], months: 1, lines: 3)
}

test "staying is billed even on a plan that can't hold the household's lines" {
  cheaper = outgrown(unlimited(45))
  expect staying_on(cheaper, current: 0).bills()[0].total == 50
  expect advice_for(cheaper, current: 0) == :switch(plan: 1, savings: 5, is_temporary: false)
  expect advice_for(outgrown(unlimited(50)), current: 0) == :no_saving(plan: 1)

  closed = Plan { ..unlimited(45), is_closed: true }
  expect advice_for(outgrown(closed), current: 0) == :nothing_fits
}

test "a closed plan whose total is too large fails the whole replay" {
  plans = [unlimited(22), Plan { ..unlimited(most), is_closed: true }]
  expect advice_for(compare(plans, months: 1), current: 0) == :stay
  expect compare(plans, months: 2) fails TotalTooLarge { plan: 1 }
}

test "a daily fee and minutes abroad are counted even at a price of zero" {
  usage = [
    Usage { date: date("2026-01-05"), minutes: 80 },
    Usage { date: date("2026-01-10"), minutes: 50, line_abroad: 1 },
  ]

  roaming = Roaming { daily_fee: 0, fair_use: :unlimited, minutes: :charged(0) }
  plan = Plan { ..unlimited(20), minutes: :metered(100, 0.10), roaming }
  free = bills_for(plan, months: 1, usage)[0]
  expect free.daily_fees == Charge { count: 1, cost: 0 }
  expect free.minutes_abroad == Charge { count: 50, cost: 0 }
  expect (free.included_minutes, free.total) == (80, 20)

  pooled = Plan { ..plan, roaming: Roaming { ..roaming, minutes: :as_at_home } }
  bill = bills_for(pooled, months: 1, usage)[0]
  expect (bill.included_minutes, bill.extra_minutes.count, bill.total) == (100, 30, 23)
}

test "too many cycles of an offer are refused before a total that's too large" {
  plan = Plan {
    ..ten_gigabytes(30),
    rollover: Rollover { cycles: 3, order: :allowance_first, cap: :up_to(10 * gigabyte) },
    top_up: TopUp { data: gigabyte, price: most },
  }

  usage = [data_on("2026-02-10", 10 * gigabyte), data_on("2026-03-10", 14 * gigabyte)]
  comparison = compare([plan], months: 3, usage)
  saved = [saved_until("2026-02-28", 10 * gigabyte)]
  expect advice_for(comparison, current: 0, saved: saved) fails TotalTooLarge { plan: 0 }
  expect refusal_of(plan, months: 3, usage, saved, offer_cycles_left: 1)
    == "the current plan has no introductory offer to have cycles left of"
}

// Returns the words with which a household on this plan is refused advice.
fn refusal_of(
  plan: Plan,
  months: Int = 1,
  usage: [Usage] = [],
  saved: [SavedAmount] = [],
  offer_cycles_left: u32 = 0,
) -> Text? {
  _ = {
    history = history_from(date("2026-01-01"), months, usage, covered_through: date("2026-12-31"))
    comparison = Catalog.new([plan]).replay(history, lines: 1)
    advice_for(comparison, current: 0, saved: saved, offer_cycles_left: offer_cycles_left)
  } catch refusal {
    return "{refusal}"
  }

  none
}

test "refusals keep their words" {
  plan = Plan { ..unlimited(20), intro_offer: IntroOffer { monthly_fee: 10, cycles: 1 } }
  expect refusal_of(plan, usage: [data_on("2026-02-01", 1)])
    == "usage record 0 isn't in any of the billing cycles"
  expect refusal_of(plan, months: 13)
    == "the last billing cycle ends after the last day that the records cover"
  expect refusal_of(plan, saved: [saved_until("2026-01-31", gigabyte)])
    == "saved amount 0 is on a plan that saves no data"
  expect refusal_of(plan, offer_cycles_left: 2)
    == "the current plan's introductory offer has only 1 cycle"
}
