// Bills that were worked out by hand, for plans with day passes.

import planfit { Charge, DataUse, DayPass, Limit, Plan, TopUp, Usage, gigabyte }
import ./helpers { bills_for, data_on, date }

fn with_passes(data: Limit, per_cycle: Limit) -> Plan {
  day_pass = DayPass { data, price: 3, per_cycle }
  Plan { name: "Passes", monthly_fee: 10, data: :up_to(100), day_pass }
}

test "a pass starts on each day that needs one, and doesn't last into the next" {
  bill = bills_for(with_passes(:up_to(50), :unlimited), months: 1, [
    data_on("2026-01-04", 100),
    data_on("2026-01-05", 1),
    data_on("2026-01-05", 1),
    data_on("2026-01-06", 1),
    Usage { date: date("2026-01-07"), minutes: 5 },
  ])[0]

  expect bill.day_passes == Charge { count: 2, cost: 6 }
  expect bill.data == DataUse { from_allowance: 100, from_day_passes: 3 }
  expect bill.total == 16
}

test "the rest of a day is slow once its pass is used up" {
  usage = [data_on("2026-01-04", 150), data_on("2026-01-05", 51)]
  bill = bills_for(with_passes(:up_to(50), :unlimited), months: 1, usage)[0]
  expect bill.data == DataUse { from_allowance: 100, from_day_passes: 100, slowed: 1 }
  expect bill.slow_days == [date("2026-01-05")]
}

test "passes go to the earliest days, and the limit starts again in each cycle" {
  usage = [data_on("2026-01-09", 900), data_on("2026-01-08", 101), data_on("2026-02-01", 900)]
  bills = bills_for(with_passes(:unlimited, :up_to(1)), months: 2, usage)
  expect bills[0].data == DataUse { from_allowance: 100, from_day_passes: 1, slowed: 900 }
  expect bills[1].data == DataUse { from_allowance: 100, from_day_passes: 800 }
}

test "top-ups are bought before any pass" {
  top_up = TopUp { data: 20, price: 1, per_cycle: :up_to(1) }
  plan = Plan { ..with_passes(:unlimited, :unlimited), top_up }
  bill = bills_for(plan, months: 1, [data_on("2026-01-04", 115), data_on("2026-01-05", 15)])[0]
  expect bill.data == DataUse { from_allowance: 100, from_top_ups: 20, from_day_passes: 10 }
  expect bill.total == 14
}

test "a plan with no allowance can start a pass on every day" {
  plan = Plan { ..with_passes(:unlimited, :unlimited), data: :up_to(0) }
  usage = date("2026-01-01").through(date("2026-01-31")).map(day => Usage { date: day, data: 1 })
  expect bills_for(plan, months: 1, usage)[0].day_passes.count == 31
}

// This is README.md's example.
test "a month's total in one record counts as one day, for slow days and for passes" {
  daily =
    date("2026-04-01").through(date("2026-04-30")).map(day => Usage { date: day, data: gigabyte })
  (usage, days) = each((daily, 20), ([data_on("2026-04-01", 30 * gigabyte)].list(), 1))
  plan = Plan { ..with_passes(:unlimited, :unlimited), data: :up_to(10 * gigabyte) }
  expect bills_for(plan, months: 4, usage)[3].day_passes.count == days
  expect bills_for(Plan { ..plan, day_pass: none }, months: 4, usage)[3].slow_days.size == days
}
