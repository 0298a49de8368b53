// Bills that were worked out by hand, for plans that only have allowances.

import planfit { Charge, DataUse, Money, Plan, TotalTooLarge, Usage }
import ./helpers { bills_for, compare, data_on, date }

fn basic() -> Plan { Plan { name: "Basic", monthly_fee: 20, data: :up_to(100) } }

test "using exactly the allowance isn't slow" {
  bill = bills_for(basic(), months: 1, [data_on("2026-01-03", 60), data_on("2026-01-31", 40)])[0]
  expect bill.data == DataUse { from_allowance: 100 }
  expect bill.slow_days.is_empty()
}

test "past the allowance, each day with data is slow until the next cycle" {
  bills = bills_for(basic(), months: 2, [
    data_on("2026-01-03", 60),
    data_on("2026-01-10", 41),
    data_on("2026-01-20", 0),
    data_on("2026-01-31", 5),
    data_on("2026-02-01", 100),
  ])

  expect bills[0].data == DataUse { from_allowance: 100, slowed: 6 }
  expect bills[0].slow_days == [date("2026-01-10"), date("2026-01-31")]
  expect bills[1].slow_days.is_empty()
  expect bills.all(bill => bill.total == 20)
}

test "unlimited data is never slow" {
  bill = bills_for(Plan { ..basic(), data: :unlimited }, months: 1, [
    data_on("2026-01-01", 0xffff_ffff),
  ])[0]
  expect bill.data == DataUse { from_allowance: 0xffff_ffff }
}

test "extra lines, minutes and texts are itemized" {
  plan = Plan {
    ..basic(),
    extra_line_fee: 7.50,
    minutes: :metered(100, 0.15),
    texts: :metered(50, 0.05),
  }

  usage = [Usage { date: date("2026-01-09"), minutes: 103, texts: 49 }]
  bill = bills_for(plan, months: 1, usage, lines: 3)[0]
  expect bill.extra_lines == Charge { count: 2, cost: 15 }
  expect (bill.included_minutes, bill.extra_minutes) == (100, Charge { count: 3, cost: 0.45 })
  expect (bill.included_texts, bill.extra_texts) == (49, Charge {})
  expect bill.total == 35.45
}

test "a total is exact up to the last cent that Money holds, and is refused past it" {
  dear = Plan { ..basic(), monthly_fee: Money.units(Int.max_value()) }
  expect bills_for(dear, months: 1, [])[0].total == dear.monthly_fee
  expect compare([basic(), dear], months: 2) fails TotalTooLarge { plan: 1 }
}

test "the earliest plan whose total is too large is the one that's named" {
  metered = Plan { ..basic(), minutes: :metered(0, Money.units((1 << 28) - 1)) }
  dear = Plan { ..basic(), monthly_fee: Money.units(Int.max_value()) }
  usage = List.filled_by(9, at => Usage { date: date("2026-0{at + 1}-01"), minutes: 0xffff_ffff })
  expect compare([basic(), metered, dear], months: 9, usage) fails TotalTooLarge { plan: 1 }
}

expect compare([], months: 1).outcomes.is_empty()
