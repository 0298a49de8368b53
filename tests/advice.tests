import planfit { Comparison, LineCount, Money, Plan, gigabyte }
import ./helpers { advice_for, compare, data_on }

// On a plan with 100 kilobytes, this has two slow days in January and one in February.
fn two_months(plans: [Plan], lines: LineCount = 1) -> Comparison {
  usage = [data_on("2026-01-10", 101), data_on("2026-01-11", 1), data_on("2026-02-10", 101)]
  compare(plans, months: 2, usage, lines)
}

fn fast(monthly_fee: Money) -> Plan { Plan { name: "Fast", monthly_fee, data: :unlimited } }

fn slow(monthly_fee: Money) -> Plan { Plan { name: "Slow", monthly_fee, data: :up_to(100) } }

test "a switch has to save at least a cent after both fees" {
  comparison = two_months([fast(50), Plan { ..fast(30), joining_fee: 15 }])
  expect advice_for(comparison, current: 0, leaving_fee: 24.99)
    == :switch(plan: 1, savings: 0.01, is_temporary: false)
  expect advice_for(comparison, current: 0, leaving_fee: 25) == :stay
}

test "a joining fee can make the lower bills the worse choice, except for those already on it" {
  comparison = two_months([Plan { ..fast(30), joining_fee: 21 }, fast(40)])
  expect comparison.cheapest(:in_total(0)) == 1
  expect advice_for(comparison, current: 0) == :stay
}

test "a cheap plan is chosen only within the limit on slow days" {
  comparison = two_months([fast(50), slow(10), fast(45)])
  expect advice_for(comparison, current: 0, limit: each(:per_cycle(2), :in_total(3)))
    == :switch(plan: 1, savings: 80, is_temporary: false)
  expect advice_for(comparison, current: 0, limit: each(:per_cycle(1), :in_total(2)))
    == :switch(plan: 2, savings: 10, is_temporary: false)
}

test "a household whose plan is too slow is shown one that fits, and isn't told that it saves" {
  expect advice_for(two_months([slow(10), fast(50), fast(45)]), current: 0) == :no_saving(plan: 2)
  expect advice_for(two_months([slow(10), fast(10)]), current: 0) == :no_saving(plan: 1)
  expect advice_for(two_months([slow(10), slow(5)]), current: 0) == :nothing_fits
}

test "a plan has to hold all of the lines" {
  plans = [Plan { ..fast(10), max_lines: :up_to(2) }, fast(50)]
  expect two_months(plans, lines: 2).cheapest(:in_total(0)) == 0
  expect two_months(plans, lines: 3).cheapest(:in_total(0)) == 1
}

test "a closed plan can be kept, but not joined" {
  comparison = two_months([Plan { ..fast(10), is_closed: true }, fast(50)])
  expect advice_for(comparison, current: each(0, 1)) == :stay
  expect comparison.cheapest(:in_total(0)) == 1
}

test "a tie goes to the current plan, and between plans that are as slow, to the earliest" {
  comparison = two_months([fast(50), fast(20), slow(20), fast(20)])
  expect advice_for(comparison, current: 2, limit: :in_total(3)) == :stay
  expect advice_for(comparison, current: 0, limit: :in_total(3))
    == :switch(plan: 1, savings: 60, is_temporary: false)
}

test "a tie in cost goes to the plan with fewer slow days, unless the current plan is in it" {
  plans = [
    fast(60),
    Plan { name: "Ten", monthly_fee: 30, data: :up_to(10 * gigabyte) },
    Plan { name: "Twenty", monthly_fee: 25, joining_fee: 10, data: :up_to(20 * gigabyte) },
    fast(30),
  ]

  comparison = compare(plans, months: 2, usage: [data_on("2026-01-10", 12 * gigabyte)])
  expect comparison.outcomes.map(outcome => outcome.slow_days) == [0, 1, 0, 0]
  expect comparison.cheapest(:per_cycle(2)) == 2
  expect advice_for(comparison, current: 0, limit: :per_cycle(2))
    == :switch(plan: 2, savings: 60, is_temporary: false)
  expect advice_for(comparison, current: 1, limit: :per_cycle(2)) == :stay
}

test "a tie goes by the slow days of the whole history, even if the limit is for each cycle" {
  // Both have two slow days in January, and the second has none in February.
  plans = [slow(20), Plan { ..slow(20), data: :up_to(101) }]
  usage = [data_on("2026-01-10", 102), data_on("2026-01-11", 1), data_on("2026-02-10", 101)]
  expect compare(plans, months: 2, usage).cheapest(:per_cycle(2)) == 1
}

test "fewer slow days don't make up for a cent" {
  expect two_months([Plan { ..fast(20), joining_fee: 0.01 }, slow(20)]).cheapest(:in_total(3)) == 1
}

test "huge fees don't overflow" {
  most = Money.units(Int.max_value())
  comparison = two_months([fast(50), Plan { ..fast(1), joining_fee: most }])
  expect advice_for(comparison, current: 0, leaving_fee: most) == :stay
}

expect two_months([]).cheapest(:in_total(0)) is none
