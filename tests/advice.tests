import planfit { Comparison, LineCount, Money, Plan, gigabyte }
import ./helpers { compare, data_on }

// On a plan with 100 kilobytes, this has two slow days in January and one in February.
fn two_months(plans: [Plan], lines: LineCount = 1) -> Comparison {
  usage = [data_on("2026-01-10", 101), data_on("2026-01-11", 1), data_on("2026-02-10", 101)]
  compare(plans, months: 2, usage: usage, lines: lines)
}

fn fast(monthly_fee: Money) -> Plan { Plan { name: "Fast", monthly_fee, data: :unlimited } }

fn slow(monthly_fee: Money) -> Plan { Plan { name: "Slow", monthly_fee, data: :up_to(100) } }

test "a switch has to save at least a cent after both fees" {
  comparison = two_months([fast(50), Plan { ..fast(30), joining_fee: 15 }])
  expect comparison.advise(0, 24.99, :in_total(0), [], 0) == :switch(1, 0.01, false)
  expect comparison.advise(0, 25, :in_total(0), [], 0) == :stay
}

test "a joining fee can make the lower bills the worse choice, except for those already on it" {
  comparison = two_months([Plan { ..fast(30), joining_fee: 21 }, fast(40)])
  expect comparison.cheapest(:in_total(0)) == 1
  expect comparison.advise(0, 0, :in_total(0), [], 0) == :stay
}

test "a cheap plan is chosen only within the limit on slow days" {
  comparison = two_months([fast(50), slow(10), fast(45)])
  expect comparison.advise(0, 0, each(:per_cycle(2), :in_total(3)), [], 0) == :switch(1, 80, false)
  expect comparison.advise(0, 0, each(:per_cycle(1), :in_total(2)), [], 0) == :switch(2, 10, false)
}

test "a household whose plan is too slow is shown one that fits, and isn't told that it saves" {
  expect two_months([slow(10), fast(50), fast(45)]).advise(0, 0, :in_total(0), [], 0)
    == :no_saving(2)
  expect two_months([slow(10), fast(10)]).advise(0, 0, :in_total(0), [], 0) == :no_saving(1)
  expect two_months([slow(10), slow(5)]).advise(0, 0, :in_total(0), [], 0) == :nothing_fits
}

test "a plan has to hold all of the lines" {
  plans = [Plan { ..fast(10), max_lines: :up_to(2) }, fast(50)]
  expect two_months(plans, lines: 2).cheapest(:in_total(0)) == 0
  expect two_months(plans, lines: 3).cheapest(:in_total(0)) == 1
}

test "a closed plan can be kept, but not joined" {
  comparison = two_months([Plan { ..fast(10), is_closed: true }, fast(50)])
  expect comparison.advise(each(0, 1), 0, :in_total(0), [], 0) == :stay
  expect comparison.cheapest(:in_total(0)) == 1
}

test "a tie goes to the current plan, and between plans that are as slow, to the earliest" {
  comparison = two_months([fast(50), fast(20), slow(20), fast(20)])
  expect comparison.advise(2, 0, :in_total(3), [], 0) == :stay
  expect comparison.advise(0, 0, :in_total(3), [], 0) == :switch(1, 60, false)
}

test "a tie in cost goes to the plan with fewer slow days, unless the current plan is in it" {
  plans = [
    fast(60),
    Plan { name: "Ten", monthly_fee: 30, data: :up_to(10 * gigabyte) },
    Plan { name: "Twenty", monthly_fee: 25, joining_fee: 10, data: :up_to(20 * gigabyte) },
    fast(30),
  ]

  comparison = compare(plans, months: 2, usage: [data_on("2026-01-10", 12 * gigabyte)])
  expect comparison.outcomes.map(outcome => outcome.slow_days) == [0, 1, 0, 0]
  expect comparison.cheapest(:per_cycle(2)) == 2
  expect comparison.advise(0, 0, :per_cycle(2), [], 0) == :switch(2, 60, false)
  expect comparison.advise(1, 0, :per_cycle(2), [], 0) == :stay
}

test "a tie goes by the slow days of the whole history, even if the limit is for each cycle" {
  // Both have two slow days in January, and the second has none in February.
  plans = [slow(20), Plan { ..slow(20), data: :up_to(101) }]
  usage = [data_on("2026-01-10", 102), data_on("2026-01-11", 1), data_on("2026-02-10", 101)]
  expect compare(plans, months: 2, usage: usage).cheapest(:per_cycle(2)) == 1
}

test "fewer slow days don't make up for a cent" {
  expect two_months([Plan { ..fast(20), joining_fee: 0.01 }, slow(20)]).cheapest(:in_total(3)) == 1
}

test "huge fees don't overflow" {
  most = Money.units(Int.max_value())
  expect two_months([fast(50), Plan { ..fast(1), joining_fee: most }])
      .advise(0, most, :in_total(0), [], 0)
    == :stay
}

expect two_months([]).cheapest(:in_total(0)) is none
