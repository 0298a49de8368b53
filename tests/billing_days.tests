// Households whose billing day is one that some months lack.

import planfit { Catalog, Plan, TopUp, gigabyte }
import ./helpers { advice_for, data_on, date, history_from }

test "a household that's billed on the 31st keeps its cycles in a history that starts in February" {
  top_up = TopUp { data: gigabyte, price: 5 }
  catalog = Catalog.new([
    Plan { name: "Ten", monthly_fee: 25, data: :up_to(10 * gigabyte), top_up },
    Plan { name: "Unlimited", monthly_fee: 35, data: :unlimited },
  ])

  // These are on either side of the bill of March 31, so neither cycle needs a top-up.
  usage = [data_on("2026-03-29", 9 * gigabyte), data_on("2026-04-10", 9 * gigabyte)]
  comparison =
    catalog.replay(history_from(date("2026-02-28"), months: 2, usage, billing_day: 31), lines: 1)
  expect advice_for(comparison, current: 0) == :stay
  expect comparison.bills(0).map(bill => "{bill.first_day} {bill.last_day} {bill.total}")
    == ["2026-02-28 2026-03-30 25.00", "2026-03-31 2026-04-29 25.00"]
}

test "such a history takes records up to its last day, and no later" {
  first_day = date("2026-04-30")
  _ = history_from(first_day, months: 1, usage: [data_on("2026-05-30", 1)], billing_day: 31)
  late = [data_on("2026-05-31", 1)]
  expect history_from(first_day, months: 1, usage: late, billing_day: 31) fails :outside_cycles(0)
}

test "a history has to start on its billing day, or at the end of a month that lacks it" {
  (first_day, billing_day) =
    each(("2026-01-15", 14), ("2026-01-15", 16), ("2026-03-30", 31), ("2024-02-28", 29))
  expect history_from(date(first_day), months: 1, billing_day: billing_day) fails :not_a_billing_day
}
