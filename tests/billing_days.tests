// Households whose billing day is one that some months lack.

import planfit { Catalog, History, Plan, TopUp, gigabyte }
import ./dates { all_time, date }
import ./helpers { data_on }

test "a household that's billed on the 31st keeps its cycles in a history that starts in February" {
  top_up = TopUp { data: gigabyte, price: 5 }
  catalog = Catalog.new([
    Plan { name: "Ten", monthly_fee: 25, data: :up_to(10 * gigabyte), top_up },
    Plan { name: "Unlimited", monthly_fee: 35, data: :unlimited },
  ])

  // These are on either side of the bill of March 31, so neither cycle needs a top-up.
  usage = [data_on("2026-03-29", 9 * gigabyte), data_on("2026-04-10", 9 * gigabyte)]
  comparison =
    catalog.replay(History.new(date("2026-02-28"), 2, usage, billing_day: 31, all_time), 1)
  expect comparison.advise(0, 0, :in_total(0), [], 0) == :stay
  expect comparison.bills(0).map(bill => "{bill.first_day} {bill.last_day} {bill.total}")
    == ["2026-02-28 2026-03-30 25.00", "2026-03-31 2026-04-29 25.00"]
}

test "such a history takes records up to its last day, and no later" {
  first_day = date("2026-04-30")
  _ = History.new(first_day, 1, [data_on("2026-05-30", 1)], billing_day: 31, all_time)
  expect History.new(
    first_day,
    1,
    [data_on("2026-05-31", 1)],
    billing_day: 31,
    all_time,
  ) fails :outside_cycles(0)
}

test "a history has to start on its billing day, or at the end of a month that lacks it" {
  (first_day, billing_day) =
    each(("2026-01-15", 14), ("2026-01-15", 16), ("2026-03-30", 31), ("2024-02-28", 29))
  expect History.new(date(first_day), 1, [], billing_day, all_time) fails :not_a_billing_day
}
