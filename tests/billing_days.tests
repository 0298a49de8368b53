// Households whose billing day is one that some months lack.

import planfit { Catalog, History, Plan, TopUp }
import ./helpers { data_on, date }

test "a household that's billed on the 31st keeps its cycles in a history that starts in February" {
  top_up = TopUp { data: 1, price: 5 }
  catalog = Catalog.new([
    Plan { name: "Ten", monthly_fee: 25, data: :up_to(10), top_up },
    Plan { name: "Unlimited", monthly_fee: 35, data: :unlimited },
  ])

  // These are on either side of the bill of March 31, so neither cycle needs a top-up.
  usage = [data_on("2026-03-29", 9), data_on("2026-04-10", 9)]
  comparison = catalog.replay(History.new(date("2026-02-28"), 2, usage, billing_day: 31), 1)
  expect comparison.advise(0, 0, :in_total(0)) == :stay
  expect comparison.bills(0).map(bill => "{bill.first_day} {bill.last_day} {bill.total}")
    == ["2026-02-28 2026-03-30 25.00", "2026-03-31 2026-04-29 25.00"]
}
