// Whether advice calls a switch's savings temporary, worked out by hand.

import planfit { Plan, Rollover, TopUp, gigabyte }
import ./helpers { advice_for, compare, data_on, saved_until }
import ./offer_plans { flat, most, welcome }

test "savings are temporary if the new plan's usual fee is even a cent more, however large" {
  plan = Plan { ..welcome(), monthly_fee: each(30, 22.01, most) }
  expect advice_for(compare([plan, flat()], months: 3), current: 1)
    == :switch(plan: 0, savings: 36, is_temporary: true)
}

test "savings aren't temporary at the same usual fee, or for a joining or leaving fee" {
  same = compare([Plan { ..welcome(), monthly_fee: 22 }, flat()], months: 3)
  expect advice_for(same, current: 1) == :switch(plan: 0, savings: 36, is_temporary: false)
  expect advice_for(same, current: 1, leaving_fee: 10)
    == :switch(plan: 0, savings: 26, is_temporary: false)

  lower = compare([Plan { ..welcome(), monthly_fee: 20, joining_fee: 10 }, flat()], months: 3)
  expect advice_for(lower, current: 1) == :switch(plan: 0, savings: 26, is_temporary: false)
}

test "the current plan counts at its usual fee too, even one that's too large to bill" {
  dear_start = compare([welcome(40), flat(32)], months: 6)
  expect advice_for(dear_start, current: 0, offer_cycles_left: 3)
    == :switch(plan: 1, savings: 18, is_temporary: true)

  dear_end = compare([Plan { ..welcome(), monthly_fee: most }, flat(9)], months: 3)
  expect advice_for(dear_end, current: 0, offer_cycles_left: 3)
    == :switch(plan: 1, savings: 3, is_temporary: false)
}

test "saved data counts for staying in whether savings are temporary" {
  own = Plan {
    ..flat(20),
    rollover: Rollover { cycles: 3, order: :saved_first },
    top_up: TopUp { data: gigabyte, price: 10 },
  }

  other = Plan { ..welcome(), monthly_fee: 25, data: :up_to(20 * gigabyte) }
  comparison = compare([own, other], months: 6, usage: [data_on("2026-01-10", 15 * gigabyte)])
  saved = [saved_until("2026-01-31", 5 * gigabyte)]
  expect advice_for(comparison, current: 0, saved: saved)
    == :switch(plan: 1, savings: 15, is_temporary: true)
  expect advice_for(comparison, current: 0) == :switch(plan: 1, savings: 65, is_temporary: false)
}
