// A carrier's catalog and a household's usage, at any size. The same seed gives the same sample.

import planfit { DayPass, Limit, Money, Plan, Price, Rollover, TopUp, Usage, gigabyte, megabyte }
import random { Rng }
import time { Date }

pub const first_day = Date { year: 2024, month: 1, day: 17 }
pub const lines: u32 = 4

pub fn plans(count: Size, seed: u64) -> List<Plan> {
  var rng = random.new(seed), all = List<Plan>()
  for at in 0..count { all.push(any_plan(edit rng, "Plan {at}")) }
  all
}

// Each line has a record for each day. It comes to about 35 GB a month, with a few heavy weeks.
pub fn usage(cycle_count: Int, seed: u64) -> List<Usage> {
  end = first_day.plus_months(cycle_count) else panic("the sample ends before the year 10000")
  var rng = random.new(seed), records = List<Usage>(), is_heavy_week = false
  for date in first_day.through(end) {
    if date == end { break }
    if date.weekday() == 1 { is_heavy_week = rng.below(12) == 0 }
    for _ in 0..lines {
      data = u32(rng.below(if is_heavy_week { 3 * gigabyte } else { 400 * megabyte }))
      records.push(Usage { date, data, minutes: u32(rng.below(20)), texts: u32(rng.below(15)) })
    }
  }

  records
}

fn any_plan(edit rng: Rng, name: Str) -> Plan {
  gigabytes = pick(edit rng, [1, 2, 5, 10, 15, 20, 25, 30, 40, 50, 75, 100])
  var plan = Plan {
    name,
    monthly_fee: any_price(edit rng, 10 + gigabytes),
    extra_line_fee: any_price(edit rng, 10),
    joining_fee: any_price(edit rng, 20),
    data: :up_to(gigabytes * gigabyte),
  }

  if rng.below(3) == 0 { plan.minutes = :metered(pick(edit rng, [500, 1200]), 0.08) }
  if rng.below(3) == 0 { plan.texts = :metered(pick(edit rng, [200, 900]), 0.03) }
  if rng.below(10) == 0 { return Plan { ..plan, data: :unlimited, monthly_fee: 95 } }

  if rng.below(2) == 0 {
    plan.rollover = Rollover {
      cycles: pick(edit rng, [1, 2, 3, 12]),
      order: if rng.below(2) == 0 { :saved_first } else { :allowance_first },
      cap: any_limit(edit rng, 2 * gigabytes * gigabyte),
    }
  }

  if rng.below(2) == 0 {
    data = pick(edit rng, [500, 1000, 5000]) * megabyte
    plan.top_up = TopUp { data, price: any_price(edit rng, 6), per_cycle: any_limit(edit rng, 5) }
  }

  if rng.below(3) == 0 {
    data = any_limit(edit rng, 2 * gigabyte)
    plan.day_pass = DayPass {
      data,
      price: any_price(edit rng, 3),
      per_cycle: any_limit(edit rng, 7),
    }
  }

  plan
}

fn pick(edit rng: Rng, choices: [u32]) -> u32 { choices[rng.below(choices.size)] }

fn any_limit(edit rng: Rng, amount: u32) -> Limit {
  if rng.below(2) == 0 { :unlimited } else { :up_to(amount) }
}

fn any_price(edit rng: Rng, about: u32) -> Price {
  Money.units(about * 50 + rng.below(about * 100))
}
