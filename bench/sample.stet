// A carrier's catalog and its households, at any size. The same seed gives the same sample.

import planfit { DayPass, Limit, Money, Plan, Price, Rollover, TopUp, Usage, gigabyte, megabyte }
import planfit { History, IntroOffer, LineCount, Roaming, SlowLimit }
import random { Rng }
import time { Date }

pub const billing_day = 17
pub const first_day = Date { year: 2024, month: 1, day: billing_day }
pub const covered_through = Date { year: 2029, month: 12, day: 31 }
pub const lines: u32 = 4

pub fn plans(count: Size, seed: u64) -> List<Plan> {
  var rng = random.new(seed), all = List<Plan>()
  for at in 0..count { all.push(any_plan(edit rng, "Plan {at}")) }
  all
}

// The same plans, four in five of them with roaming.
pub fn roaming_plans(count: Size, seed: u64) -> List<Plan> {
  var rng = random.new(seed), all = plans(count, seed)
  for edit plan in all {
    if rng.below(5) > 0 { plan.roaming = any_roaming(edit rng) }
  }

  all
}

// The same plans, each at half its monthly fee for a newcomer's first 1 to 18 cycles.
pub fn with_offers(usual: [Plan]) -> List<Plan> {
  var all = copy usual
  for at, edit plan in all {
    monthly_fee = Money.units(plan.monthly_fee.units / 2)
    plan.intro_offer = IntroOffer { monthly_fee, cycles: u32(1 + at % 18) }
  }

  all
}

// The same usage for a household that's abroad for four weeks a year, in this many equal trips.
pub fn with_trips(at_home: [Usage], trips_a_year: Int) -> List<Usage> {
  var records = copy at_home
  for at, edit record in records {
    day = time.days_between(first_day, record.date) + 3
    if day.floor_mod(364 / trips_a_year) < 28 / trips_a_year {
      record.line_abroad = u8(1 + at % lines)
    }
  }

  records
}

// Each line has a record for each day. It comes to about 35 GB a month, with a few heavy weeks.
pub fn usage(cycle_count: Int, seed: u64) -> List<Usage> {
  end = first_day.plus_months(cycle_count) else panic("the sample ends before the year 10000")
  var rng = random.new(seed), records = List<Usage>(), is_heavy_week = false
  for date in first_day.through(end) {
    if date == end { break }
    if date.weekday() == 1 { is_heavy_week = rng.below(12) == 0 }
    for _ in 0..lines {
      data = u32(rng.below(if is_heavy_week { 3 * gigabyte } else { 400 * megabyte }))
      records.push(Usage { date, data, minutes: u32(rng.below(20)), texts: u32(rng.below(15)) })
    }
  }

  records
}

pub fn history(cycle_count: Int, records: [Usage]) -> History {
  History.new(first_day, cycle_count, records, billing_day, covered_through)
}

pub data Household {
  first_day: Date,
  billing_day: time.Day,
  cycle_count: Int,
  lines: LineCount,
  usage: List<Usage>,
  current: Size,
  limit: SlowLimit,
}

// It has 1 to 5 lines and a record for each line and day, and uses 2 to 80 GB in a normal month.
pub fn household(plan_count: Size, seed: u64) -> Household {
  var rng = random.new(seed)
  billed_on = 1 + rng.below(31)
  start = Date { year: 2024, month: 1, day: billed_on }
  cycle_count = 12 * (1 + rng.below(2))
  line_count = 1 + rng.below(5)
  end = start.plus_months(cycle_count) else panic("the sample ends before the year 10000")
  daily = (2 + rng.below(79)) * gigabyte / 30 / line_count

  var records = List<Usage>(), is_heavy_week = false
  records.reserve_exact(time.days_between(start, end) * line_count)
  for date in start.through(end) {
    if date == end { break }
    if date.weekday() == 1 { is_heavy_week = rng.below(16) == 0 }
    for _ in 0..line_count {
      data = u32(rng.below(if is_heavy_week { 8 * daily } else { 2 * daily }))
      records.push(Usage { date, data, minutes: u32(rng.below(20)), texts: u32(rng.below(15)) })
    }
  }

  if rng.below(2) == 0 { records = line_after_line(records, line_count) }
  Household {
    first_day: start,
    billing_day: billed_on,
    cycle_count,
    lines: u32(line_count),
    usage: records,
    current: rng.below(plan_count),
    limit: if rng.below(2) == 0 { :per_cycle(rng.below(4)) } else { :in_total(rng.below(20)) },
  }
}

fn line_after_line(by_date: [Usage], line_count: Int) -> List<Usage> {
  days = by_date.size / line_count
  List.filled_by(by_date.size, at => by_date[at % days * line_count + at / days])
}

fn any_plan(edit rng: Rng, name: Str) -> Plan {
  round_size = pick(edit rng, [1, 2, 5, 10, 15, 20, 25, 30, 40, 50, 75, 100])
  gigabytes = if rng.below(2) == 0 { round_size } else { u32(1 + rng.below(100)) }
  var plan = Plan {
    name,
    monthly_fee: any_price(edit rng, 10 + gigabytes),
    extra_line_fee: any_price(edit rng, 10),
    joining_fee: any_price(edit rng, 20),
    data: :up_to(gigabytes * gigabyte),
  }

  if rng.below(5) == 0 { plan.minutes = :metered(u32(100 * rng.below(16)), 0.08) }
  if rng.below(5) == 0 { plan.texts = :metered(u32(100 * rng.below(11)), 0.03) }
  if rng.below(10) == 0 { return Plan { ..plan, data: :unlimited, monthly_fee: 95 } }

  if rng.below(2) == 0 {
    plan.rollover = Rollover {
      cycles: u32(1 + rng.below(12)),
      order: if rng.below(2) == 0 { :saved_first } else { :allowance_first },
      cap: any_limit(edit rng, 2 * gigabytes * gigabyte),
    }
  }

  if rng.below(2) == 0 {
    data = pick(edit rng, [500, 1000, 5000]) * megabyte
    plan.top_up = TopUp { data, price: any_price(edit rng, 6), per_cycle: any_limit(edit rng, 5) }
  }

  if rng.below(3) == 0 {
    data = any_limit(edit rng, pick(edit rng, [500, 1000, 2000, 5000]) * megabyte)
    plan.day_pass = DayPass {
      data,
      price: any_price(edit rng, 3),
      per_cycle: any_limit(edit rng, 7),
    }
  }

  plan
}

fn any_roaming(edit rng: Rng) -> Roaming {
  var roaming = Roaming {
    daily_fee: if rng.below(3) == 0 { 0 } else { any_price(edit rng, 8) },
    max_daily_fees: any_limit(edit rng, 10),
    fair_use: if rng.below(5) == 0 {
      :unlimited
    } else {
      :up_to(u32(rng.below(200)) * 100 * megabyte)
    },
  }

  if rng.below(2) == 0 {
    data = pick(edit rng, [500, 1000, 5000]) * megabyte
    roaming.travel_top_up = TopUp {
      data,
      price: any_price(edit rng, 8),
      per_cycle: any_limit(edit rng, 3),
    }
  }

  if rng.below(2) == 0 { roaming.minutes = :charged(0.25) }
  if rng.below(2) == 0 { roaming.texts = :charged(0.10) }
  roaming
}

fn pick(edit rng: Rng, choices: [u32]) -> u32 { choices[rng.below(choices.size)] }

fn any_limit(edit rng: Rng, amount: u32) -> Limit {
  if rng.below(2) == 0 { :unlimited } else { :up_to(amount) }
}

fn any_price(edit rng: Rng, about: u32) -> Price {
  Money.units(about * 50 + rng.below(about * 100))
}
