// Checks the built vector code against the plain version, at real sizes and far beyond them.

import planfit {
  Advice, Catalog, Comparison, History, LineCount, Plan, Rollover, SavedAmount, Usage,
}
import time { Date }
import ../bench/sample
import ../tests/dates { all_time }
import ../tests/plain

fn main() {
  check_sample(plan_count: 500, cycle_count: 24)
  check_sample(plan_count: 20_000, cycle_count: 60)
  check_households()
  check_trips()
  check_offers()

  // The first has too many minutes for the lanes, which can run the second.
  check_longest_history(most_minutes: u32.max_value())
  check_longest_history(most_minutes: 2000)
  check_most_saved_data()

  // Likewise, only the second has little enough data abroad for the lanes.
  check_longest_travels(most_data: u32.max_value())
  check_longest_travels(most_data: 50_000)
  check_most_daily_fees()
  check_longest_offers()
  check_dearest_usual_fees()
}

fn check_sample(plan_count: Size, cycle_count: Int) {
  usage = sample.usage(cycle_count, 3)
  plans = sample.plans(plan_count, 2)
  check(plans, sample.first_day, cycle_count, usage, sample.billing_day, sample.lines)
}

// These are like the ones in a carrier's review, with their own billing days and orders of records.
fn check_households() {
  plans = sample.plans(500, 5)
  for seed in 0..300 {
    household = sample.household(plans.size, u64(seed))
    check(
      plans, household.first_day, household.cycle_count, household.usage, household.billing_day,
      household.lines,
    )
  }
}

// Households that are abroad for four weeks a year, from in one go to a day at a time.
fn check_trips() {
  plans = sample.roaming_plans(500, 6)
  for seed in 0..100 {
    household = sample.household(plans.size, u64(seed))
    usage = sample.with_trips(household.usage, trips_a_year: [1, 2, 4, 14, 28][seed % 5])
    check(
      plans, household.first_day, household.cycle_count, usage, household.billing_day,
      household.lines,
    )
  }
}

// Some of the offers outlast a year's history, and the rest end during it.
fn check_offers() {
  plans = sample.with_offers(sample.roaming_plans(500, 7))
  for seed in 0..40 {
    household = sample.household(plans.size, u64(seed))
    usage = if seed % 2 == 0 { household.usage } else { sample.with_trips(household.usage, 2) }
    check(
      plans, household.first_day, household.cycle_count, usage, household.billing_day,
      household.lines,
    )
  }
}

// Every cycle that the calendar has room for. Two in three use all the data that a lane holds.
fn check_longest_history(most_minutes: u32) {
  first_day = Date { year: 0, month: 1, day: 1 }
  cycle_count = 119_999
  var usage = List<Usage>()
  for cycle in 0..cycle_count {
    date = first_day.plus_months(cycle)?.with_day(1 + cycle % 31) else panic("it's before 10000")
    amount = if cycle % 3 == 0 { 0 } else { u32.max_value() }
    minutes = min(amount, most_minutes)
    usage.push(Usage { date, data: amount, minutes, texts: minutes })
  }

  check(sample.plans(40, 4), first_day, cycle_count, usage, billing_day: 1, lines: sample.lines)
}

// Every cycle again. Two in three use all the data that a lane holds, with up to this much abroad.
fn check_longest_travels(most_data: u32) {
  first_day = Date { year: 0, month: 1, day: 1 }
  cycle_count = 119_999
  var usage = List<Usage>()
  for cycle in 0..cycle_count {
    if cycle % 3 == 0 { continue }

    date = first_day.plus_months(cycle)?.with_day(1 + cycle % 31) else panic("it's before 10000")
    usage.push(Usage { date, data: most_data, minutes: 2000, texts: 2000, line_abroad: 32 })
    usage.push(Usage { date: date.with_day(15), data: u32.max_value() - most_data })
  }

  check(
    sample.roaming_plans(10, 4),
    first_day,
    cycle_count,
    usage,
    billing_day: 1,
    lines: sample.lines,
  )
}

// All 32 lines are abroad on every day of a century, and each of their records comes twice.
fn check_most_daily_fees() {
  first_day = Date { year: 2000, month: 1, day: 1 }
  days = first_day.through(Date { year: 2099, month: 12, day: 31 }).list()
  usage = days.flat_map(date => List.filled_by(64, at => Usage {
    date,
    data: 1000,
    line_abroad: u8(1 + at % 32),
  }))

  roaming = planfit.Roaming { daily_fee: 1, fair_use: :unlimited }
  catalog = Catalog.new([Plan { name: "Daily", monthly_fee: 0, data: :unlimited, roaming }])
  history = History.new(first_day, cycle_count: 1200, usage, billing_day: 1, all_time)
  comparison = catalog.replay(history, lines: 1)
  if comparison.outcomes[0].total.units != 100 * 32 * days.size
      or comparison.bills(0).sum(bill => Int(bill.daily_fees.count)) != 32 * days.size {
    panic("the most daily fees are miscounted")
  }
}

// Offers that end around the calendar's last cycle, at the largest fee that a lane prices and then
// past it.
fn check_longest_offers() {
  for cents in [(1 << 28) - 1, 1 << 28] {
    plans = [u32(1), 119_998, 119_999, u32.max_value()].map(cycles => {
      intro_offer = planfit.IntroOffer { monthly_fee: planfit.Money.units(cents), cycles }
      Plan { name: "Offer of {cycles}", monthly_fee: 2_000_000, intro_offer, data: :unlimited }
    })

    check(plans, Date { year: 0, month: 1, day: 1 }, 119_999, [], billing_day: 1, lines: 1)
  }
}

// Offers hide the largest usual fees for every cycle of the calendar, and those are a cent apart.
fn check_dearest_usual_fees() {
  cycles = u32.max_value()
  plans = [(3, 1), (2, 0), (1, 1)].map(((intro_fee, cents_less)) => Plan {
    name: "Dear",
    monthly_fee: planfit.Money.units(Int.max_value() - cents_less),
    intro_offer: planfit.IntroOffer { monthly_fee: planfit.Money.units(100 * intro_fee), cycles },
    data: :unlimited,
  })

  dearer = advice_on_first(with_no_use(Catalog.new(plans[..2])), [], offer_cycles_left: cycles)
  same = advice_on_first(with_no_use(Catalog.new(plans)), [], offer_cycles_left: cycles)
  if dearer != :switch(plan: 1, savings: 119_999, is_temporary: true)
      or same != :switch(plan: 2, savings: 239_998, is_temporary: false) {
    panic("the dearest usual fees are compared wrongly")
  }
}

// The most that can be brought for every month of the calendar, and as much again that's saved in
// each. Nothing is used, so as much expires from each bill as it adds.
fn check_most_saved_data() {
  most = u32.max_value()
  first_day = Date { year: 0, month: 1, day: 1 }
  saved = List.filled_by(120_000, cycle => {
    last_day = first_day.plus_months(cycle)?.with_day(31) else panic("it's before 10000")
    SavedAmount { data: most, last_day }
  })

  rollover = Rollover { cycles: most, order: :saved_first }
  catalog = Catalog.new([
    Plan { name: "Hoard", monthly_fee: 2, data: :up_to(most), rollover },
    Plan { name: "Unlimited", monthly_fee: 1, data: :unlimited },
  ])

  comparison = with_no_use(catalog)
  expected = planfit.SavedData { expired: most, added: most, balance: 120_000 * Int(most) }
  staying = comparison.staying(current: 0, saved, offer_cycles_left: 0)
  advice = advice_on_first(comparison, saved, offer_cycles_left: 0)
  if staying.bills().any(bill => bill.saved != expected)
      or advice != :switch(plan: 1, savings: 119_999, is_temporary: false) {
    panic("the most saved data is miscounted")
  }
}

// Replays every cycle that the calendar has room for.
fn with_no_use(catalog: Catalog) -> Comparison {
  first_day = Date { year: 0, month: 1, day: 1 }
  history = History.new(first_day, cycle_count: 119_999, usage: [], billing_day: 1, all_time)
  catalog.replay(history, lines: 1)
}

// Returns the advice for a household that's on the catalog's first plan.
fn advice_on_first(comparison: Comparison, saved: [SavedAmount], offer_cycles_left: u32) -> Advice {
  comparison.advise(current: 0, leaving_fee: 0, limit: :in_total(0), saved, offer_cycles_left)
}

fn check(
  plans: [Plan],
  first_day: Date,
  cycle_count: Int,
  usage: [Usage],
  billing_day: time.Day,
  lines: LineCount,
) {
  comparison = Catalog.new(plans)
    .replay(History.new(first_day, cycle_count, usage, billing_day, all_time), lines)
  cycles = plain.calendar(first_day, cycle_count, usage, billing_day)
  for at, plan in plans {
    bills = plain.bills(plan, lines, cycles)
    if comparison.bills(at) != bills or comparison.outcomes[at] != plain.outcome(bills) {
      panic("{plan.name} differs from the plain version")
    }

    // Staying starts with half an allowance for the first cycle, and half for the last that it may.
    // Half of any offer is left.
    var saved = List<SavedAmount>()
    if plan.rollover is some(rollover) and plan.data is :up_to(allowance) {
      saved = [0, min(Int(rollover.cycles), cycle_count) - 1].map(cycle => {
        SavedAmount { data: allowance / 2, last_day: bills[cycle].last_day }
      })
    }

    if saved.is_empty() and plan.intro_offer is none { continue }

    cycles_left = (plan.intro_offer?.cycles else 0) / 2
    staying = comparison.staying(at, saved, cycles_left)
    own_bills = plain.staying_bills(plan, lines, cycles, saved, cycles_left)
    if staying.bills() != own_bills or staying.outcome != plain.outcome(own_bills) {
      panic("staying on {plan.name} differs from the plain version")
    }
  }
}
