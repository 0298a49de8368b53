// Compares the package's bills, totals and advice with the plain version's, on generated cases.

import planfit { Catalog, History, Money, Plan, Usage }
import sim
import ./dates { all_time }
import ./generators {
  Case, Scale, any_amount, any_case, any_cycles_left, any_hoarding_case, any_long_case, any_plan,
  any_price, any_saved, any_slow_limit, any_usage,
}
import ./helpers { date }
import ./plain

test "bills and totals match the plain version" (scale: Scale, _run: u32) {
  expect_plain_answers(any_case(scale))
}

test "they match for a household that goes abroad" (scale: Scale, _run: u32) {
  expect_plain_answers(any_case(scale).abroad())
}

test "they match when saved data lasts for many cycles" (scale: Scale, _run: u32) {
  expect_plain_answers(any_long_case(scale))
}

test "they match when the lanes' totals of deposits roll over" (_run: u32) {
  expect_plain_answers(any_hoarding_case())
}

test "they match at the largest prices that lanes take, and past them" (scale: Scale, _run: u32) {
  var case = any_case(scale, most_cycles: 2)
  case.lines = sim.one_of([u32(2), 1 << 31, u32.max_value()])
  one_in = sim.one_of([4, 100])
  for edit plan in case.plans {
    price = Money.units((1 << 28) - 1 + Int(Sim.below(one_in) == 0))
    plan.monthly_fee = price
    plan.extra_line_fee = price
    if edit plan.intro_offer is some(offer) {
      offer.monthly_fee = Money.units((1 << 28) - 1 + Int(Sim.below(one_in) == 0))
    }

    if edit plan.top_up is some(top_up) { top_up.price = price }
    if edit plan.day_pass is some(pass) { pass.price = price }
    if plan.minutes is :metered(included, _) { plan.minutes = :metered(included, price) }
    if plan.texts is :metered(included, _) { plan.texts = :metered(included, price) }
  }

  expect_plain_answers(case)
}

test "they match at the largest prices abroad that lanes take, and past them" (
  scale: Scale,
  _run: u32,
) {
  var case = any_case(scale, most_cycles: 2).abroad()
  one_in = sim.one_of([4, 100])
  for edit plan in case.plans {
    price = Money.units((1 << 27) - 1 + Int(Sim.below(one_in) == 0))
    edit roaming = plan.roaming else continue
    roaming.daily_fee = price
    if edit roaming.travel_top_up is some(top_up) { top_up.price = price }
    if roaming.minutes is :charged(_) { roaming.minutes = :charged(price) }
    if roaming.texts is :charged(_) { roaming.texts = :charged(price) }
  }

  expect_plain_answers(case)
}

test "they match when only a few of a long history's cycles have use abroad" (
  scale: Scale,
  _run: u32,
) {
  var case = any_long_case(scale).abroad()
  month = 1 + Sim.below(12)
  for edit record in case.usage {
    if record.date.month != month { record.line_abroad = none }
  }

  expect_plain_answers(case)
}

test "they match when no day is idle, whatever the billing day" (scale: Scale, _run: u32) {
  var case = any_case(scale, most_cycles: 4)
  case.billing_day = 1 + Sim.below(31)
  case.first_day = date(sim.one_of(["2023-12-01", "2024-12-01"])).with_day(case.billing_day)
  case.usage = case.plain_cycles().flatten().map(day => {
    Usage { date: day.date, data: 1 + any_amount(scale.most / 32) }
  })

  expect_plain_answers(case)
  expect_plain_answers(case.abroad())
}

fn expect_plain_answers(case: Case) {
  comparison = case.replay()
  cycles = case.plain_cycles()
  for at, plan in case.plans {
    bills = plain.bills(plan, case.lines, cycles)
    expect comparison.bills(at) == bills
    expect comparison.outcomes[at] == plain.outcome(bills)
  }
}

// The plain version starts in January, which has every billing day, and the package skips some of
// its cycles. The plan saves no data, so those make no difference to the rest. An offer is counted
// from a history's first cycle, so the plain version's is longer by the ones that are skipped.
test "a household's bills are the same whichever cycle its history starts with" (
  scale: Scale,
  _run: u32,
) {
  billing_day = sim.one_of([28, 29, 30, 31, 1 + Sim.below(31)])
  january = date(sim.one_of(["2024-01-01", "2025-01-01"])).with_day(billing_day)
  skipped = Sim.below(12)
  later = plain.calendar(january, 15, [], billing_day)[skipped..].list()
  usage = later.flat_map(days => any_usage(days, scale.most))
  plan = Plan { ..any_plan(scale.most), rollover: none }
  var from_january = copy plan
  if edit from_january.intro_offer is some(offer) {
    offer.cycles = offer.cycles.saturating_add(u32(skipped))
  }

  cycles = plain.calendar(january, 15, usage, billing_day)
  bills = plain.bills(from_january, 1, cycles)[skipped..].list()

  history = History.new(bills[0].first_day, bills.size, usage, billing_day, all_time)
  comparison = Catalog.new([plan]).replay(history, 1)
  expect comparison.bills(0) == bills
  expect comparison.outcomes == [plain.outcome(bills)]
}

test "the bills and totals of staying match the plain version" (scale: Scale, _run: u32) {
  expect_plain_staying(
    if Sim.below(4) == 0 { any_long_case(scale) } else { any_case(scale) },
    scale,
  )
}

test "those of staying match for a household that goes abroad" (scale: Scale, _run: u32) {
  expect_plain_staying(any_case(scale).abroad(), scale)
}

fn expect_plain_staying(case: Case, scale: Scale) {
  comparison = case.replay()
  cycles = case.plain_cycles()
  last_days = case.last_days()
  for current, plan in case.plans {
    saved = any_saved(plan, last_days, scale.most)
    cycles_left = any_cycles_left(plan)
    staying = comparison.staying(current, saved, cycles_left)
    bills = plain.staying_bills(plan, case.lines, cycles, saved, cycles_left)
    expect staying.bills() == bills
    expect staying.outcome == plain.outcome(bills)
  }
}

test "advice matches the plain version" (scale: Scale, _run: u32) {
  expect_plain_advice(any_case(scale, most_cycles: 4).with_ties(scale), scale)
}

test "so does advice for a household that goes abroad" (scale: Scale, _run: u32) {
  expect_plain_advice(any_case(scale, most_cycles: 4).abroad().with_ties(scale), scale)
}

fn expect_plain_advice(case: Case, scale: Scale) {
  comparison = case.replay()
  cycles = case.plain_cycles()
  catalog =
    case.plans.map(plan => plain.BilledPlan { plan, bills: plain.bills(plan, case.lines, cycles) })
  last_days = case.last_days()
  for current, own in case.plans {
    saved = any_saved(own, last_days, scale.most)
    cycles_left = any_cycles_left(own)
    staying = plain.BilledPlan {
      plan: own,
      bills: plain.staying_bills(own, case.lines, cycles, saved, cycles_left),
    }

    limit =
      any_slow_limit(sim.one_of([sim.one_of(comparison.outcomes), plain.outcome(staying.bills)]))
    expect comparison.cheapest(limit) == plain.cheapest(catalog, case.lines, limit)

    leaving_fee = sim.one_of([any_price(), 0])
    advice = comparison.advise(current, leaving_fee, limit, saved, cycles_left)
    expect advice == plain.advice(catalog, case.lines, current, staying, leaving_fee, limit)
    :switch(plan, _, is_temporary) = advice else continue

    // The savings are temporary just if the new plan would be dearer had there been no offers.
    usual = plain.bills(Plan { ..case.plans[plan], intro_offer: none }, case.lines, cycles)
    own_usual = plain.staying_bills(own, case.lines, cycles, saved, offer_cycles_left: 0)
    expect is_temporary == (plain.outcome(usual).total > plain.outcome(own_usual).total)
  }
}
