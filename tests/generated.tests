// Runs generated catalogs and histories through the package.

import planfit {
  Bill, Catalog, DayPass, History, IntroOffer, Limit, Metering, Money, Outcome, Plan, Price,
  Roaming, Rollover, SavedAmount, TopUp, Usage,
}
import sim
import time { Date }
import ./dates { all_time, date }
import ./plain

// The largest amount in a plan, and the most that's used in a cycle. Tiny amounts make ties common,
// and the last fills the lanes.
table Scale | most: Int {
  tiny      | 12
  small     | 200
  real      | 30_000_000
  full      | 0xffff_ffff
}

data Case {
  first_day: Date,
  billing_day: Int,
  cycle_count: Int,
  usage: List<Usage>,
  lines: u32,
  plans: List<Plan>,
}

// Favors the ends of the range, and its lower part.
fn any_amount(most: Int) -> u32 {
  u32(match Sim.below(8) {
    0 => 0
    1 => min(1, most)
    2 => most
    3..=5 => Sim.below(most / 4 + 1)
    else => Sim.below(most + 1)
  })
}

fn any_price() -> Price { Money.units(any_amount(9999)) }

fn any_limit(most: Int) -> Limit {
  if Sim.below(6) == 0 { :unlimited } else { :up_to(any_amount(most)) }
}

fn any_metering(most: Int) -> Metering {
  if Sim.below(3) == 0 { :unlimited } else { :metered(any_amount(most), any_price()) }
}

fn any_rollover(most: Int) -> Rollover? {
  if Sim.below(3) == 0 { return none }
  Rollover {
    cycles: sim.one_of([u32(1), 1, 2, 2, 3, 5, u32.max_value()]),
    order: sim.one_of(planfit.DrawOrder.all),
    cap: if Sim.below(2) == 0 { :unlimited } else { any_limit(most) },
  }
}

fn any_top_up(most: Int) -> TopUp? {
  if Sim.below(2) == 0 { return none }
  data = max(1, any_amount(sim.one_of([most, most / 10])))
  TopUp { data, price: any_price(), per_cycle: any_limit(sim.one_of([4, most])) }
}

fn any_day_pass(most: Int) -> DayPass? {
  data = any_limit(sim.one_of([most, most / 10]))
  if Sim.below(2) == 0 or data == :up_to(0) { return none }
  DayPass { data, price: any_price(), per_cycle: any_limit(sim.one_of([4, 31])) }
}

fn any_roaming(most: Int) -> Roaming? {
  if Sim.below(4) == 0 { return none }
  Roaming {
    daily_fee: any_price(),
    max_daily_fees: any_limit(sim.one_of([4, 60])),
    fair_use: any_limit(sim.one_of([most, most / 4])),
    travel_top_up: any_top_up(sim.one_of([most, most / 4])),
    minutes: if Sim.below(2) == 0 { :as_at_home } else { :charged(any_price()) },
    texts: if Sim.below(2) == 0 { :as_at_home } else { :charged(any_price()) },
  }
}

fn any_intro_offer() -> IntroOffer? {
  if Sim.below(2) == 0 { return none }
  cycles = sim.one_of([u32(1), 1, 2, 3, 4, 7, 24, u32.max_value()])
  IntroOffer { monthly_fee: any_price(), cycles }
}

fn any_plan(most: Int) -> Plan {
  Plan {
    name: "Generated",
    monthly_fee: any_price(),
    intro_offer: any_intro_offer(),
    extra_line_fee: any_price(),
    max_lines: any_limit(5),
    joining_fee: any_price(),
    is_closed: Sim.below(4) == 0,
    data: any_limit(most),
    rollover: any_rollover(most),
    top_up: any_top_up(most),
    day_pass: any_day_pass(most),
    minutes: any_metering(most),
    texts: any_metering(most),
    roaming: any_roaming(most),
  }
}

// Splits a cycle's totals among records on random days, or on every day.
fn any_usage(days: [plain.Day], most: Int) -> List<Usage> {
  var data = any_amount(most), minutes = any_amount(most), texts = any_amount(most)
  var usage = List<Usage>()
  count = sim.one_of([1, 4, 12, 40, days.size])
  for left in reverse 1..=count {
    record = Usage {
      date: if count == days.size { days[left - 1].date } else { sim.one_of(days).date },
      data: any_share(data, left),
      minutes: any_share(minutes, left),
      texts: any_share(texts, left),
    }

    data -= record.data
    minutes -= record.minutes
    texts -= record.texts
    usage.push(record)
  }

  usage
}

fn any_share(total: u32, parts: Int) -> u32 {
  if parts == 1 { total } else { any_amount(min(Int(total), Int(total) * 4 / parts + 1)) }
}

fn any_case(scale: Scale, most_cycles: Int = 8) -> Case {
  billing_day = sim.one_of([1, 17, 30, 31])
  month = sim.one_of(["2023-11", "2024-01", "2025-12", "2026-02", "2026-06"])
  first_day = date("{month}-01").with_day(billing_day)
  cycle_count = 1 + Sim.below(most_cycles)
  days = plain.calendar(first_day, cycle_count, [], billing_day)
  Case {
    first_day,
    billing_day,
    cycle_count,
    usage: days.flat_map(cycle => any_usage(cycle, scale.most)),
    lines: u32(1 + Sim.below(4)),
    // These fill part of a group of lanes, all of one, and more than one.
    plans: List.filled_by(sim.one_of([1, 3, 16, 17, 35]), _ => any_plan(scale.most)),
  }
}

// Saved data lasts for up to three years, and the history is long enough to see it expire.
fn any_long_case(scale: Scale) -> Case {
  var case = any_case(scale, most_cycles: 60)
  for edit plan in case.plans {
    if edit plan.rollover is some(rollover) { rollover.cycles = u32(1 + Sim.below(36)) }
  }

  case
}

// Each bank can just about fill a lane, and takes in several times that over the history. No plan
// has top-ups, since too many of those would take its whole group out of the lanes.
fn any_hoarding_case() -> Case {
  var case = any_case(sim.one_of([Scale.real, :full]), most_cycles: 60)
  for edit plan in case.plans {
    cycles = u32(1 + Sim.below(20))
    plan.data = :up_to(u32.max_value() / cycles + u32(cycles > 1 and Sim.below(50) == 0))
    plan.rollover = Rollover { cycles, order: sim.one_of(planfit.DrawOrder.all) }
    plan.top_up = none
  }

  // Nor are there minutes or texts, for the same reason.
  case.usage = case.usage.map(record => Usage { date: record.date, data: record.data })
  case
}

// The same household, with some or all of its records from abroad.
fn Case.abroad(self) -> Case {
  var case = copy self
  in_eight = sim.one_of([1, 4, 7, 8])
  for edit record in case.usage {
    if Sim.below(8) < in_eight { record.line_abroad = sim.one_of([u8(1), 1, 2, 32]) }
  }

  case
}

fn Case.replay(self) -> planfit.Comparison {
  Catalog.new(@plans)
    .replay(History.new(@first_day, @cycle_count, @usage, @billing_day, all_time), @lines)
}

fn Case.plain_cycles(self) -> List<List<plain.Day>> {
  plain.calendar(@first_day, @cycle_count, @usage, @billing_day)
}

test "bills and totals match the plain version" (scale: Scale, _run: u32) {
  expect_plain_answers(any_case(scale))
}

test "they match for a household that goes abroad" (scale: Scale, _run: u32) {
  expect_plain_answers(any_case(scale).abroad())
}

test "they match when saved data lasts for many cycles" (scale: Scale, _run: u32) {
  expect_plain_answers(any_long_case(scale))
}

test "they match when the lanes' totals of deposits roll over" (_run: u32) {
  expect_plain_answers(any_hoarding_case())
}

test "they match at the largest prices that lanes take, and past them" (scale: Scale, _run: u32) {
  var case = any_case(scale, most_cycles: 2)
  case.lines = sim.one_of([u32(2), 1 << 31, u32.max_value()])
  one_in = sim.one_of([4, 100])
  for edit plan in case.plans {
    price = Money.units((1 << 28) - 1 + Int(Sim.below(one_in) == 0))
    plan.monthly_fee = price
    plan.extra_line_fee = price
    if edit plan.intro_offer is some(offer) {
      offer.monthly_fee = Money.units((1 << 28) - 1 + Int(Sim.below(one_in) == 0))
    }

    if edit plan.top_up is some(top_up) { top_up.price = price }
    if edit plan.day_pass is some(pass) { pass.price = price }
    if plan.minutes is :metered(included, _) { plan.minutes = :metered(included, price) }
    if plan.texts is :metered(included, _) { plan.texts = :metered(included, price) }
  }

  expect_plain_answers(case)
}

test "they match at the largest prices abroad that lanes take, and past them" (
  scale: Scale,
  _run: u32,
) {
  var case = any_case(scale, most_cycles: 2).abroad()
  one_in = sim.one_of([4, 100])
  for edit plan in case.plans {
    price = Money.units((1 << 27) - 1 + Int(Sim.below(one_in) == 0))
    edit roaming = plan.roaming else continue
    roaming.daily_fee = price
    if edit roaming.travel_top_up is some(top_up) { top_up.price = price }
    if roaming.minutes is :charged(_) { roaming.minutes = :charged(price) }
    if roaming.texts is :charged(_) { roaming.texts = :charged(price) }
  }

  expect_plain_answers(case)
}

test "they match when only a few of a long history's cycles have use abroad" (
  scale: Scale,
  _run: u32,
) {
  var case = any_long_case(scale).abroad()
  month = 1 + Sim.below(12)
  for edit record in case.usage {
    if record.date.month != month { record.line_abroad = none }
  }

  expect_plain_answers(case)
}

test "they match when no day is idle, whatever the billing day" (scale: Scale, _run: u32) {
  var case = any_case(scale, most_cycles: 4)
  case.billing_day = 1 + Sim.below(31)
  case.first_day = date(sim.one_of(["2023-12-01", "2024-12-01"])).with_day(case.billing_day)
  case.usage = case.plain_cycles().flatten().map(day => {
    Usage { date: day.date, data: 1 + any_amount(scale.most / 32) }
  })

  expect_plain_answers(case)
  expect_plain_answers(case.abroad())
}

// The plain version starts in January, which has every billing day, and the package skips some of
// its cycles. The plan saves no data, so those make no difference to the rest. An offer is counted
// from a history's first cycle, so the plain version's is longer by the ones that are skipped.
test "a household's bills are the same whichever cycle its history starts with" (
  scale: Scale,
  _run: u32,
) {
  billing_day = sim.one_of([28, 29, 30, 31, 1 + Sim.below(31)])
  january = date(sim.one_of(["2024-01-01", "2025-01-01"])).with_day(billing_day)
  skipped = Sim.below(12)
  later = plain.calendar(january, 15, [], billing_day)[skipped..].list()
  usage = later.flat_map(days => any_usage(days, scale.most))
  plan = Plan { ..any_plan(scale.most), rollover: none }
  var from_january = copy plan
  if edit from_january.intro_offer is some(offer) {
    offer.cycles = offer.cycles.saturating_add(u32(skipped))
  }

  cycles = plain.calendar(january, 15, usage, billing_day)
  bills = plain.bills(from_january, 1, cycles)[skipped..].list()

  history = History.new(bills[0].first_day, bills.size, usage, billing_day, all_time)
  comparison = Catalog.new([plan]).replay(history, 1)
  expect comparison.bills(0) == bills
  expect comparison.outcomes == [plain.outcome(bills)]
}

test "a history is refused for the same reason and record as in the plain version" (_run: u32) {
  billing_day = sim.one_of([1, 2, 29, 30, 31])
  first_day = date("2024-01-01").with_day(billing_day)
  days = plain.calendar(first_day, 2, [], billing_day).flatten().map(day => day.date)
  edges = [days[0].plus_days(-1), days[days.size - 1].plus_days(1)].filter_map(day => day)
  most = sim.one_of([9, 1 << 30, 0xffff_ffff])
  usage = List.filled_by(Sim.below(12), _ => Usage {
    date: sim.one_of(if Sim.below(20) == 0 { edges } else { sim.one_of([days, days[..1].list()]) }),
    data: any_amount(sim.one_of([0, most])),
    minutes: any_amount(sim.one_of([0, most])),
    texts: any_amount(sim.one_of([0, most])),
    line_abroad: if Sim.below(3) == 0 { 1 } else { none },
  })

  covered_through = sim.one_of(sim.one_of([days, edges, days.last_items(2).list(), [all_time]]))
  expected = plain.fault(first_day, 2, usage, billing_day, covered_through)
  _ = History.new(first_day, 2, usage, billing_day, covered_through) catch fault {
    expect expected == fault
    return
  }

  expect expected is none
}

test "records have to cover the last cycle, and more changes no bill" (scale: Scale, _run: u32) {
  case = any_case(scale)
  last_day = case.last_days()[case.cycle_count - 1]
  days_past = sim.one_of([-1, 0, 1, Sim.below(800) - 400])
  covered_through = last_day.plus_days(days_past) else panic("it's far from the calendar's ends")
  history = History.new(
    case.first_day, case.cycle_count, case.usage, case.billing_day, covered_through,
  ) catch fault {
    expect days_past < 0 and fault == :unfinished_cycle
    return
  }

  expect days_past >= 0
  expect Catalog.new(case.plans).replay(history, case.lines).bills(0) == case.replay().bills(0)
}

// The last days of the history's cycles, and of the next five.
fn Case.last_days(self) -> List<Date> {
  plain.calendar(@first_day, @cycle_count + 5, [], @billing_day)
    .map(days => days[days.size - 1].date)
}

// Returns saved data that the plan accepts, which often reaches its cap.
fn any_saved(plan: Plan, last_days: [Date], most: Int) -> List<SavedAmount> {
  var saved = List<SavedAmount>()
  rollover = plan.rollover else return saved
  for _ in 0..Sim.below(6) {
    held = saved.sum(amount => Int(amount.data))
    room = if rollover.cap is :up_to(cap) { cap - held } else { most }
    last_day = sim.one_of(last_days.first_items(rollover.cycles))
    saved.push(SavedAmount { data: any_amount(room), last_day })
    if plain.saved_fault(plan, saved, last_days) is not none { _ = saved.pop() }
  }

  saved
}

// Returns none of the plan's offer, all of it, or a part that may outlast the history.
fn any_cycles_left(plan: Plan) -> u32 {
  cycles = plan.intro_offer?.cycles else 0
  any_amount(sim.one_of([cycles, min(cycles, 9)]))
}

test "the bills and totals of staying match the plain version" (scale: Scale, _run: u32) {
  expect_plain_staying(
    if Sim.below(4) == 0 { any_long_case(scale) } else { any_case(scale) },
    scale,
  )
}

test "those of staying match for a household that goes abroad" (scale: Scale, _run: u32) {
  expect_plain_staying(any_case(scale).abroad(), scale)
}

fn expect_plain_staying(case: Case, scale: Scale) {
  comparison = case.replay()
  cycles = case.plain_cycles()
  last_days = case.last_days()
  for current, plan in case.plans {
    saved = any_saved(plan, last_days, scale.most)
    cycles_left = any_cycles_left(plan)
    staying = comparison.staying(current, saved, cycles_left)
    bills = plain.staying_bills(plan, case.lines, cycles, saved, cycles_left)
    expect staying.bills() == bills
    expect staying.outcome == plain.outcome(bills)
  }
}

test "saved data is refused at the same entry as in the plain version" (scale: Scale, _run: u32) {
  case = any_case(scale, most_cycles: 2)
  comparison = case.replay()
  last_days = case.last_days()
  near_misses = [
    case.first_day.plus_days(-1),
    last_days[0].plus_days(-1),
    last_days[0].plus_days(1),
  ].filter_map(day => day)
  for current, plan in case.plans {
    saved = List.filled_by(Sim.below(5), _ => {
      days = sim.one_of([last_days, last_days[..1].list()])
      last_day = sim.one_of(if Sim.below(12) == 0 { near_misses } else { days })
      SavedAmount { data: any_amount(scale.most), last_day }
    })

    expect refusal(comparison, current, saved) == plain.saved_fault(plan, saved, last_days)
  }
}

fn refusal(
  comparison: planfit.Comparison,
  current: Size,
  saved: [SavedAmount],
) -> planfit.SavedDataError? {
  _ = comparison.staying(current, saved, 0) catch planfit.SavedDataError(fault) { return fault }
  none
}

test "advice matches the plain version, and a switch pays by the bills" (scale: Scale, _run: u32) {
  expect_plain_advice(any_case(scale, most_cycles: 4), scale)
}

test "so does advice for a household that goes abroad" (scale: Scale, _run: u32) {
  expect_plain_advice(any_case(scale, most_cycles: 4).abroad(), scale)
}

fn expect_plain_advice(take given: Case, scale: Scale) {
  var case = given

  // A plan that's listed twice makes a tie, and so may one that differs only in its data.
  case.plans.push(sim.one_of(case.plans))
  case.plans.push(Plan { ..sim.one_of(case.plans), data: any_limit(scale.most) })
  comparison = case.replay()
  cycles = case.plain_cycles()
  offers =
    case.plans.map(plan => plain.Offer { plan, bills: plain.bills(plan, case.lines, cycles) })
  last_days = case.last_days()
  for current, own in case.plans {
    saved = any_saved(own, last_days, scale.most)
    cycles_left = any_cycles_left(own)
    staying = plain.Offer {
      plan: own,
      bills: plain.staying_bills(own, case.lines, cycles, saved, cycles_left),
    }

    limit =
      any_slow_limit(sim.one_of([sim.one_of(comparison.outcomes), plain.outcome(staying.bills)]))
    expect comparison.cheapest(limit) == plain.cheapest(offers, case.lines, limit)

    leaving_fee = sim.one_of([any_price(), 0])
    advice = comparison.advise(current, leaving_fee, limit, saved, cycles_left)
    expect advice == plain.advice(offers, case.lines, current, staying, leaving_fee, limit)
    :switch(plan, savings, is_temporary) = advice else continue

    paid = comparison.staying(current, saved, cycles_left).bills().sum(bill => bill.total)
    fees = leaving_fee + case.plans[plan].joining_fee
    expect 0 < savings == paid - fees - comparison.bills(plan).sum(bill => bill.total)
    expect comparison.advise(current, leaving_fee + savings, limit, saved, cycles_left)
      is not :switch(_, _, _)

    // The savings are temporary just if the new plan would be dearer had there been no offers.
    usual = plain.bills(Plan { ..case.plans[plan], intro_offer: none }, case.lines, cycles)
    own_usual = plain.staying_bills(own, case.lines, cycles, saved, offer_cycles_left: 0)
    expect is_temporary == (plain.outcome(usual).total > plain.outcome(own_usual).total)
  }
}

test "an offer changes nothing on a bill but its monthly fee" (scale: Scale, _run: u32) {
  case = any_case(scale).abroad()
  offered = case.replay()
  usual =
    Case { ..case, plans: case.plans.map(plan => Plan { ..plan, intro_offer: none }) }.replay()
  for at, plan in case.plans {
    expect usual.bills(at) == offered.bills(at).map(bill => Bill {
      ..bill,
      monthly_fee: plan.monthly_fee,
      is_introductory: false,
      total: bill.total - bill.monthly_fee + plan.monthly_fee,
    })
  }
}

// Returns a limit that this outcome just meets, or just misses.
fn any_slow_limit(outcome: Outcome) -> planfit.SlowLimit {
  if Sim.below(2) == 0 { return :in_total(max(0, outcome.slow_days - Sim.below(2))) }
  :per_cycle(max(0, outcome.most_slow_days_in_a_cycle - Sim.below(2)))
}

fn expect_plain_answers(case: Case) {
  comparison = case.replay()
  cycles = case.plain_cycles()
  for at, plan in case.plans {
    bills = plain.bills(plan, case.lines, cycles)
    expect comparison.bills(at) == bills
    expect comparison.outcomes[at] == plain.outcome(bills)
  }
}

test "no bill breaks a rule" (scale: Scale, _run: u32) { expect_no_broken_rule(any_case(scale)) }

test "no bill breaks a rule in a history of up to five years" (scale: Scale, _run: u32) {
  expect_no_broken_rule(any_long_case(scale))
}

test "no bill breaks a rule for a household that goes abroad" (scale: Scale, _run: u32) {
  expect_no_broken_rule(any_case(scale).abroad())
}

// This judges the bills by the usage and the plan's terms alone, without the plain version.
fn expect_no_broken_rule(case: Case) {
  comparison = case.replay()
  billed = comparison.bills(0).map(bill => {
    case.usage.filter(record => bill.first_day <= record.date <= bill.last_day)
  })

  expect billed.sum(records => records.size) == case.usage.size

  for at, plan in case.plans {
    bills = comparison.bills(at)
    expect_saved_data_in_date(plan, bills)
    for cycle, bill in bills {
      expect_each_unit_once(bill, billed[cycle])
      expect_only_needed_extras(plan, bill)
      expect_only_due_fees(plan, bill, billed[cycle])
    }
  }
}

fn expect_each_unit_once(bill: Bill, records: [Usage]) {
  data = bill.data
  parts = [
    data.from_saved,
    data.from_allowance,
    data.from_top_ups,
    data.from_day_passes,
    data.slowed,
    data.from_travel_top_ups,
    data.slowed_past_fair_use,
    data.not_served,
  ]
  expect parts.sum(part => Int(part)) == records.sum(record => Int(record.data))
  expect bill.included_minutes
      + bill.extra_minutes.count
      + bill.minutes_abroad.count
      + bill.minutes_not_served
    == records.sum(record => record.minutes)
  expect bill.included_texts
      + bill.extra_texts.count
      + bill.texts_abroad.count
      + bill.texts_not_served
    == records.sum(record => record.texts)

  expect bill.slow_days.is_empty() == (data.slowed == 0 and data.slowed_past_fair_use == 0)
  expect Set.of(bill.slow_days).size == bill.slow_days.size
  expect bill.slow_days.all(day => records.any(record => record.date == day and record.data > 0))
}

fn expect_only_due_fees(plan: Plan, bill: Bill, records: [Usage]) {
  used = records.filter(record => record.data > 0 or record.minutes > 0 or record.texts > 0)
  line_days = Set.of(used.filter_map(record => record.line_abroad.map(line => (record.date, line))))
  expect bill.daily_fees.count <= line_days.size
  if (plan.roaming?.max_daily_fees else :up_to(0)) is :up_to(limit) {
    expect bill.daily_fees.count <= limit
  }
}

// No run of cycles uses more saved data than was left unused recently enough to reach it. That
// holds for every run exactly when each kilobyte can be traced to its own one that was in date.
fn expect_saved_data_in_date(plan: Plan, bills: [Bill]) {
  lifetime = plan.rollover?.cycles else 0
  allowance = if plan.data is :up_to(amount) and lifetime > 0 { Int(amount) } else { 0 }
  used = running_totals(bills, bill => bill.data.from_saved)
  unused = running_totals(bills, bill => max(0, allowance - bill.data.from_allowance))
  for last in 0..bills.size {
    for first in 0..=last {
      expect used[last + 1] - used[first] <= unused[last] - unused[max(0, first - lifetime)]
    }

    if plan.rollover?.cap is some(:up_to(cap)) { expect bills[last].saved.balance <= cap }
  }
}

// Returns the total before each bill, and then the total of them all.
fn running_totals(bills: [Bill], amount: fn(Bill) -> Int) -> List<Int> {
  var totals: List<Int> = [0]
  for at, bill in bills { totals.push(totals[at] + amount(bill)) }
  totals
}

fn expect_only_needed_extras(plan: Plan, bill: Bill) {
  data = bill.data
  needed_more_than_top_ups = data.from_day_passes > 0 or data.slowed > 0
  if data.from_top_ups > 0 or needed_more_than_top_ups {
    expect plan.data == :up_to(data.from_allowance)
    expect bill.saved == planfit.SavedData {}
  }

  if plan.top_up is some(top_up) {
    bought = Int(bill.top_ups.count) * top_up.data
    expect bought - top_up.data < data.from_top_ups <= bought
    if top_up.per_cycle is :up_to(limit) { expect bill.top_ups.count <= limit }
    if needed_more_than_top_ups {
      expect data.from_top_ups == bought and top_up.per_cycle == :up_to(bill.top_ups.count)
    }
  } else {
    expect bill.top_ups.count == 0 and data.from_top_ups == 0
  }

  passes = bill.day_passes.count
  if plan.day_pass is some(pass) {
    expect passes <= data.from_day_passes
    if pass.data is :up_to(size) { expect data.from_day_passes <= Int(passes) * size }
    if pass.per_cycle is :up_to(limit) { expect passes <= limit }
  } else {
    expect passes == 0 and data.from_day_passes == 0
  }
}
