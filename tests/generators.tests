// Generates catalogs, households and what they ask, for the tests in generated_*.tests.

import planfit {
  Catalog, DayPass, History, IntroOffer, Limit, Metering, Money, Outcome, Plan, Price, Roaming,
  Rollover, SavedAmount, TopUp, Usage,
}
import sim
import time { Date }
import ./dates { all_time }
import ./helpers { date }
import ./plain

// The largest amount in a plan, and the most that's used in a cycle. Tiny amounts make ties common,
// and the last fills the lanes.
pub table Scale | most: Int {
  tiny          | 12
  small         | 200
  real          | 30_000_000
  full          | 0xffff_ffff
}

pub data Case {
  first_day: Date,
  billing_day: Int,
  cycle_count: Int,
  usage: List<Usage>,
  lines: u32,
  plans: List<Plan>,
}

// Favors the ends of the range, and its lower part.
pub fn any_amount(most: Int) -> u32 {
  u32(match Sim.below(8) {
    0 => 0
    1 => min(1, most)
    2 => most
    3..=5 => Sim.below(most / 4 + 1)
    else => Sim.below(most + 1)
  })
}

pub fn any_price() -> Price { Money.units(any_amount(9999)) }

fn any_limit(most: Int) -> Limit {
  if Sim.below(6) == 0 { :unlimited } else { :up_to(any_amount(most)) }
}

fn any_metering(most: Int) -> Metering {
  if Sim.below(3) == 0 { :unlimited } else { :metered(any_amount(most), any_price()) }
}

fn any_rollover(most: Int) -> Rollover? {
  if Sim.below(3) == 0 { return none }
  Rollover {
    cycles: sim.one_of([u32(1), 1, 2, 2, 3, 5, u32.max_value()]),
    order: sim.one_of(planfit.DrawOrder.all),
    cap: if Sim.below(2) == 0 { :unlimited } else { any_limit(most) },
  }
}

fn any_top_up(most: Int) -> TopUp? {
  if Sim.below(2) == 0 { return none }
  data = max(1, any_amount(sim.one_of([most, most / 10])))
  TopUp { data, price: any_price(), per_cycle: any_limit(sim.one_of([4, most])) }
}

fn any_day_pass(most: Int) -> DayPass? {
  data = any_limit(sim.one_of([most, most / 10]))
  if Sim.below(2) == 0 or data == :up_to(0) { return none }
  DayPass { data, price: any_price(), per_cycle: any_limit(sim.one_of([4, 31])) }
}

fn any_roaming(most: Int) -> Roaming? {
  if Sim.below(4) == 0 { return none }
  Roaming {
    daily_fee: any_price(),
    max_daily_fees: any_limit(sim.one_of([4, 60])),
    fair_use: any_limit(sim.one_of([most, most / 4])),
    travel_top_up: any_top_up(sim.one_of([most, most / 4])),
    minutes: if Sim.below(2) == 0 { :as_at_home } else { :charged(any_price()) },
    texts: if Sim.below(2) == 0 { :as_at_home } else { :charged(any_price()) },
  }
}

fn any_intro_offer() -> IntroOffer? {
  if Sim.below(2) == 0 { return none }
  cycles = sim.one_of([u32(1), 1, 2, 3, 4, 7, 24, u32.max_value()])
  IntroOffer { monthly_fee: any_price(), cycles }
}

pub fn any_plan(most: Int) -> Plan {
  Plan {
    name: "Generated",
    monthly_fee: any_price(),
    intro_offer: any_intro_offer(),
    extra_line_fee: any_price(),
    max_lines: any_limit(5),
    joining_fee: any_price(),
    is_closed: Sim.below(4) == 0,
    data: any_limit(most),
    rollover: any_rollover(most),
    top_up: any_top_up(most),
    day_pass: any_day_pass(most),
    minutes: any_metering(most),
    texts: any_metering(most),
    roaming: any_roaming(most),
  }
}

// Splits a cycle's totals among records on random days, or on every day.
pub fn any_usage(days: [plain.Day], most: Int) -> List<Usage> {
  var data = any_amount(most), minutes = any_amount(most), texts = any_amount(most)
  var usage = List<Usage>()
  count = sim.one_of([1, 4, 12, 40, days.size])
  for left in reverse 1..=count {
    record = Usage {
      date: if count == days.size { days[left - 1].date } else { sim.one_of(days).date },
      data: any_share(data, left),
      minutes: any_share(minutes, left),
      texts: any_share(texts, left),
    }

    data -= record.data
    minutes -= record.minutes
    texts -= record.texts
    usage.push(record)
  }

  usage
}

fn any_share(total: u32, parts: Int) -> u32 {
  if parts == 1 { total } else { any_amount(min(Int(total), Int(total) * 4 / parts + 1)) }
}

pub fn any_case(scale: Scale, most_cycles: Int = 8) -> Case {
  billing_day = sim.one_of([1, 17, 30, 31])
  month = sim.one_of(["2023-11", "2024-01", "2025-12", "2026-02", "2026-06"])
  first_day = date("{month}-01").with_day(billing_day)
  cycle_count = 1 + Sim.below(most_cycles)
  days = plain.calendar(first_day, cycle_count, [], billing_day)
  Case {
    first_day,
    billing_day,
    cycle_count,
    usage: days.flat_map(cycle => any_usage(cycle, scale.most)),
    lines: u32(1 + Sim.below(4)),
    // These fill part of a group of lanes, all of one, and more than one.
    plans: List.filled_by(sim.one_of([1, 3, 16, 17, 35]), _ => any_plan(scale.most)),
  }
}

// Saved data lasts for up to three years, and the history is long enough to see it expire.
pub fn any_long_case(scale: Scale) -> Case {
  var case = any_case(scale, most_cycles: 60)
  for edit plan in case.plans {
    if edit plan.rollover is some(rollover) { rollover.cycles = u32(1 + Sim.below(36)) }
  }

  case
}

// Each bank can just about fill a lane, and takes in several times that over the history. No plan
// has top-ups, since too many of those would take its whole group out of the lanes.
pub fn any_hoarding_case() -> Case {
  var case = any_case(sim.one_of([Scale.real, :full]), most_cycles: 60)
  for edit plan in case.plans {
    cycles = u32(1 + Sim.below(20))
    plan.data = :up_to(u32.max_value() / cycles + u32(cycles > 1 and Sim.below(50) == 0))
    plan.rollover = Rollover { cycles, order: sim.one_of(planfit.DrawOrder.all) }
    plan.top_up = none
  }

  // Nor are there minutes or texts, for the same reason.
  case.usage = case.usage.map(record => Usage { date: record.date, data: record.data })
  case
}

// The same household, with some or all of its records from abroad.
pub fn Case.abroad(self) -> Case {
  var case = copy self
  in_eight = sim.one_of([1, 4, 7, 8])
  for edit record in case.usage {
    if Sim.below(8) < in_eight { record.line_abroad = sim.one_of([u8(1), 1, 2, 32]) }
  }

  case
}

// The same case with two more plans. One that's listed twice makes a tie, and so may one that
// differs only in its data.
pub fn Case.with_ties(self, scale: Scale) -> Case {
  var case = copy self
  case.plans.push(sim.one_of(case.plans))
  case.plans.push(Plan { ..sim.one_of(case.plans), data: any_limit(scale.most) })
  case
}

pub fn Case.replay(self) -> planfit.Comparison {
  Catalog.new(@plans)
    .replay(History.new(@first_day, @cycle_count, @usage, @billing_day, all_time), @lines)
}

pub fn Case.plain_cycles(self) -> List<List<plain.Day>> {
  plain.calendar(@first_day, @cycle_count, @usage, @billing_day)
}

// The last days of the history's cycles, and of the next five.
pub fn Case.last_days(self) -> List<Date> {
  plain.calendar(@first_day, @cycle_count + 5, [], @billing_day)
    .map(days => days[days.size - 1].date)
}

// Returns saved data that the plan accepts, which often reaches its cap.
pub fn any_saved(plan: Plan, last_days: [Date], most: Int) -> List<SavedAmount> {
  var saved = List<SavedAmount>()
  rollover = plan.rollover else return saved
  for _ in 0..Sim.below(6) {
    held = saved.sum(amount => Int(amount.data))
    room = if rollover.cap is :up_to(cap) { cap - held } else { most }
    last_day = sim.one_of(last_days.first_items(rollover.cycles))
    saved.push(SavedAmount { data: any_amount(room), last_day })
    if plain.saved_fault(plan, saved, last_days) is not none { _ = saved.pop() }
  }

  saved
}

// Returns none of the plan's offer, all of it, or a part that may outlast the history.
pub fn any_cycles_left(plan: Plan) -> u32 {
  cycles = plan.intro_offer?.cycles else 0
  any_amount(sim.one_of([cycles, min(cycles, 9)]))
}

// Returns a limit that this outcome just meets, or just misses.
pub fn any_slow_limit(outcome: Outcome) -> planfit.SlowLimit {
  if Sim.below(2) == 0 { return :in_total(max(0, outcome.slow_days - Sim.below(2))) }
  :per_cycle(max(0, outcome.most_slow_days_in_a_cycle - Sim.below(2)))
}
