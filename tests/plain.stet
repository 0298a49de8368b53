// The plain version: one plan at a time, a day at a time. It says what the bills should be, so it
// shares only types with the package, and must never call the package's code.

import planfit { Bill, Charge, DataUse, Limit, Metering, Outcome, Plan, Price, SavedData, Usage }
import planfit { Advice, HistoryError, SavedAmount, SavedDataError, SlowLimit, TopUp }
import planfit { MeteringAbroad }
import time { Date }

// The amounts count all of the day's use, and `abroad` has its records from abroad.
pub data Day {
  date: Date,
  data: Int = 0,
  minutes: Int = 0,
  texts: Int = 0,
  abroad: List<Usage> = [],
}

// Data that was saved in one cycle.
data Bucket { left: Int, last_cycle: Int }

// Returns the days of each billing cycle.
pub fn calendar(
  first_day: Date,
  cycle_count: Int,
  usage: [Usage],
  billing_day: Int,
) -> List<List<Day>> {
  var days = Map<Date, Day>()
  for record in usage {
    edit day = days.get_or_insert(record.date, Day { date: record.date })
    day.data += record.data
    day.minutes += record.minutes
    day.texts += record.texts
    if record.line_abroad is not none { day.abroad.push(record) }
  }

  List.filled_by(cycle_count, cycle => {
    start = first_day.plus_months(cycle)?.with_day(billing_day) else panic("the cycle has a start")
    end = first_day.plus_months(cycle + 1)?.with_day(billing_day) else panic("the cycle has an end")
    start.through(end).filter(date => date != end).map(date => days.get(date) else Day { date })
  })
}

// Returns what's wrong with the first record that doesn't go into its cycle, or else with the
// day that the records cover.
pub fn fault(
  first_day: Date,
  cycle_count: Int,
  usage: [Usage],
  billing_day: Int,
  covered_through: Date,
) -> HistoryError? {
  cycles = calendar(first_day, cycle_count, [], billing_day)
  var totals = cycles.map(days => Day { date: days[0].date })
  for at, record in usage {
    cycle = cycles.find_where(days => days.any(day => day.date == record.date))
      else return :outside_cycles(at)
    edit total = totals[cycle]
    total.data += record.data
    total.minutes += record.minutes
    total.texts += record.texts
    if max(total.data, max(total.minutes, total.texts)) > u32.max_value() {
      return :too_much_use(at)
    }
  }

  if cycles.flatten().any(day => day.date > covered_through) { return :unfinished_cycle }
  none
}

// Returns what's wrong with the first entry at which saved data goes wrong. `last_days` are those
// of the household's cycles, as far as any entry's.
pub fn saved_fault(plan: Plan, saved: [SavedAmount], last_days: [Date]) -> SavedDataError? {
  for at, amount in saved {
    rollover = plan.rollover else return :plan_saves_nothing(at)
    if plan.data == :unlimited { return :plan_saves_nothing(at) }
    if not last_days.first_items(rollover.cycles).has(amount.last_day) {
      return :wrong_last_day(at)
    }

    so_far = saved[..at + 1]
    same_day = so_far.filter(other => other.last_day == amount.last_day)
    if same_day.sum(other => Int(other.data)) > u32.max_value() { return :too_much_for_one_day(at) }
    if so_far.sum(other => Int(other.data)) > amount_of(rollover.cap) { return :over_cap(at) }
  }

  none
}

// Returns the bills of a household that joins the plan.
pub fn bills(plan: Plan, lines: Int, cycles: [List<Day>]) -> List<Bill> {
  var all = List<Bill>(), buckets = List<Bucket>()
  for cycle, days in cycles {
    all.push(
      bill(plan, lines, cycle, days, edit buckets, offer_cycles: plan.intro_offer?.cycles else 0)
    )
  }

  all
}

// Returns those of one that was already on it.
pub fn staying_bills(
  plan: Plan,
  lines: Int,
  cycles: [List<Day>],
  saved: [SavedAmount],
  offer_cycles_left: Int,
) -> List<Bill> {
  var all = List<Bill>()
  var buckets = saved.sorted_by(amount => amount.last_day).map(amount => {
    last_cycle = cycles.find_where(days => days[days.size - 1].date == amount.last_day)
    Bucket { left: amount.data, last_cycle: last_cycle else Int.max_value() }
  })

  for cycle, days in cycles {
    all.push(bill(plan, lines, cycle, days, edit buckets, offer_cycles: offer_cycles_left))
  }

  all
}

pub fn outcome(all: [Bill]) -> Outcome {
  slow_days = all.map(item => item.slow_days.size)
  Outcome {
    total: all.sum(item => item.total),
    slow_days: slow_days.sum(),
    most_slow_days_in_a_cycle: slow_days.max() else 0,
  }
}

// One plan, with the bills that a household would have had on it.
pub data BilledPlan { plan: Plan, bills: List<Bill> }

pub fn cheapest(
  catalog: [BilledPlan],
  lines: Int,
  limit: SlowLimit,
  except: Size? = none,
) -> Size? {
  var open = List<Size>()
  for at, billed in catalog {
    if except != at and not billed.plan.is_closed and billed.fits(lines, limit) { open.push(at) }
  }

  open.sort_by(at => {
    (catalog[at].total() + catalog[at].plan.joining_fee, outcome(catalog[at].bills).slow_days, at)
  })

  try open.first()
}

pub fn advice(
  catalog: [BilledPlan],
  lines: Int,
  current: Size,
  staying: BilledPlan,
  leaving_fee: Price,
  limit: SlowLimit,
) -> Advice {
  can_stay = staying.fits(lines, limit)
  best = cheapest(catalog, lines, limit, except: current)
    else return if can_stay { :stay } else { :nothing_fits }
  cost = leaving_fee + catalog[best].plan.joining_fee + catalog[best].total()
  is_temporary = catalog[best].usual_total() > staying.usual_total()
  if cost < staying.total() { return :switch(best, staying.total() - cost, is_temporary) }
  if can_stay { :stay } else { :no_saving(best) }
}

fn BilledPlan.total(self) -> Price { outcome(@bills).total }

fn BilledPlan.usual_total(self) -> Price {
  @bills.sum(item => item.total - item.monthly_fee + @plan.monthly_fee)
}

fn BilledPlan.fits(self, lines: Int, limit: SlowLimit) -> Bool {
  is_served = @bills.all(item => {
    (item.data.not_served, item.minutes_not_served, item.texts_not_served) == (0, 0, 0)
  })

  is_served and lines <= amount_of(@plan.max_lines) and match limit {
    :per_cycle(days) => @bills.all(item => item.slow_days.size <= days)
    :in_total(days) => @bills.sum(item => item.slow_days.size) <= days
  }
}

fn bill(
  plan: Plan,
  lines: Int,
  cycle: Int,
  days: [Day],
  edit buckets: List<Bucket>,
  offer_cycles: Int,
) -> Bill {
  var allowance = amount_of(plan.data), data = DataUse {}, slow_days = List<Date>()
  var top_ups = Charge {}, top_up_left = 0, day_passes = Charge {}
  var fair_use_left = amount_of(plan.roaming?.fair_use else :up_to(0))
  var travel_top_ups = Charge {}, travel_left = 0, daily_fees = Charge {}
  for day in days {
    var past_fair_use = day.abroad.sum(record => Int(record.data))
    var wanted = day.data - past_fair_use
    wanted += draw(edit past_fair_use, edit fair_use_left)

    if plan.roaming is some(roaming) {
      for _ in Set.of(day.abroad.filter(is_use).filter_map(record => record.line_abroad)) {
        if daily_fees.count < amount_of(roaming.max_daily_fees) {
          daily_fees = charge(daily_fees.count + 1, roaming.daily_fee)
        }
      }

      buy(roaming.travel_top_up, past_fair_use, edit travel_top_ups, edit travel_left)
      data.from_travel_top_ups += draw(edit past_fair_use, edit travel_left)
      data.slowed_past_fair_use += u32(past_fair_use)
      if past_fair_use > 0 { slow_days.push(day.date) }
    } else {
      data.not_served += u32(past_fair_use)
    }

    if plan.rollover?.order == :allowance_first {
      data.from_allowance += draw(edit wanted, edit allowance)
    }

    for edit bucket in buckets {
      if wanted == 0 { break }
      data.from_saved += draw(edit wanted, edit bucket.left)
    }

    data.from_allowance += draw(edit wanted, edit allowance)

    buy(plan.top_up, wanted, edit top_ups, edit top_up_left)
    data.from_top_ups += draw(edit wanted, edit top_up_left)

    if plan.day_pass is some(pass) and wanted > 0 and day_passes.count < amount_of(pass.per_cycle) {
      day_passes = charge(day_passes.count + 1, pass.price)
      var pass_left = amount_of(pass.data)
      data.from_day_passes += draw(edit wanted, edit pass_left)
    }

    if wanted > 0 {
      data.slowed += u32(wanted)
      slow_days.push_unique(day.date)
    }
  }

  extra_lines = charge(lines - 1, plan.extra_line_fee)
  abroad = days.flat_map(day => day.abroad)
  minutes = meter(
    plan.minutes,
    plan.roaming?.minutes,
    days.sum(day => day.minutes),
    abroad.sum(record => Int(record.minutes)),
  )
  texts = meter(
    plan.texts,
    plan.roaming?.texts,
    days.sum(day => day.texts),
    abroad.sum(record => Int(record.texts)),
  )
  charges = [
    extra_lines,
    top_ups,
    day_passes,
    minutes.extra,
    texts.extra,
    daily_fees,
    travel_top_ups,
    minutes.abroad,
    texts.abroad,
  ]

  var monthly_fee = plan.monthly_fee, is_introductory = false
  if plan.intro_offer is some(offer) and cycle < offer_cycles {
    (monthly_fee, is_introductory) = (offer.monthly_fee, true)
  }

  Bill {
    first_day: days[0].date,
    last_day: days[days.size - 1].date,
    monthly_fee,
    is_introductory,
    extra_lines,
    top_ups,
    day_passes,
    extra_minutes: minutes.extra,
    extra_texts: texts.extra,
    daily_fees,
    travel_top_ups,
    minutes_abroad: minutes.abroad,
    texts_abroad: texts.abroad,
    total: monthly_fee + charges.sum(item => item.cost),
    included_minutes: minutes.included,
    included_texts: texts.included,
    minutes_not_served: minutes.not_served,
    texts_not_served: texts.not_served,
    data,
    saved: roll_over(plan, cycle, allowance, edit buckets),
    slow_days,
  }
}

// Buys as few top-ups as bring what's left of them up to what's wanted, or as many as are allowed.
fn buy(for_sale: TopUp?, wanted: Int, edit top_ups: Charge, edit left: Int) {
  if for_sale is some(top_up) and wanted > left {
    needed = (wanted - left).ceil_div(top_up.data)
    bought = min(needed, amount_of(top_up.per_cycle) - top_ups.count)
    top_ups = charge(top_ups.count + bought, top_up.price)
    left += bought * top_up.data
  }
}

fn roll_over(plan: Plan, cycle: Int, unused: Int, edit buckets: List<Bucket>) -> SavedData {
  rollover = plan.rollover else return SavedData {}
  if plan.data == :unlimited { return SavedData {} }

  expired = buckets.sum(bucket => if bucket.last_cycle == cycle { bucket.left } else { 0 })
  buckets.retain(bucket => bucket.last_cycle > cycle and bucket.left > 0)
  kept = buckets.sum(bucket => bucket.left)
  added = min(unused, amount_of(rollover.cap) - kept)
  buckets.push(Bucket { left: added, last_cycle: cycle + rollover.cycles })
  SavedData { expired: u32(expired), added: u32(added), balance: kept + added }
}

fn amount_of(limit: Limit) -> Int {
  match limit {
    :unlimited => Int.max_value()
    :up_to(amount) => amount
  }
}

// Meets as much of what's wanted as the source can, and returns how much that was.
fn draw(edit wanted: Int, edit source: Int) -> u32 {
  drawn = min(wanted, source)
  wanted -= drawn
  source -= drawn
  u32(drawn)
}

// The headings of a cycle's minutes or texts.
data Metered {
  included: u32 = 0,
  extra: Charge = Charge {},
  abroad: Charge = Charge {},
  not_served: u32 = 0,
}

fn meter(metering: Metering, roaming: MeteringAbroad?, all: Int, abroad: Int) -> Metered {
  var metered = Metered {}, used = all - abroad
  match roaming {
    none => metered.not_served = u32(abroad)
    some(:as_at_home) => used += abroad
    some(:charged(price)) => metered.abroad = charge(abroad, price)
  }

  (metered.included, metered.extra) = match metering {
    :metered(included, price) if used > included => (included, charge(used - included, price))
    else => (u32(used), Charge {})
  }

  metered
}

fn is_use(record: Usage) -> Bool { (record.data, record.minutes, record.texts) != (0, 0, 0) }

fn charge(count: Int, price: Price) -> Charge { Charge { count: u32(count), cost: price * count } }
