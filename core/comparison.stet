// Replays a history through a catalog of plans, and prices what the lanes counted.

part advice

import masks
import time { Date }
import ./bill { Bill, Charge, DataUse, SavedData }
import ./history { Cycle, History }
import ./lanes { Group, Lane, Tally, Totals, width }
import ./plan { Plan }
import ./units { LineCount, Money, Price }

// A plan, and the lane that runs it.
type Entry { plan: Plan, group: Size, lane: Lane }

// Plans that are packed into lanes. Make one once, and replay any number of households through it.
// A plan is always referred to by its position in the list that was given to `new`.
pub type Catalog { entries: Frozen<List<Entry>>, groups: List<Group> }

// What a plan would have come to over the whole history.
pub data Outcome { total: Price, slow_days: Size, most_slow_days_in_a_cycle: Size }

pub type Comparison {
  // One for each plan, in the catalog's order.
  pub readonly outcomes: List<Outcome>,
  entries: Frozen<List<Entry>>,
  lines: LineCount,
  cycles: Frozen<List<Cycle>>,
  // All of the first group's cycles, and then the next group's.
  tallies: List<Tally>,
} where outcomes.size == entries.value.size

// A plan's bills add up to more than Money can hold.
pub data TotalTooLarge { plan: Size }

TotalTooLarge is Shown {
  fn text(self) -> Text {
    "the bills of plan {@plan} add up to more than {Int.max_value()} cents"
  }
}

pub fn Catalog.new(plans: [Plan]) -> Catalog {
  var entries = plans.map(plan => Entry { plan, group: 0, lane: 0 })
  var groups = List.filled(plans.size.ceil_div(width), Group.new())
  order = List.filled_by(plans.size, at => at).sorted_by(at => lanes.grouping_key(plans[at]))
  for rank, at in order {
    edit entry = entries[at]
    entry.group = rank / width
    entry.lane = rank % width
    groups[entry.group].set(entry.lane, entry.plan)
  }

  Catalog { entries: Frozen.of(entries), groups }
}

// Works out what every plan would have cost a household with this history and this many lines.
pub fn Catalog.replay(self, history: History, lines: LineCount) -> Comparison fails TotalTooLarge {
  cycles = history.cycles.value
  var tallies = List<Tally>(), totals = List<Totals>()
  tallies.reserve(@groups.size * cycles.size)
  totals.reserve(@groups.size)
  for group in @groups { totals.push(group.replay(cycles, edit tallies)) }

  var outcomes = List<Outcome>()
  outcomes.reserve(@entries.size)
  for at, entry in @entries.value {
    counted = totals[entry.group]
    total = entry.total_cost(counted, cycles.size, lines) else fail TotalTooLarge { plan: at }
    outcomes.push(Outcome {
      total,
      slow_days: counted.slow_days[entry.lane],
      most_slow_days_in_a_cycle: counted.most_slow_days[entry.lane],
    })
  }

  Comparison { outcomes, entries: @entries, lines, cycles: history.cycles, tallies }
}

// Nothing on a bill is rounded, so pricing the totals gives the sum of the bills.
fn Entry.total_cost(self, totals: Totals, cycle_count: Size, lines: LineCount) -> Money? {
  cents = cents_for(cycle_count, @plan.monthly_fee)
    + cents_for(cycle_count * (lines - 1), @plan.extra_line_fee)
    + cents_for(totals.top_ups[@lane], @plan.top_up_price())
    + cents_for(totals.day_passes[@lane], @plan.day_pass_price())
    + cents_for(totals.extra_minutes[@lane], @plan.minutes.price())
    + cents_for(totals.extra_texts[@lane], @plan.texts.price())
  Money.units(try Int.of(cents))
}

fn cents_for(count: Size, price: Price) -> i128 { i128(count) * i128(price.units) }

// Returns a plan's itemized bills, one for each cycle.
pub fn Comparison.bills(self, plan: Size) -> List<Bill> {
  require plan < @outcomes.size

  entry = @entries.value[plan]
  first = entry.group * @cycles.size
  var bills = List<Bill>()
  bills.reserve(@cycles.size)
  for at, cycle in @cycles.value {
    saved_before = bills.last()?.saved.balance else 0
    bills.push(entry.bill(cycle, @tallies[first + at], @lines, saved_before))
  }

  bills
}

// No charge can overflow, since `replay` found that they all fit in the plan's total.
fn Entry.bill(self, cycle: Cycle, tally: Tally, lines: LineCount, saved_before: Size) -> Bill {
  extra_lines = charge(lines - 1, @plan.extra_line_fee)
  top_ups = charge(tally.top_ups[@lane], @plan.top_up_price())
  day_passes = charge(tally.day_passes[@lane], @plan.day_pass_price())
  extra_minutes = charge(tally.extra_minutes[@lane], @plan.minutes.price())
  extra_texts = charge(tally.extra_texts[@lane], @plan.texts.price())
  extras = extra_lines.cost + top_ups.cost + day_passes.cost + extra_minutes.cost + extra_texts.cost

  from_saved = tally.from_saved[@lane]
  expired = tally.expired[@lane]
  added = tally.newly_saved[@lane]

  Bill {
    first_day: cycle.first_day,
    last_day: cycle.last_day,
    monthly_fee: @plan.monthly_fee,
    extra_lines,
    top_ups,
    day_passes,
    extra_minutes,
    extra_texts,
    total: @plan.monthly_fee + extras,
    included_minutes: cycle.minutes - extra_minutes.count,
    included_texts: cycle.texts - extra_texts.count,
    data: DataUse {
      from_saved,
      from_allowance: tally.from_allowance[@lane],
      from_top_ups: tally.from_top_ups[@lane],
      from_day_passes: tally.from_day_passes[@lane],
      slowed: tally.slowed[@lane],
    },
    saved: SavedData { expired, added, balance: saved_before - from_saved - expired + added },
    slow_days: dates_in(tally.slow_days[@lane], cycle),
  }
}

fn charge(count: u32, price: Price) -> Charge { Charge { count, cost: price * count } }

fn dates_in(day_bits: u32, cycle: Cycle) -> List<Date> {
  var dates = List<Date>(), rest = u64(day_bits)
  dates.reserve(day_bits.count_ones())
  while rest != 0 {
    decreases rest

    dates.push(cycle.date_of(masks.first_set_bit(rest)))
    rest = masks.clear_first_set_bit(rest)
  }

  dates.reverse()
  dates
}
