// Replays a history through a catalog of plans, and prices what the lanes counted.

part advice

import ./bill { Bill }
import ./billing
import ./history { Cycle, History }
import ./lanes { Group, Lane, Totals, width }
import ./plan { Plan }
import ./terms { Terms }
import ./units { LineCount, Money, Price }

// A plan, and the lane that runs it.
type Entry { terms: Terms, group: Size, lane: Lane }

// Plans that are packed into lanes. Make one once, and replay any number of households through it.
// A plan is always referred to by its position in the list that was given to `new`.
pub type Catalog { entries: Frozen<List<Entry>>, groups: List<Group> }

// What a plan would have come to over the whole history.
pub data Outcome { total: Price, slow_days: Size, most_slow_days_in_a_cycle: Size }

pub type Comparison {
  // One for each plan, in the catalog's order.
  pub readonly outcomes: List<Outcome>,
  entries: Frozen<List<Entry>>,
  lines: LineCount,
  cycles: Frozen<List<Cycle>>,
} where outcomes.size == entries.value.size

// A plan's bills add up to more than Money can hold.
pub data TotalTooLarge { plan: Size }

TotalTooLarge is Shown {
  fn text(self) -> Text {
    "the bills of plan {@plan} add up to more than {Int.max_value()} cents"
  }
}

pub fn Catalog.new(plans: [Plan]) -> Catalog {
  var entries = plans.map(plan => Entry { terms: Terms.of(plan), group: 0, lane: 0 })
  var groups = List.filled(plans.size.ceil_div(width), Group.new())
  order =
    List.filled_by(plans.size, at => at).sorted_by(at => lanes.grouping_key(entries[at].terms))
  for rank, at in order {
    edit entry = entries[at]
    entry.group = rank / width
    entry.lane = rank % width
    groups[entry.group].set(entry.lane, entry.terms)
  }

  Catalog { entries: Frozen.of(entries), groups }
}

// Works out what every plan would have cost a household with this history and this many lines.
pub fn Catalog.replay(self, history: History, lines: LineCount) -> Comparison fails TotalTooLarge {
  cycles = history.cycles.value
  totals = @groups.map(group => group.replay(cycles))

  var outcomes = List<Outcome>()
  outcomes.reserve(@entries.size)
  for at, entry in @entries.value {
    counted = totals[entry.group]
    total = entry.total_cost(counted, cycles.size, lines) else fail TotalTooLarge { plan: at }
    outcomes.push(Outcome {
      total,
      slow_days: counted.slow_days[entry.lane],
      most_slow_days_in_a_cycle: counted.most_slow_days[entry.lane],
    })
  }

  Comparison { outcomes, entries: @entries, lines, cycles: history.cycles }
}

// Nothing on a bill is rounded, so pricing the totals gives the sum of the bills.
fn Entry.total_cost(self, totals: Totals, cycle_count: Size, lines: LineCount) -> Money? {
  cents = cents_for(cycle_count, @terms.monthly_fee)
    + cents_for(cycle_count * (lines - 1), @terms.extra_line_fee)
    + cents_for(totals.top_ups[@lane], @terms.top_up_price)
    + cents_for(totals.day_passes[@lane], @terms.pass_price)
    + cents_for(totals.extra_minutes[@lane], @terms.minute_price)
    + cents_for(totals.extra_texts[@lane], @terms.text_price)
  Money.units(try Int.of(cents))
}

fn cents_for(count: Size, price: Price) -> i128 { i128(count) * i128(price.units) }

// Returns a plan's itemized bills, one for each cycle.
pub fn Comparison.bills(self, plan: Size) -> List<Bill> {
  require plan < @outcomes.size

  billing.bills(@entries.value[plan].terms, @cycles.value, @lines)
}
