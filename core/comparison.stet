// Replays a history through a catalog of plans.

part advice

import ./bill { Bill }
import ./billing
import ./history { Calendar, History }
import ./lanes { Lanes }
import ./outcome { Outcome }
import ./plan { Plan }
import ./terms { Terms }
import ./units { LineCount, Money, Price }

// Plans that are packed into lanes. Make one once, and replay any number of households through it.
// A plan is always referred to by its position in the list that was given to `new`.
pub type Catalog { plans: Frozen<List<Terms>>, lanes: Lanes }

pub type Comparison {
  // One for each plan, in the catalog's order.
  pub readonly outcomes: List<Outcome>,
  plans: Frozen<List<Terms>>,
  lines: LineCount,
  calendar: Frozen<Calendar>,
} where outcomes.size == plans.value.size
  claim @calendar.value.is_sound()

// A plan's bills add up to more than Money can hold.
pub data TotalTooLarge { plan: Size }

TotalTooLarge is Shown {
  fn text(self) -> Text {
    "the bills of plan {@plan} add up to more than {Int.max_value()} cents"
  }
}

pub fn Catalog.new(plans: [Plan]) -> Catalog {
  all_terms = plans.map(Terms.of)
  Catalog { lanes: Lanes.new(all_terms), plans: Frozen.of(all_terms) }
}

// Works out what every plan would have cost a household with this history and this many lines.
pub fn Catalog.replay(self, history: History, lines: LineCount) -> Comparison fails TotalTooLarge {
  cycles = history.calendar.cycles
  var outcomes =
    List.filled(@plans.size, Outcome { total: 0, slow_days: 0, most_slow_days_in_a_cycle: 0 })
  var too_large: Size? = none
  for unpriced in @lanes.replay(cycles, lines, edit outcomes) {
    plan = unpriced.plan
    terms = @plans.value[plan]
    counts = unpriced.counts else billing.count(terms, cycles)
    match counts.price(terms, cycles.size, lines) {
      some(outcome) => outcomes[plan] = outcome
      none => too_large = min(plan, too_large else plan)
    }
  }

  if too_large is some(plan) { fail TotalTooLarge { plan } }
  Comparison { outcomes, plans: @plans, lines, calendar: history.calendar }
}

// Returns a plan's itemized bills, one for each cycle.
pub fn Comparison.bills(self, plan: Size) -> List<Bill> {
  require plan < @outcomes.size

  billing.bills(@plans.value[plan], @calendar.value, @lines)
}
