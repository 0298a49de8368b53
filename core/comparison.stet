// Replays a history through a catalog of plans.

part advice, staying

import ./bill { Bill }
import ./billing
import ./brought {
  SavedAmount, SavedDataError, by_last_cycle, is_allowed, is_sorted_into, last_days_are_kept,
}
import ./history { Calendar, History }
import ./lanes { Lanes }
import ./model { Run }
import ./outcome { Outcome, is_outcome_of, repriced, repriced_cents }
import ./plan { Plan }
import ./rules
import ./terms { Terms }
import ./units { Kilobytes, LineCount, Money, Price }

// Plans that are packed into lanes. Make one once, and replay any number of households through it.
// A plan is always referred to by its position in the list that was given to `new`.
pub type Catalog {
  plans: Frozen<List<Terms>>,
  lanes: Lanes,
  // The caller's own plans, which only claims read.
  given: ProofOnly<List<Plan>>,
}
  claim are_terms_of(@plans.value, @given) and @lanes.are_of(@plans.value)

pub type Comparison {
  // One for each plan, in the catalog's order.
  pub readonly outcomes: List<Outcome>,
  plans: Frozen<List<Terms>>,
  lines: LineCount,
  calendar: Frozen<Calendar>,
  given: ProofOnly<List<Plan>>,
} where outcomes.size == plans.value.size
  claim are_terms_of(@plans.value, @given) and @calendar.value.is_sound()
  claim @calendar.value.keeps_its_schedule()
  claim every plan, outcome in @outcomes {
    is_outcome_of(
      outcome,
      Run { terms: @plans.value[plan], cycles: @calendar.value.cycles },
      @lines,
    )
  }

spec fn are_terms_of(all_terms: [Terms], plans: [Plan]) -> Bool {
  all_terms.size == plans.size and every at, terms in all_terms { terms.are_of(plans[at]) }
}

// A plan's bills add up to more than Money can hold.
pub data TotalTooLarge { plan: Size }

TotalTooLarge is Shown {
  fn text(self) -> Text {
    "the bills of plan {@plan} add up to more than {Int.max_value()} cents"
  }
}

pub fn Catalog.new(plans: [Plan]) -> Catalog {
  claim result.given == plans

  all_terms = plans.map(Terms.of)
  Catalog { lanes: Lanes.new(all_terms), plans: Frozen.of(all_terms), given: proof_only(plans) }
}

// Works out what every plan would have cost a household with this history and this many lines.
pub fn Catalog.replay(self, history: History, lines: LineCount) -> Comparison fails TotalTooLarge {
  // A comparison is of the caller's own plans, lines and history.
  claim if succeeds {
    result.given == @given
      and result.lines == lines
      and result.calendar.value == history.calendar.value
  }

  // It only fails for a plan whose bills really do come to that much.
  claim if fails TotalTooLarge { plan } {
    plan < @given.size and @cents_for(plan, history, lines) > Int.max_value()
  }

  cycles = history.calendar.cycles
  var outcomes =
    List.filled(@plans.size, Outcome { total: 0, slow_days: 0, most_slow_days_in_a_cycle: 0 })
  var too_large: Size? = none
  left_out = @lanes.replay(
    cycles,
    history.calendar.was_abroad,
    lines,
    edit outcomes,
    proof_only(@plans.value),
  )
  for at, unpriced in left_out {
    invariant match too_large {
      some(costly) => costly < @plans.size and @cents_for(costly, history, lines) > Int.max_value()
      none => every other, outcome in outcomes {
        is_outcome_of(outcome, Run { terms: @plans.value[other], cycles }, lines)
          or any later in at..left_out.size { left_out[later].plan == other }
      }
    }

    plan = unpriced.plan
    terms = @plans.value[plan]
    counts = unpriced.counts else billing.count(terms, cycles, brought: [])
    match counts.price(terms, cycles.size, lines) {
      some(outcome) => outcomes[plan] = outcome
      none => too_large = min(plan, too_large else plan)
    }
  }

  if too_large is some(plan) { fail TotalTooLarge { plan } }
  Comparison { outcomes, plans: @plans, lines, calendar: history.calendar, given: @given }
}

spec fn Catalog.cents_for(self, plan: Int, history: History, lines: Int) -> Int {
  require 0 <= plan < @plans.value.size

  Run { terms: @plans.value[plan], cycles: history.calendar.value.cycles }.cents(lines)
}

// Returns a plan's itemized bills, one for each cycle, for a household that joins it, and so
// starts with nothing saved.
pub fn Comparison.bills(self, plan: Size) -> List<Bill> {
  require plan < @outcomes.size

  spec given = @given[plan]
  spec cycles = @calendar.value.cycles
  claim result.size == cycles.size and rules.never_uses_expired_data(given, [], result)
  claim rules.have_all_use(result, cycles) and rules.add_up_to(result, @outcomes[plan])
  claim every n in 0..result.size { rules.hold_for_bill(given, [], result, n, cycles[n], @lines) }

  all = billing.bills(@plans.value[plan], @calendar.value, @lines, brought: [])
  proof billing.bills_keep_the_rules(given, [], all, @run(plan), @lines)
  proof billing.saved_data_is_in_date(given, [], all, @run(plan), @lines)
  proof billing.no_use_is_lost(all, @run(plan), @lines, all.size)
  proof billing.outcome_is_their_sum(@outcomes[plan], all, @run(plan), @lines)
  all
}

spec fn Comparison.run(self, plan: Int) -> Run {
  require 0 <= plan < @plans.value.size

  Run { terms: @plans.value[plan], cycles: @calendar.value.cycles }
}
