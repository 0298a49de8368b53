// Replays a history on a household's current plan, with the data that it had already saved.

part of comparison

// What a household would have had by staying on its plan.
pub type Staying {
  pub readonly outcome: Outcome,
  terms: Terms,
  // The saved data that it started with, by the cycle that it ends with.
  brought: List<Kilobytes>,
  lines: LineCount,
  calendar: Frozen<Calendar>,
}

// Works out the `current` plan for a household that held `saved` on it as the history began. That
// can cost more than joining with none, since it may fill the cap and then expire.
pub fn Comparison.staying(self, current: Size, saved: [SavedAmount]) -> Staying
    fails SavedDataError | TotalTooLarge {
  require current < @outcomes.size

  terms = @plans.value[current]
  cycles = @calendar.value.cycles
  brought = by_last_cycle(saved, terms, @calendar.value.schedule)
  outcome = if saved.is_empty() {
    @outcomes[current]
  } else {
    billing.count(terms, cycles, brought).price(terms, cycles.size, @lines)
      else fail TotalTooLarge { plan: current }
  }

  Staying { outcome, terms, brought, lines: @lines, calendar: @calendar }
}

// Returns the itemized bills of staying, one for each cycle.
pub fn Staying.bills(self) -> List<Bill> {
  billing.bills(@terms, @calendar.value, @lines, @brought)
}
