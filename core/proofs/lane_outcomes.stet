// Why each plan ends up with the model's outcome, or is handed back.

part of lanes

spec fn Totals.are_of(self, k: Int, run: Run) -> Bool {
  require 0 <= k < width

  count = run.cycles.size
  @has_tally(k, run.tally(count))
    and @extra_minutes[k] == run.extra_minutes(count)
    and @extra_texts[k] == run.extra_texts(count)
    and @charged(k) == run.charged(count)
}

spec fn Totals.charged(self, k: Int) -> Charged {
  require 0 <= k < width

  Charged {
    daily_fees: @daily_fees[k],
    top_ups: @travel_top_ups[k],
    minutes: @minutes_abroad[k],
    texts: @texts_abroad[k],
  }
}

// Whether a lane has its top-ups, and its passes and slow days if those were counted. If they
// weren't, its plan never ran out.
spec fn Totals.has_drawn(self, k: Int, run: Run, has_days: Bool) -> Bool {
  require 0 <= k < width

  tally = run.tally(run.cycles.size)
  @has_tally(k, if has_days { tally } else { Tally { top_ups: tally.top_ups } })
    and @charged(k) == Charged {}
    and (has_days
      or every cycle in run.cycles { cycle.data <= run.terms.allowance + run.terms.top_up_room })
}

spec fn Group.has_totals(self, totals: Totals, cycles: [Cycle]) -> Bool {
  require @terms.size == width

  every k in 0..width { totals.are_of(k, @run(k, cycles)) }
}

spec fn Group.is_from(self, catalog: [Terms]) -> Bool {
  @is_packed()
    and every k in 0..width { @plans[k] < catalog.size and @terms[k] == catalog[@plans[k]] }
}

// Whether the first `count` lanes have put their outcomes in, and changed no others.
spec fn Group.has_put(
  self,
  count: Int,
  outcomes: [Outcome],
  before: [Outcome],
  catalog: [Terms],
  cycles: [Cycle],
  lines: Int,
) -> Bool {
  count <= width
    and outcomes.size == before.size == catalog.size
    and every plan, outcome in outcomes {
      is_outcome_of(outcome, Run { terms: catalog[plan], cycles }, lines)
        or outcome == before[plan] and every k in 0..count { @plans[k] != plan }
    }
}

// Whether the plans of the first `count` lanes have been added to the list.
spec fn Group.has_listed(self, count: Int, unpriced: [Unpriced], before: [Unpriced]) -> Bool {
  count <= width
    and before.is_prefix_of(unpriced)
    and every k in 0..count { is_listed(@plans[k], unpriced) }
}

// The cycles past the end of a history add nothing.
proof fn padding_adds_nothing(run: Run, count: Int) {
  require are_in_order(run.cycles), count >= run.cycles.size
  claim run.tally(count) == run.tally(run.cycles.size)

  if count > run.cycles.size {
    padding_adds_nothing(run, count - 1)
    empty_cycle_adds_nothing(run, count - 1)
  }
}

proof fn light_use_buys_nothing(run: Run, count: Int) {
  require every cycle in run.cycles { cycle.data <= run.terms.allowance }
  claim run.tally(count).top_ups == 0

  if count > 0 {
    light_use_buys_nothing(run, count - 1)
    model.tally_steps(run, count - 1)
  }
}

proof fn empty_cycle_adds_nothing(run: Run, n: Int) {
  require are_in_order(run.cycles), n >= run.cycles.size
  claim run.tally(n + 1) == run.tally(n)

  model.no_shortfall_no_days(run.shortfall(n))
}
