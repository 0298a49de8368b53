// Chooses a plan from a Comparison's outcomes.

part of comparison

// The most days at reduced speed that a household will put up with.
pub type SlowLimit = per_cycle(Size) | in_total(Size)

// A plan "fits" if it holds the household's lines, and stays within its limit on slow days.
pub type Advice =
  // This is the cheapest plan that fits, and it saves this much after both fees.
  | switch(plan: Size, savings: Money)
  // The current plan fits, and no switch to another that fits would save money.
  | stay
  // The current plan doesn't fit. This is the cheapest that does, but it wouldn't save money.
  | no_saving(plan: Size)
  // The current plan doesn't fit, and nor does any that's open.
  | nothing_fits

// The claims below are written in these terms, which the code doesn't use.
spec fn Comparison.meets_needs(self, plan: Int, limit: SlowLimit) -> Bool {
  0 <= plan < @outcomes.size
    and (@given[plan].max_lines is not :up_to(most) or @lines <= most)
    and (limit is not :per_cycle(each_cycle)
      or @outcomes[plan].most_slow_days_in_a_cycle <= each_cycle)
    and (limit is not :in_total(all_cycles) or @outcomes[plan].slow_days <= all_cycles)
}

spec fn Comparison.is_on_offer(self, plan: Int, limit: SlowLimit) -> Bool {
  @meets_needs(plan, limit) and not @given[plan].is_closed
}

spec fn Comparison.cents_if_joined(self, plan: Size) -> Int {
  require plan < @outcomes.size

  @outcomes[plan].total.units + @given[plan].joining_fee.units
}

// Plans rank by their cost, then by their slow days, and then by their place in the catalog.
spec fn Comparison.ranks_no_lower(self, plan: Size, other: Size) -> Bool {
  require plan < @outcomes.size, other < @outcomes.size

  extra_cents = @cents_if_joined(other) - @cents_if_joined(plan)
  extra_days = @outcomes[other].slow_days - @outcomes[plan].slow_days
  extra_cents > 0 or extra_cents == 0 and (extra_days > 0 or extra_days == 0 and plan <= other)
}

spec fn Comparison.is_best_offer(self, plan: Size, limit: SlowLimit) -> Bool {
  @is_on_offer(plan, limit) and every other in 0..@outcomes.size {
    if @is_on_offer(other, limit) { @ranks_no_lower(plan, other) }
  }
}

// Returns the cheapest open plan that fits, counting its joining fee. A tie goes to the one with
// fewer slow days in all, and then to the earliest.
pub fn Comparison.cheapest(self, limit: SlowLimit) -> Size? {
  claim match result {
    some(plan) => @is_best_offer(plan, limit)
    none => every plan in 0..@outcomes.size { not @is_on_offer(plan, limit) }
  }

  var best: Size? = none, best_cost = u64.max_value()
  for plan, outcome in @outcomes {
    invariant match best {
      some(rival) =>
        rival < plan and @is_on_offer(rival, limit) and best_cost == @cents_if_joined(rival)
      none => best_cost == u64.max_value()
    }

    // No offer so far beats the best. The prover can find this by itself, but it explains the loop.
    invariant every other in 0..plan {
      if @is_on_offer(other, limit) { best is some(rival) and @ranks_no_lower(rival, other) }
    }

    // Few plans pass both tests, so one branch on the two is easy to predict.
    if limit.allows(outcome) & (u64(outcome.total.units) <= best_cost) {
      terms = @plans.value[plan]
      cost = u64(outcome.total.units) + u64(terms.joining_fee.units)
      is_better = best is not some(rival)
        or (cost, outcome.slow_days) < (best_cost, @outcomes[rival].slow_days)
      if is_better and not terms.is_closed and @holds_lines(plan) {
        (best, best_cost) = (plan, cost)
      }
    }
  }

  best
}

// Says whether a household should leave its current plan, which would cost it `leaving_fee`.
pub fn Comparison.advise(self, current: Size, leaving_fee: Price, limit: SlowLimit) -> Advice {
  require current < @outcomes.size

  // Joining another plan only pays if it comes to less than this.
  spec break_even = @outcomes[current].total.units - leaving_fee.units

  // Nobody is told to make a switch that leaves them no better off, or too slow.
  claim if result is :switch(plan, savings) {
    plan != current and savings > 0 and @meets_needs(plan, limit)
  }

  // Nobody misses a switch that would pay.
  claim every plan in 0..@outcomes.size {
    if @is_on_offer(plan, limit) and @cents_if_joined(plan) < break_even { result is :switch(_, _) }
  }

  claim match result {
    :switch(plan, savings) =>
      @is_best_offer(plan, limit) and savings.units == break_even - @cents_if_joined(plan)
    :stay => @meets_needs(current, limit)
    :no_saving(plan) => not @meets_needs(current, limit) and @is_best_offer(plan, limit)
    :nothing_fits => not @meets_needs(current, limit)
      and every plan in 0..@outcomes.size { not @is_on_offer(plan, limit) }
  }

  best = @cheapest(limit)
  if best is some(plan) {
    cents_saved = i128(@outcomes[current].total.units) - leaving_fee.units - @joining_cost(plan)
    if cents_saved > 0 { return :switch(plan, Money.units(Int(cents_saved))) }
  }

  if @fits(current, limit) { return :stay }
  if best is some(plan) { :no_saving(plan) } else { :nothing_fits }
}

fn Comparison.fits(self, plan: Size, limit: SlowLimit) -> Bool {
  require plan < @outcomes.size

  @holds_lines(plan) and limit.allows(@outcomes[plan])
}

fn SlowLimit.allows(self, outcome: Outcome) -> Bool {
  match self {
    :per_cycle(days) => outcome.most_slow_days_in_a_cycle <= days
    :in_total(days) => outcome.slow_days <= days
  }
}

fn Comparison.holds_lines(self, plan: Size) -> Bool {
  require plan < @outcomes.size

  @plans.value[plan].max_lines is not :up_to(most) or @lines <= most
}

// Returns the cents that a newcomer would have paid, which may be more than Money holds.
fn Comparison.joining_cost(self, plan: Size) -> i128 {
  require plan < @outcomes.size

  i128(@outcomes[plan].total.units) + @plans.value[plan].joining_fee.units
}
