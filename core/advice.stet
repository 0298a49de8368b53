// Chooses a plan from a Comparison's outcomes.

part of comparison

// The most days at reduced speed that a household will put up with.
pub type SlowLimit = per_cycle(Size) | in_total(Size)

// A plan "fits" if it holds the household's lines, and stays within its limit on slow days.
pub type Advice =
  // This is the cheapest plan that fits, and it saves this much after both fees.
  | switch(plan: Size, savings: Money)
  // The current plan fits, and no switch to another that fits would save money.
  | stay
  // The current plan doesn't fit. This is the cheapest that does, but it wouldn't save money.
  | no_saving(plan: Size)
  // The current plan doesn't fit, and nor does any that's open.
  | nothing_fits

// The claims below are written in these terms, which the code doesn't use.
spec fn Comparison.meets_needs(self, plan: Int, limit: SlowLimit) -> Bool {
  0 <= plan < @outcomes.size
    and (@given[plan].max_lines is not :up_to(most) or @lines <= most)
    and (limit is not :per_cycle(each_cycle)
      or @outcomes[plan].most_slow_days_in_a_cycle <= each_cycle)
    and (limit is not :in_total(all_cycles) or @outcomes[plan].slow_days <= all_cycles)
}

spec fn Comparison.is_on_offer(self, plan: Int, limit: SlowLimit) -> Bool {
  @meets_needs(plan, limit) and not @given[plan].is_closed
}

spec fn Comparison.cents_if_joined(self, plan: Size) -> Int {
  require plan < @outcomes.size

  @outcomes[plan].total.units + @given[plan].joining_fee.units
}

spec fn Comparison.is_best_offer(self, plan: Size, limit: SlowLimit) -> Bool {
  @is_on_offer(plan, limit) and every other in 0..@outcomes.size {
    if @is_on_offer(other, limit) { @cents_if_joined(plan) <= @cents_if_joined(other) }
  }
}

// Returns the cheapest open plan that fits, counting its joining fee. The earliest wins a tie.
pub fn Comparison.cheapest(self, limit: SlowLimit) -> Size? {
  claim match result {
    some(plan) => @is_best_offer(plan, limit)
    none => every plan in 0..@outcomes.size { not @is_on_offer(plan, limit) }
  }

  claim if result is some(plan) {
    every earlier in 0..plan {
      if @is_on_offer(earlier, limit) { @cents_if_joined(plan) < @cents_if_joined(earlier) }
    }
  }

  // No plan costs this much, even with its joining fee.
  var best: Size? = none, best_cost = u64.max_value()
  for plan, outcome in @outcomes {
    invariant match best {
      some(rival) => @is_on_offer(rival, limit) and best_cost == @cents_if_joined(rival)
      none => best_cost == u64.max_value()
    }

    // No offer so far beats the best. The prover can find this by itself, but it explains the loop.
    invariant every other in 0..plan {
      if @is_on_offer(other, limit) { best is not none and best_cost <= @cents_if_joined(other) }
    }

    // Few plans pass both tests, so one branch on the two is easy to predict.
    if limit.allows(outcome) & (u64(outcome.total.units) < best_cost) {
      terms = @plans.value[plan]
      cost = u64(outcome.total.units) + u64(terms.joining_fee.units)
      if cost < best_cost and not terms.is_closed and @holds_lines(plan) {
        (best, best_cost) = (plan, cost)
      }
    }
  }

  best
}

// Says whether a household should leave its current plan, which would cost it `leaving_fee`.
pub fn Comparison.advise(self, current: Size, leaving_fee: Price, limit: SlowLimit) -> Advice {
  require current < @outcomes.size

  // Joining another plan only pays if it comes to less than this.
  spec break_even = @outcomes[current].total.units - leaving_fee.units

  // Nobody is told to make a switch that leaves them no better off, or too slow.
  claim if result is :switch(plan, savings) {
    plan != current and savings > 0 and @meets_needs(plan, limit)
  }

  // Nobody misses a switch that would pay.
  claim every plan in 0..@outcomes.size {
    if @is_on_offer(plan, limit) and @cents_if_joined(plan) < break_even { result is :switch(_, _) }
  }

  claim match result {
    :switch(plan, savings) =>
      @is_best_offer(plan, limit) and savings.units == break_even - @cents_if_joined(plan)
    :stay => @meets_needs(current, limit)
    :no_saving(plan) => not @meets_needs(current, limit) and @is_best_offer(plan, limit)
    :nothing_fits => not @meets_needs(current, limit)
      and every plan in 0..@outcomes.size { not @is_on_offer(plan, limit) }
  }

  best = @cheapest(limit)
  if best is some(plan) {
    cents_saved = i128(@outcomes[current].total.units) - leaving_fee.units - @joining_cost(plan)
    if cents_saved > 0 { return :switch(plan, Money.units(Int(cents_saved))) }
  }

  if @fits(current, limit) { return :stay }
  if best is some(plan) { :no_saving(plan) } else { :nothing_fits }
}

fn Comparison.fits(self, plan: Size, limit: SlowLimit) -> Bool {
  require plan < @outcomes.size

  @holds_lines(plan) and limit.allows(@outcomes[plan])
}

fn SlowLimit.allows(self, outcome: Outcome) -> Bool {
  match self {
    :per_cycle(days) => outcome.most_slow_days_in_a_cycle <= days
    :in_total(days) => outcome.slow_days <= days
  }
}

fn Comparison.holds_lines(self, plan: Size) -> Bool {
  require plan < @outcomes.size

  @plans.value[plan].max_lines is not :up_to(most) or @lines <= most
}

// Returns the cents that a newcomer would have paid, which may be more than Money holds.
fn Comparison.joining_cost(self, plan: Size) -> i128 {
  require plan < @outcomes.size

  i128(@outcomes[plan].total.units) + @plans.value[plan].joining_fee.units
}
