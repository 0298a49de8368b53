// Chooses a plan from a Comparison's outcomes.

part of comparison

// The most days at reduced speed that a household will put up with.
pub type SlowLimit = per_cycle(Size) | in_total(Size)

// A plan "fits" if it holds the household's lines, has roaming if the household used anything
// abroad, and stays within its limit on slow days. The current plan is judged by
// `Comparison.staying`, and is never the one that's named.
pub type Advice =
  // This is the cheapest other plan that fits, and it saves this much after both fees. The savings
  // are temporary if its bills would come to more than those of staying, with both plans at their
  // usual monthly fees throughout. That goes by the history, and isn't a forecast.
  | switch(plan: Size, savings: Money, is_temporary: Bool)
  // The current plan fits, and no switch to another that fits would save money.
  | stay
  // The current plan doesn't fit. This is the cheapest that does, but it wouldn't save money.
  | no_saving(plan: Size)
  // The current plan doesn't fit, and nor does any other that's open.
  | nothing_fits

// The claims below are written in these terms, which the code doesn't use.
spec fn Comparison.meets_needs(self, plan: Int, outcome: Outcome, limit: SlowLimit) -> Bool {
  0 <= plan < @outcomes.size
    and (@given[plan].max_lines is not :up_to(most) or @lines <= most)
    and (@given[plan].roaming is not none or not @calendar.value.was_abroad)
    and (limit is not :per_cycle(each_cycle) or outcome.most_slow_days_in_a_cycle <= each_cycle)
    and (limit is not :in_total(all_cycles) or outcome.slow_days <= all_cycles)
}

// A candidate is a plan that fits, and that the household could join. It can't join the plan that
// it has, and a newcomer has none.
spec fn Comparison.is_candidate(self, plan: Int, limit: SlowLimit, current: Size?) -> Bool {
  0 <= plan < @outcomes.size
    and (current is not some(own) or plan != own)
    and @meets_needs(plan, @outcomes[plan], limit)
    and not @given[plan].is_closed
}

spec fn Comparison.cents_if_joined(self, plan: Size) -> Int {
  require plan < @outcomes.size

  @outcomes[plan].total.units + @given[plan].joining_fee.units
}

spec fn Comparison.cents_saved(self, plan: Size, staying: Staying, leaving_fee: Price) -> Int {
  require plan < @outcomes.size

  staying.outcome.total.units - leaving_fee.units - @cents_if_joined(plan)
}

// An outcome's total, with what the plan's offer took off it added back.
spec fn Comparison.cents_before_discount(self, plan: Plan, outcome: Outcome) -> Int {
  outcome.total.units + rules.discount_cents(plan, @calendar.value.cycles.size)
}

// Plans rank by their cost, then by their slow days, and then by their place in the catalog.
spec fn Comparison.ranks_no_lower(self, plan: Size, other: Size) -> Bool {
  require plan < @outcomes.size, other < @outcomes.size

  extra_cents = @cents_if_joined(other) - @cents_if_joined(plan)
  extra_days = @outcomes[other].slow_days - @outcomes[plan].slow_days
  extra_cents > 0 or extra_cents == 0 and (extra_days > 0 or extra_days == 0 and plan <= other)
}

spec fn Comparison.is_best_candidate(self, plan: Size, limit: SlowLimit, current: Size?) -> Bool {
  @is_candidate(plan, limit, current) and every other in 0..@outcomes.size {
    if @is_candidate(other, limit, current) { @ranks_no_lower(plan, other) }
  }
}

// Returns the cheapest open plan that fits, counting its joining fee. A tie goes to the one with
// fewer slow days in all, and then to the earliest.
pub fn Comparison.cheapest(self, limit: SlowLimit) -> Size? {
  claim match result {
    some(plan) => @is_best_candidate(plan, limit, none)
    none => every plan in 0..@outcomes.size { not @is_candidate(plan, limit, none) }
  }

  @best_candidate(limit, current: none)
}

fn Comparison.best_candidate(self, limit: SlowLimit, current: Size?) -> Size? {
  claim match result {
    some(plan) => @is_best_candidate(plan, limit, current)
    none => every plan in 0..@outcomes.size { not @is_candidate(plan, limit, current) }
  }

  var best: Size? = none, best_cost = u64.max_value()
  for plan, outcome in @outcomes {
    invariant match best {
      some(rival) => rival < plan
        and @is_candidate(rival, limit, current)
        and best_cost == @cents_if_joined(rival)
      none => best_cost == u64.max_value()
    }

    // No candidate so far beats the best. The prover finds this by itself, but it explains the
    // loop.
    invariant every other in 0..plan {
      if @is_candidate(other, limit, current) {
        best is some(rival) and @ranks_no_lower(rival, other)
      }
    }

    // Few plans pass both tests, so one branch on the two is easy to predict.
    if limit.allows(outcome) & (u64(outcome.total.units) <= best_cost) {
      terms = @plans.value[plan]
      cost = u64(outcome.total.units) + u64(terms.joining_fee.units)
      is_better = best is not some(rival)
        or (cost, outcome.slow_days) < (best_cost, @outcomes[rival].slow_days)
      if is_better and current != plan and not terms.is_closed and @can_serve(plan) {
        (best, best_cost) = (plan, cost)
      }
    }
  }

  best
}

// Says whether a household should leave its current plan, which would cost it `leaving_fee`, the
// data that it had `saved` as the history began, and the `offer_cycles_left` of its plan's offer.
pub fn Comparison.advise(
  self,
  current: Size,
  leaving_fee: Price,
  limit: SlowLimit,
  saved: [SavedAmount],
  offer_cycles_left: u32,
) -> Advice fails SavedDataError | TooManyOfferCycles | TotalTooLarge {
  require current < @outcomes.size
  claim succeeds == (@staying(current, saved, offer_cycles_left) returns _)

  // Nobody is told to make a switch that leaves them no better off, or too slow.
  claim if succeeds and result is :switch(plan, savings, _) {
    plan != current and savings > 0 and @is_candidate(plan, limit, none)
  }

  // Nobody misses a switch that would pay.
  claim if succeeds and @staying(current, saved, offer_cycles_left) returns stayed {
    every plan in 0..@outcomes.size {
      if @is_candidate(plan, limit, current) and @cents_saved(plan, stayed, leaving_fee) > 0 {
        result is :switch(_, _, _)
      }
    }
  }

  claim if succeeds and @staying(current, saved, offer_cycles_left) returns stayed {
    can_stay = @meets_needs(current, stayed.outcome, limit)
    match result {
      :switch(plan, savings, is_temporary) => @is_best_candidate(plan, limit, current)
        and savings.units == @cents_saved(plan, stayed, leaving_fee)
        and is_temporary
          == (@cents_before_discount(@given[plan], @outcomes[plan])
            > @cents_before_discount(stayed.plan, stayed.outcome))
      :stay => can_stay
      :no_saving(plan) => not can_stay and @is_best_candidate(plan, limit, current)
      :nothing_fits => not can_stay
        and every plan in 0..@outcomes.size { not @is_candidate(plan, limit, current) }
    }
  }

  staying = @staying(current, saved, offer_cycles_left)
  best = @best_candidate(limit, current)
  if best is some(plan) {
    cents_saved = i128(staying.outcome.total.units) - leaving_fee.units - @joining_cost(plan)
    if cents_saved > 0 {
      return :switch(plan, Money.units(Int(cents_saved)), @is_usually_dearer(plan, staying))
    }
  }

  if @can_serve(current) and limit.allows(staying.outcome) { return :stay }
  if best is some(plan) { :no_saving(plan) } else { :nothing_fits }
}

fn SlowLimit.allows(self, outcome: Outcome) -> Bool {
  match self {
    :per_cycle(days) => outcome.most_slow_days_in_a_cycle <= days
    :in_total(days) => outcome.slow_days <= days
  }
}

fn Comparison.can_serve(self, plan: Size) -> Bool {
  require plan < @outcomes.size

  terms = @plans.value[plan]
  (terms.max_lines is not :up_to(most) or @lines <= most)
    and (terms.roaming.is_served or not @calendar.was_abroad)
}

// Returns the cents that a newcomer would have paid, which may be more than Money holds.
fn Comparison.joining_cost(self, plan: Size) -> i128 {
  require plan < @outcomes.size

  i128(@outcomes[plan].total.units) + @plans.value[plan].joining_fee.units
}

// Whether a plan's bills would come to more than those of staying, if neither had an offer.
fn Comparison.is_usually_dearer(self, plan: Size, staying: Staying) -> Bool {
  require plan < @outcomes.size

  cycle_count = @calendar.cycles.size
  repriced_cents(@outcomes[plan], @plans.value[plan], cycle_count, left: 0)
    > repriced_cents(staying.outcome, staying.terms, cycle_count, left: 0)
}
