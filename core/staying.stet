// Replays a history on a household's current plan, with the data that it had already saved.

part of comparison

// What a household would have had by staying on its plan.
pub type Staying {
  pub readonly outcome: Outcome,
  terms: Terms,
  // The saved data that it started with, by the cycle that it ends with.
  brought: List<Kilobytes>,
  lines: LineCount,
  calendar: Frozen<Calendar>,
  // The caller's own plan without any offer, and saved data, which only claims read.
  plan: ProofOnly<Plan>,
  saved: ProofOnly<List<SavedAmount>>,
}
  claim @terms.are_of(@plan) and @calendar.value.is_sound() and @calendar.value.keeps_its_schedule()
  claim is_sorted_into(@saved, @brought, @calendar.value.schedule)
  claim model.can_bring(@terms, @brought)
    and is_outcome_of(
      @outcome,
      Run { terms: @terms, cycles: @calendar.value.cycles, brought: @brought },
      @lines,
    )

// Works out the `current` plan for a household that held `saved` on it as the history began. That
// can cost more than joining with none, since it may fill the cap and then expire. The household
// isn't joining, so it pays the usual fee even if the plan has an introductory offer.
pub fn Comparison.staying(
  self,
  current: Size,
  saved: [SavedAmount],
  offer_cycles_left: u32,
) -> Staying fails SavedDataError | TotalTooLarge {
  require current < @outcomes.size

  spec usual = Plan { ..@given[current], intro_offer: none }

  // It's of the caller's own plan at its usual fee, and of their saved data, lines and history.
  claim if succeeds {
    result.plan == usual
      and result.saved == saved
      and result.lines == @lines
      and result.calendar.value == @calendar.value
  }

  // With nothing saved, it's as slow as for anyone. With no offer either, it costs the same too.
  claim if saved.is_empty() and succeeds {
    result.outcome == Outcome { ..@outcomes[current], total: result.outcome.total }
  }

  claim if saved.is_empty() and @given[current].intro_offer is none {
    succeeds and result.outcome == @outcomes[current]
  }

  // Saved data is refused just when it breaks a limit.
  claim (fails SavedDataError) == not is_allowed(saved, @given[current], @calendar.value.schedule)

  // The only other failure is for bills that really do come to that much.
  claim if fails TotalTooLarge { plan } {
    own = @plans.value[current].without_offer()
    plan == current
      and by_last_cycle(saved, own, @calendar.value.schedule, proof_only(usual)) returns amounts
      and Run { ..@run(plan), terms: own, brought: amounts }.cents(@lines) > Int.max_value()
  }

  _ = offer_cycles_left
  terms = @plans.value[current].without_offer()
  cycles = @calendar.value.cycles
  brought = by_last_cycle(saved, terms, @calendar.value.schedule, proof_only(usual))
  proof model.offer_changes_only_fees(@run(current), @lines)
  priced = if saved.is_empty() {
    at_usual_fee(@outcomes[current], @plans.value[current], cycles.size)
  } else {
    billing.count(terms, cycles, brought).price(terms, cycles.size, @lines)
  }

  Staying {
    outcome: priced else fail TotalTooLarge { plan: current },
    terms,
    brought,
    lines: @lines,
    calendar: @calendar,
    plan: proof_only(usual),
    saved: proof_only(saved),
  }
}

// Returns the itemized bills of staying, one for each cycle.
pub fn Staying.bills(self) -> List<Bill> {
  spec cycles = @calendar.value.cycles
  spec run = Run { terms: @terms, cycles, brought: @brought }
  claim result.size == cycles.size and rules.never_uses_expired_data(@plan, @saved, result)
  claim rules.have_all_use(result, cycles) and rules.add_up_to(result, @outcome)
  claim every n in 0..result.size {
    rules.hold_for_bill(@plan, @saved, result, n, cycles[n], @lines)
  }

  all = billing.bills(@terms, @calendar.value, @lines, @brought)
  proof last_days_are_kept(@saved, run, @calendar.value.schedule)
  proof billing.saved_data_is_in_date(@plan, @saved, all, run, @lines)
  proof billing.bills_keep_the_rules(@plan, @saved, all, run, @lines)
  proof billing.no_use_is_lost(all, run, @lines, all.size)
  proof billing.outcome_is_their_sum(@outcome, all, run, @lines)
  all
}
