// Replays a history on a household's current plan, with the data that it had already saved and
// what was left of its introductory offer.

part of comparison

// What a household would have had by staying on its plan.
pub type Staying {
  pub readonly outcome: Outcome,
  terms: Terms,
  // The saved data that it started with, by the cycle that it ends with.
  brought: List<Kilobytes>,
  lines: LineCount,
  calendar: Frozen<Calendar>,
  // The caller's own plan with what's left of its offer, and saved data, which only claims read.
  plan: ProofOnly<Plan>,
  saved: ProofOnly<List<SavedAmount>>,
}
  claim @terms.are_of(@plan) and @calendar.value.is_sound() and @calendar.value.keeps_its_schedule()
  claim is_sorted_into(@saved, @brought, @calendar.value.schedule)
  claim model.can_bring(@terms, @brought)
    and is_outcome_of(
      @outcome,
      Run { terms: @terms, cycles: @calendar.value.cycles, brought: @brought },
      @lines,
    )

// A household was said to have more cycles of an offer left than its plan's has. `most` is how many
// that has, which is 0 on a plan with no offer.
pub data TooManyOfferCycles { most: u32 }

TooManyOfferCycles is Shown {
  fn text(self) -> Text {
    if @most == 0 {
      return "the current plan has no introductory offer to have cycles left of"
    }

    "the current plan's introductory offer has only {Int(@most).with_noun("cycle", "cycles")}"
  }
}

// Works out the `current` plan for a household that held `saved` on it as the history began. That
// can cost more than joining with none, since it may fill the cap and then expire. The household
// isn't joining, so it pays an introductory fee only for the history's first `offer_cycles_left`
// cycles.
pub fn Comparison.staying(
  self,
  current: Size,
  saved: [SavedAmount],
  offer_cycles_left: u32,
) -> Staying fails SavedDataError | TooManyOfferCycles | TotalTooLarge {
  require current < @outcomes.size

  spec given = @given[current]
  spec offer_cycles = given.intro_offer?.cycles else 0
  spec schedule = @calendar.value.schedule

  // It's of the caller's own plan with what's left of its offer, and of their saved data, lines and
  // history.
  claim if succeeds {
    result.plan == given.with_offer_left(offer_cycles_left)
      and result.saved == saved
      and result.lines == @lines
      and result.calendar.value == @calendar.value
  }

  // With nothing saved, it's as slow as for anyone. With all of any offer, it costs the same too.
  claim if saved.is_empty() and succeeds {
    result.outcome == Outcome { ..@outcomes[current], total: result.outcome.total }
  }

  claim if saved.is_empty() and offer_cycles_left == offer_cycles {
    succeeds and result.outcome == @outcomes[current]
  }

  // Saved data is refused just when it breaks a limit, and otherwise so is more than the offer has.
  claim (fails SavedDataError) == not is_allowed(saved, given, schedule)
  claim (fails TooManyOfferCycles)
    == (is_allowed(saved, given, schedule) and offer_cycles_left > offer_cycles)

  // The only other failure is for bills that really do come to that much.
  claim if fails TotalTooLarge { plan } {
    newcomer_terms = @plans.value[current]
    terms = newcomer_terms.with_offer_left(offer_cycles_left)
    plan == current
      and by_last_cycle(saved, newcomer_terms, schedule, proof_only(given)) returns brought
      and Run { ..@run(plan), terms, brought }.cents(@lines) > Int.max_value()
  }

  newcomer_terms = @plans.value[current]
  brought = by_last_cycle(saved, newcomer_terms, @calendar.value.schedule, proof_only(given))
  if offer_cycles_left > newcomer_terms.intro_cycles {
    fail TooManyOfferCycles { most: newcomer_terms.intro_cycles }
  }

  terms = newcomer_terms.with_offer_left(offer_cycles_left)
  cycles = @calendar.value.cycles
  proof model.offer_changes_only_fees(@run(current), offer_cycles_left, @lines)
  priced = if saved.is_empty() {
    repriced(@outcomes[current], newcomer_terms, cycles.size, offer_cycles_left)
  } else {
    billing.count(terms, cycles, brought).price(terms, cycles.size, @lines)
  }

  Staying {
    outcome: priced else fail TotalTooLarge { plan: current },
    terms,
    brought,
    lines: @lines,
    calendar: @calendar,
    plan: proof_only(given.with_offer_left(offer_cycles_left)),
    saved: proof_only(saved),
  }
}

// Returns the itemized bills of staying, one for each cycle.
pub fn Staying.bills(self) -> List<Bill> {
  spec cycles = @calendar.value.cycles
  spec run = Run { terms: @terms, cycles, brought: @brought }
  claim result.size == cycles.size and rules.never_uses_expired_data(@plan, @saved, result)
  claim rules.have_all_use(result, cycles) and rules.add_up_to(result, @outcome)
  claim every n in 0..result.size {
    rules.hold_for_bill(@plan, @saved, result, n, cycles[n], @lines)
  }

  all = billing.bills(@terms, @calendar.value, @lines, @brought)
  proof last_days_are_kept(@saved, run, @calendar.value.schedule)
  proof billing.saved_data_is_in_date(@plan, @saved, all, run, @lines)
  proof billing.bills_keep_the_rules(@plan, @saved, all, run, @lines)
  proof billing.no_use_is_lost(all, run, @lines, all.size)
  proof billing.outcome_is_their_sum(@outcome, all, run, @lines)
  all
}
