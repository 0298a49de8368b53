// The saved data that a household brings into a history, on its current plan.
//
// Throughout the package, `saved` is the caller's list of dated amounts, and `brought` is the same
// data added up by the cycle that it ends with. This module turns the first into the second.

part proofs/brought

import time { Date }
import ./billing
import ./model { Run }
import ./plan { Plan }
import ./rules
import ./schedule { Schedule, cycle_of, ends_cycle }
import ./terms { Terms }
import ./units { Kilobytes }

// Saved data that can be used up to and including `last_day`, which has to end a billing cycle.
pub data SavedAmount { data: Kilobytes, last_day: Date }

// `entry` is a position in the saved data that was passed in.
pub type SavedDataError =
  | plan_saves_nothing(entry: Size)
  | wrong_last_day(entry: Size)
  | too_much_for_one_day(entry: Size)
  | over_cap(entry: Size)

SavedDataError is Shown {
  fn text(self) -> Text {
    match self {
      :plan_saves_nothing(entry) => "saved amount {entry} is on a plan that saves no data"
      :wrong_last_day(entry) =>
        "the last day of saved amount {entry} doesn't end a cycle that the plan could keep it for"
      :too_much_for_one_day(entry) =>
        "saved amount {entry} takes those with its last day past {u32.max_value()} kilobytes"
      :over_cap(entry) => "saved amount {entry} takes the saved data past the plan's cap"
    }
  }
}

// Whether each last day ends a cycle that the plan keeps data for, none of those days has too much,
// and the sum is within the cap.
pub spec fn is_allowed(saved: [SavedAmount], plan: Plan, schedule: Schedule) -> Bool {
  (every amount in saved {
    n = cycle_of(schedule, amount.last_day)
    0 <= n < rules.lifetime(plan)
      and ends_cycle(schedule, n, amount.last_day)
      and data_ending_on(saved, amount.last_day) <= u32.max_value()
  }) and (plan.rollover?.cap is not some(:up_to(cap)) or saved.sum(amount => amount.data) <= cap)
}

spec fn data_ending_on(saved: [SavedAmount], day: Date) -> Int {
  saved.sum(amount => if amount.last_day == day { amount.data } else { 0 })
}

// Adds up the amounts that end with each cycle, as far as the last cycle that has any. That may be
// past the history's end.
pub fn by_last_cycle(
  saved: [SavedAmount],
  terms: Terms,
  schedule: Schedule,
  plan: ProofOnly<Plan>,
) -> List<Kilobytes> fails SavedDataError {
  proved require terms.are_of(plan)
  claim succeeds == is_allowed(saved, plan, schedule)
  claim if succeeds {
    is_sorted_into(saved, result, schedule) and model.can_bring(terms, result)
  }

  claim if saved.is_empty() { succeeds and result.is_empty() }

  var brought = List<Kilobytes>(), total = 0
  for entry, amount in saved {
    invariant is_sorted_into(saved[..entry], brought, schedule) and model.can_bring(terms, brought)
    invariant total == brought.sum() == saved[..entry].sum(earlier => earlier.data)

    if terms.lifetime == 0 { fail :plan_saves_nothing(entry) }
    cycle = schedule.cycle_ending_on(amount.last_day) else fail :wrong_last_day(entry)
    if cycle >= terms.lifetime { fail :wrong_last_day(entry) }

    proof days_are_cycles(saved[..entry], schedule, cycle, amount.last_day)
    brought.grow_to(cycle + 1, 0)
    brought[cycle] = brought[cycle].checked_add(amount.data) else fail :too_much_for_one_day(entry)
    total += amount.data
    if total > terms.saved_cap { fail :over_cap(entry) }
  }

  prove every amount in saved { data_ending_on(saved, amount.last_day) <= u32.max_value() } by {
    days_are_cycles(saved, schedule, cycle_of(schedule, amount.last_day), amount.last_day)
  }

  brought
}
