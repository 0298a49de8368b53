// The saved data that a household brings into a history, on its current plan.

import time { Date }
import ./history { Schedule, max_cycles }
import ./terms { Terms }
import ./units { Kilobytes }

// Saved data that can be used up to and including `last_day`, which has to end a billing cycle.
pub data SavedAmount { data: Kilobytes, last_day: Date }

// `entry` is a position in the saved data that was passed in.
pub type SavedDataError =
  | plan_saves_nothing(entry: Size)
  | wrong_last_day(entry: Size)
  | too_much_for_one_day(entry: Size)
  | over_cap(entry: Size)

SavedDataError is Shown {
  fn text(self) -> Text {
    match self {
      :plan_saves_nothing(entry) => "saved amount {entry} is on a plan that saves no data"
      :wrong_last_day(entry) =>
        "the last day of saved amount {entry} doesn't end a cycle that the plan could keep it for"
      :too_much_for_one_day(entry) =>
        "saved amount {entry} takes those with its last day past {u32.max_value()} kilobytes"
      :over_cap(entry) => "saved amount {entry} takes the saved data past the plan's cap"
    }
  }
}

// Adds up the amounts that end with each cycle, as far as the last cycle that has any. That may be
// past the history's end.
pub fn by_last_cycle(saved: [SavedAmount], terms: Terms, schedule: Schedule) -> List<Kilobytes>
    fails SavedDataError {
  var brought = List<Kilobytes>(), total = 0
  for entry, amount in saved {
    if terms.lifetime == 0 { fail :plan_saves_nothing(entry) }
    cycle = schedule.cycle_ending_on(amount.last_day) else fail :wrong_last_day(entry)
    if cycle >= terms.lifetime { fail :wrong_last_day(entry) }

    brought.grow_to(cycle + 1, 0)
    brought[cycle] = brought[cycle].checked_add(amount.data) else fail :too_much_for_one_day(entry)
    total += amount.data
    if total > terms.saved_cap { fail :over_cap(entry) }
  }

  brought
}
