// Why sorting saved data by its last cycle keeps each amount's last day.

part of brought

// The data whose last cycle is `n`, or is that or a later one.
spec fn ending_with(saved: [SavedAmount], schedule: Schedule, n: Int) -> Int {
  saved.sum(amount => if cycle_of(schedule, amount.last_day) == n { amount.data } else { 0 })
}

spec fn ending_from(saved: [SavedAmount], schedule: Schedule, n: Int) -> Int {
  saved.sum(amount => if cycle_of(schedule, amount.last_day) >= n { amount.data } else { 0 })
}

// Whether each amount is counted in the cycle that its last day ends.
pub spec fn is_sorted_into(saved: [SavedAmount], brought: [Kilobytes], schedule: Schedule) -> Bool {
  (every amount in saved {
    n = cycle_of(schedule, amount.last_day)
    0 <= n < brought.size and ends_cycle(schedule, n, amount.last_day)
  }) and every n, data in brought { data == ending_with(saved, schedule, n) }
}

proof fn later_cycles_add_up(
  saved: [SavedAmount],
  brought: [Kilobytes],
  schedule: Schedule,
  n: Int,
) {
  require is_sorted_into(saved, brought, schedule), n >= 0
  claim brought[min(n, brought.size)..].sum() == ending_from(saved, schedule, n)
  decreases brought.size - n

  if n < brought.size { later_cycles_add_up(saved, brought, schedule, n + 1) }
}

// Last days are in the same order as their cycles.
proof fn days_are_cycles(saved: [SavedAmount], schedule: Schedule, n: Int, last_day: Date) {
  require ends_cycle(schedule, n, last_day)
  require every amount in saved {
    ends_cycle(schedule, cycle_of(schedule, amount.last_day), amount.last_day)
  }

  claim rules.usable_on(saved, last_day) == ending_from(saved, schedule, n)
  claim rules.usable_after(saved, last_day) == ending_from(saved, schedule, n + 1)
  claim data_ending_on(saved, last_day) == ending_with(saved, schedule, n)

  if saved.size > 0 {
    days_are_cycles(saved[..saved.size - 1], schedule, n, last_day)
  }
}

pub proof fn last_days_are_kept(saved: [SavedAmount], run: Run, schedule: Schedule) {
  require is_sorted_into(saved, run.brought, schedule)
  require every n, cycle in run.cycles { ends_cycle(schedule, n, cycle.last_day) }
  claim billing.starts_with(run, saved)

  later_cycles_add_up(saved, run.brought, schedule, 0)
  prove every n, cycle in run.cycles {
    run.brought_after(n - 1) == rules.usable_on(saved, cycle.last_day)
      and run.brought_after(n) == rules.usable_after(saved, cycle.last_day)
  } by {
    days_are_cycles(saved, schedule, n, cycle.last_day)
    later_cycles_add_up(saved, run.brought, schedule, n + 1)
  }
}
