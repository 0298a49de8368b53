import ../tests/helpers { date, history_from, saved_until }
import ./plan { Limit, Rollover }
import ./schedule { max_cycles }

const most = u32.max_value()

fn keeping(cycles: u32, cap: Limit = :unlimited) -> Plan {
  rollover = Rollover { cycles, order: :saved_first, cap }
  Plan { name: "Rollover", monthly_fee: 30, data: :up_to(10), rollover }
}

fn sorted_for(saved: [SavedAmount], plan: Plan, schedule: Schedule) -> List<Kilobytes> {
  by_last_cycle(saved, Terms.of(plan), schedule, proof_only(plan))
}

const from_january = Schedule { first_day: Date { year: 2026, month: 1, day: 1 }, billing_day: 1 }

test "amounts add up by the cycle that they end with, in any order" {
  saved = [
    saved_until("2026-03-31", 20),
    saved_until("2026-01-31", 0),
    saved_until("2026-03-31", 3),
  ]
  expect sorted_for(saved, keeping(3), from_january) == [0, 0, 23]
}

test "a last day has to end one of the cycles that the plan keeps data for" {
  billing_day = each(1, 2, 15, 28, 29, 30, 31)
  first_day = date(each("2023-12-01", "2024-02-01", "2025-02-01")).with_day(billing_day)
  schedule = Schedule { first_day, billing_day }
  cycles = history_from(first_day, months: 4, billing_day: billing_day).calendar.cycles
  for last_day in date("2023-10-01").through(date("2025-08-31")) {
    saved = [SavedAmount { data: 7, last_day }]
    if cycles.find_where(cycle => cycle.last_day == last_day) is some(index) {
      expect sorted_for(saved, keeping(4), schedule) == List.filled(index, u32(0)) + [7]
    } else {
      expect sorted_for(saved, keeping(4), schedule) fails :wrong_last_day(0)
    }
  }
}

test "the calendar's last day can end a cycle" {
  schedule = Schedule { first_day: date("0000-01-01"), billing_day: 1 }
  expect sorted_for([saved_until("9999-12-31", 1)], keeping(most), schedule).size == max_cycles
}

test "each last day has its own limit, even past the history's end" {
  saved = [
    saved_until("2030-01-31", most - 1),
    saved_until("2030-02-28", most),
    saved_until("2030-01-31", 1),
  ]
  expect sorted_for(saved, keeping(60), from_january)[48..] == [most, most]
  expect sorted_for(
    saved + [saved_until("2030-01-31", 1)],
    keeping(60),
    from_january,
  ) fails :too_much_for_one_day(3)
}

test "an entry with several faults is refused for its last day, then that day's limit" {
  plan = keeping(1, :up_to(most))
  full = saved_until("2026-01-31", most)
  late = saved_until("2026-02-28", 1)
  expect sorted_for([full, late], plan, from_january) fails :wrong_last_day(1)
  expect sorted_for([full, full], plan, from_january) fails :too_much_for_one_day(1)
}

test "a cap of zero takes amounts of zero" {
  saved = [saved_until("2026-01-31", 0), saved_until("2026-01-31", 1)]
  expect sorted_for(saved, keeping(1, :up_to(0)), from_january) fails :over_cap(1)
}

test "a plan that saves nothing takes only an empty list" {
  plan = Plan { name: "Fixed", monthly_fee: 30, data: :up_to(10) }
  expect sorted_for([], plan, from_january).is_empty()
  expect sorted_for([saved_until("2026-01-31", 0)], plan, from_january) fails :plan_saves_nothing(0)
}
