import ../tests/helpers { date, history_from }

fn spans(history: History) -> List<Text> {
  history.calendar.cycles.map(cycle => "{cycle.first_day} {cycle.last_day}")
}

fn data_by_date(history: History, index: Size) -> List<(Date, u32)> {
  cycle = history.calendar.cycles[index]
  amounts = cycle.spread(cycle.data).filter(amount => amount > 0).reversed()
  dates = history.calendar.dates_of(cycle, u32((1 << amounts.size) - 1))
  List.filled_by(amounts.size, at => (dates[at], amounts[at]))
}

test "a cycle that starts on the 31st starts on the last day of a shorter month" {
  expect spans(history_from(date("2023-12-31"), months: 4, billing_day: 31)) == [
    "2023-12-31 2024-01-30",
    "2024-01-31 2024-02-28",
    "2024-02-29 2024-03-30",
    "2024-03-31 2024-04-29",
  ]
}

test "records add up by day, in any order" {
  usage = [
    Usage { date: date("2026-02-15"), data: 7 },
    Usage { date: date("2026-02-14"), data: 1, minutes: 2 },
    Usage { date: date("2026-01-15"), texts: 3 },
    Usage { date: date("2026-02-14"), data: 4, minutes: 1 },
  ]

  history = history_from(date("2026-01-15"), months: 2, usage, billing_day: 15)
  [first, second] = history.calendar.cycles else panic("there are two cycles")
  expect (first.data, first.minutes, first.texts) == (5, 3, 3)
  expect data_by_date(history, 0) == [(date("2026-02-14"), 5)]
  expect (second.data, data_by_date(history, 1)) == (7, [(date("2026-02-15"), 7)])
}

test "a record lands on its own day, or is refused if no cycle has that day" {
  (start, billing_day) =
    each(("2024-01-01", 1), ("2023-12-15", 15), ("2023-12-30", 30), ("2024-01-31", 31))
  first_day = date(start)
  cycles = history_from(first_day, months: 3, billing_day: billing_day).calendar.cycles
  for day in date("2023-10-20").through(date("2024-06-10")) {
    usage = [Usage { date: day, data: 1 }]
    if cycles.find_where(cycle => cycle.first_day <= day <= cycle.last_day) is some(index) {
      expect data_by_date(history_from(first_day, months: 3, usage, billing_day), index)
        == [(day, 1)]
    } else {
      expect history_from(first_day, months: 3, usage, billing_day) fails :outside_cycles(0)
    }
  }
}

test "a cycle holds all that fits in a lane, and no more" {
  first_day = date("2026-01-01")
  most = u32.max_value()
  full = Usage { date: first_day, data: most, minutes: most, texts: most }
  usage = [full, Usage { ..full, date: date("2026-02-01") }]
  expect history_from(first_day, months: 2, usage).calendar.cycles.all(cycle => cycle.data == most)

  idle = Usage { date: date(each("2026-01-01", "2026-01-31")) }
  extra = each(Usage { ..idle, data: 1 }, Usage { ..idle, minutes: 1 }, Usage { ..idle, texts: 1 })
  expect history_from(first_day, months: 1, usage: [full, extra]) fails :too_much_use(1)
}

test "the first record that's wrong is the one that's named" {
  first_day = date("2026-01-01")
  full = Usage { date: date("2026-01-09"), data: u32.max_value() }
  late = Usage { date: date("2026-02-01") }
  count = each(0..10)
  before = List.filled(count, Usage { date: first_day })
  expect fault_in(first_day, before + [full, full, late]) == :too_much_use(count + 1)
  expect fault_in(first_day, before + [full, late, full]) == :outside_cycles(count + 1)
}

test "the limits on a cycle count use at home and abroad together" {
  most = u32.max_value()
  home = Usage { date: date("2026-01-05"), data: most, minutes: most, texts: most }
  idle = Usage { date: date("2026-01-10"), line_abroad: 1 }
  extra = each(Usage { ..idle, data: 1 }, Usage { ..idle, minutes: 1 }, Usage { ..idle, texts: 1 })
  expect fault_in(date("2026-01-01"), [home, idle]) is none
  expect fault_in(date("2026-01-01"), [home, extra]) == :too_much_use(1)
}

test "use abroad is part of its cycle's, and is on the cycle's own busy days" {
  usage = [
    Usage { date: date("2026-03-02"), data: 5, minutes: 1, line_abroad: 2 },
    Usage { date: date("2026-03-01"), data: 10, minutes: 20 },
    Usage { date: date("2026-02-28"), texts: 3, line_abroad: 2 },
    Usage { date: date("2026-02-27"), data: 30 },
    Usage { date: date("2026-02-27"), data: 2, line_abroad: 1 },
  ]

  history = history_from(date("2026-01-15"), months: 2, usage, billing_day: 15)
  [first, second] = history.calendar.cycles else panic("there are two cycles")
  abroad = second.abroad
  expect first.abroad == Abroad {}
  expect (second.data, second.minutes, second.texts) == (47, 21, 3)
  expect (abroad.data, abroad.minutes, abroad.texts) == (7, 1, 3)
  expect abroad.data_after[..5] == [0, 5, 5, 7, 7] and abroad.days == 0b101
}

test "a line counts once for each day on which it used anything abroad" {
  first_day = date("2026-01-01")
  usage = [
    Usage { date: first_day, data: 1, line_abroad: 1 },
    Usage { date: first_day, texts: 1, line_abroad: 32 },
    Usage { date: first_day, minutes: 1, line_abroad: 1 },
    Usage { date: first_day, line_abroad: 2 },
    Usage { date: date("2026-01-31"), minutes: 1, line_abroad: 1 },
    Usage { date: date("2026-01-30"), data: 1 },
  ]

  expect history_from(first_day, months: 1, usage).calendar.cycles[0].abroad.line_days == 3
}

fn fault_in(first_day: Date, usage: [Usage]) -> HistoryError? {
  _ = history_from(first_day, months: 1, usage) catch fault { return fault }

  none
}

expect history_from(date("2026-01-01"), months: each(0, -1)) fails :no_cycles

expect history_from(date("9999-01-01"), months: each(13, Int.max_value())) fails :past_year_9999
