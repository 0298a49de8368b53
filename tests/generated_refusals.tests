// Compares what the package refuses with what the plain version does, on generated cases.

import planfit { History, SavedAmount, Usage }
import sim
import ./dates { all_time }
import ./generators { Scale, any_amount, any_case }
import ./helpers { date }
import ./plain

test "a history is refused for the same reason and record as in the plain version" (_run: u32) {
  billing_day = sim.one_of([1, 2, 29, 30, 31])
  first_day = date("2024-01-01").with_day(billing_day)
  days = plain.calendar(first_day, 2, [], billing_day).flatten().map(day => day.date)
  edges = [days[0].plus_days(-1), days[days.size - 1].plus_days(1)].filter_map(day => day)
  most = sim.one_of([9, 1 << 30, 0xffff_ffff])
  usage = List.filled_by(Sim.below(12), _ => Usage {
    date: sim.one_of(if Sim.below(20) == 0 { edges } else { sim.one_of([days, days[..1].list()]) }),
    data: any_amount(sim.one_of([0, most])),
    minutes: any_amount(sim.one_of([0, most])),
    texts: any_amount(sim.one_of([0, most])),
    line_abroad: if Sim.below(3) == 0 { 1 } else { none },
  })

  covered_through = sim.one_of(sim.one_of([days, edges, days.last_items(2).list(), [all_time]]))
  expected = plain.fault(first_day, 2, usage, billing_day, covered_through)
  _ = History.new(first_day, 2, usage, billing_day, covered_through) catch fault {
    expect expected == fault
    return
  }

  expect expected is none
}

test "saved data is refused at the same entry as in the plain version" (scale: Scale, _run: u32) {
  case = any_case(scale, most_cycles: 2)
  comparison = case.replay()
  last_days = case.last_days()
  near_misses = [
    case.first_day.plus_days(-1),
    last_days[0].plus_days(-1),
    last_days[0].plus_days(1),
  ].filter_map(day => day)
  for current, plan in case.plans {
    saved = List.filled_by(Sim.below(5), _ => {
      days = sim.one_of([last_days, last_days[..1].list()])
      last_day = sim.one_of(if Sim.below(12) == 0 { near_misses } else { days })
      SavedAmount { data: any_amount(scale.most), last_day }
    })

    expect refusal(comparison, current, saved) == plain.saved_fault(plan, saved, last_days)
  }
}

fn refusal(
  comparison: planfit.Comparison,
  current: Size,
  saved: [SavedAmount],
) -> planfit.SavedDataError? {
  _ = comparison.staying(current, saved, offer_cycles_left: 0) catch planfit.SavedDataError(fault) {
    return fault
  }

  none
}
