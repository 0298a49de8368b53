// Times 500 plans over two years of a household's usage, beside the plain version.

import planfit { Catalog }
import extra/timing
import ../tests/plain
import ./sample { billing_day, first_day, lines }

const plan_count = 500
const cycle_count = 24

fn main() {
  plans = sample.plans(plan_count, 1)
  catalog = Catalog.new(plans)
  usages = List.filled_by(8, seed => sample.usage(cycle_count, u64(seed)))
  households = timing.inputs(usages)
  histories = timing.inputs(usages.map(usage => sample.history(cycle_count, usage)))

  report = timing.run((edit bench) => {
    bench.time("plain: all bills", households, usage => {
      cycles = plain.calendar(first_day, cycle_count, usage, billing_day)
      plans.sum(plan => plain.bills(plan, lines, cycles).size)
    })

    bench.time("all bills", households, usage => {
      comparison = catalog.replay(sample.history(cycle_count, usage), lines)
      var count = 0
      for plan in 0..plan_count { count += comparison.bills(plan).size }
      count
    })

    bench.time("advice and one plan's bills", households, usage => {
      comparison = catalog.replay(sample.history(cycle_count, usage), lines)
      (comparison.advise(0, 50, :per_cycle(2), [], 0), comparison.bills(0))
    })

    bench.time("replay alone", histories, history => catalog.replay(history, lines).outcomes)
  })

  Console.print(report.comparison_text("plain: all bills"))
}
