// Times 500 plans that each have an introductory offer, beside the same plans with none.

import planfit { Catalog }
import extra/timing
import ./sample { lines }

const plan_count = 500
const cycle_count = 24

fn main() {
  plans = sample.plans(plan_count, 1)
  catalogs = [("no offers", Catalog.new(plans)), ("offers", Catalog.new(sample.with_offers(plans)))]

  // Each household is on a different plan.
  households = timing.inputs(List.filled_by(32, seed => {
    (sample.history(cycle_count, sample.usage(cycle_count, u64(seed))), seed)
  }))

  report = timing.run((edit bench) => {
    for (name, catalog) in catalogs {
      bench.time(name, households, ((history, current)) => {
        comparison = catalog.replay(history, lines)
        (comparison.advise(current, 50, :per_cycle(2), [], 0), comparison.bills(current))
      })
    }
  })

  Console.print(report.comparison_text("no offers"))
}
