// Times 500 plans for a household that's abroad for four weeks a year, beside the same use at home.

import planfit { Catalog, History, Usage }
import extra/timing
import ./sample { lines }

const plan_count = 500
const cycle_count = 24

fn main() {
  catalog = Catalog.new(sample.roaming_plans(plan_count, 1))

  // Few plans run out for a light household, so it has the least other work to hide a trip in.
  for share in [u32(1), 10] {
    at_home = List.filled_by(8, seed => {
      sample.usage(cycle_count, u64(seed))
        .map(record => Usage { ..record, data: record.data / share })
    })

    var variants = List<(Text, List<List<Usage>>)>()
    variants.push(("at home", at_home))
    for trips in [1, 2, 4, 14] {
      variants.push(
        (
          "{trips.with_noun("trip", "trips")} a year",
          at_home.map(usage => sample.with_trips(usage, trips)),
        )
      )
    }

    Console.print("With 1/{share} of the sample's data")
    time_replay(catalog, variants)
    time_advice(catalog, variants)
  }
}

fn history_of(usage: [Usage]) -> History { sample.history(cycle_count, usage) }

fn time_replay(catalog: Catalog, variants: [(Text, List<List<Usage>>)]) {
  histories = variants.map(variant => timing.inputs(variant.1.map(usage => history_of(usage))))
  report = timing.run((edit bench) => {
    for at, variant in variants {
      bench.time(
        "replay, {variant.0}",
        histories[at],
        history => catalog.replay(history, lines).outcomes,
      )
    }
  })

  Console.print(report.comparison_text("replay, at home"))
}

fn time_advice(catalog: Catalog, variants: [(Text, List<List<Usage>>)]) {
  households = variants.map(variant => timing.inputs(variant.1))
  report = timing.run((edit bench) => {
    for at, variant in variants {
      bench.time("advice, {variant.0}", households[at], usage => {
        comparison = catalog.replay(history_of(usage), lines)
        (comparison.advise(0, 50, :per_cycle(2), [], 0), comparison.bills(0))
      })
    }
  })

  Console.print(report.comparison_text("advice, at home"))
}
