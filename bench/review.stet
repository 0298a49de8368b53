// Times a carrier's review of all its subscribers. It prints a digest of the answers, which is the
// same for every correct build, and logs the time.

import planfit { Bill, Catalog, History }
import random
import ./sample { Household, covered_through }

const plan_count = 500
const household_count = 3000
const review_count = 100_000
const rounds = 5

fn main() {
  catalog = Catalog.new(sample.plans(plan_count, 1))
  households = List.filled_by(household_count, seed => sample.household(plan_count, u64(seed)))

  var rng = random.new(7), digest: u64 = 0, best = 1h
  for _ in 0..rounds {
    start = Clock.monotonic()
    for turn in 0..review_count {
      review(catalog, households[rng.below(household_count)], turn % 50 == 0, edit digest)
    }

    best = min(best, Clock.monotonic() - start)
  }

  Console.print(digest.hex(16))
  Log.line("{review_count} households took {best.ms()} ms in the best of {rounds} rounds")
}

fn review(catalog: Catalog, household: Household, wants_all_bills: Bool, edit digest: u64) {
  history = History.new(
    household.first_day, household.cycle_count, household.usage, household.billing_day,
    covered_through,
  )
  comparison = catalog.replay(history, household.lines)
  add_bills(comparison.bills(household.current), edit digest)

  match comparison.advise(household.current, 50, household.limit, saved: [], offer_cycles_left: 0) {
    :switch(plan, _, _) | :no_saving(plan) => add_bills(comparison.bills(plan), edit digest)
    :stay | :nothing_fits => {}
  }

  if wants_all_bills {
    for plan in 0..plan_count { add_bills(comparison.bills(plan), edit digest) }
  }
}

fn add_bills(bills: [Bill], edit digest: u64) {
  sum = bills.sum(bill => bill.total.units + bill.slow_days.size + bill.data.slowed)
  digest = digest *% 31 +% u64(sum)
}
