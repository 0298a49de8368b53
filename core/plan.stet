// The terms of a phone plan. Allowances and limits are for one billing cycle, and for the whole
// household.

import ./units { Kilobytes, Price }

pub type Limit = unlimited | up_to(u32)

// How calls or texts are charged. Each one past the included ones costs `price`.
pub type Metering = unlimited | metered(included: u32, price: Price)

// Whether saved data is used before the cycle's own allowance, or only after it.
pub type DrawOrder = saved_first | allowance_first

// What's left of the allowance at the end of a cycle is saved, and can be used in the next `cycles`
// cycles, oldest first. `cap` is the most that can be held at once.
pub data Rollover { cycles: u32, order: DrawOrder, cap: Limit = :unlimited } where cycles > 0

// More data, which is bought automatically when the plan's own has run out. What's left of it at
// the end of the cycle is lost. For pay as you go, use a small top-up with no limit.
pub data TopUp { data: Kilobytes, price: Price, per_cycle: Limit = :unlimited } where data > 0

// Data for the rest of one day. A pass starts when the plan's own data and its top-ups have run
// out, and at most one starts in a day.
pub data DayPass { data: Limit, price: Price, per_cycle: Limit = :unlimited }
  where data != :up_to(0)

// How calls or texts abroad are charged. Those that are `charged` don't use up the included ones.
pub type MeteringAbroad = as_at_home | charged(price: Price)

// What a plan gives abroad, where all countries are alike.
pub data Roaming {
  // Each line pays this once for each day on which it used anything abroad.
  daily_fee: Price = 0,
  // The most daily fees that are charged. The rest are free, with the same service.
  max_daily_fees: Limit = :unlimited,
  // A cycle's first kilobytes abroad, up to this many, are treated like data at home. This holds
  // even if the plan's own data is unlimited.
  fair_use: Limit,
  // Data past the fair-use limit draws only on these, and what they don't cover is slowed.
  travel_top_up: TopUp? = none,
  minutes: MeteringAbroad = :as_at_home,
  texts: MeteringAbroad = :as_at_home,
}

// A household that joins a plan pays this in place of the usual monthly fee, for the history's
// first `cycles` cycles. One that's already on the plan gets only the cycles that it has left.
pub data IntroOffer { monthly_fee: Price, cycles: u32 } where cycles > 0

pub data Plan {
  name: Text,
  // This covers the first line.
  monthly_fee: Price,
  intro_offer: IntroOffer? = none,
  extra_line_fee: Price = 0,
  max_lines: Limit = :unlimited,
  // This is paid once, so it counts against a switch but isn't on any cycle's bill.
  joining_fee: Price = 0,
  // A household can stay on a closed plan, but nobody can join it.
  is_closed: Bool = false,
  // Kilobytes at full speed. What nothing else covers is slowed, and costs nothing.
  data: Limit,
  // This has no effect if data is unlimited.
  rollover: Rollover? = none,
  top_up: TopUp? = none,
  day_pass: DayPass? = none,
  minutes: Metering = :unlimited,
  texts: Metering = :unlimited,
  // Without this, use abroad isn't served.
  roaming: Roaming? = none,
}

// The plan of a household that's already on it, and has this many cycles of its offer left.
pub spec fn Plan.with_offer_left(self, cycles: u32) -> Plan {
  if cycles > 0 and @intro_offer is some(offer) {
    Plan { ..self, intro_offer: IntroOffer { ..offer, cycles } }
  } else {
    Plan { ..self, intro_offer: none }
  }
}
