// An itemized bill for one cycle of one plan.

import time { Date }
import ./units { Kilobytes, Money }

// How many of something were charged for, and what they cost together.
pub data Charge { count: u32 = 0, cost: Money = 0 }

// Where a cycle's data came from. Each kilobyte that was used is in exactly one field. Data abroad
// that's within the fair-use limit is in the same fields as data at home.
pub data DataUse {
  from_saved: Kilobytes = 0,
  from_allowance: Kilobytes = 0,
  from_top_ups: Kilobytes = 0,
  from_day_passes: Kilobytes = 0,
  slowed: Kilobytes = 0,
  from_travel_top_ups: Kilobytes = 0,
  slowed_past_fair_use: Kilobytes = 0,
  // This was used abroad, on a plan with no roaming.
  not_served: Kilobytes = 0,
}

// What happened to saved data at the end of a cycle. The balance is what the next cycle can use.
pub data SavedData { expired: Kilobytes = 0, added: Kilobytes = 0, balance: Size = 0 }

pub data Bill {
  first_day: Date,
  last_day: Date,
  // The fee that was charged, and whether it was that of the plan's introductory offer.
  monthly_fee: Money,
  is_introductory: Bool = false,
  extra_lines: Charge,
  top_ups: Charge,
  day_passes: Charge,
  extra_minutes: Charge,
  extra_texts: Charge,
  // These leave out the daily fees past the plan's limit, which are free.
  daily_fees: Charge = Charge {},
  travel_top_ups: Charge = Charge {},
  // The minutes and texts that were charged at the plan's prices abroad.
  minutes_abroad: Charge = Charge {},
  texts_abroad: Charge = Charge {},
  total: Money,
  // The minutes and texts that were served and weren't charged for.
  included_minutes: u32,
  included_texts: u32,
  // Those that were used abroad, on a plan with no roaming.
  minutes_not_served: u32 = 0,
  texts_not_served: u32 = 0,
  data: DataUse,
  saved: SavedData,
  // The days on which any data was slowed, in order.
  slow_days: List<Date>,
}
