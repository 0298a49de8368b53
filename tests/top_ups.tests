// Bills that were worked out by hand, for plans with automatic top-ups.

import planfit { Charge, DataUse, Limit, Plan, TopUp }
import ./helpers { bills_for, data_on, date }

fn with_top_ups(data: u32, per_cycle: Limit) -> Plan {
  top_up = TopUp { data, price: 2.50, per_cycle }
  Plan { name: "Top-ups", monthly_fee: 20, data: :up_to(100), top_up }
}

test "a top-up is bought for the first kilobyte that needs it" {
  (used, count) = each((100, 0), (101, 1), (130, 1), (131, 2), (400, 10))
  bill = bills_for(with_top_ups(30, :unlimited), months: 1, [data_on("2026-01-05", u32(used))])[0]
  expect bill.top_ups.count == count
}

test "a top-up lasts to the end of its cycle, and no longer" {
  usage = [data_on("2026-01-05", 101), data_on("2026-01-31", 9), data_on("2026-02-01", 101)]
  bills = bills_for(with_top_ups(30, :unlimited), months: 2, usage)
  expect bills.map(bill => bill.top_ups) == [Charge { count: 1, cost: 2.50 }; 2]
  expect bills[0].total == 22.50
}

test "data is slowed once the last top-up is used up" {
  usage = [data_on("2026-01-05", 160), data_on("2026-01-06", 7)]
  bill = bills_for(with_top_ups(30, :up_to(2)), months: 1, usage)[0]
  expect bill.data == DataUse { from_allowance: 100, from_top_ups: 60, slowed: 7 }
  expect bill.slow_days == [date("2026-01-06")]
  expect bill.total == 25
}

test "the largest use is counted exactly" {
  usage = [data_on("2026-01-05", 0xffff_ffff)]
  expect bills_for(with_top_ups(1, :unlimited), months: 1, usage)[0].total == 10_737_418_007.50
  expect bills_for(with_top_ups(0x8000_0000, :up_to(2)), months: 1, usage)[0].total == 25
}
