// Bills that were worked out by hand, for plans that save unused data.

import planfit { Bill, DataUse, Plan, Rollover, SavedData, TopUp }
import ./helpers { bills_for, data_on }

fn saving(rollover: Rollover) -> Plan {
  Plan { name: "Rollover", monthly_fee: 20, data: :up_to(100), rollover }
}

// Returns the bills for one amount of data in each month.
fn monthly(plan: Plan, amounts: [u32]) -> List<Bill> {
  usage = List.filled_by(amounts.size, at => data_on("2026-{(at + 1).zero_pad(2)}-01", amounts[at]))
  bills_for(plan, amounts.size, usage)
}

test "saved data works on its last day, and not on the next" {
  plan = saving(Rollover { cycles: 2, order: :allowance_first })
  before = [data_on("2026-01-01", 70), data_on("2026-02-01", 100)]
  in_time = bills_for(plan, months: 4, before + [data_on("2026-03-31", 130)])
  expect in_time[2].data == DataUse { from_allowance: 100, from_saved: 30 }

  late =
    bills_for(plan, months: 4, before + [data_on("2026-03-31", 100), data_on("2026-04-01", 130)])
  expect late[2].saved == SavedData { expired: 30 }
  expect late[3].data == DataUse { from_allowance: 100, slowed: 30 }
}

test "the oldest saved data is used first" {
  bills = monthly(saving(Rollover { cycles: 2, order: :allowance_first }), [70, 80, 125, 100])
  expect bills.map(bill => bill.saved.expired) == [0, 0, 5, 20]
  expect bills.map(bill => bill.saved.balance) == [30, 50, 20, 0]
}

test "using saved data first leaves fresh data to save" {
  amounts: List<u32> = [40, 100, 160]
  expect monthly(saving(Rollover { cycles: 1, order: :saved_first }), amounts)[2].data.slowed == 0
  expect monthly(saving(Rollover { cycles: 1, order: :allowance_first }), amounts)[2].data.slowed
    == 60
}

test "nothing is saved past the cap, but what expires makes room" {
  bills = monthly(saving(Rollover { cycles: 2, order: :saved_first, cap: :up_to(150) }), [0, 0, 0])
  expect bills[1].saved == SavedData { added: 50, balance: 150 }
  expect bills[2].saved == SavedData { expired: 100, added: 100, balance: 150 }
}

test "one heavy month uses up the saved data before any top-up, and top-ups aren't saved" {
  rollover = Rollover { cycles: 12, order: :saved_first }
  plan = Plan { ..saving(rollover), top_up: TopUp { data: 50, price: 5 } }
  bill = monthly(plan, [60, 60, 190])[2]
  expect bill.data == DataUse { from_saved: 80, from_allowance: 100, from_top_ups: 10 }
  expect (bill.saved, bill.total) == (SavedData {}, 25)
}

test "unlimited data saves nothing" {
  plan = Plan { ..saving(Rollover { cycles: 1, order: :saved_first }), data: :unlimited }
  expect monthly(plan, [5, 5]).all(bill => bill.saved == SavedData {})
}

test "saved data can grow past 32 bits" {
  most = u32.max_value()
  plan = Plan { ..saving(Rollover { cycles: 3, order: :saved_first }), data: :up_to(most) }
  bills = monthly(plan, [0, 0, 0, 0, most])
  expect bills[3].saved == SavedData { expired: most, added: most, balance: 3 * Int(most) }
  expect bills[4].data == DataUse { from_saved: most }
}

test "saved data expires on time after more than 32 bits of it have come and gone" {
  plan = Plan { ..saving(Rollover { cycles: 2, order: :saved_first }), data: :up_to(1 << 30) }
  bills = monthly(plan, List.filled(11, u32(0)) + [3 * (1 << 30) + 1])
  expect bills[11].data == DataUse { from_saved: 1 << 31, from_allowance: 1 << 30, slowed: 1 }
}

test "saved data lasts for exactly its lifetime, however long that is" {
  lifetime = each(1..=35)
  late = each(0, 1)
  usage = List.filled_by(lifetime + late, at => {
    month = at + 1
    data: u32 = if month == lifetime + late { 200 } else { 100 }
    data_on("{2026 + month / 12}-{(month % 12 + 1).zero_pad(2)}-01", data)
  })

  plan = saving(Rollover { cycles: u32(lifetime), order: :allowance_first })
  expect bills_for(plan, usage.size + 1, usage)[usage.size].data.slowed == 100 * late
}
