import ../tests/dates { all_time }
import ../tests/helpers { date }
import ./history { History, Usage }
import ./plan { IntroOffer, Plan, Roaming, Rollover, TopUp }
import ./units { LineNumber, gigabyte }

// Returns the plans that the lanes leave out, for a household that uses 200 GB in every month.
fn left_out(plan: Plan, months: Int, line_abroad: LineNumber? = none) -> List<Size> {
  first_day = date("2026-01-01")
  usage = List.filled_by(months, month => {
    day = first_day.plus_months(month) else panic("it's in range")
    Usage { date: day, data: 200 * gigabyte, line_abroad }
  })

  var outcomes = [Outcome { total: 0, slow_days: 0, most_slow_days_in_a_cycle: 0 }]
  calendar = History.new(first_day, months, usage, billing_day: 1, all_time).calendar
  catalog = [Terms.of(plan)]
  Lanes.new(catalog)
    .replay(calendar.cycles, calendar.was_abroad, 5, edit outcomes, proof_only(catalog))
    .map(unpriced => unpriced.plan)
}

test "lanes run ordinary plans themselves, and leave out what they can't hold" {
  rollover = Rollover { cycles: 12, order: :saved_first }
  top_up = TopUp { data: 1000, price: 0.01 }
  plan = Plan { name: "Large", monthly_fee: 90, data: :up_to(100 * gigabyte), rollover, top_up }
  expect left_out(plan, 120).is_empty()

  saves_forever = Plan { ..plan, rollover: Rollover { ..rollover, cycles: u32.max_value() } }
  expect left_out(saves_forever, 40).is_empty()
  expect left_out(saves_forever, 41).has(0)

  by_the_kilobyte = Plan { ..plan, top_up: TopUp { ..top_up, data: 1 } }
  expect left_out(by_the_kilobyte, 21).is_empty()
  expect left_out(by_the_kilobyte, 22).has(0)
}

test "lanes run a household that goes abroad, until its data there is more than they hold" {
  roaming = Roaming { daily_fee: 10, fair_use: :up_to(20 * gigabyte) }
  plan = Plan { name: "Travel", monthly_fee: 90, data: :up_to(100 * gigabyte), roaming }
  expect left_out(each(plan, Plan { ..plan, roaming: none }), 21, line_abroad: 1).is_empty()
  expect left_out(plan, 22, line_abroad: 1).has(0)
}

test "lanes price a plan with an offer, however long it is" {
  intro_offer = IntroOffer { monthly_fee: 10, cycles: each(3, u32.max_value()) }
  plan = Plan { name: "Welcome", monthly_fee: 30, intro_offer, data: :up_to(100 * gigabyte) }
  expect left_out(plan, 24).is_empty()
}

test "multiplying by a reciprocal divides exactly" (amount: u32, size: u32) {
  if size > 0 {
    expect blocks_in(amount, size, reciprocal_of(size)) == amount.ceil_div(size)
  }
}

test "it's exact beside the largest multiple of a size, where its error is greatest" {
  size =
    u32(each(1, 2, 3, 7, 1000, 65_535, 65_537, 1_000_000, 0x7fff_ffff, 0x8000_0000, 0xffff_ffff))
  multiple = u32.max_value().round_down(size)
  for amount in [multiple - 1, multiple, multiple.saturating_add(1), u32.max_value()] {
    expect blocks_in(amount, size, reciprocal_of(size)) == amount.ceil_div(size)
  }
}
