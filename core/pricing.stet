// Turns a group's totals into its plans' outcomes.

part of lanes

// Six charges at such prices, and four abroad at half of them, add up to less than Money holds,
// whatever their counts. The two monthly fees are one charge, since no cycle has both.
const max_lane_price = (1 << 28) - 1

type LanePrice = u32 where it <= max_lane_price
type PriceRow = [LanePrice; width]
type Cents = u64 where it < 1 << 63

type Prices {
  monthly_fee: PriceRow,
  intro_fee: PriceRow,
  intro_cycles: Row,
  extra_line_fee: PriceRow,
  top_up: PriceRow,
  day_pass: PriceRow,
  minute: PriceRow,
  text: PriceRow,
  daily_fee: PriceRow,
  travel_top_up: PriceRow,
  minute_abroad: PriceRow,
  text_abroad: PriceRow,
}

fn prices_of(plans: [Terms]) -> Prices? {
  require plans.size == width
  claim if result is some(prices) {
    every k in 0..width { prices.are_in(k, plans[k]) }
  }

  Prices {
    monthly_fee: try price_row(plans, plan => plan.monthly_fee),
    intro_fee: try price_row(plans, plan => plan.intro_fee),
    intro_cycles: row(plans, plan => plan.intro_cycles),
    extra_line_fee: try price_row(plans, plan => plan.extra_line_fee),
    top_up: try price_row(plans, plan => plan.top_up_price),
    day_pass: try price_row(plans, plan => plan.pass_price),
    minute: try price_row(plans, plan => plan.minute_price),
    text: try price_row(plans, plan => plan.text_price),
    daily_fee: try price_row_abroad(plans, plan => plan.roaming.daily_fee),
    travel_top_up: try price_row_abroad(plans, plan => plan.roaming.top_up_price),
    minute_abroad: try price_row_abroad(plans, plan => plan.roaming.minute_price),
    text_abroad: try price_row_abroad(plans, plan => plan.roaming.text_price),
  }
}

fn price_row(plans: [Terms], price: fn(Terms) -> Price) -> PriceRow? {
  require plans.size == width
  claim if result is some(cents) {
    every k in 0..width { cents[k] == price(plans[k]).units }
  }

  var cents: PriceRow = [0; width]
  for k in 0..width {
    cents[k] = try LanePrice.of(try u32.of(price(plans[k]).units))
  }

  cents
}

fn price_row_abroad(plans: [Terms], price: fn(Terms) -> Price) -> PriceRow? {
  require plans.size == width
  claim if result is some(cents) {
    every k in 0..width { cents[k] == price(plans[k]).units <= max_lane_price / 2 }
  }

  cents = try price_row(plans, price)
  if cents.any(each_price => each_price > max_lane_price / 2) { none } else { cents }
}

inline fn Prices.cents_for(self, totals: Totals, household: Household) -> [Cents; width] {
  proved require every k in 0..width {
    max(max(@daily_fee[k], @travel_top_up[k]), max(@minute_abroad[k], @text_abroad[k]))
      <= max_lane_price / 2
  }

  proved require household.travel is not none
    or every k in 0..width { totals.charged(k) == Charged {} }
  claim every k in 0..width {
    result[k]
      == min(household.cycle_count, @intro_cycles[k]) * @intro_fee[k]
        + over(household.cycle_count, @intro_cycles[k]) * @monthly_fee[k]
        + household.extra_line_months * @extra_line_fee[k]
        + totals.top_ups[k] * @top_up[k]
        + totals.day_passes[k] * @day_pass[k]
        + totals.extra_minutes[k] * @minute[k]
        + totals.extra_texts[k] * @text[k]
        + totals.daily_fees[k] * @daily_fee[k]
        + totals.travel_top_ups[k] * @travel_top_up[k]
        + totals.minutes_abroad[k] * @minute_abroad[k]
        + totals.texts_abroad[k] * @text_abroad[k]
  }

  var cents: [Cents; width] = [0; width]
  for k in 0..width {
    intro_count = min(household.cycle_count, @intro_cycles[k])
    cents[k] = cost(intro_count, @intro_fee[k])
      + cost(household.cycle_count - intro_count, @monthly_fee[k])
      + cost(household.extra_line_months, @extra_line_fee[k])
      + cost(totals.top_ups[k], @top_up[k])
      + cost(totals.day_passes[k], @day_pass[k])
      + cost(totals.extra_minutes[k], @minute[k])
      + cost(totals.extra_texts[k], @text[k])
  }

  if household.travel is none { return cents }
  for k in 0..width {
    cents[k] += cost(totals.daily_fees[k], @daily_fee[k])
      + cost(totals.travel_top_ups[k], @travel_top_up[k])
      + cost(totals.minutes_abroad[k], @minute_abroad[k])
      + cost(totals.texts_abroad[k], @text_abroad[k])
  }

  cents
}

inline fn cost(count: u32, price: LanePrice) -> u64 { u64(count) * u64(price) }

inline fn Group.put_outcomes(
  self,
  cents: [Cents; width],
  totals: Totals,
  edit outcomes: [Outcome],
  catalog: ProofOnly<List<Terms>>,
  cycles: Cycles,
  lines: ProofOnly<Int>,
) {
  proved require @is_from(catalog), outcomes.size == catalog.size, @has_totals(totals, cycles)
  proved require every k in 0..width { cents[k] == @run(k, cycles).cents(lines) }
  claim every plan, outcome in outcomes {
    is_outcome_of(outcome, Run { terms: catalog[plan], cycles }, lines)
      or outcome == (old outcomes)[plan] and not @has_plan(plan)
  }

  // Loops this short are unrolled.
  for quarter in 0..width / 4 {
    for offset in 0..4 {
      invariant @has_put(4 * quarter + offset, outcomes, old outcomes, catalog, cycles, lines)

      k = 4 * quarter + offset
      outcomes[@plans[k]] = Outcome {
        total: Money.units(Int(cents[k])),
        slow_days: totals.slow_days[k],
        most_slow_days_in_a_cycle: totals.most_slow_days[k],
      }
    }
  }
}

fn Group.leave_out(
  self,
  edit unpriced: List<Unpriced>,
  catalog: ProofOnly<List<Terms>>,
  cycles: Cycles,
) {
  proved require @is_from(catalog), are_right(unpriced, catalog, cycles)
  claim are_right(unpriced, catalog, cycles) and @has_listed(@plan_count, unpriced, old unpriced)

  for k in 0..@plan_count { unpriced.push(Unpriced { plan: @plans[k] }) }
}

fn Group.put_counts(
  self,
  totals: Totals,
  edit unpriced: List<Unpriced>,
  catalog: ProofOnly<List<Terms>>,
  cycles: Cycles,
) {
  proved require @is_from(catalog),
    are_right(unpriced, catalog, cycles),
    @has_totals(totals, cycles)
  claim are_right(unpriced, catalog, cycles) and @has_listed(@plan_count, unpriced, old unpriced)

  for k in 0..@plan_count {
    counts = Counts {
      top_ups: totals.top_ups[k],
      day_passes: totals.day_passes[k],
      extra_minutes: totals.extra_minutes[k],
      extra_texts: totals.extra_texts[k],
      daily_fees: totals.daily_fees[k],
      travel_top_ups: totals.travel_top_ups[k],
      minutes_abroad: totals.minutes_abroad[k],
      texts_abroad: totals.texts_abroad[k],
      slow_days: totals.slow_days[k],
      most_slow_days: totals.most_slow_days[k],
    }

    unpriced.push(Unpriced { plan: @plans[k], counts })
  }
}
