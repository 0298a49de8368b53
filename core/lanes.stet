// The vector code. Each lane runs one plan through the history, and keeps only its totals.
//
// It takes the same steps as billing.stet, which explains them, but in 32 bits. A group whose
// numbers might not fit is left to that module.

part packing, pricing, roaming, steps
part proofs/household, proofs/lane_bank, proofs/lane_days, proofs/lane_outcomes, proofs/packed
part proofs/lane_trips, proofs/lane_walk

import masks
import ./blocks { Block, DayRow, Days, Rows, block_days, block_size, no_rows }
import ./day_bits
import ./history { Abroad, Cycle, max_cycle_days }
import ./model { Charged, Run, Shortfall, Tally, are_in_order, cycle_at, over }
import ./outcome { Counts, Outcome, is_outcome_of }
import ./palette { Palettes, Picks }
import ./rows { Row, width, zeros }
import ./schedule { max_cycles }
import ./terms { RoamingTerms, Terms, plenty }
import ./units { LineCount, Money, Price, excess }

// A catalog's plans, in groups that need the same steps and run out at similar times.
pub type Lanes {
  groups: List<Group> = [],
  pass_sizes: Palettes = Palettes.new(),
  included_minutes: Palettes = Palettes.new(),
  included_texts: Palettes = Palettes.new(),
}

type Group {
  // Each lane's position in the catalog. Spare lanes repeat a plan.
  plans: [Size; width],
  plan_count: Size,

  allowance: Row,
  before_saved: Row,
  saved_cap: Row,
  lifetime: Row,
  top_up_room: Row,
  top_up_size: Row,
  top_up_reciprocal: Row,
  pass_size: Row,
  pass_limit: Row,
  pass_size_picks: Picks,
  minute_picks: Picks,
  text_picks: Picks,
  roaming: RoamingRows,

  // This is none if any of them is too large for a lane.
  prices: Prices?,

  // The steps that some lane needs.
  steps: Steps,
  // The different lifetimes that are too long for a DelayLine.
  long_lifetimes: List<u32>,
  smallest_allowance: u32,
  smallest_top_up: u32,
  // With more cycles than this, some lane's saved data could outgrow it.
  most_cycles: Int,

  // Each lane's plan, which only claims read.
  terms: ProofOnly<List<Terms>>,
}

// Whether each of the catalog's plans is in a lane, with its own terms.
pub spec fn Lanes.are_of(self, catalog: [Terms]) -> Bool {
  opaque

  @can_run_all(catalog) and every plan in 0..catalog.size {
    any group in @groups { group.has_plan(plan) }
  }
}

type Steps { saves: Bool, tops_up: Bool, runs_out: Bool, has_passes: Bool }

// What all groups need to know about a household.
type Household {
  cycle_count: u32,
  blocks: List<Block>,
  extra_line_months: u32,
  heaviest_cycle: u32,
  all_data: Int,
  // For each palette of included minutes or texts, how many more were used in all of the cycles.
  extra_minutes: List<Row>,
  extra_texts: List<Row>,
  // For each palette of pass sizes and then each block, the busy days that used more than a pass.
  heavy_days: List<Rows>,
  // This is none if nothing was used abroad.
  travel: Travel?,
}

// What a group's plans did in all of the cycles.
type Totals {
  top_ups: Row = zeros,
  day_passes: Row = zeros,
  extra_minutes: Row = zeros,
  extra_texts: Row = zeros,
  slow_days: Row = zeros,
  most_slow_days: Row = zeros,
  daily_fees: Row = zeros,
  travel_top_ups: Row = zeros,
  minutes_abroad: Row = zeros,
  texts_abroad: Row = zeros,
}

// A plan whose numbers are too large for a lane to price, or if `counts` is none, even to count.
pub data Unpriced { plan: Size, counts: Counts? = none }

pub spec fn is_listed(plan: Int, unpriced: [Unpriced]) -> Bool {
  any entry in unpriced { entry.plan == plan }
}

// Whether each is one of the catalog's plans, with the model's counts if it has any.
pub spec fn are_right(unpriced: [Unpriced], catalog: [Terms], cycles: [Cycle]) -> Bool {
  every entry in unpriced {
    entry.plan < catalog.size
      and (entry.counts is not some(counts)
        or counts.are_of(Run { terms: catalog[entry.plan], cycles }))
  }
}

// Sets each plan's outcome, and returns the plans for which it couldn't.
pub simd fn Lanes.replay(
  self,
  cycles: [Cycle],
  was_abroad: Bool,
  lines: LineCount,
  edit outcomes: [Outcome],
  catalog: ProofOnly<List<Terms>>,
) -> List<Unpriced> {
  require cycles.size <= max_cycles
  proved require @are_of(catalog), are_in_order(cycles), outcomes.size == catalog.size
  proved require was_abroad or stayed_home(cycles)
  claim outcomes.size == catalog.size and are_right(result, catalog, cycles)
  claim every plan, outcome in outcomes {
    is_outcome_of(outcome, Run { terms: catalog[plan], cycles }, lines) or is_listed(plan, result)
  }

  household = @household(cycles, was_abroad, lines) else {
    all = List.filled_by(outcomes.size, plan => Unpriced { plan })
    return all
  }

  var unpriced = List<Unpriced>()
  for at, group in @groups {
    // Any counts that the groups so far have left to be priced are right.
    invariant outcomes.size == catalog.size and are_right(unpriced, catalog, cycles)
    invariant every plan, outcome in outcomes {
      if any done in 0..at { @groups[done].has_plan(plan) } {
        is_outcome_of(outcome, Run { terms: catalog[plan], cycles }, lines)
          or is_listed(plan, unpriced)
      }
    }

    prove @can_run(group, catalog)
    var totals = Totals {}
    is_heavy = household.heaviest_cycle > group.smallest_allowance
    if is_heavy {
      if not group.can_count(household, proof_only(cycles)) {
        group.leave_out(edit unpriced, catalog, proof_only(cycles))
        continue
      }

      proof heavy_days_are_there(self, group, household, cycles, catalog)

      // A household that stayed at home gets its own loop, with no tests for use abroad.
      totals = if was_abroad {
        group.replay(household, true, proof_only(cycles))
      } else {
        group.replay(household, false, proof_only(cycles))
      }
    }

    may_run_out = is_heavy and group.steps.runs_out
    prove every k in 0..width { totals.has_drawn(k, group.run(k, cycles), may_run_out) } by {
      padding_adds_nothing(group.run(k, cycles), household.blocks.size * block_size)
      if not is_heavy { light_use_buys_nothing(group.run(k, cycles), cycles.size) }
    }

    proof extra_use_is_there(self, group, household, cycles, catalog)
    group.count_the_rest(household, may_run_out, edit totals, proof_only(cycles))
    if group.prices is some(prices) {
      cents = prices.cents_for(totals, household)
      prove every k in 0..width { cents[k] == group.run(k, cycles).cents(lines) }
      group.put_outcomes(
        cents,
        totals,
        edit outcomes,
        catalog,
        proof_only(cycles),
        proof_only(lines),
      )
    } else {
      group.put_counts(totals, edit unpriced, catalog, proof_only(cycles))
    }
  }

  unpriced
}

// Adds the minutes, the texts and the use abroad to what the group drew of its data.
inline fn Group.count_the_rest(
  self,
  household: Household,
  may_run_out: Bool,
  edit totals: Totals,
  cycles: Cycles,
) {
  proved require @is_packed(), household.is_of(cycles), @has_extra_use(household, cycles)
  proved require every k in 0..width { totals.has_drawn(k, @run(k, cycles), may_run_out) }
  claim @has_totals(totals, cycles)
  claim household.travel is not none or every k in 0..width { totals.charged(k) == Charged {} }

  // If no lane ran out, only the fair-use limit can have slowed any day.
  if not may_run_out and household.travel is some(travel) {
    @count_limited_days(travel, edit totals, cycles)
  }

  proof if household.travel is none { no_trips_at_home(cycles) }
  prove every k in 0..width { totals.has_tally(k, @run(k, cycles).tally(cycles.size)) } by {
    if not may_run_out { only_fair_use_slows(@run(k, cycles), cycles.size) }
  }

  totals.extra_minutes = @minute_picks.look_up(household.extra_minutes[@minute_picks.palette])
  totals.extra_texts = @text_picks.look_up(household.extra_texts[@text_picks.palette])
  if household.travel is some(travel) { @roam(travel, edit totals, cycles) }
  prove every k in 0..width { totals.are_of(k, @run(k, cycles)) } by {
    trips_are_charged(@run(k, cycles), cycles.size)
  }
}

// Returns none if its minutes, texts, lines or data abroad add up to more than a lane holds.
inline fn Lanes.household(self, cycles: [Cycle], was_abroad: Bool, lines: LineCount) -> Household? {
  require cycles.size <= max_cycles
  proved require are_in_order(cycles), was_abroad or stayed_home(cycles)
  claim if result is some(household) {
    household.is_of(cycles)
      and (household.travel is not none) == was_abroad
      and household.has_answers(self, cycles)
      and household.extra_line_months == cycles.size * (lines - 1)
  }

  var heaviest_cycle: u32 = 0, all_data = 0, all_minutes = 0, all_texts = 0
  for at, cycle in cycles {
    invariant all_data == cycles[..at].sum(done => done.data)
    invariant all_minutes == cycles[..at].sum(done => done.minutes)
    invariant all_texts == cycles[..at].sum(done => done.texts)

    heaviest_cycle = max(heaviest_cycle, cycle.data)
    all_data += cycle.data
    all_minutes += cycle.minutes
    all_texts += cycle.texts
  }

  if max(all_minutes, all_texts) > plenty { return none }
  Household {
    cycle_count: u32(cycles.size),
    blocks: blocks.of(cycles),
    extra_line_months: try u32.of(cycles.size * (lines - 1)),
    heaviest_cycle,
    all_data,
    extra_minutes: extra_use(@included_minutes, cycles, cycle => cycle.minutes),
    extra_texts: extra_use(@included_texts, cycles, cycle => cycle.texts),
    heavy_days: heavy_days(@pass_sizes, cycles),
    travel: if was_abroad { try @travel(cycles) } else { none },
  }
}

inline fn extra_use(palettes: Palettes, cycles: [Cycle], used_in: fn(Cycle) -> u32) -> List<Row> {
  proved require cycles.sum(used_in) <= plenty
  claim is_extra_use(result, palettes, cycles, used_in)

  var all = List<Row>()
  all.reserve_exact(palettes.all.size)
  for at, palette in palettes.all {
    invariant all.size == at
    invariant every i in 0..at { is_extra_row(all[i], palettes.all[i], cycles, used_in) }

    var included = zeros, extra = zeros
    included[..palette.size].copy_from(palette)
    for n, cycle in cycles {
      invariant is_extra_row(extra, palette, cycles[..n], used_in)
      invariant every k in 0..width { extra[k] <= cycles[..n].sum(used_in) }

      used = used_in(cycle)
      prove cycles[..n].sum(used_in) + used == cycles[..n + 1].sum(used_in) <= plenty
      for k in 0..width { extra[k] += excess(used, included[k]) }
    }

    all.push(extra)
  }

  all
}

inline fn heavy_days(palettes: Palettes, cycles: [Cycle]) -> List<Rows> {
  require cycles.size <= max_cycles
  claim are_heavy_days(result, palettes, cycles)

  block_count = cycles.size.ceil_div(block_size)
  var all = List.filled(palettes.all.size * block_count, no_rows)
  for at, cycle in cycles {
    used = cycle.spread(cycle.data)
    for palette, sizes in palettes.all {
      // The earlier cycles have all of their rows, and this one has those of the earlier palettes.
      invariant has_heavy_rows(all, palettes, cycles, at, palette)

      spec before = all
      edit days = all[palette * block_count + at / block_size][at % block_size]
      for place, size in sizes {
        invariant is_heavy_row(days, sizes[..place], cycle)

        days[place] = masks.bitmask_x32(day => used[day] > size)
      }

      proof one_more_heavy_row(before, all, palettes, cycles, at, palette)
    }
  }

  all
}

// Whether each lane is sure to hold its saved data and its count of top-ups.
inline fn Group.can_count(self, household: Household, cycles: Cycles) -> Bool {
  proved require @is_packed(), household.is_of(cycles)
  claim if result { @holds_counts(cycles, household.blocks.size * block_size) }

  count = household.blocks.size * block_size
  prove every k in 0..width {
    (@run(k, cycles).tally(count).top_ups - count) * @smallest_top_up <= household.all_data
  } by {
    top_ups_are_bounded(@run(k, cycles), count, @smallest_top_up)
  }

  count <= @most_cycles and i128(household.all_data) <= i128(plenty - count) * @smallest_top_up
}
