// Runs one group of lanes through a household's use abroad.
//
// Few days are spent abroad, so those are taken one at a time. The other days are still counted by
// a search, as they are for a household that stays at home.

part of lanes

type RoamingRows {
  fair_use: Row,
  slowed_after: Row,
  top_up_room: Row,
  top_up_size: Row,
  top_up_reciprocal: Row,
  daily_fee_limit: Row,
  // These are 1 if minutes or texts abroad count as at home, and otherwise 0.
  counts_minutes: Row,
  counts_texts: Row,

  // With no more data abroad in a cycle than this, no lane buys a travel top-up, or is slowed.
  first_top_up_after: u32,
  first_slowed_after: u32,
}

fn RoamingRows.of(plans: [Terms]) -> RoamingRows {
  require plans.size == width

  RoamingRows {
    fair_use: row(plans, plan => plan.roaming.fair_use),
    slowed_after: row(plans, plan => plan.roaming.slowed_after()),
    top_up_room: row(plans, plan => plan.roaming.top_up_room),
    top_up_size: row(plans, plan => plan.roaming.top_up_size),
    top_up_reciprocal: row(plans, plan => reciprocal_of(plan.roaming.top_up_size)),
    daily_fee_limit: row(plans, plan => plan.roaming.daily_fee_limit),
    counts_minutes: row(plans, plan => u32(plan.roaming.counts_minutes)),
    counts_texts: row(plans, plan => u32(plan.roaming.counts_texts)),
    first_top_up_after: smallest(plans, plan => if plan.roaming.top_up_room > 0 {
      plan.roaming.fair_use
    } else {
      plenty
    }),
    first_slowed_after: smallest(plans, plan => plan.roaming.slowed_after()),
  }
}

// What all groups need to know about a household's use abroad.
type Travel {
  // That of each cycle, four at a time, and that of just the cycles that have any.
  blocks: List<BlockAbroad>,
  trips: List<Abroad>,
  heaviest_trip: u32,
  minutes: u32,
  texts: u32,
  // These are like a Household's, but count only use at home.
  extra_minutes: List<Row>,
  extra_texts: List<Row>,
}

type BlockAbroad = [Abroad; block_size]

// Returns none if the data abroad adds up to more than a lane holds.
inline fn Lanes.travel(self, cycles: [Cycle]) -> Travel? {
  var all = List.filled(cycles.size.ceil_div(block_size), [Abroad {}; block_size])
  var trips = List<Abroad>(), heaviest_trip: u32 = 0, data = 0, minutes = 0, texts = 0
  for at, cycle in cycles {
    if cycle.abroad.line_days == 0 { continue }

    all[at / block_size][at % block_size] = cycle.abroad
    trips.push(cycle.abroad)
    heaviest_trip = max(heaviest_trip, cycle.abroad.data)
    data += cycle.abroad.data
    minutes += cycle.abroad.minutes
    texts += cycle.abroad.texts
  }

  if data > plenty { return none }
  Travel {
    blocks: all,
    trips,
    heaviest_trip,
    minutes: u32(minutes),
    texts: u32(texts),
    extra_minutes: extra_use(
      @included_minutes,
      cycles,
      cycle => excess(cycle.minutes, cycle.abroad.minutes),
    ),
    extra_texts: extra_use(
      @included_texts,
      cycles,
      cycle => excess(cycle.texts, cycle.abroad.texts),
    ),
  }
}

inline fn has_data(abroad: BlockAbroad) -> Bool {
  (abroad[0].data | abroad[1].data | abroad[2].data | abroad[3].data) != 0
}

// Counts what's charged abroad, and takes those minutes and texts out of the extra ones.
inline fn Group.roam(self, travel: Travel, edit totals: Totals) {
  terms = @roaming
  var daily_fees = zeros, top_ups = zeros
  for trip in travel.trips {
    for k in 0..width {
      daily_fees[k] = daily_fees[k] +% min(trip.line_days, terms.daily_fee_limit[k])
    }
  }

  if travel.heaviest_trip > terms.first_top_up_after {
    for trip in travel.trips {
      for k in 0..width {
        bought = min(excess(trip.data, terms.fair_use[k]), terms.top_up_room[k])
        top_ups[k] =
          top_ups[k] +% blocks_in(bought, terms.top_up_size[k], terms.top_up_reciprocal[k])
      }
    }
  }

  totals.daily_fees = daily_fees
  totals.travel_top_ups = top_ups
  minutes_at_home = @minute_picks.look_up(travel.extra_minutes[@minute_picks.palette])
  texts_at_home = @text_picks.look_up(travel.extra_texts[@text_picks.palette])
  for k in 0..width {
    counts_minutes = terms.counts_minutes[k] != 0
    counts_texts = terms.counts_texts[k] != 0
    totals.extra_minutes[k] = if counts_minutes {
      totals.extra_minutes[k]
    } else {
      minutes_at_home[k]
    }

    totals.extra_texts[k] = if counts_texts { totals.extra_texts[k] } else { texts_at_home[k] }
    totals.minutes_abroad[k] = if counts_minutes { 0 } else { travel.minutes }
    totals.texts_abroad[k] = if counts_texts { 0 } else { travel.texts }
  }
}

// Counts the slow days of a group whose plans never ran out, so only the fair-use limit slowed any.
inline fn Group.count_limited_days(self, travel: Travel, edit totals: Totals) {
  if travel.heaviest_trip <= @roaming.first_slowed_after { return }

  var all = zeros, most = zeros
  for trip in travel.trips {
    var slowed = zeros, days = zeros, rest = trip.days
    for k in 0..width { slowed[k] = excess(trip.data, @roaming.slowed_after[k]) }
    while rest != 0 {
      after = trip.data_after[rest.trailing_zeros()]
      rest &= rest - 1
      for k in 0..width { days[k] = days[k] +% u32(after < slowed[k]) }
    }

    for k in 0..width {
      all[k] = all[k] +% days[k]
      most[k] = max(most[k], days[k])
    }
  }

  totals.slow_days = all
  totals.most_slow_days = most
}

// Takes the data that's past each lane's fair-use limit out of what a block's cycles used.
inline fn Group.set_aside(self, abroad: BlockAbroad, edit used: Rows) {
  for j in 0..block_size {
    for k in 0..width {
      used[j][k] = used[j][k] -% excess(abroad[j].data, @roaming.fair_use[k])
    }
  }
}

// What a cycle's days abroad came to in each lane. Bit n stands for busy day n.
type DaysAbroad {
  // The days that had some of the shortfall, and those that are slow even if they get a pass.
  short: Row = zeros,
  slow: Row = zeros,
}

// Takes the days of a cycle that used data abroad. It also adds to each lane's shortfall the data
// past the fair-use limit that was used after the plan ran out. The other days then have the same
// parts of that as they have of the real shortfall.
inline fn Group.walk_days_abroad(
  self,
  data_after: [u32; 32],
  abroad: Abroad,
  has_passes: Bool,
  edit short: Row,
) -> DaysAbroad {
  var past = zeros, slowed = zeros, set_aside = zeros
  for k in 0..width {
    past[k] = excess(abroad.data, @roaming.fair_use[k])
    slowed[k] = excess(abroad.data, @roaming.slowed_after[k])
  }

  var days = DaysAbroad {}, rest = abroad.days
  while rest != 0 {
    day = rest.trailing_zeros()
    bit = u32(1) << day
    rest ^= bit
    (all_after, all_from) = (data_after[day], data_after[day + 1])
    (abroad_after, abroad_from) = (abroad.data_after[day], abroad.data_after[day + 1])
    for k in 0..width {
      past_from = min(abroad_from, past[k])
      after = all_after -% min(abroad_after, past[k])
      from = min(all_from -% past_from, short[k])
      outruns_pass = has_passes and after < excess(from, @pass_size[k])
      days.short[k] = if after < from { days.short[k] | bit } else { days.short[k] }
      days.slow[k] = if outruns_pass | (abroad_after < slowed[k]) {
        days.slow[k] | bit
      } else {
        days.slow[k]
      }

      set_aside[k] = if after < short[k] { past_from } else { set_aside[k] }
    }
  }

  for k in 0..width { short[k] = short[k] +% set_aside[k] }
  days
}

// This is `start_passes` for a cycle that used data abroad, on the busy days in `days_abroad`.
inline fn Group.start_passes_abroad(
  self,
  data_after: [u32; 32],
  heavy_days: Row,
  days_abroad: u32,
  away: DaysAbroad,
  short: Row,
  edit days: DayRow,
) -> DayRow {
  var slow = zeros, passes: DayRow = [0; width]
  for k in 0..width {
    slow[k] = day_bits.below(days[k]) & ~days_abroad | away.short[k]
  }

  if @steps.has_passes {
    heavy = @pass_size_picks.look_up(heavy_days)
    after = data_after
    for k in 0..width {
      over_pass = days_over_pass(after, heavy[k], short[k], days[k], @pass_size[k])
      last_pass = day_bits.start_of_earliest(slow[k], @pass_limit[k])
      passes[k] = min(day_bits.count(slow[k]), @pass_limit[k])
      slow[k] = slow[k] & day_bits.below(last_pass) | over_pass & ~days_abroad
    }
  }

  for k in 0..width { days[k] = day_bits.count(slow[k] | away.slow[k]) }
  passes
}

// This is `count_days` for a block that used data abroad.
inline fn Group.count_days_abroad(
  self,
  block: Block,
  abroad: BlockAbroad,
  heavy_days: Rows,
  shortfall: Rows,
  edit days: DayTotals,
  cycles: Cycles,
  at: ProofOnly<Int>,
) {
  var away = [DaysAbroad {}; block_size], short = shortfall
  for j in 0..block_size {
    if abroad[j].days == 0 { continue }

    // This gives each kind of group its own loop.
    after = block.days[j].data_after
    away[j] = if @steps.has_passes {
      @walk_days_abroad(after, abroad[j], true, edit short[j])
    } else {
      @walk_days_abroad(after, abroad[j], false, edit short[j])
    }
  }

  var slow = block.count_short_days(short)
  var passes: [DayRow; block_size] = [[0; width]; block_size]
  for j in 0..block_size {
    after = block.days[j].data_after
    if abroad[j].days != 0 {
      passes[j] =
        @start_passes_abroad(after, heavy_days[j], abroad[j].days, away[j], short[j], edit slow[j])
    } else if @steps.has_passes {
      heavy = @pass_size_picks.look_up(heavy_days[j])
      passes[j] =
        @start_passes(after, heavy, short[j], edit slow[j], cycles, proof_only(at * block_size + j))
    }
  }

  days.add_passes(passes)
  days.add_slow_days(slow)
}
