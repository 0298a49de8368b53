// Runs one group of lanes through a household's use abroad.
//
// Few days are spent abroad, so those are taken one at a time. The other days are still counted by
// a search, as they are for a household that stays at home.

part of lanes

type RoamingRows {
  fair_use: Row,
  slowed_after: Row,
  top_up_room: Row,
  top_up_size: Row,
  top_up_reciprocal: Row,
  daily_fee_limit: Row,
  // These are 1 if minutes or texts abroad count as at home, and otherwise 0.
  counts_minutes: Row,
  counts_texts: Row,

  // With no more data abroad in a cycle than this, no lane buys a travel top-up, or is slowed.
  first_top_up_after: u32,
  first_slowed_after: u32,
}

fn RoamingRows.of(plans: [Terms]) -> RoamingRows {
  require plans.size == width
  claim every k in 0..width { result.has_terms_in(k, plans[k].roaming) }

  RoamingRows {
    fair_use: row(plans, plan => plan.roaming.fair_use),
    slowed_after: row(plans, plan => plan.roaming.slowed_after()),
    top_up_room: row(plans, plan => plan.roaming.top_up_room),
    top_up_size: row(plans, plan => plan.roaming.top_up_size),
    top_up_reciprocal: row(plans, plan => reciprocal_of(plan.roaming.top_up_size)),
    daily_fee_limit: row(plans, plan => plan.roaming.daily_fee_limit),
    counts_minutes: row(plans, plan => u32(plan.roaming.counts_minutes)),
    counts_texts: row(plans, plan => u32(plan.roaming.counts_texts)),
    first_top_up_after: smallest(plans, plan => if plan.roaming.top_up_room > 0 {
      plan.roaming.fair_use
    } else {
      plenty
    }),
    first_slowed_after: smallest(plans, plan => plan.roaming.slowed_after()),
  }
}

// What all groups need to know about a household's use abroad.
type Travel {
  // That of each cycle, four at a time, and that of just the cycles that have any.
  blocks: List<BlockAbroad>,
  trips: List<Abroad>,
  heaviest_trip: u32,
  minutes: u32,
  texts: u32,
  // These are like a Household's, but count only use at home.
  extra_minutes: List<Row>,
  extra_texts: List<Row>,
}

type BlockAbroad = [Abroad; block_size]

// Returns none if the data abroad adds up to more than a lane holds.
inline fn Lanes.travel(self, cycles: [Cycle]) -> Travel? {
  require cycles.size <= max_cycles
  proved require are_in_order(cycles),
    cycles.sum(cycle => cycle.minutes) <= plenty,
    cycles.sum(cycle => cycle.texts) <= plenty
  claim if result is some(travel) { travel.is_of(cycles) and travel.has_answers(self, cycles) }

  var all = List.filled(cycles.size.ceil_div(block_size), [Abroad {}; block_size])
  var trips = List<Abroad>(), heaviest_trip: u32 = 0, data = 0, minutes = 0, texts = 0
  for at, cycle in cycles {
    invariant all.size == blocks.count_for(cycles) and every i, filled in all {
      every j in 0..block_size {
        n = i * block_size + j
        is_trip(filled[j], cycle_at(cycles, if n < at { n } else { -1 }))
      }
    }

    invariant trips == trips_in(cycles[..at]) and every trip in trips { trip.data <= heaviest_trip }
    invariant data == trips.sum(trip => trip.data) <= at * plenty
    invariant minutes == trips.sum(trip => trip.minutes) <= cycles[..at].sum(done => done.minutes)
    invariant texts == trips.sum(trip => trip.texts) <= cycles[..at].sum(done => done.texts)

    if cycle.abroad.line_days == 0 { continue }

    all[at / block_size][at % block_size] = cycle.abroad
    trips.push(cycle.abroad)
    heaviest_trip = max(heaviest_trip, cycle.abroad.data)
    data += cycle.abroad.data
    minutes += cycle.abroad.minutes
    texts += cycle.abroad.texts
  }

  if data > plenty { return none }
  proof trips_are_sound(cycles)
  Travel {
    blocks: all,
    trips,
    heaviest_trip,
    minutes: u32(minutes),
    texts: u32(texts),
    extra_minutes: extra_use(@included_minutes, cycles, minutes_at_home),
    extra_texts: extra_use(@included_texts, cycles, texts_at_home),
  }
}

inline fn minutes_at_home(cycle: Cycle) -> u32 { excess(cycle.minutes, cycle.abroad.minutes) }

inline fn texts_at_home(cycle: Cycle) -> u32 { excess(cycle.texts, cycle.abroad.texts) }

inline fn has_data(abroad: BlockAbroad) -> Bool {
  claim result or every j in 0..block_size { abroad[j].data == 0 }

  (abroad[0].data | abroad[1].data | abroad[2].data | abroad[3].data) != 0
}

// Counts what's charged abroad, and takes those minutes and texts out of the extra ones.
//
// Sums wrap from here on, since a guard would cost more than the step. The claims show that they're
// exact.
inline fn Group.roam(self, travel: Travel, edit totals: Totals, cycles: Cycles) {
  proved require @is_packed(), travel.is_of(cycles)
  proved require @minute_picks.palette < travel.extra_minutes.size,
    @text_picks.palette < travel.extra_texts.size
  claim every k in 0..width {
    terms = @terms[k].roaming
    minutes = if terms.counts_minutes {
      (old totals).extra_minutes[k]
    } else {
      travel.extra_minutes[@minute_picks.palette][@minute_picks.places[k]]
    }

    texts = if terms.counts_texts {
      (old totals).extra_texts[k]
    } else {
      travel.extra_texts[@text_picks.palette][@text_picks.places[k]]
    }

    totals.charged(k) == charged_on(terms, travel.trips)
      and totals.extra_minutes[k] == minutes
      and totals.extra_texts[k] == texts
  } by {
    charges_are_bounded(@terms[k].roaming, travel.trips, travel.trips.size)
  }

  claim totals.top_ups == old totals.top_ups, totals.day_passes == old totals.day_passes
  claim totals.slow_days == old totals.slow_days, totals.most_slow_days == old totals.most_slow_days

  totals.daily_fees = @count_daily_fees(travel, cycles)
  totals.travel_top_ups = @count_travel_top_ups(travel, cycles)
  home_minutes = @minute_picks.look_up(travel.extra_minutes[@minute_picks.palette])
  home_texts = @text_picks.look_up(travel.extra_texts[@text_picks.palette])
  for k in 0..width {
    counts_minutes = @roaming.counts_minutes[k] != 0
    counts_texts = @roaming.counts_texts[k] != 0
    totals.extra_minutes[k] = if counts_minutes { totals.extra_minutes[k] } else { home_minutes[k] }
    totals.extra_texts[k] = if counts_texts { totals.extra_texts[k] } else { home_texts[k] }
    totals.minutes_abroad[k] = if counts_minutes { 0 } else { travel.minutes }
    totals.texts_abroad[k] = if counts_texts { 0 } else { travel.texts }
  }
}

inline fn Group.count_daily_fees(self, travel: Travel, cycles: Cycles) -> Row {
  proved require @is_packed(), travel.is_of(cycles)
  claim every k in 0..width {
    result[k] == charged_on(@terms[k].roaming, travel.trips).daily_fees
  }

  var fees = zeros
  for at, trip in travel.trips {
    invariant every k in 0..width {
      fees[k]
        == charged_on(@terms[k].roaming, travel.trips[..at]).daily_fees
        <= at * history.max_line_days
    }

    for k in 0..width {
      fees[k] = fees[k] +% min(trip.line_days, @roaming.daily_fee_limit[k])
    }
  }

  fees
}

inline fn Group.count_travel_top_ups(self, travel: Travel, cycles: Cycles) -> Row {
  proved require @is_packed(), travel.is_of(cycles)
  claim every k in 0..width {
    result[k] == charged_on(@terms[k].roaming, travel.trips).top_ups
  } by {
    light_trips_add_nothing(@terms[k].roaming, travel.trips, travel.heaviest_trip)
  }

  terms = @roaming
  var top_ups = zeros
  if travel.heaviest_trip <= terms.first_top_up_after { return top_ups }
  for at, trip in travel.trips {
    invariant every k in 0..width {
      top_ups[k] == charged_on(@terms[k].roaming, travel.trips[..at]).top_ups
    }

    for k in 0..width {
      invariant every i in 0..width {
        top_ups[i] == charged_on(@terms[i].roaming, travel.trips[..at + Int(i < k)]).top_ups
      }

      proof charges_are_bounded(@terms[k].roaming, travel.trips, at + 1)
      bought = min(excess(trip.data, terms.fair_use[k]), terms.top_up_room[k])
      top_ups[k] = top_ups[k] +% blocks_in(bought, terms.top_up_size[k], terms.top_up_reciprocal[k])
    }
  }

  top_ups
}

// Counts the slow days of a group whose plans never ran out, so only the fair-use limit slowed any.
inline fn Group.count_limited_days(self, travel: Travel, edit totals: Totals, cycles: Cycles) {
  proved require @is_packed(), travel.is_of(cycles)
  proved require every k in 0..width { totals.slow_days[k] == totals.most_slow_days[k] == 0 }
  claim totals
    == Totals { ..old totals, slow_days: totals.slow_days, most_slow_days: totals.most_slow_days }
  claim every k in 0..width {
    limited = limited_on(@terms[k].roaming, travel.trips)
    totals.slow_days[k] == limited.slow_days and totals.most_slow_days[k] == limited.most_slow_days
  } by {
    light_trips_add_nothing(@terms[k].roaming, travel.trips, travel.heaviest_trip)
  }

  if travel.heaviest_trip <= @roaming.first_slowed_after { return }

  var all = zeros, most = zeros
  for at, trip in travel.trips {
    invariant every k in 0..width {
      limited = limited_on(@terms[k].roaming, travel.trips[..at])
      all[k] == limited.slow_days and most[k] == limited.most_slow_days
    }

    var slowed = zeros
    for k in 0..width { slowed[k] = excess(trip.data, @roaming.slowed_after[k]) }
    days = limited_days(trip, slowed)
    for k in 0..width {
      all[k] = all[k] +% days[k]
      most[k] = max(most[k], days[k])
    }
  }

  totals.slow_days = all
  totals.most_slow_days = most
}

// Counts the days that had some of each lane's last `slowed` kilobytes abroad.
inline fn limited_days(abroad: Abroad, slowed: Row) -> Row {
  proved require has_day_bits(abroad)
  claim every k in 0..width { result[k] == model.limited_days_from(abroad, slowed[k], 0) }

  var days = zeros, rest = abroad.days
  spec var from = 0
  while rest != 0 {
    invariant 0 <= from < 32 and day_bits.are_from(rest, abroad.days, from)
    invariant every k in 0..width {
      days[k] + model.limited_days_from(abroad, slowed[k], from)
        == model.limited_days_from(abroad, slowed[k], 0)
    }

    decreases 32 - from

    day = day_bits.take_latest(edit rest)
    prove every k in 0..width {
      model.limited_days_from(abroad, slowed[k], from)
        == Int(abroad.data_after[day] < slowed[k])
          + model.limited_days_from(abroad, slowed[k], day + 1)
    } by {
      home_days_are_not_limited(abroad, slowed[k], from, day)
    }

    after = abroad.data_after[day]
    for k in 0..width { days[k] = days[k] +% u32(after < slowed[k]) }
    spec from = day + 1
  }

  prove every k in 0..width { model.limited_days_from(abroad, slowed[k], from) == 0 } by {
    home_days_are_not_limited(abroad, slowed[k], from, 32)
  }

  days
}

// Takes the data that's past each lane's fair-use limit out of what a block's cycles used.
inline fn Group.set_aside(self, abroad: BlockAbroad, edit used: Rows) {
  proved require every j in 0..block_size {
    every k in 0..width { abroad[j].data <= used[j][k] }
  }

  claim every j in 0..block_size {
    every k in 0..width {
      used[j][k] == (old used)[j][k] - over(abroad[j].data, @roaming.fair_use[k])
    }
  }

  for j in 0..block_size {
    for k in 0..width {
      used[j][k] = used[j][k] -% excess(abroad[j].data, @roaming.fair_use[k])
    }
  }
}

// This is `count_days` for a block that used data abroad.
inline fn Group.count_days_abroad(
  self,
  block: Block,
  abroad: BlockAbroad,
  heavy_days: Rows,
  shortfall: Rows,
  edit days: DayTotals,
  cycles: Cycles,
  at: ProofOnly<Int>,
) {
  spec first = at * block_size
  proved require @is_on_block(at, cycles), block.is_at(at, cycles), @has_days(days, cycles, first)
  proved require every j in 0..block_size {
    @is_shortfall(shortfall[j], cycles, first + j)
      and @picks_heavy_days(heavy_days[j], cycles, first + j)
      and is_trip(abroad[j], cycle_at(cycles, first + j))
  }

  claim every k in 0..width { days.are_in(k, @run(k, cycles).tally(first + block_size)) } by {
    block_is_tallied(@run(k, cycles), first)
  }

  var away = [DaysAbroad {}; block_size], short = shortfall
  for j in 0..block_size {
    invariant every i in 0..block_size {
      if i < j and abroad[i].days != 0 {
        @has_walked(away[i], short[i], cycles, first + i)
      } else {
        short[i] == shortfall[i]
      }
    }

    if abroad[j].days == 0 { continue }

    // This gives each kind of group its own loop.
    after = block.days[j].data_after
    away[j] = if @steps.has_passes {
      @walk_days_abroad(after, abroad[j], true, edit short[j], cycles, proof_only(first + j))
    } else {
      @walk_days_abroad(after, abroad[j], false, edit short[j], cycles, proof_only(first + j))
    }
  }

  var slow = block.count_short_days(short)
  spec reached = slow
  var passes: [DayRow; block_size] = [[0; width]; block_size]
  for j in 0..block_size {
    invariant every i in j..block_size { slow[i] == reached[i] and passes[i] == zeros }
    invariant every i in 0..j {
      @are_passes(passes[i], cycles, first + i) and @are_slow_days(slow[i], cycles, first + i)
    }

    after = block.days[j].data_after
    if abroad[j].days != 0 {
      passes[j] = @start_passes_abroad(
        block.days[j],
        heavy_days[j],
        abroad[j].days,
        away[j],
        short[j],
        edit slow[j],
        cycles,
        proof_only(first + j),
      )
      continue
    }

    proof search_finds_short_days(self, block.days[j], slow[j], short[j], cycles, first + j)
    if @steps.has_passes {
      heavy = @pass_size_picks.look_up(heavy_days[j])
      passes[j] = @start_passes(after, heavy, short[j], edit slow[j], cycles, proof_only(first + j))
    }
  }

  days.add_passes(passes)
  days.add_slow_days(slow)
}

// What a cycle's days abroad came to in each lane. Bit n stands for busy day n.
type DaysAbroad {
  // The days that had some of the shortfall, and those that are slow even if they get a pass.
  short: Row = zeros,
  slow: Row = zeros,
}

// Takes the days of a cycle that used data abroad. It also adds to each lane's shortfall the data
// past the fair-use limit that was used after the plan ran out. The other days then have the same
// parts of that as they have of the real shortfall.
inline fn Group.walk_days_abroad(
  self,
  data_after: [u32; 32],
  abroad: Abroad,
  has_passes: Bool,
  edit short: Row,
  cycles: Cycles,
  n: ProofOnly<Int>,
) -> DaysAbroad {
  spec cycle = cycle_at(cycles, n)
  proved require @is_packed(), are_in_order(cycles), @is_shortfall(short, cycles, n)
  proved require data_after == cycle.data_after,
    abroad == cycle.abroad,
    has_passes == @steps.has_passes
  claim @has_walked(result, short, cycles, n)

  var past = zeros, slowed = zeros, set_aside = zeros
  for k in 0..width {
    past[k] = excess(abroad.data, @roaming.fair_use[k])
    slowed[k] = excess(abroad.data, @roaming.slowed_after[k])
  }

  // Each lane starts with the model's shortfall.
  //
  // This function's own claim is proved without this step, which is here for the laws in
  // proved.stet. They call `replay`, so the prover also tries to show that `replay` returns, which
  // takes it through this function, and it only manages that with this step. Without it the laws
  // still pass, but say less: more of them are listed under "Assumed" as holding only if the code
  // that they call returns.
  //
  // Since no proof fails, `stet prove --prune` would remove the step. It keeps any that has a
  // comment, so this one has to stay too.
  prove every k in 0..width {
    wanted = @run(k, cycles).shortfall(n)
    wanted.is_sound()
      and wanted.past == past[k]
      and wanted.slowed == slowed[k]
      and is_walked(wanted, Walk {}, has_passes, 0)
  }

  proof cycle_has_day_bits(@run(0, cycles).shortfall(n).cycle)
  var days = DaysAbroad {}, rest = abroad.days
  spec var from = 0
  while rest != 0 {
    invariant 0 <= from < 32 and day_bits.are_from(rest, abroad.days, from)

    // Each lane has the model's bits for the days abroad so far, and has set their data aside.
    invariant every k in 0..width {
      is_walked(@run(k, cycles).shortfall(n), walk_in(k, days, set_aside), has_passes, from)
    }

    decreases 32 - from

    day = day_bits.take_latest(edit rest)
    bit = u32(1) << day
    (all_after, all_from) = (data_after[day], data_after[day + 1])
    (abroad_after, abroad_from) = (abroad.data_after[day], abroad.data_after[day + 1])
    for k in 0..width {
      invariant every i in 0..width {
        is_walked(
          @run(i, cycles).shortfall(n),
          walk_in(i, days, set_aside),
          has_passes,
          if i < k { day + 1 } else { from },
        )
      }

      spec wanted = @run(k, cycles).shortfall(n)
      spec before = walk_in(k, days, set_aside)
      proof model.use_only_rises(wanted, day, day + 1)
      past_from = min(abroad_from, past[k])
      after = all_after -% min(abroad_after, past[k])
      upto = min(all_from -% past_from, short[k])
      outruns_pass = has_passes and after < excess(upto, @pass_size[k])
      is_slow = outruns_pass | (abroad_after < slowed[k])
      days.short[k] = if after < upto { days.short[k] | bit } else { days.short[k] }
      days.slow[k] = if is_slow { days.slow[k] | bit } else { days.slow[k] }
      set_aside[k] = if after < short[k] { past_from } else { set_aside[k] }
      prove after == wanted.used_after(day)
        and upto == min(wanted.used_after(day + 1), wanted.amount)
      proof walk_steps(wanted, before, walk_in(k, days, set_aside), has_passes, from, day)
    }

    spec from = day + 1
  }

  prove every k in 0..width {
    has_walked(
      @run(k, cycles).shortfall(n),
      days.short[k],
      days.slow[k],
      short[k] + set_aside[k],
      has_passes,
    ) and short[k] + set_aside[k] <= plenty
  } by {
    walk_ends(@run(k, cycles).shortfall(n), walk_in(k, days, set_aside), has_passes, from)
  }

  for k in 0..width { short[k] = short[k] +% set_aside[k] }
  days
}

// This is `start_passes` for a cycle that used data abroad, on the busy days in `days_abroad`.
inline fn Group.start_passes_abroad(
  self,
  cycle: Days,
  heavy_days: Row,
  days_abroad: u32,
  away: DaysAbroad,
  short: Row,
  edit days: DayRow,
  cycles: Cycles,
  n: ProofOnly<Int>,
) -> DayRow {
  proved require @is_packed(), are_in_order(cycles), 0 <= n < cycles.size
  proved require cycle.data_after == cycles[n].data_after, days_abroad == cycles[n].abroad.days
  proved require @has_walked(away, short, cycles, n), @picks_heavy_days(heavy_days, cycles, n)
  proved require every k in 0..width { cycle.is_count(days[k], 1, short[k]) }
  claim @are_passes(result, cycles, n) and @are_slow_days(days, cycles, n)

  var slow = zeros, passes: DayRow = [0; width]
  for k in 0..width {
    slow[k] = day_bits.below(days[k]) & ~days_abroad | away.short[k]
  }

  prove every k in 0..width { are_short_bits(@run(k, cycles).shortfall(n), slow[k]) } by {
    short_bits_are_found(
      @run(k, cycles).shortfall(n),
      away.short[k],
      away.slow[k],
      short[k],
      @steps.has_passes,
      cycle,
      days[k],
      day_bits.below(days[k]),
    )
  }

  if @steps.has_passes {
    heavy = @pass_size_picks.look_up(heavy_days)
    after = cycle.data_after
    for k in 0..width {
      invariant every i in k..width { are_short_bits(@run(i, cycles).shortfall(n), slow[i]) }
      invariant every i in 0..k {
        done = @run(i, cycles).shortfall(n)
        passes[i] == done.passes() and are_slow_bits(done, slow[i] | away.slow[i])
      }

      over_pass = days_over_pass(after, heavy[k], short[k], days[k], @pass_size[k])
      last_pass = day_bits.start_of_earliest(slow[k], @pass_limit[k])
      without_pass = day_bits.below(last_pass)
      proof {
        model.shortfall_is_sound(@run(k, cycles), n)
        home_days_over_pass(
          @run(k, cycles).shortfall(n),
          away.short[k],
          away.slow[k],
          short[k],
          cycle,
          days[k],
          heavy[k],
          over_pass,
        )
        slow_bits_with_passes(
          @run(k, cycles).shortfall(n),
          away.short[k],
          away.slow[k],
          short[k],
          slow[k],
          over_pass,
          last_pass,
          without_pass,
        )
      }

      passes[k] = min(day_bits.count(slow[k]), @pass_limit[k])
      slow[k] = slow[k] & without_pass | over_pass & ~days_abroad
    }
  }

  prove every k in 0..width {
    wanted = @run(k, cycles).shortfall(n)
    passes[k] == wanted.passes() and day_bits.count(slow[k] | away.slow[k]) == wanted.slow_days()
  } by {
    wanted = @run(k, cycles).shortfall(n)
    if not @steps.has_passes {
      slow_bits_without_passes(wanted, away.short[k], away.slow[k], short[k], slow[k])
    }

    slow_bits_are_days(wanted, slow[k] | away.slow[k])
  }

  for k in 0..width { days[k] = day_bits.count(slow[k] | away.slow[k]) }
  passes
}
