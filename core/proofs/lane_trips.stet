// Why the lanes' counts for use abroad are the model's.

part of lanes

pub spec fn stayed_home(cycles: [Cycle]) -> Bool {
  every cycle in cycles { cycle.abroad.line_days == 0 }
}

// The use abroad of just the cycles that have any.
spec fn trips_in(cycles: [Cycle]) -> [Abroad] {
  claim result.size <= cycles.size

  last = cycles.last() else return []
  earlier = trips_in(cycles[..cycles.size - 1])
  if last.abroad.line_days > 0 { earlier + [last.abroad] } else { earlier }
}

// Whether this is a cycle's data abroad. If it has none, its days don't matter.
spec fn is_trip(abroad: Abroad, cycle: Cycle) -> Bool {
  abroad.data == cycle.abroad.data <= cycle.data
    and (abroad.days == 0) == (abroad.data == 0)
    and (abroad.data == 0 or abroad == cycle.abroad)
}

spec fn has_day_bits(abroad: Abroad) -> Bool {
  every day in 0..32 { has_bit32(abroad.days, day) == (abroad.used_on(day) > 0) }
}

spec fn Travel.is_of(self, cycles: [Cycle]) -> Bool {
  @blocks.size == blocks.count_for(cycles)
    and (every at, block in @blocks {
      every j in 0..block_size { is_trip(block[j], cycle_at(cycles, at * block_size + j)) }
    })
    and @trips == trips_in(cycles)
    and @trips.size <= max_cycles
    and (every trip in @trips {
      trip.data <= @heaviest_trip and trip.line_days <= history.max_line_days and has_day_bits(trip)
    })
    and @trips.sum(trip => trip.data) <= plenty
    and @minutes == @trips.sum(trip => trip.minutes)
    and @texts == @trips.sum(trip => trip.texts)
}

spec fn Travel.has_answers(self, lanes: Lanes, cycles: [Cycle]) -> Bool {
  is_extra_use(@extra_minutes, lanes.included_minutes, cycles, minutes_at_home)
    and is_extra_use(@extra_texts, lanes.included_texts, cycles, texts_at_home)
}

spec fn charged_on(terms: RoamingTerms, trips: [Abroad]) -> Charged {
  last = trips.last() else return Charged {}
  charged_on(terms, trips[..trips.size - 1]).plus(model.trip_on(terms, last))
}

// The days of these trips that are slowed past the fair-use limit.
spec fn limited_on(terms: RoamingTerms, trips: [Abroad]) -> Tally {
  claim 0 <= result.most_slow_days <= result.slow_days <= 32 * trips.size

  last = trips.last() else return Tally {}
  before = limited_on(terms, trips[..trips.size - 1])
  days = model.limited_days_from(last, model.trip_on(terms, last).slowed, 0)
  Tally { slow_days: before.slow_days + days, most_slow_days: max(before.most_slow_days, days) }
}

proof fn cycle_has_day_bits(cycle: Cycle) {
  require cycle.holds_abroad()
  claim has_day_bits(cycle.abroad)
}

proof fn trips_are_sound(cycles: [Cycle]) {
  require are_in_order(cycles)
  claim every trip in trips_in(cycles) {
    trip.line_days <= history.max_line_days and has_day_bits(trip)
  }

  if cycles.last() is some(last) { trips_are_sound(cycles[..cycles.size - 1]) }
}

proof fn no_trips_at_home(cycles: [Cycle]) {
  require stayed_home(cycles)
  claim trips_in(cycles).is_empty()

  if cycles.size > 0 { no_trips_at_home(cycles[..cycles.size - 1]) }
}

proof fn charges_are_bounded(terms: RoamingTerms, trips: [Abroad], count: Int) {
  require 0 <= count <= trips.size

  spec done = trips[..count]
  spec charged = charged_on(terms, done)
  claim 0 <= charged.top_ups <= done.sum(trip => trip.data) <= trips.sum(trip => trip.data)
  claim charged.minutes == if terms.counts_minutes { 0 } else { done.sum(trip => trip.minutes) }
  claim charged.texts == if terms.counts_texts { 0 } else { done.sum(trip => trip.texts) }

  if count > 0 { charges_are_bounded(terms, trips, count - 1) }
}

proof fn light_trips_add_nothing(terms: RoamingTerms, trips: [Abroad], heaviest: Int) {
  require every trip in trips { trip.data <= heaviest }
  claim if terms.top_up_room == 0 or heaviest <= terms.fair_use {
    charged_on(terms, trips).top_ups == 0
  }

  claim if heaviest <= terms.slowed_after() { limited_on(terms, trips) == Tally {} }

  if trips.last() is some(last) {
    light_trips_add_nothing(terms, trips[..trips.size - 1], heaviest)
  }
}

proof fn home_days_are_not_limited(abroad: Abroad, slowed: Int, from: Int, to: Int) {
  require 0 <= from <= to <= 32, every day in from..to { abroad.used_on(day) <= 0 }
  claim model.limited_days_from(abroad, slowed, from) == model.limited_days_from(abroad, slowed, to)
  decreases to - from

  if from < to { home_days_are_not_limited(abroad, slowed, from + 1, to) }
}

// The cycles with no use abroad add no charge.
proof fn trips_are_charged(run: Run, count: Int) {
  require are_in_order(run.cycles), 0 <= count <= run.cycles.size
  claim run.charged(count) == charged_on(run.terms.roaming, trips_in(run.cycles[..count]))

  if count > 0 { trips_are_charged(run, count - 1) }
}

// A plan meters either all of the minutes or just those at home, and the same goes for texts.
proof fn extra_use_is_counted(run: Run, count: Int) {
  require are_in_order(run.cycles), 0 <= count <= run.cycles.size

  spec terms = run.terms
  spec done = run.cycles[..count]
  claim run.extra_minutes(count)
    == if terms.roaming.counts_minutes {
      done.sum(cycle => over(cycle.minutes, terms.included_minutes))
    } else {
      done.sum(cycle => over(minutes_at_home(cycle), terms.included_minutes))
    }

  claim run.extra_texts(count)
    == if terms.roaming.counts_texts {
      done.sum(cycle => over(cycle.texts, terms.included_texts))
    } else {
      done.sum(cycle => over(texts_at_home(cycle), terms.included_texts))
    }

  claim if stayed_home(run.cycles) {
    run.extra_minutes(count) == done.sum(cycle => over(cycle.minutes, terms.included_minutes))
      and run.extra_texts(count) == done.sum(cycle => over(cycle.texts, terms.included_texts))
  }

  if count > 0 { extra_use_is_counted(run, count - 1) }
}

// A plan that never runs out starts no pass, and is slow only past its fair-use limit.
proof fn only_fair_use_slows(run: Run, count: Int) {
  require are_in_order(run.cycles), 0 <= count <= run.cycles.size
  require every cycle in run.cycles { cycle.data <= run.terms.allowance + run.terms.top_up_room }

  spec limited = limited_on(run.terms.roaming, trips_in(run.cycles[..count]))
  claim run.tally(count).day_passes == 0, run.tally(count).slow_days == limited.slow_days
  claim run.tally(count).most_slow_days == limited.most_slow_days

  if count > 0 {
    only_fair_use_slows(run, count - 1)
    model.no_shortfall_no_days(run.shortfall(count - 1))
  }
}

// Whether each lane picks its extra minutes and texts, from the table for the use that it meters.
spec fn Group.has_extra_use(self, household: Household, cycles: [Cycle]) -> Bool {
  minutes = @minute_picks
  texts = @text_picks
  @terms.size == width
    and minutes.palette < household.extra_minutes.size
    and texts.palette < household.extra_texts.size
    and (household.travel is not some(travel)
      or minutes.palette < travel.extra_minutes.size and texts.palette < travel.extra_texts.size)
    and every k in 0..width {
      run = @run(k, cycles)
      terms = run.terms.roaming
      run.extra_minutes(cycles.size)
          == (if household.travel is some(travel) and not terms.counts_minutes {
            travel.extra_minutes[minutes.palette][minutes.places[k]]
          } else {
            household.extra_minutes[minutes.palette][minutes.places[k]]
          })
        and run.extra_texts(cycles.size)
          == (if household.travel is some(travel) and not terms.counts_texts {
            travel.extra_texts[texts.palette][texts.places[k]]
          } else {
            household.extra_texts[texts.palette][texts.places[k]]
          })
    }
}

proof fn extra_use_is_there(
  lanes: Lanes,
  group: Group,
  household: Household,
  cycles: [Cycle],
  catalog: [Terms],
) {
  require lanes.can_run(group, catalog), household.has_answers(lanes, cycles), are_in_order(cycles)
  require household.travel is not none or stayed_home(cycles)
  claim group.has_extra_use(household, cycles)

  prove every k in 0..width {
    run = group.run(k, cycles)
    all = household.extra_minutes[group.minute_picks.palette][group.minute_picks.places[k]]
    run.extra_minutes(cycles.size)
      == if household.travel is some(travel) and not run.terms.roaming.counts_minutes {
        travel.extra_minutes[group.minute_picks.palette][group.minute_picks.places[k]]
      } else {
        all
      }
  } by {
    extra_use_is_counted(group.run(k, cycles), cycles.size)
  }

  prove every k in 0..width {
    run = group.run(k, cycles)
    all = household.extra_texts[group.text_picks.palette][group.text_picks.places[k]]
    run.extra_texts(cycles.size)
      == if household.travel is some(travel) and not run.terms.roaming.counts_texts {
        travel.extra_texts[group.text_picks.palette][group.text_picks.places[k]]
      } else {
        all
      }
  } by {
    extra_use_is_counted(group.run(k, cycles), cycles.size)
  }
}
