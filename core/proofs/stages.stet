// What a bill holds after each of the steps that fill it in.

part of billing

// What the bills are for, which the steps' claims have to know and their code doesn't.
spec data Billing { run: Run, lines: Int }
type Job = ProofOnly<Billing>

spec fn Billing.is_for(self, terms: Terms) -> Bool {
  @run.terms == terms
    and @run.cycles.size <= max_cycles
    and are_in_order(@run.cycles)
    and @lines >= 1
    and every n in 0..@run.cycles.size { @run.cents_in_cycle(n, @lines) <= Int.max_value() }
}

const basic = 0
const roamed = 1
const metered = 2
const drawn = 3
const topped_up = 4
const finished = 5

spec fn is_charge(charge: Charge, count: Int, price: Price) -> Bool {
  charge.count == count and charge.cost.units == count * price.units
}

spec fn has_fees(bill: Bill, terms: Terms, cycle: Cycle, n: Int, lines: Int) -> Bool {
  bill.first_day == cycle.first_day
    and bill.last_day == cycle.last_day
    and bill.monthly_fee == model.monthly_fee_in(terms, n)
    and bill.is_introductory == (n < terms.intro_cycles)
    and is_charge(bill.extra_lines, lines - 1, terms.extra_line_fee)
    and bill.total.units
      == bill.monthly_fee.units
        + bill.extra_lines.cost.units
        + bill.top_ups.cost.units
        + bill.day_passes.cost.units
        + bill.extra_minutes.cost.units
        + bill.extra_texts.cost.units
        + bill.daily_fees.cost.units
        + bill.travel_top_ups.cost.units
        + bill.minutes_abroad.cost.units
        + bill.texts_abroad.cost.units
}

spec fn has_trip(bill: Bill, terms: RoamingTerms, trip: Trip) -> Bool {
  bill.data.from_travel_top_ups == trip.from_top_ups
    and bill.data.slowed_past_fair_use == trip.slowed
    and bill.data.not_served == (if terms.is_served { 0 } else { trip.data })
    and bill.minutes_not_served == (if terms.is_served { 0 } else { trip.minutes })
    and bill.texts_not_served == (if terms.is_served { 0 } else { trip.texts })
    and is_charge(bill.daily_fees, trip.daily_fees, terms.daily_fee)
    and is_charge(bill.travel_top_ups, trip.top_ups, terms.top_up_price)
    and is_charge(bill.minutes_abroad, trip.minutes - bill.minutes_not_served, terms.minute_price)
    and is_charge(bill.texts_abroad, trip.texts - bill.texts_not_served, terms.text_price)
}

spec fn has_metering(bill: Bill, terms: Terms, cycle: Cycle, trip: Trip, is_done: Bool) -> Bool {
  minutes = if is_done { model.extra_minutes_on(terms, cycle) } else { 0 }
  texts = if is_done { model.extra_texts_on(terms, cycle) } else { 0 }
  is_charge(bill.extra_minutes, minutes, terms.minute_price)
    and is_charge(bill.extra_texts, texts, terms.text_price)
    and bill.included_minutes == cycle.minutes - trip.minutes - minutes
    and bill.included_texts == cycle.texts - trip.texts - texts
}

spec fn is_drawn(data: DataUse, saved: SavedData, draw: Draw) -> Bool {
  data.from_saved == draw.from_saved
    and data.from_allowance == draw.from_allowance
    and saved.expired == draw.expired
    and saved.added == draw.added
    and saved.balance == draw.balance
}

spec fn is_at_stage(bill: Bill, stage: Int, run: Run, n: Int, lines: Int) -> Bool {
  terms = run.terms
  cycle = cycle_at(run.cycles, n)
  data = bill.data
  short = run.shortfall(n)
  trip = if stage >= roamed { run.trip(n) } else { Trip {} }
  has_fees(bill, terms, cycle, n, lines)
    and has_trip(bill, terms.roaming, trip)
    and has_metering(bill, terms, cycle, trip, stage >= metered)
    and data.from_saved
        + data.from_allowance
        + data.from_top_ups
        + data.from_day_passes
        + data.slowed
      == cycle.data - trip.data
    and (if stage >= drawn {
      is_drawn(data, bill.saved, run.draw(n))
    } else {
      is_drawn(data, bill.saved, Draw {
        from_allowance: min(cycle.data - trip.data, terms.allowance),
      })
    })
    and data.from_top_ups == (if stage >= topped_up { run.from_top_ups(n) } else { 0 })
    and is_charge(
      bill.top_ups,
      if stage >= topped_up { run.top_ups(n) } else { 0 },
      terms.top_up_price,
    )
    and data.from_day_passes == (if stage >= finished { short.covered() } else { 0 })
    and is_charge(
      bill.day_passes,
      if stage >= finished { short.passes() } else { 0 },
      terms.pass_price,
    )
    and bill.slow_days.size == (if stage >= finished { short.slow_days() } else { 0 })
}

spec fn are_at_stage(all: [Bill], stage: Int, run: Run, lines: Int) -> Bool {
  all.size == run.cycles.size and every n, bill in all { is_at_stage(bill, stage, run, n, lines) }
}

// The bills before `at` have reached `stage`, and the rest are one short of it.
spec fn are_reaching(all: [Bill], stage: Int, at: Int, run: Run, lines: Int) -> Bool {
  all.size == run.cycles.size and every n, bill in all {
    is_at_stage(bill, if n < at { stage } else { stage - 1 }, run, n, lines)
  }
}

// Whether this is the model's bank as cycle `n` starts.
spec fn Bank.is_before(self, run: Run, n: Int) -> Bool {
  @balance == run.draw(n - 1).balance
    and @in_date
      == run.draw(n - 1).deposited
        - run.draw(n - 1 - run.terms.lifetime).deposited
        + run.brought_after(n - 1)
}

// Whether these are the model's passes and slow days.
spec fn ShortDays.are_of(self, wanted: Shortfall) -> Bool {
  @passes == wanted.passes()
    and @from_passes == wanted.covered()
    and every day in 0..32 { has_bit32(@slow, day) == wanted.is_slow(day) }
}

// A step that a plan doesn't need would leave its bills as they are.
proof fn step_is_needless(all: [Bill], stage: Int, run: Run, lines: Int) {
  spec terms = run.terms

  require are_in_order(run.cycles), are_at_stage(all, stage - 1, run, lines)
  require stage == roamed and (every cycle in run.cycles { cycle.abroad.line_days == 0 })
    or stage == metered and terms.included_minutes == plenty and terms.included_texts == plenty
    or stage == drawn and terms.lifetime == 0
    or stage == topped_up and terms.top_up_room == 0
    or stage == finished
      and terms.allowance + terms.top_up_room >= plenty
      and every cycle in run.cycles { cycle.abroad.line_days == 0 }

  claim are_at_stage(all, stage, run, lines)

  prove every n, bill in all { is_at_stage(bill, stage, run, n, lines) } by {
    if stage == finished { model.no_shortfall_no_days(run.shortfall(n)) }
  }
}
