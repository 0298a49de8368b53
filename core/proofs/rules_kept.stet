// Why the model's bills keep the rules.

part of billing

// Whether a run starts with this saved data, and has each amount until its last day.
pub spec fn starts_with(run: Run, saved: [SavedAmount]) -> Bool {
  run.brought_after(-1) == saved.sum(amount => amount.data) and every n, cycle in run.cycles {
    run.brought_after(n - 1) == rules.usable_on(saved, cycle.last_day)
      and run.brought_after(n) == rules.usable_after(saved, cycle.last_day)
  }
}

pub proof fn bills_keep_the_rules(
  plan: Plan,
  saved: [SavedAmount],
  all: [Bill],
  run: Run,
  lines: Int,
) {
  require run.terms.are_of(plan), are_in_order(run.cycles), are_itemized(all, run, lines)
  require all.size <= max_cycles, starts_with(run, saved)
  claim every n in 0..all.size {
    rules.hold_for_bill(plan, saved, all, n, run.cycles[n], lines)
  } by {
    prove rules.opening_balance(saved, all, n) == run.draw(n - 1).balance
    model.bank_steps(run, n)
    bills_list_deposits(all, run, lines, min(n + 1 - run.terms.lifetime, n), n)
    bill_keeps_the_rules(plan, all, run, lines, n)
  }
}

proof fn bill_keeps_the_rules(plan: Plan, all: [Bill], run: Run, lines: Int, n: Int) {
  require run.terms.are_of(plan), are_in_order(run.cycles), are_itemized(all, run, lines)
  require 0 <= n < all.size <= max_cycles

  spec opening = run.draw(n - 1).balance
  claim rules.assigns_each_unit_once(all[n], run.cycles[n])
  claim rules.draws_what_it_has(plan, all[n], opening)
  claim rules.uses_its_own_data_first(plan, all[n], opening)
  claim rules.needs_each_top_up(plan, all[n])
  claim rules.needs_each_day_pass(plan, all[n], run.cycles[n])
  claim rules.has_the_fee_that_is_due(plan, all[n], n)
  claim rules.is_at_list_price(plan, all[n], lines)
  claim rules.serves_abroad_by_its_terms(plan, all[n], run.cycles[n])
  claim rules.needs_each_travel_top_up(plan, all[n])
  claim rules.owes_each_daily_fee(plan, all[n], run.cycles[n])

  prove is_at_stage(all[n], finished, run, n, lines)
  model.bank_steps(run, n)

  short = run.shortfall(n)
  model.covers_all_but_slow_days(short, 32)
  prove all[n].data.from_day_passes + all[n].data.slowed == short.amount
  passes_are_needed(plan, run.terms, all[n], run.cycles[n])
  travel_top_ups_are_needed(plan, run.terms.roaming, all[n], run.cycles[n].abroad)
}

proof fn passes_are_needed(plan: Plan, terms: Terms, bill: Bill, cycle: Cycle) {
  spec data = bill.data
  spec short = model.shortfall_on(terms, cycle, data.from_day_passes + data.slowed)

  require terms.are_of(plan), short.is_sound(), plan.data != :unlimited or short.amount == 0
  require data.from_travel_top_ups + data.slowed_past_fair_use + data.not_served == short.past
  require data.slowed_past_fair_use == short.slowed, data.from_day_passes == short.covered()
  require bill.day_passes.count == short.passes(), bill.slow_days.size == short.slow_days()

  claim rules.needs_each_day_pass(plan, bill, cycle)

  model.passes_are_used(short, 32)
  days_are_counted(bill, short, 0)
}

proof fn travel_top_ups_are_needed(plan: Plan, terms: RoamingTerms, bill: Bill, abroad: Abroad) {
  require terms.are_of(plan.roaming), has_trip(bill, terms, model.trip_on(terms, abroad))
  claim rules.needs_each_travel_top_up(plan, bill)
}

proof fn days_are_counted(bill: Bill, short: Shortfall, from: Int) {
  spec data = bill.data

  require short.is_sound(),
    0 <= from <= max_cycle_days,
    data.from_day_passes + data.slowed == short.amount
  require data.from_travel_top_ups + data.slowed_past_fair_use + data.not_served == short.past
  require data.slowed_past_fair_use == short.slowed

  spec days = range_list(from, max_cycle_days)
  spec cycle = short.cycle
  spec either =
    days.count(day => rules.is_short(bill, cycle, day) or rules.is_limited(bill, cycle, day))
  claim days.count(day => rules.is_short(bill, cycle, day)) == short.short_days_from(from)
  claim days.count(day => rules.is_limited(bill, cycle, day)) <= short.slow_days_from(from)
  claim either - min(short.short_days_from(from), short.pass_limit)
    <= short.slow_days_from(from)
    <= either

  decreases max_cycle_days - from

  if from < max_cycle_days {
    days_are_counted(bill, short, from + 1)
    prove rules.is_short(bill, cycle, from) == (short.share_on(from) > 0)
    prove rules.is_limited(bill, cycle, from) == model.is_limited(cycle.abroad, short.slowed, from)
  }
}

pub proof fn saved_data_is_in_date(
  plan: Plan,
  saved: [SavedAmount],
  all: [Bill],
  run: Run,
  lines: Int,
) {
  require run.terms.are_of(plan), are_itemized(all, run, lines), starts_with(run, saved)
  claim rules.never_uses_expired_data(plan, saved, all)

  prove every last in 0..all.size {
    every first in 0..last + 1 {
      all[first..last + 1].sum(bill => bill.data.from_saved)
        <= rules.saved_by(all[max(0, first - run.terms.lifetime)..last])
          + rules.usable_on(saved, all[first].last_day)
    }
  } by {
    use_comes_out_of_bank(all, run, lines, first, last + 1)
    model.balance_is_in_date(run, first - 1)
    bills_list_deposits(all, run, lines, first - run.terms.lifetime, last)
  }
}

pub proof fn outcome_is_their_sum(outcome: Outcome, all: [Bill], run: Run, lines: Int) {
  require are_itemized(all, run, lines), is_outcome_of(outcome, run, lines)
  claim rules.add_up_to(all, outcome)

  bills_add_up(all, run, lines, all.size)
}

pub proof fn discount_is_added_back(plan: Plan, all: [Bill]) {
  require every n, bill in all { rules.has_the_fee_that_is_due(plan, bill, n) }
  claim all.sum(bill => bill.total.units - bill.monthly_fee.units + plan.monthly_fee.units)
    == all.sum(bill => bill.total.units) + rules.discount_cents(plan, all.size)

  if all.size > 0 { discount_is_added_back(plan, all[..all.size - 1]) }
}

pub proof fn no_use_is_lost(all: [Bill], run: Run, lines: Int, count: Int) {
  require are_itemized(all, run, lines), 0 <= count <= all.size
  claim rules.have_all_use(all[..count], run.cycles[..count])

  if count > 0 { no_use_is_lost(all, run, lines, count - 1) }
}

proof fn bills_add_up(all: [Bill], run: Run, lines: Int, count: Int) {
  require are_itemized(all, run, lines), 0 <= count <= all.size

  spec most = run.tally(count).most_slow_days
  claim all[..count].sum(bill => bill.total.units) == run.cents_until(count, lines)
  claim all[..count].sum(bill => bill.slow_days.size) == run.tally(count).slow_days
  claim every n in 0..count { all[n].slow_days.size <= most }
  claim most == 0 or any n in 0..count { all[n].slow_days.size == most }

  if count > 0 {
    bills_add_up(all, run, lines, count - 1)
    model.cents_add_up(run, count - 1, lines)
  }
}

proof fn bills_list_deposits(all: [Bill], run: Run, lines: Int, from: Int, to: Int) {
  require are_itemized(all, run, lines), from <= to, 0 <= to <= all.size
  claim rules.saved_by(all[max(from, 0)..to])
    == run.draw(to - 1).deposited - run.draw(from - 1).deposited
  decreases to

  if max(from, 0) < to { bills_list_deposits(all, run, lines, from, to - 1) }
}

proof fn use_comes_out_of_bank(all: [Bill], run: Run, lines: Int, from: Int, to: Int) {
  require are_itemized(all, run, lines), 0 <= from <= to <= all.size

  spec deposits = run.draw(to - 1).deposited - run.draw(from - 1).deposited
  claim all[from..to].sum(bill => bill.data.from_saved)
    <= run.draw(from - 1).balance + deposits - run.draw(to - 1).balance

  decreases to

  if from < to { use_comes_out_of_bank(all, run, lines, from, to - 1) }
}
