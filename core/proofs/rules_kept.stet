// Why the model's bills keep the rules.

part of billing

// Whether a run starts with this saved data, and has each amount until its last day.
pub spec fn starts_with(run: Run, saved: [SavedAmount]) -> Bool {
  run.brought_after(-1) == saved.sum(amount => amount.data) and every n, cycle in run.cycles {
    run.brought_after(n - 1) == rules.brought_until(saved, cycle.last_day)
      and run.brought_after(n) == rules.brought_past(saved, cycle.last_day)
  }
}

pub proof fn bill_keeps_the_rules(
  plan: Plan,
  saved: [SavedAmount],
  all: [Bill],
  run: Run,
  lines: Int,
  n: Int,
) {
  require run.terms.are_of(plan), are_in_order(run.cycles), are_itemized(all, run, lines)
  require 0 <= n < all.size <= history.max_cycles, starts_with(run, saved)

  spec opening = rules.opening_balance(saved, all, n)
  claim rules.assigns_each_unit_once(all[n], run.cycles[n])
  claim rules.draws_what_it_has(plan, all[n], opening)
  claim rules.expires_on_time(plan, saved, all, n)
  claim rules.uses_its_own_data_first(plan, all[n], opening)
  claim rules.needs_each_top_up(plan, all[n])
  claim rules.needs_each_day_pass(plan, all[n], run.cycles[n])
  claim rules.is_at_list_price(plan, all[n], lines)

  prove is_at_stage(all[n], finished, run, n, lines)
  prove opening == run.draw(n - 1).balance
  model.bank_steps(run, n)
  bills_list_deposits(all, run, lines, min(n + 1 - run.terms.lifetime, n), n)

  short = run.shortfall(n)
  model.covers_all_but_slow_days(short, 32)
  model.passes_are_used(short, 32)
  model.short_days_are_counted(short, 32)
  model.slow_days_are_short(short, 0)
  prove all[n].data.from_day_passes + all[n].data.slowed == short.amount
}

pub proof fn saved_data_is_in_date(
  plan: Plan,
  saved: [SavedAmount],
  all: [Bill],
  run: Run,
  lines: Int,
) {
  require run.terms.are_of(plan), are_itemized(all, run, lines), starts_with(run, saved)
  claim rules.never_uses_expired_data(plan, saved, all)

  prove every last in 0..all.size {
    every first in 0..last + 1 {
      all[first..last + 1].sum(bill => bill.data.from_saved)
        <= rules.saved_by(all[max(0, first - run.terms.lifetime)..last])
          + rules.brought_until(saved, all[first].last_day)
    }
  } by {
    use_comes_out_of_bank(all, run, lines, first, last + 1)
    model.balance_is_in_date(run, first - 1)
    bills_list_deposits(all, run, lines, first - run.terms.lifetime, last)
  }
}

pub proof fn outcome_is_their_sum(outcome: Outcome, all: [Bill], run: Run, lines: Int) {
  require are_itemized(all, run, lines), is_outcome_of(outcome, run, lines)
  claim rules.add_up_to(all, outcome)

  bills_add_up(all, run, lines, all.size)
}

pub proof fn no_use_is_lost(all: [Bill], run: Run, lines: Int, count: Int) {
  require are_itemized(all, run, lines), 0 <= count <= all.size
  claim rules.have_all_use(all[..count], run.cycles[..count])

  if count > 0 { no_use_is_lost(all, run, lines, count - 1) }
}

proof fn bills_add_up(all: [Bill], run: Run, lines: Int, count: Int) {
  require are_itemized(all, run, lines), 0 <= count <= all.size

  spec most = run.tally(count).most_slow_days
  claim all[..count].sum(bill => bill.total.units) == run.cents_until(count, lines)
  claim all[..count].sum(bill => bill.slow_days.size) == run.tally(count).slow_days
  claim every n in 0..count { all[n].slow_days.size <= most }
  claim most == 0 or any n in 0..count { all[n].slow_days.size == most }

  if count > 0 {
    bills_add_up(all, run, lines, count - 1)
    model.cents_add_up(run, count - 1, lines)
  }
}

proof fn bills_list_deposits(all: [Bill], run: Run, lines: Int, from: Int, to: Int) {
  require are_itemized(all, run, lines), from <= to, 0 <= to <= all.size
  claim rules.saved_by(all[max(from, 0)..to])
    == run.draw(to - 1).deposited - run.draw(from - 1).deposited
  decreases to

  if max(from, 0) < to { bills_list_deposits(all, run, lines, from, to - 1) }
}

proof fn use_comes_out_of_bank(all: [Bill], run: Run, lines: Int, from: Int, to: Int) {
  require are_itemized(all, run, lines), 0 <= from <= to <= all.size

  spec deposits = run.draw(to - 1).deposited - run.draw(from - 1).deposited
  claim all[from..to].sum(bill => bill.data.from_saved)
    <= run.draw(from - 1).balance + deposits - run.draw(to - 1).balance

  decreases to

  if from < to { use_comes_out_of_bank(all, run, lines, from, to - 1) }
}
