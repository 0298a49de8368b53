// Lemmas about saved data.

part of model

// A run of cycles deposits no more than an allowance each.
pub proof fn deposits_are_bounded(run: Run, earlier: Int, n: Int) {
  require earlier <= n

  spec deposits = run.draw(n).deposited - run.draw(earlier).deposited
  claim 0 <= deposits <= (n - earlier) * run.terms.allowance
  claim deposits <= (n - earlier) * plenty

  decreases n - earlier

  if earlier < n { deposits_are_bounded(run, earlier, n - 1) }
}

pub proof fn deposit_is_added(run: Run, n: Int) {
  claim run.draw(n).deposited == run.draw(n - 1).deposited + run.draw(n).added
  claim if n < 0 { run.draw(n) == Draw { balance: run.brought_after(n) } }
}

// What was brought goes out of date a cycle's amount at a time.
pub proof fn brought_steps(run: Run, n: Int) {
  require n >= 0
  claim run.brought_after(n - 1) == run.brought_after(n) + (run.brought.get(n) else 0)
  claim run.brought_after(n - 1) <= run.brought.sum() <= max_cycles * plenty
}

// A bank holds no more than the deposits that are still in date.
pub proof fn balance_is_in_date(run: Run, n: Int) {
  claim run.draw(n).balance
    <= run.draw(n).deposited - run.draw(n - run.terms.lifetime).deposited + run.brought_after(n)
}

// This is all that a bank's code has to know to take cycle `n`'s step.
pub proof fn bank_steps(run: Run, n: Int) {
  require n >= 0

  spec lifetime = run.terms.lifetime
  spec before = run.draw(n - 1)
  spec draw = run.draw(n)
  spec used = run.used(n)
  spec in_date = before.deposited - run.draw(n - max(lifetime, 1)).deposited
  spec kept = min(before.balance - draw.from_saved, in_date + run.brought_after(n))
  claim draw.from_saved == min(over(used, run.terms.before_saved), before.balance)
  claim draw.from_allowance == min(used - draw.from_saved, run.terms.allowance)
  claim draw.added == min(run.terms.allowance - draw.from_allowance, run.terms.saved_cap - kept)
  claim draw.balance == kept + draw.added, draw.deposited == before.deposited + draw.added
  claim draw.expired == before.balance - draw.from_saved - kept, draw.expired <= plenty
  claim 0 <= in_date <= n * plenty, 0 <= before.deposited <= n * plenty

  // The bank held only what was in date, so no more than one cycle's deposit can expire.
  balance_is_in_date(run, n - 1)
}
