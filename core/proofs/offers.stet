// Why cutting a plan's offer short changes only its monthly fees.

part of model

pub spec fn Run.with_offer_left(self, left: u32) -> Run {
  Run { ..self, terms: @terms.with_offer_left(left) }
}

pub proof fn offer_changes_only_fees(run: Run, left: u32, lines: Int) {
  require lines >= 1

  spec count = run.cycles.size
  spec own = run.with_offer_left(left)
  spec other_cents = run.cents(lines) - monthly_cents(run.terms, count)
  claim own.tally(count) == run.tally(count)
  claim other_cents >= 0
  claim own.cents(lines) == other_cents + monthly_cents(own.terms, count)

  offer_changes_no_count(run, left, count)
}

proof fn offer_changes_no_count(run: Run, left: u32, count: Int) {
  require 0 <= count <= run.cycles.size

  spec own = run.with_offer_left(left)
  claim own.tally(count) == run.tally(count) and own.charged(count) == run.charged(count)
  claim own.extra_minutes(count) == run.extra_minutes(count)
  claim own.extra_texts(count) == run.extra_texts(count)

  if count > 0 {
    offer_changes_no_count(run, left, count - 1)

    // A cycle buys what it's short of, and the offer makes no difference to that.
    offer_changes_no_draw(run, left, count - 1)
  }
}

proof fn offer_changes_no_draw(run: Run, left: u32, n: Int) {
  claim run.with_offer_left(left).draw(n) == run.draw(n)
  decreases n + 1

  if n >= 0 {
    offer_changes_no_draw(run, left, n - 1)
    offer_changes_no_draw(run, left, n - max(Int(run.terms.lifetime), 1))
  }
}
