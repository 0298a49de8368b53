// Why taking away a plan's offer changes only its monthly fees.

part of model

pub spec fn Run.without_offer(self) -> Run { Run { ..self, terms: @terms.without_offer() } }

pub proof fn offer_changes_only_fees(run: Run, lines: Int) {
  require lines >= 1

  spec count = run.cycles.size
  spec usual = run.without_offer()
  spec other_cents = run.cents(lines) - monthly_cents(run.terms, count)
  claim usual.tally(count) == run.tally(count)
  claim other_cents >= 0
  claim usual.cents(lines) == other_cents + count * run.terms.monthly_fee.units

  offer_changes_no_count(run, count)
}

proof fn offer_changes_no_count(run: Run, count: Int) {
  require 0 <= count <= run.cycles.size

  spec usual = run.without_offer()
  claim usual.tally(count) == run.tally(count) and usual.charged(count) == run.charged(count)
  claim usual.extra_minutes(count) == run.extra_minutes(count)
  claim usual.extra_texts(count) == run.extra_texts(count)

  if count > 0 {
    offer_changes_no_count(run, count - 1)

    // A cycle buys what it's short of, and the offer makes no difference to that.
    offer_changes_no_draw(run, count - 1)
  }
}

proof fn offer_changes_no_draw(run: Run, n: Int) {
  claim run.without_offer().draw(n) == run.draw(n)
  decreases n + 1

  if n >= 0 {
    offer_changes_no_draw(run, n - 1)
    offer_changes_no_draw(run, n - max(Int(run.terms.lifetime), 1))
  }
}
