// Why each lane's bank is the model's, though its totals of deposits wrap.

part of lanes

// The history that the lanes are running, which their claims have to know and their code doesn't.
type Cycles = ProofOnly<List<Cycle>>

spec fn Group.run(self, k: Int, cycles: [Cycle]) -> Run {
  require 0 <= k < @terms.size

  Run { terms: @terms[k], cycles }
}

// What's left in 32 bits of the deposits up to cycle `n`.
spec fn reading_after(run: Run, n: Int) -> Int {
  opaque

  run.draw(n).deposited % (1 << 32)
}

// The last cycle before `n` that used this place, in a queue that has `size` of them.
spec fn latest(n: Int, place: Int, size: Int) -> Int {
  require size > 0

  n - n % size + place - if place < n % size { 0 } else { size }
}

// Whether lane `k` of each queue has its readings as cycle `n` starts. They reach a queue late by
// the lengths of the shorter ones that the lane doesn't skip.
spec fn DelayLine.is_before(self, k: Int, run: Run, n: Int) -> Bool {
  require 0 <= k < width

  delay = over(run.terms.lifetime, 1)
  @one[k] == reading_after(run, n - 1)
    and (every at in 0..2 {
      @two[at][k] == reading_after(run, latest(n, at, 2) - delay % 2)
    })
    and (every at in 0..4 {
      @four[at][k] == reading_after(run, latest(n, at, 4) - delay % 4)
    })
    and every half in 0..2 {
      every at in 0..4 {
        @eight[half][at][k] == reading_after(run, latest(n, 4 * half + at, 8) - delay % 8)
      }
    }
}

spec fn Bank.is_before(self, k: Int, run: Run, n: Int) -> Bool {
  require 0 <= k < width

  @balance[k] == run.draw(n - 1).balance
    and @deposited[k] == reading_after(run, n - 1)
    and (run.terms.lifetime == 0 or @out_of_date[k] == reading_after(run, n - run.terms.lifetime))
}

spec fn Group.has_bank(self, bank: Bank, readings: [Row], cycles: [Cycle], n: Int) -> Bool {
  require @terms.size == width

  (every k in 0..width {
    bank.is_before(k, @run(k, cycles), n) and bank.delay_line.is_before(k, @run(k, cycles), n)
  }) and (@long_lifetimes.is_empty() or @has_readings(readings, cycles, n))
}

spec fn Group.has_readings(self, readings: [Row], cycles: [Cycle], count: Int) -> Bool {
  require @terms.size == width

  count <= readings.size and every n in 0..count {
    every k in 0..width { readings[n][k] == reading_after(@run(k, cycles), n) }
  }
}

// Whether this is the data of cycle `n` that each lane treats as at home.
spec fn Group.is_used(self, used: Row, cycles: [Cycle], n: Int) -> Bool {
  require @terms.size == width

  every k in 0..width { used[k] == @run(k, cycles).used(n) }
}

// Whether this is the data of cycle `n` that each lane's bank and allowance didn't cover.
spec fn Group.is_short(self, short: Row, cycles: [Cycle], n: Int) -> Bool {
  require @terms.size == width

  every k in 0..width { short[k] == @run(k, cycles).draw(n).short }
}

// Whether each lane holds its saved data and its count of top-ups, for this many cycles.
spec fn Group.holds_counts(self, cycles: [Cycle], count: Int) -> Bool {
  @terms.size == width and every k in 0..width {
    bank_fits(@terms[k], count) and @run(k, cycles).tally(count).top_ups <= plenty
  }
}

// Whether the group can run this history, and `at` is one of its blocks.
spec fn Group.is_on_block(self, at: Int, cycles: [Cycle]) -> Bool {
  @is_packed()
    and are_in_order(cycles)
    and cycles.size <= max_cycles
    and 0 <= at < blocks.count_for(cycles)
    and @holds_counts(cycles, blocks.count_for(cycles) * block_size)
}

proof fn allowances_are_all(group: Group, short: Row, cycles: [Cycle], n: Int) {
  require group.is_packed(), not group.steps.saves, n >= 0
  require every k in 0..width {
    short[k] == over(group.run(k, cycles).used(n), group.allowance[k])
  }

  claim every k in 0..width { short[k] == group.run(k, cycles).draw(n).short }
}

proof fn readings_start_at_zero(run: Run, n: Int) {
  about reading_after(run, n)
  claim if n < 0 { reading_after(run, n) == 0 }
}

// The deposits that are in date fit a lane, so the difference of two readings is exact. A full
// allowance still fits on top of them, so a cap that's too large for a lane is never reached.
proof fn readings_are_enough(run: Run, n: Int, count: Int) {
  require 0 <= n < count, bank_fits(run.terms, count), run.brought.is_empty()

  spec lifetime = run.terms.lifetime
  spec in_date = run.draw(n - 1).deposited - run.draw(n - max(lifetime, 1)).deposited
  spec difference = reading_after(run, n - 1) - reading_after(run, n - lifetime)
  claim in_date + run.terms.allowance <= plenty
  claim if lifetime > 0 {
    in_date == if difference < 0 { difference + (1 << 32) } else { difference }
  }

  claim reading_after(run, n) == (reading_after(run, n - 1) + run.draw(n).added) % (1 << 32)

  model.bank_steps(run, n)
  model.deposits_are_bounded(run, max(n - max(lifetime, 1), -1), n - 1)
  model.deposit_is_added(run, n - max(lifetime, 1))
}

// A cycle's top-ups are rounded up by less than one.
proof fn top_ups_are_bounded(run: Run, count: Int, size: Int) {
  require count >= 0, size > 0, run.terms.top_up_room == 0 or size <= run.terms.top_up_size
  claim (run.tally(count).top_ups - count) * size
    <= run.cycles[..min(count, run.cycles.size)].sum(cycle => cycle.data)

  if count > 0 {
    top_ups_are_bounded(run, count - 1, size)
    prove (run.top_ups(count - 1) - 1) * size <= cycle_at(run.cycles, count - 1).data
  }
}
