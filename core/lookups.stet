// What the bills and the lanes look up about single days of a history.

part of history

// Returns how much of the cycle's last `amount` kilobytes was used on each busy day.
pub inline fn Cycle.spread(self, amount: Kilobytes) -> [Kilobytes; max_cycle_days + 1] {
  claim every day in 0..max_cycle_days + 1 { result[day] == @share_of(amount, day) }

  after = @data_after
  var parts = [u32(0); max_cycle_days + 1]
  for day in 0..max_cycle_days + 1 {
    parts[day] = excess(min(after[min(day + 1, max_cycle_days)], amount), after[day])
  }

  parts
}

// Returns the data that was used after a busy day, leaving out the last `past` kilobytes abroad.
pub inline fn Cycle.as_home_after(self, day: Size, past: Kilobytes) -> Kilobytes {
  require day <= max_cycle_days
  proved require @holds_abroad()

  @data_after[day] - min(@abroad.data_after[day], past)
}

// Returns the dates of a cycle's busy days whose bits are set, in order.
pub inline fn Calendar.dates_of(self, cycle: Cycle, day_bits: u32) -> List<Date> {
  proved require @has_dates_for(cycle)
  proved require every day in 0..32 {
    if has_bit32(day_bits, day) { cycle.is_busy(day) }
  }

  claim result.size == day_bits.count_ones()

  if day_bits == 0 { return [] }

  count = day_bits.count_ones()
  first = cycle.start + cycle.busy_days[day_bits.bit_width() - 1]
  last = cycle.start + cycle.busy_days[day_bits.trailing_zeros()]
  if last == first + count - 1 { return copy @dates[first..first + count] }

  var rest = day_bits
  List.filled_by(count, taken => {
    invariant rest.count_ones() == count - taken
    invariant every day in 0..32 {
      if has_bit32(rest, day) { cycle.is_busy(day) }
    }

    proof highest_bit_is_taken(rest)
    busy_day = rest.bit_width() - 1
    rest ^= u32(1) << busy_day
    @dates[cycle.start + cycle.busy_days[busy_day]]
  })
}
