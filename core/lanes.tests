test "multiplying by a reciprocal divides exactly" (amount: u32, size: u32) {
  if size > 0 {
    expect blocks_in(amount, size, reciprocal_of(size)) == amount.ceil_div(size)
  }
}

test "it's exact beside the largest multiple of a size, where its error is greatest" {
  size =
    u32(each(1, 2, 3, 7, 1000, 65_535, 65_537, 1_000_000, 0x7fff_ffff, 0x8000_0000, 0xffff_ffff))
  multiple = u32.max_value().round_down(size)
  for amount in [multiple - 1, multiple, multiple.saturating_add(1), u32.max_value()] {
    expect blocks_in(amount, size, reciprocal_of(size)) == amount.ceil_div(size)
  }
}
