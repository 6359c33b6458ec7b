test "a code point is there until it's been subtracted as often as it was added" {
  code = u32(each(0, 63, 64, 0x10_ffff))
  count = each(1, 255, 256, 600)
  var tally = Tally.new()
  for _ in 0..count { tally.add(code) }
  for _ in 0..count {
    expect tally.has(code) and not tally.has(code ^ 1) and not tally.has(code ^ 64)
    tally.subtract(code)
  }

  expect not tally.has(code)
}

test "there's room for a page for every code point" {
  var tally = Tally.new()
  for code in 0..0x11_0000 by page_size { tally.add(u32(code)) }
  expect tally.has(0) and tally.has(0x10_ffc0) and not tally.has(0x10_ffc1)
}
