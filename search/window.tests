import ./screen { unit_of }

// The padding moves the text across the ends of the blocks and of the window.
test "it has each character that starts in it, even after an earlier text" (
  padding: u16,
  rest: Text,
) {
  text = "あ".repeat(padding % 270) + "a".repeat(padding / 270 % 3) + rest + "é𠮷\u{d7ff}\u{e000}"
  var window = Window.new()
  _ = window.fill("の".repeat(300))
  size = window.fill(text)
  expect min(text.size - 2, max_size) <= size <= text.size

  var count = 0
  for at in 0..size {
    (units, starts) = window.look(at)
    expect ((starts & 2) != 0) == (at + 1 == size or text.is_boundary(at + 1))
    if text.bytes.decode_char(at) is some((char, _)) {
      expect units[0] == unit_of(u32(char))
      count += 1
    }
  }

  expect window.units[size] == unknown and count <= window.char_count < count + block
}
