test "a key counts characters and bytes" {
  key = Key.of("aé縦𠮷")
  expect key.length == 4 and key.size == 10
}

test "a key that's extended equals one that's made at once" (start: Text, more: Text, rest: Text) {
  text = start + more + rest
  expect Key.of(start).extended(text, more.char_count()) == Key.of(start + more)
}

test "a key can't be extended past the end of the text" (start: Text, more: Text) {
  expect Key.of(start).extended(start + more, more.char_count() + 1) is none
}
