test "a run has the same key wherever it is in a text" (before: Text, run: Text, after: Text) {
  var span = Span.empty()
  for _ in run.chars { span = span.one_longer() }

  text = Decoded.new(before + run + after)
  chars = run.char_list()
  expect text.key(before.char_count(), span) == Key.of(chars)
}
