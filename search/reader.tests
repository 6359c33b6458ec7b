fn span_of(length: Size) -> Span {
  var span = Span.empty()
  for _ in 0..length { span = span.one_longer() }
  span
}

test "a run has the same tag wherever it is, and whether or not the text is decoded" (
  before: Text,
  sequence: Text,
  after: Text,
  is_decoded: Bool,
) {
  text = before + sequence + after
  var reader = Reader.new(text)
  if is_decoded { reader.decode(each(0, before.size), text.size) }

  alone = Run.of(sequence)
  start = Run.empty(before.size)
  expect reader.extend(start, span_of(alone.length))
    == Run { ..alone, start: before.size, end: before.size + sequence.size }
  expect reader.extend(start, span_of(alone.length + after.char_count() + 1)) is none
}

test "a text is decoded once it's been read many times over" {
  text = "あ".repeat(100)
  var reader = Reader.new(text)
  for n in 0..50 {
    expect reader.extend(Run.empty(3 * n), span_of(50))?.tag() == Run.of(text[..150]).tag()
    expect reader.boundaries.is_empty() == (n < 7)
  }
}

test "a long text is decoded only about as far as the runs in one part reach" {
  text = "あ".repeat(1000)
  var reader = Reader.for_part(text, 3 * 500, 3 * 510)
  for n in 500..510 {
    expect reader.extend(Run.empty(3 * n), span_of(50))?.tag() == Run.of(text[..150]).tag()
  }

  expect reader.boundaries.first()?.at == 3 * 501
  expect reader.boundaries.all(boundary => boundary.at <= 3 * 510 + 4 * 50 + spare_size)
}
