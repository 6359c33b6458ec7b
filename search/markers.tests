// Each rule's glyph is its length.
fn index_of(sequences: [Str]) -> Index {
  var index = Index.new()
  for sequence in sequences { index.put(sequence, :general, u32(sequence.char_count())) }
  index
}

fn Index.glyph_at(self, text: Str) -> Glyph? { @search(text, :vertical).best?.glyph }

fn Index.stored(self) -> List<Text> { @levels.flat_map(level => level.glyphs.keys()) }

test "a rule leaves markers only on the search's path" {
  expect index_of(["abcdefgh"]).stored() == ["a", "abcde", "abcdefg", "abcdefgh"]
}

test "a marker isn't a match" {
  index = index_of(["abcdefgh"])
  expect index.glyph_at(each("", "a", "abcde", "abcdefg", "abcdefgx")) is none
  expect index.glyph_at("abcdefghi") == 8
}

test "a marker that leads nowhere gives the rule that it stepped over" {
  index = if each(true, false) { index_of(["abc", "abcdef"]) } else { index_of(["abcdef", "abc"]) }

  // The probes are for a, abcde and abcdex. None of them is for abc.
  expect index.search("abcdex", :vertical)
    == Search { best: Match { size: 3, glyph: 3, scope: :general }, probes: 3 }
}

test "a vertical rule doesn't hide a shorter general one from horizontal text" {
  var index = index_of(["ab"])
  index.put("abc", :vertical, 30)
  expect index.search("abc", :vertical).best?.glyph == 30
  expect index.search("abc", :horizontal).best?.glyph == 2
}

test "with a rule of each length up to 64, a search takes at most 7 probes" {
  sequences = List.filled_by(64, n => "あ".repeat(n + 1))
  index = index_of(sequences.map(sequence => sequence[..]))
  for sequence in sequences {
    search = index.search(sequence + "い".repeat(64), :vertical)
    expect search.best?.size == sequence.size and search.probes <= 7
  }

  expect index.search("いあああ", :vertical).probes == 1
}
