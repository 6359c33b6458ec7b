// Each rule's glyph is its length.
fn index_of(sequences: [Str]) -> Index {
  var index = Index.new()
  for sequence in sequences {
    _ = index.add(sequence, :general, u32(sequence.char_count()))
  }

  index
}

fn Index.glyph_at(self, text: Str) -> Glyph? { @search(text, :vertical).best?.glyph }

// Returns the entries in use, without their ids, which depend on the order of the changes.
fn Index.contents(self) -> List<(Entry, List<Text>)> {
  used =
    @entries.filter(entry => entry.length > 0).sorted_by(entry => (entry.length, entry.sequence))
  used.map(
    entry => (
      Entry { ..entry, children: Family.new() },
      family.in_order(entry.children).map(id => @entries[id].sequence),
    )
  )
}

fn Index.stored(self) -> List<Text> { @contents().map(((entry, _)) => entry.sequence) }

test "a rule leaves markers only on the search's path" {
  expect index_of(["abcdefgh"]).stored() == ["a", "abcde", "abcdefg", "abcdefgh"]
}

test "a marker isn't a match" {
  index = index_of(["abcdefgh"])
  expect index.glyph_at(each("", "a", "abcde", "abcdefg", "abcdefgx")) is none
  expect index.glyph_at("abcdefghi") == 8
}

test "a marker that leads nowhere gives the rule that it stepped over" {
  index = if each(true, false) { index_of(["abc", "abcdef"]) } else { index_of(["abcdef", "abc"]) }

  // The probes are for a, abcde and abcdex. None of them is for abc.
  expect index.search("abcdex", :vertical)
    == Search { best: Match { size: 3, glyph: 3, scope: :general }, probes: 3 }
}

test "two sequences with the same tag are told apart" {
  first = "paaa"
  second = "a\u{85529}\u{103818}\u{9a409}"
  expect Run.of(first).tag() == Run.of(second).tag()

  var index = index_of([first, second.first_chars(3) + "a"])
  expect index.glyph_at(second) is none and index.glyphs(second).general is none

  _ = index.add(second, :general, 2)
  expect index.glyph_at(first) == 4 and index.glyph_at(second) == 2

  index.remove(first, :general)
  expect index.glyph_at(first) is none and index.glyph_at(second) == 2
}

// The Thue-Morse sequence and its opposite have the same fingerprint, whatever odd base it has.
fn thue_morse(even: Str, odd: Str) -> Text {
  "の" + List.filled_by(1024, n => if u64(n).count_ones() % 2 == 0 { even } else { odd }).join("")
}

test "two sequences with the same tag and the same size in bytes are told apart" {
  first = thue_morse("あ", "い")
  second = thue_morse("い", "あ")
  expect Run.of(first).tag() == Run.of(second).tag() and first.size == second.size

  var index = Index.new()
  _ = index.add(first, :general, 1)
  expect index.glyph_at(second) is none and index.glyphs(second).general is none

  expect index.add(second, :general, 2) is none
  expect index.glyph_at(first) == 1 and index.glyph_at(second) == 2

  index.remove(first, :general)
  expect index.glyph_at(first) is none and index.glyph_at(second) == 2
}

test "a sequence of NULs isn't mistaken for a vacant slot" {
  length = each(1, 2, 3, 4)
  nuls = "\u{0}".repeat(length)
  var index = index_of(["a".repeat(length)])
  expect index.glyph_at(nuls) is none

  _ = index.add(nuls, :general, 2)
  expect index.glyph_at(nuls) == 2
}

test "a vertical rule doesn't hide a shorter general one from horizontal text" {
  var index = index_of(["ab"])
  _ = index.add("abc", :vertical, 30)
  expect index.search("abc", :vertical).best?.glyph == 30
  expect index.search("abc", :horizontal).best?.glyph == 2
}

test "with a rule of each length up to 64, a search takes at most 7 probes" {
  sequences = List.filled_by(64, n => "あ".repeat(n + 1))
  index = index_of(sequences.map(sequence => sequence[..]))
  for sequence in sequences {
    search = index.search(sequence + "い".repeat(64), :vertical)
    expect search.best?.size == sequence.size and search.probes <= 7
  }

  expect index.search("いあああ", :vertical).probes == 1
}

test "a marker forgets a removed rule, and falls back on the next longest" {
  var index = index_of(["ab", "abc", "abcdef"])
  index.remove("abc", :general)
  expect index.glyph_at("abcdex") == 2
  index.remove("ab", :general)
  expect index.glyph_at("abcdex") is none
}

test "a marker stays until the last rule that needs it has gone" {
  var index = index_of(["abcd", "abce"])
  index.remove("abcd", :general)
  expect index.stored() == ["a", "abc", "abce"]
  index.remove("abce", :general)
  expect index.levels.is_empty()
}

fn Index.searches(self, first: Char, second: Char) -> Bool {
  classes = @screen.classes.value
  @screen.lookup(:vertical).needs_search(classes[Int(first)], classes[Int(second)])
}

// A screen that sent everything to the search would meet every claim, but be many times as slow.
test "the screen settles a character again once its last longer rule has gone" {
  sequences = ["株式", "株式会社"]
  var index = index_of(["株", "株式", "株式会社"])
  expect index.searches('株', '式') and not index.searches('株', 'の')

  first = each(0, 1)
  index.remove(sequences[first], :general)
  expect index.searches('株', '式')
  index.remove(sequences[1 - first], :general)
  expect not index.searches('株', '式')
}

// Spells out a number's bits after its leading 1, which gives sequences of 1 to 6 characters.
type Bits = Int where 2 <= it < 128

fn spelled(bits: Bits) -> Text { bits.to_radix(2)[1..] }

test "removing rules leaves just the entries that the rest would have made" (
  kept: List<Bits>,
  removed: List<Bits>,
) {
  var fresh = Index.new(), used = Index.new()
  for bits in removed { _ = used.add(spelled(bits), :vertical, 0) }
  for bits in kept { _ = used.add(spelled(bits), :general, u32(bits)) }
  for bits in Set.of(removed) { used.remove(spelled(bits), :vertical) }
  for bits in reverse kept { _ = fresh.add(spelled(bits), :general, u32(bits)) }

  expect used.pairs.is_empty() == fresh.pairs.is_empty()
  expect used.contents() == fresh.contents() and used.levels.size == fresh.levels.size
  for n, level in used.levels {
    expect level.ids.size == used.entries.count(entry => entry.length == n + 1)
  }
}
