test "the longest rule wins, even over a shorter vertical one" {
  var house = GlyphTable.new()
  house.add("！", :vertical, 1)
  house.add("！？", :general, 2)
  expect house.longest_match("！？」", :vertical) == Match { size: 6, glyph: 2, scope: :general }
  expect house.longest_match("！」", :vertical) == Match { size: 3, glyph: 1, scope: :vertical }
  expect house.longest_match("？！", :vertical) is none
}

test "a vertical rule beats a general one of the same length, in vertical text alone" {
  var house = GlyphTable.new()
  for scope in if each(true, false) { Scope.all.reversed() } else { copy Scope.all[..] } {
    house.add("株式会社", scope, if scope is :vertical { 1 } else { 2 })
  }

  expect house.longest_match("株式会社", :vertical)?.glyph == 1
  expect house.longest_match("株式会社", :horizontal)?.glyph == 2
}

test "an empty or conflicting rule is refused, and a repeated one counts once" {
  var house = GlyphTable.new()
  house.add("。", :vertical, 1)
  house.add("。", :vertical, 1)
  expect house.add("。", :vertical, 2) fails :conflict(1)
  expect house.add("", :general, 3) fails :empty_sequence
  expect house.rule_count == 1 and house.get("。", :vertical) == 1
  expect house.get("", :general) is none and house.get("。", :general) is none
}

test "withdrawing a rule hides none that share its beginning" {
  sequences = ["株", "株式", "株式会", "株式会社", "株式市場", "株式会社様", "株式会社御中"]
  var house = GlyphTable.new()
  for n, sequence in sequences { house.add(sequence, :general, u32(n)) }

  withdrawn = each(0..sequences.size)
  expect house.withdraw(sequences[withdrawn], :general) == u32(withdrawn)
  for n, sequence in sequences {
    expect (house.longest_match(sequence, :vertical)?.glyph == u32(n)) == (n != withdrawn)
  }
}

test "withdrawing a vertical rule uncovers the general one" {
  var house = GlyphTable.new()
  house.add("…", :general, 1)
  house.add("…", :vertical, 2)
  expect house.withdraw("…", :vertical) == 2
  expect house.longest_match("…", :vertical)?.glyph == 1
}

test "withdrawing a marker, or any rule that isn't in force, does nothing" {
  var house = GlyphTable.new()
  house.add("株式会社", :vertical, 1)
  expect house.withdraw(each("", "株", "株式会", "株式会社様"), each(Scope.all)) is none
  expect house.withdraw("株式会社", :general) is none
  expect house.rule_count == 1 and house.longest_match("株式会社", :vertical)?.glyph == 1
}

test "a rule whose characters all have four bytes can be found and withdrawn" {
  var house = GlyphTable.new()
  house.add("𠮷\u{e0100}", :general, 1)
  expect house.get("𠮷\u{e0100}a", :general) is none
  expect house.withdraw("𠮷\u{e0100}", :general) == 1
}

test "a rule wins at a position only where a character starts" {
  var house = GlyphTable.new()
  house.add("ー", :general, 1)
  expect house.match_at("カーー", each(3, 6), :vertical)
    == Match { size: 3, glyph: 1, scope: :general }
  expect house.match_at("カーー", each(-1, 0, 4, 5, 9, 10, Int.max_value()), :vertical) is none
}

// The claim on `probe_count` is only a limit, which a count that was too low would meet.
test "each length that's probed is counted" {
  var house = GlyphTable.new()
  expect house.probe_count("株式会社") == 0

  house.add("株式", :general, 1)
  expect house.probe_count("会社") == 1 and house.probe_count("株") == 1
  expect house.probe_count("株式会社") == 2

  // The way to length 8 is through lengths 1, 5 and 7.
  house.add("株式会社山田商店", :vertical, 2)
  expect house.probe_count("株式会社山田商店") == 4

  // A miss at length 5 leaves only the pair to try.
  expect house.probe_count("株式会社川田商店") == 3
}

fn code_point(char: Char) -> Glyph { u32(char) }

test "text becomes glyphs with their positions" {
  var house = GlyphTable.new()
  house.add("。", :vertical, 1)
  house.add("!?", :general, 2)
  expect house.shape("𠮷!?a。", :vertical, code_point) == [
    Piece { start: 0, end: 4, glyph: 0x20bb7, rule: none },
    Piece { start: 4, end: 6, glyph: 2, rule: :general },
    Piece { start: 6, end: 7, glyph: 'a', rule: none },
    Piece { start: 7, end: 10, glyph: 1, rule: :vertical },
  ]

  expect house.shape("。", :horizontal, code_point).map(piece => piece.glyph) == [0x3002]
  expect house.shape("", :vertical, code_point).is_empty()
}

test "of two rules that overlap, the one that starts first wins" {
  var house = GlyphTable.new()
  house.add("AB", :general, 1)
  house.add("BCD", :general, 2)
  expect house.shape("ABCDBCD", :vertical, code_point).map(piece => piece.glyph) == [1, 'C', 'D', 2]
}

test "a combining mark is a piece of its own, unless a rule includes it" {
  var house = GlyphTable.new()
  house.add("か\u{309a}", :general, 1)
  pieces = house.shape("か\u{309a}さ\u{309a}", :vertical, code_point)
  expect pieces.map(piece => piece.glyph) == [1, 0x3055, 0x309a]
}

test "nothing is normalized" {
  var house = GlyphTable.new()
  house.add("\u{304c}", :vertical, 601)
  house.add("\u{ff01}", :vertical, 602)
  pieces = house.shape("\u{304c}か\u{3099}!\u{ff01}", :vertical, code_point)
  expect pieces.map(piece => piece.glyph) == [601, 12363, 12441, 33, 602]
}

test "the smallest and largest glyphs are like any others" {
  var house = GlyphTable.new()
  house.add("。", :vertical, 0)
  house.add("！？", :vertical, 0)
  house.add("株式会社", :vertical, 4294967295)
  pieces = house.shape("。！？株式会社だ", :vertical, code_point)
  expect pieces.map(piece => piece.glyph) == [0, 0, 4294967295, 12384]
  expect pieces.map(piece => piece.rule is none) == [false, false, false, true]

  expect house.add("。", :vertical, 1) fails :conflict(0)
  expect house.withdraw("。", :vertical) == 0
  expect house.withdraw("。", :vertical) is none
}

test "every rule applies in a house that mentions thousands of characters" {
  kanji = List.filled_by(3000, n => Char(u32(0x4e00 + n)))
  var house = GlyphTable.new(), text = "", expected = List<Glyph>()
  for n in 0..kanji.size by 3 {
    house.add("{kanji[n]}", :vertical, u32(n))
    house.add("{kanji[n + 1]}{kanji[n + 2]}", :general, u32(n + 1))
    text.add("{kanji[n]}{kanji[n + 1]}{kanji[n + 2]}{kanji[n + 1]}の")
    expected.extend([u32(n), u32(n + 1), u32(kanji[n + 1]), u32('の')])
  }

  expect house.shape(text, :vertical, code_point).map(piece => piece.glyph) == expected
}

data NotInFont { char: Char }

fn kana_only(char: Char) -> Glyph {
  if char is 'ぁ'..='ん' { u32(char) } else { fail NotInFont { char } }
}

test "the font is asked only about characters that no rule covers, and may fail" {
  var house = GlyphTable.new()
  house.add("――", :vertical, 1)
  expect house.shape("――縦", :vertical, kana_only) fails NotInFont { char: '縦' }
  expect house.shape("たて――縦横のじ", :vertical, kana_only) fails NotInFont { char: '縦' }
  expect house.shape("――たて", :vertical, kana_only).size == 3
  expect house.shape("", :vertical, kana_only).is_empty()
}

test "the pieces of any text join up to make that text" (sequences: List<Text>, filler: Text) {
  var house = GlyphTable.new()
  for sequence in sequences {
    if not sequence.is_empty() { house.add(sequence, :general, 1) }
  }

  text = sequences.join(filler)
  pieces = house.shape(text, :vertical, code_point)
  expect pieces.map(piece => text[piece.start..piece.end]).join("") == text
}

expect "{Refusal.conflict(7)}" == "that sequence already has glyph 7 in that scope"
expect "{Refusal.empty_sequence}" == "a rule needs at least one character"
