// Examples of rules that depend on their neighbours.

import tategaki { CharRange, ConditionalRefusal, Conditions, ConditionalTable, Match, Refusal }
import ./notation { shaped }

const digits: List<CharRange> = [CharRange('0', '9')]
const katakana: List<CharRange> = [CharRange('\u{30a1}', '\u{30fc}')]

fn glyphs(house: ConditionalTable, text: Str) -> List<u32> {
  house.shape(text, :vertical, char => u32(char)).map(piece => piece.glyph)
}

test "only a number of exactly two digits is joined" {
  var house = ConditionalTable.new()
  alone = Conditions { before: :except(digits), after: :except(digits) }
  for n in 0..100 {
    house.add_when(n.zero_pad(2), :vertical, u32(100 + n), alone)
  }

  text = "2027年12月123頁"
  expect shaped(house, text) == "2 0 2 7 年 12=112 月 1 2 3 頁"
  joined = house.shape(text, :vertical, _ => 0)[5]
  expect joined.start == 7 and joined.end == 9
  expect shaped(house, "12") == "12=112"
}

test "a neighbour counts even if it's inside another rule's piece" {
  var house = ConditionalTable.new()
  house.add_when("トン", :vertical, 201, Conditions {
    before: :only(digits),
    after: :except(katakana),
  })

  house.add("12", :vertical, 112)

  text = "ワシントンで12トン"
  expect shaped(house, text) == "ワ シ ン ト ン で 12=112 トン=201"
  unit = house.shape(text, :vertical, _ => 0)[7]
  expect unit.start == 20 and unit.end == 26
  expect shaped(house, "トン") == "ト ン"
  expect shaped(house, "3トンネル") == "3 ト ン ネ ル"
}

test "a barred rule gives way to the general one, then to shorter ones, then to the font" {
  var house = ConditionalTable.new()
  house.add_when("キロメートル", :vertical, 301, Conditions { before: :only(digits) })
  house.add_when("キロメートル", :general, 302, Conditions { after: :except(katakana) })
  house.add("キロ", :general, 303)
  expect shaped(house, "5キロメートル") == "5 キロメートル=301"
  expect shaped(house, "5キロメートル", :horizontal) == "5 キロメートル=302"
  expect shaped(house, "数キロメートル") == "数 キロメートル=302"
  expect shaped(house, "数キロメートルレース") == "数 キロ=303 メ ー ト ル レ ー ス"

  expect house.withdraw("キロメートル", :general) == 302
  expect shaped(house, "数キロメートル") == "数 キロ=303 メ ー ト ル"
  expect shaped(house, "5キロメートル") == "5 キロメートル=301"
}

test "a selector bars only a rule that says so" {
  var house = ConditionalTable.new()
  selectors: List<CharRange> = [
    CharRange('\u{fe00}', '\u{fe0f}'),
    CharRange('\u{e0100}', '\u{e01ef}'),
  ]
  house.add_when("株式会社", :vertical, 401, Conditions { after: :except(selectors) })
  house.add("株式", :general, 402)
  house.add("社\u{fe00}", :general, 403)
  house.add("。", :vertical, 404)
  expect shaped(house, "株式会社。") == "株式会社=401 。=404"
  expect shaped(house, "株式会社\u{fe00}") == "株式=402 会 社\u{fe00}=403"
  expect shaped(house, "株式会社\u{e0100}") == "株式=402 会 社 \u{e0100}"
  expect shaped(house, "。\u{fe00}") == "。=404 \u{fe00}"
}

test "a rule for one character may have conditions" {
  var house = ConditionalTable.new()
  house.add("ー", :general, 501)
  house.add_when("ー", :vertical, 502, Conditions {
    before: :only(katakana + [CharRange('𠮷', '𠮷')]),
  })

  text = "ーカーーあー𠮷ー"
  expect shaped(house, text) == "ー=501 カ ー=502 ー=502 あ ー=501 𠮷 ー=502"
  expect house.match_at(text, 6, :vertical) == Match { size: 3, glyph: 502, scope: :vertical }
  expect house.match_at(text, 0, :vertical) == Match { size: 3, glyph: 501, scope: :general }
  expect house.longest_match(text, :vertical) == house.match_at(text, 0, :vertical)
  expect house.match_at(text, each(3, 7, 25, 26), :vertical) is none
}

test "a line break is made of ordinary characters" {
  var house = ConditionalTable.new()
  house.add("株式", :general, 202)
  house.add_when("「", :vertical, 701, Conditions { before: :only([CharRange('\n', '\n')]) })
  pieces = house.shape("「株\r\n式\n「", :vertical, char => u32(char))
  expect pieces.map(piece => piece.glyph) == [12300, 26666, 13, 10, 24335, 10, 701]
  expect pieces[6].start == 12 and pieces[6].end == 15
}

test "a copy of a table keeps its rules and conditions when the original changes" {
  var house = ConditionalTable.new()
  house.add("。", :vertical, 101)
  house.add_when("トン", :vertical, 201, Conditions { before: :only(digits) })
  earlier = copy house

  _ = house.withdraw("。", :vertical)
  _ = house.withdraw("トン", :vertical)
  house.add("トン", :vertical, 211)
  expect glyphs(house, "トン3トン。") == [211, 51, 211, 12290]
  expect glyphs(earlier, "トン3トン。") == [12488, 12531, 51, 201, 101]
}

test "conditions are the same however their ranges were written, and go with their rule" {
  var house = ConditionalTable.new()
  scattered: List<CharRange> = [CharRange('5', '9'), CharRange('0', '4'), CharRange('3', '6')]
  house.add_when("12", :vertical, 112, Conditions { before: :except(scattered) })
  expect house.conditions("12", :vertical) == Conditions { before: :except(digits) }
  expect house.get("12", :vertical) == 112 and house.conditions("12", :general) is none

  house.add_when("12", :vertical, 112, Conditions { before: :except(digits), after: :except([]) })
  expect house.rule_count == 1
  expect house.add("12", :vertical, 112) fails :conflict(112)
  other =
    each(Conditions {}, Conditions { before: :only(digits) }, Conditions { after: :except(digits) })
  expect house.add_when("12", :vertical, 112, other) fails :conflict(112)
  expect house.add_when("12", :vertical, 113, Conditions {
    before: :except(digits),
  }) fails :conflict(112)

  expect house.withdraw("12", :vertical) == 112 and house.conditions("12", :vertical) is none
  house.add("12", :vertical, 112)
  expect shaped(house, "123") == "12=112 3" and shaped(house, "012") == "0 12=112"
  expect house.conditions("12", :vertical) == Conditions {}
}

test "refusals come in order, and change nothing" {
  var house = ConditionalTable.new()
  house.add("12", :vertical, 112)
  backwards = Conditions { before: :only([]), after: :except([CharRange('9', '0')]) }
  empty = Conditions { before: :only([]), after: :except(digits) }
  expect house.add_when("12", :vertical, 999, backwards) fails :backwards_range
  expect house.add_when("12", :vertical, 999, empty) fails :empty_only
  expect house.add_when("", :vertical, 999, each(backwards, empty)) fails :empty_sequence
  expect house.add_when("12", :vertical, 112, Conditions {
    after: :except(digits),
  }) fails :conflict(112)

  expect house.rule_count == 1 and shaped(house, "123") == "12=112 3"
}

test "neighbours are seen however far they are from the text's start" {
  var house = ConditionalTable.new()
  marks: List<CharRange> = [CharRange('！', '！'), CharRange('？', '？')]
  house.add_when("！？", :vertical, 801, Conditions {
    before: :except(marks),
    after: :except(marks),
  })

  for n in 0..=5000 {
    pieces = house.shape("あ".repeat(n) + "！？あ！！？あ！？？", :vertical, _ => 0)
    expect pieces.size == n + 9 and pieces[n].glyph == 801 and pieces[n].end == 3 * n + 6
    expect pieces.count(piece => piece.rule is not none) == 1
  }
}

test "conditions hold in a house that mentions more characters than the screen has room for" {
  kanji = List.filled_by(3000, n => Char(u32(0x4e00 + n)))
  var house = ConditionalTable.new(), text = "", expected = List<u32>()
  for n, char in kanji {
    house.add_when("{char}", :vertical, u32(n), Conditions { before: :only(digits) })
    text.add("1{char}{char}の")
    expected.extend(['1', u32(n), u32(char), u32('の')])
  }

  expect glyphs(house, text) == expected
}

// The claim on `probe_count_at` is only a limit, which a count that was too low would meet.
test "the probes of each search past a barred rule are counted" {
  var house = ConditionalTable.new()
  house.add_when("キロメートル", :vertical, 1, Conditions { before: :only(digits) })
  house.add_when("キロ", :general, 2, Conditions { before: :only(digits) })

  // The way to キロメートル is through lengths 1, 5 and 6.
  expect house.probe_count_at("5キロメートル", 1, :vertical) == 3

  // Then キロメート is probed at lengths 1 and 5, and キ at length 1.
  expect house.probe_count_at("数キロメートル", 3, :vertical) == 3 + 2 + 1
  expect house.probe_count("キロメートル") == 3 + 2 + 1
  expect house.probe_count_at("数キロメートル", 3, :horizontal) == 3 + 1
  expect house.probe_count_at("数キロメートル", each(-1, 4, 21, 22), :vertical) == 0

  // The general rule for the same sequence needs no search of its own.
  house.add("キロメートル", :general, 3)
  expect house.probe_count("キロメートル") == 3
}

expect "{ConditionalRefusal.backwards_range}"
  == "a range's first character can't come after its last"

expect "{ConditionalRefusal.empty_only}" == "an `only` condition needs at least one character"
expect "{ConditionalRefusal.conflict(7)}" == "{Refusal.conflict(7)}"
expect "{ConditionalRefusal.empty_sequence}" == "{Refusal.empty_sequence}"
