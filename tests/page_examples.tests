// Examples of setting a chapter one page at a time.

import tategaki {
  CharRange, ConditionalTable, Conditions, Glyph, GlyphTable, PageRefusal, Table, TableKind,
}
import ./notation { page }

const chapter = "あの株式会社だ。はい。"
const digits: List<CharRange> = [CharRange('0', '9')]

fn add_house_rules(edit house: Table<any TableKind>) {
  house.add("。", :vertical, 101)
  house.add("株式", :general, 202)
  house.add("株式会社", :vertical, 103)
}

fn plain_house() -> GlyphTable {
  var house = GlyphTable.new()
  add_house_rules(edit house)
  house
}

fn house_with_digits() -> ConditionalTable {
  var house = ConditionalTable.new()
  add_house_rules(edit house)
  alone = Conditions { before: :except(digits), after: :except(digits) }
  for n in 0..100 {
    house.add_when(n.zero_pad(2), :vertical, u32(100 + n), alone)
  }

  house
}

fn positions(house: Table<any TableKind>, text: Str, start: Int, count: Int) -> Text {
  set = house.shape_page(text, start, count, :vertical, _ => 0)
  set.pieces.map(piece => "{piece.start}-{piece.end}").join(" ")
}

test "each page starts where the last one ended, and the last has what's left" {
  house = plain_house()
  expect page(house, chapter, 0, 2) == ("あ の", 6)
  expect page(house, chapter, 6, 6) == ("株式会社=103 だ 。=101", 24)
  expect positions(house, chapter, 6, 6) == "6-18 18-21 21-24"

  count = each(700, Int.max_value())
  expect page(house, chapter, 24, count) == ("は い 。=101", 33)
  expect positions(house, chapter, 24, count) == "24-27 27-30 30-33"
}

test "a horizontal page has no vertical rules" {
  house = plain_house()
  expect page(house, chapter, 6, 6, :horizontal) == ("株式=202 会 社 だ 。", 24)
  first = house.shape_page(chapter, 6, 6, :horizontal, _ => 0).pieces[0]
  expect first.start == 6 and first.end == 12
}

test "each page uses the rules that are then in force" {
  var house = plain_house()
  expect page(house, chapter, 0, 8) == ("あ の 株式会社=103 だ 。=101", 24)
  _ = house.withdraw("。", :vertical)
  house.add("。", :vertical, 111)
  expect page(house, chapter, 24, 8) == ("は い 。=111", 33)
}

test "the count is of characters, and positions are of bytes" {
  text = "a\u{e9}𠮷あ。"
  expect page(plain_house(), text, 1, 3) == ("\u{e9} 𠮷 あ", 10)
  expect positions(plain_house(), text, 1, 3) == "1-3 3-7 7-10"
}

test "a count of zero, or a start at the end, gives an empty page" {
  house = plain_house()
  expect page(house, chapter, 3, 0) == ("", 3)
  expect page(house, chapter, 33, 5) == ("", 33)
  expect page(house, "", 0, 5) == ("", 0)
}

test "a bad start is refused, and then a bad count" {
  house = plain_house()
  start = each(-1, 4, 34, Int.min_value(), Int.max_value())
  expect page(house, chapter, start, each(5, 0, -1)) fails PageRefusal.bad_start
  expect page(house, chapter, each(3, 33), each(-1, Int.min_value())) fails PageRefusal.bad_count
}

test "a page can have rules with conditions" {
  house = house_with_digits()
  text = "第12巻は2027年刊"
  expect page(house, text, 0, 4) == ("第 12=112 巻", 8)
  expect positions(house, text, 0, 4) == "0-3 3-5 5-8"
  expect page(house, text, 8, 6) == ("は 2 0 2 7 年", 18)
}

data NotInFont { char: Char }

fn font_without_x(edit asked: Text, char: Char) -> Glyph {
  asked.push_char(char)
  if char == 'x' { fail NotInFont { char } }
  u32(char)
}

test "the font is asked only about the page's uncovered characters, and its failure is passed on" {
  house = plain_house()
  text = "xあ。いx"
  var asked = ""
  set = house.shape_page(text, 1, 3, :vertical, char => font_without_x(edit asked, char))
  expect set.pieces.map(piece => piece.glyph) == [u32('あ'), 101, u32('い')] and set.next == 10
  expect asked == "あい"

  expect house.shape_page(
    text,
    1,
    4,
    :vertical,
    char => font_without_x(edit asked, char),
  ) fails NotInFont { char: 'x' }
}

test "a font that has failed is asked nothing more" {
  house = plain_house()
  text = "あ。xいx"
  var asked = ""
  expect house.shape(text, :vertical, char => font_without_x(edit asked, char)) fails NotInFont(_)
  expect asked == "あx"

  asked.clear()
  expect house.shape_page(
    text,
    3,
    4,
    :vertical,
    char => font_without_x(edit asked, char),
  ) fails NotInFont { char: 'x' }
  expect asked == "x"
}

fn font_that_refuses_x(char: Char) -> Glyph {
  if char == 'x' { fail PageRefusal.bad_count }
  u32(char)
}

// test/refusals.sh checks that `shape_page` can't be given such a font.
test "a font for a whole text may fail with a page's refusal" {
  house = plain_house()
  pieces = house.shape("あ。", :vertical, font_that_refuses_x)
  expect pieces.map(piece => piece.glyph) == [12354, 101]
  expect house.shape("あx。", :vertical, font_that_refuses_x) fails PageRefusal.bad_count
}

test "a page that's refused asks the font nothing" {
  var asked = ""
  (start, count) = each((2, 3), (0, -1))
  expect plain_house().shape_page(
    "xあ",
    start,
    count,
    :vertical,
    char => font_without_x(edit asked, char),
  ) fails PageRefusal(_)
  expect asked == ""
}

test "if the count runs out inside the longest rule, the page runs on to its end" {
  expect page(plain_house(), chapter, 0, each(3..=6)) == ("あ の 株式会社=103", 18)
  expect page(plain_house(), chapter, 6, 1) == ("株式会社=103", 18)
}

test "a page may end before a variation selector, unless a rule joins that to its character" {
  var house = GlyphTable.new()
  text = "あ葛\u{e0100}い"
  expect page(house, text, 0, 2) == ("あ 葛", 6)

  house.add("葛\u{e0100}", :general, 777)
  expect page(house, text, 0, 2) == ("あ 葛\u{e0100}=777", 10)
  expect positions(house, text, 0, 2) == "0-3 3-10"
}

test "a page may start inside a rule's sequence" {
  expect page(plain_house(), chapter, 9, 4) == ("式 会 社 だ", 21)
}

test "a rule that's added between pages doesn't reach back into the last one" {
  var house = GlyphTable.new()
  text = "あ株式会社だ"
  first = house.shape_page(text, 0, 2, :vertical, char => u32(char))
  expect first.pieces.map(piece => piece.glyph) == [12354, 26666] and first.next == 6

  house.add("株式会社", :vertical, 103)
  house.add("会社", :vertical, 104)
  second = house.shape_page(text, 6, 2, :vertical, char => u32(char))
  expect second.pieces.map(piece => piece.glyph) == [24335, 104] and second.next == 15
  expect positions(house, text, 6, 2) == "6-9 9-15"
}

test "a condition sees a neighbour on another page" {
  var house = house_with_digits()
  expect page(house, "は2027年", 0, 3) == ("は 2 0", 5)
  expect page(house, "は2027年", 5, 3) == ("2 7 年", 10)

  house.add_when("トン", :vertical, 201, Conditions { before: :only(digits) })
  house.add_when("第", :vertical, 301, Conditions { after: :only(digits) })
  expect page(house, "3トン", 1, 2) == ("トン=201", 7)
  expect page(house, "第3", 0, 1) == ("第=301", 3)
}

expect "{PageRefusal.bad_start}"
  == "a page has to start where a character does, or at the text's end"

expect "{PageRefusal.bad_count}" == "a page can't have a negative number of characters"
