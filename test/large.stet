// Runs the built package on inputs that are too large for the other tests, and on the shapes of
// rules that make a change touch the most markers.

import tategaki {
  CharRange, ConditionalTable, Conditions, Direction, Glyph, GlyphTable, Piece, Table, TableKind,
}
import /bench/books/library

data Wrong { what: Text }

fn check(holds: Bool, what: Str) {
  if not holds { fail Wrong { what } }
}

fn glyphs(house: Table<any TableKind>, text: Str) -> List<Glyph> {
  house.shape(text, :vertical, _ => 0).map(piece => piece.glyph)
}

fn long_text() {
  var house = GlyphTable.new()
  house.add("。", :vertical, 1)
  house.add("株式会社", :vertical, 2)
  text = "株式会社の株式。".repeat(500_000)
  pieces = house.shape(text, :vertical, _ => 0)
  check(pieces.size == 2_500_000 and pieces.last()?.end == text.size, "the long text's pieces")
  check(pieces.sum(piece => Int(piece.glyph)) == 1_500_000, "the long text's glyphs")
}

// This would take hours if a page's time grew with the chapter's length or with its place in it.
fn long_chapter() {
  var house = GlyphTable.new()
  house.add("。", :vertical, 101)
  house.add("株式", :general, 202)
  house.add("株式会社", :vertical, 103)
  chapter = "あの株式会社だ。".repeat(500_000)
  deadline = Clock.monotonic() + 5s
  var start = 0, page_count = 0
  while start < chapter.size {
    page = house.shape_page(chapter, start, 8, :vertical, _ => 0)
    company = Piece {
      start: 24 * page_count + 6,
      end: 24 * page_count + 18,
      glyph: 103,
      rule: :vertical,
    }

    check(page.pieces.size == 5 and page.pieces[2] == company, "a page of the long chapter")
    check(Clock.monotonic() < deadline, "the long chapter's time")
    start = page.next
    page_count += 1
  }

  check(page_count == 500_000, "the long chapter's number of pages")
  whole = house.shape_page(chapter, 0, Int.max_value(), :vertical, _ => 0)
  check(whole.pieces.size == 2_500_000 and whole.next == chapter.size, "the chapter as one page")
}

// The search at each character reads far past its page, so each page has some text decoded.
fn long_chapter_with_long_rule() {
  var house = ConditionalTable.new()
  house.add("あ".repeat(200) + "い", :vertical, 1)
  house.add_when("あ", :vertical, 2, Conditions { before: :only([CharRange('あ', 'あ')]) })
  chapter = "あ".repeat(4_000_000)
  deadline = Clock.monotonic() + 20s
  for start in 3..chapter.size - 24 by 600 {
    page = house.shape_page(chapter, start, 8, :vertical, _ => 0)
    check(page.pieces.map(piece => piece.glyph) == List.filled(8, u32(2)), "a page of near misses")
    check(Clock.monotonic() < deadline, "the time for pages of near misses")
  }
}

// A long rule mustn't slow down text that shares only its first few characters.
fn long_rule() {
  sequence = "の" + "あ".repeat(100_000)
  var house = GlyphTable.new()
  house.add(sequence, :vertical, 1)
  check(glyphs(house, sequence + "あ") == [1, 0], "the long rule's match")
  check(glyphs(house, "のあ".repeat(500_000)).size == 1_000_000, "the long rule's near misses")
  check(house.withdraw(sequence, :vertical) == 1, "the long rule's withdrawal")
  check(house.probe_count(sequence) == 0, "the long rule's markers")
}

// Each rule begins the next.
fn nested_rules() {
  sequences = List.filled_by(2000, n => "―".repeat(n + 1))
  var house = GlyphTable.new()
  for n, sequence in reverse sequences { house.add(sequence, :general, u32(n + 1)) }
  for n in 1..sequences.size by 2 { _ = house.withdraw(sequences[n], :general) }
  for n, sequence in sequences {
    expected: List<Glyph> = if n % 2 == 0 { [u32(n + 1)] } else { [u32(n), 1] }
    check(glyphs(house, sequence) == expected, "nested rule {n}")
    check(house.probe_count(sequence) <= 12, "the probes for nested rule {n}")
  }
}

// Every one of these rules has a marker that steps over the short rule.
fn rules_with_one_beginning() {
  markers = List.filled_by(100_000, n => "株式" + n.to_radix(36, 7))
  var house = GlyphTable.new()
  for marker in markers { house.add(marker + "号", :general, 1) }

  house.add("株式", :vertical, 2)
  check(markers.all(marker => glyphs(house, marker)[0] == 2), "the short rule's matches")

  _ = house.withdraw("株式", :vertical)
  check(markers.all(marker => glyphs(house, marker)[0] == 0), "the short rule's withdrawal")
  check(markers.all(marker => glyphs(house, marker + "号") == [1]), "the longer rules")
}

// Each rule begins the next, and all but the first are barred unless a digit comes before them.
fn barred_rules() {
  after_digit = Conditions { before: :only([CharRange('0', '9')]) }
  var house = ConditionalTable.new()
  house.add("―", :general, 1)
  for length in 2..=2000 {
    house.add_when("―".repeat(length), :general, u32(length), after_digit)
  }

  dashes = "―".repeat(2000)
  check(glyphs(house, "5" + dashes) == [0, 2000], "the rule that isn't barred")
  check(glyphs(house, dashes[..3 * 500]) == List.filled(500, u32(1)), "the barred rules' pieces")
  check(house.longest_match(dashes, :vertical)?.glyph == 1, "the rule behind the barred ones")
  check(2000 <= house.probe_count(dashes) <= 2000 * 12, "the probes for the barred rules")
}

// A range for every other character, from the last to the first, and a text with every character.
fn many_ranges() {
  chars = List.filled_by(0x11_0000, code => Char.of(u32(code))).filter_map(char => char)
  ranges = chars.filter(char => Int(char) % 2 == 0).map(char => CharRange(char, char))
  var house = ConditionalTable.new(), text = ""
  house.add_when("ー", :vertical, 1, Conditions { before: :only(ranges.reversed()) })
  check(house.conditions("ー", :vertical) == Conditions { before: :only(ranges) }, "the ranges")

  for char in chars { text.add("{char}ー。") }
  set = glyphs(house, text)
  for n, char in chars {
    check(set[3 * n + 1] == 1 - Int(char) % 2, "the piece after character {n}")
  }

  every_char = Conditions { after: :only(chars.map(char => CharRange(char, char))) }
  house.add_when("。", :vertical, 2, every_char)
  joined = Conditions { after: :only([CharRange('\u{0}', '\u{10ffff}')]) }
  check(house.conditions("。", :vertical) == joined, "the joined ranges")
}

// Only a built program runs the vector instructions, and `match_at` doesn't use them.
fn whole_book(has_conditions: Bool) {
  var book = library.make_book()
  if has_conditions { book.add_conditions() }

  var house = ConditionalTable.new()
  for rule in book.rules { rule.add_to(edit house) }

  for text in book.pages.flat_map(page => [page.running_head] + page.paragraphs) {
    for direction in Direction.all {
      pieces = house.shape(text, direction, char => u32(char))
      check(pieces == match_by_match(house, text, direction), "the pieces of {text}")
      check(pieces == page_by_page(house, text, direction), "the pages of {text}")
    }
  }
}

fn match_by_match(house: ConditionalTable, text: Str, direction: Direction) -> List<Piece> {
  var pieces = List<Piece>(), start: Size = 0
  while text.bytes.decode_char(start) is some((char, size)) {
    piece = if house.match_at(text, start, direction) is some(found) {
      Piece { start, end: start + found.size, glyph: found.glyph, rule: found.scope }
    } else {
      Piece { start, end: start + size, glyph: u32(char), rule: none }
    }

    pieces.push(piece)
    start = piece.end
  }

  pieces
}

fn page_by_page(house: ConditionalTable, text: Str, direction: Direction) -> List<Piece> {
  var pieces = List<Piece>(), start = 0
  while start < text.size {
    page = house.shape_page(text, start, 37, direction, char => u32(char))
    pieces.extend(page.pieces)
    start = page.next
  }

  pieces
}

fn main() {
  whole_book(has_conditions: false)
  whole_book(has_conditions: true)
  long_text()
  long_chapter()
  long_chapter_with_long_rule()
  long_rule()
  nested_rules()
  rules_with_one_beginning()
  barred_rules()
  many_ranges()
}
