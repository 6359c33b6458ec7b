// Runs the built package on inputs that are too large for the other tests, and on the shapes of
// rules that make a change touch the most markers.

import tategaki { Direction, Glyph, GlyphTable, Piece }
import /bench/books/library

data Wrong { what: Text }

fn check(holds: Bool, what: Str) {
  if not holds { fail Wrong { what } }
}

fn glyphs(house: GlyphTable, text: Str) -> List<Glyph> {
  house.shape(text, :vertical, _ => 0).map(piece => piece.glyph)
}

fn long_text() {
  var house = GlyphTable.new()
  house.add("。", :vertical, 1)
  house.add("株式会社", :vertical, 2)
  text = "株式会社の株式。".repeat(500_000)
  pieces = house.shape(text, :vertical, _ => 0)
  check(pieces.size == 2_500_000 and pieces.last()?.end == text.size, "the long text's pieces")
  check(pieces.sum(piece => Int(piece.glyph)) == 1_500_000, "the long text's glyphs")
}

// A long rule mustn't slow down text that shares only its first few characters.
fn long_rule() {
  sequence = "の" + "あ".repeat(100_000)
  var house = GlyphTable.new()
  house.add(sequence, :vertical, 1)
  check(glyphs(house, sequence + "あ") == [1, 0], "the long rule's match")
  check(glyphs(house, "のあ".repeat(500_000)).size == 1_000_000, "the long rule's near misses")
  check(house.withdraw(sequence, :vertical) == 1, "the long rule's withdrawal")
  check(house.probe_count(sequence) == 0, "the long rule's markers")
}

// Each rule begins the next.
fn nested_rules() {
  sequences = List.filled_by(2000, n => "―".repeat(n + 1))
  var house = GlyphTable.new()
  for n, sequence in reverse sequences { house.add(sequence, :general, u32(n + 1)) }
  for n in 1..sequences.size by 2 { _ = house.withdraw(sequences[n], :general) }
  for n, sequence in sequences {
    expected: List<Glyph> = if n % 2 == 0 { [u32(n + 1)] } else { [u32(n), 1] }
    check(glyphs(house, sequence) == expected, "nested rule {n}")
    check(house.probe_count(sequence) <= 12, "the probes for nested rule {n}")
  }
}

// Every one of these rules has a marker that steps over the short rule.
fn rules_with_one_beginning() {
  markers = List.filled_by(100_000, n => "株式" + n.to_radix(36, 7))
  var house = GlyphTable.new()
  for marker in markers { house.add(marker + "号", :general, 1) }

  house.add("株式", :vertical, 2)
  check(markers.all(marker => glyphs(house, marker)[0] == 2), "the short rule's matches")

  _ = house.withdraw("株式", :vertical)
  check(markers.all(marker => glyphs(house, marker)[0] == 0), "the short rule's withdrawal")
  check(markers.all(marker => glyphs(house, marker + "号") == [1]), "the longer rules")
}

// Only a built program runs the vector instructions, and `longest_match` doesn't use them.
fn whole_book() {
  book = library.make_book()
  var house = GlyphTable.new()
  for rule in book.rules { house.add(rule.sequence, rule.scope, rule.glyph) }

  for text in book.pages.flat_map(page => [page.running_head] + page.paragraphs) {
    for direction in Direction.all {
      pieces = house.shape(text, direction, char => u32(char))
      check(pieces == match_by_match(house, text, direction), "the pieces of {text}")
    }
  }
}

fn match_by_match(house: GlyphTable, text: Str, direction: Direction) -> List<Piece> {
  var pieces = List<Piece>(), start: Size = 0
  while text.bytes.decode_char(start) is some((char, size)) {
    piece = if house.longest_match(text[start..], direction) is some(found) {
      Piece { start, end: start + found.size, glyph: found.glyph, rule: found.scope }
    } else {
      Piece { start, end: start + size, glyph: u32(char), rule: none }
    }

    pieces.push(piece)
    start = piece.end
  }

  pieces
}

fn main() {
  whole_book()
  long_text()
  long_rule()
  nested_rules()
  rules_with_one_beginning()
}
