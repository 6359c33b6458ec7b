// Times the table on a long book, beside a plain search that tries each length in turn. It fails if
// the two disagree.

import random
import tategaki { Glyph, GlyphTable, Piece }

const page_count = 2000
const page_length = 1000  // in characters
const punctuation = "、。「」『』（）ー…ぁぃっゃゅょ"

data Disagreement { page: Text }

// Returns a kana two times in three, and otherwise a kanji.
fn letter(edit rng: random.Rng) -> Char {
  code = if rng.below(3) < 2 { 0x3041 + rng.below(86) } else { 0x4e00 + rng.below(3000) }
  Char.of(u32(code)) else panic("kana and kanji are characters")
}

// Makes a rule for each punctuation mark, and the rest for sequences of 2 to `longest` letters.
fn make_rules(edit rng: random.Rng, count: Size, longest: Size) -> Map<Text, Glyph> {
  var rules = Map<Text, Glyph>()
  for mark in punctuation.chars { rules["{mark}"] = u32(rules.size) }
  while rules.size < count {
    var sequence = ""
    for _ in 0..2 + rng.below(longest - 1) { sequence.push_char(letter(edit rng)) }
    rules[sequence] = u32(rules.size)
  }

  rules
}

// Makes a page of letters, with some punctuation and some of the rules' sequences.
fn make_page(edit rng: random.Rng, sequences: [Text]) -> Text {
  mark_count = punctuation.char_count()
  var page = ""
  for _ in 0..page_length {
    match rng.below(100) {
      0..=1 => page.add(sequences[rng.below(sequences.size)])
      2..=11 => page.add(sequences[rng.below(mark_count)])
      else => page.push_char(letter(edit rng))
    }
  }

  page.first_chars(page_length)
}

fn font_glyph(char: Char) -> Glyph { u32(char) }

fn plain_shape(rules: Map<Text, Glyph>, longest: Size, text: Str) -> List<Piece> {
  var pieces = List<Piece>(), start: Size = 0
  while start < text.size {
    var candidate = text[start..].first_chars(longest)
    var piece = Piece { start, end: start, glyph: 0, rule: none }
    while piece.end == start {
      end = start + candidate.size
      glyph = rules.get(candidate)
      last = candidate.next_back() else panic("the candidate isn't empty")
      if glyph is some(found) {
        piece = Piece { start, end, glyph: found, rule: :vertical }
      } else if candidate.is_empty() {
        piece = Piece { start, end, glyph: font_glyph(last), rule: none }
      }
    }

    pieces.push(piece)
    start = piece.end
  }

  pieces
}

// Does the work, and returns the time that it took for each of `count` items.
fn time_each<E>(count: Size, work: fn() fails E) -> Text fails E {
  start = Clock.monotonic()
  work()
  "{((Clock.monotonic() - start).float_seconds() * 1e9 / F64(count)).to_fixed(1)} ns"
}

fn measure(rule_count: Size, longest: Size) {
  var rng = random.new(1), house = GlyphTable.new()
  rules = make_rules(edit rng, rule_count, longest)
  sequences = rules.keys()
  book = List.filled_by(page_count, _ => make_page(edit rng, sequences))
  Console.print("{rule_count} rules of up to {longest} characters")

  adding = time_each(rule_count, () => {
    for sequence, glyph in rules { house.add(sequence, :vertical, glyph) }
  })

  var piece_count = 0, plain_count = 0, probes = 0
  fast = time_each(page_count * page_length, () => {
    for page in book { piece_count += house.shape(page, :vertical, font_glyph).size }
  })

  plain = time_each(page_count * page_length, () => {
    for page in book { plain_count += plain_shape(rules, longest, page).size }
  })

  for page in book {
    pieces = house.shape(page, :vertical, font_glyph)
    if pieces != plain_shape(rules, longest, page) { fail Disagreement { page } }
    probes += pieces.sum(piece => house.probe_count(page[piece.start..]))
  }

  withdrawing = time_each(rule_count, () => {
    for sequence in sequences { _ = house.withdraw(sequence, :vertical) }
  })

  Console.print(
    "  shape: {fast} a character, {(F64(probes) / F64(piece_count)).to_fixed(2)} probes a piece"
  )
  Console.print("  plain: {plain} a character, for {plain_count} pieces")
  Console.print("  add: {adding} a rule, withdraw: {withdrawing} a rule")
}

fn main() {
  measure(30, 4)
  measure(2000, 8)
  measure(100_000, 32)
}
