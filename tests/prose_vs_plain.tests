// Compares the package with the plain version on long texts, in which most characters have no rule.

import random
import tategaki { Direction, GlyphTable, Scope }
import /bench/books/library
import ./plain { PlainTable, Rule }

// The font has to be asked about just the characters that no rule covers, and in their order.
fn expect_same_pieces(fast: GlyphTable, plain: PlainTable, text: Str) {
  for direction in Direction.all {
    var asked = ""
    pieces = fast.shape(text, direction, char => {
      asked.push_char(char)
      u32(char)
    })

    expect pieces == plain.shape(text, direction)
    uncovered = pieces.filter(piece => piece.rule is none)
    expect asked == uncovered.map(piece => text[piece.start..piece.end]).join("")
  }
}

fn expect_same_page(fast: GlyphTable, plain: PlainTable, text: Str, start: Size, count: Size) {
  var asked = ""
  page = fast.shape_page(text, start, count, :vertical, char => {
    asked.push_char(char)
    u32(char)
  })

  expect page == plain.shape_page(text, start, count, :vertical)
  uncovered = page.pieces.filter(piece => piece.rule is none)
  expect asked == uncovered.map(piece => text[piece.start..piece.end]).join("")
}

// These have every size in UTF-8, and include the codes that the fast version treats specially.
const alphabet = "あ。ー株\u{0}aé\u{7ff}\u{800}\u{d7ff}\u{e000}\u{ffff}𠮷\u{e0100}"

fn any_sequence(edit rng: random.Rng, length: Size) -> Text {
  chars = alphabet.char_list()
  List.filled_by(length, _ => "{chars[rng.below(chars.size)]}").join("")
}

test "it agrees on long runs of ordinary characters between the rules" (seed: u32) {
  var rng = random.new(seed), fast = GlyphTable.new(), plain = PlainTable {}
  for turn in 0..rng.below(30) {
    rule = Rule {
      sequence: any_sequence(edit rng, rng.between(1, 3)),
      scope: Scope.all[rng.below(2)],
      glyph: u32(turn),
    }

    if plain.get(rule.sequence, rule.scope) is none {
      fast.add(rule.sequence, rule.scope, rule.glyph)
      plain.rules.push(rule)
    }

    if rng.below(3) == 0 {
      gone = plain.rules.remove(rng.below(plain.rules.size))
      expect fast.withdraw(gone.sequence, gone.scope) == gone.glyph
    }
  }

  var text = ""
  for _ in 0..rng.below(40) {
    text.add(["の", "の", "x", "ж"][rng.below(4)].repeat(rng.below(40)))
    text.add(rng.choice(plain.rules)?.sequence else "")
    text.add(any_sequence(edit rng, rng.below(3)))
  }

  expect_same_pieces(fast, plain, text)
  start = text.first_chars(rng.below(100)).size
  expect_same_page(fast, plain, text, start, rng.below(text.char_count() + 1))
}

test "a rule is found however far it is from the text's start and end" {
  var fast = GlyphTable.new(), plain = PlainTable {}
  for sequence in ["株式会社", "12", "葛\u{e0100}", "。"] {
    fast.add(sequence, :vertical, 1)
    plain.rules.push(Rule { sequence, scope: :vertical, glyph: 1 })
  }

  before = "の".repeat(each(0, 16, 19, 40, 251, 254)) + "x".repeat(each(0..12))
  for rule in plain.rules {
    for after in ["", "x", "xx", "の", "の".repeat(30)] {
      expect_same_pieces(fast, plain, before + rule.sequence + after)
    }
  }
}

test "it agrees on pages of the benchmark's book" {
  book = library.make_book(page_count: 3)
  var fast = GlyphTable.new()
  for rule in book.rules { fast.add(rule.sequence, rule.scope, rule.glyph) }

  for text in book.pages.flat_map(page => [page.running_head] + page.paragraphs) {
    // The plain version would take too long over rules that aren't in the text.
    present = book.rules.filter(rule => text.contains(rule.sequence))
    rules =
      present.map(rule => Rule { sequence: rule.sequence, scope: rule.scope, glyph: rule.glyph })
    expect_same_pieces(fast, PlainTable { rules }, text)
  }
}
