// Compares the package with the plain version on long texts, in which most characters have no rule.

import random
import tategaki { Scope, WithoutConditions }
import /bench/books/library
import ./lockstep { Lockstep }
import ./plain { Rule }

// These have every size in UTF-8, and include the codes that the fast version treats specially.
const alphabet = "あ。ー株\u{0}aé\u{7ff}\u{800}\u{d7ff}\u{e000}\u{ffff}𠮷\u{e0100}"

fn any_sequence(edit rng: random.Rng, length: Size) -> Text {
  chars = alphabet.char_list()
  List.filled_by(length, _ => "{chars[rng.below(chars.size)]}").join("")
}

test "it agrees on long runs of ordinary characters between the rules" (seed: u32) {
  var rng = random.new(seed), both = Lockstep<WithoutConditions> {}
  for turn in 0..rng.below(30) {
    sequence = any_sequence(edit rng, rng.between(1, 3))
    both.add(sequence, Scope.all[rng.below(2)], u32(turn))
    if rng.below(3) == 0 { both.withdraw_nth(rng.below(both.plain.rules.size)) }
  }

  var text = ""
  for _ in 0..rng.below(40) {
    text.add(["の", "の", "x", "ж"][rng.below(4)].repeat(rng.below(40)))
    text.add(rng.choice(both.plain.rules)?.sequence else "")
    text.add(any_sequence(edit rng, rng.below(3)))
  }

  both.compare_shape(text)
  start = text.first_chars(rng.below(100)).size
  both.compare_shape_page(text, start, rng.below(text.char_count() + 1))
}

test "a rule is found however far it is from the text's start and end" {
  var both = Lockstep<WithoutConditions> {}
  for sequence in ["株式会社", "12", "葛\u{e0100}", "。"] { both.add(sequence, :vertical, 1) }

  before = "の".repeat(each(0, 16, 19, 40, 251, 254)) + "x".repeat(each(0..12))
  for rule in both.plain.rules {
    for after in ["", "x", "xx", "の", "の".repeat(30)] {
      both.compare_shape(before + rule.sequence + after)
    }
  }
}

test "it agrees on pages of the benchmark's book" {
  book = library.make_book(page_count: 3)
  var both = Lockstep<WithoutConditions> {}
  for rule in book.rules { both.fast.add(rule.sequence, rule.scope, rule.glyph) }

  for text in book.pages.flat_map(page => [page.running_head] + page.paragraphs) {
    // The plain version would take too long over rules that aren't in the text.
    present = book.rules.filter(rule => text.contains(rule.sequence))
    both.plain.rules =
      present.map(rule => Rule { sequence: rule.sequence, scope: rule.scope, glyph: rule.glyph })
    both.compare_shape(text)
  }
}
