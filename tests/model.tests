// Compares the package with the plain version, as rules come and go.

import tategaki { Direction, GlyphTable, Scope }
import ./plain { PlainTable, Rule }

// Every sequence is a beginning of this text, with at most one character changed, so rules nest and
// branch at every length. It has characters of each size in UTF-8.
const stem = "ああaあ𠮷ああéああaああ𠮷あああa"

type Place = Int where 0 <= it < 18
data Spelling { last: Place, changed: Place? }

fn Spelling.sequence(self) -> Text {
  var sequence = ""
  for at, char in stem.first_chars(@last + 1).char_list() {
    sequence.push_char(if @changed == at { 'ー' } else { char })
  }

  sequence
}

type Step = add(Spelling, Scope)

type Pair { fast: GlyphTable = GlyphTable.new(), plain: PlainTable = PlainTable {} }

fn Pair.add(edit self, sequence: Str, scope: Scope, glyph: u32) {
  if @plain.get(sequence, scope) is some(existing) {
    expect @fast.add(sequence, scope, glyph) fails :conflict(existing)
  } else {
    @fast.add(sequence, scope, glyph)
    @plain.rules.push(Rule { sequence, scope, glyph })
  }
}

// Checks every beginning of `text`, which stops the search at each marker on the way.
fn Pair.expect_same_matches(self, text: Str) {
  longest = @plain.rules.map(rule => rule.sequence.char_count()).max() else 1
  for length in 0..=text.char_count() {
    start = text.first_chars(length)
    for direction in Direction.all {
      expect @fast.longest_match(start, direction) == @plain.longest_match(start, direction)
    }

    expect @fast.probe_count(start) <= 1 + (longest - 1).bit_width()
  }
}

test "it agrees with a plain list of rules" (steps: List<Step>) {
  var pair = Pair {}
  for turn, step in steps {
    match step {
      :add(spelling, scope) => pair.add(spelling.sequence(), scope, u32(turn))
    }

    expect pair.fast.rule_count == pair.plain.rules.size
    pair.expect_same_matches(stem)
  }

  for rule in pair.plain.rules { pair.expect_same_matches(rule.sequence + "あ") }
}
