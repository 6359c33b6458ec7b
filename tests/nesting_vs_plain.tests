// Compares the package with the plain version, as rules that begin one another come and go.

import random
import tategaki { Direction, GlyphTable, Piece, Scope }
import ./plain { PlainTable, Rule }

// Every sequence is a beginning of this text, with at most one character changed, so rules nest and
// branch at every length. It has characters of each size in UTF-8.
const stem = "ああaあ𠮷ああéああaああ𠮷あああa"

type Place = Int where 0 <= it < 18
data Spelling { last: Place, changed: Place? }

fn Spelling.sequence(self) -> Text {
  var sequence = ""
  for at, char in stem.first_chars(@last + 1).char_list() {
    sequence.push_char(if @changed == at { 'ー' } else { char })
  }

  sequence
}

// A spelling seldom names a rule that's in force, so `withdraw_nth` picks one that is.
type Step = add(Spelling, Scope) | withdraw(Spelling, Scope) | withdraw_nth(u8)

type Pair { fast: GlyphTable = GlyphTable.new(), plain: PlainTable = PlainTable {} }

fn Pair.add(edit self, sequence: Str, scope: Scope, glyph: u32) {
  if @plain.get(sequence, scope) is some(existing) {
    expect @fast.add(sequence, scope, glyph) fails :conflict(existing)
  } else {
    @fast.add(sequence, scope, glyph)
    @plain.rules.push(Rule { sequence, scope, glyph })
  }
}

fn Pair.withdraw(edit self, sequence: Str, scope: Scope) {
  expect @fast.withdraw(sequence, scope) == @plain.get(sequence, scope)
  @plain.rules.retain(rule => rule.sequence != sequence or rule.scope != scope)
}

fn Pair.withdraw_nth(edit self, n: Size) {
  if @plain.rules.is_empty() { return }
  rule = @plain.rules[n % @plain.rules.size]
  @withdraw(rule.sequence, rule.scope)
}

// Checks every beginning of `text`, which stops the search at each marker on the way.
fn Pair.expect_same_matches(self, text: Str) {
  longest = @plain.rules.map(rule => rule.sequence.char_count()).max() else 1
  for length in 0..=text.char_count() {
    start = text.first_chars(length)
    for direction in Direction.all {
      expect @fast.longest_match(start, direction) == @plain.longest_match(start, direction)
    }

    expect @fast.probe_count(start) <= 1 + (longest - 1).bit_width()
  }
}

fn Pair.expect_same_page(self, page: Str) {
  for direction in Direction.all {
    expect @fast.shape(page, direction, char => u32(char)) == @plain.shape(page, direction)
  }
}

// However a chapter is divided into pages, it has the same pieces.
fn Pair.expect_same_chapter(self, chapter: Str, count: Size) {
  for direction in Direction.all {
    var pieces = List<Piece>(), start = 0
    while start < chapter.size {
      page = @fast.shape_page(chapter, start, count, direction, char => u32(char))
      expect 1 <= page.pieces.size <= count
      pieces.extend(page.pieces)
      start = page.next
    }

    expect pieces == @plain.shape(chapter, direction)
  }
}

test "it agrees with a plain list of rules" (steps: List<Step>, page: List<Spelling>) {
  var pair = Pair {}
  for turn, step in steps {
    match step {
      :add(spelling, scope) => pair.add(spelling.sequence(), scope, u32(turn))
      :withdraw(spelling, scope) => pair.withdraw(spelling.sequence(), scope)
      :withdraw_nth(n) => pair.withdraw_nth(n)
    }

    expect pair.fast.rule_count == pair.plain.rules.size
    pair.expect_same_matches(stem)
  }

  for rule in pair.plain.rules { pair.expect_same_matches(rule.sequence + "あ") }
  text = page.map(spelling => spelling.sequence()).join("")
  pair.expect_same_page(text)
  for count in [1, 7, 40] { pair.expect_same_chapter(text, count) }
}

// Generated lists of steps are short, so this one fills the tables up and then drains them.
test "it still agrees after a long run of changes" {
  var rng = random.new(each(1, 2, 3)), pair = Pair {}
  for turn in 0..600 {
    sequence = Spelling { last: rng.below(18), changed: rng.below(18) }.sequence()
    if rng.below(600) > turn {
      pair.add(sequence, Scope.all[rng.below(2)], u32(turn))
    } else {
      pair.withdraw_nth(rng.below(600))
    }

    pair.expect_same_matches(sequence + "あ")
    pair.expect_same_page(sequence + stem + sequence)
  }

  while pair.plain.rules.last() is some(rule) {
    sequence = rule.sequence
    pair.withdraw_nth(pair.plain.rules.size - 1)
    pair.expect_same_matches(sequence)
  }

  expect pair.fast.rule_count == 0 and pair.fast.probe_count(stem) == 0
}
