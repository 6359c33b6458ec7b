// Turns text into glyph numbers by a publishing house's substitution rules, which give punctuation
// its vertical shapes and join some sequences of characters into one glyph.
//
// Sizes and positions count bytes of UTF-8, so they can be used to slice the text.

pub module

import ./search/markers { Index }
import ./search/model { divides, follows_font }
import ./search/rules
import ./search/shaping

pub type Glyph = rules.Glyph
pub type Scope = rules.Scope
pub type Direction = rules.Direction
pub type Match = rules.Match

// One glyph, which stands for `text[start..end]`. `rule` is the scope of the rule that chose it, or
// none if it's the font's own glyph for one character.
pub type Piece = rules.Piece

// Why a rule wasn't added. A conflict holds the glyph that the sequence already has in that scope.
pub type Refusal = empty_sequence | conflict(Glyph)

Refusal is Shown {
  fn text(self) -> Text {
    match self {
      :empty_sequence => "a rule needs at least one character"
      :conflict(glyph) => "that sequence already has glyph {glyph} in that scope"
    }
  }
}

pub type GlyphTable { index: Index, pub readonly rule_count: Size }
  claim @index.is_valid()
  // `rule_count` is the number of rules in force.
  claim @rule_count == @index.rules.size()

pub fn GlyphTable.new() -> GlyphTable {
  claim never panics
  claim terminates
  claim result.rule_count == 0 and every sequence: Text { not result.has_rule(sequence, :vertical) }

  GlyphTable { index: Index.new(), rule_count: 0 }
}

// Adds a rule that sets `sequence` as `glyph`. It does nothing if that very rule is in force.
pub fn GlyphTable.add(edit self, sequence: Str, scope: Scope, glyph: Glyph) fails Refusal {
  claim terminates
  claim fails == (sequence.is_empty() or ((old self).rule(sequence, scope) else glyph) != glyph)
  claim if fails :empty_sequence { sequence.is_empty() }
  claim if fails :conflict(existing) { (old self).rule(sequence, scope) == existing }
  claim if fails or (old self).rule(sequence, scope) is not none { identical(self, old self) }
  claim if succeeds { @rule(sequence, scope) == glyph }
  claim @keeps_other_rules(old self, sequence, scope)
  claim @rule_count == old @rule_count + Int(succeeds and (old self).rule(sequence, scope) is none)

  if sequence.is_empty() { fail :empty_sequence }
  if @index.add(sequence, scope, glyph) is some(existing) {
    if existing != glyph { fail :conflict(existing) }
    return
  }

  @rule_count += 1
}

// Withdraws a rule and returns its glyph, or returns none if the rule wasn't in force.
pub fn GlyphTable.withdraw(edit self, sequence: Str, scope: Scope) -> Glyph? {
  claim never panics
  claim terminates
  claim result == (old self).rule(sequence, scope)
  claim if result is none { identical(self, old self) }
  claim @rule(sequence, scope) is none
  claim @keeps_other_rules(old self, sequence, scope)
  claim @rule_count == old @rule_count - Int(result is not none)

  // It hides no other rule: whichever won at the start of a text still does, unless it was this
  // one.
  claim every text: Text {
    every direction: Direction {
      before = (old self).winner(text, direction)
      @winner(text, direction) == before
        or (before is some(lost)
          and lost.size == sequence.size
          and text.starts_with(sequence)
          and lost.scope == scope)
    }
  } by {
    model.withdrawal_hides_none(old @index.rules, sequence, scope, text, direction)
  }

  glyph = try @get(sequence, scope)
  @index.remove(sequence, scope)
  @rule_count -= 1
  glyph
}

// Returns the glyph of the rule for exactly this sequence and scope, if one is in force.
pub fn GlyphTable.get(self, sequence: Str, scope: Scope) -> Glyph? {
  claim result == @rule(sequence, scope)
  claim never panics
  claim terminates

  @index.glyphs(sequence).get(scope)
}

// Splits `text` into pieces, by taking the rule that wins at its start and going on from the end of
// that. `font` gives the glyph for a character that no rule covers. If it fails, so does this.
pub fn GlyphTable.shape<E>(
  self,
  text: Str,
  direction: Direction,
  font: fn(Char) -> Glyph fails E,
) -> List<Piece> fails E {
  claim never panics
  claim terminates

  // Every character is in exactly one piece.
  claim if succeeds { divides(result, text, text.size) }

  // A piece is the rule that wins where it starts. If none applies, it's one character.
  claim if succeeds {
    every piece in result {
      match @winner(text[piece.start..], direction) {
        some(found) => piece.end - piece.start == found.size
          and piece.glyph == found.glyph
          and piece.rule == found.scope
        none => text[piece.start..piece.end].char_count() == 1 and piece.rule is none
      }
    }
  } by {
    shaping.uncovered_are_chars(result, @index.rules, text, direction)
  }

  // A piece that has no rule has the font's glyph for its character.
  claim if succeeds {
    every piece in result { follows_font(piece, text, font) }
  }

  // No page uses a rule that was withdrawn or refused, or sets a vertical shape on its side.
  claim if succeeds {
    every piece in result {
      if piece.rule is some(scope) {
        @rule(text[piece.start..piece.end], scope) == piece.glyph
          and (scope is :general or direction is :vertical)
      }
    }
  } by {
    shaping.rules_are_in_force(result, @index.rules, text, direction)
  }

  shaping.shape(@index, text, direction, font)
}

// Returns the rule that wins at the start of `text`, or none if no rule applies there.
pub fn GlyphTable.longest_match(self, text: Str, direction: Direction) -> Match? {
  claim result == @winner(text, direction)
  claim never panics
  claim terminates

  // The rule is in force, and no longer one applies.
  claim if result is some(found) { @rule(text[..found.size], found.scope) == found.glyph }
  claim every size in (result?.size else 0) + 1..text.size + 1 {
    if text.is_boundary(size) { not @has_rule(text[..size], direction) }
  }

  // Vertical text gets the vertical rule of that length if there is one. Horizontal text never
  // does.
  claim if result is some(found) {
    (found.scope is :vertical)
      == (direction is :vertical and @rule(text[..found.size], :vertical) is not none)
  }

  proof model.longest_is_in_force(@index.rules, text, direction)
  @index.search(text, direction).best
}

// Returns the rule that wins at byte `at` of `text`. It's none if no rule applies there, or if no
// character starts there.
pub fn GlyphTable.match_at(self, text: Str, at: Int, direction: Direction) -> Match? {
  claim result == @winner_at(text, at, direction)
  claim never panics
  claim terminates

  if not text.is_boundary(at) { return none }
  @index.search(text[at..], direction).best
}

// Returns how many lengths `longest_match` probes to find the rule that wins at the start of
// `text`. `shape` settles most characters with no probe at all.
pub fn GlyphTable.probe_count(self, text: Str) -> Int {
  claim never panics
  claim terminates

  // If no rule has more than n characters, that's at most 1 + ⌈log₂ n⌉.
  claim every n: Size {
    if n >= 1 and model.are_within(@index.rules, n) { result <= 1 + (n - 1).bit_width() }
  } by {
    markers.probes_are_few(@index, text, n)
  }

  // A search takes the same path in either direction.
  @index.search(text, :vertical).probes
}

// A page depends only on the rules in force, and not on the order in which they came and went.
pub proof fn same_rules_give_same_page(
  a: GlyphTable,
  b: GlyphTable,
  text: Str,
  direction: Direction,
  font: fn(Char) -> Glyph,
) {
  require every sequence: Text {
    every scope: Scope { a.rule(sequence, scope) == b.rule(sequence, scope) }
  }

  claim if a.shape(text, direction, font) returns first
      and b.shape(text, direction, font) returns second {
    first == second
  } by {
    shaping.pieces_are_unique(
      a.shape(text, direction, font),
      a.index.rules,
      b.shape(text, direction, font),
      b.index.rules,
      text,
      direction,
    )
  }
}

// The glyph of a rule that's in force, as `get` returns it.
pub spec fn GlyphTable.rule(self, sequence: Str, scope: Scope) -> Glyph? {
  @index.rules.get((sequence, scope))
}

// The rule that wins at the start of a text, as `longest_match` returns it.
pub spec fn GlyphTable.winner(self, text: Str, direction: Direction) -> Match? {
  require text.size <= 1 << 48

  model.longest(@index.rules, text, text.size, direction)
}

// The rule that wins at a byte of a text, as `match_at` returns it.
pub spec fn GlyphTable.winner_at(self, text: Str, at: Int, direction: Direction) -> Match? {
  require text.size <= 1 << 48

  if text.is_boundary(at) { @winner(text[at..], direction) } else { none }
}

// Whether every rule but the one for this sequence and scope is as it was `before`.
spec fn GlyphTable.keeps_other_rules(
  self,
  before: GlyphTable,
  sequence: Str,
  scope: Scope,
) -> Bool {
  every other: Text {
    every other_scope: Scope {
      (other == sequence and other_scope == scope)
        or @rule(other, other_scope) == before.rule(other, other_scope)
    }
  }
}

spec fn GlyphTable.has_rule(self, sequence: Str, direction: Direction) -> Bool {
  @rule(sequence, :general) is not none
    or (direction is :vertical and @rule(sequence, :vertical) is not none)
}
