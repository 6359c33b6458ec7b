// Turns text into glyph numbers by a publishing house's substitution rules, which give punctuation
// its vertical shapes and join some sequences of characters into one glyph.
//
// Sizes and positions count bytes of UTF-8, so they can be used to slice the text.

pub module

import ./search/markers { Index }
import ./search/rules
import ./search/shaping

pub type Glyph = rules.Glyph
pub type Scope = rules.Scope
pub type Direction = rules.Direction
pub type Match = rules.Match

// One glyph, which stands for `text[start..end]`. `rule` is the scope of the rule that chose it, or
// none if it's the font's own glyph for one character.
pub type Piece = rules.Piece

// Why a rule wasn't added. A conflict holds the glyph that the sequence already has in that scope.
pub type Refusal = empty_sequence | conflict(Glyph)

Refusal is Shown {
  fn text(self) -> Text {
    match self {
      :empty_sequence => "a rule needs at least one character"
      :conflict(glyph) => "that sequence already has glyph {glyph} in that scope"
    }
  }
}

pub type GlyphTable { index: Index, pub readonly rule_count: Size }

pub fn GlyphTable.new() -> GlyphTable { GlyphTable { index: Index.new(), rule_count: 0 } }

// Adds a rule that sets `sequence` as `glyph`. It does nothing if that very rule is in force.
pub fn GlyphTable.add(edit self, sequence: Str, scope: Scope, glyph: Glyph) fails Refusal {
  tested claim fails
    == (sequence.is_empty() or ((old self).get(sequence, scope) else glyph) != glyph)
  tested claim if fails { identical(self, old self) }
  tested claim if succeeds { @get(sequence, scope) == glyph }

  if sequence.is_empty() { fail :empty_sequence }
  if @index.add(sequence, scope, glyph) is some(existing) {
    if existing != glyph { fail :conflict(existing) }
    return
  }

  @rule_count += 1
}

// Withdraws a rule and returns its glyph, or returns none if the rule wasn't in force.
pub fn GlyphTable.withdraw(edit self, sequence: Str, scope: Scope) -> Glyph? {
  claim result == (old self).get(sequence, scope)
  claim if result is none { identical(self, old self) }
  tested claim @get(sequence, scope) is none

  glyph = try @get(sequence, scope)
  @index.remove(sequence, scope)
  @rule_count -= 1
  glyph
}

// Returns the glyph of the rule for exactly this sequence and scope, if one is in force.
pub fn GlyphTable.get(self, sequence: Str, scope: Scope) -> Glyph? {
  @index.glyphs(sequence).get(scope)
}

// Splits `text` into pieces, by taking the rule that wins at its start and going on from the end of
// that. `font` gives the glyph for a character that no rule covers. If it fails, so does this.
pub fn GlyphTable.shape<E>(
  self,
  text: Str,
  direction: Direction,
  font: fn(Char) -> Glyph fails E,
) -> List<Piece> fails E {
  tested claim if succeeds { divides(result, text, text.size) }

  shaping.shape(@index, text, direction, font)
}

// Returns the rule that wins at the start of `text`, or none if no rule applies there.
pub fn GlyphTable.longest_match(self, text: Str, direction: Direction) -> Match? {
  tested claim if result is some(found) { @get(text[..found.size], found.scope) == found.glyph }
  tested claim every size in (result?.size else 0) + 1..text.size + 1 {
    if text.is_boundary(size) { not @has_rule(text[..size], direction) }
  }

  @index.search(text, direction).best
}

// Returns how many lengths `longest_match` probes to find the rule that wins at the start of
// `text`. `shape` settles most characters with no probe at all.
pub fn GlyphTable.probe_count(self, text: Str) -> Int {
  // A search takes the same path in either direction.
  @index.search(text, :vertical).probes
}

spec fn GlyphTable.has_rule(self, sequence: Str, direction: Direction) -> Bool {
  @get(sequence, :general) is not none
    or (direction is :vertical and @get(sequence, :vertical) is not none)
}

// Whether the pieces cover `text[..end]` in order, with no gap or overlap, and each has at least
// one whole character.
spec fn divides(pieces: [Piece], text: Str, end: Int) -> Bool {
  (pieces.last()?.end else 0) == end and every i, piece in pieces {
    piece.start == (if i == 0 { 0 } else { pieces[i - 1].end })
      and piece.start < piece.end
      and text.is_boundary(piece.end)
  }
}
