// Turns text into glyph numbers by a publishing house's substitution rules, which give punctuation
// its vertical shapes and join some sequences of characters into one glyph.
//
// Sizes and positions count bytes of UTF-8, so they can be used to slice the text.

pub module

import ./search/markers { Index }
import ./search/rules

pub type Glyph = rules.Glyph
pub type Scope = rules.Scope
pub type Direction = rules.Direction
pub type Match = rules.Match

// Why a rule wasn't added. A conflict holds the glyph that the sequence already has in that scope.
pub type Refusal = empty_sequence | conflict(Glyph)

Refusal is Shown {
  fn text(self) -> Text {
    match self {
      :empty_sequence => "a rule needs at least one character"
      :conflict(glyph) => "that sequence already has glyph {glyph} in that scope"
    }
  }
}

pub type GlyphTable { index: Index, pub readonly rule_count: Size }

pub fn GlyphTable.new() -> GlyphTable { GlyphTable { index: Index.new(), rule_count: 0 } }

// Adds a rule that sets `sequence` as `glyph`. It does nothing if that very rule is in force.
pub fn GlyphTable.add(edit self, sequence: Str, scope: Scope, glyph: Glyph) fails Refusal {
  claim fails == (sequence.is_empty() or ((old self).get(sequence, scope) else glyph) != glyph)
  claim if fails { identical(self, old self) }
  tested claim if succeeds { @get(sequence, scope) == glyph }

  if sequence.is_empty() { fail :empty_sequence }
  if @get(sequence, scope) is some(existing) {
    if existing != glyph { fail :conflict(existing) }
    return
  }

  @index.put(sequence, scope, glyph)
  @rule_count += 1
}

// Withdraws a rule and returns its glyph, or returns none if the rule wasn't in force.
pub fn GlyphTable.withdraw(edit self, sequence: Str, scope: Scope) -> Glyph? {
  claim result == (old self).get(sequence, scope)
  claim if result is none { identical(self, old self) }
  tested claim @get(sequence, scope) is none

  glyph = try @get(sequence, scope)
  @index.remove(sequence, scope)
  @rule_count -= 1
  glyph
}

// Returns the glyph of the rule for exactly this sequence and scope, if one is in force.
pub fn GlyphTable.get(self, sequence: Str, scope: Scope) -> Glyph? {
  @index.glyphs(sequence).get(scope)
}

// Returns the rule that wins at the start of `text`, or none if no rule applies there.
pub fn GlyphTable.longest_match(self, text: Str, direction: Direction) -> Match? {
  tested claim if result is some(found) { @get(text[..found.size], found.scope) == found.glyph }
  tested claim every size in (result?.size else 0) + 1..text.size + 1 {
    if text.is_boundary(size) { not @has_rule(text[..size], direction) }
  }

  @index.search(text, direction).best
}

// Returns how many hash table lookups it takes to find the rule that wins at the start of `text`.
pub fn GlyphTable.probe_count(self, text: Str) -> Int {
  // A search takes the same path in either direction.
  @index.search(text, :vertical).probes
}

spec fn GlyphTable.has_rule(self, sequence: Str, direction: Direction) -> Bool {
  @get(sequence, :general) is not none
    or (direction is :vertical and @get(sequence, :vertical) is not none)
}
