// What a rule is, and which of a sequence's rules applies.

// A glyph's number in the font.
pub type Glyph = u32

// A general rule applies to all text, and a vertical rule only to vertical text.
pub type Scope = general | vertical

// The direction in which some text is set.
pub type Direction = horizontal | vertical

// A rule that applies at the start of some text, and covers its first `size` bytes.
pub data Match { size: Size, glyph: Glyph, scope: Scope } where size >= 1

// One glyph of a shaped text, as tategaki.stet describes it.
pub data Piece { start: Size, end: Size, glyph: Glyph, rule: Scope? }

// The rules for one sequence, which has at most one in each scope.
pub data Glyphs { general: Glyph? = none, vertical: Glyph? = none }

pub fn Glyphs.get(self, scope: Scope) -> Glyph? {
  match scope {
    :general => @general
    :vertical => @vertical
  }
}

pub fn Glyphs.set(edit self, scope: Scope, glyph: Glyph?) {
  match scope {
    :general => @general = glyph
    :vertical => @vertical = glyph
  }
}

pub spec fn Glyphs.has_rule(self, scope: Scope) -> Bool {
  match scope {
    :general => @general is not none
    :vertical => @vertical is not none
  }
}

// These rules, after `set`.
pub spec fn Glyphs.with_glyph(self, scope: Scope, glyph: Glyph?) -> Glyphs {
  match scope {
    :general => Glyphs { ..self, general: glyph }
    :vertical => Glyphs { ..self, vertical: glyph }
  }
}

// Chooses among the rules for a sequence of `size` bytes.
pub fn Glyphs.winner(self, size: Size, direction: Direction) -> Match? {
  require size >= 1
  claim result == @spec_winner(size, direction)

  scope: Scope = if direction is :vertical and @vertical is not none { :vertical } else { :general }
  Match { size, glyph: try @get(scope), scope }
}

pub spec fn Glyphs.spec_winner(self, size: Size, direction: Direction) -> Match? {
  require size >= 1

  if direction is :vertical and @vertical is some(glyph) {
    return Match { size, glyph, scope: :vertical }
  }

  Match { size, glyph: try @general, scope: :general }
}
