// What the package's answers should be, given the rules in force. This is only for claims, and
// calls none of the package's code.

part proofs/model

import ./rules { Direction, Glyph, Glyphs, Match, Piece, Scope }
import ./utf8

// The glyph of each rule that's in force, by its sequence and scope.
pub type Rules = SpecMap<(Text, Scope), Glyph>

// The rules for one sequence.
pub spec fn glyphs_of(rules: Rules, sequence: [u8]) -> Glyphs {
  opaque

  claim result == Glyphs {} or is_utf8(sequence)

  if not is_utf8(sequence) { return Glyphs {} }
  Glyphs { general: rules.get((sequence, :general)), vertical: rules.get((sequence, :vertical)) }
}

// The rule that wins among those for exactly the first `size` bytes of `text`.
pub spec fn rule_at(rules: Rules, text: [u8], size: Size, direction: Direction) -> Match? {
  opaque

  claim if result is some(found) { found.size == size <= text.size }

  if size == 0 or size > text.size { return none }
  own = glyphs_of(rules, text[..size])
  if direction is :vertical and own.vertical is some(glyph) {
    return Match { size, glyph, scope: :vertical }
  }

  Match { size, glyph: try own.general, scope: :general }
}

// The longest rule that applies within the first `size` bytes of `text`.
pub spec fn longest(rules: Rules, text: [u8], size: Size, direction: Direction) -> Match? {
  opaque

  decreases size
  claim if result is some(found) {
    found.size <= size and rule_at(rules, text, found.size, direction) == found
  }

  claim every longer in size_of(result) + 1..=size {
    rule_at(rules, text, Size(longer), direction) is none
  }

  if size == 0 { return none }
  rule_at(rules, text, size, direction) else longest(rules, text, Size(size - 1), direction)
}

// Whether the pieces cover `text[..end]` in order, with no gap or overlap, and each has at least
// one whole character.
pub spec fn divides(pieces: [Piece], text: Str, end: Int) -> Bool {
  (pieces.last()?.end else 0) == end and every i, piece in pieces {
    piece.start == (if i == 0 { 0 } else { pieces[i - 1].end })
      and piece.start < piece.end
      and text.is_boundary(piece.end)
  }
}

// Whether a piece is the longest rule that applies where it starts, or one character if none does.
pub spec fn is_right(piece: Piece, rules: Rules, text: Str, direction: Direction) -> Bool {
  opaque
  piece.start < text.size <= 1 << 48
    and text.is_boundary(piece.start)
    and match longest(rules, text[piece.start..], Size(text.size - piece.start), direction) {
      some(found) => piece.end == piece.start + found.size
        and piece.glyph == found.glyph
        and piece.rule == found.scope
      none => piece.end == utf8.after(text, piece.start) and piece.rule is none
    }
}

// Whether a piece has a rule, or else has the glyph that the font gives its character.
pub spec fn follows_font<E>(piece: Piece, text: Str, font: fn(Char) -> Glyph fails E) -> Bool {
  piece.rule is not none
    or (Char.of(utf8.code(text, piece.start)) is some(char)
      and (font(char) catch _ { return false }) == piece.glyph)
}

// Whether no rule has more than `length` characters.
pub spec fn are_within(rules: Rules, length: Int) -> Bool {
  every sequence: Text {
    every scope: Scope {
      if rules.has((sequence, scope)) { sequence.char_count() <= length }
    }
  }
}

// How many bytes a match covers, or 0 if there's none.
pub spec fn size_of(found: Match?) -> Size {
  if found is some(rule) { rule.size } else { 0 }
}

// A match, unless it's within the first `size` bytes.
pub spec fn beyond(found: Match?, size: Int) -> Match? {
  if size_of(found) > size { found } else { none }
}

// The rules after one is added, or withdrawn if `glyph` is none.
pub spec fn changed(rules: Rules, sequence: Str, scope: Scope, glyph: Glyph?) -> Rules {
  if glyph is some(added) {
    rules.with_entry((sequence, scope), added)
  } else {
    rules.without((sequence, scope))
  }
}
