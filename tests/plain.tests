// The plain version of the table: a list of rules, which is read in full for every match. It's
// written from SPEC.md and NOTES.md, and calls none of the package's code.

import tategaki { Direction, Glyph, Match, Piece, Scope }

pub data Rule { sequence: Text, scope: Scope, glyph: Glyph }

pub data PlainTable { rules: List<Rule> = [] }

pub fn PlainTable.get(self, sequence: Str, scope: Scope) -> Glyph? {
  @rules.first_where(rule => rule.sequence == sequence and rule.scope == scope)?.glyph
}

pub fn PlainTable.longest_match(self, text: Str, direction: Direction) -> Match? {
  applicable = @rules.filter(rule => {
    text.starts_with(rule.sequence) and (rule.scope is :general or direction is :vertical)
  })

  best = try applicable.max_by(rule => (rule.sequence.char_count(), rule.scope is :vertical))
  Match { size: best.sequence.size, glyph: best.glyph, scope: best.scope }
}

// A character that no rule covers gets its code point as its glyph.
pub fn PlainTable.shape(self, text: Str, direction: Direction) -> List<Piece> {
  var pieces = List<Piece>(), position = 0
  for char in text.chars {
    start = position
    position += char.utf8_size()
    if start < (pieces.last()?.end else 0) { continue }

    pieces.push(
      if @longest_match(text[start..], direction) is some(found) {
        Piece { start, end: start + found.size, glyph: found.glyph, rule: found.scope }
      } else {
        Piece { start, end: position, glyph: u32(char), rule: none }
      }
    )
  }

  pieces
}
