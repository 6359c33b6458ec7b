// The plain version of the table: a list of rules, which is read in full for every match. It's
// written from SPEC.md, README.md and NOTES.md, and calls none of the package's code.

import tategaki { Condition, Conditions, Direction, Glyph, Match, Page, Piece, Scope }

// Its conditions are kept as they were written.
pub data Rule { sequence: Text, scope: Scope, glyph: Glyph, conditions: Conditions = Conditions {} }

pub data PlainTable { rules: List<Rule> = [] }

pub fn PlainTable.get(self, sequence: Str, scope: Scope) -> Glyph? {
  @rules.first_where(rule => rule.sequence == sequence and rule.scope == scope)?.glyph
}

fn is_met(condition: Condition?, neighbour: Char?) -> Bool {
  match (condition, neighbour) {
    (none, _) | (some(:except(_)), none) => true
    (some(:only(_)), none) => false
    (some(:only(ranges)), some(char)) => ranges.any(range => range.first <= char <= range.last)
    (some(:except(ranges)), some(char)) =>
      ranges.all(range => char < range.first or char > range.last)
  }
}

fn Rule.is_barred(self, text: Str, at: Size) -> Bool {
  not is_met(@conditions.before, text[..at].char_list().last())
    or not is_met(@conditions.after, text[at + @sequence.size..].char_list().first())
}

// Returns the rules whose sequence is at this byte, whether or not they're barred there.
fn PlainTable.found_at(self, text: Str, at: Size, direction: Direction) -> List<Rule> {
  @rules.filter(rule => {
    text.bytes[at..].starts_with(rule.sequence)
      and (rule.scope is :general or direction is :vertical)
  })
}

pub fn PlainTable.barred_count(self, text: Str, at: Size, direction: Direction) -> Int {
  @found_at(text, at, direction).count(rule => rule.is_barred(text, at))
}

pub fn PlainTable.match_at(self, text: Str, at: Size, direction: Direction) -> Match? {
  applicable = @found_at(text, at, direction).filter(rule => not rule.is_barred(text, at))
  best = try applicable.max_by(rule => (rule.sequence.char_count(), rule.scope is :vertical))
  Match { size: best.sequence.size, glyph: best.glyph, scope: best.scope }
}

pub fn PlainTable.longest_match(self, text: Str, direction: Direction) -> Match? {
  @match_at(text, 0, direction)
}

pub fn PlainTable.shape(self, text: Str, direction: Direction) -> List<Piece> {
  @shape_page(text, 0, text.char_count(), direction).pieces
}

// A character that no rule covers gets its code point as its glyph.
pub fn PlainTable.shape_page(
  self,
  text: Str,
  from: Size,
  count: Size,
  direction: Direction,
) -> Page {
  var pieces = List<Piece>(), position = from
  for char in text[from..].char_list().first_items(count) {
    start = position
    position += char.utf8_size()
    if start < (pieces.last()?.end else 0) { continue }

    pieces.push(
      if @match_at(text, start, direction) is some(found) {
        Piece { start, end: start + found.size, glyph: found.glyph, rule: found.scope }
      } else {
        Piece { start, end: position, glyph: u32(char), rule: none }
      }
    )
  }

  Page { pieces, next: max(position, pieces.last()?.end else 0) }
}
