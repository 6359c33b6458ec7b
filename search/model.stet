// What the package's answers should be, given the rules in force. This is only for claims, and
// calls none of the package's code.

part proofs/model

import ./conditions { CharRange, Condition, Conditions }
import ./limits { max_real_size }
import ./rules { Direction, Glyph, Glyphs, Match, Piece, Scope }
import ./utf8

// The glyph of each rule that's in force, by its sequence and scope.
pub type Rules = SpecMap<(Text, Scope), Glyph>

// The conditions of the rules in force. A rule that's left out has none.
pub type RuleConditions = SpecMap<(Text, Scope), Conditions>

pub spec data InForce { rules: Rules, conditions: RuleConditions }

// The rules for one sequence.
pub spec fn glyphs_of(rules: Rules, sequence: [u8]) -> Glyphs {
  opaque

  claim result == Glyphs {} or is_utf8(sequence)

  if not is_utf8(sequence) { return Glyphs {} }
  Glyphs { general: rules.get((sequence, :general)), vertical: rules.get((sequence, :vertical)) }
}

pub spec fn conditions_of(all: RuleConditions, sequence: [u8], scope: Scope) -> Conditions {
  if not is_utf8(sequence) { return Conditions {} }
  all.get((sequence, scope)) else Conditions {}
}

// The rule that would win among those for exactly the first `size` bytes of `text`, if none had
// conditions.
pub spec fn rule_at(rules: Rules, text: [u8], size: Size, direction: Direction) -> Match? {
  opaque

  claim if result is some(found) { found.size == size <= text.size }

  if size == 0 or size > text.size { return none }
  own = glyphs_of(rules, text[..size])
  if direction is :vertical and own.vertical is some(glyph) {
    return Match { size, glyph, scope: :vertical }
  }

  Match { size, glyph: try own.general, scope: :general }
}

// The longest rule within the first `size` bytes of `text`, whatever its conditions.
pub spec fn longest(rules: Rules, text: [u8], size: Size, direction: Direction) -> Match? {
  opaque

  decreases size
  claim if result is some(found) {
    found.size <= size and rule_at(rules, text, found.size, direction) == found
  }

  claim every longer in size_of(result) + 1..=size {
    rule_at(rules, text, Size(longer), direction) is none
  }

  if size == 0 { return none }
  rule_at(rules, text, size, direction) else longest(rules, text, Size(size - 1), direction)
}

// Whether one of the ranges holds this code point.
pub spec fn holds(ranges: [CharRange], code: Int) -> Bool {
  any range in ranges { Int(range.first) <= code <= Int(range.last) }
}

// A condition's ranges. No condition is the same as an `except` that has none.
pub spec fn ranges_of(condition: Condition?) -> [CharRange] {
  if condition is some(:only(ranges) | :except(ranges)) { ranges } else { [] }
}

pub spec fn runs_backwards(condition: Condition?) -> Bool {
  any range in ranges_of(condition) { range.first > range.last }
}

// Whether the ranges run forwards and are in order, with some character between any two of them.
pub spec fn are_apart(ranges: [CharRange]) -> Bool {
  every n, range in ranges {
    range.first <= range.last and every earlier in ranges[..n] {
      Int(earlier.last) + 1 < Int(range.first)
        and not (earlier.last == '\u{d7ff}' and range.first == '\u{e000}')
    }
  }
}

// Whether a condition is written as it's read back.
pub spec fn is_tidy(condition: Condition?) -> Bool {
  are_apart(ranges_of(condition)) and (condition is none or ranges_of(condition).size > 0)
}

pub spec fn are_tidy(conditions: Conditions) -> Bool {
  is_tidy(conditions.before) and is_tidy(conditions.after)
}

// Whether two conditions are of the same kind, and hold the same characters.
pub spec fn is_same(a: Condition?, b: Condition?) -> Bool {
  (a is some(:only(_))) == (b is some(:only(_))) and every char: Char {
    holds(ranges_of(a), Int(char)) == holds(ranges_of(b), Int(char))
  }
}

pub spec fn are_same(a: Conditions, b: Conditions) -> Bool {
  is_same(a.before, b.before) and is_same(a.after, b.after)
}

// Whether a neighbour's code point meets a condition. It's none at a text's start or end.
pub spec fn is_met(condition: Condition?, neighbour: u32?) -> Bool {
  (condition is some(:only(_))) == (neighbour is some(code) and holds(ranges_of(condition), code))
}

// Whether the characters on either side of `text[start..end]` meet these conditions.
pub spec fn are_met(conditions: Conditions, text: [u8], start: Int, end: Int) -> Bool {
  opaque

  claim if conditions == Conditions {} { result }

  before = if start > 0 { some(utf8.code(text, utf8.before(text, start))) } else { none }
  after = if end < text.size { some(utf8.code(text, end)) } else { none }
  is_met(conditions.before, before) and is_met(conditions.after, after)
}

// The rules for the `size` bytes from byte `at`, without those that their neighbours bar.
pub spec fn InForce.unbarred(self, text: [u8], at: Size, size: Size) -> Glyphs {
  if size == 0 or at + size > text.size { return Glyphs {} }
  sequence = text[at..at + size]
  own = glyphs_of(@rules, sequence)
  general = are_met(conditions_of(@conditions, sequence, :general), text, at, at + size)
  vertical = are_met(conditions_of(@conditions, sequence, :vertical), text, at, at + size)
  Glyphs {
    general: if general { own.general } else { none },
    vertical: if vertical { own.vertical } else { none },
  }
}

// The rule that wins among those that apply to exactly the `size` bytes from byte `at`.
pub spec fn InForce.applying(
  self,
  text: [u8],
  at: Size,
  size: Size,
  direction: Direction,
) -> Match? {
  opaque

  claim if result is some(found) { found.size == size and at + size <= text.size }

  own = @unbarred(text, at, size)
  if direction is :vertical and own.vertical is some(glyph) {
    return Match { size, glyph, scope: :vertical }
  }

  glyph = try own.general
  Match { size, glyph, scope: :general }
}

// The longest rule that applies at byte `at`, among those of up to `size` bytes.
pub spec fn InForce.winner_within(
  self,
  text: [u8],
  at: Size,
  size: Size,
  direction: Direction,
) -> Match? {
  opaque

  decreases size
  claim if result is some(found) {
    found.size <= size and @applying(text, at, found.size, direction) == found
  }

  claim every longer in size_of(result) + 1..=size {
    @applying(text, at, Size(longer), direction) is none
  }

  if size == 0 { return none }
  @applying(text, at, size, direction) else @winner_within(text, at, Size(size - 1), direction)
}

// The rule that wins at byte `at`.
pub spec fn InForce.winner(self, text: Str, at: Int, direction: Direction) -> Match? {
  if text.size > max_real_size or not text.is_boundary(at) { return none }
  @winner_within(text, Size(at), Size(text.size - at), direction)
}

// How many rules of up to `size` bytes would apply at byte `at`, but for their conditions.
pub spec fn InForce.barred_count(
  self,
  text: [u8],
  at: Int,
  size: Int,
  direction: Direction,
) -> Int {
  opaque

  decreases size
  claim result >= 0

  if size <= 0 or at < 0 or at + size > text.size or text.size > max_real_size { return 0 }
  own = glyphs_of(@rules, text[at..at + size])
  left = @unbarred(text, Size(at), Size(size))
  Int(left.general != own.general)
    + Int(direction is :vertical and left.vertical != own.vertical)
    + @barred_count(text, at, size - 1, direction)
}

// Where the last piece ends, or `start` if there are none.
pub spec fn end_of(pieces: [Piece], start: Int) -> Int {
  if pieces.last() is some(last) { last.end } else { start }
}

// Whether the pieces cover `text[start..end]` in order, with no gap or overlap, and each has at
// least one whole character.
pub spec fn divides(pieces: [Piece], text: Str, start: Int, end: Int) -> Bool {
  end_of(pieces, start) == end and every i, piece in pieces {
    piece.start == (if i == 0 { start } else { pieces[i - 1].end })
      and piece.start < piece.end
      and text.is_boundary(piece.end)
  }
}

// Whether a piece is the longest rule that applies where it starts, or one character if none does.
pub spec fn is_right(piece: Piece, in_force: InForce, text: Str, direction: Direction) -> Bool {
  opaque
  piece.start < text.size <= max_real_size
    and text.is_boundary(piece.start)
    and match in_force.winner(text, piece.start, direction) {
      some(found) => piece.end == piece.start + found.size
        and piece.glyph == found.glyph
        and piece.rule == found.scope
      none => piece.end == utf8.after(text, piece.start) and piece.rule is none
    }
}

// Whether a piece has a rule, or else has the glyph that the font gives its character.
pub spec fn follows_font<E>(piece: Piece, text: Str, font: fn(Char) -> Glyph fails E) -> Bool {
  piece.rule is not none
    or (Char.of(utf8.code(text, piece.start)) is some(char) and ask(font, char) == piece.glyph)
}

// The font's glyph for a character, or none if it fails. To a proof it's also none if the font
// doesn't return, which is only so of an ordinary function. If a spec function called the font
// itself, an importer's release would fail for a font that uses a table.
fn ask<E>(font: fn(Char) -> Glyph fails E, char: Char) -> Glyph? {
  font(char) catch _ { return none }
}

// Whether no rule has more than `length` characters.
pub spec fn are_within(rules: Rules, length: Int) -> Bool {
  every sequence: Text {
    every scope: Scope {
      if rules.has((sequence, scope)) { sequence.char_count() <= length }
    }
  }
}

// How many bytes a match covers, or 0 if there's none.
pub spec fn size_of(found: Match?) -> Size {
  if found is some(rule) { rule.size } else { 0 }
}

// A match, unless it's within the first `size` bytes.
pub spec fn beyond(found: Match?, size: Int) -> Match? {
  if size_of(found) > size { found } else { none }
}

// The rules after one is added, or withdrawn if `glyph` is none.
pub spec fn changed(rules: Rules, sequence: Str, scope: Scope, glyph: Glyph?) -> Rules {
  if glyph is some(added) {
    rules.with_entry((sequence, scope), added)
  } else {
    rules.without((sequence, scope))
  }
}

// Whether these have the same rules, with the same conditions.
pub spec fn InForce.is_same_as(self, other: InForce) -> Bool {
  every sequence: Text {
    every scope: Scope {
      @rules.get((sequence, scope)) == other.rules.get((sequence, scope))
        and conditions_of(@conditions, sequence, scope)
          == conditions_of(other.conditions, sequence, scope)
    }
  }
}

// Whether no rule has conditions.
pub spec fn InForce.is_unconditional(self) -> Bool {
  every sequence: Text {
    every scope: Scope { conditions_of(@conditions, sequence, scope) == Conditions {} }
  }
}

// Whether every rule but the one for this sequence and scope has the conditions that it had
// `before`.
pub spec fn keeps_other_conditions(
  now: RuleConditions,
  before: RuleConditions,
  sequence: Str,
  scope: Scope,
) -> Bool {
  every other: Text {
    every other_scope: Scope {
      (other == sequence and other_scope == scope)
        or conditions_of(now, other, other_scope) == conditions_of(before, other, other_scope)
    }
  }
}
