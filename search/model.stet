// What the package's answers should be, given the rules in force. This is only for claims, and
// calls none of the package's code.

part proofs/model

import ./rules { Direction, Glyph, Glyphs, Match, Scope }
import ./utf8

// The glyph of each rule that's in force, by its sequence and scope.
pub type Rules = SpecMap<(Text, Scope), Glyph>

// The rules for one sequence.
pub spec fn glyphs_of(rules: Rules, sequence: [u8]) -> Glyphs {
  opaque

  claim result == Glyphs {} or is_utf8(sequence)

  if not is_utf8(sequence) { return Glyphs {} }
  Glyphs { general: rules.get((sequence, :general)), vertical: rules.get((sequence, :vertical)) }
}

// The rule that wins among those for exactly the first `size` bytes of `text`.
pub spec fn rule_at(rules: Rules, text: [u8], size: Size, direction: Direction) -> Match? {
  opaque

  claim if result is some(found) { found.size == size <= text.size }

  if size == 0 or size > text.size { return none }
  own = glyphs_of(rules, text[..size])
  if direction is :vertical and own.vertical is some(glyph) {
    return Match { size, glyph, scope: :vertical }
  }

  Match { size, glyph: try own.general, scope: :general }
}

// The longest rule that applies within the first `size` bytes of `text`.
pub spec fn longest(rules: Rules, text: [u8], size: Size, direction: Direction) -> Match? {
  opaque

  decreases size
  claim if result is some(found) {
    found.size <= size and rule_at(rules, text, found.size, direction) == found
  }

  claim every longer in size_of(result) + 1..=size {
    rule_at(rules, text, Size(longer), direction) is none
  }

  if size == 0 { return none }
  rule_at(rules, text, size, direction) else longest(rules, text, Size(size - 1), direction)
}

pub spec fn size_of(found: Match?) -> Size {
  if found is some(rule) { rule.size } else { 0 }
}

// A match, unless it's within the first `size` bytes.
pub spec fn beyond(found: Match?, size: Int) -> Match? {
  if size_of(found) > size { found } else { none }
}

// The rules after one is added, or withdrawn if `glyph` is none.
pub spec fn changed(rules: Rules, sequence: Str, scope: Scope, glyph: Glyph?) -> Rules {
  if glyph is some(added) {
    rules.with_entry((sequence, scope), added)
  } else {
    rules.without((sequence, scope))
  }
}
