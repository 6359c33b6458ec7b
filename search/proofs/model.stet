// Lemmas about which rule is the longest.
//
// A proof's text may be of any size, and a program's has at most 1 << 48 bytes. A lemma that needs
// that limit has to require it, here and in the other files. Stet infers it inside the package, but
// not in a program that imports it, which then can't be released. slow/importer.sh checks that.

part of model

// Only the first `size` bytes matter.
pub proof fn longest_is_local(rules: Rules, a: [u8], b: [u8], size: Size, direction: Direction) {
  require size <= min(a.size, b.size), a[..size] == b[..size]
  decreases size
  claim longest(rules, a, size, direction) == longest(rules, b, size, direction)
  claim rule_at(rules, a, size, direction) == rule_at(rules, b, size, direction)

  if size > 0 { longest_is_local(rules, a, b, Size(size - 1), direction) }
}

// Unless a vertical rule wins in vertical text, the same rule wins in horizontal text.
pub proof fn general_wins_both_ways(rules: Rules, text: [u8], size: Size) {
  decreases size

  spec vertical = longest(rules, text, size, :vertical)
  claim vertical?.scope == Scope.vertical or longest(rules, text, size, :horizontal) == vertical

  if size > 0 { general_wins_both_ways(rules, text, Size(size - 1)) }
}

// A rule that's found is for a whole sequence of characters.
pub proof fn rule_is_sequence(rules: Rules, text: Str, size: Size, direction: Direction) {
  require rule_at(rules, text, size, direction) is not none
  claim text.is_boundary(size) and glyphs_of(rules, text[..size]) != Glyphs {}
}

pub proof fn rule_is_winner(rules: Rules, text: [u8], size: Size, direction: Direction) {
  require 1 <= size <= text.size
  claim rule_at(rules, text, size, direction)
    == glyphs_of(rules, text[..size]).winner(size, direction)
}

pub proof fn change_leaves_others(rules: Rules, sequence: Str, scope: Scope, glyph: Glyph?) {
  require sequence.size <= 1 << 48

  spec now = changed(rules, sequence, scope, glyph)
  claim glyphs_of(now, sequence) == glyphs_of(rules, sequence).with_glyph(scope, glyph)
  claim every other: Text {
    other == sequence or glyphs_of(now, other) == glyphs_of(rules, other)
  }
}

// A change to a sequence's rules only matters to a text that it begins, and only at its own size.
pub proof fn change_is_local(
  rules: Rules,
  sequence: Str,
  scope: Scope,
  glyph: Glyph?,
  text: Str,
  direction: Direction,
) {
  require sequence.size <= 1 << 48

  spec now = changed(rules, sequence, scope, glyph)
  claim every size: Size {
    (size == sequence.size and text.starts_with(sequence))
      or rule_at(now, text, size, direction) == rule_at(rules, text, size, direction)
  }
}

pub proof fn same_rules_give_same_winner(
  a: InForce,
  b: InForce,
  text: Str,
  at: Int,
  direction: Direction,
) {
  require a.is_same_as(b)
  claim a.winner(text, at, direction) == b.winner(text, at, direction)
}
