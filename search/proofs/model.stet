// Lemmas about which rule is the longest.

part of model

// Only the first `size` bytes matter.
pub proof fn longest_is_local(rules: Rules, a: [u8], b: [u8], size: Size, direction: Direction) {
  require size <= min(a.size, b.size), a[..size] == b[..size]
  decreases size
  claim longest(rules, a, size, direction) == longest(rules, b, size, direction)
  claim rule_at(rules, a, size, direction) == rule_at(rules, b, size, direction)

  if size > 0 { longest_is_local(rules, a, b, Size(size - 1), direction) }
}

// Unless a vertical rule wins in vertical text, the same rule wins in horizontal text.
pub proof fn general_wins_both_ways(rules: Rules, text: [u8], size: Size) {
  decreases size

  spec vertical = longest(rules, text, size, :vertical)
  claim vertical?.scope == Scope.vertical or longest(rules, text, size, :horizontal) == vertical

  if size > 0 { general_wins_both_ways(rules, text, Size(size - 1)) }
}

// A rule that's found is for a whole sequence of characters.
pub proof fn rule_is_sequence(rules: Rules, text: Str, size: Size, direction: Direction) {
  require rule_at(rules, text, size, direction) is not none
  claim text.is_boundary(size) and glyphs_of(rules, text[..size]) != Glyphs {}
}

pub proof fn rule_is_winner(rules: Rules, text: [u8], size: Size, direction: Direction) {
  require 1 <= size <= text.size
  claim rule_at(rules, text, size, direction)
    == glyphs_of(rules, text[..size]).spec_winner(size, direction)
}

pub proof fn change_leaves_others(rules: Rules, sequence: Str, scope: Scope, glyph: Glyph?) {
  require sequence.size <= max_real_size

  spec now = changed(rules, sequence, scope, glyph)
  claim glyphs_of(now, sequence) == glyphs_of(rules, sequence).with_glyph(scope, glyph)
  claim every other: Text {
    other == sequence or glyphs_of(now, other) == glyphs_of(rules, other)
  }
}

// A change to a sequence's rules only matters to a text that it begins, and only at its own size.
pub proof fn change_is_local(
  rules: Rules,
  sequence: Str,
  scope: Scope,
  glyph: Glyph?,
  text: Str,
  direction: Direction,
) {
  require sequence.size <= max_real_size

  spec now = changed(rules, sequence, scope, glyph)
  claim every size: Size {
    (size == sequence.size and text.starts_with(sequence))
      or rule_at(now, text, size, direction) == rule_at(rules, text, size, direction)
  }
}

pub proof fn same_rules_give_same_winner(
  a: InForce,
  b: InForce,
  text: Str,
  at: Size,
  size: Size,
  direction: Direction,
) {
  require a.is_same_as(b)
  decreases size
  claim a.winner_within(text, at, size, direction) == b.winner_within(text, at, size, direction)

  prove a.unbarred(text, at, size) == b.unbarred(text, at, size)

  if size > 0 {
    same_rules_give_same_winner(a, b, text, at, Size(size - 1), direction)
  }
}

pub proof fn withdrawal_hides_none(
  before: InForce,
  now: InForce,
  sequence: Str,
  scope: Scope,
  text: Str,
  at: Int,
  direction: Direction,
) {
  require sequence.size <= max_real_size, text.size <= max_real_size
  require identical(now.rules, changed(before.rules, sequence, scope, none))
  require keeps_other_conditions(now.conditions, before.conditions, sequence, scope)

  spec winner = before.winner(text, at, direction)
  claim now.winner(text, at, direction) == winner
    or (winner is some(lost)
      and lost.size == sequence.size
      and text.bytes[at..].starts_with(sequence)
      and lost.scope == scope)

  if text.is_boundary(at) {
    prove every size: Size {
      left = before.unbarred(text, Size(at), size)
      now.unbarred(text, Size(at), size)
        == if size == sequence.size and text.bytes[at..].starts_with(sequence) {
          left.with_glyph(scope, none)
        } else {
          left
        }
    }

    prove every size: Size {
      had = before.applying(text, Size(at), size, direction)
      now.applying(text, Size(at), size, direction) == had
        or (had?.scope == scope
          and size == sequence.size
          and text.bytes[at..].starts_with(sequence))
    }
  }
}

// No rule that's longer than the longest of all applies, or is barred.
pub proof fn longest_bounds_winner(
  in_force: InForce,
  text: Str,
  at: Size,
  size: Size,
  direction: Direction,
) {
  require text.size <= max_real_size, at + size <= text.size
  decreases size

  spec most = size_of(longest(in_force.rules, text.bytes[at..], size, direction))
  claim in_force.winner_within(text, at, size, direction)
    == in_force.winner_within(text, at, most, direction)
  claim in_force.barred_count(text, at, size, direction)
    == in_force.barred_count(text, at, most, direction)

  if size > 0 {
    longest_bounds_winner(in_force, text, at, Size(size - 1), direction)
  }
}

// A sequence that has a rule gives the winner among those that long, unless each of its rules is
// barred.
pub proof fn rule_applies_unless_barred(
  in_force: InForce,
  text: Str,
  at: Size,
  size: Size,
  direction: Direction,
) {
  require text.size <= max_real_size, text.is_boundary(at)

  spec found = rule_at(in_force.rules, text[at..], size, direction)

  require found is not none

  spec left = in_force.unbarred(text, at, size)
  spec winner = in_force.winner_within(text, at, size, direction)
  claim text.is_boundary(at + size)
  claim found == glyphs_of(in_force.rules, text.bytes[at..at + size]).spec_winner(size, direction)
  claim if left.spec_winner(size, direction) is some(applying) {
    winner == applying
  } else {
    winner == in_force.winner_within(text, at, Size(size - 1), direction)
      and in_force.barred_count(text, at, size, direction)
        > in_force.barred_count(text, at, size - 1, direction)
  }
}

// The rules of under `size` bytes are all within the whole characters before that byte.
pub proof fn beginning_has_shorter_rules(
  rules: Rules,
  text: Str,
  size: Size,
  beginning: Str,
  direction: Direction,
) {
  require text.size <= max_real_size,
    text.starts_with(beginning),
    beginning.size < size <= text.size
  require every inside in beginning.size + 1..size { not text.is_boundary(inside) }
  claim longest(rules, beginning, beginning.size, direction)
    == longest(rules, text, Size(size - 1), direction)

  longest_is_local(rules, text, beginning, beginning.size, direction)
  if longest(rules, text, Size(size - 1), direction) is some(found) {
    rule_is_sequence(rules, text, found.size, direction)
  }
}

// Without conditions, the longest rule wins and none is barred.
pub proof fn longest_wins(
  in_force: InForce,
  text: Str,
  at: Size,
  size: Size,
  direction: Direction,
) {
  require text.size <= max_real_size, at + size <= text.size, in_force.is_unconditional()
  decreases size
  claim in_force.winner_within(text, at, size, direction)
    == longest(in_force.rules, text.bytes[at..], size, direction)
  claim in_force.barred_count(text, at, size, direction) == 0

  if size > 0 { longest_wins(in_force, text, at, Size(size - 1), direction) }
}

pub proof fn start_is_ignored(in_force: InForce, text: Str, at: Size, direction: Direction) {
  require text.size <= max_real_size, text.is_boundary(at), in_force.is_unconditional()

  spec rest = text[at..]
  claim in_force.winner(text, at, direction) == in_force.winner(rest, 0, direction)

  longest_wins(in_force, text, at, rest.size, direction)
  longest_wins(in_force, rest, 0, rest.size, direction)
}
