// The rules in force, with their conditions.
//
// The index has every rule, and knows nothing of conditions. The rule that it finds is then tested
// against its neighbours. If every rule for that sequence is barred, the index is asked again,
// about the sequence without its last character.
//
// Don't write a plain `require` in this file (PROOFS.md).

part proofs/rulebook

import ./conditions { Conditions }
import ./limits { max_real_size }
import ./markers { Index, Search }
import ./model {
  InForce, RuleConditions, Rules, are_tidy, changed, conditions_of, glyphs_of, longest, rule_at,
  size_of,
}
import ./reader { Reader }
import ./rules { Direction, Glyph, Glyphs, Match, Scope }
import ./screen { Screen }
import ./utf8

// The rules for a sequence, of which at least one has conditions. It has a copy of their glyphs, so
// that the general rule gets its turn with no more probes.
data Conditional {
  glyphs: Glyphs = Glyphs {},
  general: Conditions = Conditions {},
  vertical: Conditions = Conditions {},
}

pub type Rulebook {
  pub readonly index: Index = Index.new(),
  conditional: Map<Text, Conditional> = Map(),
  // The conditions in force. proofs/rulebook.stet says how the other fields agree with them.
  pub readonly conditions: ProofOnly<RuleConditions> =
    proof_only(SpecMap<(Text, Scope), Conditions>()),
}

pub spec fn Rulebook.in_force(self) -> InForce {
  InForce { rules: @index.rules, conditions: @conditions }
}

pub fn Rulebook.new() -> Rulebook {
  claim result.is_valid() and result.index.rules.is_empty() and result.conditions.is_empty()

  Rulebook {}
}

// Stores a rule with no conditions and returns none, unless the sequence has one in that scope.
// Then it returns that glyph, and changes nothing.
pub inline fn Rulebook.add(edit self, sequence: Str, scope: Scope, glyph: Glyph) -> Glyph? {
  proved require not sequence.is_empty()
  proved require @is_valid()
  claim @is_valid() and result == (old @index.rules).get((sequence, scope))
  claim if result is none {
    identical(@index.rules, changed(old @index.rules, sequence, scope, glyph))
      and @follows(old self, sequence, scope, Conditions {})
  } else {
    identical(self, old self)
  }

  proof model.change_leaves_others(@index.rules, sequence, scope, glyph)
  if @index.add(sequence, scope, glyph) is some(existing) { return existing }
  if @conditional.has(sequence) { @set_conditions(sequence, scope, Conditions {}) }
  none
}

// Removes a rule that's stored, along with its conditions.
pub fn Rulebook.remove(edit self, sequence: Str, scope: Scope) {
  proved require not sequence.is_empty()
  proved require @is_valid(), @index.rules.has((sequence, scope))
  claim @is_valid() and identical(@index.rules, changed(old @index.rules, sequence, scope, none))
  claim @follows(old self, sequence, scope, Conditions {})

  proof model.change_leaves_others(@index.rules, sequence, scope, none)
  @index.remove(sequence, scope)
  if @conditional.has(sequence) { @set_conditions(sequence, scope, Conditions {}) }
}

// Gives tidy conditions to a rule that's stored.
pub fn Rulebook.restrict(edit self, sequence: Str, scope: Scope, take conditions: Conditions) {
  proved require not sequence.is_empty()
  proved require @is_valid(), @index.rules.has((sequence, scope)), are_tidy(conditions)
  claim @is_valid() and identical(@index.rules, old @index.rules)
  claim @follows(old self, sequence, scope, old conditions)

  // Only a text that a thorough test makes up can cause this panic (PROOFS.md).
  if sequence.is_empty() { panic("a rule's sequence isn't empty") }

  if not @conditional.has(sequence) { @conditional[sequence] = Conditional {} }
  @set_conditions(sequence, scope, conditions)
}

// Changes one rule's conditions, and brings the copy of the sequence's glyphs up to date.
fn Rulebook.set_conditions(edit self, sequence: Str, scope: Scope, take conditions: Conditions) {
  proved require not sequence.is_empty()
  proved require @is_current(sequence), @conditional.has(sequence), are_tidy(conditions)
  claim @is_current(none) and identical(@index.rules, old @index.rules)
  claim @follows(old self, sequence, scope, old conditions)

  @conditions = proof_only(@conditions.with_entry((sequence, scope), conditions))
  edit own = @conditional[sequence]
  own.glyphs = @index.glyphs(sequence)
  match scope {
    :general => own.general = conditions
    :vertical => own.vertical = conditions
  }

  has_conditions = not (own.general.is_empty() and own.vertical.is_empty())
  if not has_conditions { @conditional.swap_remove(sequence) }

  (first, end) = utf8.code_at(sequence, 0)
  if end == sequence.size { @index.set_watched(first, has_conditions) }
  proof utf8.first_chars_end(sequence)
  prove every other: Text {
    if end == sequence.size and utf8.length(other) == 1 and utf8.code(other, 0) == first {
      other == sequence
    }
  } by {
    utf8.codes_are_exact(sequence, other)
  }
}

// Returns a rule's conditions, which are empty if it has none or isn't in force.
pub fn Rulebook.conditions_for(self, sequence: Str, scope: Scope) -> Conditions {
  proved require @is_valid()
  claim result == conditions_of(@conditions, sequence, scope) and are_tidy(result)

  own = @conditional.get(sequence) else return Conditions {}
  match scope {
    :general => own.general
    :vertical => own.vertical
  }
}

// Finds the rule that wins at byte `at` of the reader's text.
pub inline fn Rulebook.search_at(
  self,
  edit reader: Reader,
  at: Size,
  direction: Direction,
) -> Search {
  proved require @is_valid(), reader.text.is_boundary(at), reader.position() <= at
  claim @is_answer(result, reader.text, at, direction)
  claim reader.text == old reader.text and reader.position() <= at

  proof if @conditional.is_empty() { none_is_barred(self, reader.text, at, direction) }

  // This is tested first, so that the plain search has no more to keep in registers.
  if @conditional.is_empty() { return @index.search_at(edit reader, at, direction) }
  @search_past_barred(edit reader, at, direction)
}

// Finds the rule that wins at byte `at` of `text`, or none if no character starts there.
pub fn Rulebook.search(self, text: Str, at: Int, direction: Direction) -> Search {
  proved require @is_valid()
  claim if text.is_boundary(at) {
    @is_answer(result, text, at, direction)
  } else {
    result == Search {}
  }

  if not text.is_boundary(at) { return Search {} }

  var reader = Reader.new(text)
  @search_at(edit reader, at, direction)
}

fn Rulebook.search_past_barred(
  self,
  edit reader: Reader,
  at: Size,
  direction: Direction,
) -> Search {
  proved require @is_valid(), reader.text.is_boundary(at), reader.position() <= at
  claim @is_answer(result, reader.text, at, direction)
  claim reader.text == old reader.text and reader.position() <= at

  text = reader.text
  first = @index.search_at(edit reader, at, direction)
  var best = first.best, probes = first.probes
  spec in_force = @in_force()
  spec rest = text[at..]
  spec limit = @index.probe_limit(rest)
  spec barred = in_force.barred_count(text, at, rest.size, direction)
  spec var searches = 1
  proof model.longest_bounds_winner(in_force, text, at, rest.size, direction)
  while best is some(found) {
    decreases size_of(best)
    invariant if best is some(next) { rule_at(in_force.rules, rest, next.size, direction) == next }
    invariant in_force.winner(text, at, direction)
      == in_force.winner_within(text, at, size_of(best), direction)
    invariant searches + in_force.barred_count(text, at, size_of(best), direction) <= 1 + barred
    invariant 0 <= probes <= searches * limit and probes <= 64 * (1 + rest.size - size_of(best))

    proof model.rule_applies_unless_barred(in_force, text, at, found.size, direction)
    sequence = text[at..at + found.size]
    own = @conditional.get(sequence) else break
    best = own.unbarred(text, at, at + found.size).winner(found.size, direction)
    if best is not none { break }

    var beginning = sequence
    _ = beginning.next_back()
    shorter = @index.search(beginning, direction)
    proof {
      utf8.char_is_whole(text, at + beginning.size)
      model.beginning_has_shorter_rules(in_force.rules, rest, found.size, beginning, direction)
      model.longest_bounds_winner(in_force, text, at, Size(found.size - 1), direction)
      markers.beginning_takes_no_more(@index, rest, beginning)
    }

    best = shorter.best
    probes += shorter.probes
    spec searches += 1
  }

  prove searches <= 1 + barred
  Search { best, probes }
}

// Returns the rules whose conditions the neighbours of `text[start..end]` meet.
fn Conditional.unbarred(self, text: Str, start: Size, end: Size) -> Glyphs {
  proved require are_tidy(@general), are_tidy(@vertical)
  proved require text.is_boundary(start), text.is_boundary(end)

  Glyphs {
    general: if @general.are_met(text, start, end) { @glyphs.general } else { none },
    vertical: if @vertical.are_met(text, start, end) { @glyphs.vertical } else { none },
  }
}
