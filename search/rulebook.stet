// The rules in force, with their conditions.
//
// The index has every rule, and knows nothing of conditions. The rule that it finds is then tested
// against its neighbours. If every rule for that sequence is barred, the index is asked again,
// about the sequence without its last character.

import ./conditions { Conditions }
import ./markers { Index, Search }
import ./model { InForce, RuleConditions }
import ./reader { Reader }
import ./rules { Direction, Glyph, Glyphs, Match, Scope }
import ./utf8

// The rules for a sequence, of which at least one has conditions. It has a copy of their glyphs, so
// that the general rule gets its turn with no more probes.
data Conditional {
  glyphs: Glyphs = Glyphs {},
  general: Conditions = Conditions {},
  vertical: Conditions = Conditions {},
}

pub type Rulebook {
  pub readonly index: Index = Index.new(),
  conditional: Map<Text, Conditional> = Map(),
  // The conditions in force. `is_valid` says how the other fields agree with them.
  pub readonly conditions: ProofOnly<RuleConditions> =
    proof_only(SpecMap<(Text, Scope), Conditions>()),
}

pub spec fn Rulebook.is_valid(self) -> Bool { @index.is_valid() }

pub spec fn Rulebook.in_force(self) -> InForce {
  InForce { rules: @index.rules, conditions: @conditions }
}

pub fn Rulebook.new() -> Rulebook { Rulebook {} }

// Stores a rule with no conditions and returns none, unless the sequence has one in that scope.
// Then it returns that glyph, and changes nothing.
pub inline fn Rulebook.add(edit self, sequence: Str, scope: Scope, glyph: Glyph) -> Glyph? {
  require not sequence.is_empty()

  if @index.add(sequence, scope, glyph) is some(existing) { return existing }
  if @conditional.has(sequence) { @set_conditions(sequence, scope, Conditions {}) }
  none
}

// Removes a rule that's stored, along with its conditions.
pub fn Rulebook.remove(edit self, sequence: Str, scope: Scope) {
  require not sequence.is_empty()

  @index.remove(sequence, scope)
  if @conditional.has(sequence) { @set_conditions(sequence, scope, Conditions {}) }
}

// Gives tidy conditions to a rule that's stored.
pub fn Rulebook.restrict(edit self, sequence: Str, scope: Scope, take conditions: Conditions) {
  require not sequence.is_empty()

  if not @conditional.has(sequence) { @conditional[sequence] = Conditional {} }
  @set_conditions(sequence, scope, conditions)
}

// Changes one rule's conditions, and brings the copy of the sequence's glyphs up to date.
fn Rulebook.set_conditions(edit self, sequence: Str, scope: Scope, take conditions: Conditions) {
  require not sequence.is_empty()

  @conditions = proof_only(@conditions.with_entry((sequence, scope), conditions))
  edit own = @conditional[sequence]
  own.glyphs = @index.glyphs(sequence)
  match scope {
    :general => own.general = conditions
    :vertical => own.vertical = conditions
  }

  has_conditions = not (own.general.is_empty() and own.vertical.is_empty())
  if not has_conditions { @conditional.swap_remove(sequence) }

  (first, end) = utf8.code_at(sequence, 0)
  if end == sequence.size { @index.set_watched(first, has_conditions) }
}

// Returns a rule's conditions, which are empty if it has none or isn't in force.
pub fn Rulebook.conditions_for(self, sequence: Str, scope: Scope) -> Conditions {
  own = @conditional.get(sequence) else return Conditions {}
  match scope {
    :general => own.general
    :vertical => own.vertical
  }
}

// Finds the rule that wins at byte `at` of the reader's text.
pub inline fn Rulebook.search_at(
  self,
  edit reader: Reader,
  at: Size,
  direction: Direction,
) -> Search {
  // This is tested first, so that the plain search has no more to keep in registers.
  if @conditional.is_empty() { return @index.search_at(edit reader, at, direction) }
  @search_past_barred(edit reader, at, direction)
}

// Finds the rule that wins at byte `at` of `text`, or none if no character starts there.
pub fn Rulebook.search(self, text: Str, at: Int, direction: Direction) -> Search {
  if not text.is_boundary(at) { return Search {} }

  var reader = Reader.new(text)
  @search_at(edit reader, at, direction)
}

fn Rulebook.search_past_barred(
  self,
  edit reader: Reader,
  at: Size,
  direction: Direction,
) -> Search {
  text = reader.text
  first = @index.search_at(edit reader, at, direction)
  var best = first.best, probes = first.probes
  while best is some(found) {
    sequence = text[at..at + found.size]
    own = @conditional.get(sequence) else break
    best = own.unbarred(text, at, at + found.size).winner(found.size, direction)
    if best is not none { break }

    shorter = @index.search(sequence.first_bytes(found.size - 1), direction)
    best = shorter.best
    probes += shorter.probes
  }

  Search { best, probes }
}

// Returns the rules whose conditions the neighbours of `text[start..end]` meet.
fn Conditional.unbarred(self, text: Str, start: Size, end: Size) -> Glyphs {
  Glyphs {
    general: if @general.are_met(text, start, end) { @glyphs.general } else { none },
    vertical: if @vertical.are_met(text, start, end) { @glyphs.vertical } else { none },
  }
}
