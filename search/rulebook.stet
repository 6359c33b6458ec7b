// The rules in force, with their conditions.
//
// The index has every rule, and knows nothing of conditions. The rule that it finds is then tested
// against its neighbours. If every rule for that sequence is barred, the index is asked again,
// about the sequence without its last character.

import ./conditions { Conditions }
import ./markers { Index, Search }
import ./model { InForce, RuleConditions }
import ./reader { Reader }
import ./rules { Direction, Glyph, Glyphs, Match, Scope }
import ./utf8

// The rules for a sequence, of which at least one has conditions. It has a copy of their glyphs, so
// that the general rule gets its turn with no more probes.
data Conditional {
  glyphs: Glyphs = Glyphs {},
  general: Conditions = Conditions {},
  vertical: Conditions = Conditions {},
}

pub type Rulebook {
  pub readonly index: Index = Index.new(),
  conditional: Map<Text, Conditional> = Map(),
  // The conditions in force. `is_valid` says how the other fields agree with them.
  pub readonly conditions: ProofOnly<RuleConditions> =
    proof_only(SpecMap<(Text, Scope), Conditions>()),
}

pub spec fn Rulebook.is_valid(self) -> Bool { @index.is_valid() }

pub spec fn Rulebook.in_force(self) -> InForce {
  InForce { rules: @index.rules, conditions: @conditions }
}

pub fn Rulebook.new() -> Rulebook { Rulebook {} }

// Stores a rule and returns none, unless the sequence has one in that scope. Then it returns that
// glyph, and changes nothing. The conditions have to be tidy.
pub inline fn Rulebook.add(
  edit self,
  sequence: Str,
  scope: Scope,
  glyph: Glyph,
  conditions: Conditions,
) -> Glyph? {
  require not sequence.is_empty()

  if @index.add(sequence, scope, glyph) is some(existing) { return existing }
  if not (conditions.is_empty() and @conditional.is_empty()) {
    @follow_change(sequence, scope, conditions)
  }

  none
}

// Removes a rule that's stored, along with its conditions.
pub fn Rulebook.remove(edit self, sequence: Str, scope: Scope) {
  require not sequence.is_empty()

  @index.remove(sequence, scope)
  if not @conditional.is_empty() { @follow_change(sequence, scope, Conditions {}) }
}

// Follows a change that the index has made to one rule, which now has these conditions.
fn Rulebook.follow_change(edit self, sequence: Str, scope: Scope, conditions: Conditions) {
  require not sequence.is_empty()

  var own = @conditional.swap_remove(sequence) else Conditional {}
  match scope {
    :general => own.general = conditions
    :vertical => own.vertical = conditions
  }

  has_conditions = not (own.general.is_empty() and own.vertical.is_empty())
  if has_conditions {
    own.glyphs = @index.glyphs(sequence)
    @conditional[sequence] = own
  }

  (first, end) = utf8.code_at(sequence, 0)
  if end == sequence.size { @index.set_watched(first, has_conditions) }
  @conditions = proof_only(@conditions.with_entry((sequence, scope), conditions))
}

// Returns a rule's conditions, which are empty if it has none or isn't in force.
pub fn Rulebook.conditions_for(self, sequence: Str, scope: Scope) -> Conditions {
  own = @conditional.get(sequence) else return Conditions {}
  match scope {
    :general => own.general
    :vertical => own.vertical
  }
}

// Finds the rule that wins at byte `at` of the reader's text.
pub inline fn Rulebook.search_at(
  self,
  edit reader: Reader,
  at: Size,
  direction: Direction,
) -> Search {
  search = @index.search_at(edit reader, at, direction)
  if @conditional.is_empty() or search.best is none { return search }
  @pass_barred(search, reader.text, at, direction)
}

// Finds the rule that wins at byte `at` of `text`, or none if no character starts there.
pub fn Rulebook.search(self, text: Str, at: Int, direction: Direction) -> Search {
  if not text.is_boundary(at) { return Search {} }

  var reader = Reader.new(text)
  @search_at(edit reader, at, direction)
}

// Goes on from the index's `first` search at byte `at`, until it has a rule that isn't barred.
fn Rulebook.pass_barred(self, first: Search, text: Str, at: Size, direction: Direction) -> Search {
  var best = first.best, probes = first.probes
  while best is some(found) {
    sequence = text[at..at + found.size]
    own = @conditional.get(sequence) else break
    best = own.unbarred(text, at, at + found.size).winner(found.size, direction)
    if best is not none { break }

    shorter = @index.search(sequence.first_bytes(found.size - 1), direction)
    best = shorter.best
    probes += shorter.probes
  }

  Search { best, probes }
}

// Returns the rules whose conditions the neighbours of `text[start..end]` meet.
fn Conditional.unbarred(self, text: Str, start: Size, end: Size) -> Glyphs {
  Glyphs {
    general: if @general.are_met(text, start, end) { @glyphs.general } else { none },
    vertical: if @vertical.are_met(text, start, end) { @glyphs.vertical } else { none },
  }
}
