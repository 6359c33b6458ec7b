// What a Rulebook keeps true. Table claims `is_valid` of its own.

part of rulebook

// What holds between changes.
pub spec fn Rulebook.is_valid(self) -> Bool {
  @is_current(none) and have_rules(@conditions, @index.rules)
}

// Whether the fields agree, apart from the copy of a `stale` sequence's glyphs.
spec fn Rulebook.is_current(self, stale: Str?) -> Bool {
  @index.is_valid()
    and has_conditions(@conditional, @conditions)
    and has_glyphs(@conditional, @index.rules, stale)
    and is_watching(@index.screen, @conditions)
}

// The Map has just the conditions in force, and they're tidy.
spec fn has_conditions(conditional: Map<Text, Conditional>, conditions: RuleConditions) -> Bool {
  opaque
  every sequence: Text {
    // The fields are written out, since their defaults are ordinary code.
    own = conditional.get(sequence)
      else Conditional { glyphs: Glyphs {}, general: Conditions {}, vertical: Conditions {} }
    own.general == conditions_of(conditions, sequence, :general)
      and own.vertical == conditions_of(conditions, sequence, :vertical)
      and are_tidy(own.general)
      and are_tidy(own.vertical)
  }
}

spec fn has_glyphs(conditional: Map<Text, Conditional>, rules: Rules, stale: Str?) -> Bool {
  opaque
  every sequence: Text {
    if conditional.get(sequence) is some(own) and stale != sequence {
      own.glyphs == glyphs_of(rules, sequence)
    }
  }
}

// No conditions outlive their rule.
spec fn have_rules(conditions: RuleConditions, rules: Rules) -> Bool {
  opaque
  every sequence: Text {
    every scope: Scope {
      conditions_of(conditions, sequence, scope) == Conditions {} or rules.has((sequence, scope))
    }
  }
}

// The screen leaves a character to the search if one of its own rules has conditions.
pub spec fn is_watching(screen: Screen, conditions: RuleConditions) -> Bool {
  opaque
  every sequence: Text {
    every scope: Scope {
      if utf8.length(sequence) == 1
          and conditions_of(conditions, sequence, scope) != Conditions {} {
        screen.is_watched(utf8.code(sequence, 0))
      }
    }
  }
}

// Whether one rule now has these conditions, and the others have those that they had `before`.
pub spec fn Rulebook.follows(
  self,
  before: Rulebook,
  sequence: Str,
  scope: Scope,
  conditions: Conditions,
) -> Bool {
  conditions_of(@conditions, sequence, scope) == conditions
    and model.keeps_other_conditions(@conditions, before.conditions, sequence, scope)
}

// Whether this has the rule that wins at byte `at`, and took at most one search, and one more for
// each barred rule.
pub spec fn Rulebook.is_answer(
  self,
  search: Search,
  text: Str,
  at: Int,
  direction: Direction,
) -> Bool {
  barred = @in_force().barred_count(text, at, text.size - at, direction)
  text.is_boundary(at)
    and search.best == @in_force().winner(text, at, direction)
    and search.probes <= (1 + barred) * @index.probe_limit(text[at..])
}

pub proof fn conditions_need_rules(book: Rulebook) {
  require book.is_valid()
  claim if book.index.rules.size() == 0 { book.in_force().is_unconditional() }
}

proof fn none_is_barred(book: Rulebook, text: Str, at: Size, direction: Direction) {
  require text.size <= max_real_size,
    text.is_boundary(at),
    book.is_valid(),
    book.conditional.is_empty()

  spec rest = text[at..]
  claim book.in_force().winner(text, at, direction)
    == longest(book.index.rules, rest, rest.size, direction)
  claim book.in_force().barred_count(text, at, rest.size, direction) == 0

  model.longest_wins(book.in_force(), text, at, rest.size, direction)
}

pub proof fn probes_are_few(
  book: Rulebook,
  search: Search,
  text: Str,
  at: Int,
  direction: Direction,
  most: Size,
) {
  require text.size <= max_real_size, book.is_valid(), book.is_answer(search, text, at, direction)
  require model.are_within(book.index.rules, most), most >= 1

  spec barred = book.in_force().barred_count(text, at, text.size - at, direction)
  claim search.probes <= (1 + barred) * (1 + (most - 1).bit_width())

  markers.probes_are_few(book.index, text[at..], most)
}
