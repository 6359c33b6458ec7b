// Turns text into glyph numbers by a publishing house's substitution rules, which give punctuation
// its vertical shapes and join some sequences of characters into one glyph.
//
// Make a GlyphTable, `add` the rules, and call `shape` for a whole text or `shape_page` for a page
// of it. Sizes and positions count bytes of UTF-8, so they can be used to slice the text.
//
// A call's claims say what's proved of it. search/terms.stet defines their private terms.

pub module

part search/page_font, search/terms, search/proofs/tategaki

import ./search/conditions { tidy_form_is_unique }
import ./search/failures
import ./search/limits { max_real_size }
import ./search/markers { Search }
import ./search/model { are_met, are_same, divides, follows_font }
import ./search/rulebook { Rulebook }
import ./search/rules
import ./search/shaping
import ./search/utf8

// A table whose rules apply wherever their characters appear. Callers' claims rely on that of any
// GlyphTable, as when they say that a piece doesn't depend on the text before it.
pub type GlyphTable = Table<WithoutConditions>

// A table that also has `add_when`, so its rules may depend on their neighbours.
pub type ConditionalTable = Table<WithConditions>

// Either kind of table. They differ only in what's known of them, and run the same code.
pub type Table<Kind: TableKind> { book: Rulebook, pub readonly rule_count: Size }
  claim @book.is_valid()
  // `rule_count` is the number of rules in force.
  claim @rule_count == @book.index.rules.size()
  claim if not Kind.takes_conditions or @rule_count == 0 { @book.in_force().is_unconditional() }

pub type Glyph = rules.Glyph
pub type Scope = rules.Scope
pub type Direction = rules.Direction
pub type Match = rules.Match

// One glyph, which stands for `text[start..end]`. `rule` is the scope of the rule that chose it, or
// none if it's the font's own glyph for one character.
pub type Piece = rules.Piece

// The pieces of one page of a text, and the byte of that text where the next page starts.
pub data Page { pieces: List<Piece>, next: Size }

// The characters from `first` to `last`, including both, as in `CharRange('0', '9')`.
pub type CharRange = conditions.CharRange

// `:only(ranges)` or `:except(ranges)`. Where a text starts or ends there's no neighbour, so
// `except` is met and `only` isn't.
pub type Condition = conditions.Condition

// What a rule asks of the characters just `before` and `after` its sequence. Either may be none.
pub type Conditions = conditions.Conditions

// Why a rule wasn't added. A conflict holds the glyph that the sequence already has in that scope.
pub type Refusal = empty_sequence | conflict(Glyph)

// Why a rule with conditions wasn't added. If several of these hold, it's the first. Refusal has
// no more cases than `add` needs, since callers match on all of them.
pub type ConditionalRefusal = empty_sequence | backwards_range | empty_only | conflict(Glyph)

// Why a page wasn't set. If both of these hold, it's the first.
pub type PageRefusal = bad_start | bad_count

pub fn Table.new() -> Table<Kind> {
  claim never panics
  claim terminates
  claim result.rule_count == 0 and result.is_unconditional()
  claim every sequence: Text {
    every scope: Scope { result.rule(sequence, scope) is none }
  }

  Table { book: Rulebook.new(), rule_count: 0 }
}

// Adds a rule that sets `sequence` as `glyph`, whatever its neighbours. It does nothing if that
// very rule is in force.
pub fn Table.add(edit self, sequence: Str, scope: Scope, glyph: Glyph) fails Refusal {
  claim terminates
  claim fails
    == (sequence.is_empty()
      or ((old self).rule(sequence, scope) else glyph) != glyph
      or (old self).rule_conditions(sequence, scope) != Conditions {})
  claim if fails :empty_sequence { sequence.is_empty() }
  claim if fails :conflict(existing) { (old self).rule(sequence, scope) == existing }
  claim if fails or (old self).rule(sequence, scope) is not none { identical(self, old self) }
  claim if succeeds {
    @rule(sequence, scope) == glyph and @rule_conditions(sequence, scope) == Conditions {}
  }

  claim @keeps_other_rules(old self, sequence, scope)
  claim @rule_count == old @rule_count + Int(succeeds and (old self).rule(sequence, scope) is none)

  if sequence.is_empty() { fail :empty_sequence }
  if @book.add(sequence, scope, glyph) is some(existing) {
    if existing != glyph or not @book.conditions_for(sequence, scope).is_empty() {
      fail :conflict(existing)
    }

    return
  }

  @rule_count += 1
}

// Adds a rule that applies only where the neighbours of `sequence` meet both conditions. Their
// ranges may overlap, touch or come in any order. It does nothing if that very rule is in force.
pub fn Table.add_when<Kind: TakesConditions>(
  edit self,
  sequence: Str,
  scope: Scope,
  glyph: Glyph,
  conditions: Conditions,
) fails ConditionalRefusal {
  proved require Kind.takes_conditions

  spec in_force = (old self).rule(sequence, scope)
  claim terminates
  claim if sequence.is_empty() {
    fails :empty_sequence
  } else if model.runs_backwards(conditions.before) or model.runs_backwards(conditions.after) {
    fails :backwards_range
  } else if conditions.before is some(:only([])) or conditions.after is some(:only([])) {
    fails :empty_only
  } else if in_force is some(existing)
      and not (existing == glyph
        and are_same((old self).rule_conditions(sequence, scope), conditions)) {
    fails :conflict(reported) and reported == existing
  } else {
    succeeds
  }

  claim if fails or in_force is not none { identical(self, old self) }
  claim if succeeds {
    @rule(sequence, scope) == glyph and are_same(@rule_conditions(sequence, scope), conditions)
  }

  claim @keeps_other_rules(old self, sequence, scope)
  claim @rule_count == old @rule_count + Int(succeeds and in_force is none)

  if sequence.is_empty() { fail :empty_sequence }
  if conditions.has_backwards_range() { fail :backwards_range }
  if conditions.has_empty_only() { fail :empty_only }

  tidy = conditions.tidied()
  if @book.add(sequence, scope, glyph) is some(existing) {
    stored = @book.conditions_for(sequence, scope)
    proof if are_same(stored, conditions) { tidy_form_is_unique(stored, tidy) }
    if existing != glyph or stored != tidy { fail :conflict(existing) }
    return
  }

  if not tidy.is_empty() { @book.restrict(sequence, scope, tidy) }
  @rule_count += 1
}

// Withdraws a rule, along with its conditions, and returns its glyph. It returns none if the rule
// wasn't in force.
pub fn Table.withdraw(edit self, sequence: Str, scope: Scope) -> Glyph? {
  claim never panics
  claim terminates
  claim result == (old self).rule(sequence, scope)
  claim if result is none { identical(self, old self) }
  claim @rule(sequence, scope) is none and @rule_conditions(sequence, scope) == Conditions {}
  claim @keeps_other_rules(old self, sequence, scope)
  claim @rule_count == old @rule_count - Int(result is not none)

  // It hides no other rule: whichever won at a place in a text still does, unless it was this one.
  claim every text: Text {
    every at: Int {
      every direction: Direction {
        before = (old self).winner_at(text, at, direction)
        @winner_at(text, at, direction) == before
          or (before is some(lost)
            and lost.size == sequence.size
            and text.bytes[at..].starts_with(sequence)
            and lost.scope == scope)
      }
    }
  } by {
    model.withdrawal_hides_none(
      (old self).book.in_force(),
      @book.in_force(),
      sequence,
      scope,
      text,
      at,
      direction,
    )
  }

  glyph = try @get(sequence, scope)
  @book.remove(sequence, scope)
  proof rulebook.conditions_need_rules(@book)  // This spares each importer a long search.
  @rule_count -= 1
  glyph
}

// Splits `text` into pieces, by taking the rule that wins at its start and going on from the end of
// that. `font` gives the glyph for a character that no rule covers. If it fails, so does this.
pub fn Table.shape<Kind, E>(
  self,
  text: Str,
  direction: Direction,
  font: fn(Char) -> Glyph fails E,
) -> List<Piece> fails E {
  claim never panics
  claim terminates

  // Every character is in exactly one piece.
  claim if succeeds { divides(result, text, 0, text.size) }
  claim if succeeds { can_be_cut(result, text) }

  // A piece is the rule that wins where it starts, or else one character with the font's glyph.
  claim if succeeds { @are_winners(result, text, direction) }
  claim if succeeds { have_font_glyphs(result, text, font) }

  // No piece uses a rule that isn't in force, or that its direction or a neighbour rules out.
  claim if succeeds { @are_allowed(result, text, direction) }

  pieces = shaping.shape(@book, text, 0, text.size, direction, font)
  proof pieces_follow_rules(self, pieces, text, direction, 0)
  pieces
}

// Sets `count` characters of `text` from byte `start`, or those that are left, as `shape` would.
// Rules and their conditions see the whole text. So if the count runs out inside a rule's sequence,
// the page runs on to the end of that piece. Start the next page at the result's `next`.
// A program doesn't build if its `font` can fail with a PageRefusal.
pub fn Table.shape_page<Kind, E>(
  self,
  text: Str,
  start: Int,
  count: Int,
  direction: Direction,
  font: fn(Char) -> Glyph fails E,
) -> Page fails PageRefusal | E {
  claim never panics
  claim terminates
  claim if not text.is_boundary(start) {
    fails PageRefusal.bad_start
  } else if count < 0 {
    fails PageRefusal.bad_count
  } else {
    never fails PageRefusal(_)
  }

  // The first piece starts where the caller asked, and the next page starts where the last one
  // ends. Every character between is in exactly one piece.
  claim if succeeds {
    divides(result.pieces, text, start, result.next) and text.is_boundary(result.next)
  }

  // A loop over the pages always finishes.
  claim if succeeds {
    if count > 0 and start < text.size {
      not result.pieces.is_empty() and start < result.next
    } else {
      result.pieces.is_empty() and result.next == start
    }
  }

  // The page has all the characters that were asked for, and no piece that starts after them.
  claim if succeeds and result.pieces.last() is some(last) {
    text[start..last.start].char_count() < count
      and (count <= text[start..result.next].char_count() or result.next == text.size)
  }

  // It never needs room for more glyphs than that.
  claim if succeeds { result.pieces.size <= count }

  // These are the same as `shape`'s claims about each piece.
  claim if succeeds { can_be_cut(result.pieces, text) }
  claim if succeeds { @are_winners(result.pieces, text, direction) }
  claim if succeeds { have_font_glyphs(result.pieces, text, font) }
  claim if succeeds { @are_allowed(result.pieces, text, direction) }

  check_font_at_build_time<E>()
  if not text.is_boundary(start) { fail PageRefusal.bad_start }
  if count < 0 { fail PageRefusal.bad_count }

  stop = start + text[start..].first_chars(count).size
  pieces = shaping.shape(@book, text, start, stop, direction, font)
  proof {
    pieces_follow_rules(self, pieces, text, direction, start)
    page_has_its_count(pieces, text, start, stop, count)
  }

  next = pieces.last()?.end else start
  Page { pieces, next }
}

// Returns the glyph of the rule for exactly this sequence and scope, if one is in force.
pub fn Table.get(self, sequence: Str, scope: Scope) -> Glyph? {
  claim result == @rule(sequence, scope)
  claim never panics
  claim terminates

  @book.index.glyphs(sequence).get(scope)
}

// Returns the conditions of that rule, if it's in force. Their ranges are sorted, and any that
// overlapped or touched are joined.
pub fn Table.conditions(self, sequence: Str, scope: Scope) -> Conditions? {
  claim (result is none) == (@rule(sequence, scope) is none)
  claim if result is some(found) {
    found == @rule_conditions(sequence, scope) and model.are_tidy(found)
  }

  claim never panics
  claim terminates

  if @get(sequence, scope) is none { return none }
  @book.conditions_for(sequence, scope)
}

// Returns the rule that wins at the start of `text`, or none if no rule applies there.
pub fn Table.longest_match(self, text: Str, direction: Direction) -> Match? {
  claim result == @winner(text, direction)
  claim never panics
  claim terminates
  claim @is_best(result, text, 0, direction)

  // Without conditions, no longer rule is even in force.
  claim every size in (result?.size else 0) + 1..text.size + 1 {
    if @is_unconditional() and text.is_boundary(size) { not @has_rule(text[..size], direction) }
  }

  @match_at(text, 0, direction)
}

// Returns the rule that wins at byte `at` of `text`, with both of its neighbours counted. It's none
// if no rule applies there, or if no character starts there.
pub fn Table.match_at(self, text: Str, at: Int, direction: Direction) -> Match? {
  claim result == @winner_at(text, at, direction)
  claim never panics
  claim terminates
  claim if text.is_boundary(at) and at < text.size {
    @is_best(result, text, at, direction)
  } else {
    result is none
  }

  proof if text.is_boundary(at) { winner_is_best(self, text, at, direction) }
  @book.search(text, at, direction).best
}

// Returns how many lengths `longest_match` probes to find the rule that wins at the start of
// `text`, if that's vertical. `shape` settles most characters with no probe at all.
pub fn Table.probe_count(self, text: Str) -> Int {
  claim never panics
  claim terminates
  claim @are_few(result, text, 0, :vertical)

  // Without conditions, there's only one search.
  claim every n: Size {
    if @is_unconditional() and n >= 1 and model.are_within(@book.index.rules, n) {
      result <= 1 + (n - 1).bit_width()
    }
  }

  @probe_count_at(text, 0, :vertical)
}

// Returns how many lengths `match_at` probes, including in the searches that barred rules cause.
pub fn Table.probe_count_at(self, text: Str, at: Int, direction: Direction) -> Int {
  claim never panics
  claim terminates
  claim @are_few(result, text, at, direction)

  search = @book.search(text, at, direction)
  proof few_probes_were_made(self, search, text, at, direction)
  search.probes
}

// A text's pieces depend only on the rules in force, with their conditions, and not on the order in
// which they came and went. Despite its name, this is about `shape`, and not about a Page.
pub proof fn same_rules_give_same_page<Kind: TableKind>(
  a: Table<Kind>,
  b: Table<Kind>,
  text: Str,
  direction: Direction,
  font: fn(Char) -> Glyph,
) {
  require every sequence: Text {
    every scope: Scope {
      a.rule(sequence, scope) == b.rule(sequence, scope)
        and a.rule_conditions(sequence, scope) == b.rule_conditions(sequence, scope)
    }
  }

  claim if a.shape(text, direction, font) returns first
      and b.shape(text, direction, font) returns second {
    first == second
  } by {
    shaping.pieces_are_unique(
      a.shape(text, direction, font),
      a.book.in_force(),
      b.shape(text, direction, font),
      b.book.in_force(),
      text,
      direction,
    )
  }
}

// The glyph of a rule that's in force, as `get` returns it.
pub spec fn Table.rule(self, sequence: Str, scope: Scope) -> Glyph? {
  @book.index.rules.get((sequence, scope))
}

// A rule's conditions, as `conditions` returns them. They're empty if it isn't in force.
pub spec fn Table.rule_conditions(self, sequence: Str, scope: Scope) -> Conditions {
  model.conditions_of(@book.conditions, sequence, scope)
}

// Whether no rule in force has conditions.
pub spec fn Table.is_unconditional(self) -> Bool { @book.in_force().is_unconditional() }

// The rule that wins at the start of a text, as `longest_match` returns it.
pub spec fn Table.winner(self, text: Str, direction: Direction) -> Match? {
  @book.in_force().winner(text, 0, direction)
}

// The rule that wins at a byte of a text, as `match_at` returns it.
pub spec fn Table.winner_at(self, text: Str, at: Int, direction: Direction) -> Match? {
  // Without conditions, the text before that byte doesn't matter.
  claim if @is_unconditional() and text.size <= max_real_size and text.is_boundary(at) {
    result == @winner(text[at..], direction)
  } by {
    model.start_is_ignored(@book.in_force(), text, Size(at), direction)
  }

  @book.in_force().winner(text, at, direction)
}

// Whether `text[start..end]` has a rule in this scope that suits the direction and its neighbours.
pub spec fn Table.applies(
  self,
  text: Str,
  start: Int,
  end: Int,
  scope: Scope,
  direction: Direction,
) -> Bool {
  start < end
    and text.is_boundary(start)
    and text.is_boundary(end)
    and @rule(text[start..end], scope) is not none
    and (scope is :general or direction is :vertical)
    and are_met(@rule_conditions(text[start..end], scope), text, start, end)
}

pub trait TableKind { const takes_conditions: Bool }

// This keeps `add_when` on a GlyphTable from compiling.
trait TakesConditions: TableKind {}

pub type WithoutConditions {}
WithoutConditions is TableKind { takes_conditions = false }

pub type WithConditions {}
WithConditions is TableKind, TakesConditions { takes_conditions = true }

Refusal is Shown {
  fn text(self) -> Text {
    match self {
      :empty_sequence => "a rule needs at least one character"
      :conflict(glyph) => "that sequence already has glyph {glyph} in that scope"
    }
  }
}

ConditionalRefusal is Shown {
  fn text(self) -> Text {
    match self {
      :empty_sequence => "{Refusal.empty_sequence}"
      :backwards_range => "a range's first character can't come after its last"
      :empty_only => "an `only` condition needs at least one character"
      :conflict(glyph) => "{Refusal.conflict(glyph)}"
    }
  }
}

PageRefusal is Shown {
  fn text(self) -> Text {
    match self {
      :bad_start => "a page has to start where a character does, or at the text's end"
      :bad_count => "a page can't have a negative number of characters"
    }
  }
}
