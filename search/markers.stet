// Finds the longest rule by a binary search over one hash table for each length, as Waldvogel and
// others did for IP routes.
//
// A miss sends the search to shorter lengths, so each rule leaves a marker at the lengths that the
// search must hit on its way to that rule. A marker can lead to a rule that then doesn't match, so
// it also holds the best of the rules that the search stepped over. The search never backtracks.

import sorted { SortedMap }
import ./flat { FlatTable, Key }
import ./reader { Reader, Run, Span }
import ./lengths { Length }
import ./rules { Direction, Glyph, Glyphs, Match, Scope }

// What a probe finds for a sequence that has a rule, is a marker, or both.
type Entry {
  // The sum of the steps that lead from here to another entry. The search tries no others.
  steps: Size = 0,
  // For each direction, the best rule that begins this sequence and is longer than its parent.
  // Shorter rules are left to the parent, so that changing one touches few entries.
  horizontal: Match? = none,
  vertical: Match? = none,
}

// The sequences of one length. `entries` and `glyphs` have the same keys.
type Level {
  span: Span,
  entries: FlatTable<Entry>,
  // Each sequence's own rules, which a plain marker lacks. Searches don't read this. It's sorted so
  // that a change can find the entries that begin with a given sequence.
  glyphs: SortedMap<Text, Glyphs>,
}

// `levels[n - 1]` is for length n.
pub type Index { levels: List<Level> = [] }

pub data Search { best: Match? = none, probes: Int = 0 }

pub fn Index.new() -> Index { Index {} }

// Finds the rule that wins at byte `at` of the reader's text.
pub inline fn Index.search_at(self, edit reader: Reader, at: Size, direction: Direction) -> Search {
  if @levels.is_empty() { return Search {} }
  var run = Run.empty(at).longer(reader.text, 1) else return Search {}

  // Most searches end at their first probe, which is faster outside the loop.
  first = @probe(reader.text, run) else return Search { probes: 1 }
  var best = first.best(direction), probes = 1, steps = first.steps
  while steps > 0 {
    step = lengths.longest_step(steps)
    steps -= step
    longer = reader.extend(run, @level(run.length + step).span) else continue
    probes += 1
    entry = @probe(reader.text, longer) else continue
    run = longer
    steps = entry.steps
    best = entry.best(direction) else best
  }

  Search { best, probes }
}

// Finds the rule that wins at the start of `text`. It reads no further than the longest rule could.
pub fn Index.search(self, text: Str, direction: Direction) -> Search {
  var reader = Reader.new(text)
  @search_at(edit reader, 0, direction)
}

inline fn Index.probe(self, text: Str, run: Run) -> read Entry? {
  @level(run.length).entries.get(Key { sequence: text[run.start..run.end], tag: run.tag() })
}

// Returns the rules for exactly this sequence.
pub fn Index.glyphs(self, sequence: Str) -> Glyphs {
  // A character has at most four bytes, so this spares counting the characters of a long text.
  if sequence.size > 4 * @levels.size { return Glyphs {} }

  level = @levels.get(sequence.char_count() - 1) else return Glyphs {}
  level.glyphs.get(sequence) else Glyphs {}
}

// Stores a rule, in place of any that the sequence has in that scope.
pub fn Index.put(edit self, sequence: Str, scope: Scope, glyph: Glyph) {
  require not sequence.is_empty()

  length = sequence.char_count()
  while @levels.size < length {
    span = (@levels.last()?.span else Span.empty()).one_longer()
    @levels.push(Level { span, entries: FlatTable.new(@levels.size + 1), glyphs: SortedMap.new() })
  }

  for stop in lengths.path_to(length) {
    prefix = sequence.first_chars(stop)
    if not @level(stop).glyphs.has(prefix) { @add_marker(prefix) }
  }

  @set_glyph(sequence, scope, glyph)
}

// Removes a rule that's stored, along with the markers that only it needed.
pub fn Index.remove(edit self, sequence: Str, scope: Scope) {
  require @glyphs(sequence).get(scope) is not none

  @set_glyph(sequence, scope, none)
  for stop in reverse lengths.path_to(sequence.char_count()) {
    prefix = sequence.first_chars(stop)
    if @is_needed(prefix) { break }
    @remove_marker(prefix)
  }

  while @levels.last()?.entries.size == 0 { _ = @levels.pop() }
}

// An entry has to stay while it has a rule, or while a search passes through it to a longer one.
fn Index.is_needed(self, sequence: Str) -> Bool {
  @glyphs(sequence) != Glyphs {} or @entry(sequence).steps != 0
}

// Adds an entry that has no rules of its own. Its parent has to be there already.
fn Index.add_marker(edit self, sequence: Str) {
  length = sequence.char_count()
  edit level = @level(length)
  level.entries.insert(Key.of(sequence), Entry {})
  _ = level.glyphs.put(sequence, Glyphs {})
  if length > 1 { @entry(parent_of(sequence)).steps |= lengths.step_to(length) }
  @refresh(sequence)
}

// Removes an entry that isn't needed. Its parent keeps the step if that leads to any other entry.
fn Index.remove_marker(edit self, sequence: Str) {
  length = sequence.char_count()
  edit level = @level(length)
  level.entries.remove(Key.of(sequence))
  _ = level.glyphs.remove(sequence)
  parent = parent_of(sequence)
  if length > 1 and not level.beginning_with(parent).any((_, _) => true) {
    @entry(parent).steps -= lengths.step_to(length)
  }
}

// Changes one of an entry's own rules, and updates every entry that could hold a copy of it.
fn Index.set_glyph(edit self, sequence: Str, scope: Scope, glyph: Glyph?) {
  length = sequence.char_count()
  edit own = @level(length).glyphs.get(sequence) else panic("the sequence has an entry")
  own.set(scope, glyph)
  @refresh(sequence)

  // Shorter entries have to go first, since `refresh` reads them.
  for longer in lengths.skipping(length, @levels.size) {
    heirs: List<Text> = @level(longer).beginning_with(sequence).map((heir, _) => heir)
    for heir in heirs { @refresh(heir) }
  }
}

// Works out an entry's best rules again. The shorter entries have to be up to date.
fn Index.refresh(edit self, sequence: Str) {
  own = @glyphs(sequence)
  horizontal = own.winner(sequence.size, :horizontal) else @stepped_over(sequence, :horizontal)
  vertical = own.winner(sequence.size, :vertical) else @stepped_over(sequence, :vertical)
  edit entry = @entry(sequence)
  entry.horizontal = horizontal
  entry.vertical = vertical
}

// Returns the best rule that lies between a sequence's parent and the sequence itself.
fn Index.stepped_over(self, sequence: Str, direction: Direction) -> Match? {
  best = try @search(sequence.first_chars(sequence.char_count() - 1), direction).best
  if best.size > parent_of(sequence).size { best } else { none }
}

inline fn Index.level(self, length: Length) -> edit Level { @levels[length - 1] }

fn Index.entry(self, sequence: Str) -> edit Entry {
  @level(sequence.char_count()).entries.get(Key.of(sequence))
    else panic("the sequence has an entry")
}

fn Level.beginning_with(self, prefix: Str) -> sorted.Iter<Text, Glyphs> {
  sorted.with_prefix(@glyphs.iter(), prefix)
}

inline fn Entry.best(self, direction: Direction) -> Match? {
  match direction {
    :horizontal => @horizontal
    :vertical => @vertical
  }
}

fn parent_of(sequence: Str) -> Str { sequence.first_chars(lengths.parent(sequence.char_count())) }
