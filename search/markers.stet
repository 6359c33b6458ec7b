// Finds the longest rule by a binary search over one hash table for each length, as Waldvogel and
// others did for IP routes.
//
// A miss sends the search to shorter lengths, so each rule leaves a marker at the lengths that the
// search must hit on its way to that rule. A marker can lead to a rule that then doesn't match, so
// it also holds the best of the rules that the search stepped over. The search never backtracks.

import hint
import ./family { Family, Place }
import ./flat { FlatTable, Id }
import ./lengths { Length }
import ./pairs { Pair, Pairs }
import ./reader { Reader, Run, Span, max_exact_length, tag_of_char }
import ./rules { Direction, Glyph, Glyphs, Match, Scope }
import ./utf8

// What a probe finds for a sequence that has a rule, is a marker, or both. Pairs have no entries.
type Entry {
  // The sum of the steps that lead from here to another entry. The search tries no others.
  steps: Size = 0,
  // For each direction, the best rule that begins this sequence and is longer than its parent.
  // Shorter rules are left to the parent, so that changing one touches few entries.
  horizontal: Match? = none,
  vertical: Match? = none,
  sequence: Text = "",
  length: Size = 0,
  // The sequence's own rules, which a plain marker lacks.
  glyphs: Glyphs = Glyphs {},
  // The entries that are one step from here. They're sorted by length and then by sequence, so that
  // a change can find those that begin with a given sequence.
  children: Family = Family.new(),
}

// The ids of the entries of one length.
type Level { span: Span, ids: FlatTable }

pub type Index {
  // `levels[n - 1]` is for length n, except that `pairs` stands in for length 2.
  levels: List<Level> = [],
  pairs: Pairs = Pairs.new(),
  entries: List<Entry> = [],
  // The entries that are free to use again.
  unused: List<Id> = [],
}

pub data Search { best: Match? = none, probes: Int = 0 }

pub fn Index.new() -> Index { Index {} }

// Finds the rule that wins at byte `at` of the reader's text.
pub inline fn Index.search_at(self, edit reader: Reader, at: Size, direction: Direction) -> Search {
  text = reader.text
  if at >= text.size or (@levels.is_empty() and @pairs.is_empty()) { return Search {} }

  (first, end) = utf8.code_at(text, at)
  var run = Run.of_char(first, at, end), best: Match? = none, probes = 1, steps: Size = 0
  if @initial(first) is some(id) {
    best = @entries[id].best(direction)
    steps = @entries[id].steps
  }

  while steps > 0 {
    step = lengths.longest_step(steps)
    steps -= step
    longer = reader.extend(run, @level(run.length + step).span) else continue
    probes += 1
    entry = @entries[@probe(text, longer) else continue]
    run = longer
    steps = entry.steps
    best = entry.best(direction) else best
  }

  // The step to a pair is the shortest from length 1, so it comes last.
  if run.length == 1 and end < text.size and @pairs.any_begin_with(first) {
    (second, pair_end) = utf8.code_at(text, end)
    probes += 1
    best = @pairs.glyphs(Pair { first, second }).winner(pair_end - at, direction) else best
  }

  Search { best, probes }
}

// Finds the rule that wins at the start of `text`. It reads no further than the longest rule could.
pub fn Index.search(self, text: Str, direction: Direction) -> Search {
  var reader = Reader.new(text)
  @search_at(edit reader, 0, direction)
}

// Returns the entry for one character.
inline fn Index.initial(self, code: u32) -> Id? {
  (try @levels.first()).ids.get(tag_of_char(code), _ => true)
}

inline fn Index.probe(self, text: Str, run: Run) -> Id? {
  @level(run.length).ids.get(run.tag(), id => {
    run.length <= max_exact_length or @entries[id].sequence.bytes == text.bytes[run.start..run.end]
  })
}

// Returns the rules for exactly this sequence.
pub fn Index.glyphs(self, sequence: Str) -> Glyphs {
  if Pair.of(sequence) is some(pair) { return @pairs.glyphs(pair) }

  // A character has at most four bytes, so this spares reading a long text.
  if sequence.is_empty() or sequence.size > 4 * @levels.size { return Glyphs {} }

  run = Run.of(sequence)
  if run.length > @levels.size { return Glyphs {} }
  @entries[@probe(sequence, run) else return Glyphs {}].glyphs
}

// Returns whether any rule of several characters begins with this one.
pub fn Index.has_longer_rules(self, first: u32) -> Bool {
  @pairs.any_begin_with(first) or (@initial(first) is some(id) and @entries[id].steps != 0)
}

// Stores a rule and returns none, unless the sequence has one in that scope. Then it returns that
// glyph, and changes nothing.
pub fn Index.add(edit self, sequence: Str, scope: Scope, glyph: Glyph) -> Glyph? {
  require not sequence.is_empty()

  if Pair.of(sequence) is some(pair) { return @add_pair(sequence, pair, scope, glyph) }
  path = @make_path(sequence)
  existing = @entries[path[path.size - 1]].glyphs.get(scope)
  if existing is none { @set_glyph(sequence, path, scope, glyph) }
  existing
}

// The same, for a caller that knows which pair the sequence is.
pub inline fn Index.add_pair(
  edit self,
  sequence: Str,
  pair: Pair,
  scope: Scope,
  glyph: Glyph,
) -> Glyph? {
  existing = @pairs.add(pair, scope, glyph)
  if existing is none { @update_heirs_of_pair(sequence, pair) }
  existing
}

// Removes a rule that's stored, along with the markers that only it needed.
pub fn Index.remove(edit self, sequence: Str, scope: Scope) {
  require @glyphs(sequence).get(scope) is not none

  if Pair.of(sequence) is some(pair) {
    @pairs.remove(pair, scope)
    @update_heirs_of_pair(sequence, pair)
    return
  }

  var path = @make_path(sequence)
  @set_glyph(sequence, path, scope, none)
  while path.pop() is some(id) and not @entries[id].is_needed() { @remove_marker(id, path.last()) }
  while @levels.last()?.ids.size == 0 { _ = @levels.pop() }
  if @levels.is_empty() { (@entries, @unused) = ([], []) }
}

// Returns the entries that a search hits on its way to `sequence`, ending with that sequence's own.
// It adds a marker for each one that's missing.
fn Index.make_path(edit self, sequence: Str) -> List<Id> {
  length = sequence.char_count()
  while @levels.size < length {
    span = (@levels.last()?.span else Span.empty()).one_longer()
    @levels.push(Level { span, ids: FlatTable.new() })
  }

  var path = List<Id>(), run = Run.empty(0)
  while run.length < length {
    run = run.longer(sequence, lengths.step_toward(run.length, length))
      else panic("the characters were counted")
    path.push(@probe(sequence, run) else @add_marker(sequence[..run.end], run, path.last()))
  }

  path
}

// Adds an entry that has no rules of its own.
fn Index.add_marker(edit self, sequence: Str, run: Run, parent: Id?) -> Id {
  var marker = Entry { sequence, length: run.length }
  step = lengths.step_to(run.length)

  // Any rule that it steps over is reached by one of the parent's shorter steps.
  if parent is some(above) and (@steps_from(above) & (step - 1)) != 0 {
    marker.inherit(@bests(sequence), sequence.size, @entries[above].sequence.size)
  }

  id = @unused.pop() else Id(@entries.size)
  if id < @entries.size { @entries[id] = marker } else { @entries.push(marker) }
  @level(run.length).ids.insert(run.tag(), id)
  if parent is some(above) {
    place = @find_child(above, run.length, sequence)
    @entries[above].children.insert(place, id)
    @entries[above].steps |= step
  }

  id
}

// Returns an entry's steps, including any from a single character to a pair.
fn Index.steps_from(self, id: Id) -> Size {
  entry = @entries[id]
  entry.steps | Int(entry.length == 1 and @pairs.any_begin_with(utf8.code_at(entry.sequence, 0).0))
}

// Removes an entry that isn't needed. Its parent keeps the step if that leads to any other entry.
fn Index.remove_marker(edit self, id: Id, parent: Id?) {
  length = @entries[id].length
  if parent is some(above) {
    place = @find_child(above, length, @entries[id].sequence)
    @entries[above].children.remove(place)
    sibling = @entries[above].children.get(@find_child(above, length, ""))
    if sibling.map(other => @entries[other].length) != length {
      @entries[above].steps -= lengths.step_to(length)
    }
  }

  marker = replace(edit @entries[id], Entry {})
  @level(length).ids.remove(Run.of(marker.sequence).tag(), id)
  @unused.push(id)
}

// Returns the place among an entry's children that this length and sequence sort to.
fn Index.find_child(self, parent: Id, length: Size, sequence: Str) -> Place {
  @entries[parent].children.find(id => {
    child = @entries[id]
    child.length < length or (child.length == length and child.sequence < sequence)
  })
}

// Changes one of the rules for `sequence`, and updates every entry that could hold a copy of it.
fn Index.set_glyph(edit self, sequence: Str, path: [Id], scope: Scope, glyph: Glyph?) {
  id = path[path.size - 1]
  @entries[id].glyphs.set(scope, glyph)

  var bests = Bests.of(@entries[id].glyphs, sequence.size)
  if glyph is none {
    shorter = @bests(sequence.first_chars(@entries[id].length - 1))
    bests.horizontal = bests.horizontal else shorter.horizontal
    bests.vertical = bests.vertical else shorter.vertical
  }

  parent_size = if path.size == 1 { 0 } else { @entries[path[path.size - 2]].sequence.size }
  @entries[id].inherit(bests, sequence.size, parent_size)
  for ancestor in path[..path.size - 1] {
    @update_heirs(ancestor, sequence, @entries[id].length, bests)
  }
}

inline fn Index.update_heirs_of_pair(edit self, sequence: Str, pair: Pair) {
  ancestor = @initial(pair.first) else return
  hint.cold_path()
  @update_heirs(ancestor, sequence, 2, Bests.of(@pairs.glyphs(pair), sequence.size))
}

// Updates the children of `ancestor` that step over `sequence`, which has `length` characters.
fn Index.update_heirs(edit self, ancestor: Id, sequence: Str, length: Size, bests: Bests) {
  parent_size = @entries[ancestor].sequence.size
  var steps = @entries[ancestor].steps
  while steps > 0 {
    step = lengths.longest_step(steps)
    steps -= step
    heir_length = @entries[ancestor].length + step
    if heir_length <= length { break }

    var place = @find_child(ancestor, heir_length, sequence)
    while @entries[ancestor].children.get(place) is some(id) {
      edit heir = @entries[id]
      if heir.length != heir_length or not heir.sequence.starts_with(sequence) { break }
      heir.inherit(bests, sequence.size, parent_size)
      place = @entries[ancestor].children.next(place)
    }
  }
}

// The rules that win at the start of some text, in each direction.
data Bests { horizontal: Match?, vertical: Match? }

fn Bests.of(own: Glyphs, size: Size) -> Bests {
  Bests { horizontal: own.winner(size, :horizontal), vertical: own.winner(size, :vertical) }
}

fn Index.bests(self, text: Str) -> Bests {
  vertical = @search(text, :vertical).best
  horizontal = if vertical?.scope == Scope.vertical {
    @search(text, :horizontal).best
  } else {
    vertical
  }

  Bests { horizontal, vertical }
}

// Follows a change to the rules for the sequence's first `size` bytes. `bests` has to hold those
// rules, and if one was withdrawn, the shorter one that it hid.
fn Entry.inherit(edit self, bests: Bests, size: Size, parent_size: Size) {
  update(edit @horizontal, bests.horizontal, size, parent_size)
  update(edit @vertical, bests.vertical, size, parent_size)
}

inline fn update(edit held: Match?, best: Match?, changed_size: Size, parent_size: Size) {
  held_size = held?.size else 0
  best_size = best?.size else 0
  if held_size == changed_size or held_size < best_size {
    held = if best_size > parent_size { best } else { none }
  }
}

inline fn Index.level(self, length: Length) -> edit Level { @levels[length - 1] }

// An entry has to stay while it has a rule, or while a search passes through it to a longer one.
fn Entry.is_needed(self) -> Bool { @glyphs != Glyphs {} or @steps != 0 }

inline fn Entry.best(self, direction: Direction) -> Match? {
  match direction {
    :horizontal => @horizontal
    :vertical => @vertical
  }
}
