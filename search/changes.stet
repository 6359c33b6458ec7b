// Adds and removes rules, and keeps the markers and the screen up to date.

part of markers

// Stores a rule and returns none, unless the sequence has one in that scope. Then it returns that
// glyph, and changes nothing.
pub inline fn Index.add(edit self, sequence: Str, scope: Scope, glyph: Glyph) -> Glyph? {
  require not sequence.is_empty()

  pair = Pair.of(sequence) else return @add_to_entry(sequence, scope, glyph)
  if @pairs.add(pair, scope, glyph) is some(existing) { return existing }
  @update_heirs_of_pair(sequence, pair)
  @screen.link(pair.first, pair.second, scope)
  none
}

// Does the same for a sequence that isn't a pair.
fn Index.add_to_entry(edit self, sequence: Str, scope: Scope, glyph: Glyph) -> Glyph? {
  require not sequence.is_empty()

  path = @make_path(sequence)
  id = path[path.size - 1]
  if @entries[id].glyphs.get(scope) is some(existing) { return existing }
  @set_glyph(sequence, path, scope, glyph)

  (first, end) = utf8.code_at(sequence, 0)
  if end == sequence.size {
    @screen.set_single(first, @entries[id].glyphs)
  } else {
    @screen.link(first, utf8.code_at(sequence, end).0, scope)
  }

  none
}

// Removes a rule that's stored, along with the markers that only it needed.
pub fn Index.remove(edit self, sequence: Str, scope: Scope) {
  require not sequence.is_empty()
  proved require @glyphs(sequence).get(scope) is not none

  if Pair.of(sequence) is some(pair) {
    @pairs.remove(pair, scope)
    @update_heirs_of_pair(sequence, pair)
  } else {
    @remove_from_entry(sequence, scope)
  }

  (first, end) = utf8.code_at(sequence, 0)
  if end == sequence.size {
    @screen.set_single(first, @glyphs(sequence))
  } else if not @has_longer_rules(first) {
    @screen.unlink(first)
  }
}

fn Index.remove_from_entry(edit self, sequence: Str, scope: Scope) {
  var path = @make_path(sequence)
  @set_glyph(sequence, path, scope, none)
  while path.pop() is some(id) and not @entries[id].is_needed() { @remove_marker(id, path.last()) }
  while @levels.last()?.ids.size == 0 { _ = @levels.pop() }
  if @levels.is_empty() { (@entries, @unused) = ([], []) }
}

// Returns whether any rule of several characters begins with this one.
fn Index.has_longer_rules(self, first: u32) -> Bool {
  @pairs.any_begin_with(first) or (@initial(first) is some(id) and @entries[id].steps != 0)
}

// Returns the entries that a search hits on its way to `sequence`, ending with that sequence's own.
// It adds a marker for each one that's missing.
fn Index.make_path(edit self, sequence: Str) -> List<Id> {
  length = sequence.char_count()
  while @levels.size < length {
    span = (@levels.last()?.span else Span.empty()).one_longer()
    @levels.push(Level { span, ids: FlatTable.new() })
  }

  var path = List<Id>(), run = Run.empty(0)
  while run.length < length {
    run = run.longer(sequence, lengths.step_toward(run.length, length))
      else panic("the characters were counted")
    path.push(@probe(sequence, run) else @add_marker(sequence[..run.end], run, path.last()))
  }

  path
}

// Adds an entry that has no rules of its own.
fn Index.add_marker(edit self, sequence: Str, run: Run, parent: Id?) -> Id {
  var marker = Entry { sequence, length: run.length }
  step = lengths.step_to(run.length)

  // Any rule that it steps over is reached by one of the parent's shorter steps.
  if parent is some(above) and (@steps_from(above) & (step - 1)) != 0 {
    marker.inherit(@bests(sequence), sequence.size, @entries[above].sequence.size)
  }

  id = @unused.pop() else Id(@entries.size)
  if id < @entries.size { @entries[id] = marker } else { @entries.push(marker) }
  @level(run.length).ids.insert(run.tag(), id)
  if parent is some(above) {
    place = @find_child(above, run.length, sequence)
    @entries[above].children.insert(place, id)
    @entries[above].steps |= step
  }

  id
}

// Returns an entry's steps, including any from a single character to a pair.
fn Index.steps_from(self, id: Id) -> Size {
  entry = @entries[id]
  entry.steps | Int(entry.length == 1 and @pairs.any_begin_with(utf8.code_at(entry.sequence, 0).0))
}

// Removes an entry that isn't needed. Its parent keeps the step if that leads to any other entry.
fn Index.remove_marker(edit self, id: Id, parent: Id?) {
  length = @entries[id].length
  if parent is some(above) {
    place = @find_child(above, length, @entries[id].sequence)
    @entries[above].children.remove(place)
    sibling = @entries[above].children.get(@find_child(above, length, ""))
    if sibling.map(other => @entries[other].length) != length {
      @entries[above].steps -= lengths.step_to(length)
    }
  }

  marker = replace(edit @entries[id], Entry {})
  @level(length).ids.remove(Run.of(marker.sequence).tag(), id)
  @unused.push(id)
}

// Returns the place among an entry's children that this length and sequence sort to.
fn Index.find_child(self, parent: Id, length: Size, sequence: Str) -> Place {
  @entries[parent].children.find(id => {
    child = @entries[id]
    child.length < length or (child.length == length and child.sequence < sequence)
  })
}

// Changes one of the rules for `sequence`, and updates every entry that could hold a copy of it.
fn Index.set_glyph(edit self, sequence: Str, path: [Id], scope: Scope, glyph: Glyph?) {
  id = path[path.size - 1]
  @entries[id].glyphs.set(scope, glyph)

  var bests = Bests.of(@entries[id].glyphs, sequence.size)
  if glyph is none {
    shorter = @bests(sequence.first_chars(@entries[id].length - 1))
    bests.horizontal = bests.horizontal else shorter.horizontal
    bests.vertical = bests.vertical else shorter.vertical
  }

  parent_size = if path.size == 1 { 0 } else { @entries[path[path.size - 2]].sequence.size }
  @entries[id].inherit(bests, sequence.size, parent_size)
  for ancestor in path[..path.size - 1] {
    @update_heirs(ancestor, sequence, @entries[id].length, bests)
  }
}

inline fn Index.update_heirs_of_pair(edit self, sequence: Str, pair: Pair) {
  ancestor = @initial(pair.first) else return
  @update_heirs(ancestor, sequence, 2, Bests.of(@pairs.glyphs(pair), sequence.size))
}

// Updates the children of `ancestor` that step over `sequence`, which has `length` characters.
fn Index.update_heirs(edit self, ancestor: Id, sequence: Str, length: Size, bests: Bests) {
  parent_size = @entries[ancestor].sequence.size
  var steps = @entries[ancestor].steps
  while steps > 0 {
    step = lengths.longest_step(steps)
    steps -= step
    heir_length = @entries[ancestor].length + step
    if heir_length <= length { break }

    var place = @find_child(ancestor, heir_length, sequence)
    while @entries[ancestor].children.get(place) is some(id) {
      edit heir = @entries[id]
      if heir.length != heir_length or not heir.sequence.starts_with(sequence) { break }
      heir.inherit(bests, sequence.size, parent_size)
      place = @entries[ancestor].children.next(place)
    }
  }
}

// The rules that win at the start of some text, in each direction.
data Bests { horizontal: Match?, vertical: Match? }

fn Bests.of(own: Glyphs, size: Size) -> Bests {
  Bests { horizontal: own.winner(size, :horizontal), vertical: own.winner(size, :vertical) }
}

fn Index.bests(self, text: Str) -> Bests {
  vertical = @search(text, :vertical).best
  horizontal = if vertical?.scope == Scope.vertical {
    @search(text, :horizontal).best
  } else {
    vertical
  }

  Bests { horizontal, vertical }
}

// Follows a change to the rules for the sequence's first `size` bytes. `bests` has to hold those
// rules, and if one was withdrawn, the shorter one that it hid.
fn Entry.inherit(edit self, bests: Bests, size: Size, parent_size: Size) {
  update(edit @horizontal, bests.horizontal, size, parent_size)
  update(edit @vertical, bests.vertical, size, parent_size)
}

inline fn update(edit held: Match?, best: Match?, changed_size: Size, parent_size: Size) {
  held_size = held?.size else 0
  best_size = best?.size else 0
  if held_size == changed_size or held_size < best_size {
    held = if best_size > parent_size { best } else { none }
  }
}

// An entry has to stay while it has a rule, or while a search passes through it to a longer one.
fn Entry.is_needed(self) -> Bool { @glyphs != Glyphs {} or @steps != 0 }
