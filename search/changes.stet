// Adds and removes rules, and keeps the markers and the screen up to date.
//
// Don't write a plain `require` in this file (PROOFS.md).

part of markers

// Stores a rule and returns none, unless the sequence has one in that scope. Then it returns that
// glyph, and changes nothing.
pub inline fn Index.add(edit self, sequence: Str, scope: Scope, glyph: Glyph) -> Glyph? {
  proved require not sequence.is_empty()
  proved require @is_valid()
  claim @is_valid() and result == (old @rules).get((sequence, scope))
  claim @screen.keeps_watching(old @screen, none)
  claim if result is none {
    identical(@rules, changed(old @rules, sequence, scope, glyph))
  } else {
    identical(self, old self)
  }

  proof { model.change_leaves_others(@rules, sequence, scope, glyph) }

  pair = Pair.of(sequence) else return @add_to_entry(sequence, scope, glyph)
  if @pairs.add(pair, scope, glyph) is some(existing) { return existing }
  proof pair_keeps_rules(self, old self, sequence, scope, glyph)
  @follow_pair(sequence, pair, proof_only(scope), proof_only(glyph))
  @screen.link(pair.first, pair.second, scope)
  prove is_screened(@screen, @rules)
  none
}

// Does the same for a sequence that isn't a pair.
fn Index.add_to_entry(edit self, sequence: Str, scope: Scope, glyph: Glyph) -> Glyph? {
  proved require not sequence.is_empty()
  proved require @is_valid(), utf8.length(sequence) != 2
  claim @is_valid() and result == (old @rules).get((sequence, scope))
  claim @screen.keeps_watching(old @screen, none)
  claim if result is none {
    identical(@rules, changed(old @rules, sequence, scope, glyph))
  } else {
    identical(self, old self)
  }

  proof {
    utf8.first_chars_end(sequence)
    model.change_leaves_others(@rules, sequence, scope, glyph)
  }

  path = @make_path(sequence)
  id = path[path.size - 1]
  prove @entries[id].glyphs == glyphs_of(@rules, sequence)
  if @entries[id].glyphs.get(scope) is some(existing) { return existing }
  @set_glyph(sequence, path, scope, glyph)
  prove @entries[id].glyphs == glyphs_of(@rules, sequence)

  (first, end) = utf8.code_at(sequence, 0)
  if end == sequence.size {
    @screen.set_single(first, @entries[id].glyphs)
    proof single_is_screened(@screen, old @screen, old @rules, sequence, scope, glyph)
  } else {
    @screen.link(first, utf8.code_at(sequence, end).0, scope)
  }

  none
}

// Removes a rule that's stored, along with the markers that only it needed.
pub fn Index.remove(edit self, sequence: Str, scope: Scope) {
  proved require not sequence.is_empty()
  proved require @is_valid(), @rules.has((sequence, scope))
  claim @is_valid() and identical(@rules, changed(old @rules, sequence, scope, none))
  claim @screen.keeps_watching(old @screen, none)

  proof {
    utf8.first_chars_end(sequence)
    model.change_leaves_others(@rules, sequence, scope, none)
  }

  if Pair.of(sequence) is some(pair) {
    @pairs.remove(pair, scope)
    proof pair_keeps_rules(self, old self, sequence, scope, none)
    @follow_pair(sequence, pair, proof_only(scope), proof_only(none))
  } else {
    @remove_from_entry(sequence, scope)
  }

  (first, end) = utf8.code_at(sequence, 0)
  if end == sequence.size {
    @screen.set_single(first, @glyphs(sequence))
    proof single_is_screened(@screen, old @screen, old @rules, sequence, scope, none)
  } else if not @has_longer_rules(first) {
    @screen.unlink(first)
  }
}

fn Index.remove_from_entry(edit self, sequence: Str, scope: Scope) {
  proved require @is_searchable(), are_needed(@entries, none), utf8.length(sequence) is not 0 | 2
  spec now = changed(old @rules, sequence, scope, none)
  claim @is_searchable() and are_needed(@entries, none)
  claim identical(@rules, now) and identical(@screen, old @screen)

  var path = @make_path(sequence)
  @set_glyph(sequence, path, scope, none)
  spec settled = self
  while path.last() is some(id) and not @entries[id].is_needed() {
    invariant @is_searchable() and @has_same_rules(settled)
    invariant is_path(@entries, path) and are_needed(@entries, path.last())

    prove every n in 0..path.size - 1 { path[n] != id } by {
      path_begins_last(@entries, @ids, path, n)
    }

    _ = path.pop()
    @remove_marker(id, path.last())
  }

  prove are_needed(@entries, none)
  while @levels.last()?.ids.size == 0 {
    invariant are_in_levels(@entries, @levels)

    proof flat.empty_has_no_ids(@levels[@levels.size - 1].ids)
    prove every id, entry in @entries { entry.length < @levels.size } by {
      prove @ids.get(entry.sequence) == Id(id)
    }

    _ = @levels.pop()
  }

  if @levels.is_empty() {
    prove every other: Text { not @ids.has(other) }
    (@entries, @unused) = ([], [])
  }
}

// Returns whether any rule of several characters begins with this one.
fn Index.has_longer_rules(self, first: u32) -> Bool {
  proved require @is_searchable()
  claim every sequence: Text {
    if utf8.length(sequence) > 1
        and utf8.code(sequence, 0) == first
        and glyphs_of(@rules, sequence) != Glyphs {} {
      result
    }
  } by {
    longer_rule_shows(self, sequence)
  }

  @pairs.any_begin_with(first) or (@initial(first) is some(id) and @entries[id].steps != 0)
}

// Records whether the screen has to leave a character to the search, whatever comes after it.
pub fn Index.set_watched(edit self, code: u32, is_watched: Bool) {
  proved require @is_valid(), utf8.is_code(code)
  claim @is_valid() and identical(@rules, old @rules)
  claim @screen.keeps_watching(old @screen, code) and if is_watched { @screen.is_watched(code) }

  @screen.set_watched(code, is_watched)
}

// Returns the entries that a search hits on its way to `sequence`, ending with that sequence's own.
// It adds a marker for each one that's missing.
fn Index.make_path(edit self, sequence: Str) -> List<Id> {
  proved require @is_searchable(), are_needed(@entries, none), utf8.length(sequence) is not 0 | 2
  claim @is_searchable() and @has_same_rules(old self) and are_needed(@entries, result.last())
  claim is_path(@entries, result)
    and result.last() is some(id)
    and @entries.get(id)?.sequence == sequence
  claim if (old @ids).has(sequence) { identical(self, old self) }

  // Only a text that a thorough test makes up can cause this panic (PROOFS.md).
  if sequence.is_empty() { panic("a rule's sequence isn't empty") }

  length = sequence.char_count()
  proof {
    utf8.length_counts_chars(sequence)
    utf8.beginning_is_unique(sequence, sequence)
    level_has_entry(self, sequence)
  }

  while @levels.size < length {
    invariant are_in_levels(@entries, @levels)
    invariant if (old @ids).has(sequence) { identical(@levels, old @levels) }

    span = (@levels.last()?.span else Span.empty()).one_longer()
    @levels.push(Level { span, ids: FlatTable.new() })
    proof flat.empty_has_no_ids(@levels[@levels.size - 1].ids)
  }

  var path = List<Id>(), run = Run.empty(0)
  while run.length < length {
    invariant @is_searchable() and @has_same_rules(old self) and are_needed(@entries, path.last())
    invariant length <= @levels.size
    invariant run.is_in(sequence) and run.start == 0 and is_on_way(run.length, length)
    invariant is_path(@entries, path) and path.is_empty() == (run.length == 0)
    invariant if path.last() is some(id) {
      @entries.get(id)?.sequence == utf8.beginning(sequence, run.length)
    }

    invariant if (old @ids).has(sequence) { identical(self, old self) }

    run = run.longer(sequence, lengths.step_toward(run.length, length))
      else panic("the characters were counted")
    proof {
      run_is_beginning(sequence, 0, run)
      run_is_sequence(run, sequence, sequence[..run.end])
      parent_is_beginning(sequence, run.length)
      lengths.pair_is_on_no_way(length)
      if @ids.has(sequence) and run.length < length {
        way_is_marked(self, sequence, run.length, length)
      }

      if @ids.has(sequence[..run.end]) and run.length > 1 {
        parent_is_marked(self, sequence, run.length)
      }
    }

    prove is_parent(@entries, path.last(), sequence[..run.end])
    path.push(@probe(sequence, run) else @add_marker(sequence[..run.end], run, path.last()))
  }

  path
}

// Adds an entry that has no rules of its own.
fn Index.add_marker(edit self, sequence: Str, run: Run, parent: Id?) -> Id {
  proved require @is_searchable(), are_needed(@entries, parent), not @ids.has(sequence)
  proved require run.length == utf8.length(sequence),
    run.length is not 0 | 2,
    spec_tag_of(run.fingerprint) == tag_of_sequence(sequence)
  proved require is_parent(@entries, parent, sequence)
  claim @levels.size == old @levels.size
  claim @is_searchable() and @has_same_rules(old self) and are_needed(@entries, result)
  claim @entries.get(result)?.sequence == sequence and @entries[result].length > 0
  claim every id, entry in old @entries {
    entry.length == 0 or @entries.get(id) is some(kept) and kept.has_same_rules(entry)
  }

  var marker = Entry { sequence, length: run.length }
  step = lengths.step_to(run.length)
  proof if parent is some(above) { steps_are_short(self, above) }

  // Any rule that it steps over is reached by one of the parent's shorter steps.
  if parent is some(above) and (@steps_from(above) & (step - 1)) != 0 {
    marker.inherit(@bests(sequence), sequence.size, @entries[above].sequence.size)
  } else {
    proof {
      skips_no_rule(self, sequence, parent, :horizontal)
      skips_no_rule(self, sequence, parent, :vertical)
    }
  }

  prove marker.horizontal == best_for(@rules, sequence, :horizontal)
    and marker.vertical == best_for(@rules, sequence, :vertical)
  id = @unused.pop() else Id(@entries.size)
  prove (@entries.get(id)?.length else 0) == 0 and id <= @entries.size
  spec var index = 0
  if parent is some(above) {
    place = @find_child(above, run.length, sequence)
    spec index = @entries[above].children.index_of(place)
    @entries[above].children.insert(place, id)
    @entries[above].steps |= step
  }

  if id < @entries.size { @entries[id] = marker } else { @entries.push(marker) }
  @level(run.length).ids.insert(run.tag(), id)
  @ids = proof_only(@ids.with_entry(sequence, id))
  prove has_new_leaf(@entries, old @entries, id, parent, index)
  proof leaf_keeps_tree(@entries, old @entries, old @ids, id, parent, index)
  prove are_free(@entries, @unused)
  prove are_in_levels(@entries, @levels)
  prove have_rules(@entries, @ids, @rules)
  prove have_bests(@entries, @rules)
  id
}

// Returns an entry's steps, including any from a single character to a pair.
fn Index.steps_from(self, id: Id) -> Size {
  proved require have_ids(@entries, @ids), id < @entries.size, @entries[id].steps < largest_size
  claim result == @spec_steps_from(id)

  entry = @entries[id]
  entry.steps | Int(entry.length == 1 and @pairs.any_begin_with(utf8.code_at(entry.sequence, 0).0))
}

// Removes an entry that isn't needed. Its parent keeps the step if that leads to any other entry.
fn Index.remove_marker(edit self, id: Id, parent: Id?) {
  proved require @is_searchable(), are_needed(@entries, id), id < @entries.size
  proved require @entries[id].length > 0,
    not @entries[id].spec_is_needed(),
    is_parent(@entries, parent, @entries[id].sequence)
  claim @is_searchable() and @has_same_rules(old self) and are_needed(@entries, parent)
  claim every other, entry in old @entries {
    other == id or @entries.get(other) is some(kept) and kept.has_same_rules(entry)
  }

  length = @entries[id].length
  spec var index = 0
  if parent is some(above) {
    place = @find_child(above, length, @entries[id].sequence)
    spec index = @entries[above].children.index_of(place)
    proof child_is_found(self, id, above, index)
    @entries[above].children.remove(place)
    sibling = @entries[above].children.get(@find_child(above, length, ""))
    prove (sibling is some(other) and @entries.get(other)?.length == length)
      == has_child_of_length(old @entries, @entries[above].children.ids(), length)
    if sibling.map(other => @entries[other].length) != length {
      @entries[above].steps -= lengths.step_to(length)
    }
  }

  marker = replace(edit @entries[id], Entry {})
  @level(length).ids.remove(Run.of(marker.sequence).tag(), id)
  @unused.push(id)
  @ids = proof_only(@ids.without(marker.sequence))
  proof lost_leaf_keeps_tree(@entries, old @entries, old @ids, id, parent, index)
}

// Returns the place among an entry's children that this length and sequence sort to.
fn Index.find_child(self, parent: Id, length: Size, sequence: Str) -> Place {
  proved require parent < @entries.size, is_sorted(@entries, @entries[parent].children.ids())
  spec children = @entries[parent].children
  claim children.has_place(result)
  claim sorts_to(@entries, children.ids(), length, sequence, children.index_of(result))

  @entries[parent].children.find(id => {
    child = @entries[id]
    child.length < length or (child.length == length and child.sequence < sequence)
  })
}

// Changes one of the rules for `sequence`, and updates every entry that could hold a copy of it.
fn Index.set_glyph(edit self, sequence: Str, path: [Id], scope: Scope, glyph: Glyph?) {
  proved require @is_searchable(), is_path(@entries, path), are_needed(@entries, path.last())
  proved require path.last() is some(last) and @entries.get(last)?.sequence == sequence
  claim @is_searchable() and identical(@rules, changed(old @rules, sequence, scope, glyph))
  claim have_same_places(@entries, old @entries)
    and is_path(@entries, path)
    and identical(@screen, old @screen)
  claim are_needed(@entries, if glyph is none { path.last() } else { none })

  id = path[path.size - 1]
  length = @entries[id].length
  prove length == utf8.length(sequence)
    and length > 0
    and length != 2
    and @entries[id].glyphs == glyphs_of(@rules, sequence)
  var own = @entries[id].glyphs
  own.set(scope, glyph)
  var bests = Bests.of(own, sequence.size)
  proof {
    utf8.length_counts_chars(sequence)
    own_rules_stand(@rules, sequence, scope, glyph, :horizontal)
    own_rules_stand(@rules, sequence, scope, glyph, :vertical)
  }

  if glyph is none {
    beginning = sequence.first_chars(length - 1)
    shorter = @bests(beginning)
    bests.horizontal = bests.horizontal else shorter.horizontal
    bests.vertical = bests.vertical else shorter.vertical
    proof {
      own_or_shorter(@rules, sequence, scope, glyph, beginning, :horizontal)
      own_or_shorter(@rules, sequence, scope, glyph, beginning, :vertical)
    }
  }

  prove bests.stand_for(@rules, changed(@rules, sequence, scope, glyph), sequence)
  parent_size = if path.size == 1 { 0 } else { @entries[path[path.size - 2]].sequence.size }
  @entries[id].glyphs = own
  @entries[id].inherit(bests, sequence.size, parent_size)
  spec with_own = @entries
  proof places_keep_links(self, old self)
  for n, ancestor in path[..path.size - 1] {
    invariant have_same_places(@entries, old @entries) and @is_linked()
    invariant path[n] < with_own.size
      and have_followed(@entries, with_own, sequence, bests, 0, with_own[path[n]].length)

    proof {
      path_begins_last(old @entries, @ids, path, n)
      path_begins_last(old @entries, @ids, path, n + 1)
      heirs_hang_from_path(with_own, sequence, with_own[path[n + 1]].length)
    }

    @update_heirs(ancestor, sequence, length, bests)
  }

  proof {
    prove every other, entry in old @entries { (entry.sequence == sequence) == (other == id) }
    change_is_followed(@entries, old @entries, @ids, @rules, sequence, scope, glyph, bests)
    model.change_leaves_others(@rules, sequence, scope, glyph)
  }

  @rules = proof_only(changed(@rules, sequence, scope, glyph))
}

// Follows a change that `pairs` has made to one of a pair's rules.
inline fn Index.follow_pair(
  edit self,
  sequence: Str,
  pair: Pair,
  scope: ProofOnly<Scope>,
  glyph: ProofOnly<Glyph?>,
) {
  spec now = changed(old @rules, sequence, scope, glyph)
  proved require @is_linked(), have_bests(@entries, @rules), are_needed(@entries, none)
  proved require utf8.length(sequence) == 2,
    pair == first_two(sequence),
    has_pairs(@pairs, now),
    have_rules(@entries, @ids, now)
  claim @is_searchable()
    and are_needed(@entries, none)
    and identical(@rules, now)
    and identical(@screen, old @screen)

  proof {
    own_rules_stand(@rules, sequence, scope, glyph, :horizontal)
    own_rules_stand(@rules, sequence, scope, glyph, :vertical)
  }

  spec bests = Bests.of(@pairs.stored(pair), sequence.size)
  if @initial(pair.first) is some(ancestor) {
    @update_heirs(ancestor, sequence, 2, Bests.of(@pairs.glyphs(pair), sequence.size))
  } else {
    proof heirs_need_initial(self, sequence)
  }

  proof change_is_followed(@entries, old @entries, @ids, @rules, sequence, scope, glyph, bests)
  @rules = proof_only(changed(@rules, sequence, scope, glyph))
}

// Updates the children of `ancestor` that step over `sequence`, which has `length` characters.
fn Index.update_heirs(edit self, ancestor: Id, sequence: Str, length: Size, bests: Bests) {
  proved require @is_linked(), length == utf8.length(sequence), ancestor < @entries.size
  proved require @entries[ancestor].length > 0, sequence.starts_with(@entries[ancestor].sequence)
  spec from = old @entries[ancestor].length
  claim have_followed(@entries, old @entries, sequence, bests, from, from + 1)
  claim have_same_places(@entries, old @entries) and @is_linked()

  spec children = @entries[ancestor].children.ids()
  proof heirs_are_children(self, ancestor, sequence)
  parent_size = @entries[ancestor].sequence.size
  var steps = @entries[ancestor].steps
  while steps > 0 {
    invariant every id, entry in old @entries {
      if entry.is_heir(sequence, from, from + 1)
          and not has_step(steps, spec_step_to(entry.length)) {
        @entries[id].has_followed(entry, sequence, bests)
      } else {
        identical(@entries[id], entry)
      }
    }

    spec untried = steps
    step = lengths.longest_step(steps)
    steps -= step
    heir_length = @entries[ancestor].length + step
    prove every entry in old @entries {
      if entry.is_heir(sequence, from, from + 1) {
        has_step(untried, spec_step_to(entry.length))
            == (entry.length == heir_length or has_step(steps, spec_step_to(entry.length)))
          and not (entry.length >= heir_length and has_step(steps, spec_step_to(entry.length)))
      }
    } by {
      lengths.removing_leaves_others(untried, step, spec_step_to(entry.length))
    }

    if heir_length <= length { break }

    prove is_sorted(@entries, children)
    var place = @find_child(ancestor, heir_length, sequence)
    spec family = @entries[ancestor].children
    spec first = family.index_of(place)
    prove sorts_to(old @entries, children, heir_length, sequence, first)

    // No heir sorts before the sequence, so none is missed by starting there.
    prove every entry in old @entries {
      if entry.sequence.starts_with(sequence) { not entry.sequence < sequence }
    }

    while @entries[ancestor].children.get(place) is some(id) {
      invariant have_same_places(@entries, old @entries)
        and family.has_place(place)
        and first <= family.index_of(place)
      invariant every other, entry in old @entries {
        if entry.is_heir(sequence, from, from + 1)
            and (not has_step(untried, spec_step_to(entry.length))
              or (entry.length == heir_length
                and any n in 0..family.index_of(place) { children[n] == other })) {
          @entries[other].has_followed(entry, sequence, bests)
        } else {
          identical(@entries[other], entry)
        }
      }

      spec index = family.index_of(place)
      prove children.get(index) == id and every n in 0..index { children[n] != id }
      edit heir = @entries[id]
      if heir.length != heir_length or not heir.sequence.starts_with(sequence) {
        prove every n in index..children.size {
          not ((old @entries)[children[n]].length == heir_length
            and (old @entries)[children[n]].sequence.starts_with(sequence))
        } by {
          heirs_sort_together(
            sequence,
            (old @entries)[id].sequence,
            (old @entries)[children[n]].sequence,
          )
        }

        break
      }

      heir.inherit(bests, sequence.size, parent_size)
      place = @entries[ancestor].children.next(place)
    }
  }

  proof places_keep_links(self, old self)
}

// The rules that win at the start of some text, in each direction.
data Bests { horizontal: Match?, vertical: Match? }

fn Bests.of(own: Glyphs, size: Size) -> Bests {
  Bests { horizontal: own.winner(size, :horizontal), vertical: own.winner(size, :vertical) }
}

fn Index.bests(self, text: Str) -> Bests {
  proved require @is_searchable()
  claim result.horizontal == longest(@rules, text, text.size, :horizontal)
  claim result.vertical == longest(@rules, text, text.size, :vertical)

  proof model.general_wins_both_ways(@rules, text, text.size)
  vertical = @search(text, :vertical).best
  horizontal = if vertical?.scope == Scope.vertical {
    @search(text, :horizontal).best
  } else {
    vertical
  }

  Bests { horizontal, vertical }
}

// Follows a change to the rules for the sequence's first `size` bytes. `bests` has to hold those
// rules, and if one was withdrawn, the shorter one that it hid.
fn Entry.inherit(edit self, bests: Bests, size: Size, parent_size: Size) {
  update(edit @horizontal, bests.horizontal, size, parent_size)
  update(edit @vertical, bests.vertical, size, parent_size)
}

inline fn update(edit held: Match?, best: Match?, changed_size: Size, parent_size: Size) {
  held_size = held?.size else 0
  best_size = best?.size else 0
  if held_size == changed_size or held_size < best_size {
    held = if best_size > parent_size { best } else { none }
  }
}

// An entry has to stay while it has a rule, or while a search passes through it to a longer one.
fn Entry.is_needed(self) -> Bool { @glyphs != Glyphs {} or @steps != 0 }
