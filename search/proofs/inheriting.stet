// Why a change to one rule reaches each entry that holds a copy of it, and the screen.

part of markers

// What `update` leaves.
spec fn updated(held: Match?, best: Match?, changed_size: Int, parent_size: Int) -> Match? {
  if size_of(held) == changed_size or size_of(held) < size_of(best) {
    beyond(best, parent_size)
  } else {
    held
  }
}

// Whether this entry is `before`, once it has followed a change to the rules for `sequence`.
spec fn Entry.has_followed(self, before: Entry, sequence: Str, bests: Bests) -> Bool {
  before.sequence.size <= max_real_size
    and @has_same_place(before)
    and @glyphs == before.glyphs
    and @horizontal == updated(
      before.horizontal,
      bests.horizontal,
      sequence.size,
      parent_of(before.sequence).size,
    )
    and @vertical
      == updated(before.vertical, bests.vertical, sequence.size, parent_of(before.sequence).size)
}

spec fn Entry.has_same_place(self, other: Entry) -> Bool {
  @sequence == other.sequence
    and @length == other.length
    and @steps == other.steps
    and identical(@children, other.children)
}

spec fn have_same_places(entries: [Entry], before: [Entry]) -> Bool {
  entries.size == before.size and every id, entry in entries { entry.has_same_place(before[id]) }
}

// Whether this entry is longer than `sequence` and begins with it, and its parent's length is in a
// range.
spec fn Entry.is_heir(self, sequence: Str, from: Int, to: Int) -> Bool {
  @length > utf8.length(sequence)
    and @sequence.starts_with(sequence)
    and from <= parent_length(@length) < to
}

// Whether those heirs have followed a change, and nothing else has changed.
spec fn have_followed(
  entries: [Entry],
  before: [Entry],
  sequence: Str,
  bests: Bests,
  from: Int,
  to: Int,
) -> Bool {
  entries.size == before.size and every id, entry in before {
    if entry.is_heir(sequence, from, to) {
      entries[id].has_followed(entry, sequence, bests)
    } else {
      identical(entries[id], entry)
    }
  }
}

// Whether `best` says enough about a change from `rules` to `now` for `update` to follow it. The
// shorter rule that a withdrawal uncovers doesn't matter for a pair, whose heirs' parent has that.
spec fn stands_for(
  best: Match?,
  rules: Rules,
  now: Rules,
  sequence: Str,
  direction: Direction,
) -> Bool {
  sequence.size <= max_real_size
    and (best == longest(now, sequence, sequence.size, direction)
      or (best is none
        and rule_at(now, sequence, sequence.size, direction) is none
        and (utf8.length(sequence) == 2
          or rule_at(rules, sequence, sequence.size, direction) is none)))
}

spec fn Bests.stand_for(self, rules: Rules, now: Rules, sequence: Str) -> Bool {
  stands_for(@horizontal, rules, now, sequence, :horizontal)
    and stands_for(@vertical, rules, now, sequence, :vertical)
}

proof fn places_keep_links(index: Index, before: Index) {
  require before.is_linked(), have_same_places(index.entries, before.entries)
  require identical(index.ids, before.ids),
    index.unused == before.unused,
    identical(index.levels, before.levels)
  claim index.is_linked()
}

// What an entry for `text` should hold after a change to the rules for `sequence`.
proof fn update_is_right(
  rules: Rules,
  sequence: Str,
  scope: Scope,
  glyph: Glyph?,
  text: Str,
  best: Match?,
  direction: Direction,
) {
  require sequence.size <= max_real_size, text.size <= max_real_size
  require sequence.size > 0, text.size > 0

  spec now = changed(rules, sequence, scope, glyph)

  require stands_for(best, rules, now, sequence, direction)

  spec held = best_for(rules, text, direction)
  claim best_for(now, text, direction)
    == if text.starts_with(sequence)
        and parent_length(Size(utf8.length(text))) < utf8.length(sequence) {
          updated(held, best, sequence.size, parent_of(text).size)
        } else {
          held
        }

  model.change_is_local(rules, sequence, scope, glyph, text, direction)
  utf8.first_chars_end(text)
  utf8.first_chars_end(sequence)
  if text.starts_with(sequence) {
    parent = parent_of(text)
    utf8.beginning_agrees(text, sequence)
    utf8.beginning_agrees(text, parent)
    utf8.ranks_are_ordered(text, parent.size, sequence.size)
    model.longest_is_local(now, text, sequence, sequence.size, direction)
    model.longest_is_local(rules, text, sequence, sequence.size, direction)
    if utf8.length(sequence) == 2
        and longest(now, text, sequence.size, direction) is some(found)
        and found.size < sequence.size {
      utf8.beginning_is_unique(text, sequence)
      model.rule_is_sequence(now, text, found.size, direction)
      utf8.ranks_are_ordered(text, found.size, sequence.size)
      utf8.ranks_are_ordered(text, parent.size, found.size)
      prove found.size <= parent.size
    }
  }
}

// Once the sequence's own entry and its heirs have followed a change, every entry is right.
proof fn change_is_followed(
  entries: [Entry],
  before: [Entry],
  ids: Ids,
  rules: Rules,
  sequence: Str,
  scope: Scope,
  glyph: Glyph?,
  bests: Bests,
) {
  spec now = changed(rules, sequence, scope, glyph)

  require sequence.size > 0,
    have_ids(before, ids),
    have_bests(before, rules),
    bests.stand_for(rules, now, sequence)
  require have_same_places(entries, before),
    every id, entry in before {
      if entry.sequence == sequence or entry.is_heir(sequence, 0, utf8.length(sequence)) {
        entries[id].has_followed(Entry { ..entry, glyphs: entries[id].glyphs }, sequence, bests)
      } else {
        identical(entries[id], entry)
      }
    }

  claim have_bests(entries, now)

  prove every id, entry in before {
    if entry.length > 0 {
      entries[id].horizontal == best_for(now, entry.sequence, :horizontal)
        and entries[id].vertical == best_for(now, entry.sequence, :vertical)
    }
  } by {
    prove entry.length == utf8.length(entry.sequence)
    if entry.sequence.starts_with(sequence) {
      utf8.beginning_is_unique(entry.sequence, sequence)
      utf8.beginning_is_unique(entry.sequence, entry.sequence)
    }

    update_is_right(rules, sequence, scope, glyph, entry.sequence, bests.horizontal, :horizontal)
    update_is_right(rules, sequence, scope, glyph, entry.sequence, bests.vertical, :vertical)
  }
}

// The sequence's own rule is the best, or else the best of those that are a character shorter.
proof fn own_or_shorter(
  rules: Rules,
  sequence: Str,
  scope: Scope,
  glyph: Glyph?,
  shorter: Str,
  direction: Direction,
) {
  require sequence.size <= max_real_size
  require sequence.size > 0,
    sequence.starts_with(shorter),
    shorter.char_count() == utf8.length(sequence) - 1

  spec now = changed(rules, sequence, scope, glyph)
  claim longest(now, sequence, sequence.size, direction)
    == (rule_at(now, sequence, sequence.size, direction)
      else longest(rules, shorter, shorter.size, direction))

  utf8.length_counts_chars(shorter)
  model.change_is_local(rules, sequence, scope, glyph, sequence, direction)
  model.longest_is_local(rules, sequence, shorter, shorter.size, direction)
  prove every size: Size {
    if shorter.size < size < sequence.size { rule_at(now, sequence, size, direction) is none }
  } by {
    model.rule_is_sequence(now, sequence, size, direction)
    utf8.ranks_are_ordered(sequence, shorter.size, size)
  }
}

// What the sequence's own rules say about a change to them.
proof fn own_rules_stand(
  rules: Rules,
  sequence: Str,
  scope: Scope,
  glyph: Glyph?,
  direction: Direction,
) {
  require sequence.size <= max_real_size
  require sequence.size > 0

  spec now = changed(rules, sequence, scope, glyph)
  spec own =
    glyphs_of(rules, sequence).with_glyph(scope, glyph).spec_winner(sequence.size, direction)
  claim own == rule_at(now, sequence, sequence.size, direction)
  claim if glyph is not none or utf8.length(sequence) == 2 {
    stands_for(own, rules, now, sequence, direction)
  }
}

// Each entry on a path begins the last.
proof fn path_begins_last(entries: [Entry], ids: Ids, path: [Id], n: Int) {
  require have_ids(entries, ids), is_path(entries, path), 0 <= n < path.size
  decreases path.size - n
  claim path[n] < entries.size and path[path.size - 1] < entries.size
  claim entries[path[path.size - 1]].sequence.starts_with(entries[path[n]].sequence)
  claim entries[path[n]].length + path.size - 1 - n <= entries[path[path.size - 1]].length
  claim if n + 1 < path.size {
    path[n + 1] < entries.size
      and entries[path[n]].length == parent_length(entries[path[n + 1]].length)
  }

  if n + 1 < path.size { path_begins_last(entries, ids, path, n + 1) }
}

// No heir has a parent between two lengths that follow each other on the way to the sequence.
proof fn heirs_hang_from_path(entries: [Entry], sequence: Str, length: Size) {
  require 1 < length <= utf8.length(sequence)
  claim every entry in entries {
    not entry.is_heir(sequence, parent_length(length) + 1, length)
  } by {
    lengths.stepping_over(Size(utf8.length(sequence)), entry.length)
    lengths.way_leads_through_parent(Size(parent_length(entry.length)), length)
  }
}

// The heirs whose parent has an ancestor's length are that ancestor's children.
proof fn heirs_are_children(index: Index, ancestor: Id, sequence: Str) {
  require index.is_linked(), ancestor < index.entries.size

  spec parent = index.entries[ancestor]

  require parent.length > 0, sequence.starts_with(parent.sequence)

  claim every id, entry in index.entries {
    if entry.is_heir(sequence, parent.length, parent.length + 1) {
      has_step(parent.steps, spec_step_to(entry.length))
        and any child in parent.children.ids() { child == id }
    }
  } by {
    utf8.beginning_is_unique(entry.sequence, parent.sequence)
  }

  claim every child in parent.children.ids() {
    child < index.entries.size
      and index.entries[child].length > 1
      and parent_of(index.entries[child].sequence) == parent.sequence
      and parent_length(index.entries[child].length) == parent.length
  }

  claim is_sorted(index.entries, parent.children.ids())
}

// Without an entry for its first character, a sequence has no heirs.
proof fn heirs_need_initial(index: Index, sequence: Str) {
  require index.is_linked(), sequence.size > 0, entry_for(index.ids, sequence, 1) is none
  claim every entry in index.entries { not entry.is_heir(sequence, 0, 2) } by {
    utf8.beginning_is_unique(entry.sequence, utf8.beginning(sequence, 1))
  }
}

// The texts that begin with a sequence sort together, starting where it does.
proof fn heirs_sort_together(sequence: Str, earlier: Str, heir: Str) {
  require heir.starts_with(sequence)
  claim not heir < sequence
  claim if not earlier < sequence and earlier < heir { earlier.starts_with(sequence) }

  size = min(sequence.size, earlier.size)
  if earlier.bytes[..size] != sequence.bytes[..size] {
    // The byte that puts it before the sequence puts it before the heir too.
    less_before(earlier, sequence, size)
    less_before(earlier, heir, size)
  } else {
    less_past(earlier, sequence, size)
  }
}

proof fn pair_keeps_rules(index: Index, before: Index, sequence: Str, scope: Scope, glyph: Glyph?) {
  require sequence.size <= max_real_size
  require before.is_searchable(), utf8.length(sequence) == 2
  require index.pairs.follows(before.pairs, first_two(sequence), scope, glyph)

  spec now = changed(before.rules, sequence, scope, glyph)
  claim has_pairs(index.pairs, now) and have_rules(before.entries, before.ids, now)

  model.change_leaves_others(before.rules, sequence, scope, glyph)
  prove is_spelled(first_two(sequence))
  prove every other: Text {
    if utf8.length(other) == 2 and first_two(other) == first_two(sequence) { other == sequence }
  } by {
    utf8.codes_are_exact(other, sequence)
  }
}

// The screen stays right if it's told of a change to a single character's rules.
proof fn single_is_screened(
  screen: Screen,
  before: Screen,
  rules: Rules,
  sequence: Str,
  scope: Scope,
  glyph: Glyph?,
) {
  spec now = changed(rules, sequence, scope, glyph)
  spec code = utf8.code(sequence, 0)

  require is_screened(before, rules), utf8.length(sequence) == 1
  require screen.knows(code, glyphs_of(now, sequence)),
    screen.keeps_singles(before, code),
    screen.keeps_links(before, none)

  claim is_screened(screen, now)

  prove every other: Text {
    if utf8.length(other) == 1 and utf8.code(other, 0) == code { other == sequence }
  } by {
    utf8.codes_are_exact(other, sequence)
  }
}

// An entry with no steps is the only one that begins with its character.
proof fn longer_rule_shows(index: Index, sequence: Str) {
  require sequence.size <= max_real_size
  require index.is_searchable(),
    utf8.length(sequence) > 1,
    glyphs_of(index.rules, sequence) != Glyphs {}
  claim index.pairs.has_first(utf8.code(sequence, 0))
    or (entry_for(index.ids, sequence, 1) is some(id)
      and id < index.entries.size
      and index.entries[id].steps != 0)

  utf8.beginning_is_unique(sequence, sequence)
  if utf8.length(sequence) == 2 {
    pairs.stored_has_first(index.pairs, first_two(sequence))
  } else {
    way_is_marked(index, sequence, 1, Size(utf8.length(sequence)))
  }
}
