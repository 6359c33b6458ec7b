// Why the search finds the longest rule, in few probes.

part of markers

// The entry for a text's first `length` characters.
spec fn entry_for(ids: Ids, text: Str, length: Int) -> Id? {
  if 1 <= length <= utf8.length(text) { ids.get(utf8.beginning(text, length)) } else { none }
}

// The longest rule within a text's first `length` characters.
spec fn longest_in(rules: Rules, text: Str, length: Int, direction: Direction) -> Match? {
  longest(rules, text, utf8.beginning(text, length).size, direction)
}

// Whether a search that has hit `reached` can get to each longer entry that begins the text, by one
// of the `steps` that it has yet to try.
spec fn can_reach(ids: Ids, text: Str, reached: Size, steps: Size) -> Bool {
  opaque
  reached >= 1 and (reached == 1 or steps < spec_step_to(reached)) and every length: Size {
    if length > reached and entry_for(ids, text, length) is not none {
      is_on_way(reached, length) and has_step(steps, spec_longest_step(Size(length - reached)))
    }
  }
}

// The most probes that a search of this text takes.
pub spec fn Index.probe_limit(self, text: Str) -> Int {
  claim 0 <= result <= 64

  if text.size == 0 { return 0 }
  steps = if entry_for(@ids, text, 1) is some(id) and id < @entries.size {
    @entries[id].steps
  } else {
    0
  }

  1 + max(width(steps), Int(@pairs.has_first(utf8.code(text, 0))))
}

// The limit depends only on a text's first character.
pub proof fn beginning_takes_no_more(index: Index, text: Str, beginning: Str) {
  require text.size <= max_real_size, text.starts_with(beginning)
  claim index.probe_limit(beginning) <= index.probe_limit(text)

  if beginning.size > 0 { utf8.beginning_is_unique(text, utf8.beginning(beginning, 1)) }
}

// Each length on the way to an entry has one too, which has the next step.
proof fn way_is_marked(index: Index, text: Str, reached: Size, length: Size) {
  require text.size <= max_real_size
  require index.is_linked(), entry_for(index.ids, text, length) is not none
  require 1 <= reached < length, is_on_way(reached, length)
  decreases length
  claim entry_for(index.ids, text, reached) is some(id)
    and id < index.entries.size
    and has_step(index.entries[id].steps, spec_longest_step(Size(length - reached)))
  claim entry_for(index.ids, text, reached + spec_longest_step(Size(length - reached))) is not none

  parent = Size(parent_length(length))
  lengths.way_leads_through_parent(reached, length)
  parent_is_marked(index, text, length)
  if reached < parent { way_is_marked(index, text, reached, parent) }
}

proof fn parent_is_beginning(text: Str, length: Size) {
  require text.size <= max_real_size
  require 1 <= length <= utf8.length(text)
  claim parent_of(utf8.beginning(text, length)) == utf8.beginning(text, parent_length(length))

  utf8.beginnings_nest(text, parent_length(length), length)
}

proof fn parent_is_marked(index: Index, text: Str, length: Size) {
  require text.size <= max_real_size
  require index.is_linked(), entry_for(index.ids, text, length) is not none, length > 1
  claim entry_for(index.ids, text, parent_length(length)) is some(id)
    and id < index.entries.size
    and has_step(index.entries[id].steps, spec_step_to(length))

  parent_is_beginning(text, length)
}

// An entry's step leads to a child, which has the length that a search would expect.
proof fn step_has_child(index: Index, id: Size, step: Size) {
  require index.is_linked(), id < index.entries.size

  spec entry = index.entries[id]

  require is_power_of_two(step), has_step(entry.steps, step)

  claim any child in index.entries {
    child.length == entry.length + step
      and child.length > 2
      and spec_step_to(child.length) == step
      and child.length <= index.levels.size
  }

  if entry.children.ids()
        .first_where(child => index.entries.get(child)?.length == entry.length + step)
      is some(child) {
    prove parent_of(index.entries[child].sequence) == entry.sequence
  }
}

// Each of an entry's steps is shorter than the one that reached it, and none leads to a pair.
proof fn steps_are_short(index: Index, id: Id) {
  require index.is_linked(), id < index.entries.size

  spec entry = index.entries[id]
  claim if entry.length > 1 { entry.steps < spec_step_to(entry.length) }
  claim if entry.length == 1 { not has_step(entry.steps, 1) }
  claim entry.steps < largest_size
  claim entry.steps == 0 or entry.length + spec_longest_step(entry.steps) <= index.levels.size

  if has_step(entry.steps, 1) { step_has_child(index, id, 1) }
  if entry.steps > 0 {
    step = spec_longest_step(entry.steps)
    step_has_child(index, id, step)
  }
}

proof fn search_starts(index: Index, text: Str, direction: Direction) {
  require text.size <= max_real_size
  require index.is_searchable(), text.size > 0

  spec best = longest_in(index.rules, text, 1, direction)
  claim if entry_for(index.ids, text, 1) is some(id) {
    id < index.entries.size
      and can_reach(index.ids, text, 1, index.entries[id].steps)
      and index.entries[id].best(direction) == best
      and not has_step(index.entries[id].steps, 1)
  } else {
    can_reach(index.ids, text, 1, 0) and best is none
  }

  prove every length: Size {
    if length > 1 and entry_for(index.ids, text, length) is not none {
      entry_for(index.ids, text, 1) is some(id)
        and id < index.entries.size
        and has_step(index.entries[id].steps, spec_longest_step(Size(length - 1)))
    }
  } by {
    way_is_marked(index, text, 1, length)
  }

  if entry_for(index.ids, text, 1) is some(id) {
    best_is_held(index, text, 1, id, direction)
    steps_are_short(index, id)
  } else if best is some(found) {
    rule_is_marked(index, text, found.size, direction)
  }
}

proof fn search_misses(index: Index, text: Str, reached: Size, steps: Size) {
  require text.size <= max_real_size
  require index.is_linked(), can_reach(index.ids, text, reached, steps), steps > 0

  spec step = spec_longest_step(steps)
  claim if entry_for(index.ids, text, reached + step) is none {
    can_reach(index.ids, text, reached, Size(steps - step))
  }

  prove every length: Size {
    if length > reached
        and entry_for(index.ids, text, length) is not none
        and entry_for(index.ids, text, reached + step) is none {
      has_step(Size(steps - step), spec_longest_step(Size(length - reached)))
    }
  } by {
    way_is_marked(index, text, reached, length)
    lengths.removing_leaves_others(steps, step, spec_longest_step(Size(length - reached)))
  }
}

proof fn search_hits(
  index: Index,
  text: Str,
  reached: Size,
  steps: Size,
  id: Id,
  direction: Direction,
) {
  require text.size <= max_real_size
  require index.is_searchable(), can_reach(index.ids, text, reached, steps), steps > 0

  spec step = spec_longest_step(steps)

  require entry_for(index.ids, text, reached + step) == id, id < index.entries.size

  spec hit = Size(reached + step)
  spec entry = index.entries[id]
  claim can_reach(index.ids, text, hit, entry.steps) and entry.steps < step
  claim longest_in(index.rules, text, hit, direction)
    == (entry.best(direction) else longest_in(index.rules, text, reached, direction))

  lengths.step_is_last(reached, step)
  best_is_held(index, text, hit, id, direction)
  steps_are_short(index, id)
  prove every length: Size {
    if length > hit and entry_for(index.ids, text, length) is not none {
      is_on_way(hit, length) and has_step(entry.steps, spec_longest_step(Size(length - hit)))
    }
  } by {
    lengths.no_step_is_longer(steps, spec_longest_step(Size(length - reached)))
    way_is_marked(index, text, hit, length)
  }
}

// Once there are no steps left, the only longer rule that could match is a pair's.
proof fn search_ends(index: Index, text: Str, reached: Size, direction: Direction) {
  require text.size <= max_real_size
  require index.is_searchable(),
    can_reach(index.ids, text, reached, 0),
    reached <= utf8.length(text)

  spec best = longest_in(index.rules, text, reached, direction)
  spec pair = first_two(text)
  spec pair_size = Size(utf8.after(text, utf8.after(text, 0)))
  claim longest(index.rules, text, text.size, direction)
    == if reached == 1 and utf8.length(text) > 1 and index.pairs.has_first(pair.first) {
      index.pairs.stored(pair).spec_winner(pair_size, direction) else best
    } else {
      best
    }

  size = utf8.beginning(text, reached).size
  utf8.first_chars_end(text)
  prove every longer: Size {
    if longer > size and rule_at(index.rules, text, longer, direction) is not none {
      reached == 1 and longer == pair_size
    }
  } by {
    rule_is_marked(index, text, longer, direction)
    utf8.ranks_are_ordered(text, size, longer)
  }

  if reached == 1 and utf8.length(text) > 1 {
    pair_is_stored(index, text, direction)
    utf8.ranks_are_ordered(text, size, pair_size)
  }
}

proof fn pair_is_stored(index: Index, text: Str, direction: Direction) {
  require has_pairs(index.pairs, index.rules), utf8.length(text) > 1

  spec pair = first_two(text)
  spec size = Size(utf8.after(text, utf8.after(text, 0)))
  claim rule_at(index.rules, text, size, direction)
    == index.pairs.stored(pair).spec_winner(size, direction)
  claim index.pairs.has_first(pair.first) or rule_at(index.rules, text, size, direction) is none

  utf8.first_chars_end(text)
  utf8.beginning_agrees(text, text[..size])
}

// Any rule that matches is a pair's, or has an entry.
proof fn rule_is_marked(index: Index, text: Str, size: Size, direction: Direction) {
  require have_rules(index.entries, index.ids, index.rules),
    rule_at(index.rules, text, size, direction) is not none

  spec length = utf8.rank(text, size)
  claim text.is_boundary(size)
    and length <= utf8.length(text)
    and utf8.beginning(text, length).size == size
  claim length == 2 or entry_for(index.ids, text, length) is not none
}

// An entry has the longest rule so far, unless that was already known at its parent.
proof fn best_is_held(index: Index, text: Str, length: Size, id: Id, direction: Direction) {
  require index.is_searchable(), entry_for(index.ids, text, length) == id
  claim id < index.entries.size and index.entries[id].length == length
  claim longest_in(index.rules, text, length, direction)
    == (index.entries[id].best(direction)
      else longest_in(index.rules, text, parent_length(length), direction))
  claim length > 1 or longest_in(index.rules, text, 0, direction) is none

  sequence = utf8.beginning(text, length)
  prove index.entries[id].best(direction) == best_for(index.rules, sequence, direction)
  model.longest_is_local(index.rules, text, sequence, sequence.size, direction)
}

// A run at byte `at` covers a beginning of the rest of the text.
proof fn run_is_beginning(text: Str, at: Size, run: Run) {
  require run.is_in(text), run.start == at
  claim text[at..run.end] == utf8.beginning(text[at..], run.length)
    and run.length <= utf8.length(text[at..])

  run_is_sequence(run, text, text[at..run.end])
  utf8.beginning_is_unique(text[at..], text[at..run.end])
}

// An entry for a sequence is in its level, under its tag, and no other sequence's entry passes for
// it.
proof fn level_has_entry(index: Index, sequence: Str) {
  require index.is_linked()

  spec length = utf8.length(sequence)
  claim if length == 0 or length > index.levels.size {
    not index.ids.has(sequence)
  } else {
    every id: Id {
      (index.ids.get(sequence) == id)
        == (index.levels[length - 1].ids.tag_of(id) == tag_of_sequence(sequence)
          and (length <= max_exact_length or index.entries.get(id)?.sequence == sequence))
    }
  }

  if 1 <= length <= min(max_exact_length, index.levels.size) {
    prove every entry in index.entries {
      if entry.length == length and tag_of_sequence(entry.sequence) == tag_of_sequence(sequence) {
        entry.sequence == sequence
      }
    } by {
      short_tags_are_exact(entry.sequence, sequence)
    }
  }
}

proof fn first_level_has_entry(index: Index, text: Str) {
  require index.is_linked(), text.size > 0
  claim every id: Id {
    (entry_for(index.ids, text, 1) == id)
      == (index.levels.first() is some(level)
        and level.ids.tag_of(id) == tag_of_char(utf8.code(text, 0)))
  }

  run = Run.of_char(utf8.code(text, 0), 0, Size(utf8.after(text, 0)))
  run_is_sequence(run, text, utf8.beginning(text, 1))
  level_has_entry(index, utf8.beginning(text, 1))
}

// No entry is longer than the longest rule, since each leads to one.
proof fn entry_is_short(index: Index, id: Size, most: Size) {
  require index.is_valid(), model.are_within(index.rules, most), id < index.entries.size
  decreases max(index.levels.size - index.entries[id].length, 0)
  claim index.entries[id].length <= most

  own = index.entries[id]
  if own.steps > 0 {
    step_has_child(index, id, spec_longest_step(own.steps))
    if index.entries.find_where(child => child.length > own.length) is some(child) {
      entry_is_short(index, Size(child), most)
    }
  } else {
    utf8.length_counts_chars(own.sequence)
  }
}

pub proof fn probes_are_few(index: Index, text: Str, most: Size) {
  require index.is_valid(), model.are_within(index.rules, most), most >= 1
  claim index.probe_limit(text) <= 1 + (most - 1).bit_width()

  if entry_for(index.ids, text, 1) is some(id) and id < index.entries.size {
    steps = index.entries[id].steps
    if steps > 0 {
      step_has_child(index, id, spec_longest_step(steps))
      prove every child in 0..index.entries.size { index.entries[child].length <= most } by {
        entry_is_short(index, Size(child), most)
      }
    }
  }

  if index.pairs.has_first(utf8.code(text, 0)) {
    pair = index.pairs.one_with_first(utf8.code(text, 0))
    prove is_spelled(pair)
    prove every sequence: Text {
      if utf8.length(sequence) == 2 and first_two(sequence) == pair { most >= 2 }
    } by {
      utf8.length_counts_chars(sequence)
    }
  }
}
