// Why adding and removing markers keeps the tree in order.

part of markers

// Whether `path` has the entries that a search hits on its way to the last of them.
spec fn is_path(entries: [Entry], path: [Id]) -> Bool {
  opaque
  (every id in path { id < entries.size and entries[id].length > 0 }) and every n, id in path {
    if n == 0 {
      entries[id].length == 1
    } else {
      entries[path[n - 1]].sequence == parent_of(entries[id].sequence)
    }
  }
}

// Whether `parent` is the entry from which a search steps to `sequence`, or none for one character.
spec fn is_parent(entries: [Entry], parent: Id?, sequence: Str) -> Bool {
  sequence.size <= max_real_size and match parent {
    some(id) =>
      id < entries.size and entries[id].length > 0 and entries[id].sequence == parent_of(sequence)
    none => utf8.length(sequence) == 1
  }
}

// Whether a change has left the rules in force alone, along with the pairs and the screen.
spec fn Index.has_same_rules(self, before: Index) -> Bool {
  identical(@rules, before.rules)
    and identical(@pairs, before.pairs)
    and identical(@screen, before.screen)
}

// Whether the two entries are the same, apart from where they lead.
spec fn Entry.has_same_rules(self, other: Entry) -> Bool {
  @sequence == other.sequence
    and @length == other.length
    and @glyphs == other.glyphs
    and @horizontal == other.horizontal
    and @vertical == other.vertical
}

// Whether `entries` is `before` with a new leaf `id`, which its parent leads to.
spec fn has_new_leaf(entries: [Entry], before: [Entry], id: Id, parent: Id?, index: Int) -> Bool {
  id <= before.size
    and entries.size == max(before.size, id + 1)
    and (before.get(id)?.length else 0) == 0
    and entries[id].steps == 0
    and entries[id].children.ids().is_empty()
    and (every other, entry in before {
      other == id or (parent is some(above) and above == other) or identical(entries[other], entry)
    })
    and if parent is some(above) {
      above < before.size
        and above != id
        and 0 <= index <= before[above].children.ids().size
        and entries[above].has_same_rules(before[above])
        and entries[above].steps == before[above].steps | spec_step_to(entries[id].length)
        and entries[above].children.ids()
          == before[above].children.ids()[..index] + [id] + before[above].children.ids()[index..]
    }
}

// Whether the children before `index` are just those that sort before this length and sequence.
spec fn sorts_to(entries: [Entry], children: [Id], length: Int, sequence: Str, index: Int) -> Bool {
  0 <= index <= children.size and every n, child in children {
    child < entries.size and entries[child].precedes(length, sequence) == (n < index)
  }
}

proof fn leaf_keeps_tree(
  entries: [Entry],
  before: [Entry],
  ids: Ids,
  id: Id,
  parent: Id?,
  index: Int,
) {
  require have_ids(before, ids),
    is_tree(before, ids),
    has_new_leaf(entries, before, id, parent, index)

  spec leaf = entries[id]

  require leaf.length == utf8.length(leaf.sequence),
    leaf.length is not 0 | 2,
    not ids.has(leaf.sequence)
  require is_parent(before, parent, leaf.sequence)
  require if parent is some(above) { before[above].steps < largest_size }
  require if parent is some(above) {
    sorts_to(before, before[above].children.ids(), leaf.length, leaf.sequence, index)
  }

  spec now = ids.with_entry(leaf.sequence, id)
  claim have_ids(entries, now)
  claim have_parents(entries, now)
  claim have_children(entries)
  claim are_sorted(entries)
  claim have_steps(entries)

  if parent is some(above) {
    lengths.adding_leaves_others(before[above].steps, spec_step_to(leaf.length))
    prove entries[above].children.ids()[index] == id
    prove is_sorted(entries, entries[above].children.ids())
  }
}

// A new marker steps over no rule, unless its parent has a shorter step.
proof fn skips_no_rule(index: Index, sequence: Str, parent: Id?, direction: Direction) {
  require index.is_searchable(), is_parent(index.entries, parent, sequence)
  require utf8.length(sequence) is not 0 | 2, not index.ids.has(sequence)

  spec step = spec_step_to(Size(utf8.length(sequence)))

  require if parent is some(above) {
    index.entries[above].steps < largest_size and index.spec_steps_from(above) & (step - 1) == 0
  }

  claim best_for(index.rules, sequence, direction) is none

  if best_for(index.rules, sequence, direction) is some(found) {
    length = Size(utf8.length(sequence))
    reached = Size(parent_length(length))
    over = Size(utf8.rank(sequence, found.size))
    rule_is_marked(index, sequence, found.size, direction)
    utf8.beginning_is_unique(sequence, sequence)
    parent_is_beginning(sequence, length)
    utf8.ranks_are_ordered(sequence, parent_of(sequence).size, found.size)
    prove reached < over < length
    if parent is some(above) {
      prove entry_for(index.ids, sequence, reached) == above
        and index.entries[above].length == reached
      own = index.entries[above].steps
      if over == 2 {
        pair_is_stored(index, sequence, direction)
        utf8.first_chars_end(sequence)
        utf8.ranks_are_ordered(sequence, found.size, utf8.after(sequence, utf8.after(sequence, 0)))
        utf8.beginning_agrees(sequence, parent_of(sequence))
        prove reached == 1 and index.pairs.has_first(utf8.code(index.entries[above].sequence, 0))
        lengths.shorter_step_shows(index.spec_steps_from(above), 1, step)
      } else {
        way_is_marked(index, sequence, reached, over)
        lengths.adding_leaves_others(own, 1)
        lengths.shorter_step_shows(
          index.spec_steps_from(above),
          spec_longest_step(Size(over - reached)),
          step,
        )
      }
    }
  }
}

// An entry's steps, including any from a single character to a pair.
spec fn Index.spec_steps_from(self, id: Id) -> Size {
  require id < @entries.size, @entries[id].steps < largest_size

  entry = @entries[id]
  if entry.length == 1 and @pairs.has_first(utf8.code(entry.sequence, 0)) {
    Size(entry.steps | 1)
  } else {
    entry.steps
  }
}

// Whether `entries` is `before` without its leaf `id`, which was its parent's child at `index`.
spec fn has_lost_leaf(entries: [Entry], before: [Entry], id: Id, parent: Id?, index: Int) -> Bool {
  id < before.size
    and entries.size == before.size
    and before[id].length > 0
    and before[id].steps == 0
    and entries[id].length == 0
    and entries[id].sequence == ""
    and entries[id].steps == 0
    and entries[id].children.ids().is_empty()
    and (every other, entry in before {
      other == id or (parent is some(above) and above == other) or identical(entries[other], entry)
    })
    and if parent is some(above) {
      above < before.size
        and above != id
        and before[above].children.ids().get(index) == id
        and entries[above].has_same_rules(before[above])
        and entries[above].children.ids() == before[above].children.ids().without(index)
        and entries[above].steps
          == if has_child_of_length(before, entries[above].children.ids(), before[id].length) {
            Int(before[above].steps)
          } else {
            before[above].steps - spec_step_to(before[id].length)
          }
    }
}

spec fn has_child_of_length(entries: [Entry], children: [Id], length: Int) -> Bool {
  any child in children { entries.get(child)?.length == length }
}

// An entry is one of its parent's children, and sorts to its own place among them.
proof fn child_is_found(index: Index, id: Id, parent: Id, at: Int) {
  require index.is_linked(), id < index.entries.size, index.entries[id].length > 0

  spec entry = index.entries[id]

  require is_parent(index.entries, parent, entry.sequence)

  spec children = index.entries[parent].children.ids()

  require sorts_to(index.entries, children, entry.length, entry.sequence, at)

  claim children.get(at) == id
    and has_step(index.entries[parent].steps, spec_step_to(entry.length))
    and parent != id

  prove children.has(id) and is_sorted(index.entries, children)
}

proof fn lost_leaf_keeps_tree(
  entries: [Entry],
  before: [Entry],
  ids: Ids,
  id: Id,
  parent: Id?,
  index: Int,
) {
  require have_ids(before, ids),
    is_tree(before, ids),
    has_lost_leaf(entries, before, id, parent, index)

  spec leaf = before[id]

  require is_parent(before, parent, leaf.sequence)

  spec now = ids.without(leaf.sequence)
  claim have_ids(entries, now)
  claim have_parents(entries, now)
  claim have_children(entries)
  claim are_sorted(entries)
  claim have_steps(entries)

  prove every entry in before {
    entry.length <= 1 or parent_of(entry.sequence) != leaf.sequence
  }

  if parent is some(above) {
    children = before[above].children.ids()
    left = entries[above].children.ids()
    step = spec_step_to(leaf.length)
    prove is_sorted(before, children)
    prove every child in left { child != id and children.has(child) }
    prove every child in children { child == id or left.has(child) }
    prove every child in children {
      before[child].length == before[above].length + spec_step_to(before[child].length)
    }

    prove has_step(before[above].steps, step)
    prove every other: Size {
      if is_power_of_two(other) {
        has_step(Size(before[above].steps - step), other)
          == (has_step(before[above].steps, other) and other != step)
      }
    } by {
      lengths.removing_leaves_others(before[above].steps, step, other)
    }

    prove is_sorted(entries, left)
  }

  prove every entry in entries {
    every child in entry.children.ids() { child < before.size and child != id }
  }
}
