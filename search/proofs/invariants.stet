// What an Index keeps true. These aren't claims on the type, since its helpers are called partway
// through a change. Table claims `is_valid` of its own.

part of markers

// The id of each entry that's in use, by its sequence.
type Ids = SpecMap<Text, Id>

// What holds between changes.
pub spec fn Index.is_valid(self) -> Bool {
  @is_searchable() and are_needed(@entries, none) and is_screened(@screen, @rules)
}

// What a search depends on. It also holds while markers are being added or removed.
spec fn Index.is_searchable(self) -> Bool {
  @is_linked()
    and have_rules(@entries, @ids, @rules)
    and has_pairs(@pairs, @rules)
    and have_bests(@entries, @rules)
}

// Whether the hash tables and the tree lead to just the entries in use, whatever their rules are.
spec fn Index.is_linked(self) -> Bool {
  have_ids(@entries, @ids)
    and are_free(@entries, @unused)
    and are_in_levels(@entries, @levels)
    and is_tree(@entries, @ids)
}

// An entry that isn't in use has length 0.
spec fn have_ids(entries: [Entry], ids: Ids) -> Bool {
  opaque
  (every id, entry in entries {
    entry.length == utf8.length(entry.sequence)
      and entry.length != 2
      and if entry.length > 0 { ids.get(entry.sequence) is some(stored) and stored == id }
  })
    and every sequence: Text {
      if ids.get(sequence) is some(id) {
        id < entries.size and entries[id].length > 0 and entries[id].sequence == sequence
      }
    }
}

spec fn are_free(entries: [Entry], unused: [Id]) -> Bool {
  opaque
  every n, id in unused {
    id < entries.size and entries[id].length == 0 and every other in 0..n { unused[other] != id }
  }
}

spec fn are_in_levels(entries: [Entry], levels: [Level]) -> Bool {
  opaque
  (every entry in entries { entry.length <= levels.size }) and every n, level in levels {
    level.span.length == n + 1 and every id: Id {
      level.ids.tag_of(id)
        == if id < entries.size and entries[id].length == n + 1 {
          tag_of_sequence(entries[id].sequence)
        } else {
          0
        }
    }
  }
}

// The sequence from which a search steps to this one. It's empty for a single character.
spec fn parent_of(sequence: Str) -> Str {
  opaque

  require sequence.size <= max_real_size

  spec length = utf8.length(sequence)
  claim sequence.starts_with(result)
  claim if length > 0 {
    utf8.length(result) == parent_length(Size(length)) and result.size < sequence.size
  } by {
    utf8.beginning_is_unique(sequence, sequence)
    utf8.beginnings_nest(sequence, parent_length(Size(length)), length)
  }

  utf8.beginning(sequence, parent_length(Size(utf8.length(sequence))))
}

spec fn is_tree(entries: [Entry], ids: Ids) -> Bool {
  have_parents(entries, ids)
    and have_children(entries)
    and are_sorted(entries)
    and have_steps(entries)
}

// Each entry's parent is there, and leads to it.
spec fn have_parents(entries: [Entry], ids: Ids) -> Bool {
  opaque
  every id, entry in entries {
    if entry.length > 1 {
      ids.get(parent_of(entry.sequence)) is some(parent)
        and parent < entries.size
        and has_step(entries[parent].steps, spec_step_to(entry.length))
        and any child in entries[parent].children.ids() { child == id }
    }
  }
}

// An entry has no children but its own.
spec fn have_children(entries: [Entry]) -> Bool {
  opaque
  every entry in entries {
    every child in entry.children.ids() {
      child < entries.size
        and entries[child].length > 1
        and parent_of(entries[child].sequence) == entry.sequence
    }
  }
}

spec fn are_sorted(entries: [Entry]) -> Bool {
  opaque
  every entry in entries { is_sorted(entries, entry.children.ids()) }
}

spec fn is_sorted(entries: [Entry], children: [Id]) -> Bool {
  (every child in children { child < entries.size }) and every n, child in children {
    every other in 0..n {
      entries[children[other]].precedes(entries[child].length, entries[child].sequence)
    }
  }
}

spec fn Entry.precedes(self, length: Int, sequence: Str) -> Bool {
  @length < length or (@length == length and @sequence < sequence)
}

// Each step leads to a child.
spec fn have_steps(entries: [Entry]) -> Bool {
  opaque
  every entry in entries {
    every step: Size {
      if is_power_of_two(step) and has_step(entry.steps, step) {
        any child in entry.children.ids() { entries.get(child)?.length == entry.length + step }
      }
    }
  }
}

// The entries have just the rules in force, apart from those for pairs.
spec fn have_rules(entries: [Entry], ids: Ids, rules: Rules) -> Bool {
  opaque
  (every entry in entries {
    entry.length == 0 or entry.glyphs == glyphs_of(rules, entry.sequence)
  })
    and every sequence: Text {
      glyphs_of(rules, sequence) == Glyphs {} or utf8.length(sequence) == 2 or ids.has(sequence)
    }
}

spec fn has_pairs(pairs: Pairs, rules: Rules) -> Bool {
  opaque
  (every sequence: Text {
    if utf8.length(sequence) == 2 {
      pairs.stored(first_two(sequence)) == glyphs_of(rules, sequence)
    }
  })
    and every pair: Pair {
      if pair.is_valid() and pairs.stored(pair) != Glyphs {} { is_spelled(pair) }
    }
}

spec fn is_spelled(pair: Pair) -> Bool {
  opaque
  any sequence: Text { utf8.length(sequence) == 2 and first_two(sequence) == pair }
}

// Each entry holds the longest rule that begins it, if that's longer than its parent.
spec fn have_bests(entries: [Entry], rules: Rules) -> Bool {
  opaque
  every entry in entries {
    if entry.length > 0 {
      entry.horizontal == best_for(rules, entry.sequence, :horizontal)
        and entry.vertical == best_for(rules, entry.sequence, :vertical)
    }
  }
}

spec fn best_for(rules: Rules, sequence: Str, direction: Direction) -> Match? {
  beyond(longest(rules, sequence, sequence.size, direction), parent_of(sequence).size)
}

spec fn Entry.spec_is_needed(self) -> Bool { @glyphs != Glyphs {} or @steps != 0 }

// No marker is left over, apart from a `spare` one that a change is working on.
spec fn are_needed(entries: [Entry], spare: Id?) -> Bool {
  opaque
  every id, entry in entries {
    entry.length == 0 or entry.spec_is_needed() or (spare is some(other) and other == id)
  }
}

// The screen's copy of each single character's rules is current, and it links the first two
// characters of each longer rule.
pub spec fn is_screened(screen: Screen, rules: Rules) -> Bool {
  opaque
  every sequence: Text {
    own = glyphs_of(rules, sequence)
    Pair { first, second } = first_two(sequence)
    (if utf8.length(sequence) == 1 { screen.knows(first, own) })
      and if utf8.length(sequence) > 1 {
        (own.general is none or screen.is_linked(first, second, :horizontal))
          and (own == Glyphs {} or screen.is_linked(first, second, :vertical))
      }
  }
}
