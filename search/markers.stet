// Finds the longest rule by a binary search over one hash table for each length, as Waldvogel and
// others did for IP routes.
//
// A miss sends the search to shorter lengths, so each rule leaves a marker at the lengths that the
// search must hit on its way to that rule. A marker can lead to a rule that then doesn't match, so
// it also holds the best of the rules that the search stepped over. The search never backtracks.

part changes, proofs/invariants, proofs/searching, proofs/changing, proofs/inheriting

import ./family { Family, Place }
import ./flat { FlatTable, Id }
import ./lengths {
  Length, has_step, is_on_way, is_power_of_two, parent_length, spec_longest_step, spec_step_to,
  width,
}
import ./limits { largest_size, max_real_size }
import ./model { Rules, beyond, changed, glyphs_of, longest, rule_at, size_of }
import ./pairs { Pair, Pairs, first_two }
import ./reader {
  Reader, Run, Span, char_is_run, max_exact_length, run_is_sequence, short_tags_are_exact,
  spec_tag_of, tag_of_char, tag_of_sequence,
}
import ./rules { Direction, Glyph, Glyphs, Match, Scope }
import ./screen { Screen }
import ./utf8

// What a probe finds for a sequence that has a rule, is a marker, or both. Pairs have no entries.
type Entry {
  // The sum of the steps that lead from here to another entry. The search tries no others, apart
  // from the step to a pair.
  steps: Size = 0,
  // For each direction, the best rule that begins this sequence and is longer than its parent.
  // Shorter rules are left to the parent, so that changing one touches few entries.
  horizontal: Match? = none,
  vertical: Match? = none,
  sequence: Text = "",
  length: Size = 0,
  // The sequence's own rules, which a plain marker lacks.
  glyphs: Glyphs = Glyphs {},
  // The entries that are one step from here. They're sorted by length and then by sequence, so that
  // a change can find those that begin with a given sequence.
  children: Family = Family.new(),
}

// The ids of the entries of one length.
type Level { span: Span, ids: FlatTable }

pub type Index {
  // `levels[n - 1]` is for length n, except that `pairs` stands in for length 2.
  levels: List<Level> = [],
  pairs: Pairs = Pairs.new(),
  entries: List<Entry> = [],
  // The entries that are free to use again.
  unused: List<Id> = [],
  pub readonly screen: Screen = Screen.new(),
  // The rules in force. proofs/invariants.stet says how the other fields agree with them.
  pub readonly rules: ProofOnly<Rules> = proof_only(SpecMap<(Text, Scope), Glyph>()),
  // Which entry each sequence has.
  ids: ProofOnly<Ids> = proof_only(SpecMap<Text, Id>()),
}

pub data Search { best: Match? = none, probes: Int = 0 }

pub fn Index.new() -> Index {
  claim result.is_valid() and result.rules.is_empty()

  Index {}
}

// Finds the rule that wins at byte `at` of the reader's text.
pub inline fn Index.search_at(self, edit reader: Reader, at: Size, direction: Direction) -> Search {
  proved require @is_searchable(), reader.text.is_boundary(at), reader.position() <= at
  spec rest = (old reader).text[at..]
  claim result.best == longest(@rules, rest, rest.size, direction)
  claim 0 <= result.probes <= @probe_limit(rest)
  claim reader.text == old reader.text and reader.position() <= at

  text = reader.text
  if at >= text.size or (@levels.is_empty() and @pairs.is_empty()) { return Search {} }

  (first, end) = utf8.code_at(text, at)
  var run = Run.of_char(first, at, end), best: Match? = none, probes = 1, steps: Size = 0
  proof {
    utf8.part_agrees(text, at, rest)
    utf8.first_chars_end(rest)
    char_is_run(text, at)
    search_starts(self, rest, direction)
  }

  if @initial(first) is some(id) {
    proof steps_are_short(self, id)
    best = @entries[id].best(direction)
    steps = @entries[id].steps
  }

  while steps > 0 {
    invariant run.is_in(text) and run.start == at and 1 <= run.length <= utf8.length(rest)
    invariant best == longest_in(@rules, rest, run.length, direction)
    invariant can_reach(@ids, rest, run.length, steps)
    invariant steps == 0 or run.length + spec_longest_step(steps) <= @levels.size
    invariant probes + width(steps) <= @probe_limit(rest)
    invariant if run.length == 1 {
      not has_step(steps, 1) and (probes < @probe_limit(rest) or not @pairs.has_first(first))
    }

    spec untried = steps
    step = lengths.longest_step(steps)
    steps -= step
    proof {
      search_misses(self, rest, run.length, untried)
      lengths.trying_narrows(untried, steps)
    }

    prove if run.length + step <= @levels.size {
      @levels[run.length + step - 1].span.length == run.length + step
    }

    longer = reader.extend(run, @level(run.length + step).span) else continue
    probes += 1
    proof run_is_beginning(text, at, longer)
    id = @probe(text, longer) else continue
    entry = @entries[id]
    proof {
      search_hits(self, rest, run.length, untried, id, direction)
      steps_are_short(self, id)
    }

    run = longer
    steps = entry.steps
    best = entry.best(direction) else best
  }

  proof search_ends(self, rest, run.length, direction)

  // The step to a pair is the shortest from length 1, so it comes last.
  if run.length == 1 and end < text.size and @pairs.any_begin_with(first) {
    (second, pair_end) = utf8.code_at(text, end)
    probes += 1
    best = @pairs.glyphs(Pair { first, second }).winner(pair_end - at, direction) else best
  }

  Search { best, probes }
}

// Finds the rule that wins at the start of `text`. It reads no further than the longest rule could.
pub fn Index.search(self, text: Str, direction: Direction) -> Search {
  proved require @is_searchable()
  claim result.best == longest(@rules, text, text.size, direction)
  claim 0 <= result.probes <= @probe_limit(text)

  var reader = Reader.new(text)
  @search_at(edit reader, 0, direction)
}

// Returns the entry for one character.
inline fn Index.initial(self, code: u32) -> Id? {
  proved require @is_linked()
  claim every text: Text {
    if text.size > 0 and utf8.code(text, 0) == code { result == entry_for(@ids, text, 1) }
  } by {
    first_level_has_entry(self, text)
  }

  (try @levels.first()).ids.get(tag_of_char(code), _ => true)
}

inline fn Index.probe(self, text: Str, run: Run) -> Id? {
  proved require @is_linked(), run.is_in(text), 1 <= run.length <= @levels.size
  claim result == @ids.get(text[run.start..run.end])
  claim if result is some(id) { id < @entries.size }

  proof {
    run_is_sequence(run, text, text[run.start..run.end])
    level_has_entry(self, text[run.start..run.end])
  }

  @level(run.length).ids.get(run.tag(), id => {
    run.length <= max_exact_length or @entries[id].sequence.bytes == text.bytes[run.start..run.end]
  })
}

// Returns the rules for exactly this sequence.
pub fn Index.glyphs(self, sequence: Str) -> Glyphs {
  proved require @is_searchable()
  claim result == glyphs_of(@rules, sequence)

  proof {
    utf8.length_counts_chars(sequence)
    utf8.first_chars_end(sequence)
  }

  if Pair.of(sequence) is some(pair) { return @pairs.glyphs(pair) }

  // A character has at most four bytes, so this spares reading a long text.
  if sequence.is_empty() or sequence.size > 4 * @levels.size { return Glyphs {} }

  run = Run.of(sequence)
  if run.length > @levels.size { return Glyphs {} }
  @entries[@probe(sequence, run) else return Glyphs {}].glyphs
}

inline fn Index.level(self, length: Length) -> edit Level { @levels[length - 1] }

inline fn Entry.best(self, direction: Direction) -> Match? {
  match direction {
    :horizontal => @horizontal
    :vertical => @vertical
  }
}
