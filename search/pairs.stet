// The hash table for sequences of two characters, with their markers at length 1.
//
// Most of a house's rules are pairs, such as a kanji and a variation selector. No search goes on
// from a pair or steps over a rule to reach one, so a pair needs only its own glyphs, and its
// marker is just a count.

part proofs/pairs

import ./limits { max_real_size }
import ./rules { Glyph, Glyphs, Scope }
import ./probing {
  home, is_between, is_capacity, next, passes, scaling_keeps_capacity, spec_distance, spec_home,
}
import ./tally { Tally }
import ./utf8

const code_bits = 21
const vacant: u32 = 0
const min_capacity = 8

// Adding a pair takes little more time than moving one, so the slots grow in large steps.
const growth = 4

pub data Pair { first: u32, second: u32 }

// Whether both numbers are small enough to be code points, so that the pair's key is its own.
pub spec fn Pair.is_valid(self) -> Bool { max(@first, @second) < 1 << code_bits }

// A sequence's first two code points.
pub spec fn first_two(sequence: [u8]) -> Pair {
  Pair { first: utf8.code(sequence, 0), second: utf8.code(sequence, utf8.after(sequence, 0)) }
}

// Returns the code points of a sequence, if it has exactly two.
pub inline fn Pair.of(sequence: Str) -> Pair? {
  claim result == if utf8.length(sequence) == 2 { some(first_two(sequence)) } else { none }

  proof utf8.first_chars_end(sequence)
  if sequence.is_empty() { return none }
  (first, middle) = utf8.code_at(sequence, 0)
  if middle >= sequence.size { return none }
  (second, end) = utf8.code_at(sequence, middle)
  if end == sequence.size { Pair { first, second } } else { none }
}

// The first character is lowest, where `spread` scatters its neighbors most evenly.
inline fn Pair.key(self) -> u64 { u64(@second) * (1 << code_bits) + u64(@first) }

// A pair's rules, in 16 bytes. `bits` is its key, followed by a bit for each scope that has a rule.
// A glyph means nothing unless its bit is set.
data Row { bits: u64, general: Glyph, vertical: Glyph }

const has_general: u64 = 1
const has_vertical: u64 = 2

inline fn Row.new(pair: Pair, scope: Scope, glyph: Glyph) -> Row {
  proved require pair.is_valid()
  claim result.spec_key() == pair.spec_key() and result.first() == pair.first
  claim result.spec_glyphs() == Glyphs {}.with_glyph(scope, glyph)

  Row { bits: (pair.key() << 2) | scope_bit(scope), general: glyph, vertical: glyph }
}

inline fn Row.key(self) -> u64 { @bits >> 2 }

inline fn Row.glyphs(self) -> Glyphs {
  Glyphs {
    general: if (@bits & has_general) != 0 { @general } else { none },
    vertical: if (@bits & has_vertical) != 0 { @vertical } else { none },
  }
}

inline fn Row.set(edit self, scope: Scope, glyph: Glyph) {
  claim @spec_key() == (old self).spec_key()
    and @spec_glyphs() == (old self).spec_glyphs().with_glyph(scope, glyph)

  @bits |= scope_bit(scope)
  match scope {
    :general => @general = glyph
    :vertical => @vertical = glyph
  }
}

inline fn Row.clear(edit self, scope: Scope) {
  claim @spec_key() == (old self).spec_key()
    and @spec_glyphs() == (old self).spec_glyphs().with_glyph(scope, none)

  @bits &= ~scope_bit(scope)
}

inline fn scope_bit(scope: Scope) -> u64 {
  match scope {
    :general => has_general
    :vertical => has_vertical
  }
}

// It uses linear probing.
pub type Pairs {
  // A slot that isn't vacant has a place in `rows`, counting from 1.
  slots: List<u32> = [],
  rows: List<Row> = [],
  // How many pairs begin with each character.
  firsts: Tally = Tally.new(),
}
  // At least half of the slots are vacant, so every probe ends.
  claim is_capacity(@slots.size) and @rows.size * 2 <= @slots.size
  claim is_index(@slots, @rows, none)
  claim have_own_keys(@rows)
  claim every row in @rows {
    row.spec_glyphs() != Glyphs {} and row.spec_key() < 1 << (2 * code_bits)
  }
  claim every first: u32 {
    @firsts.count(first) == @rows.count(row => row.first() == first)
  }

// The rules that are stored for a pair.
pub spec fn Pairs.stored(self, pair: Pair) -> Glyphs {
  opaque
  glyphs_in(@rows, pair.spec_key())
}

// Whether any pair that's stored begins with this character.
pub spec fn Pairs.has_first(self, first: u32) -> Bool {
  opaque
  @rows.any(row => row.first() == first)
}

pub fn Pairs.new() -> Pairs {
  claim every pair: Pair { result.stored(pair) == Glyphs {} }

  Pairs {}
}

pub inline fn Pairs.is_empty(self) -> Bool {
  claim if result {
    every pair: Pair { @stored(pair) == Glyphs {} }
  }

  @rows.is_empty()
}

pub inline fn Pairs.any_begin_with(self, first: u32) -> Bool {
  claim result == @has_first(first)

  @firsts.has(first)
}

pub inline fn Pairs.glyphs(self, pair: Pair) -> Glyphs {
  claim result == @stored(pair)

  if @slots.is_empty() { return Glyphs {} }
  place = @slots[slot_for(@slots, @rows, pair.key())]
  if place == vacant { Glyphs {} } else { @rows[place - 1].glyphs() }
}

// Stores a rule and returns none, unless the pair has one in that scope. Then it returns that
// glyph.
pub inline fn Pairs.add(edit self, pair: Pair, scope: Scope, glyph: Glyph) -> Glyph? {
  proved require pair.is_valid()
  claim result == (old self).stored(pair).get(scope)
  claim if result is none {
    @follows(old self, pair, scope, glyph)
  } else {
    identical(self, old self)
  }

  proof keys_are_exact(pair)
  if @slots.is_empty() { resize(edit @slots, edit @rows, min_capacity) }
  slot = slot_for(@slots, @rows, pair.key())
  if @slots[slot] != vacant {
    place = @slots[slot]
    if @rows[place - 1].glyphs().get(scope) is some(existing) { return existing }
    @rows[place - 1].set(scope, glyph)
    proof row_changed(@slots, old @rows, @rows, place - 1)
    return none
  }

  spec slots_before = @slots
  @slots[slot] = u32(@rows.size + 1)
  @rows.push(Row.new(pair, scope, glyph))
  proof row_added(slots_before, @slots, old @rows, @rows, slot)
  @firsts.add(pair.first)
  if @rows.size * 2 > @slots.size { resize(edit @slots, edit @rows, @slots.size * growth) }
  none
}

// Removes a rule that's stored.
pub fn Pairs.remove(edit self, pair: Pair, scope: Scope) {
  proved require pair.is_valid(), @stored(pair).has_rule(scope)
  claim @follows(old self, pair, scope, none)

  proof keys_are_exact(pair)

  // Only a text that a thorough test makes up can cause this panic (PROOFS.md).
  if @glyphs(pair).get(scope) is none { panic("only a stored rule is removed") }

  slot = slot_for(@slots, @rows, pair.key())
  place = @slots[slot]
  @rows[place - 1].clear(scope)
  proof row_changed(@slots, old @rows, @rows, place - 1)
  if @rows[place - 1].glyphs() != Glyphs {} { return }

  remove_row(edit @slots, edit @rows, slot)
  @firsts.subtract(pair.first)
  proof scaling_keeps_capacity(@slots.size)
  if @rows.is_empty() {
    self = Pairs {}
  } else if @rows.size * 4 * growth <= @slots.size {
    @rows.shrink_to_fit()
    resize(edit @slots, edit @rows, @slots.size / growth)
  }
}

// Whether this is `before`, with just one of a pair's rules changed to `glyph`.
pub spec fn Pairs.follows(self, before: Pairs, pair: Pair, scope: Scope, glyph: Glyph?) -> Bool {
  @stored(pair) == before.stored(pair).with_glyph(scope, glyph) and every other: Pair {
    if other.is_valid() and other != pair { @stored(other) == before.stored(other) }
  }
}

// Returns the slot that has this key, or else the vacant one where it would go.
inline fn slot_for(slots: [u32], rows: [Row], key: u64) -> Size {
  proved require rows.size < slots.size, is_index(slots, rows, none), have_own_keys(rows)
  claim result < slots.size and is_full(slots, spec_home(key, slots.size), result)
  claim if slots[result] == vacant {
    every row in rows { row.spec_key() != key }
  } else {
    slots[result] <= rows.size and rows[slots[result] - 1].spec_key() == key
  }

  claim glyphs_in(rows, key)
    == if slots[result] == vacant { Glyphs {} } else { rows[slots[result] - 1].spec_glyphs() }

  var slot = home(key, slots.size)
  while slots[slot] != vacant and rows[slots[slot] - 1].key() != key {
    decreases spec_distance(slot, vacancy(slots), slots.size)
    invariant slot < slots.size
    invariant every passed, place in slots {
      if is_between(spec_home(key, slots.size), passed, slot) {
        place != vacant and rows[place - 1].spec_key() != key
      }
    }

    slot = next(slot, slots.size)
  }

  slot
}

// Removes a slot's row, and moves the last row into its place.
inline fn remove_row(edit slots: [u32], edit rows: List<Row>, slot: Size) {
  proved require is_index(slots, rows, none), have_own_keys(rows), rows.size < slots.size
  proved require slot < slots.size, slots[slot] != vacant
  spec removed = old rows[slots[slot] - 1]
  claim is_index(slots, rows, none) and have_own_keys(rows) and rows.size == old rows.size - 1
  claim every row in rows { row.spec_key() != removed.spec_key() and (old rows).has(row) }
  claim every key: u64 {
    glyphs_in(rows, key)
      == if key == removed.spec_key() { Glyphs {} } else { glyphs_in(old rows, key) }
  }

  claim every first: u32 {
    rows.count(row => row.first() == first)
      == (old rows).count(row => row.first() == first) - Int(removed.first() == first)
  }

  place = slots[slot]
  slots[slot_for(slots, rows, rows[rows.size - 1].key())] = place
  rows.swap_remove(place - 1)
  vacate(edit slots, rows, slot)
}

// A key whose probe passes through a vacant slot would be lost behind it, so those keys move back.
fn vacate(edit slots: [u32], rows: [Row], emptied: Size) {
  proved require emptied < slots.size, is_index(slots, rows, emptied), rows.size + 1 < slots.size
  claim is_index(slots, rows, none)

  spec stop = vacancy(slots)
  prove slots[stop] == vacant
  var gap = emptied, slot = next(gap, slots.size)
  while slots[slot] != vacant {
    decreases spec_distance(slot, stop, slots.size)
    invariant max(gap, slot) < slots.size and gap != slot and not is_between(gap, stop, slot)
    invariant slots[stop] == vacant and is_index(slots, rows, gap)
    invariant every kept, place in slots {
      if kept != gap and is_between(gap, kept, slot) {
        place != vacant
          and not is_between(spec_home(rows[place - 1].spec_key(), slots.size), gap, kept)
      }
    }

    if passes(home(rows[slots[slot] - 1].key(), slots.size), gap, slot, slots.size) {
      slots[gap] = slots[slot]
      gap = slot
    }

    slot = next(slot, slots.size)
  }

  slots[gap] = vacant
}

fn resize(edit slots: List<u32>, edit rows: List<Row>, capacity: Size) {
  proved require is_capacity(capacity), rows.size < capacity
  claim rows == old rows and slots.size == capacity and is_index(slots, rows, none)

  // The old slots are freed first, so that the rows can grow into their memory.
  slots = []
  rows.reserve_exact(capacity / 2 + 1 - rows.size)
  slots = List.filled(capacity, vacant)
  for n, row in rows {
    invariant slots.size == capacity and is_index(slots, rows[..n], none)

    var slot = home(row.key(), capacity)
    while slots[slot] != vacant {
      decreases spec_distance(slot, vacancy(slots), capacity)
      invariant slot < capacity and is_full(slots, spec_home(row.spec_key(), capacity), slot)

      slot = next(slot, capacity)
    }

    slots[slot] = u32(n + 1)
  }
}
