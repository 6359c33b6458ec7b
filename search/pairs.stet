// The hash table for sequences of two characters, with their markers at length 1.
//
// Most of a house's rules are pairs, such as a kanji and a variation selector. No search goes on
// from a pair or steps over a rule to reach one, so a pair needs only its own glyphs, and its
// marker is just a count.

import ./rules { Glyph, Glyphs, Scope }
import ./slots { spread }
import ./tally { Tally }
import ./utf8

const code_bits = 21
const vacant: u32 = 0
const min_capacity = 8

// Adding a pair takes little more time than moving one, so the slots grow in large steps.
const growth = 4

pub data Pair { first: u32, second: u32 }

// Returns the code points of a sequence, if it has exactly two.
pub inline fn Pair.of(sequence: Str) -> Pair? {
  if sequence.is_empty() { return none }
  (first, middle) = utf8.code_at(sequence, 0)
  if middle >= sequence.size { return none }
  (second, end) = utf8.code_at(sequence, middle)
  if end == sequence.size { Pair { first, second } } else { none }
}

// The first character is lowest, where `spread` scatters its neighbors most evenly.
inline fn Pair.key(self) -> u64 { u64(@second) * (1 << code_bits) + u64(@first) }

// The table compares only keys, so it depends on this.
pub proof fn keys_are_exact(a: [Char; 2], b: [Char; 2]) {
  claim if pair_of(a).key() == pair_of(b).key() { a == b }
}

spec fn pair_of(chars: [Char; 2]) -> Pair { Pair { first: u32(chars[0]), second: u32(chars[1]) } }

// A pair's rules, in 16 bytes. `bits` is its key, followed by a bit for each scope that has a rule.
// A glyph means nothing unless its bit is set.
data Row { bits: u64, general: Glyph, vertical: Glyph }

const has_general: u64 = 1
const has_vertical: u64 = 2

inline fn Row.key(self) -> u64 { @bits >> 2 }

inline fn Row.glyphs(self) -> Glyphs {
  Glyphs {
    general: if (@bits & has_general) != 0 { @general } else { none },
    vertical: if (@bits & has_vertical) != 0 { @vertical } else { none },
  }
}

inline fn Row.set(edit self, scope: Scope, glyph: Glyph) {
  @bits |= scope_bit(scope)
  match scope {
    :general => @general = glyph
    :vertical => @vertical = glyph
  }
}

inline fn scope_bit(scope: Scope) -> u64 {
  match scope {
    :general => has_general
    :vertical => has_vertical
  }
}

// It uses linear probing. The number of slots is 0 or a power of two, and at least half of them are
// vacant, so every probe ends.
pub type Pairs {
  // A slot that isn't vacant has a place in `rows`, counting from 1.
  slots: List<u32> = [],
  rows: List<Row> = [],
  // How many pairs begin with each character.
  firsts: Tally = Tally.new(),
}

pub fn Pairs.new() -> Pairs { Pairs {} }

pub inline fn Pairs.is_empty(self) -> Bool { @rows.is_empty() }

pub inline fn Pairs.any_begin_with(self, first: u32) -> Bool { @firsts.has(first) }

pub inline fn Pairs.glyphs(self, pair: Pair) -> Glyphs {
  if @slots.is_empty() { return Glyphs {} }
  place = @slots[@slot_for(pair.key())]
  if place == vacant { Glyphs {} } else { @rows[place - 1].glyphs() }
}

// Stores a rule and returns none, unless the pair has one in that scope. Then it returns that
// glyph.
pub inline fn Pairs.add(edit self, pair: Pair, scope: Scope, glyph: Glyph) -> Glyph? {
  if @slots.is_empty() { @resize(min_capacity) }
  slot = @slot_for(pair.key())
  if @slots[slot] != vacant {
    edit row = @rows[@slots[slot] - 1]
    if row.glyphs().get(scope) is some(existing) { return existing }
    row.set(scope, glyph)
    return none
  }

  @slots[slot] = u32(@rows.size + 1)
  @rows.push(Row { bits: (pair.key() << 2) | scope_bit(scope), general: glyph, vertical: glyph })
  @firsts.add(pair.first)
  if @rows.size * 2 > @slots.size { @resize(@slots.size * growth) }
  none
}

// Removes a rule that's stored.
pub fn Pairs.remove(edit self, pair: Pair, scope: Scope) {
  if @glyphs(pair).get(scope) is none { panic("only a stored rule is removed") }
  slot = @slot_for(pair.key())
  place = @slots[slot]
  @rows[place - 1].bits &= ~scope_bit(scope)
  if @rows[place - 1].glyphs() != Glyphs {} { return }

  // The last row moves into this one's place.
  @slots[@slot_for(@rows[@rows.size - 1].key())] = place
  @rows.swap_remove(place - 1)
  @vacate(slot)
  @firsts.subtract(pair.first)
  if @rows.is_empty() {
    self = Pairs {}
  } else if @rows.size * 4 * growth <= @slots.size {
    @rows.shrink_to_fit()
    @resize(@slots.size / growth)
  }
}

// Returns the slot that has this key, or else the vacant one where it would go.
inline fn Pairs.slot_for(self, key: u64) -> Size {
  var slot = @home(key)
  while @slots[slot] != vacant and @rows[@slots[slot] - 1].key() != key { slot = @next(slot) }
  slot
}

// A key whose probe passes through a vacant slot would be lost behind it, so those keys move back.
fn Pairs.vacate(edit self, emptied: Size) {
  var gap = emptied, slot = @next(gap)
  while @slots[slot] != vacant {
    if @distance(@home(@rows[@slots[slot] - 1].key()), slot) >= @distance(gap, slot) {
      @slots[gap] = @slots[slot]
      gap = slot
    }

    slot = @next(slot)
  }

  @slots[gap] = vacant
}

fn Pairs.resize(edit self, capacity: Size) {
  // The old slots are freed first, so that the rows can grow into their memory.
  @slots = []
  @rows.reserve_exact(capacity / 2 + 1 - @rows.size)
  @slots = List.filled(capacity, vacant)
  for n, row in @rows {
    var slot = @home(row.key())
    while @slots[slot] != vacant { slot = @next(slot) }
    @slots[slot] = u32(n + 1)
  }
}

inline fn Pairs.home(self, key: u64) -> Size { Int((key *% spread).mul_high(u64(@slots.size))) }

inline fn Pairs.next(self, slot: Size) -> Size { (slot + 1) & (@slots.size - 1) }

// Counts the steps forward from one slot to another, which may wrap around the table's end.
fn Pairs.distance(self, from: Size, to: Size) -> Size { (to - from) & (@slots.size - 1) }
