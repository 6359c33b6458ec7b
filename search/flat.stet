// A flat hash table whose keys all have the same number of characters. It uses linear probing, and
// closes the gap after a removal, so lookups don't slow down as rules come and go.

import ./reader { Run, max_exact_length }

pub data Key { sequence: Str, tag: u64 }

pub fn Key.of(sequence: Str) -> Key { Key { sequence, tag: Run.of(sequence).tag() } }

const vacant: u64 = 0
const min_capacity = 2

// 2^64 divided by the golden ratio. Multiplying by it spreads neighboring code points apart.
const spread: u64 = 0x9e37_79b9_7f4a_7c15

// The lists are indexed by slot. The number of slots is 0 or a power of two, and at least half of
// them are vacant, so every probe ends.
pub type FlatTable<V: Plain> {
  // Each key sets one bit in the filter of its home slot. Most probes miss, and this answers nearly
  // all of those with one predictable branch, where a walk over the tags is hard to predict.
  filters: List<u16> = [],
  tags: List<u64> = [],
  values: List<V?> = [],
  // Each slot has `width` characters here, which tell apart keys that have the same tag. The width
  // is 0 if the keys are so short that their tags are exact.
  spellings: List<Char> = [],
  width: Size,
  key_length: Size,
  pub readonly size: Size = 0,
}

// Makes a table for keys of `length` characters. It allocates nothing until it's given one.
pub fn FlatTable.new(length: Size) -> FlatTable<V> {
  FlatTable { key_length: length, width: if length <= max_exact_length { 0 } else { length } }
}

pub inline fn FlatTable.get(self, key: Key) -> edit V? { try @values[try @find(key)] }

// Adds a key that isn't in the table yet.
pub fn FlatTable.insert(edit self, key: Key, value: V) {
  require key.sequence.char_count() == @key_length

  if (@size + 1) * 2 > @tags.size { @resize(max(@tags.size * 2, min_capacity)) }
  @place(key.tag, value, key.sequence.char_list()[..@width])
}

// Removes a key that's in the table.
pub fn FlatTable.remove(edit self, key: Key) {
  require key.sequence.char_count() == @key_length

  var gap = @find(key) else panic("only a stored key is removed")
  home = @home(@tags[gap])
  var slot = @next(gap)
  while @tags[slot] != vacant {
    // A key whose probe passes through the gap would be lost behind it, so it moves back.
    if @distance(@home(@tags[slot]), slot) >= @distance(gap, slot) {
      @tags[gap] = @tags[slot]
      @values[gap] = @values[slot]
      @spellings.copy_items(slot * @width, gap * @width, @width)
      gap = slot
    }

    slot = @next(slot)
  }

  @tags[gap] = vacant
  @values[gap] = none
  @rebuild_filter(home)
  @size -= 1
  if @size * 8 <= @tags.size {
    @resize(if @size == 0 { 0 } else { @tags.size / 2 })
  }
}

inline fn FlatTable.find(self, key: Key) -> Size? {
  if @tags.is_empty() { return none }

  tag = key.tag
  var slot = @home(tag)
  if (@filters[slot] & filter_bit(tag)) == 0 { return none }

  while @tags[slot] != vacant {
    if @tags[slot] == tag and (@width == 0 or spells(@spelling(slot), key.sequence)) { return slot }
    slot = @next(slot)
  }

  none
}

fn FlatTable.place(edit self, tag: u64, value: V, spelling: [Char]) {
  var slot = @home(tag)
  @filters[slot] |= filter_bit(tag)
  while @tags[slot] != vacant { slot = @next(slot) }
  @tags[slot] = tag
  @values[slot] = value
  @spellings[slot * @width..(slot + 1) * @width].copy_from(spelling)
  @size += 1
}

// Keys may share a bit, so a removal can't just clear its own.
fn FlatTable.rebuild_filter(edit self, home: Size) {
  var filter: u16 = 0, slot = home
  while @tags[slot] != vacant {
    if @home(@tags[slot]) == home { filter |= filter_bit(@tags[slot]) }
    slot = @next(slot)
  }

  @filters[home] = filter
}

fn FlatTable.resize(edit self, capacity: Size) {
  var resized = FlatTable<V> {
    filters: List.filled(capacity, u16(0)),
    tags: List.filled(capacity, vacant),
    values: List.filled(capacity, none),
    spellings: List.filled(capacity * @width, Char(0)),
    width: @width,
    key_length: @key_length,
  }

  for slot, stored in @values {
    if stored is some(value) { resized.place(@tags[slot], value, @spelling(slot)) }
  }

  self = resized
}

inline fn FlatTable.spelling(self, slot: Size) -> [Char] {
  @spellings[slot * @width..(slot + 1) * @width]
}

fn spells(chars: [Char], sequence: Str) -> Bool {
  var rest = sequence
  chars.all(char => rest.next_char() == char)
}

// Returns the slot where a tag's probe starts.
inline fn FlatTable.home(self, tag: u64) -> Size { Int((tag *% spread).mul_high(u64(@tags.size))) }

// `home` depends on the product's top bits, so this takes four from further down.
inline fn filter_bit(tag: u64) -> u16 { u16(1) << Int(((tag *% spread) >> 32) & 15) }

inline fn FlatTable.next(self, slot: Size) -> Size { (slot + 1) & (@tags.size - 1) }

// Counts the steps forward from one slot to another, which may wrap around the table's end.
fn FlatTable.distance(self, from: Size, to: Size) -> Size { (to - from) & (@tags.size - 1) }
