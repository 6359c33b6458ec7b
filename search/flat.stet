// A flat hash table of ids, each stored under a tag. Different keys may share a tag, so the caller
// says which id it wants. It uses linear probing, and closes the gap after a removal, so lookups
// don't slow down as rules come and go.

pub type Id = u32

// No tag may be this.
const vacant: u64 = 0
const min_capacity = 4

// 2^64 divided by the golden ratio. Multiplying by it spreads neighboring code points apart.
pub const spread: u64 = 0x9e37_79b9_7f4a_7c15

// The lists are indexed by slot. The number of slots is 0 or a power of two, and at least half of
// them are vacant, so every probe ends.
pub type FlatTable {
  // Each key sets one bit in the filter of its home slot. Most probes miss, and this answers nearly
  // all of those with one predictable branch, where a walk over the tags is hard to predict.
  filters: List<u16> = [],
  tags: List<u64> = [],
  ids: List<Id> = [],
  pub readonly size: Size = 0,
}

// It allocates nothing until it's given an id.
pub fn FlatTable.new() -> FlatTable { FlatTable {} }

pub inline fn FlatTable.get(self, tag: u64, is_wanted: fn(Id) -> Bool) -> Id? {
  @ids[try @find(tag, is_wanted)]
}

// Adds an id that isn't in the table yet.
pub fn FlatTable.insert(edit self, tag: u64, id: Id) {
  require tag != vacant

  if (@size + 1) * 2 > @tags.size { @resize(max(@tags.size * 2, min_capacity)) }
  @place(tag, id)
}

// Removes an id that's in the table.
pub fn FlatTable.remove(edit self, tag: u64, id: Id) {
  var gap = @find(tag, stored => stored == id) else panic("only a stored id is removed")
  var slot = @next(gap)
  while @tags[slot] != vacant {
    // A key whose probe passes through the gap would be lost behind it, so it moves back.
    if @distance(@home(@tags[slot]), slot) >= @distance(gap, slot) {
      @tags[gap] = @tags[slot]
      @ids[gap] = @ids[slot]
      gap = slot
    }

    slot = @next(slot)
  }

  @tags[gap] = vacant
  @rebuild_filter(@home(tag))
  @size -= 1
  if @size == 0 { self = FlatTable {} } else if @size * 8 <= @tags.size { @resize(@tags.size / 2) }
}

inline fn FlatTable.find(self, tag: u64, is_wanted: fn(Id) -> Bool) -> Size? {
  var slot = @home(tag)
  filter = try @filters.get(slot)  // An empty table has no slots.
  if (filter & filter_bit(tag)) == 0 { return none }

  while @tags[slot] != vacant {
    if @tags[slot] == tag and is_wanted(@ids[slot]) { return slot }
    slot = @next(slot)
  }

  none
}

inline fn FlatTable.place(edit self, tag: u64, id: Id) {
  var slot = @home(tag)
  @filters[slot] |= filter_bit(tag)
  while @tags[slot] != vacant { slot = @next(slot) }
  @tags[slot] = tag
  @ids[slot] = id
  @size += 1
}

// Keys may share a bit, so a removal can't just clear its own.
fn FlatTable.rebuild_filter(edit self, home: Size) {
  var filter: u16 = 0, slot = home
  while @tags[slot] != vacant {
    if @home(@tags[slot]) == home { filter |= filter_bit(@tags[slot]) }
    slot = @next(slot)
  }

  @filters[home] = filter
}

fn FlatTable.resize(edit self, capacity: Size) {
  var resized = FlatTable {
    filters: List.filled(capacity, u16(0)),
    tags: List.filled(capacity, vacant),
    ids: List.filled(capacity, Id(0)),
  }

  for slot, tag in @tags {
    if tag != vacant { resized.place(tag, @ids[slot]) }
  }

  self = resized
}

// Returns the slot where a tag's probe starts.
inline fn FlatTable.home(self, tag: u64) -> Size { Int((tag *% spread).mul_high(u64(@tags.size))) }

// `home` depends on the product's top bits, so this takes four from further down.
inline fn filter_bit(tag: u64) -> u16 { u16(1) << Int(((tag *% spread) >> 32) & 15) }

inline fn FlatTable.next(self, slot: Size) -> Size { (slot + 1) & (@tags.size - 1) }

// Counts the steps forward from one slot to another, which may wrap around the table's end.
fn FlatTable.distance(self, from: Size, to: Size) -> Size { (to - from) & (@tags.size - 1) }
