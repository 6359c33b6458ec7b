// A flat hash table of ids, each stored under a tag. Different keys may share a tag, so the caller
// says which id it wants. It uses linear probing, and closes the gap after a removal, so lookups
// don't slow down as rules come and go.

part proofs/flat

import ./limits { max_real_size }
import ./probing { home, is_between, is_capacity, next, passes, spec_distance, spec_home, spread }

pub type Id = u32

// No tag may be this.
const vacant: u64 = 0
const min_capacity = 4

// The lists are indexed by slot.
pub type FlatTable {
  // Each key sets one bit in the filter of its home slot. Most probes miss, and this answers nearly
  // all of those with one predictable branch, where a walk over the tags is hard to predict.
  filters: List<u16> = [],
  tags: List<u64> = [],
  ids: List<Id> = [],
  pub readonly size: Size = 0,
  // Where each id is.
  slot_of: ProofOnly<SpecMap<Id, Size>> = proof_only(SpecMap<Id, Size>()),
}
  claim is_capacity(@tags.size) and @filters.size == @tags.size and @ids.size == @tags.size
  // At least half of the slots are vacant, so every probe ends.
  claim @size == @tags.count(tag => tag != vacant) and @size * 2 <= @tags.size
  claim are_reachable(@tags)
  claim are_in_filters(@tags, @filters)
  claim are_placed(@slot_of, @tags, @ids, none)

// The tag that an id is stored under, or 0 if it isn't stored.
pub spec fn FlatTable.tag_of(self, id: Id) -> u64 {
  opaque
  stored_tag(@slot_of, @tags, id)
}

// It allocates nothing until it's given an id.
pub fn FlatTable.new() -> FlatTable {
  claim result.size == 0

  FlatTable {}
}

// Returns an id that's stored under `tag` and is wanted, if there is one.
pub inline fn FlatTable.get(self, tag: u64, is_wanted: fn(Id) -> Bool) -> Id? {
  proved require tag != vacant
  claim if result is some(id) { @tag_of(id) == tag and is_wanted(id) }
  claim if result is none {
    every id: Id {
      if @tag_of(id) == tag { not is_wanted(id) }
    }
  }

  @ids[try @find(tag, is_wanted)]
}

// Adds an id that isn't in the table yet.
pub fn FlatTable.insert(edit self, tag: u64, id: Id) {
  require tag != vacant
  proved require @tag_of(id) == vacant
  claim every other: Id {
    @tag_of(other) == if other == id { tag } else { (old self).tag_of(other) }
  }

  if (@size + 1) * 2 > @tags.size { @resize(max(@tags.size * 2, min_capacity)) }
  @place(tag, id)
}

// Removes an id that's in the table.
pub fn FlatTable.remove(edit self, tag: u64, id: Id) {
  proved require tag != vacant, @tag_of(id) == tag
  claim every other: Id {
    @tag_of(other) == if other == id { vacant } else { (old self).tag_of(other) }
  }

  @vacate(@find(tag, stored => stored == id) else panic("only a stored id is removed"))
  proof empty_has_no_ids(self)
  if @size == 0 { self = FlatTable {} } else if @size * 8 <= @tags.size { @resize(@tags.size / 2) }
}

inline fn FlatTable.find(self, tag: u64, is_wanted: fn(Id) -> Bool) -> Size? {
  proved require tag != vacant
  claim if result is some(slot) { @tags.get(slot) == tag and is_wanted(@ids[slot]) }
  claim if result is none {
    every slot in 0..@tags.size {
      if @tags[slot] == tag { not is_wanted(@ids[slot]) }
    }
  }

  var slot = home(tag, @tags.size)
  filter = try @filters.get(slot)  // An empty table has no slots.
  if (filter & filter_bit(tag)) == 0 { return none }

  while @tags[slot] != vacant {
    decreases spec_distance(slot, vacancy(@tags), @tags.size)
    invariant slot < @tags.size
    invariant every passed in 0..@tags.size {
      if is_between(spec_home(tag, @tags.size), passed, slot) and @tags[passed] == tag {
        not is_wanted(@ids[passed])
      }
    }

    if @tags[slot] == tag and is_wanted(@ids[slot]) { return slot }
    slot = next(slot, @tags.size)
  }

  none
}

inline fn FlatTable.place(edit self, tag: u64, id: Id) {
  proved require tag != vacant, @tag_of(id) == vacant, (@size + 1) * 2 <= @tags.size
  claim every other: Id {
    @tag_of(other) == if other == id { tag } else { (old self).tag_of(other) }
  }

  claim @size == old @size + 1 and @tags.size == old @tags.size

  var slot = home(tag, @tags.size)
  proof filter_grows(@tags, @filters, slot, tag)
  @filters[slot] |= filter_bit(tag)
  while @tags[slot] != vacant {
    decreases spec_distance(slot, vacancy(@tags), @tags.size)
    invariant slot < @tags.size and is_full(@tags, spec_home(tag, @tags.size), slot)

    slot = next(slot, @tags.size)
  }

  @tags[slot] = tag
  @ids[slot] = id
  @size += 1
  @slot_of = proof_only(@slot_of.with_entry(id, slot))
}

// A key whose probe passes through a vacant slot would be lost behind it, so those keys move back.
inline fn FlatTable.vacate(edit self, emptied: Size) {
  proved require emptied < @tags.size, @tags[emptied] != vacant
  claim every other: Id {
    @tag_of(other) == if other == old @ids[emptied] { vacant } else { (old self).tag_of(other) }
  }

  spec stop = vacancy(@tags)
  prove @tags[stop] == vacant
  first = home(@tags[emptied], @tags.size)
  @slot_of = proof_only(@slot_of.without(@ids[emptied]))
  var gap = emptied, slot = next(gap, @tags.size)
  while @tags[slot] != vacant {
    decreases spec_distance(slot, stop, @tags.size)
    invariant max(gap, slot) < @tags.size and gap != slot and not is_between(gap, stop, slot)
    invariant @tags[gap] != vacant and @tags[stop] == vacant
    invariant @size == @tags.count(tag => tag != vacant)
    invariant are_reachable(@tags)
    invariant are_placed(@slot_of, @tags, @ids, gap)
    invariant every other: Id {
      stored_tag(@slot_of, @tags, other)
        == if other == old @ids[emptied] {
          vacant
        } else {
          stored_tag(old @slot_of, old @tags, other)
        }
    }

    invariant every kept in 0..@tags.size {
      if kept != gap and is_between(gap, kept, slot) {
        not is_between(spec_home(@tags[kept], @tags.size), gap, kept)
      }
    }

    if passes(home(@tags[slot], @tags.size), gap, slot, @tags.size) {
      @tags[gap] = @tags[slot]
      @ids[gap] = @ids[slot]
      @slot_of = proof_only(@slot_of.with_entry(@ids[gap], gap))
      gap = slot
    }

    slot = next(slot, @tags.size)
  }

  @tags[gap] = vacant
  @size -= 1
  prove are_reachable(@tags)

  // Keys may share a bit, so a removal can't just clear its own.
  @filters[first] = filter_for(@tags, first)
}

// Returns the filter for the keys whose home is `first`.
fn filter_for(tags: [u64], first: Size) -> u16 {
  proved require is_capacity(tags.size), first < tags.size, are_reachable(tags), tags.has(vacant)
  claim every tag in tags {
    if tag != vacant and spec_home(tag, tags.size) == first { is_in_filter(tag, result) }
  }

  var filter: u16 = 0, slot = first
  while tags[slot] != vacant {
    decreases spec_distance(slot, vacancy(tags), tags.size)
    invariant every passed, tag in tags {
      if is_between(first, passed, slot) and spec_home(tag, tags.size) == first {
        is_in_filter(tag, filter)
      }
    }

    proof adding_keeps_bits(filter, tags[slot])
    if home(tags[slot], tags.size) == first { filter |= filter_bit(tags[slot]) }
    slot = next(slot, tags.size)
  }

  filter
}

fn FlatTable.resize(edit self, capacity: Size) {
  proved require is_capacity(capacity), @size * 2 <= capacity
  claim every id: Id { @tag_of(id) == (old self).tag_of(id) }
  claim @size == old @size and @tags.size == capacity

  var resized = FlatTable {
    filters: List.filled(capacity, u16(0)),
    tags: List.filled(capacity, vacant),
    ids: List.filled(capacity, Id(0)),
  }

  for slot, tag in @tags {
    invariant resized.tags.size == capacity
      and resized.size == @tags[..slot].count(each => each != vacant)
    invariant every id: Id {
      resized.tag_of(id) == if (@slot_of.get(id) else slot) < slot { @tag_of(id) } else { vacant }
    }

    if tag != vacant { resized.place(tag, @ids[slot]) }
  }

  self = resized
}

// `home` depends on the product's top bits, so this takes four from further down.
inline fn filter_bit(tag: u64) -> u16 { u16(1) << Int(((tag *% spread) >> 32) & 15) }
