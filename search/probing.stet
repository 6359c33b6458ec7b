// Linear probing, for the two kinds of hash table. A table's capacity is its number of slots.

import ./lengths { is_power_of_two }
import ./limits { max_real_size }

// 2^64 divided by the golden ratio. Multiplying by it spreads neighboring code points apart.
pub const spread: u64 = 0x9e37_79b9_7f4a_7c15

// Returns the slot where a key's probe starts.
pub inline fn home(key: u64, capacity: Size) -> Size {
  claim result == spec_home(key, capacity)

  Int((key *% spread).mul_high(u64(capacity)))
}

pub inline fn next(slot: Size, capacity: Size) -> Size {
  proved require is_power_of_two(capacity), slot < capacity
  claim result == if slot + 1 == capacity { 0 } else { slot + 1 } by bits

  (slot + 1) & (capacity - 1)
}

// Returns whether a probe from `from` passes through `slot` before it reaches `to`, which differs.
pub inline fn passes(from: Size, slot: Size, to: Size, capacity: Size) -> Bool {
  proved require is_power_of_two(capacity), max(from, max(slot, to)) < capacity, slot != to
  claim result == is_between(from, slot, to)

  distance(from, to, capacity) >= distance(slot, to, capacity)
}

// Counts the steps forward from one slot to another, which may wrap around the table's end.
fn distance(from: Size, to: Size, capacity: Size) -> Size {
  proved require is_power_of_two(capacity), max(from, to) < capacity
  claim result == if from <= to { to - from } else { to - from + capacity } by bits

  (to - from) & (capacity - 1)
}

pub spec fn spec_home(key: u64, capacity: Size) -> Size {
  opaque

  claim result < max(capacity, 1)

  Size(Int(key *% spread) * capacity / (1 << 64))
}

// Whether `slot` is one of those from `from` up to `to`, going around the table's end if need be.
pub spec fn is_between(from: Int, slot: Int, to: Int) -> Bool {
  if from <= to { from <= slot < to } else { from <= slot or slot < to }
}

// How far a probe has to go from one slot to another.
pub spec fn spec_distance(from: Int, to: Int, capacity: Int) -> Int {
  if from <= to { to - from } else { to - from + capacity }
}

pub spec fn is_capacity(capacity: Size) -> Bool { capacity == 0 or is_power_of_two(capacity) }

pub proof fn scaling_keeps_capacity(capacity: Size) {
  require is_capacity(capacity), capacity <= max_real_size
  claim is_capacity(Size(capacity * 2)) and is_capacity(Size(capacity * 4)) by bits
  claim is_capacity(capacity / 2) and is_capacity(capacity / 4) by bits
  claim capacity <= 2 or capacity % 4 == 0 by bits
}
