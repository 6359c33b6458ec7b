// What Pairs keeps true of its slots and rows.

part of pairs

spec fn Pair.spec_key(self) -> u64 { u64(@second) * (1 << code_bits) + u64(@first) }

spec fn Row.spec_key(self) -> u64 { @bits >> 2 }

spec fn Row.spec_glyphs(self) -> Glyphs {
  Glyphs {
    general: if (@bits & has_general) != 0 { @general } else { none },
    vertical: if (@bits & has_vertical) != 0 { @vertical } else { none },
  }
}

spec fn Row.first(self) -> Int { @spec_key() % (1 << code_bits) }

spec fn glyphs_in(rows: [Row], key: u64) -> Glyphs {
  n = rows.find_where(row => row.spec_key() == key) else return Glyphs {}
  rows[n].spec_glyphs()
}

spec fn have_own_keys(rows: [Row]) -> Bool {
  every n, row in rows {
    every other in 0..n { rows[other].spec_key() != row.spec_key() }
  }
}

// A vacant slot, at which any probe would end.
spec fn vacancy(slots: [u32]) -> Int {
  opaque

  claim if slots.count(place => place != vacant) < slots.size {
    0 <= result < slots.size and slots[result] == vacant
  }

  slots.find(vacant) else 0
}

// Whether no slot from `from` up to `to` is vacant.
spec fn is_full(slots: [u32], from: Int, to: Int) -> Bool {
  every slot, place in slots {
    if is_between(from, slot, to) { place != vacant }
  }
}

// Whether each row has one slot, which its probe reaches. A `gap` isn't vacant, but has no row.
spec fn is_index(slots: [u32], rows: [Row], gap: Size?) -> Bool {
  slots.size <= max_real_size
    and is_capacity(slots.size)
    and slots.count(place => place != vacant) == rows.size + Int(gap is not none)
    and (if gap is some(slot) { slot < slots.size and slots[slot] != vacant })
    and (every slot, place in slots {
      if place != vacant and slot != gap {
        place <= rows.size
          and is_full(slots, spec_home(rows[place - 1].spec_key(), slots.size), slot)
          and every other in 0..slot { other == gap or slots[other] != place }
      }
    })
    and every n in 0..rows.size {
      any slot, place in slots { slot != gap and place == n + 1 }
    }
}

// The table compares only keys, so it depends on this.
proof fn keys_are_exact(pair: Pair) {
  require pair.is_valid()
  claim every other: Pair {
    if other.is_valid() and other.spec_key() == pair.spec_key() { other == pair }
  }

  claim pair.spec_key() % (1 << code_bits) == pair.first
}

proof fn row_changed(slots: [u32], before: [Row], rows: [Row], n: Int) {
  require is_index(slots, before, none), have_own_keys(before), 0 <= n < before.size == rows.size
  require rows == before.with_item_at(n, rows[n]), rows[n].spec_key() == before[n].spec_key()
  claim is_index(slots, rows, none) and have_own_keys(rows)
  claim every key: u64 {
    glyphs_in(rows, key)
      == if key == rows[n].spec_key() { rows[n].spec_glyphs() } else { glyphs_in(before, key) }
  }

  claim every first: u32 {
    rows.count(row => row.first() == first) == before.count(row => row.first() == first)
  }
}

proof fn row_added(slots_before: [u32], slots: [u32], before: [Row], rows: [Row], slot: Int) {
  require is_index(slots_before, before, none), 0 <= slot < slots_before.size == slots.size
  require rows.size == before.size + 1, rows[..before.size] == before
  require slots == slots_before.with_item_at(slot, slots[slot]),
    slots_before[slot] == vacant,
    slots[slot] == rows.size

  spec added = rows[before.size]

  require is_full(slots_before, spec_home(added.spec_key(), slots.size), slot)
  require have_own_keys(before), every row in before { row.spec_key() != added.spec_key() }

  claim is_index(slots, rows, none) and have_own_keys(rows)
  claim every key: u64 {
    glyphs_in(rows, key)
      == if key == added.spec_key() { added.spec_glyphs() } else { glyphs_in(before, key) }
  }
}

pub proof fn stored_has_first(pairs: Pairs, pair: Pair) {
  require pair.is_valid()
  claim if pairs.stored(pair) != Glyphs {} { pairs.has_first(pair.first) }
}

// One of the stored pairs that begin with this character.
pub spec fn Pairs.one_with_first(self, first: u32) -> Pair {
  opaque

  claim result.is_valid()
  claim if @has_first(first) { result.first == first and @stored(result) != Glyphs {} }

  row = @rows.first_where(row => row.first() == first) else return Pair { first: 0, second: 0 }
  Pair { first, second: u32(row.spec_key() / (1 << code_bits)) }
}
