// What a FlatTable keeps true of its slots.

part of flat

// A vacant slot, at which any probe would end.
spec fn vacancy(tags: [u64]) -> Int {
  opaque

  claim if tags.count(tag => tag != vacant) < tags.size or tags.has(vacant) {
    0 <= result < tags.size and tags[result] == vacant
  }

  tags.find(vacant) else 0
}

// Whether no slot from `from` up to `to` is vacant.
spec fn is_full(tags: [u64], from: Int, to: Int) -> Bool {
  every slot in 0..tags.size {
    if is_between(from, slot, to) { tags[slot] != vacant }
  }
}

// Whether each key's probe reaches it before it comes to a vacant slot.
spec fn are_reachable(tags: [u64]) -> Bool {
  tags.size <= max_real_size and every slot, tag in tags {
    tag == vacant or is_full(tags, spec_home(tag, tags.size), slot)
  }
}

spec fn is_in_filter(tag: u64, filter: u16) -> Bool {
  opaque
  (filter & filter_bit(tag)) != 0
}

spec fn are_in_filters(tags: [u64], filters: [u16]) -> Bool {
  filters.size == tags.size <= max_real_size and every tag in tags {
    tag == vacant or is_in_filter(tag, filters[spec_home(tag, tags.size)])
  }
}

// Whether `slot_of` has just the stored ids and their slots, apart from a `gap` that's being
// closed.
spec fn are_placed(slot_of: SpecMap<Id, Size>, tags: [u64], ids: [Id], gap: Size?) -> Bool {
  ids.size == tags.size
    and (every slot, tag in tags {
      if tag != vacant and slot != gap { slot_of.get(ids[slot]) == slot }
    })
    and every id: Id {
      if slot_of.get(id) is some(slot) {
        slot < tags.size and slot != gap and tags[slot] != vacant and ids[slot] == id
      }
    }
}

spec fn stored_tag(slot_of: SpecMap<Id, Size>, tags: [u64], id: Id) -> u64 {
  if slot_of.get(id) is some(slot) and slot < tags.size { tags[slot] } else { vacant }
}

proof fn adding_keeps_bits(filter: u16, added: u64) {
  claim is_in_filter(added, filter | filter_bit(added))
  claim every tag: u64 {
    if is_in_filter(tag, filter) { is_in_filter(tag, filter | filter_bit(added)) }
  }
}

proof fn filter_grows(tags: [u64], filters: [u16], slot: Size, added: u64) {
  require are_in_filters(tags, filters), slot < filters.size
  claim is_in_filter(added, filters[slot] | filter_bit(added))
  claim are_in_filters(tags, filters.with_item_at(slot, filters[slot] | filter_bit(added)))
}

pub proof fn empty_has_no_ids(table: FlatTable) {
  claim (table.size == 0) == every id: Id { table.tag_of(id) == vacant }

  if table.tags.find_where(tag => tag != vacant) is some(slot) {
    prove table.tag_of(table.ids[slot]) != vacant
  }
}
