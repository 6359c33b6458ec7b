fn FlatTable.has(self, tag: u64, id: Id) -> Bool { @get(tag, stored => stored == id) == id }

// Each number picks an id, which is added if it's absent and removed if it's there.
test "it agrees with a Set, even if ids share tags" (shares_tags: Bool, picks: List<u8>) {
  tags = List.filled_by(24, n => u64(if shares_tags { n % 5 } else { n * n }) + 1)
  var flat = FlatTable.new(), model = Set<Id>()
  for pick in picks {
    id = Id(pick % 24)
    if model.add(id) {
      flat.insert(tags[id], id)
    } else {
      _ = model.swap_remove(id)
      flat.remove(tags[id], id)
    }

    expect flat.size == model.size
    for other, tag in tags { expect flat.has(tag, Id(other)) == model.has(Id(other)) }
  }
}

test "it grows to thousands of keys, and gives the memory back" {
  tags = List.filled_by(4000, n => u64(2 * n * n + 1))
  var flat = FlatTable.new()
  for n, tag in tags { flat.insert(tag, Id(n)) }
  for n in 0..tags.size by 2 { flat.remove(tags[n], Id(n)) }
  for n, tag in tags {
    expect flat.get(tag, _ => true) == if n % 2 == 1 { some(Id(n)) } else { none }
  }

  for n in 1..tags.size by 2 {
    expect flat.tags.size <= 8 * flat.size
    flat.remove(tags[n], Id(n))
  }

  expect flat.size == 0 and flat.tags.is_empty()
}
