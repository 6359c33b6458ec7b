fn FlatTable.lookup(self, sequence: Str) -> V? { @get(Key.of(sequence)) }

fn FlatTable.store(edit self, sequence: Str, value: V) { @insert(Key.of(sequence), value) }

fn FlatTable.erase(edit self, sequence: Str) { @remove(Key.of(sequence)) }

test "two sequences with the same tag are told apart" {
  first = "paaa"
  second = "a\u{85529}\u{103818}\u{9a409}"
  expect Key.of(first).tag == Key.of(second).tag

  var flat = FlatTable<Int>.new(4)
  flat.store(first, 1)
  expect flat.lookup(second) is none

  flat.store(second, 2)
  expect flat.lookup(first) == 1 and flat.lookup(second) == 2

  flat.erase(first)
  expect flat.lookup(first) is none and flat.lookup(second) == 2
}

test "a sequence of NULs isn't mistaken for a vacant slot" {
  length = each(1, 3, 4)
  nuls = "\u{0}".repeat(length)
  var flat = FlatTable<Int>.new(length)
  flat.store("a".repeat(length), 1)
  expect flat.lookup(nuls) is none

  flat.store(nuls, 2)
  expect flat.lookup(nuls) == 2
}

// Each number picks a sequence, which is added if it's absent and removed if it's there.
test "it agrees with a Map" (is_long: Bool, picks: List<u8>) {
  length = if is_long { 5 } else { 2 }
  sequences = List.filled_by(24, n => (n * n).zero_pad(5).last_bytes(length - 2) + n.zero_pad(2))
  var flat = FlatTable<Int>.new(length), model = Map<Text, Int>()
  for turn, pick in picks {
    sequence = sequences[Int(pick) % sequences.size]
    if model.swap_remove(sequence) is none {
      model[sequence] = turn
      flat.store(sequence, turn)
    } else {
      flat.erase(sequence)
    }

    expect flat.size == model.size
    expect sequences.all(other => flat.lookup(other) == model.get(other))
  }
}

test "it grows to thousands of keys, and gives the memory back" {
  length = each(3, 6)
  sequences = List.filled_by(4000, n => n.hex(length))
  var flat = FlatTable<Int>.new(length)
  for n, sequence in sequences { flat.store(sequence, n) }
  for n in 0..sequences.size by 2 { flat.erase(sequences[n]) }
  for n, sequence in sequences {
    expect flat.lookup(sequence) == if n % 2 == 1 { some(n) } else { none }
  }

  for n in 1..sequences.size by 2 { flat.erase(sequences[n]) }
  expect flat.size == 0 and flat.tags.is_empty()
}
