expect Pair.of("葛\u{e0100}") == Pair { first: 0x845b, second: 0xe_0100 }
expect ["", "葛", "abc"].all(sequence => Pair.of(sequence) is none)

// Neighboring code points seldom collide, so these are scattered, modulo a prime.
fn nth_pair(n: Size) -> Pair {
  Pair { first: u32(n % 7), second: u32(n * n * 31 % 1_114_111) }
}

// Each step picks a rule, which is added if it's absent and removed if it's there.
test "it agrees with a Map" (steps: List<(u8, Scope, Glyph)>) {
  var pairs = Pairs.new(), model = Map<(Pair, Scope), Glyph>()
  for (pick, scope, glyph) in steps {
    pair = nth_pair(pick % 16)
    if model.swap_remove((pair, scope)) is none {
      model[(pair, scope)] = glyph
      expect pairs.add(pair, scope, glyph) is none
      expect pairs.add(pair, scope, 0) == glyph
    } else {
      pairs.remove(pair, scope)
    }

    for n in 0..16 {
      other = nth_pair(n)
      expect pairs.glyphs(other)
        == Glyphs { general: model.get((other, :general)), vertical: model.get((other, :vertical)) }
      expect pairs.any_begin_with(other.first) == model.any((key, _) => key.0.first == other.first)
    }
  }
}

test "it grows to thousands of pairs, and gives the memory back" {
  var pairs = Pairs.new()
  for n in 0..4000 { expect pairs.add(nth_pair(n), :general, u32(n)) is none }
  for n in 0..4000 {
    if n % 50 != 0 { pairs.remove(nth_pair(n), :general) }
  }

  for n in 0..4000 {
    expect pairs.glyphs(nth_pair(n)).general == if n % 50 == 0 { some(u32(n)) } else { none }
  }

  expect pairs.slots.size == 512
  for n in 0..4000 by 50 { pairs.remove(nth_pair(n), :general) }
  expect pairs.is_empty() and pairs.slots.is_empty()
}
