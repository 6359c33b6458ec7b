// Times uses that are unlike a book: tiny tables and texts, other scripts, and crowded rules.

import random
import tategaki { Glyph, GlyphTable }

// Does the work `count` times, and prints the time for each of its `items`, with a checksum.
fn time<E>(name: Str, count: Size, items: Size, work: fn(Size) -> Int fails E) fails E {
  start = Clock.monotonic()
  var sum = 0
  for turn in 0..count { sum += work(turn) }
  each_item = (Clock.monotonic() - start).float_seconds() * 1e9 / F64(count * items)
  Console.print("{name.pad_end(36)} {each_item.to_fixed(1).pad_start(8)} ns  ({sum})")
}

fn small_house() -> GlyphTable {
  var house = GlyphTable.new()
  for n, sequence in ["。", "ffi", "株式会社"] { house.add(sequence, :vertical, u32(n)) }
  house
}

fn glyph_sum(house: GlyphTable, text: Str) -> Int {
  house.shape(text, :vertical, char => u32(char)).sum(piece => Int(piece.glyph))
}

fn time_text(name: Str, house: GlyphTable, text: Str) {
  length = text.char_count()
  time(name, 2_000_000 / length, length, _ => glyph_sum(house, text))
}

fn main() {
  time("a new table of three rules", 10_000, 1, _ => glyph_sum(small_house(), "株式会社だ。"))

  house = small_house()
  time_text("a text of one character", house, "の")
  time_text("a character of a text of six", house, "株式会社だ。")
  time_text("a character of English", house, "The office was quiet that day. ".repeat(10))
  time_text("a character of Russian", house, "В конторе было тихо. ".repeat(10))
  time_text("an emoji", house, "😀🐈🌸".repeat(100))
  time_text("a character of a long text", house, "その株式を売った。".repeat(100_000))

  prose = "その日の会社は静かで、誰も来なかった。".repeat(10)
  character_map = Map.of(prose.char_list(), char => (char, Glyph(u32(char) % 1000)))
  time("a character, with a Map for a font", 10_000, prose.char_count(), _ => {
    house.shape(prose, :vertical, char => character_map.get(char) else 0).size
  })

  time("longest_match", 1_000_000, 1, turn => {
    house.longest_match(prose[3 * (turn % 19)..], :vertical)?.size else 0
  })

  var rng = random.new(1), crowded = GlyphTable.new()
  names = List.filled_by(200_000, _ => "株" + rng.below(1 << 40).to_radix(36, 8))
  time("adding 200,000 rules that begin alike", names.size, 1, turn => {
    crowded.add(names[turn], :general, 1)
    crowded.rule_count
  })

  time(
    "withdrawing them",
    names.size,
    1,
    turn => Int(crowded.withdraw(names[turn], :general) else 0),
  )
}
