#!/bin/sh
# Releases programs that say `must only panic explicitly`, and have no proof steps, checks or panics.
. "$(dirname "$0")/project.sh"

careful() {
  printf 'must only panic explicitly\n\n'
  cat
}

for example in 1 2 3; do
  readme_block stet $example | careful | release_prints "$(readme_block text $example)"
done

careful <<'EOF' | release_prints "あ の 株式会社 だ" "の 株式会社"
import house/tategaki { GlyphTable }

pub fn cut(house: GlyphTable, text: Str) -> List<Text> {
  var sources = List<Text>()
  for piece in house.shape(text, :vertical, char => u32(char)) {
    sources.push(text[piece.start..piece.end])
  }

  sources
}

pub fn cut_page(house: GlyphTable, text: Str, start: Int, count: Int) -> List<Text> {
  page = house.shape_page(text, start, count, :vertical, char => u32(char))
  page.pieces.map(piece => text[piece.start..piece.end])
}

fn main() {
  var house = GlyphTable.new()
  house.add("株式会社", :vertical, 103)
  Console.print(cut(house, "あの株式会社だ").join(" "))
  Console.print(cut_page(house, "あの株式会社だ", 3, 2).join(" "))
}
EOF

echo "careful: passed."
