#!/bin/sh
# Releases programs whose font uses another table.
. "$(dirname "$0")/project.sh"

# Prints a program in which a book falls back on the house's rules. It takes the kind of table, and
# the lines that make the `pieces`.
fallback() {
  cat <<EOF
import house/tategaki { $1 }

fn main() {
  var book = $1.new(), house = $1.new()
  book.add("株式会社", :vertical, 103)
  house.add("。", :vertical, 101)
  $2
  Console.print("{pieces.map(piece => piece.glyph)} {pieces.map(piece => piece.rule is none)}")
}
EOF
}

pieces="[103, 12384, 101] [false, true, true]"
for font in \
  'char => house.longest_match("{char}", :vertical)?.glyph else u32(char)' \
  'char => house.get("{char}", :vertical) else u32(char)' \
  'char => house.shape("{char}", :vertical, k => u32(k))[0].glyph'
do
  fallback GlyphTable "pieces = book.shape(\"株式会社だ。\", :vertical, $font)" |
    release_prints "$pieces"

  for kind in GlyphTable ConditionalTable; do
    fallback $kind "page = book.shape_page(\"あの株式会社だ。はい。\", 6, 6, :vertical, $font)
  pieces = page.pieces
  Console.print(\"{page.next}\")" | release_prints 24 "$pieces"
  done
done

echo "fonts: passed."
