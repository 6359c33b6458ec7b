#!/bin/sh
# Releases programs whose font uses another table.
. "$(dirname "$0")/project.sh"

# Prints a program in which a book falls back on the house's rules. It takes the kind of table, and
# the lines that make the `pieces`.
fallback() {
  cat <<EOF
import house/tategaki { $1 }

fn main() {
  var book = $1.new(), house = $1.new()
  book.add("株式会社", :vertical, 103)
  house.add("。", :vertical, 101)
  $2
  Console.print("{pieces.map(piece => piece.glyph)} {pieces.map(piece => piece.rule is none)}")
}
EOF
}

pieces="[103, 12384, 101] [false, true, true]"
for font in \
  'char => house.longest_match("{char}", :vertical)?.glyph else u32(char)' \
  'char => house.get("{char}", :vertical) else u32(char)' \
  'char => house.shape("{char}", :vertical, k => u32(k))[0].glyph'
do
  fallback GlyphTable "pieces = book.shape(\"株式会社だ。\", :vertical, $font)" |
    release_prints "$pieces"

  for kind in GlyphTable ConditionalTable; do
    fallback $kind "page = book.shape_page(\"あの株式会社だ。はい。\", 6, 6, :vertical, $font)
  pieces = page.pieces
  Console.print(\"{page.next}\")" | release_prints 24 "$pieces"
  done
done

# A font may make any call of the package, on either kind of table or on the one that's asking it.
release_prints "[103, 12384, 101] [103, 12384, 101] [103, 12384, 101] [103, 12384, 101]" <<'EOF'
import house/tategaki { ConditionalTable, Conditions, Glyph, GlyphTable, Piece, Table, TableKind }

data NoPage {}

fn by_reading(house: Table<any TableKind>, char: Char) -> Glyph {
  text = "{char}"
  if house.probe_count(text) + house.probe_count_at(text, 0, :vertical) == 0 { return u32(char) }
  if house.conditions(text, :vertical) is none { return u32(char) }
  house.match_at(text, 0, :vertical)?.glyph else panic("the rule has no conditions")
}

fn by_paging(house: Table<any TableKind>, char: Char) -> Glyph {
  page = house.shape_page("{char}", 0, 1, :vertical, k => by_reading(house, k)) catch _ {
    fail NoPage {}
  }

  page.pieces[0].glyph
}

fn by_changing(char: Char) -> Glyph {
  var own = ConditionalTable.new()
  own.add("。", :vertical, 101)
  own.add_when("{char}", :general, u32(char), Conditions {})
  own.withdraw("{char}", :vertical) else own.get("{char}", :general) else 0
}

fn glyphs(pieces: [Piece]) -> List<Glyph> { pieces.map(piece => piece.glyph) }

fn main() {
  var book = GlyphTable.new(), house = ConditionalTable.new()
  book.add("株式会社", :vertical, 103)
  house.add("。", :vertical, 101)
  text = "株式会社だ。"
  looked_up = book.shape(text, :vertical, char => by_reading(house, char))
  paged = book.shape_page(text, 0, 6, :vertical, char => by_paging(house, char)).pieces
  changed = book.shape(text, :vertical, by_changing)
  book.add(".", :vertical, 101)
  own = book.shape(text, :vertical, char => {
    book.shape(if char == '。' { "." } else { "{char}" }, :vertical, k => u32(k))[0].glyph
  })

  Console.print("{glyphs(looked_up)} {glyphs(paged)} {glyphs(changed)} {glyphs(own)}")
}
EOF

echo "fonts: passed."
