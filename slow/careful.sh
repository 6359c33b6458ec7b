#!/bin/sh
# Releases programs that say `must only panic explicitly`, and have no proof steps, checks or panics.
. "$(dirname "$0")/project.sh"

careful() {
  printf 'must only panic explicitly\n\n'
  cat
}

for example in 1 2 3; do
  readme_block stet $example | careful | release_prints "$(readme_block text $example)"
done

careful <<'EOF' | release_prints "あ の 株式会社 だ" "の 株式会社"
import house/tategaki { GlyphTable }

pub fn cut(house: GlyphTable, text: Str) -> List<Text> {
  var sources = List<Text>()
  for piece in house.shape(text, :vertical, char => u32(char)) {
    sources.push(text[piece.start..piece.end])
  }

  sources
}

pub fn cut_page(house: GlyphTable, text: Str, start: Int, count: Int) -> List<Text> {
  page = house.shape_page(text, start, count, :vertical, char => u32(char))
  page.pieces.map(piece => text[piece.start..piece.end])
}

fn main() {
  var house = GlyphTable.new()
  house.add("株式会社", :vertical, 103)
  Console.print(cut(house, "あの株式会社だ").join(" "))
  Console.print(cut_page(house, "あの株式会社だ", 3, 2).join(" "))
}
EOF

# One call that a proof can't get past spoils its whole function, so this one makes them all. It
# reaches its pieces in several ways, with a constant table and with fonts that use it, fail or edit.
careful <<'EOF' | release_prints "。 12 株式 だ | 。 だ | だ 株式 12 。 | 12 株式 | だ"
import house/tategaki { CharRange, ConditionalTable, Conditions, Glyph, GlyphTable }

data NotInFont { char: Char }

const house: GlyphTable = house_rules()

fn house_rules() -> GlyphTable {
  var rules = GlyphTable.new()
  rules.add("。", :vertical, 101)
  rules
}

pub fn cut(edit book: ConditionalTable, text: Str, start: Int, count: Int) -> List<Text> {
  book.add("株式", :general, 202)
  book.add_when("12", :vertical, 112, Conditions { after: :except([CharRange('0', '9')]) })
  _ = book.withdraw("株式会社", :vertical)
  _ = (book.get(text, :general), book.conditions(text, :general))
  _ = (book.longest_match(text, :vertical), book.match_at(text, start, :vertical))
  _ = (book.probe_count(text), book.probe_count_at(text, start, :vertical))

  pieces = book.shape(text, :vertical, char => house.get("{char}", :vertical) else u32(char))
  var sources: List<Text> = pieces.map(piece => text[piece.start..piece.end])
  sources.push("|")
  if pieces.first() is some(first) { sources.push(text[first.start..first.end]) }
  if pieces.last() is some(last) { sources.push(text[last.start..last.end]) }

  sources.push("|")
  var used = Map<Char, Glyph>()
  numbered = book.shape(text, :vertical, char => used.get_or_insert(char, u32(char)))
  for n in reverse 0..numbered.size { sources.push(text[numbered[n].start..numbered[n].end]) }

  sources.push("|")
  page = book.shape_page(text, start, count, :vertical, char => {
    used.get(char) else fail NotInFont { char }
  })

  for piece in page.pieces { sources.push(text[piece.start..piece.end]) }
  sources + ["|", text[page.next..]]
}

fn main() {
  var book = ConditionalTable.new()
  Console.print(cut(edit book, "。12株式だ", 3, 3).join(" "))
}
EOF

echo "careful: passed."
