#!/bin/sh
# Releases programs that keep a table in a constant.
. "$(dirname "$0")/project.sh"

# Prints a program whose constant has 。 as 101, and which prints this value.
with_constant() {
  cat <<EOF
import house/tategaki { GlyphTable }

const house: GlyphTable = house_rules()

fn house_rules() -> GlyphTable {
  var rules = GlyphTable.new()
  rules.add("。", :vertical, 101) catch _ { panic("the table was empty") }
  rules
}

fn main() { Console.print("{$1}") }
EOF
}

with_constant 'house.shape("あ。", :vertical, char => u32(char)).map(piece => piece.glyph)' |
  release_prints "[12354, 101]"
with_constant 'house.get("。", :vertical) else 0' | release_prints 101

release_prints "[112, 24059, 49, 50, 51] 11" "[49, 50] [112]" <<'EOF'
import house/tategaki { CharRange, ConditionalTable, Conditions, Glyph }

const digits: List<CharRange> = [CharRange('0', '9')]
const house: ConditionalTable = house_rules()

fn house_rules() -> ConditionalTable {
  var rules = ConditionalTable.new()
  alone = Conditions { before: :except(digits), after: :except(digits) }
  rules.add_when("12", :vertical, 112, alone) catch _ { panic("the table was empty") }
  rules
}

fn glyphs(rules: ConditionalTable, text: Str) -> List<Glyph> {
  rules.shape(text, :vertical, char => u32(char)).map(piece => piece.glyph)
}

fn main() {
  page = house.shape_page("第12巻123", 3, 6, :vertical, char => u32(char))
  Console.print("{page.pieces.map(piece => piece.glyph)} {page.next}")

  var revised = copy house
  _ = revised.withdraw("12", :vertical)
  Console.print("{glyphs(revised, "12")} {glyphs(house, "12")}")
}
EOF

echo "constants: passed."
