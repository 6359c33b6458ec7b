#!/bin/sh
# Releases programs that keep a table in a constant.
. "$(dirname "$0")/project.sh"

# Prints a program whose constant has 。 as 101, and which prints this value.
with_constant() {
  cat <<EOF
import house/tategaki { GlyphTable }

const house: GlyphTable = house_rules()

fn house_rules() -> GlyphTable {
  var rules = GlyphTable.new()
  rules.add("。", :vertical, 101) catch _ { panic("the table was empty") }
  rules
}

fn main() { Console.print("{$1}") }
EOF
}

with_constant 'house.shape("あ。", :vertical, char => u32(char)).map(piece => piece.glyph)' |
  release_prints "[12354, 101]"
with_constant 'house.get("。", :vertical) else 0' | release_prints 101

release_prints "[112, 24059, 49, 50, 51] 11" "[49, 50] [112]" <<'EOF'
import house/tategaki { CharRange, ConditionalTable, Conditions, Glyph }

const digits: List<CharRange> = [CharRange('0', '9')]
const house: ConditionalTable = house_rules()

fn house_rules() -> ConditionalTable {
  var rules = ConditionalTable.new()
  alone = Conditions { before: :except(digits), after: :except(digits) }
  rules.add_when("12", :vertical, 112, alone) catch _ { panic("the table was empty") }
  rules
}

fn glyphs(rules: ConditionalTable, text: Str) -> List<Glyph> {
  rules.shape(text, :vertical, char => u32(char)).map(piece => piece.glyph)
}

fn main() {
  page = house.shape_page("第12巻123", 3, 6, :vertical, char => u32(char))
  Console.print("{page.pieces.map(piece => piece.glyph)} {page.next}")

  var revised = copy house
  _ = revised.withdraw("12", :vertical)
  Console.print("{glyphs(revised, "12")} {glyphs(house, "12")}")
}
EOF

# Any call may go into making a constant, from nothing or from another, and any may read one.
release_prints "3 [1, 2, 4] [1, 2, 4] 12" "true 2 4 true" <<'EOF'
import house/tategaki { CharRange, ConditionalTable, Conditions, Glyph, GlyphTable }

const text = "。121株式"
const first: ConditionalTable = first_rules()
const editions: List<ConditionalTable> = [first, revised(first)]
const fallback: GlyphTable = fallback_rules()
const sample: List<Glyph> = glyphs(editions[1])

fn first_rules() -> ConditionalTable fails tategaki.Refusal | tategaki.ConditionalRefusal {
  var rules = ConditionalTable.new()
  for n, sequence in ["。", "121", "株式会社", "株式", "12"] {
    rules.add(sequence, :general, u32(n + 1))
  }

  rules.add_when("。", :vertical, 9, Conditions { after: :only([CharRange('0', '9')]) })
  rules
}

fn revised(take rules: ConditionalTable) -> ConditionalTable {
  _ = rules.withdraw("。", :vertical)
  for sequence in ["株式会社", "12"] { _ = rules.withdraw(sequence, :general) }
  rules
}

fn fallback_rules() -> GlyphTable {
  var rules = GlyphTable.new()
  rules.add("株", :general, editions[0].get("株式", :general) else 0)
  rules
}

fn glyphs(rules: ConditionalTable) -> List<Glyph> {
  rules.shape(text, :vertical, char => u32(char)).map(piece => piece.glyph)
}

fn main() {
  house = editions[1]
  page = house.shape_page(text, 0, 6, :vertical, char => {
    fallback.get("{char}", :general) else u32(char)
  })

  Console.print("{house.rule_count} {sample} {page.pieces.map(piece => piece.glyph)} {page.next}")

  has_conditions = first.conditions("。", :vertical) != Conditions {}
  inside = house.match_at(text, 3, :vertical)?.glyph else 0
  longest = fallback.longest_match("株", :vertical)?.glyph else 0
  Console.print("{has_conditions} {inside} {longest} {first.probe_count(text) > 0}")
}
EOF

echo "constants: passed."
