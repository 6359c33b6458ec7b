#!/bin/sh
# Releases programs that take either kind of table, by a trait of their own and by `Table`.
# The first is README.md's way round `GlyphTable is Setter`, which doesn't build.
. "$(dirname "$0")/project.sh"

release_prints "[12354, 101]" <<'EOF'
import house/tategaki { GlyphTable, Table }

trait Setter { glyphs(self, text: Str) -> List<u32> }

Table<Kind> is Setter {
  fn glyphs(self, text: Str) -> List<u32> {
    @shape(text, :vertical, char => u32(char)).map(piece => piece.glyph)
  }
}

fn show(setter: any Setter) { Console.print("{setter.glyphs("あ。")}") }

fn main() {
  var rules = GlyphTable.new()
  rules.add("。", :vertical, 101)
  show(rules)
}
EOF

release_prints "[12354, 101]" "[12354, 111]" <<'EOF'
import house/tategaki { ConditionalTable, GlyphTable, Table, TableKind }

fn show(rules: Table<any TableKind>) {
  Console.print("{rules.shape("あ。", :vertical, char => u32(char)).map(piece => piece.glyph)}")
}

fn main() {
  var plain = GlyphTable.new(), conditional = ConditionalTable.new()
  plain.add("。", :vertical, 101)
  conditional.add("。", :vertical, 111)
  show(plain)
  show(conditional)
}
EOF

echo "traits: passed."
