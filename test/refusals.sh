#!/bin/sh
# Checks that a font's failure can't be taken for a page's own refusal.
. "$(dirname "$0")/../slow/project.sh"

# Prints a program whose font runs the first argument for x. The second has any declarations.
program() {
  cat <<EOF
import house/tategaki { Glyph, GlyphTable, Page, PageRefusal }

${2:-}

fn font(char: Char) -> Glyph {
  if char == 'x' { $1 }
  u32(char)
}

fn set(house: GlyphTable, start: Int) -> Page { house.shape_page("あx。", start, 3, :vertical, font) }

fn report(house: GlyphTable, start: Int) -> Text {
  page = (set(house, start) catch PageRefusal.bad_start { return "bad start" }) catch _ {
    return "font failed"
  }

  "{page.pieces.map(piece => piece.glyph)} {page.next}"
}

fn main() {
  var house = GlyphTable.new()
  house.add("。", :vertical, 101)
  Console.print("{report(house, 1)}, {report(house, 0)}, {report(house, 4)}")
}
EOF
}

# The build of the program on standard input has to stop at that program's own line, and say why.
is_refused() {
  cat >src/main.stet
  if stet build --dev -o "$scratch/main" >"$scratch/said" 2>&1; then
    echo "It built, and prints: $("$scratch/main")"
    exit 1
  fi

  grep "^src/main.stet:.*can't fail with a .PageRefusal" "$scratch/said" || {
    cat "$scratch/said"
    exit 1
  }
}

program 'fail PageRefusal.bad_start' | is_refused

echo "refusals: passed."
