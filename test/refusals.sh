#!/bin/sh
# Checks that a font's failure can't be taken for a page's own refusal.
. "$(dirname "$0")/../slow/project.sh"

# Prints a program whose font runs the first argument for x. The second has any declarations.
program() {
  cat <<EOF
import house/tategaki { Glyph, GlyphTable, Page, PageRefusal }

${2:-}

fn font(char: Char) -> Glyph {
  if char == 'x' { $1 }
  u32(char)
}

fn set(house: GlyphTable, start: Int) -> Page { house.shape_page("あx。", start, 3, :vertical, font) }

fn report(house: GlyphTable, start: Int) -> Text {
  page = (set(house, start) catch PageRefusal.bad_start { return "bad start" }) catch _ {
    return "font failed"
  }

  "{page.pieces.map(piece => piece.glyph)} {page.next}"
}

fn main() {
  var house = GlyphTable.new()
  house.add("。", :vertical, 101)
  Console.print("{report(house, 1)}, {report(house, 0)}, {report(house, 4)}")
}
EOF
}

# The build of the program on standard input has to stop at that program's own line, and say why.
is_refused() {
  cat >src/main.stet
  if stet build --dev -o "$scratch/main" >"$scratch/said" 2>&1; then
    echo "It built, and prints: $("$scratch/main")"
    exit 1
  fi

  grep "^src/main.stet:.*can't fail with a .PageRefusal" "$scratch/said" || {
    cat "$scratch/said"
    exit 1
  }
}

program 'fail PageRefusal.bad_start' | is_refused

# It's the same however the font comes by a refusal, and whatever else it can fail with.
program 'fail PageRefusal.bad_count' | is_refused
program '_ = GlyphTable.new().shape_page("", 1, 1, :vertical, _ => 0)' | is_refused
program 'fail Mine.bad_start' 'type Mine = PageRefusal' | is_refused
program 'fail narrow()' 'type Narrow = PageRefusal where it is :bad_start
fn narrow() -> Narrow { :bad_start }' | is_refused
program 'any_of_three(char)' "data Early<A, B> { a: A, b: B }
data Late {}
fn any_of_three(char: Char) {
  if char == 'a' { fail Early { a: (1, 2), b: [1] } }
  if char == 'z' { fail Late {} }
  fail PageRefusal.bad_start
}" | is_refused

# So it is if the font is passed on by a function that knows nothing of its failures.
program 'fail PageRefusal.bad_start' \
  'fn pass_on<E>(house: GlyphTable, start: Int, given: fn(Char) -> Glyph fails E) -> Page {
  house.shape_page("あx。", start, 3, :vertical, given)
}' | sed 's/-> Page { house.*/-> Page { pass_on(house, start, font) }/' | is_refused

is_told_apart() {
  cat >src/main.stet
  stet build --dev -o "$scratch/main"
  test "$("$scratch/main")" = "bad start, font failed, [101] 7"
}

# Any other failure arrives as itself, even if it holds a refusal or has the same name.
program 'fail Missing {}' 'data Missing {}' | is_told_apart
program 'fail Inner { a: 1, refusal: PageRefusal.bad_start, b: 2 }' \
  'data Inner<A, R, B> { a: A, refusal: R, b: B }' | is_told_apart
program 'inner_page()' 'data InFont { refusal: PageRefusal }
fn inner_page() {
  _ = GlyphTable.new().shape_page("", 1, 1, :vertical, _ => 0) catch refusal { fail InFont { refusal } }
}' | is_told_apart

echo 'pub type PageRefusal = bad_start | bad_count' >src/mine.stet
program 'fail mine.PageRefusal.bad_start' 'import ./mine' | is_told_apart

echo "refusals: passed."
