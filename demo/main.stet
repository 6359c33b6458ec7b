// Sets two pages and a running head, and changes the house's rules between the pages.

import tategaki { Direction, Glyph, GlyphTable }

// A real program would look in its font's character map. This one uses the code point.
fn font_glyph(char: Char) -> Glyph { u32(char) }

fn print_glyphs(house: GlyphTable, title: Str, text: Str, direction: Direction) {
  Console.print("{title}: {text}")
  for piece in house.shape(text, direction, font_glyph) {
    source = text[piece.start..piece.end]
    origin = if piece.rule is some(scope) { "{scope} rule" } else { "font" }
    Console.print("  {piece.start}..{piece.end} {source} -> {piece.glyph} ({origin})")
  }
}

fn main() {
  var house = GlyphTable.new()
  house.add("「", :vertical, 101)
  house.add("」", :vertical, 102)
  house.add("！？", :general, 201)
  house.add("株式", :general, 202)
  house.add("株式会社", :general, 203)
  house.add("株式会社", :vertical, 103)

  text = "「株式会社だ！？」"
  print_glyphs(house, "Running head", text, :horizontal)
  print_glyphs(house, "Page 1", text, :vertical)

  _ = house.withdraw("株式会社", :vertical)
  _ = house.withdraw("株式会社", :general)
  print_glyphs(house, "Page 2", text, :vertical)
}
