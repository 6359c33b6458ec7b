// A user's program, which relies on the claims of every call, with fonts of its own.
// The gate proves it inside the package, and importer.sh releases it from outside.

import tategaki { Direction, Glyph, GlyphTable, Piece, Scope }

data NotInFont { char: Char }

fn set_page(house: GlyphTable, font: Map<Char, Glyph>, text: Str) -> List<Piece> {
  claim never panics
  claim terminates

  // No character is lost or set twice.
  claim if succeeds {
    (result.last()?.end else 0) == text.size and every n, piece in result {
      piece.start == (if n == 0 { 0 } else { result[n - 1].end }) and piece.start < piece.end
    }
  }

  // Each piece has the glyph of the rule that wins there, if any applies.
  claim if succeeds {
    every piece in result {
      if house.winner(text[piece.start..], :vertical) is some(found) { piece.glyph == found.glyph }
    }
  }

  house.shape(text, :vertical, char => font.get(char) else fail NotInFont { char })
}

// This font has an effect: it numbers the characters as they're met, to embed just those.
fn set_subset(house: GlyphTable, edit used: Map<Char, Glyph>, text: Str) -> List<Piece> {
  claim (result.last()?.end else 0) == text.size

  house.shape(text, :vertical, char => used.get_or_insert(char, Glyph(used.size)))
}

// Gives a sequence a new glyph, and returns the one that it had.
fn revise(edit house: GlyphTable, sequence: Str, scope: Scope, glyph: Glyph) -> Glyph? {
  claim fails == sequence.is_empty()
  claim if succeeds {
    house.rule(sequence, scope) == glyph and result == (old house).rule(sequence, scope)
  }

  had = house.get(sequence, scope)
  _ = house.withdraw(sequence, scope)
  house.add(sequence, scope, glyph)
  had
}

fn first_glyph(house: GlyphTable, text: Str, direction: Direction) -> Glyph? {
  claim never panics
  claim result == house.winner(text, direction)?.glyph

  house.longest_match(text, direction)?.glyph
}

fn probes(house: GlyphTable, text: Str) -> Int {
  claim never panics

  house.probe_count(text)
}

fn code_point(char: Char) -> Glyph { u32(char) }

// A reprint is set from a new table with the same rules.
pub proof fn reprint_is_the_same(house: GlyphTable, later: GlyphTable, text: Str) {
  require text.size <= 1 << 48
  require every sequence: Text {
    every scope: Scope { house.rule(sequence, scope) == later.rule(sequence, scope) }
  }

  claim if house.shape(text, :vertical, code_point) returns page
      and later.shape(text, :vertical, code_point) returns reprint {
    page == reprint
  }

  tategaki.same_rules_give_same_page(house, later, text, :vertical, code_point)
}

fn main() {
  var house = GlyphTable.new()
  _ = revise(edit house, "。", :vertical, 101)
  _ = revise(edit house, "。", :vertical, 102)
  var font = Map<Char, Glyph>()
  _ = set_subset(house, edit font, "株だ。")
  glyphs = set_page(house, font, "だ株。").map(piece => piece.glyph)
  Console.print("{glyphs} {first_glyph(house, "。", :vertical) else 0} {probes(house, "。")}")
}
