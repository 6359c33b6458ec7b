// Writes a table's answers briefly, for the examples.

import tategaki { Direction, Piece, Table, TableKind }

// Returns the pieces that `shape` gives a whole text.
pub fn shaped(house: Table<any TableKind>, text: Str, direction: Direction = :vertical) -> Text {
  written(house.shape(text, direction, char => u32(char)), text)
}

// Returns the pieces that `shape_page` gives, and where the next page starts.
pub fn page(
  house: Table<any TableKind>,
  text: Str,
  start: Int,
  count: Int,
  direction: Direction = :vertical,
) -> (Text, Int) {
  set = house.shape_page(text, start, count, direction, char => u32(char))
  (written(set.pieces, text), set.next)
}

// Writes each piece as its characters, with `=glyph` if a rule chose it.
fn written(pieces: [Piece], text: Str) -> Text {
  words = pieces.map(piece => {
    text[piece.start..piece.end] + if piece.rule is none { "" } else { "={piece.glyph}" }
  })

  words.join(" ")
}
