// A user's program, which spells out the claims about each piece that the package words privately.
// The gate proves it inside the package, and importer.sh releases it from outside.

import tategaki { ConditionalTable, Piece }

// Sets the whole text, or just the page that starts at `page_start`.
pub fn set(house: ConditionalTable, text: Str, page_start: Int?) -> List<Piece> {
  claim if succeeds {
    every piece in result {
      match house.winner_at(text, piece.start, :vertical) {
        some(found) => piece.end - piece.start == found.size
          and piece.glyph == found.glyph
          and piece.rule == found.scope
        none => text[piece.start..piece.end].char_count() == 1 and piece.rule is none
      }
    }
  }

  claim if succeeds {
    every piece in result { piece.rule is not none or piece.glyph == 7 }
  }

  claim if succeeds {
    every piece in result {
      if piece.rule is some(scope) {
        house.rule(text[piece.start..piece.end], scope) == piece.glyph
          and house.applies(text, piece.start, piece.end, scope, :vertical)
      }
    }
  }

  start = page_start else return house.shape(text, :vertical, _ => 7)
  house.shape_page(text, start, 2, :vertical, _ => 7).pieces
}

fn main() {
  var house = ConditionalTable.new()
  house.add("。", :vertical, 101)
  whole = set(house, "はい。あ", none).map(piece => piece.glyph)
  page = set(house, "はい。あ", 3).map(piece => piece.glyph)
  Console.print("{whole} {page}")
}
