// A user's program, which relies on the claims about rules with conditions.
// The gate proves it inside the package, and importer.sh releases it from outside.

import tategaki { CharRange, ConditionalTable, Conditions, Glyph, Piece, Refusal, Scope }

data NotInFont { char: Char }

fn set_page(house: ConditionalTable, font: Map<Char, Glyph>, text: Str) -> List<Piece> {
  claim never panics
  claim terminates

  // Each piece has the glyph of the rule that wins there, if any applies.
  claim if succeeds {
    every piece in result {
      if house.winner_at(text, piece.start, :vertical) is some(found) { piece.glyph == found.glyph }
    }
  }

  // If no rule has conditions, that depends only on the text from there on.
  claim if succeeds and house.is_unconditional() {
    every piece in result {
      if house.winner(text[piece.start..], :vertical) is some(found) { piece.glyph == found.glyph }
    }
  }

  house.shape(text, :vertical, char => font.get(char) else fail NotInFont { char })
}

// Adds a rule for a unit, which only applies after a digit.
fn add_unit(edit house: ConditionalTable, unit: Str, glyph: Glyph) -> Conditions? {
  claim if succeeds {
    house.rule(unit, :vertical) == glyph and result == house.rule_conditions(unit, :vertical)
  }

  house.add_when(unit, :vertical, glyph, Conditions { before: :only([CharRange('0', '9')]) })
  house.conditions(unit, :vertical)
}

fn glyph_at(house: ConditionalTable, text: Str, at: Int) -> Glyph? {
  claim never panics
  claim result == house.winner_at(text, at, :vertical)?.glyph

  house.match_at(text, at, :vertical)?.glyph
}

// `add` still has just the two refusals that a program from before conditions matches on.
fn advice(refusal: Refusal) -> Str {
  match refusal {
    :empty_sequence => "give a sequence"
    :conflict(_) => "withdraw the other rule"
  }
}

fn code_point(char: Char) -> Glyph { u32(char) }

// A reprint is set from a new table with the same rules and conditions.
pub proof fn reprint_is_the_same(house: ConditionalTable, later: ConditionalTable, text: Str) {
  require text.size <= 1 << 48
  require every sequence: Text {
    every scope: Scope {
      house.rule(sequence, scope) == later.rule(sequence, scope)
        and house.rule_conditions(sequence, scope) == later.rule_conditions(sequence, scope)
    }
  }

  claim if house.shape(text, :vertical, code_point) returns page
      and later.shape(text, :vertical, code_point) returns reprint {
    page == reprint
  }

  tategaki.same_rules_give_same_page(house, later, text, :vertical, code_point)
}

fn main() {
  var house = ConditionalTable.new()
  _ = add_unit(edit house, "トン", 201)
  font = Map<Char, Glyph>.of_pairs([('3', 1), ('シ', 2), ('ト', 3), ('ン', 4)])
  text = "3トンシトン"
  glyphs = set_page(house, font, text).map(piece => piece.glyph)
  Console.print("{glyphs} {glyph_at(house, text, 1) else 0} {glyph_at(house, text, 10) else 0}")
  house.add("トン", :vertical, 201) catch refusal { Console.print(advice(refusal)) }
}
