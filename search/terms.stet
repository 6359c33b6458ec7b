// The private terms that tategaki.stet's claims are written in.

part of tategaki

// Whether `text[piece.start..piece.end]` is in range and splits no character, for each piece.
// That follows from `divides`, but only by way of the piece before. Claiming it outright spares a
// caller's proof that step, and the next two terms start with it so that they can cut the pieces.
spec fn can_be_cut(pieces: [Piece], text: Str) -> Bool {
  every piece in pieces {
    piece.start < piece.end <= text.size
      and text.is_boundary(piece.start)
      and text.is_boundary(piece.end)
  }
}

// Whether each piece is the rule that wins where it starts in the whole text, or one character if
// no rule applies there.
spec fn Table.are_winners(self, pieces: [Piece], text: Str, direction: Direction) -> Bool {
  can_be_cut(pieces, text) and every piece in pieces {
    match @winner_at(text, piece.start, direction) {
      some(found) => piece.end - piece.start == found.size
        and piece.glyph == found.glyph
        and piece.rule == found.scope
      none => text[piece.start..piece.end].char_count() == 1 and piece.rule is none
    }
  }
}

// Whether no piece uses a rule that was withdrawn or refused, or whose conditions its neighbours
// don't meet, or sets a vertical shape on its side.
spec fn Table.are_allowed(self, pieces: [Piece], text: Str, direction: Direction) -> Bool {
  can_be_cut(pieces, text) and every piece in pieces {
    if piece.rule is some(scope) {
      @rule(text[piece.start..piece.end], scope) == piece.glyph
        and @applies(text, piece.start, piece.end, scope, direction)
    }
  }
}

// Whether each piece that has no rule has the font's glyph for its character. Keep this in a claim
// of its own, since a claim that calls the font says nothing if the font has an effect.
spec fn have_font_glyphs<E>(pieces: [Piece], text: Str, font: fn(Char) -> Glyph fails E) -> Bool {
  every piece in pieces { follows_font(piece, text, font) }
}

// Whether `best` applies at byte `at` and no longer rule does, and it's the vertical rule of its
// length if that applies.
spec fn Table.is_best(self, best: Match?, text: Str, at: Int, direction: Direction) -> Bool {
  end = at + model.size_of(best)
  (if best is some(found) {
    @applies(text, at, end, found.scope, direction)
      and @rule(text[at..end], found.scope) == found.glyph
      and (found.scope is :vertical) == @applies(text, at, end, :vertical, direction)
  })
    and every further in end + 1..=text.size {
      every scope: Scope { not @applies(text, at, further, scope, direction) }
    }
}

// If no rule has more than n characters, a search takes at most 1 + ⌈log₂ n⌉ probes. There's one
// search at byte `at`, and at most one more for each rule that's barred there.
spec fn Table.are_few(self, probes: Int, text: Str, at: Int, direction: Direction) -> Bool {
  barred = @book.in_force().barred_count(text, at, text.size - at, direction)
  (if @is_unconditional() { barred == 0 }) and every n: Size {
    if n >= 1 and model.are_within(@book.index.rules, n) {
      probes <= (1 + barred) * (1 + (n - 1).bit_width())
    }
  }
}

// Whether every rule but the one for this sequence and scope is as it was `before`.
spec fn Table.keeps_other_rules(self, before: Table<Kind>, sequence: Str, scope: Scope) -> Bool {
  every other: Text {
    every other_scope: Scope {
      (other == sequence and other_scope == scope)
        or (@rule(other, other_scope) == before.rule(other, other_scope)
          and @rule_conditions(other, other_scope) == before.rule_conditions(other, other_scope))
    }
  }
}

spec fn Table.has_rule(self, sequence: Str, direction: Direction) -> Bool {
  @rule(sequence, :general) is not none
    or (direction is :vertical and @rule(sequence, :vertical) is not none)
}
