// Why the screen gives a character the piece that a search would.

part of shaping

// Whether these are the right pieces for `text[start..end]`.
pub spec fn are_pieces(
  pieces: [Piece],
  in_force: InForce,
  text: Str,
  direction: Direction,
  start: Int,
  end: Int,
) -> Bool {
  divides(pieces, text, start, end)
    and every piece in pieces { is_right(piece, in_force, text, direction) }
}

// Whether pieces that begin at byte `start` reach byte `stop`, and wouldn't without the last one.
pub spec fn just_reach(pieces: [Piece], start: Int, stop: Int) -> Bool {
  stop <= end_of(pieces, start) and if pieces.last() is some(last) { last.start < stop }
}

spec fn has_one_more(pieces: [Piece], before: [Piece]) -> Bool {
  pieces.size == before.size + 1 and pieces[..before.size] == before
}

// What stays the same while the characters in one window are settled.
spec data Scene {
  in_force: InForce,
  screen: Screen,
  direction: Direction,
  text: Text,
  // Where the first piece starts.
  start: Int,
  window: Window,
  origin: Int,
  limit: Int,
}

spec fn Scene.is_valid(self) -> Bool {
  @text.size <= max_real_size
    and is_screened(@screen, @in_force.rules)
    and is_watching(@screen, @in_force.conditions)
    and @window.shows(@text, @origin, @limit)
}

spec fn Scene.has_pieces(self, pieces: [Piece], end: Int) -> Bool {
  are_pieces(pieces, @in_force, @text, @direction, @start, end)
}

// Whether the cursor is at a character in the window, and has its unit and class.
spec fn Cursor.is_in(self, scene: Scene) -> Bool {
  code = utf8.code(scene.text, @at)
  scene.origin <= @at < scene.limit
    and scene.text.is_boundary(@at)
    and @unit == min(code, unknown)
    and @class == scene.screen.class_of(code)
}

// Whether `units` and the cursor's `starts` are for the part of the window that it's looking at.
spec fn Cursor.looks_at(self, scene: Scene, units: [Unit]) -> Bool {
  offset = @from - scene.origin
  0 <= offset <= scene.window.units.size - units.size
    and @from <= @at
    and units.size > look_size
    and units == scene.window.units[offset..offset + units.size]
    and every k in 0..=look_size {
      has_bit(@starts, k) == (@from + k > @at and scene.window.is_start(offset + k))
    }
}

pub proof fn uncovered_are_chars(
  pieces: [Piece],
  in_force: InForce,
  text: Str,
  direction: Direction,
  start: Int,
) {
  require are_pieces(pieces, in_force, text, direction, start, end_of(pieces, start))
  claim every piece in pieces {
    text.is_boundary(piece.start)
      and text.is_boundary(piece.end)
      and piece.start < piece.end
      and if piece.rule is none { text[piece.start..piece.end].char_count() == 1 }
  } by {
    utf8.char_is_whole(text, piece.start)
  }
}

pub proof fn rules_are_in_force(
  pieces: [Piece],
  in_force: InForce,
  text: Str,
  direction: Direction,
  start: Int,
) {
  require are_pieces(pieces, in_force, text, direction, start, end_of(pieces, start))
  claim every piece in pieces {
    text.is_boundary(piece.start)
      and text.is_boundary(piece.end)
      and piece.start < piece.end
      and if piece.rule is some(scope) {
        sequence = text[piece.start..piece.end]
        conditions = model.conditions_of(in_force.conditions, sequence, scope)
        in_force.rules.get((sequence, scope)) == piece.glyph
          and (scope is :general or direction is :vertical)
          and model.are_met(conditions, text, piece.start, piece.end)
      }
  }
}

// The rules in force decide all of a text's pieces, apart from the glyphs that the font gives.
pub proof fn pieces_are_unique(
  a: [Piece],
  a_rules: InForce,
  b: [Piece],
  b_rules: InForce,
  text: Str,
  direction: Direction,
) {
  require are_pieces(a, a_rules, text, direction, 0, text.size),
    are_pieces(b, b_rules, text, direction, 0, text.size)
  require a_rules.is_same_as(b_rules)

  claim a.size == b.size
  claim every n in 0..min(a.size, b.size) { are_alike(a[n], b[n]) }

  prove every piece in b { is_right(piece, a_rules, text, direction) } by {
    model.same_rules_give_same_winner(
      a_rules,
      b_rules,
      text,
      piece.start,
      Size(text.size - piece.start),
      direction,
    )
  }

  prove every n in 0..min(a.size, b.size) { are_alike(a[n], b[n]) }
}

// Whether two pieces are the same, apart from any glyph that the font gave them.
pub spec fn are_alike(a: Piece, b: Piece) -> Bool {
  a.start == b.start
    and a.end == b.end
    and a.rule == b.rule
    and (a.rule is none or a.glyph == b.glyph)
}

proof fn piece_ends_whole(in_force: InForce, text: Str, at: Size, direction: Direction) {
  require text.size <= max_real_size
  require at < text.size, text.is_boundary(at)

  claim text.is_boundary(utf8.after(text, at))
  claim if in_force.winner(text, at, direction) is some(found) { text.is_boundary(at + found.size) }

  utf8.char_is_whole(text, at)
}

// If the screen settles a character, the first of `starts` is where it ends, inside the window.
proof fn next_start_is_next_char(cursor: Cursor, scene: Scene, units: [Unit], offset: Int) {
  require scene.is_valid(),
    cursor.is_in(scene),
    cursor.looks_at(scene, units),
    cursor.at - cursor.from <= look_size - 3
  require offset == masks.first_set_bit(cursor.starts), 0 <= offset < units.size
  require not scene.screen.spec_lookup(scene.direction)
    .needs_search(cursor.class, scene.screen.class_of(u32(units[offset])))

  spec end = utf8.after(scene.text, cursor.at)
  claim cursor.from + offset == end
    and end <= cursor.at + 3
    and end < scene.limit
    and scene.text.is_boundary(end)
  claim units[offset] == utf8.code(scene.text, end)
    and cursor.unit == utf8.code(scene.text, cursor.at)

  code = utf8.code(scene.text, cursor.at)
  settled_is_known(scene.screen, code, u32(units[offset]), scene.direction, Glyphs {})
  utf8.char_is_whole(scene.text, cursor.at)

  // The next start is the character's end or the window's. The window's has an `unknown` unit,
  // which would have needed a search.
  stop = min(end, scene.limit) - cursor.from
  prove has_bit(cursor.starts, stop) and every k in 0..stop { not has_bit(cursor.starts, k) }
}

// The screen never settles a character at which a longer rule matches, and its copy of the
// character's own rule is current.
proof fn settled_is_right(scene: Scene, piece: Piece) {
  spec text = scene.text
  spec lookup = scene.screen.spec_lookup(scene.direction)
  spec class = scene.screen.class_of(utf8.code(text, piece.start))

  require scene.is_valid(),
    text.is_boundary(piece.start),
    piece.end == utf8.after(text, piece.start),
    piece.end < text.size
  require not lookup.needs_search(class, scene.screen.class_of(utf8.code(text, piece.end)))
  require piece.rule == lookup.rules[class],
    piece.rule is none or piece.glyph == lookup.glyphs[class]

  claim is_right(piece, scene.in_force, text, scene.direction)

  rest = text[piece.start..]
  size = Size(piece.end - piece.start)
  utf8.part_agrees(text, piece.start, rest)
  utf8.first_chars_end(rest)
  utf8.beginning_agrees(rest, rest[..size])
  own = model.glyphs_of(scene.in_force.rules, rest[..size])
  settled_is_known(
    scene.screen,
    utf8.code(text, piece.start),
    utf8.code(text, piece.end),
    scene.direction,
    own,
  )
  prove utf8.length(rest[..size]) == 1 and scene.screen.knows(utf8.code(rest, 0), own)
  model.rule_is_winner(scene.in_force.rules, rest, size, scene.direction)
  prove every other: Size {
    if model.rule_at(scene.in_force.rules, rest, other, scene.direction) is not none {
      other == size
    }
  } by {
    model.rule_is_sequence(scene.in_force.rules, rest, other, scene.direction)
    utf8.beginning_agrees(rest, rest[..other])
    utf8.first_chars_end(rest[..other])
  }

  // So the only rule that could match is the character's own, which has no conditions.
  model.longest_bounds_winner(scene.in_force, text, piece.start, rest.size, scene.direction)
  prove every scope: Scope {
    model.conditions_of(scene.in_force.conditions, rest[..size], scope).is_empty()
  }
}
