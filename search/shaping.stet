// Splits text into pieces. The screen settles one character after another, with no branch that
// depends on which they are, until it comes to one that needs a search.

part proofs/shaping

import masks
import ./limits { max_real_size }
import ./markers { is_screened }
import ./model { InForce, divides, end_of, follows_font, is_right }
import ./pairs { first_two }
import ./reader { Reader }
import ./rulebook { Rulebook, is_watching }
import ./rules { Direction, Glyph, Glyphs, Match, Piece, Scope }
import ./screen { Class, Lookup, Screen, Unit, settled_is_known, unknown }
import ./utf8
import ./window { Window, decoded_window_shows, look_size, prefetch }

// Up to this many bytes are searched in less time than a window takes to set up.
const max_tiny_size = 6

// Returns the pieces from byte `start` on that start before byte `stop`. Rules and their conditions
// see the whole text, so the last piece may end after `stop`.
pub inline fn shape<E>(
  book: Rulebook,
  text: Str,
  start: Size,
  stop: Size,
  direction: Direction,
  font: fn(Char) -> Glyph fails E,
) -> List<Piece> fails E {
  // The plain `require` keeps out the texts that thorough tests make up (PROOFS.md).
  require text.is_boundary(start), text.is_boundary(stop), start <= stop
  proved require book.is_valid(), text.is_boundary(start), text.is_boundary(stop), start <= stop
  claim if succeeds {
    are_pieces(result, book.in_force(), text, direction, start, end_of(result, start))
      and just_reach(result, start, stop)
  }

  claim if succeeds {
    every piece in result { follows_font(piece, text, font) }
  }

  if stop - start > max_tiny_size {
    return shape_by_windows(book, text, start, stop, direction, font)
  }

  var reader = Reader.for_part(text, start, stop), pieces = List<Piece>(), at = start
  while at < stop {
    // The text from `start` to `at` has the right pieces.
    invariant are_pieces(pieces, book.in_force(), text, direction, start, at)

    at = add_searched(book, edit reader, at, direction, edit pieces, font, proof_only(start))
  }

  pieces
}

simd fn shape_by_windows<E>(
  book: Rulebook,
  text: Str,
  start: Size,
  stop: Size,
  direction: Direction,
  font: fn(Char) -> Glyph fails E,
) -> List<Piece> fails E {
  proved require book.is_valid(), text.is_boundary(start), text.is_boundary(stop), start <= stop
  claim if succeeds {
    are_pieces(result, book.in_force(), text, direction, start, end_of(result, start))
      and just_reach(result, start, stop)
  }

  claim if succeeds {
    every piece in result { follows_font(piece, text, font) }
  }

  prefetch(text.bytes[start..stop])
  var reader = Reader.for_part(text, start, stop), window = Window.new()
  var pieces = List<Piece>(), at = start
  while at < stop {
    invariant are_pieces(pieces, book.in_force(), text, direction, start, at)

    // Any piece so far that has no rule has the font's glyph.
    invariant every piece in pieces { follows_font(piece, text, font) }

    origin = at
    limit = origin + window.fill(text.bytes[origin..stop])
    if origin == start {
      pieces.reserve(window.char_count + count_starts(text.bytes[limit..stop]))
    }

    proof decoded_window_shows(window, text, origin, limit, stop)
    spec scene = Scene {
      in_force: book.in_force(),
      screen: book.index.screen,
      direction,
      text,
      start,
      window,
      origin,
      limit,
    }

    while at < limit {
      invariant reader.text == text and reader.position() <= at and text.is_boundary(at)
      invariant are_pieces(pieces, book.in_force(), text, direction, start, at)

      at = settle(
        book.index.screen,
        direction,
        window,
        origin,
        at,
        edit pieces,
        font,
        proof_only(scene),
      )
      at = add_searched(book, edit reader, at, direction, edit pieces, font, proof_only(start))
    }
  }

  pieces
}

inline fn count_starts(bytes: [u8]) -> Size { bytes.count(byte => (byte & 0xc0) != 0x80) }

// Adds the piece that starts at byte `at`, and returns where it ends.
inline fn add_searched<E>(
  book: Rulebook,
  edit reader: Reader,
  at: Size,
  direction: Direction,
  edit pieces: List<Piece>,
  font: fn(Char) -> Glyph fails E,
  start: ProofOnly<Size>,
) -> Size fails E {
  spec text = (old reader).text
  proved require book.is_valid(), text.is_boundary(at), reader.position() <= at < text.size
  proved require are_pieces(pieces, book.in_force(), text, direction, start, at)
  claim reader.text == text and reader.position() <= at
  claim if succeeds {
    at < result
      and text.is_boundary(result)
      and are_pieces(pieces, book.in_force(), text, direction, start, result)
  }

  claim if succeeds {
    has_one_more(pieces, old pieces) and follows_font(pieces[pieces.size - 1], text, font)
  }

  proof piece_ends_whole(book.in_force(), text, at, direction)
  piece = if search(book, edit reader, at, direction) is some(found) {
    Piece { start: at, end: at + found.size, glyph: found.glyph, rule: found.scope }
  } else {
    (code, end) = utf8.code_at(reader.text, at)
    Piece { start: at, end, glyph: font(Char(code)), rule: none }
  }

  pieces.push(piece)
  piece.end
}

// `search_at` is inlined, and in the caller it would take the registers that `settle` needs.
fn search(book: Rulebook, edit reader: Reader, at: Size, direction: Direction) -> Match? {
  proved require book.is_valid(), reader.text.is_boundary(at), reader.position() <= at
  claim result == book.in_force().winner(reader.text, at, direction)
  claim reader.text == old reader.text and reader.position() <= at

  book.search_at(edit reader, at, direction).best
}

// The next character to settle, and the part of the window that's being looked at.
type Cursor {
  at: Size,
  unit: Unit,
  class: Class,
  // That part begins at byte `from` of the text. `starts` has the starts in it that are after `at`.
  from: Size = 0,
  starts: u64 = 0,
}

// Adds the pieces from byte `at` on that need no search, and returns where the next one starts.
// The window begins at byte `origin`, and its last character always needs a search.
inline fn settle<E>(
  screen: Screen,
  direction: Direction,
  window: Window,
  origin: Size,
  at: Size,
  edit pieces: List<Piece>,
  font: fn(Char) -> Glyph fails E,
  scene: ProofOnly<Scene>,
) -> Size fails E {
  proved require scene.is_valid(), identical(scene.screen, screen), identical(scene.window, window)
  proved require scene.direction == direction, scene.origin == origin, origin <= at < scene.limit
  proved require scene.text.is_boundary(at), scene.has_pieces(pieces, at)
  claim if succeeds {
    at <= result < scene.limit
      and scene.text.is_boundary(result)
      and scene.has_pieces(pieces, result)
  }

  claim if succeeds and every piece in old pieces { follows_font(piece, scene.text, font) } {
    every piece in pieces { follows_font(piece, scene.text, font) }
  }

  classes = screen.classes.value[..]
  lookup = screen.lookup(direction)
  unit = window.units[at - origin]
  var cursor = Cursor { at, unit, class: classes[unit] }
  loop {
    // The pieces so far are right, and end at the cursor.
    invariant at <= cursor.at and cursor.is_in(scene) and scene.has_pieces(pieces, cursor.at)

    (units, starts) = window.look(cursor.at - origin)
    (cursor.from, cursor.starts) = (cursor.at, starts)

    // The compiler wouldn't unroll this. Three characters take at most nine bytes.
    while cursor.at - cursor.from <= look_size - 9 {
      // The pieces so far are right, and end at the cursor.
      invariant at <= cursor.at and cursor.is_in(scene) and scene.has_pieces(pieces, cursor.at)
      invariant if every piece in old pieces { follows_font(piece, scene.text, font) } {
        every piece in pieces { follows_font(piece, scene.text, font) }
      }

      if not cursor.settle_one(classes, lookup, units, edit pieces, font, scene) {
        return cursor.at
      }

      if not cursor.settle_one(classes, lookup, units, edit pieces, font, scene) {
        return cursor.at
      }

      if not cursor.settle_one(classes, lookup, units, edit pieces, font, scene) {
        return cursor.at
      }
    }
  }
}

// Adds one character's piece and moves on, or returns false if that character needs a search.
inline fn Cursor.settle_one<E>(
  edit self,
  classes: [Class],
  lookup: Lookup,
  units: [Unit],
  edit pieces: List<Piece>,
  font: fn(Char) -> Glyph fails E,
  scene: ProofOnly<Scene>,
) -> Bool fails E {
  proved require scene.is_valid(),
    classes == scene.screen.classes.value,
    identical(lookup, scene.screen.spec_lookup(scene.direction))
  proved require @is_in(scene),
    @looks_at(scene, units),
    @at - @from <= look_size - 3,
    scene.has_pieces(pieces, @at)
  claim if succeeds {
    @is_in(scene) and @looks_at(scene, units) and scene.has_pieces(pieces, @at)
  }

  claim if succeeds { @from == old @from and old @at <= @at <= old @at + 3 }
  claim if succeeds and result { old @at < @at }
  claim if succeeds {
    pieces == old pieces
      or (has_one_more(pieces, old pieces)
        and follows_font(pieces[pieces.size - 1], scene.text, font))
  }

  offset = masks.first_set_bit(@starts)
  next = units[offset]
  next_class = classes[next]
  if lookup.needs_search(@class, next_class) { return false }
  proof next_start_is_next_char(self, scene, units, offset)

  // The rule's glyph is read even if there's no rule, so that a simple font needs no branch.
  rule = lookup.rules[@class]
  ruled = lookup.glyphs[@class]
  glyph = if rule is none { font(Char(u32(@unit))) } else { ruled }
  end = @from + offset
  proof settled_is_right(scene, Piece { start: @at, end, glyph, rule })
  pieces.push(Piece { start: @at, end, glyph, rule })
  (@at, @unit, @class) = (end, next, next_class)
  @starts = masks.clear_first_set_bit(@starts)
  true
}
