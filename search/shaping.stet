// Splits text into pieces. The screen settles one character after another, with no branch that
// depends on which they are, until it comes to one that needs a search.

import masks
import ./markers { Index }
import ./reader { Reader }
import ./rules { Direction, Glyph, Match, Piece }
import ./screen { Class, Lookup, Screen, Unit }
import ./utf8
import ./window { Window, look_size, prefetch }

// A text of up to this many bytes is searched in less time than a window takes to set up.
const max_tiny_size = 6

pub inline fn shape<E>(
  index: Index,
  text: Str,
  direction: Direction,
  font: fn(Char) -> Glyph fails E,
) -> List<Piece> fails E {
  if text.size > max_tiny_size { return shape_by_windows(index, text, direction, font) }

  var reader = Reader.new(text), pieces = List<Piece>(), at: Size = 0
  while at < text.size {
    at = add_searched(index, edit reader, at, direction, edit pieces, font)
  }

  pieces
}

simd fn shape_by_windows<E>(
  index: Index,
  text: Str,
  direction: Direction,
  font: fn(Char) -> Glyph fails E,
) -> List<Piece> fails E {
  prefetch(text)
  var reader = Reader.new(text), window = Window.new(), pieces = List<Piece>(), at: Size = 0
  while at < text.size {
    origin = at
    limit = origin + window.fill(text.bytes[origin..])
    if origin == 0 {
      pieces.reserve(window.char_count + count_starts(text.bytes[limit..]))
    }

    while at < limit {
      at = settle(index.screen, direction, window, origin, at, edit pieces, font)
      at = add_searched(index, edit reader, at, direction, edit pieces, font)
    }
  }

  pieces
}

inline fn count_starts(bytes: [u8]) -> Size { bytes.count(byte => (byte & 0xc0) != 0x80) }

// Adds the piece that starts at byte `at`, and returns where it ends.
inline fn add_searched<E>(
  index: Index,
  edit reader: Reader,
  at: Size,
  direction: Direction,
  edit pieces: List<Piece>,
  font: fn(Char) -> Glyph fails E,
) -> Size fails E {
  piece = if search(index, edit reader, at, direction) is some(found) {
    Piece { start: at, end: at + found.size, glyph: found.glyph, rule: found.scope }
  } else {
    (code, end) = utf8.code_at(reader.text, at)
    Piece { start: at, end, glyph: font(Char(code)), rule: none }
  }

  pieces.push(piece)
  piece.end
}

// `search_at` is inlined, and in the caller it would take the registers that `settle` needs.
fn search(index: Index, edit reader: Reader, at: Size, direction: Direction) -> Match? {
  index.search_at(edit reader, at, direction).best
}

// The next character to settle, and the part of the window that's being looked at.
type Cursor {
  at: Size,
  unit: Unit,
  class: Class,
  // That part begins at byte `from` of the text. `starts` has the starts in it that are after `at`.
  from: Size = 0,
  starts: u64 = 0,
}

// Adds the pieces from byte `start` on that need no search, and returns where the next one starts.
// The window begins at byte `origin`, and its last character always needs a search.
inline fn settle<E>(
  screen: Screen,
  direction: Direction,
  window: Window,
  origin: Size,
  start: Size,
  edit pieces: List<Piece>,
  font: fn(Char) -> Glyph fails E,
) -> Size fails E {
  classes = screen.classes.value[..]
  lookup = screen.lookup(direction)
  unit = window.units[start - origin]
  var cursor = Cursor { at: start, unit, class: classes[unit] }
  loop {
    (units, starts) = window.look(cursor.at - origin)
    (cursor.from, cursor.starts) = (cursor.at, starts)

    // The compiler wouldn't unroll this. Three characters take at most nine bytes.
    while cursor.at - cursor.from <= look_size - 9 {
      if not cursor.settle_one(classes, lookup, units, edit pieces, font) { return cursor.at }
      if not cursor.settle_one(classes, lookup, units, edit pieces, font) { return cursor.at }
      if not cursor.settle_one(classes, lookup, units, edit pieces, font) { return cursor.at }
    }
  }
}

// Adds one character's piece and moves on, or returns false if that character needs a search.
inline fn Cursor.settle_one<E>(
  edit self,
  classes: [Class],
  lookup: Lookup,
  units: [Unit],
  edit pieces: List<Piece>,
  font: fn(Char) -> Glyph fails E,
) -> Bool fails E {
  offset = masks.first_set_bit(@starts)
  next = units[offset]
  next_class = classes[next]
  if lookup.needs_search(@class, next_class) { return false }

  // The rule's glyph is read even if there's no rule, so that a simple font needs no branch.
  rule = lookup.rules[@class]
  ruled = lookup.glyphs[@class]
  glyph = if rule is none { font(Char(u32(@unit))) } else { ruled }
  end = @from + offset
  pieces.push(Piece { start: @at, end, glyph, rule })
  (@at, @unit, @class) = (end, next, next_class)
  @starts = masks.clear_first_set_bit(@starts)
  true
}
