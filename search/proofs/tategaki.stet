// Why the model's answers meet the claims that are worded for callers.

part of tategaki

proof fn winner_is_best(house: Table<any TableKind>, text: Str, at: Int, direction: Direction) {
  require text.size <= max_real_size, text.is_boundary(at)
  claim house.is_best(house.winner_at(text, at, direction), text, at, direction)

  prove every end in at..=text.size {
    found = house.book.in_force().applying(text, Size(at), Size(end - at), direction)
    (found?.scope == Scope.vertical) == house.applies(text, at, end, :vertical, direction)
      and if found is some(rule) {
        house.applies(text, at, end, rule.scope, direction)
          and house.rule(text[at..end], rule.scope) == rule.glyph
      } else {
        not house.applies(text, at, end, :general, direction)
      }
  }
}

proof fn few_probes_were_made(
  house: Table<any TableKind>,
  search: Search,
  text: Str,
  at: Int,
  direction: Direction,
) {
  require text.size <= max_real_size
  require if text.is_boundary(at) {
    house.book.is_answer(search, text, at, direction)
  } else {
    search.probes == 0
  }

  claim house.are_few(search.probes, text, at, direction)

  if house.is_unconditional() and 0 <= at <= text.size {
    model.longest_wins(house.book.in_force(), text, Size(at), Size(text.size - at), direction)
  }

  if text.is_boundary(at) {
    barred = house.book.in_force().barred_count(text, at, text.size - at, direction)
    prove every n: Size {
      if n >= 1 and model.are_within(house.book.index.rules, n) {
        search.probes <= (1 + barred) * (1 + (n - 1).bit_width())
      }
    } by {
      rulebook.probes_are_few(house.book, search, text, at, direction, n)
    }
  }
}

proof fn pieces_follow_rules(
  house: Table<any TableKind>,
  pieces: [Piece],
  text: Str,
  direction: Direction,
  start: Int,
) {
  spec in_force = house.book.in_force()

  require text.size <= max_real_size
  require shaping.are_pieces(pieces, in_force, text, direction, start, model.end_of(pieces, start))

  claim house.are_winners(pieces, text, direction)
  claim house.are_allowed(pieces, text, direction)

  shaping.uncovered_are_chars(pieces, in_force, text, direction, start)
  shaping.rules_are_in_force(pieces, in_force, text, direction, start)
}

// If `stop` is `count` characters after `start`, pieces that just reach it have those characters.
proof fn page_has_its_count(pieces: [Piece], text: Str, start: Int, stop: Int, count: Int) {
  spec next = model.end_of(pieces, start)

  require text.size <= max_real_size, text.is_boundary(start), text.is_boundary(stop), start <= stop
  require text[start..stop].char_count() == min(count, text[start..].char_count())
  require divides(pieces, text, start, next), shaping.just_reach(pieces, start, stop)

  claim pieces.size <= count and pieces.is_empty() == (count == 0 or start == text.size)
  claim if pieces.last() is some(last) {
    start <= last.start
      and text.is_boundary(last.start)
      and text[start..last.start].char_count() < count
      and (count <= text[start..next].char_count() or next == text.size)
  }

  prove every n in 0..pieces.size {
    start <= pieces[n].start and utf8.rank(text, start) + n <= utf8.rank(text, pieces[n].start)
  } by {
    if n > 0 {
      utf8.ranks_are_ordered(text, pieces[n - 1].start, pieces[n].start)
    }
  }

  utf8.ranks_count_part(text, start, stop)
  utf8.ranks_count_part(text, start, text.size)
  utf8.ranks_are_ordered(text, stop, text.size)
  if pieces.last() is some(last) {
    utf8.ranks_count_part(text, start, next)
    utf8.ranks_are_ordered(text, last.start, stop)
  }
}
