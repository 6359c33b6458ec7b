// Why the model's answers meet the claims that are worded for callers.

part of tategaki

proof fn winner_is_best(house: Table<any TableKind>, text: Str, at: Int, direction: Direction) {
  require text.size <= 1 << 48, text.is_boundary(at)
  claim house.is_best(house.winner_at(text, at, direction), text, at, direction)

  prove every end in at..=text.size {
    found = house.book.in_force().applying(text, Size(at), Size(end - at), direction)
    (found?.scope == Scope.vertical) == house.applies(text, at, end, :vertical, direction)
      and if found is some(rule) {
        house.applies(text, at, end, rule.scope, direction)
          and house.rule(text[at..end], rule.scope) == rule.glyph
      } else {
        not house.applies(text, at, end, :general, direction)
      }
  }
}

proof fn few_probes_were_made(
  house: Table<any TableKind>,
  search: Search,
  text: Str,
  at: Int,
  direction: Direction,
) {
  require text.size <= 1 << 48
  require if text.is_boundary(at) {
    house.book.is_answer(search, text, at, direction)
  } else {
    search.probes == 0
  }

  claim house.are_few(search.probes, text, at, direction)

  if house.is_unconditional() and 0 <= at <= text.size {
    model.longest_wins(house.book.in_force(), text, Size(at), Size(text.size - at), direction)
  }

  if text.is_boundary(at) {
    barred = house.book.in_force().barred_count(text, at, text.size - at, direction)
    prove every n: Size {
      if n >= 1 and model.are_within(house.book.index.rules, n) {
        search.probes <= (1 + barred) * (1 + (n - 1).bit_width())
      }
    } by {
      rulebook.probes_are_few(house.book, search, text, at, direction, n)
    }
  }
}
