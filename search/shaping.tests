import ./conditions { CharRange, Conditions }

// A `settle` that left every character to the search would meet every claim, but be much slower.
test "ordinary characters and rules for one character are settled without a search" {
  var book = Rulebook.new()
  _ = book.add("。", :vertical, 1)
  _ = book.add("株式", :general, 2)

  // Conditions cost no search, except at a character whose own rule still has some.
  after_digits = Conditions { before: :only([CharRange('0', '9')]) }
  _ = book.add("株主", :general, 3)
  book.restrict("株主", :general, after_digits)
  _ = book.add("。", :general, 4)
  book.restrict("。", :general, after_digits)
  book.remove("。", :general)

  ordinary = "その株を売った。".repeat(each(1, 20))
  text = ordinary + "株式だ。"
  direction = each(Direction.all)
  var window = Window.new(), pieces = List<Piece>()
  window_size = window.fill(text.bytes)
  scene: ProofOnly<Scene> = proof_only(
    Scene {
      screen: book.index.screen,
      in_force: book.in_force(),
      window,
      text,
      start: 0,
      direction,
      origin: 0,
      limit: window_size,
    }
  )

  end = settle(book.index.screen, direction, window, 0, 0, edit pieces, _ => 0, scene)
  expect end == ordinary.size and pieces.size == ordinary.char_count()
}

test "a part of a text has the pieces that start in it, and the last may end after it" {
  var book = Rulebook.new()
  _ = book.add("株式", :general, 2)

  // The part is tiny, fits in one window, or takes several.
  length = each(0, 1, 20, 255, 256, 600)
  text = "その" + "あ".repeat(length) + "株式だ。"
  whole = shape(book, text, 0, text.size, :vertical, char => u32(char))
  pieces = shape(book, text, 6, 9 + 3 * length, :vertical, char => u32(char))
  expect pieces == whole[2..3 + length] and pieces.last()?.glyph == 2
}
