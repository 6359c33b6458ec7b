// A `settle` that left every character to the search would meet every claim, but be much slower.
test "ordinary characters and rules for one character are settled without a search" {
  var index = Index.new()
  _ = index.add("。", :vertical, 1)
  _ = index.add("株式", :general, 2)

  ordinary = "その株を売った。".repeat(each(1, 20))
  text = ordinary + "株式だ。"
  direction = each(Direction.all)
  var window = Window.new(), pieces = List<Piece>()
  window_size = window.fill(text.bytes)
  scene: ProofOnly<Scene> = proof_only(
    Scene {
      screen: index.screen,
      rules: index.rules,
      window,
      text,
      direction,
      origin: 0,
      limit: window_size,
    }
  )

  end = settle(index.screen, direction, window, 0, 0, edit pieces, _ => 0, scene)
  expect end == ordinary.size and pieces.size == ordinary.char_count()
}
