fn Screen.searches(self, first: Char, second: Char, direction: Direction = :vertical) -> Bool {
  @lookup(direction).needs_search(@class_of_char(first), @class_of_char(second))
}

fn Screen.class_of_char(self, char: Char) -> Class { @classes.value[unit_of(u32(char))] }

test "only the two characters that begin a rule are searched, and only where it applies" {
  var screen = Screen.new()
  screen.link('株', '式', :vertical)
  expect screen.searches('株', '式') and not screen.searches('株', '式', :horizontal)
  expect not (screen.searches('株', 'の')
    or screen.searches('の', '式')
    or screen.searches('式', '株'))

  screen.unlink('株')
  expect not screen.searches('株', '式')
}

test "a character outside the Basic Multilingual Plane is searched, and so is the one before it" {
  var screen = Screen.new()
  screen.unlink('𠮷')
  expect screen.searches('𠮷', 'の') and screen.searches('の', '𠮷')
}

test "once the classes run out, new characters are searched" {
  var screen = Screen.new()
  for code in 0..class_count { screen.set_single(u32(code), Glyphs { general: 1 }) }
  expect not screen.searches(Char(class_count - 3), 'の')
  expect screen.searches(Char(class_count - 2), 'の')
}

test "a watched character is searched whatever follows it, until it's no longer watched" {
  var screen = Screen.new()
  screen.link('ー', 'ー', :general)
  screen.set_watched('ー', true)
  screen.unlink('ー')
  direction = each(Direction.all)
  expect screen.searches('ー', 'の', direction) and not screen.searches('の', 'ー', direction)

  screen.link('ー', 'ー', :general)
  screen.set_watched('ー', false)
  expect screen.searches('ー', 'ー', direction) and not screen.searches('ー', 'の', direction)
}

test "a character that has no class of its own is still searched once it isn't watched" {
  var screen = Screen.new()
  screen.set_watched('𠮷', false)
  expect screen.searches('𠮷', 'の')
}
