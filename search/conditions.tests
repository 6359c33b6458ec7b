const digits = CharRange('0', '9')

test "ranges are sorted, and joined where they overlap or touch" {
  expect joined([CharRange('5', '9'), CharRange('0', '4'), CharRange('3', '6')]) == [digits]
  expect joined([CharRange('5', '9'), CharRange('0', '4')]) == [digits]
  expect joined([digits, CharRange('2', '3'), digits]) == [digits]
  expect joined([CharRange('6', '9'), CharRange('0', '4')])
    == [CharRange('0', '4'), CharRange('6', '9')]
}

test "ranges touch across the surrogates, and reach both ends of Unicode" {
  low = CharRange('\u{0}', '\u{d7ff}')
  high = CharRange('\u{e000}', '\u{10ffff}')
  expect joined([high, low, high]) == [CharRange('\u{0}', '\u{10ffff}')]
  expect joined([low, CharRange('\u{e001}', '\u{e001}')]).size == 2
  expect joined([CharRange('a', '\u{d7fe}'), high]).size == 2
}

test "an empty except is no condition" {
  expect Conditions { before: :except([]), after: :except([]) }.tidied().is_empty()
  expect not Conditions { after: :except([digits]) }.tidied().is_empty()
}

test "a backwards range and an empty only are found on either side" {
  backwards = Condition.except([digits, CharRange('9', '0')])
  expect Conditions { before: backwards }.has_backwards_range()
  expect Conditions { after: backwards }.has_backwards_range()
  expect not Conditions { after: :only([CharRange('9', '9')]) }.has_backwards_range()
  expect Conditions { before: :only([]) }.has_empty_only()
  expect Conditions { after: :only([]) }.has_empty_only()
  expect not Conditions { before: :except([]), after: :only([digits]) }.has_empty_only()
}

test "where there's no neighbour, except is met and only isn't" {
  everything = CharRange('\u{0}', '\u{10ffff}')
  expect Conditions { before: :except([everything]), after: :except([everything]) }.are_met(
    "ab",
    0,
    2,
  )
  expect not Conditions { before: :only([everything]) }.are_met("ab", 0, 1)
  expect not Conditions { after: :only([everything]) }.are_met("ab", 1, 2)
}

test "a neighbour of any size is read whole" {
  char = each('\u{0}', 'é', 'あ', '𠮷')
  only = Condition.only([CharRange(char, char)])
  both = Conditions { before: only, after: only }
  size = char.utf8_size()
  expect both.are_met("x{char}y{char}z", 1 + size, 2 + size)
  expect not both.are_met("x{char}yz{char}", 1 + size, 2 + size)
  expect not both.are_met("{char}xy{char}z", 1 + size, 2 + size)
}

type Digit = u8 where it <= 9

fn digit(n: Digit) -> Char { Char('0' + n) }

test "joined ranges hold the same characters, however they were written" (
  ends: List<(Digit, Digit)>,
) {
  ranges = ends.map(((a, b)) => CharRange(digit(min(a, b)), digit(max(a, b))))
  held = "/0123456789:".char_list()
    .filter(char => { ranges.any(range => range.first <= char <= range.last) })

  expect "/0123456789:".char_list().filter(char => has(joined(ranges), char)) == held
  expect joined(ranges) == joined(held.map(char => CharRange(char, char)))
}
