// What a rule may ask of the characters on either side of its sequence.

// The characters from `first` to `last`, including both.
pub data CharRange { first: Char, last: Char }

pub fn CharRange.new(first: Char, last: Char) -> CharRange { CharRange { first, last } }

// The neighbour has to be one of these characters, or mustn't be. Where a text starts or ends
// there's no neighbour, so `except` is met and `only` isn't.
pub type Condition = only(List<CharRange>) | except(List<CharRange>)

pub data Conditions { before: Condition? = none, after: Condition? = none }

pub fn Conditions.is_empty(self) -> Bool { @before is none and @after is none }

pub fn Conditions.has_backwards_range(self) -> Bool {
  runs_backwards(@before) or runs_backwards(@after)
}

fn runs_backwards(condition: Condition?) -> Bool {
  condition is some(:only(ranges) | :except(ranges))
    and ranges.any(range => range.first > range.last)
}

pub fn Conditions.has_empty_only(self) -> Bool {
  @before is some(:only([])) or @after is some(:only([]))
}

// Returns the one way of writing these conditions that's stored, so that `==` can compare them.
pub fn Conditions.tidied(self) -> Conditions {
  require not @has_backwards_range()

  Conditions { before: tidy(@before), after: tidy(@after) }
}

fn tidy(condition: Condition?) -> Condition? {
  match try condition {
    :only(ranges) => :only(joined(ranges))
    :except([]) => none
    :except(ranges) => :except(joined(ranges))
  }
}

// Sorts the ranges, and joins those that overlap or touch.
fn joined(ranges: [CharRange]) -> List<CharRange> {
  var apart = List<CharRange>()
  for range in ranges.sorted_by(range => Int(range.first)) {
    if edit apart.last() is some(previous) and Int(range.first) <= code_after(previous.last) {
      previous.last = max(previous.last, range.last)
    } else {
      apart.push(range)
    }
  }

  apart
}

// The surrogates aren't characters, so the ranges on either side of them touch.
fn code_after(char: Char) -> Int {
  if char == '\u{d7ff}' { 0xe000 } else { Int(char) + 1 }
}

// Returns whether the neighbours of `text[start..end]` meet these conditions, which are tidy.
pub fn Conditions.are_met(self, text: Str, start: Size, end: Size) -> Bool {
  var preceding = text[..start], following = text[end..]
  allows(@before, preceding.next_back()) and allows(@after, following.next_char())
}

fn allows(condition: Condition?, neighbour: Char?) -> Bool {
  match condition else return true {
    :only(ranges) => neighbour is some(char) and has(ranges, char)
    :except(ranges) => not (neighbour is some(char) and has(ranges, char))
  }
}

fn has(ranges: [CharRange], char: Char) -> Bool {
  ranges.get(ranges.partition_point(range => range.last < char)) is some(range)
    and range.first <= char
}
