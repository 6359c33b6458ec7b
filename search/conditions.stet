// What a rule may ask of the characters on either side of its sequence.

part proofs/conditions

import ./model { are_apart, are_same, are_tidy, holds, is_met, is_same, is_tidy, ranges_of }
import ./utf8

// The characters from `first` to `last`, including both.
pub data CharRange { first: Char, last: Char }

pub fn CharRange.new(first: Char, last: Char) -> CharRange { CharRange { first, last } }

// The neighbour has to be one of these characters, or mustn't be. Where a text starts or ends
// there's no neighbour, so `except` is met and `only` isn't.
pub type Condition = only(List<CharRange>) | except(List<CharRange>)

pub data Conditions { before: Condition? = none, after: Condition? = none }

pub fn Conditions.is_empty(self) -> Bool { @before is none and @after is none }

pub fn Conditions.has_backwards_range(self) -> Bool {
  runs_backwards(@before) or runs_backwards(@after)
}

fn runs_backwards(condition: Condition?) -> Bool {
  claim result == model.runs_backwards(condition)

  condition is some(:only(ranges) | :except(ranges))
    and ranges.any(range => range.first > range.last)
}

pub fn Conditions.has_empty_only(self) -> Bool {
  @before is some(:only([])) or @after is some(:only([]))
}

// Returns the one way of writing these conditions that's stored, so that `==` can compare them.
pub fn Conditions.tidied(self) -> Conditions {
  proved require not model.runs_backwards(@before), not model.runs_backwards(@after)
  proved require @before is not some(:only([])), @after is not some(:only([]))
  claim are_tidy(result) and are_same(result, self)

  Conditions { before: tidy(@before), after: tidy(@after) }
}

fn tidy(condition: Condition?) -> Condition? {
  proved require not model.runs_backwards(condition), condition is not some(:only([]))
  claim is_tidy(result) and is_same(result, condition)

  match try condition {
    :only(ranges) => :only(joined(ranges))
    :except([]) => none
    :except(ranges) => :except(joined(ranges))
  }
}

// Sorts the ranges, and joins those that overlap or touch.
fn joined(ranges: [CharRange]) -> List<CharRange> {
  proved require every range in ranges { range.first <= range.last }
  claim are_apart(result) and result.is_empty() == ranges.is_empty()
  claim every char: Char { holds(result, Int(char)) == holds(ranges, Int(char)) }

  sorted = ranges.sorted_by(range => Int(range.first))
  var apart = List<CharRange>()
  for n, range in sorted {
    // The ranges so far are apart, and none starts after a later one, so only the last can join it.
    invariant are_apart(apart)
    invariant every kept in apart {
      every later in sorted[n..] { kept.first <= later.first }
    }

    invariant every char: Char { holds(apart, Int(char)) == holds(sorted[..n], Int(char)) }

    if edit apart.last() is some(previous) and Int(range.first) <= code_after(previous.last) {
      previous.last = max(previous.last, range.last)
    } else {
      apart.push(range)
    }
  }

  apart
}

// The surrogates aren't characters, so the ranges on either side of them touch.
fn code_after(char: Char) -> Int {
  if char == '\u{d7ff}' { 0xe000 } else { Int(char) + 1 }
}

// Returns whether the neighbours of `text[start..end]` meet these conditions, which are tidy.
internal fn Conditions.are_met(self, text: Str, start: Size, end: Size) -> Bool {
  // The plain `require` keeps out the texts that thorough tests make up (PROOFS.md).
  require text.is_boundary(start), text.is_boundary(end)
  proved require are_tidy(self), text.is_boundary(start), text.is_boundary(end)
  claim result == model.are_met(self, text, start, end)

  var preceding = text[..start], following = text[end..]
  allows(@before, preceding.next_back()) and allows(@after, following.next_char())
}

fn allows(condition: Condition?, neighbour: Char?) -> Bool {
  proved require is_tidy(condition)
  claim result == is_met(condition, neighbour.map(char => u32(char)))

  match condition else return true {
    :only(ranges) => neighbour is some(char) and has(ranges, char)
    :except(ranges) => not (neighbour is some(char) and has(ranges, char))
  }
}

fn has(ranges: [CharRange], char: Char) -> Bool {
  proved require are_apart(ranges)
  claim result == holds(ranges, Int(char))

  ranges.get(ranges.partition_point(range => range.last < char)) is some(range)
    and range.first <= char
}
