// Keeps a table in step with the plain version, and compares their answers.

import tategaki { Direction, Glyph, Piece, Scope, Table, TableKind, WithConditions }
import ./plain { PlainTable, Rule }

pub data Lockstep<Kind: TableKind> {
  fast: Table<Kind> = Table<Kind>.new(),
  plain: PlainTable = PlainTable {},
}

// If the sequence has a rule in this scope, that has to have another glyph.
pub fn Lockstep.add(edit self, sequence: Str, scope: Scope, glyph: Glyph) {
  if @plain.get(sequence, scope) is some(existing) {
    expect @fast.add(sequence, scope, glyph) fails :conflict(existing)
  } else {
    @fast.add(sequence, scope, glyph)
    @plain.rules.push(Rule { sequence, scope, glyph })
  }

  expect @fast.rule_count == @plain.rules.size
}

// Does the same by `add_when`. It isn't a method, since only one kind of table has that call.
pub fn add_when(edit both: Lockstep<WithConditions>, rule: Rule) {
  Rule { sequence, scope, glyph, conditions } = rule
  if both.plain.get(sequence, scope) is some(existing) {
    expect both.fast.add_when(sequence, scope, glyph, conditions) fails :conflict(existing)
  } else {
    both.fast.add_when(sequence, scope, glyph, conditions)
    both.plain.rules.push(rule)
  }

  expect both.fast.rule_count == both.plain.rules.size
}

pub fn Lockstep.withdraw(edit self, sequence: Str, scope: Scope) {
  expect @fast.withdraw(sequence, scope) == @plain.get(sequence, scope)
  @plain.rules.retain(rule => rule.sequence != sequence or rule.scope != scope)
  expect @fast.rule_count == @plain.rules.size
}

// Withdraws one of the rules in force, if there are any.
pub fn Lockstep.withdraw_nth(edit self, n: Size) {
  if @plain.rules.is_empty() { return }
  rule = @plain.rules[n % @plain.rules.size]
  @withdraw(rule.sequence, rule.scope)
}

// Checks every beginning of `text`, which stops the search at each marker on the way.
pub fn Lockstep.compare_longest_match(self, text: Str) {
  probes_per_search = @probes_per_search()
  for length in 0..=text.char_count() {
    start = text.first_chars(length)
    for direction in Direction.all {
      expect @fast.longest_match(start, direction) == @plain.longest_match(start, direction)
    }

    searches = 1 + @plain.barred_count(start, 0, :vertical)
    expect @fast.probe_count(start) <= searches * probes_per_search
  }
}

// Checks every byte of `text`, and its end.
pub fn Lockstep.compare_match_at(self, text: Str) {
  probes_per_search = @probes_per_search()
  for direction in Direction.all {
    for at in 0..=text.size {
      expect @fast.match_at(text, at, direction) == @plain.match_at(text, at, direction)
      searches = 1 + @plain.barred_count(text, at, direction)
      expect @fast.probe_count_at(text, at, direction) <= searches * probes_per_search
    }
  }
}

fn Lockstep.probes_per_search(self) -> Int {
  longest = @plain.rules.map(rule => rule.sequence.char_count()).max() else 1
  1 + (longest - 1).bit_width()
}

// The font has to be asked about just the characters that no rule covers, and in their order.
pub fn Lockstep.compare_shape(self, text: Str) {
  for direction in Direction.all {
    var asked = ""
    pieces = @fast.shape(text, direction, char => noting_font(edit asked, char))
    expect pieces == @plain.shape(text, direction)
    expect asked == uncovered(pieces, text)
  }
}

pub fn Lockstep.compare_shape_page(self, text: Str, start: Size, count: Size) {
  for direction in Direction.all {
    var asked = ""
    page = @fast.shape_page(text, start, count, direction, char => noting_font(edit asked, char))
    expect page == @plain.shape_page(text, start, count, direction)
    expect asked == uncovered(page.pieces, text)
  }
}

// However a chapter is divided into pages, it has the same pieces.
pub fn Lockstep.compare_page_by_page(self, chapter: Str, count: Size) {
  for direction in Direction.all {
    var pieces = List<Piece>(), start = 0
    while start < chapter.size {
      page = @fast.shape_page(chapter, start, count, direction, char => u32(char))
      expect 1 <= page.pieces.size <= count
      pieces.extend(page.pieces)
      start = page.next
    }

    expect pieces == @plain.shape(chapter, direction)
  }
}

fn noting_font(edit asked: Text, char: Char) -> Glyph {
  asked.push_char(char)
  u32(char)
}

// Returns the characters that no rule covers.
fn uncovered(pieces: [Piece], text: Str) -> Text {
  pieces.filter(piece => piece.rule is none).map(piece => text[piece.start..piece.end]).join("")
}
