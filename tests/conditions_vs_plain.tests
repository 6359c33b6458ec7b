// Compares the package with the plain version, as rules with conditions come and go.

import random { Rng }
import tategaki { CharRange, Condition, Conditions, Direction, ConditionalTable, Scope }
import ./plain { PlainTable, Rule }

// These have every size in UTF-8, and include the codes that the screen or the ranges treat
// specially. Each history uses just three, so that its rules nest and its conditions matter.
const alphabet = "\u{0}01éあー\u{d7ff}\u{e000}\u{ffff}𠮷\u{10ffff}"

type History {
  rng: Rng,
  chars: List<Char>,
  fast: ConditionalTable = ConditionalTable.new(),
  plain: PlainTable = PlainTable {},
}

fn History.any_char(edit self) -> Char { @chars[@rng.below(@chars.size)] }

fn History.any_text(edit self, length: Size) -> Text {
  var text = ""
  for _ in 0..length { text.push_char(@any_char()) }
  text
}

fn History.any_condition(edit self) -> Condition? {
  var ranges = List<CharRange>()
  for _ in 0..@rng.below(3) {
    (a, b) = (@any_char(), @any_char())
    ranges.push(CharRange(min(a, b), max(a, b)))
  }

  match @rng.below(4) {
    0 if not ranges.is_empty() => :only(ranges)
    1 => :except(ranges)
    else => none
  }
}

fn History.add_any(edit self, glyph: u32) {
  rule = Rule {
    sequence: @any_text(@rng.between(1, @rng.between(1, 6))),
    scope: Scope.all[@rng.below(2)],
    glyph,
    conditions: Conditions { before: @any_condition(), after: @any_condition() },
  }

  if @plain.get(rule.sequence, rule.scope) is some(existing) {
    expect @fast.add_when(rule.sequence, rule.scope, glyph, rule.conditions) fails :conflict(
      existing
    )
    return
  }

  if rule.conditions == Conditions {} {
    @fast.add(rule.sequence, rule.scope, glyph)
  } else {
    @fast.add_when(rule.sequence, rule.scope, glyph, rule.conditions)
  }

  @plain.rules.push(rule)
}

fn History.withdraw_any(edit self) {
  rule = @plain.rules.remove(@rng.below(@plain.rules.size))
  expect @fast.withdraw(rule.sequence, rule.scope) == rule.glyph
}

fn History.expect_same_answers(self, text: Str) {
  expect @fast.rule_count == @plain.rules.size
  longest = @plain.rules.map(rule => rule.sequence.char_count()).max() else 1
  for direction in Direction.all {
    expect @fast.shape(text, direction, char => u32(char)) == @plain.shape(text, direction)
    for at in 0..=text.size {
      expect @fast.match_at(text, at, direction) == @plain.match_at(text, at, direction)
      searches = 1 + @plain.barred_count(text, at, direction)
      expect @fast.probe_count_at(text, at, direction) <= searches * (1 + (longest - 1).bit_width())
    }
  }
}

fn History.expect_same_page(edit self, text: Str) {
  start = text.first_chars(@rng.below(text.char_count() + 1)).size
  count = @rng.below(8)
  for direction in Direction.all {
    expect @fast.shape_page(text, start, count, direction, char => u32(char))
      == @plain.shape_page(text, start, count, direction)
  }
}

test "it agrees with a plain list of rules that have conditions" (seed: u32) {
  var rng = random.new(seed)
  chars = rng.sample(alphabet.char_list(), 3)
  var history = History { rng, chars }
  for turn in 0..30 {
    if history.plain.rules.is_empty() or history.rng.below(30) > turn {
      history.add_any(u32(turn))
    } else {
      history.withdraw_any()
    }

    text = history.any_text(history.rng.below(8))
      + (history.rng.choice(history.plain.rules)?.sequence else "")
      + history.any_text(history.rng.below(3))
    history.expect_same_answers(text)
    history.expect_same_page(text)
  }

  // Each rule that's left can be added again, as it was written or as it reads back.
  for rule in history.plain.rules {
    read_back = history.fast.conditions(rule.sequence, rule.scope) else panic("it's in force")
    history.fast.add_when(rule.sequence, rule.scope, rule.glyph, rule.conditions)
    history.fast.add_when(rule.sequence, rule.scope, rule.glyph, read_back)
  }

  expect history.fast.rule_count == history.plain.rules.size
}
