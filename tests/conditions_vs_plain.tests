// Compares the package with the plain version, as rules with conditions come and go.

import random { Rng }
import tategaki { CharRange, Condition, Conditions, Scope, WithConditions }
import ./lockstep { Lockstep }
import ./plain { Rule }

// These have every size in UTF-8, and include the codes that the screen or the ranges treat
// specially. Each history uses just three, so that its rules nest and its conditions matter.
const alphabet = "\u{0}01éあー\u{d7ff}\u{e000}\u{ffff}𠮷\u{10ffff}"

type History { rng: Rng, chars: List<Char>, both: Lockstep<WithConditions> = Lockstep {} }

fn History.any_char(edit self) -> Char { @chars[@rng.below(@chars.size)] }

fn History.any_text(edit self, length: Size) -> Text {
  var text = ""
  for _ in 0..length { text.push_char(@any_char()) }
  text
}

fn History.any_condition(edit self) -> Condition? {
  var ranges = List<CharRange>()
  for _ in 0..@rng.below(3) {
    (a, b) = (@any_char(), @any_char())
    ranges.push(CharRange(min(a, b), max(a, b)))
  }

  match @rng.below(4) {
    0 if not ranges.is_empty() => :only(ranges)
    1 => :except(ranges)
    else => none
  }
}

fn History.add_any(edit self, glyph: u32) {
  rule = Rule {
    sequence: @any_text(@rng.between(1, @rng.between(1, 6))),
    scope: Scope.all[@rng.below(2)],
    glyph,
    conditions: Conditions { before: @any_condition(), after: @any_condition() },
  }

  if rule.conditions == Conditions {} and @both.plain.get(rule.sequence, rule.scope) is none {
    @both.add(rule.sequence, rule.scope, glyph)
  } else {
    lockstep.add_when(edit @both, rule)
  }
}

test "it agrees with a plain list of rules that have conditions" (seed: u32) {
  var rng = random.new(seed)
  chars = rng.sample(alphabet.char_list(), 3)
  var history = History { rng, chars }
  for turn in 0..30 {
    if history.both.plain.rules.is_empty() or history.rng.below(30) > turn {
      history.add_any(u32(turn))
    } else {
      history.both.withdraw_nth(history.rng.below(history.both.plain.rules.size))
    }

    text = history.any_text(history.rng.below(8))
      + (history.rng.choice(history.both.plain.rules)?.sequence else "")
      + history.any_text(history.rng.below(3))
    history.both.compare_shape(text)
    history.both.compare_match_at(text)
    start = text.first_chars(history.rng.below(text.char_count() + 1)).size
    history.both.compare_shape_page(text, start, history.rng.below(8))
  }

  // Each rule that's left can be added again, as it was written or as it reads back.
  edit both = history.both
  for rule in both.plain.rules {
    read_back = both.fast.conditions(rule.sequence, rule.scope) else panic("it's in force")
    both.fast.add_when(rule.sequence, rule.scope, rule.glyph, rule.conditions)
    both.fast.add_when(rule.sequence, rule.scope, rule.glyph, read_back)
  }

  expect both.fast.rule_count == both.plain.rules.size
}
