// Compares the package with the plain version, as rules that begin one another come and go.

import random
import tategaki { Scope, WithoutConditions }
import ./lockstep { Lockstep }

// Every sequence is a beginning of this text, with at most one character changed, so rules nest and
// branch at every length. It has characters of each size in UTF-8.
const stem = "ああaあ𠮷ああéああaああ𠮷あああa"

type Place = Int where 0 <= it < 18
data Spelling { last: Place, changed: Place? }

fn Spelling.sequence(self) -> Text {
  var sequence = ""
  for at, char in stem.first_chars(@last + 1).char_list() {
    sequence.push_char(if @changed == at { 'ー' } else { char })
  }

  sequence
}

// A spelling seldom names a rule that's in force, so `withdraw_nth` picks one that is.
type Step = add(Spelling, Scope) | withdraw(Spelling, Scope) | withdraw_nth(u8)

test "it agrees with a plain list of rules" (steps: List<Step>, spellings: List<Spelling>) {
  var both = Lockstep<WithoutConditions> {}
  for turn, step in steps {
    match step {
      :add(spelling, scope) => both.add(spelling.sequence(), scope, u32(turn))
      :withdraw(spelling, scope) => both.withdraw(spelling.sequence(), scope)
      :withdraw_nth(n) => both.withdraw_nth(n)
    }

    both.compare_longest_match(stem)
  }

  for rule in both.plain.rules { both.compare_longest_match(rule.sequence + "あ") }
  text = spellings.map(spelling => spelling.sequence()).join("")
  both.compare_shape(text)
  for count in [1, 7, 40] { both.compare_page_by_page(text, count) }
}

// Generated lists of steps are short, so this one fills the tables up and then drains them.
test "it still agrees after a long run of changes" {
  var rng = random.new(each(1, 2, 3)), both = Lockstep<WithoutConditions> {}
  for turn in 0..600 {
    sequence = Spelling { last: rng.below(18), changed: rng.below(18) }.sequence()
    if rng.below(600) > turn {
      both.add(sequence, Scope.all[rng.below(2)], u32(turn))
    } else {
      both.withdraw_nth(rng.below(600))
    }

    both.compare_longest_match(sequence + "あ")
    both.compare_shape(sequence + stem + sequence)
  }

  while both.plain.rules.last() is some(rule) {
    sequence = rule.sequence
    both.withdraw_nth(both.plain.rules.size - 1)
    both.compare_longest_match(sequence)
  }

  expect both.fast.rule_count == 0 and both.fast.probe_count(stem) == 0
}
