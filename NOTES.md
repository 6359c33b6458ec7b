# Notes

## Open questions
SPEC.md is silent on these. Each has the answer that the package gives today.

- **Which of two overlapping rules wins?** The one that starts first. Text is read from its start,
  and the longest rule at each point is taken. With rules for AB and BCD, ABCD comes out as AB, C, D.
  If SPEC.md's "always wins" means the longest anywhere in the text, it should be A, BCD.
- **Is there horizontal text?** Yes, as in running heads and captions. The caller gives the direction.
  Vertical rules apply only to vertical text, and general rules apply to both.
- **What glyph does a character get if no rule covers it?** The one that the caller's font gives it.
- **What if two rules give one sequence different glyphs in the same scope?** The second is refused.
  To change a rule, withdraw it first.
- **Is a character a code point, or all that a reader sees as one?** A code point. A variation selector
  or a combining mark is a piece of its own, unless a rule includes it. Nothing is normalized.
  So a rule for 株式会社 also takes the 社 of 株式会社 + U+FE00, which asks for that kanji's old shape,
  and the selector is left to the font. The alternative is that no rule may end just before a mark.
- **How long may a rule be?** Any length, though one of thousands of characters can make a repetitive
  text slow (README.md has times). The alternative is to refuse rules above a limit.
- **What if a table is full, at about four billion rules?** `add` panics. It could refuse the rule.

## Rules that must always hold
1. The longest rule that applies always wins.
2. In vertical text, a vertical rule beats a general one of the same length. In horizontal text, a
   vertical rule is never used.
3. Every character of my text is in exactly one piece, and the pieces are in the text's order.
4. Withdrawing a rule never hides another that shares its beginning, and the withdrawn rule is never
   used again.
5. A page depends only on the rules that are in force, and not on the order in which they came and went.
6. A piece takes few probes: at most one for its first character, and then a binary search of the lengths.

## Other rules
- A rule for the empty sequence is refused.
- Adding a rule that's already in force does nothing, and one withdrawal removes it.
- A refused rule changes nothing, and nor does withdrawing a rule that isn't in force.
