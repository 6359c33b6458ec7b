# Notes

## Open questions
- **Which should a program be able to write, `GlyphTable is Setter` or `Table<any TableKind>`?** Stet
  allows only one (README.md). Today it's the second, so a program from before conditions that gives
  GlyphTable a trait has to be changed. Making GlyphTable a type of its own again would mend that
  program, and break each one that passes a GlyphTable as a `Table`.

## Rules that must always hold
1. No piece ever uses a rule whose conditions its neighbours don't meet.
2. The longest rule that applies always wins. A barred rule never hides another.
3. In vertical text, a vertical rule beats a general one of the same length, if both apply. In
   horizontal text, a vertical rule is never used.
4. Every character of my text is in exactly one piece, and the pieces are in the text's order.
5. Withdrawing a rule never hides another that shares its beginning, and the withdrawn rule is never
   used again. Its conditions go with it.
6. A page depends only on the rules that are in force, with their conditions, and not on the order in
   which they came and went.
7. A piece takes few probes: at most one for its first character, and then a binary search of the
   lengths. Each rule that's barred there may cost one more such search.
8. A program from before conditions still builds, gives the same answers and can be released, unchanged,
   unless it gives GlyphTable a trait of its own.
9. A page's first piece starts where I asked, and the next page starts where its last piece ends.
10. If I ask for at least one character and any are left, a page that succeeds isn't empty, so my loop
    always finishes.
11. A page's time and memory don't grow with the chapter's length, or with how far into it the page starts.
12. While the rules stay the same, a chapter's pages together have the pieces of the whole. So a page runs
    on to the end of a piece that its count ends inside, and a condition sees a neighbour on another page.
13. A `PageRefusal` from `shape_page` is always about that call's own start or count. A program whose
    font could fail with one there doesn't build.
14. A program can be released if its font uses a table, or if it keeps a table in a constant.
15. Under `must only panic explicitly`, a caller can cut out any piece of a text or a page, with no proof
    steps, checks or panics of its own.

## Other rules
- There are two kinds of table, and only a ConditionalTable takes conditions.
- Of two rules that overlap, the first to start wins. With rules for AB and BCD, ABCD gives AB, C, D.
- The caller gives the text's direction. General rules apply to both directions.
- A character that no rule covers gets the glyph that the caller's font gives it.
- A character is a code point, and nothing is normalized. A variation selector or a combining mark is
  a piece of its own unless a rule includes it, and only bars a rule whose condition says so.
- A rule may be of any length. `add` may panic if the table is full, at about four billion rules.
- A neighbour is the input's character just before or after a sequence, whatever piece it's in. At
  the text's start or end there's none, which meets "not these" and doesn't meet "only these".
- Two conditions are the same if they're of the same kind and hold the same characters. "Not these"
  with no characters is no condition.
- A condition reads back as sorted ranges, with those that overlap or touch joined. U+D7FF touches
  U+E000, since there's no character between them.
- Adding a rule that's in force, with the same glyph and conditions, does nothing, and one withdrawal
  removes it. Any other second rule for that sequence and scope is a conflict.
- A refusal is for the first of these that's found: an empty sequence, a backwards range on either
  side, an empty "only these" on either side, a conflict.
- A refused rule changes nothing, and nor does withdrawing a rule that isn't in force.
- No rule wins at a position that's inside a character, negative, or at or past the text's end.
- A page has the pieces that start within its count of characters, by the rules in force at that call.
- A page may start at any character, even one that a rule would have joined to those before it.
- A page that's refused asks the font nothing.
