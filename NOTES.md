# Notes

## Rules that must always hold
1. No piece ever uses a rule whose conditions its neighbours don't meet, even from another page.
2. The longest rule that applies always wins. A barred rule never hides another.
3. In vertical text, a vertical rule beats a general one of the same length, if both apply. In
   horizontal text, a vertical rule is never used.
4. Every character of my text is in exactly one piece, and the pieces are in the text's order. Paging
   keeps that: a page's first piece starts where I asked, the next page starts where its last piece
   ends, and while the rules stay the same, a chapter's pages together have the pieces of the whole.
5. Only the rules in force count, with their conditions, and not the order in which rules came and went.
   So a withdrawn rule and its conditions are never used again, and withdrawing it hides no other rule,
   even one that shares its beginning.
6. A piece takes few probes: at most one for its first character, and then a binary search of the
   lengths. Each rule that's barred there may cost one more such search.
7. If I ask for at least one character and any are left, a page that succeeds isn't empty, so my loop
   always finishes.
8. A page's time and memory don't grow with the chapter's length, or with how far into it the page starts.
9. A `PageRefusal` from `shape_page` is always about that call's own start or count. A program whose
   font could fail with one there doesn't build.
10. A program from before conditions still builds, gives the same answers and can be released, unchanged,
    unless it gives GlyphTable a trait of its own.
11. A program can be released if its font uses a table, or if it keeps a table in a constant.
12. Under `must only panic explicitly`, a caller can cut out any piece of a text or a page, with no proof
    steps, checks or panics of its own.

## Other rules
- A rule may be of any length.
- A neighbour is the input's character just before or after a sequence, whatever piece it's in.
- A variation selector or a combining mark only bars a rule whose condition says so.
- An `:except` with no characters is no condition.
- When ranges are joined, U+D7FF touches U+E000, since there's no character between them.
- A page may start at any character, even one that a rule would have joined to those before it.
- A page that's refused asks the font nothing.
