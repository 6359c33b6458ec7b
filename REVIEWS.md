# Reviews

## 2027-01-08, at be1ddda
One bug, which stops a release. I found no wrong piece, lost character or panic.

### Bug: a program whose font looks a character up in another table can't be released
Here a book's table falls back on the house's. Put this in a new project's src/main.stet, after
`stet add PATH house/tategaki`:

```stet
import house/tategaki { GlyphTable }

fn main() {
  var book = GlyphTable.new(), house = GlyphTable.new()
  book.add("株式会社", :vertical, 103)
  house.add("。", :vertical, 101)
  pieces = book.shape("株式会社だ。", :vertical, char => {
    house.longest_match("{char}", :vertical)?.glyph else u32(char)
  })

  Console.print("{pieces.map(piece => piece.glyph)}")
}
```

**The right answer:** `stet release` passes. SPEC.md asks for a package that other programs import.
This one makes no claim of its own, and its font has no effects and can't fail or panic.

**What it did:** `stet build` gives a program that rightly prints `[103, 12384, 101]`. But `stet prove`
and `stet release` both fail inside the package:

```text
deps/house.tategaki/search/rulebook.stet:150: not proved: it needs a `proved require` to give an answer here, …
release: FAILED: the claim at deps/house.tategaki/search/rulebook.stet:150 isn't proved.
```

These two fonts also stop a release, at search/pairs.stet:297, where Stet says that the gap may be its own:
- `house.get("{char}", :vertical) else u32(char)`
- `house.shape("{char}", :vertical, k => u32(k))[0].glyph`, given to `shape` or to `shape_page`. With
  `.first()?.glyph else 0` in place of `[0].glyph`, the program that calls `shape` is released.

It isn't new: the program above also fails with the package at f1aed06, from before conditions. Fonts
that index a Map or a List, panic, print, count their calls or fail were all released.

### For the owner to decide
README.md or NOTES.md names each of these, and I saw each happen. "The chapter" is
`あの株式会社だ。はい。`, with TICKET.md's rules.
1. **A page can set more characters than were asked for** (open in NOTES.md). 3 characters from byte 0
   of the chapter give あ, の, 株式会社=103, which is 6. Withdrawing 株式会社 after that page is too late
   for 式会社, which a program that counts its characters would put on the next page.
2. **A page can end between a character and its mark.** With no rule for them, 2 characters from byte 0
   of あ葛 + U+E0100 + い end at byte 6, so the variation selector begins the next page. The same goes
   for が written as か + U+3099.
3. **A condition sees the next page** (open in NOTES.md). With case 6's rules, 2 characters of `2027`
   give 2, 0, where a page that's cut out by hand gives 20=120. I'd keep this.
4. **A font's `PageRefusal` looks like the page's own,** though TICKET.md says that a caller can tell
   them apart. If the font calls `shape_page` on another table with a bad start, a good call from byte 0
   fails with `bad_start`. The compiler objects to a `catch e` on that call, but not to one further up.
5. **A very long rule slows every small page that has its first two characters.** Add a rule of あの
   and then many ん to case 8. Its 500,000 pages take 0.2 s if the rule has 100 characters, 7 s with
   10,000, and 59 s with 100,000. `shape` takes 0.1 s on the whole text with any of them, and pages
   of 700 take under a second. No house is likely to have such a rule.

### What else I tried
All of it was from other projects that import the package.
- 5,000 random histories of adding and withdrawing, on both kinds of table, against a plain list of
  rules that I wrote. They had rules of up to 800 characters that begin one another, conditions, 4,000
  different kanji, the first and last characters of each UTF-8 size, and texts that end near a window's edge.
- About 7 million pages of those, with the smallest and largest starts and counts, a record of what the
  font was asked, and a font that fails part of the way. All agreed, in a release and without AVX-512 too.
- Every character in one text, a copy of a table whose original then changes, and a font that would
  panic if it were asked about a character that a rule covers.
- Case 8 with 50,000 to 5 million pages, which took about 150 ns a page throughout. A million rules,
  or 200,000 that differ in one character, were added, matched and withdrawn in under a second.
