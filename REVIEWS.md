# Reviews

## 2027-01-08, at be1ddda
One bug, which stops a release. I found no wrong piece, lost character or panic.

### Bug: a program whose font looks a character up in another table can't be released
Here a book's table falls back on the house's. Put this in a new project's src/main.stet, after
`stet add PATH house/tategaki`:

```stet
import house/tategaki { GlyphTable }

fn main() {
  var book = GlyphTable.new(), house = GlyphTable.new()
  book.add("株式会社", :vertical, 103)
  house.add("。", :vertical, 101)
  pieces = book.shape("株式会社だ。", :vertical, char => {
    house.longest_match("{char}", :vertical)?.glyph else u32(char)
  })

  Console.print("{pieces.map(piece => piece.glyph)}")
}
```

**The right answer:** `stet release` passes. SPEC.md asks for a package that other programs import.
This one makes no claim of its own, and its font has no effects and can't fail or panic.

**What it did:** `stet build` gives a program that rightly prints `[103, 12384, 101]`. But `stet prove`
and `stet release` both fail inside the package:

```text
deps/house.tategaki/search/rulebook.stet:150: not proved: it needs a `proved require` to give an answer here, …
release: FAILED: the claim at deps/house.tategaki/search/rulebook.stet:150 isn't proved.
```

These two fonts also stop a release, at search/pairs.stet:297, where Stet says that the gap may be its own:
- `house.get("{char}", :vertical) else u32(char)`
- `house.shape("{char}", :vertical, k => u32(k))[0].glyph`, given to `shape` or to `shape_page`. With
  `.first()?.glyph else 0` in place of `[0].glyph`, the program that calls `shape` is released.

It isn't new: the program above also fails with the package at f1aed06, from before conditions. Fonts
that index a Map or a List, panic, print, count their calls or fail were all released.

### For the owner to decide
README.md or NOTES.md names each of these, and I saw each happen. "The chapter" is
`あの株式会社だ。はい。`, with TICKET.md's rules.
1. **A page can set more characters than were asked for** (open in NOTES.md). 3 characters from byte 0
   of the chapter give あ, の, 株式会社=103, which is 6. Withdrawing 株式会社 after that page is too late
   for 式会社, which a program that counts its characters would put on the next page.
2. **A page can end between a character and its mark.** With no rule for them, 2 characters from byte 0
   of あ葛 + U+E0100 + い end at byte 6, so the variation selector begins the next page. The same goes
   for が written as か + U+3099.
3. **A condition sees the next page** (open in NOTES.md). With case 6's rules, 2 characters of `2027`
   give 2, 0, where a page that's cut out by hand gives 20=120. I'd keep this.
4. **A font's `PageRefusal` looks like the page's own,** though TICKET.md says that a caller can tell
   them apart. If the font calls `shape_page` on another table with a bad start, a good call from byte 0
   fails with `bad_start`. The compiler objects to a `catch e` on that call, but not to one further up.
5. **A very long rule slows every small page that has its first two characters.** Add a rule of あの
   and then many ん to case 8. Its 500,000 pages take 0.2 s if the rule has 100 characters, 7 s with
   10,000, and 59 s with 100,000. `shape` takes 0.1 s on the whole text with any of them, and pages
   of 700 take under a second. No house is likely to have such a rule.

### What else I tried
All of it was from other projects that import the package.
- 5,000 random histories of adding and withdrawing, on both kinds of table, against a plain list of
  rules that I wrote. They had rules of up to 800 characters that begin one another, conditions, 4,000
  different kanji, the first and last characters of each UTF-8 size, and texts that end near a window's edge.
- About 7 million pages of those, with the smallest and largest starts and counts, a record of what the
  font was asked, and a font that fails part of the way. All agreed, in a release and without AVX-512 too.
- Every character in one text, a copy of a table whose original then changes, and a font that would
  panic if it were asked about a character that a rule covers.
- Case 8 with 50,000 to 5 million pages, which took about 150 ns a page throughout. A million rules,
  or 200,000 that differ in one character, were added, matched and withdrawn in under a second.

## 2027-01-08, a second review, at ce51a15
Two more bugs, of which one stops a build and one a release. I found no wrong piece, panic or leak.
The code hasn't changed since the review above, so its bug stands too. Each program here goes in a new
project's src/main.stet, after `stet add PATH house/tategaki`.

### Bug 1: a program from before conditions no longer builds, if it gives GlyphTable a trait
```stet
import house/tategaki { GlyphTable }

trait Setter { glyphs(self, text: Str) -> List<u32> }

GlyphTable is Setter {
  fn glyphs(self, text: Str) -> List<u32> {
    @shape(text, :vertical, char => u32(char)).map(piece => piece.glyph)
  }
}

fn show(setter: any Setter) { Console.print("{setter.glyphs("あ。")}") }

fn main() {
  var rules = GlyphTable.new()
  rules.add("。", :vertical, 101)
  show(rules)
}
```

**The right answer:** it's released, and prints `[12354, 101]`, as it does with the package at f1aed06.
NOTES.md's rule 8 says that such a program "still builds, gives the same answers and can be released,
unchanged", and the ticket for conditions asked for that.

**What it did:** `stet build` fails, as it has since before pages were added.

```text
src/main.stet:5:1: error: type-shape: A line names a declared type as its declaration does, and not by an alias.
src/main.stet:16:3: error: unmet-trait: `tategaki.Table<house/tategaki.…>` doesn't meet the trait `Setter`. …
```

### Bug 2: a program that keeps its house rules in a constant can't be released
```stet
import house/tategaki { GlyphTable }

const house: GlyphTable = house_rules()

fn house_rules() -> GlyphTable {
  var rules = GlyphTable.new()
  rules.add("。", :vertical, 101) catch _ { panic("the table was empty") }
  rules
}

fn main() {
  pieces = house.shape("あ。", :vertical, char => u32(char))
  Console.print("{pieces.map(piece => piece.glyph)}")
}
```

**The right answer:** `stet release` passes. SPEC.md asks for a package that other programs import. This
one makes no claim, and has README.md's own font. README.md only warns that a font may stop a release.

**What it did:** `stet build` gives a program that rightly prints `[12354, 101]`. But `stet prove` and
`stet release` both fail inside the package, and Stet says that the fault may be its own:

```text
deps/house.tategaki/search/markers.stet:182: not proved: the prover wasn't run on it, because it leads to code that isn't covered. …
release: FAILED: the claim at deps/house.tategaki/search/markers.stet:182 isn't proved.
```

With `house.get` in place of `shape`, it fails at tategaki.stet:102. It's released if `house = house_rules()`
is a line of `main`, or if the constant is an empty table. It isn't new: it also fails at f1aed06.

### For the owner to decide
1. **Barred rules that begin one another can take over a minute,** as README.md warns. With barred
   rules for runs of 1 to n ―, ten thousand ― take 16 ms if n is 16, 1 s if it's 200, and 79 s if it's
   2,000 (on a busy machine). That's only a risk if the rules come from someone you don't trust.
2. **README.md's loops don't pass under `must only panic explicitly`.** Stet can't prove that
   `text[piece.start..piece.end]` is in range, for `shape` or `shape_page`, from the claims as they
   stand. I added no proof steps. It was the same for `shape` at f1aed06.
3. **A wrapper for Python can't take a `Scope` or a `Direction`.** `stet build --lib python` refuses an
   importer's `export fn` that does, though the same file builds for C and JavaScript. Nothing promises this.

### What else I tried
- Memory, which the first review didn't measure. Pages of 700 added under 0.2 MB to a chapter of 1.2 MB
  or of 240 MB, even where a rule of 301 characters nearly matches everywhere. Five million pages whose
  font fails leaked nothing. With 1,000 conditional rules in force at a time, the process peaked at
  2.5 MB, whether 2 or 10 million came and went. A rule of a million characters took 140 MB to add and match.
- Speed against the package from before conditions, and from before pages. bench/books gave the same
  checksum, and neither it nor bench/unusual.stet was slower by more than this machine's noise.
- Rules that might crowd a hash table: 20,992 kanji with each of 240 selectors, and rules that differ
  only in one kanji, at each of 64 distances from their end. None was slow. `match_at` took as long in a
  text of 120 MB as in one of 1.2 MB. Withdrawing and adding a pair that begins 100,000 rules takes 3 ms.
- A JavaScript build of a GlyphTable, which agreed with a plain model on 60,000 texts as rules came and
  went. They had NUL, U+FEFF, U+FFFF and U+10FFFF, and the smallest and largest glyphs.
- These were all released, and gave the right answers: both kinds of table through `Table<any TableKind>`;
  a caller's own `TableKind`; glyphs shaped at build time; 2,000 tasks that change and use one shared
  table; and fonts that sleep, recurse, call a port or call a stored function.
- Other uses from before conditions still build: `GlyphTable()`, `GlyphTable.new` as a function value,
  `shape<E>`, a `where` on a table, and a port that returns one.
- The package's own `stet release`, and an importer's `stet prove deps`, both pass.
