# tategaki
A Stet package that turns text into glyph numbers by a publishing house's substitution rules, which
give punctuation its vertical shapes and join some sequences of characters into one glyph. The
longest rule that applies wins, and a vertical rule beats a general one of the same length. A rule
may depend on its neighbours, and rules can be added and withdrawn between pages.

Add it to your project with `stet add PATH house/tategaki`, where PATH is this folder. Your first
`stet prove` or `stet release` takes a few minutes, since it proves the package's claims again.

```stet
import house/tategaki { GlyphTable }

fn main() {
  var rules = GlyphTable.new()
  rules.add("。", :vertical, 101)
  rules.add("株式", :general, 202)
  rules.add("株式会社", :vertical, 103)

  // The function gives the glyph for a character that no rule covers. Use your font's character map.
  text = "株式会社だ。"
  for piece in rules.shape(text, :vertical, char => u32(char)) {
    Console.print("{text[piece.start..piece.end]} {piece.glyph}")
  }

  _ = rules.withdraw("株式会社", :vertical)  // The next page gets 株式, 会 and 社.
}
```
```text
株式会社 103
だ 12384
。 101
```

| Call | What it does |
|-|-|
| `add(sequence, scope, glyph)` | Adds a `:general` or `:vertical` rule. It fails if the sequence is empty, or already has a rule in that scope with another glyph or with conditions. |
| `add_when(sequence, scope, glyph, conditions)` | Adds a rule that depends on its neighbours, to a `ConditionalTable`. It fails with the first of `:empty_sequence`, `:backwards_range`, `:empty_only` and `:conflict(glyph)` that holds. |
| `withdraw(sequence, scope)` | Removes a rule with its conditions and returns its glyph, or returns none if there was no such rule. |
| `shape(text, direction, font)` | Returns the pieces of `:vertical` or `:horizontal` text. Each has its `start` and `end`, its `glyph`, and the scope of the `rule` that chose it, if any. If `font` fails, so does this. |
| `shape_page(text, start, count, direction, font)` | Sets `count` characters from byte `start`, and returns a `Page` with their `pieces` and the `next` page's start. |
| `match_at(text, at, direction)` | Returns the rule that wins at a byte position, with both neighbours counted. |
| `longest_match(text, direction)` | Does the same at position 0. |
| `probe_count_at(text, at, direction)` | Returns how many lengths `match_at` probes. `probe_count(text)` is that at position 0 of vertical text. |
| `get(sequence, scope)`, `conditions(sequence, scope)`, `rule_count` | Say which rules are in force. |

Glyphs are u32s, and positions count bytes of UTF-8. Text is read from its start, so of two rules that
overlap, the one that starts first wins. A rule never matches across two calls of `shape`, or sees a
neighbour in another, so pass a whole run of text, or use `shape_page`. NOTES.md has the other choices
that SPEC.md left open.

A font may look a character up in another table, and a table may be kept in a `const`. Under
`must only panic explicitly`, you can cut a piece out of the text that you shaped, as this example does,
with no check or proof of your own.

demo/main.stet sets two pages and a running head. Build it with `stet build demo/main.stet -o tmp/demo`,
and run `tmp/demo`.

## Rules that depend on their neighbours
A rule may have a condition on the character just `before` its sequence, on the one just `after` it,
or on both. `:only(ranges)` asks for one of those characters, and `:except(ranges)` for none of them.
At the text's start or end there's no neighbour, which meets `:except` and doesn't meet `:only`.

Such rules go in a `ConditionalTable`, which has `add_when` and every call that a `GlyphTable` has. So
to use them in a program that you already have, change that type's name. A `GlyphTable` never has
conditions, which keeps programs' own claims about one true. A function can take either kind as a
`Table<any TableKind>`.

```stet
import house/tategaki { CharRange, ConditionalTable, Conditions }

const digits: List<CharRange> = [CharRange('0', '9')]
const katakana: List<CharRange> = [CharRange('ァ', 'ー')]

fn main() {
  var rules = ConditionalTable.new()

  // Two digits share a glyph only if they're the whole number.
  alone = Conditions { before: :except(digits), after: :except(digits) }
  for n in 0..100 { rules.add_when(n.zero_pad(2), :vertical, u32(100 + n), alone) }

  // A unit follows a number, and isn't the beginning of a longer word.
  unit = Conditions { before: :only(digits), after: :except(katakana) }
  rules.add_when("トン", :vertical, 201, unit)

  for text in ["2027年12月123頁", "ワシントンで12トン", "3トンネル"] {
    var line = List<Text>()
    for piece in rules.shape(text, :vertical, char => u32(char)) {
      source = text[piece.start..piece.end]
      line.push(if piece.rule is none { "{source}" } else { "{source}={piece.glyph}" })
    }

    Console.print(line.join(" "))
  }
}
```
```text
2 0 2 7 年 12=112 月 1 2 3 頁
ワ シ ン ト ン で 12=112 トン=201
3 ト ン ネ ル
```

A rule whose conditions aren't met is *barred* there, as if it weren't in force. The general rule for
the same sequence gets its turn, then shorter rules, and then the font. Ranges include both of their
ends, and may overlap, touch or come in any order. `conditions` gives them back sorted and joined.

**A limit:** `GlyphTable is Setter { … }` doesn't build, though it did before rules had conditions.
`GlyphTable` is now a second name for one kind of `Table`, and Stet only gives a trait to a type by its
declared name. Import `Table` too, and write `Table<Kind> is Setter { … }`, as slow/traits.sh does. That
gives both kinds the trait, so a function that it passes `self` to has to take a `Table<any TableKind>`.

## Setting a chapter one page at a time
`shape_page` works on either kind of table. Give it the whole chapter each time, and start each page at
the last one's `next`. Every position counts from the chapter's start. It remembers nothing, so rules
can change between pages.

```stet
import house/tategaki { GlyphTable }

fn main() {
  var rules = GlyphTable.new()
  rules.add("。", :vertical, 101)
  rules.add("株式会社", :vertical, 103)

  chapter = "あの株式会社だ。はい。"
  var start = 0
  while start < chapter.size {
    page = rules.shape_page(chapter, start, 4, :vertical, char => u32(char))
    sources = page.pieces.map(piece => chapter[piece.start..piece.end])
    Console.print("{start} to {page.next}: {sources.join(" ")}")
    start = page.next
  }
}
```
```text
0 to 18: あ の 株式会社
18 to 30: だ 。 は い
30 to 33: 。
```

- Rules and their conditions see the whole chapter. So if the count runs out inside a rule's sequence,
  as on the first page here, the page runs on to the end of that piece. It then has more characters
  than `count`, but never more pieces.
- A page may end before a variation selector or a combining mark, which then begins the next page. To
  keep one with its character, add a rule that joins them.
- If fewer characters are left, the page has those. A count of zero, or a start at the text's end, gives
  no pieces, and `next` is `start`.
- It fails with `PageRefusal.bad_start` if `start` is negative, past the end or inside a character, and
  otherwise with `PageRefusal.bad_count` if `count` is negative. If `font` fails, you get its own failure.
- A program doesn't build if the `font` that it gives `shape_page` can fail with a `PageRefusal`, which
  would look like the page's own. If your font sets a page from another table, catch that call's refusal
  in the font, and fail with a type of your own. That type may hold the refusal.

## How it works
There's one flat hash table for each length in characters. A search probes length 1, and then does a
binary search of the longer lengths. Each rule leaves markers at the lengths on the way to it, and
each marker holds the best rule that the search stepped over, so it never backtracks. If the longest
rule has n characters, a piece takes at most 1 + ⌈log₂ n⌉ probes. Adding or withdrawing a rule touches
only the entries on its way and some that begin with it. Most rules are pairs, so length 2 has a
compact table of its own. search/markers.stet is the place to start reading.

`shape` needs that search for only about two characters in a hundred of Japanese prose. It decodes the
text with vector instructions, and settles the rest by a screen, which has the rules for single
characters and knows which two characters may begin a longer rule (search/shaping.stet).

Conditions are kept beside those tables, and tested once a search has found a rule. If all of that
sequence's rules are barred, there's another search, for a shorter one (search/rulebook.stet). The
screen leaves a character to the search while one of its own rules has conditions.

## How fast it is
The benchmarks are built like the demo. These times are for one core of a shared machine with AVX-512,
and vary by half from run to run.

bench/books/main.stet sets 500 books, or 180 million characters, each from a new table of 15,000 rules.
It takes 1.4 s: 6 ns to shape and read a character, and 40 ns to add a rule. The process peaks at
4.3 MB, of which the table adds about 0.6 MB. With the arguments `500 conditions`, its digit and unit
rules have the conditions above. Shaping then takes 10 to 20% longer, or under 1 ns more a character.

`shape_page` takes about 100 ns for a page of 8 characters, whether the chapter has 50,000 such pages or
five million. A search may read past the page's end, by an amount that grows with the longest rule.

bench/main.stet shapes two million characters by random rules, and compares the table with trying each
length in a Map:

| Rules | Longest | Probes a piece | Shaping a character | With the Map | Adding or withdrawing |
|-:|-:|-:|-:|-:|-:|
| 30 | 4 | 1.1 | 4 ns | 50 ns | 1 µs |
| 2,000 | 8 | 2.9 | 20 ns | 110 ns | 0.7 µs |
| 100,000 | 32 | 5.2 | 120 ns | 700 ns | 4 µs |

bench/unusual.stet times tiny texts, other scripts and crowded rules. These are worth knowing:
- Every table has a screen of 184 KB, which takes about 7 µs to make. Keep a table, and don't make one
  for each text.
- The screen has room for 2,046 characters that come first or second in a rule, and a withdrawal frees
  none. Any more are searched, as are those above U+FFFE, and so is the character before each. That
  gives the same pieces, more slowly.
- A probe that hits compares the text with a rule's beginning. So a text that nearly matches a very
  long rule at every character is slow: a million あ take 0.1 s if a rule has 100 あ and then い, and
  45 s if it has 100,000.
- Each barred rule costs a search, so many that begin one another are slow. With barred rules for
  runs of 1 to 16 ―, a million ― take 1 s. With rules for runs of 1 to 2,000, ten thousand take a minute.
- Unless it's a pair, a withdrawn rule's entry is kept for later rules, and that memory is only freed
  once no rules but pairs are left.

package.counts tells the compiler which branches are common. After a large change, write it again with
`stet build bench/books/main.stet -o tmp/books --profile --for-package -- sh -c 'tmp/books 20 && tmp/books 20 conditions'`.

## How sure it is
**Proved,** for every table that calls can build, and every text:
- `add` and `add_when` refuse a rule just when its sequence is empty, a range runs backwards, an `:only`
  is empty, or the sequence already has another glyph or other conditions in that scope. They report the
  first of those that holds. Conditions are the same if they're of the same kind and hold the same characters.
- A refused or repeated rule changes nothing. Any other comes into force, with its conditions.
- `withdraw` returns the rule's glyph and takes it out of force with its conditions, or changes nothing
  if there's none.
- Adding or withdrawing a rule changes no other rule.
- `get` and `rule_count` say just which rules are in force. `conditions` gives a rule's conditions, as
  sorted ranges that don't overlap or touch.
- `match_at` and `longest_match` return the longest rule that applies, so a barred rule hides no other.
  In vertical text, a vertical rule that applies beats a general one of that length, and horizontal
  text never gets a vertical rule. Where no character starts, the answer is none.
- A withdrawal hides no other rule. Whichever won at a place in a text still does, unless it was the
  one withdrawn.
- No piece uses a rule whose conditions its neighbours don't meet.
- No rule in a `GlyphTable` has conditions.
- `shape`'s pieces cover the text from start to end, in order, with no gap or overlap, and none is
  empty or splits a character.
- `shape_page`'s pieces do the same from `start` to `next`. A page is empty just when the count is zero
  or no characters are left, so a loop over pages finishes.
- For each piece of a text or a page, `text[piece.start..piece.end]` is in range and splits no character.
- A page has all the characters that were asked for, or all that are left, and no piece that starts
  after them, though its last piece may run past them. It has at most `count` pieces.
- `shape_page` refuses just a bad start or a negative count, and reports a bad start first.
- Each piece from `shape` or `shape_page` has the rule that `match_at` finds at that place in the whole
  text. If there's none, it's one character with the font's glyph.
- Two tables with the same rules and conditions in force give the same pieces from `shape`, in whatever
  order the rules came and went.
- If no rule in force has more than n characters, `probe_count` and `probe_count_at` are at most
  1 + ⌈log₂ n⌉, and as much again for each rule that's barred at that place.
- Every call ends, and none but `add` and `add_when` can panic, as long as memory lasts and the same is
  true of the font.

The claims are in tategaki.stet, and search/model.stet defines their terms. They rest on the types'
invariants, of which the main ones are in search/proofs/invariants.stet and rulebook.stet beside it.
`stet doc FILE --code` prints a file without its proofs. From a clean checkout, `stet prove` takes about nine minutes on four cores.

**Where the proofs stop:**
- What's proved of `add` and `add_when` is for calls that return. They may panic, as described below.
- That a piece has the font's glyph, and that two tables give the same pieces, are proved only for a font
  that works out a glyph and does nothing else.
- The claims on `shape` and `shape_page` are proved for the fonts in this repository, of which one can
  fail and one has an effect. Your release proves the package again with your font, as far as your
  program depends on it. That it passes is only tested, for the programs in slow/.
- The proofs assume std's claims, and that the comparison in `Index.probe` returns for any entry that the
  hash table offers it. They say nothing of the machine code, time or memory.

To rely on a claim for your own font, put one on your function that makes the call, as slow/caller.stet
and slow/paging_caller.stet do. In a claim, write `rule` for `get`, `rule_conditions` for `conditions`,
`winner_at` for `match_at`, and `winner` for `longest_match`. `is_unconditional()` says that no rule in a
`ConditionalTable` has conditions, as in slow/conditional_caller.stet.

**Checked at run time:** that the counts and ids which adding a rule makes fit their types. It panics if one
doesn't, as when a table would pass about four billion pairs, or as many other rules and markers. Some
indexes keep their checks too, which only a bug in `add` could fail.

**Only tested:**
- `add` and `add_when` don't panic short of those limits. The tests go up to 100,000 rules, and a
  range for every character.
- The font is asked once about each character that no rule covers, in their order, and about no other.
  `shape_page` asks only about its own page. If the font fails, the call fails with the same failure.
- A program doesn't build if its page's font can fail with a `PageRefusal` (test/refusals.sh). That uses
  an experimental part of Stet.
- While the rules stay the same, a chapter's pages together have the pieces that `shape` gives it.
- A page's time doesn't grow with the chapter, and only text near the page is decoded.
- `probe_count` and `probe_count_at` count every probe that the searches make. Looking up a rule's
  conditions isn't a probe.
- The screen spares ordinary characters a search. One that spared none would meet every claim.
- The hash tables shrink as rules are withdrawn.

The tests also compare the package with a plain list of rules (tests/plain.tests), which calls neither
the code nor the claims. test/large.stet runs the built package, with its real vector instructions, on
the benchmark's book and 2,000 rules that each begin the next, both with and without conditions, a text
of four million characters, both whole and as 500,000 pages, a rule of 100,000 characters, and 100,000
rules with the same beginning.

Each of these scripts in slow/ adds the package to a new project, and releases programs there. They take
minutes, so the gate doesn't run them. Run them after any change to a claim, a `require` or a proof, since
one can pass here and fail for an importer.

| Script | What it releases |
|-|-|
| importer.sh | The examples above, and the three callers beside it. caller.stet was written before rules had conditions, so leave it as it is. |
| fonts.sh | Programs whose font uses a table. |
| constants.sh | Programs that keep a table in a constant. |
| careful.sh | The examples above and other programs that cut out pieces, under `must only panic explicitly`. |
| traits.sh | Programs that take either kind of table, by a trait of their own or as a `Table`. |
