# tategaki
A Stet package that turns text into glyph numbers by a publishing house's substitution rules, which
give punctuation its vertical shapes and join some sequences of characters into one glyph. The
longest rule that applies wins, and a vertical rule beats a general one of the same length. Rules can
be added and withdrawn between pages.

Add it to your project with `stet add PATH house/tategaki`, where PATH is this folder. Your first
`stet prove` or `stet release` takes a few minutes, since it proves the package's claims again.

```stet
import house/tategaki { GlyphTable }

fn main() {
  var rules = GlyphTable.new()
  rules.add("。", :vertical, 101)
  rules.add("株式", :general, 202)
  rules.add("株式会社", :vertical, 103)

  // The function gives the glyph for a character that no rule covers. Use your font's character map.
  text = "株式会社だ。"
  for piece in rules.shape(text, :vertical, char => u32(char)) {
    Console.print("{text[piece.start..piece.end]} {piece.glyph}")
  }

  _ = rules.withdraw("株式会社", :vertical)  // The next page gets 株式, 会 and 社.
}
```
```text
株式会社 103
だ 12384
。 101
```

| Call | What it does |
|-|-|
| `add(sequence, scope, glyph)` | Adds a `:general` or `:vertical` rule. It fails if the sequence is empty, or already has another glyph in that scope. |
| `withdraw(sequence, scope)` | Removes a rule and returns its glyph, or returns none if there was no such rule. |
| `shape(text, direction, font)` | Returns the pieces of `:vertical` or `:horizontal` text. Each has its `start` and `end`, its `glyph`, and the scope of the `rule` that chose it, if any. If `font` fails, so does this. |
| `longest_match(text, direction)` | Returns the rule that wins at the start of the text. |
| `probe_count(text)` | Returns how many lengths that search probes. |
| `get(sequence, scope)`, `rule_count` | Say which rules are in force. |

Glyphs are u32s, and positions count bytes of UTF-8. Text is read from its start, so of two rules that
overlap, the one that starts first wins. A rule never matches across two calls of `shape`, so pass a
whole run of text. NOTES.md has the other choices that SPEC.md left open.

demo/main.stet sets two pages and a running head. Build it with `stet build demo/main.stet -o tmp/demo`,
and run `tmp/demo`.

## How it works
There's one flat hash table for each length in characters. A search probes length 1, and then does a
binary search of the longer lengths. Each rule leaves markers at the lengths on the way to it, and
each marker holds the best rule that the search stepped over, so it never backtracks. If the longest
rule has n characters, a piece takes at most 1 + ⌈log₂ n⌉ probes. Adding or withdrawing a rule touches
only the entries on its way and some that begin with it. Most rules are pairs, so length 2 has a
compact table of its own. search/markers.stet is the place to start reading.

`shape` needs that search for only about two characters in a hundred of Japanese prose. It decodes the
text with vector instructions, and settles the rest by a screen, which has the rules for single
characters and knows which two characters may begin a longer rule (search/shaping.stet).

## How fast it is
The benchmarks are built like the demo. These times are for one core of a shared machine with AVX-512,
and vary by half from run to run.

bench/books/main.stet sets 500 books, or 180 million characters, each from a new table of 15,000 rules.
It takes 1.4 s: 6 ns to shape and read a character, and 40 ns to add a rule. The process peaks at
3.3 MB, of which the table adds about 0.6 MB.

bench/main.stet shapes two million characters by random rules, and compares the table with trying each
length in a Map:

| Rules | Longest | Probes a piece | Shaping a character | With the Map | Adding or withdrawing |
|-:|-:|-:|-:|-:|-:|
| 30 | 4 | 1.1 | 4 ns | 50 ns | 1 µs |
| 2,000 | 8 | 2.9 | 20 ns | 110 ns | 0.7 µs |
| 100,000 | 32 | 5.2 | 120 ns | 700 ns | 4 µs |

bench/unusual.stet times tiny texts, other scripts and crowded rules. These are worth knowing:
- Every table has a screen of 184 KB, which takes about 7 µs to make. Keep a table, and don't make one
  for each text.
- The screen has room for 2,046 characters that come first or second in a rule, and a withdrawal frees
  none. Any more are searched, as are those above U+FFFE, and so is the character before each. That
  gives the same pieces, more slowly.
- A probe that hits compares the text with a rule's beginning. So a text that nearly matches a very
  long rule at every character is slow: a million あ take 0.1 s if a rule has 100 あ and then い, and
  45 s if it has 100,000.
- Unless it's a pair, a withdrawn rule's entry is kept for later rules, and that memory is only freed
  once no rules but pairs are left.

package.counts tells the compiler which branches are common. After a large change, write it again with
`stet build bench/books/main.stet -o tmp/books --profile --for-package -- tmp/books 20`.

## How sure it is
**Proved,** for every table that calls can build, and every text:
- `add` fails just when the sequence is empty or has another glyph in that scope, and says which. A
  refused or repeated rule changes nothing. Otherwise the rule is then in force.
- `withdraw` returns the rule's glyph and takes it out of force, or changes nothing if there's none.
- Neither changes any other rule. `get` and `rule_count` say just which rules are in force.
- `longest_match` returns the longest rule that applies. In vertical text, a vertical rule beats a
  general one of that length, and horizontal text never gets a vertical rule.
- A withdrawal hides no other rule. Whichever won at the start of a text still does, unless it was
  the one withdrawn.
- `shape`'s pieces cover the text from start to end, in order, with no gap or overlap, and none is
  empty or splits a character.
- Each piece is the rule that `longest_match` gives where it starts, or else one character with the
  font's glyph. That includes the characters that the screen settles, and the vector code.
- Two tables with the same rules in force give the same pieces, in whatever order the rules came and went.
- If no rule in force has more than n characters, `probe_count` is at most 1 + ⌈log₂ n⌉.
- Every call ends, and none but `add` can panic, as long as memory lasts and the same is true of the font.

The claims are in tategaki.stet, and search/model.stet defines their terms. They rest on the types'
invariants, of which the main ones are in search/proofs/invariants.stet. `stet doc FILE --code` prints a
file without its proofs. From a clean checkout, `stet prove` takes about six minutes on four cores.

**Where the proofs stop:**
- What's proved of `add` is for calls that return. It may panic, as described below.
- What's proved of the font's glyphs, and of two tables' pieces, is for a font that only works out a
  glyph, and has no effects.
- The claims on `shape` are proved for the fonts in this repository, of which one can fail and one has
  an effect. To rely on a claim for your own font, put one on your function that calls `shape`, as
  slow/caller.stet does. In a claim, write `rule` for `get`, and `winner` for `longest_match`.
- They assume std's claims, and that the comparison in `Index.probe` returns for any entry that the
  hash table offers it. They say nothing of the machine code, time or memory.

**Checked at run time:** that the counts and ids which `add` makes fit their types. It panics if one
doesn't, as when a table would pass about four billion pairs, or as many other rules and markers. Some
indexes keep their checks too, which only a bug in `add` could fail.

**Only tested:**
- `add` doesn't panic short of those limits. The tests go up to 100,000 rules.
- The font is asked once about each character that no rule covers, in their order, and about no other.
  If it fails, `shape` fails with the same failure.
- `probe_count` counts every probe that the search makes.
- The screen spares ordinary characters a search. One that spared none would meet every claim.
- The hash tables shrink as rules are withdrawn.

The tests also compare the package with a plain list of rules (tests/plain.tests), which calls neither
the code nor the claims. test/large.stet runs the built package, with its real vector instructions, on
the benchmark's book, a text of four million characters, a rule of 100,000 characters, 2,000 rules that
each begin the next, and 100,000 rules with the same beginning.

slow/importer.sh adds the package to a new project, and releases the example above and slow/caller.stet
there. Run it after any change to a claim or a proof, since one can pass here and fail for an importer.
