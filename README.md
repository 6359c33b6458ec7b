# tategaki
Vertical Japanese text needs different shapes for some punctuation, and a single combined shape for some
sequences of characters. This Stet package chooses those shapes. You give it your publishing house's
substitution rules and a text, and it returns glyph numbers with their positions in that text. The
longest rule that applies wins, and a vertical rule beats a general one of the same length.

## Shaping a text
Add the package to your project with `stet add PATH house/tategaki`, where PATH is this folder. Then put
this program in src/main.stet, and run it with `stet run src/main.stet`.

```stet
import house/tategaki { GlyphTable }

fn main() {
  var rules = GlyphTable.new()
  rules.add("。", :vertical, 101)
  rules.add("株式", :general, 202)
  rules.add("株式会社", :vertical, 103)

  // The function gives the glyph for a character that no rule covers. Use your font's character map.
  text = "株式会社だ。"
  for piece in rules.shape(text, :vertical, char => u32(char)) {
    Console.print("{text[piece.start..piece.end]} {piece.glyph}")
  }

  _ = rules.withdraw("株式会社", :vertical)  // The next page gets 株式, 会 and 社.
}
```
```text
株式会社 103
だ 12384
。 101
```

Each piece has a `glyph`, which is a u32, and a `start` and an `end`, which count bytes of UTF-8. Its
`rule` is the scope of the rule that chose it, or none if the glyph is the font's. A `:general` rule
applies to both `:vertical` and `:horizontal` text, and a `:vertical` rule only to vertical text. Of two
rules that overlap, the one that starts first wins. demo/main.stet is a longer example.

## What is proved, and what is only tested
**These are proved** for every table and every text. The claims themselves are in tategaki.stet.
- Every character of a text or a page is in exactly one piece, and the pieces are in order. You can
  always cut a piece out of its text, as the example does.
- Each piece has the longest rule that applies where it starts, which is also what `match_at` and
  `longest_match` return. If there's no such rule, the piece is one character with the font's glyph.
- In vertical text, a vertical rule that applies beats a general one of the same length. Horizontal text
  never gets a vertical rule, and no piece uses a rule whose conditions its neighbours don't meet.
- A rule or a page is refused for just the reasons that are given below. A refused or repeated rule
  changes nothing, and any other comes into force.
- Withdrawing a rule takes it out of force with its conditions. Adding or withdrawing one changes no
  other, and a withdrawal hides no other. `get`, `conditions` and `rule_count` say what's in force.
- Two tables with the same rules and conditions get the same pieces from `shape`, in whatever order
  their rules came and went.
- A page has all the characters that you asked for, or all that are left, and no piece that starts after
  them. So a loop over pages finishes if it asks for at least one each time.
- If no rule has more than n characters, the count of probes at a place is at most 1 + ⌈log₂ n⌉, and as
  much again for each rule that its conditions bar there.
- Every call ends, and none but `add` and `add_when` can panic, as long as memory lasts and the same is
  true of your font.

The proofs stop short in a few places. They cover the calls of `add` and `add_when` that don't panic.
Those about the font's glyph and about two tables need a font that has no effects. They all assume std's
claims, and that one comparison in the hash table's lookup (`Index.probe`) returns. They say nothing of
the machine code, time or memory.

**These are only tested:**
- `add` and `add_when` don't panic before the table is full. The tests go up to 100,000 rules.
- The font is asked once about each character that no rule covers, in order, and about no other. If it
  fails, the call stops there with the same failure.
- While the rules stay the same, a chapter's pages together have the pieces that `shape` gives it.
- A page's time doesn't grow with the chapter, and only text near the page is decoded.
- The count of probes misses none, most characters need no search, and the hash tables shrink as rules go.
- A program doesn't build if its page's font can fail with a `PageRefusal`.
- Your program can be released. The claims are proved here for this repository's fonts, and your release
  proves them again for yours. The programs in slow/ pass, including those whose font uses a table, that
  keep a table in a `const`, or that cut out pieces under `must only panic explicitly`.

## The calls
| Call | What it does |
|-|-|
| `add(sequence, scope, glyph)` | Adds a rule, or does nothing if that very rule is in force. It fails with `:empty_sequence`, or with `:conflict(glyph)` if the sequence has a rule in that scope with another glyph or other conditions. |
| `add_when(sequence, scope, glyph, conditions)` | Does the same for a rule with conditions. It fails with the first of `:empty_sequence`, `:backwards_range`, `:empty_only` and `:conflict(glyph)` that holds. |
| `withdraw(sequence, scope)` | Removes a rule and returns its glyph. If there's no such rule, it changes nothing and returns none. |
| `shape(text, direction, font)` | Returns the pieces of a whole text. |
| `shape_page(text, start, count, direction, font)` | Sets `count` characters from byte `start`, and returns a `Page` with their `pieces` and the `next` page's start. |
| `match_at(text, at, direction)` | Returns the rule that wins at a byte position. It's none if no rule applies, or no character starts there. |
| `longest_match(text, direction)` | Does the same at position 0. |
| `probe_count_at(text, at, direction)` | Returns how many lengths `match_at` probes. `probe_count(text)` is that at position 0 of vertical text. |
| `get(sequence, scope)`, `conditions(sequence, scope)`, `rule_count` | Say which rules are in force. |

Your own claims can rely on these calls, as the callers in slow/ show. In a claim, write `rule` for `get`,
`rule_conditions` for `conditions`, `winner_at` for `match_at`, and `winner` for `longest_match`.
`is_unconditional()` says that no rule has conditions. NOTES.md has a few finer rules.

## Rules that depend on their neighbours
A rule may have a condition on the character just `before` its sequence, on the one just `after` it,
or on both. `:only(ranges)` asks for one of those characters, and `:except(ranges)` for none of them.
At the text's start or end there's no neighbour, which meets `:except` and doesn't meet `:only`.

Such rules go in a `ConditionalTable`, which has `add_when` and every call that a `GlyphTable` has. A
`GlyphTable` never has conditions. A function can take either kind as a `Table<any TableKind>`.

```stet
import house/tategaki { CharRange, ConditionalTable, Conditions }

const digits: List<CharRange> = [CharRange('0', '9')]
const katakana: List<CharRange> = [CharRange('ァ', 'ー')]

fn main() {
  var rules = ConditionalTable.new()

  // Two digits share a glyph only if they're the whole number.
  alone = Conditions { before: :except(digits), after: :except(digits) }
  for n in 0..100 { rules.add_when(n.zero_pad(2), :vertical, u32(100 + n), alone) }

  // A unit follows a number, and isn't the beginning of a longer word.
  unit = Conditions { before: :only(digits), after: :except(katakana) }
  rules.add_when("トン", :vertical, 201, unit)

  for text in ["2027年12月123頁", "ワシントンで12トン", "3トンネル"] {
    var line = List<Text>()
    for piece in rules.shape(text, :vertical, char => u32(char)) {
      source = text[piece.start..piece.end]
      line.push(if piece.rule is none { "{source}" } else { "{source}={piece.glyph}" })
    }

    Console.print(line.join(" "))
  }
}
```
```text
2 0 2 7 年 12=112 月 1 2 3 頁
ワ シ ン ト ン で 12=112 トン=201
3 ト ン ネ ル
```

A rule whose conditions aren't met is *barred* there, as if it weren't in force. The general rule for
the same sequence gets its turn, then shorter rules, and then the font. Ranges include both of their
ends, and may overlap, touch or come in any order. `conditions` gives them back sorted and joined. Two
conditions are the same if they're of the same kind and hold the same characters.

## Setting a chapter one page at a time
Give `shape_page` the whole chapter each time, and start each page at the last one's `next`. Every
position counts from the chapter's start. The call remembers nothing, so rules can change between pages.

```stet
import house/tategaki { GlyphTable }

fn main() {
  var rules = GlyphTable.new()
  rules.add("。", :vertical, 101)
  rules.add("株式会社", :vertical, 103)

  chapter = "あの株式会社だ。はい。"
  var start = 0
  while start < chapter.size {
    page = rules.shape_page(chapter, start, 4, :vertical, char => u32(char))
    sources = page.pieces.map(piece => chapter[piece.start..piece.end])
    Console.print("{start} to {page.next}: {sources.join(" ")}")
    start = page.next
  }
}
```
```text
0 to 18: あ の 株式会社
18 to 30: だ 。 は い
30 to 33: 。
```

Rules and their conditions see the whole chapter. So if the count runs out inside a rule's sequence, as
on the first page here, the page runs on to the end of that piece. It then has more characters than
`count`, but never more pieces. A count of zero, or a start at the text's end, gives an empty page.

The call fails with `PageRefusal.bad_start` if `start` is negative, past the end or inside a character,
and otherwise with `PageRefusal.bad_count` if `count` is negative.

## Limits
- A character is a code point, and nothing is normalized. A variation selector or a combining mark is a
  piece of its own, and may begin a page, unless a rule joins it to its character.
- A rule never matches across two calls of `shape`, or sees a neighbour in another. Pass a whole run of
  text, or use `shape_page`.
- `GlyphTable is Setter { … }` doesn't build, since Stet can't give a trait to an alias. Import `Table`
  too, and write `Table<Kind> is Setter { … }`, as slow/traits.sh does. That gives both kinds the trait,
  so a function that it passes `self` to has to take a `Table<any TableKind>`.
- A page's font can't fail with a `PageRefusal`, which would look like the page's own. If your font calls
  `shape_page`, catch the refusal there, and fail with a type of your own, which may hold it.
- Adding a rule panics if the table is full, at about four billion rules for pairs of characters, or as
  many other rules and their markers.
- Your first `stet prove` or `stet release` takes a few minutes, since it proves the package again.

It takes about 6 ns to shape a character of Japanese prose by 15,000 rules, and 40 ns to add one of those
rules. A page of 8 characters takes about 100 ns. These uses cost more:
- Every table takes at least 184 KB, and about 7 µs to make, so don't make one for each text.
- The fast path has room for 2,046 characters that come first or second in a rule, and a withdrawal frees
  none. Any more take a search, as do those above U+FFFE, and so does the character before each.
- A text that nearly matches a very long rule at every character is slow. A million あ take 0.1 s if a
  rule has 100 あ and then い, and 45 s if it has 100,000. Such a rule also makes a search read further
  past a page's end.
- Each barred rule costs a search, so many that begin one another are slow. With barred rules for
  runs of 1 to 16 ―, a million ― take 1 s. With rules for runs of 1 to 2,000, ten thousand take a minute.
- Unless it's for a pair, a withdrawn rule's memory is kept for later rules, until only pairs are left.

## For maintainers
There's one flat hash table for each length of rule, and markers let a binary search of those lengths
find the longest match. Start reading at search/markers.stet. search/rulebook.stet adds the conditions,
and search/shaping.stet settles most characters by a screen, with no search.

**Read PROOFS.md before you change a claim, a requirement or a proof.** search/model.stet says what the
answers should be, and search/proofs/ has the invariants and lemmas.

The gate is .ci/run, which takes about 20 minutes with nothing cached. tests/ has examples, and
comparisons with a plain list of rules. test/large.stet runs the built package on very large inputs. The
gate leaves out the five scripts in slow/ that release users' programs: importer.sh, fonts.sh,
constants.sh, careful.sh and traits.sh. They run this page's three examples too. slow/caller.stet was
written before rules had conditions, so leave it as it is.

bench/books/main.stet times a publisher's books, bench/main.stet random rules, and bench/unusual.stet the
odd cases. The times above are for one core with AVX-512, and vary by half. package.counts tells the
compiler which branches are common. After a large change, write it again with
`stet build bench/books/main.stet -o tmp/books --profile --for-package -- sh -c 'tmp/books 20 && tmp/books 20 conditions'`.
