# tategaki
A Stet package that turns text into glyph numbers by a publishing house's substitution rules, which
give punctuation its vertical shapes and join some sequences of characters into one glyph. The
longest rule that applies wins, and a vertical rule beats a general one of the same length. Rules can
be added and withdrawn between pages.

Add it to your project with `stet add PATH house/tategaki`, where PATH is this folder.

```stet
import house/tategaki { GlyphTable }

fn main() {
  var rules = GlyphTable.new()
  rules.add("。", :vertical, 101)
  rules.add("株式", :general, 202)
  rules.add("株式会社", :vertical, 103)

  // The function gives the glyph for a character that no rule covers. Use your font's character map.
  text = "株式会社だ。"
  for piece in rules.shape(text, :vertical, char => u32(char)) {
    Console.print("{text[piece.start..piece.end]} {piece.glyph}")
  }

  _ = rules.withdraw("株式会社", :vertical)  // The next page gets 株式, 会 and 社.
}
```
```text
株式会社 103
だ 12384
。 101
```

| Call | What it does |
|-|-|
| `add(sequence, scope, glyph)` | Adds a `:general` or `:vertical` rule. It fails if the sequence is empty, or already has another glyph in that scope. |
| `withdraw(sequence, scope)` | Removes a rule and returns its glyph, or returns none if there was no such rule. |
| `shape(text, direction, font)` | Returns the pieces of `:vertical` or `:horizontal` text. Each has its `start` and `end`, its `glyph`, and the scope of the `rule` that chose it, if any. If `font` fails, so does this. |
| `longest_match(text, direction)` | Returns the rule that wins at the start of the text. |
| `probe_count(text)` | Returns how many hash table lookups that takes. |
| `get(sequence, scope)`, `rule_count` | Say which rules are in force. |

Glyphs are u32s, and positions count bytes of UTF-8. Text is read from its start, so of two rules that
overlap, the one that starts first wins. A rule never matches across two calls of `shape`, so pass a
whole run of text. NOTES.md has the other choices that SPEC.md left open.

demo/main.stet sets two pages and a running head. Build it with `stet build demo/main.stet -o tmp/demo`,
and run `tmp/demo`.

## How it works
There's one flat hash table for each length in characters. A search probes length 1, where most
characters stop, and then does a binary search of the longer lengths. Each rule leaves markers at the
lengths on the way to it, and each marker holds the best rule that the search stepped over, so it
never backtracks. If the longest rule has n characters, a piece takes at most 1 + ⌈log₂ n⌉ probes.
Adding or withdrawing a rule touches only the entries on its way and some that begin with it.
search/markers.stet is the place to start reading.

bench/main.stet, which is built like the demo, shapes a made-up book of two million characters. It
compares the table with trying each length in a Map. One run on one core gave these times:

| Rules | Longest | Probes a piece | Shaping a character | With the Map | Adding or withdrawing |
|-:|-:|-:|-:|-:|-:|
| 30 | 4 | 1.1 | 18 ns | 58 ns | 2 µs |
| 2,000 | 8 | 2.9 | 32 ns | 98 ns | 3 µs |
| 100,000 | 32 | 5.2 | 53 ns | 487 ns | 10 µs |

## How sure it is
**Proved,** for calls that return:
- Among the rules for one sequence, vertical text gets the vertical one if there is one, and horizontal
  text never does. Finding those rules is only tested.
- A refused rule leaves the table as it was, and so does a withdrawal that finds no rule.
- The pieces cover the text from start to end, in order, with no gap or overlap, and none is empty.
  The proof is checked for fonts that can't fail, and rests on the first check below.
- Two sequences of the same length, up to three characters, are never stored under the same tag. Longer
  ones are compared in full. Working out the tags of a page's text is only tested.

**Checked on every call:** each piece ends inside the text, at the end of a character. The indexes into
the tables are checked too. Only a bug in the package could fail these checks, and it would panic.

**Only tested,** mostly against a plain list of rules (tests/plain.tests), as rules come and go:
- The longest rule wins, and each piece has the right glyph.
- Withdrawing a rule hides no other, and leaves no marker behind.
- The order in which rules came and went makes no difference.
- A search stays within the limit on probes.

test/large.stet also runs a text of four million characters, a rule of 100,000 characters, 2,000 rules
that each begin the next, and 100,000 rules with the same beginning.
