// A user's program, which relies on the claims about pages.
// The gate proves it inside the package, and importer.sh releases it from outside.

import tategaki { ConditionalTable, Glyph, GlyphTable, Page, PageRefusal }

data NotInFont { char: Char }

// The loop always finishes.
fn count_pages(house: GlyphTable, font: Map<Char, Glyph>, chapter: Str) -> Int {
  claim never panics
  claim terminates
  claim never fails PageRefusal(_)

  var start = 0, page_count = 0
  while start < chapter.size {
    decreases chapter.size - start
    invariant chapter.is_boundary(start) and page_count <= start

    page = house.shape_page(chapter, start, 2, :vertical, char => {
      font.get(char) else fail NotInFont { char }
    })

    start = page.next
    page_count += 1
  }

  page_count
}

// This font has an effect: it numbers the characters as they're met, to embed just those.
fn set_subset(house: ConditionalTable, edit used: Map<Char, Glyph>, text: Str, start: Int) -> Page {
  claim fails == not text.is_boundary(start)
  claim if succeeds and start < text.size {
    result.pieces.first()?.start == start and result.pieces.last()?.end == result.next
  }

  house.shape_page(text, start, 700, :vertical, char => used.get_or_insert(char, Glyph(used.size)))
}

fn report(house: GlyphTable, font: Map<Char, Glyph>, chapter: Str) -> Text {
  page_count = count_pages(house, font, chapter) catch failure {
    return match failure {
      PageRefusal(refusal) => "{refusal}"
      NotInFont(missing) => "no {missing.char}"
    }
  }

  "{page_count} pages"
}

fn main() {
  var font = Map<Char, Glyph>()
  page = set_subset(ConditionalTable.new(), edit font, "あの株だ", 3)
  var house = GlyphTable.new()
  house.add("。", :vertical, 101)
  Console.print("{page.next}, {report(house, font, "株の株だ。")}, {report(house, font, "あの株")}")
}
