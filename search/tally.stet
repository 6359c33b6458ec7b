// A count for each code point, in about a byte for each. The characters of one script lie close
// together, so the counts are kept in pages, and a page is made when it's first needed.

import sorted { SortedMap }

const page_size = 64

// A count above this is kept in `excess` too.
const full: u8 = 255

pub type Tally {
  // For each page, 0 if it hasn't been made, and otherwise its place in `pages`, counting from 1.
  directory: List<u16> = [],
  pages: List<[u8; page_size]> = [],
  // With a Map, `stet test` would make up whole GlyphTables field by field, and try the tested
  // claims on tables that no calls could build. It can't make up a SortedMap.
  excess: SortedMap<u32, Size> = SortedMap.new(),
}

pub fn Tally.new() -> Tally { Tally {} }

// Returns whether the code point's count is above 0.
pub inline fn Tally.has(self, code: u32) -> Bool {
  place = @directory.get(code / page_size) else 0
  place > 0 and @pages[place - 1][code % page_size] > 0
}

pub inline fn Tally.add(edit self, code: u32) {
  var place = @directory.get(code / page_size) else 0
  if place == 0 { place = @make_page(code / page_size) }
  edit count = @pages[place - 1][code % page_size]
  if count < full { count += 1 } else { @add_excess(code) }
}

fn Tally.add_excess(edit self, code: u32) { @excess.get_or_insert(code, 0) += 1 }

pub fn Tally.subtract(edit self, code: u32) {
  require @has(code)

  if edit @excess.get(code) is some(extra) and extra > 0 {
    extra -= 1
  } else {
    @pages[@directory[code / page_size] - 1][code % page_size] -= 1
  }
}

// Returns the new page's place.
fn Tally.make_page(edit self, page: Size) -> u16 {
  @pages.push([0; page_size])
  @directory.grow_to(page + 1, 0)
  @directory[page] = u16(@pages.size)
  @directory[page]
}
