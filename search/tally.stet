// A count for each code point, in about a byte for each. The characters of one script lie close
// together, so the counts are kept in pages, and a page is made when it's first needed.

const page_size = 64

// A count above this is kept in `excess` too.
const full: u8 = 255

pub type Tally {
  // For each page, 0 if it hasn't been made, and otherwise its place in `pages`, counting from 1.
  directory: List<u16> = [],
  pages: List<[u8; page_size]> = [],
  excess: Map<u32, Size> = Map(),
}
  // No two pages have the same place.
  claim every place in @directory { place <= @pages.size }
  claim every page, place in @directory {
    every other in 0..page { place == 0 or @directory[other] != place }
  }
  claim every code: u32 {
    if (@excess.get(code) else 0) > 0 { in_page(@directory, @pages, code) == full }
  }

// How often the code point has been added, less how often it's been subtracted.
pub spec fn Tally.count(self, code: u32) -> Int {
  opaque

  claim result >= 0

  in_page(@directory, @pages, code) + (@excess.get(code) else 0)
}

spec fn in_page(directory: [u16], pages: [[u8; page_size]], code: u32) -> Int {
  place = directory.get(code / page_size) else 0
  if 0 < place <= pages.size { Int(pages[place - 1][code % page_size]) } else { 0 }
}

pub fn Tally.new() -> Tally {
  claim every code: u32 { result.count(code) == 0 }

  Tally {}
}

// Returns whether the code point's count is above 0.
pub inline fn Tally.has(self, code: u32) -> Bool {
  claim result == (@count(code) > 0)

  place = @directory.get(code / page_size) else 0
  place > 0 and @pages[place - 1][code % page_size] > 0
}

pub inline fn Tally.add(edit self, code: u32) {
  claim every other: u32 {
    @count(other) == (old self).count(other) + Int(other == code)
  }

  var place = @directory.get(code / page_size) else 0
  if place == 0 { place = @make_page(code / page_size) }
  edit count = @pages[place - 1][code % page_size]
  if count < full { count += 1 } else { add_excess(edit @excess, code) }
}

fn add_excess(edit excess: Map<u32, Size>, code: u32) { excess.get_or_insert(code, 0) += 1 }

pub fn Tally.subtract(edit self, code: u32) {
  require @has(code)
  claim every other: u32 {
    @count(other) == (old self).count(other) - Int(other == code)
  }

  if edit @excess.get(code) is some(extra) and extra > 0 {
    extra -= 1
  } else {
    @pages[@directory[code / page_size] - 1][code % page_size] -= 1
  }
}

// Returns the new page's place.
fn Tally.make_page(edit self, page: Size) -> u16 {
  proved require (@directory.get(page) else 0) == 0
  claim result > 0 and @directory.get(page) == result
  claim every code: u32 { @count(code) == (old self).count(code) }

  @pages.push([0; page_size])
  @directory.grow_to(page + 1, 0)
  @directory[page] = u16(@pages.size)
  @directory[page]
}
