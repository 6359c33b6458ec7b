// Times a publisher's list of books, each set page by page from a new table of house rules. The
// first argument is the number of books. If `conditions` follows it, the digit and unit rules have
// conditions. The checksum goes to standard output, and the times to the log.

import tategaki { Direction, Glyph, ConditionalTable }
import ./library { Book, pages_per_revision }

fn font_glyph(char: Char) -> Glyph { u32(char) }

type Press { checksum: u64 = 0, building: Duration = 0s, setting: Duration = 0s }

fn Press.set_text(edit self, house: ConditionalTable, text: Str, direction: Direction) {
  var sum: u64 = 0
  for piece in house.shape(text, direction, font_glyph) {
    sum = sum +% (u64(piece.glyph) ^ u64(piece.start)) +% u64(piece.end)
  }

  @checksum = @checksum *% 31 +% sum
}

fn Press.set_book(edit self, book: Book) {
  started = Clock.monotonic()
  var house = ConditionalTable.new()
  for rule in book.rules { rule.add_to(edit house) }

  built = Clock.monotonic()
  for number, page in book.pages {
    if number > 0 and number % pages_per_revision == 0 {
      revision = book.revisions[number / pages_per_revision - 1]
      for rule in revision.withdrawn { _ = house.withdraw(rule.sequence, rule.scope) }
      for rule in revision.added { rule.add_to(edit house) }
    }

    @set_text(house, page.running_head, :horizontal)
    for paragraph in page.paragraphs { @set_text(house, paragraph, :vertical) }
  }

  @building += built - started
  @setting += Clock.monotonic() - built
}

fn nanoseconds_each(time: Duration, count: Int) -> F64 {
  (time.float_seconds() * 1e11 / F64(count)).round() / 100.0
}

fn main() {
  book_count = Env.args().first()?.to_int() else 500
  var book = library.make_book()
  if Env.args().get(1) is some(word) and word == "conditions" { book.add_conditions() }

  var press = Press {}
  for _ in 0..book_count { press.set_book(book) }

  char_count = book_count * book.pages.sum(page => {
    page.running_head.char_count() + page.paragraphs.sum(paragraph => paragraph.char_count())
  })

  Console.print(
    "{book.rules.size} rules, {char_count} characters, checksum {press.checksum.hex(16)}"
  )
  Log.line(
    "building: {press.building}, {nanoseconds_each(press.building, book_count * book.rules.size)} ns a rule"
  )
  Log.line("setting: {press.setting}, {nanoseconds_each(press.setting, char_count)} ns a character")
}
