// Works out the hash table keys for runs of a text's characters.
//
// Most texts need few keys, so a run's characters are read when it's asked for. If that adds up to
// more than the part that's being searched, as it can with long rules, the rest of that part is
// decoded once, and so is any text after it that the runs reach. From then on, any run takes one
// multiplication, however long it is.

part proofs/reader

import ./limits { max_real_size }
import ./utf8

// A fingerprint is the characters, read as the digits of a number in this base. The base is above
// every code point, and small enough for three digits to fit in 63 bits.
const base: u64 = 2_654_435

// Two sequences of the same length, up to this one, have the same tag only if they're equal.
pub const max_exact_length = 3

// Decoding a text takes about as long as reading it and this many more characters.
const decoding_overhead = 64

// Decoding is faster in batches, so it goes this many bytes further than it has to.
const spare_size = 128

// The `length` characters in `text[start..end]`.
pub data Run { start: Size, end: Size, length: Size, fingerprint: u64 }

// Whether the run has the right length and fingerprint for its place in `text`.
pub spec fn Run.is_in(self, text: [u8]) -> Bool {
  @start <= @end
    and text.is_boundary(@start)
    and text.is_boundary(@end)
    and @length == utf8.rank(text, @end) - utf8.rank(text, @start)
    and @fingerprint == fingerprint_of(text, @start, @end)
}

// Whether `longer` is this run with `length` characters in all, or none if the text has too few.
pub spec fn Run.grows_to(self, longer: Run?, text: [u8], length: Int) -> Bool {
  match longer {
    some(run) => run.is_in(text) and run.start == @start and run.length == length
    none => utf8.length(text) - utf8.rank(text, @start) < length
  }
}

spec fn fingerprint_of(text: [u8], start: Int, end: Int) -> u64 {
  decreases end - start

  if end <= start { return 0 }
  before = fingerprint_of(text, start, end - 1)
  if text.is_boundary(end - 1) { before *% base +% u64(utf8.code(text, end - 1)) } else { before }
}

pub spec fn spec_tag_of(fingerprint: u64) -> u64 { fingerprint *% 2 +% 1 }

// The tag that a sequence is stored under.
pub spec fn tag_of_sequence(sequence: [u8]) -> u64 {
  opaque

  claim result != 0

  spec_tag_of(fingerprint_of(sequence, 0, sequence.size))
}

pub inline fn Run.empty(at: Size) -> Run { Run { start: at, end: at, length: 0, fingerprint: 0 } }

pub inline fn Run.of_char(code: u32, start: Size, end: Size) -> Run {
  Run { start, end, length: 1, fingerprint: with_digit(0, code) }
}

// Returns the run with `count` more characters, or none if the text ends first.
pub inline fn Run.longer(self, text: Str, count: Size) -> Run? {
  proved require @is_in(text)
  claim @grows_to(result, text, @length + count)

  var end = @end, fingerprint = @fingerprint
  for _done in 0..count {
    invariant utf8.rank(text, end) == utf8.rank(text, @end) + _done

    if end >= text.size { return none }
    proof one_more_char(text, @start, end)
    (code, next) = utf8.code_at(text, end)
    (end, fingerprint) = (next, with_digit(fingerprint, code))
  }

  Run { start: @start, end, length: @length + count, fingerprint }
}

// Returns the run of all of a sequence's characters.
pub fn Run.of(sequence: Str) -> Run {
  claim result.is_in(sequence) and result.start == 0 and result.end == sequence.size

  proof utf8.length_counts_chars(sequence)
  prove every end in 0..sequence.size {
    if sequence.is_boundary(end) { utf8.rank(sequence, end) < utf8.length(sequence) }
  }

  Run.empty(0).longer(sequence, sequence.char_count()) else panic("the characters were counted")
}

// What a hash table is asked for. It's odd, which leaves 0 to mark a vacant slot.
pub inline fn Run.tag(self) -> u64 { tag_of(@fingerprint) }

pub inline fn tag_of_char(code: u32) -> u64 { tag_of(with_digit(0, code)) }

// A place between two characters, with the fingerprint of the decoded text before it.
data Boundary { at: Size, fingerprint: u64 }

pub type Reader {
  pub readonly text: Str,
  // The end of the part that's being searched.
  stop: Size,
  // How many more characters may be read before the text is decoded.
  allowance: Int,
  // This is empty until then.
  boundaries: List<Boundary> = [],
  // The index of the boundary where the latest run starts.
  cursor: Size = 0,
}
  claim if @boundaries.is_empty() { @cursor == 0 } else { @cursor < @boundaries.size }
  claim are_boundaries(@boundaries, @text)

spec fn are_boundaries(boundaries: [Boundary], text: [u8]) -> Bool {
  every n, boundary in boundaries {
    text.is_boundary(boundary.at)
      and utf8.rank(text, boundary.at) == utf8.rank(text, boundaries[0].at) + n
      and boundary.fingerprint == fingerprint_of(text, boundaries[0].at, boundary.at)
  }
}

// A run may start at this byte or after it.
pub spec fn Reader.position(self) -> Int { @boundaries.get(@cursor)?.at else 0 }

pub inline fn Reader.new(text: Str) -> Reader {
  claim result.text == text and result.position() == 0

  Reader.for_part(text, 0, text.size)
}

// Returns a reader for runs that start in `text[start..stop]`, and may end after it.
pub inline fn Reader.for_part(text: Str, start: Size, stop: Size) -> Reader {
  claim result.text == text and result.position() == 0

  Reader { text, stop, allowance: stop - start + decoding_overhead }
}

// Returns the run made longer to fit `span`, or none if the text ends first. No run may start
// before one that was asked for earlier.
pub inline fn Reader.extend(edit self, run: Run, span: Span) -> Run? {
  proved require run.is_in(@text), @position() <= run.start, run.length <= span.length
  claim @text == old @text and @position() <= run.start
  claim run.grows_to(result, @text, span.length)

  count = span.length - run.length
  if count > @text.size - run.end { return none }
  if count <= @allowance {
    @allowance -= count
    return run.longer(@text, count)
  }

  // A character has at most four bytes.
  reach = min(run.start + 4 * span.length, @text.size)
  if (@boundaries.last()?.at else -1) < reach { @decode(run.start, reach) }
  while @boundaries[@cursor].at < run.start {
    proof {
      utf8.ranks_are_ordered(@text, @position(), run.start)
      utf8.ranks_are_ordered(@text, run.start, @boundaries[@cursor + 1].at)
    }

    @cursor += 1
  }

  proof utf8.ranks_count_part(@text, run.start, @boundaries[@boundaries.size - 1].at)
  last = try @boundaries.get(@cursor + span.length)
  proof {
    utf8.ranks_are_ordered(@text, last.at, run.start)
    fingerprints_join(@text, @boundaries[0].at, run.start, last.at)
  }

  fingerprint = last.fingerprint -% @boundaries[@cursor].fingerprint *% span.weight
  Run { start: run.start, end: last.at, length: span.length, fingerprint }
}

// Decodes the rest of the part, and at least as far as byte `reach`. The first call starts at byte
// `from`, and any other goes on from where the last one stopped.
fn Reader.decode(edit self, from: Size, reach: Size) {
  proved require @text.is_boundary(from), @position() <= from, reach <= @text.size
  claim @text == old @text and @position() <= from
  claim @boundaries.last() is some(end) and end.at >= reach

  @allowance = 0
  if @boundaries.is_empty() {
    if @text.slice(from, @stop) is some(left) { @boundaries.reserve_exact(left.char_count() + 1) }
    @boundaries.push(Boundary { at: from, fingerprint: 0 })
  }

  var last = @boundaries[@boundaries.size - 1]
  limit = min(max(reach + spare_size, @stop), @text.size)
  while last.at < limit {
    invariant are_boundaries(@boundaries, @text) and @boundaries.last() == last

    proof one_more_char(@text, @boundaries[0].at, last.at)
    (code, at) = utf8.code_at(@text, last.at)
    last = Boundary { at, fingerprint: with_digit(last.fingerprint, code) }
    @boundaries.push(last)
  }
}

// A number of characters, with the base raised to that power.
pub type Span { pub readonly length: Size, weight: u64 }
  claim @weight == weight_of(@length)

spec fn weight_of(length: Int) -> u64 {
  decreases length

  if length <= 0 { 1 } else { weight_of(length - 1) *% base }
}

pub fn Span.empty() -> Span { Span { length: 0, weight: 1 } }

pub fn Span.one_longer(self) -> Span { Span { length: @length + 1, weight: @weight *% base } }

inline fn with_digit(fingerprint: u64, code: u32) -> u64 { fingerprint *% base +% u64(code) }

inline fn tag_of(fingerprint: u64) -> u64 { fingerprint *% 2 +% 1 }
