// Works out the hash table keys for runs of a text's characters.
//
// Most texts need few keys, so a run's characters are read when it's asked for. If that adds up to
// more than the text, as it can with long rules, the text is decoded once. From then on, any run
// takes one multiplication, however long it is.

import ./utf8

// A fingerprint is the characters, read as the digits of a number in this base. The base is above
// every code point, and small enough for three digits to fit in 63 bits.
const base: u64 = 2_654_435

// Two sequences of the same length, up to this one, have the same tag only if they're equal.
pub const max_exact_length = 3

// Decoding a text takes about as long as reading it and this many more characters.
const decoding_overhead = 64

// The `length` characters in `text[start..end]`.
pub data Run { start: Size, end: Size, length: Size, fingerprint: u64 }

pub inline fn Run.empty(at: Size) -> Run { Run { start: at, end: at, length: 0, fingerprint: 0 } }

pub inline fn Run.of_char(code: u32, start: Size, end: Size) -> Run {
  Run { start, end, length: 1, fingerprint: with_digit(0, code) }
}

// Returns the run with `count` more characters, or none if the text ends first.
pub inline fn Run.longer(self, text: Str, count: Size) -> Run? {
  var end = @end, fingerprint = @fingerprint
  for _ in 0..count {
    if end >= text.size { return none }
    (code, next) = utf8.code_at(text, end)
    (end, fingerprint) = (next, with_digit(fingerprint, code))
  }

  Run { start: @start, end, length: @length + count, fingerprint }
}

// Returns the run of all of a sequence's characters.
pub fn Run.of(sequence: Str) -> Run {
  Run.empty(0).longer(sequence, sequence.char_count()) else panic("the characters were counted")
}

// What a hash table is asked for. It's odd, which leaves 0 to mark a vacant slot.
pub inline fn Run.tag(self) -> u64 { tag_of(@fingerprint) }

pub inline fn tag_of_char(code: u32) -> u64 { tag_of(with_digit(0, code)) }

// Short sequences aren't compared character by character, so the search depends on this. Leading
// zeros don't change a fingerprint, so it covers the lengths below three as well.
pub proof fn short_tags_are_exact(a: [Char; max_exact_length], b: [Char; max_exact_length]) {
  claim if tag_of_three(a) == tag_of_three(b) { a == b }
}

spec fn tag_of_three(chars: [Char; 3]) -> u64 {
  tag_of(with_digit(with_digit(with_digit(0, u32(chars[0])), u32(chars[1])), u32(chars[2])))
}

// A place between two characters, with the fingerprint of all the text before it.
data Boundary { at: Size, fingerprint: u64 }

pub type Reader {
  pub readonly text: Str,
  // How many more characters may be read before the text is decoded.
  allowance: Int,
  // This is empty until then.
  boundaries: List<Boundary> = [],
  // The index of the boundary where the latest run starts.
  cursor: Size = 0,
}

pub inline fn Reader.new(text: Str) -> Reader {
  Reader { text, allowance: text.size + decoding_overhead }
}

// Returns the run made longer to fit `span`, or none if the text ends first. No run may start
// before one that was asked for earlier.
pub inline fn Reader.extend(edit self, run: Run, span: Span) -> Run? {
  count = span.length - run.length
  if count > @text.size - run.end { return none }
  if count <= @allowance {
    @allowance -= count
    return run.longer(@text, count)
  }

  if @boundaries.is_empty() { @decode() }
  while @boundaries[@cursor].at < run.start { @cursor += 1 }
  last = try @boundaries.get(@cursor + span.length)
  fingerprint = last.fingerprint -% @boundaries[@cursor].fingerprint *% span.weight
  Run { start: run.start, end: last.at, length: span.length, fingerprint }
}

fn Reader.decode(edit self) {
  @allowance = 0
  @boundaries.reserve_exact(@text.char_count() + 1)
  var run = Run.empty(0)
  loop {
    @boundaries.push(Boundary { at: run.end, fingerprint: run.fingerprint })
    run = run.longer(@text, 1) else break
  }
}

// A number of characters, with the base raised to that power.
pub type Span { length: Size, weight: u64 }

pub fn Span.empty() -> Span { Span { length: 0, weight: 1 } }

pub fn Span.one_longer(self) -> Span { Span { length: @length + 1, weight: @weight *% base } }

inline fn with_digit(fingerprint: u64, code: u32) -> u64 { fingerprint *% base +% u64(code) }

inline fn tag_of(fingerprint: u64) -> u64 { fingerprint *% 2 +% 1 }
