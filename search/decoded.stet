// Text that's decoded once, so that the fingerprint of any run of its characters takes one
// multiplication, however long the run is.

// A fingerprint is the characters, read as the digits of a number in this base. The base is above
// every code point, and small enough for three digits to fit in 63 bits.
const base: u64 = 2_654_435

// Two sequences of the same length, up to this one, have the same tag only if they're equal.
pub const max_exact_length = 3

// `fingerprints[n]` is for the first n characters.
pub type Decoded { pub readonly chars: List<Char>, fingerprints: List<u64> }
  where fingerprints.size == chars.size + 1

// What a hash table is asked for. The tag is odd, which leaves 0 to mark a vacant slot.
pub data Key { chars: [Char], tag: u64 }

pub fn Decoded.new(text: Str) -> Decoded {
  chars = text.char_list()
  var fingerprints = List.filled(chars.size + 1, u64(0)), fingerprint: u64 = 0
  for at, char in chars {
    fingerprint = with_digit(fingerprint, char)
    fingerprints[at + 1] = fingerprint
  }

  Decoded { chars, fingerprints }
}

// Returns the key for the run that starts at character `at`.
pub inline fn Decoded.key(self, at: Size, span: Span) -> Key {
  end = at + span.length
  Key {
    chars: @chars[at..end],
    tag: tag_of(@fingerprints[end] -% @fingerprints[at] *% span.weight),
  }
}

pub fn Key.of(chars: [Char]) -> Key {
  claim if chars.size <= max_exact_length { result.tag == 2 * value_of(chars) + 1 }

  var fingerprint: u64 = 0
  for char in chars { fingerprint = with_digit(fingerprint, char) }

  Key { chars, tag: tag_of(fingerprint) }
}

// The tables don't compare the characters of short keys, so they depend on this.
pub proof fn short_tags_are_exact(a: [Char], b: [Char]) {
  require a.size == b.size <= max_exact_length
  claim if Key.of(a).tag == Key.of(b).tag { a == b }
}

// A number of characters, with the base raised to that power.
pub type Span { length: Size, weight: u64 }

pub fn Span.empty() -> Span { Span { length: 0, weight: 1 } }

pub fn Span.one_longer(self) -> Span { Span { length: @length + 1, weight: @weight *% base } }

inline fn with_digit(fingerprint: u64, char: Char) -> u64 { fingerprint *% base +% u64(u32(char)) }

inline fn tag_of(fingerprint: u64) -> u64 { fingerprint *% 2 +% 1 }

// The characters as a number in `base`, with nothing lost to wrapping.
spec fn value_of(chars: [Char]) -> Int {
  last = chars.last() else return 0
  value_of(chars[..chars.size - 1]) * base + Int(last)
}
