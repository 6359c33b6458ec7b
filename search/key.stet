// A key is the first few characters of some text, with a fingerprint that's worked out as it grows.

// A fingerprint is the key's characters, read as the digits of a number in this base. The base is
// above every code point, and small enough for three digits to fit in 63 bits.
const base: u64 = 2_654_435

// Two keys of the same length, up to this one, have the same fingerprint only if they're equal.
pub const max_exact_length = 3

// The length counts characters, and the size counts bytes.
pub data Key { length: Size = 0, size: Size = 0, fingerprint: u64 = 0 }

// Returns the key that covers all of `sequence`.
pub fn Key.of(sequence: Str) -> Key {
  var key = Key {}
  for char in sequence.chars { key = key.followed_by(char) }
  key
}

// Returns the key that covers `count` more characters of `text`, or none if there aren't that many.
pub inline fn Key.extended(self, text: Str, count: Int) -> Key? {
  var key = self, rest = text[@size..]
  for _ in 0..count { key = key.followed_by(try rest.next_char()) }
  key
}

inline fn Key.followed_by(self, char: Char) -> Key {
  Key {
    length: @length + 1,
    size: @size + char.utf8_size(),
    fingerprint: with_digit(@fingerprint, char),
  }
}

inline fn with_digit(fingerprint: u64, char: Char) -> u64 { fingerprint *% base +% u64(u32(char)) }

// Returns the fingerprint in the form that a table stores. It's never 0, which marks a vacant slot.
pub inline fn Key.tag(self) -> u64 { @fingerprint *% 2 +% 1 }
