// Reads characters from a Str, which is known to be valid, so this doesn't check it as std does.

// Returns the code point that starts at byte `at`, and where it ends.
pub inline fn code_at(text: Str, at: Size) -> (u32, Size) {
  bytes = text.bytes
  lead = u32(bytes[at])
  if lead >= 0xe0 {
    if lead < 0xf0 {
      (((lead & 15) << 12) | (digit(bytes[at + 1]) << 6) | digit(bytes[at + 2]), at + 3)
    } else {
      high = ((lead & 7) << 6) | digit(bytes[at + 1])
      ((high << 12) | (digit(bytes[at + 2]) << 6) | digit(bytes[at + 3]), at + 4)
    }
  } else if lead < 0x80 {
    (lead, at + 1)
  } else {
    (((lead & 31) << 6) | digit(bytes[at + 1]), at + 2)
  }
}

inline fn digit(byte: u8) -> u32 { u32(byte & 63) }
