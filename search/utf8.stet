// Reads characters from a Str, which is known to be valid, so this doesn't check it as std does.

// Returns the code point that starts at byte `at`, and where it ends.
pub inline fn code_at(text: Str, at: Size) -> (u32, Size) {
  bytes = text.bytes
  lead = u32(bytes[at])

  // Each byte's top bits are known, so one constant clears them all.
  if 0xe0 <= lead < 0xf0 {
    last = u32(bytes[at + 2])
    ((lead << 12) ^ (u32(bytes[at + 1]) << 6) ^ last ^ 0xe_2080, at + 3)
  } else if lead < 0x80 {
    (lead, at + 1)
  } else if lead < 0xe0 {
    ((lead << 6) ^ u32(bytes[at + 1]) ^ 0x3080, at + 2)
  } else {
    last = u32(bytes[at + 3])
    middle = (u32(bytes[at + 1]) << 12) ^ (u32(bytes[at + 2]) << 6)
    ((lead << 18) ^ middle ^ last ^ 0x3c8_2080, at + 4)
  }
}
