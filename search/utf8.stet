// Reads characters from a Str, which is known to be valid, so this doesn't check it as std does.

part proofs/utf8

import ./limits { max_real_size }

// Returns the code point that starts at byte `at`, and where it ends.
pub inline fn code_at(text: Str, at: Size) -> (u32, Size) {
  proved require at < text.size, text.is_boundary(at)
  claim result.0 == code(text, at) and result.1 == after(text, at)

  proof char_is_whole(text, at)
  bytes = text.bytes
  lead = u32(bytes[at])

  // Each byte's top bits are known, so one constant clears them all.
  if 0xe0 <= lead < 0xf0 {
    last = u32(bytes[at + 2])
    proof three_bytes(bytes[at], bytes[at + 1], bytes[at + 2])
    ((lead << 12) ^ (u32(bytes[at + 1]) << 6) ^ last ^ 0xe_2080, at + 3)
  } else if lead < 0x80 {
    (lead, at + 1)
  } else if lead < 0xe0 {
    proof two_bytes(bytes[at], bytes[at + 1])
    ((lead << 6) ^ u32(bytes[at + 1]) ^ 0x3080, at + 2)
  } else {
    last = u32(bytes[at + 3])
    middle = (u32(bytes[at + 1]) << 12) ^ (u32(bytes[at + 2]) << 6)
    proof four_bytes(bytes[at], bytes[at + 1], bytes[at + 2], bytes[at + 3])

    ((lead << 18) ^ middle ^ last ^ 0x3c8_2080, at + 4)
  }
}

// Whether a number is some character's code point.
pub spec fn is_code(n: Int) -> Bool { 0 <= n < 0x11_0000 and not 0xd800 <= n < 0xe000 }

// The code point that starts at byte `at`.
pub spec fn code(text: [u8], at: Int) -> u32 {
  opaque

  claim is_code(result)

  if 0 <= at < text.size and utf8_whole(text, at) { u32(utf8_point(text, at)) } else { 0 }
}

// Where the character that starts at byte `at` ends.
pub spec fn after(text: [u8], at: Int) -> Int {
  claim at < result <= at + 4

  at + utf8_width(text.get(at) else 0)
}

// Where the last character before byte `at` starts.
pub spec fn before(text: [u8], at: Int) -> Int {
  decreases at
  claim if 0 < at <= text.size {
    0 <= result < at and every inside in result + 1..at { not text.is_boundary(inside) }
  }

  claim result == 0 or text.is_boundary(result)

  if at <= 1 { 0 } else if text.is_boundary(at - 1) { at - 1 } else { before(text, at - 1) }
}

// The number of characters that start before byte `at`.
pub spec fn rank(text: [u8], at: Int) -> Int {
  decreases at
  claim 0 <= result <= max(at, 0)

  if at <= 0 {
    0
  } else {
    rank(text, at - 1) + Int(at <= text.size and text.is_boundary(at - 1))
  }
}

pub spec fn length(text: [u8]) -> Int { rank(text, text.size) }

// The first `count` characters of a text, or all of it if it has fewer.
pub spec fn beginning(text: Str, count: Int) -> Str {
  opaque

  claim text.starts_with(result) and text.is_boundary(result.size)
  claim length(result) == max(0, min(count, length(text)))
    and rank(text, result.size) == length(result)

  end = end_of_chars(text, count)
  proof beginning_agrees(text, text[..end])
  text[..end]
}

spec fn end_of_chars(text: Str, count: Int) -> Int {
  decreases count
  claim text.is_boundary(result) and rank(text, result) == max(0, min(count, length(text)))

  if count <= 0 { return 0 }
  end = end_of_chars(text, count - 1)
  proof ranks_are_ordered(text, end, text.size)
  if end == text.size { return end }
  proof char_is_whole(text, end)
  after(text, end)
}
