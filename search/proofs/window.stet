// Lemmas about a window's units and its bitmap.

part of window

spec fn is_set(bitmap: [u8], n: Int) -> Bool {
  opaque
  0 <= n < 8 * bitmap.size and has_bit(bitmap[n / 8], n % 8)
}

// The unit that `decode_block` makes of three bytes.
spec fn decoded(lead: u8, second: u8, third: u8) -> u16 {
  top = if lead >= 0xe0 { lead <<% 4 } else { 0 }
  middle = if lead >= 0xe0 { second } else { lead }
  bottom = if lead >= 0xe0 { third } else { second }
  low = if lead < 0x80 { lead } else { (middle <<% 6) | (bottom & 63) }
  high: u8 = if lead < 0x80 { 0 } else if lead >= 0xf0 { 0xd8 } else { top | ((middle >> 2) & 15) }
  code = (u16(high) << 8) | u16(low)
  if 0xd800 <= code < 0xe000 { unknown } else { code }
}

// What `fill` leaves, in terms of bytes. Those past the text's end are 0xff.
pub spec fn Window.has_decoded(self, bytes: [u8], size: Int) -> Bool {
  0 <= size <= min(bytes.size, max_size)
    and @is_start(size)
    and @units[size] == unknown
    and every k in 0..size {
      @is_start(k) == not (0x80 <= bytes[k] < 0xc0)
        and @units[k] == decoded(bytes[k], bytes.get(k + 1) else 0xff, bytes.get(k + 2) else 0xff)
    }
}

pub proof fn decoded_window_shows(window: Window, text: Str, origin: Int, limit: Int, stop: Int) {
  require 0 <= origin < limit <= stop, text.is_boundary(stop)
  require window.has_decoded(text.bytes[origin..stop], limit - origin)
  claim window.shows(text, origin, limit)

  prove every at in origin..limit {
    if text.is_boundary(at) {
      window.units[at - origin] == min(utf8.code(text, at), unknown)
    }
  } by {
    utf8.char_is_whole(text, at)
    decoding_is_right(text[at], text.get(at + 1) else 0xff, text.get(at + 2) else 0xff)
  }
}

proof fn decoding_is_right(a: u8, b: u8, c: u8) {
  claim if a < 0x80 { decoded(a, b, c) == a } by bits
  claim if 0xc0 <= a < 0xe0 and 0x80 <= b < 0xc0 {
    decoded(a, b, c) == (a - 192) * 64 + b - 128
  } by bits

  claim if 0xe0 <= a < 0xf0 and 0x80 <= b < 0xc0 and 0x80 <= c < 0xc0 and (a != 0xed or b < 0xa0) {
    decoded(a, b, c) == (a - 224) * 4096 + (b - 128) * 64 + c - 128
  } by bits

  claim if a >= 0xf0 { decoded(a, b, c) == unknown } by bits
}

proof fn word_has_bits(bitmap: [u8], at: Int) {
  require 0 <= at, at + 8 <= bitmap.size <= max_real_size

  spec word = bitmap.load_le64(at)
  claim every k in 0..64 { has_bit(word, k) == is_set(bitmap, 8 * at + k) }
}

proof fn word_is_stored(before: [u8], bitmap: [u8], at: Int, word: u64) {
  require 0 <= at, at + 8 <= bitmap.size <= max_real_size, before.size == bitmap.size
  require bitmap.load_le64(at) == word, bitmap[..at] == before[..at]
  claim every n in 0..8 * at { is_set(bitmap, n) == is_set(before, n) }
  claim every n in 8 * at..8 * at + 64 { is_set(bitmap, n) == has_bit(word, n - 8 * at) }

  word_has_bits(bitmap, at)
}

proof fn word_is_loaded(bitmap: [u8], offset: Int) {
  require 0 <= offset, offset / 8 + 8 <= bitmap.size <= max_real_size

  spec word = bitmap.load_le64(offset / 8)
  spec starts = (word >> (offset % 8)) & ~u64(1)
  claim not has_bit(starts, 0) by bits
  claim every k in 1..=look_size { has_bit(starts, k) == is_set(bitmap, offset + k) } by {
    word_has_bits(bitmap, offset / 8)
  }
}

proof fn shifted_complement(mask: u64, shift: Int) {
  require 0 <= shift < 64
  claim every k in 0..64 { has_bit(~(mask >> shift), k) == not has_bit(mask, k + shift) } by bits
}
