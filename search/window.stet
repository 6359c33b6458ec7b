// Decodes a stretch of text with vector instructions.
//
// It decodes at every byte, as if a character started there, and notes in a bitmap where one really
// does. That takes no branch, whatever sizes the characters have.

part proofs/window

import masks
import ./limits { max_real_size }
import ./screen { Unit, unknown }
import ./utf8

// The most bytes that a window covers. All of its arrays are cleared for each text, so a larger one
// would slow down short texts.
const max_size = 768

const block = 64

// Decoding a block reads two more bytes, for a character that starts at its end.
const block_reach = block + 2

// `look` shows the starts this many bytes ahead, at least.
pub const look_size = 54

pub type Offset = Int where 0 <= it <= max_size

pub type Window {
  // The character at each offset where one starts. It's `unknown` at the window's end.
  pub readonly units: [Unit; max_size + block + 1],
  // Has a bit for each offset, which is set where a character starts and from the window's end on.
  starts: [u8; max_size / 8 + 8],
  // This is at least the number of characters that start in the window.
  pub readonly char_count: Size,
}

pub spec fn Window.is_start(self, offset: Int) -> Bool { is_set(@starts, offset) }

// Whether the window has the characters of `text` that start from byte `origin` up to `limit`, and
// ends there.
pub spec fn Window.shows(self, text: [u8], origin: Int, limit: Int) -> Bool {
  0 <= origin < limit <= min(text.size, origin + max_size)
    and @is_start(limit - origin)
    and @units[limit - origin] == unknown
    and every at in origin..limit {
      @is_start(at - origin) == text.is_boundary(at)
        and if text.is_boundary(at) { @units[at - origin] == min(utf8.code(text, at), unknown) }
    }
}

// As the fields' defaults, these would be copied from a constant, which is slower than clearing
// them.
pub inline fn Window.new() -> Window {
  Window { units: [0; max_size + block + 1], starts: [0; max_size / 8 + 8], char_count: 0 }
}

// Asks for a window's bytes early, so that they arrive while it's being set up.
pub inline fn prefetch(text: [u8]) {
  for line in 0..max_size / block { text.prefetch(line * block) }
}

// Decodes the first bytes of `text`, which isn't empty, and returns how many the window covers.
pub inline fn Window.fill(edit self, text: [u8]) -> Offset {
  claim result <= text.size and (result > 0 or text.is_empty())
  claim @has_decoded(text, result)

  var padded = [u8(0xff); block_reach]
  if text.size < block_reach { padded[..text.size].copy_from(text) }
  bytes = if text.size < block_reach { padded[..] } else { text }
  size = min(bytes.size - 2, max_size)
  var continuing = 0
  for at in 0..size by block {
    invariant every k in 0..min(at, size) {
      @units[k] == decoded(bytes[k], bytes[k + 1], bytes[k + 2])
    }

    invariant every k in 0..at {
      is_set(@starts, k) == (k >= size or not 0x80 <= bytes[k] < 0xc0)
    }

    // The last block overlaps the one before it, so as not to run past the text.
    from = min(at, size - block)
    mask = decode_block(bytes[from..from + block_reach], edit @units[from..from + block])
    inside = mask >> (at - from)
    spec starts_before = @starts
    @starts.store_le64(at / 8, ~inside)
    proof {
      word_is_stored(starts_before, @starts, at / 8, ~inside)
      shifted_complement(mask, at - from)
    }

    continuing += inside.count_ones()
  }

  spec starts_in_text = @starts
  @starts.store_le64(size.round_up(block) / 8, u64.max_value())
  proof word_is_stored(starts_in_text, @starts, size.round_up(block) / 8, u64.max_value())
  @units[size] = unknown
  @char_count = size - continuing
  min(size, text.size)
}

// Returns the units from `offset` on, and a mask of where the next few characters start in them.
pub inline fn Window.look(self, offset: Offset) -> ([Unit], u64) {
  claim result.0 == @units[offset..offset + block + 1] and not has_bit(result.1, 0)
  claim every k in 1..=look_size { has_bit(result.1, k) == @is_start(offset + k) }

  proof word_is_loaded(@starts, offset)
  starts = (@starts.load_le64(offset / 8) >> (offset % 8)) & ~u64(1)
  (@units[offset..offset + block + 1], starts)
}

// Returns a mask of the bytes that are inside a character, and don't start one.
inline fn decode_block(bytes: [u8], edit units: [Unit]) -> u64 {
  require bytes.size == block_reach, units.size == block
  claim every k in 0..block { units[k] == decoded(bytes[k], bytes[k + 1], bytes[k + 2]) }
  claim every k in 0..block { has_bit(result, k) == (0x80 <= bytes[k] < 0xc0) }

  var first = [u8(0); block], second = [u8(0); block], third = [u8(0); block]
  for k in 0..block { first[k] = bytes[k] }
  for k in 0..block { second[k] = bytes[k + 1] }
  for k in 0..block { third[k] = bytes[k + 2] }

  // A vector holds twice as many bytes as units, so each half of a unit is worked out by itself.
  var low = [u8(0); block], high = [u8(0); block]
  for k in 0..block {
    lead = first[k]
    top = if lead >= 0xe0 { lead <<% 4 } else { 0 }
    middle = if lead >= 0xe0 { second[k] } else { lead }
    bottom = if lead >= 0xe0 { third[k] } else { second[k] }
    low[k] = if lead < 0x80 { lead } else { (middle <<% 6) | (bottom & 63) }
    high[k] = if lead < 0x80 { 0 } else if lead >= 0xf0 { 0xd8 } else { top | ((middle >> 2) & 15) }
  }

  // A character of four bytes was given a surrogate's code, which no real one has.
  for k in 0..block {
    code = (u16(high[k]) << 8) | u16(low[k])
    units[k] = if 0xd800 <= code < 0xe000 { unknown } else { code }
  }

  masks.bitmask_x64(k => (first[k] & 0xc0) == 0x80)
}
