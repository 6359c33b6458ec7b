// Lemmas about where characters start, and how many there are.

part of utf8

pub proof fn char_is_whole(text: Str, at: Int) {
  require at < text.size, text.is_boundary(at)
  claim utf8_whole(text, at) and text.is_boundary(after(text, at))
  claim every inside in at + 1..after(text, at) { not text.is_boundary(inside) }
  claim rank(text, after(text, at)) == rank(text, at) + 1 by {
    unfold rank(text, after(text, at)) 5
  }

  utf8_chars_cut(text, at)
  utf8_rest(text[at..])
  prove after(text, at) == text.size
    or text[at..][utf8_width(text[at])..][0] == text[after(text, at)]
}

pub proof fn char_before(text: Str, at: Int) {
  require at > 0, text.is_boundary(at)
  claim text.is_boundary(before(text, at)) and after(text, before(text, at)) == at

  char_is_whole(text, before(text, at))
}

pub proof fn rank_grows(text: [u8], from: Int, to: Int) {
  require 0 <= from <= to <= text.size
  claim rank(text, from) <= rank(text, to) <= rank(text, from) + to - from
  claim if from < to and text.is_boundary(from) { rank(text, from) < rank(text, to) }
}

// Boundaries are in the same order as their ranks.
pub proof fn ranks_are_ordered(text: [u8], a: Int, b: Int) {
  require text.is_boundary(a), text.is_boundary(b)
  claim (a < b) == (rank(text, a) < rank(text, b))
  claim (a == b) == (rank(text, a) == rank(text, b))
}

// Where a sequence's first two characters end tells whether it has one, two or more.
pub proof fn first_chars_end(text: Str) {
  spec middle = after(text, 0)
  spec end = after(text, middle)
  claim text.is_boundary(0) and (length(text) == 0) == (text.size == 0)
  claim if text.size > 0 {
    text.is_boundary(middle)
      and rank(text, middle) == 1
      and (length(text) == 1) == (middle == text.size)
  }

  claim if middle < text.size {
    text.is_boundary(end) and rank(text, end) == 2 and (length(text) == 2) == (end == text.size)
  }

  if text.size > 0 { char_is_whole(text, 0) }

  if middle < text.size { char_is_whole(text, middle) }
}

pub proof fn rank_counts_chars(text: [u8], at: Int) {
  require 0 <= at <= text.size
  claim rank(text, at) == text[..at].char_count()
}

pub proof fn length_counts_chars(text: Str) {
  claim length(text) == text.char_count() and text.size <= 4 * length(text)

  rank_counts_chars(text, text.size)
}

// Two boundaries' ranks tell how many characters are between them.
pub proof fn ranks_count_part(text: Str, start: Int, end: Int) {
  require text.size <= max_real_size, text.is_boundary(start), text.is_boundary(end), start <= end

  spec count = rank(text, end) - rank(text, start)
  claim text[start..end].char_count() == count and end - start <= 4 * count

  length_counts_chars(text[start..end])
}

// A text has the same characters as any part of it.
pub proof fn part_agrees(text: Str, start: Int, part: Str) {
  require text.is_boundary(start), start + part.size <= text.size
  require text[start..start + part.size] == part
  claim every at in 0..=part.size { text.is_boundary(start + at) == part.is_boundary(at) }
  claim every at in 0..=part.size { rank(text, start + at) == rank(text, start) + rank(part, at) }
  claim every at in 0..part.size {
    if part.is_boundary(at) {
      code(text, start + at) == code(part, at)
        and after(text, start + at) == start + after(part, at)
    }
  }

  utf8_match(text, part, start)
}

// A text has the same characters as a sequence that begins it.
pub proof fn beginning_agrees(text: Str, sequence: Str) {
  require text.starts_with(sequence)
  claim every at in 0..=sequence.size { text.is_boundary(at) == sequence.is_boundary(at) }
  claim every at in 0..=sequence.size { rank(text, at) == rank(sequence, at) }
  claim every at in 0..sequence.size {
    if sequence.is_boundary(at) {
      code(text, at) == code(sequence, at) and after(text, at) == after(sequence, at)
    }
  }

  part_agrees(text, 0, sequence)
}

// A text has only one beginning of each length.
pub proof fn beginning_is_unique(text: Str, sequence: Str) {
  require text.starts_with(sequence)
  claim beginning(text, length(sequence)) == sequence and length(sequence) <= length(text)

  ranks_are_ordered(text, sequence.size, beginning(text, length(sequence)).size)
}

pub proof fn beginnings_nest(text: Str, shorter: Int, longer: Int) {
  require 0 <= shorter <= longer <= length(text)

  spec (a, b) = (beginning(text, shorter), beginning(text, longer))
  claim b.starts_with(a) and beginning(b, shorter) == a and (shorter < longer) == (a.size < b.size)

  ranks_are_ordered(text, a.size, b.size)
}

// Two texts that begin with the same one or two code points begin with the same bytes.
pub proof fn codes_are_exact(a: Str, b: Str) {
  require 1 <= length(a) <= 2, length(a) <= length(b), code(a, 0) == code(b, 0)
  require length(a) == 1 or code(a, after(a, 0)) == code(b, after(b, 0))
  claim b.starts_with(a) and (length(a) == length(b)) == (a == b)

  first_chars_end(a)
  first_chars_end(b)
  code_is_exact(a, 0, b, 0)
  if length(a) == 2 { code_is_exact(a, after(a, 0), b, after(b, 0)) }
}

// A character's bytes follow from its code point.
pub proof fn code_is_exact(a: Str, at: Int, b: Str, other_at: Int) {
  require at < a.size, a.is_boundary(at), other_at < b.size, b.is_boundary(other_at)
  require code(a, at) == code(b, other_at)
  claim a[at..after(a, at)] == b[other_at..after(b, other_at)]

  char_is_whole(a, at)
  char_is_whole(b, other_at)
}

proof fn two_bytes(a: u8, b: u8) {
  require 0xc0 <= a < 0xe0, 0x80 <= b < 0xc0
  claim (u32(a) << 6) ^ u32(b) ^ 0x3080 == (a - 192) * 64 + b - 128 by bits
}

proof fn three_bytes(a: u8, b: u8, c: u8) {
  require 0xe0 <= a < 0xf0, 0x80 <= b < 0xc0, 0x80 <= c < 0xc0
  claim (u32(a) << 12) ^ (u32(b) << 6) ^ u32(c) ^ 0xe_2080
    == (a - 224) * 4096 + (b - 128) * 64 + c - 128 by bits
}

proof fn four_bytes(a: u8, b: u8, c: u8, d: u8) {
  require 0xf0 <= a < 0xf8, 0x80 <= b < 0xc0, 0x80 <= c < 0xc0, 0x80 <= d < 0xc0
  claim (u32(a) << 18) ^ ((u32(b) << 12) ^ (u32(c) << 6)) ^ u32(d) ^ 0x3c8_2080
    == (a - 240) * 262_144 + (b - 128) * 4096 + (c - 128) * 64 + d - 128 by bits
}
