// Lemmas about fingerprints and tags.

part of reader

// A run has the tag and the length of the sequence that it covers, wherever that is.
pub proof fn run_is_sequence(run: Run, text: Str, sequence: Str) {
  require run.is_in(text), text[run.start..run.end] == sequence
  claim run.tag() == tag_of_sequence(sequence) and run.length == utf8.length(sequence)

  prove every end in 0..=sequence.size {
    fingerprint_of(text, run.start, run.start + end) == fingerprint_of(sequence, 0, end)
  }
}

pub proof fn char_is_run(text: Str, at: Size) {
  require text.size <= max_real_size
  require at < text.size, text.is_boundary(at)
  claim Run.of_char(utf8.code(text, at), at, Size(utf8.after(text, at))).is_in(text)

  one_more_char(text, at, at)
}

// Short sequences aren't compared character by character, so the search depends on this.
pub proof fn short_tags_are_exact(a: Str, b: Str) {
  require utf8.length(a) == utf8.length(b) <= max_exact_length
  claim if tag_of_sequence(a) == tag_of_sequence(b) { a == b }

  short_fingerprints_are_exact(a, a.size, b, b.size)
}

proof fn short_fingerprints_are_exact(a: Str, a_end: Int, b: Str, b_end: Int) {
  require a.is_boundary(a_end), b.is_boundary(b_end)
  require utf8.rank(a, a_end) == utf8.rank(b, b_end) <= max_exact_length
  decreases a_end
  claim fingerprint_of(a, 0, a_end) < short_limit(utf8.rank(a, a_end))
  claim fingerprint_of(b, 0, b_end) < short_limit(utf8.rank(b, b_end))
  claim if fingerprint_of(a, 0, a_end) == fingerprint_of(b, 0, b_end) { a[..a_end] == b[..b_end] }

  utf8.ranks_are_ordered(b, 0, b_end)
  if a_end > 0 {
    a_last = utf8.before(a, a_end)
    b_last = utf8.before(b, b_end)
    utf8.char_before(a, a_end)
    one_more_char(a, 0, a_last)
    one_more_char(b, 0, b_last)
    short_fingerprints_are_exact(a, a_last, b, b_last)
    if utf8.code(a, a_last) == utf8.code(b, b_last) { utf8.code_is_exact(a, a_last, b, b_last) }
  }
}

// A fingerprint of up to three characters is below this, so it doesn't wrap.
spec fn short_limit(length: Int) -> Int {
  match length {
    0 => 1
    1 => 0x11_0000
    2 => Int(base) * 0x11_0000
    else => Int(base) * base * 0x11_0000
  }
}

proof fn one_more_char(text: Str, start: Int, at: Int) {
  require start <= at < text.size, text.is_boundary(at)

  spec end = utf8.after(text, at)
  claim text.is_boundary(end) and utf8.rank(text, end) == utf8.rank(text, at) + 1
  claim fingerprint_of(text, start, end)
    == with_digit(fingerprint_of(text, start, at), utf8.code(text, at))

  utf8.char_is_whole(text, at)
  unfold fingerprint_of(text, start, end) 5
}

// A run's fingerprint follows from those of the text from `origin` to each of its ends.
proof fn fingerprints_join(text: [u8], origin: Int, start: Int, end: Int) {
  require 0 <= origin <= start <= end <= text.size
  decreases end

  spec length = utf8.rank(text, end) - utf8.rank(text, start)
  claim fingerprint_of(text, start, end)
    == fingerprint_of(text, origin, end) -% fingerprint_of(text, origin, start) *% weight_of(length)

  if start < end {
    fingerprints_join(text, origin, start, end - 1)
    utf8.rank_grows(text, start, end - 1)
    if text.is_boundary(end - 1) {
      digit_distributes(
        fingerprint_of(text, origin, end - 1),
        fingerprint_of(text, origin, start),
        weight_of(length - 1),
        utf8.code(text, end - 1),
      )
    }
  }
}

proof fn digit_distributes(whole: u64, before: u64, weight: u64, code: u32) {
  claim with_digit(whole -% before *% weight, code)
    == with_digit(whole, code) -% before *% (weight *% base)
}
