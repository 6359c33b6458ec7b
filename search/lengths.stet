// The binary search tree over sequence lengths.
//
// A search probes length 1 first, since most characters begin no rule. From there it takes steps of
// ever smaller powers of two, so it reaches length 1 + n by adding the bits of n from the top:
//
//   1 ─┬─ 2
//      ├─ 3 ─── 4
//      └─ 5 ─┬─ 6
//            └─ 7 ─── 8
//
// The tree doesn't depend on which lengths are in use, so a rule of a new length moves no markers.

part proofs/lengths

import ./limits { largest_size }

// A sequence's length in characters.
pub type Length = Size where it >= 1

// Returns the size of the step that reaches `length`.
pub fn step_to(length: Length) -> Length {
  claim result == spec_step_to(length)

  if length == 1 { 1 } else { lowest_bit(length - 1) }
}

// Returns the next step on the way to `length`, for a search that has hit `reached`, or 0 at first.
// A rule needs an entry at each length that these steps land on.
pub inline fn step_toward(reached: Size, length: Length) -> Length {
  require reached < length
  claim reached + result <= length
  claim if is_on_way(reached, length) {
    is_on_way(reached + result, length) and parent_length(reached + result) == reached
  }

  if reached == 0 { 1 } else { longest_step(length - reached) }
}

// A set of steps is kept as their sum. This returns the one to try first.
pub inline fn longest_step(steps: Length) -> Length {
  claim result == spec_longest_step(steps)

  1 << (steps.bit_width() - 1)
}

fn lowest_bit(n: Length) -> Length { n & -n }

pub spec fn is_power_of_two(n: Size) -> Bool { n >= 1 and (n & (n - 1)) == 0 }

pub spec fn has_step(steps: Size, step: Size) -> Bool { (steps & step) != 0 }

// The longest of some steps.
pub spec fn spec_longest_step(steps: Size) -> Size {
  opaque

  claim is_power_of_two(result)
  claim if steps > 0 { result <= steps < 2 * result and has_step(steps, result) }

  if steps == 0 { 1 } else { Size(1 << (steps.bit_width() - 1)) }
}

// The number of bits in a sum of steps, which is the most that a search can try from there.
pub spec fn width(steps: Size) -> Int {
  opaque

  claim 0 <= result <= 57

  steps.bit_width()
}

// The size of the step that reaches `length`.
pub spec fn spec_step_to(length: Size) -> Size {
  claim is_power_of_two(result) and (length <= 1 or result < length)

  if length <= 1 { 1 } else { (length - 1) & (1 - length) }
}

// The length from which a search steps to this one.
pub spec fn parent_length(length: Size) -> Int { length - spec_step_to(length) }

// Whether a search that's heading for `length` hits `reached`.
pub spec fn is_on_way(reached: Size, length: Size) -> Bool {
  reached <= length and (reached <= 1 or length < reached + spec_step_to(reached))
}
