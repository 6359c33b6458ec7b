// The binary search tree over sequence lengths.
//
// A search probes length 1 first, since most characters begin no rule. From there it takes steps of
// ever smaller powers of two, so it reaches length 1 + n by adding the bits of n from the top:
//
//   1 ─┬─ 2
//      ├─ 3 ─── 4
//      └─ 5 ─┬─ 6
//            └─ 7 ─── 8
//
// The tree doesn't depend on which lengths are in use, so a rule of a new length moves no markers.

// A sequence's length in characters.
pub type Length = Size where it >= 1

// Returns the size of the step that reaches `length`.
pub fn step_to(length: Length) -> Length {
  if length == 1 { 1 } else { lowest_bit(length - 1) }
}

// Returns the next step on the way to `length`, for a search that has hit `reached`, or 0 at first.
// A rule needs an entry at each length that these steps land on.
pub inline fn step_toward(reached: Size, length: Length) -> Length {
  require reached < length

  if reached == 0 { 1 } else { longest_step(length - reached) }
}

// A set of steps is kept as their sum. This returns the one to try first.
pub inline fn longest_step(steps: Length) -> Length { 1 << (steps.bit_width() - 1) }

fn lowest_bit(n: Length) -> Length { n & -n }
