// The binary search tree over sequence lengths.
//
// A search probes length 1 first, since most characters begin no rule. From there it takes steps of
// ever smaller powers of two, so it reaches length 1 + n by adding the bits of n from the top:
//
//   1 ─┬─ 2
//      ├─ 3 ─── 4
//      └─ 5 ─┬─ 6
//            └─ 7 ─── 8
//
// The tree doesn't depend on which lengths are in use, so a rule of a new length moves no markers.

// A sequence's length in characters.
pub type Length = Size where it >= 1

// Returns the size of the step that reaches `length`.
pub fn step_to(length: Length) -> Length {
  if length == 1 { 1 } else { lowest_bit(length - 1) }
}

// Returns the length that a search has to hit before it probes `length`. That's 0 for length 1.
pub fn parent(length: Length) -> Size { length - step_to(length) }

// Returns the lengths that a search hits on its way to `length`, in order and including `length`.
// A rule needs an entry at each of them.
pub fn path_to(length: Length) -> List<Length> {
  var path = List<Length>(), at: Size = length
  while at > 0 {
    path.push(at)
    at = parent(at)
  }

  path.reverse()
  path
}

// Returns the lengths up to `longest` whose step passes over `length`, shortest first. A search
// that hits one of them never probes `length`.
pub fn skipping(length: Length, longest: Size) -> List<Length> {
  var found = List<Length>()
  if length == 1 { return found }

  var at = length + step_to(length)
  while at <= longest {
    found.push(at)
    at += step_to(at)
  }

  found
}

// A set of steps is kept as their sum. This returns the one to try first.
pub inline fn longest_step(steps: Length) -> Length { 1 << (steps.bit_width() - 1) }

fn lowest_bit(n: Length) -> Length { n & -n }
