// Lemmas about the way from one length to another.

part of lengths

// The lengths on the way to another are that one, and those on the way to its parent.
pub proof fn way_leads_through_parent(reached: Size, length: Size) {
  require reached < length
  claim is_on_way(reached, length) == is_on_way(reached, Size(parent_length(length))) by bits
}

// Each step is shorter than the one before it.
pub proof fn steps_shrink(length: Size) {
  require parent_length(length) > 1
  claim 2 * last_step(length) <= last_step(Size(parent_length(length))) by bits
}

// A search that steps over a length is at one that's on the way to it.
pub proof fn stepping_over(over: Size, length: Size) {
  require 0 <= parent_length(length) < over <= length
  claim is_on_way(Size(parent_length(length)), over)

  if parent_length(length) > 1 { steps_shrink(length) }
}

pub proof fn no_step_from_pair(length: Size) { claim parent_length(length) != 2 by bits }
