// Lemmas about the way from one length to another.

part of lengths

// The lengths on the way to another are that one, and those on the way to its parent.
pub proof fn way_leads_through_parent(reached: Size, length: Size) {
  require reached < length
  claim is_on_way(reached, length) == is_on_way(reached, Size(parent_length(length))) by bits
  claim if is_on_way(reached, length) and reached >= 1 {
    spec_longest_step(Size(length - reached))
      == if reached == parent_length(length) {
        spec_step_to(length)
      } else {
        spec_longest_step(Size(parent_length(length) - reached))
      }
  }

  if is_on_way(reached, length) and reached >= 1 {
    rest = Size(length - reached)
    longest_step_stays(rest, spec_step_to(length))
  }
}

proof fn longest_step_stays(steps: Size, shortest: Size) {
  require steps > 0, shortest == steps & -steps
  claim shortest <= steps
    and spec_longest_step(steps)
      == if shortest == steps {
        shortest
      } else {
        spec_longest_step(Size(steps - shortest))
      } by bits
}

// A search that steps over a length is at one that's on the way to it.
pub proof fn stepping_over(over: Size, length: Size) {
  require 0 <= parent_length(length) < over <= length
  claim is_on_way(Size(parent_length(length)), over)
}

pub proof fn pair_is_on_no_way(length: Size) { claim is_on_way(2, length) == (length == 2) }

// A step that's shorter than the last one leads to a child.
pub proof fn step_is_last(reached: Size, step: Size) {
  require is_power_of_two(step),
    reached == 1 or (reached > 1 and step < spec_step_to(reached)),
    reached + step <= largest_size
  claim spec_step_to(Size(reached + step)) == step by bits
}

pub proof fn no_step_is_longer(steps: Size, step: Size) {
  require is_power_of_two(step), has_step(steps, step)
  claim step <= spec_longest_step(steps) and steps > 0 by bits
}

pub proof fn removing_leaves_others(steps: Size, removed: Size, step: Size) {
  require is_power_of_two(removed), has_step(steps, removed), is_power_of_two(step)
  claim removed <= steps
    and has_step(Size(steps - removed), step) == (has_step(steps, step) and step != removed) by bits
}

// Trying the longest step leaves fewer to try, whether it hits or misses.
pub proof fn trying_narrows(steps: Size, left: Size) {
  require steps > 0, left < spec_longest_step(steps)
  claim width(left) < width(steps) by bits
  claim has_step(steps, 1)
    or (width(steps) >= 2 and not has_step(Size(steps - spec_longest_step(steps)), 1)) by bits
}

pub proof fn adding_leaves_others(steps: Size, added: Size) {
  require is_power_of_two(added), steps < largest_size, added < largest_size
  claim added <= steps | added < largest_size by bits
  claim every step: Size {
    if is_power_of_two(step) {
      has_step(Size(steps | added), step) == (has_step(steps, step) or step == added)
    }
  } by bits
}

pub proof fn shorter_step_shows(steps: Size, shorter: Size, step: Size) {
  require is_power_of_two(shorter), is_power_of_two(step), shorter < step, has_step(steps, shorter)
  claim steps & (step - 1) != 0 by bits
}
