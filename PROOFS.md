# Conventions for the proofs
A program that imports this package proves its claims again, and Stet takes less for granted there. So
a proof can pass the gate and still stop a user's release. These conventions prevent that. The scripts
in slow/ check them, so run those after any change to a claim, a requirement or a proof.

## Sizes
A proof's text or list may be of any size, but a running program's has at most `max_real_size` items.
A lemma that needs that limit has to require it. Stet infers it inside the package, but not in an
importer (slow/importer.sh). search/limits.stet defines it, along with `largest_size`.

## Specs and code
A `proved require` may only lead to spec functions. An importer can't assume that even a tiny ordinary
function returns. Under `must only panic explicitly`, it could then use no claim in any function that
calls the package (slow/careful.sh).

So several small functions have a twin, which has the same name after `spec_`, as with `Row.key` and
`Row.spec_key`. Code calls the first, and claims, invariants and lemmas use the second. Neither's body
calls the other, so one slip can't change both. For the same reason, search/model.stet and
tests/plain.tests share no logic with the code, or with each other.

The font is the opposite case. If a spec function called it directly, a font that uses a table would
stop a release (slow/fonts.sh). So the model calls it through `ask`, which is an ordinary function.

## Requirements on the way to a change
Write `proved require` in search/changes.stet and search/rulebook.stet. With a plain `require` on the
way to changing an Index, Stet can't release a program that keeps a table in a constant
(slow/constants.sh). That was found by trial, and the cause isn't known.

## Requirements that are checked twice
`stet test --thorough` runs each test again with damaged texts, and takes no notice of a
`proved require`. Where a test calls an inner function, that can break an index and fail the gate. So
a few functions also check at run time what their callers have proved. No user can make those fail.
- A function that only reads repeats it as a plain `require`, which rules those texts out.
- One on the way to a change avoids a plain `require`, so it calls `panic`. The tests then print a
  MAY PANIC note, which isn't a failure.
