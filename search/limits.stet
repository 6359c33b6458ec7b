// Two of Stet's own limits, which proofs have to mention. No code that runs tests them.

// The most items that a running program's list or text can have. A proof's may be of any size.
pub const max_real_size = 1 << 48

// The largest value of the type Size. A sum of steps is kept below it, so that setting one more
// step's bit still gives a Size.
pub const largest_size = 1 << 56
