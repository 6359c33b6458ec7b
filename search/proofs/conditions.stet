// Why `==` can compare tidy conditions.

part of conditions

pub proof fn tidy_form_is_unique(a: Conditions, b: Conditions) {
  require are_tidy(a), are_tidy(b), are_same(a, b)
  claim a == b

  same_chars_give_same_ranges(ranges_of(a.before), ranges_of(b.before))
  same_chars_give_same_ranges(ranges_of(a.after), ranges_of(b.after))
}

proof fn same_chars_give_same_ranges(a: [CharRange], b: [CharRange]) {
  require are_apart(a), are_apart(b)
  require every char: Char { holds(a, Int(char)) == holds(b, Int(char)) }
  decreases a.size
  claim a == b

  if a.size > 0 { first_range_is_within(a, b) }
  if b.size > 0 { first_range_is_within(b, a) }
  if a.size > 0 and b.size > 0 { same_chars_give_same_ranges(a[1..], b[1..]) }
}

// If `b`'s first range ended before `a`'s, the character after it would be in `a` alone.
proof fn first_range_is_within(a: [CharRange], b: [CharRange]) {
  require are_apart(a), are_apart(b), a.size > 0
  require every char: Char { holds(a, Int(char)) == holds(b, Int(char)) }
  claim b.size > 0 and b[0].first <= a[0].first
  claim if b[0].first == a[0].first { a[0].last <= b[0].last }

  if b[0].first == a[0].first and b[0].last < a[0].last {
    next = Char(u32(code_after(b[0].last)))
    prove holds(a, Int(next))
  }
}
