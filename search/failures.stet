// Tells which failures a function has, while the program is built.
//
// No signature can rule out one type of failure, and code can only learn a set of failures' name.
// That's `never`, one type's full name, or `failures<A,B>`. Reading it is experimental in Stet, so
// test/refusals.sh checks that it still works.

// Returns whether `Failure` is one of the types in the set E.
pub fn includes<E, Failure>() -> Bool {
  set = name_of<E>()
  members = if set.starts_with("failures<") { arguments(set) } else { [set] }
  members.has(name_of<Failure>())
}

// Returns a type's name, with its module's path and its arguments.
fn name_of<T>() -> Text { arguments(full_name<Holder<T>>())[0] }

// Only a record or a variant has a name of its own to read, so any other type is put in this one's.
data Holder<T> {}

trait Named reads { full_name() -> Text }

every record of Named is Named {
  fn full_name() -> Text { Self.facts.full_name }
}

fn full_name<T: Named>() -> Text { T.full_name() }

// Returns the names between a name's outer angle brackets. Each may have arguments of its own.
fn arguments(name: Str) -> List<Text> {
  var found = List<Text>(), argument = "", depth = 0
  for char in name.chars {
    if depth == 1 and char is ',' | '>' {
      found.push(replace(edit argument, ""))
    } else if depth > 0 {
      argument.push_char(char)
    }

    depth += Int(char == '<') - Int(char == '>')
  }

  found
}
