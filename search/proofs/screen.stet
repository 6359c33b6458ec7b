// What a Screen knows, and what follows when it settles a character.

part of screen

// Whether two classes would need a search even if the first weren't watched.
spec fn Lookup.has_link(self, class: Class, next: Class) -> Bool {
  (@leads[class] & @follows[next] & ~every_follow) != 0
}

spec fn Lookup.is_valid(self, used_classes: Int) -> Bool {
  @leads[searched] == u32.max_value()
    and @follows[searched] == u32.max_value()
    and @rules[unmentioned] is none
    and every class in 0..class_count {
      if class < used_classes {
        (@leads[class] & every_lead) != 0 and (@follows[class] & every_follow) != 0
      } else {
        @rules[class] is none
      }
    }
}

pub spec fn Screen.class_of(self, code: u32) -> Class { @classes.value[min(code, unknown)] }

// Whether the screen has this character's `own` rules, or always sends it to the search.
pub spec fn Screen.knows(self, code: u32, own: Glyphs) -> Bool {
  opaque
  class = @class_of(code)
  class == searched or every direction: Direction {
    @spec_lookup(direction).has_winner(class, own.spec_winner(1, direction))
  }
}

pub spec fn Screen.spec_lookup(self, direction: Direction) -> Lookup {
  @lookups.value[Int(direction)]
}

pub spec fn Lookup.has_winner(self, class: Class, winner: Match?) -> Bool {
  @rules[class] == winner?.scope and if winner is some(found) { @glyphs[class] == found.glyph }
}

// Whether the screen sends these two characters to the search, and will until `first` is unlinked.
pub spec fn Screen.is_linked(self, first: u32, second: u32, direction: Direction) -> Bool {
  opaque
  (leader, follower) = (@class_of(first), @class_of(second))
  leader == searched
    or follower == searched
    or (leader != unmentioned
      and follower != unmentioned
      and @lookups.value[Int(direction)].has_link(leader, follower))
}

// Whether the screen sends this character to the search, whatever comes after it.
pub spec fn Screen.is_watched(self, code: u32) -> Bool {
  opaque
  class = @class_of(code)
  class == searched
    or (class != unmentioned
      and every lookup in @lookups.value { (lookup.leads[class] & every_follow) != 0 })
}

// Whether it watches all the characters that it did `before`, apart from one.
pub spec fn Screen.keeps_watching(self, before: Screen, changed: u32?) -> Bool {
  every code: u32 {
    if code != changed and before.is_watched(code) { @is_watched(code) }
  }
}

// Whether the screen knows all that it did `before`, apart from about one character's own rules.
pub spec fn Screen.keeps_singles(self, before: Screen, changed: u32?) -> Bool {
  every code: u32 {
    every own: Glyphs {
      if code != changed and before.knows(code, own) { @knows(code, own) }
    }
  }
}

// Whether it has all the links that it had `before`, apart from those from one character.
pub spec fn Screen.keeps_links(self, before: Screen, unlinked: u32?) -> Bool {
  every first: u32 {
    every second: u32 {
      every direction: Direction {
        if first != unlinked and before.is_linked(first, second, direction) {
          @is_linked(first, second, direction)
        }
      }
    }
  }
}

// What the screen says of a character that it settles, given the one after it.
pub proof fn settled_is_known(
  screen: Screen,
  code: u32,
  next: u32,
  direction: Direction,
  own: Glyphs,
) {
  spec lookup = screen.spec_lookup(direction)

  require not lookup.needs_search(screen.class_of(code), screen.class_of(next))

  claim code < unknown and next < unknown and not screen.is_linked(code, next, direction)
  claim not screen.is_watched(code)
  claim if screen.knows(code, own) {
    lookup.has_winner(screen.class_of(code), own.spec_winner(1, direction))
  }
}
