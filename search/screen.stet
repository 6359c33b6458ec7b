// Settles most characters without a search. It has a copy of the rules for single characters, and
// a summary of the first two characters of the longer ones.
//
// It may send a character to the search for nothing, but it never settles one at which a longer
// rule could match, or one that it's been told to watch.

part proofs/screen

import ./rules { Direction, Glyph, Glyphs, Match, Scope }
import ./utf8 { is_code }

// A character of the Basic Multilingual Plane. `unknown` stands for any other, and for the end of a
// text. The search handles those, and the character before each.
pub type Unit = u16 where it < 0xd800 or it >= 0xe000
pub const unknown: Unit = 0xffff

pub inline fn unit_of(code: u32) -> Unit {
  proved require is_code(code)
  claim result == min(code, unknown)

  if code < unknown { Unit(code) } else { unknown }
}

// Each character that the rules mention has a class of its own, until those run out. The rest are
// then `searched`, as `unknown` is. A fixed number spares each lookup a range check.
const class_count = 2048
pub type Class = u16 where it < class_count
const unmentioned: Class = 0
const searched: Class = 1

// A longer rule may begin with two characters only if the first's `leads` shares a bit with the
// second's `follows`. Every class has these two bits, so that `searched` always shares one.
// A character that's watched has `every_follow` in its `leads`, so it always shares one too.
const every_lead: u32 = 1
const every_follow: u32 = 2

// The other bits are for links, and the second character's class picks one. Many classes share each
// bit, which can cause a needless search but never a missed one.
const first_link_bit: u32 = 4
const link_bit_count = 30

// What's known about each class in one direction.
pub type Lookup {
  leads: [u32; class_count] = [0; class_count],
  follows: [u32; class_count] = [0; class_count],
  pub readonly glyphs: [Glyph; class_count] = [0; class_count],
  pub readonly rules: [Scope?; class_count] = [none; class_count],
}

pub inline fn Lookup.needs_search(self, class: Class, next: Class) -> Bool {
  (@leads[class] & @follows[next]) != 0
}

pub type Screen {
  pub readonly classes: Box<[Class; 1 << 16]>,
  lookups: Box<[Lookup; 2]>,
  used_classes: Size,
}
  claim 2 <= @used_classes <= class_count and @classes.value[unknown] == searched
  claim every class in @classes.value { class < @used_classes }
  claim every unit, class in @classes.value {
    every other in 0..unit { class <= searched or @classes.value[other] != class }
  }
  claim every lookup in @lookups.value { lookup.is_valid(@used_classes) }

pub fn Screen.new() -> Screen {
  claim every code: u32 { result.knows(code, Glyphs {}) }

  var screen = Screen {
    classes: Box.of([unmentioned; 1 << 16]),
    lookups: Box.of([Lookup {}; 2]),
    used_classes: 2,
  }

  screen.classes.value[unknown] = searched
  reset(edit screen.lookups.value, unmentioned, every_lead, every_follow)
  reset(edit screen.lookups.value, searched, u32.max_value(), u32.max_value())
  screen
}

pub inline fn Screen.lookup(self, direction: Direction) -> read Lookup {
  @lookups.value[Int(direction)]
}

// Records the rules that one character has now.
pub fn Screen.set_single(edit self, code: u32, own: Glyphs) {
  proved require is_code(code)
  claim @knows(code, own) and @keeps_singles(old self, code) and @keeps_links(old self, none)
  claim @keeps_watching(old self, none)

  class = @class_for(unit_of(code))
  for direction in Direction.all {
    winner = own.winner(1, direction)
    edit lookup = @lookups.value[Int(direction)]
    lookup.glyphs[class] = winner?.glyph else 0
    lookup.rules[class] = winner?.scope
  }
}

// Records that a rule begins with these two characters.
pub inline fn Screen.link(edit self, first: u32, second: u32, scope: Scope) {
  proved require is_code(first), is_code(second)
  claim every direction: Direction {
    if scope is :general or direction is :vertical { @is_linked(first, second, direction) }
  }

  claim @keeps_singles(old self, none) and @keeps_links(old self, none)
  claim @keeps_watching(old self, none)

  if first < unknown and second < unknown { @link_units(Unit(first), Unit(second), scope) }
}

fn Screen.link_units(edit self, first: Unit, second: Unit, scope: Scope) {
  claim every direction: Direction {
    if scope is :general or direction is :vertical { @is_linked(first, second, direction) }
  }

  claim @keeps_singles(old self, none) and @keeps_links(old self, none)
  claim @keeps_watching(old self, none)

  leader = @class_for(first)
  follower = @class_for(second)
  @lookups.value[Int(Direction.vertical)].link(leader, follower)
  if scope is :general {
    @lookups.value[Int(Direction.horizontal)].link(leader, follower)
  }
}

inline fn Lookup.link(edit self, leader: Class, follower: Class) {
  claim @has_link(leader, follower) and @rules == old @rules and @glyphs == old @glyphs
  claim every used: Size {
    if (old self).is_valid(used) { @is_valid(used) }
  }

  claim every class: Class {
    every next: Class {
      if (old self).has_link(class, next) { @has_link(class, next) }
    }
  }

  claim every class: Class {
    (@leads[class] & every_follow) == (old @leads[class] & every_follow)
  }

  bit = first_link_bit << (follower % link_bit_count)
  @leads[leader] |= bit
  @follows[follower] |= bit
}

// Records that no longer rule begins with this character. Rules may share a link, so one that's
// withdrawn leaves its link until then.
pub fn Screen.unlink(edit self, first: u32) {
  proved require is_code(first)
  claim @keeps_singles(old self, none) and @keeps_links(old self, first)
  claim @keeps_watching(old self, none)

  class = @classes.value[unit_of(first)]
  if class == searched { return }
  for edit lookup in @lookups.value { lookup.leads[class] &= every_lead | every_follow }
}

// Records whether a character's own rules have conditions, which only the search can test.
pub fn Screen.set_watched(edit self, code: u32, is_watched: Bool) {
  proved require is_code(code)
  claim if is_watched { @is_watched(code) }
  claim @keeps_singles(old self, none) and @keeps_links(old self, none)
  claim @keeps_watching(old self, code)

  class = @class_for(unit_of(code))
  if class == searched { return }
  @lookups.value[Int(Direction.vertical)].set_watched(class, is_watched)
  @lookups.value[Int(Direction.horizontal)].set_watched(class, is_watched)
}

fn Lookup.set_watched(edit self, watched: Class, is_watched: Bool) {
  claim @rules == old @rules and @glyphs == old @glyphs
  claim every used: Size {
    if (old self).is_valid(used) and watched != searched { @is_valid(used) }
  }

  claim every class: Class {
    every next: Class { @has_link(class, next) == (old self).has_link(class, next) }
  }

  claim every class: Class {
    ((@leads[class] & every_follow) != 0)
      == if class == watched { is_watched } else { (old @leads[class] & every_follow) != 0 }
  }

  if is_watched { @leads[watched] |= every_follow } else { @leads[watched] &= ~every_follow }
}

fn Screen.class_for(edit self, unit: Unit) -> Class {
  claim result == @class_of(unit) and result != unmentioned
  claim every other: u32 {
    if (old self).class_of(other) != unmentioned { @class_of(other) == (old self).class_of(other) }
  }

  claim @keeps_singles(old self, none) and @keeps_links(old self, none)
  claim @keeps_watching(old self, none)

  if @classes.value[unit] == unmentioned {
    if Class.of(@used_classes) is some(class) {
      @used_classes += 1
      reset(edit @lookups.value, class, every_lead, every_follow)
      @classes.value[unit] = class
    } else {
      @classes.value[unit] = searched
    }
  }

  @classes.value[unit]
}

fn reset(edit lookups: [Lookup; 2], class: Class, leads: u32, follows: u32) {
  for edit lookup in lookups {
    (lookup.leads[class], lookup.follows[class]) = (leads, follows)
  }
}
