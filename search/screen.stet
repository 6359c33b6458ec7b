// Settles most characters without a search. It has a copy of the rules for single characters, and
// a summary of the first two characters of the longer ones.
//
// It may send a character to the search for nothing, but it never settles one at which a longer
// rule could match.

import ./rules { Direction, Glyph, Glyphs, Scope }

// A character of the Basic Multilingual Plane. `unknown` stands for any other, and for the end of a
// text. The search handles those, and the character before each.
pub type Unit = u16 where it < 0xd800 or it >= 0xe000
pub const unknown: Unit = 0xffff

pub inline fn unit_of(code: u32) -> Unit {
  if code < unknown { Unit(code) } else { unknown }
}

// Each character that the rules mention has a class of its own, until those run out. The rest are
// then `searched`, as `unknown` is. A fixed number spares each lookup a range check.
const class_count = 2048
pub type Class = u16 where it < class_count
const unmentioned: Class = 0
const searched: Class = 1

// A longer rule may begin with two characters only if the first's `leads` shares a bit with the
// second's `follows`. Every class has these two bits, so that `searched` always shares one.
const every_lead: u32 = 1
const every_follow: u32 = 2

// What's known about each class in one direction.
pub type Lookup {
  leads: [u32; class_count] = [0; class_count],
  follows: [u32; class_count] = [0; class_count],
  pub readonly glyphs: [Glyph; class_count] = [0; class_count],
  pub readonly rules: [Scope?; class_count] = [none; class_count],
}

pub inline fn Lookup.needs_search(self, class: Class, next: Class) -> Bool {
  (@leads[class] & @follows[next]) != 0
}

pub type Screen {
  pub readonly classes: Box<[Class; 1 << 16]>,
  lookups: Box<[Lookup; 2]>,
  used_classes: Size,
}

pub fn Screen.new() -> Screen {
  var screen = Screen {
    classes: Box.of([unmentioned; 1 << 16]),
    lookups: Box.of([Lookup {}; 2]),
    used_classes: 2,
  }

  screen.classes.value[unknown] = searched
  screen.reset(unmentioned, every_lead, every_follow)
  screen.reset(searched, u32.max_value(), u32.max_value())
  screen
}

pub inline fn Screen.lookup(self, direction: Direction) -> read Lookup {
  @lookups.value[Int(direction)]
}

// Records the rules that one character has now.
pub fn Screen.set_single(edit self, code: u32, own: Glyphs) {
  class = @class_for(unit_of(code))
  for direction in Direction.all {
    winner = own.winner(1, direction)
    edit lookup = @lookups.value[Int(direction)]
    lookup.glyphs[class] = winner?.glyph else 0
    lookup.rules[class] = winner?.scope
  }
}

// Records that a rule begins with these two characters.
pub inline fn Screen.link(edit self, first: u32, second: u32, scope: Scope) {
  if first < unknown and second < unknown { @link_units(Unit(first), Unit(second), scope) }
}

fn Screen.link_units(edit self, first: Unit, second: Unit, scope: Scope) {
  leader = @class_for(first)
  follower = @class_for(second)
  bit = u32(4) << (follower % 30)
  for direction in Direction.all {
    if scope is :vertical and direction is :horizontal { continue }
    edit lookup = @lookups.value[Int(direction)]
    lookup.leads[leader] |= bit
    lookup.follows[follower] |= bit
  }
}

// Records that no longer rule begins with this character. Rules may share a link, so one that's
// withdrawn leaves its link until then.
pub fn Screen.unlink(edit self, first: u32) {
  class = @classes.value[unit_of(first)]
  if class == searched { return }
  for edit lookup in @lookups.value { lookup.leads[class] = every_lead }
}

fn Screen.class_for(edit self, unit: Unit) -> Class {
  if @classes.value[unit] == unmentioned {
    if Class.of(@used_classes) is some(class) {
      @used_classes += 1
      @reset(class, every_lead, every_follow)
      @classes.value[unit] = class
    } else {
      @classes.value[unit] = searched
    }
  }

  @classes.value[unit]
}

fn Screen.reset(edit self, class: Class, leads: u32, follows: u32) {
  for edit lookup in @lookups.value {
    (lookup.leads[class], lookup.follows[class]) = (leads, follows)
  }
}
