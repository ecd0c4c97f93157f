// Helpers that build a survey for a test.
import ./heading { Heading }
import ./survey { Doorway, Leg, Part, Slant, Spot, Survey }

// Adds legs to a room. They're written as in "e3 sd0.8 ww? .", where each word is a heading, then d
// for a door or w for a window, and then a length. A period finishes the room. A slant is
// written as in "e1.13,?,s0.8", with the reach ahead and then the other way and its reach.
pub fn walk(edit paced: Survey, room: Size, legs: Str) {
  for word in legs.words() {
    if word == "." {
      paced.set_finished(room, true)
      continue
    }

    paced.insert(Spot { room, leg: paced.rooms[room].legs.size }, leg_of(word))
  }
}

pub fn leg_of(word: Str) -> Leg {
  part: Part = match word[1] {
    'd' => :door
    'w' => :window
    else => :wall
  }

  numbers = (if part is :wall { word[1..] } else { word[2..] }).split(',').list()
  var leg = Leg { heading: heading_of(word), part, length: length_of(numbers[0]) }
  if numbers is [_, ahead, aside] {
    leg.slant = Slant {
      toward: heading_of(aside),
      ahead: length_of(ahead),
      aside: length_of(aside[1..]),
    }
  }

  leg
}

fn heading_of(word: Str) -> Heading {
  Heading.all.first_where(each_one => each_one.name[0] == word[0]) else panic("no heading")
}

fn length_of(typed: Str) -> Text? {
  if typed == "?" { none } else { typed }
}

pub fn one_room(legs: Str) -> Survey {
  var paced = Survey.new(:m)
  walk(edit paced, 0, legs)
  paced
}

// Returns a room that's called A, from any of its legs and either way round.
pub fn any_walk(legs: Str) -> Survey {
  var walk = copy one_room(legs).rooms[0].legs
  if each(false, true) { walk = walk.reversed().map(leg => walked_back(leg)) }
  first = each(0..walk.size)
  var paced = Survey.new(:m)
  for leg, piece in walk[first..] + walk[..first] { paced.insert(at(0, leg), piece) }
  paced.set_finished(0, true)
  paced.rename(0, "A")
  paced
}

// It comes to a slant facing its other direction.
pub fn walked_back(leg: Leg) -> Leg {
  slant = leg.slant else return Leg { ..leg, heading: leg.heading.opposite() }
  Leg {
    ..leg,
    heading: slant.toward.opposite(),
    slant: Slant { toward: leg.heading.opposite(), ahead: slant.aside, aside: slant.ahead },
  }
}

pub fn at(room: Size, leg: Size) -> Spot { Spot { room, leg } }

// Goes through a finished room's door, and walks the room behind it.
pub fn enter(edit paced: Survey, door: Spot, take depth: Text?, legs: Str) {
  toward = paced.rooms[door.room].outward(door.leg) else panic("the room isn't finished")
  paced.go_through(door, toward, depth)
  walk(edit paced, paced.rooms.size - 1, legs)
}

pub fn join(edit paced: Survey, from: Spot, to: Spot, take depth: Text?) {
  toward = paced.rooms[from.room].outward(from.leg) else panic("the room isn't finished")
  paced.join(Doorway { from, to, toward, depth })
}

// A hall that's 6.1 by 2, and two rooms of 3 by 3 to its south, with walls 0.1 thick. The east
// room's leg 5 and the west room's leg 3 are doors that face each other, but aren't joined.
pub fn three_rooms() -> Survey {
  var paced = one_room("e6.1 s2 w1 wd0.8 w2.5 wd0.8 w1 n2 .")
  enter(edit paced, at(0, 3), "0.1", "e1 s3 w3 n1 nd0.8 n1.2 e1.2 .")
  enter(edit paced, at(0, 5), "0.1", "e1.2 s1.2 sd0.8 s1 w3 n3 e1 .")
  paced
}

// The same, but the west room's wall that faces the east room is moved.
pub fn with_west_room(take top: Text, take bottom: Text) -> Survey {
  var paced = three_rooms()
  paced.set_length(at(2, 1), top)
  paced.set_length(at(2, 5), bottom)
  paced
}
