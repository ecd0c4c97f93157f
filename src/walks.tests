// Helpers that build a survey for a test.
import ./heading { Heading }
import ./survey { Leg, Part, Spot, Survey }

// Adds legs to a room. They're written as in "e3 sd0.8 ww? .", where each word is a heading, then d
// for a door or w for a window, and then a length. A period finishes the room.
pub fn walk(edit paced: Survey, room: Size, legs: Str) {
  for word in legs.words() {
    if word == "." {
      paced.set_finished(room, true)
      continue
    }

    heading =
      Heading.all.first_where(each_one => each_one.name[0] == word[0]) else panic("no heading")
    part: Part = match word[1] {
      'd' => :door
      'w' => :window
      else => :wall
    }

    typed = if part is :wall { word[1..] } else { word[2..] }
    length: Text? = if typed == "?" { none } else { typed }
    paced.insert(Spot { room, leg: paced.rooms[room].legs.size }, Leg { heading, part, length })
  }
}

pub fn one_room(legs: Str) -> Survey {
  var paced = Survey.new(:m)
  walk(edit paced, 0, legs)
  paced
}
