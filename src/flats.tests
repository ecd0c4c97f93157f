// A small flat that many tests vary. It has a hall, and the rooms A and B to its north, which are
// rooms 0, 1 and 2. Every wall is really 0.1 thick.
import ./survey { Spot, Survey }
import ./walks { at, enter, join, one_room, walk }

// Returns a hall that closes if its south wall is 3.6 longer than the one between its doors.
pub fn hall(between: Str, south: Str = "5.6") -> Text {
  "e1 ed0.8 e{between} ed0.8 e1 s1.5 w{south} n1.5 ."
}

// Returns a hall with two more doors, which closes if its south wall is 11.3.
pub fn long_hall(south: Str = "11.3") -> Text {
  "e1 ed0.8 e2 ed0.8 e2.1 ed0.8 e2 ed0.8 e1 s1.5 w{south} n1.5 ."
}

// Each has a door in the wall between them.
pub const room_a = "w1 n3 e2.7 s1 sd0.8 s1.2 w0.9 ."
pub const room_b = "w1 n1.2 nd0.8 n1 e2.8 s3 w1 ."

// B's width only follows from a ring.
pub const b_by_ring = "w? n1.2 nd0.8 n1 e? s3 w1 ."

// B's north wall follows from its own measurements, as well as from a ring.
pub const b_by_itself = "w1 n1.2 nd0.8 n1 e? s3 w1 ."

// Returns B's legs, with the corner between its doors to the hall and to A walked as given.
pub fn b_with_corner(corner: Str) -> Text { "{corner} n0.6 nd0.8 n1 e? s3 w1 ." }

// Each room's legs, as `walk` takes them. Those that are left out fit together exactly.
pub data Flat {
  hall: Text = hall("2"),
  a: Text = room_a,
  // It's walked counterclockwise if it sets off to the east.
  b: Text = room_b,
  // Which of the hall's legs lead to A and to B.
  doors: (Size, Size) = (1, 3),
  // The thickness of the wall at the door that B is entered by.
  b_depth: Text? = "0.1",
}

// Enters both rooms from the hall.
pub fn Flat.unjoined(self) -> Survey {
  var paced = @hall_and_a()
  paced.go_through(at(0, @doors.1), :north, @b_depth)
  if @b.starts_with("e") { paced.turn_around(2) }
  walk(edit paced, 2, @b)
  paced.rename(2, "B")
  paced
}

// Also joins B's last door to A's, through a wall of that thickness.
pub fn Flat.ring(self, take depth: Text? = "0.1") -> Survey {
  var paced = @unjoined()
  join(edit paced, last_door(paced, 2), last_door(paced, 1), depth)
  paced
}

// Enters B from A instead, and joins its last door to the hall.
pub fn Flat.ring_through_a(self) -> Survey {
  var paced = @hall_and_a()
  enter(edit paced, last_door(paced, 1), @b_depth, @b)
  paced.rename(2, "B")
  join(edit paced, last_door(paced, 2), at(0, @doors.1), "0.1")
  paced
}

fn Flat.hall_and_a(self) -> Survey {
  var paced = one_room(@hall)
  enter(edit paced, at(0, @doors.0), "0.1", @a)
  for room, name in ["Hall", "A"] { paced.rename(room, name) }
  paced
}

fn last_door(paced: Survey, room: Size) -> Spot {
  at(
    room,
    paced.rooms[room].legs.find_last_where(leg => leg.part is :door) else panic("it has one"),
  )
}

// Returns a ring off the long hall in which B also has a door to a third room, with those legs.
// B's north wall isn't measured.
pub fn between_two_rings(third: Str, take to_a: Text?, take to_third: Text?) -> Survey {
  var paced = Flat { hall: long_hall(), b: "w1 n1.2 nd0.8 n1 e? s1 sd0.8 s1.2 w1 ." }.unjoined()
  enter(edit paced, at(0, 5), "0.1", third)
  join(edit paced, at(2, 3), at(1, 5), to_a)
  join(edit paced, at(3, 3), at(2, 7), to_third)
  paced
}
