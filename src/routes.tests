import ./plan { Plan }
import ./report
import ./survey { Survey }
import ./walks { at, enter, join, one_room }

// A hall with two doors in its north wall, which closes if they're 2 apart.
fn hall(between: Str) -> Text { "e1 ed0.8 e{between} ed0.8 e1 s1.5 w5.6 n1.5 ." }

const room_a = "w1 n3 e2.7 s1 sd0.8 s1.2 w0.9 ."
const room_b = "w? n1.2 nd0.8 n1 e? s3 w1 ."

// Walks A and then B from those doors of the hall, and joins B's other door to A's.
fn ring(hall_legs: Str, b_legs: Str, depth: Text? = "0.1", doors: (Size, Size) = (1, 3)) -> Survey {
  var paced = one_room(hall_legs)
  enter(edit paced, at(0, doors.0), "0.1", room_a)
  enter(edit paced, at(0, doors.1), "0.1", b_legs)
  for room, name in ["Hall", "A", "B"] { paced.rename(room, name) }
  join_b_to_a(edit paced, depth)
  paced
}

fn join_b_to_a(edit paced: Survey, depth: Text?) {
  door = paced.rooms[2].legs.find_last_where(leg => leg.part is :door) else panic("B has a door")
  join(edit paced, at(2, door), at(1, 5), depth)
}

// The same ring, with B walked counterclockwise.
fn reversed_ring(hall_legs: Str, b_legs: Str, depth: Text? = "0.1") -> Survey {
  var paced = one_room(hall_legs)
  enter(edit paced, at(0, 1), "0.1", room_a)
  paced.go_through(at(0, 3), :north, "0.1")
  paced.turn_around(2)
  walks.walk(edit paced, 2, b_legs)
  for room, name in ["Hall", "A", "B"] { paced.rename(room, name) }
  join_b_to_a(edit paced, depth)
  paced
}

// Lists the lengths in a room that weren't measured, and then its area.
fn worked_out(paced: Survey, room: Size) -> Text {
  shown = Plan.of(paced)
  lengths = shown.layout.rooms[room].lengths.filter(length => length is not :measured(_))
  (lengths.map(length => length.label(:m)) + [report.area_or_reason(shown, room)]).join(" ")
}

fn thickness(paced: Survey, doorway: Size = 2) -> Text {
  Plan.of(paced).layout.doorways[doorway].depth.label(:m)
}

test "nothing is filled in across a room that doesn't close, wherever its walk began" {
  from_b = "ed0.8 e1 s1.5 w5.6 n1.5 e1 ed0.8 e2.5 ."
  paced = each(ring(hall("2.5"), room_b), ring(from_b, room_b, doors: (6, 0)))
  expect worked_out(paced, 2) == "? ? lengths missing"
  expect Plan.of(paced).total() == ("8.10 m²", 2)
}

test "once the room closes, the lengths are filled in" {
  paced = ring(hall("2"), room_b)
  expect worked_out(paced, 2) == "(1.00) (2.80) 8.40 m²"
  expect Plan.of(paced).total() == ("24.90 m²", 0) and Plan.of(paced).findings().is_empty()
}

test "a gap of a centimeter leaves a wall's thickness open" {
  paced = ring(hall("2.01"), "w1 n1.2 nd0.8 n1 e2.8 s3 w1 .", depth: none)
  expect thickness(paced) == "?"
  expect worked_out(paced, 0) == "about 8.42 m²" and worked_out(paced, 2) == "8.40 m²"
}

test "an east-west gap doesn't stop north-south lengths" {
  paced = ring(hall("2.5"), "w1 n? nd0.8 n? e2.8 s3 w1 .", depth: none)
  expect worked_out(paced, 2) == "(1.20) (1.00) 8.40 m²" and thickness(paced) == "?"
}

test "a room that doesn't close doesn't block a length that follows without it" {
  expect worked_out(ring(hall("2.5"), "w? n1.2 nd0.8 n1 e2.8 s3 w1 ."), 2) == "(1.00) 8.40 m²"
}

test "a length that a room and a ring disagree about stays open, whichever way it's walked" {
  paced = each(
    ring(hall("2"), "w1 n? nd0.8 n1.01 e2.8 s3 w1 ."),
    reversed_ring(hall("2"), "e1 n3 w2.8 s1.01 sd0.8 s? e1 ."),
  )
  expect worked_out(paced, 2) == "? lengths missing"
}

test "nothing is filled in through a doorway with two widths, whichever way the room is walked" {
  var paced = each(ring(hall("2"), room_b), reversed_ring(hall("2"), "e1 n3 w? s1 sd0.8 s1.2 e? ."))
  paced.set_length(at(2, 0), "0.9")
  expect worked_out(paced, 2) == "? ? lengths missing"
}
