// Checks that TO CHECK leaves out what's within a tape's error, and nothing else.
import random
import ./app { App }
import ./flats { Flat }
import ./homes { Home }
import ./plan { Plan }
import ./report
import ./results { b_to_a, red_lines, shown_to_check, total_of }
import ./survey { Survey }
import ./typing { press }
import ./units { Units }
import ./walks { at, enter, one_room, walk }

fn written(paced: Survey) -> Text { report.text(Plan.of(paced)) }

test "a door that's at most 2 cm out isn't listed" {
  paced = Flat {}.ring(each("0.12", "0.08"))
  expect shown_to_check(paced).is_empty() and total_of(paced) == ("24.90 m²", 0)
  expect shown_to_check(Flat {}.ring("0.121")) == ["{b_to_a} 0.021 m east of where it should be."]
  expect shown_to_check(Flat {}.ring("0.079")) == ["{b_to_a} 0.021 m west of where it should be."]
}

test "it may be 2 cm out both ways, and a line that stays gives both" {
  expect shown_to_check(Flat { b: "w1 n1.22 nd0.8 n0.98 e2.8 s3 w1 ." }.ring("0.12")).is_empty()
  expect shown_to_check(Flat { b: "w1 n1.23 nd0.8 n0.97 e2.8 s3 w1 ." }.ring("0.11"))
    == ["{b_to_a} 0.01 m east and 0.03 m south of where it should be."]
}

// B is north of A, and has its own width for the door between them.
fn two_rooms(units: Units, a_legs: Str, depth: Str, width: Str, b_legs: Str) -> Survey {
  var paced = Survey.new(units)
  walk(edit paced, 0, a_legs)
  enter(edit paced, at(0, 1), "{depth}", b_legs)
  paced.set_length(at(1, 0), "{width}")
  for room, name in ["A", "B"] { paced.rename(room, name) }
  paced
}

fn in_meters(width: Str, last_wall: Str) -> Survey {
  two_rooms(:m, "e1 ed0.8 e2.2 s3 w4 n3 .", "0.1", width, "w1 n3 e4 s3 w{last_wall} .")
}

test "a door's widths may be 2 cm apart, and both are kept" {
  near = in_meters("0.82", "2.18")
  expect shown_to_check(near).is_empty()
  expect written(near).contains("door  0.8  to B") and written(near).contains("door  0.82  to A")

  [line] = shown_to_check(in_meters("0.83", "2.17")) else panic("there's one line")
  expect line.ends_with("It's 0.8 wide in A, but 0.83 in B.")
}

fn in_feet(width: Str, last_wall: Str) -> Survey {
  var paced = two_rooms(:ft, `e3 ed30" e6'6" s10 w12 n10 .`, `6"`, width, "w3 n10 e12 s10 w1 .")
  paced.set_length(at(1, 5), "{last_wall}")
  paced
}

test "in feet, the limit is three quarters of an inch" {
  expect shown_to_check(in_feet(`30 3/4"`, `6'5 1/4"`)).is_empty()
  expect shown_to_check(in_feet(`30 13/16"`, `6'5 3/16"`)) == [
    `The door from A to B doesn't line up: in B it's 13/16" west of where it should be. It's 30" wide in A, but 30 13/16" in B.`,
  ]
}

test "widths that are over 2 cm apart are listed, though neither end is that far out" {
  [line] = shown_to_check(Flat { b: "w1 n1.199 nd0.821 n0.98 e2.8 s3 w1 ." }.ring())
    else panic("there's one line")
  expect line.starts_with("{b_to_a} 0.02 m south")
    and line.ends_with("0.821 wide in B, but 0.8 in A.")
}

test "a door is listed if either of its ends is over 2 cm out" {
  expect shown_to_check(Flat { b: "w1 n1.21 nd0.81 n0.98 e2.8 s3 w1 ." }.ring()).is_empty()
  expect shown_to_check(Flat { b: "w1 n1.21 nd0.811 n0.979 e2.8 s3 w1 ." }.ring())
    == ["{b_to_a} 0.021 m south of where it should be. It's 0.811 wide in B, but 0.8 in A."]

  // The line gives the north end, and here it's the south one that's 0.021 out.
  expect shown_to_check(Flat { b: "w1 n1.22 nd0.79 n0.99 e2.8 s3 w1 ." }.ring()).is_empty()
  expect shown_to_check(Flat { b: "w1 n1.221 nd0.789 n0.99 e2.8 s3 w1 ." }.ring())
    == ["{b_to_a} 0.01 m south of where it should be. It's 0.789 wide in B, but 0.8 in A."]
}

test "the line comes with t, and goes with u" {
  var state = App.new(Flat {}.ring("0.11"))
  expect red_lines(press(edit state, "  ")).is_empty()
  line = "{b_to_a} 0.05 m east of where it should be."
  expect red_lines(press(edit state, "t0.15;", (120, 24))) == [line]
  expect shown_to_check(state.plan.paced) == [line]
  expect red_lines(press(edit state, "u")).is_empty()
    and shown_to_check(state.plan.paced).is_empty()
}

test "an overlap is listed, however thin it is" {
  var paced = one_room("e1 ed0.8 e1.2 n1 e1 s4 w4 n3 .")
  enter(edit paced, at(0, 1), "0.1", "w1 n3 e3.01 s3 w1.21 .")
  for room, name in ["A", "B"] { paced.rename(room, name) }
  expect shown_to_check(paced) == ["A and B overlap by 0.01 m², 0.01 m by 0.90 m."]
}

test "a room's gap of up to 2 cm each way is told beside its area, and isn't listed" {
  paced = one_room("e4 s3 w3.98 n3.02 .")
  note = "ends 0.02 m east and 0.02 m north of its start"
  expect shown_to_check(paced).is_empty() and written(paced).contains("about 12.01 m²  {note}\n")

  var state = App.new(paced)
  screen = press(edit state, "")
  expect screen.contains("│ends 0.02 m east and 0.02│")
    and screen.contains("│m north of its start ")
}

test "a room's gap is listed once it's over the limit either way, in any units" {
  (units, limit) = each((Units.m, 20), (Units.cm, 20), (Units.ft, 12))
  offsets = [-limit - 1, -limit, 0, limit, limit + 1]
  (east, south) = (each(offsets), each(offsets))
  var paced = Survey.new(units)
  walk(edit paced, 0, "e1 s1 w1 n1 .")
  for leg, ticks in [3000 + east, 2000 + south, 3000, 2000] {
    paced.set_length(at(0, leg), units.format(ticks))
  }

  expect shown_to_check(paced).size == if east.abs() > limit or south.abs() > limit { 1 } else { 0 }
}

test "a room's small gap is listed if it says at least" {
  expect shown_to_check(one_room("e4 s3 w4 w? n3 .")) == [
    "Room 1 doesn't close: it ends at least 0.001 m west of its start, whatever its missing lengths are.",
  ]
}

test "a small gap doesn't take walls that cross out of TO CHECK" {
  expect shown_to_check(one_room("e2 s4 e2 n2 w4.01 n2 ."))
    == ["Room 1 doesn't close: it ends 0.01 m west of its start."]
}

test "a slant that disagrees is listed without its room's small gap" {
  paced = one_room("e3.2 e{each("1.2", "1.5")},0.8,s0.8 s2.2 w4.01 n3 .")
  [line] = shown_to_check(paced) else panic("there's one line")
  expect line.contains("slant is") and written(paced).contains("  ends 0.01 m west of its start\n")
}

// Returns how far out each end of a door is where it's drawn, in whichever direction is the worse.
fn drawn_misses(shown: Plan, index: Size) -> List<Int> {
  doorway = shown.paced.doorways[index]
  [near, far] = [doorway.from, doorway.to].map(door => {
    shown.layout.rooms[door.room].points[door.leg..door.leg + 2].sorted_by(end => (end.x, end.y))
  }) else panic("a doorway has two sides")

  depth = shown.paced.depth_ticks(index) else panic("every wall was measured")
  [0, 1].map(end => {
    east = far[end].x - near[end].x - depth * doorway.toward.dx
    south = far[end].y - near[end].y - depth * doorway.toward.dy
    max(east.abs(), south.abs())
  })
}

test "in a measured home, just the rooms and doors that are drawn over 2 cm out are listed" (
  seed: u32,
) {
  set_time_limit(120s)
  var rng = random.new(seed)
  var home = Home { ..Home.draw_thick(edit rng), units: Units.all[rng.below(3)] }
  limit = if home.units is :ft { 12 } else { 20 }
  for edit pieces in home.rooms {
    for edit piece in pieces {
      error = if rng.chance(0.2) { rng.between(-limit, limit) } else { 0 }
      piece.length = piece.length.map(ticks => ticks + error)
    }
  }

  shown = Plan.of(home.walk(edit rng).paced)
  text = report.text(shown)
  for index, room in shown.layout.rooms {
    (start, end) = (room.points[0], room.points[room.points.size - 1])
    out = max((end.x - start.x).abs(), (end.y - start.y).abs())
    expect text.contains("- {shown.name(index)} doesn't close") == (out > limit)
  }

  for index, doorway in shown.paced.doorways {
    [one, other] = [doorway.from, doorway.to].map(door => shown.paced.measured_ticks(door) else 0)
      else panic("a doorway has two sides")
    is_out = (one - other).abs() > limit or drawn_misses(shown, index).any(out => out > limit)
    names = "from {shown.name(doorway.from.room)} to {shown.name(doorway.to.room)}"
    expect text.contains("- The door {names} doesn't line up") == is_out
  }
}
