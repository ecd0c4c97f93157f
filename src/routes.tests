import ./flats { Flat, b_by_itself, b_by_ring, between_two_rings, hall, long_hall, room_a, room_b }
import ./plan { Plan }
import ./results {
  b_to_a, gap_in_hall, hall_gap, left_open, not_filled_in, to_check, total_of, until_corrected,
  worked_out,
}
import ./survey { Survey }
import ./typing { after, press }
import ./walks { at, enter, join, one_room }

fn thickness(paced: Survey, doorway: Size = 2) -> Text {
  Plan.of(paced).layout.doorways[doorway].depth.label(:m)
}

const may_be_space = "There may be an unexplained space between A and B. {gap_in_hall}"

test "nothing is filled in across a room that doesn't close, wherever its walk began" {
  from_b = "ed0.8 e1 s1.5 w5.6 n1.5 e1 ed0.8 e2.5 ."
  paced = each(
    Flat { hall: hall("2.5"), b: b_by_ring }.ring(),
    Flat { hall: from_b, b: b_by_ring, doors: (6, 0) }.ring(),
  )
  expect worked_out(paced, 2) == "? ? lengths missing"
  expect total_of(paced) == ("8.10 m²", 2)
  expect to_check(paced) == ["{hall_gap} {until_corrected}"]
}

test "once the room closes, the lengths are filled in" {
  paced = Flat { b: b_by_ring }.ring()
  expect worked_out(paced, 2) == "(1.00) (2.80) 8.40 m²"
  expect total_of(paced) == ("24.90 m²", 0) and to_check(paced).is_empty()
}

test "a gap of a centimeter leaves a wall's thickness open" {
  paced = Flat { hall: hall("2.01") }.ring(none)
  expect thickness(paced) == "?"
  expect worked_out(paced, 0) == "about 8.41 m²" and worked_out(paced, 2) == "8.40 m²"
  expect to_check(paced)
    == ["Hall doesn't close: it ends 0.01 m east of its start. {until_corrected}"]
}

test "an east-west gap doesn't stop north-south lengths" {
  paced = Flat { hall: hall("2.5"), b: "w1 n? nd0.8 n? e2.8 s3 w1 ." }.ring(none)
  expect worked_out(paced, 2) == "(1.20) (1.00) 8.40 m²" and thickness(paced) == "?"
  expect to_check(paced) == ["{hall_gap} {until_corrected}", may_be_space]
}

test "a room that doesn't close doesn't block a length that follows without it" {
  paced = Flat { hall: hall("2.5"), b: "w? n1.2 nd0.8 n1 e2.8 s3 w1 ." }.ring()
  expect worked_out(paced, 2) == "(1.00) 8.40 m²"
  expect to_check(paced) == [hall_gap, "{b_to_a} 0.50 m west of where it should be.", may_be_space]
}

test "a length that a room and a ring disagree about stays open, whichever way it's walked" {
  paced = each(
    Flat { b: "w1 n? nd0.8 n1.01 e2.8 s3 w1 ." }.ring(),
    Flat { b: "e1 n3 w2.8 s1.01 sd0.8 s? e1 ." }.ring(),
  )
  expect worked_out(paced, 2) == "? about 8.40 m²"

  // Walked backward, B reaches its door by measured walls alone.
  at_least = if paced.leg(at(2, 0)).heading is :west { "at least " } else { "" }
  expect to_check(paced)
    == ["{b_to_a} {at_least}0.01 m north of where it should be. {not_filled_in}"]
}

test "a room in a ring that's far out has no area, whichever door it's entered by" {
  // B's east wall was typed as 5 and not 3, so B makes its last wall 3.19, and the ring 1.20.
  expect worked_out(Flat { b: "w1 n? nd0.8 n1.01 e2.8 s5 w1 ." }.ring(), 2) == "? lengths missing"

  paced = Flat { b: "n1.01 e2.8 s5 w1 wd0.8 w1 n? ." }.ring_through_a()
  expect worked_out(paced, 2) == "? lengths missing"
}

test "a ring that's at most 10 cm out leaves a room the area that its own measurements give" {
  (depth, out) = each(("0.11", "0.01"), ("0.2", "0.10"))
  paced = Flat { b: b_by_itself }.ring(depth)
  expect worked_out(paced, 2) == "? about 8.40 m²"
  expect total_of(paced) == ("about 24.90 m²", 0)
  expect to_check(paced) == ["{b_to_a} {out} m east of where it should be. {not_filled_in}"]
  expect worked_out(Flat { b: b_by_itself }.ring("0.21"), 2) == "? lengths missing"
}

test "it keeps it just if the ring is at most 10 cm out each way, however it's walked" {
  (east, south) = (each(-101, -100, -1, 1, 100, 101), each(-101, -100, 0, 100, 101))
  (depth, below, above) = ("{100 + east + 1}mm", "{1200 + south}mm", "{1000 - south}mm")
  paced = each(
    Flat { b: "w0.999 n{below} nd0.8 n{above} e? s3 w1.001 ." }.ring(depth),
    Flat { b: "w? n{below} nd0.8 n{above} e2.8 s3 w1.001 ." }.ring(depth),
    Flat { b: "e1.001 n3 w? s{above} sd0.8 s{below} e0.999 ." }.ring(depth),
  )
  is_near = max(east.abs(), south.abs()) <= 100
  expect worked_out(paced, 2) == if is_near { "? about 8.40 m²" } else { "? lengths missing" }
}

test "a room that keeps its area is checked for overlaps" {
  paced = Flat { b: "w1 n1.2 nd0.8 n1 e? s4 w0.5 n1 w0.5 ." }.ring("0.11")
  expect to_check(paced).last() == "Hall and B overlap by about 0.45 m², 0.50 m by 0.90 m."
}

test "nothing is filled in through a doorway with two widths, whichever way the room is walked" {
  var paced = each(Flat { b: b_by_ring }.ring(), Flat { b: "e1 n3 w? s1 sd0.8 s1.2 e? ." }.ring())
  paced.set_length(at(2, 0), "0.9")
  expect worked_out(paced, 2) == "? ? lengths missing"
  expect to_check(paced).size == 1
  expect to_check(paced)[0].ends_with("be. It's 0.8 wide in Hall, but 0.9 in B. {until_corrected}")
}

test "a gap north-south leaves just the north-south lengths open" {
  paced =
    Flat { hall: "e1 ed0.8 e2 ed0.8 e1 s1.5 w5.6 n1.6 .", b: "w? n? nd0.8 n? e? s3 w1 ." }.ring()
  expect worked_out(paced, 2) == "(1.00) ? ? (2.80) 8.40 m²"
}

test "a ring that avoids the room that doesn't close still gives lengths and areas" {
  // C is north of A and B, and its doors say how far apart theirs are.
  var paced = Flat {
    hall: hall("2.5"),
    a: "w1 n3 e1 ed0.8 e0.9 s1 sd0.8 s1.2 w0.9 .",
    b: "w? n1.2 nd0.8 n1 e? ew? e? ed0.8 e1 s3 w1 .",
  }.unjoined()

  enter(edit paced, at(1, 4), "0.1", "w1 n2 e5.6 s2 w1 wd0.8 w2 .")
  join(edit paced, at(2, 3), at(1, 7), "0.1")
  join(edit paced, at(3, 6), at(2, 8), "0.1")
  expect worked_out(paced, 2) == "(1.00) ? ? ? 8.40 m²"
}

test "a door's width counts on both sides, even if one of its rooms doesn't close" {
  var paced = one_room("e1 ed0.8 e1 s3 w1.5 n3 .")
  enter(edit paced, at(0, 1), "0.1", "w1 n2 e? s2 w1 .")
  expect worked_out(paced, 1) == "(2.80) 5.60 m²"

  paced.set_length(at(0, 1), none)
  paced.set_length(at(1, 3), "2.9")
  expect worked_out(paced, 0) == "(0.90) doesn't close" and worked_out(paced, 1) == "(0.90) 5.80 m²"
}

test "a wall that would need a thickness below zero leaves the ring's lengths open" {
  // Walked backward, B reaches its corners by measured walls alone.
  (paced, overlap) = each(
    (Flat { b: "w? n1.2 nd0.8 n1 e3 s3 w1 ." }.ring(none), "may overlap. {left_open}"),
    (
      Flat { b: "e1 n3 w3 s1 sd0.8 s1.2 e? ." }.ring(none),
      "overlap by about 0.30 m², 0.10 m by 3.00 m.",
    ),
  )
  expect worked_out(paced, 2).starts_with("? ") and thickness(paced) == "?"
  expect to_check(paced)
    == ["{b_to_a} at least 0.10 m east of where it should be. {not_filled_in}", "A and B {overlap}"]
}

test "a ring that leaves a room by the wall that it came in by says nothing about its depth" {
  misaligned = "w1 n1.19 nd0.8 n1.01 e2.8 s3 w1 ."
  paced = each(
    Flat { hall: "e1 ed0.8 e2 ed0.8 e1 s1.5 w5.6 n? .", b: misaligned }.ring(),
    Flat { hall: "ed0.8 e1 s1.5 w5.6 n? e1 ed0.8 e2 .", b: misaligned, doors: (6, 0) }.ring(),
  )
  expect worked_out(paced, 0) == "(1.50) 8.40 m²"
}

// Adds rooms like A and B at the hall's third and fourth doors, and joins those.
fn with_second_ring(take paced: Survey) -> Survey {
  enter(edit paced, at(0, 5), "0.1", room_a)
  enter(edit paced, at(0, 7), "0.1", b_by_ring)
  join(edit paced, at(4, 3), at(3, 5), "0.1")
  paced
}

test "a ring that doesn't line up doesn't block another ring off the same hall" {
  hall_legs = long_hall(each("11.3", "?"))
  paced = with_second_ring(Flat { hall: hall_legs }.ring("0.11"))
  expect worked_out(paced, 4) == "(1.00) (2.80) 8.40 m²"
}

test "rings that only meet in a room are each as far out as they'd be alone" {
  var paced = Flat { hall: long_hall("?"), b: b_by_itself }.ring("0.18")
  enter(edit paced, at(0, 5), "0.1", room_a)
  enter(edit paced, at(0, 7), "0.1", b_by_itself)
  join(edit paced, at(4, 3), at(3, 5), "0.18")
  expect worked_out(paced, 0) == "? about 16.95 m²"
  expect worked_out(paced, 2) == "? about 8.40 m²" and worked_out(paced, 4) == "? about 8.40 m²"

  paced.set_depth(5, "0.6")
  expect worked_out(paced, 0) == "? lengths missing" and worked_out(paced, 4) == "? lengths missing"
  expect worked_out(paced, 2) == "? about 8.40 m²"
}

// B is between A and C, and has a door to each. Their walls are really 0.1 thick.
fn middle_room(to_a: Text?, to_c: Text?) -> Text {
  worked_out(between_two_rings(room_b, to_a, to_c), 2)
}

test "rings that run through each other count as one, whose doors may move 10 cm in all" {
  expect middle_room("0.15", "0.15") == "? about 8.40 m²"
  expect middle_room("0.15", "0.151") == "? lengths missing"
  expect middle_room("0.11", "0.6") == "? lengths missing"

  // Moving B's door to the hall puts both of these right.
  expect middle_room("0.19", "0.01") == "? about 8.40 m²"
}

test "a ring that needs a thickness below zero is out by that much" {
  near = Flat { b: "w? n1.2 nd0.8 n1 e3 s3 w1 ." }.ring(none)
  far = Flat { b: "w? n1.2 nd0.8 n1 e3.001 s3 w1 ." }.ring(none)
  expect worked_out(near, 2) == "? about 9.00 m²" and worked_out(far, 2) == "? lengths missing"
}

test "a room whose corners needed the ring has no area, however little that's out" {
  paced = Flat { b: "w1 n? nd0.8 n1 e? s? w1 ." }.ring("0.11")
  expect worked_out(paced, 2) == "(1.20) ? (3.00) lengths missing"
}

test "correcting the hall fills in the lengths, and undo takes them away again" {
  var state = after(
    "nHall;1;d0.8;2.5;d0.8;1;↓1.5;←5.6;↑1.5;c"
      + "gg0.1;1;↑3;→2.7;↓1;d0.8;1.2;←0.9;"
      + "\tgg;?;↑1.2;d0.8;1;→?;↓3;←1;c  j;0.1;"
  )
  mistyped = copy state.plan.paced
  expect worked_out(mistyped, 2) == "? ? lengths missing"

  _ = press(edit state, "\tfffe2;")
  expect worked_out(state.plan.paced, 2) == "(1.00) (2.80) 8.40 m²"
  expect to_check(state.plan.paced).is_empty()
  expect press(edit state, "u", (160, 24)).contains("{hall_gap} {until_corrected}")
  expect state.plan.paced == mistyped
}

test "a room that isn't finished has no gap, so a ring goes through it as it was walked" {
  var paced = Flat { hall: hall("2.5"), b: b_by_ring }.ring()
  paced.set_finished(0, false)
  expect worked_out(paced, 2) == "(1.50) (3.30) 9.90 m²" and to_check(paced).is_empty()

  paced.set_length(at(0, 2), none)
  paced.set_length(at(2, 1), "1")
  expect worked_out(paced, 0) == "(2.00) not finished"
}

test "a ring that doesn't line up has a say in the width of a door that it goes through" {
  // The door between A and B is in their south corners, so the ring keeps to their south walls.
  paced =
    Flat { a: "w1 n3 e2.7 s2.2 sd? w0.9 .", b: "w1 nd? n? e2.8 s0.7 w1 .", b_depth: "0.11" }.ring()

  // A would make the door 0.8 wide, and B's whole wall is less than that.
  expect worked_out(paced, 1).starts_with("? ") and worked_out(paced, 2).starts_with("? ? ")
  expect to_check(paced).size == 1 and to_check(paced)[0].ends_with(not_filled_in)
}

test "nothing is filled in through the doorways of a ring that needs a thickness below zero" {
  // B reaches 0.1 into A, so its door from the hall may be misplaced, and C's wall rests on that.
  var paced = Flat { hall: long_hall(), b: "w1.2 n1.2 nd0.8 n1 e3 s1 sd0.8 s1.2 w1 ." }.unjoined()
  enter(edit paced, at(0, 5), "0.1", room_b)
  join(edit paced, at(3, 3), at(2, 7), none)
  expect thickness(paced, 3) == "(0.10)"

  join(edit paced, at(2, 3), at(1, 5), none)
  expect thickness(paced, 3) == "?" and thickness(paced, 4) == "?"
  [door, overlap] = to_check(paced) else panic("there are two lines")
  expect door.ends_with(not_filled_in)
    and overlap == "A and B overlap by 0.30 m², 0.10 m by 3.00 m."
}
