// When an overlap or a space is given a size, and when it only may be there.
import random
import ./flats { Flat, hall }
import ./geometry { Point, total_area }
import ./homes { Home }
import ./results { gap_in_hall, left_open, to_check }
import ./survey { Leg, Survey }
import ./walks { at, enter, one_room, with_west_room }

test "no size is given that rests on a guess" {
  var paced = with_west_room("1.5", "3.3")
  paced.set_depth(1, none)
  expect to_check(paced) == ["Room 2 and Room 3 may overlap. {left_open}"]
}

test "a space has no size if a third room that borders it isn't placed" {
  var paced = with_west_room("0.2", "2")
  paced.set_length(at(1, 3), "1")
  paced.insert(at(1, 4), Leg { heading: :west, part: :door, length: "1" })
  paced.insert(at(1, 5), Leg { heading: :west, part: :wall, length: "1" })
  enter(edit paced, at(1, 4), none, "e1 s1 w6 n1 e4 .")
  expect to_check(paced).size == 1
    and to_check(paced)[0].starts_with("There may be an unexplained space")
}

test "an overlap with a room that doesn't quite close is approximate" {
  expect to_check(with_west_room("1.5", "3.31"))[0].contains("overlap by about 0.61 m²")
}

test "rooms that are placed through a wide gap only may overlap, or leave a space" {
  expect to_check(Flat { hall: hall("1.5") }.unjoined()) == [
    "Hall doesn't close: it ends 0.50 m west of its start.",
    "A and B may overlap. {gap_in_hall}",
  ]
  expect to_check(Flat { hall: hall("2.5") }.unjoined())[1..]
    == ["There may be an unexplained space between A and B. {gap_in_hall}"]
  expect to_check(Flat { hall: hall("1.5", "5.1") }.unjoined())
    == ["A and B overlap by 1.20 m², 0.40 m by 3.00 m."]
  expect to_check(Flat { hall: hall("1.5", "5.2") }.unjoined())[1..]
    == ["A and B overlap by 1.20 m², 0.40 m by 3.00 m."]
  expect to_check(Flat { hall: hall("1.5", "5.201") }.unjoined())[1].ends_with(gap_in_hall)
  expect to_check(Flat { hall: hall("1.5"), b_depth: none }.unjoined())[1..]
    == ["A and B may overlap. {left_open}"]
}

test "a gap doesn't weaken an overlap of two rooms that are placed without it" {
  var paced = one_room("e1 ed0.8 e1 s1.5 w3.3 n1.5 .")
  enter(edit paced, at(0, 1), "0.1", "w1 n1 e1 ed1 e1 s1 w1.2 .")
  enter(edit paced, at(1, 4), "0", "w1 n1 e4 s2 w2 n0.5 e0.5 n0.5 w0.5 .")
  expect to_check(paced)[1..] == ["Room 2 and Room 3 overlap by 0.75 m², within 1.00 m by 1.00 m."]
}

test "a space has no size if only a ring through a wide gap says how thick a wall is" {
  paced =
    Flat { hall: hall("2.5"), b: "n1 e2.8 s3 w1 wd0.8 w1 n1.2 .", b_depth: none }.ring_through_a()
  expect to_check(paced)[1..] == ["There may be an unexplained space between A and B. {left_open}"]
}

// Returns the last lines of TO CHECK, which has one for each overlap and then each space.
fn overlaps_and_spaces(shown: Plan) -> List<Text> {
  copy to_check(shown.paced).last_items(shown.overlaps.size + shown.spaces.size)
}

// Mistypes one wall of a home that has no overlap and no space, and returns what's then said of
// any.
fn false_alarms(edit rng: random.Rng) -> List<Text> {
  var home = Home.draw(edit rng)
  edit pieces = home.rooms[rng.below(home.rooms.size)]
  edit piece = pieces[rng.below(pieces.size)]
  if piece.part is not :wall { return [] }
  piece.length = piece.length.map(ticks => ticks + [-500, 101, 700][rng.below(3)])

  shown = Plan.of(home.walk(edit rng).paced)
  gaps = shown.layout.rooms.filter_map(room => room.gap)
  if not gaps.any(gap => gap.east.abs() + gap.south.abs() > 100) { return [] }
  overlaps_and_spaces(shown)
}

test "a mistake that shows as a wide gap never gives an overlap or a space a size" (seed: u32) {
  set_time_limit(120s)
  var rng = random.new(seed)
  for _ in 0..20 {
    for text in false_alarms(edit rng) { expect text.ends_with("leaves that open.") }
  }
}

// Three rooms side by side along a hall, if its two long walls are 6.8 and 2.4.
fn row_of_three(first: Str, second: Str) -> Survey {
  var paced = one_room("e0.5 ed0.8 e{first} ed0.8 e{second} ed0.8 e1 s1.5 w13.1 n1.5 .")
  enter(edit paced, at(0, 1), "0.1", "w0.5 n3 e7 s3 w5.7 .")
  enter(edit paced, at(0, 3), "0.1", "w1 n3 e3 s3 w1.2 .")
  enter(edit paced, at(0, 5), "0.1", "w1.1 n3 e2.9 s3 w1 .")
  paced
}

test "a space has no size if a room that's drawn somewhere else could be in it" {
  expect to_check(row_of_three("6.8", "2.4")).is_empty()
  expect to_check(row_of_three("?", "?")) == [
    "Room 2 and Room 3 may overlap. {left_open}",
    "There may be an unexplained space between Room 2 and Room 4. {left_open}",
  ]
}

test "a space has no size if part of it only lies between rooms because of a guess" {
  // The last room is drawn sticking out past the hall, so it faces the room on the other side.
  var paced = one_room("e2 ed1 e3 ed1 e2 s2 w? wd1 w? n2 .")
  enter(edit paced, at(0, 1), "3", "w4 n2 e7 s2 w2 .")
  enter(edit paced, at(0, 7), "0.1", "e1 s3 w9 n3 e7 .")
  expect to_check(paced).size == 1
    and to_check(paced)[0].starts_with("There may be an unexplained space")
}

test "a space has no size if it could be the thick wall of a room that has no floor" {
  var paced = one_room("e1 ed1 e3 ed1 e3 ed1 e1 s2 w11 n2 .")
  enter(edit paced, at(0, 1), "0.1", "w1 n2 e4 s2 w2 .")
  enter(edit paced, at(0, 3), "3", "w1 n2 e? s2 w? .")
  enter(edit paced, at(0, 5), "0.1", "w2 n2 e4 s2 w1 .")
  expect to_check(paced).size == 1
    and to_check(paced)[0].starts_with("There may be an unexplained space")

  paced.set_length(at(2, 3), "3")
  expect to_check(paced).is_empty()
}

// Returns a hall with rooms on both sides, all measured, which may overlap or leave spaces.
fn draw_corridor(edit rng: random.Rng) -> Survey {
  count = rng.between(2, 4)
  walls = List.filled_by(count + 1, _ => rng.between(1, 6))
  north = walls.map(wall => "e{wall}").join(" ed1 ")
  south = walls.map(wall => "w{wall}").join(" wd1 ")
  var paced = one_room("{north} s2 {south} n2 .")
  for leg, door in copy paced.rooms[0].legs {
    if door.part is not :door or rng.chance(0.2) { continue }
    (back, out, on, home) = if door.heading is :east {
      ("w", "n", "e", "s")
    } else {
      ("e", "s", "w", "n")
    }

    (before, after, depth) = (rng.between(1, 3), rng.between(1, 3), rng.between(1, 4))
    legs = "{back}{before} {out}{depth} {on}{before + 1 + after} {home}{depth} {back}{after} ."
    enter(edit paced, at(0, leg), ["0.1", "0.1", "1", "3"][rng.below(4)], legs)
  }

  paced
}

fn with_lengths_left_out(take paced: Survey, edit rng: random.Rng) -> Survey {
  missing = [0.05, 0.15, 0.3][rng.below(3)]
  for room, walked in copy paced.rooms {
    for leg in 0..walked.legs.size {
      if rng.chance(missing) { paced.set_length(at(room, leg), none) }
    }
  }

  for doorway in 0..paced.doorways.size {
    if rng.chance(missing) { paced.set_depth(doorway, none) }
  }

  paced
}

fn corner_of(shown: Plan, room: Size) -> Point {
  extent = Rect.enclosing((shown.floor(room) else panic("it has a floor")).rects)
  Point { x: extent.left, y: extent.top }
}

// Returns how many spaces were given a size.
fn check_against_truth(edit rng: random.Rng) -> Int {
  real = Plan.of(draw_corridor(edit rng))
  shown = Plan.of(with_lengths_left_out(real.paced, edit rng))
  true_texts = to_check(real.paced)
  expect not true_texts.any(text => text.ends_with(left_open))
  texts = overlaps_and_spaces(shown)
  for text in texts[..shown.overlaps.size] {
    expect text.ends_with(left_open) or true_texts.has(text)
  }

  var sized = List<Space>()
  for at, text in texts[shown.overlaps.size..] {
    if not text.ends_with(left_open) { sized.push(shown.spaces[at]) }
  }

  for space in sized {
    (drawn, actual) = (corner_of(shown, space.between.0), corner_of(real, space.between.0))
    (east, south) = (actual.x - drawn.x, actual.y - drawn.y)
    moved = space.rects.map(rect => Rect {
      left: rect.left + east,
      top: rect.top + south,
      right: rect.right + east,
      bottom: rect.bottom + south,
    })

    unexplained = real.spaces.flat_map(other => other.rects)
    expect total_area(floor.overlap(moved, unexplained)) == total_area(moved)
  }

  sized.size
}

test "whichever lengths are left out, an overlap or a space that has a size is really there" (
  seed: u32,
) {
  set_time_limit(120s)
  var rng = random.new(seed)
  for _ in 0..10 { _ = check_against_truth(edit rng) }
}

test "a space often keeps its size when lengths are left out" {
  var rng = random.new(1)
  expect List.filled_by(500, _ => check_against_truth(edit rng)).sum() >= 100
}
