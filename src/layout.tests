import random
import ./geometry { Rect }
import ./heading { Heading }
import ./homes { odd_survey, slanted_survey }
import ./strips
import ./walks { at, enter, join, one_room, three_rooms, walk }

fn labels(paced: Survey, room: Size) -> Text {
  Layout.of(paced).rooms[room].lengths.map(length => length.label(:m)).join(" ")
}

fn room_labels(legs: Str) -> Text { labels(one_room(legs), 0) }

fn room_gap(legs: Str) -> Gap? { Layout.of(one_room(legs)).rooms[0].gap }

const lined_up: Ends<Gap?> = Ends { first: none, last: none }

test room_labels {
  "e4 s3.0 w? n? ."         => "4 3.0 (4.00) (3.00)"
  "e4 s3 w? n?"             => "4 3 ? ?"  // The walk isn't over, so anything could still fit.
  "e? s3 w? n? ."           => "? 3 ? (3.00)"
  "e1 ew? e1.25 s3 w4 n3 ." => "1 (1.75) 1.25 3 4 3"
  "e? ed0.8 e? s3 w4 n3 ."  => "? 0.8 ? 3 4 3"
  "e4 s1 w? s2 w4 n3 ."     => "4 1 ? 2 4 3"  // It would have to be zero.
  "e4 s1 w? s2 w5 n3 ."     => "4 1 ? 2 5 3"  // It would have to go the other way.
  "e4 s3 w4.02 n? ."        => "4 3 4.02 (3.00)"
}

test room_gap {
  "e4 s3 w4 n3 ."       => none
  "e4 s3 w3"            => none
  "e? s3 w? n3 ."       => none
  "e4 s3 w3.95 n3.02 ." => Gap { east: 50, south: -20, is_exact: true }
  "e4 s3 w4.5 n? ."     => Gap { east: -500, south: 0, is_exact: true }
  "e4 s1 w? s2 w5 n3 ." => Gap { east: -1001, south: 0, is_exact: false }
}

type Meters = Int where 1 <= it <= 9
type Strides = List<(Heading, Meters)> where it.size <= 20

test "a gap is where a measured walk ends" (strides: Strides) {
  var paced = one_room("e1 s1"), east = 1000, south = 1000
  for (heading, meters) in strides {
    walk(edit paced, 0, "{heading.name[..1]}{meters}")
    match heading {
      :north => south -= meters * 1000
      :south => south += meters * 1000
      :west => east -= meters * 1000
      :east => east += meters * 1000
    }
  }

  walk(edit paced, 0, ".")
  expected: Gap? = if east == 0 and south == 0 { none } else { Gap { east, south, is_exact: true } }
  expect Layout.of(paced).rooms[0].gap == expected
}

test "the next room starts across the wall from its door, in every direction" {
  (along, is_left, turns_around) = (each(Heading.all), each(true, false), each(true, false))
  toward = if is_left { along.left() } else { along.right() }
  var paced = one_room("{along.name[..1]}2 {along.name[..1]}d0.8")
  paced.go_through(at(0, 1), toward, "0.15")
  if turns_around { paced.turn_around(1) }

  jambs = [2800, 2000].map(far => Point {
    x: along.dx * far + toward.dx * 150,
    y: along.dy * far + toward.dy * 150,
  })

  layout = Layout.of(paced)
  expect layout.rooms[1].points == if turns_around { jambs.reversed() } else { jambs }
  expect layout.doorways == [DoorwayLayout { depth: :measured("0.15"), gaps: lined_up }]
  expect layout.costly.is_empty()
}

// Expects `to` to lie that way from `from`, at this length, or else at no less than the least.
fn check_step(paced: Survey, from: Point, to: Point, heading: Heading, length: Length, least: Int) {
  ticks = (to.x - from.x) * heading.dx + (to.y - from.y) * heading.dy
  expect to == Point { x: from.x + ticks * heading.dx, y: from.y + ticks * heading.dy }
  expect if length.ticks(paced) is some(shown) { ticks == shown } else { ticks >= least }
}

test "in any home, a room starts across the wall from its door, and is drawn as it's labeled" (
  seed: u32,
) {
  set_time_limit(120s)
  var rng = random.new(seed)
  paced = if each(false, true) { slanted_survey(edit rng) } else { odd_survey(edit rng) }
  found = Layout.of(paced)
  for index, room in found.rooms {
    for at, leg in paced.rooms[index].legs {
      (from, to) = (room.points[at], room.points[at + 1])
      if room.reaches[at] is some(both) {
        corner = Point { x: to.x, y: from.y }
        check_step(paced, from, corner, leg.heading_in(is_east_west: true), both.east_west, 1)
        check_step(paced, corner, to, leg.heading_in(is_east_west: false), both.north_south, 1)
      } else {
        check_step(paced, from, to, leg.heading, room.lengths[at], 1)
      }
    }

    // The drawing ends where the gap says, and its floor has the corners that are drawn.
    (start, end) = (room.points[0], room.points[room.points.size - 1])
    if paced.rooms[index].is_finished and room.gap?.is_exact != false {
      expect end
        == Point { x: start.x + (room.gap?.east else 0), y: start.y + (room.gap?.south else 0) }
    }

    if room.shape is :known(inside) and not inside.is_rough {
      expect Rect.enclosing(inside.rects) == Rect.around(room.points)
      if room.reaches.all(both => both is none) {
        expect geometry.total_area(inside.rects) == inside.area
      }

      // The area is rounded down, and what the strips measure to the nearest.
      measured = strips.measure(strips.overlap(inside.strips, inside.strips))
      expect 0 <= measured.area - inside.area <= 1
    }
  }

  for index, doorway in paced.doorways {
    (near, far) = (found.rooms[doorway.from.room].points, found.rooms[doorway.to.room].points)
    is_same_way = paced.leg(doorway.from).heading == paced.leg(doorway.to).heading
    lines_up = found.doorways[index].gaps == lined_up
    for jamb in 0..2 {
      if not lines_up and not (doorway.to.is_entrance() and jamb == 0) { continue }
      opposite = near[doorway.from.leg + if is_same_way { jamb } else { 1 - jamb }]
      depth = found.doorways[index].depth
      check_step(paced, opposite, far[doorway.to.leg + jamb], doorway.toward, depth, 0)
    }
  }
}

test "a door's width follows from either room, unless they disagree" {
  var paced = one_room("e1 ed? e1 s3 w? n3 .")
  enter(edit paced, at(0, 1), "0.1", "w1 n2 e2.9 s2 w1 .")
  expect labels(paced, 0) == "1 (0.90) 1 3 (2.90) 3"

  paced.set_length(at(0, 4), "2.8")
  expect labels(paced, 0) == "1 ? 1 3 2.8 3" and labels(paced, 1) == "? 1 2 2.9 2 1"
  expect Layout.of(paced).doorways[0].gaps
    == Ends { first: none, last: some(Gap { east: -100, south: 0, is_exact: false }) }
}

test "one room's gap doesn't stop its neighbor's lengths from being filled in" {
  var paced = one_room("e1 ed0.8 e1 s3 w2.81 n3 .")
  enter(edit paced, at(0, 1), none, "w1 n2 e? s? w1 .")
  expect labels(paced, 1) == "0.8 1 2 (2.80) (2.00) 1"
}

test "a ring of rooms gives lengths that no one room does" {
  var paced = three_rooms()
  for spot in [at(1, 4), at(1, 6), at(1, 2)] { paced.set_length(spot, none) }
  expect labels(paced, 1) == "0.8 1 ? 3 ? 0.8 ? 1.2"

  paced.set_length(at(1, 4), "1")
  join(edit paced, at(1, 5), at(2, 3), none)
  expect labels(paced, 1) == "0.8 1 (3.00) 3 1 0.8 (1.20) 1.2"
  expect Layout.of(paced).doorways[2] == DoorwayLayout { depth: :inferred(100), gaps: lined_up }
  expect Layout.of(paced).costly.is_empty()
}

test "a doorway whose sides don't line up has a gap" {
  var paced = three_rooms()
  join(edit paced, at(1, 5), at(2, 3), "0.13")
  gap: Gap? = Gap { east: 30, south: 0, is_exact: true }
  expect Layout.of(paced).doorways[2].gaps == Ends { first: gap, last: gap }
}

type Index = Int where 0 <= it <= 26

test "whichever lengths of a real home are left out, those filled in are the true ones" (
  hidden: List<Index>,
) {
  var truth = three_rooms()
  join(edit truth, at(1, 5), at(2, 3), "0.1")
  var paced = copy truth
  for index in hidden {
    if index < 24 {
      paced.set_length(at(index / 8, index % 8), none)
    } else {
      paced.set_depth(index - 24, none)
    }
  }

  (real, found) = (Layout.of(truth), Layout.of(paced))
  for index, room in found.rooms {
    expect room.gap is none
    for leg, length in room.lengths {
      typed = truth.measurement(at(index, leg)) else panic("all of it was measured")
      expect if length is :inferred(ticks) {
        ticks == truth.ticks(typed)
      } else {
        length is :missing or length == :measured(typed)
      }
    }

    if room.shape is :known(worked_out) {
      :known(whole) = real.rooms[index].shape else panic("every real room has a floor")
      expect geometry.total_area(worked_out.rects) == geometry.total_area(whole.rects)
    }
  }

  for doorway in found.doorways {
    expect doorway.gaps == lined_up
      and doorway.depth is :missing | :inferred(100) | :measured("0.1")
  }
}
