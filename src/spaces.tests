import random { Rng }
import ./geometry { Point, total_area }

// Reads a map in which each character is 10 ticks square, and a digit is that room's floor.
fn floors_of(map: Str) -> List<List<Rect>> {
  var floors = Map<u8, List<Rect>>()
  for y, line in map.words().list() {
    for x, byte in line.bytes {
      rect = Rect { left: x * 10, top: y * 10, right: x * 10 + 10, bottom: y * 10 + 10 }
      if byte.is_digit() { floors.get_or_insert(byte, []).push(rect) }
    }
  }

  floors.values()
}

// A wall is one character thick.
fn areas(map: Str, measured: Map<Wall, Int> = Map()) -> List<Int> {
  find(floors_of(map), 10, measured).map(space => total_area(space.rects) / 100)
}

test "walls aren't spaces, even where they meet" {
  expect areas("00.11 00.11 ..... 22.33 22.33").is_empty()
}

test "the outside of an L and a notch in one room aren't spaces" {
  expect areas("00.111 00.111 ...... 22.... 22....").is_empty()
  expect areas("0..0.1 0..0.1 0000.1").is_empty()
}

test "a hole among rooms is a space, and so is a recess between two" {
  expect areas("0000 1..2 1..2 3333") == [4]
  expect areas("0000000 ....... 11...22 11...22") == [6]
  expect areas("0..1...2 0..1...2") == [4, 6]
}

test "a wall that ends at a space is no part of it, but the strip that's in line with it is" {
  expect areas("00...22 00...22 .....22 11...22 11...22 ....... 3333333") == [15]
  expect areas("00.11 ..... ..... 22.33", thick([(0, 1, true), (2, 3, true)])) == [10]
  expect areas("000.111 0.....1 ....... 2.....3 222.333") == [15]
  expect areas("00.11.22 00.11.22 ........ 33....44 33....44 ........ 55.66.77") == [16]
}

test "a space doesn't grow into a thick wall where another one meets that" {
  walls = thick([(0, 1, true), (0, 2, false), (1, 3, false)])
  expect areas("00..1111 ....1111 ....1111 22.....3 22.....3", walls) == [10]
}

test "a wall doesn't take from the end of a space either" {
  expect areas("00..... ....222 11..222 11..222") == [6]
  expect areas("00..22 00..22 00.... ....33 1111.3") == [6]
}

test "an opening that's wider than a wall does part two spaces, unless it was measured" {
  map = "0...1 0...1 ....1 ....1 2...1 2...1"
  expect areas(map) == [6, 6] and areas(map, thick([(0, 2, false)])) == [18]
}

test "a space is between the nearest rooms" {
  expect find(floors_of("0000 1..2 1..2 1..2 3333"), 10, Map()).map(space => space.between)
    == [(1, 2)]
}

// Returns walls that are two characters thick.
fn thick(walls: [(Size, Size, Bool)]) -> Map<Wall, Int> {
  Map.of(walls, ((one, other, is_east_west)) => (Wall.between(one, other, is_east_west), 20))
}

test "a measured wall only explains what's between its own two rooms, in its own direction" {
  expect areas("0000 1..2 1..2 1..2 3333", thick([(2, 1, true)])).is_empty()
  expect areas("0..1..2 0..1..2 0..1..2", thick([(0, 1, true), (1, 2, false)])) == [6]
  expect areas("0...1 0...1", thick([(0, 1, true)])) == [6]
}

test "measured walls aren't a space where they meet, unless it's bigger than they're thick" {
  walls = thick([(1, 2, true), (1, 3, false), (2, 3, false)])
  expect areas("000000 11..22 11..22 ...... ...... 333333", walls).is_empty()
  expect areas("000000 11..22 11..22 ...... ...... 33..33 333333", walls) == [6]
}

type Coordinate = Int where 0 <= it <= 9
type Extent = Int where 1 <= it <= 4
type Boxes = List<(Coordinate, Coordinate, Extent, Extent)> where it.size <= 5

const side = 14

fn first_seen(boxes: [Rect], from: Point, dx: Int, dy: Int) -> Size? {
  for step in 0..side {
    point = Point { x: from.x + dx * step, y: from.y + dy * step }
    if boxes.find_last_where(box => box.has(point)) is some(index) { return index }
  }

  none
}

fn is_between(boxes: [Rect], point: Point) -> Bool {
  [(1, 0), (0, 1)].any(((dx, dy)) => {
    first_seen(boxes, point, dx, dy) is some(one)
      and first_seen(boxes, point, -dx, -dy) is some(other)
      and one != other
  })
}

// Says whether a point is between the first two boxes, where they're no further apart than that.
fn is_in_wall(boxes: [Rect], point: Point, is_east_west: Bool, thickness: Int) -> Bool {
  (dx, dy) = if is_east_west { (1, 0) } else { (0, 1) }
  one = first_seen(boxes, point, dx, dy) else return false
  other = first_seen(boxes, point, -dx, -dy) else return false
  (far, near) = (boxes[one], boxes[other])
  distance = if is_east_west { far.left - near.right } else { far.top - near.bottom }
  one + other == 1 and distance <= thickness
}

fn moved(point: Point, dx: Int, dy: Int, steps: Int) -> Point {
  Point { x: point.x + dx * steps, y: point.y + dy * steps }
}

fn is_floor(boxes: [Rect], point: Point) -> Bool { boxes.any(box => box.has(point)) }

// Returns how many steps it is to a point that passes the test, unless a box comes first.
fn steps_to(boxes: [Rect], from: Point, dx: Int, dy: Int, passes: fn(Point) -> Bool) -> Int? {
  for steps in 0..side {
    point = moved(from, dx, dy, steps)
    if is_floor(boxes, point) { return none }
    if passes(point) { return steps }
  }

  none
}

// Says whether a point sees a box that way, or else the end of a wall between two.
fn is_bounded(boxes: [Rect], point: Point, dx: Int, dy: Int, wall: (Bool, Int)) -> Bool {
  back = steps_to(boxes, point, -dy, -dx, end => first_seen(boxes, end, dx, dy) is not none)
    else return false
  on = steps_to(boxes, point, dy, dx, end => first_seen(boxes, end, dx, dy) is not none)
    else return false
  seen = [-back, on].filter_map(steps => first_seen(boxes, moved(point, dy, dx, steps), dx, dy))
  is_measured = wall.0 == (dx == 0) and seen.sorted() == [0, 1]
  back + on - 1 <= max(2, if is_measured { wall.1 } else { 0 })
}

// Says whether going that way leads to an unexplained point, with only walls' ends to keep the
// points on the way from being between two boxes.
fn is_at_wall_end(boxes: [Rect], point: Point, dx: Int, dy: Int, wall: (Bool, Int)) -> Bool {
  [on, back] = [1, -1].map(way => steps_to(boxes, point, way * dx, way * dy, end => {
    is_between(boxes, end) or not [1, -1].all(to => is_bounded(boxes, end, to * dy, to * dx, wall))
  })) else panic("there are two ways")

  ahead = moved(point, dx, dy, on else return false)
  if ahead == point or not is_between(boxes, ahead) or is_in_wall(boxes, ahead, wall.0, wall.1) {
    return false
  }

  // It's still in a measured wall that's behind it, if it's beside one of that wall's faces.
  behind = moved(point, -dx, -dy, back else return true)
  not is_in_wall(boxes, behind, wall.0, wall.1) or [1, -1].all(to => {
    steps = List
      .filled_by(side, at => moved(behind, to * dy, to * dx, at))
      .find_where(face => is_floor(boxes, face))
    not is_floor(boxes, moved(point, to * dy, to * dx, steps else panic("a wall has two faces")))
  })
}

test "a point is in a space if a square that's thicker than a wall fits there" (
  drawn: Boxes,
  thickness: Coordinate,
  is_east_west: Bool,
) {
  boxes = drawn.map(((left, top, width, height)) => Rect {
    left,
    top,
    right: left + width,
    bottom: top + height,
  })

  unexplained = Set.of(
    List.filled_by(side * side, at => Point { x: at % side, y: at / side }).filter(point => {
      (is_between(boxes, point) and not is_in_wall(boxes, point, is_east_west, thickness))
        or [(1, 0), (0, 1), (-1, 0), (0, -1)].any(
          ((dx, dy)) => is_at_wall_end(boxes, point, dx, dy, (is_east_west, thickness))
        )
    })
  )

  var expected = Set<Point>()
  for corner in unexplained {
    square = List.filled_by(9, at => Point { x: corner.x + at % 3, y: corner.y + at / 3 })
    if square.all(point => unexplained.has(point)) { expected.extend(square) }
  }

  measured = Map.of_pairs([(Wall.between(0, 1, is_east_west), Int(thickness))])
  found = find(boxes.map(box => List.filled(1, box)), 2, measured).flat_map(space => space.rects)
  expect total_area(found) == expected.size
  expect expected.all(point => found.any(rect => rect.has(point)))
}

// Cuts a length into two or three rooms' shares. A wall between them may be over 50 thick.
fn draw_shares(edit rng: Rng, length: Int) -> List<(Int, Int)> {
  var shares = List<(Int, Int)>(), start = 0
  loop {
    wall = start + if shares.is_empty() { rng.between(1, length / 2) } else { rng.between(91, 200) }
    thickness = min([1, 10, 50, 51, 90][rng.below(5)], length - wall - 1)
    if thickness < 1 or shares.size == 2 { return shares + [(start, length)] }
    shares.push((start, wall))
    start = wall + thickness
  }
}

fn rect(xs: (Int, Int), ys: (Int, Int)) -> Rect {
  Rect { left: xs.0, top: ys.0, right: xs.1, bottom: ys.1 }
}

test "a hole is one space of its own size, whatever walls end at it" (seed: u32) {
  var rng = random.new(seed)
  [width, height] = [0, 1].map(_ => [50, 51, 110, 400][rng.below(4)]) else panic("there are two")
  (is_enclosed, is_turned) = (rng.chance(0.5), rng.chance(0.5))

  // The four corner rooms come first. Without a north side, the hole is a recess.
  west = (-300, 0)
  east = (width, width + 300)
  north = (-300, 0)
  south = (height, height + 300)
  var floors: List<List<Rect>> = [[], [], [rect(west, south)], [rect(east, south)]]
  var sides: List<((Int, Int), Bool, Size, Size)> = [
    (west, false, 0, 2),
    (east, false, 1, 3),
    (south, true, 2, 3),
  ]
  if is_enclosed {
    (floors[0], floors[1]) = ([rect(west, north)], [rect(east, north)])
    sides.push((north, true, 0, 1))
  }

  var measured = Map<Wall, Int>()
  for (depth, is_east_west, first, last) in sides {
    shares = draw_shares(edit rng, if is_east_west { width } else { height })
    var before = first
    for at, share in shares {
      room = if at == 0 { first } else if at == shares.size - 1 { last } else { floors.size }
      if room == floors.size { floors.push([]) }
      floors[room].push(if is_east_west { rect(share, depth) } else { rect(depth, share) })
      thickness = share.0 - shares[max(at - 1, 0)].1
      if thickness > 50 or (at > 0 and rng.chance(0.5)) {
        measured[Wall.between(before, room, is_east_west != is_turned)] = thickness
      }

      before = room
    }
  }

  var hole = rect((0, width), (0, height))
  if is_turned {
    (floors, hole) = (floors.map(rects => rects.map(one => turned(one))), turned(hole))
  }

  found = find(floors, 50, measured)
  expect found.map(space => (Rect.enclosing(space.rects), total_area(space.rects)))
    == if min(width, height) > 50 { [(hole, width * height)] } else { [] }
}

fn turned(one: Rect) -> Rect { rect((one.top, one.bottom), (one.left, one.right)) }

test "thick walls that were measured make no space, however far out of line other walls meet them" (
  seed: u32,
) {
  var rng = random.new(seed), rooms = List<Rect>(), measured = Map<Wall, Int>()
  for top in [0, 360, 720] {
    var left = 0
    for usual in [300, 660, 1020] {
      right = usual + rng.between(-70, 70)
      rooms.push(rect((left, right), (top, top + 300)))
      left = right + [10, 60][rng.below(2)]
      if left - right > 50 {
        measured[Wall.between(rooms.size - 1, rooms.size, true)] = 60
      }
    }

    rooms.push(rect((left, 1400), (top, top + 300)))
  }

  for one in 0..rooms.size {
    for other in 0..one { measured[Wall.between(one, other, false)] = 60 }
  }

  expect find(rooms.map(room => List.filled(1, room)), 50, measured).is_empty()
}
