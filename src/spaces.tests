import random { Rng }
import ./geometry { Point, total_area }

// Reads a map in which each character is 10 ticks square, and a digit is that room's floor.
fn floors_of(map: Str) -> List<List<Rect>> {
  var floors = Map<u8, List<Rect>>()
  for y, line in map.words().list() {
    for x, byte in line.bytes {
      rect = Rect { left: x * 10, top: y * 10, right: x * 10 + 10, bottom: y * 10 + 10 }
      if byte.is_digit() { floors.get_or_insert(byte, []).push(rect) }
    }
  }

  floors.values()
}

// A wall is one character thick.
fn areas(map: Str, measured: Map<Wall, Int> = Map()) -> List<Int> {
  find(floors_of(map), 10, measured).map(space => total_area(space.rects) / 100)
}

test "walls aren't spaces, even where they meet" {
  expect areas("00.11 00.11 ..... 22.33 22.33").is_empty()
}

test "the outside of an L and a notch in one room aren't spaces" {
  expect areas("00.111 00.111 ...... 22.... 22....").is_empty()
  expect areas("0..0.1 0..0.1 0000.1").is_empty()
}

test "a hole among rooms is a space, and so is a recess between two" {
  expect areas("0000 1..2 1..2 3333") == [4]
  expect areas("0000000 ....... 11...22 11...22") == [6]
  expect areas("0..1...2 0..1...2") == [4, 6]
}

test "a space is between the nearest rooms" {
  expect find(floors_of("0000 1..2 1..2 1..2 3333"), 10, Map()).map(space => space.between)
    == [(1, 2)]
}

// Returns walls that are two characters thick.
fn thick(walls: [(Size, Size, Bool)]) -> Map<Wall, Int> {
  Map.of(walls, ((one, other, is_east_west)) => (Wall.between(one, other, is_east_west), 20))
}

test "a measured wall only explains what's between its own two rooms, in its own direction" {
  expect areas("0000 1..2 1..2 1..2 3333", thick([(2, 1, true)])).is_empty()
  expect areas("0..1..2 0..1..2 0..1..2", thick([(0, 1, true), (1, 2, false)])) == [6]
  expect areas("0...1 0...1", thick([(0, 1, true)])) == [6]
}

test "measured walls aren't a space where they meet, unless it's bigger than they're thick" {
  walls = thick([(1, 2, true), (1, 3, false), (2, 3, false)])
  expect areas("000000 11..22 11..22 ...... ...... 333333", walls).is_empty()
  expect areas("000000 11..22 11..22 ...... ...... 33..33 333333", walls) == [6]
}

type Coordinate = Int where 0 <= it <= 9
type Extent = Int where 1 <= it <= 4
type Boxes = List<(Coordinate, Coordinate, Extent, Extent)> where it.size <= 5

const side = 14

fn first_seen(boxes: [Rect], from: Point, dx: Int, dy: Int) -> Size? {
  for step in 0..side {
    point = Point { x: from.x + dx * step, y: from.y + dy * step }
    if boxes.find_last_where(box => box.has(point)) is some(index) { return index }
  }

  none
}

fn is_between(boxes: [Rect], point: Point) -> Bool {
  [(1, 0), (0, 1)].any(((dx, dy)) => {
    first_seen(boxes, point, dx, dy) is some(one)
      and first_seen(boxes, point, -dx, -dy) is some(other)
      and one != other
  })
}

// Says whether a point is between the first two boxes, where they're no further apart than that.
fn is_in_wall(boxes: [Rect], point: Point, is_east_west: Bool, thickness: Int) -> Bool {
  (dx, dy) = if is_east_west { (1, 0) } else { (0, 1) }
  one = first_seen(boxes, point, dx, dy) else return false
  other = first_seen(boxes, point, -dx, -dy) else return false
  (far, near) = (boxes[one], boxes[other])
  distance = if is_east_west { far.left - near.right } else { far.top - near.bottom }
  one + other == 1 and distance <= thickness
}

test "a point is in a space if a square that's thicker than a wall fits there" (
  drawn: Boxes,
  thickness: Coordinate,
  is_east_west: Bool,
) {
  boxes = drawn.map(((left, top, width, height)) => Rect {
    left,
    top,
    right: left + width,
    bottom: top + height,
  })

  var expected = Set<Point>()
  for x in 0..side {
    for y in 0..side {
      square = List.filled_by(9, at => Point { x: x + at % 3, y: y + at / 3 })
      if square.all(
        point => is_between(boxes, point) and not is_in_wall(boxes, point, is_east_west, thickness)
      ) {
        expected.extend(square)
      }
    }
  }

  measured = Map.of_pairs([(Wall.between(0, 1, is_east_west), Int(thickness))])
  found = find(boxes.map(box => List.filled(1, box)), 2, measured).flat_map(space => space.rects)
  expect total_area(found) == expected.size
  expect expected.all(point => found.any(rect => rect.has(point)))
}

// Cuts a length into two or three rooms' shares. A wall between them may be over 50 thick.
fn draw_shares(edit rng: Rng, length: Int) -> List<(Int, Int)> {
  var shares = List<(Int, Int)>(), start = 0
  loop {
    wall = start + if shares.is_empty() { rng.between(1, length / 2) } else { rng.between(91, 200) }
    thickness = min([1, 10, 50, 51, 90][rng.below(5)], length - wall - 1)
    if thickness < 1 or shares.size == 2 { return shares + [(start, length)] }
    shares.push((start, wall))
    start = wall + thickness
  }
}

fn rect(xs: (Int, Int), ys: (Int, Int)) -> Rect {
  Rect { left: xs.0, top: ys.0, right: xs.1, bottom: ys.1 }
}

test "a hole is one space of its own size, whatever walls end at it" (seed: u32) {
  var rng = random.new(seed)
  [width, height] = [0, 1].map(_ => [50, 51, 110, 400][rng.below(4)]) else panic("there are two")
  (is_enclosed, is_turned) = (rng.chance(0.5), rng.chance(0.5))

  // The four corner rooms come first. Without a north side, the hole is a recess.
  west = (-300, 0)
  east = (width, width + 300)
  north = (-300, 0)
  south = (height, height + 300)
  var floors: List<List<Rect>> = [[], [], [rect(west, south)], [rect(east, south)]]
  var sides: List<((Int, Int), Bool, Size, Size)> = [
    (west, false, 0, 2),
    (east, false, 1, 3),
    (south, true, 2, 3),
  ]
  if is_enclosed {
    (floors[0], floors[1]) = ([rect(west, north)], [rect(east, north)])
    sides.push((north, true, 0, 1))
  }

  var measured = Map<Wall, Int>()
  for (depth, is_east_west, first, last) in sides {
    shares = draw_shares(edit rng, if is_east_west { width } else { height })
    var before = first
    for at, share in shares {
      room = if at == 0 { first } else if at == shares.size - 1 { last } else { floors.size }
      if room == floors.size { floors.push([]) }
      floors[room].push(if is_east_west { rect(share, depth) } else { rect(depth, share) })
      thickness = share.0 - shares[max(at - 1, 0)].1
      if thickness > 50 or (at > 0 and rng.chance(0.5)) {
        measured[Wall.between(before, room, is_east_west != is_turned)] = thickness
      }

      before = room
    }
  }

  var hole = rect((0, width), (0, height))
  if is_turned {
    (floors, hole) = (floors.map(rects => rects.map(one => turned(one))), turned(hole))
  }

  found = find(floors, 50, measured)
  expect found.map(space => (Rect.enclosing(space.rects), total_area(space.rects)))
    == if min(width, height) > 50 { [(hole, width * height)] } else { [] }
}

fn turned(one: Rect) -> Rect { rect((one.top, one.bottom), (one.left, one.right)) }
