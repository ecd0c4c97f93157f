import ./geometry { Point, total_area }

// Reads a map in which each character is 10 ticks square, and a digit is that room's floor.
fn floors_of(map: Str) -> List<List<Rect>> {
  var floors = Map<u8, List<Rect>>()
  for y, line in map.words().list() {
    for x, byte in line.bytes {
      rect = Rect { left: x * 10, top: y * 10, right: x * 10 + 10, bottom: y * 10 + 10 }
      if byte.is_digit() { floors.get_or_insert(byte, []).push(rect) }
    }
  }

  floors.values()
}

// A wall is one character thick.
fn areas(map: Str, measured: Map<Wall, Int> = Map()) -> List<Int> {
  find(floors_of(map), 10, measured).map(space => total_area(space.rects) / 100)
}

test "walls aren't spaces, even where they meet" {
  expect areas("00.11 00.11 ..... 22.33 22.33").is_empty()
}

test "the outside of an L and a notch in one room aren't spaces" {
  expect areas("00.111 00.111 ...... 22.... 22....").is_empty()
  expect areas("0..0.1 0..0.1 0000.1").is_empty()
}

test "a hole among rooms is a space, and so is a recess between two" {
  expect areas("0000 1..2 1..2 3333") == [4]
  expect areas("0000000 ....... 11...22 11...22") == [6]
  expect areas("0..1...2 0..1...2") == [4, 6]
}

test "a space is between the nearest rooms" {
  expect find(floors_of("0000 1..2 1..2 1..2 3333"), 10, Map()).map(space => space.between)
    == [(1, 2)]
}

// Returns walls that are two characters thick.
fn thick(walls: [(Size, Size, Bool)]) -> Map<Wall, Int> {
  Map.of(walls, ((one, other, is_east_west)) => (Wall.between(one, other, is_east_west), 20))
}

test "a measured wall only explains what's between its own two rooms, in its own direction" {
  expect areas("0000 1..2 1..2 1..2 3333", thick([(2, 1, true)])).is_empty()
  expect areas("0..1..2 0..1..2 0..1..2", thick([(0, 1, true), (1, 2, false)])) == [6]
  expect areas("0...1 0...1", thick([(0, 1, true)])) == [6]
}

test "measured walls aren't a space where they meet, unless it's bigger than they're thick" {
  walls = thick([(1, 2, true), (1, 3, false), (2, 3, false)])
  expect areas("000000 11..22 11..22 ...... ...... 333333", walls).is_empty()
  expect areas("000000 11..22 11..22 ...... ...... 33..33 333333", walls) == [6]
}

type Coordinate = Int where 0 <= it <= 9
type Extent = Int where 1 <= it <= 4
type Boxes = List<(Coordinate, Coordinate, Extent, Extent)> where it.size <= 5

const side = 14

fn first_seen(boxes: [Rect], from: Point, dx: Int, dy: Int) -> Size? {
  for step in 0..side {
    point = Point { x: from.x + dx * step, y: from.y + dy * step }
    if boxes.find_last_where(box => box.has(point)) is some(index) { return index }
  }

  none
}

fn is_between(boxes: [Rect], point: Point) -> Bool {
  [(1, 0), (0, 1)].any(((dx, dy)) => {
    first_seen(boxes, point, dx, dy) is some(one)
      and first_seen(boxes, point, -dx, -dy) is some(other)
      and one != other
  })
}

// Says whether a point is between the first two boxes, where they're no further apart than that.
fn is_in_wall(boxes: [Rect], point: Point, is_east_west: Bool, thickness: Int) -> Bool {
  (dx, dy) = if is_east_west { (1, 0) } else { (0, 1) }
  one = first_seen(boxes, point, dx, dy) else return false
  other = first_seen(boxes, point, -dx, -dy) else return false
  (far, near) = (boxes[one], boxes[other])
  distance = if is_east_west { far.left - near.right } else { far.top - near.bottom }
  one + other == 1 and distance <= thickness
}

test "a point is in a space if a square that's thicker than a wall fits there" (
  drawn: Boxes,
  thickness: Coordinate,
  is_east_west: Bool,
) {
  boxes = drawn.map(((left, top, width, height)) => Rect {
    left,
    top,
    right: left + width,
    bottom: top + height,
  })

  var expected = Set<Point>()
  for x in 0..side {
    for y in 0..side {
      square = List.filled_by(9, at => Point { x: x + at % 3, y: y + at / 3 })
      if square.all(
        point => is_between(boxes, point) and not is_in_wall(boxes, point, is_east_west, thickness)
      ) {
        expected.extend(square)
      }
    }
  }

  measured = Map.of_pairs([(Wall.between(0, 1, is_east_west), Int(thickness))])
  found = find(boxes.map(box => List.filled(1, box)), 2, measured).flat_map(space => space.rects)
  expect total_area(found) == expected.size
  expect expected.all(point => found.any(rect => rect.has(point)))
}
