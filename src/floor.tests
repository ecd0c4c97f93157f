import ./geometry { total_area }

fn outline(pairs: [(Int, Int)]) -> List<Point> { pairs.map(((x, y)) => Point { x, y }) }

type Height = Int where 1 <= it <= 5
type Columns = List<(Height, Height)> where 1 <= it.size <= 6

// Each column is one tick wide, and reaches that far above and below the middle of the room.
test "a jagged room's floor is all of its columns" (
  columns: Columns,
  is_turned: Bool,
  is_reversed: Bool,
) {
  var pairs = List<(Int, Int)>()
  for x, (above, _) in columns { pairs.extend([(Int(x), -above), (x + 1, -above)]) }
  for x, (_, below) in reverse columns { pairs.extend([(x + 1, Int(below)), (Int(x), Int(below))]) }
  if is_reversed { pairs.reverse() }
  if is_turned { pairs = pairs.map(((x, y)) => (y, x)) }

  found = inside(outline(pairs)) else panic("it's a real room")
  rects = found.map(strip => strip.squared())
  expect filled_out(found) == rects
  expect total_area(rects) == columns.sum(((above, below)) => above + below)
  for x, (above, below) in columns {
    for y in -6..6 {
      point = if is_turned { Point { x: y, y: x } } else { Point { x, y } }
      expect rects.count(rect => rect.has(point)) == if -above <= y < below { 1 } else { 0 }
    }
  }
}

test "walls that cross, go around twice or enclose nothing have no floor" {
  expect inside(outline([(0, 0), (2, 0), (2, 4), (4, 4), (4, 2), (0, 2)])) is none
  expect inside(outline([(0, 0), (2, 0), (2, 2), (0, 2), (0, 0), (2, 0), (2, 2), (0, 2)])) is none
  expect inside(outline([(0, 0), (2, 0), (2, 2), (2, 0)])) is none
}

test "slants that cross have no floor, even if it's level with a corner" {
  expect inside(outline([(0, 0), (4, 0), (0, 3), (4, 3)])) is none
  expect inside(outline([(0, 0), (4, 0), (0, 4), (4, 4), (1, 1), (-1, 2)])) is none
  expect inside(outline([(0, 0), (4, 0), (4, 4), (5, 3), (0, 1)])) is none
  expect inside(outline([(0, 0), (2, 1), (4, 2)])) is none
}

test "a floor is filled out to the whole rectangle of each slant" {
  // This is a thin passage, so each rectangle reaches past the wall that's opposite.
  found = inside(outline([(0, 0), (1, 0), (4, 3), (4, 4)])) else panic("it's a real room")
  for x in -1..6 {
    for y in -1..6 {
      expect filled_out(found).any(rect => rect.has(Point { x, y })) == (0 <= x < 4 and 0 <= y < 4)
    }
  }
}

test "rooms that only touch don't overlap" {
  square = [Rect { left: 0, top: 0, right: 4, bottom: 4 }]
  expect overlap(square, [Rect { left: 4, top: 0, right: 8, bottom: 4 }]).is_empty()
  expect total_area(overlap(square, [Rect { left: 3, top: 1, right: 8, bottom: 9 }])) == 3
}
