import random
import ./floor

fn floor_of(corners: [Point]) -> List<Strip> {
  floor.inside(corners) else panic("it's a real room")
}

fn outline(pairs: [(Int, Int)]) -> List<Point> { pairs.map(((x, y)) => Point { x, y }) }

test "floors that only touch along a slant don't overlap, however their strips are cut" {
  below = floor_of(outline([(0, 0), (700, 300), (0, 300), (-50, 101)]))
  expect overlap(below, floor_of(outline([(70, 30), (900, 0), (630, 270)]))).is_empty()
  expect not overlap(below, floor_of(outline([(70, 30), (900, 0), (629, 270)]))).is_empty()
}

test "an overlap ends where two slants cross" {
  one = floor_of(outline([(0, 0), (600, 0), (0, 600)]))
  other = floor_of(outline([(0, 0), (600, 0), (600, 600)]))
  expect measure(overlap(one, other)) == Extent { area: 90_000, width: 600, height: 300 }
}

fn turn(from: Point, to: Point, x: F64, y: F64) -> F64 {
  F64(to.x - from.x) * (y - F64(from.y)) - F64(to.y - from.y) * (x - F64(from.x))
}

// Returns a clockwise triangle. Its corners are on a coarse grid, so that walls often coincide.
fn draw_triangle(edit rng: random.Rng) -> List<Point> {
  loop {
    corners = List.filled_by(3, _ => Point { x: 700 * rng.below(6), y: 300 * rng.below(6) })
    if turn(corners[0], corners[1], F64(corners[2].x), F64(corners[2].y)) > 0.0 { return corners }
  }
}

// Cuts away what's outside each of the window's walls in turn.
fn plain_overlap(triangle: [Point], window: [Point]) -> List<(F64, F64)> {
  var shape = triangle.map(corner => (F64(corner.x), F64(corner.y)))
  for wall, from in window {
    var kept = List<(F64, F64)>()
    for at, here in shape {
      next = shape[(at + 1) % shape.size]
      to = window[(wall + 1) % 3]
      (near, far) = (turn(from, to, here.0, here.1), turn(from, to, next.0, next.1))
      if near >= 0.0 { kept.push(here) }
      part = near / (near - far)
      if near * far < 0.0 {
        kept.push((here.0 + (next.0 - here.0) * part, here.1 + (next.1 - here.1) * part))
      }
    }

    shape = kept
  }

  shape
}

test "two triangles overlap by what's left of one once it's cut down to the other" (seed: u32) {
  var rng = random.new(seed)
  for _ in 0..50 {
    (one, other) = (draw_triangle(edit rng), draw_triangle(edit rng))
    shape = plain_overlap(one, other)
    var area = 0.0
    for at, here in shape {
      next = shape[(at + 1) % shape.size]
      area += (here.0 + next.0) * (next.1 - here.1) / 2.0
    }

    patches = overlap(floor_of(one), floor_of(other))
    expect patches.is_empty() == (area < 0.001)
    if patches.is_empty() { continue }
    found = measure(patches)
    expect (F64(found.area) - area).abs() < 0.501
    for size in [
      (found.width, shape.map(point => point.0)),
      (found.height, shape.map(point => point.1)),
    ] {
      sorted = size.1.sorted_by(value => value)
      expect (F64(size.0) - (sorted[sorted.size - 1] - sorted[0])).abs() < 0.501
    }

    // It's just the same from another start, the other way round and in the other order.
    (east, south) = (rng.between(-9999, 9999), rng.between(-9999, 9999))
    moved = [other, one].map(corners => {
      floor_of(corners.reversed().map(corner => Point { x: corner.x + east, y: corner.y + south }))
    })

    expect measure(overlap(moved[0], moved[1])) == found
  }
}
