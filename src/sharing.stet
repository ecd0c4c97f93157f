// Closes a walk by sharing its gap among all the lengths that run in the gap's direction, in
// proportion to their sizes. The shares are kept exact, since rounding them would make the area
// depend on where the walk began.
import ./geometry { Point, Rect }
import ./strips { Edge, Strip }

// One coordinate of each point of a closed walk, from its start, in parts of a tick.
data Track { start: Int, offsets: List<Int>, parts: Int }

fn Track.of(walk: [Int]) -> Track {
  (start, gap) = (walk[0], walk[walk.size - 1] - walk[0])
  var walked: List<Int> = [0]
  for at in 1..walk.size {
    walked.push(walked[at - 1] + (walk[at] - walk[at - 1]).abs())
  }

  parts = if gap == 0 { 1 } else { walked[walk.size - 1] }
  offsets = List.filled_by(walk.size, at => (walk[at] - start) * parts - gap * walked[at])
  Track { start, offsets, parts }
}

fn Track.nearest_tick(self, offset: Int) -> Int { @start + (offset + @parts / 2).floor_div(@parts) }

// A walk that ends where it began. It begins where the measured one does.
pub type Closed { east_west: Track, north_south: Track }

pub fn Closed.of(walk: [Point]) -> Closed {
  Closed {
    east_west: Track.of(walk.map(point => point.x)),
    north_south: Track.of(walk.map(point => point.y)),
  }
}

pub fn Closed.points(self) -> List<Point> {
  List.filled_by(@east_west.offsets.size, at => @nearest_point(@exact_point(at)))
}

// Returns a point of the walk in the units that `in_ticks` and `strip_in_ticks` take.
pub fn Closed.exact_point(self, at: Size) -> Point {
  Point { x: @east_west.offsets[at], y: @north_south.offsets[at] }
}

pub fn Closed.in_ticks(self, exact: Rect) -> Rect {
  Rect {
    left: @east_west.nearest_tick(exact.left),
    top: @north_south.nearest_tick(exact.top),
    right: @east_west.nearest_tick(exact.right),
    bottom: @north_south.nearest_tick(exact.bottom),
  }
}

// Leaves out a strip that has no height once it's rounded.
pub fn Closed.strip_in_ticks(self, exact: Strip) -> Strip? {
  (top, bottom) = (@north_south.nearest_tick(exact.top), @north_south.nearest_tick(exact.bottom))
  if top == bottom { return none }
  Strip { top, bottom, left: @edge_in_ticks(exact.left), right: @edge_in_ticks(exact.right) }
}

fn Closed.edge_in_ticks(self, exact: Edge) -> Edge {
  Edge { top: @nearest_point(exact.top), bottom: @nearest_point(exact.bottom) }
}

fn Closed.nearest_point(self, exact: Point) -> Point {
  Point { x: @east_west.nearest_tick(exact.x), y: @north_south.nearest_tick(exact.y) }
}

// Returns the area that it goes around, in whole square ticks. Its walls mustn't cross.
pub fn Closed.area(self) -> Int {
  var twice = i128(0)
  for at in 1..@east_west.offsets.size {
    (from, to) = (@exact_point(at - 1), @exact_point(at))
    twice += (i128(from.x) + to.x) * (to.y - from.y)
  }

  Int(twice.abs() / 2 / @east_west.parts / @north_south.parts)
}
