// Pieces of floor whose east and west edges may slant, and what two floors have in common.
part proofs/strips

import ./geometry { Point, Rect, total_area }

// The line of a wall that runs north and south, or slants.
pub data Edge { top: Point, bottom: Point } where top.y < bottom.y

pub fn Edge.is_upright(self) -> Bool { @top.x == @bottom.x }

fn Edge.rise(self) -> Int { @bottom.y - @top.y }

// Returns how far east it is at that level, times its rise to keep that whole.
fn Edge.scaled_x(self, y: Int) -> i128 {
  i128(@top.x) * (@bottom.y - y) + i128(@bottom.x) * (y - @top.y)
}

// This is exact, so walls that lie along each other are never said to cross or overlap.
pub fn Edge.is_west_of(self, other: Edge, y: Int) -> Bool {
  claim result == (lead(self, other, y) > 0)

  if @is_upright() and other.is_upright() {
    proof upright_lead(self, other, y)
    return @top.x < other.top.x
  }

  own = @scaled_x(y).mul_div(other.rise(), @rise(), :floor) else panic("a wall isn't that long")
  proof floored_lead(self, other, y, own)
  own < other.scaled_x(y)
}

// Returns how far east of `origin` it is at that level.
fn Edge.x_at(self, y: Int, origin: Int) -> F64 {
  F64(@top.x - origin) + F64(@bottom.x - @top.x) * F64(y - @top.y) / F64(@rise())
}

fn nearest(number: F64) -> Int { number.round().to_int() else panic("a house isn't that big") }

// The floor between two edges. Like a Rect, it includes its left and top, but not its other sides.
pub data Strip { top: Int, bottom: Int, left: Edge, right: Edge }

// Returns its west and east ends at that level, to the nearest tick.
pub fn Strip.ends_at(self, y: Int) -> (Int, Int) {
  (nearest(@left.x_at(y, 0)), nearest(@right.x_at(y, 0)))
}

// Returns a rectangle that's as tall as it is, and as wide as its middle.
pub fn Strip.squared(self) -> Rect {
  (left, right) = @ends_at(@top + (@bottom - @top) / 2)
  Rect { left, top: @top, right, bottom: @bottom }
}

// The floor that's in both of two strips.
pub data Patch { one: Strip, other: Strip }

pub fn Patch.top(self) -> Int { max(@one.top, @other.top) }

pub fn Patch.bottom(self) -> Int { min(@one.bottom, @other.bottom) }

// Returns it as a rectangle, if none of its edges slants.
pub fn Patch.as_rect(self) -> Rect? {
  if not [@one.left, @one.right, @other.left, @other.right].all(edge => edge.is_upright()) {
    return none
  }

  (left, right) =
    (max(@one.left.top.x, @other.left.top.x), min(@one.right.top.x, @other.right.top.x))
  Rect { left, top: @top(), right, bottom: @bottom() }
}

// Edges are straight, so one that's west of another anywhere is so at the top or at the bottom.
fn Patch.is_between(self, left: Edge, right: Edge) -> Bool {
  claim result == are_apart(left, right, @top(), @bottom())

  left.is_west_of(right, @top()) or left.is_west_of(right, @bottom())
}

fn Patch.has_area(self) -> Bool {
  claim result == @is_open()
  claim every point: Point {
    if @one.has(point) and @other.has(point) { result }
  } by {
    holds_point(self, point)
  }

  @top() < @bottom()
    and @is_between(@one.left, @other.right)
    and @is_between(@other.left, @one.right)
    and @is_between(@one.left, @one.right)
    and @is_between(@other.left, @other.right)
}

// Returns the floor that two rooms both have.
pub fn overlap(one: [Strip], other: [Strip]) -> List<Patch> {
  claim every point: Point {
    patches_cover(result, point) == (covers(one, point) and covers(other, point))
  }

  claim every patch in result { patch.is_open() }

  var both = List<Patch>()
  for window in one { both.append(clip(other, window)) }

  both
}

fn clip(strips: [Strip], window: Strip) -> List<Patch> {
  claim every point: Point {
    patches_cover(result, point) == (window.has(point) and covers(strips, point))
  }

  claim every patch in result { patch.is_open() }

  var clipped = List<Patch>()
  for strip in strips {
    patch = Patch { one: window, other: strip }
    if patch.has_area() { clipped.push(patch) }
  }

  clipped
}

// An area, and the size of the rectangle around it.
pub data Extent { area: Int, width: Int, height: Int }

// The rectangles mustn't overlap.
pub fn Extent.of(rects: [Rect]) -> Extent {
  around = Rect.enclosing(rects)
  Extent { area: total_area(rects), width: around.width(), height: around.height() }
}

// The line across a patch at one level.
data Chord { y: F64, left: F64, right: F64 }

// Returns its chords at its top, its bottom and wherever two edges cross. Between those, its sides
// are straight.
fn Patch.chords(self, origin: Point) -> List<Chord> {
  (top, bottom) = (@top(), @bottom())
  ends = [@one.left, @other.left, @one.right, @other.right].map(
    edge => (edge.x_at(top, origin.x), edge.x_at(bottom, origin.x))
  )
  var parts: List<F64> = [0.0, 1.0]
  for index, one in ends {
    for other in ends[..index] {
      (above, below) = (one.0 - other.0, one.1 - other.1)
      if above * below < 0.0 { parts.push(above / (above - below)) }
    }
  }

  parts.sorted_by(part => part).map(part => {
    xs = ends.map(((first, last)) => first + (last - first) * part)
    Chord {
      y: F64(top - origin.y) + F64(bottom - top) * part,
      left: max(xs[0], xs[1]),
      right: min(xs[2], xs[3]),
    }
  })
}

// Edges can cross between ticks, so this works in floats and rounds once. It measures from the
// patches' own corner and adds up in order of size, so that even that doesn't depend on the walk.
pub fn measure(patches: [Patch]) -> Extent {
  rects = patches.filter_map(patch => patch.as_rect())
  if rects.size == patches.size { return Extent.of(rects) }
  around = Rect.around(patches.flat_map(patch => [patch.one.left.top, patch.other.left.top]))
  var areas = List<F64>(), sides = List<Chord>()
  for patch in patches {
    chords = patch.chords(Point { x: around.left, y: around.top })
    for at in 1..chords.size {
      (upper, lower) = (chords[at - 1], chords[at])
      width = (upper.right - upper.left + (lower.right - lower.left)) / 2.0
      if width <= 0.0 { continue }
      areas.push(width * (lower.y - upper.y))
      sides.extend([upper, lower])
    }
  }

  Extent {
    area: nearest(areas.sorted_by(area => area).sum()),
    width: spread(sides.flat_map(chord => [chord.left, chord.right])),
    height: spread(sides.map(chord => chord.y)),
  }
}

fn spread(values: [F64]) -> Int {
  sorted = values.sorted_by(value => value)
  if sorted.is_empty() { 0 } else { nearest(sorted[sorted.size - 1] - sorted[0]) }
}
