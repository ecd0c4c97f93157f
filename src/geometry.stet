// Points and rectangles, in ticks. x grows to the east, and y to the south.

pub data Point { x: Int, y: Int }

// Returns the step from this point to that one.
pub fn Point.to(self, other: Point) -> Point { Point { x: other.x - @x, y: other.y - @y } }

// Says whether two steps head exactly opposite ways.
pub fn Point.is_opposite(self, other: Point) -> Bool {
  @x * other.y == @y * other.x and @x * other.x + @y * other.y < 0
}

// It includes its left and top edges, but not the others, so rectangles that touch don't overlap.
pub data Rect { left: Int, top: Int, right: Int, bottom: Int }

pub fn Rect.width(self) -> Int { @right - @left }

pub fn Rect.height(self) -> Int { @bottom - @top }

pub fn Rect.has(self, point: Point) -> Bool {
  @left <= point.x < @right and @top <= point.y < @bottom
}

pub fn Rect.center(self) -> Point { Point { x: @left + @width() / 2, y: @top + @height() / 2 } }

pub fn Rect.grown(self, by: Int) -> Rect {
  Rect { left: @left - by, top: @top - by, right: @right + by, bottom: @bottom + by }
}

pub fn Rect.around(points: [Point]) -> Rect {
  var rect = Rect { left: points[0].x, top: points[0].y, right: points[0].x, bottom: points[0].y }
  for point in points {
    rect = Rect {
      left: min(rect.left, point.x),
      top: min(rect.top, point.y),
      right: max(rect.right, point.x),
      bottom: max(rect.bottom, point.y),
    }
  }

  rect
}

pub fn Rect.enclosing(rects: [Rect]) -> Rect {
  var corners = List<Point>()
  for rect in rects {
    corners.push(Point { x: rect.left, y: rect.top })
    corners.push(Point { x: rect.right, y: rect.bottom })
  }

  Rect.around(corners)
}

// The rectangles mustn't overlap.
pub fn total_area(rects: [Rect]) -> Int { rects.sum(rect => rect.width() * rect.height()) }

// Says whether the true root is within a half of this one.
pub spec fn is_nearest_root(root: Int, square: Int) -> Bool {
  root >= 0 and square <= root * root + root and (root == 0 or root * root - root < square)
}

// Returns a square root, to the nearest whole number.
pub fn nearest_root(square: Int) -> Int {
  require square >= 0

  claim is_nearest_root(result, square)

  root = square.isqrt()
  if square - root * root > root { root + 1 } else { root }
}

// Returns the length of a slant that has these reaches.
pub fn diagonal(east: Int, south: Int) -> Int { nearest_root(east * east + south * south) }

// Returns the values in order, without repeats.
pub fn distinct(take values: List<Int>) -> List<Int> {
  values.sort()
  values.dedup()
  values
}
