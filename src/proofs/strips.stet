// Which points are in a strip or a patch.
part of strips

// Is more than zero if the point is east of the edge's line, and zero if it's on it.
spec fn Edge.side_of(self, point: Point) -> Int { point.x * @height() - @crossing(point.y) }

spec fn Edge.height(self) -> Int { @bottom.y - @top.y }

// Returns how far east it crosses that level, times its height.
spec fn Edge.crossing(self, y: Int) -> Int { @top.x * (@bottom.y - y) + @bottom.x * (y - @top.y) }

// Is more than zero if `right` is east of `left` at that level.
spec fn lead(left: Edge, right: Edge, y: Int) -> Int {
  right.crossing(y) * left.height() - left.crossing(y) * right.height()
}

spec fn Strip.has(self, point: Point) -> Bool {
  @top <= point.y < @bottom and @left.side_of(point) >= 0 and @right.side_of(point) < 0
}

pub spec fn covers(strips: [Strip], point: Point) -> Bool {
  any strip in strips { strip.has(point) }
}

pub spec fn patches_cover(patches: [Patch], point: Point) -> Bool {
  any patch in patches { patch.one.has(point) and patch.other.has(point) }
}

// Says whether it has some height, in which each left edge is somewhere west of each right one.
pub spec fn Patch.is_open(self) -> Bool {
  (top, bottom) = (max(@one.top, @other.top), min(@one.bottom, @other.bottom))
  top < bottom
    and are_apart(@one.left, @one.right, top, bottom)
    and are_apart(@one.left, @other.right, top, bottom)
    and are_apart(@other.left, @one.right, top, bottom)
    and are_apart(@other.left, @other.right, top, bottom)
}

spec fn are_apart(left: Edge, right: Edge, top: Int, bottom: Int) -> Bool {
  lead(left, right, top) > 0 or lead(left, right, bottom) > 0
}

proof fn upright_lead(left: Edge, right: Edge, y: Int) {
  require left.top.x == left.bottom.x and right.top.x == right.bottom.x

  claim (lead(left, right, y) > 0) == (left.top.x < right.top.x)

  prove lead(left, right, y) == (right.top.x - left.top.x) * (left.height() * right.height())
}

// Rounding down doesn't change whether a number is less than a whole one.
proof fn floored_lead(left: Edge, right: Edge, y: Int, floored: Int) {
  require floored * left.height()
    <= left.crossing(y) * right.height()
    < (floored + 1) * left.height()

  claim (lead(left, right, y) > 0) == (floored < right.crossing(y))
}

// Two edges that have a point between them are apart at one end of any levels that it's between.
proof fn apart_around(left: Edge, right: Edge, top: Int, bottom: Int, point: Point) {
  require top <= point.y < bottom and left.side_of(point) >= 0 and right.side_of(point) < 0

  claim are_apart(left, right, top, bottom)

  prove left.side_of(point) * right.height() >= 0 and right.side_of(point) * left.height() < 0
  prove lead(left, right, point.y)
    == left.side_of(point) * right.height() - right.side_of(point) * left.height()
  prove lead(left, right, point.y) * (bottom - top)
    == lead(left, right, top) * (bottom - point.y) + lead(left, right, bottom) * (point.y - top)
}

proof fn holds_point(patch: Patch, point: Point) {
  claim if patch.one.has(point) and patch.other.has(point) { patch.is_open() }

  if patch.one.has(point) and patch.other.has(point) {
    (top, bottom) = (max(patch.one.top, patch.other.top), min(patch.one.bottom, patch.other.bottom))
    apart_around(patch.one.left, patch.one.right, top, bottom, point)
    apart_around(patch.one.left, patch.other.right, top, bottom, point)
    apart_around(patch.other.left, patch.one.right, top, bottom, point)
    apart_around(patch.other.left, patch.other.right, top, bottom, point)
  }
}
