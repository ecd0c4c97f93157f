// Which points are in a strip or a patch.
part of strips

// Is more than zero if the point is east of the edge's line, and zero if it's on it.
spec fn Edge.side_of(self, point: Point) -> Int { point.x * @height() - @crossing(point.y) }

spec fn Edge.height(self) -> Int { @bottom.y - @top.y }

// Returns how far east it crosses that level, times its height.
spec fn Edge.crossing(self, y: Int) -> Int { @top.x * (@bottom.y - y) + @bottom.x * (y - @top.y) }

// Is more than zero if `right` is east of `left` at that level.
spec fn lead(left: Edge, right: Edge, y: Int) -> Int {
  right.crossing(y) * left.height() - left.crossing(y) * right.height()
}

spec fn Strip.has(self, point: Point) -> Bool {
  @top <= point.y < @bottom and @left.side_of(point) >= 0 and @right.side_of(point) < 0
}

pub spec fn covers(strips: [Strip], point: Point) -> Bool {
  any strip in strips { strip.has(point) }
}

pub spec fn patches_cover(patches: [Patch], point: Point) -> Bool {
  any patch in patches { patch.one.has(point) and patch.other.has(point) }
}

// Says whether it has some height, in which each left edge is somewhere west of each right one.
pub spec fn Patch.is_open(self) -> Bool {
  (top, bottom) = (max(@one.top, @other.top), min(@one.bottom, @other.bottom))
  top < bottom
    and are_apart(@one.left, @one.right, top, bottom)
    and are_apart(@one.left, @other.right, top, bottom)
    and are_apart(@other.left, @one.right, top, bottom)
    and are_apart(@other.left, @other.right, top, bottom)
}

spec fn are_apart(left: Edge, right: Edge, top: Int, bottom: Int) -> Bool {
  lead(left, right, top) > 0 or lead(left, right, bottom) > 0
}
