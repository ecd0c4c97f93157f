// The floor inside a room's walls, as strips that don't overlap.
import ./geometry { Point, Rect, distinct }
import ./strips { Edge, Strip }

// A wall that doesn't run east and west, and whether it's walked southward (1) or northward (-1).
data Side { edge: Edge, sense: Int }

// Returns the floor inside these corners, or none if the walls cross or enclose nothing.
//
// The outline is cut into east-west strips. Going along a strip, the walls' senses add up to the
// number of times that the walk goes around that point, which is only ever 0 or 1 in a real room.
pub fn inside(corners: [Point]) -> List<Strip>? {
  sides = find_sides(corners)
  levels = distinct(corners.map(corner => corner.y))
  var found = List<Strip>(), windings = Set<Int>()
  for level in 1..levels.size {
    (top, bottom) = (levels[level - 1], levels[level])
    var crossing = sides.filter(side => side.edge.top.y <= top and bottom <= side.edge.bottom.y)
    crossing.sort_with((one, other) => comes_first(one.edge, other.edge, top, bottom))
    var winding = 0
    for at in 1..crossing.size {
      (left, right) = (crossing[at - 1].edge, crossing[at].edge)
      if right.is_west_of(left, bottom) { return none }
      winding += crossing[at - 1].sense
      if winding != 0 and comes_first(left, right, top, bottom) {
        found.push(Strip { top, bottom, left, right })
        windings.add(winding)
      }
    }
  }

  if windings.size == 1 and windings.all(winding => winding.abs() == 1) { found } else { none }
}

// Orders edges from west to east at a strip's top, and those that meet there at its bottom.
fn comes_first(one: Edge, other: Edge, top: Int, bottom: Int) -> Bool {
  one.is_west_of(other, top) or (not other.is_west_of(one, top) and one.is_west_of(other, bottom))
}

// Returns them roughly from west to east, so that a strip has little left to sort.
fn find_sides(corners: [Point]) -> List<Side> {
  var sides = List<Side>()
  for index, from in corners {
    to = corners[(index + 1) % corners.size]
    if from.y < to.y {
      sides.push(Side { edge: Edge { top: from, bottom: to }, sense: 1 })
    }

    if from.y > to.y {
      sides.push(Side { edge: Edge { top: to, bottom: from }, sense: -1 })
    }
  }

  sides.sorted_by(side => side.edge.top.x)
}

// Returns rectangles that cover a floor, and the whole rectangle of which each slant is the
// diagonal. Those may overlap.
pub fn filled_out(floor: [Strip]) -> List<Rect> {
  var rects = Set<Rect>()
  for strip in floor {
    (west, east) = (box_of(strip.left), box_of(strip.right))
    rects.add(Rect { left: west.left, top: strip.top, right: east.right, bottom: strip.bottom })
    if not strip.left.is_upright() { rects.add(west) }
    if not strip.right.is_upright() { rects.add(east) }
  }

  rects.keys()
}

fn box_of(edge: Edge) -> Rect { Rect.around([edge.top, edge.bottom]) }

pub spec fn covers(rects: [Rect], point: Point) -> Bool {
  any rect in rects { rect.has(point) }
}

// Returns what two sets of rectangles both cover.
pub fn overlap(one: [Rect], other: [Rect]) -> List<Rect> {
  claim every point: Point {
    covers(result, point) == (covers(one, point) and covers(other, point))
  }

  claim every rect in result { rect.left < rect.right and rect.top < rect.bottom }

  var both = List<Rect>()
  for window in one { both.append(clip(other, window)) }

  both
}

fn clip(rects: [Rect], window: Rect) -> List<Rect> {
  claim every point: Point {
    covers(result, point) == (window.has(point) and covers(rects, point))
  }

  claim every rect in result { rect.left < rect.right and rect.top < rect.bottom }

  var clipped = List<Rect>()
  for rect in rects {
    common = Rect {
      left: max(rect.left, window.left),
      top: max(rect.top, window.top),
      right: min(rect.right, window.right),
      bottom: min(rect.bottom, window.bottom),
    }

    if common.left < common.right and common.top < common.bottom { clipped.push(common) }
  }

  clipped
}
