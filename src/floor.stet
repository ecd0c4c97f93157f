// The floor inside a room's walls, as rectangles that don't overlap.
import ./geometry { Point, Rect, distinct }

// A north-south wall, and whether it's walked southward (1) or northward (-1).
data Upright { x: Int, top: Int, bottom: Int, sense: Int }

// Returns the floor inside these corners, or none if the walls cross or enclose nothing.
//
// The outline is cut into east-west strips. Going along a strip, the walls' senses add up to the
// number of times that the walk goes around that point, which is only ever 0 or 1 in a real room.
pub fn inside(corners: [Point]) -> List<Rect>? {
  uprights = find_uprights(corners)
  levels = distinct(corners.map(corner => corner.y))
  var rects = List<Rect>(), windings = Set<Int>()
  for level in 1..levels.size {
    (top, bottom) = (levels[level - 1], levels[level])
    var winding = 0, left = 0
    for upright in uprights {
      if upright.top > top or upright.bottom < bottom { continue }
      if winding != 0 and upright.x > left {
        rects.push(Rect { left, top, right: upright.x, bottom })
        windings.add(winding)
      }

      winding += upright.sense
      left = upright.x
    }
  }

  if windings.size == 1 and windings.all(winding => winding.abs() == 1) { rects } else { none }
}

// Returns them from west to east.
fn find_uprights(corners: [Point]) -> List<Upright> {
  var uprights = List<Upright>()
  for index, from in corners {
    to = corners[(index + 1) % corners.size]
    if from.y == to.y { continue }
    uprights.push(Upright {
      x: from.x,
      top: min(from.y, to.y),
      bottom: max(from.y, to.y),
      sense: (to.y - from.y).sign(),
    })
  }

  uprights.sorted_by(upright => upright.x)
}

pub spec fn covers(rects: [Rect], point: Point) -> Bool {
  any rect in rects { rect.has(point) }
}

// Returns the floor that two rooms both have.
pub fn overlap(one: [Rect], other: [Rect]) -> List<Rect> {
  claim every point: Point {
    covers(result, point) == (covers(one, point) and covers(other, point))
  }

  claim every rect in result { rect.left < rect.right and rect.top < rect.bottom }

  var both = List<Rect>()
  for window in one { both.append(clip(other, window)) }

  both
}

fn clip(rects: [Rect], window: Rect) -> List<Rect> {
  claim every point: Point {
    covers(result, point) == (window.has(point) and covers(rects, point))
  }

  claim every rect in result { rect.left < rect.right and rect.top < rect.bottom }

  var clipped = List<Rect>()
  for rect in rects {
    common = Rect {
      left: max(rect.left, window.left),
      top: max(rect.top, window.top),
      right: min(rect.right, window.right),
      bottom: min(rect.bottom, window.bottom),
    }

    if common.left < common.right and common.top < common.bottom { clipped.push(common) }
  }

  clipped
}
