// What it means for a plan to have just the overlaps that its floors do.
part of plan

spec fn is_on_floor(laid_out: Layout, room: Int, point: Point) -> Bool {
  laid_out.rooms.get(room) is some(found)
    and found.shape is :known(inside)
    and strips.covers(inside.strips, point)
}

spec fn has_all_overlaps(laid_out: Layout, overlaps: [Overlap]) -> Bool {
  (every room in 0..laid_out.rooms.size { has_overlaps_before(laid_out, overlaps, room, room) })
    and every overlap in overlaps { is_real(laid_out, overlap) }
}

// Says whether there's an overlap for each of the first rooms that shares a point with this one.
spec fn has_overlaps_before(laid_out: Layout, overlaps: [Overlap], room: Int, count: Int) -> Bool {
  every other in 0..count {
    every point: Point {
      if is_on_floor(laid_out, other, point) and is_on_floor(laid_out, room, point) {
        any overlap in overlaps { overlap.rooms.0 == other and overlap.rooms.1 == room }
      }
    }
  }
}

// Says whether an overlap is of two rooms, and has some area, which is just the floor that both
// have.
spec fn is_real(laid_out: Layout, overlap: Overlap) -> Bool {
  overlap.rooms.0 < overlap.rooms.1
    and (any patch in overlap.patches { patch.is_open() })
    and every point: Point {
      strips.patches_cover(overlap.patches, point)
        == (is_on_floor(laid_out, overlap.rooms.0, point)
          and is_on_floor(laid_out, overlap.rooms.1, point))
    }
}
