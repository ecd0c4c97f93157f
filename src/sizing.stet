// Gives an overlap or a space its size, unless its rooms may not lie as they're drawn.
import ./floor
import ./geometry { Rect }
import ./plan { Overlap, Plan, thickest_wall_cm }
import ./spaces { Space }
import ./strips { Extent }

// It's rough if a floor that gives it its size is. If it's unsure, it may not be there at all.
pub type Sizing = sure(Extent, is_rough: Bool) | unsure(Cause)

pub type Cause = missing_length | wide_gap(room: Size)

pub fn of_overlap(shown: Plan, overlap: Overlap) -> Sizing {
  rooms = [overlap.rooms.0, overlap.rooms.1]
  if why_unsure(shown, rooms) is some(cause) { return :unsure(cause) }
  :sure(strips.measure(overlap.patches), is_any_rough(shown, rooms))
}

pub fn of_space(shown: Plan, space: Space) -> Sizing {
  if could_change(shown, space) { return :unsure(:missing_length) }
  rooms = rooms_around(shown, space)
  if why_unsure(shown, rooms) is some(cause) { return :unsure(cause) }
  :sure(Extent.of(space.rects), is_any_rough(shown, rooms))
}

fn is_any_rough(shown: Plan, rooms: [Size]) -> Bool {
  rooms.any(room => shown.floor(room)?.is_rough == some(true))
}

// Says why these rooms, which have floors, may not lie as they're drawn.
fn why_unsure(shown: Plan, rooms: [Size]) -> Cause? {
  laid_out = shown.layout.rooms
  if rooms.any(room => laid_out[room].anchors != laid_out[rooms[0]].anchors) {
    return :missing_length
  }

  way = rooms.flat_map(room => shown.paced.way_between(rooms[0], room))
  if way.first_where(room => laid_out[room].has_wide_gap(shown.paced.units)) is some(open) {
    return :wide_gap(open)
  }

  // A length between them may be missing, and only drawn as a ring through such a gap has it.
  anchors = shown.layout.firm_anchors
  if rooms.any(room => anchors[room] != anchors[rooms[0]]) { :missing_length } else { none }
}

fn surroundings(shown: Plan, space: Space) -> Rect {
  Rect.enclosing(space.rects).grown(shown.paced.units.about_cm(thickest_wall_cm))
}

// Says whether a room that's drawn at a guess, or its measured wall, could really be in a space or
// beside it. It could be anywhere in a direction in which it isn't anchored as the space is.
fn could_change(shown: Plan, space: Space) -> Bool {
  (anchors, nearby) = (shown.layout.rooms[space.between.0].anchors, surroundings(shown, space))
  for index, room in shown.layout.rooms {
    if room.anchors == anchors { continue }
    drawn = room_with_walls(shown, index)
    if (room.anchors.east_west != anchors.east_west
          or (drawn.left < nearby.right and nearby.left < drawn.right))
        and (room.anchors.north_south != anchors.north_south
          or (drawn.top < nearby.bottom and nearby.top < drawn.bottom)) {
      return true
    }
  }

  false
}

// Returns where a room is drawn, and as much more as a measured wall of its own is over the usual
// limit.
fn room_with_walls(shown: Plan, room: Size) -> Rect {
  var extra = 0
  for index, doorway in shown.paced.doorways {
    if room != doorway.from.room and room != doorway.to.room { continue }
    typed = shown.paced.depth_ticks(index) else continue
    extra = max(extra, typed - shown.paced.units.about_cm(thickest_wall_cm))
  }

  Rect.around(shown.layout.rooms[room].points).grown(extra)
}

// Returns the rooms that give a space its size.
fn rooms_around(shown: Plan, space: Space) -> List<Size> {
  nearby = surroundings(shown, space)
  var rooms = copy space.flanking
  for room in 0..shown.layout.rooms.size {
    if shown.floor(room) is some(found) and not floor.overlap(found.rects, [nearby]).is_empty() {
      rooms.push_unique(room)
    }
  }

  rooms
}
