// Places the rooms by their walks as they were measured, and finds how far out each door then is.
// The solver guesses at the lengths that don't follow, so none that's shown comes from here.
part tracing

import ./closing { Gap }
import ./cluster { Mark, Meeting, Solution, Unknown }
import ./directions { Both, both }
import ./geometry { Point }
import ./heading { Heading }
import ./lengths { leg_length, slant_reaches, wall_depth }
import ./mismatches { Routing, Sides, Verdict }
import ./routes { Routes }
import ./shapes { Corners }
import ./solver
import ./survey { Part, Room, Spot, Survey }
import ./tape

// A value for each end of a door, in the order that the room which it leads to walks them.
pub data Ends<T> { first: T, last: T }

pub fn Ends.any(self, passes: fn(T) -> Bool) -> Bool { passes(@first) or passes(@last) }

// How far one end of a door is past where it should be, in one direction. Unless it's measured, a
// missing length comes into it, and this is the least that it can be.
pub data Miss { ticks: Int, is_measured: Bool }

// In each direction, rooms with the same anchor are certain to lie as they're drawn. Between any
// others there's a missing length. A room has none if a missing length could change its outline.
pub type Anchors = Both<Size?>

pub type Placement { traced: Traced, solution: Solution, spared: Set<Size>, tape_error: Int }

pub fn Placement.of(paced: Survey, routing: Routing, verdicts: Map<Size, Verdict>) -> Placement {
  traced = Traced.of(paced, routing, verdicts)
  Placement {
    solution: solver.solve(traced.unknowns, traced.meetings),
    traced,
    spared: routes.spared_rooms(paced, routing.routes),
    tape_error: tape.error(paced.units),
  }
}

// Returns where each of a room's legs starts, and then where the last one ends.
pub fn Placement.points(self, room: Size) -> List<Point> {
  @traced.walks[room].map(place => Point {
    x: @solution.sketch(place.east_west),
    y: @solution.sketch(place.north_south),
  })
}

pub fn Placement.corners(self, room: Size) -> Corners {
  if not @traced.shapeless.has(room) {
    :certain
  } else if @spared.has(room) {
    :spared
  } else {
    :unknown
  }
}

pub fn Placement.anchors(self, paced: Survey, room: Size, has_floor: Bool) -> Anchors {
  find_anchors(@solution, paced.rooms[room], @traced.walks[room], has_floor)
}

// Returns the anchors that each room would have if these doorways weren't joined.
pub fn Placement.anchors_without(
  self,
  paced: Survey,
  doorways: [Size],
  has_floor: [Bool],
) -> List<Anchors> {
  dropped = Set.of(doorways.flat_map(doorway => {
    Ends { first, last } = @traced.linings[doorway]
    [first.east_west, first.north_south, last.east_west, last.north_south]
  }))

  var meetings = List<Meeting>()
  for index, meeting in @traced.meetings {
    if not dropped.has(index) { meetings.push(meeting) }
  }

  solution = solver.solve(@traced.unknowns, meetings)
  List.filled_by(
    paced.rooms.size,
    room => find_anchors(solution, paced.rooms[room], @traced.walks[room], has_floor[room]),
  )
}

fn find_anchors(solution: Solution, room: Room, walk: [Place], has_floor: Bool) -> Anchors {
  // A floor's shape is known, so any one of its corners places it.
  corners = room.corners()
  outline = if has_floor { walk[corners[0]..corners[0] + 1] } else { walk }
  both(is_east_west => common_anchor(solution, outline.map(place => place.along(is_east_west))))
}

fn common_anchor(solution: Solution, marks: [Mark]) -> Size? {
  anchor = solution.pins[marks[0].anchor].anchor
  if marks.all(mark => solution.pins[mark.anchor].anchor == anchor) { anchor } else { none }
}

pub fn Placement.door_gaps(self, doorway: Size) -> Ends<Gap?> {
  lining = @traced.linings[doorway]
  Ends { first: @gap(lining.first), last: @gap(lining.last) }
}

pub fn Placement.door_misses(self, doorway: Size, is_east_west: Bool) -> Ends<Miss> {
  lining = @traced.linings[doorway]
  Ends {
    first: @miss(lining.first.along(is_east_west)),
    last: @miss(lining.last.along(is_east_west)),
  }
}

fn Placement.gap(self, meetings: Both<Size>) -> Gap? {
  (east, south) = (@miss(meetings.east_west), @miss(meetings.north_south))
  if east.ticks == 0 and south.ticks == 0 { return none }
  Gap {
    east: east.ticks,
    south: south.ticks,
    is_exact: [east, south].all(miss => miss.ticks == 0 or miss.is_measured),
  }
}

fn Placement.miss(self, index: Size) -> Miss {
  (meeting, in_turn) = (@traced.meetings[index], @solution.misses_in_turn[index])

  // A meeting that misses isn't made, which leaves its missing lengths free to take up the mistakes
  // of later ones. So a miss that looks like the tape's error may have grown by the end.
  Miss {
    ticks: if in_turn.abs() <= @tape_error { @solution.misses_at_end[index] } else { in_turn },
    is_measured: meeting.start.anchor == meeting.end.anchor,
  }
}
