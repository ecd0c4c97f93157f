// Works out from a survey where everything is, which missing lengths follow, and what doesn't meet.
// Lengths come only from routes. The rooms are then placed by the walks as they were measured.
part proofs/layout

import ./closing { Gap, Stride }
import ./cluster { Mark, Meeting, Solution, Unknown }
import ./directions { Both, both }
import ./geometry { Point, Rect }
import ./heading { Heading }
import ./lengths {
  Length, Reaches, leg_length, shows_depth, shows_lengths, slant_reaches, wall_depth,
}
import ./mismatches { Mismatch, Routing, Sides, Verdict }
import ./network { Network }
import ./routes { Obstacle, Routes }
import ./shapes { Corners, Shape, find_shape, never_turns_back }
import ./solver
import ./strips { Strip }
import ./survey { Blank, Doorway, Leg, Part, Room, Spot, Survey }
import ./tape
import ./units { Units }

pub data RoomLayout {
  // Where each leg starts, and then where the last one ends. Missing lengths are guessed.
  points: List<Point>,
  lengths: List<Length>,
  // These are none for a leg that doesn't slant.
  reaches: List<Reaches?>,
  // How far past its start a finished walk ends, if it doesn't close.
  gap: Gap?,
  // The slants whose lengths disagree with their reaches. With any, it doesn't close either.
  mismatches: List<Mismatch>,
  // Some length is missing for want of a route through this room, which its gap or its slants bar.
  // Here and for a doorway, that includes a side that another room needs for its area.
  gap_holds_up_lengths: Bool,
  slants_hold_up_lengths: Bool,
  shape: Shape,
  anchors: Anchors,
}

// Returns its lengths and its slants' reaches.
pub fn RoomLayout.numbers(self) -> List<Length> {
  @lengths
    + @reaches.filter_map(reach => reach).flat_map(reach => [reach.east_west, reach.north_south])
}

pub fn RoomLayout.has_wide_gap(self, units: Units) -> Bool {
  (@gap is some(miss) and tape.is_wide(miss, units))
    or @mismatches.any(mismatch => mismatch.out > tape.small_gap(units))
}

// In each direction, rooms with the same anchor are certain to lie as they're drawn. Between any
// others there's a missing length. A room has none if a missing length could change its outline.
pub type Anchors = Both<Size?>

pub data DoorwayLayout {
  depth: Length,
  // How far the second door is from being opposite the first.
  gap: Gap?,
  // The same at the door's last end, which can be further out if its two sides differ in width.
  far_gap: Gap? = none,
  // Some length is missing for want of a route through here, because of its two widths.
  holds_up_lengths: Bool = false,
  // Some length is missing because routes disagree here, in a direction that either end is out.
  is_disputed: Bool = false,
}

pub data Layout {
  rooms: List<RoomLayout>,
  doorways: List<DoorwayLayout>,
  // What each room's anchors would be without the rings that go through a wide gap.
  firm_anchors: List<Anchors>,
  // The rooms that have a mismatch, and so are on no route.
  barred: List<Size>,
}

pub fn Layout.of(paced: Survey) -> Layout {
  claim result.rooms.size == paced.rooms.size and result.doorways.size == paced.doorways.size
  claim every index, room in result.rooms {
    room.lengths.size == paced.rooms[index].legs.size
      and shows_lengths(paced, result.barred, index, room.lengths, room.reaches)
  }

  claim every index, doorway in result.doorways {
    shows_depth(paced, result.barred, index, doorway.depth)
  }

  claim every index, room in result.rooms { shows_gap(paced, index, room) }
  claim every index, room in result.rooms { shows_agreement(paced, index, room) }
  claim every index, room in result.rooms {
    result.barred.has(index) == not room.mismatches.is_empty()
  }

  // A room whose walls double back has no floor, and so no area.
  claim every index, room in result.rooms {
    room.shape is not :known(_) or never_turns_back(paced.rooms[index].legs)
  }

  // Until a walk closes, some wall isn't where it's drawn, so there's no telling whether they
  // cross.
  claim every room in result.rooms {
    room.shape is not :crossed or (room.gap is none and room.mismatches.is_empty())
  }

  tracer = Tracer.of(paced)
  solution = solver.solve(tracer.unknowns, tracer.meetings)
  rooms = List.filled_by(paced.rooms.size, room => lay_out_room(paced, tracer, solution, room))
  firm_anchors = find_firm_anchors(paced, tracer, rooms)
  Layout {
    rooms,
    firm_anchors,
    barred: tracer.routing.barred,
    doorways: List.filled_by(
      paced.doorways.size,
      index => lay_out_doorway(paced, tracer, solution, rooms, index),
    ),
  }
}

// A point whose coordinates may depend on missing lengths.
data Place { x: Mark, y: Mark }

// A doorway's far side, as it's reached through the wall. `first` and `second` are the ends of the
// door there, in the order that its room walks them.
data Crossing { first: Place, second: Place }

// A survey's walks, restated as a question for the solver.
type Tracer {
  routing: Routing,
  verdicts: Map<Size, Verdict>,
  unknowns: List<Unknown> = [],
  meetings: List<Meeting> = [],
  walks: List<List<Place>> = [],
  crossings: Map<Size, Crossing> = Map(),
  // Where each doorway's two pairs of meetings begin.
  linings: List<Size> = [],
  // The finished rooms that have a corner whose place in the room doesn't follow.
  shapeless: Set<Size> = Set(),
  spared: Set<Size>,
  // What holds up lengths in each direction.
  obstacles: Both<Set<Obstacle>>,
}

table usual_cm(part: Part) -> Int {
  :wall   => 250
  :door   => 80
  :window => 100
}

const usual_depth_cm = 10
const usual_reach_cm = 60

fn Tracer.of(paced: Survey) -> Tracer {
  claim result.routing.is_of(paced) and result.is_checked(paced)

  (routing, verdicts) = mismatches.check(paced)
  spared = routes.spared_rooms(paced, routing.routes)
  obstacles = both(is_east_west => {
    routing.routes.along(is_east_west).obstacles(paced, routing.routes.along(not is_east_west))
  })

  var tracer = Tracer { routing, verdicts, spared, obstacles }
  for room in 0..paced.rooms.size { tracer.walk(paced, room) }

  // Rooms go first, so that a room's shape never depends on a mistake in another room.
  for index, room in paced.rooms {
    walk = tracer.walks[index]
    if room.is_finished {
      _ = tracer.meet(walk[0], walk[room.legs.size])
      if copy tracer.verdicts.get(index) is some(verdict) {
        tracer.fix_sides(index, room.corners(), verdict.sides)
      } else {
        tracer.fix_corners(index, room.corners())
      }
    }
  }

  for index, doorway in paced.doorways {
    crossing = if doorway.to.is_entrance() {
      tracer.crossings[index]
    } else {
      tracer.cross(paced, index)
    }

    tracer.linings.push(tracer.meet(crossing.first, tracer.walks[doorway.to.room][doorway.to.leg]))
    _ = tracer.meet(crossing.second, tracer.walks[doorway.to.room][doorway.to.leg + 1])
  }

  tracer
}

fn Tracer.has(self, obstacle: Obstacle) -> Bool {
  @obstacles.east_west.has(obstacle) or @obstacles.north_south.has(obstacle)
}

// Says whether a room holds up a length in a direction of its gap.
fn Tracer.blames_gap(self, room: Size, gap: Gap?) -> Bool {
  miss = gap else return false
  [true, false].any(
    is_east_west => miss.along(is_east_west) != 0 and @obstacles.along(is_east_west).has(:gap(room))
  )
}

fn Tracer.walk(edit self, paced: Survey, room: Size) {
  origin = Mark { anchor: 0, offset: 0 }
  var place = Place { x: origin, y: origin }
  if room > 0 {
    entrance = paced.doorway_at(Spot { room, leg: 0 }) else panic("a later room has an entrance")
    place = @cross(paced, entrance).first
  }

  var places: List<Place> = [place]
  for index, leg in paced.rooms[room].legs {
    spot = Spot { room, leg: index }
    if slant_reaches(paced, @routing, spot) is some(reach) {
      // A slant that has only its length is drawn at about 45 degrees.
      usual = paced.measured_ticks(spot).map(ticks => (7 * ticks).ceil_div(10))
        else paced.units.about_cm(usual_reach_cm)
      for is_east_west in [true, false] {
        ticks = reach.along(is_east_west).ticks(paced)
        place = @step(place, leg.heading_in(is_east_west), ticks, least: 1, usual)
      }
    } else {
      ticks = leg_length(paced, @routing, spot, none).ticks(paced)
      place =
        @step(place, leg.heading, ticks, least: 1, usual: paced.units.about_cm(usual_cm(leg.part)))
    }

    places.push(place)
  }

  @walks.push(places)
}

fn Tracer.cross(edit self, paced: Survey, index: Size) -> Crossing {
  doorway = paced.doorways[index]
  walk = @walks[doorway.from.room]
  (start, end) = (walk[doorway.from.leg], walk[doorway.from.leg + 1])
  is_same_way = paced.leg(doorway.from).heading == paced.leg(doorway.to).heading
  (before, beside) = if is_same_way { (start, end) } else { (end, start) }

  depth = wall_depth(paced, @routing, index).ticks(paced)
  first =
    @step(before, doorway.toward, depth, least: 0, usual: paced.units.about_cm(usual_depth_cm))
  second = if doorway.toward.is_horizontal() {
    Place { ..beside, x: first.x }
  } else {
    Place { ..beside, y: first.y }
  }

  crossing = Crossing { first, second }
  @crossings[index] = crossing
  crossing
}

fn Tracer.step(
  edit self,
  from: Place,
  heading: Heading,
  ticks: Int?,
  least: Int,
  usual: Int,
) -> Place {
  sign = heading.dx + heading.dy
  var mark = if heading.is_horizontal() { from.x } else { from.y }
  if ticks is some(length) {
    mark.offset += sign * length
  } else {
    @unknowns.push(Unknown { from: mark, is_rising: sign > 0, least, usual })
    mark = Mark { anchor: @unknowns.size, offset: 0 }
  }

  if heading.is_horizontal() { Place { ..from, x: mark } } else { Place { ..from, y: mark } }
}

// Holds a room's corners where they follow to be, even if the lengths between them don't follow.
fn Tracer.fix_corners(edit self, room: Size, corners: [Size]) {
  walk = copy @walks[room]
  (start, end, first) = (walk[0], walk[walk.size - 1], walk[corners[0]])
  for corner in corners {
    // In a direction with any missing length, only the routes can say where a corner is. The walk
    // may reach it by measured walls, but not if it had begun somewhere else.
    if start.x.anchor != end.x.anchor {
      @fix(
        room,
        first.x,
        walk[corner].x,
        @routing.routes.east_west.distance(room, corners[0], corner),
      )
    }

    if start.y.anchor != end.y.anchor {
      @fix(
        room,
        first.y,
        walk[corner].y,
        @routing.routes.north_south.distance(room, corners[0], corner),
      )
    }
  }
}

// Does the same for a room that no route goes through, by the sides that its slants were judged on.
fn Tracer.fix_sides(edit self, room: Size, corners: [Size], sides: Sides) {
  walk = copy @walks[room]
  (start, end) = (walk[0], walk[walk.size - 1])
  for at in 1..corners.size {
    (from, to) = (walk[corners[at - 1]], walk[corners[at]])
    if start.x.anchor != end.x.anchor { @fix(room, from.x, to.x, sides.east_west[at - 1]) }
    if start.y.anchor != end.y.anchor { @fix(room, from.y, to.y, sides.north_south[at - 1]) }
  }
}

fn Tracer.fix(edit self, room: Size, from: Mark, to: Mark, distance: Int?) {
  if distance is some(ticks) {
    @meetings.push(Meeting { start: Mark { ..from, offset: from.offset + ticks }, end: to })
  } else {
    @shapeless.add(room)
  }
}

fn Tracer.corners(self, room: Size) -> Corners {
  if not @shapeless.has(room) { :certain } else if @spared.has(room) { :spared } else { :unknown }
}

// Adds a meeting for x and one for y, and returns the first one's index.
fn Tracer.meet(edit self, start: Place, end: Place) -> Size {
  index = @meetings.size
  @meetings.push(Meeting { start: start.x, end: end.x })
  @meetings.push(Meeting { start: start.y, end: end.y })
  index
}

// Returns the gap that's left by the pair of meetings at that index.
fn Tracer.gap(self, solution: Solution, pair: Size, units: Units) -> Gap? {
  (east, south) = (miss_at(solution, pair, units), miss_at(solution, pair + 1, units))
  if east == 0 and south == 0 { return none }
  is_exact = [pair, pair + 1].all(index => solution.misses[index] == 0 or @is_measured(index))
  Gap { east, south, is_exact }
}

// A door that misses leaves its missing lengths free to take up another mistake. That mustn't pass
// for the tape's error.
fn miss_at(solution: Solution, meeting: Size, units: Units) -> Int {
  miss = solution.misses[meeting]
  if miss.abs() <= tape.error(units) { solution.full_misses[meeting] } else { miss }
}

// Says whether no missing length comes between a meeting's two marks.
fn Tracer.is_measured(self, meeting: Size) -> Bool {
  @meetings[meeting].start.anchor == @meetings[meeting].end.anchor
}

fn lay_out_room(paced: Survey, tracer: Tracer, solution: Solution, index: Size) -> RoomLayout {
  require index < paced.rooms.size

  claim result.lengths.size == paced.rooms[index].legs.size
  claim if tracer.routing.is_of(paced) {
    shows_lengths(paced, tracer.routing.barred, index, result.lengths, result.reaches)
  }

  claim shows_gap(paced, index, result)
  claim if tracer.is_checked(paced) {
    shows_agreement(paced, index, result)
      and tracer.routing.barred.has(index) == not result.mismatches.is_empty()
  }

  claim result.shape is not :crossed or (result.gap is none and result.mismatches.is_empty())
  claim result.shape is not :known(_) or never_turns_back(paced.rooms[index].legs)

  (room, walk) = (paced.rooms[index], tracer.walks[index])
  points = walk.map(place => Point { x: solution.sketch(place.x), y: solution.sketch(place.y) })
  reaches = List.filled_by(room.legs.size, leg => slant_reaches(paced, tracer.routing, Spot {
    room: index,
    leg,
  }))

  lengths = List.filled_by(
    room.legs.size,
    leg => leg_length(paced, tracer.routing, Spot { room: index, leg }, reaches[leg]),
  )
  strides = both(is_east_west => strides_along(paced, room.legs, lengths, reaches, is_east_west))
  gap = if room.is_finished {
    closing.find_gap(strides.east_west, strides.north_south)
  } else {
    none
  }

  mismatched = tracer.verdicts.get(index)?.mismatches else []
  shape = find_shape(room, points, reaches, tracer.corners(index), gap, mismatched, paced.units)
  anchors = find_anchors(solution, room, walk, shape)
  RoomLayout {
    points,
    lengths,
    reaches,
    gap,
    mismatches: mismatched,
    gap_holds_up_lengths: tracer.blames_gap(index, gap),
    slants_hold_up_lengths: not mismatched.is_empty() and tracer.has(:gap(index)),
    shape,
    anchors,
  }
}

fn strides_along(
  paced: Survey,
  legs: [Leg],
  lengths: [Length],
  reaches: [Reaches?],
  is_east_west: Bool,
) -> List<Stride> {
  require lengths.size == legs.size and reaches.size == legs.size

  claim result == strides_shown(paced, legs, lengths, reaches, is_east_west)

  List.filled_by(legs.size, leg => Stride {
    heading: legs[leg].heading_in(is_east_west),
    ticks: if reaches[leg] is some(reach) {
      reach.along(is_east_west).ticks(paced)
    } else {
      lengths[leg].ticks(paced)
    },
  })
}

fn find_anchors(solution: Solution, room: Room, walk: [Place], shape: Shape) -> Anchors {
  // A floor's shape is known, so any one of its corners places it.
  corners = room.corners()
  outline = if shape is :known(_) { walk[corners[0]..corners[0] + 1] } else { walk }
  Anchors {
    east_west: common_anchor(solution, outline.map(place => place.x)),
    north_south: common_anchor(solution, outline.map(place => place.y)),
  }
}

// A ring through a wide gap fills in no length, but it does decide how long one is drawn.
fn find_firm_anchors(paced: Survey, tracer: Tracer, rooms: [RoomLayout]) -> List<Anchors> {
  var meetings = copy tracer.meetings
  for index, doorway in reverse paced.doorways {
    if doorway.to.is_entrance() { continue }
    ring = paced.way_between(doorway.from.room, doorway.to.room)
    if ring.any(room => rooms[room].has_wide_gap(paced.units)) {
      meetings.remove_range(tracer.linings[index], tracer.linings[index] + 4)
    }
  }

  if meetings.size == tracer.meetings.size { return rooms.map(room => room.anchors) }
  solution = solver.solve(tracer.unknowns, meetings)
  List.filled_by(
    rooms.size,
    index => find_anchors(solution, paced.rooms[index], tracer.walks[index], rooms[index].shape),
  )
}

fn common_anchor(solution: Solution, marks: [Mark]) -> Size? {
  anchor = solution.pins[marks[0].anchor].anchor
  if marks.all(mark => solution.pins[mark.anchor].anchor == anchor) { anchor } else { none }
}

fn lay_out_doorway(
  paced: Survey,
  tracer: Tracer,
  solution: Solution,
  rooms: [RoomLayout],
  index: Size,
) -> DoorwayLayout {
  pair = tracer.linings[index]
  far_gap = tracer.gap(solution, pair + 2, paced.units)
  gap = tracer.gap(solution, pair, paced.units) else far_gap
  DoorwayLayout {
    depth: wall_depth(paced, tracer.routing, index),
    gap,
    far_gap,
    holds_up_lengths: tracer.has(:two_widths(index)),
    is_disputed: [0, 1, 2, 3].any(at => tracer.disputes(paced, solution, rooms, index, at)),
  }
}

// Says whether a length is missing because one of a doorway's four meetings misses.
fn Tracer.disputes(
  self,
  paced: Survey,
  solution: Solution,
  rooms: [RoomLayout],
  index: Size,
  at: Size,
) -> Bool {
  (meeting, is_east_west) = (@linings[index] + at, at % 2 == 0)
  miss = miss_at(solution, meeting, paced.units).abs()
  if miss == 0 { return false }
  if @obstacles.along(is_east_west).has(:disagreement(index)) { return true }

  // The routes can miss a mistake whose ring isn't sound, or has lengths that another one has left
  // open. If it's more than the gaps explain, it shares the blame for what its rings have lost.
  links = paced.doorways.map(doorway => (doorway.from.room, doorway.to.room))
  rings = Network.of(rooms.size, links).blocks_with([index]).join([])
  slack = slack_among(paced, rooms, rings, is_east_west) else return false
  miss > slack and (slack > 0 or not @is_measured(meeting)) and rings.any(other => {
    @obstacles.along(is_east_west).has(:unchecked(other))
      or @obstacles.along(is_east_west).has(:disagreement(other))
  })
}

// Returns the most that a door could be put out by the two widths of these doorways and the gaps of
// their rooms, unless one of those could be any size.
fn slack_among(paced: Survey, rooms: [RoomLayout], doorways: [Size], is_east_west: Bool) -> Int? {
  var slack = 0, passed = Set<Size>()
  for index in doorways {
    doorway = paced.doorways[index]
    passed.extend([doorway.from.room, doorway.to.room])
    if doorway.toward.is_horizontal() != is_east_west
        and paced.measured_ticks(doorway.from) is some(one)
        and paced.measured_ticks(doorway.to) is some(other) {
      slack += (one - other).abs()
    }
  }

  for room in passed {
    if not rooms[room].mismatches.is_empty() { return none }
    gap = rooms[room].gap else continue
    if gap.along(is_east_west) != 0 and not gap.is_exact { return none }
    slack += gap.along(is_east_west).abs()
  }

  slack
}
