// Restates a survey's walks as a question for the solver.
part of placing

// A point whose coordinates may depend on missing lengths.
type Place = Both<Mark>

type Traced {
  unknowns: List<Unknown> = [],
  meetings: List<Meeting> = [],
  walks: List<List<Place>> = [],
  // Where a doorway's second door should be, as it's reached through the wall.
  crossings: Map<Size, Ends<Place>> = Map(),
  // For each doorway, the meetings that put each end of that door there.
  linings: List<Ends<Both<Size>>> = [],
  // The finished rooms that have a corner whose place in the room doesn't follow.
  shapeless: Set<Size> = Set(),
}

table usual_cm(part: Part) -> Int {
  :wall   => 250
  :door   => 80
  :window => 100
}

const usual_depth_cm = 10
const usual_reach_cm = 60

fn Traced.of(paced: Survey, routing: Routing, verdicts: Map<Size, Verdict>) -> Traced {
  var traced = Traced {}
  for room in 0..paced.rooms.size { traced.walk(paced, routing, room) }

  // Rooms go first, so that a room's shape never depends on a mistake in another room.
  for index, room in paced.rooms {
    if not room.is_finished { continue }
    _ = traced.meet(traced.walks[index][0], traced.walks[index][room.legs.size])
    if verdicts.get(index) is some(verdict) {
      traced.fix_sides(index, room.corners(), verdict.sides)
    } else {
      traced.fix_corners(index, room.corners(), routing.routes)
    }
  }

  for index, doorway in paced.doorways {
    crossing = if doorway.to.is_entrance() {
      traced.crossings[index]
    } else {
      traced.cross(paced, routing, index)
    }

    first = traced.meet(crossing.first, traced.walks[doorway.to.room][doorway.to.leg])
    last = traced.meet(crossing.last, traced.walks[doorway.to.room][doorway.to.leg + 1])
    traced.linings.push(Ends { first, last })
  }

  traced
}

fn Traced.walk(edit self, paced: Survey, routing: Routing, room: Size) {
  var place = both(_ => Mark { anchor: 0, offset: 0 })
  if room > 0 {
    entrance = paced.doorway_at(Spot { room, leg: 0 }) else panic("a later room has an entrance")
    place = @cross(paced, routing, entrance).first
  }

  var places: List<Place> = [place]
  for index, leg in paced.rooms[room].legs {
    spot = Spot { room, leg: index }
    if slant_reaches(paced, routing, spot) is some(reaches) {
      // A slant that has only its length is drawn at about 45 degrees.
      usual = paced.measured_ticks(spot).map(ticks => (7 * ticks).ceil_div(10))
        else paced.units.about_cm(usual_reach_cm)
      for is_east_west in [true, false] {
        ticks = reaches.along(is_east_west).ticks(paced)
        place = @step(place, leg.heading_in(is_east_west), ticks, least: 1, usual)
      }
    } else {
      ticks = leg_length(paced, routing, spot, none).ticks(paced)
      place =
        @step(place, leg.heading, ticks, least: 1, usual: paced.units.about_cm(usual_cm(leg.part)))
    }

    places.push(place)
  }

  @walks.push(places)
}

fn Traced.cross(edit self, paced: Survey, routing: Routing, index: Size) -> Ends<Place> {
  doorway = paced.doorways[index]
  walk = @walks[doorway.from.room]
  (start, end) = (walk[doorway.from.leg], walk[doorway.from.leg + 1])
  is_same_way = paced.leg(doorway.from).heading == paced.leg(doorway.to).heading
  var ends = if is_same_way {
    Ends { first: start, last: end }
  } else {
    Ends { first: end, last: start }
  }

  // Both ends go through the same thickness of wall, so a missing one is only one unknown.
  (depth, is_east_west) =
    (wall_depth(paced, routing, index).ticks(paced), doorway.toward.is_horizontal())
  ends.first =
    @step(ends.first, doorway.toward, depth, least: 0, usual: paced.units.about_cm(usual_depth_cm))
  ends.last.along(is_east_west) = ends.first.along(is_east_west)
  @crossings[index] = ends
  ends
}

fn Traced.step(
  edit self,
  from: Place,
  heading: Heading,
  ticks: Int?,
  least: Int,
  usual: Int,
) -> Place {
  var place = from
  edit mark = place.along(heading.is_horizontal())
  sign = heading.dx + heading.dy
  if ticks is some(length) {
    mark.offset += sign * length
  } else {
    @unknowns.push(Unknown { from: mark, is_rising: sign > 0, least, usual })
    mark = Mark { anchor: @unknowns.size, offset: 0 }
  }

  place
}

// Holds a room's corners where they follow to be, even if the lengths between them don't follow.
fn Traced.fix_corners(edit self, room: Size, corners: [Size], found: Both<Routes>) {
  for corner in corners {
    @fix(
      room,
      corners[0],
      corner,
      is_east_west => found.along(is_east_west).distance(room, corners[0], corner),
    )
  }
}

// Does the same for a room that no route goes through, by the sides that its slants were judged on.
fn Traced.fix_sides(edit self, room: Size, corners: [Size], sides: Sides) {
  for at in 1..corners.size {
    @fix(room, corners[at - 1], corners[at], is_east_west => sides.along(is_east_west)[at - 1])
  }
}

// Puts one point of a room's walk at its distance from another, in each direction in which the room
// has any missing length. The walk may reach it by measured walls, but not if it had begun
// somewhere else.
fn Traced.fix(edit self, room: Size, from: Size, to: Size, distance: fn(Bool) -> Int?) {
  walk = @walks[room]
  for is_east_west in [true, false] {
    if walk[0].along(is_east_west).anchor == walk[walk.size - 1].along(is_east_west).anchor {
      continue
    }

    (start, end) = (walk[from].along(is_east_west), walk[to].along(is_east_west))
    if distance(is_east_west) is some(ticks) {
      @meetings.push(Meeting { start: Mark { ..start, offset: start.offset + ticks }, end })
    } else {
      @shapeless.add(room)
    }
  }
}

// Adds a meeting in each direction, and returns their indexes.
fn Traced.meet(edit self, start: Place, end: Place) -> Both<Size> {
  both(is_east_west => {
    @meetings.push(Meeting { start: start.along(is_east_west), end: end.along(is_east_west) })
    Size(@meetings.size - 1)
  })
}
