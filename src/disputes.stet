// How far out the rings that don't line up are, and which rooms keep an area in spite of them.
part of routes

// A room is *spared* if it keeps the area that its own measurements give, though a ring may dispute
// its missing lengths. Those are the finished rooms whose own measurements fix their corners,
// unless such a ring is more than a small gap out either way.
pub fn spared_rooms(paced: Survey, found: Both<Routes>) -> Set<Size> {
  if found.east_west.doubts.groups.is_empty() and found.north_south.doubts.groups.is_empty() {
    return Set()
  }

  tolerance = tape.small_gap(paced.units)
  (east_west, north_south) = (found.east_west.axis, found.north_south.axis)
  rooms_with_own_corners(paced, east_west)
    .intersection(rooms_with_own_corners(paced, north_south))
    .difference(rooms_far_out(east_west, north_south, tolerance))
    .difference(rooms_far_out(north_south, east_west, tolerance))
}

fn rooms_with_own_corners(paced: Survey, along: Axis) -> Set<Size> {
  answer = answer_alone(along)
  var rooms = Set<Size>()
  for index, room in paced.rooms {
    marks = corner_marks(paced, along, index)
    if room.is_finished and marks.all(mark => answer.distance(marks[0], mark) is not none) {
      rooms.add(index)
    }
  }

  rooms
}

// Returns the rooms with a missing length along this axis that such a ring has a say in.
fn rooms_far_out(along: Axis, other_axis: Axis, tolerance: Int) -> Set<Size> {
  var groups = Set<Size>()
  for tangle in find_tangles(along) {
    doorways = Set.of(tangle.doorways(along))
    is_near = lines_up(along, doorways, 0)
      or (lines_up(along, doorways, tolerance) and lines_up(other_axis, doorways, tolerance))
    if not is_near { groups.add_all(tangle.groups(along)) }
  }

  rooms_in(along, groups)
}

// Returns the doorways of the rings that `found` disputes by so little that a room would be
// spared, but that are too far out in the other direction.
pub fn spoiling_doorways(paced: Survey, found: Routes, other_axis: Axis) -> List<Size> {
  if found.doubts.groups.is_empty() { return [] }
  (along, tolerance) = (found.axis, tape.small_gap(paced.units))
  rooms =
    rooms_with_own_corners(paced, along).intersection(rooms_with_own_corners(paced, other_axis))
  find_tangles(along)
    .filter(tangle => {
      doorways = Set.of(tangle.doorways(along))
      rooms_in(along, tangle.groups(along).intersection(found.doubts.groups)).has_any(rooms)
        and not lines_up(other_axis, doorways, tolerance)
        and not lines_up(along, doorways, 0)
        and lines_up(along, doorways, tolerance)
    })
    .flat_map(tangle => tangle.doorways(along))
}

// Returns the rooms that have a missing length in one of these groups.
fn rooms_in(along: Axis, groups: Set<Size>) -> Set<Size> {
  var rooms = Set<Size>()
  for index, span in along.spans {
    if span.blank is :leg(spot) and groups.has(along.span_groups[index]) { rooms.add(spot.room) }
  }

  rooms
}

// A *tangle* is a sound ring with all those that run through it, by sharing a tie or a missing
// length. Each conflict is within one.
fn find_tangles(along: Axis) -> List<Conflict> {
  (ties, spans) = (along.ties.filter(tie => along.is_sound(tie)), Doubts {}.trusted_spans(along))
  pairs = ties.map(tie => (tie.from, tie.to))
    + spans.map(index => (along.spans[index].low, along.spans[index].high))
  links = link_anchors(along.lines.map(line => line.mark), pairs)
  links.blocks_with(links.closers).map(block => Conflict {
    ties: block.filter_map(link => ties.get(link)),
    spans: block.filter_map(link => spans.get(link - ties.size)),
  })
}

// The stretch `to` is at most this far beyond the stretch `from`. A doorway's limits can give way,
// but a room's are firm.
data Limit { from: Int, to: Int, most: Int, is_firm: Bool = false }

fn Limit.reversed(self) -> Limit { Limit { from: @to, to: @from, most: -@most } }

// Puts the line `high` at least this far beyond the line `low`.
fn Limit.at_least(along: Axis, low: Size, high: Size, least: Int) -> Limit {
  (from, to) = (along.lines[high].mark, along.lines[low].mark)
  Limit { from: from.anchor, to: to.anchor, most: from.offset - to.offset - least }
}

// Returns what the sound ones among these doorways say, and the rooms that close.
fn limits_of(along: Axis, doorways: Set<Size>) -> List<Limit> {
  var limits = List<Limit>()
  for tie in along.ties {
    if not doorways.has(tie.doorway) or not along.is_sound(tie) { continue }
    limit = Limit.at_least(along, tie.from, tie.to, tie.distance)
    limits.extend([limit, limit.reversed()])
  }

  for index in Doubts {}.trusted_spans(along) {
    span = along.spans[index]
    limit = Limit.at_least(along, span.low, span.high, span.least)
    match span.blank {
      :leg(_) => limits.push(Limit { ..limit, is_firm: true })
      :depth(doorway) => if doorways.has(doorway) { limits.push(limit) }
    }
  }

  limits
}

// Says whether these doorways would line up if they were moved by no more than `slack` in all.
//
// The least that they have to move is the most that rings which share no doorway are out, added
// together. That's found as a flow of least cost is: each ring that's out is counted and then
// turned round, so that a later one can take some of its doorways back.
fn lines_up(along: Axis, doorways: Set<Size>, slack: Int) -> Bool {
  var limits = limits_of(along, doorways), out = 0
  while out <= slack {
    ring = find_misfit(along.lines.size, limits) else return true
    for index in ring {
      limit = copy limits[index]
      out -= limit.most
      if limit.is_firm { limits.push(limit.reversed()) } else { limits[index] = limit.reversed() }
    }
  }

  false
}

// Returns a ring of limits that can't all hold, if there is one.
fn find_misfit(stretches: Size, limits: [Limit]) -> List<u32>? {
  network = graph.Network.from_edges(stretches, limits.map(limit => (limit.from, limit.to)))
    else panic("a limit is between two stretches")
  starts = limits.map(limit => limit.from)

  // allow(slow-guard): checking the starts is quicker than the search that follows.
  _ = network.bellman_ford(starts, limits.map(limit => i32(limit.most))) catch ring {
    return ring.edges
  }

  none
}
