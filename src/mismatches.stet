// Checks each slant's typed length against its reaches. A finished room in which one disagrees
// doesn't close in either direction, so this decides which rooms the routes have to leave out.
part proofs/mismatches

import ./directions { Both, both }
import ./filling { Filling, is_missing }
import ./geometry
import ./routes { Routes }
import ./survey { Blank, Leg, Room, Spot, Survey }

// A tape that's held along a slant is seldom nearer than this.
const agreement_cm = 2

// A slant whose typed length is `out` from the `given` one that its reaches make. If that isn't
// exact, just one reach is known, and it's the least that they can make.
pub data Mismatch { leg: Size, given: Int, out: Int, is_exact: Bool }

// How far each of a room's corners is beyond the one before, if that follows.
pub type Sides = Both<List<Int?>>

fn are_known(sides: Sides) -> Bool {
  not sides.east_west.has(none) and not sides.north_south.has(none)
}

// Why a room doesn't close, and the sides that it would have if it did.
pub data Verdict { mismatches: List<Mismatch>, sides: Sides } where not mismatches.is_empty()

// What follows in both directions, once the `barred` rooms are left out.
pub data Routing { barred: List<Size>, routes: Both<Routes> }

fn Routing.of(paced: Survey, take barred: List<Size>) -> Routing {
  claim result.barred == old barred and result.is_of(paced)

  east_west = Routes.of(paced, is_east_west: true, barred)
  north_south = Routes.of(paced, is_east_west: false, barred)
  prove has_only_sizes(paced, true, barred, east_west.lengths)
  prove has_only_sizes(paced, false, barred, north_south.lengths)
  Routing { barred, routes: Both { east_west, north_south } }
}

// Returns the routes that avoid each room whose slants disagree, and the verdict on each of those.
pub fn check(paced: Survey) -> (Routing, Map<Size, Verdict>) {
  claim result.0.is_of(paced)
  claim every room: Size { result.0.barred.has(room) == result.1.has(room) }
  claim is_checked(paced, result.0.routes, result.1)

  var routing = Routing.of(paced, []), verdicts = Map<Size, Verdict>()
  own = own_sides(paced, routing)

  // Leaving a room out can settle a dispute, and so give another slant its reaches.
  loop {
    invariant routing.is_of(paced) and routing.barred == verdicts.keys()

    suspects = routing.suspects(paced, own)
    if suspects.is_empty() { break }
    for room, verdict in routing.convict(paced, own, suspects) { verdicts[room] = verdict }
    routing = Routing.of(paced, verdicts.keys())
  }

  // A room was judged without the other suspects, and one that was cleared may give it more sides.
  for room in routing.barred {
    if are_known(verdicts[room].sides) { continue }
    others = routing.barred.filter(other => other != room)
    if Routing.of(paced, others).judge(paced, room, own[room]) is some(fuller) {
      verdicts[room] = fuller
    }
  }

  (routing, verdicts)
}

fn needs_checking(room: Room) -> Bool {
  room.is_finished and room.legs.any(leg => leg.slant is not none and leg.length is not none)
}

// Returns what each room makes of its own sides, unless there's no slant to check.
fn own_sides(paced: Survey, routing: Routing) -> List<Sides> {
  if not paced.rooms.any(room => needs_checking(room)) { return [] }
  found = both(is_east_west => routing.routes.along(is_east_west).own_sides(paced))
  List.filled_by(paced.rooms.size, room => both(is_east_west => found.along(is_east_west)[room]))
}

fn Routing.suspects(self, paced: Survey, own: [Sides]) -> Map<Size, Verdict> {
  claim every room in 0..paced.rooms.size {
    @barred.has(room) or result.has(room) or all_agree(paced, @routes, room)
  }

  var suspects = Map<Size, Verdict>()
  for index, room in paced.rooms {
    if not needs_checking(room) or @barred.has(index) { continue }
    if @judge(paced, index, own[index]) is some(verdict) { suspects[index] = verdict }
  }

  suspects
}

// One room's mistake can give a slant in another the wrong reach. So this keeps the suspects that
// disagree with no help from the others, or else all of them, since there's then no telling.
fn Routing.convict(
  self,
  paced: Survey,
  own: [Sides],
  suspects: Map<Size, Verdict>,
) -> Map<Size, Verdict> {
  var firm = Map<Size, Verdict>()
  for room, verdict in suspects {
    others = suspects.keys().filter(other => other != room)
    if others.is_empty() or verdict.sides == own[room] {
      firm[room] = verdict
    } else if Routing.of(paced, others + copy @barred).judge(paced, room, own[room])
        is some(alone) {
      firm[room] = alone
    }
  }

  if firm.is_empty() { suspects } else { firm }
}

// A room's own measurements count even where a ring disputes them, as they do for a gap.
fn Routing.judge(self, paced: Survey, room: Size, own: Sides) -> Verdict? {
  claim if result is none { all_agree(paced, @routes, room) }

  corners = paced.rooms[room].corners()
  sides = both(is_east_west => {
    either(own.along(is_east_west), @routes.along(is_east_west).sides(room, corners))
  })

  var mismatches = List<Mismatch>()
  for leg, piece in paced.rooms[room].legs {
    if piece.slant is none { continue }
    (spot, side) = (Spot { room, leg }, corners.find(leg) else panic("a slant starts at a corner"))
    reaches = both(is_east_west => {
      reach(paced, @routes, spot, is_east_west)
        else sides.along(is_east_west)[side].map(ticks => ticks.abs())
    })

    if compare(paced, spot, reaches.east_west, reaches.north_south) is some(mismatch) {
      mismatches.push(mismatch)
    }
  }

  if mismatches.is_empty() { none } else { Verdict { mismatches, sides } }
}

fn either(first: [Int?], second: [Int?]) -> List<Int?> {
  List.filled_by(first.size, at => first[at] else second[at])
}

// Returns a slant's reach as the plan would show it.
pub fn reach(paced: Survey, found: Both<Routes>, spot: Spot, is_east_west: Bool) -> Int? {
  claim result == reach_by(paced, found, spot, is_east_west)

  paced.stride(spot, is_east_west).ticks else found.along(is_east_west).lengths.get(:leg(spot))
}

fn compare(paced: Survey, spot: Spot, east: Int?, south: Int?) -> Mismatch? {
  require paced.has(spot)

  claim if result is none { agrees(paced, paced.leg(spot), east, south) }

  typed = paced.ticks(try paced.leg(spot).length)
  mismatch = if east is some(one) and south is some(other) {
    given = geometry.diagonal(one, other)
    Mismatch { leg: spot.leg, given, out: (given - typed).abs(), is_exact: true }
  } else {
    given = try (east else south)
    Mismatch { leg: spot.leg, given, out: given - typed, is_exact: false }
  }

  if mismatch.out > paced.units.about_cm(agreement_cm) { mismatch } else { none }
}
