// Checks each slant's typed length against its reaches. A finished room in which one disagrees
// doesn't close in either direction, so this decides which rooms the routes have to leave out.
import ./geometry
import ./routes { Routes }
import ./survey { Spot, Survey }

// A tape that's held along a slant is seldom nearer than this.
const agreement_cm = 2

// A slant whose typed length is `out` from the `given` one that its reaches make. If that isn't
// exact, just one reach is known, and it's the least that they can make.
pub data Mismatch { leg: Size, given: Int, out: Int, is_exact: Bool }

// How far each of a room's corners is beyond the one before, if that follows.
pub data Sides { east_west: List<Int?>, north_south: List<Int?> }

fn Sides.are_known(self) -> Bool { not @east_west.has(none) and not @north_south.has(none) }

// Why a room doesn't close, and the sides that it would have if it did.
pub data Verdict { mismatches: List<Mismatch>, sides: Sides }

// What follows in both directions, once the `barred` rooms are left out.
pub data Both { barred: List<Size>, east_west: Routes, north_south: Routes }

fn Both.of(paced: Survey, take barred: List<Size>) -> Both {
  east_west = Routes.of(paced, is_east_west: true, barred)
  north_south = Routes.of(paced, is_east_west: false, barred)
  Both { barred, east_west, north_south }
}

// Returns the routes that avoid each room whose slants disagree, and the verdict on each of those.
pub fn check(paced: Survey) -> (Both, Map<Size, Verdict>) {
  var both = Both.of(paced, []), verdicts = Map<Size, Verdict>()
  own = own_sides(paced, both)

  // Leaving a room out can settle a dispute, and so give another slant its reaches.
  loop {
    suspects = both.suspects(paced, own)
    if suspects.is_empty() { break }
    for room, verdict in both.convict(paced, own, suspects) { verdicts[room] = verdict }
    both = Both.of(paced, verdicts.keys())
  }

  // A room was judged without the other suspects, and one that was cleared may give it more sides.
  for room in both.barred {
    if verdicts[room].sides.are_known() { continue }
    others = both.barred.filter(other => other != room)
    if Both.of(paced, others).judge(paced, room, own[room]) is some(fuller) {
      verdicts[room] = fuller
    }
  }

  (both, verdicts)
}

// Returns what the finished rooms that have a slant to check make of their own sides.
fn own_sides(paced: Survey, both: Both) -> Map<Size, Sides> {
  rooms = List.filled_by(paced.rooms.size, room => Size(room)).filter(room => {
    paced.rooms[room].is_finished
      and paced.rooms[room].legs.any(leg => leg.slant is not none and leg.length is not none)
  })

  if rooms.is_empty() { return Map() }
  (across, down) = (both.east_west.own_sides(paced), both.north_south.own_sides(paced))
  Map.of(rooms, room => (room, Sides { east_west: across[room], north_south: down[room] }))
}

fn Both.suspects(self, paced: Survey, own: Map<Size, Sides>) -> Map<Size, Verdict> {
  var suspects = Map<Size, Verdict>()
  for room, sides in own {
    if not @barred.has(room) and @judge(paced, room, sides) is some(verdict) {
      suspects[room] = verdict
    }
  }

  suspects
}

// One room's mistake can give a slant in another the wrong reach. So this keeps the suspects that
// disagree with no help from the others, or else all of them, since there's then no telling.
fn Both.convict(
  self,
  paced: Survey,
  own: Map<Size, Sides>,
  suspects: Map<Size, Verdict>,
) -> Map<Size, Verdict> {
  var firm = Map<Size, Verdict>()
  for room, verdict in suspects {
    others = suspects.keys().filter(other => other != room)
    if others.is_empty() or verdict.sides == own[room] {
      firm[room] = verdict
    } else if Both.of(paced, others + copy @barred).judge(paced, room, own[room]) is some(alone) {
      firm[room] = alone
    }
  }

  if firm.is_empty() { suspects } else { firm }
}

// A room's own measurements count even where a ring disputes them, as they do for a gap.
fn Both.judge(self, paced: Survey, room: Size, own: Sides) -> Verdict? {
  corners = paced.rooms[room].corners()
  sides = Sides {
    east_west: either(own.east_west, @east_west.sides(room, corners)),
    north_south: either(own.north_south, @north_south.sides(room, corners)),
  }

  var mismatches = List<Mismatch>()
  for side, leg in corners {
    spot = Spot { room, leg }
    if paced.leg(spot).slant is none { continue }
    east = reach(paced, spot, true, sides.east_west[side])
    south = reach(paced, spot, false, sides.north_south[side])
    if compare(paced, spot, east, south) is some(mismatch) { mismatches.push(mismatch) }
  }

  if mismatches.is_empty() { none } else { Verdict { mismatches, sides } }
}

fn either(first: [Int?], second: [Int?]) -> List<Int?> {
  List.filled_by(first.size, at => first[at] else second[at])
}

fn reach(paced: Survey, spot: Spot, is_east_west: Bool, side: Int?) -> Int? {
  paced.stride(spot, is_east_west).ticks else side.map(ticks => ticks.abs())
}

fn compare(paced: Survey, spot: Spot, east: Int?, south: Int?) -> Mismatch? {
  typed = paced.ticks(try paced.leg(spot).length)
  mismatch = if east is some(one) and south is some(other) {
    given = geometry.diagonal(one, other)
    Mismatch { leg: spot.leg, given, out: (given - typed).abs(), is_exact: true }
  } else {
    given = try (east else south)
    Mismatch { leg: spot.leg, given, out: given - typed, is_exact: false }
  }

  if mismatch.out > paced.units.about_cm(agreement_cm) { mismatch } else { none }
}
