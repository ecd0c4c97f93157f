// A room's floor, or the reason that it has none.
import ./closing { Gap }
import ./floor
import ./geometry { Point, Rect }
import ./lengths { Reaches }
import ./mismatches { Mismatch }
import ./sharing { Closed }
import ./strips { Strip }
import ./survey { Leg, Room }
import ./tape
import ./units { Units }

pub data Floor {
  strips: List<Strip>,
  // What it fills in looking for spaces, since behind a cut corner there's usually a flue.
  rects: List<Rect>,
  // Where each point of the room's walk is, once any gap has been shared out.
  points: List<Point>,
  // This is taken before the strips are rounded to whole ticks.
  area: Int,
  // A small gap was shared out to get this shape, or a ring or a slant that's a little out was
  // ignored.
  is_rough: Bool,
}

pub type Shape = known(Floor) | unfinished | open | needs_lengths | crossed

// What's known of where a room's corners are from each other.
pub type Corners =
  | certain
  // They only follow from its own measurements, and it's one of `routes.spared_rooms`.
  | spared
  | unknown

// Only the corners have to be known, so a room can have an area before its windows have places.
pub fn find_shape(
  room: Room,
  points: [Point],
  reaches: [Reaches?],
  corners: Corners,
  gap: Gap?,
  mismatched: [Mismatch],
  units: Units,
) -> Shape {
  claim result is not :crossed or (gap is none and mismatched.is_empty())
  claim result is not :known(_) or never_turns_back(room.legs)

  if not room.is_finished { return :unfinished }
  if gap is some(miss) and (tape.is_wide(miss, units) or not miss.is_exact) { return :open }
  if mismatched.any(mismatch => mismatch.out > tape.small_gap(units) or not mismatch.is_exact) {
    return :open
  }

  // Sharing out a gap can push one wall through another, though the real ones don't cross.
  closes = gap is none and mismatched.is_empty()
  tangled: Shape = if closes { :crossed } else { :open }
  if doubles_back(room.legs, points, reaches, corners) { return tangled }
  if corners is :unknown { return :needs_lengths }
  closed = Closed.of(points)
  exact = floor.inside(room.corners().map(corner => closed.exact_point(corner))) else return tangled
  :known(Floor {
    strips: exact.filter_map(strip => closed.strip_in_ticks(strip)),
    rects: floor.filled_out(exact).map(rect => closed.in_ticks(rect)),
    points: closed.points(),
    area: closed.area(),
    is_rough: not closes or corners is :spared,
  })
}

// Says whether a leg runs straight back along the one before it, counting the last and the first.
// The two enclose nothing, so the floor wouldn't show it.
fn doubles_back(legs: [Leg], points: [Point], reaches: [Reaches?], corners: Corners) -> Bool {
  claim result or never_turns_back(legs)

  for at, leg in legs {
    next = (at + 1) % legs.size
    if leg.slant is none and legs[next].slant is none {
      if legs[next].heading == leg.heading.opposite() { return true }
    } else if corners is not :unknown
        or not (is_guessed(reaches[at]) or is_guessed(reaches[next])) {
      if points[at].to(points[at + 1]).is_opposite(points[next].to(points[next + 1])) {
        return true
      }
    }
  }

  false
}

fn is_guessed(reaches: Reaches?) -> Bool {
  reaches is some(reach) and (reach.east_west is :missing or reach.north_south is :missing)
}

// Says whether no straight leg is followed by one that heads the opposite way, all the way round.
pub spec fn never_turns_back(legs: [Leg]) -> Bool {
  every at, leg in legs {
    next = legs[(at + 1) % legs.size]
    leg.slant is not none
      or next.slant is not none
      or leg.heading.dx + next.heading.dx != 0
      or leg.heading.dy + next.heading.dy != 0
  }
}
