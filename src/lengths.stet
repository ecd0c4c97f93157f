// What each length is shown as: what was typed, what follows from the routes, or nothing.
part proofs/lengths

import ./directions { Both, both }
import ./geometry
import ./mismatches { Routing, is_only_size }
import ./routes { Routes }
import ./survey { Blank, Leg, Spot, Survey }
import ./units { Units }

pub type Length = measured(Text) | inferred(Int) | missing

// Parentheses can't be typed in a length, so an inferred one can't pass for a measurement.
pub fn Length.label(self, units: Units) -> Text {
  claim match self {
    :measured(typed) => result == typed
    :inferred(_) => result.starts_with("(") and result.ends_with(")")
    :missing => result == "?"
  }

  match self {
    :measured(typed) => typed
    :inferred(ticks) => "({units.format(ticks)})"
    :missing => "?"
  }
}

pub fn Length.ticks(self, paced: Survey) -> Int? {
  claim result == @size(paced)

  match self {
    :measured(typed) => paced.ticks(typed)
    :inferred(ticks) => ticks
    :missing => none
  }
}

// How far a slant goes in each direction.
pub type Reaches = Both<Length>

// Returns none for a leg that doesn't slant.
pub fn slant_reaches(paced: Survey, routing: Routing, spot: Spot) -> Reaches? {
  claim if routing.is_of(paced) { shows_reaches(paced, routing.barred, spot, result) }
  claim if result is some(reach) {
    reach.east_west.size(paced) == mismatches.reach_by(paced, routing.routes, spot, true)
      and reach.north_south.size(paced) == mismatches.reach_by(paced, routing.routes, spot, false)
  }

  if paced.leg(spot).slant is none { return none }
  both(is_east_west => slant_reach(paced, routing, spot, is_east_west))
}

fn slant_reach(paced: Survey, routing: Routing, spot: Spot, is_east_west: Bool) -> Length {
  ticks = mismatches.reach(paced, routing.routes, spot, is_east_west) else return :missing
  if paced.leg(spot).typed_reach(is_east_west) is some(typed) {
    :measured(typed)
  } else {
    :inferred(ticks)
  }
}

pub fn leg_length(paced: Survey, routing: Routing, spot: Spot, reaches: Reaches?) -> Length {
  claim if routing.is_of(paced) { shows_leg(paced, routing.barred, spot, result, reaches) }

  if paced.measurement(spot) is some(typed) { return :measured(typed) }
  if reaches is some(reach) {
    east = reach.east_west.ticks(paced) else return :missing
    return :inferred(geometry.diagonal(east, reach.north_south.ticks(paced) else return :missing))
  }

  // A door's width may follow on just one side, if the room on the other doesn't close.
  own = inferred(routing.routes, :leg(spot))
  if own is :missing and paced.behind(spot) is some(other) {
    inferred(routing.routes, :leg(other))
  } else {
    own
  }
}

pub fn wall_depth(paced: Survey, routing: Routing, doorway: Size) -> Length {
  claim if routing.is_of(paced) { shows_depth(paced, routing.barred, doorway, result) }

  if paced.doorways[doorway].depth is some(typed) { return :measured(typed) }
  inferred(routing.routes, :depth(doorway))
}

fn inferred(found: Both<Routes>, blank: Blank) -> Length {
  ticks = found.east_west.lengths.get(blank) else found.north_south.lengths.get(blank)
  :inferred(ticks else return :missing)
}
