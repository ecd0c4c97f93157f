// What it means for a slant's length to agree with its reaches, and for a length to follow once the
// rooms in which one doesn't are left out.
part of mismatches

// Says whether a typed length is within 2 cm of what these reaches give, if both are known.
pub spec fn agrees(paced: Survey, leg: Leg, east: Int?, south: Int?) -> Bool {
  if leg.slant is not none
      and paced.size_of(leg.length) is some(typed)
      and east is some(one)
      and south is some(other) {
    return any root: Int {
      geometry.is_nearest_root(root, one * one + other * other)
        and (root - typed).abs() * 100 <= 2 * paced.units.ticks_per_meter
    }
  }

  true
}

// Returns the reach that was typed, or that follows by Pythagoras or by these routes.
pub spec fn reach_by(paced: Survey, found: Both<Routes>, spot: Spot, is_east_west: Bool) -> Int? {
  along = if is_east_west { found.east_west } else { found.north_south }
  paced.stride_typed_for(spot, is_east_west).ticks else along.lengths.get(:leg(spot))
}

pub spec fn agrees_at(paced: Survey, found: Both<Routes>, spot: Spot) -> Bool {
  leg = survey.leg_at(paced.rooms, spot) else return true
  agrees(paced, leg, reach_by(paced, found, spot, true), reach_by(paced, found, spot, false))
}

pub spec fn all_agree(paced: Survey, found: Both<Routes>, room: Size) -> Bool {
  walked = paced.rooms.get(room) else return true
  not walked.is_finished
    or every leg in 0..walked.legs.size { agrees_at(paced, found, Spot { room, leg }) }
}

// Says whether each room's slants agree, or else it has a verdict that lists one which doesn't.
pub spec fn is_checked(paced: Survey, found: Both<Routes>, verdicts: Map<Size, Verdict>) -> Bool {
  every room in 0..paced.rooms.size { verdicts.has(room) or all_agree(paced, found, room) }
}

// Says whether every filling that fits gives it this size, and so does every one that fits what's
// left where sound routes disagree.
pub spec fn is_only_size(
  paced: Survey,
  is_east_west: Bool,
  barred: [Size],
  blank: Blank,
  ticks: Int,
) -> Bool {
  opaque

  is_missing(paced, is_east_west, barred, blank)
    and (every guess: Filling {
      if guess.fits(paced, is_east_west, barred) {
        guess.size_of(paced, is_east_west, blank) == ticks
      }
    })
    and if Routes.of(paced, is_east_west, barred) returns found {
      every guess: Filling {
        if found.allow(paced, guess) { guess.size_of(paced, is_east_west, blank) == ticks }
      }
    }
}

pub spec fn has_only_sizes(
  paced: Survey,
  is_east_west: Bool,
  barred: [Size],
  lengths: Map<Blank, Int>,
) -> Bool {
  every blank, ticks in lengths { is_only_size(paced, is_east_west, barred, blank, ticks) }
}

pub spec fn Routing.is_of(self, paced: Survey) -> Bool {
  has_only_sizes(paced, true, @barred, @routes.east_west.lengths)
    and has_only_sizes(paced, false, @barred, @routes.north_south.lengths)
}
