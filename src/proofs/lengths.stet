// What it means to show a survey's lengths truly.
part of lengths

// Says whether each leg has what was typed for it, or else nothing, or the only length that fits.
pub spec fn shows_lengths(
  paced: Survey,
  barred: [Size],
  room: Size,
  lengths: [Length],
  reaches: [Reaches?],
) -> Bool {
  reaches.size == lengths.size and every leg, length in lengths {
    shows_reaches(paced, barred, Spot { room, leg }, reaches[leg])
      and shows_leg(paced, barred, Spot { room, leg }, length, reaches[leg])
  }
}

// Says whether a slant has both of its reaches, and a straight leg has none.
spec fn shows_reaches(paced: Survey, barred: [Size], spot: Spot, reaches: Reaches?) -> Bool {
  leg = survey.leg_at(paced.rooms, spot) else return false
  reach = reaches else return leg.slant is none
  leg.slant is not none
    and shows_reach(paced, barred, spot, leg, true, reach.east_west)
    and shows_reach(paced, barred, spot, leg, false, reach.north_south)
}

spec fn shows_reach(
  paced: Survey,
  barred: [Size],
  spot: Spot,
  leg: Leg,
  is_east_west: Bool,
  reach: Length,
) -> Bool {
  if leg.typed_reach(is_east_west) is some(typed) {
    return reach is :measured(shown) and shown == typed
  }

  if paced.reach_typed_for(leg, is_east_west) is some(root) {
    return reach is :inferred(ticks) and ticks == root
  }

  reach is :missing
    or (reach is :inferred(ticks) and is_only_size(paced, is_east_west, barred, :leg(spot), ticks))
}

spec fn shows_leg(
  paced: Survey,
  barred: [Size],
  spot: Spot,
  length: Length,
  reaches: Reaches?,
) -> Bool {
  if paced.typed_for(spot) is some(typed) { return length is :measured(shown) and shown == typed }
  if reaches is some(reach) {
    east = reach.east_west.size(paced) else return length is :missing
    south = reach.north_south.size(paced) else return length is :missing
    return length is :inferred(ticks)
      and geometry.is_nearest_root(ticks, east * east + south * south)
  }

  // A door is as wide as its other side.
  shows_blank(paced, barred, :leg(spot), length) or any doorway in paced.doorways {
    (doorway.from == spot and shows_blank(paced, barred, :leg(doorway.to), length))
      or (doorway.to == spot and shows_blank(paced, barred, :leg(doorway.from), length))
  }
}

pub spec fn shows_depth(paced: Survey, barred: [Size], index: Size, length: Length) -> Bool {
  doorway = paced.doorways.get(index) else return false
  if doorway.depth is some(typed) { return length is :measured(shown) and shown == typed }
  shows_blank(paced, barred, :depth(index), length)
}

spec fn shows_blank(paced: Survey, barred: [Size], blank: Blank, length: Length) -> Bool {
  match length {
    :measured(_) => false
    :inferred(ticks) => is_only_size(paced, true, barred, blank, ticks)
      or is_only_size(paced, false, barred, blank, ticks)
    :missing => true
  }
}

pub spec fn Length.size(self, paced: Survey) -> Int? {
  match self {
    :measured(typed) => paced.size_of(typed)
    :inferred(ticks) => ticks
    :missing => none
  }
}
