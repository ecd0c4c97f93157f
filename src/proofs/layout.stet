// What it means for a layout to show a survey's lengths and gaps truly.
part of layout

// Says whether each leg has what was typed for it, or else nothing, or the only length that fits.
spec fn shows_lengths(
  paced: Survey,
  barred: [Size],
  room: Size,
  lengths: [Length],
  reaches: [Reaches?],
) -> Bool {
  reaches.size == lengths.size and every leg, length in lengths {
    shows_reaches(paced, barred, Spot { room, leg }, reaches[leg])
      and shows_leg(paced, barred, Spot { room, leg }, length, reaches[leg])
  }
}

// Says whether a slant has both of its reaches, and a straight leg has none.
spec fn shows_reaches(paced: Survey, barred: [Size], spot: Spot, reaches: Reaches?) -> Bool {
  leg = survey.leg_at(paced.rooms, spot) else return false
  reach = reaches else return leg.slant is none
  leg.slant is not none
    and shows_reach(paced, barred, spot, leg, true, reach.east_west)
    and shows_reach(paced, barred, spot, leg, false, reach.north_south)
}

spec fn shows_reach(
  paced: Survey,
  barred: [Size],
  spot: Spot,
  leg: Leg,
  is_east_west: Bool,
  reach: Length,
) -> Bool {
  if leg.typed_reach(is_east_west) is some(typed) {
    return reach is :measured(shown) and shown == typed
  }

  if paced.reach_typed_for(leg, is_east_west) is some(root) {
    return reach is :inferred(ticks) and ticks == root
  }

  reach is :missing
    or (reach is :inferred(ticks) and is_only_size(paced, is_east_west, barred, :leg(spot), ticks))
}

spec fn shows_leg(
  paced: Survey,
  barred: [Size],
  spot: Spot,
  length: Length,
  reaches: Reaches?,
) -> Bool {
  if paced.typed_for(spot) is some(typed) { return length is :measured(shown) and shown == typed }
  if reaches is some(reach) {
    east = reach.east_west.size(paced) else return length is :missing
    south = reach.north_south.size(paced) else return length is :missing
    return length is :inferred(ticks)
      and geometry.is_nearest_root(ticks, east * east + south * south)
  }

  // A door is as wide as its other side.
  shows_blank(paced, barred, :leg(spot), length) or any doorway in paced.doorways {
    (doorway.from == spot and shows_blank(paced, barred, :leg(doorway.to), length))
      or (doorway.to == spot and shows_blank(paced, barred, :leg(doorway.from), length))
  }
}

spec fn shows_depth(paced: Survey, barred: [Size], index: Size, length: Length) -> Bool {
  doorway = paced.doorways.get(index) else return false
  if doorway.depth is some(typed) { return length is :measured(shown) and shown == typed }
  shows_blank(paced, barred, :depth(index), length)
}

spec fn shows_blank(paced: Survey, barred: [Size], blank: Blank, length: Length) -> Bool {
  match length {
    :measured(_) => false
    :inferred(ticks) => is_only_size(paced, true, barred, blank, ticks)
      or is_only_size(paced, false, barred, blank, ticks)
    :missing => true
  }
}

spec fn Tracer.has_only_sizes(self, paced: Survey) -> Bool { @routing.is_of(paced) }

spec fn Tracer.is_checked(self, paced: Survey) -> Bool {
  mismatches.is_checked(paced, @routing.routes, @verdicts)
    and every room: Size { @routing.barred.has(room) == @verdicts.has(room) }
}

// Says whether each typed length of a slant in a finished room agrees with the reaches that are
// shown, or else the room has a mismatch to report.
spec fn shows_agreement(paced: Survey, index: Size, room: RoomLayout) -> Bool {
  walked = paced.rooms.get(index) else return false
  not walked.is_finished or not room.mismatches.is_empty() or every at, leg in walked.legs {
    if room.reaches.get(at) is some(some(reach)) {
      mismatches.agrees(paced, leg, reach.east_west.size(paced), reach.north_south.size(paced))
    }
  }
}

// Says whether a finished room has the gap that its lengths leave, and no other room has one.
spec fn shows_gap(paced: Survey, index: Size, room: RoomLayout) -> Bool {
  if index >= paced.rooms.size { return false }
  if not paced.rooms[index].is_finished { return room.gap is none }
  legs = paced.rooms[index].legs
  room.lengths.size == legs.size
    and room.reaches.size == legs.size
    and closing.has_gap(
      strides_shown(paced, legs, room.lengths, room.reaches, true),
      strides_shown(paced, legs, room.lengths, room.reaches, false),
      room.gap,
    )
}

spec fn strides_shown(
  paced: Survey,
  legs: [Leg],
  lengths: [Length],
  reaches: [Reaches?],
  is_east_west: Bool,
) -> [Stride] {
  if lengths.size != legs.size or reaches.size != legs.size { return [] }
  range_list(0, legs.size).map(leg => Stride {
    heading: legs[leg].heading_in(is_east_west),
    ticks: match reaches[leg] {
      some(reach) => if is_east_west {
        reach.east_west.size(paced)
      } else {
        reach.north_south.size(paced)
      }
      none => lengths[leg].size(paced)
    },
  })
}

spec fn Length.size(self, paced: Survey) -> Int? {
  match self {
    :measured(typed) => paced.size_of(typed)
    :inferred(ticks) => ticks
    :missing => none
  }
}

// Says whether no straight leg is followed by one that heads the opposite way, all the way round.
spec fn never_turns_back(legs: [Leg]) -> Bool {
  every at, leg in legs {
    next = legs[(at + 1) % legs.size]
    leg.slant is not none
      or next.slant is not none
      or leg.heading.dx + next.heading.dx != 0
      or leg.heading.dy + next.heading.dy != 0
  }
}
