// What it means for a layout to show a survey's gaps and mismatches truly.
part of layout

spec fn is_checked(paced: Survey, routing: Routing, verdicts: Map<Size, Verdict>) -> Bool {
  mismatches.is_checked(paced, routing.routes, verdicts)
    and every room: Size { routing.barred.has(room) == verdicts.has(room) }
}

// Says whether each typed length of a slant in a finished room agrees with the reaches that are
// shown, or else the room has a mismatch to report.
spec fn shows_agreement(paced: Survey, index: Size, room: RoomLayout) -> Bool {
  walked = paced.rooms.get(index) else return false
  not walked.is_finished or not room.mismatches.is_empty() or every at, leg in walked.legs {
    if room.reaches.get(at) is some(some(reach)) {
      mismatches.agrees(paced, leg, reach.east_west.size(paced), reach.north_south.size(paced))
    }
  }
}

// Says whether a finished room has the gap that its lengths leave, and no other room has one.
spec fn shows_gap(paced: Survey, index: Size, room: RoomLayout) -> Bool {
  if index >= paced.rooms.size { return false }
  if not paced.rooms[index].is_finished { return room.gap is none }
  legs = paced.rooms[index].legs
  room.lengths.size == legs.size
    and room.reaches.size == legs.size
    and closing.has_gap(
      strides_shown(paced, legs, room.lengths, room.reaches, true),
      strides_shown(paced, legs, room.lengths, room.reaches, false),
      room.gap,
    )
}

spec fn strides_shown(
  paced: Survey,
  legs: [Leg],
  lengths: [Length],
  reaches: [Reaches?],
  is_east_west: Bool,
) -> [Stride] {
  if lengths.size != legs.size or reaches.size != legs.size { return [] }
  range_list(0, legs.size).map(leg => Stride {
    heading: legs[leg].heading_in(is_east_west),
    ticks: match reaches[leg] {
      some(reach) => if is_east_west {
        reach.east_west.size(paced)
      } else {
        reach.north_south.size(paced)
      }
      none => lengths[leg].size(paced)
    },
  })
}
