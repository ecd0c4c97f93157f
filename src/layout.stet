// Works out from a survey where everything is, which missing lengths follow, and what doesn't meet.
// Lengths come only from routes. The rooms are then placed by the walks as they were measured.
part proofs/layout

import ./closing { Gap, Stride }
import ./costs { Mistake }
import ./directions { both }
import ./geometry { Point }
import ./heading { Heading }
import ./lengths {
  Length, Reaches, leg_length, shows_depth, shows_lengths, slant_reaches, wall_depth,
}
import ./mismatches { Mismatch, Routing, Verdict }
import ./placing { Anchors, Ends, Placement }
import ./shapes { Shape, find_shape, never_turns_back }
import ./strips { Strip }
import ./survey { Leg, Spot, Survey }
import ./tape
import ./units { Units }

pub data RoomLayout {
  // Where each leg starts, and then where the last one ends. Missing lengths are guessed.
  points: List<Point>,
  lengths: List<Length>,
  // These are none for a leg that doesn't slant.
  reaches: List<Reaches?>,
  // How far past its start a finished walk ends, if it doesn't close.
  gap: Gap?,
  // The slants whose lengths disagree with their reaches. With any, it doesn't close either.
  mismatches: List<Mismatch>,
  shape: Shape,
  anchors: Anchors,
}

// Returns its lengths and its slants' reaches.
pub fn RoomLayout.numbers(self) -> List<Length> {
  @lengths
    + @reaches.filter_map(reach => reach).flat_map(reach => [reach.east_west, reach.north_south])
}

pub fn RoomLayout.has_wide_gap(self, units: Units) -> Bool {
  (@gap is some(miss) and tape.is_wide(miss, units))
    or @mismatches.any(mismatch => mismatch.out > tape.small_gap(units))
}

pub data DoorwayLayout {
  depth: Length,
  // How far each end of the second door is from being opposite the first. They can only differ
  // along the wall.
  gaps: Ends<Gap?>,
}

pub fn DoorwayLayout.lines_up(self) -> Bool { @gaps.first is none and @gaps.last is none }

pub data Layout {
  rooms: List<RoomLayout>,
  doorways: List<DoorwayLayout>,
  // What each room's anchors would be without the rings that go through a wide gap.
  firm_anchors: List<Anchors>,
  // The rooms that have a mismatch, and so are on no route.
  barred: List<Size>,
  // The mistakes that cost a length.
  costly: Set<Mistake>,
}

pub fn Layout.of(paced: Survey) -> Layout {
  claim result.rooms.size == paced.rooms.size and result.doorways.size == paced.doorways.size
  claim every index, room in result.rooms {
    room.lengths.size == paced.rooms[index].legs.size
      and shows_lengths(paced, result.barred, index, room.lengths, room.reaches)
  }

  claim every index, doorway in result.doorways {
    shows_depth(paced, result.barred, index, doorway.depth)
  }

  claim every index, room in result.rooms { shows_gap(paced, index, room) }
  claim every index, room in result.rooms { shows_agreement(paced, index, room) }
  claim every index, room in result.rooms {
    result.barred.has(index) == not room.mismatches.is_empty()
  }

  // A room whose walls double back has no floor, and so no area.
  claim every index, room in result.rooms {
    room.shape is not :known(_) or never_turns_back(paced.rooms[index].legs)
  }

  // Until a walk closes, some wall isn't where it's drawn, so there's no telling whether they
  // cross.
  claim every room in result.rooms {
    room.shape is not :crossed or (room.gap is none and room.mismatches.is_empty())
  }

  (routing, verdicts) = mismatches.check(paced)
  placed = Placement.of(paced, routing, verdicts)
  rooms =
    List.filled_by(paced.rooms.size, room => lay_out_room(paced, routing, verdicts, placed, room))
  doorways = List.filled_by(paced.doorways.size, index => DoorwayLayout {
    depth: wall_depth(paced, routing, index),
    gaps: placed.door_gaps(index),
  })

  costly = costs.find_costly(paced, routing.routes, placed, rooms.map(room => room.gap))
  Layout {
    firm_anchors: find_firm_anchors(paced, placed, rooms),
    rooms,
    doorways,
    barred: routing.barred,
    costly,
  }
}

fn lay_out_room(
  paced: Survey,
  routing: Routing,
  verdicts: Map<Size, Verdict>,
  placed: Placement,
  index: Size,
) -> RoomLayout {
  require index < paced.rooms.size

  claim result.lengths.size == paced.rooms[index].legs.size
  claim if routing.is_of(paced) {
    shows_lengths(paced, routing.barred, index, result.lengths, result.reaches)
  }

  claim shows_gap(paced, index, result)
  claim if is_checked(paced, routing, verdicts) {
    shows_agreement(paced, index, result)
      and routing.barred.has(index) == not result.mismatches.is_empty()
  }

  claim result.shape is not :crossed or (result.gap is none and result.mismatches.is_empty())
  claim result.shape is not :known(_) or never_turns_back(paced.rooms[index].legs)

  (room, points) = (paced.rooms[index], placed.points(index))
  reaches =
    List.filled_by(room.legs.size, leg => slant_reaches(paced, routing, Spot { room: index, leg }))

  lengths = List.filled_by(
    room.legs.size,
    leg => leg_length(paced, routing, Spot { room: index, leg }, reaches[leg]),
  )
  strides = both(is_east_west => strides_along(paced, room.legs, lengths, reaches, is_east_west))
  gap = if room.is_finished {
    closing.find_gap(strides.east_west, strides.north_south)
  } else {
    none
  }

  mismatched = verdicts.get(index)?.mismatches else []
  shape = find_shape(room, points, reaches, placed.corners(index), gap, mismatched, paced.units)
  anchors = placed.anchors(paced, index, has_floor: shape is :known(_))
  RoomLayout { points, lengths, reaches, gap, mismatches: mismatched, shape, anchors }
}

fn strides_along(
  paced: Survey,
  legs: [Leg],
  lengths: [Length],
  reaches: [Reaches?],
  is_east_west: Bool,
) -> List<Stride> {
  require lengths.size == legs.size and reaches.size == legs.size

  claim result == strides_shown(paced, legs, lengths, reaches, is_east_west)

  List.filled_by(legs.size, leg => Stride {
    heading: legs[leg].heading_in(is_east_west),
    ticks: if reaches[leg] is some(reach) {
      reach.along(is_east_west).ticks(paced)
    } else {
      lengths[leg].ticks(paced)
    },
  })
}

// A ring through a wide gap fills in no length, but it does decide how long one is drawn.
fn find_firm_anchors(paced: Survey, placed: Placement, rooms: [RoomLayout]) -> List<Anchors> {
  unsure = List.filled_by(paced.doorways.size, index => Size(index)).filter(index => {
    doorway = paced.doorways[index]
    not doorway.to.is_entrance()
      and paced.way_between(doorway.from.room, doorway.to.room)
        .any(room => rooms[room].has_wide_gap(paced.units))
  })

  if unsure.is_empty() { return rooms.map(room => room.anchors) }
  placed.anchors_without(paced, unsure, rooms.map(room => room.shape is :known(_)))
}
