// Decides what has a line in TO CHECK, and what isn't worth going back for.
part proofs/findings

import ./closing { Gap }
import ./layout { Layout }
import ./mismatches { Mismatch }
import ./plan { Plan }
import ./sizing { Sizing }
import ./survey { Survey }
import ./tape
import ./units { Units }

// One line of TO CHECK. The first three kinds of trouble are about one room, and the others two.
pub data Finding { rooms: List<Size>, trouble: Trouble }

pub type Trouble =
  | crossed
  | gap(Gap)
  | slant(Mismatch)
  | door(doorway: Size)
  | overlap(Sizing)
  | space(Sizing)

pub fn find(shown: Plan) -> List<Finding> {
  claim every room in 0..shown.layout.rooms.size { is_never_lost(shown, result, room) }
  claim has_doors_before(shown, result, shown.paced.doorways.size)

  var listed = List<Finding>()
  for room in 0..shown.layout.rooms.size {
    invariant every done in 0..room { is_never_lost(shown, listed, done) }

    for trouble in room_troubles(shown, room) { listed.push(Finding { rooms: [room], trouble }) }
  }

  for index, doorway in shown.paced.doorways {
    invariant has_doors_before(shown, listed, index)

    if is_door_listed(shown, index) {
      listed.push(Finding { rooms: [doorway.from.room, doorway.to.room], trouble: :door(index) })
    }
  }

  for overlap in shown.overlaps {
    listed.push(Finding {
      rooms: [overlap.rooms.0, overlap.rooms.1],
      trouble: :overlap(sizing.of_overlap(shown, overlap)),
    })
  }

  for space in shown.spaces {
    listed.push(Finding {
      rooms: [space.between.0, space.between.1],
      trouble: :space(sizing.of_space(shown, space)),
    })
  }

  listed
}

fn room_troubles(shown: Plan, index: Size) -> List<Trouble> {
  require index < shown.layout.rooms.size

  spec laid_out = shown.layout.rooms[index]
  claim result.size
    == if laid_out.shape is :crossed {
      1
    } else {
      laid_out.mismatches.size
        + if gap_needs_line(shown.layout, index, shown.paced.units) { 1 } else { 0 }
    }

  room = shown.layout.rooms[index]
  if room.shape is :crossed { return [:crossed] }
  var troubles = List<Trouble>()
  if room.gap is some(gap) and is_gap_listed(shown, index, gap) { troubles.push(:gap(gap)) }
  for mismatch in room.mismatches { troubles.push(:slant(mismatch)) }
  troubles
}

// A room's gap is left out if the tape explains it, and its line would be about nothing more.
fn is_gap_listed(shown: Plan, index: Size, gap: Gap) -> Bool {
  room = shown.layout.rooms[index]

  // Its walls may cross once the gap is shared out. A slant's line answers for that, if it has one.
  has_lost_area = room.mismatches.is_empty() and room.shape is :open
  not tape.explains(gap, shown.paced.units) or shown.layout.costly.has(:gap(index)) or has_lost_area
}

// Returns a room's gap if it has no line, since every gap has to be told somewhere.
pub fn unlisted_gap(shown: Plan, room: Size) -> Gap? {
  require room < shown.layout.rooms.size

  spec gap = shown.layout.rooms[room].gap
  claim result == if gap_needs_line(shown.layout, room, shown.paced.units) { none } else { gap }

  found = try shown.layout.rooms[room].gap
  if is_gap_listed(shown, room, found) { none } else { found }
}

// A door is left out if the tape explains both of its ends and its widths, and it costs no length.
fn is_door_listed(shown: Plan, index: Size) -> Bool {
  claim result == door_needs_line(shown.paced, shown.layout, index)

  (door, units) = (shown.layout.doorways[index], shown.paced.units)
  if door.lines_up() { return false }
  door.gaps.any(end => end is some(gap) and not tape.explains(gap, units))
    or (shown.paced.two_widths(index) is some(widths) and widths.apart > tape.error(units))
    or shown.layout.costly.has(:misalignment(index))
    or shown.layout.costly.has(:two_widths(index))
}
