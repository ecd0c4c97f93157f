// What it means for TO CHECK to list what it must.
part of findings

spec fn is_over_2_cm(ticks: Int, units: Units) -> Bool {
  ticks.abs() * 100 > 2 * units.ticks_per_meter
}

// Says whether a gap is over 2 cm either way, or is only known to be at least its size.
spec fn may_be_over_2_cm(gap: Gap?, units: Units) -> Bool {
  gap is some(miss)
    and (is_over_2_cm(miss.east, units) or is_over_2_cm(miss.south, units) or not miss.is_exact)
}

spec fn gap_needs_line(laid_out: Layout, index: Size, units: Units) -> Bool {
  room = laid_out.rooms.get(index) else return false
  may_be_over_2_cm(room.gap, units)
    or (room.gap is not none
      and (laid_out.costly.has(:gap(index))
        or (room.mismatches.is_empty() and room.shape is :open)))
}

spec fn widths_differ(paced: Survey, index: Int) -> Bool {
  doorway = paced.doorways.get(index) else return false
  one = paced.size_of(survey.leg_at(paced.rooms, doorway.from)?.length) else return false
  other = paced.size_of(survey.leg_at(paced.rooms, doorway.to)?.length) else return false
  is_over_2_cm(one - other, paced.units)
}

spec fn door_needs_line(paced: Survey, laid_out: Layout, index: Size) -> Bool {
  door = laid_out.doorways.get(index) else return false
  (door.gaps.first is not none or door.gaps.last is not none)
    and (may_be_over_2_cm(door.gaps.first, paced.units)
      or may_be_over_2_cm(door.gaps.last, paced.units)
      or widths_differ(paced, index)
      or laid_out.costly.has(:misalignment(index))
      or laid_out.costly.has(:two_widths(index)))
}

// Says whether a room has a line to itself, if it's over 2 cm out, its gap costs a length or a
// slant disagrees.
spec fn is_never_lost(shown: Plan, listed: [Finding], index: Size) -> Bool {
  room = shown.layout.rooms.get(index) else return true
  is_serious = may_be_over_2_cm(room.gap, shown.paced.units)
    or (room.gap is not none and shown.layout.costly.has(:gap(index)))
    or not room.mismatches.is_empty()
  not is_serious or any finding in listed { finding.rooms.size == 1 and finding.rooms[0] == index }
}

// Says whether each of the first doorways that needs a line has one.
spec fn has_doors_before(shown: Plan, listed: [Finding], count: Size) -> Bool {
  every index in 0..count {
    if door_needs_line(shown.paced, shown.layout, index) {
      any finding in listed { finding.trouble is :door(doorway) and doorway == index }
    }
  }
}
