// No tape is exact. These say how far out a measurement may be before it matters.
import ./closing { Gap }
import ./units { Units }

// It isn't worth going back for something that's no more than this out.
pub fn error(units: Units) -> Int { units.about_cm(2) }

// A room, a ring or a slant that's no more than this out costs no floor.
pub fn small_gap(units: Units) -> Int { units.about_cm(10) }

// Says whether the tape's error explains a gap. One that isn't exact could be any size.
pub fn explains(gap: Gap, units: Units) -> Bool {
  gap.is_exact and max(gap.east.abs(), gap.south.abs()) <= error(units)
}

pub fn is_wide(gap: Gap, units: Units) -> Bool {
  max(gap.east.abs(), gap.south.abs()) > small_gap(units)
}
