// Whether a room's walk can come back to its start, and how far it misses if it can't.
import ./heading { Heading }

// A leg of a walk, or one reach of a slant, with its length if that's known.
pub data Stride { heading: Heading, ticks: Int? }

// How far something is from where it should be. If it isn't exact, it depends on missing lengths,
// and this is the least that it can be.
pub data Gap { east: Int, south: Int, is_exact: Bool }

pub fn Gap.along(self, is_east_west: Bool) -> Int {
  if is_east_west { @east } else { @south }
}

// How far east, or else south, each point of a walk is.
spec data Walk { at: List<Int> }

// Returns how long a leg has to be to end this far east, or south, of where it began.
pub spec fn length_of(heading: Heading, rise: Int) -> Int {
  if heading is :east | :south { rise } else { -rise }
}

pub spec fn Stride.allows(self, is_east_west: Bool, rise: Int) -> Bool {
  if (@heading is :east | :west) != is_east_west { return rise == 0 }
  if @ticks is some(known) {
    length_of(@heading, rise) == known
  } else {
    length_of(@heading, rise) >= 1
  }
}

// Says whether the walk has these strides' lengths, and is more than zero for each missing one.
pub spec fn follows(walk: [Int], strides: [Stride], is_east_west: Bool) -> Bool {
  walk.size == strides.size + 1
    and every i in 0..strides.size { strides[i].allows(is_east_west, walk[i + 1] - walk[i]) }
}

pub spec fn overshoot(walk: [Int]) -> Int { (walk.last() else 0) - (walk.first() else 0) }

// Says whether some lengths for the missing strides make the walk end this far past its start.
pub spec fn can_end_at(strides: [Stride], is_east_west: Bool, distance: Int) -> Bool {
  any walk: Walk {
    follows(walk.at, strides, is_east_west) and overshoot(walk.at) == distance
  }
}

// Says whether the walk can end this far past its start, and no nearer. If it's exact and isn't
// zero, the walk can't end anywhere else.
pub spec fn misses_by(
  strides: [Stride],
  is_east_west: Bool,
  distance: Int,
  is_exact: Bool,
) -> Bool {
  can_end_at(strides, is_east_west, distance) and every walk: Walk {
    if follows(walk.at, strides, is_east_west) and distance != 0 {
      (if distance > 0 { overshoot(walk.at) >= distance } else { overshoot(walk.at) <= distance })
        and (not is_exact or overshoot(walk.at) == distance)
    }
  }
}

// Says whether the walk has just this gap, or can close both ways if there's none.
pub spec fn has_gap(east_west: [Stride], north_south: [Stride], gap: Gap?) -> Bool {
  miss = gap else return can_end_at(east_west, true, 0) and can_end_at(north_south, false, 0)
  (miss.east != 0 or miss.south != 0)
    and misses_by(east_west, true, miss.east, miss.is_exact)
    and misses_by(north_south, false, miss.south, miss.is_exact)
}

// Takes the walk as it counts east and west, and as it counts north and south.
pub fn find_gap(east_west: [Stride], north_south: [Stride]) -> Gap? {
  claim has_gap(east_west, north_south, result)

  (east, is_east_exact) = miss(east_west, is_east_west: true)
  (south, is_south_exact) = miss(north_south, is_east_west: false)
  if east == 0 and south == 0 { return none }
  Gap { east, south, is_exact: is_east_exact and is_south_exact }
}

pub fn can_close(strides: [Stride], is_east_west: Bool) -> Bool {
  claim result == can_end_at(strides, is_east_west, 0)

  miss(strides, is_east_west).0 == 0
}

// With each missing length at its least, what's left has to be made up by one that heads back.
// Returns what's left if there's no such length, and whether that's exact.
fn miss(strides: [Stride], is_east_west: Bool) -> (Int, Bool) {
  claim misses_by(strides, is_east_west, result.0, result.1)

  var left = 0, rising: Size? = none, falling: Size? = none
  spec var shortest: List<Int> = [0]
  for at, stride in strides {
    invariant follows(shortest, strides[..at], is_east_west) and overshoot(shortest) == left
    invariant if rising is some(i) { i < at and strides[i].stretches(is_east_west, 1) }
    invariant if falling is some(i) { i < at and strides[i].stretches(is_east_west, -1) }
    invariant every walk: Walk {
      if follows(walk.at, strides, is_east_west) {
        (falling is not none or walk.at[at] - walk.at[0] >= left)
          and (rising is not none or walk.at[at] - walk.at[0] <= left)
      }
    }

    sign = stride.heading.along(is_east_west)
    left += sign * (stride.ticks else 1)
    spec shortest = shortest + [shortest[0] + left]
    if stride.ticks is none and sign > 0 { rising = at }
    if stride.ticks is none and sign < 0 { falling = at }
  }

  if (if left > 0 { falling } else { rising }) is some(back) {
    proof stretch(shortest, strides, is_east_west, back, -left)
    return (0, true)
  }

  (left, left == 0 or (rising is none and falling is none))
}

spec fn Stride.stretches(self, is_east_west: Bool, by: Int) -> Bool {
  @ticks is none and (@heading is :east | :west) == is_east_west and length_of(@heading, by) >= 0
}

// Making one missing length longer moves all of the walk that comes after it.
proof fn stretch(walk: [Int], strides: [Stride], is_east_west: Bool, at: Int, by: Int) {
  require follows(walk, strides, is_east_west) and 0 <= at < strides.size
  require strides[at].stretches(is_east_west, by)

  claim can_end_at(strides, is_east_west, overshoot(walk) + by)

  moved = range_list(0, walk.size).map(i => if i > at { walk[i] + by } else { walk[i] })
  ends_at(Walk { at: moved }, strides, is_east_west, overshoot(walk) + by)
}

proof fn ends_at(walk: Walk, strides: [Stride], is_east_west: Bool, distance: Int) {
  require follows(walk.at, strides, is_east_west) and overshoot(walk.at) == distance

  claim can_end_at(strides, is_east_west, distance)
}

test "a missing length takes up a gap only if it heads back" {
  measured = [Stride { heading: :east, ticks: 5 }, Stride { heading: :south, ticks: 2 }]
  expect find_gap(measured, measured) == Gap { east: 5, south: 2, is_exact: true }
  expect find_gap(measured + [Stride { heading: :west, ticks: none }], measured)
    == Gap { east: 0, south: 2, is_exact: true }
  expect find_gap(measured + [Stride { heading: :east, ticks: none }], measured)
    == Gap { east: 6, south: 2, is_exact: false }
}
