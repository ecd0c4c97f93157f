// What it means for a way of filling in the missing lengths to fit a survey, in one direction. Only
// claims use this, and it knows nothing about how the lengths are worked out.
import ./closing { Stride, can_end_at, length_of }
import ./survey { Blank, Spot, Survey }

// How far east, or else south, each point of each room's walk is.
pub spec data Filling { rooms: List<List<Int>> }

pub spec fn Filling.at(self, room: Int, point: Int) -> Int {
  walk = @rooms.get(room) else return 0
  walk.get(point) else 0
}

// Returns where a leg's west or north end is.
pub spec fn Filling.low(self, paced: Survey, is_east_west: Bool, spot: Spot) -> Int {
  @at(spot.room, if heads_up(paced, is_east_west, spot) { spot.leg } else { spot.leg + 1 })
}

pub spec fn Filling.high(self, paced: Survey, is_east_west: Bool, spot: Spot) -> Int {
  @at(spot.room, if heads_up(paced, is_east_west, spot) { spot.leg + 1 } else { spot.leg })
}

spec fn heads_up(paced: Survey, is_east_west: Bool, spot: Spot) -> Bool {
  survey.leg_at(paced.rooms, spot) is some(leg) and leg.heading_in(is_east_west) is :east | :south
}

// Returns the length that the filling gives a leg or a reach, or the thickness that it gives a
// wall.
pub spec fn Filling.size_of(self, paced: Survey, is_east_west: Bool, blank: Blank) -> Int {
  match blank {
    :leg(spot) => @high(paced, is_east_west, spot) - @low(paced, is_east_west, spot)
    :depth(index) => {
      doorway = paced.doorways.get(index) else return 0
      length_of(
        doorway.toward,
        @low(paced, is_east_west, doorway.to) - @low(paced, is_east_west, doorway.from),
      )
    }
  }
}

// A leg is more than zero, but a wall's thickness may be zero.
pub spec fn least_size(blank: Blank) -> Int {
  if blank is :leg(_) { 1 } else { 0 }
}

pub spec fn strides_of(paced: Survey, is_east_west: Bool, room: Size) -> [Stride] {
  found = paced.rooms.get(room) else return []
  range_list(0, found.legs.size)
    .map(leg => paced.stride_typed_for(Spot { room, leg }, is_east_west))
}

pub spec fn is_finished(paced: Survey, room: Size) -> Bool {
  paced.rooms.get(room) is some(found) and found.is_finished
}

// A room is sound unless it's finished, and either it's barred because a slant's length disagrees
// with its reaches, or no lengths for its missing legs would close it.
pub spec fn is_sound_room(paced: Survey, is_east_west: Bool, barred: [Size], room: Size) -> Bool {
  not is_finished(paced, room)
    or (not barred.has(room) and can_end_at(strides_of(paced, is_east_west, room), is_east_west, 0))
}

// A doorway is sound if both of its rooms are, and it doesn't have two widths in this direction.
pub spec fn is_sound_doorway(
  paced: Survey,
  is_east_west: Bool,
  barred: [Size],
  index: Size,
) -> Bool {
  doorway = paced.doorways.get(index) else return false
  is_sound_room(paced, is_east_west, barred, doorway.from.room)
    and is_sound_room(paced, is_east_west, barred, doorway.to.room)
    and ((doorway.toward is :east | :west) == is_east_west
      or paced.size_typed_for(doorway.from) == paced.size_typed_for(doorway.to))
}

// Says whether this lies in that direction in a sound room or doorway, and wasn't measured.
pub spec fn is_missing(paced: Survey, is_east_west: Bool, barred: [Size], blank: Blank) -> Bool {
  match blank {
    :leg(spot) => {
      if survey.leg_at(paced.rooms, spot) is none { return false }
      stride = paced.stride_typed_for(spot, is_east_west)
      (stride.heading is :east | :west) == is_east_west
        and stride.ticks is none
        and is_sound_room(paced, is_east_west, barred, spot.room)
    }
    :depth(index) => {
      doorway = paced.doorways.get(index) else return false
      (doorway.toward is :east | :west) == is_east_west
        and doorway.depth is none
        and is_sound_doorway(paced, is_east_west, barred, index)
    }
  }
}

// Says whether a room's walk is as it was measured. Its missing lengths can be anything.
pub spec fn Filling.keeps_walk(
  self,
  room: Size,
  strides: [Stride],
  is_closed: Bool,
  is_east_west: Bool,
) -> Bool {
  (not is_closed or @at(room, strides.size) == @at(room, 0)) and every i, stride in strides {
    (stride.ticks is none and (stride.heading is :east | :west) == is_east_west)
      or stride.allows(is_east_west, @at(room, i + 1) - @at(room, i))
  }
}

pub spec fn Filling.keeps_room(self, paced: Survey, is_east_west: Bool, room: Size) -> Bool {
  @keeps_walk(room, strides_of(paced, is_east_west, room), is_finished(paced, room), is_east_west)
}

pub spec fn Filling.keeps_sound_rooms(
  self,
  paced: Survey,
  is_east_west: Bool,
  barred: [Size],
) -> Bool {
  every room in 0..paced.rooms.size {
    if is_sound_room(paced, is_east_west, barred, room) { @keeps_room(paced, is_east_west, room) }
  }
}

// Says whether a doorway's two doors are opposite each other, across the wall as it was measured.
pub spec fn Filling.keeps_doorway(self, paced: Survey, is_east_west: Bool, index: Size) -> Bool {
  doorway = paced.doorways.get(index) else return false
  if (doorway.toward is :east | :west) == is_east_west {
    ticks = paced.size_of(doorway.depth) else return true
    return @size_of(paced, is_east_west, :depth(index)) == ticks
  }

  @low(paced, is_east_west, doorway.from) == @low(paced, is_east_west, doorway.to)
    and @high(paced, is_east_west, doorway.from) == @high(paced, is_east_west, doorway.to)
}

// Says whether it agrees with all of the rooms that close and the doorways that have one width.
pub spec fn Filling.fits(self, paced: Survey, is_east_west: Bool, barred: [Size]) -> Bool {
  @keeps_sound_rooms(paced, is_east_west, barred)
    and (every index in 0..paced.doorways.size {
      if is_sound_doorway(paced, is_east_west, barred, index) {
        @keeps_doorway(paced, is_east_west, index)
      }
    })
    and every blank: Blank {
      if is_missing(paced, is_east_west, barred, blank) {
        @size_of(paced, is_east_west, blank) >= least_size(blank)
      }
    }
}
