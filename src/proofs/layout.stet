// What it means for a layout to show a survey's lengths and gaps truly.
part of layout

// Says whether each leg has what was typed for it, or else nothing, or the only length that fits.
spec fn shows_lengths(paced: Survey, room: Size, lengths: [Length]) -> Bool {
  every leg, length in lengths { shows_leg(paced, Spot { room, leg }, length) }
}

spec fn shows_leg(paced: Survey, spot: Spot, length: Length) -> Bool {
  if paced.typed_for(spot) is some(typed) { return length is :measured(shown) and shown == typed }

  // A door is as wide as its other side.
  shows_blank(paced, :leg(spot), length) or any doorway in paced.doorways {
    (doorway.from == spot and shows_blank(paced, :leg(doorway.to), length))
      or (doorway.to == spot and shows_blank(paced, :leg(doorway.from), length))
  }
}

spec fn shows_depth(paced: Survey, index: Size, length: Length) -> Bool {
  doorway = paced.doorways.get(index) else return false
  if doorway.depth is some(typed) { return length is :measured(shown) and shown == typed }
  shows_blank(paced, :depth(index), length)
}

spec fn shows_blank(paced: Survey, blank: Blank, length: Length) -> Bool {
  match length {
    :measured(_) => false
    :inferred(ticks) =>
      is_only_size(paced, true, blank, ticks) or is_only_size(paced, false, blank, ticks)
    :missing => true
  }
}

// Says whether every filling that fits gives it this size, and so does every one that fits what's
// left where sound routes disagree.
spec fn is_only_size(paced: Survey, is_east_west: Bool, blank: Blank, ticks: Int) -> Bool {
  opaque

  is_missing(paced, is_east_west, blank)
    and (every guess: Filling {
      if guess.fits(paced, is_east_west) { guess.size_of(paced, blank) == ticks }
    })
    and if Routes.of(paced, is_east_west) returns found {
      every guess: Filling {
        if found.allow(paced, guess) { guess.size_of(paced, blank) == ticks }
      }
    }
}

spec fn has_only_sizes(paced: Survey, is_east_west: Bool, lengths: Map<Blank, Int>) -> Bool {
  every blank, ticks in lengths { is_only_size(paced, is_east_west, blank, ticks) }
}

spec fn Tracer.has_only_sizes(self, paced: Survey) -> Bool {
  has_only_sizes(paced, true, @east_west.lengths)
    and has_only_sizes(paced, false, @north_south.lengths)
}

// Says whether a finished room has the gap that its lengths leave, and no other room has one.
spec fn shows_gap(paced: Survey, index: Size, room: RoomLayout) -> Bool {
  if index >= paced.rooms.size { return false }
  if not paced.rooms[index].is_finished { return room.gap is none }
  legs = paced.rooms[index].legs
  if room.lengths.size != legs.size { return false }
  strides = range_list(0, legs.size)
    .map(leg => Stride { heading: legs[leg].heading, ticks: room.lengths[leg].size(paced) })

  closing.has_gap(strides, room.gap)
}

spec fn Length.size(self, paced: Survey) -> Int? {
  match self {
    :measured(typed) => paced.size_of(typed)
    :inferred(ticks) => ticks
    :missing => none
  }
}
