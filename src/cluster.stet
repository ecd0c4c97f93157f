// Settles missing lengths that depend on each other.
//
// Each coordinate of a walk is a measured offset from an *anchor*. Anchor 0 is where the walk
// began, and anchor n + 1 is the far end of the nth missing length.
import ./bounds { Bounds, Places }

pub data Mark { anchor: Size, offset: Int }

// A missing length, which runs from a mark toward higher coordinates, or else toward lower ones.
// It's at least `least`, and is sketched as about `usual` if it can't be worked out.
pub data Unknown { from: Mark, is_rising: Bool, least: Int, usual: Int }

// Two marks that ought to be in the same place, such as the start and the end of a room's walk.
pub data Meeting { start: Mark, end: Mark }

pub data Solution {
  // Each anchor's certain position, as an offset from the first anchor that it's fixed to.
  pins: List<Mark>,
  // A guess at each anchor's position, which is only for drawing.
  guesses: List<Int>,
  // The meetings are made in turn, and one that can't be is skipped. For each, this is the least by
  // which its end was past its start when its turn came, or 0 if it was made.
  misses_in_turn: List<Int>,
  // The same once they've all had their turns. Later meetings narrow down the missing lengths, so
  // one that was skipped can miss by more than it did, but never by less.
  misses_at_end: List<Int>,
}

pub fn Solution.sketch(self, mark: Mark) -> Int { @guesses[mark.anchor] + mark.offset }

// Returns how far `to` is beyond `from`, if just one distance fits.
pub fn Solution.distance(self, from: Mark, to: Mark) -> Int? {
  require from.anchor < @pins.size and to.anchor < @pins.size

  claim every places: Places {
    if obeys_pins(places.at, @pins) and result is some(distance) {
      position(places.at, to) - position(places.at, from) == distance
    }
  }

  (start, end) = (@pins[from.anchor], @pins[to.anchor])
  if start.anchor != end.anchor { return none }
  (end.offset + to.offset) - (start.offset + from.offset)
}

pub spec fn position(places: [Int], mark: Mark) -> Int {
  (places.get(mark.anchor) else 0) + mark.offset
}

pub spec fn is_long_enough(places: [Int], unknown: Unknown, end: Int) -> Bool {
  rise = (places.get(end) else 0) - position(places, unknown.from)
  (if unknown.is_rising { rise } else { -rise }) >= unknown.least
}

pub spec fn meets(places: [Int], meeting: Meeting) -> Bool {
  position(places, meeting.start) == position(places, meeting.end)
}

// Says whether these positions for the anchors agree with everything that was measured.
pub spec fn fits(places: [Int], unknowns: [Unknown], meetings: [Meeting]) -> Bool {
  places.size == unknowns.size + 1
    and (every i in 0..unknowns.size { is_long_enough(places, unknowns[i], i + 1) })
    and (every i in 0..meetings.size { meets(places, meetings[i]) })
}

pub spec fn obeys_pins(places: [Int], pins: [Mark]) -> Bool {
  places.size == pins.size and every i in 0..pins.size { places[i] == position(places, pins[i]) }
}

pub fn settle(unknowns: [Unknown], meetings: [Meeting]) -> Solution {
  // What's called certain is true of every way to fill in the lengths, and a miss is reported only
  // if there's no way at all.
  claim every places: Places {
    if fits(places.at, unknowns, meetings) {
      obeys_pins(places.at, result.pins) and every miss in result.misses_in_turn { miss == 0 }
    }
  }

  claim result.pins.size == unknowns.size + 1 and result.misses_in_turn.size == meetings.size

  // After a miss, no anchor is fixed to another, so none of these lengths is filled in.
  claim if result.misses_in_turn.any(miss => miss != 0) {
    every i in 0..result.pins.size { result.pins[i].anchor == i }
  }

  var bounds = Bounds.new(unknowns.size + 1), misses_in_turn = List<Int>(), pins = List<Mark>()
  for index, unknown in unknowns { add_unknown(edit bounds, unknown, index + 1) }

  for meeting in meetings {
    invariant every places: Places {
      if fits(places.at, unknowns, meetings) {
        bounds.allows(places.at) and every miss in misses_in_turn { miss == 0 }
      }
    }

    misses_in_turn.push(add_meeting(edit bounds, meeting))
  }

  is_possible = misses_in_turn.all(miss => miss == 0)
  for anchor in 0..bounds.count {
    invariant pins.size == anchor
    invariant every places: Places {
      if bounds.allows(places.at) {
        every i in 0..anchor { places.at[i] == position(places.at, pins[i]) }
      }
    }

    pins.push(if is_possible { pin(bounds, anchor) } else { Mark { anchor, offset: 0 } })
  }

  misses_at_end = meetings.map(meeting => miss_of(bounds, meeting))
  Solution { pins, guesses: guess_places(bounds, unknowns), misses_in_turn, misses_at_end }
}

fn add_unknown(edit bounds: Bounds, unknown: Unknown, end: Size) {
  claim bounds.count == old bounds.count
  claim every places: Places {
    if (old bounds).allows(places.at) and is_long_enough(places.at, unknown, end) {
      bounds.allows(places.at)
    }
  }

  from = unknown.from
  if unknown.is_rising {
    bounds.limit(end, from.anchor, -from.offset - unknown.least)
  } else {
    bounds.limit(from.anchor, end, from.offset - unknown.least)
  }
}

// Makes the marks meet and returns 0, or else returns the least by which they miss.
fn add_meeting(edit bounds: Bounds, meeting: Meeting) -> Int {
  claim bounds.count == old bounds.count
  claim every places: Places {
    if (old bounds).allows(places.at) and meets(places.at, meeting) {
      result == 0 and bounds.allows(places.at)
    }
  }

  (start, end, miss) = (meeting.start, meeting.end, miss_of(bounds, meeting))
  if miss == 0 {
    bounds.fix(start.anchor, end.anchor, start.offset - end.offset)
  }

  miss
}

fn miss_of(bounds: Bounds, meeting: Meeting) -> Int {
  (start, end) = (meeting.start, meeting.end)
  needed = start.offset - end.offset
  if bounds.lowest(start.anchor, end.anchor) is some(low) and low > needed { return low - needed }
  if bounds.highest(start.anchor, end.anchor) is some(high) and high < needed {
    return high - needed
  }

  0
}

fn pin(bounds: Bounds, anchor: Size) -> Mark {
  require anchor < bounds.count

  claim every places: Places {
    if bounds.allows(places.at) { places.at[anchor] == position(places.at, result) }
  }

  for earlier in 0..anchor {
    if bounds.exactly(earlier, anchor) is some(offset) { return Mark { anchor: earlier, offset } }
  }

  Mark { anchor, offset: 0 }
}

// Picks a believable value for each length in turn, from those that still fit. Doors and other
// short lengths go first, so that the walls take up the slack.
fn guess_places(take bounds: Bounds, unknowns: [Unknown]) -> List<Int> {
  for index in List.filled_by(unknowns.size, at => at).sorted_by(at => unknowns[at].usual) {
    unknown = unknowns[index]
    (low, high) = if unknown.is_rising {
      (unknown.from.anchor, index + 1)
    } else {
      (index + 1, unknown.from.anchor)
    }

    shortest = bounds.lowest(low, high) else panic("every missing length has a least value")
    var span = shortest + unknown.usual - unknown.least
    if bounds.highest(low, high) is some(longest) {
      span = min(span, shortest + (longest - shortest) / 2)
    }

    bounds.fix(low, high, span)
  }

  List.filled_by(
    bounds.count,
    anchor => bounds.exactly(0, anchor) else panic("every length is fixed"),
  )
}
