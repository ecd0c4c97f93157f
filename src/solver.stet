// Settles all of a plan's missing lengths, one cluster at a time, so that a mistake in one room
// doesn't stop lengths from being filled in elsewhere.
import graph { UnionFind }
import ./bounds { Places }
import ./cluster {
  Mark, Meeting, Solution, Unknown, fits, is_long_enough, meets, obeys_pins, position,
}

// The indexes of some missing lengths, in order, and of the meetings that tie them together.
data Members { unknowns: List<Size> = [], meetings: List<Size> = [] }

// Each unknown has to start from an earlier anchor than its own.
pub fn solve(unknowns: [Unknown], meetings: [Meeting]) -> Solution {
  // What's called certain is true of every way to fill in the lengths, and a miss is reported only
  // if there's no way at all.
  claim result.pins.size == unknowns.size + 1
  claim every places: Places {
    if fits(places.at, unknowns, meetings) { is_true_of(result, places.at) }
  }

  // A meeting that doesn't depend on any missing length is in no cluster, so its miss is final.
  misses = meetings.map(meeting => {
    if meeting.start.anchor == meeting.end.anchor {
      meeting.end.offset - meeting.start.offset
    } else {
      0
    }
  })

  anchors = unknowns.size + 1
  pins = List.filled_by(anchors, anchor => Mark { anchor, offset: 0 })
  var whole = Solution {
    pins,
    guesses: List.filled(anchors, 0),
    misses_in_turn: misses,
    misses_at_end: misses,
  }

  for members in find_clusters(unknowns, meetings) {
    settle_into(edit whole, members, unknowns, meetings)
  }

  whole
}

spec fn is_true_of(solution: Solution, places: [Int]) -> Bool {
  obeys_pins(places, solution.pins) and every miss in solution.misses_in_turn { miss == 0 }
}

// Returns the clusters in the order of their first unknowns, so each hangs from an earlier one.
fn find_clusters(unknowns: [Unknown], meetings: [Meeting]) -> List<Members> {
  routes = meetings.map(meeting => unknowns_between(unknowns, meeting))
  var tied = UnionFind.new()
  for route in routes {
    for index in route { _ = tied.union(route[0], index) }
  }

  var clusters = Map<Size, Members>()
  for index in 0..unknowns.size {
    clusters.get_or_insert(tied.find(index), Members {}).unknowns.push(index)
  }

  for index, route in routes {
    if route.first() is some(first) { clusters[tied.find(first)].meetings.push(index) }
  }

  clusters.values()
}

// Returns the missing lengths on the way from one of a meeting's marks to the other.
fn unknowns_between(unknowns: [Unknown], meeting: Meeting) -> List<Size> {
  var one = meeting.start.anchor, other = meeting.end.anchor, route = List<Size>()
  while one != other {
    if one < other { swap(edit one, edit other) }
    route.push(one - 1)
    one = unknowns[one - 1].from.anchor
  }

  route
}

fn settle_into(edit whole: Solution, members: Members, unknowns: [Unknown], meetings: [Meeting]) {
  claim whole.pins.size == old whole.pins.size
  claim every places: Places {
    if fits(places.at, unknowns, meetings) and is_true_of(old whole, places.at) {
      is_true_of(whole, places.at)
    }
  }

  // The cluster has its own numbers for anchors, and its 0 is the one that it hangs from.
  top = unknowns[members.unknowns[0]].from.anchor
  anchors: List<Size> = [top] + members.unknowns.map(index => index + 1)
  part = settle_alone(anchors, members, unknowns, meetings)

  for local in 1..anchors.size {
    pin = part.pins[local]
    base = if pin.anchor == 0 {
      whole.pins[top]
    } else {
      Mark { anchor: anchors[pin.anchor], offset: 0 }
    }

    whole.pins[anchors[local]] = Mark { ..base, offset: base.offset + pin.offset }
    whole.guesses[anchors[local]] = whole.guesses[top] + part.guesses[local]
  }

  for local, index in members.meetings {
    whole.misses_in_turn[index] = part.misses_in_turn[local]
    whole.misses_at_end[index] = part.misses_at_end[local]
  }
}

// Settles one cluster, whose anchors are numbered by their places in `anchors`.
fn settle_alone(
  anchors: [Size],
  members: Members,
  unknowns: [Unknown],
  meetings: [Meeting],
) -> Solution {
  proved require anchors.size == members.unknowns.size + 1
  proved require every i, index in members.unknowns { anchors[i + 1] == index + 1 }

  claim every places: Places {
    if fits(places.at, unknowns, meetings) { is_true_of(result, picked(places, anchors).at) }
  }

  own_unknowns = members.unknowns.map(index => Unknown {
    ..unknowns[index],
    from: renumber(unknowns[index].from, anchors),
  })

  own_meetings = members.meetings.map(index => Meeting {
    start: renumber(meetings[index].start, anchors),
    end: renumber(meetings[index].end, anchors),
  })

  // Whatever fits the whole plan fits the cluster, under the cluster's own numbers.
  prove every places: Places {
    if fits(places.at, unknowns, meetings) {
      fits(picked(places, anchors).at, own_unknowns, own_meetings)
    }
  }

  cluster.settle(own_unknowns, own_meetings)
}

spec fn picked(places: Places, anchors: [Size]) -> Places {
  Places { at: anchors.map(anchor => places.at.get(anchor) else 0) }
}

fn renumber(mark: Mark, anchors: [Size]) -> Mark {
  claim anchors.get(result.anchor) == mark.anchor and result.offset == mark.offset

  Mark { ..mark, anchor: anchors.find(mark.anchor) else panic("a cluster has all of its anchors") }
}
