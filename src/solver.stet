// Settles all of a plan's missing lengths, one cluster at a time, so that a mistake in one room
// doesn't stop lengths from being filled in elsewhere.
import graph { UnionFind }
import ./cluster { Mark, Meeting, Solution, Unknown }

// The indexes of some missing lengths, in order, and of the meetings that tie them together.
data Members { unknowns: List<Size> = [], meetings: List<Size> = [] }

// Each unknown has to start from an earlier anchor than its own.
pub fn solve(unknowns: [Unknown], meetings: [Meeting]) -> Solution {
  // These misses are final for the meetings that don't depend on any missing length.
  misses = meetings.map(meeting => meeting.end.offset - meeting.start.offset)
  anchors = unknowns.size + 1
  pins = List.filled(anchors, Mark { anchor: 0, offset: 0 })
  var whole = Solution { pins, guesses: List.filled(anchors, 0), misses }
  for members in find_clusters(unknowns, meetings) {
    settle_into(edit whole, members, unknowns, meetings)
  }

  whole
}

// Returns the clusters in the order of their first unknowns, so each hangs from an earlier one.
fn find_clusters(unknowns: [Unknown], meetings: [Meeting]) -> List<Members> {
  routes = meetings.map(meeting => unknowns_between(unknowns, meeting))
  var tied = UnionFind.new()
  for route in routes {
    for index in route { _ = tied.union(route[0], index) }
  }

  var clusters = Map<Size, Members>()
  for index in 0..unknowns.size {
    clusters.get_or_insert(tied.find(index), Members {}).unknowns.push(index)
  }

  for index, route in routes {
    if route.first() is some(first) { clusters[tied.find(first)].meetings.push(index) }
  }

  clusters.values()
}

// Returns the missing lengths on the way from one of a meeting's marks to the other.
fn unknowns_between(unknowns: [Unknown], meeting: Meeting) -> List<Size> {
  var one = meeting.start.anchor, other = meeting.end.anchor, route = List<Size>()
  while one != other {
    if one < other { swap(edit one, edit other) }
    route.push(one - 1)
    one = unknowns[one - 1].from.anchor
  }

  route
}

fn settle_into(edit whole: Solution, members: Members, unknowns: [Unknown], meetings: [Meeting]) {
  // The cluster has its own numbers for anchors, and its 0 is the one that it hangs from.
  top = unknowns[members.unknowns[0]].from.anchor
  anchors: List<Size> = [top] + members.unknowns.map(index => index + 1)
  part = cluster.settle(
    members.unknowns.map(index => Unknown {
      ..unknowns[index],
      from: renumber(unknowns[index].from, anchors),
    }),
    members.meetings.map(index => Meeting {
      start: renumber(meetings[index].start, anchors),
      end: renumber(meetings[index].end, anchors),
    }),
  )

  for local in 1..anchors.size {
    pin = part.pins[local]
    base = if pin.anchor == 0 {
      whole.pins[top]
    } else {
      Mark { anchor: anchors[pin.anchor], offset: 0 }
    }

    whole.pins[anchors[local]] = Mark { ..base, offset: base.offset + pin.offset }
    whole.guesses[anchors[local]] = whole.guesses[top] + part.guesses[local]
  }

  for local, index in members.meetings { whole.misses[index] = part.misses[local] }
}

fn renumber(mark: Mark, anchors: [Size]) -> Mark {
  Mark { ..mark, anchor: anchors.find(mark.anchor) else panic("a cluster has all of its anchors") }
}
