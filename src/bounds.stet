// What's known about the distances between some places on a line. After each new limit, every
// distance's bounds are as tight as they can be, so any value within them is possible.

// `most[from][to]` is the most that `to` can be beyond `from`, or none if there's no limit.
pub type Bounds { pub readonly count: Size, most: List<List<Int?>> }
  claim @most.size == @count and every row in @most { row.size == @count }

// A position for each place. Unlike the code's numbers, these have no limit.
pub spec data Places { at: List<Int> }

// Says whether the places could really be at these positions.
pub spec fn Bounds.allows(self, places: [Int]) -> Bool {
  places.size == @count
    and every from in 0..@count { row_allows(@most[from], places[from], places) }
}

spec fn row_allows(row: [Int?], origin: Int, places: [Int]) -> Bool {
  row.size == places.size and every to in 0..row.size {
    if row[to] is some(most) { places[to] - origin <= most }
  }
}

pub fn Bounds.new(count: Size) -> Bounds {
  claim result.count == count
  claim every places: Places {
    if places.at.size == count { result.allows(places.at) }
  }

  most = List.filled_by(count, from => List.filled_by(count, to => if from == to {
    some(0)
  } else {
    none
  }))

  Bounds { count, most }
}

// Returns the most that `to` can be beyond `from`.
pub fn Bounds.highest(self, from: Size, to: Size) -> Int? {
  require from < @count and to < @count

  claim every places: Places {
    if @allows(places.at) and result is some(most) { places.at[to] - places.at[from] <= most }
  }

  @most[from][to]
}

// Returns the least that `to` can be beyond `from`.
pub fn Bounds.lowest(self, from: Size, to: Size) -> Int? { -(try @highest(to, from)) }

// Returns how far `to` is beyond `from`, if only one distance is possible.
pub fn Bounds.exactly(self, from: Size, to: Size) -> Int? {
  require from < @count and to < @count

  claim every places: Places {
    if @allows(places.at) and result is some(distance) {
      places.at[to] - places.at[from] == distance
    }
  }

  most = try @highest(from, to)
  if @lowest(from, to) == some(most) { most } else { none }
}

// Records that `to` is at most this far beyond `from`. The bounds so far have to allow that.
pub fn Bounds.limit(edit self, from: Size, to: Size, most: Int) {
  require from < @count and to < @count

  // Nothing is ruled out that meets both the new limit and the earlier ones.
  claim @count == old @count
  claim every places: Places {
    if (old self).allows(places.at) and places.at[to] - places.at[from] <= most {
      @allows(places.at)
    }
  }

  onward = copy @most[to]
  for edit row in @most {
    if row[from] is some(before) and is_tighter(before + most, row[to]) {
      tighten(edit row, before + most, onward)
    }
  }
}

// Records that `to` is exactly this far beyond `from`.
pub fn Bounds.fix(edit self, from: Size, to: Size, distance: Int) {
  @limit(from, to, distance)
  @limit(to, from, -distance)
}

fn is_tighter(most: Int, than: Int?) -> Bool {
  if than is some(known) { most < known } else { true }
}

// Tightens a row by going through a place that's at most `lead` away, and whose own row is
// `onward`.
fn tighten(edit row: [Int?], lead: Int, onward: [Int?]) {
  require row.size == onward.size

  claim every to in 0..row.size {
    row[to] == (old row)[to] or (onward[to] is some(rest) and row[to] == some(lead + rest))
  }

  for to, bound in onward {
    if bound is some(rest) and is_tighter(lead + rest, row[to]) { row[to] = lead + rest }
  }
}

test "limits combine along a chain" {
  var bounds = Bounds.new(3)
  bounds.limit(1, 0, -1)
  bounds.limit(2, 1, -1)
  expect bounds.lowest(0, 2) == 2 and bounds.highest(0, 2) is none

  bounds.fix(0, 2, 10)
  expect bounds.highest(0, 1) == 9 and bounds.exactly(0, 1) is none

  bounds.fix(1, 2, 4)
  expect bounds.exactly(0, 1) == 6
}
