fn mark(anchor: Size, offset: Int) -> Mark { Mark { anchor, offset } }

fn rising(from: Mark) -> Unknown { Unknown { from, is_rising: true, least: 1, usual: 20 } }

fn meet(start: Mark, end: Mark) -> Meeting { Meeting { start, end } }

test "two lengths with a known sum are left open, but the sum is known" {
  solution = solve([rising(mark(0, 0)), rising(mark(1, 8))], [meet(mark(0, 30), mark(2, 0))])
  expect solution.distance(mark(0, 0), mark(1, 0)) is none
  expect solution.distance(mark(0, 0), mark(2, 0)) == 30
  expect solution.sketch(mark(1, 0)) == 11
}

test "a length that two meetings disagree about is left open, and others are still settled" {
  solution = solve(
    [rising(mark(0, 0)), rising(mark(1, 0))],
    [meet(mark(0, 30), mark(1, 0)), meet(mark(0, 33), mark(1, 0)), meet(mark(1, 7), mark(2, 0))],
  )
  expect solution.distance(mark(0, 0), mark(1, 0)) is none
  expect solution.distance(mark(1, 0), mark(2, 0)) == 7
  expect solution.misses_in_turn == [0, -3, 0]
}

test "a meeting that's skipped misses by more once a later one has settled its length" {
  solution =
    solve([rising(mark(0, 0))], [meet(mark(0, 0), mark(1, 0)), meet(mark(0, 50), mark(1, 0))])
  expect solution.misses_in_turn == [1, 0] and solution.misses_at_end == [50, 0]
}

// A small system is made by hiding some true lengths. Then a meeting may be put out by `error`.
type Pick = Int where 0 <= it <= 11
type Small = Int where 1 <= it <= 3
type Error = exact | accurate | precise | over | under
data Hidden { parent: Pick, offset: Small, is_rising: Bool, length: Small }
data Tie { start: Pick, end: Pick, error: Error }
type Few<T> = List<T> where it.size <= 3

// No value that's forced can be longer than this, so trying up to here finds every kind of answer.
const longest_tried = 24

fn places_for(unknowns: [Unknown], lengths: [Int]) -> List<Int> {
  var places: List<Int> = [0]
  for index, unknown in unknowns {
    step = if unknown.is_rising { lengths[index] } else { -lengths[index] }
    places.push(places[unknown.from.anchor] + unknown.from.offset + step)
  }

  places
}

fn meets_all(places: [Int], meetings: [Meeting]) -> Bool {
  meetings.all(meeting => {
    places[meeting.start.anchor] + meeting.start.offset
      == places[meeting.end.anchor] + meeting.end.offset
  })
}

fn all_that_fit(unknowns: [Unknown], meetings: [Meeting]) -> List<List<Int>> {
  var found = List<List<Int>>()
  for code in 0..longest_tried.pow(unknowns.size) {
    lengths = List.filled_by(unknowns.size, at => code / longest_tried.pow(at) % longest_tried + 1)
    places = places_for(unknowns, lengths)
    if meets_all(places, meetings) { found.push(places) }
  }

  found
}

test "a distance is known exactly when trying every value finds just one" (
  hidden: Few<Hidden>,
  ties: Few<Tie>,
) {
  set_time_limit(120s)
  var unknowns = List<Unknown>()
  for index, one in hidden {
    unknowns.push(Unknown {
      from: mark(one.parent % (index + 1), one.offset),
      is_rising: one.is_rising,
      least: 1,
      usual: 5,
    })
  }

  truth = places_for(unknowns, hidden.map(one => one.length))
  meetings = ties.map(tie => {
    (start, end) = (tie.start % truth.size, tie.end % truth.size)
    error = match tie.error {
      :over => 2
      :under => -2
      else => 0
    }

    meet(mark(start, truth[end] - truth[start]), mark(end, error))
  })

  solution = solve(unknowns, meetings)
  fitting = all_that_fit(unknowns, meetings)
  expect solution.misses_in_turn.all(miss => miss == 0) == not fitting.is_empty()
  if fitting.is_empty() { return }

  expect meets_all(solution.guesses, meetings)
  for from in 0..truth.size {
    for to in 0..truth.size {
      distances = Set.of(fitting.map(places => places[to] - places[from])).keys()
      expected = if distances.size == 1 { distances.first() } else { none }
      expect solution.distance(mark(from, 0), mark(to, 0)) == expected
    }
  }
}
