// A slow, plain account of which lengths follow in a home, which knows nothing about walks.
import random
import ./geometry { total_area }
import ./homes { Home, Walked, clockwise, legs_per_room }
import ./layout { Layout, Length }
import ./plan { Plan }
import ./survey { Spot }

// `to` is at most this far east, or south, of `from`. Each is the start of one of the home's legs.
data Limit { from: Size, to: Size, most: Int }

fn point(room: Size, leg: Size) -> Size { room * legs_per_room + leg % legs_per_room }

fn exactly(from: Size, to: Size, distance: Int) -> List<Limit> {
  [Limit { from, to, most: distance }, Limit { from: to, to: from, most: -distance }]
}

fn apart(low: Size, high: Size, length: Int?, least: Int) -> List<Limit> {
  if length is some(distance) { return exactly(low, high, distance) }
  [Limit { from: high, to: low, most: -least }]
}

// Lowers the most that each point can be until every limit holds, or returns none if they can't.
fn relax(take most: List<Int?>, limits: [Limit]) -> List<Int?>? {
  for _ in 0..=most.size {
    var is_settled = true
    for limit in limits {
      before = most[limit.from] else continue
      if most[limit.to] is some(known) and known <= before + limit.most { continue }
      most[limit.to] = before + limit.most
      is_settled = false
    }

    if is_settled { return most }
  }

  none
}

fn can_hold(home: Home, limits: [Limit]) -> Bool {
  relax(List.filled(home.rooms.size * legs_per_room, some(0)), limits) is not none
}

fn furthest(home: Home, limits: [Limit], from: Size, to: Size) -> Int? {
  start =
    List.filled_by(home.rooms.size * legs_per_room, at => if at == from { some(0) } else { none })
  (try relax(start, limits))[to]
}

fn only_distance(home: Home, limits: [Limit], from: Size, to: Size) -> Int? {
  most = try furthest(home, limits, from, to)
  if furthest(home, limits, to, from) == some(-most) { most.abs() } else { none }
}

fn other_side(home: Home, door: Spot) -> Spot? {
  passage = try home.passages.first_where(passage => passage.one == door or passage.other == door)
  if passage.one == door { passage.other } else { passage.one }
}

fn measured(home: Home, spot: Spot) -> Int? {
  if home.rooms[spot.room][spot.leg] is some(length) { return length }
  other = try other_side(home, spot)
  home.rooms[other.room][other.leg]
}

fn room_limits(home: Home, room: Size, is_east_west: Bool) -> List<Limit> {
  var limits = List<Limit>()
  for leg in 0..legs_per_room {
    (start, end) = (point(room, leg), point(room, leg + 1))
    length = measured(home, Spot { room, leg })
    limits.append(
      if clockwise(leg).is_horizontal() != is_east_west {
        exactly(start, end, 0)
      } else if clockwise(leg) is :east | :south {
        apart(start, end, length, least: 1)
      } else {
        apart(end, start, length, least: 1)
      }
    )
  }

  limits
}

// All that the rooms that close and the doorways that agree say about one direction.
data Sound { closes: List<Bool>, limits: List<Limit> }

fn Sound.of(home: Home, is_east_west: Bool) -> Sound {
  rooms = List.filled_by(home.rooms.size, room => room_limits(home, room, is_east_west))
  closes = rooms.map(limits => can_hold(home, limits))
  var limits = List<Limit>()
  for room, own in rooms {
    if closes[room] { limits.extend(own) }
  }

  for passage in home.passages {
    (one, other) = (passage.one, passage.other)
    is_along = clockwise(one.leg).is_horizontal() == is_east_west
    if not closes[one.room] or not closes[other.room] { continue }
    if is_along and measured(home, one) != measured(home, other) { continue }
    for jamb in 0..2 {
      (near, far) = (point(one.room, one.leg + jamb), point(other.room, other.leg + 1 - jamb))
      limits.append(apart(near, far, if is_along { 0 } else { passage.depth }, least: 0))
    }
  }

  Sound { closes, limits }
}

fn Sound.leg(self, home: Home, spot: Spot) -> Int? {
  // A door is as wide on one side as on the other.
  side = if @closes[spot.room] { spot } else { try other_side(home, spot) }
  only_distance(home, @limits, point(side.room, side.leg), point(side.room, side.leg + 1))
}

fn filled_in(length: Length) -> Int? {
  if length is :inferred(ticks) { ticks } else { none }
}

fn draw_mistyped(edit rng: random.Rng) -> Home {
  var home = Home.draw(edit rng)
  for _ in 0..rng.below(5) { home.mistype(edit rng) }
  home
}

test "just what follows from rooms that close and doorways that agree is filled in" (seed: u32) {
  set_time_limit(120s)
  var rng = random.new(seed)
  home = draw_mistyped(edit rng)
  walked = home.walk(edit rng)
  found = Layout.of(walked.paced)
  (east_west, north_south) = (Sound.of(home, true), Sound.of(home, false))

  // Where sound routes disagree, this model has no answer. The next test covers those homes too.
  (agrees_east, agrees_south) =
    (can_hold(home, east_west.limits), can_hold(home, north_south.limits))
  for leg, spot in walked.spots {
    is_east_west = clockwise(leg.leg).is_horizontal()
    if measured(home, leg) is none and (if is_east_west { agrees_east } else { agrees_south }) {
      sound = if is_east_west { east_west } else { north_south }
      expect filled_in(found.rooms[spot.room].lengths[spot.leg]) == sound.leg(home, leg)
    }
  }

  for index, passage in home.passages {
    is_east_west = not clockwise(passage.one.leg).is_horizontal()
    if passage.depth is none and (if is_east_west { agrees_east } else { agrees_south }) {
      limits = if is_east_west { east_west.limits } else { north_south.limits }
      (near, far) =
        (point(passage.one.room, passage.one.leg), point(passage.other.room, passage.other.leg))
      expect filled_in(found.doorways[walked.doorways[index]].depth)
        == only_distance(home, limits, near, far)
    }
  }

  for room in 0..home.rooms.size {
    if agrees_east and agrees_south and east_west.closes[room] and north_south.closes[room] {
      shape = found.rooms[walked.spots[Spot { room, leg: 0 }].room].shape
      area: Int? = if shape is :known(floor) { total_area(floor.rects) } else { none }
      expect area == only_area(home, east_west.limits, north_south.limits, room)
    }
  }
}

fn only_area(home: Home, east_west: [Limit], north_south: [Limit], room: Size) -> Int? {
  (northwest, southeast) = (point(room, 0), point(room, 6))
  width = try only_distance(home, east_west, northwest, southeast)
  width * (try only_distance(home, north_south, northwest, southeast))
}

// Lists every leg's length and then every wall's thickness, in the home's own order.
fn all_lengths(home: Home, walked: Walked) -> List<Length> {
  found = Layout.of(walked.paced)
  legs = List.filled_by(home.rooms.size * legs_per_room, at => {
    spot = walked.spots[Spot { room: at / legs_per_room, leg: at % legs_per_room }]
    found.rooms[spot.room].lengths[spot.leg]
  })

  legs + List.filled_by(home.passages.size, index => found.doorways[walked.doorways[index]].depth)
}

test "the same numbers give the same lengths, however the home is walked" (seed: u32) {
  set_time_limit(120s)
  var rng = random.new(seed)
  home = draw_mistyped(edit rng)
  first = all_lengths(home, home.walk(edit rng))
  for _ in 0..3 {
    for index, length in all_lengths(home, home.walk(edit rng)) { expect length == first[index] }
  }
}

fn check_blame(seed: u32) {
  var rng = random.new(seed)
  right = Home.draw(edit rng)
  var wrong = copy right
  wrong.mistype(edit rng)
  walked = wrong.walk(edit rng)
  shown = Plan.of(walked.paced)

  // A room's own missing lengths aren't held up by a route through it.
  gaps = shown.layout.rooms.filter_map(room => room.gap)
  if gaps.is_empty() or gaps.any(gap => not gap.is_exact) { return }

  (before, corrected) = (all_lengths(wrong, walked), all_lengths(right, right.walk(edit rng)))
  gains = before.count(length => length is :missing) > corrected.count(length => length is :missing)
  texts = shown.findings().map(finding => finding.text)
  blames_gap = texts.any(text => text.ends_with("until this is corrected."))
  if [true, false].all(is_east_west => can_hold(wrong, Sound.of(wrong, is_east_west).limits)) {
    expect blames_gap == gains
  } else {
    // A mistyped door counts on both sides, so it can also make sound routes disagree.
    expect (blames_gap or texts.any(text => text.contains("aren't filled in"))) == gains
  }
}

test "a gap holds up lengths just if correcting it fills some in" (seed: u32) {
  set_time_limit(120s)
  check_blame(seed)
}

test "a mistyped door can open one room and put a ring out as well" { check_blame(400_086_571) }
