// A slow, plain account of which lengths follow in a survey. It gives every point of every walk a
// position, and knows nothing about lines, stretches or the order that rooms were walked in.
import random
import ./floor
import ./geometry { Point, total_area }
import ./homes { Home, Walked, odd_survey }
import ./layout { Layout, Length }
import ./plan { Plan }
import ./survey { Spot, Survey }

// The point `to` is at most this far east, or south, of `from`.
data Limit { from: Size, to: Size, most: Int }

// Numbers the point that a leg starts at. Each room has one more, where its walk ends.
fn point(paced: Survey, room: Size, leg: Size) -> Size {
  paced.rooms[..room].sum(earlier => earlier.legs.size + 1) + leg
}

fn exactly(from: Size, to: Size, distance: Int) -> List<Limit> {
  [Limit { from, to, most: distance }, Limit { from: to, to: from, most: -distance }]
}

fn apart(low: Size, high: Size, length: Int?, least: Int) -> List<Limit> {
  if length is some(distance) { return exactly(low, high, distance) }
  [Limit { from: high, to: low, most: -least }]
}

// Lowers the most that each point can be until every limit holds, or returns none if they can't.
fn relax(take most: List<Int?>, limits: [Limit]) -> List<Int?>? {
  for _ in 0..=most.size {
    var is_settled = true
    for limit in limits {
      before = most[limit.from] else continue
      if most[limit.to] is some(known) and known <= before + limit.most { continue }
      most[limit.to] = before + limit.most
      is_settled = false
    }

    if is_settled { return most }
  }

  none
}

fn point_count(limits: [Limit]) -> Size {
  limits.map(limit => max(limit.from, limit.to) + 1).max() else 0
}

fn can_hold(limits: [Limit]) -> Bool {
  relax(List.filled(point_count(limits), some(0)), limits) is not none
}

fn furthest(limits: [Limit], from: Size, to: Size) -> Int? {
  var start: List<Int?> = List.filled(max(point_count(limits), max(from, to) + 1), none)
  start[from] = 0
  (try relax(start, limits))[to]
}

fn only_distance(limits: [Limit], from: Size, to: Size) -> Int? {
  most = try furthest(limits, from, to)
  if furthest(limits, to, from) == some(-most) { most } else { none }
}

fn other_side(paced: Survey, door: Spot) -> Spot? {
  doorway = try paced.doorways.first_where(doorway => doorway.from == door or doorway.to == door)
  if doorway.from == door { doorway.to } else { doorway.from }
}

fn measured(paced: Survey, spot: Spot) -> Int? {
  paced.ticks(try (paced.leg(spot).length else paced.leg(try other_side(paced, spot)).length))
}

// Returns the points at a leg's west or north end, and at its other one.
fn ends(paced: Survey, spot: Spot) -> (Size, Size) {
  start = point(paced, spot.room, spot.leg)
  if paced.leg(spot).heading is :east | :south { (start, start + 1) } else { (start + 1, start) }
}

// Returns the ends of a doorway's west or north door, and then those of its other one.
fn faces(paced: Survey, index: Size) -> ((Size, Size), (Size, Size)) {
  doorway = paced.doorways[index]
  (near, far) = (ends(paced, doorway.from), ends(paced, doorway.to))
  if doorway.toward is :east | :south { (near, far) } else { (far, near) }
}

fn room_limits(paced: Survey, room: Size, is_east_west: Bool) -> List<Limit> {
  legs = paced.rooms[room].legs
  var limits = List<Limit>()
  for index, leg in legs {
    spot = Spot { room, leg: index }
    (low, high) = ends(paced, spot)
    is_along = leg.heading.is_horizontal() == is_east_west
    limits.append(apart(low, high, if is_along { measured(paced, spot) } else { 0 }, least: 1))
  }

  if not paced.rooms[room].is_finished { return limits }
  limits + exactly(point(paced, room, 0), point(paced, room, legs.size), 0)
}

// All that the rooms that close and the doorways that agree say about one direction.
data Sound {
  is_east_west: Bool,
  closes: List<Bool>,
  rooms: List<List<Limit>>,
  doorways: Map<Size, List<Limit>>,
}

fn Sound.of(paced: Survey, is_east_west: Bool) -> Sound {
  rooms = List.filled_by(paced.rooms.size, room => room_limits(paced, room, is_east_west))
  closes = rooms.map(limits => can_hold(limits))
  var doorways = Map<Size, List<Limit>>()
  for index, doorway in paced.doorways {
    is_along = doorway.toward.is_horizontal() != is_east_west
    if not closes[doorway.from.room] or not closes[doorway.to.room] { continue }
    if is_along and measured(paced, doorway.from) != measured(paced, doorway.to) { continue }
    (low, high) = faces(paced, index)
    depth: Int? = if is_along { 0 } else { doorway.depth.map(typed => paced.ticks(typed)) }
    doorways[index] = apart(low.0, high.0, depth, least: 0) + apart(low.1, high.1, depth, least: 0)
  }

  Sound { is_east_west, closes, rooms, doorways }
}

// Returns what the rooms that close say, with just these doorways.
fn Sound.with_only(self, doorways: [Size]) -> List<Limit> {
  var limits = doorways.flat_map(doorway => @doorways[doorway])
  for room, own in @rooms {
    if @closes[room] { limits.extend(own) }
  }

  limits
}

fn Sound.limits(self) -> List<Limit> { @with_only(@doorways.keys()) }

// A length that wasn't measured, the points that it's between, and what the program made of it.
data Missing { low: Size, high: Size, shown: Length }

fn Sound.missing(self, paced: Survey, found: Layout) -> List<Missing> {
  var missing = List<Missing>()
  for room, laid_out in found.rooms {
    for leg, shown in laid_out.lengths {
      spot = Spot { room, leg }
      is_along = paced.leg(spot).heading.is_horizontal() == @is_east_west
      if not is_along or measured(paced, spot) is not none { continue }

      // A door is as wide on one side as on the other.
      (low, high) =
        ends(paced, if @closes[room] { spot } else { other_side(paced, spot) else spot })
      missing.push(Missing { low, high, shown })
    }
  }

  for index, doorway in paced.doorways {
    if doorway.depth is none and doorway.toward.is_horizontal() == @is_east_west {
      (low, high) = faces(paced, index)
      missing.push(Missing { low: low.0, high: high.0, shown: found.doorways[index].depth })
    }
  }

  missing
}

fn as_length(ticks: Int?) -> Length { :inferred(ticks else return :missing) }

// Returns the area inside a room's corners, if they all follow and its walls don't cross.
fn only_area(paced: Survey, east_west: [Limit], north_south: [Limit], room: Size) -> Int? {
  legs = paced.rooms[room].legs
  turns = List
    .filled_by(legs.size, leg => leg)
    .filter(leg => legs[leg].heading != legs[(leg + 1) % legs.size].heading)
    .map(leg => point(paced, room, leg + 1))
  var corners = List<Point>(), area = 0
  for turn in turns {
    x = try only_distance(east_west, turns[0], turn)
    corners.push(Point { x, y: try only_distance(north_south, turns[0], turn) })
  }

  for at, corner in corners {
    area += corner.x * (corners[(at + 1) % corners.size].y - corner.y)
  }

  if floor.inside(corners) is none { none } else { area.abs() }
}

fn check_lengths(paced: Survey) {
  found = Layout.of(paced)
  (east_west, north_south) = (Sound.of(paced, true), Sound.of(paced, false))
  var agree = true
  for sound in [east_west, north_south] {
    // Where sound routes disagree, this model has no answer. The next test covers those homes too.
    limits = sound.limits()
    if not can_hold(limits) {
      agree = false
      continue
    }

    for missing in sound.missing(paced, found) {
      expect missing.shown == as_length(only_distance(limits, missing.low, missing.high))
    }
  }

  for index, room in found.rooms {
    expect ((room.gap?.east else 0) == 0) == east_west.closes[index]
    expect ((room.gap?.south else 0) == 0) == north_south.closes[index]
    if agree and room.gap is none and paced.rooms[index].is_finished {
      area: Int? = if room.shape is :known(inside) { total_area(inside.rects) } else { none }
      expect area == only_area(paced, east_west.limits(), north_south.limits(), index)
    }
  }

  // Doors that can't all line up are pointed out, and those that can aren't.
  is_reported = found.doorways.any(doorway => doorway.gap is not none)
  if not agree { expect is_reported }
  if agree and [east_west, north_south].all(sound => sound.doorways.size == paced.doorways.size) {
    expect not is_reported
  }
}

test "just what follows from rooms that close and doorways that agree is filled in" (seed: u32) {
  set_time_limit(120s)
  var rng = random.new(seed)
  check_lengths(Home.draw(edit rng).with_mistakes(edit rng).walk(edit rng).paced)
}

test "that's so in any units, and with notched and unfinished rooms" (seed: u32) {
  set_time_limit(120s)
  var rng = random.new(seed)
  check_lengths(odd_survey(edit rng))
}

// Lists every leg's length and then every wall's thickness, in the home's own order.
fn all_lengths(home: Home, walked: Walked) -> List<Length> {
  found = Layout.of(walked.paced)
  var lengths = List<Length>()
  for room, pieces in home.rooms {
    for leg in 0..pieces.size {
      spot = walked.spots[Spot { room, leg }]
      lengths.push(found.rooms[spot.room].lengths[spot.leg])
    }
  }

  lengths
    + List.filled_by(home.passages.size, index => found.doorways[walked.doorways[index]].depth)
}

test "the same numbers give the same lengths, however the home is walked" (seed: u32) {
  set_time_limit(120s)
  var rng = random.new(seed)
  right = if each(true, false) { Home.draw(edit rng) } else { Home.draw_odd(edit rng) }
  home = right.with_mistakes(edit rng)
  first = all_lengths(home, home.walk(edit rng))
  for _ in 0..3 {
    for index, length in all_lengths(home, home.walk(edit rng)) { expect length == first[index] }
  }
}

fn check_blame(seed: u32) {
  var rng = random.new(seed)
  right = Home.draw(edit rng)
  var wrong = copy right
  wrong.mistype(edit rng)
  walked = wrong.walk(edit rng)
  shown = Plan.of(walked.paced)

  // A room's own missing lengths aren't held up by a route through it.
  gaps = shown.layout.rooms.filter_map(room => room.gap)
  if gaps.is_empty() or gaps.any(gap => not gap.is_exact) { return }

  (before, corrected) = (all_lengths(wrong, walked), all_lengths(right, right.walk(edit rng)))
  gains = before.count(length => length is :missing) > corrected.count(length => length is :missing)
  texts = shown.findings().map(finding => finding.text)
  blames_gap = texts.any(text => text.ends_with("until this is corrected."))
  if [true, false].all(is_east_west => can_hold(Sound.of(walked.paced, is_east_west).limits())) {
    expect blames_gap == gains
  } else {
    // A mistyped door counts on both sides, so it can also make sound routes disagree.
    expect (blames_gap or texts.any(text => text.contains("aren't filled in"))) == gains
  }
}

test "a gap holds up lengths just if correcting it fills some in" (seed: u32) {
  set_time_limit(120s)
  check_blame(seed)
}

test "a mistyped door can open one room and put a ring out as well" { check_blame(400_086_571) }
