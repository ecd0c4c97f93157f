// A slow, plain account of which lengths follow in a survey. It gives every point of every walk a
// position, and knows nothing about lines, stretches or the order that rooms were walked in.
import random
import ./floor
import ./geometry { Point }
import ./homes { Home, Walked, disputed_survey, odd_survey, slanted_survey }
import ./layout { Layout, RoomLayout }
import ./lengths { Length }
import ./survey { Spot, Survey }

// The point `to` is at most this far east, or south, of `from`. A limit that's loose only says
// that a missing length isn't too short.
data Limit { from: Size, to: Size, most: Int, is_loose: Bool = false }

// Numbers the point that a leg starts at. Each room has one more, where its walk ends.
fn point(paced: Survey, room: Size, leg: Size) -> Size {
  paced.rooms[..room].sum(earlier => earlier.legs.size + 1) + leg
}

fn exactly(from: Size, to: Size, distance: Int) -> List<Limit> {
  [Limit { from, to, most: distance }, Limit { from: to, to: from, most: -distance }]
}

fn apart(low: Size, high: Size, length: Int?, least: Int) -> List<Limit> {
  if length is some(distance) { return exactly(low, high, distance) }
  [Limit { from: high, to: low, most: -least, is_loose: true }]
}

// Lowers the most that each point can be until every limit holds, or returns none if they can't.
fn relax(take most: List<Int?>, limits: [Limit]) -> List<Int?>? {
  for _ in 0..=most.size {
    var is_settled = true
    for limit in limits {
      before = most[limit.from] else continue
      if most[limit.to] is some(known) and known <= before + limit.most { continue }
      most[limit.to] = before + limit.most
      is_settled = false
    }

    if is_settled { return most }
  }

  none
}

fn point_count(limits: [Limit]) -> Size {
  limits.map(limit => max(limit.from, limit.to) + 1).max() else 0
}

fn can_hold(limits: [Limit]) -> Bool {
  relax(List.filled(point_count(limits), some(0)), limits) is not none
}

fn furthest(limits: [Limit], from: Size, to: Size) -> Int? {
  var start: List<Int?> = List.filled(max(point_count(limits), max(from, to) + 1), none)
  start[from] = 0
  (try relax(start, limits))[to]
}

fn only_distance(limits: [Limit], from: Size, to: Size) -> Int? {
  most = try furthest(limits, from, to)
  if furthest(limits, to, from) == some(-most) { most } else { none }
}

fn other_side(paced: Survey, door: Spot) -> Spot? {
  doorway = try paced.doorways.first_where(doorway => doorway.from == door or doorway.to == door)
  if doorway.from == door { doorway.to } else { doorway.from }
}

fn measured(paced: Survey, spot: Spot) -> Int? {
  paced.ticks(try (paced.leg(spot).length else paced.leg(try other_side(paced, spot)).length))
}

// Is 1 if a leg goes east, or else south, -1 if it goes the other way, and 0 if it does neither.
fn sense(paced: Survey, spot: Spot, is_east_west: Bool) -> Int {
  leg = paced.leg(spot)
  leg.heading.along(is_east_west) + (leg.slant?.toward.along(is_east_west) else 0)
}

fn root(square: Int) -> Int {
  F64(square).sqrt().round().to_int() else panic("it isn't negative")
}

// Returns what was typed for a slant's reach in this direction, and for its other one.
fn typed_reaches(paced: Survey, spot: Spot, is_east_west: Bool) -> (Text?, Text?) {
  slant = paced.leg(spot).slant else return (none, none)
  if slant.toward.along(is_east_west) == 0 {
    (slant.ahead, slant.aside)
  } else {
    (slant.aside, slant.ahead)
  }
}

// Returns how far a leg goes in one direction, if its own numbers say.
fn extent(paced: Survey, spot: Spot, is_east_west: Bool) -> Int? {
  if sense(paced, spot, is_east_west) == 0 { return 0 }
  if paced.leg(spot).slant is none { return measured(paced, spot) }
  (own, other) = typed_reaches(paced, spot, is_east_west)
  if own is some(typed) { return paced.ticks(typed) }
  root((try measured(paced, spot)).pow(2) - paced.ticks(try other).pow(2))
}

// Returns what's shown for how far a leg goes in a direction that it does go in.
fn shown_for(room: RoomLayout, leg: Size, is_east_west: Bool) -> Length {
  both = room.reaches[leg] else return room.lengths[leg]
  if is_east_west { both.east_west } else { both.north_south }
}

fn extent_shown(paced: Survey, spot: Spot, room: RoomLayout, is_east_west: Bool) -> Int? {
  own = extent(paced, spot, is_east_west)
  if own is none and shown_for(room, spot.leg, is_east_west) is :inferred(value) {
    value
  } else {
    own
  }
}

// Returns the points at a leg's west or north end in one direction, and at its other one.
fn ends_along(paced: Survey, spot: Spot, is_east_west: Bool) -> (Size, Size) {
  start = point(paced, spot.room, spot.leg)
  if sense(paced, spot, is_east_west) > 0 { (start, start + 1) } else { (start + 1, start) }
}

// Returns the points at a door's west or north end, and at its other one.
fn ends(paced: Survey, spot: Spot) -> (Size, Size) {
  start = point(paced, spot.room, spot.leg)
  if paced.leg(spot).heading is :east | :south { (start, start + 1) } else { (start + 1, start) }
}

// Returns the ends of a doorway's west or north door, and then those of its other one.
fn faces(paced: Survey, index: Size) -> ((Size, Size), (Size, Size)) {
  doorway = paced.doorways[index]
  (near, far) = (ends(paced, doorway.from), ends(paced, doorway.to))
  if doorway.toward is :east | :south { (near, far) } else { (far, near) }
}

fn room_limits(paced: Survey, room: Size, is_east_west: Bool) -> List<Limit> {
  legs = paced.rooms[room].legs
  var limits = List<Limit>()
  for leg in 0..legs.size {
    spot = Spot { room, leg }
    (low, high) = ends_along(paced, spot, is_east_west)
    limits.append(apart(low, high, extent(paced, spot, is_east_west), least: 1))
  }

  if not paced.rooms[room].is_finished { return limits }
  limits + exactly(point(paced, room, 0), point(paced, room, legs.size), 0)
}

// All that the rooms that close and the doorways that agree say about one direction.
data Sound {
  is_east_west: Bool,
  closes: List<Bool>,
  rooms: List<List<Limit>>,
  doorways: Map<Size, List<Limit>>,
}

// The barred rooms are those whose slants disagree.
fn Sound.of(paced: Survey, is_east_west: Bool, barred: [Size] = []) -> Sound {
  rooms = List.filled_by(paced.rooms.size, room => room_limits(paced, room, is_east_west))
  closes = List.filled_by(rooms.size, room => not barred.has(room) and can_hold(rooms[room]))
  var doorways = Map<Size, List<Limit>>()
  for index, doorway in paced.doorways {
    is_along = doorway.toward.is_horizontal() != is_east_west
    if not closes[doorway.from.room] or not closes[doorway.to.room] { continue }
    if is_along and measured(paced, doorway.from) != measured(paced, doorway.to) { continue }
    (low, high) = faces(paced, index)
    depth: Int? = if is_along { 0 } else { doorway.depth.map(typed => paced.ticks(typed)) }
    doorways[index] = apart(low.0, high.0, depth, least: 0) + apart(low.1, high.1, depth, least: 0)
  }

  Sound { is_east_west, closes, rooms, doorways }
}

// Returns what the rooms that close say, with just these doorways.
fn Sound.with_only(self, doorways: [Size]) -> List<Limit> {
  var limits = doorways.flat_map(doorway => @doorways[doorway])
  for room, own in @rooms {
    if @closes[room] { limits.extend(own) }
  }

  limits
}

fn Sound.limits(self) -> List<Limit> { @with_only(@doorways.keys()) }

// Says whether the rooms that close and the doorways that have one width all agree.
pub fn sound_routes_agree(paced: Survey) -> Bool {
  [true, false].all(is_east_west => can_hold(Sound.of(paced, is_east_west).limits()))
}

// A length that wasn't measured, the points that it's between, and what the program made of it.
data Missing { low: Size, high: Size, rooms: List<Size>, shown: Length, is_leg: Bool = true }

fn Sound.missing(self, paced: Survey, found: Layout) -> List<Missing> {
  var missing = List<Missing>()
  for room, laid_out in found.rooms {
    for leg in 0..laid_out.lengths.size {
      spot = Spot { room, leg }
      if extent(paced, spot, @is_east_west) is not none { continue }
      shown = shown_for(laid_out, leg, @is_east_west)

      // A door is as wide on one side as on the other.
      side = if @closes[room] { spot } else { other_side(paced, spot) else spot }
      (low, high) = ends_along(paced, side, @is_east_west)
      missing.push(Missing {
        low,
        high,
        rooms: [room, other_side(paced, spot)?.room else room],
        shown,
      })
    }
  }

  for index, doorway in paced.doorways {
    if doorway.depth is none and doorway.toward.is_horizontal() == @is_east_west {
      (low, high) = faces(paced, index)
      missing.push(Missing {
        low: low.0,
        high: high.0,
        rooms: [doorway.from.room, doorway.to.room],
        shown: found.doorways[index].depth,
        is_leg: false,
      })
    }
  }

  missing
}

fn as_length(ticks: Int?) -> Length { :inferred(ticks else return :missing) }

// Returns some of these doorways that can't all be right, though any fewer of them can.
fn Sound.conflict_among(self, take doorways: List<Size>) -> List<Size> {
  for at in reverse 0..doorways.size {
    fewer = doorways[..at] + doorways[at + 1..]
    if not can_hold(@with_only(fewer)) { doorways = fewer }
  }

  doorways
}

// Where sound routes disagree, a *reading* is a way to make them agree by ignoring some doorways.
data Readings { kept: List<List<Size>> = [], conflicts: List<List<Size>> = [] }

// Finds every reading that ignores no more than it has to, and the conflicts that lead to them.
fn Readings.of(sound: Sound) -> Readings {
  var readings = Readings {}, waiting = Set.of([sound.doorways.keys()])
  while not waiting.is_empty() {
    for kept in replace(edit waiting, Set()) {
      if readings.kept.any(larger => kept.all(doorway => larger.has(doorway))) { continue }
      known = readings.conflicts.first_where(conflict => conflict.all(doorway => kept.has(doorway)))
      if known is none and can_hold(sound.with_only(kept)) {
        readings.kept.push(kept)
        continue
      }

      conflict = copy known else sound.conflict_among(kept)
      for ignored in conflict { waiting.add(kept.filter(doorway => doorway != ignored)) }
      readings.conflicts.push_unique(conflict)
    }
  }

  readings
}

// Returns every way to go on from the last of these rooms, and come back to the first.
fn rings_from(
  paced: Survey,
  sound: Sound,
  rooms: List<Size>,
  taken: List<Size>,
) -> List<List<Size>> {
  var rings = List<List<Size>>()
  for index, _ in sound.doorways {
    (near, far) = (paced.doorways[index].from.room, paced.doorways[index].to.room)
    here = rooms[rooms.size - 1]
    if taken.has(index) or (near != here and far != here) { continue }
    next = if near == here { far } else { near }
    if next == rooms[0] { rings.push(taken + [index]) }

    // Missing lengths can cut a room into parts that move separately, and a ring may visit each.
    cuts = sound.rooms[next].count(limit => limit.is_loose)
    parts = if paced.rooms[next].is_finished { max(cuts, 1) } else { cuts + 1 }
    if next >= rooms[0] and rooms.count(room => room == next) < parts {
      rings.append(rings_from(paced, sound, rooms + [next], taken + [index]))
    }
  }

  rings
}

// Returns the rooms that have one of these doorways, and those that they share a missing width
// with.
fn rooms_affected(paced: Survey, sound: Sound, doorways: [Size]) -> Set<Size> {
  var rooms = rooms_of(paced, doorways)
  for _ in 0..paced.rooms.size {
    for index in 0..paced.doorways.size {
      both = rooms_of(paced, [index])
      if sound.shares_width(paced, index) and rooms.has_any(both) { rooms.add_all(both) }
    }
  }

  rooms
}

// Returns the doorways of the conflicts, and of the rings that share one with them. A conflict over
// a door's width, or over a length that's too short, brings in the rings that touch its rooms.
fn find_disputed(paced: Survey, sound: Sound, conflicts: [List<Size>]) -> List<Size> {
  ways = List.filled_by(paced.rooms.size, room => rings_from(paced, sound, [room], [])).join([])
  rings = Set.of(ways.map(way => way.sorted())).keys()
  is_wide = conflicts.any(conflict => {
    can_hold(sound.loosened().with_only(conflict))
      or conflict.any(at => sound.shares_width(paced, at))
  })

  var disputed = Set.of(conflicts.join([]))
  for _ in 0..paced.rooms.size {
    rooms = rooms_of(paced, disputed.keys())
    for ring in rings {
      is_touched = is_wide and rooms_of(paced, ring).has_any(rooms)
      if is_touched or ring.any(doorway => disputed.has(doorway)) { disputed.extend(ring) }
    }
  }

  disputed.keys()
}

// Says whether a doorway's width is in this direction, and was measured on neither side.
fn Sound.shares_width(self, paced: Survey, index: Size) -> Bool {
  doorway = paced.doorways[index]
  doorway.toward.is_horizontal() != @is_east_west and measured(paced, doorway.from) is none
}

// Lets a missing length be anything, even below zero.
fn Sound.loosened(self) -> Sound {
  var sound = copy self
  for edit limits in sound.rooms { limits.retain(limit => not limit.is_loose) }
  for _, edit limits in sound.doorways { limits.retain(limit => not limit.is_loose) }
  sound
}

// Says whether a ring comes into a finished room and leaves it somewhere else in this direction.
fn Sound.crosses(self, paced: Survey, ring: [Size], room: Size) -> Bool {
  doors = ring.flat_map(at => [paced.doorways[at].from, paced.doorways[at].to])
  [one, other] = doors.filter(door => door.room == room) else return false
  paced.rooms[room].is_finished and [(0, 0), (0, 1), (1, 0), (1, 1)].all(((near, far)) => {
    (from, to) = (point(paced, room, one.leg + near), point(paced, room, other.leg + far))
    only_distance(@rooms[room], from, to) != some(0)
  })
}

fn rooms_of(paced: Survey, doorways: [Size]) -> Set<Size> {
  Set.of(doorways.flat_map(at => [paced.doorways[at].from.room, paced.doorways[at].to.room]))
}

// What a missing length has to be where sound routes disagree. One that has a single value may
// still be left open if it's in a room that's affected, or only follows by a disputed doorway.
type Verdict = no_value | two_values | on_the_ring | one_value | one_value_or_open

fn check_disputed(paced: Survey, sound: Sound, found: Layout) -> List<Verdict> {
  readings = Readings.of(sound)
  disputed = find_disputed(paced, sound, readings.conflicts)

  // A ring whose measurements don't line up has a mistake in it, so it's no reason to ignore a
  // doorway that's somewhere else.
  misfits = Readings.of(sound.loosened()).conflicts
  elsewhere = sound.doorways.keys().filter(doorway => not misfits.any(ring => ring.has(doorway)))
  fair = readings.kept.filter(kept => {
    trusted = elsewhere.filter(doorway => kept.has(doorway))
    elsewhere.all(other => kept.has(other) or not can_hold(sound.with_only(trusted + [other])))
  })

  affected = rooms_affected(paced, sound, disputed)
  undisputed = sound.with_only(sound.doorways.keys().filter(doorway => not disputed.has(doorway)))
  sound.missing(paced, found).map(missing => {
    (low, high) = (missing.low, missing.high)
    values = Set.of(fair.filter_map(kept => only_distance(sound.with_only(kept), low, high))).keys()
    [value] = values else {
      expect missing.shown is :missing
      return if values.is_empty() { Verdict.no_value } else { :two_values }
    }

    // The ring could go round the room by this length, and would give it another value.
    if missing.is_leg and misfits.any(ring => sound.crosses(paced, ring, missing.rooms[0])) {
      expect missing.shown is :missing
      return :on_the_ring
    }

    if missing.rooms.any(room => affected.has(room))
        or only_distance(undisputed, low, high) is none {
      expect missing.shown is :missing or missing.shown == :inferred(value)
      return :one_value_or_open
    }

    expect missing.shown == :inferred(value)
    :one_value
  })
}

// Says whether any of these steps goes straight back along the one before it.
fn goes_back(steps: [Point]) -> Bool {
  ways = steps.map(step => (step.x / step.x.gcd(step.y), step.y / step.x.gcd(step.y)))
  List
    .filled_by(ways.size, at => at)
    .any(at => { ways[(at + 1) % ways.size] == (-ways[at].0, -ways[at].1) })
}

// Returns the area inside a room's corners, if they all follow and its walls don't cross or double
// back.
fn only_area(paced: Survey, east_west: [Limit], north_south: [Limit], room: Size) -> Int? {
  legs = paced.rooms[room].legs
  turns = List
    .filled_by(legs.size, leg => leg)
    .filter(leg => {
      (this, next) = (legs[leg], legs[(leg + 1) % legs.size])
      this.heading != next.heading or this.slant is not none or next.slant is not none
    })
    .map(leg => point(paced, room, leg + 1))
  var corners = List<Point>(), area = 0
  for turn in turns {
    x = try only_distance(east_west, turns[0], turn)
    corners.push(Point { x, y: try only_distance(north_south, turns[0], turn) })
  }

  var steps = List<Point>()
  for at, corner in corners {
    next = corners[(at + 1) % corners.size]
    area += corner.x * next.y - next.x * corner.y
    steps.push(Point { x: next.x - corner.x, y: next.y - corner.y })
  }

  if floor.inside(corners) is none or goes_back(steps) { none } else { area.abs() / 2 }
}

fn enclosed_area(paced: Survey, room: Size, shown: RoomLayout) -> Int? {
  [east_west, north_south] = [true, false].map(is_east_west => {
    List.filled_by(shown.lengths.size, leg => Spot { room, leg }).flat_map(spot => {
      (low, high) = ends_along(paced, spot, is_east_west)
      apart(low, high, extent_shown(paced, spot, shown, is_east_west), least: 1)
    })
  }) else panic("there are two directions")

  only_area(paced, east_west, north_south, room)
}

// Returns the area that a room's lengths enclose, once those that go the way of its gap have shrunk
// and the others have grown, all by the same part of themselves.
fn shared_area(paced: Survey, room: Size, shown: RoomLayout) -> Int? {
  steps = List.filled_by(shown.lengths.size, leg => {
    spot = Spot { room, leg }
    rises = [true, false].map(is_east_west => {
      ticks = extent_shown(paced, spot, shown, is_east_west) else panic("it isn't missing")
      sense(paced, spot, is_east_west) * ticks
    })

    Point { x: rises[0], y: rises[1] }
  })

  gap = Point { x: steps.sum(step => step.x), y: steps.sum(step => step.y) }
  if max(gap.x.abs(), gap.y.abs()) > paced.units.about_cm(10) or goes_back(steps) { return none }

  // Each step is multiplied by the length of all those in its direction, to keep it whole.
  (east_west, north_south) = (steps.sum(step => step.x.abs()), steps.sum(step => step.y.abs()))
  var corners = List<Point>(), here = Point { x: 0, y: 0 }, area = i128(0)
  for step in steps {
    corners.push(here)
    rise = step.y * north_south - step.y.abs() * gap.y
    run = step.x * east_west - step.x.abs() * gap.x
    area += i128(2 * here.x + run) * rise
    here = Point { x: here.x + run, y: here.y + rise }
  }

  if floor.inside(corners) is none { none } else { Int(area.abs() / (2 * east_west * north_south)) }
}

// Says whether these doorways would agree if some of them could each be 10 cm out.
fn Sound.holds_if_moved(self, paced: Survey, doorways: [Size], moved: [Size]) -> Bool {
  var sound = copy self
  for index, edit limits in sound.doorways {
    if not moved.has(index) { continue }
    for edit limit in limits { limit.most += paced.units.about_cm(10) }
  }

  can_hold(sound.with_only(doorways.filter(index => @doorways.has(index))))
}

// Says whether every ring would line up once one door had been moved by 10 cm or less.
fn Sound.is_nearly_right(self, paced: Survey) -> Bool {
  all = @doorways.keys()
  can_hold(@limits())
    or all.any(index => not @shares_width(paced, index) and @holds_if_moved(paced, all, [index]))
}

// Checks the areas of the rooms that close, in a home where sound routes disagree.
fn check_disputed_areas(paced: Survey, east_west: Sound, north_south: Sound, found: Layout) {
  is_near = east_west.is_nearly_right(paced) and north_south.is_nearly_right(paced)
  for index, room in found.rooms {
    if room.gap is not none
        or not room.mismatches.is_empty()
        or not paced.rooms[index].is_finished {
      continue
    }

    own = only_area(paced, east_west.rooms[index], north_south.rooms[index], index)
    if room.shape is :known(inside) {
      expect own == inside.area or (own is none and not inside.is_rough)
    } else {
      expect own is none or not is_near
    }
  }

  for (sound, other) in [(east_west, north_south), (north_south, east_west)] {
    legs = sound.missing(paced, found).filter(missing => missing.is_leg)
    for ring in Readings.of(sound.loosened()).conflicts {
      // Moving one door can't help if the others already need a missing length to be too short.
      moved = if can_hold(sound.with_only(ring[1..])) { ring[..1] } else { ring[..] }
      is_far = not sound.holds_if_moved(paced, ring, moved)
        or not sound.loosened().holds_if_moved(paced, ring, ring[..1])
        or not other.holds_if_moved(paced, ring, ring)
      for room in legs.map(missing => missing.rooms[0]) {
        if sound.crosses(paced, ring, room) and found.rooms[room].shape is :known(inside) {
          expect inside.is_rough and not is_far
        }
      }
    }
  }
}

// Returns how far out each of a finished room's slants is that disagrees with the reaches that
// these limits give it, and whether that's exact.
fn disagreements(
  paced: Survey,
  room: Size,
  east_west: [Limit],
  north_south: [Limit],
) -> List<(Size, Int, Bool)> {
  if not paced.rooms[room].is_finished { return [] }
  List.filled_by(paced.rooms[room].legs.size, leg => Spot { room, leg }).filter_map(spot => {
    if paced.leg(spot).slant is none { return none }
    length = try measured(paced, spot)
    known = [true, false].filter_map(is_east_west => {
      (low, high) = ends_along(paced, spot, is_east_west)
      limits = if is_east_west { east_west } else { north_south }
      extent(paced, spot, is_east_west) else only_distance(limits, low, high)
    })

    given = root(known.sum(reach => reach * reach))
    out = if known.size == 2 { (given - length).abs() } else { given - length }
    if out * 100 > 2 * paced.units.ticks_per_meter {
      some((spot.leg, out, known.size == 2))
    } else {
      none
    }
  })
}

// Returns what a room says by itself, which is nothing if it doesn't close.
fn own_limits(paced: Survey, room: Size, is_east_west: Bool) -> List<Limit> {
  limits = room_limits(paced, room, is_east_west)
  if can_hold(limits) { limits } else { [] }
}

// Checks that a slant's numbers are as typed or as its others give them, and that those which are
// shown agree unless its room says otherwise.
fn check_slant(paced: Survey, spot: Spot, room: RoomLayout) {
  for is_east_west in [true, false] {
    shown = shown_for(room, spot.leg, is_east_west)
    if typed_reaches(paced, spot, is_east_west).0 is some(typed) {
      expect shown == :measured(typed)
    } else if extent(paced, spot, is_east_west) is some(ticks) {
      expect shown == :inferred(ticks)
    }
  }

  known = [true, false].filter_map(is_east_west => extent_shown(paced, spot, room, is_east_west))
  given = root(known.sum(reach => reach * reach))
  typed = paced.leg(spot).length else {
    expect room.lengths[spot.leg] == if known.size == 2 { :inferred(given) } else { :missing }
    return
  }

  expect room.lengths[spot.leg] == :measured(typed)
  if paced.rooms[spot.room].is_finished and not room.mismatches.any(one => one.leg == spot.leg) {
    expect given - paced.ticks(typed) <= paced.units.about_cm(2)
    expect known.size < 2 or paced.ticks(typed) - given <= paced.units.about_cm(2)
  }
}

// Checks which rooms are said to have a slant that disagrees, and returns them.
fn check_slants(paced: Survey, found: Layout) -> List<Size> {
  rooms = List.filled_by(paced.rooms.size, room => Size(room))
  barred = rooms.filter(room => not found.rooms[room].mismatches.is_empty())
  if not paced.rooms.any(room => room.legs.any(leg => leg.slant is not none)) {
    expect barred.is_empty()
    return []
  }

  var alone = List<Size>()
  for index, room in found.rooms {
    for leg, piece in paced.rooms[index].legs {
      if piece.slant is not none { check_slant(paced, Spot { room: index, leg }, room) }
    }

    own = disagreements(
      paced,
      index,
      own_limits(paced, index, true),
      own_limits(paced, index, false),
    )
    if not own.is_empty() { alone.push(index) }
    for (leg, out, is_exact) in own {
      told = room.mismatches.first_where(one => one.leg == leg) else panic("it's reported")
      expect if is_exact { told.is_exact and told.out == out } else { told.out >= out }
    }
  }

  // Any other is reported just because of a ring that avoids those.
  (east_west, north_south) =
    (Sound.of(paced, true, alone).limits(), Sound.of(paced, false, alone).limits())
  if can_hold(east_west) and can_hold(north_south) {
    by_ring = rooms.filter(room => {
      not alone.has(room) and not disagreements(paced, room, east_west, north_south).is_empty()
    })

    expect barred.all(room => alone.has(room) or by_ring.has(room))
    expect by_ring.is_empty() == (barred == alone)
  }

  barred
}

// A room whose slants are at most 10 cm out has the area that it would if they agreed.
fn check_barred_area(paced: Survey, index: Size, room: RoomLayout, barred: [Size]) {
  if room.mismatches.any(one => not one.is_exact or one.out > paced.units.about_cm(10)) {
    expect room.shape is :open
    return
  }

  area: Int? = if room.shape is :known(inside) and inside.is_rough { inside.area } else { none }
  expect area is not none or room.shape is :open | :needs_lengths
  if room.gap is not none {
    if not room.numbers().has(:missing) { expect area == shared_area(paced, index, room) }
    return
  }

  own = only_area(paced, own_limits(paced, index, true), own_limits(paced, index, false), index)
  (east_west, north_south) = (Sound.of(paced, true).limits(), Sound.of(paced, false).limits())
  if own is not none {
    expect area == own
  } else if can_hold(east_west) and can_hold(north_south) {
    // A ring may go through another such room, and then it doesn't count.
    by_ring = only_area(paced, east_west, north_south, index)
    expect area == by_ring or (area is none and barred.size > 1)
  }
}

fn check_lengths(paced: Survey) -> List<Verdict> {
  var verdicts = List<Verdict>()
  found = Layout.of(paced)
  barred = check_slants(paced, found)
  (east_west, north_south) = (Sound.of(paced, true, barred), Sound.of(paced, false, barred))
  var agree = true
  for sound in [east_west, north_south] {
    limits = sound.limits()
    if not can_hold(limits) {
      agree = false
      verdicts.append(check_disputed(paced, sound, found))
      continue
    }

    for missing in sound.missing(paced, found) {
      expect missing.shown == as_length(only_distance(limits, missing.low, missing.high))
    }
  }

  if not agree { check_disputed_areas(paced, east_west, north_south, found) }
  for index, room in found.rooms {
    if barred.has(index) {
      check_barred_area(paced, index, room, barred)
      continue
    }

    expect ((room.gap?.east else 0) == 0) == east_west.closes[index]
    expect ((room.gap?.south else 0) == 0) == north_south.closes[index]
    if not paced.rooms[index].is_finished { continue }
    area: Int? = if room.shape is :known(inside) { inside.area } else { none }
    if room.gap is not none {
      if not room.numbers().has(:missing) { expect area == shared_area(paced, index, room) }
      continue
    }

    if agree {
      expect area == only_area(paced, east_west.limits(), north_south.limits(), index)
    }

    // Even in a dispute, a room with all of its lengths has the area that they enclose.
    if not room.numbers().has(:missing) { expect area == enclosed_area(paced, index, room) }
  }

  // Doors that can't all line up are pointed out, and those that can aren't.
  is_reported = found.doorways.any(doorway => not doorway.lines_up())
  if not agree { expect is_reported }
  if agree and [east_west, north_south].all(sound => sound.doorways.size == paced.doorways.size) {
    expect not is_reported
  }

  verdicts
}

test "just what follows from rooms that close and doorways that agree is filled in" (seed: u32) {
  set_time_limit(120s)
  var rng = random.new(seed)
  _ = check_lengths(Home.draw(edit rng).with_mistakes(edit rng).walk(edit rng).paced)
}

test "that's so in any units, and with notched and unfinished rooms" (seed: u32) {
  set_time_limit(120s)
  var rng = random.new(seed)
  _ = check_lengths(odd_survey(edit rng))
}

test "where sound routes disagree, a length needs one value, and keeps it if it's not affected" (
  seed: u32,
) {
  set_time_limit(120s)
  var rng = random.new(seed)
  _ = check_lengths(disputed_survey(edit rng))
}

test "that's so with slants, and a room doesn't close if one of them disagrees" (seed: u32) {
  set_time_limit(120s)
  var rng = random.new(seed)
  _ = check_lengths(slanted_survey(edit rng))
}

test "a ring that's 5 cm out can have a smaller one in it that's out as well" {
  var rng = random.new(13_669)
  _ = check_lengths(slanted_survey(edit rng))
}

test "a room whose slant is a little out keeps its area, though it made another look wrong" {
  var rng = random.new(76_461)
  _ = check_lengths(slanted_survey(edit rng))
}

test "these homes showed what a ring that doesn't line up may leave open, and what it needn't" {
  var rng = random.new(each(217_890, 1_000_000, 4_141_370_768))
  _ = check_lengths(Home.draw(edit rng).with_mistakes(edit rng).walk(edit rng).paced)
  rng = random.new(each(589_832, 2_534_642_281))
  _ = check_lengths(odd_survey(edit rng))
  rng = random.new(4_004_475_106)
  _ = check_lengths(disputed_survey(edit rng))
}

test "the made-up homes often call for each verdict" {
  set_time_limit(120s)
  var rng = random.new(1), verdicts = List<Verdict>()
  for _ in 0..4000 { verdicts.append(check_lengths(disputed_survey(edit rng))) }
  expect Verdict.all.all(verdict => verdicts.count(each_one => each_one == verdict) >= 100)
}

// Lists every leg's length and reaches, and then every wall's thickness, in the home's own order.
pub fn all_lengths(home: Home, walked: Walked) -> List<Length> {
  found = Layout.of(walked.paced)
  var lengths = List<Length>()
  for room, pieces in home.rooms {
    for leg in 0..pieces.size {
      spot = walked.spots[Spot { room, leg }]
      lengths.push(found.rooms[spot.room].lengths[spot.leg])
      if found.rooms[spot.room].reaches[spot.leg] is some(both) {
        lengths.extend([both.east_west, both.north_south])
      }
    }
  }

  lengths
    + List.filled_by(home.passages.size, index => found.doorways[walked.doorways[index]].depth)
}

// Lists each room's area and whether it's rough, in the home's own order.
pub fn all_areas(home: Home, walked: Walked) -> List<(Int, Bool)?> {
  found = Layout.of(walked.paced)
  List.filled_by(home.rooms.size, index => {
    room = found.rooms[walked.spots[Spot { room: index, leg: 0 }].room]
    if room.shape is :known(inside) { some((inside.area, inside.is_rough)) } else { none }
  })
}

test "the same numbers give the same lengths and areas, however the home is walked" (seed: u32) {
  set_time_limit(120s)
  var rng = random.new(seed)
  right = if each(true, false) { Home.draw(edit rng) } else { Home.draw_odd(edit rng) }
  home = if each(true, false) {
    right.with_mistakes(edit rng)
  } else {
    right.with_wall_moved(edit rng)
  }

  check_any_walk(home, edit rng)
}

test "so do the same slants" (seed: u32) {
  set_time_limit(120s)
  var rng = random.new(seed)
  check_any_walk(Home.draw_slanted(edit rng), edit rng)
}

fn check_any_walk(home: Home, edit rng: random.Rng) {
  first = home.walk(edit rng)
  (lengths, areas) = (all_lengths(home, first), all_areas(home, first))
  for _ in 0..3 {
    walked = home.walk(edit rng)
    for index, length in all_lengths(home, walked) { expect length == lengths[index] }
    expect all_areas(home, walked) == areas
  }
}
