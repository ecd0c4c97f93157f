// Helpers that make up a home, with mistakes and missing lengths, and walk it in any order.
import random { Rng }
import ./heading { Heading }
import ./survey { Doorway, Leg, Spot, Survey }
import ./units { Units }

// Each side of a room is a wall, a door and a wall. They're listed clockwise from the northwest.
pub const legs_per_room = 12

pub fn clockwise(leg: Size) -> Heading { Heading.all[(leg / 3 + 1) % 4] }

// Two doors that face each other. The second is east or south of the first.
pub data Passage { one: Spot, other: Spot, depth: Int? }

// What a tape said about a grid of rooms, in millimeters, apart from any walk.
pub data Home { rooms: List<List<Int?>>, passages: List<Passage> }

// Returns a home that fits together exactly, with some of its lengths left out.
pub fn Home.draw(edit rng: Rng) -> Home {
  (columns, rows) = (rng.between(2, 3), rng.between(2, 3))
  across = List.filled_by(columns, _ => draw_side(edit rng))
  down = List.filled_by(rows, _ => draw_side(edit rng))
  missing = [0.04, 0.1, 0.25][rng.below(3)]
  var home = Home { rooms: [], passages: [] }
  for room in 0..columns * rows {
    (column, row) = (room % columns, room / columns)
    lengths = across[column] + down[row] + across[column].reversed() + down[row].reversed()
    home.rooms.push(lengths.map(length => if rng.chance(missing) { none } else { some(length) }))

    if row > 0 {
      home.add_passage(edit rng, Spot { room: room - columns, leg: 7 }, Spot { room, leg: 1 })
    }

    if column > 0 and (row == 0 or rng.chance(0.75)) {
      home.add_passage(edit rng, Spot { room: room - 1, leg: 4 }, Spot { room, leg: 10 })
    }
  }

  home
}

fn draw_side(edit rng: Rng) -> List<Int> {
  [100 * rng.between(6, 12), 100 * rng.between(7, 9), 100 * rng.between(6, 12)]
}

fn Home.add_passage(edit self, edit rng: Rng, one: Spot, other: Spot) {
  @passages.push(Passage { one, other, depth: if rng.chance(0.25) { none } else { 100 } })
  if rng.chance(0.15) {
    @rooms[one.room][one.leg] = none
    @rooms[other.room][other.leg] = none
  }
}

// Changes one measurement, unless the one that it picks is missing.
pub fn Home.mistype(edit self, edit rng: Rng) {
  error = [10, -10, 500, 2000][rng.below(4)]
  if rng.chance(0.15) {
    edit passage = @passages[rng.below(@passages.size)]
    passage.depth = passage.depth.map(depth => depth + error)
  } else {
    edit length = @rooms[rng.below(@rooms.size)][rng.below(legs_per_room)]
    length = length.map(ticks => ticks + error)
  }
}

// A survey of a home, and where each of the home's legs and passages is in it.
pub data Walked { paced: Survey, spots: Map<Spot, Spot> = Map(), doorways: Map<Size, Size> = Map() }

// Begins anywhere, takes the doors in any order, and goes either way round each room.
pub fn Home.walk(self, edit rng: Rng) -> Walked {
  var walked = Walked { paced: Survey.new(:m) }
  start = Spot { room: rng.below(@rooms.size), leg: rng.below(legs_per_room) }
  walked.go_round(self, start, rng.chance(0.5))
  while walked.doorways.size < @passages.size {
    index = rng.below(@passages.size)
    passage = @passages[index]
    var near = passage.one, far = passage.other
    if rng.chance(0.5) { swap(edit near, edit far) }
    if walked.doorways.has(index) or not walked.spots.has(near) { continue }

    walked.doorways[index] = walked.paced.doorways.size
    (from, toward, depth) = (walked.spots[near], clockwise(near.leg).left(), typed(passage.depth))
    if walked.spots.get(far) is some(to) {
      walked.paced.join(Doorway { from, to, toward, depth })
    } else {
      walked.paced.go_through(from, toward, depth)
      walked.go_round(self, far, rng.chance(0.5))
    }
  }

  walked
}

fn Walked.go_round(edit self, home: Home, start: Spot, is_clockwise: Bool) {
  room = @paced.rooms.size - 1
  for step in 0..legs_per_room {
    leg = (start.leg + if is_clockwise { step } else { legs_per_room - step }) % legs_per_room
    heading = if is_clockwise { clockwise(leg) } else { clockwise(leg).opposite() }
    (spot, length) = (Spot { room, leg: step }, typed(home.rooms[start.room][leg]))
    @spots[Spot { ..start, leg }] = spot
    if spot.is_entrance() {
      if @paced.leg(spot).heading != heading { @paced.turn_around(room) }
      @paced.set_length(spot, length)
    } else {
      @paced.insert(spot, Leg { heading, part: if leg % 3 == 1 { :door } else { :wall }, length })
    }
  }

  @paced.set_finished(room, true)
}

fn typed(length: Int?) -> Text? { length.map(ticks => Units.m.format(ticks)) }
