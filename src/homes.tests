// Helpers that make up a home, with mistakes and missing lengths, and walk it in any order.
import random { Rng }
import ./heading { Heading }
import ./survey { Doorway, Leg, Part, Slant, Spot, Survey }
import ./units { Units }

// A straight piece of a room's outline, and what the tape said of it in ticks.
pub data Piece { heading: Heading, part: Part, length: Int?, cut: Cut? = none }

// What the tape said of a slant's reaches.
pub data Cut { toward: Heading, ahead: Int?, aside: Int? }

// Two doors that face each other. The second is east or south of the first.
pub data Passage { one: Spot, other: Spot, depth: Int? }

// A grid of rooms, apart from any walk. Each room's pieces go clockwise from its northwest corner.
pub data Home {
  units: Units = :m,
  rooms: List<List<Piece>> = [],
  passages: List<Passage> = [],
  // The smallest mistake that's made.
  slip: Int = 10,
}

// Returns rectangles that fit together exactly, with some of their lengths left out. Each side is a
// wall, a door and a wall.
pub fn Home.draw(edit rng: Rng) -> Home {
  (columns, rows) = (rng.between(2, 3), rng.between(2, 3))
  east_west = List.filled_by(columns, _ => draw_side(edit rng))
  north_south = List.filled_by(rows, _ => draw_side(edit rng))
  missing = [0.04, 0.1, 0.25][rng.below(3)]
  var home = Home {}
  for room in 0..columns * rows {
    (column, row) = (room % columns, room / columns)
    home.add_room(edit rng, rectangle(east_west[column], north_south[row]).join([]), missing)
    if row > 0 {
      home.add_passage(edit rng, room - columns, room, :south, 0, 100)
    }

    if column > 0 and (row == 0 or rng.chance(0.75)) {
      home.add_passage(edit rng, room - 1, room, :east, 0, 100)
    }
  }

  home
}

// Returns rectangles that fit together too, with a door in every wall between them. Everything is
// measured, and a wall may be up to 1.2 thick.
pub fn Home.draw_thick(edit rng: Rng) -> Home {
  (columns, rows) = (rng.between(2, 3), rng.between(1, 3))
  east_west = List.filled_by(columns, _ => (draw_side(edit rng), 100 * rng.between(1, 12)))
  north_south = List.filled_by(rows, _ => (draw_side(edit rng), 100 * rng.between(1, 12)))
  var home = Home {}
  for room in 0..columns * rows {
    (column, row) = (room % columns, room / columns)
    home.rooms.push(rectangle(east_west[column].0, north_south[row].0).join([]))
    if row > 0 {
      home.passages.push(home.passage(room - columns, room, :south, 0, north_south[row].1))
    }

    if column > 0 {
      home.passages.push(home.passage(room - 1, room, :east, 0, east_west[column].1))
    }
  }

  home
}

fn draw_side(edit rng: Rng) -> List<Int> {
  [100 * rng.between(6, 12), 100 * rng.between(7, 9), 100 * rng.between(6, 12)]
}

// Returns a home in any units that fits together too. Its rooms may have notches, two doors in a
// wall and doors in corners. Some homes are only a few ticks wide, since that's where a length
// may fit just because it can't be any shorter.
pub fn Home.draw_odd(edit rng: Rng) -> Home {
  (columns, rows) = (rng.between(2, 3), rng.between(1, 3))
  scale = [1, 37, 250][rng.below(3)]
  east_west = List.filled_by(columns, _ => draw_odd_side(edit rng, scale))
  north_south = List.filled_by(rows, _ => draw_odd_side(edit rng, scale))
  (missing, depth) = ([0.04, 0.1, 0.25][rng.below(3)], scale * rng.below(2))
  var home = Home { units: Units.all[rng.below(3)], slip: scale }
  for room in 0..columns * rows {
    (column, row) = (room % columns, room / columns)
    home.add_room(
      edit rng,
      cut_notches(edit rng, rectangle(east_west[column], north_south[row])),
      missing,
    )

    // There's always a way in, from the north if not from the west.
    for door in 0..east_west[column].size / 2 {
      if row > 0 and (door == 0 or rng.chance(0.2)) {
        home.add_passage(edit rng, room - columns, room, :south, door, depth)
      }
    }

    for door in 0..north_south[row].size / 2 {
      if column > 0 and ((row == 0 and door == 0) or rng.chance(0.4)) {
        home.add_passage(edit rng, room - 1, room, :east, door, depth)
      }
    }
  }

  home
}

// Walls and doors take turns, and a wall of no length is left out later.
fn draw_odd_side(edit rng: Rng, scale: Int) -> List<Int> {
  List.filled_by(2 * rng.between(1, 2) + 1, at => scale * rng.between(at % 2, 3))
}

fn rectangle(east_west: [Int], north_south: [Int]) -> List<List<Piece>> {
  [
    side(:east, east_west),
    side(:south, north_south),
    side(:west, east_west.reversed()),
    side(:north, north_south.reversed()),
  ]
}

fn side(heading: Heading, lengths: [Int]) -> List<Piece> {
  List.filled_by(lengths.size, at => Piece {
    heading,
    part: if at % 2 == 1 { :door } else { :wall },
    length: lengths[at],
  })
}

// Folds some corners inward, and makes the walls there windows.
fn cut_notches(edit rng: Rng, take sides: List<List<Piece>>) -> List<Piece> {
  for index in 0..4 {
    (last, next) = (sides[index].size - 1, (index + 1) % 4)
    (before, after) = (copy sides[index][last], copy sides[next][0])
    if not rng.chance(0.25) or before.length == 0 or after.length == 0 { continue }
    sides[index][last] = Piece { ..after, part: :window }
    sides[next][0] = Piece { ..before, part: :window }
  }

  sides.join([]).filter(piece => piece.length != 0)
}

fn Home.add_room(edit self, edit rng: Rng, pieces: [Piece], missing: F64) {
  @rooms.push(pieces.map(piece => {
    if rng.chance(missing) { Piece { ..piece, length: none } } else { piece }
  }))
}

// Joins two rooms by that door of the wall between them, counting from the west or the north.
fn Home.add_passage(
  edit self,
  edit rng: Rng,
  near: Size,
  far: Size,
  toward: Heading,
  door: Size,
  depth: Int,
) {
  passage = @passage(near, far, toward, door, if rng.chance(0.25) { none } else { depth })
  @passages.push(passage)
  if rng.chance(0.15) {
    for spot in [passage.one, passage.other] { @rooms[spot.room][spot.leg].length = none }
  }
}

fn Home.passage(self, near: Size, far: Size, toward: Heading, door: Size, depth: Int?) -> Passage {
  Passage { one: @door(near, toward, door), other: @door(far, toward.opposite(), door), depth }
}

fn Home.door(self, room: Size, outward: Heading, door: Size) -> Spot {
  doors = List.filled_by(@rooms[room].size, leg => Spot { room, leg }).filter(spot => {
    @piece(spot).part is :door and @piece(spot).heading.left() == outward
  })

  if outward is :north | :east { doors[door] } else { doors[doors.size - 1 - door] }
}

fn Home.piece(self, spot: Spot) -> Piece { @rooms[spot.room][spot.leg] }

// Changes one measurement, unless the one that it picks is missing or would be too short.
pub fn Home.mistype(edit self, edit rng: Rng) {
  error = @slip * [1, -1, 50, 200][rng.below(4)]
  if rng.chance(0.15) {
    edit passage = @passages[rng.below(@passages.size)]
    passage.depth = passage.depth.map(depth => max(depth + error, 0))
  } else {
    edit pieces = @rooms[rng.below(@rooms.size)]
    edit piece = pieces[rng.below(pieces.size)]
    piece.length = piece.length.map(ticks => if ticks + error > 0 { ticks + error } else { ticks })
  }
}

pub fn Home.with_mistakes(take self, edit rng: Rng) -> Home {
  for _ in 0..rng.below(5) { @mistype(edit rng) }
  self
}

// These pieces of one room were each typed too long. If two head opposite ways, the room still
// closes, so that only a ring of rooms can show the mistake.
pub data Overshoot { room: Size, pieces: List<Size>, ticks: Int }

pub fn Home.lengthen(edit self, mistake: Overshoot) {
  for at in mistake.pieces {
    edit piece = @rooms[mistake.room][at]
    piece.length = piece.length.map(ticks => ticks + mistake.ticks)
  }
}

// Returns the pieces of a room that head the opposite way to that one.
pub fn Home.heading_back(self, room: Size, one: Size) -> List<Size> {
  pieces = @rooms[room]
  List
    .filled_by(pieces.size, at => Size(at))
    .filter(at => pieces[at].heading == pieces[one].heading.opposite())
}

// Picks any piece and one that heads back, and one of these errors for them both.
pub fn Home.draw_overshoot(self, edit rng: Rng, errors: [Int]) -> Overshoot {
  room = rng.below(@rooms.size)
  one = rng.below(@rooms[room].size)
  Overshoot {
    room,
    pieces: [one, @heading_back(room, one)[0]],
    ticks: errors[rng.below(errors.size)],
  }
}

pub fn Home.with_wall_moved(take self, edit rng: Rng) -> Home {
  @lengthen(@draw_overshoot(edit rng, [@slip, 50 * @slip]))
  self
}

// Replaces the two walls at some corners with a slant, so it has to come after any mistakes.
pub fn Home.with_slants(take self, edit rng: Rng) -> Home {
  for room in 0..@rooms.size {
    for leg in reverse 1..@rooms[room].size {
      (before, after) = (copy @rooms[room][leg - 1], copy @rooms[room][leg])
      is_corner = after.cut is none and not before.heading.is_parallel(after.heading)
      if not is_corner or before.part is :door or after.part is :door or rng.chance(0.6) {
        continue
      }

      @rooms[room][leg - 1] = draw_slant(edit rng, before, after)
      @rooms[room].remove(leg)
      for edit passage in @passages {
        if passage.one.room == room and passage.one.leg > leg { passage.one.leg -= 1 }
        if passage.other.room == room and passage.other.leg > leg { passage.other.leg -= 1 }
      }
    }
  }

  self
}

// Any of its numbers may be left out, and its length may be wrong.
fn draw_slant(edit rng: Rng, before: Piece, after: Piece) -> Piece {
  (ahead, aside) = (before.length else 900, after.length else 900)
  error = if rng.chance(0.8) { 0 } else { [-150, -50, -21, 12, 20, 50, 100, 300][rng.below(8)] }
  length = (ahead * ahead + aside * aside).isqrt() + error
  cut = Cut {
    toward: after.heading,
    ahead: if rng.chance(0.3) { none } else { before.length },
    aside: if rng.chance(0.3) { none } else { after.length },
  }

  // The program refuses a length that isn't longer than its only reach.
  least = if cut.ahead is none or cut.aside is none { cut.ahead else cut.aside else 0 } else { 0 }
  Piece { ..before, length: if length <= least or rng.chance(0.3) { none } else { length }, cut }
}

// A survey of a home, and where each of the home's legs and passages is in it.
pub data Walked { paced: Survey, spots: Map<Spot, Spot> = Map(), doorways: Map<Size, Size> = Map() }

// Begins anywhere, takes the doors in any order, and goes either way round each room.
pub fn Home.walk(self, edit rng: Rng) -> Walked {
  var walked = Walked { paced: Survey.new(@units) }
  room = rng.below(@rooms.size)
  walked.go_round(self, Spot { room, leg: rng.below(@rooms[room].size) }, rng.chance(0.5))
  while walked.doorways.size < @passages.size {
    index = rng.below(@passages.size)
    passage = @passages[index]
    var near = passage.one, far = passage.other
    if rng.chance(0.5) { swap(edit near, edit far) }
    if walked.doorways.has(index) or not walked.spots.has(near) { continue }

    walked.doorways[index] = walked.paced.doorways.size
    (from, toward) = (walked.spots[near], @piece(near).heading.left())
    depth = @typed(passage.depth, index)
    if walked.spots.get(far) is some(to) {
      walked.paced.join(Doorway { from, to, toward, depth })
    } else {
      walked.paced.go_through(from, toward, depth)
      walked.go_round(self, far, rng.chance(0.5))
    }
  }

  walked
}

fn Walked.go_round(edit self, home: Home, start: Spot, is_clockwise: Bool) {
  (room, count) = (@paced.rooms.size - 1, home.rooms[start.room].size)
  for step in 0..count {
    leg = (start.leg + if is_clockwise { step } else { count - step }) % count
    piece = home.rooms[start.room][leg]
    heading = if is_clockwise { piece.heading } else { piece.heading.opposite() }
    (spot, length) = (Spot { room, leg: step }, home.typed(piece.length, leg))
    @spots[Spot { ..start, leg }] = spot
    if spot.is_entrance() {
      if @paced.leg(spot).heading != heading { @paced.turn_around(room) }
      @paced.set_length(spot, length)
    } else {
      slant = piece.cut.map(cut => Slant {
        toward: if is_clockwise { cut.toward } else { cut.toward.opposite() },
        ahead: home.typed(cut.ahead, leg + 1),
        aside: home.typed(cut.aside, leg + 2),
      })

      @paced.insert(spot, Leg { heading, part: piece.part, length, slant })
    }
  }

  @paced.set_finished(room, true)
}

// Writes a length in one of the ways that it could be typed.
fn Home.typed(self, length: Int?, way: Int) -> Text? {
  ticks = try length
  text: Text = match (@units, way % 3) {
    (_, 0) => @units.format(ticks)
    (:ft, 1) => "{ticks / 16}.{(ticks % 16 * 625).zero_pad(4)}\""
    (:ft, _) => "{ticks / 192}' {ticks % 192 / 16} {ticks % 16}/16"
    (_, 1) => "{ticks}mm"
    else => "{ticks / 10}.{ticks % 10}0 cm"
  }

  expect @units.parse(text) == ticks
  text
}

// Returns a walk of an odd home with mistakes in it.
pub fn odd_survey(edit rng: Rng) -> Survey {
  Home.draw_odd(edit rng).with_mistakes(edit rng).walk_partly(edit rng)
}

// Returns a walk of either kind of home, whose rooms close but whose rings may not line up.
pub fn disputed_survey(edit rng: Rng) -> Survey {
  var home = if rng.chance(0.5) { Home.draw(edit rng) } else { Home.draw_odd(edit rng) }
  for _ in 0..rng.between(1, 3) { home = home.with_wall_moved(edit rng) }
  home.walk_partly(edit rng)
}

// Returns either kind of home with slants in it, which may have either kind of mistake.
pub fn Home.draw_slanted(edit rng: Rng) -> Home {
  var home = if rng.chance(0.5) { Home.draw(edit rng) } else { Home.draw_odd(edit rng) }
  if rng.chance(0.3) { home = home.with_mistakes(edit rng) }
  if rng.chance(0.3) { home = home.with_wall_moved(edit rng) }
  home.with_slants(edit rng)
}

pub fn slanted_survey(edit rng: Rng) -> Survey { Home.draw_slanted(edit rng).walk_partly(edit rng) }

// Some rooms may be left part of the way round.
fn Home.walk_partly(self, edit rng: Rng) -> Survey {
  var paced = @walk(edit rng).paced
  unfinished = [0.0, 0.2, 0.5][rng.below(3)]
  for room in 0..paced.rooms.size {
    if not rng.chance(unfinished) { continue }
    paced.set_finished(room, false)
    for _ in 0..rng.below(4) {
      paced.remove(Spot { room, leg: paced.rooms[room].legs.size - 1 }) catch :leads_to_a_room {}
    }
  }

  paced
}
