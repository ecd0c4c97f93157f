// Draws a plan on a sheet. The screen and the saved plan both use this.
import extra/tui { display_width, truncate }
import ./geometry { Point, Rect }
import ./heading { Heading }
import ./lengths { Length }
import ./plan { Plan }
import ./sheet { Ink, Sheet, Square }
import ./strips { Patch }
import ./survey { Leg, Part, Spot }
import ./units { Units }
import ./wording

pub const legend = "░ door  ═ window  ┄ length unknown  * gap  # overlap  / unexplained space"
pub const slant_legend = "▀▄ slanted wall  ◇ slanted window  · slanted wall of unknown length"

// The figure stands in a room, after `steps` of its legs.
pub data Figure { room: Size = 0, steps: Size = 0, heading: Heading = :east }

// Returns the leg that the figure has just walked.
pub fn Figure.behind(self) -> Spot? { Spot { room: @room, leg: try Size.of(@steps - 1) } }

// Returns a scale that's at least this coarse, in whole steps of 2.5 cm or an inch.
pub fn round_scale(units: Units, ticks_per_column: Int, least_steps: Int) -> Int {
  step = if units is :ft { 16 } else { 25 }
  max(ticks_per_column.ceil_div(step), least_steps) * step
}

pub fn extent_of(shown: Plan) -> Rect {
  Rect.around(shown.layout.rooms.flat_map(room => room.points))
}

pub fn ink_for(length: Length) -> Ink {
  match length {
    :measured(_) => :measured
    :inferred(_) => :inferred
    :missing => :missing
  }
}

pub fn draw(edit paper: Sheet, shown: Plan, figure: Figure?) {
  // The figure's room has its lines drawn last and its labels placed first, so that both win.
  rooms = List
    .filled_by(shown.paced.rooms.size, room => Size(room))
    .sorted_by(room => figure?.room == some(room))
  for room in rooms { draw_walls(edit paper, shown, room, figure) }
  for room in rooms { draw_slants(edit paper, shown, room, figure) }
  for room in rooms { draw_openings(edit paper, shown, room, figure) }
  for room in rooms { draw_gap(edit paper, shown, room) }
  if figure is some(walker) {
    square = paper.square(shown.layout.rooms[walker.room].points[walker.steps])
    paper.put(square, "@", :figure)
    paper.put(square.moved(walker.heading), walker.heading.arrow, :figure)
  }

  for room in reverse rooms {
    label_room(edit paper, shown, room)

    // A slant has the fewest places for its label, so it goes first.
    (legs, is_clockwise) = (shown.paced.rooms[room].legs, shown.paced.rooms[room].net_turns() >= 0)
    for leg in List.filled_by(legs.size, at => Size(at)).sorted_by(at => legs[at].slant is none) {
      label_leg(edit paper, shown, Spot { room, leg }, is_clockwise)
    }
  }

  for overlap in shown.overlaps {
    for patch in overlap.patches { hatch_patch(edit paper, patch, "#") }
  }

  for space in shown.spaces { hatch(edit paper, space.rects, "/") }
}

fn ends(paper: Sheet, shown: Plan, spot: Spot) -> (Square, Square) {
  points = shown.layout.rooms[spot.room].points
  (paper.square(points[spot.leg]), paper.square(points[spot.leg + 1]))
}

fn squares_of(paper: Sheet, leg: Leg, from: Square, to: Square) -> List<Square> {
  if leg.slant is none {
    paper.box(from, to)
  } else {
    paper.diagonal(from, to).map(trace => trace.square)
  }
}

fn wall_ink(spot: Spot, figure: Figure?) -> Ink {
  walker = figure else return :wall
  if walker.behind() == some(spot) {
    :selected
  } else if walker.room == spot.room {
    :active
  } else {
    :wall
  }
}

fn draw_walls(edit paper: Sheet, shown: Plan, room: Size, figure: Figure?) {
  for index, leg in shown.paced.rooms[room].legs {
    if leg.slant is not none { continue }
    spot = Spot { room, leg: index }
    (from, to) = ends(paper, shown, spot)
    paper.line(from, to, leg.heading, wall_ink(spot, figure))
  }
}

// These are blocks, since a slash would look like the hatching of a space.
fn draw_slants(edit paper: Sheet, shown: Plan, room: Size, figure: Figure?) {
  for index, leg in shown.paced.rooms[room].legs {
    if leg.slant is none { continue }
    spot = Spot { room, leg: index }
    (from, to) = ends(paper, shown, spot)
    paper.slant(from, to, wall_ink(spot, figure))
  }
}

type Course = horizontal | vertical | slanted

fn course_of(leg: Leg) -> Course {
  if leg.slant is not none {
    :slanted
  } else if leg.heading.is_horizontal() {
    :horizontal
  } else {
    :vertical
  }
}

table glyph_for(part: Part, course: Course, is_missing: Bool) -> Str? {
  :door   | _           | _     => "░"
  :window | :horizontal | _     => "═"
  :window | :vertical   | _     => "║"
  :window | :slanted    | _     => "◇"
  :wall   | :horizontal | true  => "┄"
  :wall   | :vertical   | true  => "┆"
  :wall   | :slanted    | true  => "·"
  :wall   | _           | false => none
}

fn draw_openings(edit paper: Sheet, shown: Plan, room: Size, figure: Figure?) {
  for index, leg in shown.paced.rooms[room].legs {
    spot = Spot { room, leg: index }
    is_missing = shown.layout.rooms[room].lengths[index] is :missing
    glyph = glyph_for(leg.part, course_of(leg), is_missing) else continue
    ink: Ink = match (wall_ink(spot, figure), leg.part) {
      (:selected, _) => :selected
      (_, :door) => :door
      (_, :window) => :window
      (other, :wall) => other
    }

    // Its ends are left to its neighbors, unless it would vanish.
    (from, to) = ends(paper, shown, spot)
    squares = squares_of(paper, leg, from, to)
    for square in squares {
      if squares.size > 2 and (square == from or square == to) { continue }
      if leg.slant is none {
        paper.restyle(square, glyph, ink)
      } else {
        paper.put(square, glyph, ink)
      }
    }
  }
}

fn draw_gap(edit paper: Sheet, shown: Plan, index: Size) {
  room = shown.layout.rooms[index]
  if room.gap is none { return }
  (start, end) = (paper.square(room.points[0]), paper.square(room.points[room.points.size - 1]))
  corner = Square { column: start.column, row: end.row }
  for square in paper.box(end, corner) + paper.box(corner, start) {
    paper.fill(square, "*", :trouble)
  }

  paper.put(end, "*", :trouble)
}

fn hatch(edit paper: Sheet, rects: [Rect], glyph: Str) {
  for rect in rects {
    top_left = paper.square(Point { x: rect.left, y: rect.top })
    bottom_right = paper.square(Point { x: rect.right, y: rect.bottom })
    for square in paper.box(top_left, bottom_right) { paper.fill(square, glyph, :trouble) }
  }
}

fn hatch_patch(edit paper: Sheet, patch: Patch, glyph: Str) {
  if patch.as_rect() is some(rect) { return hatch(edit paper, [rect], glyph) }
  (top, bottom) = (patch.top(), patch.bottom())
  (first, last) = (paper.square(Point { x: 0, y: top }), paper.square(Point { x: 0, y: bottom }))
  for row in max(first.row, 0)..min(last.row + 1, paper.cells.size) {
    y = paper.level_of(row).clamp(top, bottom)
    (one, other) = (patch.one.ends_at(y), patch.other.ends_at(y))
    (left, right) = (max(one.0, other.0), min(one.1, other.1))
    if left <= right {
      hatch(edit paper, [Rect { left, top: y, right, bottom: y }], glyph)
    }
  }
}

// Writes a room's name and area in the largest part of its floor.
fn label_room(edit paper: Sheet, shown: Plan, room: Size) {
  rect = if shown.floor(room) is some(floor) {
    parts = floor.strips.map(strip => strip.squared())
    copy parts.max_by(part => part.width() * part.height()) else return
  } else {
    Rect.around(shown.layout.rooms[room].points)
  }

  width = Size.of(rect.width() / paper.ticks_per_column - 1) else return
  middle = paper.square(rect.center())
  name = truncate(shown.name(room), width)

  // A vertical wall's length goes on its middle row, so the name goes above that if it can.
  is_tall = rect.height() >= 16 * paper.ticks_per_column
  row = if is_tall { middle.row - 2 } else { middle.row }
  if not label_centered(edit paper, Square { ..middle, row }, name, :name) { return }
  if wording.area(shown, room) is some(area) and rect.height() >= 10 * paper.ticks_per_column {
    _ = label_centered(edit paper, Square { ..middle, row: row + 1 }, area, :name)
  }
}

fn label_centered(edit paper: Sheet, middle: Square, text: Str, ink: Ink) -> Bool {
  paper.label(Square { ..middle, column: middle.column - display_width(text) / 2 }, text, ink)
}

// Writes a leg's length inside its room, as near to its middle as there's space. If there's none,
// the length is left out, since a number beside the wrong leg would mislead.
fn label_leg(edit paper: Sheet, shown: Plan, spot: Spot, is_clockwise: Bool) {
  (room, length) = (shown.paced.rooms[spot.room], shown.layout.rooms[spot.room].lengths[spot.leg])
  (text, ink) = (length.label(shown.paced.units), ink_for(length))
  leg = room.legs[spot.leg]

  // A slant has the room on two sides of it. It's tried beside it first, and then above or below.
  headings = [leg.heading_in(is_east_west: false), leg.heading_in(is_east_west: true)]
  inwards = headings.map(heading => if is_clockwise { heading.right() } else { heading.left() })
  (from, to) = ends(paper, shown, spot)
  off_center = squares_of(paper, leg, from, to)
    .filter(square => square != from and square != to)
    .sorted_by(square => {
      (2 * square.column - from.column - to.column).abs()
        + (2 * square.row - from.row - to.row).abs()
    })

  for square in off_center {
    for inward in inwards[..if leg.slant is none { 1 } else { 2 }] {
      beside = square.moved(inward)
      column = match inwards[0] {
        :east => beside.column
        :west => beside.column + 1 - display_width(text)
        :north | :south => beside.column - display_width(text) / 2
      }

      if paper.label(Square { ..beside, column }, text, ink) { return }
    }
  }
}
