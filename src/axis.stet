// What a survey says about one direction, east-west or north-south, in a form that doesn't depend
// on where a walk began or which way round it went.
part proofs/axis

import graph { UnionFind }
import ./closing { Stride }
import ./cluster { Mark }
import ./filling { Filling, is_missing, is_sound_doorway, is_sound_room, least_size }
import ./survey { Blank, Spot, Survey }

// A straight run of wall that crosses the axis, or a point between two legs that lie along it. Its
// room's walk first reaches it at `point`. Its anchor is its *stretch*: the lines of a room that no
// missing length separates.
pub data Line { room: Size, point: Size, mark: Mark }

// A doorway puts the line `to` this far beyond the line `from`.
pub data Tie { doorway: Size, from: Size, to: Size, distance: Int }

// A missing length, which puts the line `high` beyond the line `low`. It has a doorway if it's that
// doorway's width or depth.
pub data Span { blank: Blank, low: Size, high: Size, least: Int, doorway: Size? }

pub type Axis {
  pub readonly is_east_west: Bool,
  // The finished rooms that close in neither direction, because of a slant.
  pub readonly barred: List<Size>,
  pub readonly lines: List<Line> = [],
  // The line that each point of each room's walk is on.
  pub readonly walks: List<List<Size>> = [],
  pub readonly ties: List<Tie> = [],
  // These leave out the legs of open rooms, since no value fits those.
  pub readonly spans: List<Span> = [],
  // The finished rooms that don't close this way.
  pub readonly open_rooms: Set<Size> = Set(),
  // The doorways that have two widths this way.
  pub readonly uneven_doorways: Set<Size> = Set(),
  // Missing lengths are in one group if they close the same room, or are two sides of one door.
  pub readonly room_groups: List<Size> = [],
  pub readonly span_groups: List<Size> = [],
}

pub fn Axis.of(paced: Survey, is_east_west: Bool, barred: [Size]) -> Axis {
  claim result.is_east_west == is_east_west and result.barred == barred and result.restates(paced)

  // The rooms that are left out are just the finished ones that are barred, or that no lengths
  // would close.
  claim every room in 0..paced.rooms.size {
    result.open_rooms.has(room) == not is_sound_room(paced, is_east_west, barred, room)
  }

  var axis = Axis { is_east_west, barred }
  for room in 0..paced.rooms.size { axis.add_room(paced, room) }

  for room in 0..paced.rooms.size {
    if not axis.open_rooms.has(room) { axis.add_missing_legs(paced, room) }
  }

  for doorway in 0..paced.doorways.size { axis.add_doorway(paced, doorway) }

  axis.group_spans(paced)
  axis
}

fn Axis.add_room(edit self, paced: Survey, index: Size) {
  proved require index == @walks.size and index < paced.rooms.size and @restates_rooms(paced)

  claim @walks.size == index + 1 and @restates_rooms(paced)

  room = paced.rooms[index]
  strides =
    List.filled_by(room.legs.size, leg => paced.stride(Spot { room: index, leg }, @is_east_west))

  prove strides == filling.strides_of(paced, @is_east_west, index)

  var outline = Outline.of(index, strides, @is_east_west)
  if room.is_finished {
    outline.close()
    if @barred.has(index) or not closing.can_close(strides, @is_east_west) {
      @open_rooms.add(index)
    }
  }

  first = @lines.size
  @walks.push(outline.walk.map(line => first + line))
  @lines.append(outline.lines.map(line => Line {
    ..line,
    mark: Mark { ..line.mark, anchor: first + line.mark.anchor },
  }))
}

// One room's lines, numbered from 0, and the line that each point of its walk is on.
data Outline { lines: List<Line>, walk: List<Size> }

fn Outline.of(room: Size, strides: [Stride], is_east_west: Bool) -> Outline {
  claim result.is_of(room, strides.size) and result.is_in_order()
  claim every guess: Filling {
    if guess.keeps_walk(room, strides, false, is_east_west) { result.is_true_of(guess, room) }
  }

  var lines: List<Line> = [Line { room, point: 0, mark: Mark { anchor: 0, offset: 0 } }]
  var walk: List<Size> = [0]
  for at, stride in strides {
    // The lines so far are where any filling puts them, since a missing length starts a new
    // stretch.
    invariant every guess: Filling {
      if guess.keeps_walk(room, strides, false, is_east_west) {
        Outline { lines, walk }.is_true_of(guess, room)
      }
    }

    sign = stride.heading.along(is_east_west)
    if sign != 0 {
      before = lines[lines.size - 1].mark
      mark = if stride.ticks is some(ticks) {
        Mark { ..before, offset: before.offset + sign * ticks }
      } else {
        Mark { anchor: lines.size, offset: 0 }
      }

      lines.push(Line { room, point: at + 1, mark })
    }

    walk.push(lines.size - 1)
  }

  Outline { lines, walk }
}

// A finished walk ends on the line that it began on, so its last stretch runs on into its first.
fn Outline.close(edit self) {
  proved require @walk.size > 0 and @is_of(@lines[0].room, @walk.size - 1) and @is_in_order()
  require @lines.size > 1

  spec room = old @lines[0].room
  claim @is_of(room, old @walk.size - 1)
  claim every guess: Filling {
    if (old self).is_true_of(guess, room) and guess.at(room, @walk.size - 1) == guess.at(room, 0) {
      @is_true_of(guess, room)
    }
  }

  end = @lines.pop() else panic("a finished room has a corner")
  for edit line in @walk {
    if line == @lines.size { line = 0 }
  }

  if end.mark.anchor == 0 { return }
  for edit line in @lines {
    if line.mark.anchor == end.mark.anchor {
      line.mark = Mark { anchor: 0, offset: line.mark.offset - end.mark.offset }
    }
  }
}

fn Axis.add_missing_legs(edit self, paced: Survey, room: Size) {
  proved require @restates(paced) and room < paced.rooms.size and not @open_rooms.has(room)

  claim @restates(paced)

  for leg in 0..paced.rooms[room].legs.size {
    spot = Spot { room, leg }
    stride = paced.stride(spot, @is_east_west)
    if stride.heading.along(@is_east_west) == 0 or stride.ticks is not none { continue }

    (low, high) = @ends(paced, spot)
    @spans.push(Span { blank: :leg(spot), low, high, least: 1, doorway: paced.doorway_at(spot) })
  }
}

// Returns the lines at a leg's west or north end, and at its other one.
fn Axis.ends(self, paced: Survey, spot: Spot) -> (Size, Size) {
  proved require @walks.size == paced.rooms.size and @restates_rooms(paced)

  claim paced.has(spot) and @is_in(result.0, spot.room) and @is_in(result.1, spot.room)
  claim every guess: Filling {
    if guess.keeps_sound_rooms(paced, @is_east_west, @barred) and not @open_rooms.has(spot.room) {
      @place(guess, result.0) == guess.low(paced, @is_east_west, spot)
        and @place(guess, result.1) == guess.high(paced, @is_east_west, spot)
    }
  }

  (start, end) = (@walks[spot.room][spot.leg], @walks[spot.room][spot.leg + 1])
  if paced.leg(spot).heading_in(@is_east_west) is :east | :south {
    (start, end)
  } else {
    (end, start)
  }
}

fn Axis.add_doorway(edit self, paced: Survey, index: Size) {
  proved require @restates(paced)

  claim @restates(paced)

  doorway = paced.doorways[index]
  (near, far) = (@ends(paced, doorway.from), @ends(paced, doorway.to))
  sign = doorway.toward.along(@is_east_west)
  if sign == 0 {
    width = paced.measured_ticks(doorway.from)
    if width != paced.measured_ticks(doorway.to) { @uneven_doorways.add(index) }

    // If the door is measured, one of its ends says where the other is.
    @ties.push(Tie { doorway: index, from: near.0, to: far.0, distance: 0 })
    if width is none {
      @ties.push(Tie { doorway: index, from: near.1, to: far.1, distance: 0 })
    }
  } else if paced.depth_ticks(index) is some(ticks) {
    @ties.push(Tie { doorway: index, from: near.0, to: far.0, distance: sign * ticks })
  } else {
    (low, high) = if sign > 0 { (near.0, far.0) } else { (far.0, near.0) }
    @spans.push(Span { blank: :depth(index), low, high, least: 0, doorway: index })
  }
}

fn Axis.group_spans(edit self, paced: Survey) {
  // The rooms are numbered first, then the doorways, and then the spans.
  (rooms, before_spans) = (paced.rooms.size, paced.rooms.size + paced.doorways.size)
  var groups = UnionFind.new()
  for index, span in @spans {
    if span.doorway is some(doorway) { _ = groups.union(before_spans + index, rooms + doorway) }
    if span.blank is :leg(spot) and paced.rooms[spot.room].is_finished {
      _ = groups.union(before_spans + index, spot.room)
    }
  }

  for room in 0..rooms { @room_groups.push(groups.find(room)) }
  for index in 0..@spans.size { @span_groups.push(groups.find(before_spans + index)) }
}

pub fn Axis.is_in_open_room(self, line: Size) -> Bool { @open_rooms.has(@lines[line].room) }

// A route may only go through a doorway that has one width, between two rooms that aren't open.
pub fn Axis.is_sound(self, tie: Tie) -> Bool {
  not (@uneven_doorways.has(tie.doorway) or @is_in_open_room(tie.from) or @is_in_open_room(tie.to))
}
