// What a survey says about one direction, east-west or north-south, in a form that doesn't depend
// on where a walk began or which way round it went.
import graph { UnionFind }
import ./closing { Stride }
import ./cluster { Mark }
import ./survey { Spot, Survey }

// A straight run of wall that crosses the axis, or a point between two legs that lie along it.
// Its anchor is its *stretch*: the lines of a room that no missing length separates.
pub data Line { room: Size, mark: Mark }

// A doorway puts the line `to` this far beyond the line `from`.
pub data Tie { doorway: Size, from: Size, to: Size, distance: Int }

// Names a length that wasn't measured.
pub type Blank = leg(Spot) | depth(doorway: Size)

// A missing length, which puts the line `high` beyond the line `low`. It has a doorway if it's that
// doorway's width or depth.
pub data Span { blank: Blank, low: Size, high: Size, least: Int, doorway: Size? }

pub type Axis {
  is_east_west: Bool,
  pub readonly lines: List<Line> = [],
  // The line that each point of each room's walk is on.
  pub readonly walks: List<List<Size>> = [],
  pub readonly ties: List<Tie> = [],
  // These leave out the legs of open rooms, since no value fits those.
  pub readonly spans: List<Span> = [],
  // The finished rooms that don't close this way.
  pub readonly open_rooms: Set<Size> = Set(),
  // The doorways that have two widths this way.
  pub readonly uneven_doorways: Set<Size> = Set(),
  // Missing lengths are in one group if they close the same room, or are two sides of one door.
  pub readonly room_groups: List<Size> = [],
  pub readonly span_groups: List<Size> = [],
}

pub fn Axis.of(paced: Survey, is_east_west: Bool) -> Axis {
  var axis = Axis { is_east_west }
  for room in 0..paced.rooms.size { axis.add_room(paced, room) }
  for doorway in 0..paced.doorways.size { axis.add_doorway(paced, doorway) }
  axis.group_spans(paced)
  axis
}

// A leg that lies along the axis.
data Step { spot: Spot, sign: Int, ticks: Int? }

fn Axis.add_room(edit self, paced: Survey, index: Size) {
  room = paced.rooms[index]
  strides = List.filled_by(room.legs.size, leg => Stride {
    heading: room.legs[leg].heading,
    ticks: measured_ticks(paced, Spot { room: index, leg }),
  })

  var steps = List<Step>(), passed: List<Size> = [0]
  for at, stride in strides {
    (spot, sign) = (Spot { room: index, leg: at }, stride.heading.along(@is_east_west))
    if sign != 0 { steps.push(Step { spot, sign, ticks: stride.ticks }) }

    passed.push(steps.size)
  }

  // A finished walk ends on the line that it began on, so a stretch may run on past its end.
  (first, count) = (@lines.size, if room.is_finished { steps.size } else { steps.size + 1 })
  @walks.push(passed.map(taken => first + taken % count))
  start = if steps.find_where(step => step.ticks is none) is some(at) { at + 1 } else { 0 }
  @lines.extend(List.filled_by(count, at => Line {
    room: index,
    mark: Mark { anchor: first + at, offset: 0 },
  }))

  for turn in 0..count - 1 {
    at = (start + turn) % count
    if steps.get(at) is some(step) and step.ticks is some(ticks) {
      mark = @lines[first + at].mark
      @lines[first + (at + 1) % count].mark = Mark {
        ..mark,
        offset: mark.offset + step.sign * ticks,
      }
    }
  }

  if room.is_finished and not closing.can_close(strides, @is_east_west) {
    @open_rooms.add(index)
    return
  }

  for step in steps.filter(step => step.ticks is none) {
    (low, high) = @ends(paced, step.spot)
    doorway = paced.doorway_at(step.spot)
    @spans.push(Span { blank: :leg(step.spot), low, high, least: 1, doorway })
  }
}

fn measured_ticks(paced: Survey, spot: Spot) -> Int? {
  paced.measurement(spot).map(typed => paced.ticks(typed))
}

// Returns the lines at a leg's west or north end, and at its other one.
fn Axis.ends(self, paced: Survey, spot: Spot) -> (Size, Size) {
  (start, end) = (@walks[spot.room][spot.leg], @walks[spot.room][spot.leg + 1])
  if paced.leg(spot).heading.along(@is_east_west) > 0 { (start, end) } else { (end, start) }
}

fn Axis.add_doorway(edit self, paced: Survey, index: Size) {
  doorway = paced.doorways[index]
  (near, far) = (@ends(paced, doorway.from), @ends(paced, doorway.to))
  sign = doorway.toward.along(@is_east_west)
  if sign == 0 {
    width = measured_ticks(paced, doorway.from)
    if width != measured_ticks(paced, doorway.to) { @uneven_doorways.add(index) }

    // If the door is measured, one of its ends says where the other is.
    @ties.push(Tie { doorway: index, from: near.0, to: far.0, distance: 0 })
    if width is none {
      @ties.push(Tie { doorway: index, from: near.1, to: far.1, distance: 0 })
    }
  } else if doorway.depth is some(typed) {
    @ties.push(Tie { doorway: index, from: near.0, to: far.0, distance: sign * paced.ticks(typed) })
  } else {
    (low, high) = if sign > 0 { (near.0, far.0) } else { (far.0, near.0) }
    @spans.push(Span { blank: :depth(index), low, high, least: 0, doorway: index })
  }
}

fn Axis.group_spans(edit self, paced: Survey) {
  // The rooms are numbered first, then the doorways, and then the spans.
  (rooms, before_spans) = (paced.rooms.size, paced.rooms.size + paced.doorways.size)
  var groups = UnionFind.new()
  for index, span in @spans {
    if span.doorway is some(doorway) { _ = groups.union(before_spans + index, rooms + doorway) }
    if span.blank is :leg(spot) and paced.rooms[spot.room].is_finished {
      _ = groups.union(before_spans + index, spot.room)
    }
  }

  for room in 0..rooms { @room_groups.push(groups.find(room)) }
  for index in 0..@spans.size { @span_groups.push(groups.find(before_spans + index)) }
}

pub fn Axis.is_in_open_room(self, line: Size) -> Bool { @open_rooms.has(@lines[line].room) }

// A route may only go through a doorway that has one width, between two rooms that aren't open.
pub fn Axis.is_sound(self, tie: Tie) -> Bool {
  not (@uneven_doorways.has(tie.doorway) or @is_in_open_room(tie.from) or @is_in_open_room(tie.to))
}
