// Decides which missing lengths follow, in one direction. Only *sound* routes count, which go
// through rooms that close and doorways that have one width. Where those disagree, the lengths that
// depend on them are left open.
part disputes, proofs/routes

import graph
import ./axis { Axis, Tie }
import ./bounds { Places }
import ./cluster { Mark, position }
import ./directions { Both }
import ./filling { Filling, is_missing, is_sound_doorway, least_size }
import ./network { Network }
import ./question { Answer, Link, rebase }
import ./survey { Blank, Spot, Survey }
import ./tape

pub type Routes {
  pub readonly axis: Axis,
  doubts: Doubts,
  settled: Settled,
  pub readonly lengths: Map<Blank, Int> = Map(),
}

pub fn Routes.of(paced: Survey, is_east_west: Bool, barred: [Size]) -> Routes {
  // A length is only filled in if it's the same in every way of filling them all in. Where sound
  // routes disagree, that's every way that fits what's left once they're set aside.
  claim every blank, ticks in result.lengths {
    is_missing(paced, is_east_west, barred, blank) and every guess: Filling {
      if result.allow(paced, guess) { guess.size_of(paced, is_east_west, blank) == ticks }
    }
  }

  // What's left has nothing in it but what rooms that close and doorways that agree say.
  claim every guess: Filling {
    if guess.fits(paced, is_east_west, barred) { result.allow(paced, guess) }
  }

  along = Axis.of(paced, is_east_west, barred)
  var doubts = Doubts {}
  for ring in Bodies.of(along, doubts).misfits() { doubts.add(along, ring) }

  // Each round leaves out what conflicted in the one before, so the second finds nothing more.
  var settled = Settled.of(along, doubts)
  while not settled.conflicts.is_empty() {
    invariant every guess: Filling {
      if doubts.allow(along, guess) { settled.is_true_of(along, guess) }
    }

    for conflict in settled.conflicts { doubts.add(along, conflict) }
    settled = Settled.of(along, doubts)
  }

  prove every guess: Filling {
    if doubts.allow_in_survey(paced, along, guess) { doubts.allow(along, guess) }
  }

  var lengths = Map<Blank, Int>()
  for index in doubts.trusted_spans(along) {
    invariant every blank, ticks in lengths {
      is_missing(paced, is_east_west, barred, blank) and every guess: Filling {
        if doubts.allow_in_survey(paced, along, guess) {
          guess.size_of(paced, is_east_west, blank) == ticks
        }
      }
    }

    span = along.spans[index]
    if settled.distance(span.low, span.high) is some(ticks) { lengths[span.blank] = ticks }
  }

  Routes { axis: along, doubts, settled, lengths }
}

// Returns how far one point of a finished room's walk is beyond another, if that follows.
pub fn Routes.distance(self, room: Size, from: Size, to: Size) -> Int? {
  if @axis.open_rooms.has(room) or @doubts.groups.has(@axis.room_groups[room]) { return none }
  @settled.distance(@axis.walks[room][from], @axis.walks[room][to])
}

// Returns how far each of a finished room's corners is beyond the one before, if that follows.
pub fn Routes.sides(self, room: Size, corners: [Size]) -> List<Int?> {
  List.filled_by(corners.size, at => @distance(room, corners[at], corners[(at + 1) % corners.size]))
}

// Returns the same for each room, but from nothing except its own measurements.
pub fn Routes.own_sides(self, paced: Survey) -> List<List<Int?>> {
  answer = answer_alone(@axis)
  List.filled_by(paced.rooms.size, room => {
    marks = corner_marks(paced, @axis, room)
    is_open = @axis.open_rooms.has(room)
    List.filled_by(marks.size, at => if is_open {
      none
    } else {
      answer.distance(marks[at], marks[(at + 1) % marks.size])
    })
  })
}

// Returns the ties that no route goes by, because they aren't sound or were set aside.
pub fn Routes.left_out_ties(self) -> List<Tie> {
  @axis.ties.filter(tie => not @doubts.keeps(@axis, tie))
}

// Returns the body that each line is in, by the ties that are left.
pub fn Routes.bodies(self) -> List<Size> { @settled.marks.map(mark => mark.anchor) }

// Returns the doorways of the rings that dispute some missing length.
pub fn Routes.disputing_doorways(self) -> read Set<Size> { @doubts.disputing }

// Returns the doorways whose own width or depth is among the disputed lengths.
pub fn Routes.doorways_left_open(self) -> Set<Size> {
  var doorways = Set<Size>()
  for index, span in @axis.spans {
    if span.doorway is some(doorway) and @doubts.groups.has(@axis.span_groups[index]) {
      doorways.add(doorway)
    }
  }

  doorways
}

// Settles each room's missing lengths as if it had no doorways.
fn answer_alone(along: Axis) -> Answer {
  links = along.spans.filter(span => span.blank is :leg(_)).map(span => {
    Link { low: along.lines[span.low].mark, high: along.lines[span.high].mark, least: span.least }
  })

  question.answer(along.lines.size, links)
}

fn corner_marks(paced: Survey, along: Axis, room: Size) -> List<Mark> {
  paced.rooms[room].corners().map(corner => along.lines[along.walks[room][corner]].mark)
}

// Sound ties and missing lengths that can't all be right.
data Conflict { ties: List<Tie>, spans: List<Size> = [] }

fn Conflict.doorways(self, along: Axis) -> List<Size> {
  @ties.map(tie => tie.doorway) + @spans.filter_map(index => along.spans[index].doorway)
}

// Returns the groups of missing lengths that it has a say in.
fn Conflict.groups(self, along: Axis) -> Set<Size> {
  var groups = Set.of(@spans.map(index => along.span_groups[index]))
  doorways = @ties.map(tie => tie.doorway)

  // A ring can go by either end of a door, so it has a say in the width of one that's missing.
  for index, span in along.spans {
    if span.doorway is some(doorway) and doorways.has(doorway) {
      groups.add(along.span_groups[index])
    }
  }

  // A ring can go either way round a room, so it has a say in all of that room's lengths, unless it
  // leaves by the line that it came in by.
  var entries = Map<Size, Size>()
  for line in @ties.flat_map(tie => [tie.from, tie.to]) + ends_of(along, @spans) {
    room = along.lines[line].room
    if entries.get_or_insert(room, line) != line { groups.add(along.room_groups[room]) }
  }

  groups
}

// What's left out because sound routes disagree.
type Doubts {
  // No route goes through these.
  doorways: Set<Size> = Set(),
  // None of these groups' lengths is filled in.
  groups: Set<Size> = Set(),
  // The doorways of the conflicts that dispute those lengths.
  disputing: Set<Size> = Set(),
}

fn Doubts.add(edit self, along: Axis, conflict: Conflict) {
  @doorways.extend(conflict.ties.map(tie => tie.doorway))
  groups = conflict.groups(along)
  if not along.span_groups.any(group => groups.has(group)) { return }
  @groups.add_all(groups)
  @disputing.extend(conflict.doorways(along))

  // No route may go by the width of a door that's been left open.
  for index, span in along.spans {
    if span.doorway is some(doorway) and @groups.has(along.span_groups[index]) {
      @doorways.add(doorway)
    }
  }
}

// Says whether routes may go by this tie.
fn Doubts.keeps(self, along: Axis, tie: Tie) -> Bool {
  along.is_sound(tie) and not @doorways.has(tie.doorway)
}

fn ends_of(along: Axis, spans: [Size]) -> List<Size> {
  spans.flat_map(index => [along.spans[index].low, along.spans[index].high])
}

fn Doubts.trusted_spans(self, along: Axis) -> List<Size> {
  claim every index in result { @trust(along, index) }

  List.filled_by(along.spans.size, index => Size(index)).filter(index => {
    not @groups.has(along.span_groups[index])
      and not along.is_in_open_room(along.spans[index].low)
      and not along.is_in_open_room(along.spans[index].high)
  })
}

// A *body* is some stretches that are tied together, so that they can only move as one.
type Bodies {
  ties: List<Tie>,
  links: Network,
  // Where each line is, from the first stretch of its body.
  marks: List<Mark>,
}

fn Bodies.of(along: Axis, doubts: Doubts) -> Bodies {
  claim result.marks.size == along.lines.size
  claim every guess: Filling {
    if doubts.allow(along, guess) { are_true_of(result.marks, along, guess) }
  }

  ties = along.ties.filter(tie => doubts.keeps(along, tie))
  marks = along.lines.map(line => line.mark)
  links = link_anchors(marks, ties.map(tie => (tie.from, tie.to)))
  var origins = List.filled_by(marks.size, anchor => Mark { anchor, offset: 0 })
  for branch in links.branches {
    invariant every guess: Filling {
      if doubts.allow(along, guess) {
        every anchor, origin in origins {
          along.place(guess, anchor) == along.place(guess, origin.anchor) + origin.offset
        }
      }
    }

    tie = ties[branch.link]
    shift = marks[tie.from].offset + tie.distance - marks[tie.to].offset
    offset = if branch.child == marks[tie.to].anchor { shift } else { -shift }
    origins[branch.child] = rebase(Mark { anchor: branch.parent, offset }, origins)
  }

  Bodies { ties, links, marks: marks.map(mark => rebase(mark, origins)) }
}

// Links the anchors that these pairs of lines are marked from.
fn link_anchors(marks: [Mark], pairs: [(Size, Size)]) -> Network {
  Network.of(marks.size, pairs.map(((one, other)) => (marks[one].anchor, marks[other].anchor)))
}

// Returns the measured rings that don't line up, each with all of the rings that share a tie.
fn Bodies.misfits(self) -> List<Conflict> {
  missed = @links.closers.filter(index => {
    tie = @ties[index]
    @marks[tie.from].offset + tie.distance != @marks[tie.to].offset
  })

  @links.blocks_with(missed).map(block => Conflict { ties: block.map(link => @ties[link]) })
}

// Returns the ties on the routes between any of these lines that are in the same body.
fn Bodies.ties_among(self, along: Axis, lines: [Size]) -> List<Tie> {
  var firsts = Map<Size, Size>(), found = Set<Size>()
  for line in lines {
    stretch = along.lines[line].mark.anchor
    found.extend(@links.between(firsts.get_or_insert(@marks[line].anchor, stretch), stretch))
  }

  found.map(link => @ties[link])
}

// What the solver makes of the bodies and the missing lengths between them.
type Settled {
  // Where each line is in its body.
  marks: List<Mark>,
  answer: Answer,
  conflicts: List<Conflict>,
}

fn Settled.of(along: Axis, doubts: Doubts) -> Settled {
  claim result.marks.size == along.lines.size
  claim every guess: Filling {
    if doubts.allow(along, guess) { result.is_true_of(along, guess) }
  }

  (bodies, trusted) = (Bodies.of(along, doubts), doubts.trusted_spans(along))
  links = trusted.map(index => {
    span = along.spans[index]
    Link { low: bodies.marks[span.low], high: bodies.marks[span.high], least: span.least }
  })

  answer = question.answer(bodies.marks.size, links)
  conflicts = answer.conflicts.map(block => {
    ring = block.map(link => trusted[link])
    Conflict { ties: bodies.ties_among(along, ends_of(along, ring)), spans: ring }
  })

  Settled { marks: bodies.marks, answer, conflicts }
}

fn Settled.distance(self, from: Size, to: Size) -> Int? {
  @answer.distance(@marks[from], @marks[to])
}
