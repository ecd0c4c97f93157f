// All that follows from a survey, with what's worth pointing out put into words.
part proofs/plan

import ./closing { Gap }
import ./floor
import ./geometry { Point, Rect }
import ./heading { Heading }
import ./layout { Layout }
import ./mismatches { Mismatch }
import ./placing { Ends }
import ./shapes { Floor }
import ./sizing
import ./spaces { Space, Wall }
import ./strips { Extent, Patch }
import ./survey { Doorway, Spot, Survey }
import ./tape
import ./units { Units }

// Any space between rooms that's thicker than this is pointed out, unless it's a measured wall.
pub const thickest_wall_cm = 50

pub data Overlap { rooms: (Size, Size), patches: List<Patch> }

// `rooms` has the rooms that it's about.
pub data Finding { rooms: List<Size>, text: Text }

pub data Plan { paced: Survey, layout: Layout, overlaps: List<Overlap>, spaces: List<Space> }

pub fn Plan.of(take paced: Survey) -> Plan {
  claim result.paced == old paced and result.layout == Layout.of(old paced)
  claim has_all_overlaps(result.layout, result.overlaps)

  laid_out = Layout.of(paced)
  var plan = Plan { paced, layout: laid_out, overlaps: [], spaces: [] }
  plan.overlaps = plan.find_overlaps()
  plan.spaces = plan.find_spaces()
  plan
}

pub fn Plan.floor(self, room: Size) -> read Floor? {
  if @layout.rooms[room].shape is :known(found) { found } else { none }
}

fn Plan.find_overlaps(self) -> List<Overlap> {
  claim has_all_overlaps(@layout, result)

  var overlaps = List<Overlap>()
  for second in 0..@layout.rooms.size {
    invariant every overlap in overlaps { is_real(@layout, overlap) }

    later = @floor(second) else continue
    for first in 0..second {
      invariant every done in 0..second { has_overlaps_before(@layout, overlaps, done, done) }
      invariant has_overlaps_before(@layout, overlaps, second, first)

      earlier = @floor(first) else continue
      patches = strips.overlap(earlier.strips, later.strips)
      if not patches.is_empty() { overlaps.push(Overlap { rooms: (first, second), patches }) }
    }
  }

  overlaps
}

fn Plan.find_spaces(self) -> List<Space> {
  var floors = List.filled(@layout.rooms.size, List<Rect>()), floorless = List<Rect>()
  for index, room in @layout.rooms {
    if @floor(index) is some(found) {
      floors[index] = found.rects
    } else {
      floorless.push(Rect.around(room.points))
    }
  }

  // A room that has no floor yet may well explain the space that it's drawn in.
  spaces.find(floors, @paced.units.about_cm(thickest_wall_cm), @measured_walls())
    .filter(space => floor.overlap(space.rects, floorless).is_empty())
}

// Returns how far apart the typed thicknesses let two floors be. Sharing out a gap can move a floor
// away from its wall, and that doesn't make a space.
fn Plan.measured_walls(self) -> Map<Wall, Int> {
  var walls = Map<Wall, Int>()
  for index, doorway in @paced.doorways {
    typed = @paced.depth_ticks(index) else continue
    widening = @shift(doorway.to, doorway.toward) - @shift(doorway.from, doorway.toward)
    wall = Wall.between(doorway.from.room, doorway.to.room, doorway.toward.is_horizontal())
    edit thickness = walls.get_or_insert(wall, typed)
    thickness = max(thickness, typed + max(widening, 0))
  }

  walls
}

// Returns how far that way the edge of a room's floor is from where this door was walked.
fn Plan.shift(self, door: Spot, toward: Heading) -> Int {
  found = @floor(door.room) else return 0
  (walked, shared) = (@layout.rooms[door.room].points[door.leg], found.points[door.leg])
  (shared.x - walked.x) * toward.dx + (shared.y - walked.y) * toward.dy
}

pub fn Plan.name(self, room: Size) -> Str { @paced.rooms[room].name }

pub fn Plan.area(self, room: Size) -> Text? {
  found = try @floor(room)
  @describe_area(found.area, found.is_rough)
}

// Returns the sum of the areas that are known, and how many rooms that leaves out.
pub fn Plan.total(self) -> (Text, Int) {
  var area = 0, is_rough = false, left_out = 0
  for room in 0..@layout.rooms.size {
    if @floor(room) is some(found) {
      area += found.area
      is_rough = is_rough or found.is_rough
    } else {
      left_out += 1
    }
  }

  (@describe_area(area, is_rough), left_out)
}

fn Plan.describe_area(self, area: Int, is_rough: Bool) -> Text {
  text = @paced.units.describe_area(area)
  if is_rough { "about {text}" } else { text }
}

pub fn Plan.findings(self) -> List<Finding> {
  claim every room in 0..@layout.rooms.size { is_never_lost(self, result, room) }
  claim has_doors_before(self, result, @paced.doorways.size)

  var findings = List<Finding>()
  for room in 0..@layout.rooms.size {
    invariant every done in 0..room { is_never_lost(self, findings, done) }

    for text in @room_findings(room) { findings.push(Finding { rooms: [room], text }) }
  }

  for index, doorway in @paced.doorways {
    invariant has_doors_before(self, findings, index)

    if @doorway_finding(index) is some(text) {
      findings.push(Finding { rooms: [doorway.from.room, doorway.to.room], text })
    }
  }

  for overlap in @overlaps {
    findings.push(Finding {
      rooms: [overlap.rooms.0, overlap.rooms.1],
      text: @describe_overlap(overlap),
    })
  }

  for space in @spaces {
    findings.push(Finding {
      rooms: [space.between.0, space.between.1],
      text: @describe_space(space),
    })
  }

  findings
}

const held_up = " Some lengths can't be worked out until this is corrected."

fn Plan.room_findings(self, index: Size) -> List<Text> {
  require index < @layout.rooms.size

  spec laid_out = @layout.rooms[index]
  claim result.size
    == if laid_out.shape is :crossed {
      1
    } else {
      laid_out.mismatches.size + if gap_needs_line(@layout, index, @paced.units) { 1 } else { 0 }
    }

  room = @layout.rooms[index]
  if room.shape is :crossed { return ["The walls of {@name(index)} cross or double back."] }
  var reasons = List<Text>()
  if room.gap is some(gap) and not @is_room_near_enough(index, gap) {
    caveat = if gap.is_exact { "" } else { ", whatever its missing lengths are" }
    cost = if @layout.costly.has(:gap(index)) { held_up } else { "" }
    reasons.push("it ends {describe_gap(gap, @paced.units)} of its start{caveat}.{cost}")
  }

  ending = if @layout.costly.has(:slants(index)) { held_up } else { "" }
  for mismatch in room.mismatches { reasons.push(@describe_mismatch(index, mismatch) + ending) }
  reasons.map(reason => "{@name(index)} doesn't close: {reason}")
}

// Says whether the tape explains a room's gap, and the gap's line would be about nothing more.
fn Plan.is_room_near_enough(self, index: Size, gap: Gap) -> Bool {
  room = @layout.rooms[index]

  // A slant's line answers for walls that cross once the gap is shared.
  is_costly =
    @layout.costly.has(:gap(index)) or (room.mismatches.is_empty() and room.shape is :open)
  tape.explains(gap, @paced.units) and not is_costly
}

// Gives a room's gap if the findings leave it out, since every gap has to be told somewhere.
pub fn Plan.gap_note(self, room: Size) -> Text? {
  require room < @layout.rooms.size

  spec laid_out = @layout.rooms[room]
  claim (result is not none)
    == (laid_out.gap is not none and not gap_needs_line(@layout, room, @paced.units))

  gap = try @layout.rooms[room].gap
  if not @is_room_near_enough(room, gap) { return none }
  "ends {describe_gap(gap, @paced.units)} of its start"
}

fn Plan.describe_mismatch(self, room: Size, mismatch: Mismatch) -> Text {
  leg = @paced.rooms[room].legs[mismatch.leg]
  typed = leg.length else panic("only a typed length is checked")
  given =
    "{if mismatch.is_exact { "" } else { "at least " }}{@paced.units.describe(mismatch.given)}"
  "its {leg.direction()} slant is {typed}, but the other lengths make it {given}."
}

fn Plan.doorway_finding(self, index: Size) -> Text? {
  claim (result is not none) == door_needs_line(@paced, @layout, index)

  laid_out = @layout.doorways[index]
  if laid_out.lines_up() or @is_door_near_enough(index) { return none }
  doorway = @paced.doorways[index]
  (near, far) = (@name(doorway.from.room), @name(doorway.to.room))
  var text = "The door from {near} to {far} doesn't line up: in {far} it's {@describe_door_gap(doorway, laid_out.gaps)}"
  if @paced.two_widths(index) is some(widths) {
    text.add(" It's {widths.from} wide in {near}, but {widths.to} in {far}.")
  }

  if @layout.costly.has(:misalignment(index)) {
    text.add(
      " No missing lengths can make up for that, so those that depend on it aren't filled in."
    )
  }

  if @layout.costly.has(:two_widths(index)) { text.add(held_up) }
  text
}

// Gives the gap at a door's first end, and whatever that would hide at its last. They can only
// differ along the wall.
fn Plan.describe_door_gap(self, doorway: Doorway, gaps: Ends<Gap?>) -> Text {
  (some(first), some(last)) = (gaps.first, gaps.last) else {
    only = gaps.first else gaps.last else panic("one end is out")
    return "{describe_gap(only, @paced.units)} of where it should be."
  }

  is_east_west = not doorway.toward.is_horizontal()
  (near, far) = (first.along(is_east_west), last.along(is_east_west))
  told = describe_gap(first, @paced.units)
  rest = describe_gap(
    if is_east_west { Gap { ..last, south: 0 } } else { Gap { ..last, east: 0 } },
    @paced.units,
  )
  if near == 0 and far != 0 { return "{told} and {rest} of where it should be." }

  // If it was measured, its two widths say how far out the other end is.
  is_hidden = far.abs() > max(near.abs(), tape.error(@paced.units))
    and @paced.measurement(doorway.from) is none
  "{told} of where it should be.{if is_hidden { " Its other end is {rest}." } else { "" }}"
}

// Says whether the tape explains a door's gap, and no length is missing because of it.
fn Plan.is_door_near_enough(self, index: Size) -> Bool {
  laid_out = @layout.doorways[index]
  if @layout.costly.has(:misalignment(index)) or @layout.costly.has(:two_widths(index)) {
    return false
  }

  if @paced.two_widths(index) is some(widths) and widths.apart > tape.error(@paced.units) {
    return false
  }

  [laid_out.gaps.first, laid_out.gaps.last]
    .filter_map(gap => gap)
    .all(gap => tape.explains(gap, @paced.units))
}

fn describe_gap(gap: Gap, units: Units) -> Text {
  var parts = List<Text>()
  if gap.east != 0 {
    parts.push("{units.describe(gap.east.abs())} {if gap.east > 0 { "east" } else { "west" }}")
  }

  if gap.south != 0 {
    parts.push("{units.describe(gap.south.abs())} {if gap.south > 0 { "south" } else { "north" }}")
  }

  if gap.is_exact { parts.join(" and ") } else { "at least {parts.join(" and ")}" }
}

fn Plan.describe_overlap(self, overlap: Overlap) -> Text {
  names = "{@name(overlap.rooms.0)} and {@name(overlap.rooms.1)}"
  match sizing.of_overlap(self, overlap) {
    :sure(extent, is_rough) => "{names} overlap by {@describe_extent(extent, is_rough)}."
    :unsure(cause) => "{names} may overlap. {@describe_cause(cause)}"
  }
}

fn Plan.describe_space(self, space: Space) -> Text {
  names = "{@name(space.between.0)} and {@name(space.between.1)}"
  match sizing.of_space(self, space) {
    :sure(extent, is_rough) =>
      "There's an unexplained space between {names}: {@describe_extent(extent, is_rough)}."
    :unsure(cause) => "There may be an unexplained space between {names}. {@describe_cause(cause)}"
  }
}

fn Plan.describe_cause(self, cause: sizing.Cause) -> Text {
  match cause {
    :missing_length => "A missing length leaves that open."
    :wide_gap(room) => "The gap in {@name(room)} leaves that open."
  }
}

fn Plan.describe_extent(self, extent: Extent, is_rough: Bool) -> Text {
  size = "{@paced.units.describe(extent.width)} by {@paced.units.describe(extent.height)}"
  within = if extent.area == extent.width * extent.height { "" } else { "within " }
  "{@describe_area(extent.area, is_rough)}, {within}{size}"
}
