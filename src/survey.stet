// What the user has told us: the walk around each room, and which doors are two sides of one
// doorway. Lengths are kept as the text that she typed, and nothing that's worked out from them is
// stored here.
part doorways, saved, slants

import json { Json }
import ./closing { Stride }
import ./geometry { nearest_root }
import ./heading { Heading }
import ./units { BadLength, Units }

pub type Part = wall | door | window

// A straight piece of a walk. There's a corner wherever the heading changes, and at both ends of a
// slant. `length` is along the wall, and is none if it wasn't measured.
pub data Leg { heading: Heading, part: Part, length: Text?, slant: Slant? = none }

// A room is finished once the user says that its walk has come back to where it began.
pub data Room { name: Text, legs: List<Leg> = [], is_finished: Bool = false }

// Names one leg of one room.
pub data Spot { room: Size, leg: Size }

// Names a length that wasn't measured.
pub type Blank = leg(Spot) | depth(doorway: Size)

// Two doors that face each other through a wall. `toward` leads from the first to the second, and
// `depth` is the thickness of the wall.
pub data Doorway { from: Spot, to: Spot, toward: Heading, depth: Text? }

// Each room after the first begins with its *entrance*, a door that's joined to an earlier room.
pub type Survey {
  pub readonly units: Units,
  pub readonly rooms: List<Room>,
  pub readonly doorways: List<Doorway> = [],
}

pub table Refusal | message: Str {
  zero_length     | "A length has to be more than zero. Type ? if you haven't measured it."
  bad_name        | "A room needs a name, with no control characters."
  no_corner       | "Walk around the room before you close it."
  not_a_free_door | "That isn't a door, or it already leads somewhere."
  not_facing      | "Those two doors can't be the two sides of one doorway."
  leads_to_a_room | "A room begins at this door. To remove it, first remove that room's walls."
  slanted_door    | "A door can't slant."
  not_a_slant     | "A slant runs between two directions that are at right angles."
  short_slant     | "A slant has to be longer than its reach."
}

pub fn Survey.new(units: Units) -> Survey { Survey { units, rooms: [Room { name: "Room 1" }] } }

pub fn Survey.has(self, spot: Spot) -> Bool {
  spot.room < @rooms.size and spot.leg < @rooms[spot.room].legs.size
}

pub fn Survey.leg(self, spot: Spot) -> read Leg { @rooms[spot.room].legs[spot.leg] }

// Returns the size of a length that's stored in this survey.
pub fn Survey.ticks(self, typed: Str) -> Int {
  @units.parse(typed) catch _ { panic("a length is checked before it's stored") }
}

pub fn check_length(units: Units, length: Text?) {
  if length is some(typed) and units.parse(typed) == 0 { fail Refusal.zero_length }
}

fn check_name(name: Str) {
  if name.is_blank() or name.char_list().any(char => char.is_unsafe_to_print()) {
    fail Refusal.bad_name
  }
}

// Puts a leg at that spot, and moves the later ones along.
pub fn Survey.insert(edit self, spot: Spot, take leg: Leg) {
  require spot.room < @rooms.size and spot.leg <= @rooms[spot.room].legs.size
  require not spot.is_entrance()

  spec before = old @rooms[spot.room].legs
  claim if succeeds {
    @rooms[spot.room].legs == before[..spot.leg] + [old leg] + before[spot.leg..]
  }

  claim keeps_other_rooms(old @rooms, @rooms, spot.room)
  claim @units == old @units and keeps_doorways(old @rooms, old @doorways, @rooms, @doorways)
  claim if fails { self == old self }
  claim if check_leg(old @units, old leg) succeeds { succeeds }

  check_leg(@units, leg)
  @rooms[spot.room].legs.insert(spot.leg, leg)
  shift_legs(edit @doorways, spot, 1)
}

pub fn Survey.set_length(edit self, spot: Spot, take length: Text?) {
  require @has(spot)

  spec before = old @rooms[spot.room].legs
  claim if succeeds {
    @rooms[spot.room].legs
      == before[..spot.leg]
        + [Leg { ..before[spot.leg], length: old length }]
        + before[spot.leg + 1..]
  }

  claim keeps_other_rooms(old @rooms, @rooms, spot.room)
  claim @units == old @units and @doorways == old @doorways
  claim if fails { self == old self }
  claim if check_leg(old @units, Leg { ..before[spot.leg], length: old length }) succeeds {
    succeeds
  }

  check_leg(@units, Leg { ..@leg(spot), length })
  @rooms[spot.room].legs[spot.leg].length = length
}

// Removes a leg. If it's a door that was joined to another, that one is left free.
pub fn Survey.remove(edit self, spot: Spot) {
  require @has(spot)

  spec before = old @rooms[spot.room].legs
  claim if succeeds {
    @rooms[spot.room].legs == before[..spot.leg] + before[spot.leg + 1..]
  }

  claim keeps_other_rooms(old @rooms, @rooms, spot.room)
  claim @units == old @units
  claim if fails { self == old self }

  // Only the doorway that this leg was a side of goes with it.
  spec joined = (old self).doorway_at(spot)
  spec others = if joined is some(index) { (old @doorways).without(index) } else { old @doorways }
  claim if succeeds and not others.any(doorway => doorway.from == spot or doorway.to == spot) {
    keeps_doorways(old @rooms, others, @rooms, @doorways)
  }

  if @doorway_at(spot) is some(index) {
    if @doorways[index].to.is_entrance() { fail Refusal.leads_to_a_room }
    @doorways.remove(index)
  }

  shift_legs(edit @doorways, Spot { ..spot, leg: spot.leg + 1 }, -1)
  edit room = @rooms[spot.room]
  room.legs.remove(spot.leg)
  if not room.can_finish() { room.is_finished = false }
}

// Keeps the doorways pointing at their doors, when a room's legs move from `first` on.
fn shift_legs(edit doorways: [Doorway], first: Spot, by: Int) {
  claim every i, doorway in old doorways {
    doorways[i].depth == doorway.depth
      and doorways[i].toward == doorway.toward
      and is_shifted(doorway.from, doorways[i].from, first, by)
      and is_shifted(doorway.to, doorways[i].to, first, by)
  }

  for edit doorway in doorways {
    if doorway.from.room == first.room and doorway.from.leg >= first.leg { doorway.from.leg += by }
    if doorway.to.room == first.room and doorway.to.leg >= first.leg { doorway.to.leg += by }
  }
}

spec fn is_shifted(before: Spot, after: Spot, first: Spot, by: Int) -> Bool {
  is_moved = before.room == first.room and before.leg >= first.leg
  after.room == before.room and after.leg == before.leg + if is_moved { by } else { 0 }
}

spec fn keeps_other_rooms(before: [Room], after: [Room], changed: Int) -> Bool {
  after.size == before.size and every i in 0..before.size { i == changed or after[i] == before[i] }
}

pub spec fn leg_at(rooms: [Room], spot: Spot) -> Leg? {
  (try rooms.get(spot.room)).legs.get(spot.leg)
}

// Says whether each doorway has the thickness and the two doors that it had, wherever they are now.
spec fn keeps_doorways(
  old_rooms: [Room],
  before: [Doorway],
  new_rooms: [Room],
  after: [Doorway],
) -> Bool {
  after.size == before.size and every i in 0..before.size {
    after[i].depth == before[i].depth
      and after[i].toward == before[i].toward
      and leg_at(new_rooms, after[i].from) == leg_at(old_rooms, before[i].from)
      and leg_at(new_rooms, after[i].to) == leg_at(old_rooms, before[i].to)
  }
}

// Says whether just this room is replaced, and every other room and thickness is as it was.
spec fn replaces_room(before: Survey, after: Survey, index: Size, room: Room) -> Bool {
  after.units == before.units
    and after.doorways == before.doorways
    and keeps_other_rooms(before.rooms, after.rooms, index)
    and after.rooms.get(index) == room
}

pub fn Survey.rename(edit self, room: Size, name: Str) {
  require room < @rooms.size

  claim if succeeds {
    replaces_room(old self, self, room, Room { ..old @rooms[room], name })
  }

  claim if fails { self == old self }
  claim if check_name(name) succeeds { succeeds }

  check_name(name)
  @rooms[room].name = name
}

pub fn Survey.set_finished(edit self, room: Size, is_finished: Bool) {
  require room < @rooms.size

  spec before = old @rooms[room]
  claim if succeeds {
    replaces_room(old self, self, room, Room { ..before, is_finished })
  }

  claim if fails { self == old self }
  claim fails == (is_finished and not before.can_finish())

  if is_finished and not @rooms[room].can_finish() { fail Refusal.no_corner }
  @rooms[room].is_finished = is_finished
}

// A room can be finished, if only to see its gap, as soon as it has a corner.
pub fn Room.can_finish(self) -> Bool {
  @legs.size > 1
    and @legs.any(leg => leg.heading_in(is_east_west: true).is_horizontal())
    and @legs.any(leg => not leg.heading_in(is_east_west: false).is_horizontal())
}

// Returns the legs that start at a corner, supposing that the walk ends where it began.
pub fn Room.corners(self) -> List<Size> {
  var corners = List<Size>()
  for index, leg in @legs {
    before = @legs[(index + @legs.size - 1) % @legs.size]
    if leg.slant is not none or leg.bearing() != before.bearing() { corners.push(index) }
  }

  corners
}

// Returns the right turns less the left turns, in eighths, all the way around. It's positive for a
// clockwise walk, and doesn't depend on any length. It's zero if the directions don't settle that.
pub fn Room.net_turns(self) -> Int {
  var turns = 0, tips = 0
  for index, leg in @legs {
    turn = (@legs[(index + 1) % @legs.size].bearing() - leg.bearing() + 4).floor_mod(8) - 4
    if turn != -4 { turns += turn } else if leg.slant is not none { tips += 1 }
  }

  // Where a slant turns back into the opposite quarter, only the lengths say which way it turned.
  if turns.abs() - 4 * tips <= -8 { 0 } else { turns }
}

// Returns the direction that leads out of the room through a leg, if the walk shows which that is.
pub fn Room.outward(self, leg: Size) -> Heading? {
  turns = @net_turns()
  if not @is_finished or turns == 0 { return none }
  heading = @legs[leg].heading
  if turns > 0 { heading.left() } else { heading.right() }
}
