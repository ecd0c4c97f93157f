// Joining rooms through their doors.
part of survey

pub fn Spot.is_entrance(self) -> Bool { @room > 0 and @leg == 0 }

pub fn Doorway.other_side(self, spot: Spot) -> Spot {
  if spot == @from { @to } else { @from }
}

pub fn Survey.doorway_at(self, spot: Spot) -> Size? {
  @doorways.find_where(doorway => doorway.from == spot or doorway.to == spot)
}

// Returns the door on the other side of the wall, if this leg is joined to one.
pub fn Survey.behind(self, spot: Spot) -> Spot? {
  @doorways[try @doorway_at(spot)].other_side(spot)
}

// Returns the rooms on the way from one to the other by the doors that rooms begin at, which is how
// they're placed from each other. That includes both ends.
pub fn Survey.way_between(self, from: Size, to: Size) -> List<Size> {
  var one = from, other = to, rooms = List<Size>()
  while one != other {
    if one < other { swap(edit one, edit other) }
    rooms.push(one)
    one = (@behind(Spot { room: one, leg: 0 }) else panic("a later room has an entrance")).room
  }

  rooms + [one]
}

pub fn Survey.is_free_door(self, spot: Spot) -> Bool {
  @has(spot) and @leg(spot).part is :door and @doorway_at(spot) is none
}

// Returns what was typed for a leg. A door only has to be measured from one side.
pub fn Survey.measurement(self, spot: Spot) -> Text? {
  claim result == @typed_for(spot)

  if @leg(spot).length is some(typed) { return typed }
  @leg(try @behind(spot)).length
}

pub fn Survey.measured_ticks(self, spot: Spot) -> Int? {
  claim result == @size_typed_for(spot)

  @measurement(spot).map(typed => @ticks(typed))
}

// What was typed for a door's width in its first room and in its second, and how far apart those
// are.
pub data TwoWidths { from: Text, to: Text, apart: Int }

// Returns none unless both of a doorway's sides were measured, and they differ.
pub fn Survey.two_widths(self, doorway: Size) -> TwoWidths? {
  from = try @leg(@doorways[doorway].from).length
  to = try @leg(@doorways[doorway].to).length
  apart = (@ticks(from) - @ticks(to)).abs()
  if apart == 0 { none } else { TwoWidths { from, to, apart } }
}

pub fn Survey.depth_ticks(self, doorway: Size) -> Int? {
  require doorway < @doorways.size

  claim result == @size_of(@doorways[doorway].depth)

  @doorways[doorway].depth.map(typed => @ticks(typed))
}

// What was typed for this leg, or else for the other side of its doorway.
pub spec fn Survey.typed_for(self, spot: Spot) -> Text? {
  if leg_at(@rooms, spot)?.length is some(typed) { return typed }
  index =
    @doorways.find_where(doorway => doorway.from == spot or doorway.to == spot) else return none
  doorway = @doorways[index]
  leg_at(@rooms, if doorway.from == spot { doorway.to } else { doorway.from })?.length
}

pub spec fn Survey.size_of(self, length: Text?) -> Int? {
  if length is some(typed) and @units.parse(typed) returns ticks { ticks } else { none }
}

pub spec fn Survey.size_typed_for(self, spot: Spot) -> Int? { @size_of(@typed_for(spot)) }

// A depth may be zero, for those who leave the walls' thickness out of their plan.
fn check_depth(units: Units, depth: Text?) {
  if depth is some(typed) { _ = units.parse(typed) }
}

// Starts a new room behind a door. Its walk sets off with the same hand on the wall as before.
pub fn Survey.go_through(edit self, door: Spot, toward: Heading, take depth: Text?) {
  claim if succeeds {
    @rooms.size == old @rooms.size + 1 and @rooms[..@rooms.size - 1] == old @rooms
  }

  claim if succeeds {
    @rooms[@rooms.size - 1].legs.all(leg => leg.length is none)
      and @doorways
        == old @doorways + [
          Doorway {
            from: door,
            to: Spot { room: old @rooms.size, leg: 0 },
            toward,
            depth: old depth,
          },
        ]
  }

  claim if succeeds {
    every room in old @rooms { room.name != @rooms[@rooms.size - 1].name }
  }

  claim @units == old @units
  claim if fails { self == old self }

  if not @is_free_door(door) { fail Refusal.not_a_free_door }
  along = @leg(door).heading
  if toward.is_parallel(along) { fail Refusal.not_facing }
  check_depth(@units, depth)

  entrance = Leg { heading: along.opposite(), part: :door, length: none }
  @doorways.push(Doorway { from: door, to: Spot { room: @rooms.size, leg: 0 }, toward, depth })
  @rooms.push(Room { name: @unused_name(), legs: [entrance] })
}

fn Survey.unused_name(self) -> Text {
  claim every room in @rooms { room.name != result }

  var number = @rooms.size + 1
  loop {
    name = "Room {number}"
    if @rooms.all(room => room.name != name) { return name }
    number += 1
  }
}

// Says whether a room has nothing but the door that it was entered by.
pub fn Survey.is_bare(self, room: Size) -> Bool { room > 0 and @rooms[room].legs.size == 1 }

// Says whether a room's walk could have set off from either end of its entrance. That's so while
// it's bare, or if it goes straight into the room, as it does from a door in a corner.
pub fn Survey.can_turn_around(self, room: Size) -> Bool {
  if room == 0 { return false }
  next = @rooms[room].legs.get(1) else return true
  entrance = @doorway_at(Spot { room, leg: 0 }) else panic("a later room has an entrance")
  next.slant is none and next.heading == @doorways[entrance].toward
}

// Has a room's walk set off from the other end of its entrance.
pub fn Survey.turn_around(edit self, room: Size) {
  require @can_turn_around(room)

  spec before = old @rooms[room]
  spec turned = Leg { ..before.legs[0], heading: before.legs[0].heading.opposite() }
  claim replaces_room(old self, self, room, Room { ..before, legs: [turned] + before.legs[1..] })

  edit entrance = @rooms[room].legs[0]
  entrance.heading = entrance.heading.opposite()
}

pub fn Survey.remove_room(edit self, room: Size) {
  require @is_bare(room)

  claim @rooms == (old @rooms)[..room] + (old @rooms)[room + 1..]
  claim @units == old @units

  // Only the doorway that leads into the room goes with it.
  spec others = (old @doorways).filter(doorway => doorway.to.room != room)
  claim if others.all(doorway => doorway.from.room != room) {
    keeps_doorways(old @rooms, others, @rooms, @doorways)
  }

  @rooms.remove(room)
  @doorways.retain(doorway => doorway.to.room != room)
  for edit doorway in @doorways {
    if doorway.from.room > room { doorway.from.room -= 1 }
    if doorway.to.room > room { doorway.to.room -= 1 }
  }
}

// Says that two doors which were both walked past are the two sides of one doorway.
pub fn Survey.join(edit self, take doorway: Doorway) {
  claim @units == old @units and @rooms == old @rooms
  claim @doorways == if succeeds { old @doorways + [old doorway] } else { old @doorways }

  if not @is_free_door(doorway.from) or not @is_free_door(doorway.to) {
    fail Refusal.not_a_free_door
  }

  along = @leg(doorway.from).heading
  is_facing = along.is_parallel(@leg(doorway.to).heading) and not along.is_parallel(doorway.toward)
  if not is_facing or doorway.from.room == doorway.to.room { fail Refusal.not_facing }
  check_depth(@units, doorway.depth)
  @doorways.push(doorway)
}

// Returns the doors that could be reached by going `toward` from this one.
pub fn Survey.doors_facing(self, door: Spot, toward: Heading) -> List<Spot> {
  var found = List<Spot>()
  for room_index, room in @rooms {
    if room_index == door.room { continue }
    for leg_index, leg in room.legs {
      spot = Spot { room: room_index, leg: leg_index }
      if leg.heading.is_parallel(toward) or not @is_free_door(spot) { continue }
      if room.outward(leg_index) != some(toward) { found.push(spot) }
    }
  }

  found
}

pub fn Survey.unjoin(edit self, doorway: Size) {
  require doorway < @doorways.size

  claim @units == old @units and @rooms == old @rooms
  claim @doorways == if succeeds { (old @doorways).without(doorway) } else { old @doorways }
  claim fails == (old @doorways)[doorway].to.is_entrance()

  if @doorways[doorway].to.is_entrance() { fail Refusal.leads_to_a_room }
  @doorways.remove(doorway)
}

pub fn Survey.set_depth(edit self, doorway: Size, take depth: Text?) {
  require doorway < @doorways.size

  spec changed = Doorway { ..old @doorways[doorway], depth: old depth }
  claim @units == old @units and @rooms == old @rooms
  claim if succeeds { @doorways == (old @doorways).with_item_at(doorway, changed) }
  claim if fails { self == old self }
  claim if check_depth(old @units, old depth) succeeds { succeeds }

  check_depth(@units, depth)
  @doorways[doorway].depth = depth
}
