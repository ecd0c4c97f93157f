// Walls that slant, and how far a leg goes in each direction.
part of survey

// A slant runs between its leg's heading and `toward`, which is at right angles to that. Its
// *reaches* are how far it goes each of those ways, and are none if they weren't measured.
pub data Slant { toward: Heading, ahead: Text?, aside: Text? }

// Returns which way it goes east and west, or else north and south. A straight leg that lies across
// that direction keeps its own heading.
pub fn Leg.heading_in(self, is_east_west: Bool) -> Heading {
  if @slant is some(slant) and @heading.is_horizontal() != is_east_west {
    slant.toward
  } else {
    @heading
  }
}

// Returns what was typed for a slant's reach east or west, or else north or south.
pub fn Leg.typed_reach(self, is_east_west: Bool) -> Text? {
  slant = try @slant
  if @heading.is_horizontal() == is_east_west { slant.ahead } else { slant.aside }
}

// Returns a leg as it counts in one direction, which for a slant is its reach that way.
pub fn Survey.stride(self, spot: Spot, is_east_west: Bool) -> Stride {
  claim result == @stride_typed_for(spot, is_east_west)

  leg = @leg(spot)
  ticks = if leg.slant is none { @measured_ticks(spot) } else { @reach_ticks(leg, is_east_west) }
  Stride { heading: leg.heading_in(is_east_west), ticks }
}

// A reach serves as measured if it was typed, or if the slant's other two numbers were.
fn Survey.reach_ticks(self, leg: Leg, is_east_west: Bool) -> Int? {
  claim result == @reach_typed_for(leg, is_east_west)

  if leg.typed_reach(is_east_west) is some(typed) { return @ticks(typed) }
  (length, other) = (@ticks(try leg.length), @ticks(try leg.typed_reach(not is_east_west)))
  nearest_root(length * length - other * other)
}

pub spec fn Survey.stride_typed_for(self, spot: Spot, is_east_west: Bool) -> Stride {
  leg = leg_at(@rooms, spot) else return Stride { heading: :north, ticks: none }
  Stride {
    heading: leg.heading_in(is_east_west),
    ticks: if leg.slant is none {
      @size_typed_for(spot)
    } else {
      @reach_typed_for(leg, is_east_west)
    },
  }
}

pub spec fn Survey.reach_typed_for(self, leg: Leg, is_east_west: Bool) -> Int? {
  if leg.typed_reach(is_east_west) is some(typed) { return @size_of(typed) }
  (length, other) = (try @size_of(leg.length), try @size_of(leg.typed_reach(not is_east_west)))
  if other <= length { nearest_root(length * length - other * other) } else { none }
}

// Returns its direction in words, such as "south" or "south-east".
pub fn Leg.direction(self) -> Text {
  if @slant is none { return @heading.name }
  "{@heading_in(is_east_west: false).name}-{@heading_in(is_east_west: true).name}"
}

pub fn Leg.arrow(self) -> Str { arrows[@bearing()] }

const arrows: List<Text> = ["↑", "↗", "→", "↘", "↓", "↙", "←", "↖"]

// Returns its direction in eighths of a turn, clockwise from north.
fn Leg.bearing(self) -> Int {
  straight = 2 * Int(@heading)
  slant = @slant else return straight
  if slant.toward == @heading.right() { straight + 1 } else { (straight + 7) % 8 }
}

fn check_leg(units: Units, leg: Leg) {
  check_length(units, leg.length)
  slant = leg.slant else return
  if leg.part is :door { fail Refusal.slanted_door }
  if slant.toward.is_parallel(leg.heading) { fail Refusal.not_a_slant }
  check_length(units, slant.ahead)
  check_length(units, slant.aside)
  if leg.length is some(length)
      and (slant.ahead is none or slant.aside is none)
      and (slant.ahead else slant.aside) is some(reach)
      and units.parse(length) <= units.parse(reach) {
    fail Refusal.short_slant
  }
}

// Changes all three of a slant's numbers at once.
pub fn Survey.set_slant(edit self, spot: Spot, take leg: Leg) {
  require @has(spot) and @leg(spot).slant is not none and leg.slant is not none

  spec before = old @rooms[spot.room].legs
  claim if succeeds {
    @rooms[spot.room].legs == before[..spot.leg] + [old leg] + before[spot.leg + 1..]
  }

  claim keeps_other_rooms(old @rooms, @rooms, spot.room)
  claim @units == old @units and @doorways == old @doorways
  claim if fails { self == old self }
  claim if check_leg(old @units, old leg) succeeds { succeeds }

  check_leg(@units, leg)
  @rooms[spot.room].legs[spot.leg] = leg
}
