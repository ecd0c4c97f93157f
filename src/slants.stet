// Walls that slant, and how far a leg goes in each direction.
part of survey

// A slant runs between its leg's heading and `toward`, which is at right angles to that. Its
// *reaches* are how far it goes each of those ways, and are none if they weren't measured.
pub data Slant { toward: Heading, ahead: Text?, aside: Text? }

// Returns which way it goes east and west, or else north and south. A straight leg that lies across
// that direction keeps its own heading.
pub fn Leg.heading_in(self, is_east_west: Bool) -> Heading {
  if @slant is some(slant) and @heading.is_horizontal() != is_east_west {
    slant.toward
  } else {
    @heading
  }
}

// Returns its direction in words, such as "south" or "south-east".
pub fn Leg.direction(self) -> Text {
  if @slant is none { return @heading.name }
  "{@heading_in(is_east_west: false).name}-{@heading_in(is_east_west: true).name}"
}

// Returns its direction in eighths of a turn, clockwise from north.
fn Leg.bearing(self) -> Int {
  straight = 2 * Int(@heading)
  slant = @slant else return straight
  if slant.toward == @heading.right() { straight + 1 } else { (straight + 7) % 8 }
}

fn check_leg(units: Units, leg: Leg) {
  check_length(units, leg.length)
  slant = leg.slant else return
  if leg.part is :door { fail Refusal.slanted_door }
  if slant.toward.is_parallel(leg.heading) { fail Refusal.not_a_slant }
  check_length(units, slant.ahead)
  check_length(units, slant.aside)
  if leg.length is some(length)
      and (slant.ahead is none or slant.aside is none)
      and (slant.ahead else slant.aside) is some(reach)
      and units.parse(length) <= units.parse(reach) {
    fail Refusal.short_slant
  }
}

// Changes all three of a slant's numbers at once.
pub fn Survey.set_slant(edit self, spot: Spot, take leg: Leg) {
  require @has(spot) and @leg(spot).slant is not none and leg.slant is not none

  spec before = old @rooms[spot.room].legs
  claim if succeeds {
    @rooms[spot.room].legs == before[..spot.leg] + [old leg] + before[spot.leg + 1..]
  }

  claim keeps_other_rooms(old @rooms, @rooms, spot.room)
  claim @units == old @units and @doorways == old @doorways
  claim if fails { self == old self }
  claim if check_leg(old @units, old leg) succeeds { succeeds }

  check_leg(@units, leg)
  @rooms[spot.room].legs[spot.leg] = leg
}
