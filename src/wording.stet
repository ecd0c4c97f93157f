// Puts a plan's areas and findings into words, for both the screen and plan.txt.
import ./closing { Gap }
import ./costs { Mistake }
import ./findings { Finding }
import ./mismatches { Mismatch }
import ./placing { Ends }
import ./plan { Plan }
import ./sizing { Cause }
import ./strips { Extent }
import ./survey { Doorway, Survey }
import ./tape
import ./units { Units }

pub fn area(shown: Plan, room: Size) -> Text? {
  found = try shown.floor(room)
  describe_area(found.area, found.is_rough, shown.paced.units)
}

pub fn total_area(shown: Plan) -> Text {
  total = shown.total()
  describe_area(total.area, total.is_rough, shown.paced.units)
}

// Tells a room's gap if TO CHECK leaves it out.
pub fn gap_note(shown: Plan, room: Size) -> Text? {
  require room < shown.layout.rooms.size

  claim (result is none) == (findings.unlisted_gap(shown, room) is none)

  "ends {describe_gap(try findings.unlisted_gap(shown, room), shown.paced.units)} of its start"
}

pub fn line(shown: Plan, finding: Finding) -> Text {
  (room, units) = (finding.rooms[0], shown.paced.units)
  names = finding.rooms.map(one => shown.name(one)).join(" and ")
  match finding.trouble {
    :crossed => "The walls of {names} cross or double back."
    :gap(gap) => {
      caveat = if gap.is_exact { "" } else { ", whatever its missing lengths are" }
      "{names} doesn't close: it ends {describe_gap(gap, units)} of its start{caveat}.{cost(shown, :gap(room))}"
    }
    :slant(mismatch) => "{names} doesn't close: {describe_mismatch(shown.paced, room, mismatch)}{cost(shown, :slants(room))}"
    :door(doorway) => door_line(shown, doorway)
    :overlap(:sure(extent, is_rough)) =>
      "{names} overlap by {describe_extent(extent, is_rough, units)}."
    :overlap(:unsure(cause)) => "{names} may overlap. {describe_cause(shown, cause)}"
    :space(:sure(extent, is_rough)) =>
      "There's an unexplained space between {names}: {describe_extent(extent, is_rough, units)}."
    :space(:unsure(cause)) =>
      "There may be an unexplained space between {names}. {describe_cause(shown, cause)}"
  }
}

// Returns the sentence that a line gains if this mistake costs a length.
fn cost(shown: Plan, mistake: Mistake) -> Str {
  if not shown.layout.costly.has(mistake) { return "" }
  match mistake {
    :gap(_) | :slants(_) | :two_widths(_) =>
      " Some lengths can't be worked out until this is corrected."
    :misalignment(_) =>
      " No missing lengths can make up for that, so those that depend on it aren't filled in."
  }
}

fn describe_mismatch(paced: Survey, room: Size, mismatch: Mismatch) -> Text {
  leg = paced.rooms[room].legs[mismatch.leg]
  typed = leg.length else panic("only a typed length is checked")
  given = "{if mismatch.is_exact { "" } else { "at least " }}{paced.units.describe(mismatch.given)}"
  "its {leg.direction()} slant is {typed}, but the other lengths make it {given}."
}

fn door_line(shown: Plan, index: Size) -> Text {
  doorway = shown.paced.doorways[index]
  (near, far) = (shown.name(doorway.from.room), shown.name(doorway.to.room))
  out = describe_door_gap(shown.paced, doorway, shown.layout.doorways[index].gaps)
  var text = "The door from {near} to {far} doesn't line up: in {far} it's {out}"
  if shown.paced.two_widths(index) is some(widths) {
    text.add(" It's {widths.from} wide in {near}, but {widths.to} in {far}.")
  }

  text + cost(shown, :misalignment(index)) + cost(shown, :two_widths(index))
}

// Gives the gap at a door's first end, and whatever that would hide at its last. They can only
// differ along the wall.
fn describe_door_gap(paced: Survey, doorway: Doorway, gaps: Ends<Gap?>) -> Text {
  (some(first), some(last)) = (gaps.first, gaps.last) else {
    only = gaps.first else gaps.last else panic("one end is out")
    return "{describe_gap(only, paced.units)} of where it should be."
  }

  is_east_west = not doorway.toward.is_horizontal()
  (near, far) = (first.along(is_east_west), last.along(is_east_west))
  told = describe_gap(first, paced.units)
  rest = describe_gap(
    if is_east_west { Gap { ..last, south: 0 } } else { Gap { ..last, east: 0 } },
    paced.units,
  )
  if near == 0 and far != 0 { return "{told} and {rest} of where it should be." }

  // If it was measured, its two widths say how far out the other end is.
  is_hidden =
    far.abs() > max(near.abs(), tape.error(paced.units)) and paced.measurement(doorway.from) is none
  "{told} of where it should be.{if is_hidden { " Its other end is {rest}." } else { "" }}"
}

fn describe_gap(gap: Gap, units: Units) -> Text {
  var parts = List<Text>()
  if gap.east != 0 {
    parts.push("{units.describe(gap.east.abs())} {if gap.east > 0 { "east" } else { "west" }}")
  }

  if gap.south != 0 {
    parts.push("{units.describe(gap.south.abs())} {if gap.south > 0 { "south" } else { "north" }}")
  }

  if gap.is_exact { parts.join(" and ") } else { "at least {parts.join(" and ")}" }
}

fn describe_cause(shown: Plan, cause: Cause) -> Text {
  match cause {
    :missing_length => "A missing length leaves that open."
    :wide_gap(room) => "The gap in {shown.name(room)} leaves that open."
  }
}

fn describe_extent(extent: Extent, is_rough: Bool, units: Units) -> Text {
  size = "{units.describe(extent.width)} by {units.describe(extent.height)}"
  within = if extent.area == extent.width * extent.height { "" } else { "within " }
  "{describe_area(extent.area, is_rough, units)}, {within}{size}"
}

fn describe_area(size: Int, is_rough: Bool, units: Units) -> Text {
  text = units.describe_area(size)
  if is_rough { "about {text}" } else { text }
}
