// The text plan that's saved: the drawing, the areas, what to check, and every length.
import unicode
import ./drawing
import ./findings
import ./plan { Plan }
import ./sheet { Sheet }
import ./survey { Spot }
import ./wording

// A house that's bigger than this at 10 cm to a column is drawn at a smaller scale.
const max_columns = 160
const max_rows = 200

pub fn text(shown: Plan) -> Text {
  var sections: List<Text> = [picture(shown), areas(shown)]
  listed = findings.find(shown)
  if not listed.is_empty() {
    sections.push(
      "TO CHECK\n{listed.map(finding => "- {wording.line(shown, finding)}\n").join("")}"
    )
  }

  for room in 0..shown.paced.rooms.size { sections.push(measurements(shown, room)) }
  sections.join("\n")
}

fn picture(shown: Plan) -> Text {
  (units, extent) = (shown.paced.units, drawing.extent_of(shown))
  scale =
    drawing.round_scale(units, sheet.scale_to_fit(extent, max_columns, max_rows), least_steps: 4)
  (columns, rows) = sheet.size_of(extent, scale)
  var paper = Sheet.new(extent, scale, columns, rows)
  drawing.draw(edit paper, shown, none)
  has_slant = shown.paced.rooms.any(room => room.legs.any(leg => leg.slant is not none))
  legend: Text = if has_slant { "{drawing.legend}\n{drawing.slant_legend}" } else { drawing.legend }

  """
    FLOOR PLAN
    Lengths are in {units.title}, as they were entered. Those in (parentheses) were
    worked out from the others, and ? is one that doesn't follow from them.
    North is up. A column is {units.describe(scale)} and a row is {units.describe(2 * scale)}.

    {paper.text()}
    {legend}

    """
}

pub fn area_or_reason(shown: Plan, room: Size) -> Text {
  match shown.layout.rooms[room].shape {
    :known(_) => wording.area(shown, room) else panic("a room with a floor has an area")
    :unfinished => "not finished"
    :open => "doesn't close"
    :needs_lengths => "lengths missing"
    :crossed => "walls cross"
  }
}

fn areas(shown: Plan) -> Text {
  var rows = List<List<Text>>()
  for index, room in shown.paced.rooms {
    rows.push([room.name, area_or_reason(shown, index), wording.gap_note(shown, index) else ""])
  }

  left_out = shown.total().left_out
  var caveats = List<Text>()
  if left_out > 0 {
    caveats.push("without {left_out.with_noun("room", "rooms")}")
  }

  if not shown.overlaps.is_empty() { caveats.push("counting overlaps twice") }
  rows.push(["Total", wording.total_area(shown), caveats.join(", ")])
  "AREAS\n{unicode.format_table(rows, [:left, :right])}"
}

// The drawing leaves out a length that it has no space for, but this has them all.
fn measurements(shown: Plan, index: Size) -> Text {
  (room, units) = (shown.paced.rooms[index], shown.paced.units)
  var rows = List<List<Text>>()
  for step, leg in room.legs {
    length = shown.layout.rooms[index].lengths[step].label(units)
    note = if shown.layout.rooms[index].reaches[step] is some(both) {
      [true, false]
        .map(
          is_east_west => "{both.along(is_east_west).label(units)} {leg.heading_in(is_east_west).name}"
        )
        .join(", ")
    } else {
      door_note(shown, Spot { room: index, leg: step })
    }

    rows.push(["  {leg.direction()}", leg.part.name, length, note])
  }

  "{room.name}, in the order walked\n{unicode.format_table(rows, [])}"
}

// Says where a door leads, and is empty for any other leg.
pub fn door_note(shown: Plan, spot: Spot) -> Text {
  index = shown.paced.doorway_at(spot) else return ""
  other = shown.paced.doorways[index].other_side(spot)
  "to {shown.name(other.room)}, wall {shown.layout.doorways[index].depth.label(shown.paced.units)} thick"
}
