// Helpers that read what a plan says. The sentences are written out here, and not taken from the
// program, so that a change to its words fails a test.
import ./app { App }
import ./findings
import ./plan { Plan }
import ./report
import ./survey { Survey }
import ./typing { press }
import ./wording

pub const until_corrected = "Some lengths can't be worked out until this is corrected."

pub const not_filled_in =
  "No missing lengths can make up for that, so those that depend on it aren't filled in."

pub const left_open = "A missing length leaves that open."
pub const gap_in_hall = "The gap in Hall leaves that open."
pub const hall_gap = "Hall doesn't close: it ends 0.50 m east of its start."
pub const b_to_a = "The door from B to A doesn't line up: in A it's"

pub fn mismatch(name: Str, direction: Str, typed: Str, given: Str) -> Text {
  "{name} doesn't close: its {direction} slant is {typed}, but the other lengths make it {given} m."
}

// Returns the lines of TO CHECK.
pub fn to_check(paced: Survey) -> List<Text> { lines_of(Plan.of(paced)).map(line => line.text) }

// A line of TO CHECK, and the rooms that it's about.
pub data Line { rooms: List<Size>, text: Text }

pub fn lines_of(shown: Plan) -> List<Line> {
  findings.find(shown)
    .map(finding => Line { rooms: finding.rooms, text: wording.line(shown, finding) })
}

// Returns the total area, and how many rooms that leaves out.
pub fn total_of(paced: Survey) -> (Text, Int) {
  shown = Plan.of(paced)
  (wording.total_area(shown), shown.total().left_out)
}

// Reads those lines back from plan.txt, and expects the screen to have the same ones. It only has
// room for four.
pub fn shown_to_check(paced: Survey) -> List<Text> {
  text = report.text(Plan.of(paced))
  section = (text.cut_text("TO CHECK\n").1 else "").cut_text("\n\n").0
  lines = section.lines().map(line => "{line.trim_prefix("- ")}")
  expect text.contains("TO CHECK") == not lines.is_empty()

  var state = App.new(paced)
  expect red_lines(press(edit state, "", (250, 24))).sorted() == lines.sorted()
  lines
}

pub fn red_lines(screen: Str) -> List<Text> {
  screen.lines().filter_map(line => line.strip_prefix("! ")).map(line => "{line.trim_end()}")
}

// Lists the numbers in a room that weren't measured, with each slant's length and then its reaches,
// and then the room's area.
pub fn worked_out(paced: Survey, room: Size = 0) -> Text {
  shown = Plan.of(paced)
  laid_out = shown.layout.rooms[room]
  numbers = List.filled_by(laid_out.lengths.size, leg => leg).flat_map(leg => {
    length = List.filled(1, laid_out.lengths[leg])
    if laid_out.reaches[leg] is some(both) {
      length + [both.east_west, both.north_south]
    } else {
      length
    }
  })

  labels =
    numbers.filter(number => number is not :measured(_)).map(number => number.label(paced.units))
  (labels + [report.area_or_reason(shown, room)]).join(" ")
}
