// Checks that every length that's shown is either just what was typed, or marked as not measured.
import random
import ./app { App }
import ./drawing
import ./homes { odd_survey, slanted_survey }
import ./lengths { Length }
import ./plan { Plan }
import ./report
import ./sheet { Sheet, Square }
import ./survey { Spot, Survey }
import ./typing { press }
import ./wording

fn draw_plan(seed: u32) -> Plan {
  var rng = random.new(seed)
  var paced = if each(false, true) { slanted_survey(edit rng) } else { odd_survey(edit rng) }

  // Names have no digits, so any digit is part of a length or an area.
  for room in 0..paced.rooms.size { paced.rename(room, "{Char(u8('A' + room))}") }
  Plan.of(paced)
}

// Only the survey decides whether a length looks measured. src/model.tests checks the values.
fn marked(paced: Survey, typed: Text?, found: Length) -> Text {
  if typed is some(text) { return text }
  if found is :inferred(ticks) { "({paced.units.format(ticks)})" } else { "?" }
}

fn leg_text(shown: Plan, spot: Spot) -> Text {
  var typed = shown.paced.leg(spot).length
  for doorway in shown.paced.doorways {
    if doorway.from == spot { typed = typed else shown.paced.leg(doorway.to).length }
    if doorway.to == spot { typed = typed else shown.paced.leg(doorway.from).length }
  }

  marked(shown.paced, typed, shown.layout.rooms[spot.room].lengths[spot.leg])
}

// Returns each of a slant's directions and its reach that way, with east or west first.
fn reach_texts(shown: Plan, spot: Spot) -> List<(Text, Text)> {
  leg = shown.paced.leg(spot)
  slant = leg.slant else return []
  both = shown.layout.rooms[spot.room].reaches[spot.leg] else panic("a slant has reaches")
  [(leg.heading, slant.ahead), (slant.toward, slant.aside)]
    .sorted_by(((heading, _)) => heading.dx == 0)
    .map(((heading, typed)) => {
      found = if heading.dx == 0 { both.north_south } else { both.east_west }
      (copy heading.name, marked(shown.paced, typed, found))
    })
}

fn direction_of(shown: Plan, spot: Spot) -> Text {
  reaches = reach_texts(shown, spot)
  if reaches.is_empty() {
    shown.paced.leg(spot).heading.name
  } else {
    "{reaches[1].0}-{reaches[0].0}"
  }
}

table slant_arrow(direction: Str) -> Str? {
  "north-east" => "↗"
  "south-east" => "↘"
  "south-west" => "↙"
  "north-west" => "↖"
  else         => none
}

fn door_text(shown: Plan, spot: Spot) -> Text? {
  index = try shown.paced.doorways.find_where(doorway => doorway.from == spot or doorway.to == spot)
  doorway = shown.paced.doorways[index]
  beyond = if doorway.from == spot { doorway.to.room } else { doorway.from.room }
  depth = marked(shown.paced, doorway.depth, shown.layout.doorways[index].depth)
  "to {shown.name(beyond)}, wall {depth} thick"
}

fn spots_in(shown: Plan, room: Size) -> List<Spot> {
  List.filled_by(shown.paced.rooms[room].legs.size, leg => Spot { room, leg })
}

fn all_spots(shown: Plan) -> List<Spot> {
  List.filled_by(shown.paced.rooms.size, room => spots_in(shown, room)).join([])
}

fn single_spaced(line: Str) -> Text { line.words().list().join(" ") }

// Rubs out each room's area and each leg's length once, and expects that to leave no number.
fn check_picture(shown: Plan, picture: Str) {
  areas = List
    .filled_by(shown.paced.rooms.size, room => wording.area(shown, room))
    .filter_map(area => area)
  labels = areas + all_spots(shown).map(spot => leg_text(shown, spot))
  var left: Text = picture
  for label in labels.sorted_by(text => -text.size) {
    if left.cut_text(label) is (before, some(rest)) { left = "{before}|{rest}" }
  }

  expect not left.bytes.any(byte => byte.is_digit() or byte is '(' | ')' | '?')
}

test "the text plan has each length as it was typed, or else marked" (seed: u32) {
  set_time_limit(120s)
  shown = draw_plan(seed)
  written = report.text(shown)
  sections = written.split_text("\n\n").list()
  lists = sections.last_items(shown.paced.rooms.size)
  for room, list in lists {
    expected = spots_in(shown, room).map(spot => {
      reaches = reach_texts(shown, spot).map(((name, text)) => "{text} {name}").join(", ")
      note = door_text(shown, spot) else reaches
      "{direction_of(shown, spot)} {shown.paced.leg(spot).part.name} {leg_text(shown, spot)} {note}"
    })

    expect list.lines()[0] == "{shown.name(room)}, in the order walked"
    expect list.lines()[1..].map(line => single_spaced(line))
      == expected.map(line => single_spaced(line))
  }

  below_scale = written.lines()[4..].join("\n")
  check_picture(shown, below_scale.cut_text(drawing.legend).0)
}

const columns = 120
const list_columns = 27

test "the screen has each length as it was typed, or else marked" (seed: u32, room_pick: u8) {
  set_time_limit(120s)
  shown = draw_plan(seed)
  room = room_pick % shown.paced.rooms.size
  var state = App.new(shown.paced)
  keys = "\t".repeat(room + 1) + each("", "z")
  rows = press(edit state, keys, (columns, 50)).lines().map(line => line.char_list())
  bottom = rows.find_where(row => row.get(columns - 1) == '╯' or row.get(columns - 1) == '┘')
    else panic("the list has a border")
  check_picture(
    shown,
    rows[..bottom + 1].map(row => text_of(row[..columns - list_columns])).join("\n"),
  )

  // The list begins with its border, the area and the start.
  expected = spots_in(shown, room).flat_map(spot => {
    leg = shown.paced.leg(spot)
    beyond = if shown.paced.behind(spot) is some(other) { shown.name(other.room) } else { "" }
    arrow = slant_arrow(direction_of(shown, spot)) else leg.heading.arrow
    List.filled(1, "{arrow} {leg.part.name} {leg_text(shown, spot)} {beyond}")
      + reach_texts(shown, spot).map(((name, text)) => "{name} {text}")
  })

  for row, line in expected {
    expect single_spaced(text_of(rows[row + 3][columns - list_columns + 1..columns - 1]))
      == single_spaced(line)
  }

  if shown.paced.is_bare(room) { return }
  for _ in spots_in(shown, room).filter(spot => shown.paced.leg(spot).part is :door) {
    screen = press(edit state, " ", (columns, 12))
    if door_text(shown, state.door() else panic("Space goes to a door")) is some(text) {
      expect screen.contains("This door leads {text}.")
    }
  }
}

fn text_of(chars: [Char]) -> Text { chars.map(char => "{char}").join("") }

// Says whether a label that begins at that square touches the side of a leg.
fn is_beside(paper: Sheet, shown: Plan, spot: Spot, start: Square, width: Int) -> Bool {
  points = shown.layout.rooms[spot.room].points
  (from, to) = (paper.square(points[spot.leg]), paper.square(points[spot.leg + 1]))
  if shown.paced.leg(spot).slant is not none {
    return paper.diagonal(from, to).any(trace => {
      (square, end) = (trace.square, start.column + width - 1)
      max(start.column - square.column, max(square.column - end, 0))
          + (square.row - start.row).abs()
        == 1
    })
  }

  paper.box(from, to).any(square => {
    if shown.paced.leg(spot).heading.is_horizontal() {
      (square.row - start.row).abs() == 1 and 0 <= square.column - start.column < width
    } else {
      square.row == start.row
        and (square.column == start.column - 1 or square.column == start.column + width)
    }
  })
}

test "a length in the drawing is beside its own leg, and its color says the same" (seed: u32) {
  set_time_limit(120s)
  shown = draw_plan(seed)
  extent = drawing.extent_of(shown)
  scale = max(sheet.scale_to_fit(extent, 150, 60), 1)
  var paper = Sheet.new(extent, scale, 154, 62)
  drawing.draw(edit paper, shown, none)

  spots = all_spots(shown)
  for row, cells in paper.cells {
    for column, cell in cells {
      if cell.text.is_empty() or cell.ink is not :measured | :inferred | :missing { continue }
      expect (cell.ink is :inferred) == cell.text.starts_with("(")
      expect (cell.ink is :missing) == (cell.text == "?")
      expect spots.any(spot => {
        leg_text(shown, spot) == cell.text
          and is_beside(paper, shown, spot, Square { column, row }, cell.text.size)
      })
    }
  }
}
