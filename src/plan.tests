import random
import ./app { App }
import ./flats { Flat, hall }
import ./homes { Home, odd_survey }
import ./report
import ./results { to_check }
import ./typing { after, press }
import ./walks { at, enter, join, one_room, three_rooms, with_west_room }

fn room_text(legs: Str) -> Text { to_check(one_room(legs)).join("\n") }

test "a plan that fits together has areas and nothing to point out" {
  plan = Plan.of(three_rooms())
  expect plan.findings().is_empty()
  expect plan.area(0) == "12.20 m²" and plan.total() == ("30.20 m²", 0)
}

test "the total says when it's rough, and leaves out rooms with no area" {
  var paced = one_room("e1 ed1 s2 w2.01 n2 .")
  enter(edit paced, at(0, 1), none, "n2")
  expect Plan.of(paced).total() == ("about 4.01 m²", 1)
}

test room_text {
  "e4 s3 w3.95 n3.02 ." => "Room 1 doesn't close: it ends 0.05 m east and 0.02 m north of its start."
  "e4 s3 w5 n2 ."       => "Room 1 doesn't close: it ends 1.00 m west and 1.00 m south of its start."
  "e4 s3 w5 w? n3 ."    => "Room 1 doesn't close: it ends at least 1.001 m west of its start, whatever its missing lengths are."
  "e2 s4 e2 n2 w4 n2 ." => "The walls of Room 1 cross or double back."
}

// Reads a gap back from words such as "at least 0.05 m east and 0.02 m north".
fn read_gap(words: Str, units: Units) -> Gap {
  var gap = Gap { east: 0, south: 0, is_exact: not words.starts_with("at least ") }
  for part in words.trim_prefix("at least ").split_text(" and ") {
    (size, some(name)) = part.cut_last(' ') else panic("it has a size and a direction")
    ticks = units.parse(size)
    match Heading.from_name(name) else panic("that's a direction") {
      :east => gap.east += ticks
      :west => gap.east -= ticks
      :south => gap.south += ticks
      :north => gap.south -= ticks
    }
  }

  gap
}

// Reads a room's gap from its line in `text`, or else from its note in `beside`, but never both.
fn gap_told(shown: Plan, room: Size, text: Str, beside: Str) -> Gap? {
  listed = text.cut_text("{shown.name(room)} doesn't close: it ends ").1
  noted = beside.cut_text("ends ").1
  expect listed is none or noted is none
  read_gap((try (listed else noted)).cut_text(" of its start").0, shown.paced.units)
}

// Returns the words in the panel at the right of the screen, as one line.
fn panel_words(screen: Str) -> Text {
  rows = screen.lines().filter_map(line => line.strip_suffix("│"))
  rows.map(row => (row.split_text("│").last() else "").trim()).join(" ")
}

test "the screen and the text plan give each gap's size and direction" (seed: u32) {
  set_time_limit(120s)
  var rng = random.new(seed)
  var state = App.new(odd_survey(edit rng))
  written = report.text(state.plan)
  areas = (written.cut_text("AREAS\n").1 else panic("it has areas")).lines()
  for index, room in copy state.plan.layout.rooms {
    screen = press(edit state, "\t", (200, 16))
    expect gap_told(state.plan, index, written, areas[index]) == room.gap
    expect gap_told(state.plan, index, screen, panel_words(screen)) == room.gap
  }
}

test "an overlap is pointed out with its size" {
  expect to_check(with_west_room("1.5", "3.3"))
    == ["Room 2 and Room 3 overlap by 0.60 m², 0.20 m by 3.00 m."]
}

test "an overlap that isn't a rectangle is given by its area and its extent" {
  var paced = one_room("e1 ed1 e1 s1 w3 n1 .")
  enter(edit paced, at(0, 1), "0", "w1 n1 e4 s2 w2 n0.5 e0.5 n0.5 w0.5 .")
  expect to_check(paced) == ["Room 1 and Room 2 overlap by 0.75 m², within 1.00 m by 1.00 m."]
}

test "a space is pointed out once it's thicker than a wall" {
  expect to_check(with_west_room("0.8", "2.6")).is_empty()
  expect to_check(with_west_room("0.2", "2"))
    == ["There's an unexplained space between Room 3 and Room 2: 3.30 m², 1.10 m by 3.00 m."]
}

// Four rooms of 3 by 3 meet at a shaft, which takes a square from a corner of each.
fn around_shaft(notch: Str, short: Str, long: Str) -> Survey {
  keys = "nA;3;↓1;d0.8;{short};←{notch};↓{notch};←{long};↑3;"
    + "gg0.1;nB;1;→3;↓3;←1;d0.8;{short};↑{notch};←{notch};↑{short};"
    + "gg0.1;nC;1;↓3;←3;↑1;d0.8;{short};→{notch};↑{notch};→{short};"
    + "gg0.1;nD;1;←3;↑3;→{long};↓{notch};→{notch};↓{short};"
  after(keys).plan.paced
}

test "a shaft where four walls meet is judged whole" {
  shaft = around_shaft("0.5", "0.7", "2.5")
  expect to_check(shaft)
    == ["There's an unexplained space between A and B: 1.21 m², 1.10 m by 1.10 m."]
  expect report.text(Plan.of(shaft)).contains("////")
  expect to_check(around_shaft("0.6", "0.6", "2.4"))
    == ["There's an unexplained space between A and B: 1.69 m², 1.30 m by 1.30 m."]
  expect to_check(around_shaft("0.2", "1", "2.8")).is_empty()
}

test "a room that's left out is one space, though it has two neighbors on one side" {
  state = after(
    "nHall;1;d0.8;5;d0.8;1;↓1.5;←8.6;↑1.5;"
      + "gg0.1;nA;1;↑2;→1;d0.8;0.9;↓2;←0.9;gg0.1;nB;1;↑2;→2.7;↓2;←0.9;"
      + "\tgg0.1;nC;1;↑4.1;→2.8;↓4.1;←1;"
  )
  expect to_check(state.plan.paced)
    == ["There's an unexplained space between B and C: 12.71 m², 3.10 m by 4.10 m."]
  expect state.plan.total() == ("35.18 m²", 0)
}

// Room 2 is north of Room 1, through a wall that's 0.6 thick.
fn behind_thick_wall(legs: Str) -> Survey {
  var paced = one_room("e1 ed0.8 e2.2 s3 w4 n3 .")
  enter(edit paced, at(0, 1), "0.6", legs)
  paced
}

test "a thick wall that was measured isn't a space, but a recess in it is" {
  plain = Plan.of(behind_thick_wall("w1 n3 e4 s3 w2.2 ."))
  expect plain.findings().is_empty() and not report.text(plain).contains("//")
  expect to_check(behind_thick_wall("w1 n3 e4 s2.3 w1 s0.7 w1.2 ."))
    == ["There's an unexplained space between Room 2 and Room 1: 1.30 m², 1.00 m by 1.30 m."]
}

test "measured walls that meet a little out of line aren't a space" {
  shown = after(
    "nA;3;↓1;d0.8;1;←1;d0.8;1.2;↑1;d0.8;1;"
      + " g0.6;nB;1;→3;↓1;d0.8;1;←1;d0.8;1.2;↑1;"
      + "   g0.6;nC;1;↓2.8;←2.8;↑1;d0.8;1;→1;"
      + "  g0.6;nD;1;←3.2;↑2.8;→1.2;d0.8;1.2;↓1;  j;0.6;"
      + "\tgg0.1;nW;4.4;←2;↑6.2;→2;↓1;"
      + "\t\tgg0.1;nE;1;→2;↓6.2;←2;↑4.4;"
  ).plan
  expect to_check(shown.paced).is_empty() and shown.total() == ("58.40 m²", 0)
  expect not report.text(shown).cut_text("░ door").0.contains("/")
}

test "the open air between two bays is called a space" {
  bay = "0.65;ws↑1;?;0.6;w1.1;ws↓1;?;0.6;0.65;"
  shown = after("nA;{bay}↓1;d0.8;1.2;←4;↑3;gg0.1;nB;1;→{bay}↓3;←4;↑1.2;").plan
  expect shown.total() == ("26.28 m²", 0)
  expect to_check(shown.paced)
    == ["There's an unexplained space between A and B: 0.84 m², 1.40 m by 0.60 m."]
}

// There's a hole between WC and B.
fn beside_hole(wc_depth: Str) -> Survey {
  keys = "nHall;1;d0.8;1;d0.8;3.6;d0.8;1;↓1.5;←9;↑1.5;"
    + "gg0.1;nA;1;↑3;→2.4;↓3;←0.6;"
    + "\tgg0.1;nWC;0.3;↑{wc_depth};→1.2;↓?;←0.1;c"
    + "\tgg0.1;nB;1;↑3;→2.8;↓3;←1;"
  after(keys).plan.paced
}

test "a room with no area hides the space beside it" {
  expect Plan.of(beside_hole("?")).total() == ("29.10 m²", 1)
  expect to_check(beside_hole("?")).is_empty()
  expect Plan.of(beside_hole("3")).total() == ("32.70 m²", 0)
  expect to_check(beside_hole("3"))
    == ["There's an unexplained space between WC and B: 7.50 m², 2.50 m by 3.00 m."]
}

test "a thickness that was worked out explains nothing" {
  var paced = Flat { hall: hall("2.5", "6.1") }.ring(none)
  expect Plan.of(paced).layout.doorways[2].depth == :inferred(600)
  expect to_check(paced)
    == ["There's an unexplained space between A and B: 1.80 m², 0.60 m by 3.00 m."]

  paced.set_depth(2, "0.6")
  expect to_check(paced).is_empty()
}

fn check_thick_walls(seed: Int) {
  var rng = random.new(seed)
  var paced = Home.draw_thick(edit rng).walk(edit rng).paced

  // A room may be a little out, as with a real tape. Its last wall doesn't place any other room.
  for room, walked in copy paced.rooms {
    last = at(room, walked.legs.size - 1)
    if paced.leg(last).part is :wall and paced.leg(last).length is some(typed) {
      paced.set_length(last, "{paced.ticks(typed) + [0, 10, -100][rng.below(3)]}mm")
    }
  }

  expect Plan.of(paced).spaces.is_empty()
}

test "a home whose walls were all measured has no space, however thick they are" (seed: u32) {
  set_time_limit(120s)
  check_thick_walls(seed)
}

test "that's so where small gaps have put both of two thick walls out of line" {
  check_thick_walls(each(43, 61, 63, 826_687_388))
}

test "a room that's being walked explains the space that it's in" {
  var paced = with_west_room("0.2", "2")
  enter(edit paced, at(1, 5), "0.1", "s0.5 w0.9")
  expect to_check(paced).is_empty()
}

test "a door that doesn't line up is pointed out" {
  var paced = three_rooms()
  paced.set_length(at(2, 3), "0.83")
  paced.set_length(at(2, 4), "0.97")
  join(edit paced, at(1, 5), at(2, 3), "0.1")
  expect to_check(paced) == [
    "The door from Room 2 to Room 3 doesn't line up: in Room 3 it's 0.03 m south of where it should be. It's 0.8 wide in Room 2, but 0.83 in Room 3.",
  ]
}
