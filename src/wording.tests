// What the lines about gaps and doors say.
import random
import ./app { App }
import ./heading { Heading }
import ./homes { odd_survey }
import ./report
import ./results { b_to_a, not_filled_in, shown_to_check, to_check, total_of }
import ./typing { after, press }
import ./walks { at, join, one_room, three_rooms }

fn room_text(legs: Str) -> Text { to_check(one_room(legs)).join("\n") }

test room_text {
  "e4 s3 w3.95 n3.02 ." => "Room 1 doesn't close: it ends 0.05 m east and 0.02 m north of its start."
  "e4 s3 w5 n2 ."       => "Room 1 doesn't close: it ends 1.00 m west and 1.00 m south of its start."
  "e4 s3 w5 w? n3 ."    => "Room 1 doesn't close: it ends at least 1.001 m west of its start, whatever its missing lengths are."
  "e2 s4 e2 n2 w4 n2 ." => "The walls of Room 1 cross or double back."
}

// Reads a gap back from words such as "at least 0.05 m east and 0.02 m north".
fn read_gap(words: Str, units: Units) -> Gap {
  var gap = Gap { east: 0, south: 0, is_exact: not words.starts_with("at least ") }
  for part in words.trim_prefix("at least ").split_text(" and ") {
    (size, some(name)) = part.cut_last(' ') else panic("it has a size and a direction")
    ticks = units.parse(size)
    match Heading.from_name(name) else panic("that's a direction") {
      :east => gap.east += ticks
      :west => gap.east -= ticks
      :south => gap.south += ticks
      :north => gap.south -= ticks
    }
  }

  gap
}

// Reads a room's gap from its line in `text`, or else from its note in `beside`, but never both.
fn gap_told(shown: Plan, room: Size, text: Str, beside: Str) -> Gap? {
  listed = text.cut_text("{shown.name(room)} doesn't close: it ends ").1
  noted = beside.cut_text("ends ").1
  expect listed is none or noted is none
  read_gap((try (listed else noted)).cut_text(" of its start").0, shown.paced.units)
}

// Returns the words in the panel at the right of the screen, as one line.
fn panel_words(screen: Str) -> Text {
  rows = screen.lines().filter_map(line => line.strip_suffix("│"))
  rows.map(row => (row.split_text("│").last() else "").trim()).join(" ")
}

test "the screen and the text plan give each gap's size and direction" (seed: u32) {
  set_time_limit(120s)
  var rng = random.new(seed)
  var state = App.new(odd_survey(edit rng))
  written = report.text(state.plan)
  areas = (written.cut_text("AREAS\n").1 else panic("it has areas")).lines()
  for index, room in copy state.plan.layout.rooms {
    screen = press(edit state, "\t", (200, 16))
    expect gap_told(state.plan, index, written, areas[index]) == room.gap
    expect gap_told(state.plan, index, screen, panel_words(screen)) == room.gap
  }
}

test "a door that doesn't line up is pointed out" {
  var paced = three_rooms()
  paced.set_length(at(2, 3), "0.83")
  paced.set_length(at(2, 4), "0.97")
  join(edit paced, at(1, 5), at(2, 3), "0.1")
  expect to_check(paced) == [
    "The door from Room 2 to Room 3 doesn't line up: in Room 3 it's 0.03 m south of where it should be. It's 0.8 wide in Room 2, but 0.83 in Room 3.",
  ]
}

// The door between A and B isn't measured. B's walls beside it are really 1.2 and 1.
fn unmeasured_door(south: Str, north: Str, depth: Str) -> Survey {
  keys = "nHall;1;d0.8;2;d0.8;1;↓1.5;←5.6;↑1.5;gg0.1;nA;1;↑3;→2.7;↓1;d?;1.2;←0.9;c"
    + "\tgg0.1;nB;1;↑{south};d?;{north};→2.8;↓3;←1;c  j;{depth};"
  after(keys).plan.paced
}

test "a door that's out one way at one end, and both ways at the other, gives both" {
  (typed, out) = each(("1.7", "0.50"), ("1.21", "0.01"))
  expect shown_to_check(unmeasured_door(typed, "1", "0.11"))
    == ["{b_to_a} 0.01 m east and at least {out} m south of where it should be. {not_filled_in}"]

  right = unmeasured_door("1.2", "1", "0.11")
  expect Plan.of(right).layout.rooms[2].lengths[3] == :inferred(800)
  expect shown_to_check(right).is_empty() and total_of(right) == ("24.90 m²", 0)
}

test "a centimeter at one end of a door doesn't hide half a meter at the other" {
  expect shown_to_check(unmeasured_door("1.7", "0.99", "0.1")) == [
    "{b_to_a} at least 0.01 m south of where it should be. Its other end is at least 0.50 m south. {not_filled_in}",
  ]
}
