import ./survey { Survey }
import ./walks { at, one_room, three_rooms }

fn picture(take paced: Survey, figure: Figure? = none) -> Text {
  shown = Plan.of(paced)
  extent = extent_of(shown)
  (columns, rows) = sheet.size_of(extent, 100)
  var paper = Sheet.new(extent, 100, columns, rows)
  draw(edit paper, shown, figure)
  paper.text().trim_end()
}

const with_openings = "e.6 ew1.2 e? s.4 sd.8 s.8 w2.6 n? ."

test "a room has its openings, its lengths, its area and the figure" {
  expect picture(one_room(with_openings), Figure { steps: 3, heading: :south }) == """
    ┌──────═══════════────────@
    │ .6       1.2     (0.80) ↓
    │                         │
    │         Room 1          ░
    │         5.20 m²       .8░
    │(2.00)                   ░
    │                         │
    │                         │
    │                       .8│
    │           2.6           │
    └─────────────────────────┘
    """
}

test "a gap is drawn from the end of the walk to its start" {
  expect picture(one_room("e2 s1.2 w1.6 n0.8 .")) == """
    ╶───────────────────┐
    *         2         │
    *****               │
        │  Room 1    1.2│
        │0.8            │
        │      1.6      │
        └───────────────┘
    """
}

test "a wall whose length is only guessed is dotted, and has no number" {
  expect picture(one_room("e? s1.2 w? n? .")) == """
    ┌┄┄┄┄┄┄┄┄┄┄┄┄┄┄┄┄┄┄┄┄┄┄┄┄┐
    │           ?            │
    │                        │
    │(1.20)   Room 1      1.2│
    │                        │
    │           ?            │
    └┄┄┄┄┄┄┄┄┄┄┄┄┄┄┄┄┄┄┄┄┄┄┄┄┘
    """
}

test "a gap that's smaller than a character still shows" {
  expect picture(one_room("e2 s1 w1.999 n1 .")).starts_with("*──")
}

test "overlaps and spaces are hatched" {
  var paced = three_rooms()
  expect not picture(paced).contains("#") and not picture(paced).contains("/")

  paced.set_length(at(2, 5), none)
  paced.set_length(at(2, 1), "0.2")
  expect picture(paced).contains("│//////////│")

  paced.set_length(at(2, 1), "1.8")
  expect picture(paced).contains("│####│")
}

test "a name in wide letters doesn't push the walls aside" {
  var paced = one_room("e2 s1.2 w2 n1.2 .")
  paced.rename(0, each("台所", "A name that is much too long to fit"))
  expect picture(paced).lines().all(line => display_width(line) == 21)
}
