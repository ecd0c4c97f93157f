import ./survey { Survey }
import ./walks { at, enter, one_room, three_rooms }

fn picture(take paced: Survey, figure: Figure? = none) -> Text {
  shown = Plan.of(paced)
  extent = extent_of(shown)
  (columns, rows) = sheet.size_of(extent, 100)
  var paper = Sheet.new(extent, 100, columns, rows)
  draw(edit paper, shown, figure)
  paper.text().trim_end()
}

const with_openings = "e.6 ew1.2 e? s.4 sd.8 s.8 w2.6 n? ."

test "a room has its openings, its lengths, its area and the figure" {
  expect picture(one_room(with_openings), Figure { steps: 3, heading: :south }) == """
    ┌──────═══════════────────@
    │ .6       1.2     (0.80) ↓
    │                         │
    │         Room 1          ░
    │         5.20 m²       .8░
    │(2.00)                   ░
    │                         │
    │                         │
    │                       .8│
    │           2.6           │
    └─────────────────────────┘
    """
}

test "a gap is drawn from the end of the walk to its start" {
  expect picture(one_room("e2 s1.2 w1.6 n0.8 .")) == """
    ╶───────────────────┐
    *         2         │
    *****               │
        │  Room 1    1.2│
        │0.8            │
        │      1.6      │
        └───────────────┘
    """
}

test "a wall whose length is only guessed is dotted, and has no number" {
  expect picture(one_room("e? s1.2 w? n? .")) == """
    ┌┄┄┄┄┄┄┄┄┄┄┄┄┄┄┄┄┄┄┄┄┄┄┄┄┐
    │           ?            │
    │                        │
    │(1.20)   Room 1      1.2│
    │                        │
    │           ?            │
    └┄┄┄┄┄┄┄┄┄┄┄┄┄┄┄┄┄┄┄┄┄┄┄┄┘
    """
}

test "a gap that's smaller than a character still shows" {
  expect picture(one_room("e2 s1 w1.999 n1 .")).starts_with("*──")
}

test "overlaps and spaces are hatched" {
  var paced = three_rooms()
  expect not picture(paced).contains("#") and not picture(paced).contains("/")

  paced.set_length(at(2, 5), none)
  paced.set_length(at(2, 1), "0.2")
  expect picture(paced).contains("│//////////│")

  paced.set_length(at(2, 1), "1.8")
  expect picture(paced).contains("│####│")
}

test "a name in wide letters doesn't push the walls aside" {
  var paced = one_room("e2 s1.2 w2 n1.2 .")
  paced.rename(0, each("台所", "A name that is much too long to fit"))
  expect picture(paced).lines().all(line => display_width(line) == 21)
}

test "a slant is a diagonal with its length beside it, and a window looks different" {
  expect picture(one_room("e.4 ew1,?,n.6 ew.8 e?,.8,s.6 s1.2 w2.8 n1.2 .")) == """
               ◇█═══════█▄
             ◇◇    .8     ▀▄
          ◇◇◇1        (1.00)▀▀▄
    ┌───█◇                     ▀█
    │.4                         │
    │                           │
    │1.2       Room 1        1.2│
    │          4.32 m²          │
    │            2.8            │
    └───────────────────────────┘
    """
}

test "a slant whose length is only guessed is dotted" {
  expect picture(one_room("e3 e?,?,s? s? w? n2 .")).contains("?··")
}

test "an overlap is only hatched as far as a slant" {
  var paced = one_room("e.2 ed.8 e?,2,n2 s3 w3 n1 .")
  enter(edit paced, at(0, 1), "0.2", "w.2 n2.2 e3.4 s2.2 w2.4 .")
  rows = picture(paced).lines().map(line => copy line).filter(line => line.contains("#"))
  expect rows.size >= 5 and rows.all(line => line.cut('#').0.contains("▀"))
}

// Says whether the squares with these glyphs lead from one square to the other, each touching the
// next.
fn is_unbroken(paper: Sheet, from: Square, to: Square, glyphs: Str) -> Bool {
  var reached = Set.of([from]), waiting: List<Square> = [from]
  while waiting.pop() is some(here) {
    (first, last) = (here.moved(:north).moved(:west), here.moved(:south).moved(:east))
    for square in paper.box(first, last) {
      text = paper.cells[square.row][square.column].text
      if not text.is_empty() and glyphs.contains(text) and not reached.has(square) {
        reached.add(square)
        waiting.push(square)
      }
    }
  }

  reached.has(to)
}

test "a slant is unbroken at any angle, and keeps to its line" {
  (east_west, north_south) = (each(1, 70, 100, 430, 800, 3000), each(1, 100, 210, 600, 3000))
  (ahead, aside, part) = (each("e", "w"), each("n", "s"), each("", "w"))
  shown = Plan.of(one_room("{ahead}{part}?,{east_west}mm,{aside}{north_south}mm"))
  var paper = Sheet.new(extent_of(shown), 100, 50, 25)
  draw(edit paper, shown, none)
  (from, to) = ends(paper, shown, at(0, 0))
  expect is_unbroken(paper, from, to, if part == "w" { "◇█" } else { "▀▄█" })
  expect paper.text().contains("◇") == (part == "w") and not paper.text().contains("/")

  (columns, rows) = (to.column - from.column, to.row - from.row)
  for row, cells in paper.cells {
    for column, cell in cells {
      if cell.text is not "▀" | "▄" | "█" | "◇" { continue }
      off_line = (column - from.column) * rows - (row - from.row) * columns
      expect off_line.abs() <= max(columns.abs(), rows.abs())
    }
  }
}
