import ./survey { Survey }
import ./walks { at, enter, one_room, three_rooms, walk }

fn report_of(take paced: Survey) -> Text { text(Plan.of(paced)) }

test "the plan has a drawing, the areas, what to check and every length" {
  var paced = one_room("e3.00 s.4 sd0.8 s? w? n1.6 .")
  paced.rename(0, "Hall")
  enter(edit paced, at(0, 2), "10cm", "n.4 e2 s1.6 w1.979 n.4 .")
  expect report_of(paced) == """
    FLOOR PLAN
    Lengths are in meters, as they were entered. Those in (parentheses) were
    worked out from the others, and ? is one that doesn't follow from them.
    North is up. A column is 0.10 m and a row is 0.20 m.

    ┌─────────────────────────────┐┌───────────────────┐
    │            3.00           .4││.4       2         │
    │            Hall             ││      Room 2       │
    │           4.80 m²           ░░   about 3.18 m²   │
    │1.6                       0.8░░0.8             1.6│
    │                             ░░                   │
    │                             │*                   │
    │           (3.00)      (0.40)││.4     1.979       │
    └─────────────────────────────┘└───────────────────┘

    ░ door  ═ window  ┄ length unknown  * gap  # overlap  / unexplained space

    AREAS
    Hall          4.80 m²
    Room 2  about 3.18 m²
    Total   about 7.98 m²

    TO CHECK
    - Room 2 doesn't close: it ends 0.021 m east of its start.

    Hall, in the order walked
      east   wall  3.00
      south  wall  .4
      south  door  0.8     to Room 2, wall 10cm thick
      south  wall  (0.40)
      west   wall  (3.00)
      north  wall  1.6

    Room 2, in the order walked
      north  door  0.8    to Hall, wall 10cm thick
      north  wall  .4
      east   wall  2
      south  wall  1.6
      west   wall  1.979
      north  wall  .4

    """
}

test "a plan in feet has its areas in square feet" {
  var paced = Survey.new(:ft)
  walk(edit paced, 0, "e12 s10'6 w? n? .")
  written = report_of(paced)
  expect written.contains("Room 1  126.0 sq ft") and written.contains(`north  wall  (10'6")`)
}

test "a slant is listed with its direction and its three numbers, east or west first" {
  written = report_of(one_room("e3.2 e1.13,?,s? s1.6 sw?,.6,w80cm w3.2 n3 ."))
  expect written.contains(drawing.slant_legend)
  expect written.ends_with("""
    Room 1, in the order walked
      east        wall    3.2
      south-east  wall    1.13    (0.80) east, (0.80) south
      south       wall    1.6
      south-west  window  (1.00)  80cm west, .6 south
      west        wall    3.2
      north       wall    3

    """)
}

test "the total says what's wrong with it" {
  var paced = three_rooms()
  paced.set_length(at(2, 5), none)
  paced.set_length(at(2, 1), "1.5")
  paced.set_finished(0, false)
  expect report_of(paced).contains("18.90 m²  without 1 room, counting overlaps twice")
}

test "an empty plan can be written, and a huge one stays on the page" {
  expect report_of(Survey.new(:m)).contains("not finished")
  expect report_of(one_room("e1000 s1000 w? n? .")).lines().all(line => line.char_count() <= 160)
}
