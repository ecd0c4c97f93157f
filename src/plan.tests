import random
import ./flats { Flat, hall }
import ./homes { Home }
import ./report
import ./results { to_check, total_of }
import ./typing { after }
import ./walks { at, enter, one_room, three_rooms, with_west_room }
import ./wording

test "a plan that fits together has areas and nothing to point out" {
  plan = Plan.of(three_rooms())
  expect to_check(plan.paced).is_empty()
  expect wording.area(plan, 0) == "12.20 m²" and total_of(plan.paced) == ("30.20 m²", 0)
}

test "the total says when it's rough, and leaves out rooms with no area" {
  var paced = one_room("e1 ed1 s2 w2.01 n2 .")
  enter(edit paced, at(0, 1), none, "n2")
  expect total_of(paced) == ("about 4.01 m²", 1)
}

test "an overlap is pointed out with its size" {
  expect to_check(with_west_room("1.5", "3.3"))
    == ["Room 2 and Room 3 overlap by 0.60 m², 0.20 m by 3.00 m."]
}

test "an overlap that isn't a rectangle is given by its area and its extent" {
  var paced = one_room("e1 ed1 e1 s1 w3 n1 .")
  enter(edit paced, at(0, 1), "0", "w1 n1 e4 s2 w2 n0.5 e0.5 n0.5 w0.5 .")
  expect to_check(paced) == ["Room 1 and Room 2 overlap by 0.75 m², within 1.00 m by 1.00 m."]
}

test "a space is pointed out once it's thicker than a wall" {
  expect to_check(with_west_room("0.8", "2.6")).is_empty()
  expect to_check(with_west_room("0.2", "2"))
    == ["There's an unexplained space between Room 3 and Room 2: 3.30 m², 1.10 m by 3.00 m."]
}

// Four rooms of 3 by 3 meet at a shaft, which takes a square from a corner of each.
fn around_shaft(notch: Str, short: Str, long: Str) -> Survey {
  keys = "nA;3;↓1;d0.8;{short};←{notch};↓{notch};←{long};↑3;"
    + "gg0.1;nB;1;→3;↓3;←1;d0.8;{short};↑{notch};←{notch};↑{short};"
    + "gg0.1;nC;1;↓3;←3;↑1;d0.8;{short};→{notch};↑{notch};→{short};"
    + "gg0.1;nD;1;←3;↑3;→{long};↓{notch};→{notch};↓{short};"
  after(keys).plan.paced
}

test "a shaft where four walls meet is judged whole" {
  shaft = around_shaft("0.5", "0.7", "2.5")
  expect to_check(shaft)
    == ["There's an unexplained space between A and B: 1.21 m², 1.10 m by 1.10 m."]
  expect report.text(Plan.of(shaft)).contains("////")
  expect to_check(around_shaft("0.6", "0.6", "2.4"))
    == ["There's an unexplained space between A and B: 1.69 m², 1.30 m by 1.30 m."]
  expect to_check(around_shaft("0.2", "1", "2.8")).is_empty()
}

test "a room that's left out is one space, though it has two neighbors on one side" {
  state = after(
    "nHall;1;d0.8;5;d0.8;1;↓1.5;←8.6;↑1.5;"
      + "gg0.1;nA;1;↑2;→1;d0.8;0.9;↓2;←0.9;gg0.1;nB;1;↑2;→2.7;↓2;←0.9;"
      + "\tgg0.1;nC;1;↑4.1;→2.8;↓4.1;←1;"
  )
  expect to_check(state.plan.paced)
    == ["There's an unexplained space between B and C: 12.71 m², 3.10 m by 4.10 m."]
  expect total_of(state.plan.paced) == ("35.18 m²", 0)
}

// Room 2 is north of Room 1, through a wall that's 0.6 thick.
fn behind_thick_wall(legs: Str) -> Survey {
  var paced = one_room("e1 ed0.8 e2.2 s3 w4 n3 .")
  enter(edit paced, at(0, 1), "0.6", legs)
  paced
}

test "a thick wall that was measured isn't a space, but a recess in it is" {
  plain = Plan.of(behind_thick_wall("w1 n3 e4 s3 w2.2 ."))
  expect to_check(plain.paced).is_empty() and not report.text(plain).contains("//")
  expect to_check(behind_thick_wall("w1 n3 e4 s2.3 w1 s0.7 w1.2 ."))
    == ["There's an unexplained space between Room 2 and Room 1: 1.30 m², 1.00 m by 1.30 m."]
}

test "measured walls that meet a little out of line aren't a space" {
  shown = after(
    "nA;3;↓1;d0.8;1;←1;d0.8;1.2;↑1;d0.8;1;"
      + " g0.6;nB;1;→3;↓1;d0.8;1;←1;d0.8;1.2;↑1;"
      + "   g0.6;nC;1;↓2.8;←2.8;↑1;d0.8;1;→1;"
      + "  g0.6;nD;1;←3.2;↑2.8;→1.2;d0.8;1.2;↓1;  j;0.6;"
      + "\tgg0.1;nW;4.4;←2;↑6.2;→2;↓1;"
      + "\t\tgg0.1;nE;1;→2;↓6.2;←2;↑4.4;"
  ).plan
  expect to_check(shown.paced).is_empty() and total_of(shown.paced) == ("58.40 m²", 0)
  expect not report.text(shown).cut_text("░ door").0.contains("/")
}

test "the open air between two bays is called a space" {
  bay = "0.65;ws↑1;?;0.6;w1.1;ws↓1;?;0.6;0.65;"
  shown = after("nA;{bay}↓1;d0.8;1.2;←4;↑3;gg0.1;nB;1;→{bay}↓3;←4;↑1.2;").plan
  expect total_of(shown.paced) == ("26.28 m²", 0)
  expect to_check(shown.paced)
    == ["There's an unexplained space between A and B: 0.84 m², 1.40 m by 0.60 m."]
}

// There's a hole between WC and B.
fn beside_hole(wc_depth: Str) -> Survey {
  keys = "nHall;1;d0.8;1;d0.8;3.6;d0.8;1;↓1.5;←9;↑1.5;"
    + "gg0.1;nA;1;↑3;→2.4;↓3;←0.6;"
    + "\tgg0.1;nWC;0.3;↑{wc_depth};→1.2;↓?;←0.1;c"
    + "\tgg0.1;nB;1;↑3;→2.8;↓3;←1;"
  after(keys).plan.paced
}

test "a room with no area hides the space beside it" {
  expect total_of(beside_hole("?")) == ("29.10 m²", 1)
  expect to_check(beside_hole("?")).is_empty()
  expect total_of(beside_hole("3")) == ("32.70 m²", 0)
  expect to_check(beside_hole("3"))
    == ["There's an unexplained space between WC and B: 7.50 m², 2.50 m by 3.00 m."]
}

test "a thickness that was worked out explains nothing" {
  var paced = Flat { hall: hall("2.5", "6.1") }.ring(none)
  expect Plan.of(paced).layout.doorways[2].depth == :inferred(600)
  expect to_check(paced)
    == ["There's an unexplained space between A and B: 1.80 m², 0.60 m by 3.00 m."]

  paced.set_depth(2, "0.6")
  expect to_check(paced).is_empty()
}

fn check_thick_walls(seed: Int) {
  var rng = random.new(seed)
  var paced = Home.draw_thick(edit rng).walk(edit rng).paced

  // A room may be a little out, as with a real tape. Its last wall doesn't place any other room.
  for room, walked in copy paced.rooms {
    last = at(room, walked.legs.size - 1)
    if paced.leg(last).part is :wall and paced.leg(last).length is some(typed) {
      paced.set_length(last, "{paced.ticks(typed) + [0, 10, -100][rng.below(3)]}mm")
    }
  }

  expect Plan.of(paced).spaces.is_empty()
}

test "a home whose walls were all measured has no space, however thick they are" (seed: u32) {
  set_time_limit(120s)
  check_thick_walls(seed)
}

test "that's so where small gaps have put both of two thick walls out of line" {
  check_thick_walls(each(43, 61, 63, 826_687_388))
}

test "a room that's being walked explains the space that it's in" {
  var paced = with_west_room("0.2", "2")
  enter(edit paced, at(1, 5), "0.1", "s0.5 w0.9")
  expect to_check(paced).is_empty()
}
