// Which rooms have an area, and what it is. One whose walls cross or double back has none.
import random
import ./heading { Heading }
import ./homes { Home }
import ./layout { Layout }
import ./plan { Plan }
import ./report
import ./results { lines_of, to_check, total_of, worked_out }
import ./survey { Part, Slant }
import ./typing { after, up_from_door }
import ./walks { any_walk, at, one_room, walked_back }
import ./wording

fn room_area(legs: Str) -> Text {
  match Layout.of(one_room(legs)).rooms[0].shape {
    :known(found) => "{if found.is_rough { "about " } else { "" }}{found.area}"
    other => "{other}"
  }
}

test room_area {
  "e4 s3 w? n? ."        => "12000000"
  "s3 e4 n1 w2 n? w? ."  => "8000000"
  "e? ew? e? s3 w4 n? ." => "12000000"
  "ed? e? s3 w4 n3 e? ." => "12000000"
  "e4 s3 w3.98 n3.02 ."  => "about 12009692"
  "e4 s3 w4.1 n2.9 ."    => "about 11942247"
  "e4 s3 w4.101 n3 ."    => "open"
  "e4 s1 w? s2 w4 n3 ."  => "open"
  "e4 s3 w4 n3"          => "unfinished"
  "e? s3 w? n3 ."        => "needs_lengths"
  "e2 s4 e2 n2 w4 n2 ."  => "crossed"
  "e4 w1 s? w3 n? ."     => "crossed"  // It doubles back, whatever its missing lengths are.
  "e4 w1 s3 w3.01 n3 ."  => "open"
}

test "walls aren't said to cross just because sharing out a gap would make them" {
  // A partition stops 0.02 short of the north wall, and the walk is 0.08 out.
  expect room_area("e4 s3 w1 n2.98 w0.1 s3.06 w2.9 n3 .") == "open"
}

fn area_of(legs: Str) -> Text { report.area_or_reason(Plan.of(one_room(legs)), 0) }

test "a small gap is shared among all the lengths in its direction" {
  walls = each(["e4", "s3", "w4.1", "n3.1"], ["s3.1", "e4.1", "n3", "w4"])
  first = each(0..4)
  expect area_of("{(walls[first..] + walls[..first]).join(" ")} .") == "about 12.35 m²"
  expect to_check(one_room("e4 s3 w4.1 n3.1 ."))[0]
    .contains("ends 0.10 m west and 0.10 m north of its start")
  expect area_of("e4 s2 w1.5 s1 w2.56 n3 .") == "about 10.60 m²"
}

test "a walk that ends round a partition that's thinner than its gap has an area" {
  legs = "e2 s3 w4 n3 e2.03 s1 e0.05 n1 ."
  expect area_of(legs) == "about 12.07 m²"
    and to_check(one_room(legs))[0].contains("ends 0.08 m east of")
}

test "a room that's walked from the wrong end of a corner door has no area" {
  state = after("{up_from_door}←2.8;↓3;→?;c")
  expect to_check(state.plan.paced) == ["The walls of A cross or double back."]
  expect wording.area(state.plan, 1) is none and total_of(state.plan.paced) == ("7.20 m²", 1)
}

test "from the right end, its last wall follows" {
  state = after("{up_from_door}→2.8;↓3;←?;c")
  expect to_check(state.plan.paced).is_empty()
    and state.plan.layout.rooms[1].lengths[4] == :inferred(2000)
}

test "a wall that runs back along the one before it leaves its room no area" {
  state = after(each("4;↓1;←1;bxf↓3;←3;↑3;", "4;↓3;←3;↑3;←?;c"))
  expect to_check(state.plan.paced) == ["The walls of Room 1 cross or double back."]
  expect wording.area(state.plan, 0) is none
}

// Returns a leg that goes `times` as far as these reaches, and is straight if it has none aside.
fn spur(heading: Heading, part: Part, ahead: Int, aside: Int, times: Int) -> Leg {
  (far, wide) = ("{ahead * times}mm", "{aside * times}mm")
  if aside == 0 { return Leg { heading, part, length: far } }
  Leg {
    heading,
    part,
    length: none,
    slant: Slant { toward: heading.right(), ahead: far, aside: wide },
  }
}

test "wherever a walk goes out and comes straight back, its room has no area and is listed" (
  seed: u32,
) {
  set_time_limit(120s)
  var rng = random.new(seed)
  var paced = Home { ..Home.draw_slanted(edit rng), units: :m }.walk(edit rng).paced
  room = rng.below(paced.rooms.size)
  (heading, part) = (Heading.all[rng.below(4)], [Part.wall, :window][rng.below(2)])
  (ahead, aside) = (rng.between(1, 500), rng.below(2) * rng.between(1, 500))
  back = walked_back(spur(heading, part, ahead, aside, 1))

  // The first room's walk may begin anywhere along it.
  for leg in [spur(heading, :wall, ahead, aside, 2), back, back] {
    paced.insert(at(room, paced.rooms[room].legs.size), leg)
  }

  for _ in 0..if room == 0 { rng.below(4) } else { 0 } {
    last = at(0, paced.rooms[0].legs.size - 1)
    leg = copy paced.leg(last)
    paced.remove(last)
    paced.insert(at(0, 0), leg)
  }

  shown = Plan.of(paced)
  expect wording.area(shown, room) is none
    and lines_of(shown).any(finding => finding.rooms == [room])
}

test "a slant only doubles back if it's known to run along the one before it" {
  expect worked_out(any_walk("e4 e?,2,s1 w?,1,n0.5 s2.5 w5 n3 .")).ends_with("walls cross")
  expect worked_out(any_walk("e4 e?,2,s1 w?,?,n? s2.5 w5 n3 .")).ends_with("walls cross")
  expect worked_out(any_walk("e4 e?,2,s1 w?,1,n0.4 s2.4 w5 n3 .")).ends_with("14.80 m²")
  expect worked_out(any_walk("e4 e?,?,s? w?,?,n? s? w? n3 .")).ends_with("lengths missing")
}
