// What follows in rooms that have slants.
import random
import ./flats { Flat, b_with_corner }
import ./homes { Cut, Home, Passage, Piece }
import ./results { gap_in_hall, mismatch, to_check, until_corrected, worked_out }
import ./survey { Survey }
import ./walks { any_walk, at, enter, one_room }

fn cut_corner(length: Str, south: Str = "2.2") -> Text { "e3.2 e{length},?,s? s{south} w4 n3 ." }

test "a cut corner's reaches follow from the room's closing, and a missing length from those" {
  (length, filled_in) = each(("1.13", ""), ("1.15", ""), ("?", "(1.131) "))
  paced = any_walk(cut_corner(length))
  expect worked_out(paced) == "{filled_in}(0.80) (0.80) 11.68 m²" and to_check(paced).is_empty()
}

fn room_numbers(legs: Str) -> Text { worked_out(one_room(legs)) }

test room_numbers {
  "e1,?,s0.6"                         => "(0.80) not finished"
  "s1,?,e0.6"                         => "(0.80) not finished"
  "e?,0.8,s0.6"                       => "(1.00) not finished"
  "e1,?,s?"                           => "? ? not finished"
  "e2mm,1mm,s?"                       => "(0.002) not finished"
  "e1000,?,s999.999"                  => "(1.414) not finished"
  // The length never fills in a reach that has only a worked-out one beside it.
  "e3.2 e1.13,?,s? s? w4 n3 ."        => "(0.80) ? ? lengths missing"
  // One that it does fill in closes the room as a measured one would.
  "e? e1,?,s0.6 s? w4 n3 ."           => "(3.20) (0.80) (2.40) 11.76 m²"
  "e4 e?,?,s1 s2 w4 n3 ."             => "? ? doesn't close"
  "e4 s?,3,w4 e4 n?,3,w4 ."           => "(5.00) (5.00) walls cross"
  "e?,2,s1 s?,2,w1 w?,2,n1 n?,?,e? ." => "(2.236) (2.236) (2.236) (2.236) (1.00) (2.00) 5.00 m²"
}

fn bay(side: Str, length: Str, depth: Str, west: Str) -> Text {
  "e{side} ew{length},?,n{depth} ew1.1 ew{length},?,s{depth} e{side} s3 w{west} n3 ."
}

test "a bay needs its depth, and then its reaches follow by Pythagoras" {
  expect worked_out(any_walk(bay("0.65", "1", "0.6", "4"))) == "(0.80) (0.80) 13.14 m²"
  expect room_numbers(bay("0.65", "1", "?", "4")) == "? ? ? ? lengths missing"
}

test "a reach takes its share of a small gap" {
  legs = bay("0.85", "0.85", "0.6", "3.93")
  expect worked_out(any_walk(legs)) == "(0.602) (0.602) about 12.91 m²"
  expect to_check(one_room(legs)) == ["Room 1 doesn't close: it ends 0.074 m east of its start."]
}

test "a square root in feet is to the nearest sixteenth of an inch" {
  var paced = Survey.new(:ft)
  (legs, numbers) =
    each(("e12 s?,5,w12 n5 .", `(13'0") 30.0 sq ft`), ("e1 s?,1,w1 n1 .", `(1'5") 0.5 sq ft`))
  walks.walk(edit paced, 0, legs)
  expect worked_out(paced) == numbers
}

test "the largest room has an area, with a slant and a gap" {
  slants = "s?,1000,w1000 s?,1000,w1000 s?,999.99,w999.99 n?,1000,w0.001"
  legs = "e1000 e1000 e1000 {slants} n1000 n1000 ."
  expect room_numbers(legs).ends_with(" about 4499986.75 m²")
}

fn beside_slant(depth: Text, b_legs: Str) -> Survey {
  var paced = one_room("e1 ed0.8 e1.2 e?,1,n1 s4 w4 n3 .")
  enter(edit paced, at(0, 1), depth, b_legs)
  for room, name in ["A", "B"] { paced.rename(room, name) }
  paced
}

test "two rooms can share a slanted wall, even one of no thickness" {
  paced = beside_slant(each("0.2", "0"), "w1 n3 e4 s2 s?,1,w1 w1.2 .")
  expect worked_out(paced, 0) == "(1.414) 12.50 m²" and worked_out(paced, 1) == "(1.414) 11.50 m²"
  expect to_check(paced).is_empty()
}

test "an overlap follows a slant" {
  expect to_check(beside_slant("0.2", "w1 n3 e4 s3 w2.2 ."))
    == ["A and B overlap by 0.32 m², within 0.80 m by 0.80 m."]
}

fn pieces(legs: Str) -> List<Piece> {
  paced = one_room(legs)
  paced.rooms[0].legs.map(leg => Piece {
    heading: leg.heading,
    part: leg.part,
    length: leg.length.map(typed => paced.ticks(typed)),
    cut: leg.slant.map(slant => Cut {
      toward: slant.toward,
      ahead: slant.ahead.map(typed => paced.ticks(typed)),
      aside: slant.aside.map(typed => paced.ticks(typed)),
    }),
  })
}

test "an overlap of two slants that cross is the same, however the rooms are walked" (seed: u32) {
  // They cross 5/6 of the way up the first, which is between millimeters.
  home = Home {
    rooms: [pieces("e1 ed0.8 e1.2 e?,1,n1 s4 w4 n3"), pieces("wd0.8 w1 n3 e4 s2.2 w?,?,s0.8 w0.2")],
    passages: [Passage { one: at(0, 1), other: at(1, 0), depth: 100 }],
  }

  var rng = random.new(seed)
  expect to_check(home.walk(edit rng).paced)
    == ["Room 1 and Room 2 overlap by 0.01 m², within 0.167 m by 0.167 m."]
}

test "a reach follows from a ring, and what's behind a cut corner isn't a space" {
  flat = Flat { b: b_with_corner("w0.4 w?,?,n0.6") }
  expect worked_out(flat.unjoined(), 2) == "? ? ? lengths missing"
  expect worked_out(flat.ring(), 2) == "(0.849) (0.60) (2.80) 8.22 m²"
  expect to_check(flat.ring()).is_empty()
  expect to_check(Flat { b: b_with_corner("w0.4 n0.6 w?") }.ring())[0]
    .starts_with("There's an unexplained space")
}

// The way that a room's one slant was walked.
fn direction_in(paced: Survey) -> Text {
  (paced.rooms[0].legs.first_where(leg => leg.slant is not none)
    else panic("it has one")).direction()
}

test "a slant agrees within 2 cm, and up to 10 cm out its room keeps the area of its reaches" {
  (length, numbers) = each(
    ("1.111", "(0.80) (0.80) 11.68 m²"),
    ("1.151", "(0.80) (0.80) 11.68 m²"),
    ("1.11", "? ? about 11.68 m²"),
    ("1.152", "? ? about 11.68 m²"),
    ("1.2", "? ? about 11.68 m²"),
    ("1.031", "? ? about 11.68 m²"),
    ("1.231", "? ? about 11.68 m²"),
    ("1.03", "? ? doesn't close"),
    ("1.232", "? ? doesn't close"),
    ("1.3", "? ? doesn't close"),
  )

  paced = any_walk(cut_corner(length))
  expect worked_out(paced) == numbers
  expect to_check(paced).join("")
    == if numbers.starts_with("?") {
      mismatch("A", direction_in(paced), length, "1.131")
    } else {
      ""
    }
}

test "one reach that's already too long gives the least that a slant can be" {
  length = each("0.7", "0.779")
  paced = any_walk(cut_corner(length, south: "?"))
  expect worked_out(paced) == "? ? ? doesn't close"
  expect to_check(paced) == [mismatch("A", direction_in(paced), length, "at least 0.80")]
  expect to_check(one_room(cut_corner("0.78", south: "?"))).is_empty()
}

test "three typed numbers are only checked in a finished room, and then nothing is filled in" {
  legs = "e3.2 e120cm,0.8,s0.8 s? w? n3"
  expect to_check(one_room(legs)).is_empty()
  expect worked_out(any_walk("{legs} .")) == "? ? about 11.68 m²"
  expect to_check(one_room("{legs} .")) == [mismatch("Room 1", "south-east", "120cm", "1.131")]
  expect room_numbers("e? e1.2,0.8,s0.8 s? w? n3 .") == "? ? ? lengths missing"
}

test "a gap and each slant that disagrees have a line of their own" {
  paced = one_room("e3.2 e1.2,0.8,s0.8 s1.6 s1.05,0.6,w0.8 w3.23 n3 .")
  expect worked_out(paced) == "about 11.48 m²"
  expect to_check(paced) == [
    "Room 1 doesn't close: it ends 0.03 m west of its start.",
    mismatch("Room 1", "south-east", "1.2", "1.131"),
    mismatch("Room 1", "south-west", "1.05", "1.00"),
  ]
}

test "a reach that a ring gives is checked too" {
  expect worked_out(Flat { b: b_with_corner("w0.4 w0.85,0.6,n0.6") }.ring(), 2) == "(2.80) 8.22 m²"
  (length, numbers) = each(
    ("0.85", "(0.60) (0.60) (2.80) 8.22 m²"),
    ("0.9", "? ? ? about 8.22 m²"),
    ("1", "? ? ? doesn't close"),
  )

  expect to_check(Flat { b: b_with_corner("w0.4 w{length},?,n?") }.unjoined()).is_empty()
  paced = Flat { b: b_with_corner("w0.4 w{length},?,n?") }.ring()
  expect worked_out(paced, 2) == numbers
  expect to_check(paced).join("")
    == if length == "0.85" { "" } else { mismatch("B", "north-west", length, "0.849") }
}

test "a room keeps the area that a ring gives it, if a slant is a little out" {
  expect worked_out(Flat { b: b_with_corner("w? w0.9,0.6,n0.6") }.ring(), 2) == "? ? about 8.22 m²"
}

test "nothing is filled in through a room whose slant disagrees" {
  a_legs = "w1 n3 e1.9 e1.2,?,s? s0.2 sd0.8 s1.2 w0.9 ."
  paced = Flat { a: a_legs, b: b_with_corner("w0.4 w?,?,n0.6") }.ring()
  expect worked_out(paced, 1) == "? ? about 7.78 m²"
  expect worked_out(paced, 2) == "? ? ? lengths missing"
  expect to_check(paced) == [mismatch("A", "south-east", "1.2", "1.131") + " {until_corrected}"]
}

test "a slant isn't blamed for a mistake in another room" {
  // A's last wall is really 0.9. That would give B's slant the wrong reach, as well as its own.
  paced = Flat {
    a: "w1 n3 e1.9 e1.13,?,s? s0.2 sd0.8 s1.2 w0.7 .",
    b: b_with_corner("w0.4 w0.85,?,n?"),
  }.ring()

  expect worked_out(paced, 2) == "? (0.60) ? lengths missing"
  expect to_check(paced)[0] == mismatch("A", "south-east", "1.13", "1.00") + " {until_corrected}"
  expect not to_check(paced).any(text => text.starts_with("B doesn't close"))
}

test "two slants that only disagree by way of each other's rooms are both reported" {
  paced = Flat {
    a: "w1 n3 e1.9 e1.2,?,s? s0.2 sd0.8 s? w0.9 .",
    b: b_with_corner("w0.4 w0.9,?,n?"),
  }.ring()

  expect to_check(paced) == [
    mismatch("A", "south-east", "1.2", "1.131") + " {until_corrected}",
    mismatch("B", "north-west", "0.9", "0.849") + " {until_corrected}",
  ]
}

test "rooms that are placed through a slant that's far out only may overlap" {
  (length, overlap) = each(
    ("0.8", "A and B overlap by 1.20 m², 0.40 m by 3.00 m."),
    ("0.9", "A and B may overlap. {gap_in_hall}"),
  )

  paced = Flat { hall: "e1 ed0.8 e1.5 ed0.8 e1 s1 s{length},0.5,w0.5 w4.6 n1.5 ." }.unjoined()
  expect to_check(paced) == [mismatch("Hall", "south-west", length, "0.707"), overlap]
}
