import ./walks { one_room }

fn lengths(paced: Survey) -> List<Text> { paced.rooms[0].legs.map(leg => leg.length else "?") }

test "a length is kept as it was typed" {
  expect lengths(one_room("e3.50 s3.5 w350cm n?")) == ["3.50", "3.5", "350cm", "?"]
}

test "a leg can be inserted, changed and removed" {
  var paced = one_room("e1 e3")
  paced.insert(Spot { room: 0, leg: 1 }, Leg { heading: :east, part: :door, length: "2" })
  paced.set_length(Spot { room: 0, leg: 2 }, none)
  paced.remove(Spot { room: 0, leg: 0 })
  expect lengths(paced) == ["2", "?"]
}

test "a bad length or name changes nothing" {
  var paced = one_room("e1")
  expect paced.set_length(Spot { room: 0, leg: 0 }, "0.0") fails Refusal.zero_length
  expect paced.set_length(Spot { room: 0, leg: 0 }, "1,5") fails units.BadLength.unreadable
  expect paced.rename(0, each("", " ", "a\nb")) fails :bad_name
  expect paced == one_room("e1")
}

test "a room that loses its last corner is no longer finished" {
  var paced = one_room("e1 s1 .")
  paced.remove(Spot { room: 0, leg: 1 })
  expect not paced.rooms[0].is_finished
}

test "the outside of a wall is known once the room is finished, whichever way it was walked" {
  expect one_room("e3 s2 w3 n2 .").rooms[0].outward(0) == :north
  expect one_room("e3 n2 w3 s2 .").rooms[0].outward(0) == :south
  expect one_room("e? s? e? s? w? n? .").rooms[0].outward(1) == :east
  expect one_room("e3 s2").rooms[0].outward(0) is none
}
