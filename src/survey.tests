import ./walks { at, enter, join, leg_of, one_room, three_rooms }

fn lengths(paced: Survey) -> List<Text> { paced.rooms[0].legs.map(leg => leg.length else "?") }

test "a length is kept as it was typed" {
  expect lengths(one_room("e3.50 s3.5 w350cm n?")) == ["3.50", "3.5", "350cm", "?"]
}

test "a leg can be inserted, changed and removed" {
  var paced = one_room("e1 e3")
  paced.insert(at(0, 1), Leg { heading: :east, part: :door, length: "2" })
  paced.set_length(at(0, 2), none)
  paced.remove(at(0, 0))
  expect lengths(paced) == ["2", "?"]
}

test "a bad length or name changes nothing" {
  var paced = one_room("e1")
  expect paced.set_length(at(0, 0), "0.0") fails Refusal.zero_length
  expect paced.set_length(at(0, 0), "1,5") fails units.BadLength.unreadable
  expect paced.rename(0, each("", " ", "a\nb")) fails :bad_name
  expect paced == one_room("e1")
}

test "a room that loses its last corner is no longer finished" {
  var paced = one_room("e1 s1 .")
  paced.remove(at(0, 1))
  expect not paced.rooms[0].is_finished
}

test "the outside of a wall is known once the room is finished, whichever way it was walked" {
  expect one_room("e3 s2 w3 n2 .").rooms[0].outward(0) == :north
  expect one_room("e3 n2 w3 s2 .").rooms[0].outward(0) == :south
  expect one_room("e? s? e? s? w? n? .").rooms[0].outward(1) == :east
  expect one_room("e3 s2").rooms[0].outward(0) is none
}

test "a new room begins with the door that leads to it, which needn't be measured again" {
  var paced = one_room("e1 ed0.80")
  paced.go_through(at(0, 1), :north, "0.1")
  expect paced.rooms[1].legs == [Leg { heading: :west, part: :door, length: none }]
  expect paced.behind(at(0, 1)) == at(1, 0) and paced.behind(at(1, 0)) == at(0, 1)
  expect paced.measurement(at(1, 0)) == "0.80"

  paced.set_length(at(1, 0), "0.82")
  expect paced.measurement(at(0, 1)) == "0.80" and paced.measurement(at(1, 0)) == "0.82"
}

test "only a free door can be gone through, and only across its wall" {
  var paced = three_rooms()
  expect paced.go_through(each(at(0, 0), at(0, 3), at(9, 0)), :south, none) fails :not_a_free_door
  expect paced.go_through(at(1, 5), :north, none) fails :not_facing
  expect paced == three_rooms()
}

test "a doorway follows its doors as legs come and go" {
  var paced = three_rooms()
  join(edit paced, at(1, 5), at(2, 3), none)
  paced.insert(at(2, 3), Leg { heading: :south, part: :window, length: none })
  paced.remove(at(1, 4))
  paced.remove(at(0, 4))
  expect paced.behind(at(1, 4)) == at(2, 4)
  expect paced.behind(at(1, 0)) == at(0, 3) and paced.behind(at(2, 0)) == at(0, 4)

  paced.remove(at(1, 4))
  expect paced.is_free_door(at(2, 4))
}

test "a room can't be cut off from the door that places it" {
  var paced = three_rooms()
  expect paced.remove(each(at(0, 3), at(1, 0))) fails :leads_to_a_room
  expect paced.unjoin(0) fails :leads_to_a_room
}

test "removing a bare room frees its door, and the later rooms keep theirs" {
  var paced = one_room("e1 ed1 s1 sd1 w2 n2 .")
  enter(edit paced, at(0, 1), none, "")
  enter(edit paced, at(0, 3), none, "e2")
  paced.remove_room(1)
  expect paced.is_free_door(at(0, 1)) and paced.behind(at(0, 3)) == at(1, 0)
}

test "removing a bare room keeps the thickness of a doorway between two later rooms" {
  var paced = one_room("e1 ed1 s1 sd1 w2 n2 .")
  enter(edit paced, at(0, 1), "0.1", "")
  enter(edit paced, at(0, 3), "0.2", "n1 e2 sd1 s1 w2 .")
  enter(edit paced, at(2, 3), "0.3", "n1")
  paced.remove_room(1)
  expect paced.doorways.map(doorway => doorway.depth else "?") == ["0.2", "0.3"]
  expect paced.behind(at(1, 3)) == at(2, 0)
}

test "a new room isn't given the name of one that's already there" {
  var paced = one_room("e1 ed1 s1 sd1 w2 n2 .")
  enter(edit paced, at(0, 1), none, "")
  enter(edit paced, at(0, 3), none, "e2")
  paced.remove_room(1)
  enter(edit paced, at(0, 1), none, "")
  expect paced.rooms.map(room => room.name) == ["Room 1", "Room 3", "Room 4"]
}

test "a door can only be joined to one that faces it" {
  var paced = three_rooms()
  expect paced.doors_facing(at(1, 5), :west) == [at(2, 3)]
  expect paced.doors_facing(at(1, 5), each(Heading.east, :north)).is_empty()
  expect join(edit paced, at(1, 5), at(1, 5), none) fails Refusal.not_facing
}

test "a survey reads back as it was saved" {
  var paced = three_rooms()
  join(edit paced, at(1, 5), at(2, 3), none)
  paced.set_length(at(0, 0), "610.0 cm")
  expect Survey.from_json(paced.to_json()) == paced
}

test "a file that breaks a rule is refused" {
  (good, bad) = each(
    (`"6.1"`, `"0"`),
    (`"6.1"`, `"six"`),
    (`"0.1"`, `"-1"`),
    (`"Room 2"`, `""`),
    (`"leg":3`, `"leg":2`),
    (`"leg":3`, `"leg":5`),
    (`"leg":3`, `"leg":99`),
    (`"room":2,"leg":0`, `"room":2,"leg":3`),
    (`"toward":"south"`, `"toward":"east"`),
    (`"units"`, `"color":1,"units"`),
  )

  saved = json.encode(three_rooms())
  expect saved.contains(good)
  expect Survey.from_json(saved.replace(good, bad)) fails Damaged { .. }
}

test "a file in which a room has lost its entrance is refused" {
  var paced = three_rooms()
  paced.doorways.remove(each(0, 1))
  expect Survey.from_json(paced.to_json()) fails Damaged { .. }
}

test "a file with no rooms, or a finished room with no walls, is refused" {
  rooms = each("", `{"name":"Hall","is_finished":true}`)
  expect Survey.from_json(`{"units":"m","rooms":[` + rooms + "]}") fails Damaged { .. }
}

test "a slant keeps its three numbers as they were typed, and reads back as it was saved" {
  var paced = one_room("e3.2 ew113cm,?,s.80")
  expect paced.leg(at(0, 1)) == Leg {
    heading: :east,
    part: :window,
    length: "113cm",
    slant: Slant { toward: :south, ahead: none, aside: ".80" },
  }

  expect paced.leg(at(0, 1)).direction() == "south-east"

  paced.set_slant(at(0, 1), leg_of("ew?,0.8,s?"))
  expect paced == one_room("e3.2 ew?,0.8,s?") and Survey.from_json(paced.to_json()) == paced
}

test "a slant that can't be is refused, whether it's walked, edited or read" {
  (word, why) = each(
    ("ed1,?,s?", Refusal.slanted_door),
    ("e1,?,w?", :not_a_slant),
    ("e0.6,?,s0.6", :short_slant),
    ("e0.6,0.7,s?", :short_slant),
    ("e0,?,s?", :zero_length),
    ("e?,0,s1", :zero_length),
    ("e?,1,s0", :zero_length),
  )

  var paced = one_room("e1,0.6,s?")
  expect paced.insert(at(0, 1), leg_of(word)) fails Refusal(why)
  expect paced.set_slant(at(0, 0), leg_of(word)) fails Refusal(why)
  expect paced.set_length(at(0, 0), "0.6") fails Refusal.short_slant
  expect paced == one_room("e1,0.6,s?")

  paced.rooms[0].legs[0] = leg_of(word)
  expect Survey.from_json(paced.to_json()) fails Damaged { .. }
}

test "a survey that was saved before there were slants still opens" {
  saved = `{"units":"m","rooms":[{"name":"Room 1","legs":[{"heading":"east","part":"wall","length":"4"}]}]}`
  expect Survey.from_json(saved) == one_room("e4")
}

test "a slant has a corner at each end, but isn't a room by itself" {
  expect one_room("e1 e1 e?,1,s1 ew?,1,s1 s1 w4 n3 .").rooms[0].corners() == [0, 2, 3, 4, 5, 6]
  expect one_room("e?,1,s1 .") fails Refusal.no_corner
  expect one_room("e?,2,s1 w?,1,s1 w?,1,n2 .") succeeds
}

test "the outside of a wall is known in a room with slants, unless only their lengths can say" {
  expect one_room("e4 s?,3,w4 n3 .").rooms[0].outward(0) == :north
  expect one_room("w4 s3 e?,4,n3 .").rooms[0].outward(0) == :north
  expect one_room("n2 e?,4,s3 w?,4,n1 .").rooms[0].outward(0) == :west
  expect one_room("n1 e?,4,s3 w?,3,n1 w?,4,n3 e?,3,s2 .").rooms[0].outward(0) is none
}
