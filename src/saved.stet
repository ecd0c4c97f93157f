// A survey as JSON. The file may have been edited by hand, so all of it is checked as it's read.
part of survey

Survey is Json { is_saved = true }

pub fn Survey.to_json(self) -> Text { "{json.pretty(json.encode(self))}\n" }

pub data Damaged { why: Text }

pub fn Survey.from_json(bytes: [u8]) -> Survey {
  found = json.decode_saved<Survey>(bytes) catch e { fail Damaged { why: "{e}" } }
  if found.rooms.is_empty() { fail Damaged { why: "it has no rooms" } }
  var paced = Survey { units: found.units, rooms: found.rooms }
  for index, room in found.rooms {
    check_part("room {index + 1}", () => check_room(found.units, room))
  }

  for index, doorway in found.doorways {
    check_part("doorway {index + 1}", () => paced.join(doorway))
  }

  for room in 1..paced.rooms.size {
    entrance = Spot { room, leg: 0 }
    if not paced.doorways.any(doorway => doorway.to == entrance and doorway.from.room < room) {
      fail Damaged { why: "room {room + 1} doesn't begin with a door from an earlier room" }
    }
  }

  paced
}

fn check_room(units: Units, room: Room) {
  check_name(room.name)
  for leg in room.legs { check_leg(units, leg) }
  if room.is_finished and not room.can_finish() { fail Refusal.no_corner }
}

fn check_part(name: Str, check: fn() fails Refusal | BadLength) {
  check() catch e {
    reason = match e {
      Refusal(refusal) => refusal.message
      BadLength(bad) => bad.message
    }

    fail Damaged { why: "{name}: {reason}" }
  }
}
