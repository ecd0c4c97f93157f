import sim
import system { FakeDisk }
import ./walks { one_room, three_rooms }

with Fs, Disk, FileInfo, FileControl = FakeDisk.new()

// Saves as a run would that had loaded `loaded`.
fn save_over(take loaded: Survey, take paced: Survey) {
  var ours: List<Survey> = [loaded]
  save("flat", Plan.of(paced), edit ours)
}

test "a crash or a failing disk during a save leaves the old survey or the new one" {
  (earlier, later) = (one_room("e4 s3"), three_rooms())
  io.make_folders("flat")
  save_over(Survey.new(:m), earlier)

  is_saved = simulate(() => sim.with_crashes(() => {
    save_over(earlier, later) catch _ { return false }
    true
  }))

  Disk.restart(Sim.below(9))
  found = load("flat", none)
  expect found == later or (found == earlier and not is_saved)
}

test "a crash during the very first save leaves a folder that can be opened" {
  io.make_folders("flat")
  is_saved = simulate(() => sim.with_crashes(() => {
    save_over(Survey.new(:m), three_rooms()) catch _ { return false }
    true
  }))

  Disk.restart(Sim.below(9))
  found = load("flat", none)
  expect found == three_rooms() or (found == Survey.new(:m) and not is_saved)
}

test "a save that failed part of the way isn't taken for someone else's" {
  io.make_folders("flat")
  var ours: List<Survey> = [Survey.new(:m)]
  simulate(() => {
    for legs in ["e1", "e1 s2", "e1 s2 w3"] {
      save("flat", Plan.of(one_room(legs)), edit ours) catch _ {}
    }
  })

  save("flat", Plan.of(three_rooms()), edit ours)
  expect load("flat", none) == three_rooms()
}

test "saving goes on once the other survey has been moved away" {
  io.make_folders("flat")
  io.save("flat/survey.json", three_rooms().to_json())
  expect save_over(Survey.new(:m), one_room("e1")) fails Unusable { .. }

  io.rename("flat/survey.json", "flat/other.json")
  save_over(Survey.new(:m), one_room("e1"))
  expect load("flat", none) == one_room("e1")
}

test "a disk that fails as the survey is read doesn't pass for an empty folder" {
  io.make_folders("flat")
  io.save("flat/survey.json", three_rooms().to_json())
  simulate(() => {
    found = load("flat", each(none, some(Units.m))) catch _ { return }
    expect found == three_rooms()
  })
}

test "a survey.json that can't be read at all is refused" {
  io.make_folders("flat/survey.json")
  expect load("flat", none) fails Unusable { .. }
}
