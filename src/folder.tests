import sim
import system { FakeDisk }
import ./walks { one_room, three_rooms }

with Fs, Disk, FileInfo, FileControl = FakeDisk.new()

test "a crash or a failing disk during a save leaves the old survey or the new one" {
  (earlier, later) = (one_room("e4 s3"), three_rooms())
  io.make_folders("flat")
  save("flat", Plan.of(earlier))

  is_saved = simulate(() => sim.with_crashes(() => {
    save("flat", Plan.of(later)) catch _ { return false }
    true
  }))

  Disk.restart(Sim.below(9))
  found = load("flat", none)
  expect found == later or (found == earlier and not is_saved)
}

test "a crash during the very first save leaves a folder that can be opened" {
  io.make_folders("flat")
  is_saved = simulate(() => sim.with_crashes(() => {
    save("flat", Plan.of(three_rooms())) catch _ { return false }
    true
  }))

  Disk.restart(Sim.below(9))
  found = load("flat", none)
  expect found == three_rooms() or (found == Survey.new(:m) and not is_saved)
}

test "a disk that fails as the survey is read doesn't pass for an empty folder" {
  io.make_folders("flat")
  io.save("flat/survey.json", three_rooms().to_json())
  simulate(() => {
    found = load("flat", each(none, some(Units.m))) catch _ { return }
    expect found == three_rooms()
  })
}

test "a survey.json that can't be read at all is refused" {
  io.make_folders("flat/survey.json")
  expect load("flat", none) fails Unusable { .. }
}
