import sim
import system { FakeDisk }
import ./walks { one_room, three_rooms }

with Fs, Disk, FileInfo, FileControl = FakeDisk.new()

test "a crash or a failing disk during a save leaves the old survey or the new one" {
  (earlier, later) = (one_room("e4 s3"), three_rooms())
  io.make_folders("flat")
  save("flat", Plan.of(earlier))

  is_saved = simulate(() => sim.with_crashes(() => {
    save("flat", Plan.of(later)) catch _ { return false }
    true
  }))

  Disk.restart(Sim.below(9))
  found = load("flat", none)
  expect found == later or (found == earlier and not is_saved)
}
