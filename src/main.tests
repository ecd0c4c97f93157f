// These tests run the real main on a simulated machine. Time is simulated too, so waiting is free.
import extra/tui
import server/scenarios {
  HostProcess, becomes_true, main_host, read_file, remove_file, run_command, start_command,
  write_file,
}
import ./typing { key_bytes }
import ./walks { one_room }

fn screen(process: HostProcess) -> Text {
  var pane = tui.Pane.new(80, 24, 0)
  _ = pane.push(process.terminal_output().bytes)
  pane.frame(0).text()
}

// Types the keys, and waits for the screen to show the text.
fn press(process: HostProcess, keys: Str, expected: Str) {
  process.type_text(key_bytes(keys))
  expect becomes_true(1s, () => screen(process).contains(expected))
}

fn open(arguments: Str) -> HostProcess {
  process = start_command(arguments, has_terminal: true)
  press(process, "", "Length of")
  process
}

fn quit(process: HostProcess, keys: Str) -> Int? {
  process.type_text(key_bytes(keys))
  process.wait_for_exit(2s).map(code => Int(code))
}

fn saved_survey() -> Survey? { Survey.from_json((try read_file("flat/survey.json")).bytes) }

fn plan_has(text: Str) -> Bool {
  read_file("flat/plan.txt") is some(written) and written.contains(text)
}

test "a walk is saved, and carries on where it was" with scenarios {
  scenarios.run(main, autostart: false, () => {
    expect quit(open("flat"), "4.00;↓3;q") == 0
    expect quit(open("flat"), "1;←?;↑?;cq") == 0
    expect saved_survey() == one_room("e4.00 s3 s1 w? n? .") and plan_has("16.00 m²")
  })
}

test "README.md's first plan runs as it's shown" with scenarios {
  keys = "nHall;5.6;↓1.4;←0.6;d0.8;?;↑?;c" + "gg0.12;" + "nKitchen;0.6;↓2.4;←1;w1.2;0.8;↑2.4;→?;cq"
  scenarios.run(main, autostart: false, () => {
    expect quit(open("flat"), keys) == 0 and not plan_has("TO CHECK")
    expect plan_has("""
      ┌───────────────────────────────────────────────────────┐
      │                          5.6                          │
      │                                                       │
      │(1.40)                                              1.4│
      │                         Hall                          │
      │                        7.84 m²                        │
      │                 (4.20)                     0.8    0.6 │
      └──────────────────────────────────────────░░░░░░░──────┘
                                ┌────────────────░░░░░░░──────┐
                                │    (1.60)        0.8    0.6 │
                                │                             │
                                │                             │
                                │           Kitchen           │
                                │           7.20 m²           │
                                │2.4                       2.4│
                                │                             │
                                │                             │
                                │                             │
                                │                             │
                                │  0.8       1.2         1    │
                                └────────═══════════──────────┘
      """)
  })
}

test "a slant is saved as it was typed, and opens with the same answers" with scenarios {
  scenarios.run(main, autostart: false, () => {
    expect quit(open("flat"), "3.2;s↓1.13;?;?;↓2.2;←4;↑3;cq") == 0
    expect saved_survey() == one_room("e3.2 e1.13,?,s? s2.2 w4 n3 .")
    expect plan_has("south-east  wall  1.13  (0.80) east, (0.80) south") and plan_has("11.68 m²")

    written = read_file("flat/plan.txt")
    expect quit(open("flat"), "q") == 0 and read_file("flat/plan.txt") == written
  })
}

test "the walk survives however the program is stopped" with scenarios {
  how = each("ctrl-c", "term", "hang-up", "kill")
  scenarios.run(main, autostart: false, () => {
    process = open("flat")
    press(process, "4.25;", "wall   4.25")
    match how {
      "ctrl-c" => expect quit(process, "\x03") == 130
      "term" => process.signal(:term)
      "hang-up" => process.signal(:hup)
      else => {
        expect becomes_true(1s, () => plan_has("4.25"))
        process.signal(:kill)
      }
    }

    _ = process.wait_for_exit(2s)
    expect saved_survey() == one_room("e4.25")
  })
}

test "a second run can't open the same plan" with scenarios {
  scenarios.run(main, autostart: false, () => {
    first = open("flat")
    second = start_command("flat", has_terminal: true)
    expect second.wait_for_exit(2s) == 1
    expect quit(first, "4;q") == 0 and saved_survey() == one_room("e4")
  })
}

test "a file that isn't ours is left alone" with scenarios {
  name = each("flat/survey.json", "flat/plan.txt")
  scenarios.run(main, autostart: false, () => {
    write_file(name, "shopping list")
    result = run_command("flat")
    expect result.exit_code == 1 and result.stderr.contains("left alone")
    expect read_file(name) == "shopping list"
  })
}

test "a survey.json that's edited by hand during a walk isn't overwritten" with scenarios {
  scenarios.run(main, autostart: false, () => {
    process = open("flat")
    process.type_text(key_bytes("4.25;"))
    expect becomes_true(1s, () => plan_has("4.25"))
    write_file("flat/survey.json", "half of an edit")
    exit_code = quit(process, "7.75;q")
    expect read_file("flat/survey.json") == "half of an edit"
    expect exit_code == 1 and process.terminal_output().contains(`"length": "7.75"`)
  })
}

test "no save replaces a survey that something else put there" with scenarios {
  // Among these are a file that's cut short, and a backup of this very walk.
  other =
    each("", one_room("s9").to_json()[..40], one_room("s9").to_json(), one_room("e1").to_json())
  how = each("wait", "quit", "ctrl-c", "term")
  scenarios.run(main, autostart: false, () => {
    process = open("flat")
    for length in ["1", "4.25"] {
      process.type_text(key_bytes("{length};"))
      expect becomes_true(1s, () => plan_has("wall  {length}"))
    }

    write_file("flat/survey.json", other)
    press(process, "7.75;", "wall   7.75")
    match how {
      "wait" => {
        _ = becomes_true(1s, () => plan_has("7.75"))
        process.signal(:kill)
      }
      "quit" => process.type_text("q")
      "ctrl-c" => process.type_text("\x03")
      else => process.signal(:term)
    }

    _ = process.wait_for_exit(2s)
    expect read_file("flat/survey.json") == other and not plan_has("7.75")

    // The walk isn't lost without a word either.
    expect process.terminal_output().contains(if how == "wait" { "Not saved" } else { `"7.75"` })
  })
}

test "leaving doesn't say saved if an older survey.json was put back after the last change"
    with scenarios {
  scenarios.run(main, autostart: false, () => {
    expect quit(open("flat"), "nHall;5.6;↓1.4;←0.6;d0.8;?;↑?;cq") == 0
    older = read_file("flat/survey.json") else panic("it was saved")
    process = open("flat")
    process.type_text(key_bytes("gg0.12;nKitchen;0.6;↓2.4;←1;w1.2;0.8;↑2.4;→?;c"))
    expect becomes_true(1s, () => plan_has("7.20 m²"))

    write_file("flat/survey.json", older)
    expect quit(process, "q") == 1 and read_file("flat/survey.json") == older
    output = process.terminal_output()
    expect output.contains(`"name": "Kitchen"`) and not output.contains("The plan is saved")
    expect output.contains("survey.json was changed by something else")
  })
}

test "whatever became of survey.json, leaving keeps the walk there or else prints it"
    with scenarios {
  set_time_limit(120s)
  walk = one_room("e1 e4.25")
  same: List<Text> = [
    walk.to_json(),
    walk.to_json().replace(" ", "  ").replace("Room  1", "Room 1"),
  ]
  others: List<Text> = ["", same[0][..40], one_room("e1").to_json(), one_room("").to_json()]
  written = each([none] + (same + others).map(text => some(text)))

  // The last change is in an earlier run, or in this one, or is made and taken back afterwards.
  (earlier, before, afterwards) =
    each(("1;4.25;", "", ""), ("1;", "4.25;", ""), ("1;", "4.25;", "2;u"))
  (key, code) = each(("q", 0), ("\x03", 130))
  scenarios.run(main, autostart: false, () => {
    expect quit(open("flat"), "{earlier}q") == 0
    process = open("flat")
    process.type_text(key_bytes(before))
    scenarios.wait(1s)
    if written is some(text) {
      write_file("flat/survey.json", text)
    } else {
      remove_file("flat/survey.json")
    }

    exit_code = quit(process, afterwards + key)
    output = process.terminal_output()
    if written is some(text) and others.has(text) {
      expect exit_code == 1 and read_file("flat/survey.json") == text
      expect output.contains(`"length": "4.25"`) and not output.contains("The plan is saved")
    } else {
      expect exit_code == code and saved_survey() == walk
      expect quit(open("flat"), "q") == 0 and plan_has("4.25")
    }
  })
}

test "leaving with nothing new needs no room on the disk, and only writes a file that's gone"
    with scenarios {
  scenarios.run(main, autostart: false, () => {
    for has_room in [true, false] {
      process = open("flat")
      if has_room { process.type_text(key_bytes("4.25;")) }
      scenarios.wait(1s)
      if has_room {
        remove_file("flat/plan.txt")
      } else {
        main_host().edit_disk(disk => disk.free_bytes = 0)
      }

      expect quit(process, "q") == 0 and plan_has("4.25")
    }
  })
}

test "the units can't change once there's a length" with scenarios {
  scenarios.run(main, autostart: false, () => {
    expect quit(open("flat"), "q") == 0
    expect quit(open("flat --units ft"), "11'6;q") == 0
    expect run_command("flat --units m").stderr.contains("measured with --units ft")
    expect quit(open("flat"), "q") == 0 and plan_has("feet and inches")
  })
}

test "a plan in centimeters keeps each length as it was typed, and gives its gap in them"
    with scenarios {
  scenarios.run(main, autostart: false, () => {
    expect quit(open("flat --units cm"), "400;↓3m;←397.5;↑?;cq") == 0
    expect plan_has("Lengths are in centimeters") and plan_has("Room 1  about 11.96 m²")
    expect plan_has("""
      TO CHECK
      - Room 1 doesn't close: it ends 2.5 cm east of its start.

      Room 1, in the order walked
        east   wall  400
        south  wall  3m
        west   wall  397.5
        north  wall  (300)
      """)
  })
}

test "a full disk is reported, and the save is tried again" with scenarios {
  scenarios.run(main, autostart: false, () => {
    process = open("flat")
    main_host().edit_disk(disk => disk.free_bytes = 0)
    press(process, "4.25;", "Not saved")
    main_host().edit_disk(disk => disk.free_bytes = 1_000_000)
    expect becomes_true(1s, () => plan_has("4.25") and not screen(process).contains("Not saved"))

    main_host().edit_disk(disk => disk.free_bytes = 0)
    expect quit(process, "7.75;q") == 1
    expect process.terminal_output().contains(`"length": "7.75"`)
  })
}

test "it says so if there's no terminal" with scenarios {
  scenarios.run(main, autostart: false, () => {
    result = run_command("flat")
    expect result.exit_code == 1 and result.stderr.contains("can't use the terminal")
  })
}
