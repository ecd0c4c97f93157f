import ./geometry { Rect }
import ./results { red_lines, to_check, total_of }
import ./survey { Leg }
import ./typing { after, press, screen_after, up_from_door }
import ./walks { at, one_room, three_rooms }

test "arrows steer, and Enter walks a wall, a door or a window" {
  expect after("1.20;w90cm;↓?;0.8d;←dd2;").plan.paced == one_room("e1.20 ew90cm s? sd0.8 w2")
}

test "a walk that comes back exactly finishes its room" {
  expect screen_after("4;↓3;←4;↑3;").contains("12.00 m²")
  expect not after("2.5;↓3;←?;↑3;").room().is_finished  // It's only drawn as if it came back.
}

test "closing a room fills in what follows, or shows its gap" {
  expect screen_after("4;↓3;←?;↑?;c").contains("← wall   (4.00)")
  expect screen_after("4;↓3;←3.5;↑3;c").contains("it ends 0.50 m east of its start")
  expect screen_after("4;↓3;←?;↑?;cc").contains("(4.00)")
  expect not screen_after("4;↓3;←?;↑?;ccc").contains("(4.00)")
  expect screen_after("4;c").contains("Walk around the room")
}

test "a slip is refused, and never recorded as some other length" {
  keys = each("3,5;", "-3;", "3q;", "0;", ";", "3↓", "\x1b[200~3\r5\x1b[201~;")
  state = after(keys)
  expect state.room().legs.is_empty() and state.notice?.is_error == true
}

test "a stray key before a length is refused with it" {
  var state = after("")
  for keys in ["l.5;", "D0.8;"] {
    expect press(edit state, keys).contains("That isn't a length.")
    expect state.room().legs.is_empty()
    _ = press(edit state, "⎋")
  }

  _ = press(edit state, "d0.8;")
  expect state.plan.paced == one_room("ed0.8")
}

test "a d or a w inside a length is refused, and one at either end chooses a door or a window" {
  var state = after("")
  slip = each("3d5;", "3w5;", "d3d5;", "3dw5d;", "8dcm;")
  expect press(edit state, slip).contains("That isn't a length.") and state.room().legs.is_empty()
  expect press(edit state, "⎋0.8d").contains("Length of door")

  _ = press(edit state, ";d0.8;1 w;d2d;3dw;?d;4d\x7f;")
  expect state.plan.paced == one_room("ed0.8 ed0.8 ew1 e2 ew3 ed? e4")
}

// The keys that the help lists as commands, and the semicolon, which `press` types as Enter.
const commands = "dwscngjtbfexurzphq;"

fn other_keys() -> List<Text> {
  ascii = List.filled_by(94, at => "{Char(u8('!' + at))}")
  ascii.filter(key => not commands.contains(key)) + ["é", "½", "−", "\u{a0}"]
}

test "whichever key is added to a length, either all of it is recorded or it's refused" {
  paced = survey.Survey.new(each(:m, :ft))
  (key, length) = (each(other_keys()), each("5", ".5", "5cm", "5'6", "?"))
  keys = each(key + length, length + key)
  var state = App.new(paced)
  _ = press(edit state, "{keys};", (1, 1))
  recorded = state.room().legs.map(leg => leg.length else "?")
  if (paced.units.parse(keys) catch _ { 0 }) > 0 {
    expect recorded == [keys]
  } else {
    expect recorded.is_empty() and state.notice?.is_error == true
  }
}

test "each refusal says why, and a length that's begun has to be recorded or dropped" {
  var state = after("")
  for (keys, why) in [
    ("u", "There's nothing to undo."),
    ("r", "There's nothing to redo."),
    ("1000.001;", "That's too long for a house. Try one like 3.45 or 80cm."),
    ("⎋3.4567;", "Lengths go down to a millimeter, or a sixteenth of an inch."),
    ("⎋3↓", "Press Enter to record 3, or Esc to drop it."),
  ] {
    expect press(edit state, keys).contains("\n{why}")
  }

  _ = press(edit state, ";")
  expect state.plan.paced == one_room("e3")
}

test "Backspace and Esc take back what was typed" {
  expect after("d9⎋34\x7f.5;").plan.paced == one_room("e3.5")
}

test "the figure can't double back along a wall" { expect after("4;←").figure.heading == :east }

test "a screen of any size can be drawn" {
  var state = after("4;↓3;←3.5;↑3;c")
  expect press(edit state, "", (each(1, 20, 32, 200), each(1, 5, 9, 60))) succeeds
}

const closed_room = "4;↓3;←4;↑3;"

test "c leaves a finished room alone, unless it's pressed twice running" {
  var state = after("nA;{closed_room}")
  for keys in ["c", "zc"] {
    screen = press(edit state, keys)
    expect screen.contains("12.00 m²")
    expect screen.contains("A is already finished. Press c again to reopen it.")
  }

  reopened = press(edit state, "c")
  expect reopened.contains("not finished") and reopened.contains("A is open again.")
  expect press(edit state, "c").contains("12.00 m²")
}

test "stepping back, a length can be changed, forgotten or left alone" {
  expect after("{closed_room}be4.10;").plan.paced == one_room("e4 s3 w4.10 n3 .")
  expect screen_after("{closed_room}be?;").contains("(4.00)")
  expect after("{closed_room}be{each(";", "9⎋", "0;⎋")}").plan.paced
    == after(closed_room).plan.paced
}

test "a leg can be put in or taken out in the middle of a walk" {
  expect after("{closed_room}fe1;w2;1;").plan.paced == one_room("e1 ew2 e1 s3 w4 n3 .")
  expect after("{closed_room}bbx").plan.paced == one_room("e4 w4 n3 .")
  expect screen_after("4;bbbx").contains("nothing behind you")
}

const cut_corner = "3.2;s↓1.13;?;?;↓2.2;←4;↑3;c"

test "s and an arrow begin a slant, which asks for its length and then its reaches" {
  var state = after("3.2;")
  expect press(edit state, "s").contains("slant, ↑ or ↓?")
  expect press(edit state, "↓").contains("Length along this south-east wall")
  expect press(edit state, "1.13;").contains("Its reach east")
  expect press(edit state, "?;").contains("Its reach south")
  expect press(edit state, "?;").contains("going east")

  screen = press(edit state, "↓2.2;←4;↑3;c")
  expect state.plan.paced == one_room("e3.2 e1.13,?,s? s2.2 w4 n3 .")
  expect screen.contains("(parentheses) were worked out") and not screen.contains("!")
  for text in ["11.68 m²", "↘ wall   1.13", "east   (0.80)", "south  (0.80)", "1.13▀"] {
    expect screen.contains(text)
  }
}

test "a bay of windows closes itself, but not if its reaches are only drawn as if it did" {
  state = after("0.65;ws↑1;?;0.6;w1.1;ws↓1;?;0.6;0.65;↓3;←4;↑3;")
  expect state.plan.paced == one_room("e0.65 ew1,?,n0.6 ew1.1 ew1,?,s0.6 e0.65 s3 w4 n3 .")
  expect wording.area(state.plan, 0) == "13.14 m²"

  var guessed = after("3.3;s↓1;?;?;↓2.3;←4;↑3;")
  points = guessed.plan.layout.rooms[0].points
  expect points.first() == points.last() and not guessed.room().is_finished
}

test "after a slant, the figure can turn right round" {
  var state = App.new(survey.Survey.new(:ft))
  screen = press(edit state, "12;↓s←?;5;12;↑5;")
  expect screen.contains(`↙ wall   (13'0")`) and screen.contains("30.0 sq ft")
  expect screen_after("4;↓s←?;3;4;→4;↑s←?;3;4;").contains("walls cross")
}

test "a slant that can't be is refused, and nothing is recorded" {
  (keys, why) = each(
    ("ds", "A door can't slant."),
    ("s→", "Press ↑ or ↓ first"),
    ("s1", "Press ↑ or ↓ first"),
    ("s↓;", "Type a length first"),
    ("s↓0;", "more than zero"),
    ("s↓1;0;", "more than zero"),
    ("s↓1;?;0;", "more than zero"),
    ("s↓1;0.8d;", "That isn't a length."),
    ("s↓0.6;?;0.6;", "has to be longer than its reach"),
    ("s↓0.6;0.7;?;", "has to be longer than its reach"),
  )

  var state = after("4;")
  expect press(edit state, keys).contains(why) and state.plan.paced == one_room("e4")
}

test "a slant is one piece" {
  expect after("4;w{each("s", "s↓", "s↓1;", "s↓1;?;", "s↓1;?;0.6")}⎋2;").plan.paced
    == one_room("e4 e2")
  expect after("4;s↓1;?;0.6;{each("u", "x", "e;;;u", "bfx")}").plan.paced == one_room("e4")
  expect after("4;s↓1;?;0.6;ur").plan.paced == one_room("e4 e1,?,s0.6")
  expect after("4;s↓1;?;0.6;b2;").plan.paced == one_room("e4 e2 e1,?,s0.6")
}

test "e asks for all three of a slant's numbers again, and Enter alone keeps each" {
  (keys, slant) = each(
    ("e;;;", "1,?,s0.6"),
    ("e2;1;⎋", "1,?,s0.6"),
    ("e0.5;;;⎋", "1,?,s0.6"),
    ("e2;1;?;u", "1,?,s0.6"),
    ("e0.5;;0.30;", "0.5,?,s0.30"),
    ("↑e?;80cm;;", "?,80cm,s0.6"),
  )

  expect after("ws↓1;?;0.6;{keys}").plan.paced == one_room("ew{slant}")
  expect screen_after("s↓1;?;0.6;e;;")
    .contains("south, or how far it goes that way (Enter for 0.6)")
}

test "correcting a slant's length closes its room" {
  var state = after("nA;{cut_corner}")
  expect press(edit state, "ffe1.2;;;", (120, 24)).contains(
    "A doesn't close: its south-east slant is 1.2, but the other lengths make it 1.131 m."
  )
  expect press(edit state, "e1.15;;;").contains("(0.80)") and to_check(state.plan.paced).is_empty()
}

test "a room can be named with any letters" {
  expect after("nquiet wing 2 é;").room().name == "quiet wing 2 é"
  expect after("n ;").room().name == "Room 1"
}

test "undo takes back one change at a time, and redo lasts until the next one" {
  expect after("{closed_room}u").plan.paced == one_room("e4 s3 w4")
  expect after("{closed_room}uurr").plan.paced == after(closed_room).plan.paced
  expect after("4;5;u6;r").plan.paced == one_room("e4 e6")
}

// These keys make `three_rooms`.
const hall = "6.1;↓2;←1;d0.8;2.5;d0.8;1;↑2;"
const east_room = "gg0.1;1;↓3;←3;↑1;d0.8;1.2;→1.2;"
const west_room = "\tgg;1.2;↓1.2;d0.8;1;←3;↑3;→1;"
const all_rooms = hall + east_room + west_room

test "g walks up to a door and goes through it, and the last thickness is offered again" {
  expect after(all_rooms).plan.paced == three_rooms()
  expect after("{hall}gg;").plan.paced.doorways[0].depth is none
  expect screen_after("4;g").contains("no door yet")
}

test "g goes back through a door that's been used" {
  expect after("{all_rooms} g").figure.behind() == at(0, 5)
  expect after("{all_rooms} g g").figure.behind() == at(1, 0)
  expect after("{all_rooms}\x1b[Z").figure.room == 1
}

test "in an unfinished room, it asks which way a door leads" {
  expect screen_after("1;d0.8;g→;5").contains("↑ or ↓?")
  expect after("1;d0.8;g↓0.2;").plan.paced.doorways[0].toward == :south
}

test "a new room can be walked either way round" {
  state = after("{hall}gg0.1;←1.2;↓3;→3;↑3;←1;")
  expect state.plan.floor(1)?.rects == after(all_rooms).plan.floor(1)?.rects
}

test "a wall's thickness can be changed from either side of its door" {
  expect after("{hall}gg;{each("", "g")}t12cm;").plan.paced.doorways[0].depth == "12cm"
  expect screen_after("{hall}gt").contains("Stand at a door that leads")
}

test "a room is removed by taking back its legs and then its door" {
  state = after("{hall}gg;1;xx")
  expect state.plan.paced == after(hall).plan.paced and state.figure.behind() == at(0, 3)
  expect screen_after("{hall}gg;1;bx").contains("A room begins at this door")
}

test "j joins a door to one that's already drawn, and parts them again" {
  expect screen_after("{all_rooms}  j").contains("this door in Room 2 (1 of 1)?")
  expect screen_after("{all_rooms}  j;;").contains("to Room 2, wall (0.10) thick")
  expect screen_after("{all_rooms}  j;0.2;").contains("doesn't line up")
  expect after("{all_rooms}  j;;j").plan.paced == three_rooms()
  expect screen_after("{all_rooms} j").contains("A room begins at this door")
}

test "j needs a door, a finished room and another door that faces it" {
  var state = after("")
  expect press(edit state, "1;j").contains("Stand at a door first. Space goes to the next one.")
  expect press(edit state, "d0.8;j").contains("Finish this room before you join it to another.")

  screen = press(edit state, "1;↓2;←2.8;↑2;")
  expect screen.contains("You're back at the start, so Room 1 is finished.")
  expect screen.contains("5.60 m²")
  expect press(edit state, " j").contains("No other room has a free door that faces this one.")
}

test "the nearest door is offered first, and Tab offers the next" {
  // The second room runs along the hall, and has doors opposite both of its free ones.
  keys = "9;↓2;←1;d1;1;d1;1;d1;3;↑2;gg0.1;1;↓2;←9;↑2;→3;d1;1;d1;1;  j"
  expect after("{keys};;").plan.paced.behind(at(1, 6)) == at(0, 7)
  expect after("{keys}\t;;").plan.paced.behind(at(1, 6)) == at(0, 5)
}

test "h shows the keys, p shows the text plan, and no key changes the walk meanwhile" {
  expect screen_after("h").contains("WALKING A ROOM")
  expect screen_after("h\x1b[F").contains("unexplained space")
  expect screen_after("{all_rooms}p").contains("FLOOR PLAN")
  expect not screen_after("{all_rooms}p→").contains("FLOOR PLAN")
  expect after("4;px5;⎋6;").plan.paced == one_room("e4 e6")
}

fn gap_lines(names: [Str]) -> List<Text> {
  names.map(name => "{name} doesn't close: it ends 0.05 m west of its start.")
}

test "the screen has four red lines at most, and those about the figure's room come first" {
  var state = after("nA;3;↓1;d0.8;1.2;←3.05;↑3;c")
  for name in ["B", "C", "D", "E"] {
    _ = press(edit state, "gg0.1;n{name};1;→3;↓1;d0.8;1.2;←3.05;↑1.2;c")
  }

  expect to_check(state.plan.paced) == gap_lines(["A", "B", "C", "D", "E"])

  // The last row ends in an ellipsis, since there's more.
  var rows = gap_lines(["E", "A", "B", "C"])
  rows[3] = "{rows[3].pad_end(97)}…"
  expect red_lines(press(edit state, "", (100, 30))) == rows
  page = press(edit state, "p", (200, 100))
  expect gap_lines(["A", "B", "C", "D", "E"]).all(line => page.contains("- {line}"))
}

test "z zooms in on the figure's room" {
  expect screen_after(all_rooms).contains("Room 1")
    and not screen_after("{all_rooms}z").contains("12.20")
}

test "the prompt says when a length would go into the middle of a walk" {
  expect screen_after(each("4;↓3;b", closed_room)).contains("to insert here")
  expect not screen_after("4;↓3;").contains("to insert here")
}

test "closing a room explains its marks" {
  expect screen_after("4;↓3;←?;↑?;c").contains("(parentheses) were worked out")
  expect screen_after("?;↓3;←?;↑?;c").contains("marked ? don't follow")
}

// Whole rooms are among these, or a random walk would seldom get as far as joining two.
const moves: List<Text> = [
  "↑", "↓", "←", "→", "1;", "0.4;", "?;", "d0.8;", "d?;", "w1;", "c", "b", "f", "x", "e?;", "e2;",
  "u", "r", " ", "g", "g↑;", "g←0;", "gg0.1;", "j;;", "j\t;0.2;", "t?;", "\t", "z", "⎋", ";",
  "→1;d0.8;1;↓1;d?;?;←1;d0.8;?;↑1;d0.8;1;c", "s↓1;?;0.6;", "s←?;0.4;?;", "s↑1.2;?;?;", "s→1;1;1;",
  "e;0.3;;",
]

type Moves = List<u8> where it.size <= 40

fn numbers_of(leg: Leg) -> List<Text?> { [leg.length, leg.slant?.ahead, leg.slant?.aside] }

// Lists the typed lengths in the order that they were walked, and then the typed thicknesses.
fn typed_in(paced: survey.Survey) -> List<Text> {
  paced.rooms
      .flat_map(room => room.legs.flat_map(leg => numbers_of(leg)))
      .filter_map(typed => typed)
    + paced.doorways.filter_map(doorway => doorway.depth)
}

// Says whether `all` is `kept`, with at most that many others put in among them.
fn is_among(kept: [Text], all: [Text], others: Int) -> Bool {
  var found = 0
  for text in all {
    if kept.get(found) == text { found += 1 }
  }

  found == kept.size and all.size <= kept.size + others
}

// Expects the slant behind the figure to have these answers, and every other number to be as it
// was.
fn check_slant(state: App, answers: [Text], replaced: Leg?, before: [Text]) {
  leg = state.plan.paced.leg(state.figure.behind() else panic("the slant is behind it"))
  (now, had) = (numbers_of(leg), replaced.map(one => numbers_of(one)) else [none, none, none])
  for at, answer in answers {
    expect (now[at] else "?") == if answer.is_empty() { had[at] else "?" } else { answer }
  }

  all = typed_in(state.plan.paced)
  (added, lost) = (now.filter_map(typed => typed), had.filter_map(typed => typed))
  expect List
    .filled_by(before.size - lost.size + 1, at => at)
    .any(at => { all == before[..at] + added + before[at + lost.size..] })
}

test "a key only changes the number that it's aimed at" (choices: Moves) {
  set_time_limit(120s)
  var state = after(each("", all_rooms + "  j;10cm;")), answers = List<Text>()
  for key in choices.flat_map(choice => moves[choice % moves.size].char_list()) {
    (before, question, typed) = (typed_in(state.plan.paced), state.question, state.typed)
    is_command = question is :next_length and typed.is_empty()
    entered: Text = if typed.is_blank() { state.usual_depth() else "" } else { typed.trim() }
    behind = state.figure.behind().map(spot => copy state.plan.paced.leg(spot))
    _ = press(edit state, "{key}", (1, 1))
    now = typed_in(state.plan.paced)
    if question is :slant(draft) and key == ';' and state.question != question {
      answers.push(typed.trim())
      if state.question is :slant(_) {
        expect now == before
      } else {
        check_slant(
          state,
          answers.last_items(3),
          if draft.edited is none { none } else { behind },
          before,
        )
      }

      continue
    }

    if now == before or (is_command and key is 'u' | 'r') { continue }

    if is_command {
      // A door takes its doorway's thickness with it, and a slant its reaches.
      taken = if behind?.slant is none { 2 } else { 3 }
      expect key is 'x' | 'j' and is_among(now, before, others: if key == 'x' { taken } else { 1 })
    } else {
      replaced = if question is :new_length(_) | :new_depth(_) { 1 } else { 0 }
      expect key == ';'
      expect (entered == "?" and is_among(now, before, replaced))
        or List.filled_by(now.size, at => at).any(at => {
          now[at] == entered and is_among(now[..at] + now[at + 1..], before, replaced)
        })
    }
  }
}

// Ctrl-A, F2, an empty paste and a look at the help do nothing, but do come between two keys.
const idle_keys: List<Text> = ["\x01", "\x1bOQ", "\x1b[200~\x1b[201~", "h"]

test "a room is only reopened by a second c, or by taking something back" (choices: Moves) {
  set_time_limit(120s)
  var state = after(each(closed_room, all_rooms)), is_warned = false
  for choice in choices {
    keys: List<Text> = match choice % 3 {
      0 => ["c"]
      1 => [idle_keys[choice / 3 % idle_keys.size]]
      else => moves[choice / 3 % moves.size].char_list().map(key => "{key}")
    }

    for key in keys {
      (before, room) = (copy state.plan.paced, state.figure.room)
      is_command = state.question is :next_length and state.typed.is_empty()
      _ = press(edit state, key, (1, 1))
      if state.page is not none { _ = press(edit state, "⎋", (1, 1)) }

      now = state.plan.paced
      if is_command and key == "c" and before.rooms[room].is_finished {
        expect if is_warned { not now.rooms[room].is_finished } else { now == before }
        is_warned = not is_warned
      } else {
        is_warned = false
        expect (is_command and key is "x" | "u" | "r")
          or now.rooms.count(one => one.is_finished) >= before.rooms.count(one => one.is_finished)
      }
    }
  }
}

test "after any keys, the survey can be saved and read back, and undone to nothing" (
  choices: Moves,
) {
  set_time_limit(120s)
  var state = after(each("", all_rooms + "  "))
  for choice in choices {
    _ = press(edit state, moves[choice % moves.size])
    expect survey.Survey.from_json(state.plan.paced.to_json()) == state.plan.paced
  }

  expect report.text(state.plan) succeeds
  for _ in 0..600 { state.undo() }
  expect state.plan.paced == survey.Survey.new(:m)
}

test "the arrow back along a corner door turns it round, and u undoes that" {
  last = each("?", "2")
  var state = after("{up_from_door}←2.8;↓3;→{last};c")
  (before, lines) = (copy state.plan.paced, to_check(state.plan.paced))
  if last == "2" {
    expect lines == ["A doesn't close: it ends 1.60 m west of its start."]
  }

  expect press(edit state, "bbbb→").contains("This door now runs east.")
  expect state.plan.paced
    == after("{up_from_door}u→↑3;←2.8;↓3;→{last};{if last == "?" { "c" } else { "" }}").plan.paced
  expect state.plan.layout.rooms[1].lengths[4] is :inferred(2000) | :measured("2")
  expect to_check(state.plan.paced).is_empty() and total_of(state.plan.paced) == ("15.60 m²", 0)
  expect state.plan.floor(1)?.rects == [Rect { left: 1000, top: -3100, right: 3800, bottom: -100 }]

  _ = press(edit state, "u")
  expect state.plan.paced == before and to_check(state.plan.paced) == lines
}

test "it can be turned round part of the way through the walk, and back again" {
  expect wording.area(after("{up_from_door}b→f←2.8;↓3;→2;").plan, 1) == "8.40 m²"
  expect after("{up_from_door}b→←").plan.paced == after(up_from_door).plan.paced
}

test "no other length is turned round" {
  (keys, back) = each(
    ("{up_from_door}u←1;b", "→"),
    ("{up_from_door}u↓1;b", "→"),
    ("{up_from_door}us←?;1;1;b", "→"),
    ("{up_from_door}←d0.8;↑1;b", "→"),
    ("d0.8;↑3;b", "←"),
  )

  var state = after(keys)
  expect press(edit state, back).contains("That's back the way you came.")
  expect state.plan.paced == after(keys).plan.paced
}
