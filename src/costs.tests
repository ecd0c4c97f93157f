// Which mistakes say that they cost a length. Examples come first, and then made-up homes, in which
// what a mistake costs is found by correcting it.
import random { Rng }
import ./flats { Flat, b_by_itself, b_by_ring, b_with_corner, between_two_rings, hall }
import ./homes { Home, Overshoot }
import ./lengths { Length }
import ./model { all_areas, all_lengths, sound_routes_agree }
import ./plan { Plan }
import ./report
import ./results {
  b_to_a, gap_in_hall, hall_gap, lines_of, mismatch, not_filled_in, shown_to_check, to_check,
  total_of, until_corrected, worked_out,
}
import ./survey { Leg }
import ./typing { after }
import ./walks { at, enter, join }
import ./wording

test "a door that leaves a length open is listed, however little it's out" {
  paced = Flat { b: b_by_itself }.ring("0.11")
  shown = Plan.of(paced)
  expect shown.layout.rooms[2].lengths[5] is :missing and wording.area(shown, 2) == "about 8.40 m²"
  expect shown_to_check(paced) == ["{b_to_a} 0.01 m east of where it should be. {not_filled_in}"]

  [line] = shown_to_check(Flat { b: "w1 n? nd0.801 n? e2.8 s3 w1 ." }.ring())
    else panic("there's one line")
  expect line.ends_with(until_corrected)
}

test "a door is listed if a dispute at its other end leaves a length open" {
  var paced = Flat { b: "w1 n1.21 nd? n1 e2.8 s3 w1 ." }.ring("0.11")
  paced.set_length(at(1, 5), none)
  expect Plan.of(paced).layout.rooms[2].lengths[3] is :missing
  expect shown_to_check(paced)
    == ["{b_to_a} 0.01 m east and at least 0.01 m south of where it should be. {not_filled_in}"]
}

test "a room's gap is listed if it costs a length, however small it is" {
  var paced = Flat {}.ring()
  paced.set_length(at(0, 2), "2.001")
  expect shown_to_check(paced).is_empty()
  paced.set_depth(2, none)
  expect shown_to_check(paced)
    == ["Hall doesn't close: it ends 0.001 m east of its start. {until_corrected}"]
}

// C is north of B, with two doors between them. Its wall with A is only found by way of the hall.
fn with_c_behind_b(hall_wall: Str, c_doors: Str) -> Survey {
  var paced =
    Flat { hall: hall("2", hall_wall), b: "w1 n1 e0.2 ed0.8 e0.5 ed0.8 e0.5 s1 w1 ." }.unjoined()
  enter(edit paced, at(2, 4), "0.1", "w0.2 n0.1 nd0.8 n1 e2.8 s1.9 {c_doors} .")
  paced.rename(3, "C")
  join(edit paced, at(3, 8), at(2, 6), "0.1")
  join(edit paced, at(3, 3), at(1, 5), none)
  paced
}

test "a gap and a door both say so if it takes both corrections to find a length" {
  expect Plan.of(with_c_behind_b("5.6", "w0.5 wd0.8 w0.5")).layout.doorways[4].depth
    == :inferred(100)
  paced = with_c_behind_b("5.61", "w0.49 wd0.8 w0.51")
  expect Plan.of(paced).layout.doorways[4].depth is :missing
  expect shown_to_check(paced) == [
    "Hall doesn't close: it ends 0.01 m west of its start. {until_corrected}",
    "The door from C to B doesn't line up: in B it's 0.01 m west of where it should be. {not_filled_in}",
  ]
}

// B has a window in its north and south sides, and its width only follows by way of the hall.
fn between_a_and_c(hall_wall: Str) -> Survey {
  keys = "nHall;1;d0.8;5.5;d0.8;1;↓1.5;←{hall_wall};↑1.5;c"
    + "gg0.1;nA;1;↑3;→2.7;↓1;d0.8;1.2;←0.9;"
    + "gg0.1;nB;1;→?;w1;?;↓1;d0.8;1.2;←?;w1;?;↑1.2;c"
    + "\tgg0.1;nC;1;↑1.2;d0.8;1;→2.8;↓3;←1;  j;0.1;"
  after(keys).plan.paced
}

test "a gap that costs another room its area says so, whatever its size" {
  (typed, out) = each(("9.11", "0.01"), ("9.15", "0.05"))
  paced = between_a_and_c(typed)
  expect report.area_or_reason(Plan.of(paced), 2) == "lengths missing"
  expect shown_to_check(paced)
    == ["Hall doesn't close: it ends {out} m west of its start. {until_corrected}"]

  right = Plan.of(between_a_and_c("9.1"))
  expect wording.area(right, 2) == "10.20 m²" and total_of(right.paced) == ("40.35 m²", 0)
  expect shown_to_check(right.paced).is_empty()
}

test "a gap isn't blamed for lengths that wouldn't follow without it" {
  // B's width would follow, but that gives no length, and no area while its depth is missing.
  expect to_check(Flat { hall: hall("2.5"), b: "w? ww? n1.2 nd0.8 n? e? ew? s? w1 ." }.ring())
    == [hall_gap]
  expect to_check(Flat { hall: hall("2.5"), b: "w? ww? n1.2 nd0.8 n1 e? ew? s3 w1 ." }.ring())
    == ["{hall_gap} {until_corrected}"]
}

test "a door says so if it's far out one way, and so costs the area that a centimeter would leave" {
  // B's door to A is 0.01 out east-west, and C's door to B is 0.5 out north-south.
  paced = between_two_rings("w1 n1.7 nd0.8 n0.5 e2.8 s3 w1 .", to_a: "0.11", to_third: "0.1")
  expect worked_out(paced, 2) == "? lengths missing"
  expect to_check(paced).size == 2 and to_check(paced).all(text => text.ends_with(not_filled_in))
}

test "a gap and a doorway that are both on the only route are both blamed" {
  var paced = Flat { hall: hall("2.5"), b: b_by_ring }.ring()
  paced.set_length(at(2, 0), "0.9")
  expect to_check(paced).size == 2 and to_check(paced).all(text => text.ends_with(until_corrected))
}

test "a door that only misses by way of a gap doesn't say that it left lengths open" {
  expect to_check(Flat { hall: hall("1.5") }.ring(none)) == [
    "Hall doesn't close: it ends 0.50 m west of its start. {until_corrected}",
    "{b_to_a} at least 0.40 m east of where it should be.",
    "A and B may overlap. {gap_in_hall}",
  ]
}

test "a door that's further out than a gap explains says that it leaves lengths open too" {
  expect to_check(Flat { hall: hall("2.01"), b: "w1.5 n1.2 nd0.8 n1 e3.3 s3 w1 ." }.ring(none)) == [
    "Hall doesn't close: it ends 0.01 m east of its start. {until_corrected}",
    "{b_to_a} at least 0.39 m east of where it should be. {not_filled_in}",
    "A and B overlap by 1.17 m², 0.39 m by 3.00 m.",
  ]
}

test "a gap says so too if a length needs both it and its room's slant corrected" {
  a_legs = "w1 n3 e1.9 e1.2,0.8,s0.8 s0.2 sd0.8 s1.2 w0.91 ."
  expect to_check(Flat { a: a_legs, b: b_with_corner("w0.4 w?,?,n0.6") }.ring()) == [
    "A doesn't close: it ends 0.01 m west of its start. {until_corrected}",
    mismatch("A", "south-east", "1.2", "1.131") + " {until_corrected}",
  ]

  // This gap is north-south, and only east-west lengths are wanted.
  north_south = a_legs.replace("s1.2 w0.91", "s1.21 w0.9")
  expect to_check(Flat { a: north_south, b: b_with_corner("w0.4 w?,?,n0.6") }.ring())
    == [mismatch("A", "south-east", "1.2", "1.131") + " {until_corrected}"]
}

fn check_one_mistake(seed: u32) {
  var rng = random.new(seed)
  right = Home.draw(edit rng)
  var wrong = copy right
  wrong.mistype(edit rng)
  walked = wrong.walk(edit rng)
  shown = Plan.of(walked.paced)

  // A room's own missing lengths don't count as its gap's cost.
  gaps = shown.layout.rooms.filter_map(room => room.gap)
  if gaps.is_empty() or gaps.any(gap => not gap.is_exact) { return }

  rewalked = right.walk(edit rng)
  (before, corrected) = (all_lengths(wrong, walked), all_lengths(right, rewalked))
  areas = all_areas(right, rewalked)
  gains = before.count(length => length is :missing) > corrected.count(length => length is :missing)
    or List.filled_by(areas.size, room => room).any(room => {
      shape = shown.layout.rooms[walked.spots[Spot { room, leg: 0 }].room].shape
      shape is :needs_lengths and areas[room] is not none
    })

  texts = to_check(walked.paced)
  blames_gap = texts.any(text => text.ends_with(until_corrected))
  if sound_routes_agree(walked.paced) {
    expect blames_gap == gains
  } else {
    // A mistyped door counts on both sides, so it can also make sound routes disagree.
    expect (blames_gap or texts.any(text => text.contains(not_filled_in))) == gains
  }
}

test "a gap costs a length just if correcting it fills one in, or gives an area" (seed: u32) {
  set_time_limit(120s)
  check_one_mistake(seed)
}

test "a mistyped door can open one room and put a ring out as well" {
  check_one_mistake(400_086_571)
}

// Returns a home that fits together, and the same one as it's measured with a real tape.
fn taped(edit rng: Rng) -> (Home, Home) {
  right = if rng.chance(0.5) { Home.draw(edit rng) } else { Home.draw_odd(edit rng) }
  var wrong = copy right
  for _ in 0..rng.between(1, 4) {
    var mistake = wrong.draw_overshoot(edit rng, [1, 5, 10, 12, 13, 20, 21])
    mistake.pieces.truncate(rng.between(1, 2))
    wrong.lengthen(mistake)
  }

  (right, wrong)
}

fn all_numbers(shown: Plan) -> List<Length> {
  shown.layout.rooms.flat_map(room => room.numbers())
    + shown.layout.doorways.map(doorway => doorway.depth)
}

// Returns whether the mistakes cost a length.
fn check_lost_lengths(seed: Int) -> Bool {
  var rng = random.new(seed)
  (right, wrong) = taped(edit rng)
  var same_walk = copy rng
  shown = Plan.of(wrong.walk(edit rng).paced)
  (had, has) = (all_numbers(Plan.of(right.walk(edit same_walk).paced)), all_numbers(shown))

  // A length may only have followed because it couldn't be any shorter. A mistake that gives it
  // some slack needn't leave anything out of line, and then no program could report it.
  if had.has(:inferred(0)) or had.has(:inferred(1)) { return false }
  if has.count(length => length is :missing) <= had.count(length => length is :missing) {
    return false
  }

  expect lines_of(shown).any(finding => finding.text.contains("doesn't"))
  true
}

test "if small mistakes cost a length, there's a gap or a door to check" (seed: u32) {
  set_time_limit(120s)
  _ = check_lost_lengths(seed)
}

test "these homes lost a length to a dispute at a door's other end, or to two mistakes" {
  expect check_lost_lengths(each(1945, 2690, 5153, 22_484, 35_703, 54_353))
}

// Picks a measured wall or window of that room, and perhaps one that heads back.
fn draw_mistake(edit rng: Rng, home: Home, room: Size, ticks: Int) -> Overshoot {
  pieces = home.rooms[room]
  measured = List
    .filled_by(pieces.size, at => Size(at))
    .filter(at => pieces[at].length is not none and pieces[at].part is not :door)
  one = copy rng.choice(measured) else return Overshoot { room, pieces: [], ticks }
  back = home.heading_back(room, one).filter(at => measured.has(at))
  if rng.chance(0.5) and rng.choice(back) is some(other) {
    return Overshoot { room, pieces: [one, other], ticks }
  }

  Overshoot { room, pieces: [one], ticks }
}

// `plans[made]` has the mistakes whose bits are set in `made`. They're in different rooms, and
// `rooms` says which those are in the survey.
type Trial { plans: List<Plan>, rooms: List<Size> }

fn Trial.draw(edit rng: Rng, errors: [Int]) -> Trial? {
  drawn = if rng.chance(0.5) { Home.draw(edit rng) } else { Home.draw_odd(edit rng) }
  right = Home { ..drawn, units: :m }
  var rooms = List.filled_by(right.rooms.size, room => Size(room)), mistakes = List<Overshoot>()
  rng.shuffle(edit rooms)
  for at, ticks in errors.first_items(rooms.size) {
    mistakes.push(draw_mistake(edit rng, right, rooms[at], ticks))
  }

  has_windows = rng.chance(0.5)
  var trial = Trial { plans: [], rooms: [] }
  for made in 0..1 << mistakes.size {
    var home = copy right, same_walk = copy rng
    for bit, mistake in mistakes {
      if is_made(made, bit) { home.lengthen(mistake) }
    }

    walked = home.walk(edit same_walk)
    trial.plans.push(Plan.of(if has_windows { with_windows(walked.paced) } else { walked.paced }))
    trial.rooms = mistakes.map(mistake => walked.spots[Spot { room: mistake.room, leg: 0 }].room)
  }

  // A wall that's one tick long has no room for a window.
  if lines_of(trial.plans[0]).any(finding => finding.text.contains("doesn't")) { return none }
  if trial.plans.any(shown => has_shortest_length(shown)) { none } else { trial }
}

// Adds an unmeasured window to each unmeasured wall, so that only their sum can follow.
fn with_windows(take paced: Survey) -> Survey {
  for room, walked in copy paced.rooms {
    for at, leg in reverse walked.legs {
      if leg.length is none and leg.part is not :door {
        paced.insert(Spot { room, leg: at + 1 }, Leg { ..leg, part: :window })
      }
    }
  }

  paced
}

fn is_made(made: Int, bit: Int) -> Bool { (made >> bit) % 2 == 1 }

// No mistake has to be blamed for a length that only follows because it can't be any shorter.
fn has_shortest_length(shown: Plan) -> Bool {
  shown.layout.rooms.any(room => room.lengths.has(:inferred(1)))
    or shown.layout.doorways.any(doorway => doorway.depth == :inferred(0))
}

type Result = length(Spot) | depth(doorway: Size) | area(room: Size)

fn missing_from(shown: Plan) -> Set<Result> {
  var missing = Set<Result>()
  for room, laid_out in shown.layout.rooms {
    if laid_out.shape is :needs_lengths { missing.add(:area(room)) }
    for leg, length in laid_out.lengths {
      if length is :missing { missing.add(:length(Spot { room, leg })) }
    }
  }

  for index, doorway in shown.layout.doorways {
    if doorway.depth is :missing { missing.add(:depth(index)) }
  }

  missing
}

// Says whether it's of one of these rooms, counting both sides of its doors.
fn Result.is_of(self, paced: Survey, rooms: [Size]) -> Bool {
  match self {
    :length(spot) => rooms.has(spot.room) or rooms.has((paced.behind(spot) else spot).room)
    :depth(_) => false
    :area(room) => rooms.has(room)
  }
}

fn Trial.worst(self) -> read Plan { @plans[@plans.size - 1] }

// Returns what's missing with the mistakes `made` and with all of them, but not with those `kept`.
fn Trial.lost(self, made: Int, kept: Int) -> Set<Result> {
  missing_from(@plans[made])
    .intersection(missing_from(@worst()))
    .difference(missing_from(@plans[kept]))
    .difference(missing_from(@plans[0]))
}

fn says_so(line: Str) -> Bool {
  line.ends_with(until_corrected) or line.ends_with(not_filled_in)
}

// Returns the largest distance in a line, in millimeters.
fn size_in(line: Str) -> Int {
  parts = line.split_text(" m ").list()
  parts[..parts.size - 1]
      .map(part => part.words().last() else "")
      .map(number => Survey.new(:m).ticks(number))
      .max()
    else 0
}

// Returns how many gaps were found to cost something.
fn check_gaps(trial: Trial) -> Int {
  (wrong, lines) = (trial.worst(), lines_of(trial.worst()))
  gaps = trial.rooms.filter(room => wrong.layout.rooms[room].gap is not none)
  if trial.lost(trial.plans.size - 1, 0).any(result => not result.is_of(wrong.paced, gaps)) {
    expect lines.any(line => says_so(line.text))
  }

  var costly = 0
  for bit, room in trial.rooms {
    // It may cost something by itself, or only once other gaps have barred the other routes.
    is_costly = List.filled_by(trial.plans.size, made => made).any(made => {
      is_made(made, bit)
        and List
          .filled_by(trial.rooms.size, other => other)
          .all(other => not is_made(made, other) or gaps.has(trial.rooms[other]))
        and trial.lost(made, made - (1 << bit)).any(result => not result.is_of(wrong.paced, [room]))
    })

    is_blamed = lines.any(line => line.rooms == [room] and says_so(line.text))
    if is_costly { costly += 1 }
    if trial.rooms.size == 1 and not wrong.layout.rooms[room].lengths.has(:missing) {
      expect is_blamed == is_costly
    } else {
      expect is_blamed or not is_costly
    }
  }

  costly
}

// The first mistake is 50 cm, and the other 1 cm. Returns whether a door told of the first when it
// was the only one.
fn check_hiding(trial: Trial) -> Bool {
  alone = to_check(trial.plans[1].paced)
  size = alone
      .filter(line => line.starts_with("The door") and says_so(line))
      .map(line => size_in(line))
      .max()
    else 0

  // A gap that's only known to be at least its size could explain any door.
  is_open_ended = trial.worst().layout.rooms.any(room => room.gap?.is_exact == false)
  if size <= 20 or trial.lost(1, 0).is_empty() or is_open_ended { return false }
  expect lines_of(trial.worst()).any(line => says_so(line.text) and size_in(line.text) >= size - 20)
  true
}

// Returns how many gaps cost something, and how many times a centimeter could have hidden more.
fn check_mistakes(seed: Int) -> (Int, Int) {
  var rng = random.new(seed)
  errors: List<List<Int>> = [[10], [500], [10, 13], [500, 10], [500, 10, 13]]
  chosen = errors[rng.below(errors.size)]
  trial = Trial.draw(edit rng, chosen) else return (0, 0)
  (check_gaps(trial), if chosen == [500, 10] and check_hiding(trial) { 1 } else { 0 })
}

test "a mistake that costs something says so, and a smaller one doesn't hide it" (seed: u32) {
  set_time_limit(120s)
  _ = check_mistakes(seed)
}

test "that's so in these homes, which often call for it" {
  set_time_limit(120s)
  counts = List.filled_by(3000, seed => check_mistakes(seed))
  expect counts.sum(((gaps, _)) => gaps) >= 100 and counts.sum(((_, hidings)) => hidings) >= 30
}

test "in these, a centimeter once kept the routes or the solver from finding half a meter" {
  var rng = random.new(each(2873, 8350, 11_961, 38_572, 70_765))
  expect check_hiding(Trial.draw(edit rng, [500, 10]) else panic("it has no shortest length"))
}
