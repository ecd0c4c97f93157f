// Makes a few known mistakes in a home, and finds what each costs by correcting them in every
// combination. TO CHECK has to say as much.
import random { Rng }
import ./homes { Home, Overshoot }
import ./plan { Plan }
import ./results { not_filled_in, to_check, until_corrected }
import ./survey { Leg }

// Picks a measured wall or window of that room, and perhaps one that heads back.
fn draw_mistake(edit rng: Rng, home: Home, room: Size, ticks: Int) -> Overshoot {
  pieces = home.rooms[room]
  measured = List
    .filled_by(pieces.size, at => Size(at))
    .filter(at => pieces[at].length is not none and pieces[at].part is not :door)
  one = copy rng.choice(measured) else return Overshoot { room, pieces: [], ticks }
  back = home.heading_back(room, one).filter(at => measured.has(at))
  if rng.chance(0.5) and rng.choice(back) is some(other) {
    return Overshoot { room, pieces: [one, other], ticks }
  }

  Overshoot { room, pieces: [one], ticks }
}

// `plans[made]` has the mistakes whose bits are set in `made`. They're in different rooms, and
// `rooms` says which those are in the survey.
type Trial { plans: List<Plan>, rooms: List<Size> }

fn Trial.draw(edit rng: Rng, errors: [Int]) -> Trial? {
  drawn = if rng.chance(0.5) { Home.draw(edit rng) } else { Home.draw_odd(edit rng) }
  right = Home { ..drawn, units: :m }
  var rooms = List.filled_by(right.rooms.size, room => Size(room)), mistakes = List<Overshoot>()
  rng.shuffle(edit rooms)
  for at, ticks in errors.first_items(rooms.size) {
    mistakes.push(draw_mistake(edit rng, right, rooms[at], ticks))
  }

  has_windows = rng.chance(0.5)
  var trial = Trial { plans: [], rooms: [] }
  for made in 0..1 << mistakes.size {
    var home = copy right, same_walk = copy rng
    for bit, mistake in mistakes {
      if is_made(made, bit) { home.lengthen(mistake) }
    }

    walked = home.walk(edit same_walk)
    trial.plans.push(Plan.of(if has_windows { with_windows(walked.paced) } else { walked.paced }))
    trial.rooms = mistakes.map(mistake => walked.spots[Spot { room: mistake.room, leg: 0 }].room)
  }

  // A wall that's one tick long has no room for a window.
  if trial.plans[0].findings().any(finding => finding.text.contains("doesn't")) { return none }
  if trial.plans.any(shown => has_shortest_length(shown)) { none } else { trial }
}

// Adds an unmeasured window to each unmeasured wall, so that only their sum can follow.
fn with_windows(take paced: Survey) -> Survey {
  for room, walked in copy paced.rooms {
    for at, leg in reverse walked.legs {
      if leg.length is none and leg.part is not :door {
        paced.insert(Spot { room, leg: at + 1 }, Leg { ..leg, part: :window })
      }
    }
  }

  paced
}

fn is_made(made: Int, bit: Int) -> Bool { (made >> bit) % 2 == 1 }

// No mistake has to be blamed for a length that only follows because it can't be any shorter.
fn has_shortest_length(shown: Plan) -> Bool {
  shown.layout.rooms.any(room => room.lengths.has(:inferred(1)))
    or shown.layout.doorways.any(doorway => doorway.depth == :inferred(0))
}

type Result = length(Spot) | depth(doorway: Size) | area(room: Size)

fn missing_from(shown: Plan) -> Set<Result> {
  var missing = Set<Result>()
  for room, laid_out in shown.layout.rooms {
    if laid_out.shape is :needs_lengths { missing.add(:area(room)) }
    for leg, length in laid_out.lengths {
      if length is :missing { missing.add(:length(Spot { room, leg })) }
    }
  }

  for index, doorway in shown.layout.doorways {
    if doorway.depth is :missing { missing.add(:depth(index)) }
  }

  missing
}

// Says whether it's of one of these rooms, counting both sides of its doors.
fn Result.is_of(self, paced: Survey, rooms: [Size]) -> Bool {
  match self {
    :length(spot) => rooms.has(spot.room) or rooms.has((paced.behind(spot) else spot).room)
    :depth(_) => false
    :area(room) => rooms.has(room)
  }
}

fn Trial.worst(self) -> read Plan { @plans[@plans.size - 1] }

// Returns what's missing with the mistakes `made` and with all of them, but not with those `kept`.
fn Trial.lost(self, made: Int, kept: Int) -> Set<Result> {
  missing_from(@plans[made])
    .intersection(missing_from(@worst()))
    .difference(missing_from(@plans[kept]))
    .difference(missing_from(@plans[0]))
}

fn says_so(line: Str) -> Bool {
  line.ends_with(until_corrected) or line.ends_with(not_filled_in)
}

// Returns the largest distance in a line, in millimeters.
fn size_in(line: Str) -> Int {
  parts = line.split_text(" m ").list()
  parts[..parts.size - 1]
      .map(part => part.words().last() else "")
      .map(number => Survey.new(:m).ticks(number))
      .max()
    else 0
}

// Returns how many gaps were found to cost something.
fn check_gaps(trial: Trial) -> Int {
  (wrong, lines) = (trial.worst(), trial.worst().findings())
  gaps = trial.rooms.filter(room => wrong.layout.rooms[room].gap is not none)
  if trial.lost(trial.plans.size - 1, 0).any(result => not result.is_of(wrong.paced, gaps)) {
    expect lines.any(line => says_so(line.text))
  }

  var costly = 0
  for bit, room in trial.rooms {
    // It may cost something by itself, or only once other gaps have barred the other routes.
    is_costly = List.filled_by(trial.plans.size, made => made).any(made => {
      is_made(made, bit)
        and List
          .filled_by(trial.rooms.size, other => other)
          .all(other => not is_made(made, other) or gaps.has(trial.rooms[other]))
        and trial.lost(made, made - (1 << bit)).any(result => not result.is_of(wrong.paced, [room]))
    })

    is_blamed = lines.any(line => line.rooms == [room] and says_so(line.text))
    if is_costly { costly += 1 }
    if trial.rooms.size == 1 and not wrong.layout.rooms[room].lengths.has(:missing) {
      expect is_blamed == is_costly
    } else {
      expect is_blamed or not is_costly
    }
  }

  costly
}

// The first mistake is 50 cm, and the other 1 cm. Returns whether a door told of the first when it
// was the only one.
fn check_hiding(trial: Trial) -> Bool {
  alone = to_check(trial.plans[1].paced)
  size = alone
      .filter(line => line.starts_with("The door") and says_so(line))
      .map(line => size_in(line))
      .max()
    else 0

  // A gap that's only known to be at least its size could explain any door.
  is_open_ended = trial.worst().layout.rooms.any(room => room.gap?.is_exact == false)
  if size <= 20 or trial.lost(1, 0).is_empty() or is_open_ended { return false }
  expect trial.worst()
    .findings()
    .any(line => says_so(line.text) and size_in(line.text) >= size - 20)
  true
}

// Returns how many gaps cost something, and how many times a centimeter could have hidden more.
fn check_mistakes(seed: Int) -> (Int, Int) {
  var rng = random.new(seed)
  errors: List<List<Int>> = [[10], [500], [10, 13], [500, 10], [500, 10, 13]]
  chosen = errors[rng.below(errors.size)]
  trial = Trial.draw(edit rng, chosen) else return (0, 0)
  (check_gaps(trial), if chosen == [500, 10] and check_hiding(trial) { 1 } else { 0 })
}

test "a mistake that costs something says so, and a smaller one doesn't hide it" (seed: u32) {
  set_time_limit(120s)
  _ = check_mistakes(seed)
}

test "that's so in these homes, which often call for it" {
  set_time_limit(120s)
  counts = List.filled_by(3000, seed => check_mistakes(seed))
  expect counts.sum(((gaps, _)) => gaps) >= 100 and counts.sum(((_, hidings)) => hidings) >= 30
}

test "in these, a centimeter once kept the routes or the solver from finding half a meter" {
  var rng = random.new(each(2873, 8350, 11_961, 38_572, 70_765))
  expect check_hiding(Trial.draw(edit rng, [500, 10]) else panic("it has no shortest length"))
}
