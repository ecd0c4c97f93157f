// Decides which mistakes cost a length. A mistake *costs a length* if one stays missing until it's
// corrected, even if others have to be corrected too. A side that a room needs for its area counts
// as a length, and so does the area of a room that would otherwise be spared.
//
// Each direction has two steps. The routes name the *suspects*, which are the places where a
// mistake would cost a length. The rooms' gaps and the doors' misses then show which of them are
// out.
import ./axis { Axis, Tie }
import ./closing { Gap }
import ./directions { Both }
import ./network { Network }
import ./placing { Placement }
import ./routes { Routes }
import ./survey { Spot, Survey }

pub type Mistake =
  | gap(room: Size)
  // One or more of its slants disagree with their reaches.
  | slants(room: Size)
  | two_widths(doorway: Size)
  // Its two sides don't line up.
  | misalignment(doorway: Size)

// Returns the mistakes that cost a length. `gaps` has each room's.
pub fn find_costly(
  paced: Survey,
  found: Both<Routes>,
  placed: Placement,
  gaps: [Gap?],
) -> Set<Mistake> {
  var costly = Set<Mistake>()
  for is_east_west in [true, false] {
    suspects = Suspects.of(paced, found, is_east_west)
    evidence = Evidence { paced, along: found.along(is_east_west).axis, placed, gaps }
    costly.extend(suspects.mistakes.keys().filter(mistake => evidence.shows(mistake)))
    for doorway in 0..paced.doorways.size {
      if not costly.has(:misalignment(doorway)) and evidence.shares_cost(doorway, suspects) {
        costly.add(:misalignment(doorway))
      }
    }
  }

  costly
}

// How far out everything is in one direction.
type Evidence { paced: read Survey, along: read Axis, placed: read Placement, gaps: [Gap?] }

// Says whether this mistake was made in that direction.
fn Evidence.shows(self, mistake: Mistake) -> Bool {
  match mistake {
    :gap(room) => @gaps[room] is some(gap) and gap.along(@along.is_east_west) != 0
    :slants(room) => @along.barred.has(room)
    :two_widths(doorway) => @along.uneven_doorways.has(doorway)
    :misalignment(doorway) =>
      @placed.door_misses(doorway, @along.is_east_west).any(miss => miss.ticks != 0)
  }
}

// The routes can overlook a door whose ring isn't sound, or has lengths that another mistake has
// left open. If it's further out than the gaps explain, it shares the cost of what its rings have
// lost.
fn Evidence.shares_cost(self, doorway: Size, suspects: Suspects) -> Bool {
  if not @shows(:misalignment(doorway)) { return false }
  links = @paced.doorways.map(other => (other.from.room, other.to.room))
  rings = Network.of(@paced.rooms.size, links).blocks_with([doorway]).join([])
  slack = @slack_among(rings) else return false
  @placed.door_misses(doorway, @along.is_east_west)
      .any(miss => miss.ticks.abs() > slack and (slack > 0 or not miss.is_measured))
    and rings.any(
      other => suspects.unchecked.has(other) or suspects.mistakes.has(:misalignment(other))
    )
}

// Returns the most that a door could be put out by the two widths of these doorways and the gaps of
// their rooms, unless one of those could be any size.
fn Evidence.slack_among(self, doorways: [Size]) -> Int? {
  var slack = 0, passed = Set<Size>()
  for index in doorways {
    passed.extend([@paced.doorways[index].from.room, @paced.doorways[index].to.room])
    if @shows(:two_widths(index)) and @paced.two_widths(index) is some(widths) {
      slack += widths.apart
    }
  }

  for room in passed {
    if @shows(:slants(room)) { return none }
    gap = @gaps[room] else continue
    if @shows(:gap(room)) and not gap.is_exact { return none }
    slack += gap.along(@along.is_east_west).abs()
  }

  slack
}

type Suspects {
  mistakes: Set<Mistake> = Set(),
  // The doorways that the routes couldn't check, since they're on a route that's wanted but isn't
  // sound, or their own missing length was left open.
  unchecked: Set<Size> = Set(),
}

fn Suspects.of(paced: Survey, both_ways: Both<Routes>, is_east_west: Bool) -> Suspects {
  (found, other_way) = (both_ways.along(is_east_west), both_ways.along(not is_east_west))
  var suspects = Suspects { unchecked: found.doorways_left_open() }
  for doorway in found.disputing_doorways() { suspects.mistakes.add(:misalignment(doorway)) }
  if found.left_out_ties().is_empty() { return suspects }

  (detours, other_detours) = (Detours.of(found), Detours.of(other_way))
  suspects.add_between(found.axis, detours, missing_depths(found), own: none)
  for room in 0..paced.rooms.size {
    var wanted = missing_legs(paced, found, room)

    // A side is only wanted for the room's area, which needs all of the others too.
    sides = missing_sides(paced, found, room)
    if detours.reach_all(sides) and other_detours.reach_all(missing_sides(paced, other_way, room)) {
      wanted.append(sides)
    }

    suspects.add_between(found.axis, detours, wanted, own: room)
  }

  for doorway in routes.spoiling_doorways(paced, other_way, found.axis) {
    suspects.mistakes.add(:misalignment(doorway))
  }

  suspects
}

// Adds all that may be wrong on the routes between these pairs of lines, however many corrections a
// route needs. If they're a room's own lengths, that room isn't suspected.
fn Suspects.add_between(
  edit self,
  along: Axis,
  detours: Detours,
  pairs: [(Size, Size)],
  own: Size?,
) {
  apart = pairs.filter(((low, high)) => detours.bodies[low] != detours.bodies[high])
  if apart.is_empty() { return }
  sound = detours.only(tie => why_unsound(along, tie, own).is_empty())
  for (low, high) in apart {
    // Correcting a gap would only add one more route to those that disagree about a length.
    var ties = sound.between(low, high)
    if ties.is_empty() { ties = detours.between(low, high) }
    for tie in ties {
      @mistakes.extend(why_unsound(along, tie, own))
      if along.is_sound(tie) {
        @mistakes.add(:misalignment(tie.doorway))
      } else {
        @unchecked.add(tie.doorway)
      }
    }
  }
}

// Returns what may keep a tie from being sound, apart from the room `own`.
fn why_unsound(along: Axis, tie: Tie, own: Size?) -> List<Mistake> {
  var mistakes = List<Mistake>()
  if along.uneven_doorways.has(tie.doorway) { mistakes.push(:two_widths(tie.doorway)) }
  for room in [along.lines[tie.from].room, along.lines[tie.to].room] {
    if along.open_rooms.has(room) and own != room { mistakes.extend([:gap(room), :slants(room)]) }
  }

  mistakes
}

// Returns the lines on the two sides of each wall whose thickness is neither typed nor filled in.
fn missing_depths(found: Routes) -> List<(Size, Size)> {
  found.axis.spans
    .filter(span => span.blank is :depth(_) and not found.lengths.has(span.blank))
    .map(span => (span.low, span.high))
}

// Returns the lines at the ends of each of a room's lengths that's neither typed nor filled in.
fn missing_legs(paced: Survey, found: Routes, room: Size) -> List<(Size, Size)> {
  List
    .filled_by(paced.rooms[room].legs.size, leg => Spot { room, leg })
    .filter(spot => {
      paced.stride(spot, found.axis.is_east_west).ticks is none
        and not found.lengths.has(:leg(spot))
        and not found.lengths.has(:leg(paced.behind(spot) else spot))
    })
    .map(spot => (found.axis.walks[room][spot.leg], found.axis.walks[room][spot.leg + 1]))
}

// Returns the same for each side of a finished room, from one corner to the next.
fn missing_sides(paced: Survey, found: Routes, room: Size) -> List<(Size, Size)> {
  if not paced.rooms[room].is_finished { return [] }
  (corners, walk) = (paced.rooms[room].corners(), found.axis.walks[room])
  List
    .filled_by(corners.size, at => (corners[at], corners[(at + 1) % corners.size]))
    .filter(((from, to)) => found.distance(room, from, to) is none)
    .map(((from, to)) => (walk[from], walk[to]))
}

// Ties that were left out, which would give routes between bodies once they were corrected.
type Detours {
  // The body that each line is in.
  bodies: List<Size>,
  ties: List<Tie>,
  links: Network,
}

fn Detours.new(take bodies: List<Size>, take ties: List<Tie>) -> Detours {
  links = Network.of(bodies.size, ties.map(tie => (bodies[tie.from], bodies[tie.to])))
  Detours { bodies, ties, links }
}

fn Detours.of(found: Routes) -> Detours { Detours.new(found.bodies(), found.left_out_ties()) }

fn Detours.only(self, keeps: fn(Tie) -> Bool) -> Detours {
  Detours.new(@bodies, @ties.filter(tie => keeps(tie)))
}

// Returns the ties on the routes from one line to another.
fn Detours.between(self, low: Size, high: Size) -> List<Tie> {
  @links.between(@bodies[low], @bodies[high]).map(link => @ties[link])
}

// Says whether the distance between each pair of lines would follow once everything was corrected.
fn Detours.reach_all(self, pairs: [(Size, Size)]) -> Bool {
  pairs.all(((low, high)) => @bodies[low] == @bodies[high] or not @between(low, high).is_empty())
}
