// Which mistakes keep a length or an area from being worked out.
part of routes

pub type Obstacle =
  | gap(room: Size)
  | two_widths(doorway: Size)
  | disagreement(doorway: Size)
  // Nothing here has checked that it lines up, since it's on a route that's wanted but isn't sound,
  // or its own missing length was left open.
  | unchecked(doorway: Size)

// Returns what holds things up in the direction of these routes. `other_way` has the other
// direction's.
pub fn Routes.obstacles(self, paced: Survey, other_way: Routes) -> Set<Obstacle> {
  var obstacles = Set.of(@doubts.costly.map(doorway => Obstacle.disagreement(doorway)))
  for index, span in @axis.spans {
    if span.doorway is some(doorway) and @doubts.groups.has(@axis.span_groups[index]) {
      obstacles.add(:unchecked(doorway))
    }
  }

  if @axis.ties.all(tie => @doubts.keeps(@axis, tie)) { return obstacles }

  (detours, other_detours) = (Detours.of(self), Detours.of(other_way))
  depths = @axis.spans.filter(span => span.blank is :depth(_) and not @lengths.has(span.blank))
  obstacles.extend(@obstacles_between(detours, depths.map(span => (span.low, span.high)), none))
  for room in 0..paced.rooms.size {
    var wanted = @missing_legs(paced, room)

    // A side is only wanted for the room's area, which needs all of the others too.
    sides = @missing_sides(paced, room)
    if detours.reach_all(sides) and other_detours.reach_all(other_way.missing_sides(paced, room)) {
      wanted.append(sides)
    }

    obstacles.extend(@obstacles_between(detours, wanted, own: room))
  }

  for doorway in spoiling_doorways(paced, other_way, @axis) {
    obstacles.add(:disagreement(doorway))
  }

  obstacles
}

// Returns the lines at the ends of each of a room's lengths that's neither typed nor filled in.
fn Routes.missing_legs(self, paced: Survey, room: Size) -> List<(Size, Size)> {
  List
    .filled_by(paced.rooms[room].legs.size, leg => Spot { room, leg })
    .filter(spot => {
      paced.stride(spot, @axis.is_east_west).ticks is none
        and not @lengths.has(:leg(spot))
        and not @lengths.has(:leg(paced.behind(spot) else spot))
    })
    .map(spot => (@axis.walks[room][spot.leg], @axis.walks[room][spot.leg + 1]))
}

// Returns the same for each side of a finished room, from one corner to the next.
fn Routes.missing_sides(self, paced: Survey, room: Size) -> List<(Size, Size)> {
  if not paced.rooms[room].is_finished { return [] }
  (corners, walk) = (paced.rooms[room].corners(), @axis.walks[room])
  List
    .filled_by(corners.size, at => (corners[at], corners[(at + 1) % corners.size]))
    .filter(((from, to)) => @distance(room, from, to) is none)
    .map(((from, to)) => (walk[from], walk[to]))
}

// Returns all that's wrong on the routes between these pairs of lines, however many corrections a
// route needs. If they're a room's own lengths, its own gap isn't counted.
fn Routes.obstacles_between(
  self,
  detours: Detours,
  pairs: [(Size, Size)],
  own: Size?,
) -> List<Obstacle> {
  apart = pairs.filter(((low, high)) => detours.bodies[low] != detours.bodies[high])
  if apart.is_empty() { return [] }
  sound = detours.only(tie => faults_of(@axis, tie, own).is_empty())
  apart.flat_map(((low, high)) => {
    // Correcting a gap would only add one more route to those that disagree about a length.
    nearest = sound.between(low, high)
    (if nearest.is_empty() { detours.between(low, high) } else { nearest }).flat_map(tie => {
      blamed: Obstacle = if @axis.is_sound(tie) {
        :disagreement(tie.doorway)
      } else {
        :unchecked(tie.doorway)
      }

      faults_of(@axis, tie, own) + [blamed]
    })
  })
}

// Returns why a tie isn't sound, apart from the gap of the room `own`.
fn faults_of(along: Axis, tie: Tie, own: Size?) -> List<Obstacle> {
  var faults = List<Obstacle>()
  if along.uneven_doorways.has(tie.doorway) { faults.push(:two_widths(tie.doorway)) }
  for room in [along.lines[tie.from].room, along.lines[tie.to].room] {
    if along.open_rooms.has(room) and own != room { faults.push(:gap(room)) }
  }

  faults
}

// Ties that were left out, which would give routes between bodies once they were corrected.
type Detours {
  // The body that each line is in.
  bodies: List<Size>,
  ties: List<Tie>,
  links: Network,
}

fn Detours.new(take bodies: List<Size>, take ties: List<Tie>) -> Detours {
  links = Network.of(bodies.size, ties.map(tie => (bodies[tie.from], bodies[tie.to])))
  Detours { bodies, ties, links }
}

fn Detours.of(found: Routes) -> Detours {
  left_out = found.axis.ties.filter(tie => not found.doubts.keeps(found.axis, tie))
  Detours.new(found.settled.marks.map(mark => mark.anchor), left_out)
}

fn Detours.only(self, keeps: fn(Tie) -> Bool) -> Detours {
  Detours.new(@bodies, @ties.filter(tie => keeps(tie)))
}

// Returns the ties on the routes from one line to another.
fn Detours.between(self, low: Size, high: Size) -> List<Tie> {
  @links.between(@bodies[low], @bodies[high]).map(link => @ties[link])
}

// Says whether the distance between each pair of lines would follow once everything was corrected.
fn Detours.reach_all(self, pairs: [(Size, Size)]) -> Bool {
  pairs.all(((low, high)) => @bodies[low] == @bodies[high] or not @between(low, high).is_empty())
}
