// Moving between rooms.
part of app

pub fn App.next_room(edit self, is_forward: Bool) {
  count = @plan.paced.rooms.size
  @visit((@figure.room + if is_forward { 1 } else { count - 1 }) % count)
}

// Moves the figure on to the room's next door. Those that lead nowhere yet can be asked for first.
pub fn App.next_door(edit self, prefers_free: Bool = false) {
  (room, count) = (@figure.room, @room().legs.size)
  doors = List
    .filled_by(count, ahead => Spot { room, leg: (@figure.steps + ahead) % count })
    .filter(spot => @plan.paced.leg(spot).part is :door)
    .sorted_by(spot => prefers_free and not @plan.paced.is_free_door(spot))
  door = doors.first() else return @refuse("This room has no door yet. Press d before a length.")
  @stand(room, door.leg + 1)
}

// Returns the door that the figure has just walked past, if that's what's behind it.
pub fn App.door(self) -> Spot? {
  spot = try @figure.behind()
  if @plan.paced.leg(spot).part is :door { spot } else { none }
}

// Goes through the door that's behind the figure, or else walks up to one.
pub fn App.go(edit self) {
  door = @door() else return @next_door(prefers_free: true)
  if @plan.paced.behind(door) is some(other) { return @stand(other.room, other.leg + 1) }
  @question = if @room().outward(door.leg) is some(toward) {
    :depth_to_new_room(door, toward)
  } else {
    :side(door)
  }
}

pub fn App.choose_side(edit self, door: Spot, toward: Heading) {
  if not toward.is_parallel(@plan.paced.leg(door).heading) {
    @question = :depth_to_new_room(door, toward)
  }
}

// Returns the depth that Enter alone gives a new room's doorway.
pub fn App.usual_depth(self) -> Text? { (try @plan.paced.doorways.last()).depth }

fn App.start_room(edit self, door: Spot, toward: Heading) {
  depth = if @typed.is_blank() { @usual_depth() } else { @typed_length() }
  if not @change((edit paced) => paced.go_through(door, toward, depth)) { return }
  @cancel()
  @visit(@plan.paced.rooms.size - 1)
}

pub fn App.ask_depth(edit self) {
  if @door() is some(door) and @plan.paced.doorway_at(door) is some(doorway) {
    @question = :new_depth(doorway)
  } else {
    @refuse("Stand at a door that leads to another room first. Space goes to the next door.")
  }
}

// Takes back a room that has nothing in it but its entrance.
fn App.abandon_room(edit self, entrance: Spot) {
  door = @plan.paced.behind(entrance) else panic("an entrance is joined")
  if @change((edit paced) => paced.remove_room(entrance.room)) { @stand(door.room, door.leg + 1) }
}

// The doors that `from` could be joined to, nearest first.
pub data Choice { from: Spot, toward: Heading, doors: List<Spot>, chosen: Size = 0 }
  where chosen < doors.size

pub fn Choice.doorway(self) -> Doorway {
  Doorway { from: @from, to: @doors[@chosen], toward: @toward, depth: none }
}

// Offers to join the figure's door to one in another room, or parts it from the one that it has.
pub fn App.toggle_join(edit self) {
  door = @door() else return @refuse("Stand at a door first. Space goes to the next one.")
  if @plan.paced.doorway_at(door) is some(doorway) {
    if @change((edit paced) => paced.unjoin(doorway)) { @say("Those doors are no longer joined.") }
    return
  }

  toward =
    @room().outward(door.leg) else return @refuse("Finish this room before you join it to another.")
  doors = @plan.paced.doors_facing(door, toward).sorted_by(other => @distance(door, other))
  if doors.is_empty() {
    return @refuse("No other room has a free door that faces this one.")
  }

  @question = :other_side(Choice { from: door, toward, doors })
}

fn App.distance(self, one: Spot, other: Spot) -> Int {
  (from, to) = (@middle_of(one), @middle_of(other))
  (from.x - to.x).abs() + (from.y - to.y).abs()
}

fn App.middle_of(self, spot: Spot) -> Point {
  Rect.around(@plan.layout.rooms[spot.room].points[spot.leg..spot.leg + 2]).center()
}

pub fn App.next_choice(edit self) {
  if edit @question is :other_side(choice) {
    choice.chosen = (choice.chosen + 1) % choice.doors.size
  }
}

// While a door is being chosen, the figure is drawn there to point it out.
pub fn App.drawn_figure(self) -> Figure {
  :other_side(choice) = @question else return @figure
  door = choice.doorway().to
  Figure { room: door.room, steps: door.leg + 1, heading: choice.toward.opposite() }
}
