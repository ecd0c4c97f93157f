// The state of the interface, and what the user can do to it. This module knows nothing about keys
// or the screen.
part doors, slanting

import ./drawing { Figure }
import ./geometry { Point, Rect }
import ./heading { Heading }
import ./plan { Plan }
import ./survey { Doorway, Leg, Part, Room, Slant, Spot, Survey }
import ./units

pub data Notice { text: Text, is_error: Bool = false }

// What the prompt is asking for.
pub type Question =
  | next_length
  | new_length(Spot)
  // Which of the figure's two sides a slant goes toward.
  | slant_direction
  | slant(Draft)
  | name
  // Which way a door leads, when its room isn't finished enough to show that.
  | side(Spot)
  | depth_to_new_room(Spot, Heading)
  // Which door is the other side of the one that the figure is at.
  | other_side(Choice)
  | depth_of_join(Doorway)
  | new_depth(doorway: Size)

// Says whether the answer is typed, and not picked with a key.
pub fn Question.takes_text(self) -> Bool {
  self is not :slant_direction | :side(_) | :other_side(_)
}

// Text that's shown in place of the walk, and how many columns it's scrolled sideways.
pub data Page { lines: Frozen<List<Text>>, first_column: Size = 0 }

pub fn Page.of(text: Str) -> Page {
  Page { lines: Frozen.of(text.lines().map(line => copy line)) }
}

data Version { paced: Survey, figure: Figure }

pub type App {
  pub readonly plan: Frozen<Plan>,
  pub readonly figure: Figure = Figure {},
  // What the next length is the length of.
  pub readonly part: Part = :wall,
  pub readonly question: Question = :next_length,
  pub typed: Text = "",
  pub is_zoomed: Bool = false,
  pub page: Page? = none,
  pub notice: Notice? = none,
  // The last key tried to close a room that's already finished, so the same key again reopens it.
  pub offers_to_reopen: Bool = false,
  // Why the last save failed, if it did.
  pub save_error: Text? = none,
  past: List<Frozen<Version>> = [],
  undone: List<Frozen<Version>> = [],
}

// The figure starts where the walk left off.
pub fn App.new(take paced: Survey) -> App {
  var app = App { plan: Frozen.of(Plan.of(paced)) }
  app.visit(app.plan.paced.rooms.size - 1)
  app
}

pub fn App.room(self) -> read Room { @plan.paced.rooms[@figure.room] }

fn App.say(edit self, take text: Text) { @notice = Notice { text } }

pub fn App.refuse(edit self, take text: Text) { @notice = Notice { text, is_error: true } }

fn App.visit(edit self, room: Size) { @stand(room, @plan.paced.rooms[room].legs.size) }

// Stands the figure after that many legs, facing the way that it came.
fn App.stand(edit self, room: Size, steps: Size) {
  legs = @plan.paced.rooms[room].legs
  heading = if legs.is_empty() { @figure.heading } else { legs[max(steps - 1, 0)].heading }
  @figure = Figure { room, steps, heading }
}

// Every change to the survey goes through here. If it's refused, nothing changes and this says why.
fn App.change(edit self, apply: fn(edit Survey) fails survey.Refusal | units.BadLength) -> Bool {
  var paced = copy @plan.paced
  apply(edit paced) catch e {
    @refuse(match e {
      survey.Refusal(refusal) => refusal.message
      units.BadLength(bad) => "{bad.message} Try one like {paced.units.example}."
    })

    return false
  }

  if paced != @plan.paced {
    @past.push(@version())
    @undone.clear()
    @plan = Frozen.of(Plan.of(paced))
  }

  true
}

fn App.version(self) -> Frozen<Version> {
  Frozen.of(Version { paced: @plan.paced, figure: @figure })
}

fn App.restore(edit self, version: Version) {
  (@plan, @figure) = (Frozen.of(Plan.of(version.paced)), version.figure)
}

pub fn App.undo(edit self) {
  version = @past.pop() else return @refuse("There's nothing to undo.")
  @undone.push(@version())
  @restore(version.value)
}

pub fn App.redo(edit self) {
  version = @undone.pop() else return @refuse("There's nothing to redo.")
  @past.push(@version())
  @restore(version.value)
}

// Moves the figure along the legs that are already there. A finished room's walk goes round.
pub fn App.step(edit self, is_forward: Bool) {
  (first, last) = (if @figure.room == 0 { 0 } else { 1 }, @room().legs.size)
  steps = @figure.steps + if is_forward { 1 } else { -1 }
  if first <= steps <= last {
    @stand(@figure.room, steps)
  } else if @room().is_finished {
    @stand(@figure.room, if is_forward { 1 } else { last })
  }
}

pub fn App.turn(edit self, heading: Heading) {
  // After a slant, the opposite heading is only a sharp corner.
  if @figure.behind() is some(spot)
      and @plan.paced.leg(spot).heading == heading.opposite()
      and @plan.paced.leg(spot).slant is none {
    if not spot.is_entrance() or not @plan.paced.can_turn_around(spot.room) {
      return @refuse("That's back the way you came.")
    }

    _ = @change((edit paced) => paced.turn_around(spot.room))
    if not @plan.paced.is_bare(spot.room) { @say("This door now runs {heading.name}.") }
  }

  @figure.heading = heading
}

// Chooses a door or a window for the next length, or goes back to a wall if it was chosen already.
pub fn App.toggle(edit self, part: Part) { @part = toggled(@part, part) }

fn toggled(chosen: Part, part: Part) -> Part {
  if chosen == part { :wall } else { part }
}

// Splits what's been typed into the next length, and what that's the length of. A d or a w at the
// end chooses a door or a window, as in 0.8d. One that's anywhere else stays, so that 3d5 is
// refused.
pub fn App.next_leg(self) -> (Text, Part) {
  var length: Str = @typed, part = @part
  while length.last_bytes(1) is "d" | "w" | " " { length = length[..length.size - 1] }
  for letter in @typed[length.size..].chars {
    if letter != ' ' {
      part = toggled(part, if letter == 'd' { :door } else { :window })
    }
  }

  (length, part)
}

pub fn App.cancel(edit self) { (@typed, @part, @question) = ("", :wall, :next_length) }

// Takes what's been typed as the answer to the question.
pub fn App.answer(edit self) {
  match @question {
    :next_length => @walk()
    :new_length(spot) => {
      length = @typed_length()
      if @typed.is_blank() or @change((edit paced) => paced.set_length(spot, length)) { @cancel() }
    }
    :slant_direction => @choose_slant(none)
    :slant(draft) => @answer_slant(draft)
    :name => {
      (room, name) = (@figure.room, copy @typed.trim())
      if name.is_empty() or @change((edit paced) => paced.rename(room, name)) { @cancel() }
    }
    :side(_) => {}
    :depth_to_new_room(door, toward) => @start_room(door, toward)
    :other_side(choice) => @question = :depth_of_join(choice.doorway())
    :depth_of_join(doorway) => {
      depth = if @typed.is_blank() { none } else { @typed_length() }
      joined = Doorway { ..doorway, depth }
      if @change((edit paced) => paced.join(joined)) { @cancel() }
    }
    :new_depth(doorway) => {
      depth = @typed_length()
      if @typed.is_blank() or @change((edit paced) => paced.set_depth(doorway, depth)) { @cancel() }
    }
  }
}

pub fn App.ask_name(edit self) { @question = :name }

const nothing_behind = "There's nothing behind you. Step forward with f."

pub fn App.ask_length(edit self) {
  spot = @figure.behind() else return @refuse(nothing_behind)
  leg = @plan.paced.leg(spot)
  @question = if leg.slant is some(slant) {
    :slant(Draft { heading: leg.heading, part: leg.part, length: leg.length, slant, edited: spot })
  } else {
    :new_length(spot)
  }
}

// Removes the leg that's behind the figure.
pub fn App.remove(edit self) {
  spot = @figure.behind() else return @refuse(nothing_behind)
  if @plan.paced.is_bare(spot.room) { return @abandon_room(spot) }
  if @change((edit paced) => paced.remove(spot)) { @stand(spot.room, spot.leg) }
}

// Returns what's been typed as a length, which is none for a question mark.
fn App.typed_length(self) -> Text? { as_length(@typed) }

fn as_length(typed: Str) -> Text? {
  if typed.trim() == "?" { none } else { typed.trim() }
}

const type_a_length = "Type a length first, or ? if you can't measure it."

fn App.walk(edit self) {
  (typed, part) = @next_leg()
  if typed.is_blank() { return @refuse(type_a_length) }
  @add_leg(Leg { heading: @figure.heading, part, length: as_length(typed) })
}

fn App.add_leg(edit self, leg: Leg) {
  spot = Spot { room: @figure.room, leg: @figure.steps }
  if not @change((edit paced) => paced.insert(spot, leg)) { return }
  @figure.steps += 1
  @cancel()

  // This is part of the same change, so one undo takes back both.
  if not @room().is_finished and @is_back_at_start() {
    var paced = copy @plan.paced
    paced.set_finished(spot.room, true) catch _ { panic("a walk that's back has a corner") }
    @plan = Frozen.of(Plan.of(paced))
    @say("You're back at the start, so {@room().name} is finished.")
  }
}

fn App.is_back_at_start(self) -> Bool {
  walked = @plan.layout.rooms[@figure.room]
  @room().can_finish()
    and walked.points.first() == walked.points.last()
    and not walked.numbers().has(:missing)
}

pub fn App.close_room(edit self) {
  if @room().is_finished { return @offer_or_reopen() }
  room = @figure.room
  if not @change((edit paced) => paced.set_finished(room, true)) { return }

  lengths = @plan.layout.rooms[room].numbers()
  if lengths.has(:missing) {
    @say("The lengths marked ? don't follow from the others. Step to one with b, and press e.")
  } else if lengths.any(length => length is :inferred(_)) {
    @say("The lengths in (parentheses) were worked out from the others.")
  }
}

// An exact walk closes itself, so a user who closes every room may not mean to reopen this one.
fn App.offer_or_reopen(edit self) {
  room = @figure.room
  if not @offers_to_reopen {
    @say("{@room().name} is already finished. Press c again to reopen it.")
  } else if @change((edit paced) => paced.set_finished(room, false)) {
    @say("{@room().name} is open again.")
  }

  @offers_to_reopen = not @offers_to_reopen
}
