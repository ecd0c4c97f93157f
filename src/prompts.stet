// The words at the foot of the screen: what's being asked, and how to answer.
import ./app { App, Draft }
import ./report

pub fn question(app: App) -> Text {
  heading = app.figure.heading
  match app.question {
    :next_length => {
      is_at_end = app.figure.steps == app.room().legs.size and not app.room().is_finished
      (_, part) = app.next_leg()
      what = if is_at_end { part.name } else { "a {part.name} to insert here" }
      "{heading.arrow} Length of {what}, going {heading.name}:"
    }
    :new_length(spot) => {
      leg = app.plan.paced.leg(spot)
      "New length of this {leg.part.name}, now {app.plan.paced.measurement(spot) else "?"}:"
    }
    :slant_direction => "{heading.arrow} Which way does this {app.part.name} slant, {heading.left().arrow} or {heading.right().arrow}?"
    :slant(draft) => slant_question(draft)
    :name => "New name for {app.room().name}:"
    :side(door) => {
      along = app.plan.paced.leg(door).heading
      "Which way does this door lead, {along.left().arrow} or {along.right().arrow}?"
    }
    :depth_to_new_room(_, _) =>
      "Thickness of the wall at this door (Enter for {app.usual_depth() else "?"}):"
    :other_side(choice) => {
      name = app.plan.name(choice.doorway().to.room)
      "Join it to this door in {name} ({choice.chosen + 1} of {choice.doors.size})?"
    }
    :depth_of_join(_) => "Thickness of the wall at this door (Enter to work it out):"
    :new_depth(doorway) =>
      "New thickness of this wall, now {app.plan.paced.doorways[doorway].depth else "?"}:"
  }
}

fn slant_question(draft: Draft) -> Text {
  leg = draft.leg()
  what = match draft.asked {
    :length => "Length along this {leg.direction()} {leg.part.name}"
    :ahead => "Its reach {leg.heading.name}, or how far it goes that way"
    :aside => "Its reach {draft.slant.toward.name}, or how far it goes that way"
  }

  kept = if draft.edited is none { "" } else { " (Enter for {draft.number() else "?"})" }
  "{leg.arrow()} {what}{kept}:"
}

pub fn advice(app: App) -> Text {
  match app.question {
    :next_length => next_step(app)
    :new_length(_) | :slant(_) | :depth_to_new_room(_, _) | :depth_of_join(_) | :new_depth(_) =>
      how_to_type(app)
    :other_side(_) => "Enter joins them, Tab shows the next door, and Esc goes back."
    :slant_direction => "Press that arrow, or Esc to drop the slant."
    :side(_) => "Press that arrow, or Esc to stay in this room."
    :name => "Type it, and then Enter. Esc leaves it as it is."
  }
}

fn next_step(app: App) -> Text {
  if not app.typed.is_empty() or app.part is not :wall { return how_to_type(app) }
  if app.plan.paced.is_bare(app.figure.room) {
    return "You're in a new room. Follow its wall either way, and name it with n."
  }

  if app.door() is some(door) {
    if app.plan.paced.is_free_door(door) {
      return "Press g to start the room behind this door, or j if it's already drawn."
    }

    return "This door leads {report.door_note(app.plan, door)}. Press g to go through."
  }

  if app.room().is_finished {
    "Press g to walk up to a door, or Tab for another room."
  } else {
    how_to_type(app)
  }
}

fn how_to_type(app: App) -> Text {
  units = app.plan.paced.units
  "Type it in {units.title}, like {units.example}, or ? if unknown. Then Enter."
}
