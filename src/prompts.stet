// The words at the foot of the screen: what's being asked, and how to answer.
import ./app { App }

pub fn question(app: App) -> Text {
  heading = app.figure.heading
  match app.question {
    :next_length => "{heading.arrow} Length of {app.part.name}, going {heading.name}:"
    :new_length(spot) => {
      leg = app.plan.paced.leg(spot)
      "New length of this {leg.part.name}, now {app.plan.paced.measurement(spot) else "?"}:"
    }
    :name => "New name for {app.room().name}:"
  }
}

pub fn advice(app: App) -> Text {
  match app.question {
    :next_length | :new_length(_) => how_to_type(app)
    :name => "Type it, and then Enter. Esc leaves it as it is."
  }
}

fn how_to_type(app: App) -> Text {
  units = app.plan.paced.units
  "Type it in {units.title}, like {units.example}, or ? if unknown. Then Enter."
}
