// Helpers that type into the view, with no terminal.
import extra/term_ui as ui
import ./app { App }
import ./survey { Survey }
import ./view

// Lets a test write the arrow keys as arrows, Enter as a semicolon and Esc as ⎋.
pub fn key_bytes(keys: Str) -> Text {
  keys
    .replace("↑", "\x1b[A")
    .replace("↓", "\x1b[B")
    .replace("→", "\x1b[C")
    .replace("←", "\x1b[D")
    .replace(";", "\r")
    .replace("⎋", "\x1b")
}

// Types the keys, and returns what's then on the screen.
pub fn press(edit state: App, keys: Str, size: (Int, Int) = (80, 24)) -> Text {
  var session = ui.Session.new(size)
  session.send_keys(key_bytes(keys), uses_alt: false)
  session.render((edit provider) => with ui.View = edit provider { view.show(edit state) }).text()
}

pub fn after(keys: Str) -> App {
  var state = App.new(Survey.new(:m))
  _ = press(edit state, keys)
  state
}

pub fn screen_after(keys: Str) -> Text {
  var state = App.new(Survey.new(:m))
  press(edit state, keys)
}

// A's door is in a corner, and its walk sets off up the side wall.
pub const up_from_door = "nHall;3;d0.8;1;↓1.5;←4.8;↑1.5;gg0.1;nA;↑3;"
