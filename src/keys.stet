// What each key does.
import extra/tui { Event, Key }
import ./app { App, Page }
import ./drawing
import ./heading { Heading }
import ./report

const help: Str = embed "help.txt"

pub type Outcome = handled | ignored | quit

pub fn handle(edit app: App, event: Event) -> Outcome {
  if event is not :key(:char('c'), :plain) { app.offers_to_reopen = false }
  match event {
    :key(key, mods) if mods is :plain | :shift => {
      app.notice = none
      return press(edit app, key, is_shifted: mods.has_shift)
    }
    :paste(text) if app.question.takes_text() => for char in text.trim().chars {
      type_char(edit app, char)
    }
    else => return :ignored
  }

  :handled
}

table arrow(key: Key) -> Heading? {
  :up    => :north
  :right => :east
  :down  => :south
  :left  => :west
  else   => none
}

// A pasted line break becomes a space, so that two numbers can't run together.
fn type_char(edit app: App, char: Char) {
  app.typed.push_char(if char.is_unsafe_to_print() { ' ' } else { char })
}

fn press(edit app: App, key: Key, is_shifted: Bool) -> Outcome {
  match key {
    :enter => app.answer()
    :escape => app.cancel()
    :backspace => _ = app.typed.pop()
    _ if app.question is :next_length => return press_while_walking(edit app, key, is_shifted)
    _ if app.question is :slant_direction => app.choose_slant(arrow(key))
    _ if app.question is :side(door) => if arrow(key) is some(toward) {
      app.choose_side(door, toward)
    }
    _ if app.question is :other_side(_) => if key is :tab | :char(' ') { app.next_choice() }
    :char(char) => type_char(edit app, char)
    else => {}
  }

  :handled
}

fn press_while_walking(edit app: App, key: Key, is_shifted: Bool) -> Outcome {
  match key {
    // Once a length is begun, letters are part of it, as in 80cm. If any were dropped or taken as
    // commands, a slip such as 3,5 could be recorded as another length.
    :char(char) if not app.typed.is_empty() => type_char(edit app, char)
    _ if not app.typed.is_empty() =>
      app.refuse("Press Enter to record {app.typed}, or Esc to drop it.")
    :char('q') => return :quit
    :tab => app.next_room(is_forward: not is_shifted)
    else => command(edit app, key)
  }

  :handled
}

fn command(edit app: App, key: Key) {
  if arrow(key) is some(heading) { return app.turn(heading) }
  match key {
    :char('d') => app.toggle(:door)
    :char('w') => app.toggle(:window)
    :char('s') => app.begin_slant()
    :char('c') => app.close_room()
    :char('b') => app.step(is_forward: false)
    :char('f') => app.step(is_forward: true)
    :char('e') => app.ask_length()
    :char('x') | :delete => app.remove()
    :char('n') => app.ask_name()
    :char('g') => app.go()
    :char(' ') => app.next_door()
    :char('j') => app.toggle_join()
    :char('t') => app.ask_depth()
    :char('z') => app.is_zoomed = not app.is_zoomed
    :char('p') => app.page = Page.of(report.text(app.plan))
    :char('h') | :function(1) =>
      app.page = Page.of("{help}{drawing.legend}\n  {drawing.slant_legend}")
    :char('u') => app.undo()
    :char('r') => app.redo()

    // Any other character begins a length, so that a slip such as l.5 is refused as a whole.
    :char(char) => type_char(edit app, char)
    else => {}
  }
}
