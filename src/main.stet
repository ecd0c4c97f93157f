// pace FOLDER
//
// Draws a floor plan from a walk along its walls, and keeps it in FOLDER.
import cli
import io
import screen_io { ScreenIo }
import terminal
import extra/term_ui as ui
import ./app { App }
import ./folder { Unusable }
import ./survey { Survey }
import ./units { Units }
import ./view

// Nothing is saved until the folder is locked and its survey has been read, and there's no other
// way to change a file.
claim before folder.save(_, _, _) { folder.reserve returned _ and folder.load returned _ }
claim never uses files except [files.read, folder.reserve, folder.save]

// Draws a floor plan as you walk a figure along its walls, and saves it as FOLDER/plan.txt.
data Options {
  folder: cli.File,
  units: Units?,  // what a new plan's lengths are typed in, which is meters if left out
}

Options is cli.Cli { folder as "FOLDER", units as "--units" }

// How long the program has to finish after a signal such as SIGTERM.
const time_to_stop = 5s
const save_interval = 250ms

// `saved` is the survey that both files were last written from. It starts as none, so that a
// plan.txt which was left behind by a crash is brought up to date.
type State { app: App, ours: List<Survey>, saved: Survey? = none }

fn State.is_saved(self) -> Bool { @saved is some(paced) and paced == @app.plan.paced }

fn State.save(edit self, path: Path) {
  folder.save(path, @app.plan, edit @ours)
  (@saved, @app.save_error) = (@app.plan.paced, none)
}

// Something else may have changed or removed what was saved, even if there's nothing new to save.
fn State.save_on_leaving(edit self, path: Path) {
  if not (@is_saved() and folder.has_both_files(path, @ours)) { @save(path) }
}

// The walk goes on after a failure, and the save is tried again.
fn autosave(edit state: State, path: Path) {
  if not state.is_saved() and ui.every("save", save_interval) {
    state.save(path) catch e { (state.saved, state.app.save_error) = (none, "{e.message}") }
  }
}

fn run_on_screen(edit state: State, path: Path) -> ui.Ending {
  options = ui.Options { uses_mouse: false, uses_alt: false }
  (ending, received) = terminal.full_screen(time_to_stop, screen => with ScreenIo = screen.io() {
    ui.run(edit state, options, (edit draft, edit provider) => with ui.View = edit provider {
      view.show(edit draft.app)
      autosave(edit draft, path)
    })
  })

  // If a signal stopped the program, it exits by that signal once main has returned.
  if received is some(signal) { Signals.exit_with_signal(signal) }
  ending
}

fn run(path: Path, units: Units?) -> ui.Ending {
  // However the walk ends, survey.json is looked at again before anyone is told that it's saved.
  claim after run_on_screen(_, _) returned _ { folder.read_own_survey called }

  _lock = folder.reserve(path)
  paced = folder.load(path, units)
  var state = State { app: App.new(paced), ours: folder.loaded_from(paced) }
  ending = run_on_screen(edit state, path) catch e {
    fail Unusable { message: "can't use the terminal: {e}" }
  }

  state.save_on_leaving(path) catch e {
    Console.print(state.app.plan.paced.to_json())
    fail Unusable { message: "can't save, so copy the text above into a survey.json: {e.message}" }
  }

  ending
}

fn main() -> u8 {
  options = cli.read<Options>("pace") catch e { return cli.report(e) }
  path = options.folder.path()
  ending = run(path, options.units) catch e { return io.report(1, "pace: {e.message}") }
  if ending is :interrupted { return 130 }  // As a shell reports Ctrl-C.
  Console.print("The plan is saved as plan.txt in {path.display()}")
  0
}
