// What the screen shows: the drawing, the figure's room as a list, what to check, and a prompt.
import extra/term_ui as ui
import extra/tui { Frame, Key, Run, Style, display_width }
import ./app { App }
import ./drawing
import ./findings
import ./geometry { Rect }
import ./keys
import ./lengths { Length }
import ./prompts
import ./report
import ./sheet { Ink, Sheet }
import ./survey { Spot }
import ./wording

const list_columns = 27
const max_finding_rows = 4

// Color only repeats what the characters say, so nothing is lost without it.
table style_for(ink: Ink) -> Style {
  :wall or :measured => Style {}
  :active            => Style { bold: true }
  :selected          => Style { color: :green, bold: true }
  :door              => Style { color: :yellow }
  :window            => Style { color: :blue, bold: true }
  :inferred          => Style { color: :cyan, italic: true }
  :missing           => Style { color: :magenta }
  :name              => Style { bold: true }
  :trouble           => Style { color: :red }
  :figure            => Style { color: :green, bold: true, reverse: true }
}

const key_line = "arrows turn  d door  w window  s slant  c close  g go in  u undo  h help  q quit"
const sideways_columns = 20

pub fn show(edit app: App) {
  if app.page is none { show_walk(edit app) } else { show_page(edit app) }
}

fn show_page(edit app: App) {
  edit page = app.page else return
  ui.scroll_list(
    "page",
    page.lines.size,
    row => ui.label(page.lines[row], first_column: page.first_column),
  )
  ui.label("arrows scroll  Esc goes back", style: Style { reverse: true })
  if ui.is_pressed(:right) { page.first_column += sideways_columns }
  if ui.is_pressed(:left) {
    page.first_column = max(page.first_column - sideways_columns, 0)
  }

  for key in [Key.escape, :char('q'), :char('h'), :char('p')] {
    if ui.is_pressed(key) { app.page = none }
  }
}

fn show_walk(edit app: App) {
  ui.intercept_keys(event => {
    outcome = keys.handle(edit app, event)
    if outcome is :quit { ui.quit() }
    outcome is not :ignored
  })

  ui.row(height: :fill, () => {
    ui.canvas((edit frame) => draw_plan(edit frame, app))
    ui.panel(app.room().name, width: :fixed(list_columns), () => room_list(app))
  })

  finding_rows(app)
  if app.save_error is some(why) {
    ui.label("Not saved: {why}", style: Style { color: :red, reverse: true })
  }

  ui.canvas(height: :fixed(1), (edit frame) => draw_prompt(edit frame, app))
  if app.notice is some(notice) {
    ui.text(notice.text, style: Style { color: if notice.is_error { :red } else { :green } })
  } else {
    ui.text(prompts.advice(app), style: Style { dim: true })
  }

  ui.label(key_line, style: Style { reverse: true })
}

fn draw_plan(edit frame: Frame, app: App) {
  // The margin leaves space for the figure's arrow.
  (columns, rows) = (frame.columns - 4, frame.rows - 2)
  if columns < 2 or rows < 2 { return }
  figure = app.drawn_figure()
  extent = if app.is_zoomed {
    Rect.around(app.plan.layout.rooms[figure.room].points)
  } else {
    drawing.extent_of(app.plan)
  }

  scale = drawing.round_scale(
    app.plan.paced.units,
    sheet.scale_to_fit(extent, columns, rows),
    least_steps: 3,
  )
  var paper = Sheet.new(extent, scale, frame.columns, frame.rows)
  drawing.draw(edit paper, app.plan, figure)
  for row, cells in paper.cells {
    for column, cell in cells { frame.put(column, row, cell.text, style_for(cell.ink)) }
  }
}

fn room_list(app: App) {
  ui.label(report.area_or_reason(app.plan, app.figure.room))
  _ = ui.list("legs", app.room().legs.size + 1, app.figure.steps, steps => {
    if steps == 0 {
      ui.label("start")
    } else {
      leg_row(app, Spot { room: app.figure.room, leg: steps - 1 })
    }
  })

  if wording.gap_note(app.plan, app.figure.room) is some(note) {
    ui.text(note, style: Style { dim: true })
  }
}

fn leg_row(app: App, spot: Spot) {
  (leg, length) = (app.plan.paced.leg(spot), app.plan.layout.rooms[spot.room].lengths[spot.leg])
  beyond = if app.plan.paced.behind(spot) is some(other) {
    " {app.plan.name(other.room)}"
  } else {
    ""
  }

  length_row(app, "{leg.arrow()} {leg.part.name.pad_end(7)}", length, beyond)
  both = app.plan.layout.rooms[spot.room].reaches[spot.leg] else return
  for is_east_west in [true, false] {
    length_row(app, "  {leg.heading_in(is_east_west).name.pad_end(7)}", both.along(is_east_west))
  }
}

fn length_row(app: App, before: Str, length: Length, after: Str = "") {
  ui.styled_text(
    runs: [
      Run { text: before },
      Run { text: length.label(app.plan.paced.units), style: style_for(drawing.ink_for(length)) },
      Run { text: after },
    ],
    wraps: false,
  )
}

// Those that are about the figure's room come first.
fn finding_rows(app: App) {
  all = findings.find(app.plan).sorted_by(finding => not finding.rooms.has(app.figure.room))
  if all.is_empty() { return }
  ui.column(height: :at_most(max_finding_rows), () => {
    for finding in all.first_items(max_finding_rows + 1) {
      ui.text("! {wording.line(app.plan, finding)}", style: style_for(:trouble))
    }
  })
}

fn draw_prompt(edit frame: Frame, app: App) {
  // A long answer scrolls the line, so that its end stays in sight.
  question = "{prompts.question(app)} "
  frame.put(min(frame.columns - 1 - display_width(question + app.typed), 0), 0, question, Style {
    bold: true,
  })

  frame.append(app.typed, Style {})
  frame.cursor = frame.write_position()
}
