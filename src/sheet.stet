// A grid of characters that shows part of the house to scale. It knows lines and labels, but not
// rooms. A character is about twice as tall as it's wide, so a row covers two columns' distance.
import extra/tui { display_width }
import ./geometry { Point, Rect }
import ./heading { Heading }

// What a character stands for, so that a screen can color it.
pub type Ink =
  | wall
  | active
  | selected
  | door
  | window
  | measured
  | inferred
  | missing
  | name
  | trouble
  | figure

// A label is kept whole in its first cell, and its other cells have empty text. `joins` has a bit
// for each heading in which a line leaves the cell.
pub data Cell { text: Text = " ", ink: Ink = :wall, joins: u8 = 0, is_taken: Bool = false }

pub data Square { column: Int, row: Int }

pub type Sheet {
  pub readonly ticks_per_column: Int,
  pub readonly cells: List<List<Cell>>,
  columns: Int,
  // The point that's in the middle of the top left cell.
  origin: Point,
}

// Indexed by a cell's `joins`.
const line_glyphs: List<Text> = [
  " ", "╵", "╶", "└", "╷", "│", "┌", "├", "╴", "┘", "─", "┴", "┐", "┤", "┬", "┼",
]

// Returns the columns and rows that an extent covers.
pub fn size_of(extent: Rect, ticks_per_column: Int) -> (Int, Int) {
  (
    extent.width().ceil_div(ticks_per_column) + 1,
    extent.height().ceil_div(2 * ticks_per_column) + 1,
  )
}

// Returns the fewest ticks for each column at which an extent fits in that many columns and rows.
pub fn scale_to_fit(extent: Rect, columns: Int, rows: Int) -> Int {
  require columns >= 2 and rows >= 2

  max(extent.width().ceil_div(columns - 1), extent.height().ceil_div(2 * (rows - 1)))
}

// Makes a blank sheet with the extent in its middle.
pub fn Sheet.new(extent: Rect, ticks_per_column: Int, columns: Size, rows: Size) -> Sheet {
  (used_columns, used_rows) = size_of(extent, ticks_per_column)
  origin = Point {
    x: extent.left - (columns - used_columns) / 2 * ticks_per_column,
    y: extent.top - (rows - used_rows) / 2 * 2 * ticks_per_column,
  }

  Sheet {
    ticks_per_column,
    cells: List.filled(rows, List.filled(columns, Cell {})),
    columns,
    origin,
  }
}

pub fn Sheet.square(self, point: Point) -> Square {
  Square {
    column: (point.x - @origin.x + @ticks_per_column / 2).floor_div(@ticks_per_column),
    row: (point.y - @origin.y + @ticks_per_column).floor_div(2 * @ticks_per_column),
  }
}

// Returns how far south the middle of a row is.
pub fn Sheet.level_of(self, row: Int) -> Int { @origin.y + row * 2 * @ticks_per_column }

pub fn Square.moved(self, heading: Heading) -> Square {
  Square { column: @column + heading.dx, row: @row + heading.dy }
}

fn Sheet.has(self, square: Square) -> Bool {
  0 <= square.column < @columns and 0 <= square.row < @cells.size
}

// Returns the squares on the sheet that are in the box with these corners.
pub fn Sheet.box(self, one: Square, other: Square) -> List<Square> {
  var squares = List<Square>()
  for row in max(min(one.row, other.row), 0)..min(max(one.row, other.row) + 1, @cells.size) {
    for column in max(min(one.column, other.column), 0)..min(
      max(one.column, other.column) + 1,
      @columns,
    ) {
      squares.push(Square { column, row })
    }
  }

  squares
}

// Draws a straight line, which joins up with any that it meets.
pub fn Sheet.line(edit self, from: Square, to: Square, heading: Heading, ink: Ink) {
  for square in @box(from, to) {
    edit cell = @cells[square.row][square.column]
    if square != to { cell.joins |= u8(1 << Int(heading)) }
    if square != from { cell.joins |= u8(1 << Int(heading.opposite())) }
    (cell.text, cell.ink, cell.is_taken) = (line_glyphs[cell.joins], ink, true)
  }
}

// A square that a diagonal goes through, and the halves of it that it does.
pub data Trace { square: Square, has_upper: Bool, has_lower: Bool }

// Returns the squares on the sheet that a diagonal goes through, each of which touches the next.
// Half a row is as tall as a column is wide, so it goes by those. Its ends are whole squares.
pub fn Sheet.diagonal(self, one: Square, other: Square) -> List<Trace> {
  (from, to) = if (one.row, one.column) < (other.row, other.column) {
    (one, other)
  } else {
    (other, one)
  }

  (columns, half_rows) = (to.column - from.column, 2 * (to.row - from.row))
  steps = max(max(columns.abs(), half_rows), 1)
  var traces = List<Trace>()
  for step in 0..=steps {
    column = from.column + (2 * columns * step + steps).floor_div(2 * steps)
    half = 2 * from.row + 1 + half_rows * step / steps
    square = Square { column, row: half.floor_div(2) }
    if not @has(square) { continue }
    if traces.last()?.square != square {
      is_end = square == from or square == to
      traces.push(Trace { square, has_upper: is_end, has_lower: is_end })
    }

    edit trace = traces[traces.size - 1]
    if half.floor_mod(2) == 0 { trace.has_upper = true } else { trace.has_lower = true }
  }

  traces
}

// Draws a solid diagonal, which adds to any other that shares a square with it.
pub fn Sheet.slant(edit self, from: Square, to: Square, ink: Ink) {
  for trace in @diagonal(from, to) {
    had = copy @cells[trace.square.row][trace.square.column].text
    (has_upper, has_lower) =
      (trace.has_upper or had is "▀" | "█", trace.has_lower or had is "▄" | "█")
    @put(trace.square, if not has_lower { "▀" } else if not has_upper { "▄" } else { "█" }, ink)
  }
}

// Changes how a straight piece of line is drawn, but leaves a corner or a junction alone.
pub fn Sheet.restyle(edit self, square: Square, glyph: Str, ink: Ink) {
  if line_glyphs[@cells[square.row][square.column].joins] is "─" | "│" { @put(square, glyph, ink) }
}

// Draws over whatever is there, so it has to come before the labels.
pub fn Sheet.put(edit self, square: Square, glyph: Str, ink: Ink) {
  if not @has(square) { return }
  edit cell = @cells[square.row][square.column]
  (cell.text, cell.ink, cell.is_taken) = (glyph, ink, true)
}

// Draws in the square only if it's free.
pub fn Sheet.fill(edit self, square: Square, glyph: Str, ink: Ink) {
  if @has(square) and not @cells[square.row][square.column].is_taken { @put(square, glyph, ink) }
}

// Writes a label from that square on, if there's room for all of it. It's kept a column away from
// other labels, so that two numbers never run together.
pub fn Sheet.label(edit self, start: Square, text: Str, ink: Ink) -> Bool {
  end = start.column + display_width(text)
  if not @has(start) or end > @columns or end == start.column { return false }
  edit row = @cells[start.row]
  if row[start.column..end].any(cell => cell.is_taken) { return false }

  for edit cell in row[start.column..end] { cell = Cell { text: "", ink, is_taken: true } }
  row[start.column].text = text
  if start.column > 0 { row[start.column - 1].is_taken = true }
  if end < row.size { row[end].is_taken = true }
  true
}

pub fn Sheet.text(self) -> Text {
  var text = ""
  for row in @cells {
    text.add("{row.map(cell => cell.text).join("").trim_end()}\n")
  }

  text
}
