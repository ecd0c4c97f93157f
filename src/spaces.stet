// Finds unexplained spaces: places that lie between two rooms, belong to none, and are too big both
// ways to be a wall.
//
// The plan is cut into a grid along every edge of every floor, so each cell is all of one kind.
import ./geometry { Rect, distinct }

// `between` has the indexes of a floor on each side of it, and `flanking` those of all the floors
// that any part of it lies between.
pub data Space { rects: List<Rect>, between: (Size, Size), flanking: List<Size> }

// The floors on both sides of a cell, and how far apart they are.
data Flanks { floors: (Size, Size), distance: Int }

data Cell { floor: Size? = none, flanks: Flanks? = none, is_roomy: Bool = false }

// `cells[row][column]` reaches from `xs[column]` and `ys[row]` to the next of each.
type Grid { xs: List<Int>, ys: List<Int>, cells: List<List<Cell>> }

pub fn find(floors: [List<Rect>], thickest_wall: Int) -> List<Space> {
  if floors.size < 2 { return [] }
  var grid = Grid.of(floors)
  grid.mark_flanks()
  grid.mark_roomy(thickest_wall)

  var found = List<Space>()
  for row in 0..grid.ys.size - 1 {
    for column in 0..grid.xs.size - 1 {
      if grid.cells[row][column].is_roomy { found.push(grid.take_space(row, column)) }
    }
  }

  found
}

fn Grid.of(floors: [List<Rect>]) -> Grid {
  var xs = List<Int>(), ys = List<Int>()
  for rects in floors {
    for rect in rects {
      xs.extend([rect.left, rect.right])
      ys.extend([rect.top, rect.bottom])
    }
  }

  (xs, ys) = (distinct(xs), distinct(ys))
  var cells = List.filled(ys.size - 1, List.filled(xs.size - 1, Cell {}))
  for floor, rects in floors {
    for rect in rects {
      for row in line_at(ys, rect.top)..line_at(ys, rect.bottom) {
        for column in line_at(xs, rect.left)..line_at(xs, rect.right) {
          cells[row][column].floor = floor
        }
      }
    }
  }

  Grid { xs, ys, cells }
}

fn line_at(lines: [Int], position: Int) -> Size { lines.partition_point(line => line < position) }

fn Grid.mark_flanks(edit self) {
  for edit row in @cells { mark_line(edit row, @xs) }
  for column in 0..@xs.size - 1 {
    var line = @cells.map(row => row[column])
    mark_line(edit line, @ys)
    for row, cell in line { @cells[row][column] = cell }
  }
}

// Marks the cells of a row or a column that lie between different floors. A notch in one room's
// own wall, such as a chimney, was walked around, so it needs no explaining.
fn mark_line(edit line: [Cell], edges: [Int]) {
  var previous: (Size, Size)? = none
  for index in 0..line.size {
    floor = line[index].floor else continue
    if previous is some((after, other)) and other != floor {
      flanks = Flanks { floors: (other, floor), distance: edges[index] - edges[after] }
      for edit cell in line[after..index] {
        if not (cell.flanks is some(known) and known.distance <= flanks.distance) {
          cell.flanks = flanks
        }
      }
    }

    previous = (index + 1, floor)
  }
}

// Marks each cell that's in a block of flanked cells which is thicker than a wall both ways.
fn Grid.mark_roomy(edit self, thickest_wall: Int) {
  column_spans = wide_spans(@xs, thickest_wall)
  for (top, bottom) in wide_spans(@ys, thickest_wall) {
    for (left, right) in column_spans {
      if not @cells[top..bottom].all(row => row[left..right].all(cell => cell.flanks is not none)) {
        continue
      }

      for edit row in @cells[top..bottom] {
        for edit cell in row[left..right] { cell.is_roomy = true }
      }
    }
  }
}

// Returns the shortest run of cells that's wider than a wall, forward and back from each edge. Any
// wider run is covered by those that are inside it.
fn wide_spans(edges: [Int], thickest_wall: Int) -> List<(Size, Size)> {
  var spans = Set<(Size, Size)>()
  for index, edge in edges {
    after = line_at(edges, edge + thickest_wall + 1)
    if after < edges.size { spans.add((index, after)) }
    before = line_at(edges, edge - thickest_wall)
    if before > 0 { spans.add((before - 1, index)) }
  }

  spans.keys()
}

// Collects the roomy cells that are connected to this one, and unmarks them.
fn Grid.take_space(edit self, first_row: Int, first_column: Int) -> Space {
  var waiting: List<(Int, Int)> = [(first_row, first_column)], parts = List<(Rect, Flanks)>()
  while waiting.pop() is some((row, column)) {
    if not (0 <= row < @ys.size - 1 and 0 <= column < @xs.size - 1) { continue }
    if not replace(edit @cells[row][column].is_roomy, false) { continue }
    rect = Rect { left: @xs[column], top: @ys[row], right: @xs[column + 1], bottom: @ys[row + 1] }
    parts.push((rect, @cells[row][column].flanks else panic("a roomy cell is flanked")))
    waiting.extend([(row - 1, column), (row + 1, column), (row, column - 1), (row, column + 1)])
  }

  (_, flanks) =
    parts.max_by(((rect, _)) => rect.width() * rect.height()) else panic("the first cell is roomy")
  flanking = Set.of(parts.flat_map(((_, sides)) => [sides.floors.0, sides.floors.1])).keys()
  Space { rects: parts.map(((rect, _)) => rect), between: flanks.floors, flanking }
}
