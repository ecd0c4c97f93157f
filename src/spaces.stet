// Finds unexplained spaces: places that lie between two rooms, belong to none, and are too big both
// ways to be a wall. The strip in line with a wall that ends at one is part of it.
//
// The plan is cut into a grid along every edge of every floor, so each cell is all of one kind.
part wall_ends

import ./geometry { Rect, distinct }

// `between` has the indexes of a floor on each side of it, and `flanking` those of all the floors
// that any part of it lies between.
pub data Space { rects: List<Rect>, between: (Size, Size), flanking: List<Size> }

// The wall between two floors that lie east and west of each other, or else north and south.
pub type Wall { floors: (Size, Size), is_east_west: Bool }

pub fn Wall.between(one: Size, other: Size, is_east_west: Bool) -> Wall {
  Wall { floors: (min(one, other), max(one, other)), is_east_west }
}

// The floors on both sides of a cell, and how far apart they are.
data Flanks { floors: (Size, Size), distance: Int }

data Cell {
  floor: Size? = none,
  flanks: Flanks? = none,
  is_measured_wall: Bool = false,
  is_roomy: Bool = false,
}

fn Cell.needs_explaining(self) -> Bool { @flanks is not none and not @is_measured_wall }

// Says whether it's a floor or a wall.
fn Cell.is_solid(self, thickest_wall: Int) -> Bool {
  @floor is not none
    or @is_measured_wall
    or (@flanks is some(sides) and sides.distance <= thickest_wall)
}

// `cells[row][column]` reaches from `xs[column]` and `ys[row]` to the next of each.
type Grid {
  xs: List<Int>,
  ys: List<Int>,
  cells: List<List<Cell>>,
  // The cells that are in line with a wall, by row and column, and the floors beside that wall.
  walled: Map<(Int, Int), List<Size>> = Map(),
}

// Any wall may be as thick as `thickest_wall`, and one that was measured as thick as that says.
pub fn find(floors: [List<Rect>], thickest_wall: Int, measured: Map<Wall, Int>) -> List<Space> {
  if floors.count(rects => not rects.is_empty()) < 2 { return [] }
  var grid = Grid.of(floors)
  grid.mark_flanks(measured)
  grid.mark_wall_ends(thickest_wall, measured)
  grid.mark_roomy(thickest_wall)

  var found = List<Space>()
  for row in 0..grid.ys.size - 1 {
    for column in 0..grid.xs.size - 1 {
      if grid.cells[row][column].is_roomy { found.push(grid.take_space(row, column)) }
    }
  }

  found.filter(space => not grid.is_junction(Rect.enclosing(space.rects), thickest_wall))
}

fn Grid.of(floors: [List<Rect>]) -> Grid {
  var xs = List<Int>(), ys = List<Int>()
  for rects in floors {
    for rect in rects {
      xs.extend([rect.left, rect.right])
      ys.extend([rect.top, rect.bottom])
    }
  }

  (xs, ys) = (distinct(xs), distinct(ys))
  var cells = List.filled(ys.size - 1, List.filled(xs.size - 1, Cell {}))
  for floor, rects in floors {
    for rect in rects {
      for row in line_at(ys, rect.top)..line_at(ys, rect.bottom) {
        for column in line_at(xs, rect.left)..line_at(xs, rect.right) {
          cells[row][column].floor = floor
        }
      }
    }
  }

  Grid { xs, ys, cells }
}

fn line_at(lines: [Int], position: Int) -> Size { lines.partition_point(line => line < position) }

fn Grid.mark_flanks(edit self, measured: Map<Wall, Int>) {
  for edit row in @cells { mark_line(edit row, @xs, is_east_west: true, measured) }
  for column in 0..@xs.size - 1 {
    var line = @cells.map(row => row[column])
    mark_line(edit line, @ys, is_east_west: false, measured)
    for row, cell in line { @cells[row][column] = cell }
  }
}

// Marks the cells of a row or a column that lie between different floors. A notch in one room's
// own wall, such as a chimney, was walked around, so it needs no explaining.
fn mark_line(edit line: [Cell], edges: [Int], is_east_west: Bool, measured: Map<Wall, Int>) {
  var previous: (Size, Size)? = none
  for index in 0..line.size {
    floor = line[index].floor else continue
    if previous is some((after, other)) and other != floor {
      flanks = Flanks { floors: (other, floor), distance: edges[index] - edges[after] }
      is_wall = measured.get(Wall.between(other, floor, is_east_west)) is some(thickness)
        and flanks.distance <= thickness
      for edit cell in line[after..index] {
        if is_wall { cell.is_measured_wall = true }
        if not (cell.flanks is some(known) and known.distance <= flanks.distance) {
          cell.flanks = flanks
        }
      }
    }

    previous = (index + 1, floor)
  }
}

// No floor is seen along a wall, so the strip that's in line with one may have no flanks. If it's
// beside a cell that needs explaining, it gets that one's.
fn Grid.mark_wall_ends(edit self, thickest_wall: Int, measured: Map<Wall, Int>) {
  columns = List.filled_by(@xs.size - 1, column => @cells.map(row => row[column]))
  in_rows = find_wall_ends(@cells, @ys, is_east_west: false, thickest_wall, measured)
  in_columns = find_wall_ends(columns, @xs, is_east_west: true, thickest_wall, measured)
  for end in in_rows { @add_wall_end(end.line, end.at, end) }
  for end in in_columns { @add_wall_end(end.at, end.line, end) }
}

fn Grid.add_wall_end(edit self, row: Int, column: Int, end: WallEnd) {
  @cells[row][column].flanks = end.flanks
  @walled.get_or_insert((row, column), []).extend(end.floors)
}

// Marks each cell that's in a block of unexplained cells which is thicker than a wall both ways.
fn Grid.mark_roomy(edit self, thickest_wall: Int) {
  column_spans = wide_spans(@xs, thickest_wall)
  for (top, bottom) in wide_spans(@ys, thickest_wall) {
    for (left, right) in column_spans {
      if not @cells[top..bottom].all(row => row[left..right].all(cell => cell.needs_explaining())) {
        continue
      }

      for edit row in @cells[top..bottom] {
        for edit cell in row[left..right] { cell.is_roomy = true }
      }
    }
  }
}

// Returns the shortest run of cells that's wider than a wall, forward and back from each edge. Any
// wider run is covered by those that are inside it.
fn wide_spans(edges: [Int], thickest_wall: Int) -> List<(Size, Size)> {
  var spans = Set<(Size, Size)>()
  for index, edge in edges {
    after = line_at(edges, edge + thickest_wall + 1)
    if after < edges.size { spans.add((index, after)) }
    before = line_at(edges, edge - thickest_wall)
    if before > 0 { spans.add((before - 1, index)) }
  }

  spans.keys()
}

// Collects the roomy cells that are connected to this one, and unmarks them.
fn Grid.take_space(edit self, first_row: Int, first_column: Int) -> Space {
  var waiting: List<(Int, Int)> = [(first_row, first_column)], parts = List<(Rect, Flanks, Bool)>()
  var flanking = Set<Size>()
  while waiting.pop() is some((row, column)) {
    if not (0 <= row < @ys.size - 1 and 0 <= column < @xs.size - 1) { continue }
    if not replace(edit @cells[row][column].is_roomy, false) { continue }
    rect = Rect { left: @xs[column], top: @ys[row], right: @xs[column + 1], bottom: @ys[row + 1] }
    sides = @cells[row][column].flanks else panic("a roomy cell is flanked")
    parts.push((rect, sides, not @walled.has((row, column))))
    flanking.extend([sides.floors.0, sides.floors.1])
    if @walled.get((row, column)) is some(floors) { flanking.extend(floors) }
    waiting.extend([(row - 1, column), (row + 1, column), (row, column - 1), (row, column + 1)])
  }

  (_, flanks, _) = parts.max_by(
    ((rect, _, is_between)) => (is_between, rect.width() * rect.height())
  ) else panic("the first cell is roomy")
  Space {
    rects: parts.map(((rect, _, _)) => rect),
    between: flanks.floors,
    flanking: flanking.keys(),
  }
}

// Says whether this is only where a thick wall that was measured meets others. They may be out of
// line, so each of its rows and columns just has to lead into a wall at one end or the other.
fn Grid.is_junction(self, extent: Rect, thickest_wall: Int) -> Bool {
  (left, right) = (line_at(@xs, extent.left), line_at(@xs, extent.right))
  (top, bottom) = (line_at(@ys, extent.top), line_at(@ys, extent.bottom))
  rows = @cells[top..bottom].map(row => walls_beyond(row, left, right, thickest_wall))
  columns = List.filled_by(right - left, at => {
    walls_beyond(@cells.map(row => row[left + at]), top, bottom, thickest_wall)
  })

  lines = rows + columns
  lines.all(walls => not walls.is_empty())
    and lines.any(walls => walls.any(thickness => thickness > thickest_wall))
}

// Returns the thickness of the first wall at each end of some cells of a line, unless a floor comes
// before it.
fn walls_beyond(line: [Cell], start: Size, end: Size, thickest_wall: Int) -> List<Int> {
  [
    line[..start].last_where(cell => cell.is_solid(thickest_wall)),
    line[end..].first_where(cell => cell.is_solid(thickest_wall)),
  ].filter_map(cell => cell?.flanks?.distance)
}
