// Finds unexplained spaces: places that lie between two rooms, belong to none, and are too big both
// ways to be a wall. The strip in line with a wall that ends at one is part of it.
//
// The plan is cut into a grid along every edge of every floor, so each cell is all of one kind.
part wall_ends

import ./directions { Both, both }
import ./geometry { Rect, distinct }

// `between` has the indexes of a floor on each side of it, and `flanking` those of all the floors
// that any part of it lies between.
pub data Space { rects: List<Rect>, between: (Size, Size), flanking: List<Size> }

// The wall between two floors that lie east and west of each other, or else north and south.
pub type Wall { floors: (Size, Size), is_east_west: Bool }

pub fn Wall.between(one: Size, other: Size, is_east_west: Bool) -> Wall {
  Wall { floors: (min(one, other), max(one, other)), is_east_west }
}

// Any wall may be as thick as `usual`, and one that was measured as thick as that says.
data Thicknesses { usual: Int, measured: Map<Wall, Int> }

fn Thicknesses.was_measured(self, wall: Wall, distance: Int) -> Bool {
  @measured.get(wall) is some(thickness) and distance <= thickness
}

fn Thicknesses.allow(self, wall: Wall, distance: Int) -> Bool {
  distance <= @usual or @was_measured(wall, distance)
}

// The floors on both sides of a cell, and how far apart they are.
data Flanks { floors: (Size, Size), distance: Int }

data Cell {
  floor: Size? = none,
  flanks: Flanks? = none,
  // If it only has flanks because walls end at it, these are the floors beside those walls.
  beside_walls: List<Size> = [],
  is_measured_wall: Bool = false,
  is_roomy: Bool = false,
}

fn Cell.needs_explaining(self) -> Bool { @flanks is not none and not @is_measured_wall }

data Position { row: Int, column: Int }

// A *line* is a row of cells, which runs east and west, or else a column. Each cell reaches from
// one of the edges in a direction to the next.
type Grid { edges: Both<List<Int>>, cells: List<List<Cell>>, walls: Thicknesses }

pub fn find(
  floors: [List<Rect>],
  thickest_wall: Int,
  take measured: Map<Wall, Int>,
) -> List<Space> {
  if floors.count(rects => not rects.is_empty()) < 2 { return [] }
  var grid = Grid.of(floors, Thicknesses { usual: thickest_wall, measured })
  for is_east_west in [true, false] {
    for line in 0..grid.line_count(is_east_west) { grid.mark_flanks(is_east_west, line) }
  }

  grid.mark_wall_ends()
  grid.mark_roomy()

  var found = List<Space>()
  for row in 0..grid.line_count(is_east_west: true) {
    for column in 0..grid.line_size(is_east_west: true) {
      if grid.cells[row][column].is_roomy { found.push(grid.take_space(Position { row, column })) }
    }
  }

  found.filter(space => not grid.is_junction(Rect.enclosing(space.rects)))
}

fn Grid.of(floors: [List<Rect>], take walls: Thicknesses) -> Grid {
  var xs = List<Int>(), ys = List<Int>()
  for rects in floors {
    for rect in rects {
      xs.extend([rect.left, rect.right])
      ys.extend([rect.top, rect.bottom])
    }
  }

  (xs, ys) = (distinct(xs), distinct(ys))
  var cells = List.filled_by(ys.size - 1, _ => List.filled_by(xs.size - 1, _ => Cell {}))
  for floor, rects in floors {
    for rect in rects {
      for row in edge_at(ys, rect.top)..edge_at(ys, rect.bottom) {
        for column in edge_at(xs, rect.left)..edge_at(xs, rect.right) {
          cells[row][column].floor = floor
        }
      }
    }
  }

  Grid { edges: Both { east_west: xs, north_south: ys }, cells, walls }
}

fn edge_at(edges: [Int], position: Int) -> Size { edges.partition_point(edge => edge < position) }

fn Grid.line_size(self, is_east_west: Bool) -> Int { @edges.along(is_east_west).size - 1 }

fn Grid.line_count(self, is_east_west: Bool) -> Int { @line_size(not is_east_west) }

fn Grid.cell(self, is_east_west: Bool, line: Int, at: Int) -> edit Cell {
  if is_east_west { @cells[line][at] } else { @cells[at][line] }
}

// Marks the cells of a line that lie between different floors. A notch in one room's own wall, such
// as a chimney, was walked around, so it needs no explaining.
fn Grid.mark_flanks(edit self, is_east_west: Bool, line: Int) {
  var previous: (Int, Size)? = none
  for index in 0..@line_size(is_east_west) {
    floor = @cell(is_east_west, line, index).floor else continue
    if previous is some((after, other)) and other != floor {
      distance = @edges.along(is_east_west)[index] - @edges.along(is_east_west)[after]
      is_wall = @walls.was_measured(Wall.between(other, floor, is_east_west), distance)
      for at in after..index {
        edit cell = @cell(is_east_west, line, at)
        if is_wall { cell.is_measured_wall = true }
        if not (cell.flanks is some(known) and known.distance <= distance) {
          cell.flanks = Flanks { floors: (other, floor), distance }
        }
      }
    }

    previous = (index + 1, floor)
  }
}

// Marks each cell that's in a block of unexplained cells which is thicker than a wall both ways.
fn Grid.mark_roomy(edit self) {
  spans = both(is_east_west => wide_spans(@edges.along(is_east_west), @walls.usual))
  for (top, bottom) in spans.north_south {
    for (left, right) in spans.east_west {
      if not @cells[top..bottom].all(row => row[left..right].all(cell => cell.needs_explaining())) {
        continue
      }

      for edit row in @cells[top..bottom] {
        for edit cell in row[left..right] { cell.is_roomy = true }
      }
    }
  }
}

// Returns the shortest run of cells that's wider than a wall, forward and back from each edge. Any
// wider run is covered by those that are inside it.
fn wide_spans(edges: [Int], thickest_wall: Int) -> List<(Size, Size)> {
  var spans = Set<(Size, Size)>()
  for index, edge in edges {
    after = edge_at(edges, edge + thickest_wall + 1)
    if after < edges.size { spans.add((index, after)) }
    before = edge_at(edges, edge - thickest_wall)
    if before > 0 { spans.add((before - 1, index)) }
  }

  spans.keys()
}

// One cell of a space. Unless it's between its flanks, it's only in line with a wall.
data Piece { rect: Rect, flanks: Flanks, is_between: Bool }

// Collects the roomy cells that are connected to this one, and unmarks them.
fn Grid.take_space(edit self, first: Position) -> Space {
  var waiting: List<Position> = [first], pieces = List<Piece>(), flanking = Set<Size>()
  (xs, ys) = (@edges.east_west, @edges.north_south)
  while waiting.pop() is some(Position { row, column }) {
    if not (0 <= row < ys.size - 1 and 0 <= column < xs.size - 1) { continue }
    edit cell = @cells[row][column]
    if not replace(edit cell.is_roomy, false) { continue }
    flanks = cell.flanks else panic("a roomy cell is flanked")
    rect = Rect { left: xs[column], top: ys[row], right: xs[column + 1], bottom: ys[row + 1] }
    pieces.push(Piece { rect, flanks, is_between: cell.beside_walls.is_empty() })
    flanking.extend([flanks.floors.0, flanks.floors.1])
    flanking.extend(cell.beside_walls)
    waiting.extend([
      Position { row: row - 1, column },
      Position { row: row + 1, column },
      Position { row, column: column - 1 },
      Position { row, column: column + 1 },
    ])
  }

  largest = pieces.max_by(piece => (piece.is_between, piece.rect.width() * piece.rect.height()))
    else panic("the first cell is roomy")
  Space {
    rects: pieces.map(piece => piece.rect),
    between: largest.flanks.floors,
    flanking: flanking.keys(),
  }
}

// Says whether this is only where a thick wall that was measured meets others. They may be out of
// line, so each of its rows and columns just has to lead into a wall at one end or the other.
fn Grid.is_junction(self, extent: Rect) -> Bool {
  spans = Both {
    east_west: (edge_at(@edges.east_west, extent.left), edge_at(@edges.east_west, extent.right)),
    north_south: (
      edge_at(@edges.north_south, extent.top),
      edge_at(@edges.north_south, extent.bottom),
    ),
  }

  var has_thick_wall = false
  for is_east_west in [true, false] {
    ((start, end), (first_line, end_line)) =
      (spans.along(is_east_west), spans.along(not is_east_west))
    for line in first_line..end_line {
      walls = [
        @first_wall(is_east_west, line, start - 1, step: -1),
        @first_wall(is_east_west, line, end, step: 1),
      ].filter_map(thickness => thickness)
      if walls.is_empty() { return false }
      if walls.any(thickness => thickness > @walls.usual) { has_thick_wall = true }
    }
  }

  has_thick_wall
}

// Goes along a line, and returns the thickness of the first wall, unless a floor comes before it.
fn Grid.first_wall(self, is_east_west: Bool, line: Int, from: Int, step: Int) -> Int? {
  var at = from
  while 0 <= at < @line_size(is_east_west) {
    cell = @cell(is_east_west, line, at)
    if cell.floor is not none { return none }
    if cell.flanks is some(flanks) and (cell.is_measured_wall or flanks.distance <= @walls.usual) {
      return flanks.distance
    }

    at += step
  }

  none
}
