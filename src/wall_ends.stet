// Finds the cells that would lie between two floors if a wall's end counted as one.
part of spaces

// Such a cell, the flanks of the one that it's beside, and the floors on both sides of the wall.
data WallEnd { line: Int, at: Int, flanks: Flanks, floors: List<Size> }

// A grid's rows, or else its columns, which lie east and west of each other.
type Lines {
  cells: [List<Cell>],
  edges: [Int],
  is_east_west: Bool,
  thickest_wall: Int,
  measured: read Map<Wall, Int>,
  // Where each line's first floor starts and its last one ends.
  floored: List<(Int, Int)>,
}

// Takes the rows or the columns, and finds the ends of the walls that run along them.
fn find_wall_ends(
  cells: [List<Cell>],
  edges: [Int],
  is_east_west: Bool,
  thickest_wall: Int,
  measured: Map<Wall, Int>,
) -> List<WallEnd> {
  floored = cells.map(
    line => (
      line.find_where(cell => cell.floor is not none) else line.size,
      (line.find_last_where(cell => cell.floor is not none) else -1) + 1,
    )
  )

  lines = Lines { cells, edges, is_east_west, thickest_wall, measured, floored }
  var found = List<WallEnd>()
  for line, own in cells {
    for at, cell in own {
      if cell.flanks is some(flanks) and not cell.is_measured_wall {
        for step in [-1, 1] { found.append(lines.strip_beside(line, at, step, flanks)) }
      }
    }
  }

  found
}

// Goes from line to line at one place, for as long as each side has a floor or a wall's end.
fn Lines.strip_beside(self, from: Int, at: Size, step: Int, flanks: Flanks) -> List<WallEnd> {
  var strip = List<WallEnd>(), line = from + step
  while @is_open(line, at) and @cells[line][at].flanks is none {
    low = @bounds(line, at, is_low: true) else return strip
    high = @bounds(line, at, is_low: false) else return strip
    strip.push(WallEnd { line, at, flanks, floors: low + high })
    line += step
  }

  // A measured wall that runs into the strip goes on for as long as either of its faces does.
  if not strip.is_empty() and @is_open(line, at) and @cells[line][at].is_measured_wall {
    faces = [true, false].map(is_low => @face(line, at, is_low))
    strip.retain(end => faces.all(face => @cells[end.line][face].floor is none))
  }

  strip
}

fn Lines.is_open(self, line: Int, at: Size) -> Bool {
  @cells.get(line) is some(own) and own[at].floor is none
}

// Says whether a place has a floor on that side, which isn't the same one as on the other.
fn Lines.sees(self, line: Int, at: Size, is_low: Bool) -> Bool {
  (has_low, has_high) = (@floored[line].0 < at, at < @floored[line].1)
  if has_low and has_high { return @cells[line][at].flanks is not none }
  if is_low { has_low } else { has_high }
}

// Returns where the nearest floor is on a side that has one.
fn Lines.face(self, line: Int, at: Size, is_low: Bool) -> Int {
  var face: Int = at
  while @cells[line][face].floor is none {
    face += if is_low { -1 } else { 1 }
  }

  face
}

// Returns the floor that's on that side of a place, or else the two floors of a wall that ends
// there. A wall that runs on along a floor at this place hasn't ended.
fn Lines.bounds(self, line: Int, at: Size, is_low: Bool) -> List<Size>? {
  var first = line, last = line
  while @is_open(first, at) and not @sees(first, at, is_low) { first -= 1 }
  while @is_open(last, at) and not @sees(last, at, is_low) { last += 1 }
  if not @is_open(first, at) or not @is_open(last, at) { return none }

  floors = [first, last].filter_map(end => @cells[end][@face(end, at, is_low)].floor)
  typed = @measured.get(Wall.between(floors[0], floors[1], @is_east_west)) else 0
  if @edges[last] - @edges[first + 1] <= max(typed, @thickest_wall) { floors } else { none }
}
