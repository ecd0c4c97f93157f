// Finds the cells that would lie between two floors if a wall's end counted as one.
part of spaces

// Such a cell, the flanks of the one that it's beside, and the floors on both sides of the wall.
data WallEnd { line: Int, at: Int, flanks: Flanks, floors: List<Size> }

// A grid's rows, if they're east-west, or else its columns.
type Lines {
  grid: read Grid,
  is_east_west: Bool,
  // Where each line's first floor starts and its last one ends.
  floored: List<(Int, Int)>,
}

// No floor is seen along a wall, so the strip that's in line with one may have no flanks. If it's
// beside a cell that needs explaining, it gets that one's.
fn Grid.mark_wall_ends(edit self) {
  // Both directions are searched first, so that neither goes by what the other finds.
  found = both(is_east_west => Lines.of(self, is_east_west).wall_ends())
  for is_east_west in [true, false] {
    for end in found.along(is_east_west) {
      edit cell = @cell(is_east_west, end.line, end.at)
      cell.flanks = end.flanks
      cell.beside_walls.extend(end.floors)
    }
  }
}

fn Lines.of(grid: Grid, is_east_west: Bool) -> Lines {
  size = grid.line_size(is_east_west)
  floored = List.filled_by(grid.line_count(is_east_west), line => {
    var start = 0, end = size
    while start < size and grid.cell(is_east_west, line, start).floor is none { start += 1 }
    while end > 0 and grid.cell(is_east_west, line, end - 1).floor is none { end -= 1 }
    (start, end)
  })

  Lines { grid, is_east_west, floored }
}

fn Lines.cell(self, line: Int, at: Int) -> read Cell { @grid.cell(@is_east_west, line, at) }

// Finds the ends of the walls that run along these lines.
fn Lines.wall_ends(self) -> List<WallEnd> {
  var found = List<WallEnd>()
  for line in 0..@floored.size {
    for at in 0..@grid.line_size(@is_east_west) {
      cell = @cell(line, at)
      if cell.flanks is some(flanks) and not cell.is_measured_wall {
        for step in [-1, 1] { found.append(@strip_beside(line, at, step, flanks)) }
      }
    }
  }

  found
}

// Goes from line to line at one place, for as long as each side has a floor or a wall's end.
fn Lines.strip_beside(self, from: Int, at: Int, step: Int, flanks: Flanks) -> List<WallEnd> {
  var strip = List<WallEnd>(), line = from + step
  while @is_open(line, at) and @cell(line, at).flanks is none {
    low = @bounds(line, at, is_low: true) else return strip
    high = @bounds(line, at, is_low: false) else return strip
    strip.push(WallEnd { line, at, flanks, floors: low + high })
    line += step
  }

  // A measured wall that runs into the strip goes on for as long as either of its faces does.
  if not strip.is_empty() and @is_open(line, at) and @cell(line, at).is_measured_wall {
    faces = [true, false].map(is_low => @face(line, at, is_low))
    strip.retain(end => faces.all(face => @cell(end.line, face).floor is none))
  }

  strip
}

fn Lines.is_open(self, line: Int, at: Int) -> Bool {
  0 <= line < @floored.size and @cell(line, at).floor is none
}

// Says whether a place has a floor on that side, which isn't the same one as on the other.
fn Lines.sees(self, line: Int, at: Int, is_low: Bool) -> Bool {
  (has_low, has_high) = (@floored[line].0 < at, at < @floored[line].1)
  if has_low and has_high { return @cell(line, at).flanks is not none }
  if is_low { has_low } else { has_high }
}

// Returns where the nearest floor is on a side that has one.
fn Lines.face(self, line: Int, at: Int, is_low: Bool) -> Int {
  var face = at
  while @cell(line, face).floor is none {
    face += if is_low { -1 } else { 1 }
  }

  face
}

// Returns the floor that's on that side of a place, or else the two floors of a wall that ends
// there. A wall that runs on along a floor at this place hasn't ended.
fn Lines.bounds(self, line: Int, at: Int, is_low: Bool) -> List<Size>? {
  var first = line, last = line
  while @is_open(first, at) and not @sees(first, at, is_low) { first -= 1 }
  while @is_open(last, at) and not @sees(last, at, is_low) { last += 1 }
  if not @is_open(first, at) or not @is_open(last, at) { return none }

  floors = [first, last].filter_map(end => @cell(end, @face(end, at, is_low)).floor)

  // The wall runs along the lines, so its floors are apart in the other direction.
  (wall, edges) =
    (Wall.between(floors[0], floors[1], not @is_east_west), @grid.edges.along(not @is_east_west))
  if @grid.walls.allow(wall, edges[last] - edges[first + 1]) { floors } else { none }
}
