// The four directions that the figure can face. North is up, so y grows to the south.

// The cases are in clockwise order.
pub table Heading | dx: Int | dy: Int | arrow: Str {
  north           | 0       | -1      | "↑"
  east            | 1       | 0       | "→"
  south           | 0       | 1       | "↓"
  west            | -1      | 0       | "←"
}

pub table Heading.right(self) -> Heading {
  :north => :east
  :east  => :south
  :south => :west
  :west  => :north
}

pub fn Heading.opposite(self) -> Heading { @right().right() }

pub fn Heading.left(self) -> Heading { @opposite().right() }

pub fn Heading.is_horizontal(self) -> Bool { self is :east | :west }

pub fn Heading.is_parallel(self, other: Heading) -> Bool {
  @is_horizontal() == other.is_horizontal()
}

// Is 1 toward the east or the south, -1 the other way, and 0 across that direction.
pub fn Heading.along(self, is_east_west: Bool) -> Int {
  if is_east_west { @dx } else { @dy }
}
