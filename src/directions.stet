// East-west and north-south are separate questions all through the program. A value that's about
// one of them comes with `is_east_west`, and a pair of values is a `Both`.

pub data Both<T> { east_west: T, north_south: T }

// Works out a value for each direction, from `is_east_west`.
pub fn both<T>(find: fn(Bool) -> T) -> Both<T> {
  Both { east_west: find(true), north_south: find(false) }
}

pub fn Both.along(self, is_east_west: Bool) -> edit T {
  if is_east_west { @east_west } else { @north_south }
}
