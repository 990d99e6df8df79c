// The grid of hexagons. A tile is known by its *spot*, which counts tiles in reading order.
//
// Columns are half a tile wide, and a row has an odd number of them. So each row starts half a tile
// off from the one above, and a tile's six neighbors are always the same six steps away.

pub const columns = 63
pub const rows = 21
pub const spot_count = (columns * rows + 1) / 2

pub type Spot = Int where 0 <= it < spot_count

// East, south-east, south-west, west, north-west and north-east.
pub const steps = [1, 32, 31, -1, -32, -31]

pub fn column_of(spot: Spot) -> Int { 2 * spot % columns }

pub fn row_of(spot: Spot) -> Int { 2 * spot / columns }

// Returns none between two tiles, and off the grid.
pub fn spot_at(column: Int, row: Int) -> Spot? {
  claim if result is some(spot) { column_of(spot) == column and row_of(spot) == row }

  if not (0 <= column < columns and 0 <= row < rows) or (column + row) % 2 == 1 { return none }
  Spot.of((row * columns + column) / 2)
}

// A step from the edge would leave the grid or wrap round it, so a cave has only rock there.
pub fn is_inland(spot: Spot) -> Bool {
  2 <= column_of(spot) < columns - 2 and 1 <= row_of(spot) < rows - 1
}

// The fewest steps from one tile to another, whatever lies between them.
pub fn distance(from: Spot, to: Spot) -> Int {
  across = (column_of(from) - column_of(to)).abs()
  down = (row_of(from) - row_of(to)).abs()
  down + max(across - down, 0) / 2
}

// The six steps lead to exactly the tiles that touch this one.
pub proof fn steps_lead_next_door(from: Spot, to: Spot) {
  require is_inland(from)
  claim steps.has(to - from) == (distance(from, to) == 1)
}
