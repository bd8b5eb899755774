// The cells of the map. Columns run from the home bank to the far one, and rows run downstream.

pub const columns = 26
pub const rows = 16

pub type Column = Int where 0 <= it < columns
pub type Row = Int where 0 <= it < rows

pub data Spot { x: Column, y: Row }

// Returns none beyond the edge of the map.
pub fn Spot.shifted(self, dx: Int, dy: Int) -> Spot? {
  Spot { x: try Column.of(@x + dx), y: try Row.of(@y + dy) }
}

// Counts the cells to `other`, along rows and columns.
pub fn Spot.steps_to(self, other: Spot) -> Int { (@x - other.x).abs() + (@y - other.y).abs() }

pub fn all_spots() -> List<Spot> {
  claim result.size == columns * rows
  claim every spot: Spot { result[spot.y * columns + spot.x] == spot }

  List.filled_by(columns * rows, index => Spot { x: index % columns, y: index / columns })
}
