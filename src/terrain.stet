// Lays out a river's banks, currents and islands. It has no stones yet.
import random { Rng }
import ./grid { Spot, columns, rows }
import ./river { Place, River, log_period }

// Islands are squares of this many cells a side.
const island_size = 2

// Any closer, and she could go from one island to the next without a stone.
const island_spacing = 8

// Islands keep this far from the sides of the map, for the same reason.
const island_margin = 7
const island_tries = 40

// Returns none if the islands didn't fit, which another try may mend.
pub fn lay_out(edit rng: Rng, islands: [Place], current_count: Size) -> River? {
  var laid = River.new()
  lay_bank(edit rng, edit laid, :home)
  lay_bank(edit rng, edit laid, :far_bank)

  currents = List.filled_by(current_count, index => current_column(edit rng, index, current_count))
  for column in currents { laid.add_current(column, rng.below(log_period)) }

  var corners = List<Spot>()
  for island in islands {
    corner = try island_corner(edit rng, currents, corners)
    corners.push(corner)
    for y in corner.y..corner.y + island_size {
      for x in corner.x..corner.x + island_size { laid.put(Spot { x, y }, :land(island)) }
    }
  }

  // The currents are full of logs from the first turn.
  for _ in 0..rows { laid.drift() }
  laid
}

// A bank wanders between two and three cells wide.
fn lay_bank(edit rng: Rng, edit laid: River, bank: Place) {
  var is_wide = false
  for y in 0..rows {
    if rng.chance(0.3) { is_wide = not is_wide }
    width = if is_wide { 3 } else { 2 }
    for inset in 0..width {
      x = if bank is :home { inset } else { columns - 1 - inset }
      laid.put(Spot { x, y }, :land(bank))
    }
  }
}

// Spreads the currents about evenly across the river.
fn current_column(edit rng: Rng, index: Size, count: Size) -> grid.Column {
  (index + 1) * columns / (count + 1) + rng.between(-1, 1)
}

// Finds a top left corner for an island, clear of the currents and the other islands.
fn island_corner(edit rng: Rng, currents: [grid.Column], taken: [Spot]) -> Spot? {
  for _ in 0..island_tries {
    corner = Spot {
      x: rng.between(island_margin, columns - island_margin - island_size),
      y: rng.between(1, rows - 1 - island_size),
    }

    dams_current = currents.any(column => corner.x <= column < corner.x + island_size)
    is_crowded = taken.any(other => other.steps_to(corner) < island_spacing)
    if not dams_current and not is_crowded { return corner }
  }

  none
}
