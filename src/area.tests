test "an area agrees with a list of spots" (some_spots: List<Spot>, others: List<Spot>) {
  // Two generated lists would seldom overlap.
  spots = some_spots + others[..others.size / 2]
  (area, other) = (Area.of(spots), Area.of(others))
  for spot in grid.all_spots() { expect area.has(spot) == spots.has(spot) }
  expect area.union(other) == Area.of(spots + others)
  expect area.within(other) == Area.of(spots.filter(spot => others.has(spot)))
  expect area.without(other) == Area.of(spots.filter(spot => not others.has(spot)))
}

test "a cell that's lowered moves as a spot does, and is gone beyond an edge" {
  dx = each(-1, 0, 1)
  for spot in grid.all_spots() {
    expect Area.of([spot]).lowered(dx) == Area.of([spot].filter_map(from => from.shifted(dx, 1)))
  }
}

test "no two cells have the same fingerprint" {
  spots = grid.all_spots()
  expect Set.of(spots.map(spot => Area.of([spot]).fingerprint())).size == spots.size
}
