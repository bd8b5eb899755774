import ./bounce { max_height }

fn three_islands(seed: u32) -> River {
  var rng = random.new(seed)
  loop {
    if lay_out(edit rng, [:alder, :badger, :coot], 3) is some(laid) { return laid }
  }
}

test "the banks run the whole length, and every island is whole" (seed: u32) {
  laid = three_islands(seed)
  for y in 0..rows {
    expect laid.tile(Spot { x: 0, y }) == :land(:home)
    expect laid.tile(Spot { x: columns - 1, y }) == :land(:far_bank)
  }

  for island in [Place.alder, Place.badger, Place.coot] {
    expect grid.all_spots().count(spot => laid.tile(spot) == :land(island)) == 4
  }
}

test "each current runs clear from top to bottom, with logs all the way" (seed: u32) {
  laid = three_islands(seed)
  expect grid.all_spots().count(spot => laid.is_in_current(spot)) == 3 * rows
  expect laid.logs.size >= 3 * 6
}

test "no place is a single bounce from another" (seed: u32) {
  laid = three_islands(seed)
  for spot in grid.all_spots() {
    :land(place) = laid.tile(spot) else continue
    for distance in 1..=max_height {
      for other in [spot.shifted(distance, 0), spot.shifted(0, distance)] {
        if other is some(there) and laid.tile(there) is :land(neighbor) { expect neighbor == place }
      }
    }
  }
}
