import ./sketch { corner, river_of }

test "a stone holds a landing as high as its strength, and the next one sinks it" {
  var river = river_of(["35"])
  river.strike(corner, 3)
  expect river == river_of(["05"]) and river.has_footing(corner)
  river.strike(corner, 1)
  expect river == river_of([">5"]) and not river.has_footing(corner)
}

test "a landing higher than a stone's strength sinks it at once" {
  var river = river_of(["3"])
  river.strike(corner, 4)
  expect river == river_of([">"])
}

test "a landing harms nothing but a stone" {
  line = each("H", "A", ".", "<")
  var river = river_of([line])
  river.strike(corner, 4)
  expect river == river_of([line])
}

fn at(x: grid.Column, y: grid.Row) -> Spot { Spot { x, y } }

// Returns the river after a current has run down column 1 for this many turns.
fn flowing(lines: [Str], turns: Size) -> River {
  var river = river_of(lines)
  river.add_current(1, 0)
  for _ in 0..turns { river.drift() }
  river
}

test "logs come two cells long and three apart, and are footing" {
  river = flowing([], 7)
  expect river.logs == [at(1, 6), at(1, 5), at(1, 1), at(1, 0)]
  expect river.has_footing(at(1, 5)) and not river.has_footing(at(1, 4))
}

test "logs slip past a standing stone" {
  expect flowing(["", ".3"], 4).logs == [at(1, 3), at(1, 2)]
}

test "a sunken stone turns logs the way that it leans" {
  expect flowing(["", ".>"], 4).logs == [at(2, 3), at(2, 2)]
  expect flowing(["", ".<"], 4).logs == [at(0, 3), at(0, 2)]
}

test "sinking a stone moves the current below it, but not the logs that have passed" {
  var river = flowing(["", ".0"], 3)
  expect river.is_in_current(at(1, 9))
  river.strike(at(1, 1), 1)
  expect river.is_in_current(at(2, 9)) and not river.is_in_current(at(1, 9))
  river.drift()
  expect river.logs == [at(1, 3), at(2, 2)]
}

test "a stone that's worn down first still turns logs the way that it leaned" {
  (lean, column) = each((Lean.left, 0), (Lean.right, 2))
  var river = flowing([], 2)
  river.put(at(1, 1), :stone(Stone { strength: 3, lean }))
  river.strike(at(1, 1), 2)
  river.strike(at(1, 1), 2)
  river.drift()
  expect river.logs == [at(column, 2), at(1, 1)]
}

test "a log that runs aground is gone" { expect flowing(["", "", ".A"], 4).logs.is_empty() }

test "a log that's turned into an island or a bank is gone" {
  expect flowing(each([".<", "H.."], [".>", "..A"]), 3).logs.is_empty()
}

test "logs leave at the bottom, and don't pile up" {
  expect flowing([], 1000).logs == flowing([], 20).logs
}
