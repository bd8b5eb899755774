import ./sketch { river_of }

const corner = Spot { x: 0, y: 0 }

test "a stone holds a landing as high as its strength, and the next one sinks it" {
  var river = river_of(["35"])
  river.strike(corner, 3)
  expect river == river_of(["05"]) and river.has_footing(corner)
  river.strike(corner, 1)
  expect river == river_of([">5"]) and not river.has_footing(corner)
}

test "a landing higher than a stone's strength sinks it at once" {
  var river = river_of(["3"])
  river.strike(corner, 4)
  expect river == river_of([">"])
}

test "a landing harms nothing but a stone" {
  line = each("H", "A", ".", "<")
  var river = river_of([line])
  river.strike(corner, 4)
  expect river == river_of([line])
}
