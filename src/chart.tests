import ./bounce { Bounce }
import ./sketch { river_of }

const corner = Spot { x: 0, y: 0 }
const leap = trip.Move.bounce(Bounce { direction: :right, effort: :higher })

fn drawn(shown: Trip) -> List<Text> {
  var frame = Frame.new((width, grid.rows))
  draw_river(edit frame, shown)
  draw_carrier(edit frame, shown)
  frame.text().lines().map(line => copy line)
}

test "mist hides a stone until she bounces high enough, but never an address" {
  var shown = Trip.new(river_of(["H.5.3..A"]), corner, [:alder])
  expect drawn(shown)[0].starts_with(" @     5 ░░░░░░░░░░░░ ✉ ░░░")
  shown.play(leap)
  expect drawn(shown)[0].starts_with(` "     @3    3        ✉ ░░░`)
}

test "a stone shows its strength" {
  strength = each(0..10)
  expect drawn(Trip.new(river_of(["H{strength}"]), corner, [:alder]))[0]
    .starts_with(" @  {strength} ")
}

test "a current shows its logs, its bends and the lean of its stones" {
  var water = river_of(["H>", "H.", "H4"])
  water.put(Spot { x: 2, y: 1 }, :sunken(:left))
  water.add_current(1, 1)
  water.drift()
  lines = drawn(Trip.new(water, Spot { x: 0, y: 2 }, [:alder]))
  expect lines[0].contains("║↘║") and lines[1].contains(" ↙ ")
  expect lines[2].starts_with(" @  4>") and lines[3].contains(" ¦ ")
}

test "a splash shows where she went in" {
  var shown = Trip.new(river_of(["H"]), corner, [:alder])
  shown.play(leap)
  expect drawn(shown)[0].starts_with(` "    \@/`)
}

test "land can be told from water without color" {
  expect drawn(Trip.new(river_of(["HH."]), corner, [:alder]))[0].starts_with(" @  .    ░")
}
