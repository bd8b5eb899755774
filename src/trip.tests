import ./bounce { Effort }
import ./sketch { corner, river_of }

fn trip_on(line: Str, take letters: List<Place> = [:alder]) -> Trip {
  Trip.new(river_of([line]), corner, letters)
}

fn out(effort: Effort) -> Move { :bounce(Bounce { direction: :right, effort }) }

fn back(effort: Effort) -> Move { :bounce(Bounce { direction: :left, effort }) }

const there_and_back = [out(:higher), out(:same), back(:same), back(:same)]

test "a stone that's left standing carries her home, even as it sinks" {
  expect trip_on("H.2.A").is_won_by(there_and_back)
}

test "a stone that's sunk on the way out isn't there on the way home" {
  var trip = trip_on("H.1.A")
  for move in there_and_back[..3] { trip.play(move) }
  expect trip.status is :splashed and trip.letters.is_empty()
  expect trip.play(back(:same)) fails :trip_is_over
}

test "coming home with a letter left doesn't end the trip" {
  var trip = trip_on("H.2.A.B", [:alder, :badger])
  for move in there_and_back { trip.play(move) }
  expect trip.status is :underway and trip.letters == [:badger]
}

test "flying over an island or a stone doesn't touch it" {
  var trip = trip_on("HA9.0H")
  trip.play(out(:higher))
  trip.play(out(:higher))
  expect trip.letters == [:alder] and trip.river == river_of(["HA7.0H"])
}

test "she can wait on either bank while the logs drift" {
  var water = river_of([each("H", "F")])
  water.add_current(1, 0)
  var trip = Trip.new(water, corner, [:alder])
  trip.play(:wait)
  trip.play(out(:same))
  expect trip.status is :underway
}

test "the logs move one cell a turn, whether she waits, lands or splashes" {
  var water = river_of(["H5"])
  water.add_current(4, 1)
  water.drift()
  var trip = Trip.new(water, corner, [:alder])
  trip.play(each(Move.wait, out(:same), out(:higher)))
  expect trip.river.logs == [Spot { x: 4, y: 1 }]
}

test "she can't wait on a stone or an island" {
  var trip = trip_on(each("H5", "HA"))
  trip.play(out(:same))
  expect trip.play(:wait) fails :not_on_bank
}

test "a bounce that can't be made says why" {
  var trip = trip_on("H")
  expect trip.play(out(:lower)) fails :no_such_height
  expect trip.play(back(:same)) fails :off_the_map
}

test "a route doesn't win if it's short, wet, long or has a refused move" {
  expect not trip_on("H.2.A").is_won_by([])
  expect not trip_on("H.2.A").is_won_by(there_and_back[..3])
  expect not trip_on("H.1.A").is_won_by(there_and_back)
  expect not trip_on("H.2.A").is_won_by(there_and_back[..] + [Move.wait])
  expect not trip_on("H.2.A").is_won_by([out(:lower)] + there_and_back[..])
}

test "a higher bounce sees farther, and what was seen stays clear" {
  var trip = trip_on("H.9..9")
  expect trip.has_seen(Spot { x: 2, y: 0 }, :thin) and not trip.has_seen(Spot { x: 3, y: 0 }, :thin)
  trip.play(out(:higher))
  expect trip.has_seen(Spot { x: 6, y: 0 }, :thin) and not trip.has_seen(Spot { x: 7, y: 0 }, :thin)
  for move in [out(:higher), back(:same), back(:lower)] { trip.play(move) }
  expect trip.has_seen(Spot { x: 11, y: 0 }, :thin)
    and not trip.has_seen(Spot { x: 12, y: 0 }, :thin)
}

test "she sees twice her height in each direction" {
  height: Height = each(1, 2, 3, 4)
  direction = each(bounce.Direction.all)
  from = Landing { spot: Spot { x: 12, y: if direction is :up { 15 } else { 0 } }, height }
  for distance in 0..12 {
    spot = Spot { x: 12 + direction.dx * distance, y: from.spot.y + direction.dy * distance }
    expect is_in_sight(from, spot, :thin) == (distance <= 2 * height)
  }
}

test "in thick mist she sees a circle of her height, and where a higher bounce would land" {
  (height, quarter) = each(
    (1, ["###", "##", "#", "", ""]),
    (2, ["####", "###", "##", "#", ""]),
    (3, ["#####", "####", "###", "##", "#"]),
    (4, ["#####", "#####", "#####", "####", "###"]),
  )

  from = Landing { spot: Spot { x: 12, y: 8 }, height }
  for spot in grid.all_spots() {
    (across, down) = ((spot.x - 12).abs(), (spot.y - 8).abs())
    expect is_in_sight(from, spot, :thick) == (quarter.get(down) is some(row) and across < row.size)
  }
}

test "she's stranded once she has sunk the only stone in reach" {
  (line, is_stranded) = each(("H.1..9", true), ("H.2..9", false))
  var trip = trip_on(line)
  trip.play(out(:higher))
  trip.play(out(:higher))
  expect trip.is_stranded() == is_stranded
}
