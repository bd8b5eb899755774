import ./sketch { corner, leap, river_of }
import ./wording

fn leap_onto(line: Str) -> Outcome { of(Trip.new(river_of([line]), corner, [:alder]), leap) }

fn leap_into_current(line: Str) -> Outcome {
  var water = river_of([line])
  water.add_current(2, 0)
  water.drift()
  of(Trip.new(water, corner, [:alder]), leap)
}

test "each kind of landing is told apart" {
  expect leap_onto("H..") == :splashes and leap_onto("H.>") == :splashes
  expect leap_onto("H.5") == :wears_stone(3) and leap_onto("H.2") == :wears_stone(0)
  expect leap_onto("H.1") == :sinks_stone(false)
  expect leap_onto("H.A") == :delivers(:alder) and leap_onto("H.B") == :lands(:badger)
  expect of(Trip.new(river_of(["H.H"]), corner, []), leap) == :wins
}

test "a log bridges a sunken stone, but doesn't shield a standing one" {
  expect leap_into_current("H..") == :rides_log and leap_into_current("H.>") == :rides_log
  expect leap_into_current("H.1") == :sinks_stone(true)
}

test "the news tells what became of a stone" {
  expect wording.report(leap_onto("H.5")).contains("a strength of 3 left")
  expect wording.report(leap_onto("H.2")).contains("One more landing will sink it")
  expect wording.report(leap_onto("H.1")).contains("the stone sinks")
  expect wording.report(leap_into_current("H.1")).contains("turns the current")
}

test "a stone turns its current even between logs" {
  var water = river_of(["H.1"])
  water.add_current(2, 0)
  expect of(Trip.new(water, corner, [:alder]), leap) == :sinks_stone(true)
}
