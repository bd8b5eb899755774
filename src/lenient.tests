import ./round { Round, Water }
import ./sketch { corner, river_of }
import ./wander

test "the lenient rules allow whatever she really does" (
  number: u32,
  water: Water,
  choices: [u8; 40],
  strictness: [u8; 12],
) {
  start = wander.along(Round.new(number, water), choices[..10])
  var rules = Rules.new(start)
  stones = grid.all_spots().filter(spot => start.river.tile(spot) is :stone(_))
  for index, stone in stones.sorted_by(spot => spot.steps_to(start.carrier.spot)).first_items(12) {
    if strictness[index] % 3 > 0 { rules.counted.push(stone) }
    if strictness[index] % 3 > 1 { rules.forks = rules.forks.without(Area.of([stone])) }
  }

  var real = copy start, position = rules.first_position()
  for choice in choices[10..] {
    move = wander.dry_move(real, choice) else return
    real.play(move)
    position = rules.after(position, move) else panic("a real move was ruled out")
    expect position.carrier == real.carrier and real.river.logs.all(log => position.logs.has(log))
    expect rules.is_win(position) == (real.status is :won)
  }
}

fn Rules.allows(self, route: [Move]) -> Bool {
  var position = @first_position()
  for move in route { position = @after(position, move) else return false }
  true
}

test "a stone bears her any number of times, until the rules are tightened" {
  var rules = Rules.new(Trip.new(river_of(["H.1.A"]), corner, [:alder]))
  route = wander.moves_of("lhff")
  expect rules.allows(route)
  expect rules.tighten(route)
  expect not rules.allows(route) and rules.allows(route[..2])
}

test "a standing stone turns logs, until the rules are tightened" {
  var water = river_of([".5", "", "H"])
  water.add_current(1, 0)
  var rules = Rules.new(Trip.new(water, Spot { x: 0, y: 2 }, [:alder]))
  route = wander.moves_of("   l")
  expect rules.allows(route)
  expect rules.tighten(route)
  expect not rules.allows(route) and rules.allows(wander.moves_of("   h"))
}

test "the rules can't be tightened once they count as many stones as there's room for" {
  var rules =
    Rules.new(Trip.new(river_of(["H.1.A", "1".repeat(16), "1".repeat(16)]), corner, [:alder]))
  rules.counted = grid.all_spots().filter(spot => spot.x < 16 and spot.y is 1 | 2)
  expect not rules.tighten(wander.moves_of("lhff"))
}
