import ./river { Tile }

// Follows a route by the spec's words, with none of the game's own rules.
fn wins_by_the_book(round: Round) -> Bool {
  var tiles =
    Map.of(grid.all_spots(), spot => ((Int(spot.x), Int(spot.y)), round.start.river.tile(spot)))
  var logs = round.start.river.logs.map(log => (Int(log.x), Int(log.y)))

  // Logs repeat every five turns, so those in the top five rows show what's coming.
  pattern = logs.filter(log => log.1 < 5)
  var x = Int(round.start.carrier.spot.x), y = Int(round.start.carrier.spot.y), height = 1
  var reached = Set<Place>()
  for turn, move in round.tested_route {
    :bounce(chosen) = move else return false
    height += match chosen.effort {
      :lower => -1
      :same => 0
      :higher => 1
    }

    match chosen.direction {
      :up => y -= height
      :down => y += height
      :left => x -= height
      :right => x += height
    }

    tile = tiles.get((x, y)) else return false
    match tile {
      :land(place) => reached.add(place)
      :stone(stone) if height > stone.strength => tiles[(x, y)] = Tile.sunken(stone.lean)
      :stone(stone) =>
        tiles[(x, y)] = Tile.stone(river.Stone { ..stone, strength: stone.strength - height })
      :water | :sunken(_) => if not logs.has((x, y)) { return false }
    }

    logs = logs.map(log => match tiles.get(log) {
      some(:sunken(:left)) => (log.0 - 1, log.1 + 1)
      some(:sunken(:right)) => (log.0 + 1, log.1 + 1)
      else => (log.0, log.1 + 1)
    })

    logs.retain(log => tiles.get(log) is some(:water | :stone(_) | :sunken(_)))
    for (column, row) in pattern {
      if (row + turn + 1) % 5 == 0 { logs.push((column, 0)) }
    }
  }

  // That's every island and both banks.
  reached.size == round.water.islands + 2 and tiles.get((x, y)) is some(:land(:home))
}

test "any river's route is a round trip by the spec's own words" (number: u32, water: Water) {
  expect wins_by_the_book(Round.new(number, water))
}

test "the first rivers and the last are built, with a letter for each island and the far bank" {
  water = each(Water.all)
  for number in List.filled_by(100, index => u32(index)) + [u32.max_value()] {
    round = Round.new(number, water)
    expect wins_by_the_book(round)
    expect round.start.letters.size == water.islands + 1 and round.start.letters.has(:far_bank)
  }
}

test "a number always gives the same river, and the next gives another" {
  expect Round.new(7, :brisk) == Round.new(7, :brisk)
  expect Round.new(7, :brisk).start != Round.new(8, :brisk).start
}

test "she sets out from home with a letter for every other place" (number: u32, water: Water) {
  start = Round.new(number, water).start
  expect start.river.tile(start.carrier.spot) == :land(:home) and start.carrier.height == 1
  on_the_map =
    Place.all.filter(place => grid.all_spots().any(spot => start.river.tile(spot) == :land(place)))
  expect on_the_map == [Place.home] + start.letters
  expect on_the_map.count(place => not place.is_bank) == if water is :wild { 4 } else { 3 }
}

fn strengths(round: Round) -> List<Int> {
  grid.all_spots().filter_map(spot => if round.start.river.tile(spot) is :stone(stone) {
    Int(stone.strength)
  } else {
    none
  })
}

test "rougher water has fewer stones, and weaker ones on average" {
  (gentler, rougher) = each((Water.calm, Water.brisk), (Water.brisk, Water.wild))
  numbers = List.filled_by(100, index => u32(index))
  many = numbers.flat_map(number => strengths(Round.new(number, gentler)))
  few = numbers.flat_map(number => strengths(Round.new(number, rougher)))
  expect few.size < many.size
  expect F64(few.sum()) / F64(few.size) < F64(many.sum()) / F64(many.size)
}

// Returns a river's par, its number of stones and their total strength.
fn vital_statistics(number: u32, water: Water) -> (Int, Int, Int) {
  round = Round.new(number, water)
  stones = strengths(round)
  (round.tested_route.size, stones.size, stones.sum())
}

// Players remember and share river numbers. If these change, so has the river that a number gives.
test vital_statistics {
  1, :calm  => (26, 38, 114)
  7, :brisk => (25, 25, 53)
  42, :wild => (34, 19, 53)
}
