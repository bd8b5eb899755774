import random
import ./bounce { Landing }
import ./grid { Spot }
import ./river { Place, River }
import ./round { Round, Water }
import ./route
import ./sketch { corner, river_of }
import ./wander

fn verdict_on(start: Trip, limit: Size = 1_000_000) -> Verdict {
  var steps = limit
  settle(start, edit steps)
}

fn can_be_won(number: u32, water: Water, keys: Str) -> Bool {
  played = wander.trip_after(Round.new(number, water), wander.moves_of(keys))
  verdict = verdict_on(played)
  expect verdict is :lost or (verdict is :winnable(moves) and played.is_won_by(moves))
  verdict is :winnable(_)
}

test can_be_won {
  3, :wild, "khhll"          => true
  3, :wild, "khhlld"         => true
  3, :wild, "khhlls"         => false
  3, :wild, "khhllh"         => false
  3, :calm, "kllthdfhtsfdh"  => true
  3, :calm, "kllthdfhtsfdhg" => false
}

test "a search that runs out of steps says so, whether or not the trip can be won" {
  start = Trip.new(river_of([each("H.2.A", "H.1.A")]), corner, [:alder])
  var steps: Size = 1000
  verdict = settle(start, edit steps)
  needed = 1000 - steps
  expect verdict is not :unsettled and verdict_on(start, needed) == verdict
  for limit in 0..needed { expect verdict_on(start, limit) is :unsettled }
}

test "a log that carries her out may leave her no way back upstream" {
  var water = river_of(["H1", "", "", "", "", "......A"])
  water.add_current(1, 2)
  start = Trip.new(water, corner, [:alder])
  expect verdict_on(start) is :lost and has_any_win(start) == false
}

test "no turn of a tested route is called lost" (number: u32, water: Water) {
  set_time_limit(120s)
  round = Round.new(number, water)
  var played = copy round.start
  for move in round.tested_route {
    expect verdict_on(played) is not :lost
    played.play(move)
  }
}

// Tries every move from every position, by the real rules. Returns none if there are too many.
fn has_any_win(start: Trip) -> Bool? {
  var seen = Set<(Landing, List<Place>, River)>(), queue = Deque<Trip>()
  queue.push_back(start)
  while queue.pop_front() is some(from) {
    if seen.size > 1000 { return none }
    for move in trip.all_moves {
      var to = copy from
      to.play(move) catch _ { continue }
      if to.status is :won { return true }
      state = (to.carrier, to.letters, to.river)
      if to.status is :underway and not seen.has(state) {
        seen.add(state)
        queue.push_back(to)
      }
    }
  }

  false
}

// Home, an island, a current and a few weak stones, in one corner of the map.
fn small_trip(seed: Int) -> Trip {
  var rng = random.new(seed), water = river_of(["", "H"])
  for _ in 0..4 {
    stone = route.random_stone(edit rng, rng.below(3))
    water.put(Spot { x: rng.between(2, 4), y: rng.below(3) }, :stone(stone))
  }

  water.put(Spot { x: rng.between(5, 8), y: rng.below(4) }, :land(:alder))
  water.add_current(rng.between(3, 4), rng.below(river.log_period))
  for _ in 0..grid.rows { water.drift() }
  Trip.new(water, Spot { x: 0, y: 1 }, [:alder])
}

test "on small rivers, the verdict is that of trying everything" {
  set_time_limit(120s)
  var answers = List<Bool>()
  for seed in 0..1000 {
    start = small_trip(seed)
    has_win = has_any_win(start) else continue
    expect if has_win { verdict_on(start) is :winnable(_) } else { verdict_on(start) is :lost }
    answers.push(has_win)
  }

  expect answers.count(has_win => has_win) > 50 and answers.count(has_win => not has_win) > 50
}
