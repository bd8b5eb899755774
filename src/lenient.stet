// Lenient rules for the rest of a trip, which have far fewer positions than the real ones. They
// allow all that the real rules do, so a trip that they can't win is lost.
//
// At first no stone wears, and a log that passes one goes both straight on and the way that it
// leans, as if it both stood and had sunk. `tighten` takes that back, one stone at a time.
part proofs/lenient

import ./area { Area }
import ./bounce { Landing }
import ./grid { Spot }
import ./river { Phase, Place, River, Tile, log_period }
import ./trip { Move, Trip }

// A position has room for the wear of this many stones.
const max_counted = 32

pub type Rules {
  pub readonly start: Trip,
  // The stones that wear.
  counted: List<Spot> = [],
  // The stones that send logs both ways.
  forks: Area,
  sunken: Area,
  leaning_left: Area,
  land: Area,
  // The logs that come in at the top, for each turn of their period.
  arrivals: [Area; log_period],
}
  claim @counted.size <= max_counted
  claim every slot, spot in @counted {
    @counted.find(spot) == slot and @start.river.tile(spot) is :stone(_)
  }
  claim every spot: Spot {
    if @start.river.tile(spot) is :stone(_) { @forks.has(spot) or @counted.has(spot) }
  }
  claim every spot: Spot { @sunken.has(spot) == (@start.river.tile(spot) is :sunken(_)) }
  claim every spot: Spot {
    @leaning_left.has(spot) == leans_left(@start.river.tile(spot))
  }
  claim every spot: Spot { @land.has(spot) == (@start.river.tile(spot) is :land(_)) }
  claim every turns in 0..log_period {
    every spot: Spot {
      @arrivals[turns].has(spot) == @start.river.is_log_due(spot, turns)
    }
  }

// A bit for each place that she has a letter for.
pub type Bag = u8

pub fn letter_for(place: Place) -> Bag { u8(1) << Int(place) }

pub data Position {
  carrier: Landing,
  bag: Bag,
  phase: Phase,
  logs: Area,
  // For each counted stone, the least height that would sink it, or 0 once it has sunk.
  endurance: [u8; max_counted],
}

fn area_where(water: River, is_wanted: fn(Tile) -> Bool) -> Area {
  claim every spot: Spot { result.has(spot) == is_wanted(water.tile(spot)) }

  Area.of(grid.all_spots().filter(spot => is_wanted(water.tile(spot))))
}

fn leans_left(tile: Tile) -> Bool {
  tile is :sunken(:left) | :stone(river.Stone { lean: :left, .. })
}

pub fn Rules.new(start: Trip) -> Rules {
  claim identical(result.start, start)

  water = start.river
  var arrivals = [Area.of([]); log_period]
  for turns in 0..log_period { arrivals[turns] = Area.of(water.logs_due(turns)) }
  Rules {
    start,
    forks: area_where(water, tile => tile is :stone(_)),
    sunken: area_where(water, tile => tile is :sunken(_)),
    leaning_left: area_where(water, tile => leans_left(tile)),
    land: area_where(water, tile => tile is :land(_)),
    arrivals,
  }
}

fn endurance_of(tile: Tile) -> u8 {
  if tile is :stone(stone) { u8(stone.strength + 1) } else { 0 }
}

// The position is at least as good for her as the real trip is.
pub spec fn Rules.covers(self, position: Position, real: Trip) -> Bool {
  position.carrier == real.carrier
    and has_only(position.bag, real.letters)
    and @covers_stones(position.endurance, real.river)
    and @covers_logs(position.logs, position.phase, real.river)
}

spec fn has_only(bag: Bag, letters: [Place]) -> Bool {
  bag < 128 and every place: Place { (bag & letter_for(place)) == 0 or letters.has(place) }
}

spec fn is_worn_from(now: Tile, first: Tile) -> Bool {
  :stone(stone) = first else return now == first
  now == :sunken(stone.lean) or (now is :stone(worn) and worn.lean == stone.lean)
}

spec fn Rules.covers_stones(self, endurance: [u8; max_counted], real: River) -> Bool {
  (every spot: Spot { is_worn_from(real.tile(spot), @start.river.tile(spot)) })
    and every slot, spot in @counted {
      truth = endurance_of(real.tile(spot))
      if @forks.has(spot) { endurance[slot] >= truth } else { endurance[slot] == truth }
    }
}

spec fn Rules.covers_logs(self, logs: Area, phase: Phase, real: River) -> Bool {
  (every log in real.logs { logs.has(log) }) and every turns in 0..log_period {
    every spot: Spot {
      if real.is_log_due(spot, turns) { @arrivals[(phase + turns) % log_period].has(spot) }
    }
  }
}

pub fn Rules.first_position(self) -> Position {
  claim @covers(result, @start)

  var bag: Bag = 0, endurance = [u8(0); max_counted]
  for place in @start.letters { bag |= letter_for(place) }
  for slot, spot in @counted { endurance[slot] = endurance_of(@start.river.tile(spot)) }
  Position { carrier: @start.carrier, bag, phase: 0, logs: Area.of(@start.river.logs), endurance }
}

pub fn Rules.is_win(self, position: Position) -> Bool {
  position.bag == 0 and @start.river.tile(position.carrier.spot) is :land(:home)
}

// Returns none if the move is refused, or ends in a splash.
pub fn Rules.after(self, from: Position, move: Move) -> Position? {
  var to = match move {
    :bounce(chosen) => try @landed(from, try from.carrier.next(chosen))
    :wait if @start.river.tile(from.carrier.spot) is :land(place) and place.is_bank => from
    :wait => return none
  }

  to.logs = @carried(to.logs, @sunken_in(to)).union(@arrivals[to.phase])
  to.phase = (to.phase + 1) % log_period
  to
}

fn Rules.landed(self, from: Position, landing: Landing) -> Position? {
  Landing { spot, height } = landing
  var bag = from.bag, endurance = from.endurance
  match @start.river.tile(spot) {
    :land(place) => bag &= ~letter_for(place)
    :stone(_) => if @counted.find(spot) is some(slot) {
      if endurance[slot] == 0 and not from.logs.has(spot) { return none }
      endurance[slot] -= min(endurance[slot], u8(height))
    }
    :water | :sunken(_) => if not from.logs.has(spot) { return none }
  }

  Position { ..from, carrier: landing, bag, endurance }
}

// Returns the stones that no log gets straight past.
fn Rules.sunken_in(self, position: Position) -> Area {
  claim every spot: Spot {
    result.has(spot)
      == (@sunken.has(spot)
        or (not @forks.has(spot)
          and @counted.find(spot) is some(slot)
          and position.endurance[slot] == 0))
  }

  var sunken = @sunken
  for slot, spot in @counted {
    if position.endurance[slot] == 0 and not @forks.has(spot) { sunken.add(spot) }
  }

  sunken
}

// Returns where these logs are a turn later.
fn Rules.carried(self, logs: Area, sunken: Area) -> Area {
  turned = logs.within(sunken.union(@forks))
  to_left = turned.within(@leaning_left).lowered(-1)
  to_right = turned.without(@leaning_left).lowered(1)
  logs.without(sunken).lowered(0).union(to_left).union(to_right).without(@land)
}

// Returns every cell that she might ever land on.
pub fn footing(start: Trip) -> Area {
  rules = Rules(start)
  var logs = Area.of(start.river.logs)
  for arrival in rules.arrivals { logs = logs.union(arrival) }
  for _ in 0..grid.rows { logs = logs.union(rules.carried(logs, rules.sunken)) }
  logs.union(rules.land).union(rules.forks)
}

// Tests whether every route that wins from `other` wins from here too.
pub fn Rules.is_as_good(self, position: Position, other: Position) -> Bool {
  claim if position == other { result }
  claim every real: Trip {
    if result and @covers(other, real) { @covers(position, real) }
  }

  for slot, spot in @counted {
    (mine, theirs) = (position.endurance[slot], other.endurance[slot])

    // A stronger stone isn't always better, since she may need to sink it to turn the logs.
    if mine < theirs or (mine > theirs and not @forks.has(spot)) { return false }
  }

  extra_letters = position.bag & ~other.bag
  extra_letters == 0
    and position.carrier == other.carrier
    and position.phase == other.phase
    and position.logs == other.logs
}

// If one position is as good as another, they have the same fingerprint.
pub fn Rules.fingerprint(self, position: Position) -> u64 {
  Landing { spot, height } = position.carrier
  var mixed = position.logs.fingerprint()
  for part in [u64(spot.x), u64(spot.y), u64(height), u64(position.phase)] {
    mixed = area.mix(mixed, part)
  }

  for slot, stone in @counted {
    if not @forks.has(stone) { mixed = area.mix(mixed, position.endurance[slot]) }
  }

  mixed
}

// One turn of a route: the logs before it and the sunken stones after it by the lenient rules, and
// the river after it by the real ones.
data Turn { logs: Area, sunken: Area, river: River }

// Given a route that these rules allow and that really ends in a splash, gets stricter about the
// stone that's to blame. Returns false if there's no room to count that stone's wear.
pub fn Rules.tighten(edit self, route: [Move]) -> Bool {
  claim identical(@start, old @start)

  (turns, splash) = @replay_to_splash(route)
  has_missed_stone = @start.river.tile(splash) is :stone(_) and not @counted.has(splash)
  stone = if has_missed_stone { splash } else { @false_fork(turns, splash) }
  if @start.river.tile(stone) is not :stone(_) { panic("the rules differ only about stones") }
  if not @counted.has(stone) {
    if @counted.size == max_counted { return false }
    @counted.push(stone)
  }

  if not has_missed_stone { @forks = @forks.without(Area.of([stone])) }
  true
}

// Returns the turns before the splash, and where that is.
fn Rules.replay_to_splash(self, route: [Move]) -> (List<Turn>, Spot) {
  var real = copy @start, position = @first_position(), turns = List<Turn>()
  for move in route {
    real.play(move) catch _ { panic("both rules refuse the same moves") }
    if real.status is :splashed { return (turns, real.carrier.spot) }

    logs = position.logs
    position = @after(position, move) else panic("the lenient rules allow the route")
    turns.push(Turn { logs, sunken: @sunken_in(position), river: real.river })
  }

  panic("the route ends in a splash")
}

// Follows a log that wasn't really there back upstream, to the stone that sent it the wrong way.
fn Rules.false_fork(self, turns: [Turn], missing_log: Spot) -> Spot {
  var log = missing_log
  for turn in reverse turns {
    above = [0, -1, 1].filter_map(dx => log.shifted(dx, -1))
    source = above.first_where(
      spot => turn.logs.has(spot) and @carried(Area.of([spot]), turn.sunken).has(log)
    ) else panic("a false log comes from the row above")
    if turn.river.downstream(source) != log { return source }
    log = source
  }

  panic("the logs start out as they really are")
}

// Whatever she really does without a splash, these rules allow, and they see any win.
pub proof fn allows_real_move(rules: Rules, from: Position, move: Move, before: Trip, after: Trip) {
  require rules.covers(from, before),
    before.after(move) is some(next) and identical(next, after),
    after.status is not :splashed

  claim rules.after(from, move) is some(to)
    and rules.covers(to, after)
    and (after.status is not :won or rules.is_win(to))

  if move is :bounce(chosen) {
    allows_real_landing(rules, from, chosen, before, after)
    if rules.landed(from, after.carrier) is some(down) {
      carries_real_logs(rules, down, before.river, after.river)
      if after.status is :won { empty_bag(down.bag, after.letters) }
    }
  } else {
    // A wait only moves the logs.
    carries_real_logs(rules, from, before.river, after.river)
  }
}
